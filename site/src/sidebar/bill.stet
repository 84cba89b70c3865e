// What the plan costs, and how that compares with leaving all the scaffolding up or rebuilding it.
import ../planner
import ../rules/costs { Costs }
import ../words

// An edit never adds or drops a line, which would move the editor beneath from under the pointer.
pub view Bill() {
  live bill = planner.costs
  live change = @bill.total() - planner.saved_total

  <section class="panel bill" aria-label="Costs">
    <h2>"The whole campaign"</h2>
    <p class="total">
      <b>{words.euros(@bill.total())}</b>
      if @change != 0 {
        <span class="badge" class.success={@change < 0} class.danger={@change > 0}>
          {words.change(@change)}
        </span>
      }
    </p>
    <Breakdown bill={@bill}/>
    if not planner.plan.jobs.is_empty() {
      <p class="remark">{compare(@bill)}</p>
      <Policies scaffolding={@bill.scaffolding()}/>
    }
  </section>
}

view Breakdown(bill: Costs) {
  live parts: List<(Text, Literal, Int)> = [
    ("Stonework", "stonework", bill.stonework),
    ("Erection", "erecting", bill.erection),
    ("Rent", "renting", bill.rent),
    ("Removal", "removing", bill.removal),
  ]

  <div class="shares" aria-hidden="true">
    for i, (_, kind, amount) in @parts key i { <i class={kind} style.flex-grow={amount}></i> }
  </div>
  <dl class="parts">
    for i, (label, kind, amount) in @parts key i {
      <div><dt><i class={kind}></i>{label}</dt><dd>{words.euros(amount)}</dd></div>
    }
  </dl>
}

fn compare(bill: Costs) -> Text {
  excess = bill.scaffolding() - bill.stonework
  if excess == 0 { return "Scaffolding costs the same as stonework." }
  "Scaffolding costs {words.change(excess)} than stonework."
}

view Policies(scaffolding: Int) {
  live rebuilt = scaffolding + costs.extra_if_always_rebuilt(planner.schedule.decisions)
  live left = scaffolding + costs.extra_if_always_left(planner.schedule.decisions)
  live dearest = max(@rebuilt, @left)

  <h3>"Scaffolding, three ways"</h3>
  <dl class="choices">
    <CostBar label="Decided gap by gap" cost={scaffolding} dearest={@dearest} is_chosen={true}/>
    <CostBar label="Always rebuilt" cost={@rebuilt} dearest={@dearest}/>
    <CostBar label="Left up wherever allowed" cost={@left} dearest={@dearest}/>
  </dl>
}

// One bar of a comparison.
pub view CostBar(label: Str, cost: Int, dearest: Int, is_chosen: Bool = false) {
  <div class.chosen={is_chosen} style.--share="{100 * cost / max(dearest, 1)}%">
    <dt>{label}</dt>
    <dd>{words.euros(cost)}</dd>
  </div>
}
