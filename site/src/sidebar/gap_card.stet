// Why a scaffold stays up through an idle gap, or why it comes down.
import ../planner
import ../rules/schedule { Decision }
import ../words
import ./bill { CostBar }
import ./card { Card }

pub view GapCard(gap: Decision) {
  block = gap.block
  dearest = max(gap.leaving, gap.rebuilding)
  stays = gap.verdict == :leave_up

  <Card title={if gap.winter_weeks > 0 { "Winter gap" } else { "Idle gap" }}>
    <p>
      <b>{words.place(block)}</b>
      <br/>
      {words.dates(planner.calendar, block.span)}
    </p>
    <dl class="choices">
      <CostBar label="Leave it up" cost={gap.leaving} dearest={dearest} is_chosen={stays}/>
      <CostBar
        label="Remove and rebuild"
        cost={gap.rebuilding}
        dearest={dearest}
        is_chosen={not stays}
      />
    </dl>
    <p class="verdict">{explain(gap)}</p>
    <p class="remark">{show_working(gap)}</p>
  </Card>
}

fn explain(gap: Decision) -> Text {
  saving = words.euros(gap.difference())
  match gap.verdict {
    :leave_up => "It stays up, which saves {saving}."
    :rebuild if gap.difference() == 0 => "It comes down, since leaving it up would save nothing."
    :rebuild => "It comes down, which saves {saving}."
    :must_clear => {
      levels = words.levels_of(gap.block)
      reason = "It comes down, since {levels} must be clear for {closures_in(gap)}."
      if gap.leaving < gap.rebuilding { "{reason} That costs {saving}." } else { reason }
    }
  }
}

// A closure that brings down any of the gap's levels brings down its highest.
fn closures_in(gap: Decision) -> Text {
  planner.plan.site(gap.block.bay, planner.calendar)
    .closures_against(gap.block.highest, gap.block.span)
    .map(closure => "“{closure.name}”")
    .join(" and ")
}

fn show_working(gap: Decision) -> Text {
  rates = planner.settings.rates
  rent = "{words.weeks(gap.block.span.weeks())} at {words.euros(rates.weekly_rent)}"
  winter =
    ", plus {words.euros(rates.winter_surcharge)} for each of the {gap.winter_weeks} in winter,"
  rebuilding = "{words.euros(rates.removal)} to remove and {words.euros(rates.erection)} to erect"
  "For each level, that's {rent}{if gap.winter_weeks > 0 { winter[..] } else { "" }} against {rebuilding}."
}
