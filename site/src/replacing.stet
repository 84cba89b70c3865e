// Replaces the plan with another, and asks first if that would take any of the foreman's work.
import widgets/dialog
import widgets/toasts
import ./example
import ./files
import ./planner { Snapshot }
import ./rules/plan { Plan }
import ./selection

data Question { title: Text, about: Snapshot }

var question: Question? = none
var is_agreed = false

// A change that wasn't heard gets no warning here, but `planner.replace` still won't erase it.
live is_out_of_date = @question is some(asked) and planner.has_heard_of_change(asked.about)

pub fn has_own_work(plan: Plan) -> Bool {
  plan.jobs.size + plan.closures.size > 0 and plan != example.plan()
}

pub action offer(other: Plan, title: Text, notice: Text) {
  queue if running

  present = planner.plan_to_edit() else return
  if has_own_work(present) and not await ask(present, title) { return }
  if not planner.replace(present, other) { return }
  selection.clear()
  toasts.show("{notice} Undo brings back what was here.")
}

pub fn ask(plan: Plan, title: Text) -> Bool {
  @question = Question { title, about: planner.snapshot_of(plan) }
  @is_agreed = false
  await until @question is none
  @is_agreed
}

fn agree() {
  planner.catch_up()
  if @is_out_of_date { return }
  @is_agreed = true
  @question = none
}

pub view ReplaceDialog() {
  asked = @question else return
  jobs = asked.about.plan.jobs.size.with_noun("job", "jobs")
  closures = asked.about.plan.closures.size.with_noun("closure", "closures")

  <dialog.AlertDialog
    aria-label={asked.title}
    aria-describedby="replaced"
    on.close={@question = none}
  >
    <div class="stack">
      <h2>{asked.title}</h2>
      <p id="replaced">
        "This would replace your " <b>"{jobs} and {closures}"</b>
        ". Undo can't bring them back after a reload, so save them to a file if you may need them."
      </p>
      if @is_out_of_date {
        <p class="alert danger" role="alert">
          "Another tab has changed the plan since this was asked, so it can't be replaced. "
          "Cancel, and look at the newest plan first."
        </p>
      }
      <div class="row">
        <button on.click={files.download()}>"Save to a file"</button>
        <button class="end" autofocus on.click={@question = none}>"Cancel"</button>
        <button class="danger" disabled={@is_out_of_date} on.click={agree()}>"Replace"</button>
      </div>
    </div>
  </dialog.AlertDialog>
}
