// Proposes a plan, and shows all that it would change before anything does.
import fields
import locale
import time { Date }
import worker
import extra/data_table { column }
import widgets/dialog
import widgets/toasts
import ./planner { Snapshot }
import ./rules/blocks { Block }
import ./rules/calendar { Calendar }
import ./rules/problems { flagged_jobs }
import ./rules/proposal { Proposal, propose }
import ./rules/work { Job, Week }
import ./words

type Answer = searching | nothing | found(Proposal)

// The plan that the open dialog is about.
var asked_about: Snapshot? = none

pub fn open() {
  present = planner.plan_to_edit() else return
  @asked_about = planner.snapshot_of(present)
}

pub view ProposalDialog() {
  if @asked_about is some(asked) { <Proposing asked={asked}/> }
}

view Proposing(asked: Snapshot) {
  var from: Week = 0
  var answer = Answer.searching

  live calendar = asked.plan.settings.calendar()
  live is_out_of_date = planner.has_changed(asked)

  // The search can take seconds, so it's done in a worker, which stops if the dialog closes.
  task search {
    restart on @from

    @answer = :searching
    (present, dates, week) = (asked.plan, @calendar, @from)

    // If the worker can't be loaded, as when the network has gone, the page does the work itself.
    found = await worker.run(() => propose(present, dates, week)) else propose(present, dates, week)
    @answer = if found is some(better) { :found(better) } else { :nothing }
  }

  fn accept(found: Proposal) {
    planner.catch_up()
    if @is_out_of_date or not planner.accept(found) { return }
    @asked_about = none
    toasts.show(
      "Moved {found.moves.size.with_noun("job", "jobs")}. Undo brings back what was here."
    )
  }

  <dialog.AlertDialog class="proposal" aria-label="Proposed plan" on.close={@asked_about = none}>
    <h2>"Propose a plan"</h2>
    <label>
      "From the week of"
      <select value={edit @from} disabled={@is_out_of_date}>
        for week in 0..@calendar.weeks() {
          <option value="{week}">{words.monday(@calendar, week)}</option>
        }
      </select>
      <small>"Pinned jobs, and those that start before that week, stay where they are."</small>
    </label>
    <div class="answer stack" aria-live="polite">
      match @answer {
        :searching => <p class="row searching">
          <span class="spinner"></span>"Looking for a better plan…"
        </p>
        :nothing => {
          <p>"No plan was found with fewer flagged jobs, or as many and a lower total."</p>
          <StillFlagged jobs={flagged_jobs(asked.plan, @calendar)}/>
        }
        :found(found) => {
          <Totals found={found}/>
          <ChangedPast found={found} calendar={@calendar}/>
          <StillFlagged jobs={found.still_flagged}/>
          <MoveTable found={found} calendar={@calendar}/>
        }
      }
    </div>
    if @is_out_of_date {
      <p class="alert danger" role="alert">
        "Another tab has changed the plan, so this proposal can't be accepted. "
        "Cancel, and propose again from the newest plan."
      </p>
    }
    <footer class="row">
      <button class="end" on.click={@asked_about = none}>"Cancel"</button>
      if @answer is :found(found) {
        <button class="primary" disabled={@is_out_of_date} on.click={accept(found)}>
          "Accept"
        </button>
      }
    </footer>
  </dialog.AlertDialog>
}

view Totals(found: Proposal) {
  change = found.new_total - found.old_total

  <dl class="totals">
    <div><dt>"Total now"</dt><dd>{words.euros(found.old_total)}</dd></div>
    <div><dt>"Proposed total"</dt><dd>{words.euros(found.new_total)}</dd></div>
    <div><dt>"Difference"</dt><dd class.success={change < 0}>{words.change(change)}</dd></div>
  </dl>
}

// Moving a job can change the decision about a gap that began before the week that was picked.
view ChangedPast(found: Proposal, calendar: Calendar) {
  if found.kept_up.is_empty() and found.taken_down.is_empty() { return }

  <div class="alert warning past">
    <p>
      "The totals count on scaffolding that differs from your plan before "
      "{words.monday(calendar, found.from)}. They hold only with:"
    </p>
    <ul>
      for i, block in found.kept_up key i { <li>{change_of(block, "staying up", calendar)}</li> }
      for i, block in found.taken_down key i {
        <li>{change_of(block, "coming down", calendar)}</li>
      }
    </ul>
  </div>
}

fn change_of(block: Block, way: Str, calendar: Calendar) -> Text {
  "{block.bay.label} {words.levels_of(block)} {way} from {words.monday(calendar, block.span.from)}"
}

view StillFlagged(jobs: List<Job>) {
  if jobs.is_empty() {
    <p class="outcome success">"No job stays flagged."</p>
  } else {
    <p class="outcome danger">
      "{jobs.size.with_noun("job stays", "jobs stay")} flagged: "
      "{jobs.map(job => "“{job.name}”").join(", ")}."
    </p>
  }
}

data MoveRow { id: Int, name: Text, bay: Text, old_start: Date, new_start: Date }
MoveRow is fields.Fields

view MoveTable(found: Proposal, calendar: Calendar) {
  live columns = [
    column("name", "Job", cell_class: "wrap"),
    column("bay", "Bay"),
    column("old_start", "Starts now"),
    column("new_start", "Would start"),
  ]
  live rows = found.moves.map(move => MoveRow {
    id: move.job.id,
    name: move.job.name,
    bay: move.job.bay.label,
    old_start: calendar.date(move.job.start),
    new_start: calendar.date(move.start),
  })

  live table =
    data_table.table(@rows, row => "{row.id}", @columns, default_sort: "new_start", is_paged: false)

  <data_table.Table table={@table} label="Moves">
    view cell(row, field) {
      match field {
        "old_start" => "{locale.date(row.old_start)}"
        "new_start" => "{locale.date(row.new_start)}"
        else => "{@table.cell_text(row, field)}"
      }
    }
  </data_table.Table>
}
