// The plan that's on the screen, all that follows from it, and the ways to change it.
import page { StorageArea }
import storage
import extra/undo
import widgets/toasts
import ./example
import ./rules/costs
import ./rules/moves { Item }
import ./rules/plan { Plan, Settings }
import ./rules/problems { Problem }
import ./rules/proposal { Proposal }
import ./rules/schedule
import ./rules/spans { Span }
import ./rules/work { Job }

pub const storage_key = "plan"

// Only `:unsent` keeps the last minute's changes if the browser is killed. Earlier versions of the
// page saved in `:local`, and that plan stands in until the first change.
live inherited = storage.slot(storage_key, example.plan())

live saved =
  storage.slot(storage_key, @inherited.value, area: :unsent, on.outside_change: forget_edits())

var history = undo.History<Plan>.new()

// How many times this tab has heard that another changed the plan.
var outside_changes = 0

// An item where it would be if the drag that's under way ended now. It's shown, but isn't saved.
pub var draft: Item? = none

pub live saved_plan = @saved.value
pub live plan = with_draft(@saved_plan, @draft)
pub live settings = @saved_plan.settings
pub live calendar = @settings.calendar()
pub live schedule = schedule.derive(@plan, @calendar)

pub live costs = costs.of(@plan, @calendar, @schedule)

// What the plan cost before the drag began.
pub live saved_total = costs.total_of(@saved_plan, @calendar)

pub live can_undo = @history.can_undo()
pub live can_redo = @history.can_redo()

fn with_draft(take plan: Plan, draft: Item?) -> Plan {
  if draft is some(item) {
    item.put_in(edit plan) catch _ { panic("a drag left the plan") }
  }

  plan
}

pub fn costs_during(period: Span) -> costs.Costs {
  costs.during(period, @plan, @calendar, @schedule)
}

pub fn problems_of(job: Job) -> List<Problem> { problems.problems_of(@plan, @calendar, job) }

pub fn show_draft(item: Item?) { @draft = item }

// Makes one change that can be undone. Returns false if the plan was out of date.
fn change<E>(make_change: fn(edit Plan) fails E) -> ignorable Bool fails E {
  var changed = plan_to_edit() else return false
  make_change(edit changed)
  if changed != @saved_plan {
    @history.record(@saved_plan)
    @saved.set(changed)
  }

  true
}

pub fn put(item: Item) -> Bool { change(plan => item.put_in(edit plan)) }

// Saves an item that's known to fit, and to move no pinned job.
pub fn place(item: Item) -> ignorable Bool {
  put(item) catch _ { panic("the item doesn't fit, or is pinned") }
}

pub fn remove(item: Item) -> Bool { change(plan => item.remove_from(edit plan)) }

pub fn set_awaited(id: Int, others: [Int]) -> Bool { change(plan => plan.set_awaited(id, others)) }

pub fn set_settings(settings: Settings) -> Bool { change(plan => plan.set_settings(settings)) }

// Does nothing unless the plan is still the one that the proposal was made for.
pub fn accept(proposal: Proposal) -> Bool {
  change(plan => proposal.accept_in(edit plan)) catch _ { false }
}

// Does nothing unless the plan is still `seen`. A claim in app.stet says when this may be called.
pub fn replace(seen: Plan, other: Plan) -> Bool {
  @saved_plan == seen and change(plan => plan = copy other)
}

pub fn undo() {
  var earlier = plan_to_edit() else return
  if @history.undo(edit earlier) { @saved.set(earlier) }
}

pub fn redo() {
  var later = plan_to_edit() else return
  if @history.redo(edit later) { @saved.set(later) }
}

// Erases a damaged text. If that's in a slot, the plan on the screen may be the last one that could
// be read there, and be stored nowhere, so it's saved.
pub fn erase(area: StorageArea, key: Str) {
  catch_up()
  shown = copy @saved_plan
  _ = Storage.set(area, key, none)
  if key == storage_key { @saved.set(shown) }
}

pub fn catch_up() { @saved.read_again() }

// Every edit begins here. That ends any drag, whose item the edit may change. A tab that was frozen
// may have missed another's save, and then it catches up instead, so as not to erase that.
pub fn plan_to_edit() -> Plan? {
  @draft = none
  shown = copy @saved_plan
  catch_up()
  if @saved_plan == shown { return shown }
  toasts.show(
    "Another tab had changed the plan, so that wasn't done. This is the newest plan.",
    kind: :error,
  )

  none
}

// The plan as it was when a dialog opened, by which the dialog can tell that another tab has
// changed it since.
pub type Snapshot { pub readonly plan: Plan, outside_changes: Int }

pub fn snapshot_of(plan: Plan) -> Snapshot { Snapshot { plan, outside_changes: @outside_changes } }

// This stays true even if the other tab puts the plan back as it was.
pub fn has_heard_of_change(since: Snapshot) -> Bool { since.outside_changes != @outside_changes }

// A tab with an earlier version of the page can change the plan without being heard.
pub fn has_changed(since: Snapshot) -> Bool {
  has_heard_of_change(since) or since.plan != @saved_plan
}

// Once another tab has changed the plan, an undo or a drop here would erase its work.
fn forget_edits() {
  @draft = none
  @history.clear()
  @outside_changes += 1
}
