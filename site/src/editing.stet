// Adds, changes and deletes jobs and closures, and closes their card.
import page { Window }
import widgets/toasts
import ./planner
import ./rules/building { Bay, Level }
import ./rules/moves { Item }
import ./rules/plan { DoesNotFit, IsPinned }
import ./rules/work { Closure, Job }
import ./selection
import ./typing

pub const new_job_name = "New job"
pub const new_closure_name = "Feast day"

// Where a new item goes if it wasn't put anywhere: just after the first winter.
fn first_spring() -> Int { planner.calendar.frost.find(false) else 1 }

pub fn add_job(bay: Bay = :tower, level: Level = 1, week: Int? = none) {
  id = planner.saved_plan.unused_id()
  add(
    :job(Job { id, name: new_job_name, trade: :repointing, bay, level, start: 1, weeks: 8 }),
    week,
  )
}

pub fn add_closure() {
  id = planner.saved_plan.unused_id()
  add(:closure(Closure { id, name: new_closure_name, bays: [:tower], start: 1, weeks: 2 }), none)
}

fn add(item: Item, week: Int?) {
  distance = (week else first_spring()) - item.span().from
  if not planner.place(item.dragged(:whole, distance, planner.calendar.weeks())) { return }
  selection.choose(selection.choice_of(item))
  Window.focus("item-name")
}

// A refusal is a toast, since the click that saves a field may also close its card.
pub fn save(item: Item) {
  _ = planner.put(item) catch refusal {
    reason = match refusal {
      DoesNotFit(_) => "would run past the end of the plan"
      IsPinned(_) => "is pinned"
    }

    toasts.show("“{item.name()}” {reason}, so it wasn't changed.", kind: :error)
  }
}

pub fn delete(item: Item) {
  if not planner.remove(item) { return }
  selection.clear()
  toasts.show("Deleted “{item.name()}”. Undo brings it back.")
}

// The card stays for one more draw, since a field that's gone by then doesn't hear of its change.
pub action close() {
  skip if running

  typing.save()
  await next_draw()
  selection.clear()
}
