// Adds and deletes jobs and closures, and closes their editor.
import browser
import page { Window }
import widgets/toasts
import ./planner
import ./rules/building { Bay, Level }
import ./rules/moves { Item }
import ./rules/work { Closure, Job }
import ./selection

pub const new_job_name = "New job"
pub const new_closure_name = "Feast day"

// Where a new item goes if it wasn't put anywhere: just after the first winter.
fn first_spring() -> Int { planner.calendar.frost.find(false) else 1 }

pub fn add_job(bay: Bay = :tower, level: Level = 1, week: Int? = none) {
  id = planner.saved_plan.unused_id()
  add(
    :job(Job { id, name: new_job_name, trade: :repointing, bay, level, start: 1, weeks: 8 }),
    week,
  )
}

pub fn add_closure() {
  id = planner.saved_plan.unused_id()
  add(:closure(Closure { id, name: new_closure_name, bays: [:tower], start: 1, weeks: 2 }), none)
}

fn add(item: Item, week: Int?) {
  distance = (week else first_spring()) - item.span().from
  if not planner.place(item.dragged(:whole, distance, planner.calendar.weeks())) { return }
  selection.choose(selection.choice_of(item))
  Window.focus("item-name")
}

pub fn delete(item: Item) {
  if not planner.remove(item) { return }
  selection.clear()
  toasts.show("Deleted “{item.name()}”. Undo brings it back.")
}

// A field is saved when it loses the focus, which it doesn't do if it's simply taken away.
fn save_typing() {
  if document.active_element is some(field) and field.matches(".editor input") { field.blur() }
}

// Returns false if the field that has the focus holds nothing unsaved. Each of a card's text fields
// has its saved text in `data-saved`.
pub fn take_back_typing() -> Bool {
  field = document.active_element?.as<HTMLInputElement>() else return false
  saved = field.get_attribute("data-saved") else return false
  typed = field.value
  if typed == saved { return false }

  // The text is typed back in, so that a field's list of matches follows it.
  field.select()
  _ = document.exec_command(:insert_text, saved)
  field.value != typed
}

pub action close() {
  skip if running

  save_typing()
  await next_draw()
  selection.clear()
}

task save_before_leaving {
  loop {
    await Window.wait_for(["pagehide"])
    save_typing()
  }
}
