// Moves jobs and closures along the timeline, by the pointer or the arrow keys.
import page
import ../planner
import ../rules/moves { Grip, Item }

// `item` is as it was when it was picked up, and `from` is where the pointer was then, in weeks.
data Hold { item: Item, grip: Grip, pointer: Int, from: F64 }

var hold: Hold? = none

// The pointer's place on the timeline, in weeks. It's measured afresh, since the chart can scroll.
pub fn week_at(event: PointerEvent) -> F64 {
  ruler = page.rect("#ruler") else panic("the timeline has no ruler")
  (event.client_x - ruler.x) / max(ruler.width, 1.0) * F64(planner.calendar.weeks())
}

// The planner drops its draft if the plan changes some other way, and that ends the drag too.
fn held_by(event: PointerEvent) -> Hold? {
  current = try copy @hold
  if current.pointer == event.id and planner.draft is not none { current } else { none }
}

pub fn pick_up(item: Item, grip: Grip, event: PointerEvent) {
  if event.button != 0 or planner.draft is not none { return }
  @hold = Hold { item, grip, pointer: event.id, from: week_at(event) }
  planner.show_draft(item)
}

pub fn follow(event: PointerEvent) {
  held = held_by(event) else return
  weeks = (week_at(event) - held.from).round().to_int_clamped(-1000, 1000)
  planner.show_draft(held.item.dragged(held.grip, weeks, planner.calendar.weeks()))
}

pub fn drop(event: PointerEvent) {
  if held_by(event) is none { return }
  planner.place(planner.draft else return)
}

pub fn cancel() { planner.show_draft(none) }

// The arrows move an item by a week, or with Shift they change its length.
pub fn nudge(item: Item, event: KeyEvent) {
  if event.alt or event.ctrl or event.meta or planner.draft is not none { return }
  weeks = match event.key {
    "ArrowLeft" => -1
    "ArrowRight" => 1
    else => return
  }

  event.prevent_default()
  planner.place(
    item.dragged(if event.shift { :end } else { :whole }, weeks, planner.calendar.weeks())
  )
}
