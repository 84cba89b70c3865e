// Moves jobs and closures along the timeline, by the pointer or the arrow keys.
import page { Window }
import ../planner
import ../rules/moves { Grip, Item }
import ../selection { Choice }
import ./layout { week_at }

// How many pixels a finger or a pen can slip, and still be making a tap.
const tap_reach = 10.0

// `landed` is where the pointer was pressed in pixels, and `from` is that in weeks. `origin` is the
// item as it was when the drag began. It isn't taken at the press, which may yet save a half-typed
// field of that item.
data Hold {
  choice: Choice,
  grip: Grip,
  pointer: Int,
  landed: (F64, F64),
  from: F64,
  origin: Item? = none,
}

var hold: Hold? = none

pub fn press(item: Item, grip: Grip, event: PointerEvent) {
  if event.button != 0 or planner.draft is not none { return }
  @hold = Hold {
    choice: selection.choice_of(item),
    grip,
    pointer: event.id,
    landed: (event.client_x, event.client_y),
    from: week_at(event),
  }
}

pub fn follow(item: Item, event: PointerEvent) {
  held = copy @hold else return
  if held.pointer != event.id or held.choice != selection.choice_of(item) { return }

  // The planner drops its draft if the plan changes some other way, and that ends the drag too.
  if held.origin is not none and planner.draft is none { return cancel() }
  if held.origin is none and is_tap(held, event) { return }
  origin = copy held.origin else item
  weeks = (week_at(event) - held.from).round().to_int_clamped(-1000, 1000)
  planner.show_draft(origin.dragged(held.grip, weeks, planner.calendar.weeks()))
  selection.choose(held.choice)
  @hold = Hold { ..held, origin }
}

fn is_tap(held: Hold, event: PointerEvent) -> Bool {
  (x, y) = held.landed
  (event.touch or event.pen) and (event.client_x - x).hypot(event.client_y - y) <= tap_reach
}

pub fn drop(event: PointerEvent) {
  held = copy @hold else return
  if held.pointer != event.id { return }
  @hold = none
  selection.choose(held.choice)
  planner.place(planner.draft else return)
}

// A bar that another tab's change has taken away never hears its button come up. Such a change also
// drops the draft, so this never ends a drag that has something to save.
task let_go {
  run while @hold is not none and planner.draft is none

  await Window.wait_for(["pointerup", "pointercancel"])
  @hold = none
}

pub fn is_holding() -> Bool { @hold is not none }

pub fn cancel() {
  @hold = none
  planner.show_draft(none)
}

// The arrows move an item by a week, or with Shift they change its length. The timeline scrolls to
// follow its bar.
pub fn nudge(item: Item, bar: Str, event: KeyEvent) {
  if event.alt or event.ctrl or event.meta { return }
  weeks = match event.key {
    "ArrowLeft" => -1
    "ArrowRight" => 1
    else => return
  }

  event.prevent_default()
  planner.place(
    item.dragged(if event.shift { :end } else { :whole }, weeks, planner.calendar.weeks())
  )
  Window.scroll_into_view(bar)
}
