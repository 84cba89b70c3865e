// What the pointer and the keys do to the bar of a job or a closure.
//
// `press` takes hold of the bar, `follow` drags it, and `release` opens its card and saves any
// drag. A tap is a press and a release between which `follow` began no drag.
import browser
import page { Window }
import ../editing
import ../planner
import ../rules/moves { Grip, Item }
import ../selection { Choice }
import ./layout { week_at }

// How many pixels a finger or a pen can slip, and still be making a tap.
const tap_reach = 10.0

// `landed` is where the pointer was pressed in pixels, and `from` is that in weeks. `origin` is the
// item as it was when the drag began. It isn't taken at the press, which may yet save a half-typed
// field of that item.
data Hold {
  choice: Choice,
  grip: Grip,
  pointer: Int,
  landed: (F64, F64),
  from: F64,
  origin: Item? = none,
}

var hold: Hold? = none

pub fn press(item: Item, bar: Str, event: PointerEvent) {
  // A finger doesn't move the focus by itself, and moving it saves the field that had it. A focus
  // that showed would bring up the tooltip, which can cover the card's buttons.
  if document.get_element_by_id(bar) is some(element) { element.focus(focus_visible: false) }
  if event.button != 0 or planner.draft is not none { return }
  @hold = Hold {
    choice: selection.choice_of(item),
    grip: grip_of(event),
    pointer: event.id,
    landed: (event.client_x, event.client_y),
    from: week_at(event),
  }
}

fn grip_of(event: PointerEvent) -> Grip {
  part = browser.event_of(event.handle)?.target_element
  if part is some(pressed) and pressed.matches(".handle") { :end } else { :whole }
}

pub fn follow(item: Item, event: PointerEvent) {
  held = copy @hold else return
  if held.pointer != event.id or held.choice != selection.choice_of(item) { return }

  // The planner drops its draft if the plan changes some other way, and that ends the drag too.
  if held.origin is not none and planner.draft is none { return cancel() }
  if held.origin is none and is_only_a_slip(held, event) { return }
  origin = copy held.origin else item
  weeks = (week_at(event) - held.from).round().to_int_clamped(-1000, 1000)
  planner.show_draft(origin.dragged(held.grip, weeks, planner.calendar.weeks()))
  selection.choose(held.choice)
  @hold = Hold { ..held, origin }
}

fn is_only_a_slip(held: Hold, event: PointerEvent) -> Bool {
  (x, y) = held.landed
  (event.touch or event.pen) and (event.client_x - x).hypot(event.client_y - y) <= tap_reach
}

pub fn release(event: PointerEvent) {
  held = copy @hold else return
  if held.pointer != event.id { return }
  @hold = none
  selection.choose(held.choice)
  planner.place(planner.draft else return)
}

// The browser would follow a tap with a click on whatever is under the finger by now, which may be
// the card that `release` has just opened.
pub fn prevent_click(touch_end: BasicEvent) { touch_end.prevent_default() }

// A bar that another tab's change has taken away never hears its button come up. Such a change also
// drops the draft, so this never ends a drag that has something to save.
task let_go {
  run while @hold is not none and planner.draft is none

  await Window.wait_for(["pointerup", "pointercancel"])
  @hold = none
}

pub fn is_holding() -> Bool { @hold is not none }

pub fn cancel() {
  @hold = none
  planner.show_draft(none)
}

pub fn press_key(item: Item, bar: Str, event: KeyEvent) {
  if is_holding() { return }
  if event.key is "Delete" | "Backspace" { editing.delete(item) } else { nudge(item, bar, event) }
}

// The arrows move an item by a week, or with Shift they change its length. The timeline scrolls to
// follow its bar.
fn nudge(item: Item, bar: Str, event: KeyEvent) {
  if event.alt or event.ctrl or event.meta { return }
  weeks = match event.key {
    "ArrowLeft" => -1
    "ArrowRight" => 1
    else => return
  }

  event.prevent_default()
  planner.place(
    item.dragged(if event.shift { :end } else { :whole }, weeks, planner.calendar.weeks())
  )
  Window.scroll_into_view(bar)
}
