// Keeps a double click, or a double tap, to the one thing that it was aimed at. Its first half may
// close a dialog or open a card, and the second then lands on whatever has come to lie there. Stet
// drops that half's click, but the timeline and the slider act on its other events.
import browser
import page { Window }

// Where a press was let go, and on what.
data Press { control: Element, x: F64, y: F64 }

// The browser counts a press's clicks only after it has begun, so until then these have to do.
const double_press_time = 500ms
const mouse_reach = 5.0
const finger_reach = 30.0

var first: Press? = none

// Whether the press that's under way would do harm as the second half of `first`, and whether it's
// taken for that.
var is_misaimed = false
var is_dropped = false

// A button that mustn't do its work twice for a double click says `data-once`, or is in a dialog.
pub fn guard() {
  document.on_pointerdown(event => begin(event), capture: true)
  document.on_touchstart(event => if @is_dropped { swallow(event) }, capture: true, passive: false)
  document.on_pointerup(event => finish(event), capture: true)
  document.on_mousedown(event => count(event), capture: true)
  document.on_click(event => count(event), capture: true)
  document.on_dblclick(event => count(event), capture: true)
}

fn begin(event: browser.PointerEvent) {
  (@is_misaimed, @is_dropped) = (false, false)
  earlier = @first else return
  @is_misaimed = earlier.control.matches("dialog button, [data-once]") or has_gone(earlier)
  reach = if event.pointer_type == "mouse" { mouse_reach } else { finger_reach }
  @is_dropped = @is_misaimed
    and expect_second.running
    and (event.client_x - earlier.x).hypot(event.client_y - earlier.y) <= reach
  if @is_dropped { event.stop_propagation() }
}

fn has_gone(press: Press) -> Bool {
  not press.control.contains(document.element_from_point(press.x, press.y))
}

fn finish(event: browser.PointerEvent) {
  if @is_dropped { return }
  target = event.target_element else return
  control = target.closest("button, label") else target
  @first = Press { control, x: event.client_x, y: event.client_y }
  expect_second()
}

// The time counts from the next frame, since a large plan can keep the second half waiting.
action expect_second() {
  restart if running

  _ = await Window.next_frame()
  await sleep(double_press_time)
}

fn count(event: MouseEvent) {
  @is_dropped = @is_misaimed and event.detail > 1
  if @is_dropped { swallow(event) }
}

fn swallow(event: Event) {
  event.stop_propagation()
  event.prevent_default()
}
