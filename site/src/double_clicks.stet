// Keeps a double click, or a double tap, to the one thing that it was aimed at. Its first half may
// close a dialog or open a card, and the second is then a stray, which lands on whatever has come
// to lie there. Stet drops a stray's click, but the timeline and the slider act on its other
// events, so those are dropped here. Any other press goes through untouched.
import browser
import page { Window }

// How soon and how near a press has to follow another, to look like its second half.
const double_press_time = 500ms
const mouse_reach = 5.0
const finger_reach = 30.0

// Where a press was let go, and on what.
data Release { control: Element, x: F64, y: F64 }

// What's known of a press. It's misaimed if it would do harm as the second half of the one before.
data Press { is_misaimed: Bool = false, looks_second: Bool = false, clicks: Int? = none }

// The browser counts a press's clicks only after it has begun, so until then its looks have to do.
fn Press.is_stray(self) -> Bool {
  is_second = @clicks.map(count => count > 1) else @looks_second
  @is_misaimed and is_second
}

var last_release: Release? = none
var press = Press {}

pub fn guard() {
  document.on_pointerdown(event => begin(event), capture: true)
  document.on_touchstart(event => drop_if_stray(event), capture: true, passive: false)
  document.on_mousedown(event => note_clicks(event), capture: true)
  document.on_pointerup(event => note_release(event), capture: true)
  document.on_click(event => note_clicks(event), capture: true)
  document.on_dblclick(event => note_clicks(event), capture: true)
}

fn begin(event: browser.PointerEvent) {
  earlier = @last_release else return
  @press = Press {
    is_misaimed: works_once(earlier.control) or has_gone(earlier),
    looks_second: expect_second.running and is_near(event, earlier),
  }

  // Preventing this event's default would stop the mousedown that has the browser's count.
  if @press.is_stray() { event.stop_propagation() }
}

// A button that mustn't do its work twice for a double click is in a dialog, or says `data-once`.
fn works_once(control: Element) -> Bool { control.matches("dialog button, [data-once]") }

fn has_gone(release: Release) -> Bool {
  not release.control.contains(document.element_from_point(release.x, release.y))
}

fn is_near(event: browser.PointerEvent, release: Release) -> Bool {
  reach = if event.pointer_type == "mouse" { mouse_reach } else { finger_reach }
  (event.client_x - release.x).hypot(event.client_y - release.y) <= reach
}

fn note_clicks(event: MouseEvent) {
  @press.clicks = event.detail
  drop_if_stray(event)
}

fn drop_if_stray(event: Event) {
  if not @press.is_stray() { return }
  event.stop_propagation()
  event.prevent_default()
}

fn note_release(event: browser.PointerEvent) {
  if @press.is_stray() { return }
  target = event.target_element else return
  control = target.closest("button, label") else target
  @last_release = Release { control, x: event.client_x, y: event.client_y }
  expect_second()
}

// The time counts from the next frame, since a large plan can keep the second half waiting.
action expect_second() {
  restart if running

  _ = await Window.next_frame()
  await sleep(double_press_time)
}
