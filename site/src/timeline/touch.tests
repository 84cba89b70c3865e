// Taps and drags by a finger, which seldom holds still.
import test_tabs { BrowserTab, css, role, wait }
import ../pages { in_all_lanes, job, open_example_by_touch, total, week_width }

with test_tabs

// Lands `along` a target, goes through some points that are measured from there, and lifts.
fn touch(tab: BrowserTab, target: Str, path: [(F64, F64)], along: F64 = 0.5) {
  size = tab.bounding_box(target)
  (x, y) = (size.width * along, size.height / 2.0)
  tab.finger_down(target, x, y)
  landed = tab.bounding_box(target)
  for (right, down) in path {
    // The target may have followed the finger.
    shift = tab.bounding_box(target).x - landed.x
    tab.finger_move(target, x + right - shift, y + down)
  }

  tab.finger_up()
}

fn is_untouched(tab: BrowserTab) -> Bool {
  tab.count(css(".job")) == 14 and total(tab) == "€746,530" and tab.is_disabled("Undo")
}

test "a tap that moves a pixel opens its job, and presses nothing in the card that rises under it" {
  (width, height, name) = each((820, 1180, "Parapet"), (768, 1024, "Rose window"))
  tab = open_example_by_touch(width, height)
  touch(tab, job(name), [(0.0, 1.0)])
  expect is_untouched(tab)
  expect tab.value("Name") == name and not tab.is_checked("Pin its start")
}

test "a tap on any job, closure or gap opens its card and does nothing else" {
  set_time_limit(180s)
  (width, height) = each((820, 1180), (768, 1024), (390, 844))

  // The browser takes both for a tap, though the second strays far enough to begin a drag.
  path = each([(0.0, 1.0)].list(), [(13.0, 0.0), (0.0, 0.0)].list())
  tab = open_example_by_touch(width, height)
  tab.set_frame_rate(4)
  targets = in_all_lanes(tab, "button")
  expect targets.size == 26
  for target in targets {
    // Easter covers the middle of the Transept's gap.
    touch(tab, target, path, along: 0.25)
    expect is_untouched(tab) and tab.is_focused(target) and tab.is_visible(css(".editor"))
    expect tab.attribute(target, "class")?.contains("selected") == true
    tab.press("escape")
    expect tab.count(css(".editor")) == 0
    wait(1s)
  }
}

test "a tap brings up no tooltip to cover its card, so the next tap closes that" {
  tab = open_example_by_touch(820, 1180)
  touch(tab, job("Parapet"), [])
  wait(1s)
  expect tab.count(role(:tooltip)) == 0
  tab.tap("Close")
  expect tab.count(css(".editor")) == 0 and is_untouched(tab)
  tab.press("tab")
  tab.focus(job("Parapet"))
  wait(1s)
  expect tab.texts(role(:tooltip)) == ["Parapet"]
}

test "a double tap on a job opens it, and presses nothing in its card" {
  tab = open_example_by_touch(820, 1180)
  box = tab.bounding_box(job("Parapet"))
  for _ in 0..2 {
    tab.finger_down(css("html"), box.x + box.width / 2.0, box.y + box.height / 2.0)
    tab.finger_up()
  }

  expect is_untouched(tab) and tab.value("Name") == "Parapet"
}

test "a tap that slips a few pixels moves nothing, and a drag of eight weeks does" {
  tab = open_example_by_touch(390, 844)
  belfry = job("Repoint the belfry")
  tab.scroll_by(css(".legend"), 0.0, 300.0)
  expect tab.bounding_box(belfry).y < 422.0
  for slip in [3.0, 8.0] {
    touch(tab, belfry, [(slip, 0.0)])
    expect tab.value("Name") == "Repoint the belfry" and is_untouched(tab)
    expect tab.name_of(belfry) == "Repoint the belfry, May 24, 2027 to Aug 29, 2027"
    tab.click("Close")
  }

  touch(tab, belfry, [(8.0 * week_width(tab), 0.0)])
  expect tab.name_of(belfry) == "Repoint the belfry, Jul 19, 2027 to Oct 24, 2027, needs attention"
  expect total(tab) == "€748,020"
}

// Each target, how far along it to land, and its dates before and after a drag of one week.
const holds: List<(Text, F64, Text, Text)> = [
  ("#job-1", 0.25, "Apr 12, 2027 to May 9, 2027", "Apr 19, 2027 to May 16, 2027"),
  ("#job-1", 0.9, "Apr 12, 2027 to May 9, 2027", "Apr 12, 2027 to May 16, 2027"),
  ("#closure-16-tower", 0.5, "Jun 18, 2029 to Sep 2, 2029", "Jun 25, 2029 to Sep 9, 2029"),
  ("#closure-16-tower", 0.95, "Jun 18, 2029 to Sep 2, 2029", "Jun 18, 2029 to Sep 9, 2029"),
]

test "a finger moves or stretches nothing within ten pixels, and beyond them can end a week away" {
  set_time_limit(120s)
  (selector, along, before, after) = each(holds)
  (tab, target) = (open_example_by_touch(390, 844), css(selector))
  tab.set_frame_rate(4)
  for slip in [(10.0, 0.0), (-10.0, 0.0), (3.0, 0.0), (6.0, -8.0), (-7.0, 7.0)] {
    touch(tab, target, [slip], along: along)
    expect tab.name_of(target).ends_with(before) and is_untouched(tab)
    expect tab.is_visible(css(".editor"))
    tab.press("escape")
    wait(1s)
  }

  // A week is five pixels wide here.
  touch(tab, target, [(11.0, 0.0), (5.0, 0.0)], along: along)
  expect tab.name_of(target).ends_with(after)
}
