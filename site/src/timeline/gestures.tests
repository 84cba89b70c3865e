import json
import test_tabs { BrowserTab, css, open_tab }
import ../pages {
  drag_to_week, grab, job, open_example, open_small_plan, open_with, place, places, point_at_week,
  save_settings, total,
}
import ../rules/samples
import ../rules/work { Closure, Job }

with test_tabs

test "the scaffold follows a job while it's dragged, and the drop is one step that's saved" {
  tab = open_small_plan()
  grab(tab, job("Louvers"))
  point_at_week(tab, 60.0)
  point_at_week(tab, 50.0)
  expect places(tab, "tower", ".standing") == ["weeks 20..54, levels 1-3"]
  tab.pointer_up()

  tab.click("Undo")
  expect place(tab, job("Louvers")) == "weeks 70..74, levels 3-3"
  expect tab.is_disabled("Undo")
  tab.click("Redo")
  tab.reload()
  expect place(tab, job("Louvers")) == "weeks 50..54, levels 3-3"
}

test "a job is flagged from the first week that its curing meets winter" {
  tab = open_small_plan()

  // Portal would be at work beneath it.
  tab.press_in(job("Portal"), "delete")
  drag_to_week(tab, job("Belfry"), 33.0)
  expect tab.count(css(".flagged")) == 0 and tab.count(css(".bite")) == 0
  drag_to_week(tab, job("Belfry"), 34.0)
  expect tab.texts(css(".flagged")) == ["Belfry"]
  expect tab.attribute(css(".bite"), "style") == "--skip: 9; --bitten: 1;"
}

test "a job that's dragged off either end stops inside the plan" {
  tab = open_small_plan()
  drag_to_week(tab, job("Belfry"), -6.0)
  expect place(tab, job("Belfry")) == "weeks 1..11, levels 3-3"
  drag_to_week(tab, job("Belfry"), 103.0)
  expect place(tab, job("Belfry")) == "weeks 93..103, levels 3-3"
}

test "the handle changes how long the work takes" {
  tab = open_small_plan()
  tab.hover(css("[data-job=Belfry] .handle"))
  tab.pointer_down()
  point_at_week(tab, 28.0)
  tab.pointer_up()
  expect place(tab, job("Belfry")) == "weeks 20..33, levels 3-3"
}

test "a closure is stretched by its end, at a level that it shades or one that it doesn't" {
  var plan = samples.small_plan()
  plan.put_closure(Closure { ..plan.closures[0], start: 60, weeks: 4, levels: [1] })
  tab = open_with(plan)
  box = tab.bounding_box(css(".closure"))
  tab.point_at(css(".closure"), box.width - 3.0, box.height - each(8.0, 25.0))
  tab.pointer_down()
  point_at_week(tab, 69.0)
  tab.pointer_up()
  expect places(tab, "apse", ".closure") == ["weeks 60..70, levels all-all"]
}

test "moving a closure out of a gap lets the scaffold stay" {
  tab = open_small_plan()
  drag_to_week(tab, css(".closure"), 40.0)
  expect places(tab, "apse", ".standing") == ["weeks 14..24, levels 1-1"]
}

test "Escape or Undo ends a drag, and what's left of it does nothing" {
  tab = open_small_plan()
  grab(tab, job("Louvers"))
  point_at_week(tab, 50.0)
  tab.press(each("escape", "ctrl+z"))
  point_at_week(tab, 55.0)
  tab.pointer_up()
  expect place(tab, job("Louvers")) == "weeks 70..74, levels 3-3"
  expect tab.is_disabled("Undo")
}

test "a touch that the browser takes over moves nothing" {
  tab = open_small_plan()
  tab.finger_down(job("Louvers"), 5.0, 8.0)
  tab.finger_move(job("Louvers"), 100.0, 8.0)
  expect place(tab, job("Louvers")) != "weeks 70..74, levels 3-3"
  tab.cancel_touch()
  expect place(tab, job("Louvers")) == "weeks 70..74, levels 3-3"
}

test "a press without a move isn't a change" {
  tab = open_small_plan()
  tab.click(job("Louvers"))
  expect tab.is_disabled("Undo")
}

test "the arrows move a job, and with Shift they stretch it" {
  tab = open_small_plan()
  for key in ["right", "right", "left", "shift+right"] { tab.press_in(job("Louvers"), key) }
  expect place(tab, job("Louvers")) == "weeks 71..76, levels 3-3"
}

test "the keys move, stretch and delete a closure in all its bays, but not with Ctrl" {
  tab = open_example()
  (choir, transept) = (css("#closure-15-choir"), css("#closure-15-transept"))
  tab.click(choir)
  tab.press("ctrl+right")
  expect tab.name_of(choir) == "Easter, Apr 3, 2028 to Apr 23, 2028" and tab.is_disabled("Undo")
  for key in ["right", "shift+right"] { tab.press(key) }
  for bar in [choir, transept] {
    expect tab.name_of(bar) == "Easter, Apr 10, 2028 to May 7, 2028"
  }

  tab.press("backspace")
  expect [choir, transept, css(".editor")].all(target => tab.count(target) == 0)
  expect total(tab) == "€739,780"
}

test "a change in another tab ends this one's drag and its history, and isn't lost" {
  first = open_small_plan()
  second = open_tab("/")
  first.press_in(job("Belfry"), "right")
  grab(first, job("Louvers"))
  point_at_week(first, 50.0)
  second.press_in(job("Louvers"), "shift+right")
  point_at_week(first, 52.0)
  first.pointer_up()
  for tab in [first, second] {
    expect place(tab, job("Belfry")) == "weeks 21..31, levels 3-3"
    expect place(tab, job("Louvers")) == "weeks 70..75, levels 3-3"
  }

  expect first.is_disabled("Undo")
}

// Whether all of a bar is in the part of the timeline that shows, to the right of the bays' names.
fn is_in_sight(tab: BrowserTab, bar: Str) -> Bool {
  (box, window) = (tab.bounding_box(bar), tab.bounding_box(css(".scroller")))
  names = tab.bounding_box(css(".ruler .lane-name"))
  names.x + names.width - 1.0 <= box.x and box.x + box.width <= window.x + window.width + 1.0
}

test "a job that the arrows move along a zoomed timeline stays in sight" {
  tab = open_small_plan()
  tab.click("4×")
  tab.focus(job("Belfry"))
  for _ in 0..20 { tab.press("right") }
  expect is_in_sight(tab, job("Belfry"))
}

test "whatever the arrows move or stretch stays in sight, and clear of the bays' names" {
  set_time_limit(120s)
  bar = each(job("Plinth"), css(".bar.closure"))
  tab = open_small_plan()
  tab.click("4×")
  tab.focus(bar)
  for (key, times) in [("right", 14), ("shift+right", 4), ("left", 26)] {
    for _ in 0..times { tab.press(key) }
    expect is_in_sight(tab, bar)
  }
}

test "the arrows still work after another tab deletes the job that's held" {
  tab = open_small_plan()
  grab(tab, job("Louvers"))
  var theirs = samples.small_plan()
  theirs.remove_job(3)
  tab.store(:unsent, "plan", json.encode(theirs))
  tab.pointer_up()
  tab.press_in(job("Portal"), "right")
  expect place(tab, job("Portal")) == "weeks 39..43, levels 2-2"
}

test "nothing is held once the button is up, whatever became of its bar" {
  set_time_limit(120s)
  (was_moved, is_deleted) = (each(false, true), each(false, true))
  tab = open_small_plan()
  grab(tab, job("Louvers"))
  if was_moved { point_at_week(tab, 50.0) }

  // Another tab deletes the job or takes it to another lane, and later undoes that.
  var theirs = samples.small_plan()
  louvers = theirs.job(3) else panic("the small plan has that job")
  if is_deleted { theirs.remove_job(3) } else { theirs.put_job(Job { ..louvers, bay: :choir }) }
  tab.store(:unsent, "plan", json.encode(theirs))
  point_at_week(tab, 55.0)
  tab.pointer_up()
  tab.store(:unsent, "plan", json.encode(samples.small_plan()))

  tab.hover(job("Louvers"))
  expect place(tab, job("Louvers")) == "weeks 70..74, levels 3-3"
  tab.press_in(job("Louvers"), "right")
  expect place(tab, job("Louvers")) == "weeks 71..75, levels 3-3"
}

test "a pinned job keeps its start, through drags, keys, new years and a reload, but can be stretched" {
  set_time_limit(120s)
  tab = open_example()
  gargoyles = job("Gargoyles")
  tab.click(gargoyles)
  tab.click("Pin its start")
  expect tab.count(css(".job .pin")) == 1 and tab.is_disabled("Starts")
  expect tab.count(css(".suggestion, .opening")) == 0
    and tab.has_text(css(".advice"), "It's pinned")
  drag_to_week(tab, gargoyles, 20.0)
  for key in ["right", "left", "left"] { tab.press_in(gargoyles, key) }
  expect tab.name_of(gargoyles) == "Gargoyles, Apr 10, 2028 to Jul 2, 2028, pinned"

  // None of that was a change, so Undo takes out the pin.
  tab.click("Undo")
  expect tab.count(css(".job .pin")) == 0 and tab.is_disabled("Undo")
  tab.click("Redo")
  tab.press_in(gargoyles, "shift+right")
  save_settings(tab, [("First year", "2026"), ("Years", "4")])
  tab.reload()
  tab.click(gargoyles)
  expect tab.name_of(gargoyles) == "Gargoyles, Apr 10, 2028 to Jul 9, 2028, pinned"
  expect tab.value("Weeks of work") == "13" and tab.has_text(css(".chip"), "Repoint the belfry")
  tab.click("Pin its start")
  tab.press_in(gargoyles, "right")
  expect tab.name_of(gargoyles) == "Gargoyles, Apr 17, 2028 to Jul 16, 2028"

  // The drag that did nothing moves it now.
  drag_to_week(tab, gargoyles, 20.0)
  expect place(tab, gargoyles) == "weeks 20..37, levels 4-4"
}

test "a job that another tab pins in the middle of a drag stays, and can be stretched by its handle" {
  tab = open_small_plan()
  grab(tab, job("Belfry"))
  point_at_week(tab, 15.0)
  var theirs = samples.small_plan()
  theirs.put_job(Job { ..theirs.jobs[0], is_pinned: true })
  tab.store(:unsent, "plan", json.encode(theirs), is_heard: each(true, false))
  point_at_week(tab, 14.0)
  tab.pointer_up()
  expect place(tab, job("Belfry")) == "weeks 20..30, levels 3-3"
  tab.hover(css("[data-job=Belfry] .handle"))
  tab.pointer_down()
  point_at_week(tab, 38.0)
  tab.pointer_up()
  expect place(tab, job("Belfry")) == "weeks 20..43, levels 3-3"
  expect tab.texts(css(".flagged")) == ["Belfry", "Portal"]
}
