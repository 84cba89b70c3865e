// Closures that share a bay and some weeks.
import json
import random
import test_tabs { BrowserTab, css }
import ../pages { grab, job, open_with, point_at_week, week_width }
import ../rules/building { all_levels }
import ../rules/plan { Plan }
import ../rules/samples

with test_tabs

const track = css("[data-bay=choir] .track")

// The small plan, with five closures in the choir, which has four levels and no jobs. They lie near
// the plan's start, middle or end, and some have just the weeks or the levels of the one before.
fn crowded_plan(seed: Int) -> Plan {
  var dice = random.new(seed), plan = samples.small_plan()
  var closure = Closure { id: 6, name: "", bays: [:choir], start: 45 * (seed % 3), weeks: 3 }
  for id in 7..12 {
    if dice.below(3) > 0 {
      (closure.start, closure.weeks) = (45 * (seed % 3) + dice.below(11), dice.between(1, 4))
    }

    if dice.below(3) > 0 { closure.levels = dice.sample(all_levels, dice.between(1, 3)) }
    (closure.id, closure.name) = (id, "Procession number {id}")
    plan.put_closure(closure)
  }

  plan
}

fn crowd(plan: Plan) -> List<Closure> { plan.closures.filter(closure => closure.bays.has(:choir)) }

fn click_at(tab: BrowserTab, x: F64, y: F64) {
  tab.point_at(track, x, y)
  tab.pointer_down()
  tab.pointer_up()
}

test "a click on a level that just one closure shades takes that one, whichever was selected" {
  set_time_limit(120s)
  plan = crowded_plan(each(0..6))
  tab = open_with(plan)
  tab.hover(track)
  lane = tab.bounding_box(track)
  var clicks = 0
  for week in 0..104 {
    for level in 1..=4 {
      [alone] = crowd(plan).filter(it => it.span().has(week) and it.levels.has(level)) else continue
      click_at(tab, (F64(week) + 0.7) * week_width(tab), lane.height - 17.0 * F64(level) + 8.0)
      expect tab.value("Name") == alone.name
      clicks += 1
    }
  }

  expect clicks > 0 and tab.is_disabled("Undo")
}

test "no two names overlap, and each closure can be opened and dragged by its own" {
  set_time_limit(120s)
  plan = crowded_plan(each(0..6))
  tab = open_with(plan)
  tab.hover(track)
  (lane, names) = (tab.bounding_box(track), tab.bounding_boxes(css("[data-bay=choir] .name")))
  expect names.size == 5 and not tab.overflows_horizontally(css(".scroller"))
  for i, closure in crowd(plan) {
    expect not names[..i].any(other => other.overlaps(names[i]))
    (x, y) = (names[i].x - lane.x + 2.0, names[i].y - lane.y + 4.0)
    click_at(tab, x, y)
    expect tab.value("Name") == closure.name

    weeks = if closure.start < 52 { 20 } else { -20 }
    tab.pointer_down()
    tab.point_at(track, x + F64(weeks) * week_width(tab), y)
    tab.pointer_up()
    var moved = copy plan
    moved.put_closure(Closure { ..closure, start: closure.start + weeks })
    expect tab.stored(:unsent, "plan") == json.encode(moved)
    tab.press("ctrl+z")
  }
}

test "under the tags, a double click adds a job at the level that's there, and a link reaches it" {
  tab = open_with(crowded_plan(0))
  lane = tab.bounding_box(track)
  expect lane.height > 4.5 * 17.0
  tab.point_at(track, lane.width / 2.0, lane.height - 2.5 * 17.0)
  tab.double_click(track)
  expect tab.value("Height") == "3"
  tab.type("Waits for", "Plinth")
  tab.click(css("[role=option]"))
  tab.click(job("New job"))
  (bar, arrow) = (tab.bounding_box(job("New job")), tab.bounding_box(css(".link-arrow line")))
  expect (arrow.y - bar.y - bar.height / 2.0).abs() < 3.0
}

test "a closure that's held over another isn't printed over its name" {
  var plan = samples.small_plan()
  plan.put_closure(Closure { ..plan.closures[0], id: 7, name: "Fair", start: 40 })
  tab = open_with(plan)
  grab(tab, css("#closure-7-apse"))
  expect tab.texts(css(".closure .name")) == ["Feast", "Fair"]
  point_at_week(tab, 18.0)
  expect tab.texts(css(".closure .name")) == []
  tab.pointer_up()
  expect tab.texts(css(".closure .tag")) == ["Feast", "Fair"]
}

test "a finger that drags a closure just clear of another presses nothing in its card" {
  var plan = samples.small_plan()
  feast = copy plan.closures[0]
  plan.put_closure(Closure { ..feast, id: 7, name: "Fair" })
  tab = open_with(plan)
  tab.resize(820, 1000)

  // The browser takes so short a drag for a tap, and the tag is gone by the time that it ends.
  tag = css("#closure-6-apse .tag")
  tab.finger_down(tag, 10.0, 8.0)
  tab.finger_move(tag, 23.0, 8.0)
  tab.finger_up()
  plan.put_closure(Closure { ..feast, start: feast.start + 2 })
  expect tab.stored(:unsent, "plan") == json.encode(plan) and tab.is_focused(css("#closure-6-apse"))
}
