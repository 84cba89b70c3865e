import test_tabs { BrowserTab, css }
import ../pages { busy_plans, drag_to_week, job, open_small_plan, open_with, place, places }
import ../rules/blocks { Block }
import ../rules/building { Bay }
import ../rules/samples
import ../rules/scaffold { Verdict }
import ../rules/schedule
import ../rules/work { Closure, Job }

with test_tabs

test "the scaffold is drawn with its erection and removal" {
  tab = open_small_plan()
  expect places(tab, "tower", ".standing")
    == ["weeks 20..74, levels 1-2", "weeks 20..30, levels 3-3", "weeks 70..74, levels 3-3"]
  expect places(tab, "tower", ".erection")
    == ["weeks 19..20, levels 1-2", "weeks 19..20, levels 3-3", "weeks 69..70, levels 3-3"]
  expect places(tab, "tower", ".removal")
    == ["weeks 74..75, levels 1-2", "weeks 30..31, levels 3-3", "weeks 74..75, levels 3-3"]
  expect places(tab, "choir", ".standing") == []
}

test "each idle gap is drawn with its verdict" {
  tab = open_small_plan()
  expect places(tab, "tower", "[data-verdict=leave_up]")
    == ["weeks 30..38, levels 1-2", "weeks 42..70, levels 1-2"]
  expect places(tab, "tower", "[data-verdict=rebuild]") == ["weeks 30..70, levels 3-3"]
  expect places(tab, "apse", "[data-verdict=must_clear]") == ["weeks 16..22, levels 1-1"]
  expect tab.texts(css("[data-bay=tower] [data-verdict=rebuild]")) == ["Comes down, saves €1,100"]
}

test "a job's bar includes its curing, and a closure is only in its own bays" {
  tab = open_small_plan()
  expect place(tab, job("Belfry")) == "weeks 20..30, levels 3-3"
  expect places(tab, "apse", ".closure") == ["weeks 18..19, levels all-all"]
  expect places(tab, "tower", ".closure") == []
}

test "the winters are shaded, and each year has its own total" {
  tab = open_small_plan()
  expect place(tab, css(".winter:nth-child(2)")) == "weeks 43..65, levels all-all"

  // 2027 has 14 weeks of work, 5 erections, 3 removals, and 78 weeks of rent with 18 in winter.
  expect tab.texts(css(".year")) == ["2027 €54,700", "2028 €20,100"]
}

test "a bar is on the screen where its weeks and level say, at each zoom" {
  tab = open_small_plan()
  full_width = tab.bounding_box(css(".chart")).width
  for zoom in [1, 4] {
    tab.click("{zoom}×")
    expect (tab.bounding_box(css(".chart")).width - full_width * F64(zoom)).abs() < 1.0
    (lane, bar) =
      (tab.bounding_box(css("[data-bay=tower] .track")), tab.bounding_box(job("Louvers")))
    week = lane.width / 104.0
    expect (bar.x - lane.x - 70.0 * week).abs() < 1.0 and (bar.width - 4.0 * week).abs() < 1.0
    expect (lane.y + lane.height - bar.y - 3.0 * bar.height).abs() < 1.0
  }
}

fn outline(block: Block) -> Text {
  "weeks {block.span.from}..{block.span.to}, levels {block.lowest}-{block.highest}"
}

// The claims stop at the schedule, so this carries them on to the screen.
test "every rental and decision of a busy plan is drawn in its own lane" {
  set_time_limit(120s)
  plan = busy_plans()[each(0, 1)]
  (tab, proved) = (open_with(plan), schedule.derive(plan, plan.settings.calendar()))
  expect Verdict.all.all(verdict => proved.decisions.any(gap => gap.verdict == verdict))
  for bay in Bay.all {
    rentals = proved.rentals.filter(rental => rental.block.bay == bay)
    expect places(tab, bay.name, ".standing") == rentals.map(rental => outline(rental.block))
    for verdict in Verdict.all {
      gaps = proved.decisions.filter(gap => gap.block.bay == bay and gap.verdict == verdict)
      expect places(tab, bay.name, "[data-verdict={verdict.name}]")
        == gaps.map(gap => outline(gap.block))
    }
  }
}

// The small plan, with two more jobs on just the level and weeks of Portal.
fn open_crowded_plan() -> BrowserTab {
  var plan = samples.small_plan()
  for (id, name) in [(7, "Porch"), (8, "Tympanum")] {
    plan.put_job(Job { ..plan.jobs[1], id, name })
  }

  open_with(plan)
}

test "jobs on the same level and weeks can each be seen and clicked, inside their scaffold" {
  tab = open_crowded_plan()
  ground = tab.bounding_box(css("[data-bay=tower] .track"))
  for (name, row) in [("Portal", 2), ("Porch", 3), ("Tympanum", 4), ("Belfry", 5)] {
    bar = tab.bounding_box(job(name))
    expect (ground.y + ground.height - bar.y, bar.height) == (17.0 * F64(row), 17.0)
    tab.click(job(name))
    expect tab.value("Name") == name
  }

  for kind in [".standing", ".gap"] {
    boxes = tab.bounding_boxes(css("[data-bay=tower] {kind}"))[..2]
    expect boxes.map(box => (ground.y + ground.height - box.y, box.height))
      == [(68.0, 68.0), (85.0, 17.0)]
  }

  expect tab.bounding_boxes(css("[data-bay=tower] .heights li")).map(box => box.height)
    == [17.0, 17.0, 17.0, 17.0, 51.0, 17.0]
}

test "a double click in a lane with extra rows adds a job at the level that's there" {
  tab = open_crowded_plan()

  // The middle of the lane is in its fifth row.
  tab.double_click(css("[data-bay=tower] .track"))
  expect place(tab, job("New job")).ends_with("levels 3-3")
}

test "a closure shades just the ticked levels that its bay has, with their extra rows" {
  var plan = samples.small_plan()
  plan.put_job(Job { ..plan.jobs[1], id: 7 })
  plan.put_closure(Closure { ..plan.closures[0], bays: [:tower, :apse], start: 80, levels: [5, 2] })
  tab = open_with(plan)
  for (bay, rows) in [("tower", [(3, 2), (6, 1)].list()), ("apse", [(2, 1)].list())] {
    (lane, bar) = (css("[data-bay={bay}] .track"), css("[data-bay={bay}] .closure"))
    (ground, outline) = (tab.bounding_box(lane), tab.bounding_box(bar))
    shades = tab.bounding_boxes(css("[data-bay={bay}] .shade"))
    expect shades.map(box => (ground.y + ground.height - box.y, box.height))
      == rows.map(((top, count)) => (17.0 * F64(top), 17.0 * F64(count)))
    expect shades.all(box => box.x == outline.x and box.width == outline.width)
  }
}

test "a closure can be clicked and dragged in a bay that has none of its levels" {
  var plan = samples.small_plan()
  plan.put_closure(Closure { ..plan.closures[0], levels: [6] })
  tab = open_with(plan)
  expect tab.count(css(".shade")) == 0 and tab.bounding_box(css(".closure")).height == 3.5 * 17.0
  tab.click(css(".closure"))
  expect tab.value("Name") == "Feast"
  drag_to_week(tab, css(".closure"), 40.0)
  expect places(tab, "apse", ".closure") == ["weeks 40..41, levels all-all"]
}

test "a gap that stays up can be clicked, even if a closure lasts all of it" {
  var plan = samples.small_plan()
  plan.put_closure(Closure { ..plan.closures[0], start: 14, weeks: 10, levels: [3] })
  tab = open_with(plan)
  gap = css("[data-bay=apse] .gap")
  tab.point_at(gap, 20.0, 8.0)
  tab.pointer_down()
  tab.pointer_up()
  expect tab.texts(css(".verdict")) == ["It stays up, which saves €3,400."]
  tab.click(css(".closure"))
  expect tab.value("Name") == "Feast"
}
