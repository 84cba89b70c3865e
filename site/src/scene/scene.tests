import test_tabs { BrowserTab, css, wait }
import ../pages {
  children, job, open_example, open_small_plan, open_with, place, point_at_week, save_settings,
  start_on, total,
}
import ../rules/building { Level }
import ../rules/samples
import ../rules/work { Closure }

with test_tabs

// The stage of each level that's drawn on a wall, from the ground up.
fn lifts(tab: BrowserTab, bay: Str) -> List<Text> {
  children(tab, "[data-wall={bay}]", ".lift").map(lift => tab.attribute(lift, "data-stage") else "")
}

test "the wall shows each level going up, standing and coming down" {
  tab = open_small_plan()
  tab.type("Week shown", "19")
  expect lifts(tab, "tower") == ["going_up", "going_up", "going_up"]
  expect tab.texts(css(".diary li"))[1..] == ["Scaffolders erecting 3 levels"]
  tab.type("Week shown", "30")
  expect lifts(tab, "tower") == ["standing", "standing", "coming_down"]
  expect tab.texts(css(".diary li"))[1..] == ["Scaffolders removing 1 level"]
  expect tab.attribute(css(".lift:nth-child(3)"), "transform") == "translate(52 154)"
  expect lifts(tab, "apse") == []
}

test "masons stand on their job's level, and sacking hangs there while it cures" {
  tab = open_small_plan()
  tab.type("Week shown", "25")

  // The ground is at 232, and the floor of level 3 is two levels of 26 above it.
  expect tab.attribute(css("[data-wall=tower] .masons > :first-child"), "transform")
    == "translate(80 179)"
  expect tab.texts(css(".diary li")) == ["Frost-free. 3 levels standing.", "Belfry under way"]
  tab.type("Week shown", "26")
  expect tab.count(css(".masons")) == 0
  expect tab.count(css("[data-wall=tower] .hessian [d^='M58 156h']")) == 1
  expect tab.texts(css(".diary li")) == ["Frost-free. 3 levels standing.", "Belfry curing"]
}

test "the picture says when mortar is curing in frost, and doesn't say so of dry work" {
  tab = open_example()
  for (week, monday, weather, buttress) in [
    ("42", "Oct 25, 2027", "Frost-free.", "Flying buttress curing"),
    ("43", "Nov 1, 2027", "Winter.", "Flying buttress curing in frost"),
  ] {
    tab.type("Week shown", week)
    expect tab.is_visible("Week of {monday}")
    expect tab.texts(css(".diary li"))
      == ["{weather} 10 levels standing, 4 idle.", Text(buttress), "Rose window under way"]
  }
}

test "a scaffold that comes down for just one week is both removed and erected in it" {
  tab = open_example()
  save_settings(tab, [("Erection", "100"), ("Removal", "60")])
  start_on(tab, "Repoint the belfry", "May 17, 2027")
  expect total(tab) == "€505,000"
  expect tab.texts(css(".ledger tbody tr"))
    .has("West tower, levels 1–5 May 10, 2027 1 0 €800 €800 Comes down")
  tab.type("Week shown", "18")
  expect tab.is_visible("Week of May 10, 2027")
  expect tab.texts(css(".diary li"))[1..3]
    == ["Scaffolders erecting 5 levels", "Scaffolders removing 6 levels"]
}

test "a closed bay is hung with bunting" {
  tab = open_small_plan()
  tab.type("Week shown", "18")
  expect tab.count(css(".bunting")) == 1 and tab.count(css("[data-wall=apse] .bunting")) == 1
  expect tab.texts(css(".diary li"))
    == ["Frost-free. No scaffold is standing.", "Feast keeps 1 bay clear"]
}

test "a closure's line names its levels, unless all six are ticked" {
  cases: List<(List<Level>, Text)> = [
    ([3], " at level 3"),
    ([6, 2, 2], " at levels 2 and 6"),
    ([1, 2, 3, 4, 5, 5], " at levels 1, 2, 3, 4 and 5"),
    ([6, 5, 4, 3, 2, 1], ""),
  ]

  (levels, ending) = cases[each(0..4)]
  var plan = samples.small_plan()
  plan.put_closure(Closure { ..plan.closures[0], levels })
  tab = open_with(plan)
  tab.type("Week shown", "18")
  expect tab.texts(css(".diary li"))[1..] == ["Feast keeps 1 bay clear{ending}"]
}

test "the ruler picks the week, and winter shows what was left up" {
  tab = open_small_plan()
  point_at_week(tab, 40.0)
  tab.pointer_down()
  point_at_week(tab, 50.0)
  tab.pointer_up()
  point_at_week(tab, 60.0)
  expect tab.is_visible("Week of Dec 20, 2027")
  expect place(tab, css(".playhead")).starts_with("weeks 50..51")
  expect tab.attribute(css(".scene"), "data-season") == "winter"
  expect tab.texts(css(".diary li")) == ["Winter. 2 levels standing, 2 idle."]
}

test "the picture opens on the busiest week, and follows a job that's chosen" {
  tab = open_small_plan()
  expect tab.value("Week shown") == "22"
  tab.click(job("Louvers"))
  expect tab.value("Week shown") == "70"
  tab.press("right")
  expect tab.value("Week shown") == "71"
}

test "playing runs to the last week and stops, and can be paused on the way" {
  tab = open_small_plan()
  tab.click("Play")
  wait(1700ms)
  tab.click("Pause")
  wait(5s)
  expect tab.value("Week shown") == "10"
  tab.click("Play")
  wait(30s)
  expect tab.value("Week shown") == "103" and tab.is_visible("Play")
}
