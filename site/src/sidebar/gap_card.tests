import test_tabs { css }
import ../pages { busy_plans, in_lane, job, open_small_plan, open_with }
import ../rules/building { Bay }
import ../rules/plan { Plan, Settings }
import ../rules/samples { small_plan }
import ../rules/work { Closure, Rates }

with test_tabs

test "a gap that's bridged shows both prices and the working" {
  tab = open_small_plan()
  tab.click("West tower, levels 1–2, idle Oct 25, 2027 to May 7, 2028: stays up")
  expect tab.texts(css(".editor .choices div"))
    == ["Leave it up €7,800", "Remove and rebuild €8,000"]
  expect tab.texts(css(".editor .chosen dt")) == ["Leave it up"]
  expect tab.is_visible("It stays up, which saves €200.")
  expect tab.texts(css(".editor .remark")) == [
    "For each level, that's 28 weeks at €100, plus €50 for each of the 22 in winter, against €1,000 to remove and €3,000 to erect.",
  ]
}

test "a gap that's rebuilt says what that saves" {
  tab = open_small_plan()
  tab.click(css("[data-verdict=rebuild]"))
  expect tab.texts(css(".editor .chosen dt")) == ["Remove and rebuild"]
  expect tab.is_visible("It comes down, which saves €1,100.")
}

test "a gap that must be clear names its closure, and what that costs" {
  tab = open_small_plan()
  tab.press_in(css("[data-verdict=must_clear]"), "enter")
  expect tab.texts(css(".verdict"))
    == ["It comes down, since level 1 must be clear for “Feast”. That costs €3,400."]
}

test "a gap's card goes when the gap does" {
  tab = open_small_plan()
  tab.click(css("[data-verdict=rebuild]"))
  expect tab.is_visible("Winter gap")
  tab.press_in(job("Louvers"), "left")
  expect not tab.is_visible("Winter gap")
}

test "a tie comes down, and says that nothing would be saved" {
  // The gap at the tower's third level costs €5,100 in rent.
  var plan = small_plan()
  plan.set_settings(Settings {
    ..plan.settings,
    rates: Rates { ..plan.settings.rates, removal: 2100 },
  })

  tab = open_with(plan)
  tab.click(css("[data-verdict=rebuild]"))
  expect tab.texts(css(".editor .chosen dt")) == ["Remove and rebuild"]
  expect tab.texts(css(".verdict")) == ["It comes down, since leaving it up would save nothing."]
}

test "a closed gap that's cheaper to rebuild anyway isn't one that could be left up" {
  var plan = small_plan()
  plan.put_closure(Closure { id: 7, name: "Fair", bays: [:tower], start: 34, weeks: 1 })
  tab = open_with(plan)
  tab.press_in("West tower, level 3, idle Aug 2, 2027 to May 7, 2028: must be clear", "enter")
  expect tab.texts(css(".verdict")) == ["It comes down, since level 3 must be clear for “Fair”."]

  // The fair also brings down the two lower levels, which adds €6,400.
  expect tab.texts(css(".bill .choices div"))
    == ["Decided gap by gap €45,200", "Always rebuilt €45,400", "Left up wherever allowed €45,200"]
}

test "a gap names just the closures that bring it down" {
  var plan = small_plan()
  fair = Closure { id: 7, name: "Fair", bays: [:tower], start: 34, weeks: 1, levels: [2] }
  for closure in [
    fair,
    Closure { ..fair, id: 8, name: "Bells", levels: [3] },
    Closure { ..fair, id: 9, name: "Flags", levels: [4] },
    // Portal keeps level 2 up for all of this one.
    Closure { ..fair, id: 10, name: "Wedding", start: 39 },
  ] {
    plan.put_closure(closure)
  }

  tab = open_with(plan)
  tab.press_in("West tower, level 2, idle Aug 2, 2027 to Sep 26, 2027: must be clear", "enter")
  expect tab.texts(css(".verdict"))
    == ["It comes down, since level 2 must be clear for “Fair”. That costs €3,200."]
  tab.press_in("West tower, level 3, idle Aug 2, 2027 to May 7, 2028: must be clear", "enter")
  expect tab.texts(css(".verdict"))
    == ["It comes down, since level 3 must be clear for “Fair” and “Bells”."]
}

test "a gap of several levels names a closure that brings down only its top" {
  var plan = small_plan()
  fair = Closure { id: 7, name: "Fair", bays: [:tower], start: 50, weeks: 1, levels: [1] }
  plan.put_closure(fair)
  plan.put_closure(Closure { ..fair, id: 8, name: "Bells", levels: [2] })
  tab = open_with(plan)
  tab.press_in("West tower, levels 1–2, idle Oct 25, 2027 to May 7, 2028: must be clear", "enter")
  expect tab.texts(css(".verdict"))
    == ["It comes down, since levels 1–2 must be clear for “Fair” and “Bells”. That costs €200."]
}

test "each gap that must be clear says so of just its own levels" {
  set_time_limit(120s)
  tab = open_with(busy_plans()[each(0, 1)])
  expect tab.count(css("[data-verdict=must_clear]")) > 0
  for bay in Bay.all {
    for gap in in_lane(tab, bay.name, "[data-verdict=must_clear]") {
      tab.press_in(gap, "enter")
      levels = tab.texts(css(".editor p b"))[0].replace("{bay.label}, ", "")
      expect tab.has_text(css(".verdict"), "since {levels} must be clear for")
    }
  }
}
