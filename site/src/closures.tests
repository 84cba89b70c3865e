// A closure's levels, from its card to the bill.
import json
import messages
import test_tabs { BrowserTab, css, role }
import ./pages {
  job, open_example, open_example_by_touch, open_small_plan, open_with, places, propose_plan,
  save_settings, start_on, total, week_width,
}
import ./rules/building { Level, all_levels }
import ./rules/plan { Plan, Settings }
import ./rules/samples
import ./rules/work { Closure, Job }

with test_tabs, Intl = messages.English {}

const easter = css("#closure-15-transept")
const procession = css("#closure-17-transept")
const light_show = css("#closure-16-tower")

fn box(level: Level) -> Text { role(:checkbox, "Level {level}") }

fn ticked(tab: BrowserTab) -> List<Level> { all_levels.filter(level => tab.is_checked(box(level))) }

// Ticks before it unticks, since the last tick can't be removed.
fn tick_only(tab: BrowserTab, closure: Str, levels: [Level]) {
  tab.press_in(closure, "enter")
  before = ticked(tab)
  for level in levels.filter(it => not before.has(it)) + before.filter(it => not levels.has(it)) {
    tab.click(box(level))
  }
}

fn transept_rows(tab: BrowserTab) -> List<Text> {
  tab.texts(css(".ledger tbody tr[aria-rowindex]")).filter(row => row.starts_with("Transept"))
}

test "the example's closures and a new one have all six levels" {
  tab = open_example()
  for closure in [easter, light_show] {
    tab.click(closure)
    expect ticked(tab) == all_levels
  }

  tab.click("Keep a bay clear")
  expect ticked(tab) == all_levels and tab.value("Name") == ""
}

test "with only the rose window's level ticked, those beneath it stay up" {
  set_time_limit(120s)
  tab = open_example()
  tick_only(tab, easter, [3])
  expect transept_rows(tab) == [
    "Transept, levels 1–2 Jan 31, 2028 22 9 €8,300 €12,800 Stays up",
    "Transept, level 3 Jan 31, 2028 22 9 €4,150 €6,400 Must be clear",
  ]

  expect total(tab) == "€742,030"
  expect tab.texts(css(".bill .choices dd")) == ["€372,430", "€453,640", "€400,870"]
  tab.click(role(:tab, "Rentals"))
  tab.click("Download for the scaffolder")
  expect tab.downloads()[0].text().lines().filter(line => line.contains("Transept")) == [
    `"Transept, levels 1–2",2027-10-04,2028-10-23,54,33160`,
    `"Transept, level 3",2027-10-04,2028-01-31,16,9870`,
    `"Transept, levels 3–5",2028-06-26,2028-10-23,16,26880`,
  ]
}

test "a gap's card says that its own level must be clear, and not the bay" {
  tab = open_example()
  tick_only(tab, easter, [3])
  tab.press_in("Transept, level 3, idle Jan 31, 2028 to Jul 2, 2028: must be clear", "enter")
  expect tab.texts(css(".verdict"))
    == ["It comes down, since level 3 must be clear for “Easter”. That costs €2,250."]
}

test "the ticks survive a change of years and a reload, and the last can't be removed" {
  set_time_limit(120s)
  tab = open_example()
  tick_only(tab, easter, [3])
  save_settings(tab, [("First year", "2026"), ("Years", "4")])
  tab.reload()
  tab.click(easter)
  expect tab.texts(css(".year b")) == ["2026", "2027", "2028", "2029"]
  expect ticked(tab) == [3] and total(tab) == "€742,030"
  expect all_levels.filter(level => tab.is_disabled(box(level))) == [3]
}

test "a tick is one step of Undo, and one that a bay lacks means nothing there" {
  set_time_limit(120s)
  tab = open_example()
  tick_only(tab, easter, [2, 3, 4, 5, 6])
  expect total(tab) == "€744,280"
    and transept_rows(tab) == [
      "Transept, level 1 Jan 31, 2028 22 9 €4,150 €6,400 Stays up",
      "Transept, levels 2–3 Jan 31, 2028 22 9 €8,300 €12,800 Must be clear",
    ]

  tab.click("Undo")
  expect total(tab) == "€746,530" and ticked(tab) == all_levels
  tick_only(tab, easter, [6])
  expect total(tab) == "€739,780"
    and transept_rows(tab) == ["Transept, levels 1–3 Jan 31, 2028 22 9 €12,450 €19,200 Stays up"]
  for bay in ["transept", "choir"] {
    tab.click("Close")
    tab.click(css("#closure-15-{bay}"))
    expect tab.value("Name") == "Easter"
  }
}

test "a job beneath the ticked levels isn't flagged" {
  set_time_limit(120s)
  tab = open_example()
  tick_only(tab, light_show, [3, 4, 5, 6])
  start_on(tab, "Clean the portal", "Jun 18, 2029")
  expect tab.texts(css(".problem")) == [] and total(tab) == "€757,350"
  tick_only(tab, light_show, [2, 3, 4, 5, 6])
  tab.click(job("Clean the portal"))
  expect tab.texts(css(".problem")) == ["Its scaffold is in the way of “Light show”."]
  expect total(tab) == "€757,350"
}

test "a job is flagged if its removal meets a ticked level" {
  set_time_limit(120s)
  tab = open_example()
  tick_only(tab, easter, [3])
  start_on(tab, "Rose window", "Dec 6, 2027")
  expect tab.texts(css(".problem")) == [] and total(tab) == "€738,980"
  tab.type("Starts", "Dec 13, 2027")
  expect tab.texts(css(".problem")) == ["Its scaffold is in the way of “Easter”."]
  expect total(tab) == "€738,520"
  tick_only(tab, easter, [4, 5, 6])
  tab.click(job("Rose window"))
  expect tab.texts(css(".problem")) == [] and total(tab) == "€734,200"
}

test "safe starts and proposals use the weeks in which only higher levels must be clear" {
  set_time_limit(120s)
  var plan = Plan(settings: Settings { teams: 3 })
  survey = Job { id: 1, name: "Survey", trade: :survey, bay: :apse, level: 2, start: 14, weeks: 3 }
  plan.put_job(Job { ..survey, is_pinned: true })
  plan.put_job(Job {
    ..survey,
    id: 2,
    name: "Cleaning",
    trade: :cleaning,
    level: 1,
    start: 34,
    weeks: 4,
  })

  plan.set_awaited(2, [1])
  plan.put_closure(Closure { id: 3, name: "Feast", bays: [:apse], start: 18, weeks: 10 })
  tab = open_with(plan)
  tab.click(job("Cleaning"))
  expect total(tab) == "€36,200"
  expect places(tab, "apse", ".opening")[0].starts_with("weeks 29..30")
  propose_plan(tab)
  expect tab.texts(css("dialog footer button")) == ["Cancel"]
  tab.click("Cancel")

  tick_only(tab, css(".bar.closure"), [3])
  tab.click(job("Cleaning"))
  expect total(tab) == "€32,520"
  expect tab.texts(css(".suggestion")) == ["Cheapest safe start May 3, 2027 €2,720 less"]
  propose_plan(tab)
  expect tab.texts(css("dialog tbody tr[aria-rowindex]"))
    == ["Cleaning Apse Aug 30, 2027 May 3, 2027"]
  tab.click("Accept")
  expect total(tab) == "€29,800"
}

test "a closure that names its level twice has one level, and keeps it" {
  tab = open_small_plan()
  tab.store(:unsent, "plan", json.encode(samples.small_plan()).replace("[1,2,3,4,5,6]", "[2,2]"))
  tab.click(css(".bar.closure"))
  expect ticked(tab) == [2] and tab.is_disabled(box(2))
}

// Adds a closure with Easter's bays and weeks, and closes its card.
fn add_procession(tab: BrowserTab, levels: [Level]) {
  tab.click("Keep a bay clear")
  tab.type("Name", "Procession")
  for bay in ["Transept", "Choir", "West tower"] { tab.click(role(:checkbox, bay)) }
  tab.type("Starts", "Apr 3, 2028")
  tab.type("Weeks clear", "3")
  tick_only(tab, procession, levels)
  tab.click("Close")
}

// Presses the middle of a level in Easter's second week, and lets go some weeks later.
fn press_level(tab: BrowserTab, bay: Str, level: Level, weeks: Int = 0) {
  track = css("[data-bay={bay}] .track")
  (week, y) = (week_width(tab), tab.bounding_box(track).height - 17.0 * (F64(level) - 0.5))
  tab.point_at(track, 66.5 * week, y)
  tab.pointer_down()
  tab.point_at(track, (66.5 + F64(weeks)) * week, y)
  tab.pointer_up()
}

test "a closure that another hides entirely is opened and dragged by its tag, by mouse or finger" {
  set_time_limit(120s)
  is_touch = each(false, true)
  tab = if is_touch { open_example_by_touch(1440, 1200) } else { open_example() }
  add_procession(tab, all_levels)
  easter_tag = css("#closure-15-choir .tag")
  for (tag, name) in [(css("#closure-17-choir .tag"), "Procession"), (easter_tag, "Easter")] {
    if is_touch { tab.tap(tag) } else { tab.click(tag) }
    expect tab.value("Name") == name
  }

  // Now that Easter is selected, it can be held by a level too.
  back = -21.0 * week_width(tab)
  if is_touch {
    tab.finger_down(easter_tag, 20.0, 10.0)
    tab.finger_move(easter_tag, 20.0 + back, 10.0)
    tab.finger_up()
  } else {
    press_level(tab, "choir", 2, weeks: -21)
  }

  expect tab.name_of(easter) == "Easter, Nov 8, 2027 to Nov 28, 2027"
  expect tab.name_of(procession) == "Procession, Apr 3, 2028 to Apr 23, 2028"
  expect tab.count(css(".tag")) == 0
}

test "two closures in the same weeks are each clicked and dragged by their own levels" {
  set_time_limit(120s)
  tab = open_example()
  tick_only(tab, easter, [3])
  add_procession(tab, [1])
  for bay in ["transept", "choir"] {
    for (level, name) in [(3, "Easter"), (1, "Procession")] {
      press_level(tab, bay, level)
      expect tab.value("Name") == name
    }
  }

  press_level(tab, "transept", 3, weeks: -21)
  expect tab.name_of(easter) == "Easter, Nov 8, 2027 to Nov 28, 2027"
  expect tab.name_of(procession) == "Procession, Apr 3, 2028 to Apr 23, 2028"
  tab.click(job("Rose window"))
  expect tab.texts(css(".problem")) == ["Its scaffold is in the way of “Easter”."]
  expect total(tab) == "€746,530"
}
