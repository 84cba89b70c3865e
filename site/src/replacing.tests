import json
import test_tabs { BrowserTab, css, open_tab }
import ./example
import ./pages { choose, choose_file, job, open_small_plan, open_with, stored }
import ./rules/plan { Plan, Settings }
import ./rules/samples { small_plan }

with test_tabs

// Every way in which the page replaces its plan.
type Way = empty | example | file

fn filed_plan() -> Plan { Plan(settings: Settings { first_year: 2040 }) }

fn Way.begin(self, tab: BrowserTab) {
  match self {
    :empty => choose(tab, "Start an empty plan")
    :example => choose(tab, "Load the example")
    :file => choose_file(tab, json.encode(filed_plan()).bytes)
  }
}

fn Way.outcome(self, present: Plan) -> Plan {
  match self {
    :empty => Plan(settings: present.settings)
    :example => example.plan()
    :file => filed_plan()
  }
}

// The plans that come closest to needing no question.
table Work    | tally: Str {
  one_job     | "1 job and 0 closures"
  one_closure | "0 jobs and 1 closure"
  other_teams | "14 jobs and 2 closures"
  no_easter   | "14 jobs and 1 closure"
}

fn Work.plan(self) -> Plan {
  var plan = if self is :one_job | :one_closure { Plan() } else { example.plan() }
  match self {
    :one_job => plan.put_job(small_plan().jobs[0])
    :one_closure => plan.put_closure(small_plan().closures[0])
    :other_teams => plan.set_settings(Settings { ..plan.settings, teams: 4 })
    :no_easter => plan.remove_closure(15)
  }

  plan
}

test "the foreman's work is replaced only by Replace, and Undo brings it back" {
  set_time_limit(180s)
  (way, work) = (each(Way.all), each(Work.all))
  tab = open_with(work.plan())
  way.begin(tab)
  expect stored(tab) == work.plan()
  expect tab.texts(css("dialog b")) == [work.tally]
  tab.click("Cancel")

  // A stray Enter lands on Cancel.
  for key in ["escape", "enter"] {
    way.begin(tab)
    expect tab.count(css("dialog")) == 1
    tab.press(key)
  }

  expect tab.count(css("dialog")) == 0 and tab.is_disabled("Undo")
  way.begin(tab)
  tab.click(css("dialog button", text: "Save to a file"))
  expect json.try_decode<Plan>(tab.downloads()[0].text()) == work.plan()
  expect stored(tab) == work.plan()
  tab.click("Replace")
  expect stored(tab) == way.outcome(work.plan())
  tab.click("Undo")
  expect stored(tab) == work.plan()
}

test "nothing is asked about an empty plan or the example" {
  set_time_limit(120s)
  way = each(Way.all)
  present = each([Plan(settings: Settings { teams: 7 }), example.plan()])
  tab = open_with(present)
  way.begin(tab)
  expect tab.count(css("dialog")) == 0 and stored(tab) == way.outcome(present)
}

const out_of_date = "Another tab has changed the plan since this was asked, so it can't be replaced. Cancel, and look at the newest plan first."

test "once another tab has added a job, the question has to be asked afresh" {
  first = open_tab("/")
  first.click("Add a job")
  choose(first, "Load the example")
  open_tab("/").click("Add a job")
  expect first.is_visible(out_of_date) and first.is_disabled("Replace")
  first.click("Cancel")
  choose(first, "Load the example")
  expect first.texts(css("dialog b")) == ["16 jobs and 2 closures"]
  expect first.is_enabled("Replace") and not first.is_visible(out_of_date)
  first.reload()
  expect first.count(css(".job")) == 16
}

test "no question replaces another tab's change, even one that this tab didn't hear of" {
  set_time_limit(120s)
  (way, is_heard) = (each(Way.all), each(true, false))
  tab = open_small_plan()
  way.begin(tab)
  theirs = json.encode(small_plan()).replace("Portal", "West door")
  tab.store(:unsent, "plan", theirs, is_heard: is_heard)
  if not is_heard { tab.click("Replace") }
  expect tab.is_visible(out_of_date) and tab.is_disabled("Replace")
  tab.press("escape")
  expect tab.count(css("dialog")) == 0 and tab.is_visible(job("West door"))
  expect tab.stored(:unsent, "plan") == theirs
}

test "a change that's saved where earlier versions did isn't replaced either, but has no warning" {
  tab = open_tab("/")
  tab.store(:local, "plan", json.encode(small_plan()))
  choose(tab, "Load the example")
  tab.store(:local, "plan", json.encode(small_plan()).replace("Portal", "West door"))
  expect not tab.is_visible(out_of_date)
  tab.click("Replace")
  expect tab.count(css("dialog")) == 0 and tab.is_visible(job("West door"))
  expect tab.stored(:unsent, "plan") is none
}

test "a tab that still shows the example doesn't replace work that it hasn't heard of" {
  tab = open_tab("/")
  tab.store(:unsent, "plan", json.encode(small_plan()), is_heard: false)
  each(Way.all).begin(tab)
  expect stored(tab) == small_plan() and tab.count(css(".job")) == 5
}

test "Ctrl+Z doesn't change the plan behind the question" {
  tab = open_tab("/")
  tab.click("Add a job")
  choose(tab, "Start an empty plan")
  for key in ["ctrl+z", "escape"] { tab.press(key) }
  expect tab.count(css(".job")) == 15
}
