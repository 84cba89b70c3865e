import json
import test_tabs { BrowserTab, css, open_blank_tab, open_tab, role }
import ./pages {
  choose, choose_file, drag_to_week, job, open_small_plan, place, save_settings, stored, total,
}
import ./rules/plan { Plan }
import ./rules/samples

with test_tabs

// A test can't kill its browser, so this one looks in the only area that outlasts that.
test "a change is saved where a crash can't take it" {
  tab = open_tab("/")
  tab.press_in(job("Gargoyles"), "right")
  expect stored(tab).job(3)?.start == 67
}

test "a plan that an earlier version saved is shown, and gives way to its changes" {
  tab = open_blank_tab()
  tab.store(:local, "plan", json.encode(samples.small_plan()))
  tab.visit("/")
  expect total(tab) == "€74,800"
  tab.press_in(job("Louvers"), "right")
  tab.reload()
  expect place(tab, job("Louvers")) == "weeks 71..75, levels 3-3"
}

test "a damaged plan from an earlier version is still warned of beside a newer one" {
  tab = open_small_plan()
  tab.store(:local, "plan", "\{")
  tab.reload()
  expect tab.count(css(".alert")) == 1 and total(tab) == "€74,800"
}

// Another tab saves the small plan with one job renamed, while this one is frozen and can't hear.
fn miss_a_change(tab: BrowserTab) {
  theirs = json.encode(samples.small_plan()).replace("Portal", "West door")
  tab.store(:unsent, "plan", theirs, is_heard: false)
}

test "a tab that has missed another's change doesn't erase it" {
  tab = open_small_plan()
  miss_a_change(tab)
  tab.press_in(job("Louvers"), "right")
  tab.reload()
  expect tab.is_visible(job("West door"))
}

// Every way in which the page changes its plan.
type Change =
  | drag
  | field
  | link
  | pin
  | suggestion
  | add
  | delete
  | prices
  | file
  | empty
  | undo
  | redo

fn make(tab: BrowserTab, change: Change) {
  match change {
    :drag => drag_to_week(tab, job("Louvers"), 50.0)
    :field => tab.type("Trade", "Survey")
    :link => {
      tab.type("Waits for", "Belfry")
      tab.click(css("[role=option]"))
    }
    :pin => tab.click("Pin its start")
    :suggestion => tab.click(css(".suggestion"))
    :add => tab.click("Add a job")
    :delete => tab.click("Delete")
    :prices => save_settings(tab, [("Teams", "5")])
    :file => choose_file(tab, json.encode(Plan()).bytes)
    :empty => choose(tab, "Start an empty plan")
    :undo => tab.click("Undo")
    :redo => tab.click("Redo")
  }
}

test "no change is made to a plan that's out of date, and the foreman is told and shown the newest" {
  set_time_limit(180s)
  change = each(Change.all)
  tab = open_small_plan()

  // This leaves a job open, with a step to undo and one to redo.
  tab.click(job("Louvers"))
  for key in ["right", "right", "ctrl+z"] { tab.press(key) }
  miss_a_change(tab)
  theirs = tab.stored(:unsent, "plan")
  make(tab, change)
  expect tab.stored(:unsent, "plan") == theirs
  expect tab.is_visible(job("West door"))
    and tab.attribute(css("[aria-label=Undo]"), "disabled") is not none
  expect tab.texts(css("[data-kind]")).map(notice => notice.cut('.').0)
    == ["Another tab had changed the plan, so that wasn't done"]

  // The prices that were typed are still there to save.
  if change == :prices { expect tab.value(role(:field, "Teams")) == "5" }
}

test "while the browser can't save, changes still build on each other, with a warning" {
  tab = open_small_plan()
  tab.set_storage_full(true)
  for _ in 0..2 { tab.press_in(job("Louvers"), "right") }
  expect place(tab, job("Louvers")) == "weeks 72..76, levels 3-3"
  expect tab.has_text(role(:alert), "Your changes couldn't be saved on this device.")
}

test "a plan from before there were links or pins opens with none, and keeps its dates and bill" {
  old_plan = `{"settings":{"first_year":2027,"years":2,"season":{"first":4,"last":10},"teams":2,`
    + `"rates":{"weekly_rent":100,"winter_surcharge":50,"erection":3000,"removal":1000,`
    + `"team_week":2000}},"jobs":[{"id":1,"name":"Belfry","trade":"repointing","bay":"tower",`
    + `"level":3,"start":20,"weeks":6,"cure_weeks":4}],"closures":[]}`

  tab = open_tab("/")
  if each(true, false) {
    tab.store(:unsent, "plan", old_plan)
  } else {
    choose_file(tab, old_plan.bytes)
  }

  expect place(tab, job("Belfry")) == "weeks 20..30, levels 3-3"
  expect total(tab) == "€27,000"
  tab.press_in(job("Belfry"), "right")
  saved = stored(tab)
  expect saved.links == [] and saved.job(1)?.start == 21 and saved.job(1)?.is_pinned == false
}
