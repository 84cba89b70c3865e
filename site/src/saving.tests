import json
import test_tabs { BrowserTab, css, open_blank_tab, open_tab }
import ./pages { job, open_small_plan, place }
import ./rules/plan { Plan }
import ./rules/samples

with test_tabs

// A test can't kill its browser, so this one looks in the only area that outlasts that.
test "a change is saved where a crash can't take it" {
  tab = open_tab("/")
  tab.press_in(job("Gargoyles"), "right")
  saved = json.try_decode<Plan>(tab.stored(:unsent, "plan") else "")
  expect saved?.job(3)?.start == 67
}

test "a plan that an earlier version saved is shown, and gives way to its changes" {
  tab = open_blank_tab()
  tab.store(:local, "plan", json.encode(samples.small_plan()))
  tab.visit("/")
  expect tab.texts(css(".total")) == ["€74,800"]
  tab.press_in(job("Louvers"), "right")
  tab.reload()
  expect place(tab, job("Louvers")) == "weeks 71..75, levels 3-3"
}

test "a damaged plan from an earlier version isn't warned of once there's a newer one" {
  tab = open_small_plan()
  tab.store(:local, "plan", "\{")
  tab.reload()
  expect tab.count(css(".alert")) == 0 and tab.texts(css(".total")) == ["€74,800"]
}

// Another tab saves the small plan with one job renamed, while this one is frozen and can't hear.
fn miss_a_change(tab: BrowserTab) {
  theirs = json.encode(samples.small_plan()).replace("Portal", "West door")
  tab.store(:unsent, "plan", theirs, is_heard: false)
}

test "a tab that has missed another's change doesn't erase it" {
  tab = open_small_plan()
  miss_a_change(tab)
  tab.press_in(job("Louvers"), "right")
  tab.reload()
  expect tab.is_visible(job("West door"))
}
