import json
import test_tabs { open_tab }
import ./pages { job }
import ./rules/plan { Plan }

with test_tabs

// A test can't kill its browser, so this one looks in the only area that outlasts that.
test "a change is saved where a crash can't take it" {
  tab = open_tab("/")
  tab.press_in(job("Gargoyles"), "right")
  saved = json.try_decode<Plan>(tab.stored(:unsent, "plan") else "")
  expect saved?.job(3)?.start == 67
}
