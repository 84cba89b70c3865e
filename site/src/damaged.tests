import json
import test_tabs { css, open_tab }
import ./rules/samples { small_plan }

with test_tabs

const warning = css(".alert.warning")

fn cut_short() -> Text {
  whole = json.encode(small_plan())
  whole.first_bytes(whole.size - 1)
}

test "a damaged plan can be saved to a file, through edits and reloads, until it's discarded" {
  tab = open_tab("/")
  tab.store(:unsent, "plan", cut_short())
  tab.reload()
  tab.click("Add a job")
  tab.reload()
  expect tab.count(css(".job")) == 15 and tab.count(warning) == 1
  tab.click("Save its text to a file")
  expect tab.downloads()[0].body == cut_short().bytes and tab.count(warning) == 1
  tab.click("Discard it")
  expect tab.count(warning) == 0
  tab.reload()
  expect tab.count(css(".job")) == 15 and tab.count(warning) == 0
}
