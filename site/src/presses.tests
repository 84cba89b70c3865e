// A double click does the one thing that it was aimed at.
import messages
import test_tabs { BrowserTab, becomes_true, css, wait }
import ./pages { open_example }

with test_tabs, Intl = messages.English {}

fn summary(tab: BrowserTab) -> (Int, List<Text>) {
  (tab.count(css(".job")), tab.texts(css(".total")))
}

test "a double click on Accept gives the total that was shown, and is one step of Undo" {
  set_time_limit(120s)
  tab = open_example()
  tab.resize(1440, 900)
  tab.click("Propose a plan")
  expect becomes_true(10s, () => tab.is_visible("Accept"))
  wait(1s)
  tab.double_click("Accept")
  expect summary(tab) == (14, ["€669,840"])
  tab.click("Undo")
  expect summary(tab) == (14, ["€746,530"]) and tab.is_disabled("Undo")
}

test "a double click on Cancel, or on Save with nothing typed, changes nothing" {
  set_time_limit(120s)
  (dialog, button) = each(
    ("Propose a plan", "Cancel"),
    ("Prices and seasons", "Save"),
    ("Prices and seasons", "Cancel"),
  )
  tab = open_example()
  tab.resize(1440, 900)
  tab.click(dialog)
  wait(1s)
  tab.double_click(button)
  expect summary(tab) == (14, ["€746,530"]) and tab.is_disabled("Undo")
}
