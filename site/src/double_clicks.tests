// A double click does the one thing that it was aimed at.
import json
import messages
import test_tabs { BrowserTab, css, open_blank_tab, wait }
import ./pages { choose, job, open_example, propose_plan, total }
import ./rules/samples

with test_tabs, Intl = messages.English {}

fn summary(tab: BrowserTab) -> (Int, Text) { (tab.count(css(".job")), total(tab)) }

test "a double click on Accept gives the total that was shown, and is one step of Undo" {
  set_time_limit(120s)
  tab = open_example()
  tab.resize(1440, 900)
  propose_plan(tab)
  wait(1s)
  tab.double_click("Accept")
  expect summary(tab) == (14, "€669,840")
  tab.click("Undo")
  expect summary(tab) == (14, "€746,530") and tab.is_disabled("Undo")
}

test "a double click on Cancel, or on Save with nothing typed, changes nothing" {
  set_time_limit(120s)
  (dialog, button) = each(
    ("Propose a plan", "Cancel"),
    ("Prices and seasons", "Save"),
    ("Prices and seasons", "Cancel"),
  )
  tab = open_example()
  tab.resize(1440, 900)
  tab.click(dialog)
  wait(1s)
  tab.double_click(button)
  expect summary(tab) == (14, "€746,530") and tab.is_disabled("Undo")
}

test "a double click on Undo is two steps" {
  tab = open_example()
  tab.click(job("Aisle wall"))
  for _ in 0..3 { tab.press("right") }
  expect tab.name_of(job("Aisle wall")).starts_with("Aisle wall, May 8, 2028 to")
  tab.double_click("Undo")
  expect tab.name_of(job("Aisle wall")).starts_with("Aisle wall, Apr 24, 2028 to")
}

// The buttons that take themselves away, or whose work mustn't be done twice.
table Button      | target: Str {
  accept          | "Accept"
  cancel_proposal | "Cancel"
  sort_moves      | "Starts now"
  save_settings   | "Save"
  cancel_settings | "Cancel"
  replace         | "Replace"
  cancel_replace  | "Cancel"
  save_to_file    | "Save to a file"
  close_card      | "Close"
  delete          | "Delete"
  add_job         | "Add a job"
  add_closure     | "Keep a bay clear"
}

fn bring_up(tab: BrowserTab, button: Button) {
  match button {
    :accept | :cancel_proposal | :sort_moves => {
      propose_plan(tab)
      expect tab.is_visible("Accept")
    }
    :save_settings | :cancel_settings => tab.click("Prices and seasons")
    :replace | :cancel_replace | :save_to_file => choose(tab, "Load the example")
    :close_card | :delete => tab.click(job("Belfry"))
    :add_job | :add_closure => {}
  }

  wait(1s)
}

// All that shows, all that's saved, and how many files have been downloaded.
fn outcome(button: Button, window: (Int, Int), press: fn(BrowserTab), browser: Str) -> Text {
  tab = open_blank_tab(browser: browser)
  tab.resize(window.0, window.1)
  tab.visit("/")
  tab.set_frame_rate(4)
  tab.store(:unsent, "plan", json.encode(samples.small_plan()))
  bring_up(tab, button)
  press(tab)
  wait(1s)
  seen = "{tab.screen()} {tab.stored(:unsent, "plan") else ""} {tab.downloads().size}"
  tab.close()
  seen
}

// The window's size decides what lies under a button, such as a bay, a gap, a job or the ruler.
test "a double click on a button does just what one click does, whatever lies under it" {
  set_time_limit(120s)
  (button, window) = (each(Button.all), each((1440, 900), (1100, 620), (820, 900)))
  expect outcome(button, window, tab => tab.double_click(button.target), "twice")
    == outcome(button, window, tab => tab.click(button.target), "once")
}
