// The keys for Undo and Redo, in a card.
import test_tabs { BrowserTab, css }
import ./pages { enter, job, open_example, total }

with test_tabs

test "Ctrl+Z after a link takes back the link, and not the length that was typed before it" {
  (times, curing, flags, cost) = each((1, "18", 1, "€748,650"), (2, "4", 0, "€746,530"))
  tab = open_example()
  tab.click(job("Aisle wall"))
  enter(tab, "Weeks to cure", "18")
  tab.click("Waits for")
  tab.click(css("[role=option]", showing: "Survey the top"))
  for _ in 0..times { tab.press("ctrl+z") }
  tab.click("Close")
  for _ in 0..2 {
    tab.click(job("Aisle wall"))
    expect tab.count(css(".chip")) == 0 and tab.value("Weeks to cure") == curing
    expect tab.count(css(".problem"), showing: "into winter") == flags
    expect total(tab) == cost
    tab.reload()
  }
}

const text_fields: List<Text> = ["Name", "Weeks of work", "Weeks to cure", "Waits for"]

// What's saved, and what the card's text fields say.
fn state(tab: BrowserTab) -> (Text?, List<Text>) {
  (tab.stored(:unsent, "plan"), text_fields.map(field => tab.value(field)))
}

test "from any field of a card, the keys go back and forth through just the steps of Undo" {
  set_time_limit(120s)
  field = each(text_fields + ["Trade", "Pin its start"])
  tab = open_example()
  tab.click(job("Aisle wall"))
  var steps = [state(tab)].list()
  for (typed_in, text) in [("Weeks to cure", "18"), ("Name", "Wall"), ("Weeks of work", "9")] {
    enter(tab, typed_in, text)
    steps.push(state(tab))
  }

  tab.type("Waits for", "rose")
  tab.click(css("[role=option]"))
  steps.push(state(tab))
  tab.focus(field)
  for step in reverse steps[..4] {
    tab.press("ctrl+z")
    expect state(tab) == step
  }

  for step in steps[1..] {
    tab.press("ctrl+shift+z")
    expect state(tab) == step
  }

  tab.click("Close")
  expect tab.stored(:unsent, "plan") == steps[4].0
}

test "Ctrl+Z takes back typing that isn't saved, and nothing else" {
  set_time_limit(120s)
  field = each(text_fields)
  tab = open_example()
  tab.click(job("Aisle wall"))
  first = state(tab)
  enter(tab, "Weeks to cure", "18")
  saved = state(tab)
  tab.press_in(field, "7")
  expect state(tab) != saved
  tab.press("ctrl+z")
  expect state(tab) == saved
  tab.press("ctrl+z")
  expect state(tab) == first

  // Leaving the field saves whatever it still holds.
  tab.press("tab")
  expect tab.is_disabled("Undo") and tab.is_enabled("Redo")
}

test "Ctrl+Z takes back a new item's name as it's being typed, and then the item" {
  button = each("Add a job", "Keep a bay clear")
  tab = open_example()
  tab.click(button)
  tab.type("Name", "Vane")
  tab.press("ctrl+z")
  expect tab.value("Name") == ""
  tab.press("ctrl+z")
  expect tab.count(css(".bar")) == 18 and tab.is_disabled("Undo")
  tab.press("ctrl+shift+z")
  expect tab.count(css(".bar")) == 19
}

test "the keys work in a closure's card too" {
  tab = open_example()
  tab.click(css("#closure-15-choir"))
  enter(tab, "Weeks clear", "5")
  tab.type("Weeks clear", "6")
  for (key, weeks) in [("ctrl+z", "5"), ("ctrl+z", "3"), ("ctrl+shift+z", "5")] {
    tab.press(key)
    expect tab.value("Weeks clear") == weeks and tab.is_enabled("Undo") == (weeks == "5")
  }
}
