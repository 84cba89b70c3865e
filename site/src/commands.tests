// The keys for Undo and Redo, in a card.
import test_tabs { BrowserTab, css }
import ./pages { job, open_example }

with test_tabs

fn enter(tab: BrowserTab, field: Str, text: Str) {
  tab.type(field, text)
  tab.press("enter")
}

test "Ctrl+Z after a link takes back the link, and not the length that was typed before it" {
  (times, curing, flags, total) = each((1, "18", 1, "€748,650"), (2, "4", 0, "€746,530"))
  tab = open_example()
  tab.click(job("Aisle wall"))
  enter(tab, "Weeks to cure", "18")
  tab.click("Waits for")
  tab.click(css("[role=option]", showing: "Survey the top"))
  for _ in 0..times { tab.press("ctrl+z") }
  tab.click("Close")
  for _ in 0..2 {
    tab.click(job("Aisle wall"))
    expect tab.count(css(".chip")) == 0 and tab.value("Weeks to cure") == curing
    expect tab.count(css(".problem"), showing: "into winter") == flags
    expect tab.texts(css(".total")) == [total]
    tab.reload()
  }
}
