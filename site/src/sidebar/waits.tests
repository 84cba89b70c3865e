import json
import test_tabs { BrowserTab, css }
import ../example
import ../pages { job, open_example, places, total, wait_for }

with test_tabs

fn awaited(tab: BrowserTab, name: Str) -> List<Text> {
  tab.click(job(name))
  tab.texts(css(".waits .chip")).map(chip => chip.replace(" ×", ""))
}

test "a job can wait for several, in any bay, and each link is saved and can be undone" {
  tab = open_example()
  wait_for(tab, "Gargoyles", "parapet")
  expect awaited(tab, "Gargoyles") == ["Repoint the belfry", "Parapet"]
  expect tab.texts(css(".flagged")) == ["Gargoyles", "Flying buttress", "Parapet"]
  tab.click("Undo")
  expect awaited(tab, "Gargoyles") == ["Repoint the belfry"]
  tab.click("Redo")
  tab.reload()
  expect awaited(tab, "Gargoyles") == ["Repoint the belfry", "Parapet"]
}

test "a safe start keeps a job in order, and out from under another" {
  tab = open_example()
  belfry = "Cheapest safe start May 10, 2027 €320 less"
  tab.click(job("Survey the top"))

  // These are the weeks of Jan 11 to Apr 26, 2027.
  expect places(tab, "tower", ".opening")
    == List.filled_by(16, i => "weeks {i + 1}..{i + 2}, levels all-all")
  expect tab.texts(css(".suggestion")) == ["Cheapest safe start Apr 26, 2027 €1,600 less"]
  tab.click(job("Repoint the belfry"))
  expect tab.texts(css(".suggestion")) == [belfry]
  tab.click(css(".waits .chip-remove"))
  expect tab.texts(css(".suggestion")) == [belfry]
  tab.click(job("Survey the top"))
  expect tab.texts(css(".suggestion")) == ["Cheapest safe start Aug 30, 2027 €4,800 less"]
}

test "a link that would make a loop is refused, naming the loop's jobs" {
  tab = open_example()
  wait_for(tab, "Survey the top", "Clean the portal")
  expect tab.is_visible(
    "That link wasn't made, since the plan would have a loop in which “Survey the top” waits for “Clean the portal”, which waits for “Gargoyles”, which waits for “Repoint the belfry”, which waits for “Survey the top”."
  )
  expect awaited(tab, "Survey the top") == [] and tab.is_disabled("Undo")
}

// What the field has for a screen reader to say.
fn announced(tab: BrowserTab) -> Text { tab.texts(css(".waits [role=status]")).join("") }

test "a screen reader isn't told that a link was added if it was refused" {
  tab = open_example()
  wait_for(tab, "Survey the top", "Repoint the belfry")
  expect tab.has_text(css(".toast"), "That link wasn't made") and announced(tab) == ""
}

test "a screen reader is told of a link just when it's saved, and the field goes on working" {
  set_time_limit(120s)
  is_by_keys = each(false, true)
  tab = open_example()
  tab.click(job("Repoint the belfry"))
  for (name, is_loop) in [
    ("Gargoyles", true), ("Gutters", false), ("Clean the portal", true), ("Parapet", false),
  ] {
    tab.type("Waits for", name)
    if is_by_keys {
      for key in ["down", "enter"] { tab.press(key) }
    } else {
      tab.click(css("[role=option]"))
    }

    expect tab.count(css(".chip"), showing: name) == Int(not is_loop)
    expect announced(tab) == if is_loop { "" } else { "Added: {name}" }
    expect tab.is_focused("Waits for") and tab.value("Waits for") == ""
  }
}

test "a screen reader isn't told of a change that another tab's has stopped" {
  tab = open_example()
  tab.click(job("Gargoyles"))
  tab.store(
    :unsent,
    "plan",
    json.encode(example.plan()).replace("Gutters", "Spouts"),
    is_heard: false,
  )
  if each(true, false) {
    wait_for(tab, "Gargoyles", "Parapet")
  } else {
    tab.click(css(".chip-remove"))
  }

  expect tab.has_text(css(".toast"), "so that wasn't done") and announced(tab) == ""
  expect awaited(tab, "Gargoyles") == ["Repoint the belfry"]
}

test "a deleted job takes its links with it, and one Undo brings them back" {
  tab = open_example()
  tab.press_in(job("Repoint the belfry"), "delete")
  expect awaited(tab, "Gargoyles") == [] and total(tab) == "€701,250"
  tab.click("Undo")
  expect awaited(tab, "Gargoyles") == ["Repoint the belfry"]
  expect awaited(tab, "Repoint the belfry") == ["Survey the top"]
}

test "a new job doesn't inherit the links of a deleted one" {
  tab = open_example()
  tab.click("Add a job")
  wait_for(tab, "Gutters", "New job")
  expect awaited(tab, "Gutters") == ["New job"]
  tab.press_in(job("New job"), "delete")
  tab.click("Add a job")
  expect awaited(tab, "Gutters") == []
}

test "the list has every other job, and Escape closes it before it closes the card" {
  tab = open_example()
  tab.click(job("Gutters"))
  tab.press_in("Waits for", "down")
  expect tab.count(css("[role=option]")) == 13
  expect tab.texts(css("[role=option]"))[0] == "Survey the top West tower, Apr 12, 2027"
  tab.press("escape")
  expect not tab.is_visible(css("[role=listbox]")) and tab.count(css(".editor")) == 1
}

test "a search is forgotten once a job is picked, and a half-typed length is kept" {
  tab = open_example()
  tab.click(job("Gutters"))
  tab.type("Weeks of work", "9")
  tab.click("Pin its start")
  wait_for(tab, "Gutters", "rose")
  tab.press_in("Waits for", "down")
  expect tab.count(css("[role=option]")) == 12
  expect tab.value("Weeks of work") == "9" and tab.is_checked("Pin its start")
}
