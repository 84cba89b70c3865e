import test_tabs { css }
import ../pages { enter, job, open_example, open_small_plan, place, places, start_on, total }

with test_tabs

test "each field of a job changes the drawing" {
  tab = open_small_plan()
  tab.click(job("Belfry"))
  expect tab.texts(css(".ending")) == ["Work ends on Jul 4, 2027, and curing on Aug 1, 2027."]
  enter(tab, "Name", " Spire ")
  tab.type("Starts", "May 3, 2027")
  tab.type("Height", "30 m, level 5")
  enter(tab, "Weeks of work", "7")
  enter(tab, "Weeks to cure", "2")
  expect place(tab, job("Spire")) == "weeks 17..26, levels 5-5"
  tab.type("Trade", "Cleaning")
  expect place(tab, job("Spire")) == "weeks 17..24, levels 5-5"
}

test "a job keeps its curing time while its trade has no mortar, even through a reload" {
  tab = open_example()
  tab.click(job("Flying buttress"))
  tab.type("Trade", "Cleaning")
  expect tab.count(css(".flagged")) == 0 and total(tab) == "€746,530"
  tab.reload()
  tab.click(job("Flying buttress"))
  tab.type("Trade", "New stone")
  expect tab.value("Weeks to cure") == "8"
  expect tab.texts(css(".problem")) == ["Its curing runs 5 weeks into winter."]
}

test "a job that's moved to a lower bay comes down to its top level" {
  tab = open_small_plan()
  tab.click(job("Louvers"))
  tab.type("Height", "36 m, level 6")
  tab.type("Bay", "Choir")
  expect places(tab, "choir", ".job") == ["weeks 70..74, levels 4-4"]
}

test "a blank name or an impossible length changes nothing" {
  tab = open_small_plan()
  tab.click(job("Louvers"))
  enter(tab, "Name", "  ")
  expect tab.value("Name") == "Louvers"
  enter(tab, "Weeks of work", "34")
  expect tab.is_visible("“Louvers” would run past the end of the plan, so it wasn't changed.")
  expect tab.value("Weeks of work") == "4"
  for text in ["0", "-3", "1.5", ""] { enter(tab, "Weeks of work", text) }
  expect tab.is_disabled("Undo")
  tab.click(css("[data-kind=error] button"))
  enter(tab, "Weeks of work", "33")
  expect place(tab, job("Louvers")) == "weeks 70..103, levels 3-3"
  expect not tab.is_visible(css("[data-kind=error]"))
}

test "a new job starts in the first spring, ready to be named" {
  tab = open_small_plan()
  tab.click("Add a job")
  expect place(tab, job("New job")) == "weeks 13..25, levels 1-1"
  expect tab.is_focused("Name") and tab.value("Name") == ""
  tab.click("Undo")
  expect tab.count(css(".job")) == 5 and not tab.is_visible("Name")
}

test "a double click adds a job at that bay, height and week, but not on a job" {
  tab = open_small_plan()
  tab.double_click(job("Louvers"))
  expect tab.count(css(".job")) == 5

  // The middle of the choir's lane is in its third level, where the years meet.
  tab.double_click(css("[data-bay=choir] .track"))
  expect ["weeks 51..63, levels 3-3", "weeks 52..64, levels 3-3"].has(
    places(tab, "choir", ".job")[0]
  )
}

test "a deleted job takes its scaffold with it, and Undo brings both back" {
  tab = open_small_plan()
  tab.click(job("Louvers"))
  if each(true, false) { tab.click("Delete") } else { tab.press_in(job("Louvers"), "delete") }
  expect places(tab, "tower", ".standing")
    == ["weeks 20..42, levels 1-2", "weeks 20..30, levels 3-3"]
  tab.press("ctrl+z")
  expect total(tab) == "€74,800"
}

test "a problem leads to its job, and Escape leads back" {
  tab = open_small_plan()
  start_on(tab, "Belfry", "Oct 25, 2027")
  tab.press("escape")
  expect tab.is_visible("1 job needs attention")
  tab.click(css(".finding"))
  expect tab.value("Name") == "Belfry"
}

test "the arrow keys take a job past the lower bays without bringing it down" {
  tab = open_small_plan()
  tab.click(job("Louvers"))
  tab.type("Height", "30 m, level 5")
  for _ in 0..3 { tab.press_in("Bay", "down") }
  expect places(tab, "transept", ".job") == ["weeks 70..74, levels 5-5"]
}

test "a job is as near to its chosen height as its bay allows, whatever bays came before" {
  set_time_limit(120s)
  tab = open_small_plan()
  tab.click(job("Louvers"))
  for (height, level) in [("36 m, level 6", 6), ("12 m, level 2", 2), ("24 m, level 4", 4)] {
    tab.type("Height", height)

    // This goes east through every bay, and back to the tower.
    for bay in Bay.all.list() + Bay.all.reversed() {
      tab.type("Bay", bay.label)
      expect tab.value("Height") == "{min(level, bay.levels)}"
    }
  }
}
