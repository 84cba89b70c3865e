import test_tabs { css }
import ../pages { enter, job, open_small_plan, place, places, start_on, total }

with test_tabs

test "the cheapest start saves what it says" {
  tab = open_small_plan()
  tab.click(job("Louvers"))
  expect tab.texts(css(".suggestion")) == ["Cheapest safe start Aug 2, 2027 €12,600 less"]
  tab.click(css(".suggestion"))
  expect total(tab) == "€62,200"
  expect tab.texts(css(".advice")) == ["No other safe start is cheaper."]
}

test "the nearest safe start takes a job's curing out of winter" {
  tab = open_small_plan()
  start_on(tab, "Belfry", "Sep 6, 2027")
  expect tab.texts(css(".flagged")) == ["Belfry", "Portal"]
  tab.click(css(".suggestion:first-child"))
  expect place(tab, job("Belfry")) == "weeks 32..42, levels 3-3"
  expect tab.count(css(".flagged")) == 0
}

test "the strip marks the safe starts in the job's own lane, until it's closed" {
  tab = open_small_plan()
  tab.click(job("Belfry"))
  marks = places(tab, "tower", ".opening")
  expect marks.size == 32 and tab.count(css(".opening")) == 32
  expect marks[0].starts_with("weeks 13..14") and marks[31].starts_with("weeks 85..86")
  tab.click("Close")
  expect tab.count(css(".opening")) == 0
}

test "the strip is strongest at the cheapest start" {
  tab = open_small_plan()
  tab.click(job("Louvers"))
  expect place(tab, css(".opening[style*='opacity: 1;']")).starts_with("weeks 30..31")
}

test "a job that fits in no season is told so" {
  tab = open_small_plan()
  tab.click(job("Belfry"))
  enter(tab, "Weeks of work", "27")
  expect tab.has_text(css(".advice"), "No start is free of problems.")
}
