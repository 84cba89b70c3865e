import json
import test_tabs { BrowserTab, css, open_tab, role }
import ./example
import ./pages {
  in_all_lanes, job, open_example, open_small_plan, open_with, places, save_settings, start_on,
  total,
}
import ./rules/plan { Plan }

with test_tabs

test "each price reaches the bill" {
  tab = open_small_plan()
  save_settings(tab, [
    ("Erection", "5000"), ("Removal", "2000"), ("Rent a week", "10"),
    ("Extra a week in winter", "1"), ("Euros a week for a team", "100"),
  ])

  // The tower's three levels now stand for 54 weeks, with 22 in winter, and the apse's for 4.
  expect tab.texts(css(".parts dd")) == ["€1,800", "€25,000", "€1,726", "€10,000"]
  tab.click("Undo")
  expect total(tab) == "€74,800"
}

test "a longer winter flags the mortar, and brings down a scaffold that was staying" {
  tab = open_small_plan()
  save_settings(tab, [("First frost-free month", "May"), ("Last frost-free month", "June")])
  expect tab.texts(css(".flagged")) == ["Belfry"]
  expect places(tab, "tower", "[data-verdict=leave_up]") == ["weeks 30..38, levels 1-2"]
}

test "with one team, jobs that overlap are flagged" {
  tab = open_small_plan()
  save_settings(tab, [("Teams", "1")])
  expect tab.texts(css(".flagged")) == ["Belfry", "Lancets"]
}

test "a plan can be lengthened, but not shortened past a job" {
  tab = open_small_plan()
  save_settings(tab, [("Years", "3")])
  expect tab.texts(css(".year b")) == ["2027", "2028", "2029"]
  start_on(tab, "Louvers", "Jun 4, 2029")
  save_settings(tab, [("Years", "2")])
  expect tab.texts(css("dialog li")) == ["Louvers"]
  tab.click("Cancel")
  expect tab.count(css(".year")) == 3
}

test "an entry that makes no sense keeps the dialog open, and saves nothing" {
  set_time_limit(120s)
  tab = open_small_plan()
  entry = each(
    ("Rent a week", "-1"),
    ("Erection", ""),
    ("Years", "7"),
    ("First frost-free month", "December"),
  )
  save_settings(tab, [("Removal", "1"), entry])
  expect tab.count(css("dialog :is(.field-error, .form-error)")) == 1
  tab.press("escape")
  expect tab.is_disabled("Undo")
}

test "saving keeps a price that another tab has changed meanwhile" {
  first = open_small_plan()
  first.click("Prices and seasons")
  first.type(role(:field, "Euros a week for a team"), "100")
  save_settings(open_tab("/"), [("Removal", "2000")])
  first.click("Save")
  first.click("Prices and seasons")
  expect first.value(role(:field, "Euros a week for a team")) == "100"
  expect first.value(role(:field, "Removal")) == "2000"
}

test "a stray click outside the dialog doesn't throw away its prices" {
  tab = open_small_plan()
  tab.click("Prices and seasons")
  tab.type(role(:field, "Erection"), "5000")
  tab.point_at(css("dialog"), -20.0, 5.0)
  tab.pointer_down()
  tab.pointer_up()
  expect tab.count(css("dialog")) == 1
  tab.click("Save")

  // At that price the tower's top level stays up too, so five levels are erected.
  expect tab.texts(css(".parts dd"))[1] == "€25,000"
}

// When each job and closure begins and ends, as in "Easter, Apr 3, 2028 to Apr 23, 2028".
fn dates(tab: BrowserTab) -> List<Text> { in_all_lanes(tab, ".bar").map(bar => tab.name_of(bar)) }

test "making room at the front keeps every date, rental and price, and is one step of Undo" {
  tab = open_tab("/")
  tab.click("Rentals")
  (before, rentals) = (dates(tab), tab.texts(css(".ledger tbody tr")))
  expect before.has("Gargoyles, Apr 10, 2028 to Jul 2, 2028")
  expect before.has("Easter, Apr 3, 2028 to Apr 23, 2028") and not rentals.is_empty()

  // The first Mondays of 2024 and 2025 are 53 weeks apart.
  for (first_year, years) in [("2026", "4"), ("2024", "6")] {
    save_settings(tab, [("First year", first_year), ("Years", years)])
    expect tab.texts(css(".year b"))[0] == first_year
    expect dates(tab) == before
    expect tab.texts(css(".ledger tbody tr")) == rentals
    expect total(tab) == "€746,530"
  }

  for _ in 0..2 { tab.click("Undo") }
  expect tab.stored(:unsent, "plan") == json.encode(example.plan()) and tab.is_disabled("Undo")
}

test "a later first year is refused, prices and all, until the jobs before it have gone" {
  tab = open_tab("/")
  early: List<Text> = [
    "Survey the top", "Repoint the belfry", "Flying buttress", "Rose window", "Chapel walls",
  ]
  entries = [("First year", "2028"), ("Years", "3"), ("Rent a week", "200")]
  save_settings(tab, entries)
  expect tab.texts(css("dialog li")) == early
  for (field, text) in entries { expect tab.value(role(:field, field)) == text }
  tab.click("Cancel")
  expect tab.is_disabled("Undo") and tab.stored(:unsent, "plan") is none
  tab.click("Prices and seasons")
  expect tab.value(role(:field, "Rent a week")) == "160" and tab.count(css("dialog li")) == 0
  tab.click("Cancel")

  for name in early { tab.press_in(job(name), "delete") }
  expect total(tab) == "€497,900"
  save_settings(tab, entries[..2])
  expect tab.texts(css(".year b")) == ["2028", "2029", "2030"]
  expect dates(tab).has("Clerestory glass, Jan 10, 2028 to Apr 9, 2028")
  expect total(tab) == "€497,900"
}

test "an earlier first year with the same length names all that would fall off the end" {
  tab = open_tab("/")
  save_settings(tab, [("First year", "2026"), ("Years", "3")])
  expect tab.texts(css("dialog li"))
    == ["Parapet", "Gutters", "Pinnacles", "Clean the chevet", "Light show"]
}

test "the picture keeps its date when the first year changes, whatever is selected" {
  set_time_limit(120s)
  tab = open_small_plan()
  tab.click(each(css("h1"), job("Louvers"), css("[data-verdict=rebuild]")))
  tab.type("Week shown", "50")
  save_settings(tab, [("First year", "2024"), ("Years", "6")])
  expect tab.texts(css(".caption h2")) == ["Week of Dec 20, 2027"]
  tab.click("Undo")
  expect tab.texts(css(".caption h2")) == ["Week of Dec 20, 2027"]
}

test "the picture keeps a date that wasn't chosen, or else shows the nearest that the plan has" {
  tab = open_with(Plan())
  save_settings(tab, [("First year", "2026")])
  expect tab.texts(css(".caption h2")) == ["Week of Jan 4, 2027"]
  save_settings(tab, [("First year", "2028")])
  expect tab.texts(css(".caption h2")) == ["Week of Jan 3, 2028"]
  save_settings(tab, [("First year", "2020")])
  expect tab.texts(css(".caption h2")) == ["Week of Dec 26, 2022"]
}

test "Ctrl+Z in a price doesn't undo the plan behind the dialog" {
  tab = open_example()
  tab.click(job("Aisle wall"))
  tab.press("right")
  tab.click("Prices and seasons")
  tab.type(role(:field, "Erection"), "5000")
  for _ in 0..2 { tab.press("ctrl+z") }
  tab.click("Cancel")
  expect tab.name_of(job("Aisle wall")).starts_with("Aisle wall, Apr 24, 2028 to")
  expect total(tab) == "€746,530"
}
