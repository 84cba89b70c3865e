import test_tabs { css }
import ../pages { job, open_small_plan }

with test_tabs

test "a gap that's bridged shows both prices and the working" {
  tab = open_small_plan()
  tab.click("West tower, levels 1–2, idle Oct 25, 2027 to May 7, 2028: stays up")
  expect tab.texts(css(".editor .choices div"))
    == ["Leave it up €7,800", "Remove and rebuild €8,000"]
  expect tab.texts(css(".editor .chosen dt")) == ["Leave it up"]
  expect tab.is_visible("It stays up, which saves €200.")
  expect tab.texts(css(".editor .remark")) == [
    "For each level, that's 28 weeks at €100, plus €50 for each of the 22 in winter, against €1,000 to remove and €3,000 to erect.",
  ]
}

test "a gap that's rebuilt says what that saves" {
  tab = open_small_plan()
  tab.click(css("[data-verdict=rebuild]"))
  expect tab.texts(css(".editor .chosen dt")) == ["Remove and rebuild"]
  expect tab.is_visible("It comes down, which saves €1,100.")
}

test "a gap that must be clear names its closure, and what that costs" {
  tab = open_small_plan()
  tab.press_in(css("[data-verdict=must_clear]"), "enter")
  expect tab.texts(css(".verdict"))
    == ["It comes down, since the bay must be clear for “Feast”. That costs €3,400."]
}

test "a gap's card goes when the gap does" {
  tab = open_small_plan()
  tab.click(css("[data-verdict=rebuild]"))
  expect tab.is_visible("Winter gap")
  tab.press_in(job("Louvers"), "left")
  expect not tab.is_visible("Winter gap")
}
