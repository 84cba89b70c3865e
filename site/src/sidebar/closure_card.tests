import test_tabs { css, role }
import ../pages { enter, open_small_plan, places }

with test_tabs

test "a new closure brings down the scaffold in its gap, and always keeps one bay" {
  tab = open_small_plan()
  tab.click("Keep a bay clear")
  tab.type("Starts", "Dec 20, 2027")
  expect places(tab, "tower", "[data-verdict=must_clear]")
    == ["weeks 30..70, levels 3-3", "weeks 42..70, levels 1-2"]
  expect tab.is_disabled(role(:checkbox, "West tower"))
  tab.click(role(:checkbox, "Choir"))
  tab.click(role(:checkbox, "West tower"))
  enter(tab, "Weeks clear", "5")
  expect places(tab, "choir", ".closure") == ["weeks 50..55, levels all-all"]
  expect places(tab, "tower", "[data-verdict=must_clear]") == []
}

test "a deleted closure lets its scaffold stay, and Undo and Redo go back and forth" {
  tab = open_small_plan()
  tab.click(css(".bar.closure"))
  tab.click("Delete")
  expect places(tab, "apse", ".standing") == ["weeks 14..24, levels 1-1"]
  expect tab.count(css(".job")) == 5 and tab.count(css(".bar.closure")) == 0
  tab.press("ctrl+z")
  expect places(tab, "apse", "[data-verdict=must_clear]") == ["weeks 16..22, levels 1-1"]
  tab.press("ctrl+shift+z")
  expect places(tab, "apse", "[data-verdict=leave_up]") == ["weeks 16..22, levels 1-1"]
}

test "a closure can last to the end of the plan, and no longer" {
  tab = open_small_plan()
  tab.click(css(".bar.closure"))
  enter(tab, "Weeks clear", "87")
  expect tab.is_visible("“Feast” would run past the end of the plan, so it wasn't changed.")
  expect tab.is_disabled("Undo")
  enter(tab, "Weeks clear", "86")
  expect places(tab, "apse", ".closure") == ["weeks 18..104, levels all-all"]
}
