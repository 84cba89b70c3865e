import test_tabs { TabStorageArea, css, open_tab }
import ./pages { propose_plan, total }

with test_tabs

test "a first visit shows the example, with one job that cures into winter" {
  tab = open_tab("/")
  expect tab.count(css(".job")) == 14
  expect tab.texts(css(".job.flagged")) == ["Flying buttress"]
}

test "the README's example runs as shown" {
  set_time_limit(120s)
  tab = open_tab("/")
  expect total(tab) == "€746,530" and tab.is_visible("1 job needs attention")
  tab.click(css(".finding", showing: "Flying buttress"))
  expect tab.texts(css(".problem")) == ["Its curing runs 5 weeks into winter."]
  tab.click("Cheapest safe start Jun 7, 2027 €2,400 more")
  expect total(tab) == "€748,930" and tab.count(css(".flagged")) == 0
  propose_plan(tab)
  expect tab.count(css("dialog tbody tr[aria-rowindex]")) == 12
  expect tab.texts(css(".totals dd")) == ["€748,930", "€669,840", "€79,090 less"]
  tab.click("Accept")
  expect total(tab) == "€669,840"
  tab.click("Undo")
  expect total(tab) == "€748,930"
}

test "a saved plan that's damaged gives way to the example, with a warning" {
  tab = open_tab("/")
  expect not tab.is_visible(css(".alert"))
  tab.store(each(TabStorageArea.unsent, TabStorageArea.local), "plan", "\{")
  tab.reload()
  expect tab.is_visible(css(".alert")) and tab.count(css(".job")) == 14
}

test "the page fits a phone, with a job open" {
  tab = open_tab("/")
  tab.resize(390, 800)
  tab.click(css(".finding"))
  expect not tab.overflows_horizontally(css("html"))
  editor = tab.bounding_box(css(".editor"))
  expect editor.x >= 0.0 and editor.x + editor.width <= 390.0 and editor.y + editor.height <= 800.5
}

test "no clicking or typing breaks the page" {
  set_time_limit(120s)
  open_tab("/").run_random_steps(120)
}
