import test_tabs { TabStorageArea, css, open_tab }

with test_tabs

test "a first visit shows the example, with one job that cures into winter" {
  tab = open_tab("/")
  expect tab.count(css(".job")) == 14
  expect tab.texts(css(".job.flagged")) == ["Flying buttress"]
}

test "a saved plan that's damaged gives way to the example, with a warning" {
  tab = open_tab("/")
  expect not tab.is_visible(css(".alert"))
  tab.store(each(TabStorageArea.unsent, TabStorageArea.local), "plan", "\{")
  tab.reload()
  expect tab.is_visible(css(".alert")) and tab.count(css(".job")) == 14
}

test "the page fits a phone, with a job open" {
  tab = open_tab("/")
  tab.resize(390, 800)
  tab.click(css(".finding"))
  expect not tab.overflows_horizontally(css("html"))
  editor = tab.bounding_box(css(".editor"))
  expect editor.x >= 0.0 and editor.x + editor.width <= 390.0 and editor.y + editor.height <= 800.5
}

test "no clicking or typing breaks the page" {
  set_time_limit(120s)
  open_tab("/").run_random_steps(120)
}
