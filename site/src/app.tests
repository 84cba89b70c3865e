import test_tabs { css, open_tab }

with test_tabs

test "a first visit shows the example, with one job that cures into winter" {
  tab = open_tab("/")
  expect tab.count(css(".job")) == 14
  expect tab.texts(css(".job.flagged")) == ["Flying buttress"]
}

test "a saved plan that's damaged gives way to the example, with a warning" {
  tab = open_tab("/")
  expect not tab.is_visible(css(".alert"))
  tab.store(:local, "plan", "\{")
  tab.reload()
  expect tab.is_visible(css(".alert")) and tab.count(css(".job")) == 14
}
