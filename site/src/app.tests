import test_tabs { css, open_tab }

with test_tabs

test "a first visit shows the example, with one job that cures into winter" {
  tab = open_tab("/")
  expect tab.count(css(".job")) == 14
  expect tab.texts(css(".job.flagged")) == ["Flying buttress"]
}
