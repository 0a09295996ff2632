import test_tabs { css, open_tab }

with test_tabs

test "the floor shows the opening's roots, boxes and arrows" {
  tab = open_tab("/")
  expect tab.texts(css(".root .name")) == ["stack", "globals", "threads"]
  expect tab.texts(css(".box text")).join(" ")
    == "user cart tea page font job log temp echo ping pong"
  expect tab.count(css(".arrow")) == 11
}
