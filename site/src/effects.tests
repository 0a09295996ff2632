import test_tabs { css }
import ./tests/support/steps { hold, started }

with test_tabs

test "each box shows what it scored, and then the floor is cleared of it" {
  tab = started()
  hold(tab, "right", 2800ms)
  expect tab.texts(css(".award .points")) == ["+100", "+600", "+300"]
  expect tab.texts(css(".award .bonus")) == ["RING!"]
  hold(tab, "space", 3100ms)
  expect tab.count(css(".award")) == 0
}

test "only a drift leaves tire marks" {
  tab = started()
  hold(tab, "right", 1400ms)
  expect tab.count(css(".skid")) == 0
  hold(tab, "down", 400ms)
  expect tab.count(css(".skid")) > 0
}
