import test_tabs { becomes_true, css }
import ./setup { Setup }
import ./tests/support/floors { hit_after_cut }
import ./tests/support/steps { hold, started }

with test_tabs

test "each box shows what it scored, and then the floor is cleared of it" {
  tab = started()
  hold(tab, "right", 2800ms)
  expect tab.texts(css(".award .points")) == ["+100", "+600", "+300"]
  expect tab.texts(css(".award .bonus")) == ["RING!"]
  hold(tab, "space", 3100ms)
  expect tab.count(css(".award")) == 0
}

test "only a drift leaves tire marks" {
  tab = started()
  hold(tab, "right", 1400ms)
  expect tab.count(css(".skid")) == 0
  hold(tab, "down", 400ms)
  expect tab.count(css(".skid")) > 0
}

test "an arrow that's cut leaves a mark for a moment" {
  tab = started()
  expect becomes_true(20s, () => tab.count(css(".listing .unlink")) == 1)
  expect tab.count(css(".cut")) == 1
}

test "a hit doesn't put out an earlier cross" with Setup = hit_after_cut {
  tab = started()
  expect tab.texts(css(".listing code")) == ["user.ref = weak tea", "user.ref = strong tea"]
  expect tab.count(css(".weak")) == 0 and tab.is_visible(css(".cut"))
}
