import ./tests/support/steps { box_names, hold, started }

with test_tabs

test "driving through garbage sweeps it up" {
  tab = started()
  expect box_names(tab).has("temp")
  hold(tab, "right", 1400ms)
  expect not box_names(tab).has("temp") and box_names(tab).has("tea")
}
