// What sweeping a box does to the floor, and what it scores.
import test_tabs { css, wait }
import ../setup { Setup }
import ./support/drawn { drawn_arrows }
import ./support/floors { decoy_in_ring, weak_loop, weak_root }
import ./support/steps { box_names, hold, started }

with test_tabs

test "sweeping a box frees its space" {
  tab = started()
  expect box_names(tab).has("temp")
  hold(tab, "right", 1400ms)
  expect not box_names(tab).has("temp") and box_names(tab).has("tea")
  expect tab.texts(css(".score")) == ["100"]
  expect tab.is_visible("10 used + 22 free = 32") and tab.count(css(".cells .used")) == 10
}

test "each box shows what it scored, and then the floor is cleared of it" {
  tab = started()
  hold(tab, "right", 2800ms)
  expect tab.texts(css(".award .points")) == ["+100", "+600", "+300"]
  expect tab.texts(css(".award .bonus")) == ["RING!"]
  hold(tab, "space", 3100ms)
  expect tab.count(css(".award")) == 0
}

test "driving straight through the opening scores a box, a ring and the rest of a streak" {
  tab = started()
  hold(tab, "right", 3s)

  // temp is 100, ping is (100 + 200 for the ring) × 2, and pong is 100 × 3.
  expect tab.texts(css(".listing code")) == ["free(temp)", "free(ping)", "free(pong)"]
  expect tab.texts(css(".score")) == ["1,000"] and tab.texts(css(".streak dd")) == ["×4"]
  expect tab.is_visible("5 to go")
  hold(tab, "space", 2500ms)
  expect tab.texts(css(".streak dd")) == ["×1"]

  tab.set_frame_rate(20)
  wait(100s)
  expect tab.texts(css(".total b")) == ["1,000"]
  expect tab.texts(css(".results dd")) == ["1", "3", "1", "3", "0"]
}

test "a streak that's let go starts again from one" {
  tab = started()
  hold(tab, "right", 1200ms)
  hold(tab, "space", 2400ms)
  hold(tab, "right", 1800ms)
  tab.set_frame_rate(20)
  wait(100s)
  expect tab.texts(css(".total b")) == ["600"]
  expect tab.texts(css(".results dd")) == ["1", "3", "1", "2", "0"]
}

test "only a drift leaves tire marks" {
  tab = started()
  hold(tab, "right", 1400ms)
  expect tab.count(css(".skid")) == 0
  hold(tab, "down", 400ms)
  expect tab.count(css(".skid")) > 0
}

test "a ring that's broken in a drift earns points, and no mark" {
  tab = started()
  hold(tab, "right", 1850ms)
  hold(tab, "up", 400ms)
  hold(tab, "space", 1s)

  // temp is 100, and ping is (100 + 200 for the ring + 50 for the drift) × 2.
  expect tab.texts(css(".award text")) == ["+100", "+700", "RING!", "DRIFT!"]
  expect tab.texts(css(".listing code")) == ["free(temp)", "free(ping)"]
  expect tab.texts(css(".score")) == ["800"] and tab.is_visible("Mark, 2 left")
}

test "a decoy in a ring earns each bonus once, and the results count it"
    with Setup = decoy_in_ring {
  tab = started()
  hold(tab, "right", 1300ms)
  expect tab.texts(css(".award .points")) == ["+450", "+200"]
    and tab.texts(css(".score")) == ["650"]
  expect tab.texts(css(".award .bonus")) == ["RING!", "DECOY!"]
  expect tab.texts(css(".listing code"))
    == ["free(mug)", "// tea.next = null", "// user.ref = null", "free(temp)"]

  hold(tab, "space", 1s)
  hold(tab, "up", 2s)
  expect tab.is_visible("Segmentation fault")
  expect tab.texts(css(".results dt"))
    == ["Level reached", "Boxes swept", "Rings broken", "Longest streak", "Decoys swept"]
  expect tab.texts(css(".results dd")) == ["5", "2", "1", "2", "1"]
}

test "sweeping a decoy clears the root that pointed at it, even under a mark"
    with Setup = weak_root {
  tab = started()
  hold(tab, "up", 1300ms)
  expect tab.texts(css(".score")) == ["250"] and tab.texts(css(".award .bonus")) == ["DECOY!"]
  expect tab.texts(css(".listing code")) == ["free(user)", "// stack.next = null"]
  expect tab.is_visible("10 used + 22 free = 32") and tab.count(css(".cross")) == 0
  expect tab.texts(css(".box.garbage .name")).has("cart")
  expect not drawn_arrows(tab).any(arrow => arrow.starts_with("stack>") or arrow.ends_with(">cart"))
}

test "a box that only garbage points at weakly is no decoy, and their loop is no ring"
    with Setup = weak_loop {
  tab = started()
  expect drawn_arrows(tab).filter(arrow => arrow.contains("mug")) == ["mug>user", "user>mug"]
  hold(tab, "up", 1300ms)
  expect tab.texts(css(".score")) == ["100"] and tab.texts(css(".listing code")) == ["free(user)"]
  expect box_names(tab).has("mug") and not drawn_arrows(tab).any(arrow => arrow.contains("mug"))
  expect tab.count(css(".weak")) == 0
}
