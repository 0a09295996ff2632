import test_tabs { css, open_tab, wait }
import ./tests/support/floors { decoy_in_ring, weak_root }
import ./tests/support/steps { box_names, crash_into_tea, hold, position_of, started }

with test_tabs

test "a run opens with three roots and eleven boxes, and a mark that soon fades" {
  tab = started()
  expect tab.texts(css(".root .name")) == ["stack", "globals", "threads"]
  expect box_names(tab).join(" ") == "cart page user tea font log echo job temp ping pong"
  expect tab.texts(css(".box.garbage .name")) == ["echo", "temp", "ping", "pong"]
  expect (tab.count(css(".arrow.live")), tab.count(css(".arrow.garbage"))) == (7, 4)
  expect tab.is_visible("11 used + 21 free = 32") and tab.count(css(".cells .used")) == 11
  wait(4100ms)
  expect tab.count(css(".box.unlit")) == tab.count(css(".box"))
  expect tab.count(css(".arrow.unlit")) == tab.count(css(".arrow"))
}

test "level 5 says what a dashed arrow means" with Setup = weak_root {
  tab = started()
  expect tab.texts(css(".level h2, .level p"))
    == ["Level 5 ./thumbnails", "A dashed arrow is weak. It keeps nothing alive."]
  expect tab.is_visible("16 to go")
}

test "sweeping a box frees its space" {
  tab = started()
  hold(tab, "right", 1400ms)
  expect tab.texts(css(".score")) == ["100"]
  expect tab.is_visible("10 used + 22 free = 32") and tab.count(css(".cells .used")) == 10
}

test "sweeping a live box ends the run, and lights up the chain that needed it" {
  set_time_limit(120s)
  tab = started()
  crash_into_tea(tab)
  expect tab.is_visible("Segmentation fault")
  expect tab.texts(css(".chain li")) == ["stack.next → user", "user.next → cart", "cart.next → tea"]
  expect tab.texts(css(".box.needed .name")) == ["cart", "user"]
  expect tab.texts(css(".box.struck .name")) == ["tea"]
  expect tab.count(css(".arrow.needed")) == 3
  expect tab.texts(css(".box.garbage .name")) == ["echo", "ping", "pong"]

  expect tab.texts(css(".results dd")) == ["1", "1", "0", "1", "0"]

  stop = position_of(tab, ".sweeper")
  hold(tab, "down", 1s)
  expect position_of(tab, ".sweeper") == stop
}

test "the next run starts afresh" {
  set_time_limit(120s)
  tab = started()
  crash_into_tea(tab)
  tab.click("Sweep again")
  expect box_names(tab).size == 11 and tab.count(css(".needed, .struck")) == 0
  expect tab.texts(css(".score")) == ["0"]
}

test "driving straight through the opening scores a box, a ring and the rest of a streak" {
  tab = started()
  hold(tab, "right", 3s)

  // temp is 100, ping is (100 + 200 for the ring) × 2, and pong is 100 × 3.
  expect tab.texts(css(".listing code")) == ["free(temp)", "free(ping)", "free(pong)"]
  expect tab.texts(css(".score")) == ["1,000"] and tab.texts(css(".streak dd")) == ["×4"]
  expect tab.is_visible("5 to go")
  hold(tab, "space", 2500ms)
  expect tab.texts(css(".streak dd")) == ["×1"]

  tab.set_frame_rate(20)
  wait(100s)
  expect tab.texts(css(".total b")) == ["1,000"]
  expect tab.texts(css(".results dd")) == ["1", "3", "1", "3", "0"]
}

test "a ring that's broken in a drift earns points, and no mark" {
  tab = started()
  hold(tab, "right", 1850ms)
  hold(tab, "up", 400ms)
  hold(tab, "space", 1s)

  // temp is 100, and ping is (100 + 200 for the ring + 50 for the drift) × 2.
  expect tab.texts(css(".listing code")) == ["free(temp)", "free(ping)"]
  expect tab.texts(css(".score")) == ["800"] and tab.is_visible("Mark, 2 left")
}

test "a decoy in a ring earns each bonus once, and the results count it"
    with Setup = decoy_in_ring {
  tab = started()
  hold(tab, "right", 1300ms)
  expect tab.texts(css(".award .points")) == ["+450", "+200"]
    and tab.texts(css(".score")) == ["650"]
  expect tab.texts(css(".award .bonus")) == ["RING!", "DECOY!"]
  expect tab.texts(css(".listing code"))
    == ["free(mug)", "// tea.next = null", "// user.ref = null", "free(temp)"]

  hold(tab, "space", 1s)
  hold(tab, "up", 2s)
  expect tab.is_visible("Segmentation fault")
  expect tab.texts(css(".results dt"))
    == ["Level reached", "Boxes swept", "Rings broken", "Longest streak", "Decoys swept"]
  expect tab.texts(css(".results dd")) == ["5", "2", "1", "2", "1"]
}

test "a streak that's let go starts again from one" {
  tab = started()
  hold(tab, "right", 1200ms)
  hold(tab, "space", 2400ms)
  hold(tab, "right", 1800ms)
  tab.set_frame_rate(20)
  wait(100s)
  expect tab.texts(css(".total b")) == ["600"]
  expect tab.texts(css(".results dd")) == ["1", "3", "1", "2", "0"]
}

test "a run plays through to a crash with the sound on" {
  set_time_limit(120s)
  tab = open_tab("/")
  tab.click("Start sweeping")
  crash_into_tea(tab)
  expect tab.is_visible("Segmentation fault") and tab.browser_messages() == []
}
