// The listing of the program's lines.
import test_tabs { css, wait }
import ../setup { Setup }
import ./support/floors { Staged, longest_hit_at, longest_hit_due }
import ./support/steps { started }

with test_tabs

test "the longest line shows whole in the listing" with Setup = longest_hit_due {
  set_time_limit(120s)
  (width, height) = each((1280, 800), (1024, 600))
  tab = started()
  tab.resize(width, height)
  tab.set_frame_rate(20)
  wait(4100ms)
  expect tab.texts(css(".listing code")) == ["threads.next = strong sock"]

  // There's room to spare for one more digit, since a long run's lines are numbered past 999.
  (listing, code) = (tab.bounding_box(css(".listing")), tab.bounding_box(css(".listing code")))
  expect code.x + code.width + code.width / 26.0 <= listing.x + listing.width
}

test "in a narrow window, every letter of the newest line shows"
    with Setup = longest_hit_at(each(141, 1041)) {
  set_time_limit(120s)
  tab = started()
  tab.set_frame_rate(20)
  wait(4100ms)
  for (width, height) in [(768, 600), (720, 540), (700, 500), (683, 657)] {
    tab.resize(width, height)
    expect tab.texts(css(".listing li:last-child code")) == ["threads.next = strong sock"]
    expect tab.texts(css(".listing li:last-child span"))[0] is "141" | "1041"
    expect not tab.overflows_horizontally(css(".listing, .listing li, .listing code"))

    listing = tab.bounding_box(css(".listing"))
    line = tab.bounding_box(css(".listing li:last-child"))
    expect listing.y <= line.y and line.y + line.height <= listing.y + listing.height <= F64(height)
  }
}

test "the listing keeps its latest 24 lines" with Setup = longest_hit_at(44) {
  tab = started()
  tab.set_frame_rate(20)
  expect tab.texts(css(".listing span")) == List.filled_by(24, i => "{20 + i}")
  wait(4100ms)
  expect tab.texts(css(".listing span")) == List.filled_by(24, i => "{21 + i}")
}

test "in a run that begins on level 5, every cache hit's number is a multiple of ten"
    with Setup = Staged { level: 5 } {
  set_time_limit(240s)
  tab = started()
  tab.set_frame_rate(20)
  var cache_hits = Set<Text>()
  for _ in 0..10 {
    // The sweeper stays parked, so every line is a statement.
    while not tab.is_visible("Out of memory") {
      for line in tab.texts(css(".listing li")) {
        if line.contains(" = strong ") { cache_hits.add(line) }
      }

      wait(500ms)
    }

    tab.click("Sweep again")
  }

  expect cache_hits.size > 0
  for line in cache_hits {
    expect line.cut(' ').0.to_int() is some(number) and number % 10 == 0
  }
}
