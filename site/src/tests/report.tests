// How the report that ends a run fits on a small screen.
import test_tabs { BrowserTab, css, wait }
import ../setup { Setup }
import ./support/floors { crowded, weak_root }
import ./support/room { expect_to_fit, is_in_view }
import ./support/steps { hold, opened_on_phone, picture, started_on_phone, touch_floor }

with test_tabs

test "on a small phone held sideways, the report stays where it says what went wrong" {
  set_time_limit(120s)
  tab = started_on_phone(width: 568, height: 320)
  hold(tab, "up", 3s)
  expect tab.is_focused("Sweep again")
  expect tab.bounding_box(css(".cause h2")).y >= tab.bounding_box(css("aside")).y
}

test "on a small upright phone, the floor doesn't shrink when the report comes up" {
  set_time_limit(120s)
  tab = started_on_phone(width: 320, height: 568)
  in_play = tab.bounding_box(css(picture))
  hold(tab, "left", 2s)
  expect tab.texts(css(".cause code")) == ["user"]
  expect tab.bounding_box(css(picture)).height >= in_play.height > 340.0
}

// Scrolls down the report, whose heading and button have to stay in view all the way.
fn expect_to_reach_all_of_report(tab: BrowserTab, width: Int, height: Int) {
  lines = css(".cause p, .chain li, .total, .best-score, .results dt, .results dd")
  var seen = Set<Int>()
  for _ in 0..40 {
    expect_to_fit(tab, "{picture}, .cause h2, aside button", width, height)
    for i, line in tab.bounding_boxes(lines) {
      if is_in_view(tab, line) { seen.add(i) }
    }

    if seen.size == tab.count(lines) { break }
    tab.scroll_by(css("aside"), 0.0, 20.0)
  }

  expect seen.size == tab.count(lines)
}

test "at either ending, a phone's floor is as large as in play, and all of the report can be reached"
    with Setup = crowded {
  set_time_limit(180s)
  (width, height) = each((320, 568), (360, 640), (390, 700), (390, 844), (440, 956), (568, 320))
  is_crash = each(true, false)
  tab = opened_on_phone(width: width, height: height)
  tab.store(:local, "memory-sweeper.best", "800")
  tab.tap("Start sweeping")
  in_play = tab.bounding_box(css(picture))
  if is_crash {
    hold(tab, if width < height { "down" } else { "right" }, 2s)
  } else {
    wait(13s)
  }

  expect tab.is_visible(if is_crash { "Segmentation fault" } else { "Out of memory" })

  at_end = tab.bounding_box(css(picture))
  expect at_end.width >= in_play.width and at_end.height >= in_play.height
  expect_to_fit(tab, "header, {picture}, aside", width, height)
  expect_to_reach_all_of_report(tab, width, height)
}

test "on level 5 too, the smallest phone's floor keeps its size, and all five figures can be reached"
    with Setup = weak_root {
  set_time_limit(180s)
  is_crash = each(true, false)
  tab = started_on_phone(width: 320, height: 568)
  in_play = tab.bounding_box(css(picture))

  // A finger leads it across the floor, and then along the far wall to page, which is live.
  if is_crash {
    for (x, y) in [(195.0, 60.0), (650.0, 60.0), (650.0, 130.0)] {
      touch_floor(tab, x, y)
      wait(3s)
      tab.finger_up()
    }
  } else {
    wait(70s)
  }

  expect tab.is_visible(if is_crash { "Segmentation fault" } else { "Out of memory" })
  expect tab.bounding_box(css(picture)).height >= in_play.height
  expect tab.count(css(".results dd")) == 5
  expect_to_reach_all_of_report(tab, 320, 568)
}
