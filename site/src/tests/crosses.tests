// The cross and the trace that show where an arrow was cut.
import test_tabs { BrowserTab, becomes_true, css, wait }
import ../rules/vector { Vector }
import ../setup { Setup }
import ./support/drawn { arrows_after, holders, name_near, opening_lines }
import ./support/floors {
  Staged, cleared_over_dog, hit_after_cut, replaced_by_dog, weak_tangle, weakened_over_dog,
}
import ./support/steps { numbers_in, position_of, started }

with test_tabs

test "the red cross is where the arrow that was cut used to be" {
  tab = started()
  tab.set_frame_rate(20)
  expect becomes_true(20s, () => tab.count(css(".listing .unlink")) == 1)
  expect tab.count(css(".cross")) == 1
  lines = opening_lines + tab.texts(css(".listing code"))
  gone = arrows_after(lines[..lines.size - 1]).filter(arrow => not arrows_after(lines).has(arrow))

  ends = numbers_in(tab, ".trace", "d")
  (from, to) = (Vector { x: ends[0], y: ends[1] }, Vector { x: ends[2], y: ends[3] })
  expect gone == ["{name_near(holders(tab), from)}>{name_near(holders(tab), to)}"]
  expect position_of(tab, ".cross") == (from + to) / 2.0
}

test "a cut over a box has a whole cross, on its line and clear of the boxes"
    with Setup = each(cleared_over_dog, weakened_over_dog, replaced_by_dog) {
  set_time_limit(120s)
  tab = started()
  is_weakened = tab.texts(css(".listing code")) == ["user.ref = weak tea"]
  expect tab.count(css(".trace")) == if is_weakened { 0 } else { 1 }

  // user is at 130, dog at 260 and tea at 390.
  expect position_of(tab, ".cross") == Vector { x: 325.0, y: 260.0 }
  cross = tab.bounding_box(css(".cross"))
  expect not tab.bounding_boxes(css(".box .body")).any(box => box.overlaps(cross))

  // It's drawn over the arrows, and its trace is under the boxes.
  expect tab.count(css(".arrows ~ .cross")) == 1 and tab.count(css(".box ~ .trace")) == 0
}

test "a hit doesn't put out an earlier cross" with Setup = hit_after_cut {
  tab = started()
  expect tab.texts(css(".listing code")) == ["user.ref = weak tea", "user.ref = strong tea"]
  expect tab.count(css(".weak")) == 0 and tab.is_visible(css(".cross"))
}

test "a cross shows just when the program clears or replaces an ordinary arrow"
    with Setup = weak_tangle {
  set_time_limit(480s)
  tab = started()
  tab.set_frame_rate(20)

  // One run may not have every kind of change, so it's started over until they've all turned up.
  wanted = [
    "ordinary to weak", "ordinary to none", "weak to none", "none to weak", "weak to ordinary",
  ]
  var seen = Set<Text>()
  for _ in 0..10 {
    if wanted.all(change => seen.has(change)) { break }
    watch_for_crosses(tab, edit seen)
    tab.press("p")
    tab.click("Start over")
  }

  expect wanted.all(change => seen.has(change))
}

// Checks twenty statements for their crosses, and notes what kind of change each one made.
fn watch_for_crosses(tab: BrowserTab, edit seen: Set<Text>) {
  var lines = opening_lines + weak_tangle.lines
  for number in 1..=20 {
    // Statements are a second apart, so only the last few frames before one need watching.
    wait(if number == 1 { 3800ms } else { 850ms })
    var crosses = 0, traces = 0
    expect tab.count(css(".listing li")) < number
    while tab.count(css(".listing li")) < number {
      (crosses, traces) = (tab.count(css(".cross")), tab.count(css(".trace")))
      wait(50ms)
    }

    line = tab.texts(css(".listing code"))[number - 1]
    before = lines.last_where(earlier => earlier.trim().cut(' ').0 == line.cut(' ').0) else "null"
    expect (tab.count(css(".cross")) > crosses) == (kind_set_by(before) == "ordinary")
    expect (tab.count(css(".trace")) > traces) == leaves_trace(before, line)
    seen.add("{kind_set_by(before)} to {kind_set_by(line)}")
    lines.push(line)
  }
}

fn kind_set_by(line: Str) -> Text {
  if line.ends_with("null") {
    "none"
  } else if line.contains("= weak ") {
    "weak"
  } else {
    "ordinary"
  }
}

// An ordinary arrow leaves one as it goes, unless it's only weakened where it lies.
fn leaves_trace(before: Str, line: Str) -> Bool {
  is_only_weakened = kind_set_by(line) == "weak" and line.cut_last(' ').1 == before.cut_last(' ').1
  kind_set_by(before) == "ordinary" and not is_only_weakened
}

expect not leaves_trace("user.ref = new dog", "user.ref = weak dog")
expect leaves_trace("user.ref = new dog", "user.ref = weak tea")

test "a new box's arrow that's weakened where it lies has a cross halfway, and no trace"
    with Setup = Staged {
      level: 5,
      just_run: ["user.ref = new dog at 0x09", "user.ref = weak dog"],
    } {
  tab = started()
  expect tab.texts(css(".listing code")) == ["user.ref = new dog", "user.ref = weak dog"]
  expect position_of(tab, ".box[data-name=user]") == Vector { x: 130.0, y: 260.0 }
  expect position_of(tab, ".box[data-name=dog]") == Vector { x: 260.0, y: 260.0 }
  expect tab.count(css(".cross")) == 1
    and position_of(tab, ".cross") == Vector { x: 195.0, y: 260.0 }
  expect tab.is_visible(css(".cross")) and tab.count(css(".trace")) == 0
  expect tab.texts(css(".box.garbage .name")).has("dog")
}
