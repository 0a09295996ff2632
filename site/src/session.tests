import random
import test_tabs { BrowserTab, becomes_true, css, open_blank_tab, open_tab, wait }
import ./tests/support/floors { tangle, weak_tangle }
import ./tests/support/steps {
  Pausing, count_time, hold, is_marking, lines_run, pause_by, position_of, started,
}

with test_tabs

test "a mark lights the live boxes and stops the program for three seconds" {
  tab = started()
  wait(5s)
  expect not is_marking(tab) and lines_run(tab) == 1
  tab.press("m")
  wait(2900ms)
  expect is_marking(tab) and lines_run(tab) == 1
  wait(1500ms)
  expect not is_marking(tab) and lines_run(tab) == 2
}

test "a mark holds the countdown in the red, which then goes on from where it was" {
  tab = started()
  tab.set_frame_rate(20)
  expect becomes_true(90s, () => tab.count(css(".alarm")) == 1)
  wait(6s)
  countdown = tab.texts(css(".alarm b"))
  tab.press("m")
  wait(2900ms)
  expect tab.count(css(".alarm")) == 0
  wait(1100ms)
  expect countdown == ["2.0 s"] and tab.texts(css(".alarm b")) == ["1.0 s"]
  wait(1100ms)
  expect tab.is_visible("Out of memory")
}

test "a mark isn't wasted by a second press, and they run out" {
  tab = started()
  tab.press("m")
  wait(5s)
  tab.click("Mark, 2 left")
  tab.press("m")
  wait(4s)
  expect (tab.count(css(".pip.full")), tab.count(css(".pip"))) == (1, 3)
  tab.click("Mark, 1 left")
  wait(4s)
  tab.press("m")
  expect tab.is_disabled("Mark, 0 left") and not is_marking(tab)
}

test "a stall counts as a twentieth of a second, so it can't carry the sweeper into a box"
    with Setup = tangle {
  tab = started()
  hold(tab, "right", 500ms)
  before = position_of(tab, ".sweeper")

  // It's rolling at under 200 a second, toward a live box that's about 35 away.
  tab.set_frame_rate(1)
  expect becomes_true(2s, () => position_of(tab, ".sweeper").x > before.x + 5.0)
  stalled = position_of(tab, ".sweeper")
  wait(1s)
  expect 7.0 < position_of(tab, ".sweeper").x - stalled.x < 9.0
  expect not tab.is_visible("Segmentation fault")

  tab.set_frame_rate(60)
  wait(2s)
  expect tab.is_visible("Segmentation fault")
}

test "stalls don't use up a mark or a streak, or let the sweeper jump over a box" {
  tab = started()
  tab.set_frame_rate(1)

  // These sixty frames are three seconds of the game, which is less than the opening mark.
  hold(tab, "right", 60s)
  expect tab.texts(css(".listing code")) == ["free(temp)", "free(ping)", "free(pong)"]
  expect tab.texts(css(".score")) == ["1,000"] and is_marking(tab)
}

test "nothing moves during a pause" {
  (pause_key, resume_key) = each(("p", "p"), ("escape", "escape"), ("p", "enter"))
  tab = started()
  hold(tab, "right", 500ms)
  tab.press(pause_key)
  place = position_of(tab, ".sweeper")
  wait(1m)
  expect tab.is_visible("Paused") and position_of(tab, ".sweeper") == place
  tab.press(resume_key)
  wait(count_time + 200ms)
  expect not tab.is_visible("Paused") and lines_run(tab) == 0
  expect 10.0 < position_of(tab, ".sweeper").x - place.x < 50.0
}

// The sweeper is rolling toward user, which it will hit in 0.45 seconds.
fn paused_at_speed() -> BrowserTab {
  tab = started()
  hold(tab, "up", 1s)
  tab.press("p")
  tab
}

test "a run that's resumed at speed gives the player a second and a half to react" {
  tab = paused_at_speed()
  tab.click("Keep sweeping")
  wait(1900ms)
  expect not tab.is_visible("Segmentation fault")
  wait(100ms)
  expect tab.texts(css(".cause code")) == ["user"]
}

test "the count shows eleven unlit boxes and no arrows, and refuses a mark at no cost" {
  tab = paused_at_speed()
  tab.click("Keep sweeping")
  tab.press("m")
  expect tab.texts(css(".box.unlit .name")).size == 11 and not tab.is_visible(css(".arrow"))
  expect tab.is_disabled("Mark, 2 left") and tab.is_visible("Get ready: 3")
  wait(1500ms)
  expect tab.is_visible("Mark, 2 left")
}

test "a pause and its count hide both kinds of arrow" with Setup = weak_tangle {
  kind = css(each(".arrow.weak", ".arrow:not(.weak)"))
  tab = started()
  expect tab.is_visible(kind)
  tab.press("p")
  expect not tab.is_visible(kind)
  tab.click("Keep sweeping")
  wait(count_time - 50ms)
  expect not tab.is_visible(kind)
  wait(100ms)
  expect tab.is_visible(kind)
}

test "a count that's paused starts again from 3, and a brake that's pressed in it stops the sweeper" {
  tab = paused_at_speed()
  tab.click("Keep sweeping")
  wait(700ms)
  expect tab.texts(css(".count")) == ["2"]
  pause_by(tab, each(Pausing.all))
  wait(5s)
  tab.click("Keep sweeping")
  expect tab.texts(css(".count")) == ["3"]
  tab.key_down("space")
  wait(1450ms)
  expect tab.texts(css(".count")) == ["1"]

  // The opening's mark has three of its four seconds left.
  wait(50ms + 2950ms)
  expect is_marking(tab)
  wait(100ms)
  expect not is_marking(tab) and not tab.is_visible("Segmentation fault")
}

test "Start over has no count" {
  tab = paused_at_speed()
  tab.click("Start over")
  expect not tab.is_visible(css(".count")) and is_marking(tab)
  hold(tab, "right", 100ms)
  expect position_of(tab, ".sweeper").x > 110.0
}

type Resuming = p | escape | enter | space | button

fn resume_by(tab: BrowserTab, way: Resuming) {
  if way == :button { tab.click("Keep sweeping") } else { tab.press(way.name) }
}

fn state_of(tab: BrowserTab) -> List<Text> {
  [tab.attribute(css(".sweeper"), "transform") else "", "{tab.count(css(".pip.full"))} marks"]
    + tab.texts(css(".gauges dd, .listing li, .box .name"))
}

fn is_keeping_the_secret(tab: BrowserTab) -> Bool {
  not tab.is_visible(css(".arrow, .cut, .gap, .box:not(.unlit), .marking"))
}

test "however a pause begins and ends, a count follows, which shows only the sweeper and the boxes" {
  resuming = each(Resuming.all)
  tab = started()
  tab.set_frame_rate(20)

  // An arrow has just been cut, the sweeper is rolling, and a mark may be showing.
  expect becomes_true(20s, () => tab.is_visible(css(".cut")))
  if each(false, true) { tab.press("m") }
  hold(tab, "right", 300ms)
  before = state_of(tab)
  pause_by(tab, Pausing.all[Int(resuming) % Pausing.all.size])
  expect is_keeping_the_secret(tab)
  resume_by(tab, resuming)

  for tenths in 0..15 {
    expect tab.texts(css(".count")) == ["{3 - tenths / 5}"] and not tab.is_visible("Paused")
    expect is_keeping_the_secret(tab) and tab.is_visible(css(".sweeper"))
    tab.press("m")
    expect state_of(tab) == before
    wait(100ms)
  }

  expect not tab.is_visible(css(".count"))
  expect tab.is_visible(css(".arrow")) and tab.is_visible(css(".cut"))
  wait(100ms)
  expect state_of(tab) != before
}

// Each state that a run goes through as it drives along the opening's garbage, under its free mark.
// Its pauses come at random, and some of them cut a count short.
fn drive_through(pauses: Int, seed: Int) -> List<List<Text>> {
  tab = open_tab("/", browser: "{pauses} pauses")
  tab.click("Sound")
  tab.set_frame_rate(20)
  wait(100ms)
  tab.click("Start sweeping")
  tab.key_down("right")
  var rng = random.new(seed), states = [state_of(tab)].list()
  for _ in 0..pauses {
    for _ in 0..rng.below(50) { watch_a_frame(tab, edit states) }
    tab.key_up("right")
    pause_by(tab, Pausing.all[rng.below(Pausing.all.size)])
    wait(5s)
    resume_by(tab, Resuming.all[rng.below(Resuming.all.size)])
    tab.key_down("right")
  }

  while is_marking(tab) or tab.is_visible(css(".count")) { watch_a_frame(tab, edit states) }
  tab.close()

  // The mark's last frame has the program's first statement, which differs from run to run.
  states[..states.size - 1].list()
}

fn watch_a_frame(tab: BrowserTab, edit states: List<List<Text>>) {
  wait(50ms)
  if states.last() != state_of(tab) { states.push(state_of(tab)) }
}

test "pauses and their counts change nothing in a run" {
  set_time_limit(120s)
  seed = each(0..4)
  plain = drive_through(0, seed)
  expect plain.size > 75 and drive_through(4, seed) == plain
}

test "a pause doesn't give away which boxes are live" {
  tab = started()
  wait(5s)
  tab.press("p")
  tab.press("m")
  expect tab.is_visible("Paused") and tab.count(css(".unlit")) == tab.count(css(".box, .arrow"))
}

test "a pause during the opening mark doesn't keep the answer on show" {
  tab = started()
  tab.press("p")
  wait(1m)
  expect not is_marking(tab)
}

test "wherever a pause comes in a mark, the floor is lit for just the mark's three seconds" {
  before = each(0s, 1500ms, 2800ms)
  tab = started()
  wait(4100ms)
  tab.press("m")
  wait(before)
  match each("key", "button", "leaving") {
    "key" => tab.press("p")
    "button" => tab.click("Pause")
    else => {
      tab.hide()
      tab.show()
    }
  }

  expect tab.count(css(".unlit")) == tab.count(css(".box, .arrow"))
  wait(1m)
  tab.click("Keep sweeping")
  wait(count_time + 2900ms - before)
  expect is_marking(tab)
  wait(200ms)
  expect not is_marking(tab)
}

test "a paused run can be started over, and keeps the score that it had as a best" {
  tab = started()
  hold(tab, "right", 1400ms)
  tab.click("Pause")
  tab.click("Start over")
  expect tab.texts(css(".score")) == ["0"] and tab.texts(css(".best")) == ["100"]
  expect lines_run(tab) == 0
  hold(tab, "right", 1400ms)
  expect tab.texts(css(".score")) == ["100"]
}

test "a best score is kept when the page is left in the middle of its run" {
  is_paused = each(false, true)
  tab = started()
  hold(tab, "right", 3s)
  if is_paused { tab.press("p") }
  tab.reload()
  expect tab.texts(css(".best")) == ["1,000"]
}

test "two tabs that play at once keep the higher score, whichever ends last" {
  (strong, weak) = (started(), open_tab("/"))
  weak.click("Start sweeping")
  strong.key_down("right")
  hold(weak, "right", 1s)
  wait(2s)
  expect strong.texts(css(".score")) == ["1,000"] and weak.texts(css(".score")) == ["100"]

  for tab in each([strong, weak], [weak, strong]) {
    tab.click("Pause")
    tab.click("Start over")
  }

  expect strong.texts(css(".best")) == ["1,000"] and weak.texts(css(".best")) == ["1,000"]
}

test "a best that another tab has since beaten isn't called new" {
  (weak, strong) = (started(), open_tab("/"))
  hold(weak, "right", 1s)
  expect becomes_true(1s, () => weak.texts(css(".best")) == ["100"])
  strong.click("Start sweeping")
  hold(strong, "right", 3s)
  for tab in [weak, strong] { tab.set_frame_rate(20) }
  wait(100s)
  expect strong.is_visible("New best!")
  expect weak.texts(css(".total b")) == ["100"] and not weak.is_visible("New best!")
}

test "a best that can't be saved is owned up to after the run, and not over the floor" {
  is_full = each(false, true)
  tab = started()
  tab.set_storage_full(is_full)
  hold(tab, "right", 1s)
  wait(1s)
  expect tab.texts(css(".best")) == ["100"] and not tab.screen().contains("save")
  tab.set_frame_rate(20)
  wait(100s)
  expect tab.is_visible("New best!") and tab.is_visible("This browser wouldn't save it.") == is_full
}

test "no string of presses breaks the page" {
  set_time_limit(120s)
  tab = open_tab("/")
  tab.set_frame_rate(10)
  tab.run_random_steps(60)
}

test "the demo sweeps by itself, and leaves nothing behind for a real run" {
  tab = open_tab("/")
  wait(5s)
  expect tab.texts(css(".score")) != ["0"] and is_marking(tab)
  tab.click("Start sweeping")
  expect tab.texts(css(".score")) == ["0"] and tab.texts(css(".best")) == ["0"]
  wait(1s)
  expect position_of(tab, ".sweeper").x == 110.0 and lines_run(tab) == 0
}

test "the first screen says that the autopilot is driving just when it is" {
  set_time_limit(120s)
  is_reduced = each(false, true)
  tab = open_blank_tab()
  tab.set_reduced_motion(is_reduced)
  tab.visit("/")
  wait(1s)
  is_moving = position_of(tab, ".sweeper").x != 110.0
  expect is_moving != is_reduced
  expect tab.is_visible("Demo: the autopilot is driving") == is_moving
}
