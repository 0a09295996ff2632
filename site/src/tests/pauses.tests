// A pause, and the count that ends it.
import random
import test_tabs { BrowserTab, becomes_true, css, open_tab, wait }
import ../setup { Setup }
import ./support/floors { weak_tangle }
import ./support/steps {
  Pausing, count_time, hold, is_marking, lines_run, pause_by, position_of, started,
}

with test_tabs

test "nothing moves during a pause" {
  (pause_key, resume_key) = each(("p", "p"), ("escape", "escape"), ("p", "enter"))
  tab = started()
  hold(tab, "right", 500ms)
  tab.press(pause_key)
  place = position_of(tab, ".sweeper")
  wait(1m)
  expect tab.is_visible("Paused") and position_of(tab, ".sweeper") == place
  tab.press(resume_key)
  wait(count_time + 200ms)
  expect not tab.is_visible("Paused") and lines_run(tab) == 0
  expect 10.0 < position_of(tab, ".sweeper").x - place.x < 50.0
}

test "a pause doesn't give away which boxes are live" {
  tab = started()
  wait(5s)
  tab.press("p")
  tab.press("m")
  expect tab.is_visible("Paused") and tab.count(css(".unlit")) == tab.count(css(".box, .arrow"))
}

test "a pause and its count hide both kinds of arrow" with Setup = weak_tangle {
  kind = css(each(".arrow.weak", ".arrow:not(.weak)"))
  tab = started()
  expect tab.is_visible(kind)
  tab.press("p")
  expect not tab.is_visible(kind)
  tab.click("Keep sweeping")
  wait(count_time - 50ms)
  expect not tab.is_visible(kind)
  wait(100ms)
  expect tab.is_visible(kind)
}

// The sweeper is rolling toward user, which it will crash into in 0.45 seconds.
fn paused_at_speed() -> BrowserTab {
  tab = started()
  hold(tab, "up", 1s)
  tab.press("p")
  tab
}

test "a run that's resumed at speed gives the player a second and a half to react" {
  tab = paused_at_speed()
  tab.click("Keep sweeping")
  wait(1900ms)
  expect not tab.is_visible("Segmentation fault")
  wait(100ms)
  expect tab.texts(css(".cause code")) == ["user"]
}

test "the count shows eleven unlit boxes and no arrows, and refuses a mark at no cost" {
  tab = paused_at_speed()
  tab.click("Keep sweeping")
  tab.press("m")
  expect tab.texts(css(".box.unlit .name")).size == 11 and not tab.is_visible(css(".arrow"))
  expect tab.is_disabled("Mark, 2 left") and tab.is_visible("Get ready: 3")
  wait(1500ms)
  expect tab.is_visible("Mark, 2 left")
}

test "a count that's paused starts again from 3, and a brake that's pressed in it stops the sweeper" {
  tab = paused_at_speed()
  tab.click("Keep sweeping")
  wait(700ms)
  expect tab.texts(css(".count")) == ["2"]
  pause_by(tab, each(Pausing.all))
  wait(5s)
  tab.click("Keep sweeping")
  expect tab.texts(css(".count")) == ["3"]
  tab.key_down("space")
  wait(1450ms)
  expect tab.texts(css(".count")) == ["1"]

  // The opening's mark has three of its four seconds left.
  wait(50ms + 2950ms)
  expect is_marking(tab)
  wait(100ms)
  expect not is_marking(tab) and not tab.is_visible("Segmentation fault")
}

test "Start over has no count" {
  tab = paused_at_speed()
  tab.click("Start over")
  expect not tab.is_visible(css(".count")) and is_marking(tab)
  hold(tab, "right", 100ms)
  expect position_of(tab, ".sweeper").x > 110.0
}

type Resuming = p | escape | enter | space | button

fn resume_by(tab: BrowserTab, way: Resuming) {
  if way == :button { tab.click("Keep sweeping") } else { tab.press(way.name) }
}

fn state_of(tab: BrowserTab) -> List<Text> {
  [tab.attribute(css(".sweeper"), "transform") else "", "{tab.count(css(".pip.full"))} marks"]
    + tab.texts(css(".gauges dd, .listing li, .box .name"))
}

fn is_keeping_the_secret(tab: BrowserTab) -> Bool {
  not tab.is_visible(css(".arrow, .cross, .trace, .box:not(.unlit), .marking"))
}

test "however a pause begins and ends, a count follows, which shows only the sweeper and the boxes" {
  resuming = each(Resuming.all)
  tab = started()
  tab.set_frame_rate(20)

  // An arrow has just been cut, the sweeper is rolling, and a mark may be showing.
  expect becomes_true(20s, () => tab.is_visible(css(".cross")))
  if each(false, true) { tab.press("m") }
  hold(tab, "right", 300ms)
  before = state_of(tab)
  pause_by(tab, Pausing.all[Int(resuming) % Pausing.all.size])
  expect is_keeping_the_secret(tab)
  resume_by(tab, resuming)

  for tenths in 0..15 {
    expect tab.texts(css(".count")) == ["{3 - tenths / 5}"] and not tab.is_visible("Paused")
    expect is_keeping_the_secret(tab) and tab.is_visible(css(".sweeper"))
    tab.press("m")
    expect state_of(tab) == before
    wait(100ms)
  }

  expect not tab.is_visible(css(".count"))
  expect tab.is_visible(css(".arrow")) and tab.is_visible(css(".cross"))
  wait(100ms)
  expect state_of(tab) != before
}

// Each state that a run goes through as it drives along the opening's garbage, under its free mark.
// Its pauses come at random, and some of them cut a count short.
fn drive_through(pauses: Int, seed: Int) -> List<List<Text>> {
  tab = open_tab("/", browser: "{pauses} pauses")
  tab.click("Sound")
  tab.set_frame_rate(20)
  wait(100ms)
  tab.click("Start sweeping")
  tab.key_down("right")
  var rng = random.new(seed), states = [state_of(tab)].list()
  for _ in 0..pauses {
    for _ in 0..rng.below(50) { watch_a_frame(tab, edit states) }
    tab.key_up("right")
    pause_by(tab, Pausing.all[rng.below(Pausing.all.size)])
    wait(5s)
    resume_by(tab, Resuming.all[rng.below(Resuming.all.size)])
    tab.key_down("right")
  }

  while is_marking(tab) or tab.is_visible(css(".count")) { watch_a_frame(tab, edit states) }
  tab.close()

  // The mark's last frame has the program's first statement, which differs from run to run.
  states[..states.size - 1].list()
}

fn watch_a_frame(tab: BrowserTab, edit states: List<List<Text>>) {
  wait(50ms)
  if states.last() != state_of(tab) { states.push(state_of(tab)) }
}

test "pauses and their counts change nothing in a run" {
  set_time_limit(120s)
  seed = each(0..4)
  plain = drive_through(0, seed)
  expect plain.size > 75 and drive_through(4, seed) == plain
}
