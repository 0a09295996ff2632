// Steps and questions that the page's tests share.
import test_tabs { BrowserTab, css, open_blank_tab, open_tab, wait }
import ../../rules/vector { Vector }

// How long it takes to count 3, 2, 1 after a pause.
pub const count_time = 1500ms

pub const picture = ".stage svg"

// The sound is off, since a test that makes any has to run in Chromium, which is far slower.
pub fn started(browser: Str = "tab") -> BrowserTab {
  tab = open_tab("/", browser: browser)
  tab.click("Sound")
  tab.click("Start sweeping")
  tab
}

// A touch screen makes the buttons and the text larger, so a narrow window alone isn't a phone.
pub fn opened_on_phone(width: Int = 390, height: Int = 844) -> BrowserTab {
  tab = open_blank_tab()
  tab.add_touch_screen()
  tab.resize(width, height)
  tab.visit("/")
  tab.set_frame_rate(20)
  tab
}

pub fn started_on_phone(width: Int = 390, height: Int = 844) -> BrowserTab {
  tab = opened_on_phone(width: width, height: height)
  tab.tap("Start sweeping")
  tab
}

pub fn hold(tab: BrowserTab, key: Str, time: Duration) {
  tab.key_down(key)
  wait(time)
  tab.key_up(key)
}

// These three take a place on the floor, whichever way up the floor is drawn.
pub fn point_at_floor(tab: BrowserTab, x: F64, y: F64) {
  (across, down) = in_picture(tab, x, y)
  tab.point_at(css(picture), across, down)
}

pub fn touch_floor(tab: BrowserTab, x: F64, y: F64, finger: Int = 1) {
  (across, down) = in_picture(tab, x, y)
  tab.finger_down(css(picture), across, down, finger: finger)
}

pub fn slide_on_floor(tab: BrowserTab, x: F64, y: F64, finger: Int = 1) {
  (across, down) = in_picture(tab, x, y)
  tab.finger_move(css(picture), across, down, finger: finger)
}

// A floor that stands on end has its x and y swapped.
fn in_picture(tab: BrowserTab, x: F64, y: F64) -> (F64, F64) {
  if tab.count(css(".stage.tall")) == 1 { (y, x) } else { (x, y) }
}

// Holds the pointer on a place until the sweeper has had time to stop there.
fn drive_to(tab: BrowserTab, x: F64, y: F64) {
  point_at_floor(tab, x, y)
  tab.pointer_down()
  wait(2s)
  tab.pointer_up()
}

// Sweeps up temp, and follows its arrow to tea, which is live.
pub fn crash_into_tea(tab: BrowserTab) {
  drive_to(tab, 390.0, 520.0)
  drive_to(tab, 390.0, 260.0)
}

pub fn box_names(tab: BrowserTab) -> List<Text> { tab.texts(css(".box .name")) }

// The numbers in an attribute, such as the three in "translate(10 20) rotate(90)".
pub fn numbers_in(tab: BrowserTab, selector: Str, attribute: Str) -> List<F64> {
  text = tab.attribute(css(selector), attribute) else panic("{selector} has no {attribute}")
  text.replace("(", " ").replace(")", " ").words().list().filter_map(word => word.to_float())
}

pub fn position_of(tab: BrowserTab, selector: Str) -> Vector {
  numbers = numbers_in(tab, selector, "transform")
  Vector { x: numbers[0], y: numbers[1] }
}

pub type Pausing = p | escape | button | leaving

pub fn pause_by(tab: BrowserTab, way: Pausing) {
  match way {
    :p | :escape => tab.press(way.name)
    :button => tab.click("Pause")
    :leaving => {
      tab.hide()
      tab.show()
    }
  }
}

pub fn lines_run(tab: BrowserTab) -> Int { tab.count(css(".listing li")) }

pub fn is_marking(tab: BrowserTab) -> Bool { tab.count(css(".box.live")) > 0 }
