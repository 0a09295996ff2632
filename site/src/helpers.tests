// Steps and questions that the page's tests share.
import test_tabs { BrowserTab, css, open_tab, wait }
import ./rules/vector { Vector }

pub fn started() -> BrowserTab {
  tab = open_tab("/")
  tab.click("Start sweeping")
  tab
}

pub fn hold(tab: BrowserTab, key: Str, time: Duration) {
  tab.key_down(key)
  wait(time)
  tab.key_up(key)
}

pub fn box_names(tab: BrowserTab) -> List<Text> { tab.texts(css(".box .name")) }

// The numbers in an attribute, such as the three in "translate(10 20) rotate(90)".
pub fn numbers_in(tab: BrowserTab, selector: Str, attribute: Str) -> List<F64> {
  text = tab.attribute(css(selector), attribute) else panic("{selector} has no {attribute}")
  text.replace("(", " ").replace(")", " ").words().list().filter_map(word => word.to_float())
}

pub fn position_of(tab: BrowserTab, selector: Str) -> Vector {
  numbers = numbers_in(tab, selector, "transform")
  Vector { x: numbers[0], y: numbers[1] }
}
