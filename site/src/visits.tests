// Helpers for the page tests.
import test_tabs { BrowserTab, css, open_tab }
import ./art/planimeter { numbers_in }

// A page with this phrase on it, standing still at the start of its melt.
pub fn open_with(phrase: Str) -> BrowserTab {
  tab = open_tab("/")
  tab.set_frame_rate(10)
  tab.type("Your phrase", phrase)
  tab
}

// Places in the field are counted in characters.
pub fn select(tab: BrowserTab, from: Int, to: Int) {
  tab.press_in("Your phrase", "home")
  for _ in 0..from { tab.press("right") }
  for _ in from..to { tab.press("shift+right") }
}

pub fn type_at(tab: BrowserTab, at: Int, keys: Str) {
  select(tab, at, at)
  for key in keys.chars {
    tab.press(if key == ' ' { "space" } else { "{key}" })
  }
}

pub fn backspace(tab: BrowserTab, from: Int, to: Int) {
  select(tab, to, to)
  for _ in from..to { tab.press("backspace") }
}

pub fn paste_over(tab: BrowserTab, text: Str) {
  tab.press_in("Your phrase", "ctrl+a")
  tab.paste("Your phrase", text)
}

pub fn scrub(tab: BrowserTab, ms: Int) { tab.type("Scrub through the melt", "{ms / 50}") }

pub fn scrub_to_end(tab: BrowserTab) {
  tab.type("Scrub through the melt", tab.attribute("Scrub through the melt", "max") else "")
}

// Such as "7.7 of 25.5 s".
pub fn clock(tab: BrowserTab) -> Text { tab.texts(css(".clock"))[0] }

pub fn elapsed(tab: BrowserTab) -> F64 { numbers_in(clock(tab))[0] }

pub fn length(tab: BrowserTab) -> F64 { numbers_in(clock(tab))[1] }

// The card's heading, and the line below it.
pub fn card(tab: BrowserTab) -> List<Text> { tab.texts(css(".specimen h2, .specimen h2 + p")) }

pub fn readings(tab: BrowserTab) -> List<Text> { tab.texts(css(".readings button")) }

// The figures that are shown in these elements.
pub fn amounts(tab: BrowserTab, selector: Str) -> List<Int> {
  tab.texts(css(selector))
    .map(text => text.replace(",", "").replace(" µL", "").to_int() else panic("not an amount"))
}

pub fn drawn(tab: BrowserTab, selector: Str, attribute: Str = "d") -> List<F64> {
  numbers_in(tab.attribute(css(selector), attribute) else panic("no such attribute"))
}
