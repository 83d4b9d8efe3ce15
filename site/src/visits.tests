// Helpers for the page tests.
import test_tabs { BrowserTab, css, open_tab }
import ./art/planimeter { numbers_in }

// A page with this phrase on it, standing still at the start of its melt.
pub fn open_with(phrase: Str) -> BrowserTab {
  tab = open_tab("/")
  tab.set_frame_rate(10)
  tab.type("Your phrase", phrase)
  tab
}

pub fn scrub(tab: BrowserTab, ms: Int) { tab.type("Scrub through the melt", "{ms / 50}") }

pub fn scrub_to_end(tab: BrowserTab) {
  tab.type("Scrub through the melt", tab.attribute("Scrub through the melt", "max") else "")
}

pub fn readings(tab: BrowserTab) -> List<Text> { tab.texts(css(".readings button")) }

// The figures that are shown in these elements.
pub fn amounts(tab: BrowserTab, selector: Str) -> List<Int> {
  tab.texts(css(selector))
    .map(text => text.replace(",", "").replace(" µL", "").to_int() else panic("not an amount"))
}

pub fn drawn(tab: BrowserTab, selector: Str, attribute: Str = "d") -> List<F64> {
  numbers_in(tab.attribute(css(selector), attribute) else panic("no such attribute"))
}
