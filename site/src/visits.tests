// Helpers for the page tests.
import test_tabs { BrowserTab, css, open_tab }

// A page with this phrase on it, standing still at the start of its melt.
pub fn open_with(phrase: Str) -> BrowserTab {
  tab = open_tab("/")
  tab.set_frame_rate(10)
  tab.type("Your phrase", phrase)
  tab
}

pub fn scrub(tab: BrowserTab, ms: Int) { tab.type("Scrub through the melt", "{ms / 50}") }

pub fn scrub_to_end(tab: BrowserTab) {
  tab.type("Scrub through the melt", tab.attribute("Scrub through the melt", "max") else "")
}

pub fn readings(tab: BrowserTab) -> List<Text> { tab.texts(css(".readings button")) }

// The figures that are shown in these elements.
pub fn amounts(tab: BrowserTab, selector: Str) -> List<Int> {
  tab.texts(css(selector))
    .map(text => text.replace(",", "").replace(" µL", "").to_int() else panic("not an amount"))
}

// Every number in an attribute, such as a path's data.
pub fn numbers_in(text: Str) -> List<F64> {
  var spaced = ""
  for symbol in text.chars {
    spaced.push_char(if symbol is '0'..='9' | '.' | '-' { symbol } else { ' ' })
  }

  spaced.split(' ').list().filter_map(word => word.to_float())
}

pub fn drawn(tab: BrowserTab, selector: Str, attribute: Str = "d") -> List<F64> {
  numbers_in(tab.attribute(css(selector), attribute) else panic("no such attribute"))
}

// The area inside a path of quadratic curves. It's summed in small steps, by no code of the page's.
pub fn area_inside(path: [F64]) -> F64 {
  var area = 0.0, x = path[0], y = path[1]
  for i in 0..path.size - 2 by 4 {
    for step in 1..=20 {
      t = F64(step) / 20.0
      (a, b, c) = ((1.0 - t) * (1.0 - t), 2.0 * t * (1.0 - t), t * t)
      next_x = a * path[i] + b * path[i + 2] + c * path[i + 4]
      next_y = a * path[i + 1] + b * path[i + 3] + c * path[i + 5]
      area += (next_x - x) * (next_y + y) / 2.0
      (x, y) = (next_x, next_y)
    }
  }

  area.abs()
}

// Whether all of a path is in one place, so that filling it shows nothing.
pub fn is_a_point(path: [F64]) -> Bool { path.chunks(2).all(pair => pair == path[..2]) }
