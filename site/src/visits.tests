// Helpers for the page tests.
import test_tabs { BrowserTab, css, open_tab }
import ./art/planimeter { numbers_in }

// A page with this phrase on it, standing still at the start of its melt.
pub fn open_with(phrase: Str) -> BrowserTab {
  tab = open_tab("/")
  tab.set_frame_rate(10)
  tab.type("Your phrase", phrase)
  tab
}

// Places in the field are counted in characters.
pub fn select(tab: BrowserTab, from: Int, to: Int) {
  tab.press_in("Your phrase", "home")
  for _ in 0..from { tab.press("right") }
  for _ in from..to { tab.press("shift+right") }
}

pub fn type_at(tab: BrowserTab, at: Int, keys: Str) {
  select(tab, at, at)
  for key in keys.chars {
    tab.press(if key == ' ' { "space" } else { "{key}" })
  }
}

pub fn backspace(tab: BrowserTab, from: Int, to: Int) {
  select(tab, to, to)
  for _ in from..to { tab.press("backspace") }
}

pub fn paste_over(tab: BrowserTab, text: Str) {
  tab.press_in("Your phrase", "ctrl+a")
  tab.paste("Your phrase", text)
}

pub fn scrub(tab: BrowserTab, ms: Int) { tab.type("Scrub through the melt", "{ms / 50}") }

pub fn scrub_to_end(tab: BrowserTab) {
  tab.type("Scrub through the melt", tab.attribute("Scrub through the melt", "max") else "")
}

// Such as "7.7 of 25.5 s".
pub fn clock(tab: BrowserTab) -> Text { tab.texts(css(".clock"))[0] }

pub fn elapsed(tab: BrowserTab) -> F64 { numbers_in(clock(tab))[0] }

pub fn length(tab: BrowserTab) -> F64 { numbers_in(clock(tab))[1] }

// The card's heading, and the line below it.
pub fn card(tab: BrowserTab) -> List<Text> { tab.texts(css(".specimen h2, .specimen h2 + p")) }

pub fn readings(tab: BrowserTab) -> List<Text> { tab.texts(css(".readings button")) }

// The figures that are shown in these elements.
pub fn amounts(tab: BrowserTab, selector: Str) -> List<Int> {
  tab.texts(css(selector))
    .map(text => text.replace(",", "").replace(" µL", "").to_int() else panic("not an amount"))
}

pub fn drawn(tab: BrowserTab, selector: Str, attribute: Str = "d") -> List<F64> {
  numbers_in(tab.attribute(css(selector), attribute) else panic("no such attribute"))
}

// How long a saved poster takes to go round once, to a tenth of a second.
pub fn loop_seconds(svg: Str) -> Text {
  loop_ms = numbers_in((svg.cut_text("melt.end' dur='").1 else "").cut('m').0)[0]
  (loop_ms / 1000.0).to_fixed(1)
}

pub fn ink_at_end(tab: BrowserTab) -> List<Int> {
  scrub_to_end(tab)
  amounts(tab, ".totals dd")
}

// Each reading, followed by its hold if it has one.
pub fn script(tab: BrowserTab) -> List<Text> {
  readings(tab).map(reading => {
    chooser = "Hold “{reading}”"
    hold = if tab.is_visible(chooser) { tab.value(chooser) } else { "0" }
    if hold == "0" { reading } else { "{reading} ({hold})" }
  })
}

// The paths of the wall's stalks, hollows and puddles, one from each mushroom.
pub fn look(tab: BrowserTab) -> List<Text> {
  var paths = List<Text>()
  for layer in ["stalks", "hollows", "puddles"] {
    for letter in 1..=tab.count(css("#wall .{layer} > g")) {
      family = "#wall .{layer} > g:nth-child({letter})"
      for member in 1..=tab.count(css("{family} > g")) {
        first = css("{family} > g:nth-child({member}) > :first-child")
        paths.push(tab.attribute(first, "d") else panic("a path"))
      }
    }
  }

  paths
}

pub fn move_by_keys(tab: BrowserTab, handle: Str, keys: [Str]) {
  tab.press_in(handle, "space")
  for key in keys { tab.press(key) }
  tab.press("space")
  expect tab.is_focused(handle)
}

// The word that stands at this place in the row. Beats and their members are counted from 1.
pub fn word(beat: Int, member: Int) -> Text {
  css(".patches li:nth-child({beat}) .member:nth-child({member}) .word")
}

// The letters whose corners are inside the mark, counted from 0.
pub fn marked_letters(tab: BrowserTab) -> List<Int> {
  if tab.count(css("#wall .plot")) == 0 { return [] }
  corners = drawn(tab, "#wall .plot")
  letters = List.filled_by(tab.count(css("#wall .caps > g")), i => i)
  letters.filter(i => {
    at = drawn(tab, "#wall .caps > g:nth-child({i + 1})", "transform")
    corners.chunks(8).any(box => box[0] < at[0] < box[4] and box[1] < at[1] < box[5])
  })
}

// The rest of this file has the designs that several subjects are tried on.

pub const unstaged_link = "/?say=I+never+said+I+love+you&order=3-4-5-0-2-1"
pub const held_link = "{unstaged_link}&beats=3-2-1&holds=2-3-0"

pub const held_script: List<Text> = [
  "I love you (2)",
  "I said I love you (3)",
  "I never said I love you",
]

pub fn open_joined() -> BrowserTab {
  tab = open_tab(unstaged_link)
  for seam in ["Join I and love", "Join love and you", "Join I and said"] { tab.click(seam) }
  tab
}

pub fn open_held() -> BrowserTab {
  tab = open_joined()
  tab.type("Hold “I love you”", "Hold 2 s")
  tab.type("Hold “I said I love you”", "Hold 3 s")
  tab
}

pub const fourteen = "I do not think that I will ever be able to stop loving you"
