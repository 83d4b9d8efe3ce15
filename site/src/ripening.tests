import test_tabs { BrowserTab, css, open_tab }
import ./art/planimeter { area_inside }
import ./visits { amounts, drawn, open_with, paste_over, readings, scrub }

with test_tabs

fn lift(tab: BrowserTab, place: Int) {
  tab.press_in(css(".patches li:nth-child({place}) > button"), "space")
}

fn has_ink(tab: BrowserTab, letter: Int) -> Bool {
  area_inside(drawn(tab, ".puddles > g:nth-child({letter}) > g:first-child path")) > 1.0
}

test "the first phrase changes its meaning as it arrives" {
  expect readings(open_tab("/")) == ["Make plans.", "Make small plans.", "Make no small plans."]
}

test "a patch that's moved to the front melts first" {
  tab = open_with("a b c")
  scrub(tab, 5000)
  lift(tab, 3)
  for key in ["left", "left", "space"] { tab.press(key) }
  expect tab.texts(css(".patches .word")) == ["c", "a", "b"]
  expect readings(tab) == ["c", "a c", "a b c"]
  expect amounts(tab, ".totals dd")[1] == 0

  tab.click(css(".readings li:nth-child(2) button"))
  expect [has_ink(tab, 1), has_ink(tab, 2), has_ink(tab, 3)] == [true, false, true]
  expect tab.texts(css(".readings [aria-current]")) == ["a c"]
}

test "a patch can be dragged" {
  tab = open_with("a b c")
  tab.drag(css(".patches .word", text: "a"), css(".patches .word", text: "c"))
  expect readings(tab) == ["b", "b c", "a b c"]
}

test "a move that's abandoned changes nothing" {
  tab = open_with("a b c")
  lift(tab, 3)
  tab.press("left")
  tab.press("escape")
  expect readings(tab) == ["a", "a b", "a b c"]
}

test "a patch can be deleted while it's lifted" {
  tab = open_with("a b c")
  lift(tab, 3)
  tab.press("left")
  tab.type("Your phrase", "a b")
  expect readings(tab) == ["a", "a b"] and tab.texts(css(".patches .word")) == ["a", "b"]
}

test "one word has no order to choose" {
  expect open_with("a")
    .is_visible("With two words or more, you can choose which patch ripens first.")
}

test "the order outlasts rubbing a word out and typing it again" {
  tab = open_tab("/?say=I+love+you&order=2-0-1")
  for text in [" love you", "W love you", "We love you"] { tab.type("Your phrase", text) }
  expect tab.texts(css(".patches .word")) == ["you", "We", "love"]
}

test "the order outlasts adding and removing words, and a reload chooses it afresh" {
  tab = open_tab("/")
  paste_over(tab, "So Make no plans. now")
  expect tab.value("Your phrase") == "So Make no plans. now"
  expect tab.texts(css(".patches .word")) == ["Make", "plans.", "no", "So", "now"]
  tab.reload()
  expect tab.texts(css(".patches .word")) == ["Make", "plans.", "no", "So", "now"]
  paste_over(tab, "So Make no big plans. now")
  expect tab.value("Your phrase") == "So Make no big plans. now"
  expect tab.texts(css(".patches .word")) == ["Make", "plans.", "no", "So", "now", "big"]
}

test "the order waits for its words, even after Back" {
  tab = open_tab("/?say=a+b+c&order=2-0-1")
  if each(false, true) {
    tab.click("Try another")
    tab.back()
  }

  tab.type("Your phrase", "x y c")
  expect tab.texts(css(".patches .word")) == ["x", "y", "c"]
  tab.type("Your phrase", "a b c")
  expect tab.texts(css(".patches .word")) == ["c", "a", "b"]
}
