// Beats, holds and pace, as they're set and seen on the page.
import test_tabs { BrowserTab, css, open_blank_tab, open_tab, wait }
import ./visits { amounts, readings, scrub, scrub_to_end }

with test_tabs

const old_link = "/?say=I+never+said+I+love+you&order=3-4-5-0-2-1"

// The time and the length, in seconds.
fn clock(tab: BrowserTab) -> Text {
  (tab.attribute("Scrub through the melt", "aria-valuetext") else "").replace(" seconds", "")
}

fn length(tab: BrowserTab) -> Text { clock(tab).cut_text(" of ").1 else "" }

fn open_joined() -> BrowserTab {
  tab = open_tab(old_link)
  for seam in ["Join I and love", "Join love and you", "Join I and said"] { tab.click(seam) }
  tab
}

test "an old link ripens word by word" {
  tab = open_tab(old_link)
  expect readings(tab).size == 6 and length(tab) == "31.2"
}

test "joined words share a tile and a reading, in which they stand out" {
  tab = open_joined()
  expect readings(tab) == ["I love you", "I said I love you", "I never said I love you"]
  expect length(tab) == "18.3" and tab.is_visible("84 mushrooms in 6 patches")
  for i, words in ["I love you", "I said", "never"] {
    expect tab.texts(css(".patches li:nth-child({i + 1}) .word")).join(" ") == words
    expect tab.texts(css(".readings li:nth-child({i + 1}) b")).join(" ") == words
  }

  expect tab.texts(css(".readings li:nth-child(2) b:first-child")) == ["I"]
}

test "joining or parting restarts the melt, and the keyboard keeps its place" {
  tab = open_tab("/?say=a+b+c")
  key = each("enter", "space")
  for (before, after) in [
    ("Join b and c", "Part b from c"), ("Join a and b", "Part a from b"),
    ("Part b from c", "Join b and c"), ("Part a from b", "Join a and b"),
  ] {
    scrub(tab, 4000)
    tab.press_in(before, key)
    expect tab.is_focused(after) and amounts(tab, ".totals dd")[1] == 0
    tab.press("escape")
    expect tab.is_focused(after)
  }

  expect readings(tab) == ["a", "a b", "a b c"]
}

test "a beat is dragged whole" {
  tab = open_tab("/?say=a+b+c")
  tab.click("Join a and b")
  tab.drag(css(".word", text: "b"), css(".word", text: "c"))
  expect readings(tab) == ["c", "a b c"]
  tab.click("Part a from b")
  expect readings(tab) == ["c", "a c", "a b c"]
}

test "a finger joins, parts and moves beats" {
  set_time_limit(2m)
  tab = open_blank_tab()
  tab.add_touch_screen()
  tab.set_reduced_motion(true)
  tab.resize(390, 1400)
  tab.visit("/?say=a+b+c")
  for seam in ["Join a and b", "Join b and c", "Part a from b"] { tab.tap(seam) }
  expect readings(tab) == ["a", "a b c"]
  tab.tap("Move b c")
  expect not tab.is_visible("Part b from c")
  tab.tap(css(".word", text: "a"))
  wait(1s)
  expect readings(tab) == ["b c", "a b c"] and tab.is_visible("Part b from c")
}

const fourteen = "I do not think that I will ever be able to stop loving you"

fn ink_at_end(tab: BrowserTab) -> List<Int> {
  scrub_to_end(tab)
  amounts(tab, ".totals dd")
}

test "fourteen words are joined by keyboard alone, and end with the same ink" {
  set_time_limit(5m)
  tab = open_tab("/?say={fourteen.replace(" ", "+")}")
  expect length(tab) == "72.8" and ink_at_end(tab) == [0, 545_915]
  tab.focus("Join I and do")
  for _ in 0..13 {
    for key in ["enter", "tab"] { tab.press(key) }
  }

  expect readings(tab) == [fourteen]
  expect length(tab) == "8.0" and ink_at_end(tab) == [0, 545_915]
}
