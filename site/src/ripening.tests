// The Ripens row and the readings: dragging, joining, parting and holding.
import test_tabs { BrowserTab, css, open_blank_tab, open_tab, wait }
import ./art/planimeter { area_inside }
import ./visits {
  amounts, drawn, fourteen, held_script, ink_at_end, length, marked_letters, move_by_keys,
  open_held, open_joined, open_with, readings, script, scrub,
}

with test_tabs

fn lift(tab: BrowserTab, place: Int) {
  tab.press_in(css(".patches li:nth-child({place}) > button"), "space")
}

fn has_ink(tab: BrowserTab, letter: Int) -> Bool {
  area_inside(drawn(tab, ".puddles > g:nth-child({letter}) > g:first-child path")) > 1.0
}

test "a patch that's moved to the front melts first" {
  tab = open_with("a b c")
  scrub(tab, 5000)
  lift(tab, 3)
  for key in ["left", "left", "space"] { tab.press(key) }
  expect tab.texts(css(".patches .word")) == ["c", "a", "b"]
  expect readings(tab) == ["c", "a c", "a b c"]
  expect amounts(tab, ".totals dd")[1] == 0

  tab.click(css(".readings li:nth-child(2) button"))
  expect [has_ink(tab, 1), has_ink(tab, 2), has_ink(tab, 3)] == [true, false, true]
  expect tab.texts(css(".readings [aria-current]")) == ["a c"]
}

test "a patch can be dragged" {
  tab = open_with("a b c")
  tab.drag(css(".patches .word", text: "a"), css(".patches .word", text: "c"))
  expect readings(tab) == ["b", "b c", "a b c"]
}

test "a move that's abandoned changes nothing" {
  tab = open_with("a b c")
  lift(tab, 3)
  tab.press("left")
  tab.press("escape")
  expect readings(tab) == ["a", "a b", "a b c"]
}

test "a patch can be deleted while it's lifted" {
  tab = open_with("a b c")
  lift(tab, 3)
  tab.press("left")
  tab.type("Your phrase", "a b")
  expect readings(tab) == ["a", "a b"] and tab.texts(css(".patches .word")) == ["a", "b"]
}

test "one word has no order to choose" {
  expect open_with("a")
    .is_visible("With two words or more, you can choose which patch ripens first.")
}

test "joined words share a tile and a reading, in which they stand out" {
  tab = open_joined()
  expect readings(tab) == ["I love you", "I said I love you", "I never said I love you"]
  expect length(tab) == 18.3 and tab.is_visible("84 mushrooms in 6 patches")
  for i, words in ["I love you", "I said", "never"] {
    expect tab.texts(css(".patches li:nth-child({i + 1}) .word")).join(" ") == words
    expect tab.texts(css(".readings li:nth-child({i + 1}) b")).join(" ") == words
  }

  expect tab.texts(css(".readings li:nth-child(2) b:first-child")) == ["I"]
}

test "joining or parting restarts the melt, and the keyboard keeps its place" {
  tab = open_tab("/?say=a+b+c")
  key = each("enter", "space")
  for (before, after) in [
    ("Join b and c", "Part b from c"), ("Join a and b", "Part a from b"),
    ("Part b from c", "Join b and c"), ("Part a from b", "Join a and b"),
  ] {
    scrub(tab, 4000)
    tab.press_in(before, key)
    expect tab.is_focused(after) and amounts(tab, ".totals dd")[1] == 0
    tab.press("escape")
    expect tab.is_focused(after)
  }

  expect readings(tab) == ["a", "a b", "a b c"]
}

test "a seam says what it will do" {
  tab = open_tab("/?say=a+b")
  tab.hover("Join a and b")
  wait(1s)
  expect tab.texts(css("[role=tooltip]")) == ["Join"]
  tab.click("Join a and b")
  tab.hover("Your phrase")
  tab.hover("Part a from b")
  wait(1s)
  expect tab.texts(css("[role=tooltip]")) == ["Part"]
}

test "a beat is dragged whole" {
  tab = open_tab("/?say=a+b+c")
  tab.click("Join a and b")
  tab.drag(css(".word", text: "b"), css(".word", text: "c"))
  expect readings(tab) == ["c", "a b c"]
  tab.click("Part a from b")
  expect readings(tab) == ["c", "a c", "a b c"]
}

test "a finger joins, parts and moves beats" {
  set_time_limit(2m)
  tab = open_blank_tab()
  tab.add_touch_screen()
  tab.set_reduced_motion(true)
  tab.resize(390, 1400)
  tab.visit("/?say=a+b+c")
  for seam in ["Join a and b", "Join b and c", "Part a from b"] { tab.tap(seam) }
  expect readings(tab) == ["a", "a b c"]
  tab.tap("Move b c")
  expect not tab.is_visible("Part b from c")
  tab.tap(css(".word", text: "a"))
  wait(1s)
  expect readings(tab) == ["b c", "a b c"] and tab.is_visible("Part b from c")
  tab.tap(css(".word", text: "c"))
  expect marked_letters(tab) == [2] and drawn(tab, ".plan .plot") == drawn(tab, "#wall .plot")
  expect tab.is_visible(css(".plan .plot"))
}

test "changing a hold restarts the melt, and the keyboard keeps its place" {
  tab = open_tab("/?say=a+b")
  scrub(tab, 4000)
  tab.press_in("Hold “a”", "down")
  expect script(tab) == ["a (1)", "a b"] and tab.is_focused("Hold “a”")
  expect amounts(tab, ".totals dd")[1] == 0
  expect tab.texts(css(".readings option")).size == 11
}

test "a hold stays with the later part, and is remembered while its beat is last" {
  set_time_limit(3m)
  tab = open_held()
  tab.click("Part love from you")
  expect script(tab) == ["I love"] + held_script and length(tab) == 30.6
  tab.click("Join love and you")
  expect length(tab) == 25.5
  move_by_keys(tab, "Move never", ["left", "left"])
  expect script(tab) == ["never", "never I love you (2)", "I never said I love you"]
  expect length(tab) == 21.4 and tab.count(css(".readings select")) == 2
  move_by_keys(tab, "Move never", ["right", "right"])
  expect script(tab) == held_script and length(tab) == 25.5
}

test "fourteen words are joined by keyboard alone, and end with the same ink" {
  set_time_limit(5m)
  tab = open_tab("/?say={fourteen.replace(" ", "+")}")
  expect length(tab) == 72.8 and ink_at_end(tab) == [0, 545_915]
  tab.focus("Join I and do")
  for _ in 0..13 {
    for key in ["enter", "tab", "tab"] { tab.press(key) }
  }

  expect readings(tab) == [fourteen] and tab.count(css(".readings select")) == 0
  expect length(tab) == 8.0 and ink_at_end(tab) == [0, 545_915]
}

test "on a phone, fourteen words fit however they're staged, and no control covers another" {
  set_time_limit(5m)
  tab = open_blank_tab()
  tab.set_reduced_motion(true)
  tab.resize(320, 640)
  staging = each("holds={"10-".repeat(13)}0", "beats=14", "beats=1-9-4&holds=2-10-0")
  tab.visit("/?say={fourteen.replace(" ", "+")}&{staging}&pace=0.5")
  expect not tab.overflows_horizontally(css("html"))
  boxes = tab.bounding_boxes(css(".ripening :is(button, select, .word), .pace button, .clock"))
  for i, box in boxes {
    expect box.x >= 0.0 and box.x + box.width <= 320.0 and box.width >= 24.0
    expect not boxes[..i].any(other => other.overlaps(box))
  }
}
