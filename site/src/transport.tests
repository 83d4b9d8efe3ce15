import test_tabs { css, open_blank_tab, open_tab, wait }
import ./art/planimeter { area_inside }
import ./visits {
  amounts, clock, drawn, elapsed, fourteen, held_script, length, look, open_held, open_with, script,
  scrub,
}

with test_tabs

test "the first phrase melts by itself, unless motion is unwelcome" {
  is_reduced = each(false, true)
  tab = open_blank_tab()
  tab.set_reduced_motion(is_reduced)
  tab.visit("/")
  tab.set_frame_rate(4)
  wait(4s)
  expect (amounts(tab, ".totals dd")[1] == 0) == is_reduced
}

test "a typed phrase waits, melts on Enter, stops at the end and can go again" {
  tab = open_with("Hi")
  measure = amounts(tab, ".totals dd")[0]
  wait(10s)
  expect measure > 0 and amounts(tab, ".totals dd") == [measure, 0]
  tab.press_in("Your phrase", "enter")
  wait(10s)
  expect amounts(tab, ".totals dd") == [0, measure]
  tab.click("Again")
  expect amounts(tab, ".totals dd") == [measure, 0] and tab.is_visible("Pause")
}

test "pausing, scrubbing or typing stops the melt where it's put" {
  tab = open_with("Hi")
  tab.click("Melt")
  wait(3500ms)
  match each(0..3) {
    0 => tab.click("Pause")
    1 => scrub(tab, 3000)
    else => tab.type("Your phrase", "Ho")
  }

  stopped = amounts(tab, ".totals dd")
  wait(2s)
  expect amounts(tab, ".totals dd") == stopped and tab.is_visible("Melt")
}

test "the puddle that's drawn is the ink that's shown, scrubbing either way" {
  tab = open_with(".")

  // A dot is 1.3 times 16 mm across and 4 mm deep, which is 1,359 µL.
  measure = amounts(tab, ".totals dd")[0]
  expect (measure - 1359).abs() <= 8
  for ms in [2400, 3900, 3300, 3450, 5000, 0] {
    scrub(tab, ms)
    [in_caps, in_puddles] = amounts(tab, ".totals dd") else panic("two totals")
    expect in_caps + in_puddles == measure
    expect (4.0 * area_inside(drawn(tab, ".puddles path"))).is_near(F64(in_puddles), 14.0)
  }
}

test "a bare wall has nothing to play" {
  tab = open_with("")
  tab.press_in("Your phrase", "enter")
  expect tab.is_disabled("Melt") and tab.is_disabled("Scrub through the melt")
  expect amounts(tab, ".totals dd") == [0, 0]
}

test "a hidden tab doesn't skip ahead when it's shown again" {
  tab = open_tab("/?say=Hi")
  tab.set_frame_rate(10)
  wait(2s)
  before = elapsed(tab)
  tab.hide()
  wait(1m)
  tab.show()
  wait(1s)
  expect elapsed(tab).is_near(before + 1.0, 0.21)
}

test "the wall stands still through each hold, and pressing a reading goes to its start" {
  set_time_limit(3m)
  tab = open_held()
  expect script(tab) == held_script and length(tab) == 25.5
  (reading, from, to, shown) = each((1, 7700, 9700, "7.7"), (2, 16_000, 19_000, "16.0"))
  tab.click(css(".readings li:nth-child({reading}) button"))
  expect clock(tab) == "{shown} of 25.5 s"
  still = look(tab)

  // Each mushroom has a delay of its own, and the first of "I said" waits 287 ms.
  for (ms, is_still) in [(from - 200, false), (to - 50, true), (to + 500, false)] {
    scrub(tab, ms)
    expect (look(tab) == still) == is_still
  }
}

test "the pace changes how long the melt takes, but not its opening or its holds" {
  set_time_limit(3m)
  tab = open_held()
  for (pace, seconds) in [("½×", 44.8), ("1½×", 19.1), ("2×", 15.9)] {
    tab.click(pace)
    expect length(tab) == seconds and tab.texts(css(".pace [aria-pressed=true]")) == [pace]
  }

  tab.click(css(".readings li:first-child button"))
  expect clock(tab) == "4.4 of 15.9 s"
  expect tab.attribute("Scrub through the melt", "aria-valuetext") == "4.4 of 15.9 seconds"
  still = look(tab)
  for (ms, is_still) in [(4350, false), (6400, true), (6700, false)] {
    scrub(tab, ms)
    expect (look(tab) == still) == is_still
  }
}

test "changing the pace while a word drips leaves the wall and its ink as they are" {
  set_time_limit(3m)
  tab = open_held()
  scrub(tab, 12_400)
  (wall, ink) = (look(tab), amounts(tab, ".totals dd"))
  for pace in ["1½×", "½×", "2×", "1×"] {
    tab.click(pace)
    expect look(tab) == wall and amounts(tab, ".totals dd") == ink and tab.is_visible("Melt")
  }

  expect clock(tab) == "12.4 of 25.5 s"
}

test "a melt that's playing goes on from where it is, at the new pace" {
  tab = open_tab("/?say=-")
  tab.set_frame_rate(10)
  wait(3s)
  ink = amounts(tab, ".totals dd")
  tab.click("½×")
  expect ink[1] > 0 and amounts(tab, ".totals dd") == ink and tab.is_visible("Pause")
  before = elapsed(tab)
  wait(2s)
  expect elapsed(tab).is_near(before + 2.0, 0.11)
}

test "fourteen words in one beat keep to the clock, even at a frame a second" {
  set_time_limit(3m)
  tab = open_tab("/?say={fourteen.replace(" ", "+")}&beats=14")
  tab.set_frame_rate(1)
  wait(2s)
  before = elapsed(tab)
  wait(4s)
  expect elapsed(tab).is_near(before + 4.0, 0.11)
}
