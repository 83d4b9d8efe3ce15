import test_tabs { open_blank_tab, open_tab, wait }
import ./art/planimeter { area_inside }
import ./visits { amounts, drawn, elapsed, open_with, scrub }

with test_tabs

test "the first phrase melts by itself, unless motion is unwelcome" {
  is_reduced = each(false, true)
  tab = open_blank_tab()
  tab.set_reduced_motion(is_reduced)
  tab.visit("/")
  tab.set_frame_rate(4)
  wait(4s)
  expect (amounts(tab, ".totals dd")[1] == 0) == is_reduced
}

test "a typed phrase waits, melts on Enter, stops at the end and can go again" {
  tab = open_with("Hi")
  measure = amounts(tab, ".totals dd")[0]
  wait(10s)
  expect measure > 0 and amounts(tab, ".totals dd") == [measure, 0]
  tab.press_in("Your phrase", "enter")
  wait(10s)
  expect amounts(tab, ".totals dd") == [0, measure]
  tab.click("Again")
  expect amounts(tab, ".totals dd") == [measure, 0] and tab.is_visible("Pause")
}

test "pausing, scrubbing or typing stops the melt where it's put" {
  tab = open_with("Hi")
  tab.click("Melt")
  wait(3500ms)
  match each(0..3) {
    0 => tab.click("Pause")
    1 => scrub(tab, 3000)
    else => tab.type("Your phrase", "Ho")
  }

  stopped = amounts(tab, ".totals dd")
  wait(2s)
  expect amounts(tab, ".totals dd") == stopped and tab.is_visible("Melt")
}

test "the puddle that's drawn is the ink that's shown, scrubbing either way" {
  tab = open_with(".")

  // A dot is 1.3 times 16 mm across and 4 mm deep, which is 1,359 µL.
  measure = amounts(tab, ".totals dd")[0]
  expect (measure - 1359).abs() <= 8
  for ms in [2400, 3900, 3300, 3450, 5000, 0] {
    scrub(tab, ms)
    [in_caps, in_puddles] = amounts(tab, ".totals dd") else panic("two totals")
    expect in_caps + in_puddles == measure
    expect (4.0 * area_inside(drawn(tab, ".puddles path"))).is_near(F64(in_puddles), 14.0)
  }
}

test "a bare wall has nothing to play" {
  tab = open_with("")
  tab.press_in("Your phrase", "enter")
  expect tab.is_disabled("Melt") and tab.is_disabled("Scrub through the melt")
  expect amounts(tab, ".totals dd") == [0, 0]
}

test "a hidden tab doesn't skip ahead when it's shown again" {
  tab = open_tab("/?say=Hi")
  tab.set_frame_rate(10)
  wait(2s)
  before = elapsed(tab)
  tab.hide()
  wait(1m)
  tab.show()
  wait(1s)
  expect elapsed(tab).is_near(before + 1.0, 0.21)
}
