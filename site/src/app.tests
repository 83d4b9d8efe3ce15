// The page as a whole.
import test_tabs { css, open_tab }
import ./visits { open_with }

with test_tabs

test "no run of clicks and keys breaks the page" {
  set_time_limit(3m)
  tab = open_tab("/?say=Oh+no.")
  tab.set_frame_rate(4)
  tab.run_random_steps(60)
}

// A control that's removed or disabled while it has the focus would leave the keyboard nowhere.
test "whichever control a key is pressed on, the focus stays there, or goes from Let go to Next" {
  set_time_limit(3m)
  key = each("enter", "space", "escape")
  controls: List<Text> = [
    "Your phrase", "Zoom in", "Zoom out", "Show all", css(".transport button"),
    "Scrub through the melt", "Move .", "Move -",
    css(".readings li:first-child button"),
    css(".readings li:last-child button"), "Hold “.”", "Previous cap", "Next cap", "Let go",
    "Thickness",
    "Wide", "Tall", "½×", "1×", "1½×", "2×", "Save the poster", "Copy a link", css(".seam"),
    "Try another",
  ]
  tab = open_with(". -")
  tab.click("Next cap")
  expect tab.count(css("button, input, select, textarea, a")) == controls.size
  for control in controls {
    tab.click("Next cap")
    tab.press_in(control, key)
    expect tab.is_focused(if control == "Let go" { "Next cap" } else { control })
  }
}
