import test_tabs { css }
import ./visits { loop_seconds, open_held, open_with, scrub, scrub_to_end }

with test_tabs

test "the poster has the lettering that's on the page, wherever the scrubber is" {
  tab = open_with("! &")
  tab.type("Thickness", "11")
  scrub(tab, 3000)
  tab.click("Save the poster")
  scrub_to_end(tab)
  tab.click("Save the poster")
  [first, second] = tab.downloads() else panic("two posters")
  expect first == second and first.name == "ink-caps.svg"
  expect first.text().contains("<title>! &amp;</title>")
  puddle =
    tab.attribute(css(".puddles > g:last-child > g:last-child path"), "d") else panic("a path")
  expect first.text().contains(" d='{puddle}'")
  place = tab.attribute(css(".puddles > g:last-child"), "transform") else panic("a letter")
  expect first.text().contains("<g transform='{place}'>")
}

test "a bare wall has no poster" { expect open_with("").is_disabled("Save the poster") }

test "the poster's loop has the beats, holds and pace, and four real seconds of rest" {
  set_time_limit(3m)
  tab = open_held()
  (pace, seconds) = each(("1×", "29.5"), ("2×", "19.9"))
  tab.click(pace)
  tab.click("Save the poster")
  expect loop_seconds(tab.downloads()[0].text()) == seconds
}
