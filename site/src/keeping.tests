import test_tabs { css, open_tab }
import ./visits { loop_seconds, open_held, open_with, script, scrub, scrub_to_end }

with test_tabs

test "the poster has the lettering that's on the page, wherever the scrubber is" {
  tab = open_with("! &")
  tab.type("Thickness", "11")
  scrub(tab, 3000)
  tab.click("Save the poster")
  scrub_to_end(tab)
  tab.click("Save the poster")
  [first, second] = tab.downloads() else panic("two posters")
  expect first == second and first.name == "ink-caps.svg"
  expect first.text().contains("<title>! &amp;</title>")
  puddle =
    tab.attribute(css(".puddles > g:last-child > g:last-child path"), "d") else panic("a path")
  expect first.text().contains(" d='{puddle}'")
  place = tab.attribute(css(".puddles > g:last-child"), "transform") else panic("a letter")
  expect first.text().contains("<g transform='{place}'>")
}

test "a bare wall has no poster" { expect open_with("").is_disabled("Save the poster") }

test "the poster's loop has the beats, holds and pace, and four real seconds of rest" {
  set_time_limit(3m)
  tab = open_held()
  (pace, seconds) = each(("1×", "29.5"), ("2×", "19.9"))
  tab.click(pace)
  tab.click("Save the poster")
  expect loop_seconds(tab.downloads()[0].text()) == seconds
}

test "README.md's steps save the same poster as its link does" {
  set_time_limit(3m)
  tab = open_with("Happy birthday _Mum_")
  tab.click("Join Happy and birthday")
  tab.type("Hold “Happy birthday”", "Hold 2 s")
  tab.click("Melt")
  tab.click("Save the poster")
  linked = open_tab("/?say=Happy+birthday+_Mum_&beats=2-1&holds=2-0")
  linked.click("Save the poster")
  expect script(linked) == ["Happy birthday (2)", "Happy birthday Mum"]
  is_the_same = tab.downloads() == linked.downloads()
  expect is_the_same and tab.downloads()[0].name == "ink-caps-happy-birthday-mum.svg"
}
