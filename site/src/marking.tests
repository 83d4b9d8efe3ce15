// The box that marks a word's patch on the wall.
import test_tabs { css, open_blank_tab, open_tab, wait }
import ./visits { drawn, held_link, look, marked_letters, script, scrub, word }

with test_tabs

test "pointing at a word or focusing it marks its own patch, and shows no letter" {
  set_time_limit(3m)
  tab = open_tab(held_link)
  scrub(tab, 0)
  crowd = look(tab)
  expect marked_letters(tab) == []
  tab.hover(word(1, 1))
  expect marked_letters(tab) == [10]
  tab.focus(word(2, 1))
  expect marked_letters(tab) == [0]
  tab.hover(word(3, 1))
  expect marked_letters(tab) == [1, 2, 3, 4, 5]
  expect drawn(tab, "#wall .plot").size == 8 and look(tab) == crowd
  tab.hover("Your phrase")
  expect marked_letters(tab) == [0]
  tab.focus("Your phrase")
  expect marked_letters(tab) == []
}

test "a word that's broken across lines is marked on each" {
  tab = open_tab("/?say=.+{"-".repeat(30)}+.")
  tab.focus(word(2, 1))
  expect marked_letters(tab) == List.filled_by(30, i => i + 1)
  expect drawn(tab, "#wall .plot").size > 8
}

test "a beat that's dragged by a word, with a mouse or a finger, leaves no mark behind" {
  set_time_limit(3m)
  tab = open_blank_tab()
  is_touch = each(false, true)
  if is_touch { tab.add_touch_screen() }
  tab.set_reduced_motion(true)
  tab.resize(390, 1400)
  tab.visit("/?say=a+b+c&beats=2-1&holds=4-0")
  (from, to) = each((word(1, 2), word(2, 1)), (word(2, 1), word(1, 1)))
  if is_touch {
    target = tab.bounding_box(to)
    row = tab.bounding_box(css(".patches"))
    tab.tap(from)
    tab.finger_down(from, 10.0, 10.0)
    wait(1s)
    tab.finger_move(css(".patches"), target.x - row.x + 10.0, 20.0)
    wait(1s)
    tab.finger_up()
  } else {
    tab.drag(from, to)
  }

  wait(1s)
  expect script(tab) == ["c", "a b c"]
  tab.click("Your phrase")
  expect marked_letters(tab) == []
}

test "a word that leaves the row takes its mark with it" {
  tab = open_tab("/?say=a+b+c")
  tab.focus("Join b and c")
  tab.hover(word(3, 1))
  expect marked_letters(tab) == [2]
  tab.press("enter")
  tab.hover("Your phrase")
  expect marked_letters(tab) == []
}

test "an underline is inside its word's mark, and adds no box of its own" {
  tab = open_tab("/?say=a+_bc_")
  tab.focus(word(2, 1))
  expect marked_letters(tab) == [1, 2, 3] and drawn(tab, "#wall .plot").size == 8
}
