import test_tabs { css, open_tab }
import ./visits { open_with }

with test_tabs

test "the page says what a phrase has grown" {
  tab = open_tab("/")
  (typed, said) = each(
    (".", "1 mushroom in 1 patch"),
    ("M. M", "21 mushrooms in 2 patches"),
    ("  ", "The wall is bare until you type a word."),
    ("_._", "2 mushrooms in 1 patch"),
    ("Hi __ Mum!", "37 mushrooms in 2 patches"),
    ("___", "The wall is bare until you type a word."),
    ("a🍄 ж🍄", "No mushroom grows 🍄 ж, so that's left out."),
  )
  tab.type("Your phrase", typed)
  expect tab.texts(css("#crop")) == [said]
  expect tab.count(css("#wall .pistachio, #wall .pink, #wall .butter")) == 3
}

test "names and prices grow whole" {
  set_time_limit(2m)
  typed = "garçon Søren Åsa Grüße cœur Ærø Łódź ¿50%? ¡$£€! @"
  tab = open_with(typed)
  expect tab.texts(css(".patches .word")).join(" ") == typed
  expect tab.texts(css("#crop"))[0].ends_with(" mushrooms in 10 patches")
  tab.click("Previous cap")
  expect tab.is_visible("The curl of “@”")
}

test "the page names a letter that grows bare" {
  expect open_with("őő").texts(css("#crop span")) == ["ő grows without its accent."]
}

test "a phrase with bare and missing letters gets both notes, and keeps what was typed" {
  tab = open_with("Erdős Nguyễn ж")
  if each(false, true) { tab.reload() }
  expect tab.value("Your phrase") == "Erdős Nguyễn ж"
  expect tab.texts(css(".patches .word")) == ["Erdos", "Nguyen"]
  expect tab.texts(css("#crop span"))
    == ["ő and ễ grow without their accents.", "No mushroom grows ж, so that's left out."]
}

test "no run of clicks and keys breaks the page" {
  set_time_limit(3m)
  tab = open_tab("/?say=Oh+no.")
  tab.set_frame_rate(4)
  tab.run_random_steps(60)
}

test "a soft hyphen that's pasted in gets no warning" {
  expect open_with("M\u{ad}.").texts(css("#crop")) == ["11 mushrooms in 1 patch"]
}

test "a heart from an emoji keyboard counts as one of the 60 characters" {
  tab = open_tab("/?say={".".repeat(58)}")
  tab.paste("Your phrase", "❤\u{fe0f}!")
  expect tab.value("Your phrase") == ".".repeat(58) + "❤\u{fe0f}!"
}

test "the field takes just 60 characters, however many code points each has" {
  character = each(".", "é", "e\u{301}", "❤\u{fe0f}", "_", "🍄", "👩\u{200d}🌾")
  (room, pasted) = each((0, 1), (1, 1), (2, 3), (3, 2))
  spaces = " ".repeat(60 - room)
  tab = open_tab("/?say={spaces.replace(" ", "+")}")
  tab.paste("Your phrase", character.repeat(pasted))
  expect tab.value("Your phrase") == spaces + character.repeat(min(room, pasted))
}

// A control that's removed or disabled while it has the focus would leave the keyboard nowhere.
test "whichever control a key is pressed on, the focus stays there, or goes from Let go to Next" {
  set_time_limit(3m)
  key = each("enter", "space", "escape")
  controls: List<Text> = [
    "Your phrase", "Zoom in", "Zoom out", "Show all", css(".transport button"),
    "Scrub through the melt", "Move .", "Move -",
    css(".readings li:first-child button"),
    css(".readings li:last-child button"), "Hold “.”", "Previous cap", "Next cap", "Let go",
    "Thickness",
    "Wide", "Tall", "½×", "1×", "1½×", "2×", "Save the poster", "Copy a link", css(".seam"),
    "Try another",
  ]
  tab = open_with(". -")
  tab.click("Next cap")
  expect tab.count(css("button, input, select, textarea, a")) == controls.size
  for control in controls {
    tab.click("Next cap")
    tab.press_in(control, key)
    expect tab.is_focused(if control == "Let go" { "Next cap" } else { control })
  }
}

test "the field says how to underline, clear of its label" {
  tab = open_with("Hi")
  tab.resize(each(320, 1280), 800)
  expect tab.texts(css("#stress")) == ["Type _word_ to underline it"]
  (hint, field) = (tab.bounding_box(css("#stress")), tab.bounding_box(css("#phrase")))
  expect not hint.overlaps(field) and hint.x > field.x + 100.0
}
