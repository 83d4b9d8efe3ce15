// What the page says round the field.
import test_tabs { css, open_tab }
import ./visits { open_with }

with test_tabs

test "the page says what a phrase has grown" {
  tab = open_tab("/")
  (typed, said) = each(
    (".", "1 mushroom in 1 patch"),
    ("M. M", "21 mushrooms in 2 patches"),
    ("  ", "The wall is bare until you type a word."),
    ("_._", "2 mushrooms in 1 patch"),
    ("Hi __ Mum!", "37 mushrooms in 2 patches"),
    ("___", "The wall is bare until you type a word."),
    ("a🍄 ж🍄", "No mushroom grows 🍄 ж, so that's left out."),
  )
  tab.type("Your phrase", typed)
  expect tab.texts(css("#crop")) == [said]
  expect tab.count(css("#wall .pistachio, #wall .pink, #wall .butter")) == 3
}

test "names and prices grow whole" {
  set_time_limit(2m)
  typed = "garçon Søren Åsa Grüße cœur Ærø Łódź ¿50%? ¡$£€! @"
  tab = open_with(typed)
  expect tab.texts(css(".patches .word")).join(" ") == typed
  expect tab.texts(css("#crop"))[0].ends_with(" mushrooms in 10 patches")
  tab.click("Previous cap")
  expect tab.is_visible("The curl of “@”")
}

test "the page names a letter that grows bare" {
  expect open_with("őő").texts(css("#crop span")) == ["ő grows without its accent."]
}

test "a phrase with bare and missing letters gets both notes, and keeps what was typed" {
  tab = open_with("Erdős Nguyễn ж")
  if each(false, true) { tab.reload() }
  expect tab.value("Your phrase") == "Erdős Nguyễn ж"
  expect tab.texts(css(".patches .word")) == ["Erdos", "Nguyen"]
  expect tab.texts(css("#crop span"))
    == ["ő and ễ grow without their accents.", "No mushroom grows ж, so that's left out."]
}

test "a soft hyphen that's pasted in gets no warning" {
  expect open_with("M\u{ad}.").texts(css("#crop")) == ["11 mushrooms in 1 patch"]
}

test "the field says how to underline, clear of its label" {
  tab = open_with("Hi")
  tab.resize(each(320, 1280), 800)
  expect tab.texts(css("#stress")) == ["Type _word_ to underline it"]
  (hint, field) = (tab.bounding_box(css("#stress")), tab.bounding_box(css("#phrase")))
  expect not hint.overlaps(field) and hint.x > field.x + 100.0
}
