// What becomes of the order, beats and holds as the field is edited.
import test_tabs { BrowserTab, css, open_tab }
import ./visits { backspace, held_link, held_script, length, paste_over, script, type_at }

with test_tabs

test "the order outlasts rubbing a word out and typing it again" {
  tab = open_tab("/?say=I+love+you&order=2-0-1")
  for text in [" love you", "W love you", "We love you"] { tab.type("Your phrase", text) }
  expect tab.texts(css(".patches .word")) == ["you", "We", "love"]
}

test "the order outlasts adding and removing words, and a reload chooses it afresh" {
  tab = open_tab("/")
  paste_over(tab, "So Make no plans. now")
  expect tab.value("Your phrase") == "So Make no plans. now"
  expect tab.texts(css(".patches .word")) == ["Make", "plans.", "no", "So", "now"]
  tab.reload()
  expect tab.texts(css(".patches .word")) == ["Make", "plans.", "no", "So", "now"]
  paste_over(tab, "So Make no big plans. now")
  expect tab.value("Your phrase") == "So Make no big plans. now"
  expect tab.texts(css(".patches .word")) == ["Make", "plans.", "no", "So", "now", "big"]
}

test "the order comes back with its words, even after Back" {
  tab = open_tab("/?say=a+b+c&order=2-0-1")
  if each(false, true) {
    tab.click("Try another")
    tab.back()
  }

  tab.type("Your phrase", "x y c")
  expect tab.texts(css(".patches .word")) == ["x", "y", "c"]
  tab.type("Your phrase", "a b c")
  expect tab.texts(css(".patches .word")) == ["c", "a", "b"]
}

test "the beats and holds outlast rubbing out, retyping, respelling and adding" {
  set_time_limit(3m)
  tab = open_tab(held_link)
  backspace(tab, 2, 8)
  expect script(tab) == ["I love you (2)", "I said I love you"] and length(tab) == 16.0
  type_at(tab, 2, "never ")
  expect length(tab) == 25.5
  backspace(tab, 15, 19)
  type_at(tab, 15, "miss")
  type_at(tab, 23, " now")
  expect script(tab) == [
    "I miss you (2)",
    "I said I miss you (3)",
    "I never said I miss you",
    "I never said I miss you now",
  ]
}

test "a new phrase keeps only the pace, and the beats come back with their words" {
  set_time_limit(3m)
  tab = open_tab(held_link)
  tab.click("2×")
  tab.type("Your phrase", "Make it so")
  expect script(tab) == ["Make", "Make it", "Make it so"]
  expect tab.attribute("2×", "aria-pressed") == "true"
  paste_over(tab, "I never said I love you")
  expect script(tab) == held_script and length(tab) == 15.9
}

// Each sample is reached by Try another from the one before it.
fn open_sample(number: Int) -> BrowserTab {
  tab = open_tab("/")
  tab.set_frame_rate(4)
  for _ in 1..number { tab.click("Try another") }
  tab
}

test "a phrase that's typed over a sample ripens as written, whatever words it passes through" {
  set_time_limit(3m)
  (sample, typed, seconds) = each(
    (1, "Make noise all night", 23.8),
    (1, "A small note for Mum", 28.4),
    (2, "I love your new hat", 26.9),
    (3, "Nothing cancels a good day", 29.6),
  )
  tab = open_sample(sample)
  tab.type("Your phrase", typed)
  words = typed.split(' ').list()
  expect script(tab) == List.filled_by(words.size, i => words[..=i].join(" "))
  expect length(tab) == seconds
}

// The first key leaves what looks like one of the old words, or a respelling of the only one.
test "a phrase that's typed over one or two words is from scratch too" {
  set_time_limit(3m)
  (query, left) = each(
    ("say=I+do&order=1-0&holds=2-3", "I do"),
    ("say=do+I&order=1-0&holds=2-3", "do I"),
    ("say=Hi+Mum&order=1-0&holds=2-3", "Hi"),
    ("say=Hi&holds=2", "Hi"),
    ("say=I&holds=2", "I"),
  )
  tab = open_tab("/?{query}")
  backspace(tab, left.size, tab.value("Your phrase").size)
  tab.type("Your phrase", "It is")
  expect script(tab) == ["It", "It is"]
}

test "half of a sample's words still take its staging, and a finished word can be respelled" {
  set_time_limit(3m)
  tab = open_sample(1)
  if each(true, false) {
    tab.type("Your phrase", "Make no big plans.")
    expect script(tab) == ["Make plans. (2)", "Make big plans. (2)", "Make no big plans."]
  } else {
    type_at(tab, 7, "ise")
    expect script(tab) == ["Make plans. (2)", "Make small plans. (2)", "Make noise small plans."]
  }
}

test "in a phrase that ripens as written, a word that's typed inside a beat joins it" {
  set_time_limit(3m)
  tab = open_tab("/?say=Happy+birthday+Mum")
  tab.click("Join Happy and birthday")
  tab.type("Hold “Happy birthday”", "Hold 2 s")
  type_at(tab, 6, "40th ")
  type_at(tab, 20, "dear ")
  expect script(tab)
    == ["Happy 40th birthday (2)", "Happy 40th birthday dear", "Happy 40th birthday dear Mum"]
}

test "Undo brings a sample's staging back after a paste" {
  set_time_limit(3m)
  tab = open_sample(1)
  paste_over(tab, "Happy birthday Mum")
  expect script(tab) == ["Happy", "Happy birthday", "Happy birthday Mum"] and length(tab) == 19.2
  tab.press("ctrl+z")
  expect script(tab) == ["Make plans. (2)", "Make small plans. (2)", "Make no small plans."]
  expect tab.value("Your phrase") == "Make no small plans." and length(tab) == 24.5
}

test "a word that's being typed counts as it's spelled, and a finished one can be respelled" {
  set_time_limit(3m)
  tab = open_sample(1)
  tab.type("Your phrase", "Make no")
  expect script(tab) == ["Make (2)", "Make no"] and length(tab) == 15.9
  tab.press("t")
  expect script(tab) == ["Make", "Make not"] and length(tab) == 12.8
  tab.press("backspace")
  expect script(tab) == ["Make (2)", "Make no"]
  for key in ["space", "backspace", "t"] { tab.press(key) }
  expect script(tab) == ["Make (2)", "Make not"] and length(tab) == 15.9
}

test "a word that's typed through one chosen word to another has the second's rank and hold" {
  set_time_limit(3m)
  tab = open_tab("/?say=no+not+now+never&order=1-2-0-3&holds=1-2-3-0")
  if each(true, false) { tab.type("Your phrase", "now not") } else { paste_over(tab, "now not") }
  expect script(tab) == ["not (1)", "now not"] and length(tab) == 14.6
}
