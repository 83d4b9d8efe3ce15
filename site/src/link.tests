import test_tabs { BrowserTab, css, open_tab, wait }
import ./visits {
  amounts, elapsed, held_script, length, loop_seconds, move_by_keys, open_held, readings, script,
  unstaged_link,
}

with test_tabs

test "a design outlasts a reload" {
  tab = open_tab("/?say=you+and+I&order=2-0-1")
  tab.paste("Your phrase", "&é#+?")
  tab.type("Thickness", "12")
  tab.click("Tall")
  wait(1s)
  tab.reload()
  expect tab.value("Your phrase") == "you and I&é#+?"
  expect tab.texts(css(".patches .word")) == ["I&é#+?", "you", "and"]
  expect tab.is_visible("12 mm") and tab.attribute("Tall", "aria-pressed") == "true"
}

test "a link that's copied just after a change has that change" {
  tab = open_tab("/?say=Hi")
  tab.type("Thickness", "12")
  tab.click("Copy a link")
  link = tab.copied() else ""
  expect link.starts_with("http") and link.ends_with("/?say=Hi&order=0&thickness=12&wall=wide")
}

test "a link has the last of many quick changes, and opens the same phrase" {
  set_time_limit(2m)
  tab = open_tab("/?say=.")
  for i in 0..120 { tab.type("Thickness", "{8 + i % 2}") }
  tab.type("Your phrase", "& #+%")
  tab.click("Copy a link")
  link = tab.copied() else ""
  expect link.ends_with("/?say=%26%20%23%2B%25&order=0-1&thickness=9&wall=wide")
}

test "the parts of an address that make no sense are ignored" {
  tab = open_tab("/?say=a+b&order=1-1&thickness=99&wall=round")
  expect tab.texts(css(".patches .word")) == ["a", "b"]
  expect tab.is_visible("16 mm") and tab.attribute("Wide", "aria-pressed") == "true"
}

test "Back undoes Try another" {
  tab = open_tab("/?say=you+and&order=1-0")
  tab.type("Your phrase", "you too")
  tab.click("Try another")
  wait(1s)
  tab.back()
  expect tab.value("Your phrase") == "you too"
  expect tab.texts(css(".patches .word")) == ["too", "you"]
}

test "a phrase outlasts a reload that comes straight after its last key" {
  tab = open_tab("/?say=")
  for text in ["H", "Hi", "Hi!"] {
    wait(300ms)
    tab.type("Your phrase", text)
  }

  tab.reload()
  expect tab.value("Your phrase") == "Hi!"
}

type Step = write | thicken | reshape | try_another | reload

// All that a person has chosen, as the page shows it.
fn design_on(tab: BrowserTab) -> List<Text> {
  [tab.value("Your phrase")]
    + tab.texts(css(".patches .word, .lettering output, .lettering [aria-pressed=true]"))
}

test "whatever is done, a reload keeps the design, and Back finds each one that a sample replaced" {
  set_time_limit(5m)
  tab = open_tab("/?say=.+-&order=1-0")
  var replaced = List<List<Text>>()
  for i, step in [each(Step.all), each(Step.all)] {
    before = design_on(tab)
    match step {
      :write => tab.paste("Your phrase", "!")
      :thicken => tab.type("Thickness", "{10 + i}")
      :reshape => tab.click(css(".lettering [aria-pressed=false]"))
      :try_another => {
        tab.click("Try another")
        replaced.push(before)
      }
      :reload => tab.reload()
    }

    expect (design_on(tab) == before) == (step == :reload)
  }

  latest = design_on(tab)
  for earlier in reverse replaced {
    tab.back()
    expect design_on(tab) == earlier
  }

  for _ in replaced { tab.forward() }
  expect design_on(tab) == latest
}

test "a line break in the address is a space in the field" {
  expect open_tab("/?say=a{each("%0A", "%0D")}b").value("Your phrase") == "a b"
}

test "a link with no beats ripens word by word" {
  tab = open_tab(unstaged_link)
  expect readings(tab).size == 6 and length(tab) == 31.2
}

test "a link to a sample's words isn't staged unless it says so" {
  expect script(open_tab("/?say=Make+no+small+plans.&order=0-3-2-1&thickness=16&wall=wide"))
    == ["Make", "Make plans.", "Make small plans.", "Make no small plans."]
}

test "a reload, a copied link and Back keep the beats, holds and pace" {
  set_time_limit(3m)
  tab = open_held()
  tab.click("2×")
  match each(0..3) {
    0 => tab.reload()
    1 => {
      tab.click("Copy a link")
      copied = tab.copied() else ""
      expect copied.ends_with("&beats=3-2-1&holds=2-3-0&pace=2")
      tab.visit("/?say=x")
      tab.visit("/?{copied.cut('?').1 else ""}")
    }
    else => {
      tab.click("Try another")
      expect tab.attribute("2×", "aria-pressed") == "true"
      tab.click("½×")
      tab.back()
    }
  }

  expect script(tab) == held_script and length(tab) == 15.9
}

test "a link keeps each pace, and the hold that the last beat remembers" {
  tab = open_tab("/?say=a+b&holds=0-7")
  pace = each("½×", "1½×")
  tab.click(pace)
  tab.reload()
  move_by_keys(tab, "Move b", ["left"])
  expect script(tab) == ["b (7)", "a b"] and tab.attribute(pace, "aria-pressed") == "true"
}

test "a part of a link that makes no sense is ignored, and the others are kept" {
  unjoined: List<Text> = ["a", "a b", "a b c"]
  (query, expected): (Text, List<Text>) = each(
    ("beats=2-1&holds=4-0&pace=3", ["a b (4)", "a b c"]),
    ("order=9&beats=2-1&holds=4-0&pace=", ["a b (4)", "a b c"]),
    ("beats=2-1&holds=11-0", ["a b", "a b c"]),
    ("beats=2-1&holds=-4-0", ["a b", "a b c"]),
    ("beats=2-1&holds=1.5-0", ["a b", "a b c"]),
    ("beats=2-1&holds=4-0-0", ["a b", "a b c"]),
    ("beats=2-2&holds=4-0", unjoined),
    ("beats=0-3", unjoined),
    ("beats=2-x-1", unjoined),
    ("beats=9223372036854775807-9223372036854775807-5", unjoined),
    ("beats=&holds=1-0-0", ["a (1)", "a b", "a b c"]),
  )
  tab = open_tab("/?say=a+b+c&{query}")
  expect script(tab) == expected and tab.attribute("1×", "aria-pressed") == "true"
}

test "a link with every part opens that very melt, and saves it as a poster" {
  set_time_limit(3m)
  tab = open_tab(
    "/?say=Søren,+_thank_+you!&order=1-2-0&beats=2-1&holds=3-0&pace=1.5&thickness=12&wall=tall"
  )
  expect tab.is_visible("82 mushrooms in 3 patches") and length(tab) == 13.0
  tab.click(css(".readings li:first-child button"))
  expect readings(tab)[0] == "thank you!" and elapsed(tab) == 5.6
  expect amounts(tab, ".totals dd") == [52_991, 99_597]
  tab.click("Save the poster")
  poster = tab.downloads()[0]
  expect poster.name == "ink-caps-soren-thank-you.svg" and loop_seconds(poster.text()) == "17.0"
  expect poster.text().contains("<title>Søren, thank you!</title>")
}
