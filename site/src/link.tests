import test_tabs { BrowserTab, css, open_tab, wait }

with test_tabs

test "a design outlasts a reload" {
  tab = open_tab("/?say=you+and+I&order=2-0-1")
  tab.paste("Your phrase", "&é#+?")
  tab.type("Thickness", "12")
  tab.click("Tall")
  wait(1s)
  tab.reload()
  expect tab.value("Your phrase") == "you and I&é#+?"
  expect tab.texts(css(".patches .word")) == ["I&é#+?", "you", "and"]
  expect tab.is_visible("12 mm") and tab.attribute("Tall", "aria-pressed") == "true"
}

test "a link that's copied just after a change has that change" {
  tab = open_tab("/?say=Hi")
  tab.type("Thickness", "12")
  tab.click("Copy a link")
  link = tab.copied() else ""
  expect link.starts_with("http") and link.ends_with("/?say=Hi&order=0&thickness=12&wall=wide")
}

test "a link has the last of many quick changes, and opens the same phrase" {
  set_time_limit(2m)
  tab = open_tab("/?say=.")
  for i in 0..120 { tab.type("Thickness", "{8 + i % 2}") }
  tab.type("Your phrase", "& #+%")
  tab.click("Copy a link")
  link = tab.copied() else ""
  expect link.ends_with("/?say=%26%20%23%2B%25&order=0-1&thickness=9&wall=wide")
}

test "the parts of an address that make no sense are ignored" {
  tab = open_tab("/?say=a+b&order=1-1&thickness=99&wall=round")
  expect tab.texts(css(".patches .word")) == ["a", "b"]
  expect tab.is_visible("16 mm") and tab.attribute("Wide", "aria-pressed") == "true"
}

test "a phrase that's too long is cut short in the field too" {
  expect open_tab("/?say={".".repeat(70)}").value("Your phrase") == ".".repeat(60)
}

test "Back undoes Try another" {
  tab = open_tab("/?say=you+and&order=1-0")
  tab.type("Your phrase", "you too")
  tab.click("Try another")
  wait(1s)
  tab.back()
  expect tab.value("Your phrase") == "you too"
  expect tab.texts(css(".patches .word")) == ["too", "you"]
}

test "a phrase outlasts a reload that comes straight after its last key" {
  tab = open_tab("/?say=")
  for text in ["H", "Hi", "Hi!"] {
    wait(300ms)
    tab.type("Your phrase", text)
  }

  tab.reload()
  expect tab.value("Your phrase") == "Hi!"
}

type Step = write | thicken | reshape | try_another | reload

// All that a person has chosen, as the page shows it.
fn design_on(tab: BrowserTab) -> List<Text> {
  [tab.value("Your phrase")]
    + tab.texts(css(".patches .word, .lettering output, .lettering [aria-pressed=true]"))
}

test "whatever is done, a reload keeps the design, and Back finds each one that a sample replaced" {
  set_time_limit(5m)
  tab = open_tab("/?say=.+-&order=1-0")
  var replaced = List<List<Text>>()
  for i, step in [each(Step.all), each(Step.all)] {
    before = design_on(tab)
    match step {
      :write => tab.paste("Your phrase", "!")
      :thicken => tab.type("Thickness", "{10 + i}")
      :reshape => tab.click(css(".lettering [aria-pressed=false]"))
      :try_another => {
        tab.click("Try another")
        replaced.push(before)
      }
      :reload => tab.reload()
    }

    expect (design_on(tab) == before) == (step == :reload)
  }

  latest = design_on(tab)
  for earlier in reverse replaced {
    tab.back()
    expect design_on(tab) == earlier
  }

  for _ in replaced { tab.forward() }
  expect design_on(tab) == latest
}

test "a line break in the address is a space in the field" {
  expect open_tab("/?say=a{each("%0A", "%0D")}b").value("Your phrase") == "a b"
}
