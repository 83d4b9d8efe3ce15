// The limit of 60 characters, as it's met in the field.
import test_tabs { BrowserTab, css, open_tab }

with test_tabs

const cut_note = "The new text was cut at the limit of 60 characters."
const full_note = "There's no room for more, since the limit is 60 characters."

fn notes(tab: BrowserTab) -> List<Text> { tab.texts(css("#crop [role=alert]")) }

// Places are counted in characters.
fn select(tab: BrowserTab, from: Int, to: Int) {
  tab.press_in("Your phrase", "home")
  for _ in 0..from { tab.press("right") }
  for _ in from..to { tab.press("shift+right") }
}

fn open_love() -> BrowserTab {
  tab = open_tab("/?say=I+never+said+I+love+you")
  tab.click("Pause")
  tab
}

const roses = "Roses are red and violets are blue, sugar is sweet and oh how"

test "a long paste over the whole phrase keeps its first 60 characters, and the page says so" {
  set_time_limit(2m)
  tab = open_love()
  tab.press_in("Your phrase", "ctrl+a")
  tab.paste("Your phrase", "{roses} I love you")
  expect tab.value("Your phrase") == "Roses are red and violets are blue, sugar is sweet and oh ho"
  expect notes(tab) == [cut_note]
  tab.press("backspace")
  expect tab.value("Your phrase") == roses[..59] and notes(tab) == []
}

test "a long paste keeps what wasn't selected, and then a key is refused with a reason" {
  set_time_limit(2m)
  tab = open_love()
  select(tab, 0, 12)
  tab.paste("Your phrase", roses)
  full = "Roses are red and violets are blue, sugar is swee I love you"
  expect tab.value("Your phrase") == full and notes(tab) == [cut_note]
  tab.press(each("home", "left", "end"))
  tab.press("x")
  expect tab.value("Your phrase") == full and notes(tab) == [full_note]
}
