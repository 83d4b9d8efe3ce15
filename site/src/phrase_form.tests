// The limit of 60 characters, as it's met in the field.
import test_tabs { BrowserTab, css, open_tab }

with test_tabs

const cut_note = "The new text was cut at the limit of 60 characters."
const full_note = "There's no room for more, since the limit is 60 characters."

fn notes(tab: BrowserTab) -> List<Text> { tab.texts(css("#crop [role=alert]")) }

// Places are counted in characters.
fn select(tab: BrowserTab, from: Int, to: Int) {
  tab.press_in("Your phrase", "home")
  for _ in 0..from { tab.press("right") }
  for _ in from..to { tab.press("shift+right") }
}

fn open_love() -> BrowserTab {
  tab = open_tab("/?say=I+never+said+I+love+you")
  tab.click("Pause")
  tab
}

const roses = "Roses are red and violets are blue, sugar is sweet and oh how"

test "a long paste over the whole phrase keeps its first 60 characters, and the page says so" {
  set_time_limit(2m)
  tab = open_love()
  tab.press_in("Your phrase", "ctrl+a")
  tab.paste("Your phrase", "{roses} I love you")
  expect tab.value("Your phrase") == "Roses are red and violets are blue, sugar is sweet and oh ho"
  expect notes(tab) == [cut_note]
  tab.press("backspace")
  expect tab.value("Your phrase") == roses[..59] and notes(tab) == []
}

test "a long paste keeps what wasn't selected, and then a key is refused with a reason" {
  set_time_limit(2m)
  tab = open_love()
  select(tab, 0, 12)
  tab.paste("Your phrase", roses)
  full = "Roses are red and violets are blue, sugar is swee I love you"
  expect tab.value("Your phrase") == full and notes(tab) == [cut_note]
  tab.press(each("home", "left", "end"))
  tab.press("x")
  expect tab.value("Your phrase") == full and notes(tab) == [full_note]
}

// None of these grows, which keeps the test quick. There are so few that texts often end alike.
table Sign | text: Str {
  narrow   | "*"
  wide     | "ж\u{301}"
}

fn spelled(signs: [Sign]) -> Text { signs.map(sign => "{sign.text}").join("") }

// The signs, over and over until there are this many.
fn repeated(signs: [Sign], count: Int) -> List<Sign> {
  List.filled_by(count, i => signs[i % signs.size])
}

type Signs = List<Sign> where 1 <= it.size <= 3
type Few = Int where 0 <= it <= 3
type Many = Int where 1 <= it <= 70

test "any paste keeps all that wasn't selected, and as much of its own start as fits" (
  head: Few,
  selected: Few,
  spare: Few,
  old_signs: Signs,
  new_signs: Signs,
  count: Many,
) {
  set_time_limit(3m)
  (was, pasted) = (repeated(old_signs, 60 - spare), repeated(new_signs, count))
  tab = open_tab("/?say=")
  tab.paste("Your phrase", spelled(was))
  select(tab, head, head + selected)
  tab.paste("Your phrase", spelled(pasted))
  fitted = pasted[..min(count, selected + spare)]
  now = was[..head] + fitted + was[head + selected..]
  expect tab.value("Your phrase") == spelled(now)
  expect notes(tab).size == Int(fitted.size < count)
}

test "a link's phrase that's too long is cut too, and the note goes with that phrase" {
  length = each(60, 61)
  tab = open_tab("/?say={"*".repeat(length)}")
  expect tab.value("Your phrase") == "*".repeat(60) and notes(tab).size == length - 60
  tab.click("Try another")
  expect notes(tab) == []
}
