// The limit of 60 characters, as it's met in the field and in a link.
import test_tabs { BrowserTab, css, open_tab }
import ./visits { paste_over, select }

with test_tabs

const cut_note = "The new text was cut at the limit of 60 characters."
const full_note = "There's no room for more, since the limit is 60 characters."

fn notes(tab: BrowserTab) -> List<Text> { tab.texts(css("#crop [role=alert]")) }

fn open_love() -> BrowserTab {
  tab = open_tab("/?say=I+never+said+I+love+you")
  tab.click("Pause")
  tab
}

const roses = "Roses are red and violets are blue, sugar is sweet and oh how"

test "a long paste over the whole phrase keeps its first 60 characters, and the page says so" {
  set_time_limit(2m)
  tab = open_love()
  paste_over(tab, "{roses} I love you")
  expect tab.value("Your phrase") == "Roses are red and violets are blue, sugar is sweet and oh ho"
  expect notes(tab) == [cut_note]
  tab.press("backspace")
  expect tab.value("Your phrase") == roses[..59] and notes(tab) == []
}

test "a long paste keeps what wasn't selected, and then a key is refused with a reason" {
  set_time_limit(2m)
  tab = open_love()
  select(tab, 0, 12)
  tab.paste("Your phrase", roses)
  full = "Roses are red and violets are blue, sugar is swee I love you"
  expect tab.value("Your phrase") == full and notes(tab) == [cut_note]
  tab.press(each("home", "left", "end"))
  tab.press("x")
  expect tab.value("Your phrase") == full and notes(tab) == [full_note]
}

// Neither of these grows, which keeps the test quick. The second is two code points.
const narrow = "*"
const wide = "ж\u{301}"

// The signs, over and over until there are this many.
fn repeated(signs: [Str], count: Int) -> List<Text> {
  List.filled_by(count, i => "{signs[i % signs.size]}")
}

// The texts are so alike that a paste often starts or ends as what it replaces did.
test "any paste keeps all that wasn't selected, and as much of its own start as fits" {
  set_time_limit(5m)
  tab = open_tab("/?say=")
  was = repeated([wide, wide, narrow], each(60, 58))
  (from, to) = each((0, 0), (0, 2), (2, 2), (1, 4), (0, was.size), (2, was.size))
  room = 60 - was.size + to - from
  for count in [max(1, room), room + 1, room + 2, room + 3, 70] {
    pasted = repeated([wide, narrow], count)
    paste_over(tab, was.join(""))
    select(tab, from, if to == was.size { from } else { to })
    if to == was.size { tab.press("shift+end") }
    tab.paste("Your phrase", pasted.join(""))
    expect tab.value("Your phrase") == (was[..from] + pasted[..room] + was[to..]).join("")
    expect notes(tab).size == Int(count > room)
  }
}

test "a heart from an emoji keyboard counts as one of the 60 characters" {
  tab = open_tab("/?say={".".repeat(58)}")
  tab.paste("Your phrase", "❤\u{fe0f}!")
  expect tab.value("Your phrase") == ".".repeat(58) + "❤\u{fe0f}!"
}

test "the field takes just 60 characters, however many code points each has" {
  character = each(".", "é", "e\u{301}", "❤\u{fe0f}", "_", "🍄", "👩\u{200d}🌾")
  (room, pasted) = each((0, 1), (1, 1), (2, 3), (3, 2))
  spaces = " ".repeat(60 - room)
  tab = open_tab("/?say={spaces.replace(" ", "+")}")
  tab.paste("Your phrase", character.repeat(pasted))
  expect tab.value("Your phrase") == spaces + character.repeat(min(room, pasted))
}

test "a phrase that's too long is cut short in the field too" {
  expect open_tab("/?say={".".repeat(70)}").value("Your phrase") == ".".repeat(60)
}

test "a link's phrase that's too long is cut too, and the note goes with that phrase" {
  length = each(60, 61)
  tab = open_tab("/?say={"*".repeat(length)}")
  expect tab.value("Your phrase") == "*".repeat(60) and notes(tab).size == length - 60
  tab.click("Try another")
  expect notes(tab) == []
}

test "the note on a cut comes before the others, and outlasts all but an edit or a reload" {
  set_time_limit(5m)
  tab = open_tab("/?say=")
  kept = "Dear Erdős 🍄 many happy returns of the day from all of us at"
  tab.paste("Your phrase", "{kept} number nine")
  others: List<Text> = ["ő grows without its accent.", "No mushroom grows 🍄, so that's left out."]
  expect tab.value("Your phrase") == kept and tab.texts(css("#crop span")) == [cut_note] + others
  for control in ["Tall", "2×", "Join Dear and Erdos"] {
    tab.click(control)
    expect tab.texts(css("#crop span")) == [cut_note] + others
  }

  tab.reload()
  expect tab.texts(css("#crop span")) == others
}
