// Underlined words in the field, the Ripens row and the readings.
import test_tabs { BrowserTab, css, open_tab }
import ./art/planimeter { is_a_point }
import ./visits {
  backspace, clock, drawn, held_link, held_script, ink_at_end, length, readings, script, type_at,
}

with test_tabs

fn underlined_in(tab: BrowserTab, selector: Str) -> List<Text> { tab.texts(css("{selector} u")) }

test "a word is underlined key by key, and the beats and holds stay as they were" {
  set_time_limit(5m)
  tab = open_tab(held_link)
  expect ink_at_end(tab) == [0, 213_485] and tab.is_visible("84 mushrooms in 6 patches")
  for at in [2, 8] {
    type_at(tab, at, "_")
    expect script(tab) == held_script and underlined_in(tab, ".patches") == ["never"]
  }

  if each(false, true) { tab.reload() }
  expect tab.value("Your phrase") == "I _never_ said I love you" and script(tab) == held_script
  expect tab.texts(css("#crop")) == ["93 mushrooms in 6 patches"]
  expect underlined_in(tab, ".readings") == ["never"]
  expect underlined_in(tab, ".readings li:last-child") == ["never"]
  for (reading, shown) in [(1, "7.7"), (2, "16.0")] {
    tab.click(css(".readings li:nth-child({reading}) button"))
    expect clock(tab).starts_with("{shown} of")
    for member in 1..=9 {
      for layer in ["hollows", "puddles"] {
        expect is_a_point(drawn(tab, "#wall .{layer} > g:last-child > g:nth-child({member}) path"))
      }
    }
  }

  expect ink_at_end(tab) == [0, 213_485 + 24_676]
  backspace(tab, 8, 9)
  backspace(tab, 2, 3)
  expect script(tab) == held_script and length(tab) == 25.5 and tab.count(css("u")) == 0
}

test "a word with no room for a line is still underlined in the row and the readings" {
  tab = open_tab("/?say=_g_+a")
  expect underlined_in(tab, ".patches") == ["g"] and underlined_in(tab, ".readings") == ["g", "g"]
  expect tab.count(css("#wall .puddles > g")) == 2 and tab.count(css("#crop span")) == 0
}

test "each reading underlines its own words, and not their twins" {
  tab = open_tab("/?say=_a+a+b_&order=1-0-2")
  expect readings(tab) == ["a", "a a", "a a b"]
  expect [1, 2, 3].map(i => underlined_in(tab, ".readings li:nth-child({i})").join(" "))
    == ["", "a", "a b"]
  expect [1, 2, 3].map(i => tab.count(css(".patches li:nth-child({i}) u"))) == [0, 1, 1]
}
