// The samples, and Try another.
import test_tabs { open_tab }
import ./visits { open_with, readings, script }

with test_tabs

test "the first phrase changes its meaning as it arrives" {
  expect readings(open_tab("/")) == ["Make plans.", "Make small plans.", "Make no small plans."]
}

test "every reading of the four samples makes sense, and is held" {
  set_time_limit(3m)
  tab = open_tab("/")
  scripts: List<List<Text>> = [
    ["Make plans. (2)", "Make small plans. (2)", "Make no small plans."],
    ["I love you (2)", "I said I love you (2)", "I never said I love you"],
    ["stay. (2)", "gold can stay. (2)", "Nothing gold can stay."],
    ["go! (2)", "let me go! (2)", "Don't let me go! (2)", "Don't ever let me go!"],
  ]
  tab.click("1½×")
  for expected in scripts {
    expect script(tab) == expected and tab.attribute("1½×", "aria-pressed") == "true"
    tab.click("Try another")
  }
}

test "another sample starts afresh, at the thickness that was chosen" {
  tab = open_with("Hi")
  tab.type("Thickness", "9")
  tab.click("Next cap")
  tab.click("Try another")
  expect tab.value("Your phrase") == "Make no small plans." and tab.is_visible("Make plans.")
  expect tab.is_visible("9 mm") and tab.is_visible("Pause") and tab.is_visible("Touch any cap")
}
