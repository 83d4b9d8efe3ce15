import test_tabs { BrowserTab, css, open_blank_tab, open_tab, wait }
import ./visits { amounts, card, clock, drawn, elapsed, length, open_with, scrub }

with test_tabs

test "thicker lettering swells the cap that's being looked at" {
  tab = open_with(".")
  tab.click("Next cap")
  tab.type("Thickness", "10")
  thin_scale = drawn(tab, ".caps g g", "transform")[2]

  // The dots are 13 and 26 mm across and 4 mm deep, which is 531 and 2,124 µL.
  expect (amounts(tab, ".measures dd")[0] - 531).abs() <= 8
  tab.type("Thickness", "20")
  expect (amounts(tab, ".measures dd")[0] - 2124).abs() <= 8
  expect drawn(tab, ".caps g g", "transform")[2].is_near(2.0 * thin_scale, 0.02)
  expect tab.is_visible("20 mm")
}

test "changing the thickness or the wall keeps the moment of the melt" {
  tab = open_with("Oh my")
  scrub(tab, 4000)
  tab.type("Thickness", "9")
  totals = amounts(tab, ".totals dd")
  tab.click("Tall")
  [_, _, width, height] = drawn(tab, "#wall", "viewBox") else panic("four numbers")
  expect height == width * 1.25
  expect tab.value("Scrub through the melt") == "80" and amounts(tab, ".totals dd") == totals
}

test "the whole wall and its scrubber fit a laptop's screen, in either shape" {
  tab = open_tab("/")
  tab.resize(1280, 680)
  tab.click(each("Wide", "Tall"))
  transport = tab.bounding_box(css(".transport"))
  expect transport.y + transport.height <= 680.0
}

test "a phone starts with a tall wall, and nothing overflows it" {
  set_time_limit(2m)
  tab = open_blank_tab()
  tab.resize(360, 740)
  tab.visit("/")
  expect tab.attribute("Tall", "aria-pressed") == "true"
  tab.paste("Your phrase", "W".repeat(40))
  tab.click("Next cap")
  expect tab.texts(css(".tag")) == ["{tab.texts(css(".measures dd"))[0]} for the left leg"]
  expect not tab.overflows_horizontally(css("html"))
}

test "the card stays on a word's underline when the wall changes shape" {
  set_time_limit(3m)
  (query, shape, word) = each(
    ("_CONGRATULATIONS_&wall=tall", "Wide", "CONGRATULATIONS"),
    ("_CONGRATULATIONS!_+_Mum_&wall=wide", "Tall", "Mum"),
  )
  tab = open_tab("/?say={query}")
  for control in ["Previous cap", shape, "Previous cap", "Next cap"] {
    tab.click(control)
    expect card(tab)[0] == "The underline of “{word}”"
  }

  tab.click("Let go")
  expect card(tab)[0] == "Touch any cap"
}

test "an underline's card keeps its part and its moment as the lettering thickens" {
  set_time_limit(3m)
  tab = open_with("_happy_")
  expect tab.is_visible("35 mushrooms in 1 patch") and amounts(tab, ".totals dd") == [91_256, 0]
  tab.click("Previous cap")
  scrub(tab, 4000)
  expect card(tab) == ["The underline of “happy”", "Part 6 of 6"]
  expect amounts(tab, ".measures dd") == [3626, 3626 - 1208, 1208]
  expect tab.texts(css(".landed")) == ["2 of 6 drips landed"]
  tab.type("Thickness", "20")
  for shape in ["Wide", "Tall"] {
    tab.click(shape)
    expect card(tab) == ["The underline of “happy”", "Part 6 of 6"]
    expect amounts(tab, ".measures dd") == [4782, 4782 - 1595, 1595]
    expect clock(tab) == "4.0 of 7.8 s"
  }
}

test "on an underline that's broken differently, the card shows the part that's as far along" {
  set_time_limit(3m)
  tab = open_tab("/?say=_CONGRATULATIONS_&wall=tall")
  scrub(tab, 0)
  tab.click("Previous cap")
  expect tab.is_visible("132 mushrooms in 1 patch") and amounts(tab, ".totals dd") == [329_267, 0]
  expect card(tab)[1] == "Part 7 of 7"
  tab.click("Wide")
  expect tab.is_visible("132 mushrooms in 1 patch") and amounts(tab, ".totals dd") == [330_319, 0]
  expect card(tab)[1] == "Part 35 of 35"
  for control in ["Previous cap", "Tall"] { tab.click(control) }
  expect card(tab)[1] == "Part 6 of 7"
}

// The dashes have a line of their own on the tall wall, whose underline outlasts them.
test "a melt that's over stays over when the wall changes shape" {
  set_time_limit(3m)
  tab = open_tab("/?say={each("_CONGRATULATIONS,_+Mum", "_WWWWWWWWW--_")}&wall=wide")
  tab.set_frame_rate(1)
  wait(20s)
  for shape in ["Tall", "Wide"] {
    tab.click(shape)
    expect elapsed(tab) == length(tab) and tab.is_visible("Again")
  }
}

fn reshape(tab: BrowserTab) {
  tab.click(if tab.attribute("Wide", "aria-pressed") == "true" { "Tall" } else { "Wide" })
}

// Each has a word that's broken differently on the two walls. The last has just one piece of line,
// under its i's, and the tall wall breaks between those.
const broken_phrases: List<Text> = [
  "_WWWWWWWWW--_+_._",
  "_._+_{"-".repeat(22)}",
  "_{"g".repeat(14)}iigg",
]

test "whatever the card shows, a change of shape leaves it there, or lets go of a line that's gone" {
  set_time_limit(5m)
  text = each(broken_phrases)
  tab = open_tab("/?say={text}&wall={each("wide", "tall")}")
  tab.click("Pause")
  step = each("Previous cap", "Next cap")
  for _ in 0..8 {
    tab.click(step)
    (before, measures) = (card(tab)[0], amounts(tab, ".measures dd"))
    reshape(tab)
    is_line = before.contains("underline")
    expect card(tab)[0] == (if is_line and text.has('g') { "Touch any cap" } else { before })
    if not is_line { expect amounts(tab, ".measures dd") == measures }
  }
}

test "at any moment, a change of shape keeps the clock's time, unless that's the end or past it" {
  set_time_limit(3m)
  tab = open_tab("/?say=_WWWWWWWWW--_&wall={each("wide", "tall")}")
  for ms_left in [0, 0, 100, 100, 1000, 1000, 4000] {
    last_step =
      (tab.attribute("Scrub through the melt", "max") else "").to_int() else panic("a max")
    scrub(tab, last_step * 50 - ms_left)
    (was_shown, old_end) = (elapsed(tab), length(tab))
    reshape(tab)
    (shown, end) = (elapsed(tab), length(tab))
    expect end != old_end and shown == (if ms_left == 0 { end } else { min(was_shown, end) })
  }
}
