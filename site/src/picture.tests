import test_tabs { BrowserTab, becomes_true, css, open_tab }
import ./art/planimeter { area_inside, is_a_point }
import ./rules/specimens { wall_of }
import ./visits { amounts, drawn, open_with, scrub, scrub_to_end }

with test_tabs

fn cap_area(tab: BrowserTab) -> F64 {
  scale = drawn(tab, ".caps g g", "transform")[2]
  area_inside(drawn(tab, ".caps .cap")) * scale * scale
}

test "there's a cap for each mushroom" { expect open_with("M.").count(css(".caps .cap")) == 11 }

test "a word's hollows stay hidden until its turn, and hide again when it's scrubbed back" {
  tab = open_with("- -")
  for (ms, showing) in [(0, 0), (1200, 0), (3900, 1), (9000, 2), (3900, 1), (0, 0)] {
    scrub(tab, ms)
    for layer in ["hollow_edges", "hollows", "hollow_floors", "puddles", "shine", "gloss"] {
      for letter in 1..=2 {
        shape = drawn(tab, "#wall .layer.{layer} > g:nth-child({letter}) path")
        expect is_a_point(shape) == (letter > showing)
      }
    }
  }
}

test "a cap is drawn as large as the ink that it still holds" {
  tab = open_with(".")
  for ms in [0, 2000, 3300, 3900, 5000] {
    scrub(tab, ms)
    expect cap_area(tab).is_near(F64(amounts(tab, ".totals dd")[0]) * 1.35 / 4.0, 3.0)
  }
}

test "whenever a puddle is growing, a drip hangs from the cap into the middle of it" {
  tab = open_with(".")
  var earlier = 0, times_grown = 0, was_touching = false
  for ms in 2000..5000 by 50 {
    scrub(tab, ms)

    // The dot's middle is at 0,98, and the bead's is level with the thread's seventh point.
    lip = drawn(tab, ".drips g g", "transform")
    is_touching = lip[0] == 0.0 and (lip[1] + drawn(tab, ".drips path")[13]).is_near(98.0, 0.15)
    in_puddle = amounts(tab, ".totals dd")[1]
    if in_puddle != earlier {
      expect is_touching or was_touching
      times_grown += 1
    }

    (earlier, was_touching) = (in_puddle, is_touching)
  }

  expect times_grown >= 16 and not was_touching
}

// The dot of a ? is its last mushroom, and has melted long before the others.
test "every mushroom of a family is drawn at the wall's own time and thickness" {
  set_time_limit(2m)
  tab = open_with("?")
  tab.type("Thickness", "9")
  tab.click("Next cap")
  grown = wall_of("?", 9)
  mushrooms = grown.mushrooms()
  for ms in 0..grown.duration() by 650 {
    scrub(tab, ms)
    expect tab.attribute(css("#wall .promise"), "d") == scene.tracing(mushrooms[0], 9, ms)[0].path
    for layer in Layer.all {
      for i, mushroom in mushrooms {
        member = "#wall .layer.{layer.name} > g > g:nth-child({i + 1})"
        expect tab.attribute(css(member), "transform")
          == scene.place(layer, mushroom, ms).transform()
        expect tab.attribute(css("{member} > :first-child"), "d")
          == scene.marks(layer, mushroom, 9, ms)[0].path
      }
    }
  }
}

test "the wall can be zoomed, and a new phrase is shown whole" {
  tab = open_with("a")
  whole = tab.bounding_box(css("#wall")).width
  tab.click("Zoom in")
  expect becomes_true(2s, () => tab.bounding_box(css("#wall")).width > 1.5 * whole)
  tab.type("Your phrase", "b")
  expect becomes_true(2s, () => tab.bounding_box(css("#wall")).width.is_near(whole, 1.0))
}

test "at the end the cap has gone, and the stalk has bowed below the lettering" {
  tab = open_with(".")
  scrub_to_end(tab)
  expect cap_area(tab) == 0.0
  stalk = drawn(tab, ".stalks .stalk")
  for y in 1..stalk.size by 2 { expect stalk[y] > 108.0 }
}

test "on a phone, the zoom buttons don't hide the end of the phrase" {
  set_time_limit(2m)
  tab = open_tab("/?say=Don't+ever+let+me+go!&wall=wide")
  tab.resize(360, 740)
  scrub_to_end(tab)
  last_letter = tab.bounding_box(css("#wall .puddles > g:last-child"))
  expect not tab.bounding_box(css(".zoomable-buttons")).overlaps(last_letter)
}

test "nothing is laid over the wall, on any screen or in either shape" {
  set_time_limit(3m)
  tab = open_tab("/?say=X")
  scrub_to_end(tab)
  tab.click("Next cap")
  for (width, height) in [
    (320, 570), (390, 800), (800, 400), (900, 700), (1280, 680), (1920, 1080),
  ] {
    tab.resize(width, height)
    for shape in ["Wide", "Tall"] {
      tab.click(shape)
      (wall, buttons) = (tab.bounding_box(css("#wall")), tab.bounding_box(css(".zoomable-buttons")))
      expect not buttons.overlaps(wall)

      // Only a narrow screen has the tag.
      expect tab.is_visible(css(".tag")) == (width < 900)
      if width < 900 {
        tag = tab.bounding_box(css(".tag"))
        expect not tag.overlaps(wall) and not tag.overlaps(buttons)
      }
    }
  }
}
