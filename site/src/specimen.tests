import test_tabs { BrowserTab, css }
import ./rules/specimens { symbols, wall_of }
import ./visits { amounts, card, drawn, open_with, scrub, scrub_to_end }

with test_tabs

// Letters and members are counted from 1 here.
fn part(layer: Str, family: Int, member: Int) -> Text {
  "#wall .{layer} > g:nth-child({family}) > g:nth-child({member})"
}

// Asking for its size moves the test to Chromium, where a click has to really hit its target.
fn touch(tab: BrowserTab, selector: Str) {
  expect tab.bounding_box(css(selector)).width > 10.0
  tab.click(css(selector))
}

test "touching a cap names its stroke, and outlines what it will become" {
  tab = open_with(".H")
  touch(tab, part("caps", 2, 8))
  expect card(tab) == ["The crossbar of “H”", "Part 2 of 2, in a family of 8"]
  promised = drawn(tab, "#wall .promise")
  expect drawn(tab, "#wall .tracing", "transform")
    == drawn(tab, ".puddles > g:nth-child(2)", "transform")
  scrub_to_end(tab)
  expect drawn(tab, "{part("puddles", 2, 8)} path") == promised
}

test "each cap of a circumflex or a caron makes a part of it, and an acute's makes all" {
  (typed, steps, name, shares) = each(
    ("fête", 11, "circumflex of “ê”", ["Part 1 of 2", "Part 2 of 2"][..]),
    ("ǎ", 2, "caron of “ǎ”", ["Part 1 of 2", "Part 2 of 2"][..]),
    ("é", 1, "acute accent of “é”", ["All of it"][..]),
  )
  tab = open_with(typed)
  for _ in 0..=steps { tab.click("Previous cap") }
  for share in shares {
    tab.click("Next cap")
    expect card(tab)[0] == "The {name}" and card(tab)[1].starts_with("{share}, in a family")
  }
}

// The cards that name one stroke of a letter, if they don't share it out between them.
fn miscounted_cards(family: Family) -> List<Text> {
  var shares = Map<Text, List<Text>>()
  for member, mushroom in family.mushrooms {
    card = kinship(family, member)
    shares.get_or_insert(mushroom.hollow.stroke.name, []).push(card.cut(',').0)
  }

  var faults = List<Text>()
  for name, said in shares {
    parts = List.filled_by(said.size, i => "Part {i + 1} of {said.size}")
    is_right = if said.size == 1 { said == ["All of it"] } else { said == parts }
    if not is_right { faults.push("the {name} of {family.motif.name()}: {said}") }
  }

  faults
}

test "a card says all of a stroke only if no other names it, and else they count up its parts" {
  set_time_limit(2m)
  families = symbols().flat_map(symbol => wall_of(symbol, 8).families)
    + ["_happy_", "_jiggly_", "_yes,_"].flat_map(word => wall_of(word, 8).families)
  expect families.flat_map(miscounted_cards).first() == none
}

test "touching finished ink traces it to its drips" {
  tab = open_with("H.")
  scrub_to_end(tab)
  touch(tab, part("gloss", 2, 1))
  expect card(tab) == ["The dot of “.”", "All of it, from one mushroom"]
  expect tab.texts(css(".landed")) == ["3 of 3 drips landed"]
}

test "the cards of all the mushrooms add up to the wall's totals" {
  tab = open_with("M.")
  scrub(tab, 3600)
  var in_caps = 0, in_puddles = 0
  for _ in 0..11 {
    tab.click("Next cap")
    [measure, in_cap, in_puddle] = amounts(tab, ".measures dd") else panic("three amounts")
    expect in_puddle == measure - in_cap
    in_caps += in_cap
    in_puddles += in_puddle
  }

  expect in_puddles > 0 and amounts(tab, ".totals dd") == [in_caps, in_puddles]
}

test "the buttons go round the wall either way" {
  tab = open_with("L.")
  tab.click("Previous cap")
  expect card(tab)[0] == "The dot of “.”"
  expect tab.texts(css(".landed")) == ["0 of 3 drips landed"]
  tab.click("Next cap")
  expect card(tab) == ["The stem of “L”", "Part 1 of 3, in a family of 4"]
}

test "a mushroom is let go on request, or when the phrase changes under it" {
  tab = open_with("Mm")
  tab.click("Previous cap")
  expect tab.count(css("#wall .promise")) == 1
  match each(0..3) {
    0 => tab.click("Let go")
    1 => tab.press("escape")
    else => tab.type("Your phrase", "")
  }

  expect card(tab)[0] == "Touch any cap" and tab.count(css("#wall .promise")) == 0
}

test "Let go hands the focus to Next" {
  tab = open_with("Hi")
  tab.click("Next cap")
  tab.press("tab")
  expect tab.is_focused("Let go")
  tab.press(each("enter", "escape"))
  expect tab.is_visible("Touch any cap") and tab.is_focused("Next cap")
}

test "Escape in the field lets the cap go, and the field keeps the focus" {
  tab = open_with("Hi")
  tab.click("Next cap")
  tab.press_in("Your phrase", "escape")
  expect tab.is_visible("Touch any cap") and tab.is_focused("Your phrase")
}

test "the card shows the whole cap of a capital's accent" {
  tab = open_with("Ñ")
  tab.type("Thickness", "20")
  tab.click("Previous cap")
  expect card(tab)[0] == "The tilde of “Ñ”"
  expect tab.bounding_box(css(".specimen .cap")).y >= tab.bounding_box(css(".specimen > svg")).y
}

test "the card's picture is filled from top to bottom, and keeps its scale through the melt" {
  set_time_limit(2m)
  tab = open_with("I")
  tab.resize(each(360, 1280), 800)
  card_height = tab.bounding_box(css(".specimen")).height
  tab.click("Next cap")
  expect tab.bounding_box(css(".specimen")).height == card_height
  [picture, cap, moss] = ["> svg", ".cap", ".moss"].map(
    it => tab.bounding_box(css(".specimen {it}"))
  ) else panic("three boxes")
  expect 0.0 < cap.y - picture.y < 5.0 and cap.width > 13.0
  expect 0.0 < picture.y + picture.height - (moss.y + moss.height) < 5.0

  view_box = drawn(tab, ".specimen > svg", "viewBox")
  for ms in [2500, 3500, 5000, 6200] {
    scrub(tab, ms)
    expect drawn(tab, ".specimen > svg", "viewBox") == view_box
    expect tab.bounding_box(css(".specimen > svg")).height == picture.height
  }
}

test "touching an underline's ink shows its mushroom, and names the underline" {
  set_time_limit(2m)
  tab = open_with("Hi _Mum_!")
  scrub_to_end(tab)
  touch(tab, part("gloss", 7, 3))
  expect card(tab) == ["The underline of “Mum!”", "Part 3 of 8"]
  expect drawn(tab, "#wall .promise") == drawn(tab, "{part("puddles", 7, 3)} path")
  tab.resize(390, 800)
  expect tab.texts(css(".tag"))[0].ends_with(" µL for the underline")
}

test "the buttons come to an underline after its word, and before the next" {
  tab = open_with("_. -")
  for name in ["dot of “.”", "underline of “.”", "dash of “-”", "dot of “.”"] {
    tab.click("Next cap")
    expect card(tab)[0] == "The {name}"
  }
}

test "the card of a long word's underline keeps its size, and so does its mushroom" {
  set_time_limit(3m)
  tab = open_with("_" + "i".repeat(40))
  tab.resize(each(320, 1280), 800)
  card = tab.bounding_box(css(".specimen"))
  tab.click("Previous cap")
  expect tab.bounding_box(css(".specimen")).height == card.height
  expect tab.bounding_box(css(".specimen .cap")).width > 13.0
  expect not tab.overflows_horizontally(css("html"))
}
