// Beats, holds and pace, as they're set and seen on the page.
import test_tabs { BrowserTab, css, open_blank_tab, open_tab, wait }
import ./art/planimeter { is_a_point, numbers_in }
import ./visits {
  amounts, backspace, clock, drawn, elapsed, length, paste_over, readings, scrub, scrub_to_end,
  type_at,
}

with test_tabs

const old_link = "/?say=I+never+said+I+love+you&order=3-4-5-0-2-1"

fn open_joined() -> BrowserTab {
  tab = open_tab(old_link)
  for seam in ["Join I and love", "Join love and you", "Join I and said"] { tab.click(seam) }
  tab
}

test "an old link ripens word by word" {
  tab = open_tab(old_link)
  expect readings(tab).size == 6 and length(tab) == 31.2
}

test "joined words share a tile and a reading, in which they stand out" {
  tab = open_joined()
  expect readings(tab) == ["I love you", "I said I love you", "I never said I love you"]
  expect length(tab) == 18.3 and tab.is_visible("84 mushrooms in 6 patches")
  for i, words in ["I love you", "I said", "never"] {
    expect tab.texts(css(".patches li:nth-child({i + 1}) .word")).join(" ") == words
    expect tab.texts(css(".readings li:nth-child({i + 1}) b")).join(" ") == words
  }

  expect tab.texts(css(".readings li:nth-child(2) b:first-child")) == ["I"]
}

test "joining or parting restarts the melt, and the keyboard keeps its place" {
  tab = open_tab("/?say=a+b+c")
  key = each("enter", "space")
  for (before, after) in [
    ("Join b and c", "Part b from c"), ("Join a and b", "Part a from b"),
    ("Part b from c", "Join b and c"), ("Part a from b", "Join a and b"),
  ] {
    scrub(tab, 4000)
    tab.press_in(before, key)
    expect tab.is_focused(after) and amounts(tab, ".totals dd")[1] == 0
    tab.press("escape")
    expect tab.is_focused(after)
  }

  expect readings(tab) == ["a", "a b", "a b c"]
}

test "a seam says what it will do" {
  tab = open_tab("/?say=a+b")
  tab.hover("Join a and b")
  wait(1s)
  expect tab.texts(css("[role=tooltip]")) == ["Join"]
  tab.click("Join a and b")
  tab.hover("Your phrase")
  tab.hover("Part a from b")
  wait(1s)
  expect tab.texts(css("[role=tooltip]")) == ["Part"]
}

test "a beat is dragged whole" {
  tab = open_tab("/?say=a+b+c")
  tab.click("Join a and b")
  tab.drag(css(".word", text: "b"), css(".word", text: "c"))
  expect readings(tab) == ["c", "a b c"]
  tab.click("Part a from b")
  expect readings(tab) == ["c", "a c", "a b c"]
}

test "a finger joins, parts and moves beats" {
  set_time_limit(2m)
  tab = open_blank_tab()
  tab.add_touch_screen()
  tab.set_reduced_motion(true)
  tab.resize(390, 1400)
  tab.visit("/?say=a+b+c")
  for seam in ["Join a and b", "Join b and c", "Part a from b"] { tab.tap(seam) }
  expect readings(tab) == ["a", "a b c"]
  tab.tap("Move b c")
  expect not tab.is_visible("Part b from c")
  tab.tap(css(".word", text: "a"))
  wait(1s)
  expect readings(tab) == ["b c", "a b c"] and tab.is_visible("Part b from c")
  tab.tap(css(".word", text: "c"))
  expect marked_letters(tab) == [2] and drawn(tab, ".plan .plot") == drawn(tab, "#wall .plot")
  expect tab.is_visible(css(".plan .plot"))
}

fn open_held() -> BrowserTab {
  tab = open_joined()
  tab.type("Hold “I love you”", "Hold 2 s")
  tab.type("Hold “I said I love you”", "Hold 3 s")
  tab
}

// Each reading, followed by its hold if it has one.
fn script(tab: BrowserTab) -> List<Text> {
  readings(tab).map(reading => {
    chooser = "Hold “{reading}”"
    hold = if tab.is_visible(chooser) { tab.value(chooser) } else { "0" }
    if hold == "0" { reading } else { "{reading} ({hold})" }
  })
}

const held_script: List<Text> = [
  "I love you (2)",
  "I said I love you (3)",
  "I never said I love you",
]

// The paths of the wall's stalks, hollows and puddles, one from each mushroom.
fn look(tab: BrowserTab) -> List<Text> {
  var paths = List<Text>()
  for layer in ["stalks", "hollows", "puddles"] {
    for letter in 1..=tab.count(css("#wall .{layer} > g")) {
      family = "#wall .{layer} > g:nth-child({letter})"
      for member in 1..=tab.count(css("{family} > g")) {
        first = css("{family} > g:nth-child({member}) > :first-child")
        paths.push(tab.attribute(first, "d") else panic("a path"))
      }
    }
  }

  paths
}

test "the wall stands still through each hold, and pressing a reading goes to its start" {
  set_time_limit(3m)
  tab = open_held()
  expect script(tab) == held_script and length(tab) == 25.5
  (reading, from, to, shown) = each((1, 7700, 9700, "7.7"), (2, 16_000, 19_000, "16.0"))
  tab.click(css(".readings li:nth-child({reading}) button"))
  expect clock(tab) == "{shown} of 25.5 s"
  still = look(tab)

  // Each mushroom has a delay of its own, and the first of "I said" waits 287 ms.
  for (ms, is_still) in [(from - 200, false), (to - 50, true), (to + 500, false)] {
    scrub(tab, ms)
    expect (look(tab) == still) == is_still
  }
}

test "changing a hold restarts the melt, and the keyboard keeps its place" {
  tab = open_tab("/?say=a+b")
  scrub(tab, 4000)
  tab.press_in("Hold “a”", "down")
  expect script(tab) == ["a (1)", "a b"] and tab.is_focused("Hold “a”")
  expect amounts(tab, ".totals dd")[1] == 0
  expect tab.texts(css(".readings option")).size == 11
}

fn move_by_keys(tab: BrowserTab, handle: Str, keys: [Str]) {
  tab.press_in(handle, "space")
  for key in keys { tab.press(key) }
  tab.press("space")
  expect tab.is_focused(handle)
}

test "a hold stays with the later part, and is remembered while its beat is last" {
  set_time_limit(3m)
  tab = open_held()
  tab.click("Part love from you")
  expect script(tab) == ["I love"] + held_script and length(tab) == 30.6
  tab.click("Join love and you")
  expect length(tab) == 25.5
  move_by_keys(tab, "Move never", ["left", "left"])
  expect script(tab) == ["never", "never I love you (2)", "I never said I love you"]
  expect length(tab) == 21.4 and tab.count(css(".readings select")) == 2
  move_by_keys(tab, "Move never", ["right", "right"])
  expect script(tab) == held_script and length(tab) == 25.5
}

test "the pace changes how long the melt takes, but not its opening or its holds" {
  set_time_limit(3m)
  tab = open_held()
  for (pace, seconds) in [("½×", 44.8), ("1½×", 19.1), ("2×", 15.9)] {
    tab.click(pace)
    expect length(tab) == seconds and tab.texts(css(".pace [aria-pressed=true]")) == [pace]
  }

  tab.click(css(".readings li:first-child button"))
  expect clock(tab) == "4.4 of 15.9 s"
  expect tab.attribute("Scrub through the melt", "aria-valuetext") == "4.4 of 15.9 seconds"
  still = look(tab)
  for (ms, is_still) in [(4350, false), (6400, true), (6700, false)] {
    scrub(tab, ms)
    expect (look(tab) == still) == is_still
  }
}

test "changing the pace while a word drips leaves the wall and its ink as they are" {
  set_time_limit(3m)
  tab = open_held()
  scrub(tab, 12_400)
  (wall, ink) = (look(tab), amounts(tab, ".totals dd"))
  for pace in ["1½×", "½×", "2×", "1×"] {
    tab.click(pace)
    expect look(tab) == wall and amounts(tab, ".totals dd") == ink and tab.is_visible("Melt")
  }

  expect clock(tab) == "12.4 of 25.5 s"
}

test "a melt that's playing goes on from where it is, at the new pace" {
  tab = open_tab("/?say=-")
  tab.set_frame_rate(10)
  wait(3s)
  ink = amounts(tab, ".totals dd")
  tab.click("½×")
  expect ink[1] > 0 and amounts(tab, ".totals dd") == ink and tab.is_visible("Pause")
  before = elapsed(tab)
  wait(2s)
  expect elapsed(tab).is_near(before + 2.0, 0.11)
}

test "the poster's loop has the beats, holds and pace, and four real seconds of rest" {
  set_time_limit(3m)
  tab = open_held()
  (pace, seconds) = each(("1×", "29.5"), ("2×", "19.9"))
  tab.click(pace)
  tab.click("Save the poster")
  svg = tab.downloads()[0].text()
  loop_ms = numbers_in((svg.cut_text("melt.end' dur='").1 else "").cut('m').0)[0]
  expect (loop_ms / 1000.0).to_fixed(1) == seconds
}

const held_link = "{old_link}&beats=3-2-1&holds=2-3-0"

test "a reload, a copied link and Back keep the beats, holds and pace" {
  set_time_limit(3m)
  tab = open_held()
  tab.click("2×")
  match each(0..3) {
    0 => tab.reload()
    1 => {
      tab.click("Copy a link")
      copied = tab.copied() else ""
      expect copied.ends_with("&beats=3-2-1&holds=2-3-0&pace=2")
      tab.visit("/?say=x")
      tab.visit("/?{copied.cut('?').1 else ""}")
    }
    else => {
      tab.click("Try another")
      expect tab.attribute("2×", "aria-pressed") == "true"
      tab.click("½×")
      tab.back()
    }
  }

  expect script(tab) == held_script and length(tab) == 15.9
}

test "a link keeps each pace, and the hold that the last beat remembers" {
  tab = open_tab("/?say=a+b&holds=0-7")
  pace = each("½×", "1½×")
  tab.click(pace)
  tab.reload()
  move_by_keys(tab, "Move b", ["left"])
  expect script(tab) == ["b (7)", "a b"] and tab.attribute(pace, "aria-pressed") == "true"
}

test "a part of a link that makes no sense is ignored, and the others are kept" {
  unjoined: List<Text> = ["a", "a b", "a b c"]
  (query, expected): (Text, List<Text>) = each(
    ("beats=2-1&holds=4-0&pace=3", ["a b (4)", "a b c"]),
    ("order=9&beats=2-1&holds=4-0&pace=", ["a b (4)", "a b c"]),
    ("beats=2-1&holds=11-0", ["a b", "a b c"]),
    ("beats=2-1&holds=-4-0", ["a b", "a b c"]),
    ("beats=2-1&holds=1.5-0", ["a b", "a b c"]),
    ("beats=2-1&holds=4-0-0", ["a b", "a b c"]),
    ("beats=2-2&holds=4-0", unjoined),
    ("beats=0-3", unjoined),
    ("beats=2-x-1", unjoined),
    ("beats=9223372036854775807-9223372036854775807-5", unjoined),
    ("beats=&holds=1-0-0", ["a (1)", "a b", "a b c"]),
  )
  tab = open_tab("/?say=a+b+c&{query}")
  expect script(tab) == expected and tab.attribute("1×", "aria-pressed") == "true"
}

test "the beats and holds outlast rubbing out, retyping, respelling and adding" {
  set_time_limit(3m)
  tab = open_tab(held_link)
  backspace(tab, 2, 8)
  expect script(tab) == ["I love you (2)", "I said I love you"] and length(tab) == 16.0
  type_at(tab, 2, "never ")
  expect length(tab) == 25.5
  backspace(tab, 15, 19)
  type_at(tab, 15, "miss")
  type_at(tab, 23, " now")
  expect script(tab) == [
    "I miss you (2)",
    "I said I miss you (3)",
    "I never said I miss you",
    "I never said I miss you now",
  ]
}

test "a new phrase keeps only the pace, and the beats wait for their words" {
  set_time_limit(3m)
  tab = open_tab(held_link)
  tab.click("2×")
  tab.type("Your phrase", "Make it so")
  expect script(tab) == ["Make", "Make it", "Make it so"]
  expect tab.attribute("2×", "aria-pressed") == "true"
  paste_over(tab, "I never said I love you")
  expect script(tab) == held_script and length(tab) == 15.9
}

// Each sample is reached by Try another from the one before it.
fn open_sample(number: Int) -> BrowserTab {
  tab = open_tab("/")
  tab.set_frame_rate(4)
  for _ in 1..number { tab.click("Try another") }
  tab
}

test "a phrase that's typed over a sample ripens as written, whatever words it passes through" {
  set_time_limit(3m)
  (sample, typed, seconds) = each(
    (1, "Make noise all night", 23.8),
    (1, "A small note for Mum", 28.4),
    (2, "I love your new hat", 26.9),
    (3, "Nothing cancels a good day", 29.6),
  )
  tab = open_sample(sample)
  tab.type("Your phrase", typed)
  words = typed.split(' ').list()
  expect script(tab) == List.filled_by(words.size, i => words[..=i].join(" "))
  expect length(tab) == seconds
}

// The first key leaves what looks like one of the old words, or a respelling of the only one.
test "a phrase that's typed over one or two words is from scratch too" {
  set_time_limit(3m)
  (query, left) = each(
    ("say=I+do&order=1-0&holds=2-3", "I do"),
    ("say=do+I&order=1-0&holds=2-3", "do I"),
    ("say=Hi+Mum&order=1-0&holds=2-3", "Hi"),
    ("say=Hi&holds=2", "Hi"),
    ("say=I&holds=2", "I"),
  )
  tab = open_tab("/?{query}")
  backspace(tab, left.size, tab.value("Your phrase").size)
  tab.type("Your phrase", "It is")
  expect script(tab) == ["It", "It is"]
}

test "half of a sample's words still take its staging, and a finished word can be respelled" {
  set_time_limit(3m)
  tab = open_sample(1)
  if each(true, false) {
    tab.type("Your phrase", "Make no big plans.")
    expect script(tab) == ["Make plans. (2)", "Make big plans. (2)", "Make no big plans."]
  } else {
    type_at(tab, 7, "ise")
    expect script(tab) == ["Make plans. (2)", "Make small plans. (2)", "Make noise small plans."]
  }
}

test "in a phrase that ripens as written, a word that's typed inside a beat joins it" {
  set_time_limit(3m)
  tab = open_tab("/?say=Happy+birthday+Mum")
  tab.click("Join Happy and birthday")
  tab.type("Hold “Happy birthday”", "Hold 2 s")
  type_at(tab, 6, "40th ")
  type_at(tab, 20, "dear ")
  expect script(tab)
    == ["Happy 40th birthday (2)", "Happy 40th birthday dear", "Happy 40th birthday dear Mum"]
}

// The word that stands at this place in the row. Beats and their members are counted from 1.
fn word(beat: Int, member: Int) -> Text {
  css(".patches li:nth-child({beat}) .member:nth-child({member}) .word")
}

// The letters whose corners are inside the mark, counted from 0.
fn marked_letters(tab: BrowserTab) -> List<Int> {
  if tab.count(css("#wall .plot")) == 0 { return [] }
  corners = drawn(tab, "#wall .plot")
  letters = List.filled_by(tab.count(css("#wall .caps > g")), i => i)
  letters.filter(i => {
    at = drawn(tab, "#wall .caps > g:nth-child({i + 1})", "transform")
    corners.chunks(8).any(box => box[0] < at[0] < box[4] and box[1] < at[1] < box[5])
  })
}

test "pointing at a word or focusing it marks its own patch, and shows no letter" {
  set_time_limit(3m)
  tab = open_tab(held_link)
  scrub(tab, 0)
  crowd = look(tab)
  expect marked_letters(tab) == []
  tab.hover(word(1, 1))
  expect marked_letters(tab) == [10]
  tab.focus(word(2, 1))
  expect marked_letters(tab) == [0]
  tab.hover(word(3, 1))
  expect marked_letters(tab) == [1, 2, 3, 4, 5]
  expect drawn(tab, "#wall .plot").size == 8 and look(tab) == crowd
  tab.hover("Your phrase")
  expect marked_letters(tab) == [0]
  tab.focus("Your phrase")
  expect marked_letters(tab) == []
}

test "a word that's broken across lines is marked on each" {
  tab = open_tab("/?say=.+{"-".repeat(30)}+.")
  tab.focus(word(2, 1))
  expect marked_letters(tab) == List.filled_by(30, i => i + 1)
  expect drawn(tab, "#wall .plot").size > 8
}

test "a beat that's dragged by a word, with a mouse or a finger, leaves no mark behind" {
  set_time_limit(3m)
  tab = open_blank_tab()
  is_touch = each(false, true)
  if is_touch { tab.add_touch_screen() }
  tab.set_reduced_motion(true)
  tab.resize(390, 1400)
  tab.visit("/?say=a+b+c&beats=2-1&holds=4-0")
  (from, to) = each((word(1, 2), word(2, 1)), (word(2, 1), word(1, 1)))
  if is_touch {
    target = tab.bounding_box(to)
    row = tab.bounding_box(css(".patches"))
    tab.tap(from)
    tab.finger_down(from, 10.0, 10.0)
    wait(1s)
    tab.finger_move(css(".patches"), target.x - row.x + 10.0, 20.0)
    wait(1s)
    tab.finger_up()
  } else {
    tab.drag(from, to)
  }

  wait(1s)
  expect script(tab) == ["c", "a b c"]
  tab.click("Your phrase")
  expect marked_letters(tab) == []
}

test "a word that leaves the row takes its mark with it" {
  tab = open_tab("/?say=a+b+c")
  tab.focus("Join b and c")
  tab.hover(word(3, 1))
  expect marked_letters(tab) == [2]
  tab.press("enter")
  tab.hover("Your phrase")
  expect marked_letters(tab) == []
}

const fourteen = "I do not think that I will ever be able to stop loving you"

fn ink_at_end(tab: BrowserTab) -> List<Int> {
  scrub_to_end(tab)
  amounts(tab, ".totals dd")
}

test "fourteen words are joined by keyboard alone, and end with the same ink" {
  set_time_limit(5m)
  tab = open_tab("/?say={fourteen.replace(" ", "+")}")
  expect length(tab) == 72.8 and ink_at_end(tab) == [0, 545_915]
  tab.focus("Join I and do")
  for _ in 0..13 {
    for key in ["enter", "tab", "tab"] { tab.press(key) }
  }

  expect readings(tab) == [fourteen] and tab.count(css(".readings select")) == 0
  expect length(tab) == 8.0 and ink_at_end(tab) == [0, 545_915]
}

test "on a phone, fourteen words fit however they're staged, and no control covers another" {
  set_time_limit(5m)
  tab = open_blank_tab()
  tab.set_reduced_motion(true)
  tab.resize(320, 640)
  staging = each("holds={"10-".repeat(13)}0", "beats=14", "beats=1-9-4&holds=2-10-0")
  tab.visit("/?say={fourteen.replace(" ", "+")}&{staging}&pace=0.5")
  expect not tab.overflows_horizontally(css("html"))
  boxes = tab.bounding_boxes(css(".ripening :is(button, select, .word), .pace button, .clock"))
  for i, box in boxes {
    expect box.x >= 0.0 and box.x + box.width <= 320.0 and box.width >= 24.0
    expect not boxes[..i].any(other => other.overlaps(box))
  }
}

test "fourteen words in one beat keep to the clock, even at a frame a second" {
  set_time_limit(3m)
  tab = open_tab("/?say={fourteen.replace(" ", "+")}&beats=14")
  tab.set_frame_rate(1)
  wait(2s)
  before = elapsed(tab)
  wait(4s)
  expect elapsed(tab).is_near(before + 4.0, 0.11)
}

test "every reading of the four samples makes sense, and is held" {
  set_time_limit(3m)
  tab = open_tab("/")
  scripts: List<List<Text>> = [
    ["Make plans. (2)", "Make small plans. (2)", "Make no small plans."],
    ["I love you (2)", "I said I love you (2)", "I never said I love you"],
    ["stay. (2)", "gold can stay. (2)", "Nothing gold can stay."],
    ["go! (2)", "let me go! (2)", "Don't let me go! (2)", "Don't ever let me go!"],
  ]
  tab.click("1½×")
  for expected in scripts {
    expect script(tab) == expected and tab.attribute("1½×", "aria-pressed") == "true"
    tab.click("Try another")
  }
}

test "an old link to a sample isn't staged" {
  expect script(open_tab("/?say=Make+no+small+plans.&order=0-3-2-1&thickness=16&wall=wide"))
    == ["Make", "Make plans.", "Make small plans.", "Make no small plans."]
}

fn underlined_in(tab: BrowserTab, selector: Str) -> List<Text> { tab.texts(css("{selector} u")) }

test "a word is underlined key by key, and the beats and holds stay as they were" {
  set_time_limit(5m)
  tab = open_tab(held_link)
  expect ink_at_end(tab) == [0, 213_485] and tab.is_visible("84 mushrooms in 6 patches")
  for at in [2, 8] {
    type_at(tab, at, "_")
    expect script(tab) == held_script and underlined_in(tab, ".patches") == ["never"]
  }

  if each(false, true) { tab.reload() }
  expect tab.value("Your phrase") == "I _never_ said I love you" and script(tab) == held_script
  expect tab.texts(css("#crop")) == ["93 mushrooms in 6 patches"]
  expect underlined_in(tab, ".readings") == ["never"]
  expect underlined_in(tab, ".readings li:last-child") == ["never"]
  for (reading, shown) in [(1, "7.7"), (2, "16.0")] {
    tab.click(css(".readings li:nth-child({reading}) button"))
    expect clock(tab).starts_with("{shown} of")
    for member in 1..=9 {
      for layer in ["hollows", "puddles"] {
        expect is_a_point(drawn(tab, "#wall .{layer} > g:last-child > g:nth-child({member}) path"))
      }
    }
  }

  expect ink_at_end(tab) == [0, 213_485 + 24_676]
  backspace(tab, 8, 9)
  backspace(tab, 2, 3)
  expect script(tab) == held_script and length(tab) == 25.5 and tab.count(css("u")) == 0
}

test "a word with no room for a line is still underlined in the row and the readings" {
  tab = open_tab("/?say=_g_+a")
  expect underlined_in(tab, ".patches") == ["g"] and underlined_in(tab, ".readings") == ["g", "g"]
  expect tab.count(css("#wall .puddles > g")) == 2 and tab.count(css("#crop span")) == 0
}

test "each reading underlines its own words, and not their twins" {
  tab = open_tab("/?say=_a+a+b_&order=1-0-2")
  expect readings(tab) == ["a", "a a", "a a b"]
  expect [1, 2, 3].map(i => underlined_in(tab, ".readings li:nth-child({i})").join(" "))
    == ["", "a", "a b"]
  expect [1, 2, 3].map(i => tab.count(css(".patches li:nth-child({i}) u"))) == [0, 1, 1]
}

test "an underline is inside its word's mark, and adds no box of its own" {
  tab = open_tab("/?say=a+_bc_")
  tab.focus(word(2, 1))
  expect marked_letters(tab) == [1, 2, 3] and drawn(tab, "#wall .plot").size == 8
}
