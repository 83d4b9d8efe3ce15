import ./design { Design }
import ./drips
import ./family { Family }
import ./geometry { ratio }
import ./hollow { Hollow, Thickness }
import ./layout { Format }
import ./motif { Motif }
import ./rehearsal
import ./specimens {
  glyph_of, hollows_of, phrases_of, plain_symbols, strokes_of, symbols, tailed_symbols, underlines,
  wall_of,
}
import ./wall { Wall }

fn letters(grown: Wall) -> List<Family> { grown.families.filter(it => it.motif is :letter(_)) }

fn ink(family: Family) -> Int { family.mushrooms.sum(it => it.measure()) }

// Where its first hollow starts and its last one ends, on the wall.
fn ends(line: Family) -> (Point, Point) {
  (first, last) = (line.mushrooms[0].hollow, line.mushrooms[line.mushrooms.size - 1].hollow)
  (line.origin + first.stroke.track.at(first.from), line.origin + last.stroke.track.at(last.to))
}

// The wall has underlines of these millimetres, and they hold these microlitres, to 1%.
fn expect_underlines(grown: Wall, expected: [(F64, Int)]) {
  expect underlines(grown).size == expected.size
  for i, line in underlines(grown) {
    expect (ends(line).1.x - ends(line).0.x).is_near(expected[i].0, 0.5)
    expect (ink(line) - expected[i].1).abs() * 100 <= expected[i].1
  }
}

test "never has an underline of 373 mm, however its underscores are put" {
  (thickness, added): (Thickness, Int) = each((8, 12_137), (16, 24_676), (20, 31_097))
  grown = wall_of("_never_", thickness)
  expect_underlines(grown, [(373.0, added)])
  expect letters(grown) == wall_of("never", thickness).families
  expect wall_of(each("_never", "never_", "ne__ver"), thickness) == grown
  expect wall_of("never", 16).measure() == 58_567
}

test "an underline runs 26 mm below an L's foot, from one end of the word to the other" {
  grown = wall_of("_L_", 16)
  foot = strokes_of(grown.families[0])[1].track.moved(grown.families[0].origin + Point(0.0, 26.0))
  expect ends(underlines(grown)[0]) == (foot.at(0.0), foot.at(foot.length()))
}

test "it takes in the word's punctuation, and no other word" {
  grown = wall_of("Hi _Mum_!", 16)
  expect_underlines(grown, [(319.0, 21_220)])
  expect letters(grown).sum(ink) == 84_661 and underlines(grown)[0].patch == 1
  (from, to) = ends(underlines(grown)[0])
  expect from.x.is_near(grown.families[2].origin.x, 0.001)
  expect to.x.is_near(grown.families[5].origin.x, 0.001)
}

test "neighbours have an underline each, with nothing under the space" {
  grown = wall_of("_I_ _love_ it", 16)
  expect_underlines(grown, [(34.0, 2980), (274.0, 18_340)])
  expect (ends(underlines(grown)[1]).0.x - ends(underlines(grown)[0]).1.x).is_near(76.0, 0.001)
}

test "a narrow word's is 30 mm long, and centred" {
  // The grave accent reaches from 0 to 15, in a glyph that's 20 wide.
  (text, middle) = each(("_!_", 0.0), ("_l_", 8.0), ("_ì_", 7.5), ("_í_", 12.5))
  grown = wall_of(text, 16)
  expect_underlines(grown, [(30.0, 2724)])
  expect ends(underlines(grown)[0]).0.x == grown.families[0].origin.x + middle - 15.0
}

test "it starts and ends at the strokes, and not at the room that an accent is given" {
  grown = wall_of("_íaì_", 16)
  (from, to) = ends(underlines(grown)[0])
  expect from.x == grown.families[0].origin.x + 5.0 and to.x == grown.families[2].origin.x + 15.0
}

test "underscores alone grow nothing" {
  expect wall_of("Hi __ Mum!", 16) == wall_of("Hi Mum!", 16)
  expect wall_of("___", 16).families.is_empty()
}

fn grown_on(format: Format, text: Str) -> Wall {
  var design = Design(text)
  design.format = format
  wall.grow(design)
}

test "a word that's broken across lines is underlined on each" {
  grown = grown_on(:tall, "_Antidisestablishmentarianism_")
  expect letters(grown) == grown_on(:tall, "Antidisestablishmentarianism").families
  expect letters(grown).sum(ink) == 336_860
  expect_underlines(grown, [(1198.0, 77_476), (777.0, 50_532)])
  expect underlines(grown).map(line => line.origin.y) == grown.line_tops
  expect grown.families[16].motif.name() == "m"
    and grown.families[17].origin.y == grown.line_tops[1]
}

test "the longest lines have room on the enamel" {
  set_time_limit(2m)
  grown = grown_on(each(Format.all), "_" + "W".repeat(59))
  expect underlines(grown).size == grown.line_tops.size
  for line in underlines(grown) {
    above = letters(grown).filter(it => it.origin.y == line.origin.y)
    width = above[above.size - 1].origin.x + glyph_of("W").width - above[0].origin.x
    expect F64(ink(line)).is_near(64.0 * width + 804.0, 16.0)
  }
}

// Where each piece of the wall's underlines starts and ends, at the middles of its round ends.
fn pieces(grown: Wall) -> List<(Point, Point)> {
  underlines(grown).flat_map(line => {
    tracks = strokes_of(line).map(stroke => stroke.track.moved(line.origin))
    tracks.map(track => (track.at(0.0), track.at(track.length())))
  })
}

test "an underline stops short of a tail, and starts again after it" {
  // Each piece is given with the first and last letters that it's under.
  (text, expected): (Text, List<(F64, Int, Int)>) = each(
    ("_good_", [(248.0, 1, 3)]),
    ("_jog_", [(80.0, 1, 1)]),
    ("_happy_", [(144.0, 0, 1), (39.0, 2, 2), (43.0, 3, 3)]),
    ("_yes,_", [(182.0, 1, 2)]),
  )
  grown = wall_of(text, each(8, 16, 20))
  expect pieces(grown).size == expected.size and pieces(grown) == pieces(wall_of(text, 12))
  for i, (from, to) in pieces(grown) {
    (length, first, last) = expected[i]
    middles =
      grown.families.filter_map(it => it.letter()).map(it => it.origin.x + it.glyph.width / 2.0)
    expect (to.x - from.x).is_near(length, 5.0)
    expect from.x < middles[first] and middles[last] < to.x
  }
}

test "a word with no room for a line grows the same wall as it does without one" {
  (word, thickness): (Text, Thickness) = (each("g", ",", "j"), each(8, 16, 20))
  is_the_same = wall_of("_{word}_", thickness) == wall_of(word, thickness)
  expect is_the_same
}

test "a word with a tail takes little longer when it's underlined" {
  plain = wall_of("I love you", 16).duration()
  expect (plain + 50) / 100 == 167 and wall_of("I love _you_", 16).duration() <= plain + 1500
}

// The middles of the letters' strokes on the wall, each with half its width at 20 mm. The code goes
// by the puddles' outlines, so this doesn't.
fn nibs(grown: Wall) -> List<(Point, F64)> {
  letters(grown).flat_map(letter => {
    strokes_of(letter).flat_map(stroke => {
      length = stroke.track.length()
      radius = if length == 0.0 { 13.0 } else { 10.0 }
      List.filled_by(201, i => (letter.origin + stroke.track.at(length * ratio(i, 200)), radius))
    })
  })
}

// How far the ink of a 20 mm line would be from any letter's, if its middle passed through here.
fn room_at(point: Point, nibs: [(Point, F64)]) -> F64 {
  nibs.map(((at, radius)) => (at - point).length() - radius - 10.0).min() else F64.infinity()
}

// It follows the whole length that each line of each word would have if nothing were in its way.
fn first_fault(grown: Wall) -> Text? {
  (drawn, all_nibs) = (pieces(grown), nibs(grown))
  if drawn.any(((from, to)) => to.x - from.x < 25.0) { return "a piece is too short" }
  for run in letters(grown).chunks_by(letter => (letter.patch, letter.origin.y)) {
    xs = nibs(Wall { ..grown, families: run }).map(it => it.0.x)
    (left, right, y) = (try xs.min(), try xs.max(), run[0].origin.y + 126.0)
    half = max(right - left, 30.0) / 2.0
    (start, end) = ((left + right) / 2.0 - half, (left + right) / 2.0 + half)
    near = all_nibs.filter(it => (it.0.y - y).abs() < 30.0)
    own = drawn.filter(((from, to)) => from.y == y and start - 0.1 < from.x and to.x < end + 0.1)
    for tip in own.flat_map(((from, to)) => [from, to]) {
      if room_at(tip, near) < 3.0 { return "an end is too close" }
      is_inner = start + 0.1 < tip.x < end - 0.1
      if is_inner and room_at(tip, near) > 5.0 { return "it stops too soon" }
    }

    var bare_mm = 0
    for mm in 0..=(end - start).to_int_clamped() {
      x = start + F64(mm)
      (room, is_drawn) = (room_at(Point(x, y), near), own.any(((from, to)) => from.x <= x <= to.x))
      if is_drawn and room < 3.0 { return "it's {room.to_fixed(1)} mm from a letter" }
      bare_mm = if not is_drawn and room > 5.0 { bare_mm + 1 } else { 0 }
      if bare_mm > 25 { return "a piece is missing" }
    }
  }

  none
}

fn all_underlined(text: Str) -> Text { "_" + text.replace(" ", " _") }

test "an underline keeps 3 mm from every letter, and runs wherever it has room" {
  set_time_limit(5m)
  texts = match each(0..4) {
    0 => symbols()
    1 => plain_symbols().map(symbol => "i{symbol}o{symbol}{symbol}")
    2 => phrases_of(tailed_symbols() + ["i", "o", "."], 60) + ["jiggly".repeat(9)]
    else => phrases_of(plain_symbols(), 30)
  }

  faults = texts.filter_map(text => "{text}: {try first_fault(wall_of(all_underlined(text), 20))}")
  expect faults.join("; ") == ""
}

test "only a tail or the slash of an ø breaks an underline" {
  expect tailed_symbols().join("") == "$(),/;@Qgjpqy¡¿Çç"
  breaking = plain_symbols().filter(symbol => pieces(wall_of("_L{symbol}L", 16)).size != 1)
  expect breaking.join("") == tailed_symbols().join("") + "ø"
}

test "an underline's drips all carry ink, and its caps swell with each step of thickness" {
  set_time_limit(5m)
  words: List<Text> = ["never", "night", "again", "forget", "anything", "Mum!", "mmmmmmmmmmmmmmm"]
  tailed = tailed_symbols().flat_map(it => ["{it}a", "i{it}i", "{it}{it}Hola!!"])
  var faults = List<Text>()
  for word in words + plain_symbols() + tailed + phrases_of(tailed_symbols() + ["i", "o", "m"], 8) {
    var thinner = List<Int>()
    for thickness in hollow.thinnest..=thickest {
      caps = underlines(wall_of(all_underlined(word), thickness)).flat_map(it => it.mushrooms)
      for i, cap in caps {
        if cap.drips.has(0) or cap.measure() <= (thinner.get(i) else 0) {
          faults.push("{word} {i} at {thickness} mm: {cap.drips}")
        }
      }

      thinner = caps.map(cap => cap.measure())
    }
  }

  expect faults.join("; ") == ""
}

// A hollow's delay goes by how many come before it in the line, so earlier pieces are tried too.
test "the caps of a piece of any length swell, wherever it comes in its line" {
  set_time_limit(5m)
  earlier = each(0..6)
  stub = Stroke { name: "underline", track: Track([Point(0.0, middle_y)]) }
  for mm in 25..=165 {
    length = F64(mm) + 0.3
    piece = Stroke { ..stub, track: Track([Point(0.0, middle_y), Point(length, middle_y)]) }
    strokes = List.filled(earlier, stub) + [piece]
    line = Motif.underline("", strokes).hollows()
    var thinner = List.filled(line.size - earlier, 0)
    for thickness in hollow.thinnest..=thickest {
      for i, cap in rehearsal.measure(line[earlier..], thickness) {
        expect cap.sum() > thinner[i]
        thinner[i] = cap.sum()
      }
    }
  }
}

test "an underline melts along with its word, even one with a tail" {
  grown = wall_of(each("_never_", "_stay_", "_jog_"), 16)
  expect underlines(grown)[0].mushrooms.all(it => 0 <= it.start - grown.families[0].start() <= 700)
  expect wall_of("_never_", 16).duration() == wall_of("never", 16).duration()
}

// Each mushroom is timed from the start of its own beat.
fn in_own_time(take grown: Wall) -> Wall {
  for turn in grown.turns {
    for edit family in grown.families {
      if not turn.beat.patches.has(family.patch) { continue }
      for edit mushroom in family.mushrooms { mushroom.start -= turn.start }
    }
  }

  Wall { ..grown, turns: [] }
}

test "underlines change no letter or mushroom of the rest of the wall" {
  set_time_limit(3m)
  for drawn in phrases_of(each(plain_symbols(), tailed_symbols()), 12) {
    text = "{drawn}o"  // Tails alone may leave no room for a line.
    format = if text.size % 2 == 0 { Format.wide } else { :tall }
    grown = in_own_time(grown_on(format, text.replace(" ", " _") + "_"))
    is_the_same = Wall { ..grown, families: letters(grown) } == in_own_time(grown_on(format, text))
    expect is_the_same and underlines(grown).size > 0
  }
}

test "thickening moves none of an underline's mushrooms, and changes none of their times" {
  [thin, thick] =
    [8, 20].map(it => underlines(wall_of("_Quay_", it))[0].mushrooms) else panic("two")
  expect thin.map(it => (it.hollow, it.stance, it.start))
    == thick.map(it => (it.hollow, it.stance, it.start))
}

fn added_ms(word: Str) -> Int {
  wall_of("_{word}", 8).duration() - wall_of(word, 8).duration()
}

test "an underline prolongs a likely word's beat by under a second, tail or no tail" {
  set_time_limit(2m)
  for word in plain_symbols() + ["ii", "never", "stay", "you", "Mum!"] {
    expect 0 <= added_ms(word) < 1000
  }
}

// When a letter's last ink has run, counted from when the letter is due to ripen.
fn melting_ms(hollows: [Hollow]) -> Int {
  hollows.map(it => it.delay + drips.falls_at(it.drip_count())).max() else 0
}

// No line takes more than 700 ms and six drips, and a word only takes longer as letters are added.
// So this tries each word that's quick enough for its line to outlast it by more than the worst.
test "no underline prolongs its beat by more than 2.1 seconds" {
  set_time_limit(3m)
  worst = added_ms(",\"\".")
  expect 2000 < worst <= 2100
  alphabet = symbols().map(symbol => (symbol, melting_ms(hollows_of(symbol))))
  for (first, first_ms) in alphabet {
    start = hollows_of(first).map(it => it.delay).min() else 0
    quick_ms = start + 700 + drips.falls_at(6) - worst
    var words: List<(Text, Int)> = if first_ms < quick_ms { [(first, 1)] } else { [] }
    while words.pop() is some((word, size)) {
      expect added_ms(word) <= worst
      for (next, ms) in alphabet {
        if size * 170 + ms < quick_ms { words.push((word + next, size + 1)) }
      }
    }
  }
}
