// A design, grown: every mushroom with its ink and its place in the melt. Times are milliseconds
// from the start of the melt, at pace 1.
import ./design { Design }
import ./drips
import ./family
import ./geometry { Point }
import ./glyph { Glyph }
import ./hollow { Hollow, Thickness }
import ./layout { Label, Placed }
import ./order { Turn }
import ./stance { Crowd, Stance }
import ./underline

// The crowd stands still for a moment first, so that it can be seen.
const stillness_ms = 1200
pub const bowing_ms = 1100

// Ripeness spreads along a word by one letter in this time.
const spreading_ms = 170

// It begins to ripen at `start`.
pub data Mushroom { hollow: Hollow, stance: Stance, drips: List<Size>, start: Int }

pub data Letter { glyph: Glyph, patch: Int, origin: Point, mushrooms: List<Mushroom> }

// The underlines are among the `letters`, after all the rest.
pub data Wall {
  width: F64,
  height: F64,
  line_tops: List<F64>,
  thickness: Thickness,
  letters: List<Letter>,
  turns: List<Turn>,
}

pub data Ledger { in_caps: Int = 0, in_puddles: Int = 0 }

// Nothing on the wall moves from `start` to `end`.
pub data Still { start: Int, end: Int }

pub fn grow(design: Design) -> Wall {
  // The wall spells the phrase, and each letter is in the patch of its own word.
  spec count = layout.spelling(design.phrase.words).size
  claim count <= result.letters.size
  claim identical(labels(result.letters[..count]), layout.spelling(design.phrase.words))

  // All else is an underline, in the patch of a word that was marked.
  claim every line in result.letters[count..] {
    line.glyph.is_underline and design.phrase.underlined.has(line.patch)
  }

  // An underline moves no letter, takes none of a letter's ink, and doesn't resize the wall.
  claim if layout.arrange(design.phrase.words, design.format) returns plain {
    identical(result.width, plain.width)
      and identical(result.height, plain.height)
      and are_set_as(result.letters[..count], plain.letters)
  }

  // Each cap holds the ink of its own hollow, at the thickness that's drawn.
  claim result.thickness == design.thickness
  claim every letter in result.letters { is_measured(letter, result.thickness) }

  // The beats take their turns in the order that was chosen, one at a time.
  claim result.turns.map(turn => turn.beat) == design.order.beats
  claim every later in 0..result.turns.size {
    every earlier in 0..later { result.turns[earlier].end <= result.turns[later].start }
  }

  // Each starts as soon as the one before it ends, or else after that one's bows and its hold.
  claim result.turns.is_empty() or result.turns[0].start == stillness_ms
  claim every i in 1..result.turns.size {
    order.follows(result.turns[i - 1], result.turns[i], bowing_ms)
  }

  // Each letter has a turn, and its mushrooms melt within it.
  claim every letter in result.letters {
    any turn in result.turns {
      turn.beat.patches.has(letter.patch) and melts_within(letter, turn.start, turn.end)
    }
  }

  // Nothing moves in the opening or in a hold.
  claim result.keeps_still()

  // They land their drips in the order that was rehearsed.
  claim every letter in result.letters { keeps_its_delays(letter) }

  // No turn has begun when the crowd first appears, and the melt doesn't stop short of any.
  spec duration = result.duration()
  claim every turn in result.turns { 0 < turn.start and turn.end + bowing_ms <= duration }

  arranged = layout.arrange(design.phrase.words, design.format)
  var letters = List<Letter>(), crowd = Crowd()
  var durations = List.filled(design.phrase.words.size, Size(0))
  for done, placed in arranged.letters {
    invariant are_set_as(letters, arranged.letters[..done])
    invariant every letter in letters { is_grown(letter, design.thickness, durations) }

    place_in_word = letters.count(earlier => earlier.patch == placed.patch)
    start = place_in_word * spreading_ms
    letter = grow_letter(placed, design.thickness, start, edit crowd)
    durations[placed.patch] = max(durations[placed.patch], letter.melted_at())
    letters.push(letter)
  }

  // The underlines join the crowd last, so the letters' mushrooms stand as they would without them.
  for placed in underline.arrange(design.phrase, arranged.letters) {
    invariant count <= letters.size and are_set_as(letters[..count], arranged.letters)
    invariant every letter in letters { is_grown(letter, design.thickness, durations) }
    invariant every line in letters[count..] {
      line.glyph.is_underline and design.phrase.underlined.has(line.patch)
    }

    // It ripens with the first letter above it.
    above = letters.first_where(it => it.patch == placed.patch and it.origin.y == placed.origin.y)
      else panic("an underline has a letter")
    line = grow_letter(placed, design.thickness, above.start(), edit crowd)
    durations[placed.patch] = max(durations[placed.patch], line.melted_at())
    letters.push(line)
  }

  // So far each patch has been timed as if it went first.
  turns = design.order.turns(durations, stillness_ms, bowing_ms)
  for edit letter in letters {
    turn = turns.first_where(it => it.beat.patches.has(letter.patch))
      else panic("every patch has a turn")
    letter.postpone(turn.start)
  }

  (width, height, line_tops) = (arranged.width, arranged.height, arranged.line_tops)
  grown = Wall { width, height, line_tops, thickness: design.thickness, letters, turns }
  proof turns_leave_it_still(grown)
  grown
}

fn grow_letter(placed: Placed, thickness: Thickness, start: Int, edit crowd: Crowd) -> Letter {
  claim identical(result.glyph, placed.glyph) and result.patch == placed.patch
  claim identical(result.origin, placed.origin)
  claim is_measured(result, thickness) and keeps_its_delays(result)
  claim every mushroom in result.mushrooms { mushroom.start >= start }

  hollows = hollow.carve(placed.glyph)
  caps = family.measure(hollows, thickness)
  stances = crowd.join(placed, hollows)
  var mushrooms = List<Mushroom>()
  for i, piece in hollows {
    stance = stances[i]
    mushrooms.push(Mushroom { hollow: piece, stance, drips: caps[i], start: start + piece.delay })
  }

  Letter { glyph: placed.glyph, patch: placed.patch, origin: placed.origin, mushrooms }
}

fn Letter.postpone(edit self, wait: Int) {
  claim identical(@glyph, old @glyph) and @patch == old @patch
  claim identical(@origin, old @origin)
  claim every thickness: Thickness {
    if is_measured(old self, thickness) { is_measured(self, thickness) }
  }

  claim if keeps_its_delays(old self) { keeps_its_delays(self) }
  claim every length: Size {
    if melts_within(old self, 0, length) { melts_within(self, wait, wait + length) }
  }

  for edit mushroom in @mushrooms { mushroom.start += wait }
}

pub fn Mushroom.measure(self) -> Int { @drips.sum() }

pub fn Mushroom.in_cap(self, time: Int) -> Int { drips.in_cap(@drips, time - @start) }

pub fn Mushroom.in_puddle(self, time: Int) -> Int {
  claim result == @drips.sum() - @in_cap(time)
  claim 0 <= result <= @drips[..@drips_landed(time)].sum()
  claim if time <= @start { result == 0 }
  claim if time >= last_ink_at(self) { result == @drips.sum() }

  drips.in_puddle(@drips, time - @start)
}

// On the wall's clock too, a puddle only fills, and only while one of its drips is flowing.
pub proof fn a_puddle_only_fills(mushroom: Mushroom, time: i32) {
  spec gain = mushroom.in_puddle(Int(time) + 1) - mushroom.in_puddle(time)
  claim gain >= 0
  claim gain == 0 or drips.phase(mushroom.drips.size, time - mushroom.start) is :flowing(_, _)
}

pub fn Mushroom.drips_landed(self, time: Int) -> Int { drips.landed(@drips.size, time - @start) }

pub fn Mushroom.fullness(self, time: Int) -> F64 { @hollow.fullness(time - @start) }

pub fn Mushroom.melted_at(self) -> Int { @start + drips.falls_at(@drips.size) }

pub fn Mushroom.bowed_at(self) -> Int { @melted_at() + bowing_ms }

// A time that stands still while the mushroom does: before it starts, and once it has bowed.
pub fn Mushroom.own_time(self, time: Int) -> Int {
  // The page draws a mushroom at this time, which mustn't change where its ink is.
  claim @in_cap(result) == @in_cap(time) and @drips_landed(result) == @drips_landed(time)

  time.clamp(@start, @bowed_at())
}

pub fn Letter.start(self) -> Int {
  // A letter that's waiting is drawn at this time, so none of it may have begun by then.
  claim every mushroom in @mushrooms { result <= mushroom.start }
  claim @mushrooms.is_empty() or any mushroom in @mushrooms { result == mushroom.start }

  @mushrooms.map(it => it.start).min() else 0
}

pub fn Letter.melted_at(self) -> Int {
  claim every mushroom in @mushrooms { last_ink_at(mushroom) <= result }

  @mushrooms.map(it => it.melted_at()).max() else 0
}

// A time that stands still while all of the letter's mushrooms do.
pub fn Letter.own_time(self, time: Int) -> Int {
  // The page draws a letter at this time, which mustn't hold back or hurry any of them.
  claim every mushroom in @mushrooms { mushroom.own_time(result) == mushroom.own_time(time) }

  time.clamp(@start(), @melted_at() + bowing_ms)
}

pub fn Wall.mushrooms(self) -> List<Mushroom> { @letters.flat_map(letter => letter.mushrooms) }

pub fn Wall.measure(self) -> Int { @mushrooms().sum(it => it.drips.sum()) }

// The melt is over when the last stalk has bowed.
pub fn Wall.duration(self) -> Int {
  if @turns.last() is some(turn) { turn.end + bowing_ms } else { 0 }
}

// The opening, and each hold.
pub fn Wall.stills(self) -> List<Still> {
  claim result.size > 0 and result[0] == Still { start: 0, end: stillness_ms }
  claim every i in 1..@turns.size {
    if @turns[i - 1].beat.hold > 0 {
      any still in result { is_hold_before(@turns, i, still) }
    }
  }

  claim every still in result[1..] {
    any i in 1..@turns.size { is_hold_before(@turns, i, still) }
  }

  claim if are_in_sequence(@turns) { are_apart(result) }

  var stills: List<Still> = [Still { start: 0, end: stillness_ms }]
  for i in 1..@turns.size {
    invariant if are_in_sequence(@turns) {
      are_apart(stills)
        and (@turns.is_empty() or every still in stills { still.end <= @turns[i - 1].start })
    }

    if @turns[i - 1].beat.hold == 0 { continue }
    stills.push(Still { start: @turns[i - 1].end + bowing_ms, end: @turns[i].start })
  }

  stills
}

pub fn Wall.ledger(self, time: Int) -> Ledger {
  // The ink in the puddles always equals what the caps have lost.
  claim result.in_puddles == @measure() - result.in_caps
  claim result.in_puddles == @mushrooms().sum(it => it.in_puddle(time))

  // It's all in the caps until one ripens, and all in the puddles once they've melted.
  claim if every it in @mushrooms() { time <= it.start } { result.in_puddles == 0 }
  claim if every it in @mushrooms() { time >= last_ink_at(it) } { result.in_caps == 0 }

  mushrooms = @mushrooms()
  var ledger = Ledger {}
  for done, mushroom in mushrooms {
    invariant ledger.in_caps + ledger.in_puddles == mushrooms[..done].sum(it => it.drips.sum())

    ledger.in_caps += mushroom.in_cap(time)
    ledger.in_puddles += mushroom.in_puddle(time)
  }

  ledger
}

// The rest of this file defines the words that the claims use.

// In each still, every mushroom has either bowed or yet to begin.
spec fn Wall.keeps_still(self) -> Bool {
  opaque
  if @stills() returns stills {
    are_apart(stills) and every still in stills {
      every letter in @letters {
        every mushroom in letter.mushrooms {
          last_ink_at(mushroom) + bowing_ms <= still.start or still.end <= mushroom.start
        }
      }
    }
  }
}

spec fn are_in_sequence(turns: [Turn]) -> Bool {
  (every turn in turns { stillness_ms <= turn.start <= turn.end })
    and (every i in 1..turns.size { order.follows(turns[i - 1], turns[i], bowing_ms) })
    and every later in 0..turns.size {
      every earlier in 0..later { turns[earlier].end <= turns[later].start }
    }
}

proof fn turns_leave_it_still(wall: Wall) {
  require are_in_sequence(wall.turns)
  require every letter in wall.letters {
    any turn in wall.turns { melts_within(letter, turn.start, turn.end) }
  }

  claim wall.keeps_still()
}

spec fn is_hold_before(turns: [Turn], i: Int, still: Still) -> Bool {
  0 < i < turns.size
    and turns[i - 1].beat.hold > 0
    and still.start == turns[i - 1].end + bowing_ms
    and still.end == turns[i].start
}

pub spec fn are_apart(stills: [Still]) -> Bool {
  every later, still in stills {
    still.start <= still.end and every earlier in 0..later { stills[earlier].end <= still.start }
  }
}

spec fn labels(letters: [Letter]) -> [Label] {
  letters.map(it => Label { patch: it.patch, glyph: it.glyph })
}

// Each letter is where it was placed.
spec fn are_set_as(letters: [Letter], placed: [Placed]) -> Bool {
  letters.size == placed.size and every i, letter in letters {
    identical(letter.glyph, placed[i].glyph)
      and letter.patch == placed[i].patch
      and identical(letter.origin, placed[i].origin)
  }
}

// It's measured, and timed as if its patch went first.
spec fn is_grown(letter: Letter, thickness: Thickness, durations: [Size]) -> Bool {
  is_measured(letter, thickness)
    and keeps_its_delays(letter)
    and 0 <= letter.patch < durations.size
    and melts_within(letter, 0, durations[letter.patch])
}

// The letter has a mushroom for each of its glyph's hollows, which holds that hollow's share.
spec fn is_measured(letter: Letter, thickness: Thickness) -> Bool {
  opaque
  if hollow.carve(letter.glyph) returns hollows {
    letter.mushrooms.size == hollows.size
      and letter.mushrooms.map(it => it.drips).sum(cap => cap.sum())
        == family.ink_to_fill(hollows, thickness)
      and every member, mushroom in letter.mushrooms {
        identical(mushroom.hollow, hollows[member])
          and family.holds_its_share(hollows, thickness, member, mushroom.drips)
      }
  }
}

spec fn melts_within(letter: Letter, start: Int, end: Int) -> Bool {
  every mushroom in letter.mushrooms { start <= mushroom.start and last_ink_at(mushroom) <= end }
}

spec fn keeps_its_delays(letter: Letter) -> Bool {
  opaque
  every a in letter.mushrooms {
    every b in letter.mushrooms { a.start - b.start == a.hollow.delay - b.hollow.delay }
  }
}

spec fn last_ink_at(mushroom: Mushroom) -> Int {
  mushroom.start + drips.opening_ms + mushroom.drips.size * drips.drip_ms
}
