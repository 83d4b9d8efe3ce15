// A design, grown: every mushroom with its ink and its place in the melt. Times are milliseconds
// from the start of the melt.
import ./design { Design }
import ./drips
import ./family
import ./geometry { Point }
import ./glyph { Glyph }
import ./hollow { Hollow, Thickness }
import ./layout { Placed }
import ./order { Turn }
import ./stance { Crowd, Stance }

// The crowd stands still for a moment first, so that it can be seen.
const stillness_ms = 1200
pub const bowing_ms = 1100

// Ripeness spreads along a word by one letter in this time.
const spreading_ms = 170

// It begins to ripen at `start`.
pub data Mushroom { hollow: Hollow, stance: Stance, drips: List<Size>, start: Int }

pub data Letter { glyph: Glyph, patch: Int, origin: Point, mushrooms: List<Mushroom> }

pub data Wall {
  width: F64,
  height: F64,
  line_tops: List<F64>,
  thickness: Thickness,
  letters: List<Letter>,
  turns: List<Turn>,
}

pub data Ledger { in_caps: Int = 0, in_puddles: Int = 0 }

pub fn grow(design: Design) -> Wall {
  arranged = layout.arrange(design.phrase.words, design.format)
  var letters = List<Letter>(), crowd = Crowd()
  var durations = List.filled(design.phrase.words.size, Size(0))
  for placed in arranged.letters {
    place_in_word = letters.count(earlier => earlier.patch == placed.patch)
    letter = grow_letter(placed, design.thickness, place_in_word * spreading_ms, edit crowd)
    durations[placed.patch] = max(durations[placed.patch], letter.melted_at())
    letters.push(letter)
  }

  // So far each patch has been timed as if it went first.
  turns = design.order.turns(durations, stillness_ms)
  for edit letter in letters {
    turn = turns.first_where(it => it.patch == letter.patch) else panic("every patch has a turn")
    for edit mushroom in letter.mushrooms { mushroom.start += turn.start }
  }

  (width, height, line_tops) = (arranged.width, arranged.height, arranged.line_tops)
  Wall { width, height, line_tops, thickness: design.thickness, letters, turns }
}

fn grow_letter(placed: Placed, thickness: Thickness, start: Int, edit crowd: Crowd) -> Letter {
  hollows = hollow.carve(placed.glyph)
  caps = family.measure(hollows, thickness)
  var mushrooms = List<Mushroom>()
  for i, piece in hollows {
    stance = crowd.join(placed, piece)
    mushrooms.push(Mushroom { hollow: piece, stance, drips: caps[i], start: start + piece.delay })
  }

  Letter { glyph: placed.glyph, patch: placed.patch, origin: placed.origin, mushrooms }
}

pub fn Mushroom.measure(self) -> Int { @drips.sum() }

pub fn Mushroom.in_cap(self, time: Int) -> Int { drips.in_cap(@drips, time - @start) }

pub fn Mushroom.in_puddle(self, time: Int) -> Int {
  claim result == @drips.sum() - @in_cap(time)

  drips.in_puddle(@drips, time - @start)
}

pub fn Mushroom.drips_landed(self, time: Int) -> Int { drips.landed(@drips.size, time - @start) }

pub fn Mushroom.fullness(self, time: Int) -> F64 { @hollow.fullness(time - @start) }

pub fn Mushroom.melted_at(self) -> Int { @start + drips.falls_at(@drips.size) }

pub fn Mushroom.bowed_at(self) -> Int { @melted_at() + bowing_ms }

// A time that stands still while the mushroom does: before it starts, and once it has bowed.
pub fn Mushroom.own_time(self, time: Int) -> Int { time.clamp(@start, @bowed_at()) }

pub fn Letter.start(self) -> Int { @mushrooms.map(it => it.start).min() else 0 }

pub fn Letter.melted_at(self) -> Int { @mushrooms.map(it => it.melted_at()).max() else 0 }

pub fn Wall.mushrooms(self) -> List<Mushroom> { @letters.flat_map(letter => letter.mushrooms) }

pub fn Wall.measure(self) -> Int { @mushrooms().sum(it => it.drips.sum()) }

// The melt is over when the last stalk has bowed.
pub fn Wall.duration(self) -> Int { @turns.last().map(turn => turn.end + bowing_ms) else 0 }

pub fn Wall.ledger(self, time: Int) -> Ledger {
  // The ink in the puddles always equals what the caps have lost.
  claim result.in_puddles == @measure() - result.in_caps

  mushrooms = @mushrooms()
  var ledger = Ledger {}
  for done, mushroom in mushrooms {
    invariant ledger.in_caps + ledger.in_puddles == mushrooms[..done].sum(it => it.drips.sum())

    ledger.in_caps += mushroom.in_cap(time)
    ledger.in_puddles += mushroom.in_puddle(time)
  }

  ledger
}
