// A design, grown: every mushroom with its ink and its place in the melt. Times are milliseconds
// from the start of the melt, at pace 1.
import ./design { Design }
import ./family {
  Family, Mushroom, bowing_ms, is_measured, keeps_its_delays, last_ink_at, melts_within,
}
import ./hollow { Thickness }
import ./layout { Label, Placed }
import ./motif { Site }
import ./order { Order, Turn }
import ./stance { Crowd }

// The crowd stands still for a moment first, so that it can be seen.
const stillness_ms = 1200

// The letters' families come first, in reading order, and then the underlines'.
pub data Wall {
  width: F64,
  height: F64,
  line_tops: List<F64>,
  thickness: Thickness,
  families: List<Family>,
  turns: List<Turn>,
}

pub data Ledger { in_caps: Int = 0, in_puddles: Int = 0 }

// Nothing on the wall moves from `start` to `end`.
pub data Still { start: Int, end: Int }

pub fn grow(design: Design) -> Wall {
  // The wall spells the phrase, and each letter is in the patch of its own word.
  spec count = layout.spelling(design.phrase.words).size
  claim count <= result.families.size
  claim spell(result.families[..count], layout.spelling(design.phrase.words))

  // All else is an underline, in the patch of a word that was marked.
  claim every line in result.families[count..] {
    line.motif is :underline(_, _) and design.phrase.underlined.has(line.patch)
  }

  // An underline moves no letter, takes none of a letter's ink, and doesn't resize the wall.
  claim if layout.arrange(design.phrase.words, design.format) returns plain {
    identical(result.width, plain.width)
      and identical(result.height, plain.height)
      and are_set_as(result.families[..count], plain.letters)
  }

  // Each cap holds the ink of its own hollow, at the thickness that's drawn.
  claim result.thickness == design.thickness
  claim every family in result.families { is_measured(family, result.thickness) }

  // The beats take their turns in the order that was chosen, one at a time.
  claim result.turns.map(turn => turn.beat) == design.order.beats
  claim every later in 0..result.turns.size {
    every earlier in 0..later { result.turns[earlier].end <= result.turns[later].start }
  }

  // Each starts as soon as the one before it ends, or else after that one's bows and its hold.
  claim result.turns.is_empty() or result.turns[0].start == stillness_ms
  claim every i in 1..result.turns.size {
    order.follows(result.turns[i - 1], result.turns[i], bowing_ms)
  }

  // Each family has a turn, and its mushrooms melt within it.
  claim every family in result.families {
    any turn in result.turns {
      turn.beat.patches.has(family.patch) and melts_within(family, turn.start, turn.end)
    }
  }

  // Nothing moves in the opening or in a hold.
  claim result.keeps_still()

  // They land their drips in the order that was rehearsed.
  claim every family in result.families { keeps_its_delays(family) }

  // No turn has begun when the crowd first appears, and the melt doesn't stop short of any.
  spec duration = result.duration()
  claim every turn in result.turns { 0 < turn.start and turn.end + bowing_ms <= duration }

  arranged = layout.arrange(design.phrase.words, design.format)
  var families = plant(motif.sites(design.phrase, arranged.letters), design.thickness)
  turns = schedule(edit families, design.order)
  (width, height, line_tops) = (arranged.width, arranged.height, arranged.line_tops)
  grown = Wall { width, height, line_tops, thickness: design.thickness, families, turns }
  proof turns_leave_it_still(grown)
  grown
}

// A family for each site, timed as if its beat began at 0.
fn plant(sites: [Site], thickness: Thickness) -> List<Family> {
  claim result.size == sites.size
  claim every i, family in result {
    family.stands_on(sites[i])
      and is_measured(family, thickness)
      and keeps_its_delays(family)
      and every mushroom in family.mushrooms { mushroom.start >= 0 }
  }

  var families = List<Family>(), crowd = Crowd()
  for site in sites { families.push(Family(site, thickness, edit crowd)) }
  families
}

// Gives each beat a turn that's long enough for its families, and puts them off until it starts.
fn schedule(edit families: List<Family>, chosen: Order) -> List<Turn> {
  proved require every family in families {
    every mushroom in family.mushrooms { mushroom.start >= 0 }
  }

  claim families.size == old families.size
  claim every i, family in families { family.stands_as((old families)[i]) }
  claim every i, family in families {
    every thickness: Thickness {
      if is_measured((old families)[i], thickness) { is_measured(family, thickness) }
    }
  }

  claim every i, family in families {
    if keeps_its_delays((old families)[i]) { keeps_its_delays(family) }
  }

  claim result.map(turn => turn.beat) == chosen.beats and are_in_sequence(result)
  claim result.is_empty() or result[0].start == stillness_ms
  claim every turn in result { turn.end <= result[result.size - 1].end }
  claim every family in families {
    any turn in result {
      turn.beat.patches.has(family.patch) and melts_within(family, turn.start, turn.end)
    }
  }

  var durations = List.filled(chosen.patches.size, Size(0))
  for done, family in families {
    invariant every earlier in families[..done] {
      0 <= earlier.patch < durations.size and melts_within(earlier, 0, durations[earlier.patch])
    }

    durations[family.patch] = max(durations[family.patch], family.melted_at())
  }

  turns = chosen.turns(durations, stillness_ms, bowing_ms)
  prove every turn in turns { turn.start <= turn.end }
  prove are_in_sequence(turns)
  for done, edit family in families {
    invariant every i in 0..done {
      any turn in turns {
        turn.beat.patches.has(families[i].patch) and melts_within(families[i], turn.start, turn.end)
      }
    }

    turn = turns.first_where(it => it.beat.patches.has(family.patch))
      else panic("every patch has a turn")
    family.postpone(turn.start)
  }

  turns
}

pub fn Wall.mushrooms(self) -> List<Mushroom> { @families.flat_map(family => family.mushrooms) }

pub fn Wall.measure(self) -> Int { @mushrooms().sum(it => it.drips.sum()) }

// The melt is over when the last stalk has bowed.
pub fn Wall.duration(self) -> Int {
  if @turns.last() is some(turn) { turn.end + bowing_ms } else { 0 }
}

// The opening, and each hold.
pub fn Wall.stills(self) -> List<Still> {
  claim result.size > 0 and result[0] == Still { start: 0, end: stillness_ms }
  claim every i in 1..@turns.size {
    if @turns[i - 1].beat.hold > 0 {
      any still in result { is_hold_before(@turns, i, still) }
    }
  }

  claim every still in result[1..] {
    any i in 1..@turns.size { is_hold_before(@turns, i, still) }
  }

  claim if are_in_sequence(@turns) { are_apart(result) }

  var stills: List<Still> = [Still { start: 0, end: stillness_ms }]
  for i in 1..@turns.size {
    invariant if are_in_sequence(@turns) {
      are_apart(stills)
        and (@turns.is_empty() or every still in stills { still.end <= @turns[i - 1].start })
    }

    if @turns[i - 1].beat.hold == 0 { continue }
    stills.push(Still { start: @turns[i - 1].end + bowing_ms, end: @turns[i].start })
  }

  stills
}

pub fn Wall.ledger(self, time: Int) -> Ledger {
  // The ink in the puddles always equals what the caps have lost.
  claim result.in_puddles == @measure() - result.in_caps
  claim result.in_puddles == @mushrooms().sum(it => it.in_puddle(time))

  // It's all in the caps until one ripens, and all in the puddles once they've melted.
  claim if every it in @mushrooms() { time <= it.start } { result.in_puddles == 0 }
  claim if every it in @mushrooms() { time >= last_ink_at(it) } { result.in_caps == 0 }

  mushrooms = @mushrooms()
  var ledger = Ledger {}
  for done, mushroom in mushrooms {
    invariant ledger.in_caps + ledger.in_puddles == mushrooms[..done].sum(it => it.drips.sum())

    ledger.in_caps += mushroom.in_cap(time)
    ledger.in_puddles += mushroom.in_puddle(time)
  }

  ledger
}

// The rest of this file defines the words that the claims use.

// In each still, every mushroom has either bowed or yet to begin.
spec fn Wall.keeps_still(self) -> Bool {
  opaque
  if @stills() returns stills {
    are_apart(stills) and every still in stills {
      every family in @families {
        every mushroom in family.mushrooms {
          last_ink_at(mushroom) + bowing_ms <= still.start or still.end <= mushroom.start
        }
      }
    }
  }
}

spec fn are_in_sequence(turns: [Turn]) -> Bool {
  (every turn in turns { stillness_ms <= turn.start <= turn.end })
    and (every i in 1..turns.size { order.follows(turns[i - 1], turns[i], bowing_ms) })
    and every later in 0..turns.size {
      every earlier in 0..later { turns[earlier].end <= turns[later].start }
    }
}

proof fn turns_leave_it_still(wall: Wall) {
  require are_in_sequence(wall.turns)
  require every family in wall.families {
    any turn in wall.turns { melts_within(family, turn.start, turn.end) }
  }

  claim wall.keeps_still()
}

spec fn is_hold_before(turns: [Turn], i: Int, still: Still) -> Bool {
  0 < i < turns.size
    and turns[i - 1].beat.hold > 0
    and still.start == turns[i - 1].end + bowing_ms
    and still.end == turns[i].start
}

pub spec fn are_apart(stills: [Still]) -> Bool {
  every later, still in stills {
    still.start <= still.end and every earlier in 0..later { stills[earlier].end <= still.start }
  }
}

spec fn spell(families: [Family], spelling: [Label]) -> Bool {
  families.size == spelling.size and every i, family in families {
    family.motif.is_letter(spelling[i].glyph) and family.patch == spelling[i].patch
  }
}

// Each letter is where it was placed.
spec fn are_set_as(families: [Family], placed: [Placed]) -> Bool {
  families.size == placed.size and every i, family in families {
    family.motif.is_letter(placed[i].glyph)
      and family.patch == placed[i].patch
      and identical(family.origin, placed[i].origin)
  }
}
