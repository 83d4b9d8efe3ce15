// The mushrooms that melt into one letter, or into one underline. Times are the wall's own.
import ./drips
import ./geometry { Point }
import ./hollow { Hollow, Thickness }
import ./layout { Placed }
import ./motif { Motif, Site }
import ./rehearsal
import ./stance { Crowd, Stance }

pub const bowing_ms = 1100

// It begins to ripen at `start`.
pub data Mushroom { hollow: Hollow, stance: Stance, drips: List<Size>, start: Int }

pub data Family { motif: Motif, patch: Int, origin: Point, mushrooms: List<Mushroom> }

// It's timed as if its beat began at 0.
pub fn Family.new(site: Site, thickness: Thickness, edit crowd: Crowd) -> Family {
  claim result.stands_on(site)
  claim is_measured(result, thickness) and keeps_its_delays(result)
  claim every mushroom in result.mushrooms { mushroom.start >= site.start }

  hollows = site.motif.hollows()
  caps = rehearsal.measure(hollows, thickness)
  stances = crowd.join(site, hollows)
  var mushrooms = List<Mushroom>()
  for i, piece in hollows {
    invariant mushrooms.size == i and mushrooms.map(it => it.drips) == caps[..i]
    invariant every member, it in mushrooms {
      identical(it.hollow, hollows[member]) and it.start == site.start + it.hollow.delay
    }

    start = site.start + piece.delay
    mushrooms.push(Mushroom { hollow: piece, stance: stances[i], drips: caps[i], start })
  }

  prove mushrooms.map(it => it.drips) == caps
  prove every member, it in mushrooms {
    rehearsal.holds_its_share(hollows, thickness, member, it.drips)
  }

  Family { motif: site.motif, patch: site.patch, origin: site.origin, mushrooms }
}

// The letter that it melts into, if it melts into one.
pub fn Family.letter(self) -> Placed? {
  :letter(glyph) = @motif else return none
  Placed { glyph, patch: @patch, origin: @origin }
}

pub fn Family.postpone(edit self, wait: Int) {
  claim @stands_as(old self)
  claim every thickness: Thickness {
    if is_measured(old self, thickness) { is_measured(self, thickness) }
  }

  claim if keeps_its_delays(old self) { keeps_its_delays(self) }
  claim every length: Size {
    if melts_within(old self, 0, length) { melts_within(self, wait, wait + length) }
  }

  for edit mushroom in @mushrooms { mushroom.start += wait }
}

pub fn Family.start(self) -> Int {
  // A family that's waiting is drawn at this time, so none of it may have begun by then.
  claim every mushroom in @mushrooms { result <= mushroom.start }
  claim @mushrooms.is_empty() or any mushroom in @mushrooms { result == mushroom.start }

  @mushrooms.map(it => it.start).min() else 0
}

pub fn Family.melted_at(self) -> Int {
  claim every mushroom in @mushrooms { last_ink_at(mushroom) <= result }

  @mushrooms.map(it => it.melted_at()).max() else 0
}

// A time that stands still while all of the family's mushrooms do.
pub fn Family.own_time(self, time: Int) -> Int {
  // The page draws a family at this time, which mustn't hold back or hurry any of them.
  claim every mushroom in @mushrooms { mushroom.own_time(result) == mushroom.own_time(time) }

  time.clamp(@start(), @melted_at() + bowing_ms)
}

pub fn Mushroom.measure(self) -> Int { @drips.sum() }

pub fn Mushroom.in_cap(self, time: Int) -> Int { drips.in_cap(@drips, time - @start) }

pub fn Mushroom.in_puddle(self, time: Int) -> Int {
  claim result == @drips.sum() - @in_cap(time)
  claim 0 <= result <= @drips[..@drips_landed(time)].sum()
  claim if time <= @start { result == 0 }
  claim if time >= last_ink_at(self) { result == @drips.sum() }

  drips.in_puddle(@drips, time - @start)
}

// On the wall's clock too, a puddle only fills, and only while one of its drips is flowing.
pub proof fn a_puddle_only_fills(mushroom: Mushroom, time: i32) {
  spec gain = mushroom.in_puddle(Int(time) + 1) - mushroom.in_puddle(time)
  claim gain >= 0
  claim gain == 0 or drips.phase(mushroom.drips.size, time - mushroom.start) is :flowing(_, _)
}

pub fn Mushroom.drips_landed(self, time: Int) -> Int { drips.landed(@drips.size, time - @start) }

pub fn Mushroom.fullness(self, time: Int) -> F64 { @hollow.fullness(time - @start) }

pub fn Mushroom.melted_at(self) -> Int { @start + drips.falls_at(@drips.size) }

pub fn Mushroom.bowed_at(self) -> Int { @melted_at() + bowing_ms }

// A time that stands still while the mushroom does: before it starts, and once it has bowed.
pub fn Mushroom.own_time(self, time: Int) -> Int {
  // The page draws a mushroom at this time, which mustn't change where its ink is.
  claim @in_cap(result) == @in_cap(time) and @drips_landed(result) == @drips_landed(time)

  time.clamp(@start, @bowed_at())
}

// The rest of this file defines the words that the claims use.

pub spec fn Family.stands_on(self, site: Site) -> Bool {
  identical(@motif, site.motif) and @patch == site.patch and identical(@origin, site.origin)
}

pub spec fn Family.stands_as(self, other: Family) -> Bool {
  identical(@motif, other.motif) and @patch == other.patch and identical(@origin, other.origin)
}

// The family has a mushroom for each of its motif's hollows, which holds that hollow's share.
pub spec fn is_measured(family: Family, thickness: Thickness) -> Bool {
  opaque
  if family.motif.hollows() returns hollows {
    family.mushrooms.size == hollows.size
      and family.mushrooms.map(it => it.drips).sum(cap => cap.sum())
        == rehearsal.ink_to_fill(hollows, thickness)
      and every member, mushroom in family.mushrooms {
        identical(mushroom.hollow, hollows[member])
          and rehearsal.holds_its_share(hollows, thickness, member, mushroom.drips)
      }
  }
}

pub spec fn melts_within(family: Family, start: Int, end: Int) -> Bool {
  every mushroom in family.mushrooms { start <= mushroom.start and last_ink_at(mushroom) <= end }
}

pub spec fn keeps_its_delays(family: Family) -> Bool {
  opaque
  every a in family.mushrooms {
    every b in family.mushrooms { a.start - b.start == a.hollow.delay - b.hollow.delay }
  }
}

pub spec fn last_ink_at(mushroom: Mushroom) -> Int {
  mushroom.start + drips.opening_ms + mushroom.drips.size * drips.drip_ms
}
