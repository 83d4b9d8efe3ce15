// Works out how much ink each mushroom of a letter needs, by rehearsing the melt. Every drip is
// poured on the enamel in the order that it will land, and is given just the ink that it took.
import ./drips
import ./enamel { Enamel, cell_count, columns_for }
import ./hollow { Hollow, Thickness }

part proofs/rehearsal

data Pour { member: Int, drip: Int }

// The ink in each drip of each hollow's mushroom.
pub fn measure(hollows: [Hollow], thickness: Thickness) -> List<List<Size>> {
  claim result.size == hollows.size
  claim every member, cap in result { holds_its_share(hollows, thickness, member, cap) }

  // Between them, the caps hold exactly the ink that the letter takes.
  claim result.sum(cap => cap.sum()) == ink_to_fill(hollows, thickness)

  pours = in_order_of_landing(hollows)
  var enamel = Enamel(columns_for(hollows))
  var caps = List<List<Size>>()
  for hollow in hollows { caps.push(List.filled(hollow.drip_count(), Size(0))) }
  for done, pour in pours {
    // The wet cells are just those that the drips so far have reached.
    invariant enamel.columns == columns_for(hollows)
    invariant every cell in 0..cell_count(hollows) {
      enamel.cells[cell] == is_reached_by(hollows, thickness, pours[..done], cell)
    }

    invariant caps.size == hollows.size
    invariant every member, cap in caps { cap.size == hollows[member].drip_count() }
    invariant every i, other in pours {
      caps[other.member][other.drip]
        == (if i < done { share(hollows, thickness, other) } else { 0 })
    }

    invariant caps.sum(cap => cap.sum()) == enamel.wet_cells()

    spec before = enamel.cells
    ink = enamel.flood(hollows[pour.member].puddle_after(thickness, pour.drip))
    proof takes_its_share(hollows, thickness, pours, done, before, enamel.cells)
    caps[pour.member][pour.drip] = ink
  }

  proof fills_it(hollows, thickness, pours, enamel.cells)
  caps
}

fn in_order_of_landing(hollows: [Hollow]) -> List<Pour> {
  claim is_order_of_landing(hollows, result)

  all_pours(hollows).sorted_by(pour => hollows[pour.member].delay + drips.lands_at(pour.drip))
}

fn all_pours(hollows: [Hollow]) -> List<Pour> {
  claim lists_up_to(hollows, result, hollows.size, 0)

  var pours = List<Pour>()
  for member, hollow in hollows {
    for drip in 0..hollow.drip_count() {
      invariant lists_up_to(hollows, pours, member, drip)

      pours.push(Pour { member, drip })
    }
  }

  pours
}

// The rest of this file defines the words that the claims use.

// Each drip of the cap carries a microlitre for each cell that it's the first to reach.
pub spec fn holds_its_share(
  hollows: [Hollow],
  thickness: Thickness,
  member: Int,
  cap: [Size],
) -> Bool {
  0 <= member < hollows.size
    and cap.size == hollows[member].drip_count()
    and every drip, ink in cap { ink == share(hollows, thickness, Pour { member, drip }) }
}

// A microlitre for each cell that any drip reaches.
pub spec fn ink_to_fill(hollows: [Hollow], thickness: Thickness) -> Int {
  opaque
  range_list(0, cell_count(hollows)).count(cell => is_reached(hollows, thickness, cell))
}

spec fn is_reached(hollows: [Hollow], thickness: Thickness, cell: Int) -> Bool {
  any pour: Pour { reaches(hollows, thickness, pour, cell) }
}

spec fn share(hollows: [Hollow], thickness: Thickness, pour: Pour) -> Int {
  opaque
  range_list(0, cell_count(hollows))
    .count(cell => is_first_to_reach(hollows, thickness, pour, cell))
}

spec fn is_first_to_reach(hollows: [Hollow], thickness: Thickness, pour: Pour, cell: Int) -> Bool {
  reaches(hollows, thickness, pour, cell) and every other: Pour {
    if lands_before(hollows, other, pour) { not reaches(hollows, thickness, other, cell) }
  }
}

// Whether the drip's own puddle covers the cell once that drip has run in.
spec fn reaches(hollows: [Hollow], thickness: Thickness, pour: Pour, cell: Int) -> Bool {
  opaque

  claim if result { is_a_drip(hollows, pour) }

  is_a_drip(hollows, pour)
    and if hollows[pour.member].puddle_after(thickness, pour.drip) returns puddle {
      if columns_for(hollows) returns columns { enamel.covers(puddle, columns, cell) }
    }
}

// Of two drips that land together, the earlier member's counts as first.
spec fn lands_before(hollows: [Hollow], a: Pour, b: Pour) -> Bool {
  if not (is_a_drip(hollows, a) and is_a_drip(hollows, b)) { return false }
  lead = hollows[b.member].delay - hollows[a.member].delay + (b.drip - a.drip) * drips.drip_ms
  lead > 0 or (lead == 0 and a.member < b.member)
}

spec fn is_a_drip(hollows: [Hollow], pour: Pour) -> Bool {
  0 <= pour.member < hollows.size and 0 <= pour.drip < hollows[pour.member].drip_count()
}
