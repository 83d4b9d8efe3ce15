// Works out how much ink each mushroom of a letter needs, by rehearsing the melt. Every drip is
// poured on dry enamel in the order that it will land, and is given just the ink that it took.
import ./drips
import ./enamel { Enamel }
import ./geometry { ratio }
import ./hollow { Hollow, Thickness }

data Pour { member: Int, drip: Int }

// The ink in each drip of each hollow's mushroom.
pub fn measure(hollows: [Hollow], thickness: Thickness) -> List<List<Size>> {
  var enamel = Enamel()
  rehearse(hollows, thickness, edit enamel)
}

fn rehearse(hollows: [Hollow], thickness: Thickness, edit enamel: Enamel) -> List<List<Size>> {
  claim result.size == hollows.size

  // Between them, the caps hold exactly the ink that the letter takes.
  claim result.sum(cap => cap.sum()) == enamel.wet_cells() - old enamel.wet_cells()

  var caps = List.filled(hollows.size, List<Size>())
  for pour in in_order_of_landing(hollows) {
    hollow = hollows[pour.member]
    ink = enamel.flood(hollow.puddle(thickness, ratio(pour.drip + 1, hollow.drip_count())))
    caps[pour.member].push(ink)
  }

  caps
}

fn in_order_of_landing(hollows: [Hollow]) -> List<Pour> {
  var pours = List<Pour>()
  for member, hollow in hollows {
    for drip in 0..hollow.drip_count() { pours.push(Pour { member, drip }) }
  }

  pours.sorted_by(pour => hollows[pour.member].delay + drips.lands_at(pour.drip))
}
