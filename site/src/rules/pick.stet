// Names one mushroom on a wall.
import ./family { Family }
import ./wall { Wall }

// A place among the wall's families, and one among that family's mushrooms.
pub data Pick { family: Int, member: Int }

// The mushroom that's `step` along from this one in reading order, going round at the ends. With
// none picked yet, going forward starts at the first, and going back at the last.
pub fn along(wall: Wall, from: Pick?, step: Int) -> Pick? {
  // This brings each underline up behind its own word.
  picks = all_on(wall).sorted_by(it => wall.families[it.family].patch)
  place = picks.find_where(it => it == from) else {
    return if step > 0 { picks.first() } else { picks.last() }
  }

  picks[(place + step).floor_mod(picks.size)]
}

// Finds a mushroom again on a wall of another shape. An underline may be broken into other lines
// there, so it's the one that's as far along, or else the last.
pub fn carried(picked: Pick, from: Wall, to: Wall) -> Pick? {
  require picked.is_on(from)

  // It's on the new wall, in the same word, and in an underline just if it was before.
  claim if result is some(found) {
    found.is_on(to) and are_akin(to.families[found.family], from.families[picked.family])
  }

  // It's only let go if there's no such mushroom.
  claim if result is none {
    every family in to.families {
      family.mushrooms.is_empty() or not are_akin(family, from.families[picked.family])
    }
  }

  own = from.families[picked.family]
  before = all_on(from).filter(it => are_akin(from.families[it.family], own))
  after = all_on(to).filter(it => are_akin(to.families[it.family], own))
  place = before.find(picked) else panic("it's akin to itself")
  if place < after.size { after[place] } else { after.last() }
}

fn are_akin(a: Family, b: Family) -> Bool { a.patch == b.patch and a.motif.is_same_kind(b.motif) }

fn Pick.is_on(self, wall: Wall) -> Bool {
  0 <= @family < wall.families.size and 0 <= @member < wall.families[@family].mushrooms.size
}

fn all_on(wall: Wall) -> List<Pick> {
  claim every it in result { it.is_on(wall) }
  claim every i, family in wall.families {
    family.mushrooms.is_empty() or result.has(Pick { family: i, member: 0 })
  }

  var picks = List<Pick>()
  for i, family in wall.families {
    for member in 0..family.mushrooms.size { picks.push(Pick { family: i, member }) }
  }

  picks
}
