// Names one mushroom on a wall.
import ./wall { Letter, Wall }

pub data Pick { letter: Int, member: Int }

// The mushroom that's `step` along from this one in reading order, going round at the ends. With
// none picked yet, going forward starts at the first, and going back at the last.
pub fn along(wall: Wall, from: Pick?, step: Int) -> Pick? {
  // This brings each underline up behind its own word.
  picks = all_on(wall).sorted_by(it => wall.letters[it.letter].patch)
  place = picks.find_where(it => it == from) else {
    return if step > 0 { picks.first() } else { picks.last() }
  }

  picks[(place + step).floor_mod(picks.size)]
}

// Finds a mushroom again on a wall of another shape. An underline may be broken into other lines
// there, so it's the one that's as far along, or else the last.
pub fn carried(picked: Pick, from: Wall, to: Wall) -> Pick? {
  require picked.is_on(from)

  // It's on the new wall, in the same word, and in an underline just if it was before.
  claim if result is some(found) {
    found.is_on(to) and are_akin(to.letters[found.letter], from.letters[picked.letter])
  }

  // It's only let go if there's no such mushroom.
  claim if result is none {
    every letter in to.letters {
      letter.mushrooms.is_empty() or not are_akin(letter, from.letters[picked.letter])
    }
  }

  family = from.letters[picked.letter]
  before = all_on(from).filter(it => are_akin(from.letters[it.letter], family))
  after = all_on(to).filter(it => are_akin(to.letters[it.letter], family))
  place = before.find(picked) else panic("it's akin to itself")
  if place < after.size { after[place] } else { after.last() }
}

fn are_akin(a: Letter, b: Letter) -> Bool {
  a.patch == b.patch and a.glyph.is_underline == b.glyph.is_underline
}

fn Pick.is_on(self, wall: Wall) -> Bool {
  0 <= @letter < wall.letters.size and 0 <= @member < wall.letters[@letter].mushrooms.size
}

fn all_on(wall: Wall) -> List<Pick> {
  claim every it in result { it.is_on(wall) }
  claim every letter, family in wall.letters {
    family.mushrooms.is_empty() or result.has(Pick { letter, member: 0 })
  }

  var picks = List<Pick>()
  for letter, family in wall.letters {
    for member in 0..family.mushrooms.size { picks.push(Pick { letter, member }) }
  }

  picks
}
