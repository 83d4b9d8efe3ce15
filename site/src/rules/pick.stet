// Names one mushroom on a wall.
import ./wall { Wall }

pub data Pick { letter: Int, member: Int }

// The mushroom that's `step` along from this one in reading order, going round at the ends. With
// none picked yet, going forward starts at the first, and going back at the last.
pub fn along(wall: Wall, from: Pick?, step: Int) -> Pick? {
  var picks = List<Pick>()
  for letter, family in wall.letters {
    for member in 0..family.mushrooms.size { picks.push(Pick { letter, member }) }
  }

  // This brings each underline up behind its own word.
  picks.sort_by(it => wall.letters[it.letter].patch)
  place = picks.find_where(it => it == from) else {
    return if step > 0 { picks.first() } else { picks.last() }
  }

  picks[(place + step).floor_mod(picks.size)]
}
