// Where a mushroom stands. Drips fall straight down, so one lip of its cap has to hang over the
// middle of its hollow. Which lip, and how high, is free. That's used to spread the crowd out, and
// so to hide the shapes of the letters.
import ./geometry { Point, mix }
import ./hollow { Hollow }
import ./layout { Placed }
import ./scatter { scatter, wobble }

const shortest_fall = 20.0
const longest_fall = 80.0
const highest_lip = -34.0
const heights = 8
const tries = 2 * heights
const second_thoughts = 2

// A cap's real size isn't used, so that the mushrooms stay where they are when the lettering is
// thickened.
const usual_half_width = 12.0

fn usual_half_height(hollow: Hollow) -> F64 { 10.0 + 0.4 * hollow.length() }

// `side` is 1 if the right lip drips, and -1 if the left does. `lean` is in radians.
pub data Stance { root: Point, side: F64, lip_y: F64, lean: F64, seed: Int }

// A cap that has been placed, with its middle on the wall.
data Spot { middle: Point, half_height: F64 }

pub type Crowd { spots: List<Spot> }

pub fn Crowd.new() -> Crowd { Crowd { spots: [] } }

// A stance for each of a letter's mushrooms. An early one may take the only place where a later one
// can stand, and be hidden behind it. So they all choose again, once they can see each other.
pub fn Crowd.join(edit self, letter: Placed, hollows: [Hollow]) -> List<Stance> {
  first = @spots.size
  var stances = List<Stance>()
  for i, hollow in hollows { stances.push(@find_room(letter, hollow, first + i)) }
  for _ in 0..second_thoughts {
    for i, hollow in hollows {
      _ = @spots.remove(first + i)
      stances[i] = @find_room(letter, hollow, first + i)
    }
  }

  stances
}

// Tries several stances, and takes the one that has the most room.
fn Crowd.find_room(edit self, letter: Placed, hollow: Hollow, place: Int) -> Stance {
  stances = List.filled_by(tries, attempt => propose(letter, hollow, place, attempt))
  best = stances.max_by(it => @room_for(spot(letter, hollow, it), letter.glyph.is_underline))
    else panic("there are tries")
  @spots.insert(place, spot(letter, hollow, best))
  best
}

fn propose(letter: Placed, hollow: Hollow, seed: Int, attempt: Int) -> Stance {
  landing = hollow.landing()
  side = if attempt % 2 == 0 { 1.0 } else { -1.0 }

  // Each side tries every band of heights, since tries that fell anywhere could all miss the gaps.
  height = (F64(attempt / 2) + scatter(seed, attempt)) / F64(heights)

  // A button stays close to its dot.
  headroom = if hollow.length() == 0.0 { 0.0 } else { landing.y - highest_lip }

  // An underline's caps come last, and need all of the crowd's height to find its gaps. One with a
  // long hollow is tall, so it has less.
  longest = if letter.glyph.is_underline { 180.0 - hollow.length() / 2.0 } else { longest_fall }
  fall = mix(shortest_fall, headroom.clamp(shortest_fall, longest), height)

  // A family fans out from one clump under the middle of its letter. An underline is too long for
  // that, so each of its mushrooms grows by its own hollow.
  clump = if letter.glyph.is_underline { landing.x } else { letter.glyph.width / 2.0 }
  outward = landing.x - side * usual_half_width - clump
  root = Point(clump + outward * 0.42 + 4.0 * wobble(seed, tries), layout.ledge_y)
  Stance { root, side, lip_y: landing.y - fall, lean: outward * 0.003, seed }
}

fn spot(letter: Placed, hollow: Hollow, stance: Stance) -> Spot {
  lip = letter.origin + Point(hollow.landing().x, stance.lip_y)
  half_height = usual_half_height(hollow)
  Spot { middle: lip - Point(stance.side * usual_half_width, half_height), half_height }
}

// The distance to the nearest cap. Caps are taller than they're wide, so height counts for less.
fn Crowd.room_for(self, own: Spot, is_underline: Bool) -> F64 {
  var room = F64.infinity()
  for other in @spots {
    apart = other.middle - own.middle

    // An underline's cap is in front of caps that can't move, so it keeps further from a small one.
    overhang = if is_underline { max(0.0, own.half_height - other.half_height) } else { 0.0 }
    room = min(room, Point(apart.x, max(0.0, apart.y.abs() - overhang) * 0.6).length())
  }

  room
}
