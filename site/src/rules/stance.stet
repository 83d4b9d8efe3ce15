// Where a mushroom stands. Drips fall straight down, so one lip of its cap has to hang over the
// middle of its hollow. Which lip, and how high, is free. That's used to spread the crowd out, and
// so to hide the shapes of the letters.
import ./geometry { Point, mix }
import ./hollow { Hollow }
import ./layout
import ./motif { Motif, Site }
import ./scatter { scatter, wobble }

const shortest_fall = 20.0
const highest_lip = -34.0
const heights = 8
const tries = 2 * heights
const second_thoughts = 2

// A cap's real size isn't used, so that the mushrooms stay where they are when the lettering is
// thickened.
const usual_half_width = 12.0

fn usual_half_height(hollow: Hollow) -> F64 { 10.0 + 0.4 * hollow.length() }

// `side` is 1 if the right lip drips, and -1 if the left does. `lean` is in radians.
pub data Stance { root: Point, side: F64, lip_y: F64, lean: F64, seed: Int }

// A cap that has been placed, with its middle on the wall.
data Spot { middle: Point, half_height: F64 }

pub type Crowd { spots: List<Spot> }

pub fn Crowd.new() -> Crowd { Crowd { spots: [] } }

// A stance for each of a family's mushrooms. An early one may take the only place where a later one
// can stand, and be hidden behind it. So they all choose again, once they can see each other.
pub fn Crowd.join(edit self, site: Site, hollows: [Hollow]) -> List<Stance> {
  first = @spots.size
  var stances = List<Stance>()
  for i, hollow in hollows { stances.push(@find_room(site, hollow, first + i)) }
  for _ in 0..second_thoughts {
    for i, hollow in hollows {
      _ = @spots.remove(first + i)
      stances[i] = @find_room(site, hollow, first + i)
    }
  }

  stances
}

// Tries several stances, and takes the one that has the most room.
fn Crowd.find_room(edit self, site: Site, hollow: Hollow, place: Int) -> Stance {
  stances = List.filled_by(tries, attempt => propose(site, hollow, place, attempt))
  best = stances.max_by(it => @room_for(spot(site, hollow, it), site.motif))
    else panic("there are tries")
  @spots.insert(place, spot(site, hollow, best))
  best
}

fn propose(site: Site, hollow: Hollow, seed: Int, attempt: Int) -> Stance {
  landing = hollow.landing()
  side = if attempt % 2 == 0 { 1.0 } else { -1.0 }

  // Each side tries every band of heights, since tries that fell anywhere could all miss the gaps.
  height = (F64(attempt / 2) + scatter(seed, attempt)) / F64(heights)

  // A button stays close to its dot.
  headroom = if hollow.length() == 0.0 { 0.0 } else { landing.y - highest_lip }
  fall = mix(shortest_fall, headroom.clamp(shortest_fall, site.motif.longest_fall(hollow)), height)

  clump = site.motif.clump_x(hollow)
  outward = landing.x - side * usual_half_width - clump
  root = Point(clump + outward * 0.42 + 4.0 * wobble(seed, tries), layout.ledge_y)
  Stance { root, side, lip_y: landing.y - fall, lean: outward * 0.003, seed }
}

fn spot(site: Site, hollow: Hollow, stance: Stance) -> Spot {
  lip = site.origin + Point(hollow.landing().x, stance.lip_y)
  half_height = usual_half_height(hollow)
  Spot { middle: lip - Point(stance.side * usual_half_width, half_height), half_height }
}

// The distance to the nearest cap. Caps are taller than they're wide, so height counts for less.
fn Crowd.room_for(self, own: Spot, motif: Motif) -> F64 {
  var room = F64.infinity()
  for other in @spots {
    apart = other.middle - own.middle
    overhang = motif.overhang(own.half_height - other.half_height)
    room = min(room, Point(apart.x, max(0.0, apart.y.abs() - overhang) * 0.6).length())
  }

  room
}
