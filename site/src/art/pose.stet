// The shape, size and place of a mushroom's cap at a given time.
import ../rules/drips
import ../rules/enamel { microlitres_per_square_mm }
import ../rules/family { Mushroom }
import ../rules/geometry { Point, ratio }
import ./cap { Cap }

// A cap isn't solid ink, so it covers this many times as much of the wall as its ink will.
const fluffiness = 1.35

pub const curled_ms = drips.falls_at(1)

pub data Pose { cap: Cap, top: Point, scale: F64, lip: Point }

// The cap's area follows the ink that it still holds. It melts upward from the rim, and leans as it
// shrinks to keep its lip over the place where the drips have to land.
pub fn of(mushroom: Mushroom, time: Int) -> Pose {
  side = mushroom.stance.side
  closed = cap_at(mushroom, 0)
  top_y = mushroom.stance.lip_y - closed.lip(side).y * scale_to_hold(closed, mushroom.measure())

  cap = cap_at(mushroom, time - mushroom.start)
  scale = scale_to_hold(cap, mushroom.in_cap(time))
  to_lip = cap.lip(side) * scale
  top = Point(mushroom.hollow.landing().x - to_lip.x, top_y)
  Pose { cap, top, scale, lip: top + to_lip }
}

fn cap_at(mushroom: Mushroom, age: Int) -> Cap {
  opened = ratio(age, drips.opening_ms).clamp(0.0, 1.0)
  curled = ratio(age - drips.opening_ms, curled_ms - drips.opening_ms).clamp(0.0, 1.0)
  Cap {
    ripeness: opened + curled,
    stretch: 0.58 + mushroom.hollow.length() * 0.0105,
    lean: mushroom.stance.lean,
    seed: mushroom.stance.seed,
  }
}

fn scale_to_hold(cap: Cap, ink: Int) -> F64 {
  (F64(ink) / microlitres_per_square_mm * fluffiness / cap.outline().area()).sqrt()
}
