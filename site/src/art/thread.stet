// A drip: a bead of ink on a thread, which hangs from the cap's lip at 0,0.
import ../rules/drips { falling_ms, flowing_ms }
import ../rules/family { Mushroom }
import ../rules/geometry { Point, ratio }
import ./path
import ./pose

const bead_radius = 3.0

pub fn of(mushroom: Mushroom, time: Int) -> Text {
  gap = mushroom.hollow.landing().y - pose.of(mushroom, time).lip.y
  match drips.phase(mushroom.drips.size, time - mushroom.start) {
    :dry | :spent => shape(0.0, 0.0)
    :falling(_, ms) => shape(gap * ratio(ms, falling_ms).powi(2), ratio(ms, falling_ms).sqrt())
    :flowing(_, ms) => shape(gap, 1.0 - ratio(ms, flowing_ms).powi(2))
  }
}

fn shape(length: F64, size: F64) -> Text {
  bead = bead_radius * size
  (neck, thread) = (0.8 * bead, 0.22 * bead)
  waist = max(length - 4.0 * bead, length / 2.0)
  right = [
    Point(neck, -bead),
    Point(thread, min(bead, waist)),
    Point(thread, min(2.0 * bead, waist)),
    Point(thread, waist),
    Point(thread, max(waist, length - 2.0 * bead)),
    Point(bead, max(waist, length - bead)),
    Point(bead, length),
    Point(bead, length + 1.33 * bead),
  ]

  left = right.reversed().map(point => Point(-point.x, point.y))
  "M{path.pair(right[0])}C{path.pairs(right[1..])} {path.pairs(left)}Z"
}
