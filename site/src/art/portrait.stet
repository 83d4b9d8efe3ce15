// Frames a mushroom and its motif for the card.
import ../rules/family { Family, Mushroom }
import ../rules/geometry { Point }
import ../rules/hollow { Thickness }
import ./pose
import ./stalk

const step_ms = 50

// This leaves room for the lines round the shapes, and for what moves between two steps.
const margin = Point(4.0, 4.0)

// The top left corner and the size of a box that holds them both, all through the melt.
pub fn frame(family: Family, mushroom: Mushroom, thickness: Thickness) -> (Point, Point) {
  framed: List<Mushroom> = if family.motif.is_shown_whole() { family.mushrooms } else { [mushroom] }
  var points = framed.flat_map(it => it.hollow.puddle(thickness, 1.0).polygon())
  for time in mushroom.start..mushroom.bowed_at() + step_ms by step_ms {
    posed = pose.of(mushroom, time)
    points.append(posed.cap.extent().map(point => posed.top + point * posed.scale))
    points.append(stalk.extent(mushroom, time))
  }

  var low = points[0], high = points[0]
  for point in points {
    low = Point(min(low.x, point.x), min(low.y, point.y))
    high = Point(max(high.x, point.x), max(high.y, point.y))
  }

  (low - margin, high - low + margin * 2.0)
}
