// A stalk holds its cap up until the ink has gone. Then it shrivels and takes a bow, which brings
// it down below the lettering.
import ../rules/family { Mushroom, bowing_ms }
import ../rules/geometry { Point, bezier, mix, ratio }
import ../rules/outline { Rib }
import ../rules/scatter { scatter, wobble }
import ../rules/stance { Stance }
import ./paint { Mark }
import ./path
import ./pose

const joints = 8
const up = Point(0.0, -1.0)
const moss_reach = Point(11.5, 5.5)

// The angle is clockwise from upright.
data Joint { length: F64, angle: F64 }

pub fn marks(mushroom: Mushroom, time: Int) -> List<Mark> {
  [Mark(:stalk, path.of(outline.ribbon(ribs(mushroom, time)))), Mark(:moss, moss(mushroom.stance))]
}

// Points that reach as far as the stalk and its moss.
pub fn extent(mushroom: Mushroom, time: Int) -> List<Point> {
  root = mushroom.stance.root
  outline.ribbon(ribs(mushroom, time)).polygon() + [root - moss_reach, root + moss_reach]
}

// Mixing the angles of the joints, and not their places, makes the stalk bend as it sinks.
fn ribs(mushroom: Mushroom, time: Int) -> List<Rib> {
  bow = eased(ratio(time - mushroom.melted_at(), bowing_ms).clamp(0.0, 1.0))
  girth = (1.5 + F64(mushroom.measure()).sqrt() * 0.027) * mix(1.0, 0.72, bow)
  var at = mushroom.stance.root
  var ribs: List<Rib> = [Rib { at, heading: up, radius: girth * 1.35 }]
  for i, standing in upright(mushroom, time) {
    bent = bowed(mushroom.stance, i)
    heading = up.turned(mix(standing.angle, bent.angle, bow))
    at += heading * mix(standing.length, bent.length, bow)
    ribs.push(Rib { at, heading, radius: girth * mix(1.1, 0.72, ratio(i, joints)) })
  }

  ribs
}

fn upright(mushroom: Mushroom, time: Int) -> List<Joint> {
  posed = pose.of(mushroom, time)
  (root, axis) = (mushroom.stance.root, up.turned(mushroom.stance.lean))
  neck = posed.top - axis * (2.0 + 6.0 * posed.scale)
  bend = (neck - root).length()
  (low, high) = (root + up * (0.2 * bend), neck - axis * (0.6 * bend))
  List.filled_by(joints, i => {
    step = bezier(root, low, high, neck, ratio(i + 1, joints))
      - bezier(root, low, high, neck, ratio(i, joints))
    Joint { length: step.length(), angle: step.x.atan2(-step.y) }
  })
}

// Each stalk bows away from the middle of its clump.
fn bowed(stance: Stance, joint: Int) -> Joint {
  side = if stance.lean < 0.0 { -1.0 } else { 1.0 }
  curl = mix(2.3, 3.5, scatter(stance.seed, 101)) * ratio(joint, joints - 1).powi(2)
  length = mix(30.0, 54.0, scatter(stance.seed, 102))
  Joint { length: length / F64(joints), angle: side * curl + stance.lean }
}

fn eased(part: F64) -> F64 { part * part * (3.0 - 2.0 * part) }

fn moss(stance: Stance) -> Text {
  start = stance.root + Point(-9.0 + 2.0 * wobble(stance.seed, 103), 3.0)
  "M{path.pair(start)}q-1 -7 5 -6q3 -6 8 -1q6 -1 5 7q-9 5 -18 0Z"
}
