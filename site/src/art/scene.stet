// What each mushroom adds to the picture at a given time. Nothing here knows whether it's being
// drawn on the page or written to a poster.
import ../rules/geometry { Point }
import ../rules/hollow { Thickness }
import ../rules/wall { Mushroom }
import ./paint { Mark, Paint }
import ./pools
import ./pose
import ./stalk
import ./thread
import ./path

// From back to front. A layer is drawn for every mushroom before the next begins. That's what joins
// the puddles up: the gloss hides all of the shine but a crescent, which runs on from one to the
// next.
pub table Layer | opacity: F64 {
  hollow_edges  | 0.42
  hollows       | 0.15
  stalks        | 1.0
  puddles       | 1.0
  drips         | 1.0
  shine         | 1.0
  gloss         | 1.0
  caps          | 1.0
}

// The marks are scaled, and then moved to `at` in their letter.
pub data Figure { marks: List<Mark>, at: Point = Point(0.0, 0.0), scale: F64 = 1.0 }

pub fn figure(layer: Layer, mushroom: Mushroom, thickness: Thickness, time: Int) -> Figure {
  match layer {
    :hollow_edges => shifted(:hollow_edge, pools.damp(mushroom, thickness, time), 1.2)
    :hollows => shifted(:hollow, pools.damp(mushroom, thickness, time), -0.5)
    :stalks => Figure { marks: stalk.marks(mushroom, time) }
    :puddles => shifted(:ink, pools.puddle(mushroom, thickness, time), 0.0)
    :drips => drip(mushroom, time)
    :shine => shifted(:shine, pools.shine(mushroom, thickness, time), -1.0)
    :gloss => shifted(:gloss, pools.shine(mushroom, thickness, time), 0.0)
    :caps => cap(mushroom, time)
  }
}

fn drip(mushroom: Mushroom, time: Int) -> Figure {
  lip = pose.of(mushroom, time).lip
  gap = mushroom.hollow.landing().y - lip.y
  Figure { marks: [Mark(:ink, thread.of(mushroom, gap, time))], at: lip }
}

fn cap(mushroom: Mushroom, time: Int) -> Figure {
  posed = pose.of(mushroom, time)
  Figure { marks: posed.cap.marks(), at: posed.top, scale: posed.scale }
}

// The light comes from the top left, so a positive shift is away from it.
fn shifted(paint: Paint, take path: Text, shift: F64) -> Figure {
  Figure { marks: [Mark(paint, path)], at: Point(shift, shift) }
}

// Picks out one mushroom: a ring round its cap, the line that its drips fall down, and its hollow.
pub fn tracing(mushroom: Mushroom, thickness: Thickness, time: Int) -> List<Mark> {
  posed = pose.of(mushroom, time)
  ring = posed.cap.outline().scaled(posed.scale).moved(posed.top)
  landing = mushroom.hollow.landing()
  [
    Mark(:promise, path.of(mushroom.hollow.puddle(thickness, 1.0))),
    Mark(
      :pointer,
      path.of(ring) + "M{path.pairs([posed.lip, landing])}" + path.circle(landing, 1.2),
    ),
  ]
}
