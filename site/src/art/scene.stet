// What each mushroom adds to the picture at a given time. Nothing here knows whether it's being
// drawn on the page or written to a poster.
import ../rules/family { Mushroom }
import ../rules/geometry { Point }
import ../rules/hollow { Thickness }
import ./paint { Mark }
import ./path
import ./pools
import ./pose
import ./stalk
import ./thread

// From back to front. A layer is drawn for every mushroom before the next begins. That's what joins
// the puddles up: the gloss hides all of the shine but a crescent, which runs on from one to the
// next. In the same way, the floors hide all of the hollows but their shaded walls.
pub type Layer =
  | hollow_edges
  | hollows
  | hollow_floors
  | stalks
  | puddles
  | drips
  | shine
  | gloss
  | caps

// A layer's marks are scaled, and then moved to `at` from their family's origin.
pub data Place { at: Point = Point(0.0, 0.0), scale: F64 = 1.0 }

pub fn Place.transform(self) -> Text { "translate({path.pair(@at)}) scale({@scale.to_fixed(3)})" }

pub fn marks(layer: Layer, mushroom: Mushroom, thickness: Thickness, time: Int) -> List<Mark> {
  match layer {
    :hollow_edges => [Mark(:hollow_edge, pools.damp(mushroom, thickness, time))]
    :hollows => [Mark(:hollow, pools.damp(mushroom, thickness, time))]
    :hollow_floors => [Mark(:hollow_floor, pools.floor(mushroom, thickness, time))]
    :stalks => stalk.marks(mushroom, time)
    :puddles => [Mark(:ink, pools.puddle(mushroom, thickness, time))]
    :drips => [Mark(:ink, thread.of(mushroom, time))]
    :shine => [Mark(:shine, pools.shine(mushroom, thickness, time))]
    :gloss => [Mark(:gloss, pools.shine(mushroom, thickness, time))]
    :caps => pose.of(mushroom, time).cap.marks()
  }
}

// The small shifts light the wall from the top left.
pub fn place(layer: Layer, mushroom: Mushroom, time: Int) -> Place {
  match layer {
    :hollow_edges => Place { at: Point(1.2, 1.2) }
    :hollow_floors => Place { at: Point(0.9, 0.9) }
    :shine => Place { at: Point(-1.0, -1.0) }
    :hollows | :stalks | :puddles | :gloss => Place {}
    :drips => Place { at: pose.of(mushroom, time).lip }
    :caps => {
      posed = pose.of(mushroom, time)
      Place { at: posed.top, scale: posed.scale }
    }
  }
}

// Picks out one mushroom: a ring round its cap, the line that its drips fall down, and its hollow.
pub fn tracing(mushroom: Mushroom, thickness: Thickness, time: Int) -> List<Mark> {
  posed = pose.of(mushroom, time)
  ring = posed.cap.outline().scaled(posed.scale).moved(posed.top)
  landing = mushroom.hollow.landing()
  [
    Mark(:promise, path.of(mushroom.hollow.puddle(thickness, 1.0))),
    Mark(
      :pointer,
      path.of(ring) + "M{path.pairs([posed.lip, landing])}" + path.circle(landing, 1.2),
    ),
  ]
}
