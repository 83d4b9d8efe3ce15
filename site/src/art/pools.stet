// The hollows, the puddles in them, and the shine on those.
import ../rules/drips
import ../rules/family { Mushroom }
import ../rules/geometry { ratio }
import ../rules/hollow { Thickness }
import ../rules/outline { Rib }
import ./path

// A hollow is whole once its first drip has run in, so the puddle has a groove to creep along.
pub const dampening_ms = drips.falls_at(1)

// The shine is drawn this far inside the puddle at least, so that it can be shifted toward the
// light by less than that and never reach the edge.
const shine_inset = 1.5

// Likewise, a hollow's floor is shifted away from the light.
const floor_inset = 1.3

pub fn damp(mushroom: Mushroom, thickness: Thickness, time: Int) -> Text {
  path.of(mushroom.hollow.puddle(thickness, part_showing(mushroom, time)))
}

pub fn floor(mushroom: Mushroom, thickness: Thickness, time: Int) -> Text {
  narrowed(mushroom.hollow.ribs(thickness, part_showing(mushroom, time)), 0.95, floor_inset)
}

// A dry hollow can't be seen, or it would give the words away. It shows as its mushroom ripens.
fn part_showing(mushroom: Mushroom, time: Int) -> F64 {
  claim if time <= mushroom.start { result == 0.0 }
  claim if time >= mushroom.start + dampening_ms { result == 1.0 }

  dampness = ratio((time - mushroom.start).clamp(0, dampening_ms), dampening_ms)
  dampness * dampness
}

pub fn puddle(mushroom: Mushroom, thickness: Thickness, time: Int) -> Text {
  path.of(mushroom.hollow.puddle(thickness, mushroom.fullness(time)))
}

pub fn shine(mushroom: Mushroom, thickness: Thickness, time: Int) -> Text {
  narrowed(mushroom.hollow.ribs(thickness, mushroom.fullness(time)), 0.76, shine_inset)
}

fn narrowed(ribs: [Rib], part: F64, inset: F64) -> Text {
  inner = ribs.map(rib => Rib { ..rib, radius: max(0.0, rib.radius * part - inset) })
  path.of(outline.ribbon(inner))
}
