// The hollows, the puddles in them, and the shine on those.
import ../rules/drips
import ../rules/geometry { ratio }
import ../rules/hollow { Thickness }
import ../rules/outline { Rib }
import ../rules/wall { Mushroom }
import ./path

pub const dampening_ms = drips.falls_at(3)

// The shine is drawn this far inside the puddle at least, so that it can be shifted toward the
// light by less than that and never reach the edge.
const shine_inset = 1.5

pub fn damp(mushroom: Mushroom, thickness: Thickness, time: Int) -> Text {
  path.of(mushroom.hollow.puddle(thickness, part_showing(mushroom, time)))
}

// A dry hollow can't be seen, or it would give the words away. It shows as its mushroom ripens.
fn part_showing(mushroom: Mushroom, time: Int) -> F64 {
  claim if time <= mushroom.start { result == 0.0 }
  claim if time >= mushroom.start + dampening_ms { result == 1.0 }

  dampness = ratio((time - mushroom.start).clamp(0, dampening_ms), dampening_ms)
  dampness * dampness
}

pub fn puddle(mushroom: Mushroom, thickness: Thickness, time: Int) -> Text {
  path.of(mushroom.hollow.puddle(thickness, mushroom.fullness(time)))
}

pub fn shine(mushroom: Mushroom, thickness: Thickness, time: Int) -> Text {
  ribs = mushroom.hollow.ribs(thickness, mushroom.fullness(time))
  inner = ribs.map(rib => Rib { ..rib, radius: max(0.0, rib.radius * 0.76 - shine_inset) })
  path.of(outline.ribbon(inner))
}
