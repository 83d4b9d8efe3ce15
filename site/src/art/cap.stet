// A cap, drawn at a standard size with its top at 0,0. A place on it is given by how far `across`
// it is, from -1 to 1, and by its `row`, from 0 at the top to 7 at the rim.
import ../rules/geometry { Point, ratio }
import ../rules/outline { Outline }
import ../rules/scatter { scatter, wobble }
import ./paint { Mark }
import ./path

const rim_row = 7
const fringe_steps = 10
const shadow_offset = Point(3.0, 3.5)

// The half width and the depth of each row, when the cap is closed, open and curled.
const profiles = [
  [(0, 0), (7, 3), (10, 8), (12, 15), (13, 24), (14, 33), (14, 41), (13, 49)],
  [(0, 0), (7, 2), (11, 7), (14, 14), (16, 21), (18, 28), (21, 35), (25, 40)],
  [(0, 0), (7, 2), (12, 6), (15, 12), (18, 18), (21, 24), (25, 28), (31, 29)],
]

// `ripeness` goes from 0 to 2 through the three profiles, and `stretch` scales the height.
pub data Cap { ripeness: F64, stretch: F64, lean: F64, seed: Int }

pub fn Cap.lip(self, side: F64) -> Point { @spot(side, F64(rim_row)) }

pub fn Cap.outline(self) -> Outline {
  outline.through(@side(1.0) + @fringe() + @side(-1.0).reversed() + [@spot(0.0, 0.0)])
}

pub fn Cap.marks(self) -> List<Mark> {
  [
    Mark(:shadow, path.of(@outline().moved(shadow_offset))),
    Mark(:cap, path.of(@outline())),
    Mark(:cap_shade, path.of(@shade())),
    Mark(:blush, path.of(@stain(3.6))),
    Mark(:scales, @scales()),
    Mark(:crown, path.of(@crown())),
    Mark(:ink, path.of(@stain(5.0))),
    Mark(:ink, path.of(@curl(-1.0)) + path.of(@curl(1.0))),
  ]
}

// Points that reach as far as any of its marks.
pub fn Cap.extent(self) -> List<Point> {
  shapes = [@outline(), @outline().moved(shadow_offset), @curl(-1.0), @curl(1.0)]
  furthest_scales = [-1.35, 1.35].flat_map(across => @side(across)[1..rim_row - 1])
  shapes.flat_map(shape => shape.polygon()) + furthest_scales
}

fn Cap.spot(self, across: F64, row: F64) -> Point {
  above = row.floor().to_int_clamped(0, rim_row - 1)
  edge = @edge(above).toward(@edge(above + 1), row - F64(above))

  // Each row sags in the middle, since the cap is round.
  sag = 0.17 * edge.x * (1.0 - across * across)
  Point(across * edge.x, edge.y * @stretch + sag).turned(@lean)
}

fn Cap.edge(self, row: Int) -> Point {
  stage = if @ripeness < 1.0 { 0 } else { 1 }
  (from, to) = (profiles[stage][row], profiles[stage + 1][row])
  Point(F64(from.0), F64(from.1)).toward(Point(F64(to.0), F64(to.1)), @ripeness - F64(stage))
}

// A line down the cap, from just below the top to the rim.
fn Cap.side(self, across: F64) -> List<Point> {
  List.filled_by(rim_row, i => @spot(across, F64(i + 1)))
}

// The ragged edge between the lips, from right to left.
fn Cap.fringe(self) -> List<Point> {
  List.filled_by(fringe_steps - 1, i => {
    hang = if i % 2 == 0 { 1.0 + (0.8 + 1.6 * @ripeness) * scatter(@seed, i) } else { 0.0 }
    @spot(across_fringe(i + 1), F64(rim_row)) + Point(0.0, hang)
  })
}

fn across_fringe(step: Int) -> F64 { 1.0 - 2.0 * ratio(step, fringe_steps) }

fn Cap.shade(self) -> Outline {
  outline.through(
    @side(1.0) + [@spot(0.7, F64(rim_row))] + @side(0.4).reversed() + [@spot(0.7, 0.8)]
  )
}

// A band that climbs from the rim toward this row as the cap ripens. A closed cap has none.
fn Cap.stain(self, highest_row: F64) -> Outline {
  rim = [@lip(1.0)] + @fringe() + [@lip(-1.0)]
  top = List.filled_by(rim.size, i => {
    reach = @spot(across_fringe(i), highest_row + 0.9 * F64(i % 2) * scatter(@seed, 20 + i))
    rim[i].toward(reach, min(@ripeness * 0.6, 0.3 + @ripeness * 0.3))
  })

  last = rim.size - 1
  outline.through(
    rim + [rim[last].toward(top[last], 0.5)] + top.reversed() + [rim[0].toward(top[0], 0.5)]
  )
}

fn Cap.crown(self) -> Outline {
  hem = List.filled_by(7, i => @spot(1.0 - ratio(i, 3), if i % 2 == 0 { 1.15 } else { 1.7 }))
  outline.through(hem + [@spot(0.0, 0.0) - Point(0.0, 0.4)])
}

// The shaggy scales are in staggered rows, and the outer ones stick out past the cap's edge.
fn Cap.scales(self) -> Text {
  var scales = ""
  for row in 2..6 {
    count = if row % 2 == 0 { 3 } else { 4 }
    for i in 0..count {
      salt = 40 + row * 4 + i
      across = (ratio(2 * i, count - 1) - 1.0) * 0.76 + 0.1 * wobble(@seed, salt)
      scales.add(@scale(across, F64(row) + 0.35 * wobble(@seed, salt + 40)))
    }
  }

  scales
}

fn Cap.scale(self, across: F64, row: F64) -> Text {
  (left, right) = (@spot(across - 0.2, row), @spot(across + 0.2, row))
  tip = @spot(across * 1.55, row + 0.8)
  (left_bend, right_bend) = (@spot(across - 0.14, row + 0.6), @spot(across + 0.14, row + 0.6))
  "M{path.pair(left)}Q{path.pairs([left_bend, tip, right_bend, right])}"
}

// The rim rolls up and over at each lip.
fn Cap.curl(self, side: F64) -> Outline {
  size = max(0.0, @ripeness - 1.0)
  scroll = [
    (-4.0, 0.5), (2.5, 0.5), (6.0, -4.0), (4.0, -8.5), (-1.0, -7.0), (2.0, -6.2), (3.0, -4.0),
    (1.0, -2.4), (-4.0, -3.5), (-4.0, -1.5),
  ]
  outline.through(scroll.map(((x, y)) => @lip(side) + Point(x * side, y) * size))
}
