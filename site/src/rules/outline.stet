// Smooth closed shapes. The same outline of a puddle is both measured and drawn, so the ink that's
// counted is the ink that's seen.
import math { pi }
import ./geometry { Point, ratio }

const sides_in_a_curve = 8

// A place along the middle of a ribbon, with the ribbon's direction and half its width there.
pub data Rib { at: Point, heading: Point, radius: F64 }

// A quadratic Bézier curve.
pub data Curve { from: Point, control: Point, to: Point }

pub data Outline { curves: List<Curve> }

// The outline that passes through each of these points and back to the first. Each curve goes
// through three of them, so only a point at an even position can be a corner.
pub fn through(points: [Point]) -> Outline {
  require points.size % 2 == 0

  var curves = List<Curve>()
  for i in 0..points.size by 2 {
    (from, to) = (points[i], points[(i + 2) % points.size])
    curves.push(Curve { from, control: points[i + 1] * 2.0 - from.toward(to, 0.5), to })
  }

  Outline { curves }
}

// A ribbon with round ends. Every ribbon winds the same way, so several can share one SVG path.
pub fn ribbon(ribs: [Rib]) -> Outline {
  require ribs.size % 2 == 1

  var points = ribs.map(rib => rib.edge(-0.5))
  for step in 1..8 { points.push(ribs[ribs.size - 1].edge(ratio(step, 8) - 0.5)) }
  for rib in reverse ribs { points.push(rib.edge(0.5)) }
  for step in 1..8 { points.push(ribs[0].edge(ratio(step, 8) + 0.5)) }
  through(points)
}

fn Rib.edge(self, half_turns: F64) -> Point { @at + @heading.turned(half_turns * pi) * @radius }

pub fn Outline.moved(self, by: Point) -> Outline {
  curves = @curves.map(it => Curve { from: it.from + by, control: it.control + by, to: it.to + by })
  Outline { curves }
}

pub fn Outline.scaled(self, by: F64) -> Outline {
  curves = @curves.map(it => Curve { from: it.from * by, control: it.control * by, to: it.to * by })
  Outline { curves }
}

pub fn Outline.polygon(self) -> List<Point> {
  var corners = List<Point>()
  for curve in @curves {
    for side in 0..sides_in_a_curve { corners.push(curve.at(ratio(side, sides_in_a_curve))) }
  }

  corners
}

fn Curve.at(self, part: F64) -> Point {
  @from.toward(@control, part).toward(@control.toward(@to, part), part)
}

// In square millimetres. A curve adds two thirds of its control triangle to the area of its chord.
pub fn Outline.area(self) -> F64 {
  var twice = 0.0
  for curve in @curves {
    bulge = cross(curve.control - curve.from, curve.to - curve.from)
    twice += cross(curve.from, curve.to) + bulge * 2.0 / 3.0
  }

  twice.abs() / 2.0
}

fn cross(a: Point, b: Point) -> F64 { a.x * b.y - a.y * b.x }

test "a straight ribbon is a rectangle and two half circles" {
  heading = Point(1.0, 0.0)
  ribs = List.filled_by(3, i => Rib { at: heading * F64(20 * i), heading, radius: 10.0 })
  expect ribbon(ribs).area().is_near(800.0 + 314.2, 0.5)
}
