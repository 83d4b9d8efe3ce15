// Measures SVG paths as a browser would fill them. It shares no method with the enamel's grid or
// with Outline.area, so that it can check them.
import ../rules/geometry { Point }

const steps_in_a_curve = 6
const strip_mm = 0.1

// Every number in an attribute, such as a path's data.
pub fn numbers_in(text: Str) -> List<F64> {
  var spaced = ""
  for symbol in text.chars {
    spaced.push_char(if symbol is '0'..='9' | '.' | '-' { symbol } else { ' ' })
  }

  spaced.split(' ').list().filter_map(word => word.to_float())
}

// The area inside a path of quadratic curves, summed in small steps.
pub fn area_inside(path: [F64]) -> F64 {
  var area = 0.0, x = path[0], y = path[1]
  for i in 0..path.size - 2 by 4 {
    for step in 1..=20 {
      t = F64(step) / 20.0
      (a, b, c) = ((1.0 - t) * (1.0 - t), 2.0 * t * (1.0 - t), t * t)
      next_x = a * path[i] + b * path[i + 2] + c * path[i + 4]
      next_y = a * path[i + 1] + b * path[i + 3] + c * path[i + 5]
      area += (next_x - x) * (next_y + y) / 2.0
      (x, y) = (next_x, next_y)
    }
  }

  area.abs()
}

// Whether all of a path is in one place, so that filling it shows nothing.
pub fn is_a_point(path: [F64]) -> Bool { path.chunks(2).all(pair => pair == path[..2]) }

// The corners of a path that has one M, and then a run of Q or of C curves.
pub fn flatten(path: Str) -> List<Point> {
  points = numbers_in(path).chunks(2).list().map(pair => Point(pair[0], pair[1]))
  degree = if path.has('C') { 3 } else { 2 }
  var corners: List<Point> = [points[0]]
  for first in 0..points.size - degree by degree {
    for step in 1..=steps_in_a_curve {
      corners.push(on_curve(points[first..=first + degree], F64(step) / F64(steps_in_a_curve)))
    }
  }

  corners
}

fn on_curve(controls: [Point], t: F64) -> Point {
  if controls.size == 1 { return controls[0] }
  on_curve(controls[..controls.size - 1], t) * (1.0 - t) + on_curve(controls[1..], t) * t
}

// Where an edge crosses a level line, and whether it's going down (1) or up (-1).
data Crossing { x: F64, winding: Int }

fn crossing(a: Point, b: Point, y: F64) -> Crossing? {
  if (a.y <= y) == (b.y <= y) { return none }
  Crossing {
    x: a.x + (b.x - a.x) * (y - a.y) / (b.y - a.y),
    winding: if a.y < b.y { 1 } else { -1 },
  }
}

pub fn fills(shape: [Point], point: Point) -> Bool {
  var winding = 0
  for i, corner in shape {
    found = crossing(corner, shape[(i + 1) % shape.size], point.y) else continue
    if found.x < point.x { winding += found.winding }
  }

  winding != 0
}

// The square millimetres that at least one of the shapes fills, added up in thin level strips.
pub fn area_filled(shapes: [List<Point>]) -> F64 {
  var strips = Map<Int, List<(Int, Crossing)>>()
  for which, shape in shapes {
    for i, a in shape {
      b = shape[(i + 1) % shape.size]
      for strip in strip_at(min(a.y, b.y))..=strip_at(max(a.y, b.y)) {
        found = crossing(a, b, (F64(strip) + 0.5) * strip_mm) else continue
        strips.get_or_insert(strip, []).push((which, found))
      }
    }
  }

  var area = 0.0
  for _, crossings in strips {
    var windings = List.filled(shapes.size, 0), x = 0.0
    for (which, found) in crossings.sorted_by(it => it.1.x) {
      if windings.any(it => it != 0) { area += (found.x - x) * strip_mm }
      windings[which] += found.winding
      x = found.x
    }
  }

  area
}

fn strip_at(y: F64) -> Int { (y / strip_mm).floor().to_int_clamped() }

test "two squares that overlap fill their common part once, whichever way they wind" {
  square = flatten("M0 0Q5 0 10 0 10 5 10 10 5 10 0 10 0 5 0 0Z")
  other = square.map(corner => corner + Point(6.0, 5.0))
  expect area_filled([square, each(other, other.reversed())]).is_near(180.0, 0.001)
  expect fills(square, Point(9.0, 1.0)) and not fills(square, Point(11.0, 1.0))
}

test "a curve fills what its formula says" {
  expect area_filled([flatten("M0 0Q15 30 30 0Z")]).is_near(300.0, 9.0)
  expect area_filled([flatten("M0 0C0 20 30 20 30 0Z")]).is_near(360.0, 18.0)
}
