// Points and lines on the wall. Lengths are in millimetres, and y points down.

pub data Point { x: F64, y: F64 }
pub Point is vector

pub fn Point.new(x: F64, y: F64) -> Point { Point { x, y } }

pub fn Point.length(self) -> F64 { (@x * @x + @y * @y).sqrt() }

pub fn Point.toward(self, other: Point, part: F64) -> Point { self + (other - self) * part }

// A positive angle turns clockwise on the screen.
pub fn Point.turned(self, radians: F64) -> Point {
  (sin, cos) = (radians.sin(), radians.cos())
  Point(@x * cos - @y * sin, @x * sin + @y * cos)
}

pub fn mix(from: F64, to: F64, part: F64) -> F64 { from + (to - from) * part }

pub fn ratio(part: Int, whole: Int) -> F64 { F64(part) / F64(whole) }

// A point on the cubic Bézier curve from `a` to `d`.
pub fn bezier(a: Point, b: Point, c: Point, d: Point, part: F64) -> Point {
  middle = b.toward(c, part)
  a.toward(b, part).toward(middle, part).toward(middle.toward(c.toward(d, part), part), part)
}

// A line through many points, which can be followed by distance. It may be a single point.
pub type Track { points: List<Point>, distances: List<F64> }

pub fn Track.new(take points: List<Point>) -> Track {
  require points.size > 0

  var distances: List<F64> = [0.0]
  for i in 1..points.size {
    distances.push(distances[i - 1] + (points[i] - points[i - 1]).length())
  }

  Track { points, distances }
}

pub fn Track.length(self) -> F64 { @distances[@distances.size - 1] }

pub fn Track.left_edge(self) -> F64 { @points.map(point => point.x).min() else 0.0 }

pub fn Track.right_edge(self) -> F64 { @points.map(point => point.x).max() else 0.0 }

pub fn Track.moved(self, offset: Point) -> Track { Track(@points.map(point => point + offset)) }

// A distance past either end gives that end.
pub fn Track.at(self, distance: F64) -> Point {
  next = @distances.partition_point(reached => reached <= distance)
  if next == 0 { return @points[0] }
  if next == @points.size { return @points[next - 1] }
  (from, to) = (@distances[next - 1], @distances[next])
  @points[next - 1].toward(@points[next], (distance - from) / (to - from))
}

// The direction of travel, one millimetre long. A single point faces right.
pub fn Track.heading(self, distance: F64) -> Point {
  step = @at(distance + 1.0) - @at(distance - 1.0)
  if step.length() == 0.0 { Point(1.0, 0.0) } else { step * (1.0 / step.length()) }
}

test "a track is followed by distance, and stops at its ends" {
  track = Track([Point(0.0, 0.0), Point(10.0, 0.0), Point(10.0, 30.0)])
  expect track.length() == 40.0
  expect track.at(25.0) == Point(10.0, 15.0) and track.heading(25.0) == Point(0.0, 1.0)
  expect track.at(-1.0) == Point(0.0, 0.0) and track.at(99.0) == Point(10.0, 30.0)
}
