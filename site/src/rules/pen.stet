// Reads the recipes in alphabet.stet. A recipe has strokes with semicolons between them. A stroke
// has a name, a colon, the point where the pen starts, and then any number of these steps:
//
//     x,y            a straight line
//     >x,y           a quarter of an ellipse that sets off sideways
//     |x,y           a quarter of an ellipse that sets off up or down
//     x,y/x,y/x,y    a Bézier curve, with its two control points first
//
// A stroke that has no steps is a dot.
import ./geometry { Point, Track, bezier, ratio }

// How far out a Bézier curve's control points go to make a quarter of an ellipse.
const roundness = 0.56
const points_in_a_curve = 24

pub data Stroke { name: Text, track: Track }

pub fn strokes(recipe: Str) -> List<Stroke> { recipe.split(';').list().map(part => stroke(part)) }

fn stroke(recipe: Str) -> Stroke {
  (name, some(route)) = recipe.cut(':') else panic("a stroke needs a name")
  var points = List<Point>()
  for step in route.trim().split(' ') {
    if points.last() is some(from) {
      points.append(follow(from, step))
    } else {
      points.push(point(step))
    }
  }

  Stroke { name: name.trim(), track: Track(points) }
}

fn follow(from: Point, step: Str) -> List<Point> {
  if step.strip_prefix(">") is some(rest) {
    to = point(rest)
    return quarter(from, Point(to.x, from.y), to)
  }

  if step.strip_prefix("|") is some(rest) {
    to = point(rest)
    return quarter(from, Point(from.x, to.y), to)
  }

  match step.split('/').list() {
    [b, c, to] => curve(from, point(b), point(c), point(to))
    else => [point(step)]
  }
}

fn quarter(from: Point, corner: Point, to: Point) -> List<Point> {
  curve(from, from.toward(corner, roundness), to.toward(corner, roundness), to)
}

fn curve(a: Point, b: Point, c: Point, d: Point) -> List<Point> {
  List.filled_by(points_in_a_curve, i => bezier(a, b, c, d, ratio(i + 1, points_in_a_curve)))
}

fn point(text: Str) -> Point {
  (x, some(y)) = text.cut(',') else panic("a point needs two numbers")
  Point(number(x), number(y))
}

fn number(text: Str) -> F64 { text.to_float() else panic("a recipe has a bad number") }

test "a recipe gives named lines, arcs and dots" {
  [bar, bowl, dot] =
    strokes("top bar: 0,0 30,40; bowl: 0,0 >10,10 |0,20; dot: 5,5") else panic("three")
  expect bar.name == "top bar" and bar.track.length() == 50.0
  expect bowl.name == "bowl" and bowl.track.length().is_near(31.4, 0.2)
  expect bowl.track.right_edge() == 10.0
  expect dot.track.length() == 0.0
}
