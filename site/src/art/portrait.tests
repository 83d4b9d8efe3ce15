import ../rules/specimens { plain_symbols, symbols, tailed_symbols, underlines, wall_of }
import ./paint { Mark }
import ./path
import ./planimeter { flatten, numbers_in }
import ./scene { Layer }

// The outlines of a cap and of its black rim and curls, in its letter's millimetres.
fn cap_points(mushroom: Mushroom, time: Int) -> List<Point> {
  place = scene.place(:caps, mushroom, time)
  marks = scene.marks(:caps, mushroom, 20, time).filter(mark => mark.paint is :cap | :ink)
  points = marks.flat_map(mark => mark.path.split('M').list()[1..].flat_map(it => flatten(it)))
  points.map(point => place.at + point * place.scale)
}

fn fits(points: [Point], corner: Point, size: Point) -> Bool {
  points.all(it => 0.0 <= it.x - corner.x <= size.x and 0.0 <= it.y - corner.y <= size.y)
}

// A cap is tallest while it's closed, and widest during its first drip.
test "every cap is wholly inside its portrait, and wholly on the wall" {
  set_time_limit(5m)
  var cut = List<Text>()
  for symbol in symbols() {
    grown = wall_of(symbol.repeat(2), 20)
    for letter in grown.families {
      for mushroom in letter.mushrooms {
        points = [0, 1360, 1640].flat_map(age => cap_points(mushroom, mushroom.start + age))
        (corner, size) = frame(letter, mushroom, 20)
        if not fits(points, corner, size) { cut.push(symbol) }
        expect fits(points, letter.origin * -1.0, Point(grown.width, grown.height))
      }
    }
  }

  expect cut.join("") == ""
}

// The moss's path is relative, so its ends are found by adding up its steps.
fn points_of(mark: Mark) -> List<Point> {
  if mark.paint != :moss {
    return mark.path.split('M').list()[1..].flat_map(it => flatten(it))
  }

  steps = numbers_in(mark.path).chunks(2).list().map(pair => Point(pair[0], pair[1]))
  var ends: List<Point> = [steps[0]]
  for i in 2..steps.size by 2 { ends.push(ends[ends.size - 1] + steps[i]) }
  ends
}

fn mushroom_points(mushroom: Mushroom, thickness: Thickness, time: Int) -> List<Point> {
  [Layer.stalks, :puddles, :drips, :caps].flat_map(layer => {
    place = scene.place(layer, mushroom, time)
    points = scene.marks(layer, mushroom, thickness, time).flat_map(points_of)
    points.map(point => place.at + point * place.scale)
  })
}

fn points_through_melt(mushroom: Mushroom, thickness: Thickness) -> List<Point> {
  var points = List<Point>()
  for time in mushroom.start..mushroom.bowed_at() + 137 by 137 {
    points.append(mushroom_points(mushroom, thickness, time))
  }

  points
}

// The gaps between the points and the four sides of the frame, unless all are from 2 to 10 mm.
fn bad_margins(points: [Point], framed: (Point, Point)) -> List<F64>? {
  (corner, size) = framed
  (xs, ys) = (points.map(it => it.x - corner.x), points.map(it => it.y - corner.y))
  sides = [xs, ys, xs.map(x => size.x - x), ys.map(y => size.y - y)]
  gaps = sides.filter_map(side => side.min())
  if gaps.all(gap => 2.0 < gap < 10.0) { none } else { gaps }
}

test "a mushroom and its letter come close to each side of their portrait, and never cross one" {
  set_time_limit(5m)
  thickness: Thickness = each(8, 20)
  var faults = List<Text>()
  for symbol in plain_symbols() + ["à", "É", "ô", "Ñ", "ï", "Š", "Å"] {
    letter = wall_of(symbol, thickness).families[0]
    whole = letter.mushrooms.flat_map(it => flatten(path.of(it.hollow.puddle(thickness, 1.0))))
    for mushroom in letter.mushrooms {
      points = whole + points_through_melt(mushroom, thickness)
      gaps = bad_margins(points, frame(letter, mushroom, thickness)) else continue
      faults.push("{symbol} {gaps}")
    }
  }

  expect faults.join("; ") == ""
}

test "an underline's mushroom and its own hollow fill their portrait, and stay on the wall" {
  set_time_limit(3m)
  thickness: Thickness = each(8, 20)
  grown =
    wall_of(each("_Antidisestablishmentarianism", "_! _{tailed_symbols().join("i")}"), thickness)
  for line in underlines(grown) {
    for mushroom in line.mushrooms {
      points = points_through_melt(mushroom, thickness)
      expect bad_margins(points, frame(line, mushroom, thickness)) == none
      expect fits(points, line.origin * -1.0, Point(grown.width, grown.height))
    }
  }
}
