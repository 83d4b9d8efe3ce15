import ../rules/design { Design }

fn crowd() -> wall.Wall { wall.grow(Design("Ŵow, my 8 quick jinxed Mushrooms!")) }

test "a cap's area is in proportion to its ink, and its lip stays above its hollow" {
  for mushroom in crowd().mushrooms() {
    for time in mushroom.start - 100..mushroom.bowed_at() by 150 {
      pose = of(mushroom, time)
      area = pose.cap.outline().area() * pose.scale * pose.scale
      expect area.is_near(F64(mushroom.in_cap(time)) * 0.3375, 0.001)
      expect pose.lip.x.is_near(mushroom.hollow.landing().x, 0.001)
      expect pose.lip.y < mushroom.hollow.landing().y - 15.0
    }
  }
}

fn is_inside(point: Point, polygon: [Point]) -> Bool {
  var crossings = 0
  for i, a in polygon {
    b = polygon[(i + 1) % polygon.size]
    if (a.y < point.y) == (b.y < point.y) { continue }
    if a.x + (b.x - a.x) * (point.y - a.y) / (b.y - a.y) < point.x { crossings += 1 }
  }

  crossings % 2 == 1
}

// The part of a cap that isn't behind any of the others, from 0 to 1.
fn showing(cap: [Point], in_front: [List<Point>]) -> F64 {
  near = in_front.filter(other => (other[0] - cap[0]).length() < 80.0)
  grid = List.filled_by(900, i => cap[0] + Point(F64(i % 30 - 15), F64(i / 30 - 2)) * 2.5)
  inside = grid.filter(point => is_inside(point, cap))
  ratio(inside.count(point => not near.any(other => is_inside(point, other))), inside.size)
}

test "even at the thickest, enough of every cap shows to be touched" {
  var design = Design(
    each(
      "Make no small plans.",
      "The quick brown fox jumps over the lazy dog",
      "MAMMOTH BREWERY #88 & KNEE WAX",
    )
  )
  design.thickness = 20
  var caps = List<List<Point>>()
  for letter in wall.grow(design).letters {
    for mushroom in letter.mushrooms {
      pose = of(mushroom, 0)
      caps.push(pose.cap.outline().scaled(pose.scale).moved(letter.origin + pose.top).polygon())
    }
  }

  shown = List.filled_by(caps.size, i => showing(caps[i], caps[i + 1..]))
  expect shown.filter(part => part < 0.2) == []
}
