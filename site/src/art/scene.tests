// The first crowd mustn't give the words away.
import ../rules/design { Design }
import ../rules/specimens { symbols }
import ./planimeter { area_inside, is_a_point, numbers_in }
import ../rules/wall

// A stroke would show even on a single point, since its ends are round.
fn can_be_seen(mark: Mark) -> Bool {
  mark.paint.stroke != "none" or not is_a_point(numbers_in(mark.path))
}

fn layers_seen(mushroom: Mushroom, thickness: Thickness, time: Int) -> List<Layer> {
  Layer.all.filter(layer => marks(layer, mushroom, thickness, time).any(can_be_seen))
}

test "until a mushroom ripens, only its stalk and its white cap can be seen" {
  set_time_limit(3m)
  for symbol in symbols() {
    grown = wall.grow(Design(symbol))
    for mushroom in grown.mushrooms() {
      for time in [0, mushroom.start] {
        expect layers_seen(mushroom, grown.thickness, time) == [:stalks, :caps]
        rims = marks(:caps, mushroom, grown.thickness, time).filter(mark => mark.paint == :ink)
        expect area_inside(numbers_in(rims[0].path)) < 0.01
        expect rims[1..].all(
          curls => curls.path.split('M').list()[1..].all(it => is_a_point(numbers_in(it)))
        )
      }

      // Half a second on, the hollow has begun to show, but there's still no ink.
      expect layers_seen(mushroom, grown.thickness, mushroom.start + 500)
        == [:hollow_edges, :hollows, :hollow_floors, :stalks, :caps]
    }
  }
}

// If every cap stood the same way from its hollow, the crowd would be the lettering in dots.
test "the caps of the first crowd are scattered away from the letters' shapes" {
  grown = wall.grow(Design(each("Make no small plans.", "HELLO WORLD", "minimum", "2027")))
  offsets = grown.mushrooms().map(it => place(:caps, it, 0).at - it.hollow.landing())
  count = F64(offsets.size)
  usual = Point(offsets.sum(it => it.x) / count, offsets.sum(it => it.y) / count)

  // On average they stray by more than the width of a stroke: to either side, and up or down.
  expect offsets.sum(it => (it - usual).length()) / count > F64(grown.thickness)
  expect offsets.any(it => it.x < -5.0) and offsets.any(it => it.x > 5.0)
  expect offsets.sum(it => (it.y - usual.y).abs()) / count > F64(grown.thickness) / 2.0
}
