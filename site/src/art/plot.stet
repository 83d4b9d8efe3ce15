// The plot of wall that a patch grows on. It's a plain box, so that it gives no letter away.
import ../rules/geometry { Point }
import ../rules/wall { Wall }
import ./path

// The box takes in the tallest caps and the ledge, and stops short of the next word and line.
const reach = Point(30.0, 72.0)
const bottom = 158.0

// A word that's broken across lines has a box on each.
pub fn of(wall: Wall, patch: Int) -> Text {
  letters = wall.families.filter(it => it.patch == patch).filter_map(it => it.letter())
  var boxes = ""
  for line in letters.chunks_by(letter => letter.origin.y) {
    last = line[line.size - 1]
    low = line[0].origin - reach
    high = last.origin + Point(last.glyph.width + reach.x, bottom)
    boxes.add("M{path.pairs([low, Point(high.x, low.y), high, Point(low.x, high.y)])}Z")
  }

  boxes
}
