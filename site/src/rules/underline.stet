// Where an underline runs, and where it breaks for a tail. motif.stet says how it then grows.
import ./geometry { Point, Track }
import ./glyph { Glyph }
import ./hollow { thickest }
import ./layout { Placed }
import ./pen { Stroke }
import ./phrase { Phrase }

// It's measured from the top of the capitals, and an L's foot is at 100.
const middle_y = 126.0
const shortest = 30.0

// Any less would look like a dot.
const shortest_piece = 25.0

// The gap between its ink and a letter's, at the thickest. The slash of an Ø has 4 mm, and so isn't
// in the way.
const clearance = 3.5

// Its pieces are measured from `origin`, which is level with the top of the capitals.
pub data Underline { patch: Int, origin: Point, pieces: List<Stroke> }

// One for each line of each underlined word that has room. `letters` are the phrase's, as they've
// been set.
pub fn arrange(phrase: Phrase, letters: [Placed]) -> List<Underline> {
  claim every line in result { phrase.underlined.has(line.patch) }

  var underlines = List<Underline>()
  for run in letters.chunks_by(letter => (letter.patch, letter.origin.y)) {
    if not phrase.underlined.has(run[0].patch) { continue }
    line = below(run)
    if not line.pieces.is_empty() { underlines.push(line) }
  }

  underlines
}

fn below(run: [Placed]) -> Underline {
  claim result.patch == run[0].patch

  var left = F64.infinity(), right = -F64.infinity()
  for letter in run {
    for stroke in letter.glyph.strokes {
      left = min(left, letter.origin.x + stroke.track.left_edge())
      right = max(right, letter.origin.x + stroke.track.right_edge())
    }
  }

  width = max(right - left, shortest)
  origin = Point((left + right - width) / 2.0, run[0].origin.y)
  pieces = spans(run, origin.x, width).map(((from, to)) => {
    Stroke { name: "underline", track: Track([Point(from, middle_y), Point(to, middle_y)]) }
  })

  Underline { patch: run[0].patch, origin, pieces }
}

// Where each piece starts and ends, at the middles of its round ends. They're measured from `left`.
fn spans(run: [Placed], left: F64, width: F64) -> List<(F64, F64)> {
  gaps = run.flat_map(letter => in_the_way(letter.glyph, letter.origin.x - left))
  var found = List<(F64, F64)>(), from = 0.0
  for (gap_from, gap_to) in gaps.sorted_by(gap => gap.0) + [(width, width)] {
    to = min(gap_from, width)
    if to - from >= shortest_piece { found.push((from, to)) }
    from = max(from, gap_to)
  }

  found
}

// The stretches where the line's middle would be too near a letter that's set at `x`. They're found
// at the thickest, so that thickening the lettering moves no end, and no mushroom.
fn in_the_way(letter: Glyph, x: F64) -> List<(F64, F64)> {
  reach = F64(thickest) / 2.0 + clearance
  edge = hollow.carve(letter).flat_map(piece => piece.puddle(thickest, 1.0).polygon())
  edge.filter(point => (point.y - middle_y).abs() < reach).map(point => {
    half = (reach.powi(2) - (point.y - middle_y).powi(2)).sqrt()
    (x + point.x - half, x + point.x + half)
  })
}
