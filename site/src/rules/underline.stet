// An underline is set as a glyph of one stroke, so it melts and is drawn as a letter is.
import ./geometry { Point, Track, mix, ratio }
import ./glyph { Glyph }
import ./hollow { Hollow, thickest }
import ./layout { Placed }
import ./pen { Stroke }
import ./phrase { Phrase }

// It's measured from the top of the capitals, and an L's foot is at 100.
const middle_y = 126.0
const shortest = 30.0

// One for each line of each underlined word. `letters` are the phrase's, as they've been set.
pub fn arrange(phrase: Phrase, letters: [Placed]) -> List<Placed> {
  claim every line in result {
    line.glyph.is_underline and phrase.underlined.has(line.patch)
  }

  var underlines = List<Placed>()
  for run in letters.chunks_by(letter => (letter.patch, letter.origin.y)) {
    patch = run[0].patch
    if phrase.underlined.has(patch) { underlines.push(below(run, phrase.words[patch].text)) }
  }

  underlines
}

fn below(run: [Placed], word: Str) -> Placed {
  claim result.glyph.is_underline and result.patch == run[0].patch

  var left = F64.infinity(), right = -F64.infinity()
  for letter in run {
    for stroke in letter.glyph.strokes {
      left = min(left, letter.origin.x + stroke.track.left_edge())
      right = max(right, letter.origin.x + stroke.track.right_edge())
    }
  }

  width = max(right - left, shortest)
  origin = Point((left + right - width) / 2.0, run[0].origin.y)
  track = Track([Point(0.0, middle_y), Point(width, middle_y)])
  strokes: List<Stroke> = [Stroke { name: "underline", track, cuts: cuts(run, origin.x, width) }]
  Placed {
    glyph: Glyph { text: word, base: "_", strokes, width, is_underline: true },
    patch: run[0].patch,
    origin,
  }
}

// A hollow that lay along a tail would have next to nothing to fill, and less as the lettering was
// thickened. So it's the dry stretches that are shared out, and two of them meet under a tail.
fn cuts(run: [Placed], left: F64, width: F64) -> List<F64> {
  tails = run.filter_map(letter => {
    reached = hollow.carve(letter.glyph).flat_map(dip).map(it => letter.origin.x + it.x - left)
    (try reached.min(), try reached.max())
  })

  var found = List<F64>(), dry_from = 0.0, shared_to: F64? = none
  for (dry_to, wet_to) in tails + [(width, width)] {
    if dry_to > dry_from {
      if shared_to is some(end) { found.push(mix(end, dry_from, 0.5)) }
      parts = hollow.parts_in(dry_to - dry_from)
      for part in 1..parts { found.push(mix(dry_from, dry_to, ratio(part, parts))) }
      shared_to = dry_to
    }

    dry_from = wet_to
  }

  found
}

pub fn is_tail(piece: Hollow) -> Bool { not dip(piece).is_empty() }

// The part of a letter's puddle that's low enough to meet an underline. It's found at the thickest,
// so that thickening the lettering doesn't move a mushroom, or change when it ripens.
fn dip(piece: Hollow) -> List<Point> {
  piece.puddle(thickest, 1.0).polygon().filter(point => point.y > middle_y - F64(thickest) / 2.0)
}
