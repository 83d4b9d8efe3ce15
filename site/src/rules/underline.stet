// An underline is set as a glyph of one stroke, so it melts and is drawn as a letter is.
import ./geometry { Point, Track }
import ./glyph { Glyph }
import ./hollow { Hollow, thickest }
import ./layout { Placed }
import ./pen { Stroke }
import ./phrase { Phrase }

// It's measured from the top of the capitals, and an L's foot is at 100.
const middle_y = 126.0
const shortest = 30.0

// One for each line of each underlined word. `letters` are the phrase's, as they've been set.
pub fn arrange(phrase: Phrase, letters: [Placed]) -> List<Placed> {
  var underlines = List<Placed>()
  for run in letters.chunks_by(letter => (letter.patch, letter.origin.y)) {
    patch = run[0].patch
    if phrase.underlined.has(patch) { underlines.push(below(run, phrase.words[patch].text)) }
  }

  underlines
}

fn below(run: [Placed], word: Str) -> Placed {
  var left = F64.infinity(), right = -F64.infinity()
  for letter in run {
    for stroke in letter.glyph.strokes {
      left = min(left, letter.origin.x + stroke.track.left_edge())
      right = max(right, letter.origin.x + stroke.track.right_edge())
    }
  }

  width = max(right - left, shortest)
  track = Track([Point(0.0, middle_y), Point(width, middle_y)])
  strokes: List<Stroke> = [Stroke { name: "underline", track }]
  Placed {
    glyph: Glyph { text: word, base: "_", strokes, width, is_underline: true },
    patch: run[0].patch,
    origin: Point((left + right - width) / 2.0, run[0].origin.y),
  }
}

// Whether a letter's hollow dips into its underline. It's judged at the thickest, so that
// thickening the lettering doesn't change when anything ripens.
pub fn is_tail(hollow: Hollow) -> Bool {
  hollow.puddle(thickest, 1.0).polygon().any(point => point.y > middle_y - F64(thickest) / 2.0)
}
