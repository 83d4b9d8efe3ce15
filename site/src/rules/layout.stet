// Sets a phrase in lines, on the smallest wall that has room for it.
import ./geometry { Point }
import ./glyph { Glyph }
import ./phrase { Word }

// Each line has room above it for the caps, and a ledge below that they grow from. The ledge is
// measured from the top of the capitals.
pub const line_height = 240.0
pub const ledge_y = 146.0
const headroom = 78.0

// The gaps don't depend on the thickness, so nothing moves when the lettering is thickened.
const letter_gap = 29.0
const word_gap = 76.0
const side_margin = 84.0
const top_margin = 52.0
const narrowest_wall = 480.0

// A word is only broken across lines if it would make the wall wider than `breaks_at`.
pub table Format | label: Str | height_ratio: F64 | breaks_at: F64 {
  wide           | "Wide"     | 0.625             | 1800.0
  tall           | "Tall"     | 1.25              | 1400.0
}

// The origin is where the glyph's own 0,0 is on the wall.
pub data Placed { glyph: Glyph, patch: Int, origin: Point }

pub data Layout { width: F64, height: F64, line_tops: List<F64>, letters: List<Placed> }

data Line { letters: List<Placed> = [], width: F64 = 0.0 }

pub fn arrange(words: [Word], format: Format) -> Layout {
  // Every letter is set once, in order, and belongs to the patch of its own word.
  claim identical(labels(result.letters), spelling(words))

  widest_word = words.map(word_width).max() else 0.0
  var width = (widest_word + 2.0 * side_margin).ceil().clamp(narrowest_wall, format.breaks_at)
  while not has_room(words, width, format) { width += 20.0 }
  height = width * format.height_ratio

  lines = balanced(words, width - 2.0 * side_margin)
  first_top = (height - F64(lines.size) * line_height) / 2.0 + headroom
  line_tops = List.filled_by(lines.size, i => first_top + F64(i) * line_height)
  var letters = List<Placed>()
  for i, line in lines {
    invariant identical(labels(letters), labels_in(lines[..i]))

    start = Point((width - line.width) / 2.0, line_tops[i])
    for done, letter in line.letters {
      invariant identical(labels(letters), labels_in(lines[..i]) + labels(line.letters[..done]))

      letters.push(Placed { ..letter, origin: start + letter.origin })
    }
  }

  Layout { width, height, line_tops, letters }
}

fn word_width(word: Word) -> F64 {
  word.glyphs.sum(glyph => glyph.width + letter_gap) - letter_gap
}

fn has_room(words: [Word], width: F64, format: Format) -> Bool {
  line_count = wrap(words, width - 2.0 * side_margin).size
  F64(line_count) * line_height + 2.0 * top_margin <= width * format.height_ratio
}

// Narrows the lines for as long as that adds no line and breaks no word, which evens them out.
fn balanced(words: [Word], room: F64) -> List<Line> {
  claim identical(labels_in(result), spelling(words))

  line_count = wrap(words, room).size
  widest_word = words.map(word_width).max() else room
  var measure = room
  while measure - 40.0 >= widest_word and wrap(words, measure - 40.0).size == line_count {
    measure -= 40.0
  }

  wrap(words, measure)
}

fn wrap(words: [Word], measure: F64) -> List<Line> {
  claim identical(labels_in(result), spelling(words))

  var lines = List<Line>(), line = Line {}
  for patch, word in words {
    invariant identical(labels_in(lines) + labels(line.letters), spelling(words[..patch]))

    for i, glyph in word.glyphs {
      invariant identical(
        labels_in(lines) + labels(line.letters),
        spelling(words[..patch]) + labelled(patch, word.glyphs[..i]),
      )

      (gap, needed) = if i == 0 { (word_gap, word_width(word)) } else { (letter_gap, glyph.width) }
      if line.letters.size > 0 and line.width + gap + needed > measure {
        lines.push(replace(edit line, Line {}))
      }

      x = if line.letters.is_empty() { 0.0 } else { line.width + gap }
      line.letters.push(Placed { glyph, patch, origin: Point(x, 0.0) })
      line.width = x + glyph.width
    }
  }

  lines + [line]
}

// The rest of this file defines the words that the claims use.

pub spec data Label { patch: Int, glyph: Glyph }

// Each glyph of the phrase in reading order, with its word's place in the phrase.
pub spec fn spelling(words: [Word]) -> [Label] {
  last = words.last() else return []
  spelling(words[..words.size - 1]) + labelled(words.size - 1, last.glyphs)
}

spec fn labelled(patch: Int, glyphs: [Glyph]) -> [Label] {
  glyphs.map(glyph => Label { patch, glyph })
}

pub spec fn labels(letters: [Placed]) -> [Label] {
  letters.map(it => Label { patch: it.patch, glyph: it.glyph })
}

spec fn labels_in(lines: [Line]) -> [Label] { lines.flat_map(line => labels(line.letters)) }
