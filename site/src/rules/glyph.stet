// Finds the strokes for something that a person has typed.
import unicode
import ./alphabet
import ./geometry { Point }
import ./pen { Stroke }

const short_letters = "acegıjmnopqrsuvwxyz"
const top_of_short_letters = 32.0

// `base` is the symbol without its accent.
pub data Glyph { text: Text, base: Text, strokes: List<Stroke>, width: F64 }

// The glyph for one letter or sign, with at most one accent. It's none if the alphabet lacks it.
pub fn find(grapheme: Str) -> Glyph? {
  match taken_apart(grapheme) {
    [symbol] => plain(symbol)
    ['c', '\u{327}'] => plain('ç')
    ['C', '\u{327}'] => plain('Ç')
    [symbol, mark] if unicode.is_letter(symbol) => accented(symbol, mark)
    else => none
  }
}

// The glyph for a letter from A to Z, without whatever accents it has.
pub fn find_bare(grapheme: Str) -> Glyph? {
  symbols = taken_apart(grapheme)
  letter = try symbols.first()
  are_accents = symbols[1..].all(mark => unicode.category(mark) == :nonspacing_mark)
  if are_accents and letter is 'A'..='Z' | 'a'..='z' { plain(letter) } else { none }
}

// A letter and its marks, which are the same however it was typed.
pub fn taken_apart(grapheme: Str) -> List<Char> {
  var symbols = List<Char>()
  for symbol in unicode.nfd(grapheme).chars {
    if not unicode.is_default_ignorable(symbol) { symbols.push(symbol) }
  }

  symbols
}

fn plain(symbol: Char) -> Glyph? {
  strokes = pen.strokes(try alphabet.letter(symbol))
  width = try strokes.map(stroke => stroke.track.right_edge()).max()
  Glyph { text: "{symbol}", base: "{symbol}", strokes, width }
}

fn accented(symbol: Char, mark: Char) -> Glyph? {
  base = try plain(if symbol == 'i' { 'ı' } else { symbol })
  accent = pen.strokes(try alphabet.accent(mark))

  // An accent takes the place of a j's dot, over the stem at its right.
  body = base.strokes.filter(stroke => stroke.name != "dot")
  middle = if symbol == 'j' { base.width } else { base.width / 2.0 }

  // A narrow letter is given room, so that its accent doesn't run into a neighbour.
  reach = try accent.map(it => max(-it.track.left_edge(), it.track.right_edge())).max()
  indent = max(0.0, reach - middle)
  width = indent + max(base.width, middle + reach)
  top = if short_letters.contains(base.text) { top_of_short_letters } else { -2.0 }
  strokes = moved(body, Point(indent, 0.0)) + moved(accent, Point(indent + middle, top))
  Glyph { text: unicode.nfc("{symbol}{mark}"), base: base.text, strokes, width }
}

fn moved(strokes: [Stroke], offset: Point) -> List<Stroke> {
  strokes.map(stroke => Stroke { name: stroke.name, track: stroke.track.moved(offset) })
}
