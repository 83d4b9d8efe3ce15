// What a family melts into: a letter, or a word's underline on one line of the wall. The same code
// grows, times and draws both, and this file has all the ways in which an underline is different.
import ./geometry { Point }
import ./glyph { Glyph }
import ./hollow { Hollow }
import ./layout { Placed }
import ./pen { Stroke }
import ./phrase { Phrase }
import ./underline

// Ripeness spreads along a word by one letter in this time.
const spreading_ms = 170

pub type Motif = letter(Glyph) | underline(word: Text, pieces: List<Stroke>)

// A motif's place on the wall. Its family is due to ripen `start` milliseconds into its beat.
pub data Site { motif: Motif, patch: Int, origin: Point, start: Size }

// The underlines come last, so the letters' mushrooms stand as they would without them.
pub fn sites(phrase: Phrase, letters: [Placed]) -> List<Site> {
  claim letters.size <= result.size
  claim every i, letter in letters {
    result[i].motif.is_letter(letter.glyph)
      and result[i].patch == letter.patch
      and identical(result[i].origin, letter.origin)
  }

  claim every line in result[letters.size..] {
    line.motif is :underline(_, _) and phrase.underlined.has(line.patch)
  }

  var found = List<Site>()
  for letter in letters {
    (patch, origin) = (letter.patch, letter.origin)
    start = found.count(earlier => earlier.patch == patch) * spreading_ms
    found.push(Site { motif: :letter(letter.glyph), patch, origin, start })
  }

  // An underline ripens with the first mushroom of the first letter above it.
  for line in underline.arrange(phrase, letters) {
    (patch, origin) = (line.patch, line.origin)
    above = found.first_where(it => it.patch == patch and it.origin.y == origin.y)
      else panic("an underline has a letter")
    start = above.start + (above.motif.hollows().map(it => it.delay).min() else 0)
    motif = Motif.underline(phrase.words[patch].text, line.pieces)
    found.push(Site { motif, patch, origin, start })
  }

  found
}

// An underline is cut evenly.
pub fn Motif.hollows(self) -> List<Hollow> {
  match self {
    :letter(glyph) => hollow.carve(glyph)
    :underline(_, pieces) => hollow.cut(pieces, "_", 0.0)
  }
}

// How far above its hollow a cap's lip may hang. An underline's caps come last, and need all of the
// crowd's height to find its gaps. One with a long hollow is tall, so it has less.
pub fn Motif.longest_fall(self, piece: Hollow) -> F64 {
  match self {
    :letter(_) => 80.0
    :underline(_, _) => 180.0 - piece.length() / 2.0
  }
}

// A family fans out from one clump under the middle of its letter. An underline is too long for
// that, so each of its mushrooms grows by its own hollow.
pub fn Motif.clump_x(self, piece: Hollow) -> F64 {
  match self {
    :letter(glyph) => glyph.width / 2.0
    :underline(_, _) => piece.landing().x
  }
}

// The extra height that a cap keeps from another, whose half height is less by `taller_by`. An
// underline's cap is in front of caps that can't move, so it keeps further from a small one.
pub fn Motif.overhang(self, taller_by: F64) -> F64 {
  match self {
    :letter(_) => 0.0
    :underline(_, _) => max(0.0, taller_by)
  }
}

// What the card calls it.
pub fn Motif.name(self) -> Text {
  match self {
    :letter(glyph) => glyph.text
    :underline(word, _) => word
  }
}

// A word may be too long for the card's heading.
pub fn Motif.is_named_by_a_word(self) -> Bool { self is :underline(_, _) }

// Whether the card frames all of it, and counts its family. A whole underline would shrink the
// touched mushroom to a speck.
pub fn Motif.is_shown_whole(self) -> Bool { self is :letter(_) }

// An underline may be broken differently on a wall of another shape, and a letter never is. So the
// card's mushroom is only looked for there among motifs of its own kind.
pub fn Motif.is_same_kind(self, other: Motif) -> Bool {
  (self is :letter(_)) == (other is :letter(_))
}

// The rest of this file defines the words that the claims use.

pub spec fn Motif.is_letter(self, glyph: Glyph) -> Bool {
  self is :letter(own) and identical(own, glyph)
}
