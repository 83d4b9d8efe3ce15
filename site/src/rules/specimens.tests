import random
import ./alphabet
import ./design { Design }
import ./family { Family }
import ./glyph { Glyph }
import ./hollow { Hollow, Thickness }
import ./pen { Stroke }
import ./wall { Wall }

pub fn glyph_of(text: Str) -> Glyph { glyph.find(text) else panic("no such glyph") }

pub fn hollows_of(text: Str) -> List<Hollow> { hollow.carve(glyph_of(text)) }

pub fn wall_of(text: Str, thickness: Thickness) -> Wall {
  var chosen = Design(text)
  chosen.thickness = thickness
  wall.grow(chosen)
}

pub fn underlines(grown: Wall) -> List<Family> {
  grown.families.filter(it => it.motif is :underline(_, _))
}

pub fn strokes_of(family: Family) -> List<Stroke> {
  match family.motif {
    :letter(glyph) => glyph.strokes
    :underline(_, pieces) => pieces
  }
}

// Everything that can be grown. They're searched for, so that a new symbol or accent is tested too.
pub fn symbols() -> List<Text> { plain_symbols() + accented_letters() }

pub fn plain_symbols() -> List<Text> {
  var found = List<Text>()
  for code in 0..0x3000 {
    if alphabet.letter(Char(code)) is not none { found.push("{Char(code)}") }
  }

  found
}

// These would touch a solid underline, whose top is at 116 at the thickest.
pub fn tailed_symbols() -> List<Text> {
  plain_symbols().filter(symbol => {
    hollows_of(symbol).any(piece => piece.puddle(20, 1.0).polygon().any(point => point.y > 116.0))
  })
}

pub fn accented_letters() -> List<Text> {
  var found = List<Text>()
  for code in 0..0x3000 {
    if alphabet.accent(Char(code)) is none { continue }
    found.append(plain_symbols().map(symbol => "{symbol}{Char(code)}"))
  }

  found.filter(text => glyph.find(text) is not none)
}

// Phrases of 20 characters, drawn from these symbols. They're the same on every run.
pub fn phrases_of(pool: [Text], count: Size) -> List<Text> {
  var dice = random.new(1), phrases = List<Text>()
  for _ in 0..count {
    var text = ""
    for _ in 0..20 {
      text.add(if dice.below(8) == 0 { " " } else { pool[dice.below(pool.size)] })
    }

    phrases.push(text)
  }

  phrases
}

// Each of seven accents goes on A to Z in both cases, and on ı, ß, Ø, ø, Æ, æ, Œ, œ, Ł and ł.
test "the search finds the whole alphabet" {
  expect plain_symbols().size == 106 and accented_letters().size == 62 * 7
}
