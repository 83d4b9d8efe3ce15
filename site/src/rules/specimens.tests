import ./alphabet
import ./design { Design }
import ./glyph { Glyph }
import ./hollow { Hollow, Thickness }
import ./wall { Wall }

pub fn glyph_of(text: Str) -> Glyph { glyph.find(text) else panic("no such glyph") }

pub fn hollows_of(text: Str) -> List<Hollow> { hollow.carve(glyph_of(text)) }

pub fn wall_of(text: Str, thickness: Thickness) -> Wall {
  var chosen = Design(text)
  chosen.thickness = thickness
  wall.grow(chosen)
}

// Everything that can be grown. They're searched for, so that a new symbol or accent is tested too.
pub fn symbols() -> List<Text> { plain_symbols() + accented_letters() }

pub fn plain_symbols() -> List<Text> {
  var found = List<Text>()
  for code in 0..0x3000 {
    if alphabet.letter(Char(code)) is not none { found.push("{Char(code)}") }
  }

  found
}

pub fn accented_letters() -> List<Text> {
  var found = List<Text>()
  for code in 0..0x3000 {
    if alphabet.accent(Char(code)) is none { continue }
    found.append(plain_symbols().map(symbol => "{symbol}{Char(code)}"))
  }

  found.filter(text => glyph.find(text) is not none)
}

// Each of six accents goes on A to Z in both cases, and on the dotless i.
test "the search finds the whole alphabet" {
  expect plain_symbols().size == 88 and accented_letters().size == 53 * 6
}
