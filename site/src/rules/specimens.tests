import ./alphabet
import ./glyph { Glyph }
import ./hollow { Hollow }

pub fn glyph_of(text: Str) -> Glyph { glyph.find(text) else panic("no such glyph") }

pub fn hollows_of(text: Str) -> List<Hollow> { hollow.carve(glyph_of(text)) }

// Every symbol that the alphabet has. They're searched for, so that a new one is tested too.
pub fn symbols() -> List<Text> {
  var found = List<Text>()
  for code in 0..0x3000 {
    if alphabet.letter(Char(code)) is not none { found.push("{Char(code)}") }
  }

  found
}
