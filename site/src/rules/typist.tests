// Edits a design's text as a person would, in plain letters. Places are counted in bytes.
import ./design { Design }

pub fn plans() -> Design { Design("Make no small plans.", patches: [0, 3, 2, 1]) }

pub fn love() -> Design {
  Design("I never said I love you", patches: [3, 4, 5, 0, 2, 1], beats: [3, 2, 1], holds: [2, 3, 0])
}

pub fn type_at(edit design: Design, at: Int, keys: Str) {
  for i in 0..keys.size {
    design.write(design.text[..at + i] + keys[i..=i] + design.text[at + i..])
  }
}

pub fn paste(edit design: Design, from: Int, to: Int, text: Str) {
  design.write(design.text[..from] + text + design.text[to..])
}

pub fn after_pasting(take design: Design, texts: [Str]) -> Design {
  for text in texts { design.write(text) }
  design
}

pub type Eraser = backspace | delete | cut

pub fn rub_out(edit design: Design, from: Int, to: Int, eraser: Eraser) {
  match eraser {
    :backspace => for at in reverse from..to { paste(edit design, at, at + 1, "") }
    :delete => for _ in from..to { paste(edit design, from, from + 1, "") }
    :cut => paste(edit design, from, to, "")
  }
}

// A generated place or choice, which is counted round however many there are.
pub type Small = Int where 0 <= it < 12

// With so few letters, words are often twins.
pub table Key | typed: Str {
  a           | "a"
  b           | "b"
  space       | " "
  delete      | ""
}

// Presses a key at a place that's counted round the text, and gives the span that it replaced.
pub fn press(edit design: Design, key: Key, place: u8) -> (Int, Int) {
  from = Int(place) % (design.text.size + 1)
  to = if key == :delete { min(from + 1, design.text.size) } else { from }
  paste(edit design, from, to, key.typed)
  (from, to)
}

pub fn ripening(design: Design) -> Text {
  design.order.patches.map(patch => design.phrase.words[patch].text).join(" ")
}

// The beats as they ripen, as in "I love you (2) | I said | never". Holds are in brackets.
pub fn staging(design: Design) -> Text {
  beats = design.order.beats.map(beat => {
    words = beat.patches.map(patch => design.phrase.words[patch].text).join(" ")
    if beat.hold == 0 { words } else { "{words} ({beat.hold})" }
  })

  beats.join(" | ")
}
