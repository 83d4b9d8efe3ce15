// Edits a design's text as a person would, in plain letters. Places are counted in bytes.
import ./design { Design }

pub fn type_at(edit design: Design, at: Int, keys: Str) {
  for i in 0..keys.size {
    design.write(design.text[..at + i] + keys[i..=i] + design.text[at + i..])
  }
}

pub fn paste(edit design: Design, from: Int, to: Int, text: Str) {
  design.write(design.text[..from] + text + design.text[to..])
}

pub type Eraser = backspace | delete | cut

pub fn rub_out(edit design: Design, from: Int, to: Int, eraser: Eraser) {
  match eraser {
    :backspace => for at in reverse from..to { paste(edit design, at, at + 1, "") }
    :delete => for _ in from..to { paste(edit design, from, from + 1, "") }
    :cut => paste(edit design, from, to, "")
  }
}

pub fn ripening(design: Design) -> Text {
  design.order.patches.map(patch => design.phrase.words[patch].text).join(" ")
}

// The beats as they ripen, as in "I love you (2) | I said | never". Holds are in brackets.
pub fn staging(design: Design) -> Text {
  beats = design.order.beats.map(beat => {
    words = beat.patches.map(patch => design.phrase.words[patch].text).join(" ")
    if beat.hold == 0 { words } else { "{words} ({beat.hold})" }
  })

  beats.join(" | ")
}
