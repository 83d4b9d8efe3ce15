// All that a person has chosen. The whole wall follows from it.
import unicode
import ./hollow { Thickness }
import ./layout { Format }
import ./order { Order }
import ./phrase { Phrase }

pub type Design {
  pub readonly text: Text = "",
  pub readonly phrase: Phrase = Phrase {},
  pub readonly order: Order = order.as_written(0),
  pub thickness: Thickness = 16,
  pub format: Format = :wide,
}
  // There's a turn for each word, however the phrase has been edited.
  claim @order.patches.size == @phrase.words.size

// The words ripen as they're written unless `patches` is an order for just these words.
pub fn Design.new(text: Str, patches: [Int] = []) -> Design {
  var design = Design {}
  design.write(text)
  if patches.size == design.phrase.words.size and order.checked(patches) is some(chosen) {
    design.order = chosen
  }

  design
}

// Mending a word keeps the order that was chosen, and any larger change starts it afresh.
pub fn Design.write(edit self, text: Str) {
  @text = unicode.first_graphemes(text, phrase.longest)
  written = phrase.parse(@text)
  if not written.is_respelling_of(@phrase) { @order = order.as_written(written.words.size) }
  @phrase = written
}

pub fn Design.move_patch(edit self, from: Size, to: Size) { @order.move(from, to) }

// What the wall says once this many patches have melted.
pub fn Design.reading_after(self, turns: Size) -> Text {
  @order.patches[..turns].sorted().map(patch => @phrase.words[patch].text).join(" ")
}
