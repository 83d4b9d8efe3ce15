fn laid_out(text: Str, format: Format) -> Layout { arrange(phrase.parse(text).words, format) }

fn lines(text: Str, format: Format) -> List<Text> {
  layout = laid_out(text, format)
  layout.line_tops.map(top => {
    layout.letters
      .filter(letter => letter.origin.y == top)
      .map(letter => letter.glyph.text)
      .join("")
  })
}

test "a phrase is wrapped between its words, to suit the wall" {
  expect lines("Make no small plans.", :wide) == ["Makeno", "smallplans."]
  expect lines("Make no small plans.", :tall) == ["Make", "nosmall", "plans."]
  expect lines("Deliquescence", each(Format.all)) == ["Deliquescence"]
}

fn expect_all_to_fit(text: Str, format: Format) {
  layout = laid_out(text, format)
  expect layout.letters.map(letter => letter.glyph.text).join("") == text.replace(" ", "")
  for i, letter in layout.letters {
    (left, right) = (letter.origin.x, letter.origin.x + letter.glyph.width)
    expect left >= 80.0 and right <= layout.width - 80.0
    expect 120.0 <= letter.origin.y <= layout.height - 200.0
    if layout.letters.get(i + 1) is some(next) {
      expect next.origin.y > letter.origin.y or next.origin.x > right + 26.0
    }
  }
}

type WordLength = Int where 0 <= it <= 25

test "every letter is on the wall, in order and clear of the next" (
  lengths: List<WordLength>,
  format: Format,
) {
  letters = "Wim.".repeat(7)
  text = lengths.map(length => letters.first_bytes(length)).join(" ")
  expect_all_to_fit(text.first_bytes(60), format)
}

test "the longest word, and none at all, fit too" {
  expect_all_to_fit("W".repeat(each(0, 60)), each(Format.all))
}
