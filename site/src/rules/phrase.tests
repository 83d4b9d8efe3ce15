fn words(typed: Str) -> List<Text> { parse(typed).words.map(word => word.text) }

test "any run of spaces parts two words" {
  expect words("  Zoë's \t café.\u{a0}Oh ") == ["Zoë's", "café.", "Oh"]
  expect words(each("", "   ")).is_empty()
}

test "what can't be grown is left out, and listed once" {
  expect words("a🍄b 🍄 ж") == ["ab"]
  expect parse("a🍄b 🍄 ж").missing == ["🍄", "ж"]
}

test "only the first 60 characters are grown" { expect words("é".repeat(61)) == ["é".repeat(60)] }

test "a respelling changes one word at most" {
  expect parse("a b c").is_respelling_of(parse("a  bee c"))
  expect not parse("a b c").is_respelling_of(parse(each("a bee sea", "a b")))
}

test "no text gives an empty word" (typed: Text) {
  expect parse(typed).words.all(word => word.glyphs.size > 0)
}

test "a character that can't be seen makes no difference, wherever it's put" {
  for code in 0..0xe1000 {
    unseen = Char.of(code) else continue
    if not unicode.is_default_ignorable(unseen) { continue }
    for typed in ["{unseen}ab c", "a{unseen}b c", "ab {unseen} c", "ab c{unseen}"] {
      expect words(typed) == ["ab", "c"] and parse(typed).missing == []
    }
  }
}

type Count = Int where 0 <= it <= 30

test "an edit that doesn't fit loses its own end, and nothing round it" (
  head: Count,
  removed: Count,
  tail: Count,
  added: Count,
) {
  (before, after) = ("a".repeat(head), "z\u{30c}".repeat(tail))
  room = longest - head - tail
  earlier = before + "-".repeat(min(removed, room)) + after
  cut = cut_to_fit(before + "♥".repeat(added) + after, earlier)
  expect cut.0 + cut.1 == before + "♥".repeat(min(added, room)) + after
  if added > 0 { expect cut.1 == after }
}
