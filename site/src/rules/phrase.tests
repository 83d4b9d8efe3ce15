import ./field

fn words(typed: Str) -> List<Text> { parse(typed).words.map(word => word.text) }

test "any run of spaces parts two words" {
  expect words("  Zoë's \t café.\u{a0}Oh ") == ["Zoë's", "café.", "Oh"]
  expect words(each("", "   ")).is_empty()
}

test "what can't be grown is left out, and listed once" {
  expect words("a🍄b 🍄 ж") == ["ab"]
  expect parse("a🍄b 🍄 ж").missing == ["🍄", "ж"]
}

test "a letter grows bare if its accent is unknown, or if it has several" {
  (typed, grown) = each(
    ("ő", "o"),
    ("Ő", "O"),
    ("ễ", "e"),
    ("ş", "s"),
    ("ḉ", "c"),
    ("ǻ", "a"),
    ("į", "i"),
    ("İ", "I"),
    ("ê\u{303}", "e"),
    ("q\u{301}\u{301}", "q"),
  )
  expect words(typed) == [grown] and parse(typed).bare == [typed] and parse(typed).missing == []
}

test "a bare letter is listed once, as it was first typed" {
  expect parse("o\u{30b}ő Ő őé ễe\u{302}\u{303}").bare == ["o\u{30b}", "Ő", "ễ"]
}

test "only a letter from A to Z grows bare, and only from under an accent" {
  typed = each("й", "ǣ", "đ", "5\u{301}", "≠", "a\u{20dd}", "\u{30b}")
  expect words(typed) == [] and parse(typed).bare == [] and parse(typed).missing == [typed]
}

test "each of Unicode's accented letters from A to Z grows whole, or else bare with a note" {
  var tried = 0
  for code in 0xc0..0x2000 {
    whole = "{Char(code)}"
    apart = unicode.nfd(whole)
    if apart[0] is not 'A'..='Z' | 'a'..='z' { continue }
    marks = apart[1..]
    is_known =
      "çÇ".contains(whole) or (marks.char_count() == 1 and unicode.nfd("àáâãäǎå").contains(marks))
    for typed in [whole, apart] {
      expect words(typed) == [if is_known { whole } else { apart[..1] }]
      expect parse(typed).bare.join("") == (if is_known { "" } else { typed })
      expect parse(typed).missing == []
    }

    tried += 1
  }

  expect tried > 450
}

test "an underscore anywhere in a word underlines that word, and no other" {
  parsed = parse("I {each("_never_,", "_never,", "never,_", "ne__ver,", "_\u{200d}never,")} said")
  expect parsed == Phrase { ..parse("I never, said"), underlined: [1] }
  expect parse("_a b c_").underlined == [0, 2]
}

test "underscores with nothing that grows beside them aren't a word" {
  expect parse("Hi __ Mum!") == parse("Hi Mum!") and parse("___") == Phrase {}
  expect parse("_🍄_ a _b") == Phrase { ..parse("🍄 a b"), underlined: [1] }
}

test "underscores change nothing else that's read, wherever they're put" (pieces: List<Text>) {
  typed = unicode.first_graphemes(pieces.join("_"), field.longest / 2)
  expect Phrase { ..parse(typed), underlined: [] } == parse(typed.replace("_", ""))
}

test "not even one that comes between a letter or a space and an accent" {
  typed = each("e_\u{301}", "_\u{301}a", "a _\u{301}b", "a_ \u{301}b", "\u{600}_ a", "a\r_\nb")
  expect Phrase { ..parse(typed), underlined: [] } == parse(typed.replace("_", ""))
}

test "an edit leaves alone the words before it and after it" {
  expect untouched_words("a bee ж c d", "a b ж c d") == (1, 2)
  expect untouched_words("a I I b", "a  I b") == (1, 2)
  expect untouched_words("a I I b", "a I  b") == (2, 1)
  expect untouched_words("a a", "a") == (1, 0)
}

test "no edit leaves more words alone than there are" (a: Text, b: Text, c: Text, d: Text) {
  (whole, whole_earlier) = ("{a} {b} {d}", "{a} {c} {d}")
  edited = unicode.first_graphemes(whole, field.longest)
  earlier = unicode.first_graphemes(whole_earlier, field.longest)
  (head, tail) = untouched_words(edited, earlier)
  expect head + tail <= min(words(edited).size, words(earlier).size)
}

test "no text gives an empty word" (typed: Text) {
  expect parse(typed).words.all(word => word.glyphs.size > 0)
}

test "a character that can't be seen makes no difference, wherever it's put" {
  for code in 0..0xe1000 {
    unseen = Char.of(code) else continue
    if not unicode.is_default_ignorable(unseen) { continue }
    for typed in ["{unseen}ab c", "a{unseen}b c", "ab {unseen} c", "ab c{unseen}"] {
      expect words(typed) == ["ab", "c"] and parse(typed).missing == []
    }
  }
}
