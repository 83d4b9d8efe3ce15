fn names(grapheme: Str) -> List<Text>? { (try find(grapheme)).strokes.map(stroke => stroke.name) }

test "a letter has named strokes and a width" {
  expect names("A") == ["left leg", "right leg", "crossbar"]
  expect find("A")?.width == 76.0
}

test "an accent is the same however it was typed, and replaces the dot of an i" {
  expect find("é") == find("e\u{301}")
  expect names("é") == ["crossbar", "curve", "acute accent"]
  expect names("ï") == ["stem", "left dot", "right dot"]
}

test "a cedilla is the same however it was typed" {
  expect find("ç") == find("c\u{327}") and find("Ç") == find("C\u{327}")
  expect names(each("ç", "Ç")) == ["curve", "cedilla"]
}

test "a heart from an emoji keyboard is a heart" { expect find("❤\u{fe0f}")?.text == "❤" }

test "what the alphabet lacks is refused whole" {
  expect find(each("", " ", "🍄", "ж", "ő", "ế", "\u{301}", "≠")) is none
}
