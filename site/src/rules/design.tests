test "an order outlasts a change of spelling, but not a new sentence" {
  var design = Design("not my falt", patches: [2, 1, 0])
  design.write("not my fault")
  expect design.order.patches == [2, 1, 0]
  design.write(each("oh it was", "not my fault really"))
  expect design.order.patches[..3] == [0, 1, 2]
}

test "an order that doesn't fit the words is ignored" {
  expect Design("a b", patches: [1, 1]).order.patches == [0, 1]
  expect Design("a b", patches: [2, 1, 0]).order.patches == [0, 1]
}

type Small = Int where 0 <= it < 12

// One key, pressed inside a word. Its place is counted round the word's length.
type Keystroke = letter(at: Small) | space(at: Small) | unknown(at: Small) | delete(at: Small)

fn press(key: Keystroke, edit word: List<Text>) {
  match key {
    :letter(at) => word.insert(at % (word.size + 1), "x")
    :space(at) => word.insert(at % (word.size + 1), " ")
    :unknown(at) => word.insert(at % (word.size + 1), "´")
    :delete(at) => if not word.is_empty() { _ = word.remove(at % word.size) }
  }
}

test "whatever keys are pressed in a word, the order is there when it's one word again" (
  moves: List<(Small, Small)>,
  which: Small,
  keys: List<Keystroke>,
) {
  var words: List<List<Text>> = [["I"], ["a", "m"], ["a"], ["c", "a", "p"]]
  var design = Design("I am a cap", patches: [2, 0, 3, 1])
  for (from, to) in moves { design.move_patch(from % 4, to % 4) }
  chosen = design.order.patches
  for key in keys[..min(keys.size, phrase.longest - design.text.size)] {
    press(key, edit words[which % 4])
    design.write(words.map(word => word.join("")).join(" "))
    if design.phrase.words.size == 4 { expect design.order.patches == chosen }
  }
}
