test "an order outlasts a change of spelling, but not a new sentence" {
  var design = Design("not my falt", patches: [2, 1, 0])
  design.write("not my fault")
  expect design.order.patches == [2, 1, 0]
  design.write("not my fault really")
  expect design.order.patches == [2, 1, 0, 3]
  design.write("oh it was")
  expect design.order.patches == [0, 1, 2]
}

test "an order that doesn't fit the words is ignored" {
  expect Design("a b", patches: [1, 1]).order.patches == [0, 1]
  expect Design("a b", patches: [2, 1, 0]).order.patches == [0, 1]
}

type Small = Int where 0 <= it < 12

// One key, pressed inside a word. Its place is counted round the word's length.
type Keystroke = letter(at: Small) | space(at: Small) | unknown(at: Small) | delete(at: Small)

fn press(key: Keystroke, edit word: List<Text>) {
  match key {
    :letter(at) => word.insert(at % (word.size + 1), "x")
    :space(at) => word.insert(at % (word.size + 1), " ")
    :unknown(at) => word.insert(at % (word.size + 1), "´")
    :delete(at) => if not word.is_empty() { _ = word.remove(at % word.size) }
  }
}

test "whatever keys are pressed in a word, the order is there when it's one word again" (
  moves: List<(Small, Small)>,
  which: Small,
  keys: List<Keystroke>,
) {
  var words: List<List<Text>> = [["I"], ["a", "m"], ["a"], ["c", "a", "p"]]
  var design = Design("I am a cap", patches: [2, 0, 3, 1])
  for (from, to) in moves { design.move_patch(from % 4, to % 4) }
  chosen = design.order.patches
  var has_lost_a_part = false, parts = List<Text>()
  for key in keys[..min(keys.size, phrase.longest - design.text.size)] {
    (count, letters) = (design.phrase.words.size, design.text.replace(" ", ""))
    if count > 4 {
      parts.append(design.phrase.words[which % 4..][..count - 3].map(it => it.text))
    }

    press(key, edit words[which % 4])
    design.write(words.map(word => word.join("")).join(" "))
    if count > max(4, design.phrase.words.size) and design.text.replace(" ", "") != letters {
      has_lost_a_part = true
    }

    // Once it's in two, one part is a new word, which stays last if the other is rubbed out.
    if design.phrase.words.size != 4 or design.order.patches == chosen { continue }
    expect has_lost_a_part or parts.has(design.phrase.words[which % 4].text)
    expect design.order.patches == chosen.filter(patch => patch != which % 4) + [which % 4]
  }
}

test "a word that's joined up again has its turn, even if one part was once spelled like that" {
  var design = Design("I am here", patches: [0, 2, 1])
  for text in ["xxI I am here", "xxI  I am here", "xxI I am here", "xx I am here", "xxI am here"] {
    design.write(text)
  }

  expect design.order.patches == [0, 2, 1]
}
