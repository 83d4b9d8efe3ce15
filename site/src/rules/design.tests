test "an order outlasts a change of spelling, but not a new sentence" {
  var design = Design("not my falt", patches: [2, 1, 0])
  design.write("not my fault")
  expect design.order.patches == [2, 1, 0]
  design.write("not my fault really")
  expect design.order.patches == [2, 1, 0, 3]
  design.write("oh it was")
  expect design.order.patches == [0, 1, 2]
}

test "an order that doesn't fit the words is ignored" {
  expect Design("a b", patches: [1, 1]).order.patches == [0, 1]
  expect Design("a b", patches: [2, 1, 0]).order.patches == [0, 1]
}

type Small = Int where 0 <= it < 12

// One key, pressed inside a word. Its place is counted round the word's length.
type Keystroke = letter(at: Small) | space(at: Small) | unknown(at: Small) | delete(at: Small)

fn press(key: Keystroke, edit word: List<Text>) {
  match key {
    :letter(at) => word.insert(at % (word.size + 1), "x")
    :space(at) => word.insert(at % (word.size + 1), " ")
    :unknown(at) => word.insert(at % (word.size + 1), "´")
    :delete(at) => if not word.is_empty() { _ = word.remove(at % word.size) }
  }
}

fn parts_of(design: Design, word: Int) -> List<Text> {
  design.phrase.words[word..word + design.phrase.words.size - 3].map(it => it.text)
}

test "whatever keys are pressed in a word, the order is there when it's one word again" (
  moves: List<(Small, Small)>,
  which: Small,
  keys: List<Keystroke>,
) {
  var words: List<List<Text>> = [["I"], ["a", "m"], ["a"], ["c", "a", "p"]]
  var design = Design("I am a cap", patches: [2, 0, 3, 1])
  for (from, to) in moves { design.move_beat(from % 4, to % 4) }
  chosen = design.order.patches
  var has_lost_a_part = false, seen = List<Text>()
  for key in keys[..min(keys.size, phrase.longest - design.text.size)] {
    was = parts_of(design, which % 4)
    if was.size > 1 { seen.extend(was) }
    press(key, edit words[which % 4])
    design.write(words.map(word => word.join("")).join(" "))

    // Once it's in two, one part is a new word. That stays last if the other is rubbed out, whether
    // or not they're joined up first.
    now = parts_of(design, which % 4)
    is_down_to_a_part =
      now.any(part => seen.has(part) and now.count(it => it == part) > was.count(it => it == part))
    if now.join("").size < was.join("").size and (0 < now.size < was.size or is_down_to_a_part) {
      has_lost_a_part = true
    }

    if now.size != 1 or design.order.patches == chosen { continue }
    expect has_lost_a_part
    expect design.order.patches == chosen.filter(patch => patch != which % 4) + [which % 4]
  }
}

test "a word that's joined up again has its turn, even if one part was once spelled like that" {
  var design = Design("I am here", patches: [0, 2, 1])
  for text in ["xxI I am here", "xxI  I am here", "xxI I am here", "xx I am here", "xxI am here"] {
    design.write(text)
  }

  expect design.order.patches == [0, 2, 1]
}

test "a stray space that's taken back leaves no new word behind" {
  var design = Design("a cap", patches: [1, 0])
  for text in ["a c ap", "a cap", "a ap", "a map"] { design.write(text) }
  expect design.order.patches == [1, 0]
  for text in ["a x", "a xx x", "a xxx", "a x xx", "a xxx"] { design.write(text) }
  expect design.order.patches == [1, 0]
}
