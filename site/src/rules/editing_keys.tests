// Random keys, and what has to hold after each of them.
import ./design { Design }
import ./field
import ./typist { Eraser, Key, Small, paste, press, rub_out, staging }

test "no key joins, parts or reorders two other words, unless the phrase comes or goes" (
  keys: List<(Key, u8)>,
) {
  set_time_limit(3m)
  patches: List<Int> = each([3, 0, 4, 2, 1], [0, 1, 2, 3, 4])
  beats: List<Int> = each([3, 2], [])
  var design = Design("a ab a b ba", patches: patches, beats: beats)
  for (key, place) in keys[..min(keys.size, 45)] {
    before = design
    (at, end) = press(edit design, key, place)

    // If nothing has been joined, typing joins nothing.
    if beats.is_empty() { expect design.order.beats.size == design.phrase.words.size }
    if before.is_new_phrase() or design.is_new_phrase() { continue }

    // A stray letter at the caret joins any word that the key came to.
    head = "{before.text[..at]}x".words().list().size - 1
    tail = "x{before.text[end..]}".words().list().size - 1
    expect ends_in_order(design, head, tail) == ends_in_order(before, head, tail)
  }
}

// The first and last few words as they ripen, beat by beat. The last are counted back from the end.
fn ends_in_order(design: Design, head: Int, tail: Int) -> List<List<Int>> {
  count = design.order.patches.size
  beats = design.order.beats.map(beat => {
    ends = beat.patches.filter(patch => patch < head or patch >= count - tail)
    ends.map(patch => if patch < head { patch } else { patch - count })
  })

  beats.filter(beat => not beat.is_empty())
}

// One key, pressed inside a word. Its place is counted round the word's length.
type Keystroke = letter(at: Small) | space(at: Small) | unknown(at: Small) | delete(at: Small)

fn press_in_word(key: Keystroke, edit word: List<Text>) {
  match key {
    :letter(at) => word.insert(at % (word.size + 1), "x")
    :space(at) => word.insert(at % (word.size + 1), " ")
    :unknown(at) => word.insert(at % (word.size + 1), "´")
    :delete(at) => if not word.is_empty() { _ = word.remove(at % word.size) }
  }
}

fn parts_of(design: Design, word: Int) -> List<Text> {
  design.phrase.words[word..word + design.phrase.words.size - 3].map(it => it.text)
}

test "whatever keys are pressed in a word, the order is there when it's one word again" (
  moves: List<(Small, Small)>,
  which: Small,
  keys: List<Keystroke>,
) {
  var words: List<List<Text>> = [["I"], ["a", "m"], ["a"], ["c", "a", "p"]]
  var design = Design("I am a cap", patches: [2, 0, 3, 1])
  for (from, to) in moves { design.move_beat(from % 4, to % 4) }
  chosen = design.order.patches
  var has_lost_a_part = false, seen = List<Text>()
  for key in keys[..min(keys.size, field.longest - design.text.size)] {
    was = parts_of(design, which % 4)
    if was.size > 1 { seen.extend(was) }
    press_in_word(key, edit words[which % 4])
    design.write(words.map(word => word.join("")).join(" "))

    // Once it's in two, one part is a new word. That stays last if the other is rubbed out, whether
    // or not they're joined up first.
    now = parts_of(design, which % 4)
    is_down_to_a_part =
      now.any(part => seen.has(part) and now.count(it => it == part) > was.count(it => it == part))
    if now.join("").size < was.join("").size and (0 < now.size < was.size or is_down_to_a_part) {
      has_lost_a_part = true
    }

    if now.size != 1 { continue }
    gone_last = chosen.filter(patch => patch != which % 4) + [which % 4]
    expect design.order.patches == chosen or (has_lost_a_part and design.order.patches == gone_last)
  }
}

// These words are so alike that one is often spelled on the way to another.
type Spelling = a | b | aa | ab | ba | aab | aba | bab

fn spelled(words: [Spelling]) -> Text { words.map(word => word.name).join(" ") }

// Its first two words are a beat, every beat is held, and it may ripen backward.
fn staged(words: [Spelling], is_backward: Bool) -> Design {
  patches = List.filled_by(words.size, i => if is_backward { words.size - 1 - i } else { i })
  var design = Design(spelled(words), patches: patches)
  if words.size > 1 { design.join(0) }
  for index in 0..design.order.beats.size { design.hold(index, 2) }
  design
}

// A dead key shows a sign that doesn't grow, until the letter takes its place.
fn type_letter(edit design: Design, at: Int, letter: Str, has_dead_key: Bool) {
  if has_dead_key { paste(edit design, at, at, "^") }
  paste(edit design, at, at + Int(has_dead_key), letter)
}

type Spellings = List<Spelling> where 1 <= it.size <= 6

test "a phrase that's typed from scratch is staged just when it has half of the chosen words" (
  chosen: Spellings,
  words: Spellings,
  is_backward: Bool,
  has_dead_keys: Bool,
) {
  set_time_limit(3m)
  var design = staged(chosen, is_backward)
  rub_out(edit design, 0, design.text.size, each(Eraser.all))
  keys = spelled(words)
  for i in 0..keys.size {
    type_letter(edit design, i, keys[i..=i], has_dead_keys)
    typed = design.phrase.words.map(word => word.text)
    kept = Spelling.all.sum(it => min(chosen.count(c => c == it), typed.count(t => t == it.name)))
    expect design.is_new_phrase() == (2 * kept < chosen.size)
    if 2 * kept < chosen.size { expect staging(design) == typed.join(" | ") }
  }
}

test "a word that's typed key by key counts just as it does when it's pasted" (
  chosen: Spellings,
  earlier: List<Spellings>,
  word: Spelling,
  place: Small,
  is_backward: Bool,
  has_dead_keys: Bool,
) {
  set_time_limit(3m)
  var pasted = staged(chosen, is_backward)
  for words in earlier[..min(earlier.size, 2)] { pasted.write(spelled(words)) }
  before = pasted.phrase.words[..place % (pasted.phrase.words.size + 1)]
  at = before.sum(it => it.text.size + 1)
  paste(edit pasted, max(0, at - 1), max(0, at - 1), " ")

  var typed = copy pasted, was_back = false
  was_new = typed.is_new_phrase()
  paste(edit pasted, at, at, word.name)
  for i in 0..word.name.size {
    was_back = was_new and not typed.is_new_phrase()
    type_letter(edit typed, at + i, word.name[i..=i], has_dead_keys)
  }

  // If one key brought the order back, the next may not move the other words as a paste would. But
  // it only keeps the order by spelling a word that the order knows.
  if was_back and not typed.is_new_phrase() {
    expect chosen.has(word) or earlier.any(words => words.has(word))
    return
  }

  // Taking the words away shows how many of them count.
  while pasted.text != "" {
    expect typed.text == pasted.text and typed.is_new_phrase() == pasted.is_new_phrase()
    expect staging(typed) == staging(pasted)
    rest = pasted.text.cut_last(' ')
    text = if rest.1 is none { "" } else { "{rest.0}" }
    typed.write(text)
    pasted.write(text)
  }
}
