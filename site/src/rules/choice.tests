import ./design { Design }
import ./order { Hold }
import ./typist { Eraser, paste, ripening, rub_out, staging, type_at }

fn plans() -> Design { Design("Make no small plans.", patches: [0, 3, 2, 1]) }

fn after_pasting(texts: [Str]) -> Text {
  var design = plans()
  for text in texts { design.write(text) }
  ripening(design)
}

test "a word that's typed before another ripens last, and a respelled one keeps its turn" {
  var design = plans()
  type_at(edit design, 8, "more ")
  expect ripening(design) == "Make plans. small no more"
  rub_out(edit design, 0, 4, each(Eraser.all))
  type_at(edit design, 0, "Have")
  expect ripening(design) == "Have plans. small no more"
  type_at(edit design, 0, "Make ")
  expect ripening(design) == "Have plans. small no Make more"
}

test "a word that's rubbed out passes its turn to one that's typed in its place" {
  var design = plans()
  (at, typed) = each((8, "big "), (7, " big"))
  rub_out(edit design, at, at + 6, each(Eraser.all))
  expect ripening(design) == "Make plans. no"
  type_at(edit design, at, typed)
  expect ripening(design) == "Make plans. big no"
}

test "it doesn't pass its turn to a word that was there already, or that's typed elsewhere" {
  expect after_pasting(["Make no more small plans.", "Make no more plans."])
    == "Make plans. no more"
  expect after_pasting(["Make no small plans. now", "Make no small now", "Make no small now then"])
    == "Make small no now then"
}

test "one paste can add, remove and respell" {
  expect after_pasting(["So Make no plans. now"]) == "Make plans. no So now"
  expect after_pasting(["So Make no very big plans."]) == "Make plans. very no So big"
}

test "a new phrase ripens as written, and the order waits for its words" {
  var design = plans()
  if each(true, false) {
    design.write("M")
  } else {
    rub_out(edit design, 0, 20, each(Eraser.all))
    type_at(edit design, 0, "M")
  }

  type_at(edit design, 1, each("ake it so again", "ake new sorts please"))
  expect ripening(design) == design.text
  if each(true, false) {
    design.write("Make no small plans.")
  } else {
    design.write("")
    type_at(edit design, 0, "Make no small plans.")
  }

  expect ripening(design) == "Make plans. small no"
}

test "half of the chosen words are enough, however many have been added" {
  expect after_pasting(["a b Make c no"]) == "Make no a b c"
  expect after_pasting(["a b Make c no", "a b Make c"]) == "a b Make c"
  var design = Design("a b c d e", patches: [4, 3, 2, 1, 0])
  design.write("a c e")
  expect ripening(design) == "e c a"
  design.write("a e")
  expect ripening(design) == "a e"
}

test "words that are respelled one at a time remain, but not those that are replaced together" {
  respelled = ["I no small plans.", "I am small plans.", "I am a plans.", "I am a cap"]
  expect after_pasting(respelled) == "I cap a am"
  expect after_pasting(respelled + ["x", "a cap"]) == "cap a"
  expect after_pasting(respelled + ["Make no small plans."]) == "Make plans. small no"
  expect after_pasting(["I am small plans.", "I am a cap"]) == "I am a cap"
}

test "the written order goes on as written" {
  var design = Design("I love you")
  type_at(edit design, 2, "really ")
  expect ripening(design) == "I really love you"
}

test "dragging chooses afresh" {
  var design = plans()
  design.write("Make no plans. now")
  design.move_beat(3, 0)
  design.write("Make no small plans. now")
  expect ripening(design) == "now Make plans. no small"

  design.write("a b")
  design.move_beat(1, 0)
  design.write("Make no small plans.")
  expect ripening(design) == design.text
}

test "a word isn't mistaken for the twin that it has while it's half typed" {
  var design = Design("so I am", patches: [1, 2, 0])
  (at, typed, patches) = each(
    (2, " It", [2, 3, 0, 1]),
    (3, "It ", [2, 3, 0, 1]),
    (4, " It", [1, 3, 0, 2]),
    (3, "I ", [2, 3, 0, 1]),
    (4, " I", [1, 3, 0, 2]),
  )
  type_at(edit design, at, typed)
  expect design.order.patches == patches
}

test "a repeated word is known by its neighbours, or else the first is the one that stays" {
  var design = Design("I never said I love you", patches: [3, 4, 5, 0, 2, 1])
  design.write("never said I love you too")
  expect ripening(design) == "I love you said never too"
  design = Design("no no yes", patches: [0, 2, 1])
  design.write("no yes")
  expect ripening(design) == "no yes"
}

test "of several words that stood in a place, one is known by its spelling, or else the last to go" {
  gone = ["Make small plans.", "Make plans."]
  expect after_pasting(gone + ["Make big plans.", "Make no big plans."]) == "Make plans. big no"
  expect after_pasting(gone + ["Make no plans.", "Make no big plans."]) == "Make plans. big no"
}

test "a chosen word has its own turn wherever it comes back" {
  expect after_pasting(["plans. small no Make"]) == "Make plans. small no"
  expect after_pasting(["plans. Make no small", "ideas Make no small"]) == "Make ideas small no"
  var design = plans()
  from = each(0, 8)
  rub_out(edit design, from, 20, each(Eraser.backspace, Eraser.cut))
  type_at(edit design, from, "Make no more small plans."[from..])
  expect ripening(design) == "Make plans. more small no"
}

test "a new word doesn't keep the turn of one that it only begins with" {
  var design = plans()
  design.write("Make small plans.")
  type_at(edit design, 17, " for now")
  expect ripening(design) == "Make plans. small for now"
  rub_out(edit design, 5, 10, each(Eraser.all))
  type_at(edit design, 5, "normal")
  expect ripening(design) == "Make plans. normal for now"
  type_at(edit design, 5, "few ")
  expect ripening(design) == "Make plans. normal few for now"
}

test "nor does a word that's respelled just after its neighbour has gone" {
  var design = Design("a big cap", patches: [1, 2, 0])
  rub_out(edit design, 0, 2, each(Eraser.all))
  design.write("a cap")
  type_at(edit design, 1, "ged")
  expect ripening(design) == "aged cap"
}

test "an order that was only back while a word was being typed still comes back for its own" {
  (chosen, keys) = each(("bab a", "aba aab bab"), ("a a a aa aa", "a aa aa"))
  var design = Design(chosen)
  design.write("")
  type_at(edit design, 0, keys)
  expect not design.is_new_phrase()
}

test "a chosen word counts even where it once stood as a spare twin" {
  var design = Design("ab b")
  for text in ["b b b aa", "a a aab b"] { design.write(text) }
  expect not design.is_new_phrase()
}

test "a word is finished by a space, and can then be respelled" {
  var design = plans()
  design.write("")
  type_at(edit design, 0, "Make no ")
  type_at(edit design, 7, "ise")
  expect not design.is_new_phrase()
}

// These words are so alike that one is often spelled on the way to another.
type Spelling = a | b | aa | ab | ba | aab | aba | bab

fn spelled(words: [Spelling]) -> Text { words.map(word => word.name).join(" ") }

// Its first two words are a beat, every beat is held, and it may ripen backward.
fn staged(words: [Spelling], is_backward: Bool) -> Design {
  patches = List.filled_by(words.size, i => if is_backward { words.size - 1 - i } else { i })
  var design = Design(spelled(words), patches: patches)
  if words.size > 1 { design.join(0) }
  for turn in 0..design.order.beats.size { design.hold(turn, 2) }
  design
}

// A dead key shows a sign that doesn't grow, until the letter takes its place.
fn type_letter(edit design: Design, at: Int, letter: Str, has_dead_key: Bool) {
  if has_dead_key { paste(edit design, at, at, "^") }
  paste(edit design, at, at + Int(has_dead_key), letter)
}

type Spellings = List<Spelling> where 1 <= it.size <= 6

test "a phrase that's typed from scratch is staged just when it has half of the chosen words" (
  chosen: Spellings,
  words: Spellings,
  is_backward: Bool,
  has_dead_keys: Bool,
) {
  set_time_limit(3m)
  var design = staged(chosen, is_backward)
  rub_out(edit design, 0, design.text.size, each(Eraser.all))
  keys = spelled(words)
  for i in 0..keys.size {
    type_letter(edit design, i, keys[i..=i], has_dead_keys)
    typed = design.phrase.words.map(word => word.text)
    kept = Spelling.all.sum(it => min(chosen.count(c => c == it), typed.count(t => t == it.name)))
    expect design.is_new_phrase() == (2 * kept < chosen.size)
    if 2 * kept < chosen.size { expect staging(design) == typed.join(" | ") }
  }
}

test "a word that's typed key by key counts just as it does when it's pasted" (
  chosen: Spellings,
  earlier: List<Spellings>,
  word: Spelling,
  place: Small,
  is_backward: Bool,
  has_dead_keys: Bool,
) {
  set_time_limit(3m)
  var pasted = staged(chosen, is_backward)
  for words in earlier[..min(earlier.size, 2)] { pasted.write(spelled(words)) }
  before = pasted.phrase.words[..place % (pasted.phrase.words.size + 1)]
  at = before.sum(it => it.text.size + 1)
  paste(edit pasted, max(0, at - 1), max(0, at - 1), " ")

  var typed = copy pasted, was_back = false
  was_new = typed.is_new_phrase()
  paste(edit pasted, at, at, word.name)
  for i in 0..word.name.size {
    was_back = was_new and not typed.is_new_phrase()
    type_letter(edit typed, at + i, word.name[i..=i], has_dead_keys)
  }

  // If one key brought the order back, the next may not move the other words as a paste would. But
  // it only keeps the order by spelling a word that the order knows.
  if was_back and not typed.is_new_phrase() {
    expect chosen.has(word) or earlier.any(words => words.has(word))
    return
  }

  // Taking the words away shows how many of them count.
  while pasted.text != "" {
    expect typed.text == pasted.text and typed.is_new_phrase() == pasted.is_new_phrase()
    expect staging(typed) == staging(pasted)
    rest = pasted.text.cut_last(' ')
    text = if rest.1 is none { "" } else { "{rest.0}" }
    typed.write(text)
    pasted.write(text)
  }
}

// The rest of this file compares the order with a model, which is told what each edit means. Its
// `turn` is none for a new word, and its `text` is empty for one that has been rubbed out. Its
// `beat` is a place among the chosen beats.
data Entry { text: Text, turn: Int?, beat: Int? = none, remains: Bool = true }

type Small = Int where 0 <= it < 12
type Side = space_before | space_after

type Edit =
  | add(at: Small, side: Side, is_pasted: Bool)
  | remove(at: Small, side: Side, eraser: Eraser)
  | respell(at: Small, eraser: Eraser?)
  | paste(removed: List<Small>, added: List<Small>)
  | leave_and_return
  | drag(from: Small, to: Small)
  | join_or_part(at: Small, hold: Hold)

data Model { entries: List<Entry>, holds: List<Int>, chosen_count: Int, is_as_written: Bool }

fn Model.new(design: Design) -> Model {
  (words, patches) = (design.phrase.words, design.order.patches)
  beats = design.order.beats
  entries = List.filled_by(words.size, i => Entry {
    text: words[i].text,
    turn: patches.find(i),
    beat: beats.find_where(beat => beat.patches.has(i)),
  })

  holds = beats.map(beat => Int(beat.hold))
  Model { entries, holds, chosen_count: words.size, is_as_written: patches == patches.sorted() }
}

fn Model.words(self) -> List<Entry> { @entries.filter(it => it.text != "") }

fn Model.text(self) -> Text { @words().map(it => it.text).join(" ") }

fn Model.can_lose_a_word(self) -> Bool {
  2 * (@words().count(it => it.turn is not none and it.remains) - 1) >= @chosen_count
}

fn Model.ripening(self) -> Text {
  if @is_as_written { return @text() }
  @words().sorted_by(it => it.turn else @chosen_count).map(it => it.text).join(" ")
}

fn Model.staging(self) -> Text {
  words = if @is_as_written {
    @words()
  } else {
    @words().sorted_by(it => it.turn else @chosen_count)
  }

  var text = ""
  for i, word in words {
    text.add(word.text)
    if word.beat is not none and words.get(i + 1)?.beat == word.beat {
      text.add(" ")
      continue
    }

    if word.beat is some(beat) and @holds[beat] > 0 { text.add(" ({@holds[beat]})") }
    if i + 1 < words.size { text.add(" | ") }
  }

  text
}

// The beat of a word that's added at this place among the entries.
fn Model.beat_round(self, place: Int) -> Int? {
  before = @entries[..place].last_where(it => it.text != "")?.beat
  after = @entries[place..].first_where(it => it.text != "")?.beat
  if @is_as_written and before == after { before } else { none }
}

// A word's place among the entries, and where it starts and ends in the text.
fn Model.find(self, at: Int) -> (Int, Int, Int) {
  words = @words()
  word = words[at % words.size]
  start = words[..at % words.size].sum(it => it.text.size + 1)
  (@entries.find(word) else panic("it's an entry"), start, start + word.text.size)
}

// Returns false, and adds nothing, where so many words have gone that the ticket gives no answer.
fn Model.add(edit self, neighbour: Int, side: Side, text: Str) -> Bool {
  (step, place) = if side == :space_before { (1, neighbour + 1) } else { (-1, neighbour) }
  if @entries.get(neighbour + step)?.text != "" {
    @entries.insert(place, Entry { text, turn: none, beat: @beat_round(place) })
    return true
  }

  if @entries.get(neighbour + 2 * step)?.text == "" { return false }

  // Nor does it say whether an added word, which has no turn, passes on its beat.
  vacant = @entries[neighbour + step]
  if vacant.turn is none and vacant.beat != @beat_round(neighbour + step) { return false }
  @entries[neighbour + step].text = text
  true
}

fn is_one_word_apart(a: [Text], b: [Text]) -> Bool {
  if a.size == b.size {
    return List.filled_by(a.size, i => a[i] != b[i]).count(it => it) == 1
  }

  a.count(it => not b.has(it)) + b.count(it => not a.has(it)) == 1
}

fn perform(change: Edit, fresh: Str, edit design: Design, edit model: Model) {
  match change {
    :add(at, side, is_pasted) => {
      (i, start, end) = model.find(at)
      if not model.add(i, side, fresh) { return }
      (caret, keys) = if side == :space_before { (end, " {fresh}") } else { (start, "{fresh} ") }
      if is_pasted {
        paste(edit design, caret, caret, keys)
      } else {
        type_at(edit design, caret, keys)
      }
    }
    :remove(at, side, eraser) => {
      (i, start, end) = model.find(at)
      if model.entries[i].turn is not none and not model.can_lose_a_word() { return }
      if end == design.text.size or (side == :space_before and start > 0) {
        rub_out(edit design, start - 1, end, eraser)
      } else {
        rub_out(edit design, start, end + 1, eraser)
      }

      model.entries[i].text = ""
    }
    :respell(at, eraser) => {
      (i, start, end) = model.find(at)
      if eraser is some(tool) and model.can_lose_a_word() {
        rub_out(edit design, start, end, tool)
        type_at(edit design, start, fresh)
      } else {
        paste(edit design, start, end, fresh[..1])
        type_at(edit design, start + 1, fresh[1..])
      }

      model.entries[i].text = fresh
    }
    :paste(removed, added) => {
      for at in removed {
        if model.can_lose_a_word() { model.entries[model.find(at).0].text = "" }
      }

      places = added[..min(added.size, 2)].map(at => model.find(at).0).sorted()
      for n, i in reverse places {
        if places.get(n + 1) != i { _ = model.add(i, :space_before, "{fresh}{n}") }
      }

      // A paste is only a respelling if it changes just one word.
      (was, now) = (design.phrase.words.map(it => it.text), model.words().map(it => it.text))
      if not is_one_word_apart(was, now) {
        for edit entry in model.entries {
          if entry.text != "" and not was.has(entry.text) { entry.remains = false }
        }
      }

      design.write(model.text())
    }
    :leave_and_return => {
      // Typing over a lone word would only respell it.
      if model.words().size == 1 { design.write("") }
      design.write("?")
      type_at(edit design, 1, " ! ?")
      expect staging(design) == "? | ! | ?"

      // A lone word would still be being typed, so a space finishes it.
      if model.words().size == 1 { design.write("{model.text()} ") }
      design.write(model.text())
    }
    :drag(from, to) => {
      design.move_beat(from % design.order.beats.size, to % design.order.beats.size)
      model = Model(design)
    }
    :join_or_part(at, hold) => {
      turn = at % design.order.beats.size
      if design.order.beats[turn].patches.size > 2 {
        design.part(turn, 1)
      } else if turn + 1 < design.order.beats.size {
        design.join(turn)
      }

      design.hold(turn, hold)
      model = Model(design)
    }
  }
}

// Each word starts differently. Otherwise two edits could give the very same texts, as "aan", "an"
// and "a" may come from rubbing out either word of "a an".
const initials = "ABCDEFGHIJKLMNOPQRSTUVWXYZ0123456789"

test "any run of edits gives the order and beats that the model does" (edits: List<Edit>) {
  set_time_limit(3m)
  patches: List<Int> = each([3, 0, 5, 2, 4, 1], [0, 1, 2, 3, 4, 5])
  var design = Design("a. b. c. d. e. f.", patches: patches, beats: [3, 1, 2], holds: [1, 2, 3])
  var model = Model(design)
  for i, change in edits[..min(edits.size, initials.size)] {
    if design.text.size > phrase.longest - 12 { break }
    perform(change, "{initials[i..=i]}o.", edit design, edit model)
    expect design.text == model.text()
    expect ripening(design) == model.ripening()
    expect staging(design) == model.staging()
  }
}

type Key = a | b | space | delete

// The words are so alike that they're often twins.
test "no key joins, parts or reorders two other words, unless the phrase comes or goes" (
  keys: List<(Key, u8)>,
) {
  set_time_limit(3m)
  patches: List<Int> = each([3, 0, 4, 2, 1], [0, 1, 2, 3, 4])
  beats: List<Int> = each([3, 2], [])
  var design = Design("a ab a b ba", patches: patches, beats: beats)
  for (key, place) in keys[..min(keys.size, 45)] {
    before = design
    at = Int(place) % (design.text.size + 1)
    end = if key == :delete { min(at + 1, design.text.size) } else { at }
    paste(edit design, at, end, match key {
      :a | :b => key.name
      :space => " "
      :delete => ""
    })

    // If nothing has been joined, typing joins nothing.
    if beats.is_empty() { expect design.order.beats.size == design.phrase.words.size }
    if before.is_new_phrase() or design.is_new_phrase() { continue }

    // A stray letter at the caret joins any word that the key came to.
    head = "{before.text[..at]}x".words().list().size - 1
    tail = "x{before.text[end..]}".words().list().size - 1
    expect ends_in_order(design, head, tail) == ends_in_order(before, head, tail)
  }
}

// The first and last few words as they ripen, beat by beat. The last are counted back from the end.
fn ends_in_order(design: Design, head: Int, tail: Int) -> List<List<Int>> {
  count = design.order.patches.size
  beats = design.order.beats.map(beat => {
    ends = beat.patches.filter(patch => patch < head or patch >= count - tail)
    ends.map(patch => if patch < head { patch } else { patch - count })
  })

  beats.filter(beat => not beat.is_empty())
}
