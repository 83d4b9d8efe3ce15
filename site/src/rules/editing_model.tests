// A plain model of README.md's editing rules. It's told what each edit means, which the real code
// has to work out from the text, and it shares none of that code.
import ./design { Design }
import ./field
import ./order { Hold }
import ./typist { Eraser, Small, paste, ripening, rub_out, staging, type_at }

// A word's `rank` is none if it was added, and its `text` is empty if it has been rubbed out. Its
// `beat` is a place among the chosen beats.
data Entry { text: Text, rank: Int?, beat: Int? = none, remains: Bool = true }

type Side = space_before | space_after

type Edit =
  | add(at: Small, side: Side, is_pasted: Bool)
  | remove(at: Small, side: Side, eraser: Eraser)
  | respell(at: Small, eraser: Eraser?)
  | paste(removed: List<Small>, added: List<Small>)
  | leave_and_return
  | drag(from: Small, to: Small)
  | join_or_part(at: Small, hold: Hold)

data Model { entries: List<Entry>, holds: List<Int>, chosen_count: Int, is_as_written: Bool }

fn Model.new(design: Design) -> Model {
  (words, patches) = (design.phrase.words, design.order.patches)
  beats = design.order.beats
  entries = List.filled_by(words.size, i => Entry {
    text: words[i].text,
    rank: patches.find(i),
    beat: beats.find_where(beat => beat.patches.has(i)),
  })

  holds = beats.map(beat => Int(beat.hold))
  Model { entries, holds, chosen_count: words.size, is_as_written: patches == patches.sorted() }
}

fn Model.words(self) -> List<Entry> { @entries.filter(it => it.text != "") }

fn Model.text(self) -> Text { @words().map(it => it.text).join(" ") }

fn Model.can_lose_a_word(self) -> Bool {
  2 * (@words().count(it => it.rank is not none and it.remains) - 1) >= @chosen_count
}

fn Model.ripening(self) -> Text {
  if @is_as_written { return @text() }
  @words().sorted_by(it => it.rank else @chosen_count).map(it => it.text).join(" ")
}

fn Model.staging(self) -> Text {
  words = if @is_as_written {
    @words()
  } else {
    @words().sorted_by(it => it.rank else @chosen_count)
  }

  var text = ""
  for i, word in words {
    text.add(word.text)
    if word.beat is not none and words.get(i + 1)?.beat == word.beat {
      text.add(" ")
      continue
    }

    if word.beat is some(beat) and @holds[beat] > 0 { text.add(" ({@holds[beat]})") }
    if i + 1 < words.size { text.add(" | ") }
  }

  text
}

// The beat of a word that's added at this place among the entries.
fn Model.beat_round(self, place: Int) -> Int? {
  before = @entries[..place].last_where(it => it.text != "")?.beat
  after = @entries[place..].first_where(it => it.text != "")?.beat
  if @is_as_written and before == after { before } else { none }
}

// A word's place among the entries, and where it starts and ends in the text.
fn Model.find(self, at: Int) -> (Int, Int, Int) {
  words = @words()
  word = words[at % words.size]
  start = words[..at % words.size].sum(it => it.text.size + 1)
  (@entries.find(word) else panic("it's an entry"), start, start + word.text.size)
}

// Returns false, and adds nothing, where so many words have gone that the ticket gives no answer.
fn Model.add(edit self, neighbour: Int, side: Side, text: Str) -> Bool {
  (step, place) = if side == :space_before { (1, neighbour + 1) } else { (-1, neighbour) }
  if @entries.get(neighbour + step)?.text != "" {
    @entries.insert(place, Entry { text, rank: none, beat: @beat_round(place) })
    return true
  }

  if @entries.get(neighbour + 2 * step)?.text == "" { return false }

  // Nor does it say whether an added word, which has no rank, passes on its beat.
  vacant = @entries[neighbour + step]
  if vacant.rank is none and vacant.beat != @beat_round(neighbour + step) { return false }
  @entries[neighbour + step].text = text
  true
}

fn is_one_word_apart(a: [Text], b: [Text]) -> Bool {
  if a.size == b.size {
    return List.filled_by(a.size, i => a[i] != b[i]).count(it => it) == 1
  }

  a.count(it => not b.has(it)) + b.count(it => not a.has(it)) == 1
}

fn perform(change: Edit, fresh: Str, edit design: Design, edit model: Model) {
  match change {
    :add(at, side, is_pasted) => {
      (i, start, end) = model.find(at)
      if not model.add(i, side, fresh) { return }
      (caret, keys) = if side == :space_before { (end, " {fresh}") } else { (start, "{fresh} ") }
      if is_pasted {
        paste(edit design, caret, caret, keys)
      } else {
        type_at(edit design, caret, keys)
      }
    }
    :remove(at, side, eraser) => {
      (i, start, end) = model.find(at)
      if model.entries[i].rank is not none and not model.can_lose_a_word() { return }
      if end == design.text.size or (side == :space_before and start > 0) {
        rub_out(edit design, start - 1, end, eraser)
      } else {
        rub_out(edit design, start, end + 1, eraser)
      }

      model.entries[i].text = ""
    }
    :respell(at, eraser) => {
      (i, start, end) = model.find(at)
      if eraser is some(tool) and model.can_lose_a_word() {
        rub_out(edit design, start, end, tool)
        type_at(edit design, start, fresh)
      } else {
        paste(edit design, start, end, fresh[..1])
        type_at(edit design, start + 1, fresh[1..])
      }

      model.entries[i].text = fresh
    }
    :paste(removed, added) => {
      for at in removed {
        if model.can_lose_a_word() { model.entries[model.find(at).0].text = "" }
      }

      places = added[..min(added.size, 2)].map(at => model.find(at).0).sorted()
      for n, i in reverse places {
        if places.get(n + 1) != i { _ = model.add(i, :space_before, "{fresh}{n}") }
      }

      // A paste is only a respelling if it changes just one word.
      (was, now) = (design.phrase.words.map(it => it.text), model.words().map(it => it.text))
      if not is_one_word_apart(was, now) {
        for edit entry in model.entries {
          if entry.text != "" and not was.has(entry.text) { entry.remains = false }
        }
      }

      design.write(model.text())
    }
    :leave_and_return => {
      // Typing over a lone word would only respell it.
      if model.words().size == 1 { design.write("") }
      design.write("?")
      type_at(edit design, 1, " ! ?")
      expect staging(design) == "? | ! | ?"

      // A lone word would still be being typed, so a space finishes it.
      if model.words().size == 1 { design.write("{model.text()} ") }
      design.write(model.text())
    }
    :drag(from, to) => {
      design.move_beat(from % design.order.beats.size, to % design.order.beats.size)
      model = Model(design)
    }
    :join_or_part(at, hold) => {
      index = at % design.order.beats.size
      if design.order.beats[index].patches.size > 2 {
        design.part(index, 1)
      } else if index + 1 < design.order.beats.size {
        design.join(index)
      }

      design.hold(index, hold)
      model = Model(design)
    }
  }
}

// Each word starts differently. Otherwise two edits could give the very same texts, as "aan", "an"
// and "a" may come from rubbing out either word of "a an".
const initials = "ABCDEFGHIJKLMNOPQRSTUVWXYZ0123456789"

test "any run of edits gives the order and beats that the model does" (edits: List<Edit>) {
  set_time_limit(3m)
  patches: List<Int> = each([3, 0, 5, 2, 4, 1], [0, 1, 2, 3, 4, 5])
  var design = Design("a. b. c. d. e. f.", patches: patches, beats: [3, 1, 2], holds: [1, 2, 3])
  var model = Model(design)
  for i, change in edits[..min(edits.size, initials.size)] {
    if design.text.size > field.longest - 12 { break }
    perform(change, "{initials[i..=i]}o.", edit design, edit model)
    expect design.text == model.text()
    expect ripening(design) == model.ripening()
    expect staging(design) == model.staging()
  }
}
