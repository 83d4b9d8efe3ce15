// Follows each word of a phrase from one edit to the next. A word has a seat, which it keeps when
// it's respelled, and leaves vacant when it's rubbed out. Here a patch is a place in the first
// phrase, and stands for that word's turn. A word that was added has none.
import ./pairing { Fit }

// It `counts` as the first phrase's word if it is that, or was respelled from it on its own.
pub data Sitter { text: Text, patch: Int?, counts: Bool = true }

// `passes_on` is the patch that a word gets here if it isn't one of the `earlier` ones.
pub type Seat {
  pub readonly sitter: Sitter = Sitter { text: "", patch: none },
  passes_on: Int? = none,
  earlier: List<Sitter> = [],
  last_edit: Int = 0,
}

// What an edit did. A word that's still `forming` began from nothing, or ran into its neighbour, so
// it may yet turn out to be some other word.
type Change = respelling | forming | several_words

// `gaps` has the vacant seats before each word, and after the last. `change` is the latest edit's.
pub type Seating {
  first_words: List<Text>,
  pub readonly seats: List<Seat>,
  gaps: List<List<Seat>>,
  edits: Int = 0,
  change: Change = :several_words,
}

pub fn Seating.new(words: [Text]) -> Seating {
  var seats = List<Seat>()
  for patch, text in words { seats.push(Seat { sitter: Sitter { text, patch } }) }
  Seating { first_words: words, seats, gaps: List.filled(words.size + 1, List<Seat>()) }
}

// How many words of the first phrase are still there.
pub fn Seating.remaining(self) -> Int {
  Set.of(@seats.filter(seat => seat.sitter.counts).filter_map(seat => seat.sitter.patch)).size
}

// Puts `typed` in place of the words from `from` up to `to`.
pub fn Seating.replace(edit self, from: Size, to: Size, typed: [Text]) {
  require from <= to <= @seats.size

  was = @seats[from..to].map(seat => seat.sitter.text)
  carries_on = was.size == 1 and @seats[from].last_edit == @edits and @change != :several_words

  // An added word has no turn to wait for, so its seat only stays while it might be being retyped.
  if not carries_on {
    for edit gap in @gaps {
      gap.retain(it => it.passes_on is not none or it.last_edit == @edits)
    }
  }

  @edits += 1
  @change = if was.size == 1 and typed.size == 1 {
    if carries_on { @change } else { :respelling }
  } else if was.size + typed.size == 1 or moves_a_space(was, typed) {
    :forming
  } else {
    :several_words
  }

  // A spelling on the way to another is forgotten, unless a new word may be starting before it.
  is_passing = carries_on and not typed.any(word => word.ends_with(was[0]))
  var vacant = copy @gaps[from]
  for i in from..to {
    vacant.push(@seats[i].vacated(@edits, is_passing))
    vacant.extend(@gaps[i + 1])
  }

  var (seats, gaps) = @seat_in(vacant, typed, moves_a_space(was, typed))
  if @change != :respelling { @welcome_back(edit seats, @seats[..from] + @seats[to..]) }
  @seats = @seats[..from] + seats + @seats[to..]
  @gaps = @gaps[..from] + gaps + @gaps[to + 1..]
}

fn moves_a_space(was: [Text], typed: [Text]) -> Bool { was.join("") == typed.join("") }

fn Seat.vacated(self, now: Int, is_passing: Bool) -> Seat {
  var seat = Seat { ..self, last_edit: now }
  if is_passing { return seat }
  seat.passes_on = @sitter.patch
  seat.earlier.retain(it => it.text != @sitter.text)
  seat.earlier.push(@sitter)
  seat
}

fn Seat.recall(self, word: Str) -> Sitter? { @earlier.first_where(it => it.text == word) }

// A seat for each word, and the gaps that are left round them.
fn Seating.seat_in(
  self,
  vacant: [Seat],
  typed: [Text],
  by_a_space: Bool,
) -> (List<Seat>, List<List<Seat>>) {
  // Two words that have just been joined are neither of them. If one has just been split, it's the
  // later part that's likelier to be the old word, with the new one typed in front.
  can_recall = @change != :respelling and not (by_a_space and typed.size == 1)
  partners = pairing.in_order(vacant.size, typed.size, (i, j) => {
    is_recalled = can_recall and vacant[i].recall(typed[j]) is not none
    Fit {
      unchanged: Int(vacant[i].last_edit == @edits and vacant[i].sitter.text == typed[j]),
      recalled: if is_recalled and by_a_space { 1 + j } else { Int(is_recalled) },
      recency: vacant[i].last_edit,
      chosen: Int(vacant[i].passes_on is not none),
    }
  })

  counts = @change != :several_words and not @seats.is_empty()
  var seats = List<Seat>(), gaps = List<List<Seat>>(), passed = 0
  for i, text in typed {
    var seat = Seat {}
    gaps.push(vacant[passed..(partners[i] else passed)])
    if partners[i] is some(partner) { (seat, passed) = (vacant[partner], partner + 1) }
    recalled = if can_recall { seat.recall(text) } else { none }
    sitter = recalled else Sitter { text, patch: seat.passes_on, counts }
    seats.push(Seat { ..seat, sitter, last_edit: @edits })
  }

  (seats, gaps + [vacant[passed..]])
}

// A word of the first phrase that turns up in a strange seat has its own turn, and not another's.
// But if that turn has been passed on, and the seat has none, it's just an added word.
fn Seating.welcome_back(self, edit seats: List<Seat>, others: [Seat]) {
  var known = (others + seats.filter(it => it.recall(it.sitter.text) is not none)).map(it => it.sitter)
  for edit seat in seats {
    if seat.recall(seat.sitter.text) is not none { continue }
    for patch, text in @first_words {
      is_taken = known.any(it => it.patch == patch and (it.text == text or seat.passes_on is none))
      if text != seat.sitter.text or is_taken { continue }
      seat.sitter = Sitter { text, patch }
      known.push(seat.sitter)
      break
    }
  }
}
