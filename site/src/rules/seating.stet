// Follows each word of a phrase from one edit to the next. A word has a seat, which it keeps when
// it's respelled, and leaves vacant when it's rubbed out. Here a patch is a place in the first
// phrase, and stands for that word's rank. A word that was added has none.
import ./cue { Cue }
import ./pairing { Fit }

// It `counts` as the first phrase's word if it is that, or was respelled from it on its own.
pub data Sitter { text: Text, patch: Int?, cue: Cue = Cue {}, counts: Bool = true }

// A word that isn't one of the `earlier` ones here is the heir of the last `finished` one.
// Edits are numbered, and `left_at` leaves out those by a word that only began here. A word
// `has_stayed` if the last edit that took it in left it as it was, as one between two changes is.
pub type Seat {
  pub readonly sitter: Sitter = Sitter { text: "", patch: none },
  finished: Sitter = Sitter { text: "", patch: none },
  earlier: List<Sitter> = [],
  last_edit: Int = 0,
  left_at: Int = 0,
  has_stayed: Bool = false,
}

// How a run of edits to one word began. If it was `starting` from nothing, or was joined or split
// by `respacing`, it may yet turn out to be some other word. So may one that brought the phrase
// back by `returning`. That only counts while it's spelled as a chosen word is, so the seats are
// kept as they were while they `waited`.
type Change = respelling | starting | returning(waited: List<Seat>) | respacing | several_words

// `gaps` has the vacant seats before each word, and after the last. `change` is the latest edit's.
pub type Seating {
  first_sitters: List<Sitter>,
  pub readonly seats: List<Seat>,
  gaps: List<List<Seat>>,
  edits: Int = 0,
  change: Change = :several_words,
}

pub fn Seating.new(words: [Text], cues: [Cue]) -> Seating {
  require cues.size == words.size
  claim result.seats.size == words.size
  claim every patch, seat in result.seats {
    seat.sitter.patch == patch and seat.sitter.cue == cues[patch]
  }

  var seats = List<Seat>()
  for patch, text in words {
    seats.push(Seat { sitter: Sitter { text, patch, cue: cues[patch] } })
  }

  first_sitters = seats.map(seat => seat.sitter)
  Seating { first_sitters, seats, gaps: List.filled(words.size + 1, List<Seat>()) }
}

// How many words of the first phrase are still there.
pub fn Seating.remaining(self) -> Int {
  Set.of(@seats.filter(seat => seat.sitter.counts).filter_map(seat => seat.sitter.patch)).size
}

// Puts `typed` in place of the words from `from` up to `to`.
pub fn Seating.replace(edit self, from: Size, to: Size, typed: [Text]) {
  require from <= to <= @seats.size
  claim @seats.size == old @seats.size - (to - from) + typed.size
  claim identical(@seats[..from], (old @seats)[..from])
  claim identical(@seats[from + typed.size..], (old @seats)[to..])

  was = @seats[from..to].map(seat => seat.sitter.text)
  carries_on = @carries_on(from, to)

  // An added word has no rank to wait for, so its seat only stays while it may be being retyped, or
  // while the whole phrase is away.
  if not carries_on and not @seats.is_empty() {
    for edit gap in @gaps {
      gap.retain(it => it.finished.patch is not none or it.last_edit == @edits)
    }
  }

  is_passing = carries_on and is_on_the_way(was[0], typed)
  is_new_word = carries_on and @change is :starting | :returning(_)
  is_unfinished = is_new_word and (is_passing or typed.size == 1)
  @edits += 1
  var vacant = copy @gaps[from]
  for i in from..to {
    vacant.push(@vacated(@seats[i], is_passing, is_unfinished))
    vacant.extend(@gaps[i + 1])
  }

  if not (carries_on and typed.size == 1) { @change = change_between(@seats[from..to], typed) }
  var (seats, gaps) = @seat_in(vacant, was, typed)
  match @change {
    :respelling => {}
    :returning(waited) => @recognize(edit seats[0], waited, @seats[..from] + @seats[to..])
    else => @welcome_back(edit seats, @seats[..from] + @seats[to..])
  }

  @seats = @seats[..from] + seats + @seats[to..]
  @gaps = @gaps[..from] + gaps + @gaps[to + 1..]
}

// Whether an edit to these words goes on with a run of edits to one.
fn Seating.carries_on(self, from: Size, to: Size) -> Bool {
  to == from + 1 and @seats[from].last_edit == @edits and @change != :several_words
}

// For an edit to these words that makes a new phrase. They leave their seats, and then the rest do.
// But if the phrase was only back while a word was being typed, it leaves no trace.
pub fn Seating.leave(edit self, from: Size, to: Size) {
  require from <= to <= @seats.size
  claim @seats.is_empty()

  if @carries_on(from, to) and @change is :returning(waited) {
    (@seats, @gaps, @change) = ([], [waited], :several_words)
  } else {
    @replace(from, to, [])
    @replace(0, @seats.size, [])
  }
}

// For the word that has just brought the phrase back, since the next key may make it another.
pub fn Seating.mark_unfinished(edit self, word: Size, waiting: Seating) {
  require word < @seats.size
  claim @seats.size == old @seats.size

  (@edits, @change) = (@edits + 1, :returning(waiting.gaps[0]))
  @seats[word].last_edit = @edits
}

// Fits the words that were just typed into the beats round them, for a phrase that ripens as
// written. Those that stayed go in first, and lone words last, so that they find the beats whole.
pub fn Seating.settle(edit self, from: Size, to: Size) {
  require from <= to <= @seats.size
  claim @seats.size == old @seats.size
  claim identical(@seats[..from], (old @seats)[..from])
    and identical(@seats[to..], (old @seats)[to..])
  claim if cue.is_unbroken(cues_of((old @seats)[..from] + (old @seats)[to..])) {
    cue.is_unbroken(cues_of(@seats))
  }

  var row = (@seats[..from] + @seats[to..]).map(seat => seat.sitter.cue)
  queue = List
    .filled_by(to - from, i => from + i)
    .sorted_by(i => (not @seats[i].has_stayed, @seats[i].sitter.cue.beat is none))
  spec ends = row
  for done, i in queue {
    invariant row[..from] == ends[..from] and row[from + done..] == ends[from..]
    invariant if cue.is_unbroken(ends) { cue.is_unbroken(row) }

    cue.insert(edit row, from + queue[..done].count(it => it < i), @seats[i].sitter.cue)
  }

  for i in from..to { @seats[i].sitter.cue = row[i] }
}

fn change_between(seats: [Seat], typed: [Text]) -> Change {
  has_same_letters = seats.map(seat => seat.sitter.text).join("") == typed.join("")
  match (seats.size, typed.size) {
    (1, 1) | (1, 0) => :respelling
    (0, 1) => :starting
    // This only takes back a stray space.
    (2, 1) if has_same_letters and seats[0].recall(typed[0]) is not none => :respelling
    _ if has_same_letters => :respacing
    else => :several_words
  }
}

// A spelling on the way to another isn't worth recalling. But one that's split or cut out whole may
// be a finished word, and so may one that gains letters in front.
fn is_on_the_way(spelling: Str, typed: [Text]) -> Bool {
  match typed {
    [] => spelling.char_count() == 1
    [word] => not word.ends_with(spelling)
    else => false
  }
}

// A word that `is_unfinished` has nothing of its own to pass on, whatever it happens to spell.
fn Seating.vacated(self, take seat: Seat, is_passing: Bool, is_unfinished: Bool) -> Seat {
  seat.last_edit = @edits
  if not is_unfinished { seat.left_at = @edits }
  if is_passing { return seat }
  sitter = copy seat.sitter
  if not is_unfinished { seat.finished = sitter }
  seat.earlier = seat.earlier.filter(it => it.text != sitter.text) + [sitter]
  seat
}

fn Seat.recall(self, word: Str) -> Sitter? { @earlier.first_where(it => it.text == word) }

// A seat for each word, and the gaps that are left round them.
fn Seating.seat_in(
  self,
  vacant: [Seat],
  was: [Text],
  typed: [Text],
) -> (List<Seat>, List<List<Seat>>) {
  claim result.0.size == typed.size

  // Two words that have been joined are neither of them, until they're trimmed down to one.
  can_recall = match (@change, typed) {
    (:respelling, _) => false
    (:respacing, [word]) => was[0] != word and was[0].contains(word)
    else => true
  }

  // One half of a split word stays in its seat. If both would do, it's the later, since the other
  // was typed in front.
  is_split = @change == :respacing and typed.size > was.size
  partners = pairing.in_order(vacant.size, typed.size, (i, j) => {
    was_occupied = vacant[i].last_edit == @edits
    is_recalled = can_recall and vacant[i].recall(typed[j]) is not none
    Fit {
      stayed: Int(was_occupied and (is_split or vacant[i].sitter.text == typed[j])),
      recalled: if is_recalled and is_split { 1 + j } else { Int(is_recalled) },
      recency: vacant[i].left_at,
      chosen: Int(vacant[i].finished.patch is not none),
    }
  })

  is_one_at_a_time = @change is not :several_words | :returning(_) and not @seats.is_empty()
  var seats = List<Seat>(), gaps = List<List<Seat>>(), passed = 0
  for i, text in typed {
    var seat = Seat {}
    gaps.push(vacant[passed..(partners[i] else passed)])
    if partners[i] is some(partner) { (seat, passed) = (vacant[partner], partner + 1) }
    recalled = if can_recall { seat.recall(text) } else { none }
    counts = is_one_at_a_time and seat.finished.counts
    sitter = recalled else Sitter { ..seat.finished, text, counts }
    has_stayed = seat.last_edit == @edits and seat.sitter.text == text
    seats.push(Seat { ..seat, sitter, last_edit: @edits, has_stayed })
  }

  (seats, gaps + [vacant[passed..]])
}

// A word of the first phrase that turns up in a strange seat has its own rank, and not another's.
// But if that rank has been passed on, and the seat has none, it's just an added word.
fn Seating.welcome_back(self, edit seats: List<Seat>, others: [Seat]) {
  var known =
    (others + seats.filter(it => it.recall(it.sitter.text) is not none)).map(it => it.sitter)
  for edit seat in seats {
    // What a seat recalls of a chosen word may be from when it was a spare twin, and didn't count.
    if seat.recall(seat.sitter.text)?.counts == true { continue }
    has_no_turn = seat.finished.patch is none
    for first in @first_sitters {
      (text, patch) = (first.text, first.patch)
      is_taken = known.any(it => it.patch == patch and (it.text == text or has_no_turn))
      if text != seat.sitter.text or is_taken { continue }
      seat.sitter = first
      known.push(seat.sitter)
      break
    }
  }
}

// The word that the phrase is back for is a chosen one that's missing, if it's spelled like any.
fn Seating.recognize(self, edit seat: Seat, waited: [Seat], others: [Seat]) {
  missing = (waited.flat_map(it => it.earlier) + @first_sitters).filter(own => {
    own.counts and not others.any(it => it.sitter.counts and it.sitter.patch == own.patch)
  })

  if missing.first_where(it => it.text == seat.sitter.text) is some(own) { seat.sitter = own }
}

// The words before and after an edit have no other word come between them.
pub proof fn ends_are_unbroken(before: [Seat], from: Int, to: Int) {
  require 0 <= from <= to <= before.size
  claim if cue.is_unbroken(cues_of(before)) {
    cue.is_unbroken(cues_of(before[..from] + before[to..]))
  }
}

// The rest of this file defines the words that the claims use.

pub spec fn cues_of(seats: [Seat]) -> [Cue] { seats.map(seat => seat.sitter.cue) }
