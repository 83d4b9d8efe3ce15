// Follows each word of the chosen phrase from one edit to the next. typing.stet says what an edit
// means, and this moves the words between their seats.
import ./cue { Cue }
import ./pairing { Fit }
import ./seat { Seat, Sitter }
import ./typing { Change, Edit, Run }

// `gaps` has the vacant seats before each word, and after the last. The `clock` only serves to
// date the seats.
pub type Seating {
  chosen: List<Sitter>,
  pub readonly seats: List<Seat>,
  gaps: List<List<Seat>>,
  run: Run = Run {},
  clock: Int = 0,
}

pub fn Seating.new(words: [Text], cues: [Cue]) -> Seating {
  require cues.size == words.size
  claim result.seats.size == words.size
  claim every patch, seat in result.seats {
    seat.sitter.patch == patch and seat.sitter.cue == cues[patch]
  }

  var seats = List<Seat>()
  for patch, text in words {
    seats.push(Seat { sitter: Sitter { text, patch, cue: cues[patch] } })
  }

  chosen = seats.map(seat => seat.sitter)
  Seating { chosen, seats, gaps: List.filled(words.size + 1, List<Seat>()) }
}

// No word of a new phrase is seated. All the seats stay vacant, until the order's words come back.
pub fn Seating.is_new_phrase(self) -> Bool { @seats.is_empty() }

// `words` is the phrase after an edit, which left so many `untouched` at its start and at its end.
pub fn Seating.follow(edit self, words: [Text], untouched: (Size, Size), is_as_written: Bool) {
  claim @is_new_phrase() or @seats.size == words.size
  claim if not old @is_new_phrase() and not @is_new_phrase() {
    untouched.0 + untouched.1 <= min(old @seats.size, @seats.size)
      and identical(@seats[..untouched.0], (old @seats)[..untouched.0])
      and identical(
        @seats[@seats.size - untouched.1..],
        (old @seats)[old @seats.size - untouched.1..],
      )
  }

  claim if is_as_written and cue.is_unbroken(cues_of(old @seats)) {
    cue.is_unbroken(cues_of(@seats))
  }

  (head, tail) = if @is_new_phrase() { (0, 0) } else { untouched }
  end = @seats.size - tail
  var edited = self
  edited.replace(head, end, words[head..words.size - tail])
  if not edited.has_half_of_its_words() {
    if not @is_new_phrase() { @make_new_phrase(head, end) }
    return
  }

  if @is_new_phrase() { edited.come_back(untouched, @gaps[0]) }
  proof ends_are_unbroken(@seats, head, end)
  if is_as_written { edited.settle(head, words.size - tail) }
  self = edited
}

// With fewer than half of the chosen words, it's a new phrase.
fn Seating.has_half_of_its_words(self) -> Bool {
  remaining = @seats.filter(seat => seat.sitter.counts).filter_map(seat => seat.sitter.patch)
  2 * Set.of(remaining).size >= @chosen.size
}

// The words that were edited leave their seats, and then the rest do.
fn Seating.make_new_phrase(edit self, from: Size, to: Size) {
  require from <= to <= @seats.size
  claim @seats.is_empty()

  if @run.seats_to_restore(from, to) is some(vacant) {
    (@seats, @gaps, @run) = ([], [vacant], Run {})
  } else {
    @replace(from, to, [])
    @replace(0, @seats.size, [])
  }
}

// For words that have just been seated again, after a new phrase that had these `vacant` seats.
fn Seating.come_back(edit self, untouched: (Size, Size), vacant: [Seat]) {
  claim identical(@seats, old @seats)

  @run = typing.run_after_return(untouched, @seats.size, vacant) else return

  // Coming back by one word takes two steps of the clock, as leaving does. `pair` adds up the
  // seats' times, so a step less would settle some close matches differently.
  @clock += 1
}

// Puts `typed` in place of the words from `from` up to `to`. All the others keep their seats.
fn Seating.replace(edit self, from: Size, to: Size, typed: [Text]) {
  require from <= to <= @seats.size
  claim @seats.size == old @seats.size - (to - from) + typed.size
  claim identical(@seats[..from], (old @seats)[..from])
  claim identical(@seats[from + typed.size..], (old @seats)[to..])

  step = @run.read(from, @seats[from..to], typed)
  if step.carries_on is none and not @is_new_phrase() { forget_added_words(edit @gaps, @clock) }
  @clock += 1

  var (seats, gaps) = @seat_in(@vacated(from, to, step), step)
  @regain_ranks(edit seats, @seats[..from] + @seats[to..], step.change)

  @seats = @seats[..from] + seats + @seats[to..]
  @gaps = @gaps[..from] + gaps + @gaps[to + 1..]
  @run = Run { change: step.change, from, to: from + typed.size }
}

// An added word has no rank to pass on, so its seat only stays while it may be being retyped.
fn forget_added_words(edit gaps: List<List<Seat>>, now: Int) {
  for edit gap in gaps {
    gap.retain(seat => seat.has_a_rank_to_pass_on() or seat.vacated_at == now)
  }
}

// The seats of the words that are replaced, with those that were vacant among and beside them.
fn Seating.vacated(self, from: Size, to: Size, step: Edit) -> List<Seat> {
  var vacant = copy @gaps[from]
  for i in from..to {
    vacant.push(step.vacate(@seats[i], @clock))
    vacant.extend(@gaps[i + 1])
  }

  vacant
}

// A seat for each word that was typed, and the gaps that are left round them. A word that gets none
// of the vacant ones is an added word.
fn Seating.seat_in(self, vacant: [Seat], step: Edit) -> (List<Seat>, List<List<Seat>>) {
  claim result.0.size == step.typed.size

  partners = @pair(vacant, step)
  var seats = List<Seat>(), gaps = List<List<Seat>>(), passed = 0
  for i, text in step.typed {
    var seat = Seat {}
    gaps.push(vacant[passed..(partners[i] else passed)])
    if partners[i] is some(partner) { (seat, passed) = (vacant[partner], partner + 1) }
    seats.push(@filled(seat, text, step))
  }

  (seats, gaps + [vacant[passed..]])
}

// Which word is which. They're matched in reading order, by spelling first and then by place.
fn Seating.pair(self, vacant: [Seat], step: Edit) -> List<Int?> {
  // One half of a split word stays in its seat. If both would do, it's the later, since the other
  // was typed in front.
  (is_split, can_recall) = (step.is_split(), step.can_recall())
  pairing.in_order(vacant.size, step.typed.size, (i, j) => {
    (seat, word) = (vacant[i], step.typed[j])
    is_recalled = can_recall and seat.recall(word) is not none
    Fit {
      stayed: Int(seat.vacated_at == @clock and (is_split or seat.sitter.text == word)),
      recalled: if is_recalled and is_split { 1 + j } else { Int(is_recalled) },
      recency: seat.left_at,
      chosen: Int(seat.has_a_rank_to_pass_on()),
    }
  })
}

// A word is what its seat recalls it to be, or else the heir of the last to leave. Nothing is
// respelled in a new phrase, so only a word that the order knows can bring it back.
fn Seating.filled(self, take seat: Seat, text: Str, step: Edit) -> Seat {
  recalled = if step.can_recall() { seat.recall(text) } else { none }
  seat.has_stayed = seat.vacated_at == @clock and seat.sitter.text == text
  seat.sitter = recalled else seat.heir(text, step.is_one_at_a_time() and not @is_new_phrase())
  seat
}

// A chosen word that's moved, or typed again, has its own rank and not its seat's. But a word
// that's only respelled as another is still itself.
fn Seating.regain_ranks(self, edit typed: List<Seat>, others: [Seat], change: Change) {
  claim typed.size == old typed.size

  if change is :respelling { return }
  var known =
    (others + typed.filter(it => it.recall(it.sitter.text) is not none)).map(it => it.sitter)
  for edit seat in typed {
    missing = match change {
      :typing(some(before_return)) => typing.missing_since(before_return, @chosen, others)
      else => @missing_for(seat, known)
    }

    seat.sitter = missing.first_where(own => own.text == seat.sitter.text) else continue
    known.push(seat.sitter)
  }
}

// The chosen words that aren't among the `known` ones. If a word's rank has been passed on, and
// this seat has none to give up for it, it stays an added word.
fn Seating.missing_for(self, seat: Seat, known: [Sitter]) -> List<Sitter> {
  // What a seat recalls of a chosen word may be from when it was a spare twin, and didn't count.
  if seat.recall(seat.sitter.text)?.counts == true { return [] }
  @chosen.filter(own => {
    not known.any(
      it => it.patch == own.patch and (it.text == own.text or not seat.has_a_rank_to_pass_on())
    )
  })
}

// Fits the words that were just typed into the beats round them, for a phrase that ripens as
// written. Those that stayed go in first, and lone words last, so that they find the beats whole.
fn Seating.settle(edit self, from: Size, to: Size) {
  require from <= to <= @seats.size
  claim @seats.size == old @seats.size
  claim identical(@seats[..from], (old @seats)[..from])
    and identical(@seats[to..], (old @seats)[to..])
  claim if cue.is_unbroken(cues_of((old @seats)[..from] + (old @seats)[to..])) {
    cue.is_unbroken(cues_of(@seats))
  }

  var row = (@seats[..from] + @seats[to..]).map(seat => seat.sitter.cue)
  queue = List
    .filled_by(to - from, i => from + i)
    .sorted_by(i => (not @seats[i].has_stayed, @seats[i].sitter.cue.beat is none))
  spec ends = row
  for done, i in queue {
    invariant row[..from] == ends[..from] and row[from + done..] == ends[from..]
    invariant if cue.is_unbroken(ends) { cue.is_unbroken(row) }

    cue.insert(edit row, from + queue[..done].count(it => it < i), @seats[i].sitter.cue)
  }

  for i in from..to { @seats[i].sitter.cue = row[i] }
}

// The words before and after an edit have no other word come between them.
proof fn ends_are_unbroken(before: [Seat], from: Int, to: Int) {
  require 0 <= from <= to <= before.size
  claim if cue.is_unbroken(cues_of(before)) {
    cue.is_unbroken(cues_of(before[..from] + before[to..]))
  }
}

// The rest of this file defines the words that the claims use.

pub spec fn cues_of(seats: [Seat]) -> [Cue] { seats.map(seat => seat.sitter.cue) }
