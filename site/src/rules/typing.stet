// Works out what an edit means, from the words that it replaces and from the edit before it. It
// changes nothing itself. The last part of this file has the rule on a word that's still being
// typed.
import ./seat { Seat, Sitter }

// A word that's still being typed is `typing`. If it brought the order back to a new phrase, then
// `before_return` has the vacant seats as they were until it did.
pub type Change =
  | respelling  // One word is changed or rubbed out.
  | typing(before_return: List<Seat>?)
  | respacing  // Words are joined or split, and their letters stay as they were.
  | several_words

// The words that the latest edit left, and how they came about. An edit to just one of them carries
// the run on. Any other edit ends it, even a space that changes no word.
pub data Run { change: Change = :several_words, from: Int = 0, to: Int = 0 }

// `typed` takes the place of the words that `was` has. `carries_on` is the change of the run that
// it's part of, unless it starts a new one.
pub data Edit { was: List<Text>, typed: List<Text>, change: Change, carries_on: Change? }

// An edit that puts `typed` in place of the words in `seats`, the first of which is at `from`.
pub fn Run.read(self, from: Int, seats: [Seat], typed: [Text]) -> Edit {
  claim result.typed == typed

  was = seats.map(seat => seat.sitter.text)
  carries_on: Change? = if @takes_in(from, from + seats.size) { @change } else { none }
  change = if carries_on is some(same) and typed.size == 1 {
    same
  } else {
    first_change(seats, typed)
  }

  Edit { was, typed, change, carries_on }
}

fn Run.takes_in(self, from: Int, to: Int) -> Bool {
  to == from + 1 and @from <= from < @to and @change is not :several_words
}

fn first_change(seats: [Seat], typed: [Text]) -> Change {
  has_same_letters = seats.map(seat => seat.sitter.text).join("") == typed.join("")
  match (seats.size, typed.size) {
    (1, 1) | (1, 0) => :respelling
    (0, 1) => :typing(none)
    // This only takes back a stray space.
    (2, 1) if has_same_letters and seats[0].recall(typed[0]) is not none => :respelling
    _ if has_same_letters => :respacing
    else => :several_words
  }
}

// Whether a word that it respells still counts as the chosen word that it was.
pub fn Edit.is_one_at_a_time(self) -> Bool { @change is :respelling | :respacing | :typing(none) }

pub fn Edit.is_split(self) -> Bool { @change is :respacing and @typed.size > @was.size }

// Whether a word may be known by an earlier spelling of its seat. One that's respelled is still
// itself. Two that have been joined are neither of them, until they're trimmed down to one.
pub fn Edit.can_recall(self) -> Bool {
  match (@change, @typed) {
    (:respelling, _) => false
    (:respacing, [word]) => @was[0] != word and @was[0].contains(word)
    else => true
  }
}

// A spelling on the way to another isn't worth recalling. But one that's split or cut out whole may
// be a finished word, and so may one that gains letters in front.
fn Edit.is_on_the_way(self) -> Bool {
  @carries_on is not none and match @typed {
    [] => @was[0].char_count() == 1
    [word] => not word.ends_with(@was[0])
    else => false
  }
}

// The seat once this edit has taken its word out.
pub fn Edit.vacate(self, take seat: Seat, now: Int) -> Seat {
  seat.vacated_at = now
  if not @is_on_the_way() { seat.remember_its_word() }
  if @replaces_an_unfinished_word() { return seat }
  seat.left_at = now
  if not @is_on_the_way() { seat.finished = seat.sitter }
  seat
}

// A word that's still being typed counts only as it's now spelled. So the next key has to undo
// whatever it did by spelling something else, and the rest of this file is how.

// It passes nothing on to its next spelling, whichever chosen word it happened to be.
fn Edit.replaces_an_unfinished_word(self) -> Bool {
  @carries_on is some(:typing(_)) and (@typed.size == 1 or @is_on_the_way())
}

// If the order comes back to a new phrase by an edit to one word, that word is still being typed.
pub fn run_after_return(untouched: (Size, Size), word_count: Int, vacant: [Seat]) -> Run? {
  (head, tail) = untouched
  if head + 1 + tail != word_count { return none }
  Run { change: :typing(vacant), from: head, to: head + 1 }
}

// Each of its spellings may then be any word that the order knew, if no other counts as that one.
pub fn missing_since(before_return: [Seat], chosen: [Sitter], others: [Seat]) -> List<Sitter> {
  (before_return.flat_map(seat => seat.earlier) + chosen).filter(own => {
    own.counts and not others.any(it => it.sitter.counts and it.sitter.patch == own.patch)
  })
}

// And if an edit to it makes a new phrase again, the seats are as if the order had never come back.
pub fn Run.seats_to_restore(self, from: Int, to: Int) -> List<Seat>? {
  if @takes_in(from, to) and @change is :typing(before_return) { before_return } else { none }
}
