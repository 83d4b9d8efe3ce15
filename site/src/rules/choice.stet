// The order and beats that were last chosen, and what they mean for the phrase as that's edited.
import ./cue { Cue }
import ./order { Order }
import ./phrase { Word }
import ./seat { Seat }
import ./seating { Seating }

part proofs/choice

// `text` is the phrase as it stands.
pub type Choice { pub readonly order: Order, pub readonly text: Text, seating: Seating }
  claim if @order.patches == range_list(0, @order.patches.size) {
    cue.is_unbroken(seating.cues_of(@seating.seats))
  }

pub fn Choice.new(text: Str, words: [Word], take chosen: Order) -> Choice {
  require chosen.patches.size == words.size
  claim result.text == text and result.order.patches == chosen.patches
  claim result.gives(chosen.patches) and result.stages(chosen)
  claim result.order.beats == chosen.beats

  proof order.has_only_its_patches(chosen)
  proof order.has_its_own_cues(chosen)
  cues = List.filled_by(words.size, patch => chosen.cue(patch))
  seated = Seating(words.map(word => word.text), cues)
  proof order.beats_are_unbroken(chosen)
  prove seating.cues_of(seated.seats) == cues
  prove if chosen.patches == range_list(0, chosen.patches.size) {
    cues == chosen.patches.map(patch => chosen.cue(patch))
  }

  choice = Choice { order: chosen, text, seating: seated }
  prove every patch, seat in choice.seating.seats { choice.cue(seat) == cues[patch] }
  prove choice.seating.seats.map(seat => choice.cue(seat)) == cues
  choice
}

pub fn Choice.is_new_phrase(self) -> Bool { @seating.is_new_phrase() }

// Follows an edit, and gives the order for the words that it leaves.
pub fn Choice.follow(edit self, text: Str, words: [Word]) -> Order {
  claim result.patches.size == words.size and @gives(result.patches) and @stages(result)
  claim identical(@order, old @order)
  claim @text == text
  claim if not @is_new_phrase() and phrase.untouched_words(text, old @text) returns ends {
    every was in 0..old @seating.seats.size {
      every now in 0..words.size {
        if is_same_word(ends, was, old @seating.seats.size, now, words.size) {
          identical(@seating.seats[now], (old @seating.seats)[was])
        }
      }
    }
  }

  untouched = phrase.untouched_words(text, replace(edit @text, text))
  @seating.follow(words.map(word => word.text), untouched, @order.is_as_written())

  // A new phrase ripens as written, and so does any phrase if that was the chosen order.
  if @is_new_phrase() { return order.as_written(words.size) }
  var followed = if @order.is_as_written() {
    order.as_written(words.size)
  } else {
    order.by_rank(@seating.seats.map(seat => @rank(seat)))
  }

  proof ripens_unbroken(self, followed.patches)
  followed.group(@seating.seats.map(seat => @cue(seat)))
  followed
}

// For an edit that left every word as it was. To follow it would end a run of keys in one word.
pub fn Choice.pass_over(edit self, text: Str) { @text = text }

// Only in a phrase that ripens as written can a word be in a beat that isn't its rank's.
fn Choice.cue(self, seat: Seat) -> Cue {
  if @order.is_as_written() { return seat.sitter.cue }
  @order.cue(@order.patches.get(@rank(seat)) else return Cue {})
}

// Words that were added share the last rank, so they ripen last, as written.
fn Choice.rank(self, seat: Seat) -> Int {
  claim if seat.sitter.patch is none { result == @order.patches.size }

  patch = seat.sitter.patch else return @order.patches.size
  @order.patches.find(patch) else @order.patches.size
}

// The rest of this file defines the words that the claims use.

pub spec fn Choice.gives(self, patches: [Int]) -> Bool {
  (@is_new_phrase() or patches.size == @seating.seats.size)
    and if @is_new_phrase() or @order.patches == range_list(0, @order.patches.size) {
      patches == range_list(0, patches.size)
    } else {
      order.is_by_rank(patches, @seating.seats.map(seat => @rank(seat)))
    }
}

// A new phrase has no joins or holds. Otherwise each word has the beat and hold of its cue.
pub spec fn Choice.stages(self, staged: Order) -> Bool {
  if @is_new_phrase() {
    staged.is_unstaged()
  } else {
    staged.has_cues(@seating.seats.map(seat => @cue(seat)))
  }
}

// Whether word `was` of `old_count` is word `now` of `count`, and is among the untouched `ends`.
pub spec fn is_same_word(
  ends: (Size, Size),
  was: Int,
  old_count: Int,
  now: Int,
  count: Int,
) -> Bool {
  (was == now and now < ends.0) or (old_count - was == count - now and count - now <= ends.1)
}
