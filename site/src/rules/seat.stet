// A seat is a word's place in the phrase. The word keeps it when it's respelled, and leaves it
// vacant when it's rubbed out. The seat remembers who has had it, so that it can pass a rank on.
import ./cue { Cue }

// `patch` is the word of the chosen phrase whose rank it has, and an added word has none. It
// `counts` as that word if it is that word, or was respelled from it one word at a time.
pub data Sitter { text: Text, patch: Int?, cue: Cue = Cue {}, counts: Bool = true }

const nobody = Sitter { text: "", patch: none }

// Its times are by the seating's clock.
pub data Seat {
  sitter: Sitter = nobody,
  earlier: List<Sitter> = [],  // The words that it recalls.
  finished: Sitter = nobody,   // The last finished word to leave it.
  vacated_at: Int = 0,         // When an edit last took any word out of it.
  left_at: Int = 0,            // Likewise, but not for a word that was still being typed.
  has_stayed: Bool = false,    // That edit put the same word back, as it does between two changes.
}

pub fn Seat.recall(self, word: Str) -> Sitter? { @earlier.first_where(it => it.text == word) }

pub fn Seat.remember_its_word(edit self) {
  @earlier = @earlier.filter(it => it.text != @sitter.text) + [@sitter]
}

pub fn Seat.has_a_rank_to_pass_on(self) -> Bool { @finished.patch is not none }

// A word that's respelled, or typed in place of one that was rubbed out, takes over its rank and
// beat.
pub fn Seat.heir(self, text: Str, is_respelling: Bool) -> Sitter {
  Sitter { ..@finished, text, counts: is_respelling and @finished.counts }
}
