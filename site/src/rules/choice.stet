// The order that was last chosen, and what it means for the phrase as that's edited.
import ./order { Order }
import ./phrase { Word }
import ./seating { Seat, Seating }

// `text` is the phrase that's seated. While the order waits for its words, there's none.
pub type Choice { pub readonly order: Order, pub readonly text: Text, seating: Seating }

pub fn Choice.new(text: Str, words: [Word], take chosen: Order) -> Choice {
  Choice { order: chosen, text, seating: Seating(words.map(word => word.text)) }
}

pub fn Choice.is_waiting(self) -> Bool { @seating.seats.is_empty() }

// Follows an edit, and gives the order for the words that it leaves.
pub fn Choice.follow(edit self, text: Str, words: [Word]) -> Order {
  (head, tail) = phrase.untouched_words(text, @text)
  end = @seating.seats.size - tail
  var edited = @seating
  edited.replace(head, end, words[head..words.size - tail].map(word => word.text))
  if 2 * edited.remaining() >= @order.patches.size {
    (@seating, @text) = (edited, text)
  } else if not @is_waiting() {
    // It's a new phrase, so the words that were edited leave their seats, and then the rest do.
    @seating.replace(head, end, [])
    @seating.replace(0, head + tail, [])
    @text = ""
  }

  if @is_waiting() or @order.is_as_written() { return order.as_written(words.size) }
  order.by_rank(@seating.seats.map(seat => @rank(seat)))
}

// Words that were added share the last turn.
fn Choice.rank(self, seat: Seat) -> Int {
  @order.patches.find_where(patch => patch == seat.sitter.patch) else @order.patches.size
}
