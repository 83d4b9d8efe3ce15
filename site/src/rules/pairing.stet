// Pairs off vacant seats with the words that were typed, keeping both in reading order.

// How well words suit their seats. Each field only settles a tie in those before it.
pub data Fit {
  stayed: Int = 0,    // The word was in this seat before the edit.
  recalled: Int = 0,  // It has been in this seat at some time.
  recency: Int = 0,   // When the seat was left.
  chosen: Int = 0,    // The seat has a rank to pass on.
}

Fit is Ordered

fn Fit.plus(self, other: Fit) -> Fit {
  Fit {
    stayed: @stayed + other.stayed,
    recalled: @recalled + other.recalled,
    recency: @recency + other.recency,
    chosen: @chosen + other.chosen,
  }
}

// The seat for each word that gets one, with the best fit in all. A tie goes to the earliest pairs.
pub fn in_order(seats: Size, words: Size, fit: fn(Int, Int) -> Fit) -> List<Int?> {
  // The best that can be done from each seat and word onward.
  var best = List.filled(seats + 1, List.filled(words + 1, Fit {}))
  for i in reverse 0..seats {
    for j in reverse 0..words {
      best[i][j] = max(fit(i, j).plus(best[i + 1][j + 1]), max(best[i + 1][j], best[i][j + 1]))
    }
  }

  var partners: List<Int?> = List.filled(words, none), seat = 0, word = 0
  while seat < seats and word < words {
    if best[seat][word] == fit(seat, word).plus(best[seat + 1][word + 1]) {
      partners[word] = seat
      (seat, word) = (seat + 1, word + 1)
    } else if best[seat][word] == best[seat + 1][word] {
      seat += 1
    } else {
      word += 1
    }
  }

  partners
}

test "as many words as can stay where they were, and the rest take the seats between" {
  (seats, words) = ("IabIcd", "xyabIc")
  expect in_order(6, 6, (i, j) => Fit { stayed: Int(seats[i] == words[j]), recency: 1 })
    == [0, none, 1, 2, 3, 4]
}
