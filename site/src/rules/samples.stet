// Sentences that change their meaning as they arrive.
import ./design { Design }
import ./order { Hold }

// Each reading but the last is held this long. The last stays anyway.
const hold: Hold = 2

data Sample { text: Text, patches: List<Int>, beats: List<Int> }

const samples: List<Sample> = [
  Sample { text: "Make no small plans.", patches: [0, 3, 2, 1], beats: [2, 1, 1] },
  Sample { text: "I never said I love you", patches: [3, 4, 5, 0, 2, 1], beats: [3, 2, 1] },
  Sample { text: "Nothing gold can stay.", patches: [3, 1, 2, 0], beats: [1, 2, 1] },
  Sample { text: "Don't ever let me go!", patches: [4, 2, 3, 0, 1], beats: [1, 2, 1, 1] },
]

// The sample that follows this text, or the first if the text isn't a sample.
pub fn after(text: Str) -> Design {
  place = samples.find_where(sample => sample.text == text) else -1
  next = samples[(place + 1) % samples.size]
  var holds = List.filled(next.beats.size - 1, hold)
  holds.push(0)
  Design(next.text, patches: next.patches, beats: next.beats, holds: holds)
}

test "each sample leads to the next, with an order that fits its words" {
  for i, sample in samples {
    design = after(samples[(i - 1).floor_mod(samples.size)].text)
    expect design.text == sample.text and design.order.patches == sample.patches
  }
}
