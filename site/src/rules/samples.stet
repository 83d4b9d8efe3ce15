// Sentences that change their meaning as they arrive.
import ./design { Design }

const samples: List<(Text, List<Int>)> = [
  ("Make no small plans.", [0, 3, 2, 1]),
  ("I never said I love you", [3, 4, 5, 0, 2, 1]),
  ("Nothing gold can stay.", [3, 1, 2, 0]),
  ("Don't ever let me go!", [4, 2, 3, 0, 1]),
]

// The sample that follows this text, or the first if the text isn't a sample.
pub fn after(text: Str) -> Design {
  place = samples.find_where(sample => sample.0 == text) else -1
  (next, patches) = samples[(place + 1) % samples.size]
  Design(next, patches: patches)
}

test "each sample leads to the next, with an order that fits its words" {
  for i, (text, patches) in samples {
    design = after(samples[(i - 1).floor_mod(samples.size)].0)
    expect design.text == text and design.order.patches == patches
  }
}
