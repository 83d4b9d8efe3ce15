// Why beats and cues say the same thing.
part of order

spec fn in_order(beats: [Beat]) -> [Int] { beats.flat_map(beat => beat.patches) }

proof fn cut_round(beats: [Beat], index: Int) {
  require 0 <= index < beats.size
  claim in_order(beats)
    == in_order(beats[..index]) + beats[index].patches + in_order(beats[index + 1..])
}

proof fn moving_keeps_the_patches(before: [Beat], after: [Beat], from: Int, to: Int) {
  require 0 <= from < before.size and 0 <= to < after.size
  require identical(before[from], after[to])
    and identical(without(before, from), without(after, to))
  claim in_order(after).size == in_order(before).size
  claim every patch: Int {
    in_order(after).count(other => other == patch)
      == in_order(before).count(other => other == patch)
  }

  cut_round(before, from)
  flat_map_join(before[..from], before[from + 1..], beat => beat.patches)
  prove every patch: Int {
    (in_order(before[..from]) + in_order(before[from + 1..])).count(other => other == patch)
      == (in_order(after[..to]) + in_order(after[to + 1..])).count(other => other == patch)
  }
}

proof fn parting_keeps_the_patches(parted: [Beat], joined: [Beat], index: Int) {
  require is_parted(parted, joined, index)
  claim in_order(parted) == in_order(joined)

  cut_round(joined, index)
  cut_round(parted[index + 1..], 0)
}

// The patches of a beat have cues that join, and those of different beats don't.
spec fn is_grouped(beats: [Beat], cues: [Cue]) -> Bool {
  (every beat in beats {
    beat.patches.size > 0 and every patch in beat.patches { 0 <= patch < cues.size }
  })
    and (every beat in beats {
      every patch in beat.patches {
        cues[patch] == cues[beat.patches[0]]
          and cues[patch].hold == beat.hold
          and (beat.patches.size == 1 or cues[patch].beat is not none)
      }
    })
    and every later in 0..beats.size {
      every earlier in 0..later {
        not cues[beats[earlier].patches[0]].joins(cues[beats[later].patches[0]])
      }
    }
}

proof fn is_in_a_beat(beats: [Beat], patch: Int) {
  claim in_order(beats).has(patch) == any beat in beats { beat.patches.has(patch) }
}

proof fn groups_one_more(before: [Beat], after: [Beat], patches: [Int], rank: Int, cues: [Cue]) {
  require 0 <= rank < patches.size and in_order(before) == patches[..rank]
  require every patch in patches { 0 <= patch < cues.size }
  require every beat in before { beat.patches.size > 0 }

  spec patch = patches[rank]
  spec last = before.size - 1
  spec is_joined = rank > 0 and cues[patches[rank - 1]].joins(cues[patch])

  require if is_joined {
    after.size == before.size
      and last >= 0
      and identical(after[..last], before[..last])
      and after[last].hold == before[last].hold
      and after[last].patches == before[last].patches + [patch]
  } else {
    after.size == before.size + 1
      and identical(after[..before.size], before)
      and after[before.size].hold == cues[patch].hold
      and after[before.size].patches == [patch]
  }

  spec row = patches.map(it => cues[it])
  claim in_order(after) == patches[..rank + 1]
  claim if cue.is_unbroken(row) and is_grouped(before, cues) { is_grouped(after, cues) }

  cut_round(after, after.size - 1)
  if last >= 0 { cut_round(before, last) }
  if not (cue.is_unbroken(row) and is_grouped(before, cues)) { return }

  // A patch that starts a new beat can't join an earlier one, or the row would be broken.
  if not is_joined {
    prove every beat in before { not cues[beat.patches[0]].joins(cues[patch]) } by {
      is_in_a_beat(before, beat.patches[0])
    }
  }
}

proof fn every_patch_has_a_beat(order: Order) {
  claim every patch in 0..order.patches.size {
    any beat in order.beats { beat.patches.has(patch) }
  }
}

proof fn grouped_has_cues(order: Order, cues: [Cue]) {
  require cues.size == order.patches.size
  claim if is_grouped(order.beats, cues) { order.has_cues(cues) }

  every_patch_has_a_beat(order)
}

proof fn has_one_beat(order: Order, patch: Int, earlier: Int, later: Int) {
  require 0 <= earlier < later < order.beats.size and 0 <= patch < order.patches.size
  claim not (order.beats[earlier].patches.has(patch) and order.beats[later].patches.has(patch))

  cut_round(order.beats, later)
  prove order.patches.count(other => other == patch) == 1
}

proof fn has_its_beats_cue(order: Order, index: Int, patch: Int) {
  require 0 <= index < order.beats.size and 0 <= patch < order.patches.size
  require order.beats[index].patches.has(patch)
  claim order.cue(patch).hold == order.beats[index].hold
  claim order.cue(patch).beat
    == (if order.beats[index].patches.size > 1 { some(index) } else { none })

  prove every earlier in 0..index { not order.beats[earlier].patches.has(patch) } by {
    has_one_beat(order, patch, earlier, index)
  }
}

pub proof fn has_its_own_cues(order: Order) {
  claim every a in 0..order.patches.size {
    every b in 0..order.patches.size {
      a == b or order.are_joined(a, b) == order.cue(a).joins(order.cue(b))
    }
  }

  prove every index in 0..order.beats.size {
    every patch in 0..order.patches.size {
      if order.beats[index].patches.has(patch) {
        order.cue(patch).hold == order.beats[index].hold
          and order.cue(patch).beat
            == (if order.beats[index].patches.size > 1 { some(index) } else { none })
      }
    }
  } by {
    has_its_beats_cue(order, index, patch)
  }
}

pub proof fn beats_are_unbroken(order: Order) {
  claim cue.is_unbroken(order.patches.map(patch => order.cue(patch)))

  prove every last in 0..order.patches.size {
    every between in 0..last {
      every first in 0..between {
        if order.cue(order.patches[first]).joins(order.cue(order.patches[last])) {
          order.cue(order.patches[first]).joins(order.cue(order.patches[between]))
        }
      }
    }
  } by {
    lies_in_the_same_beat(order, first, between, last)
  }
}

proof fn lies_in_the_same_beat(order: Order, first: Int, between: Int, last: Int) {
  require 0 <= first <= between <= last < order.patches.size
  require order.cue(order.patches[first]).joins(order.cue(order.patches[last]))
  claim order.cue(order.patches[first]).joins(order.cue(order.patches[between]))

  has_only_its_patches(order)
  spec index = order.cue(order.patches[first]).beat else 0

  // The beat's patches are one run of the order, which takes in both ends and so the middle too.
  cut_round(order.beats, index)
  has_its_beats_cue(order, index, order.patches[between])
}
