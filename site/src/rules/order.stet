// The order in which the patches ripen. A patch is one word, and is known by its place in the
// phrase.

pub type Order { pub readonly patches: List<Int> }
  // Every patch ripens, and only once.
  claim every patch in 0..@patches.size { @patches.count(other => other == patch) == 1 }

// The patches take up all the turns, so there's no room for anything else.
pub proof fn has_only_its_patches(order: Order) {
  claim every turn, patch in order.patches {
    0 <= patch < order.patches.size and order.patches.find(patch) == turn
  }

  count = order.patches.size
  pigeonhole_in_range(range_list(0, count), patch => order.patches.find(patch) else 0, 0, count)
}

pub fn as_written(patch_count: Size) -> Order {
  claim result.patches == range_list(0, patch_count)

  var patches = List<Int>()
  for patch in 0..patch_count { patches.push(patch) }
  Order { patches }
}

// It's none if a patch is left out or repeated.
pub fn checked(patches: [Int]) -> Order? {
  claim (result is not none)
    == every patch in 0..patches.size { patches.count(other => other == patch) == 1 }
  claim if result is some(order) { order.patches == patches }

  for patch in 0..patches.size {
    if patches.count(other => other == patch) != 1 { return none }
  }

  Order { patches }
}

// Patches with lower ranks go first, and those with the same rank go as they're written.
pub fn by_rank(ranks: [Int]) -> Order {
  claim is_by_rank(result.patches, ranks)

  Order { patches: as_written(ranks.size).patches.sorted_by(patch => ranks[patch]) }
}

pub spec fn is_by_rank(patches: [Int], ranks: [Int]) -> Bool {
  patches.size == ranks.size
    and (every patch in patches { 0 <= patch < ranks.size })
    and every later, b in patches {
      every a in patches[..later] { ranks[a] < ranks[b] or (ranks[a] == ranks[b] and a < b) }
    }
}

pub fn Order.is_as_written(self) -> Bool {
  claim result == (@patches == range_list(0, @patches.size))

  @patches == as_written(@patches.size).patches
}

// Gives the patch that has one turn another, and keeps the rest in their order.
pub fn Order.move(edit self, from: Size, to: Size) {
  require from < @patches.size and to < @patches.size
  claim @patches.size == old @patches.size and @patches[to] == (old @patches)[from]
  claim without(@patches, to) == without(old @patches, from)

  patch = @patches.remove(from)
  @patches.insert(to, patch)
}

pub spec fn without(patches: [Int], turn: Int) -> [Int] {
  require 0 <= turn < patches.size

  patches[..turn] + patches[turn + 1..]
}

// A patch's caps begin to open at `start`, and its last ink has run at `end`.
pub data Turn { patch: Int, start: Int, end: Int }

// `durations` has how long each patch takes to melt, in the order that they're written.
pub fn Order.turns(self, durations: [Size], first_start: Int) -> List<Turn> {
  claim result.map(turn => turn.patch) == @patches
  claim every turn in result { turn.end - turn.start == durations[turn.patch] }

  // No patch starts before those ahead of it can be read.
  claim every later in 0..result.size {
    every earlier in 0..later { result[earlier].end <= result[later].start }
  }

  // The turns follow one another from `first_start`, with no pause.
  claim every i, turn in result {
    turn.start == (if i == 0 { first_start } else { result[i - 1].end })
  }

  claim every turn in result {
    first_start <= turn.start and turn.end <= result[result.size - 1].end
  }

  var turns = List<Turn>(), start = first_start
  for patch in @patches {
    turns.push(Turn { patch, start, end: start + durations[patch] })
    start += durations[patch]
  }

  turns
}
