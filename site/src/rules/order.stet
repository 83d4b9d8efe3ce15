// The order in which the patches ripen. A patch is one word, and is known by its place in the
// phrase. Its rank is its place in the order. A beat is known by its index among the beats, and its
// turn is the span of time in which it melts.
import ./cue { Cue }

part proofs/order

// In whole seconds.
pub const longest_hold = 10
pub type Hold = Int where 0 <= it <= longest_hold

// Patches that start together, and how long the wall then stands still.
pub data Beat { patches: List<Int>, hold: Hold = 0 }

pub type Order { pub readonly patches: List<Int>, pub readonly beats: List<Beat> }
  // Every patch ripens, and only once.
  claim every patch in 0..@patches.size { @patches.count(other => other == patch) == 1 }
  // The beats cut the patches into runs.
  claim @beats.flat_map(beat => beat.patches) == @patches
  claim every beat in @beats { beat.patches.size > 0 }

// The patches take up all the ranks, so there's no room for anything else.
pub proof fn has_only_its_patches(order: Order) {
  claim every rank, patch in order.patches {
    0 <= patch < order.patches.size and order.patches.find(patch) == rank
  }

  count = order.patches.size
  pigeonhole_in_range(range_list(0, count), patch => order.patches.find(patch) else 0, 0, count)
}

pub fn as_written(patch_count: Size) -> Order {
  claim result.patches == range_list(0, patch_count) and result.is_unstaged()

  var patches = List<Int>()
  for patch in 0..patch_count { patches.push(patch) }
  Order { patches, beats: one_by_one(patches) }
}

// It's none if a patch is left out or repeated.
pub fn checked(patches: [Int]) -> Order? {
  claim (result is not none)
    == every patch in 0..patches.size { patches.count(other => other == patch) == 1 }
  claim if result is some(order) { order.patches == patches }

  for patch in 0..patches.size {
    if patches.count(other => other == patch) != 1 { return none }
  }

  Order { patches, beats: one_by_one(patches) }
}

fn one_by_one(patches: [Int]) -> List<Beat> { patches.map(patch => Beat { patches: [patch] }) }

// Patches with lower ranks go first, and those with the same rank go as they're written.
pub fn by_rank(ranks: [Int]) -> Order {
  claim is_by_rank(result.patches, ranks)

  patches = as_written(ranks.size).patches.sorted_by(patch => ranks[patch])
  Order { patches, beats: one_by_one(patches) }
}

pub spec fn is_by_rank(patches: [Int], ranks: [Int]) -> Bool {
  patches.size == ranks.size
    and (every patch in patches { 0 <= patch < ranks.size })
    and every later, b in patches {
      every a in patches[..later] { ranks[a] < ranks[b] or (ranks[a] == ranks[b] and a < b) }
    }
}

pub fn Order.is_as_written(self) -> Bool {
  claim result == (@patches == range_list(0, @patches.size))

  @patches == as_written(@patches.size).patches
}

// Moves one beat, and keeps the rest in their order.
pub fn Order.move(edit self, from: Size, to: Size) {
  require from < @beats.size and to < @beats.size
  claim @beats.size == old @beats.size and @beats[to] == (old @beats)[from]
  claim without(@beats, to) == without(old @beats, from)
  claim @patches.size == old @patches.size

  beat = @beats.remove(from)
  @beats.insert(to, beat)
  proof moving_keeps_the_patches(old @beats, @beats, from, to)
  @patches = @beats.flat_map(it => it.patches)
}

pub spec fn without(beats: [Beat], index: Int) -> [Beat] {
  require 0 <= index < beats.size

  beats[..index] + beats[index + 1..]
}

// Makes one beat of this one and the next, with the next one's hold.
pub fn Order.join(edit self, index: Size) {
  require index + 1 < @beats.size
  claim @patches == old @patches
  claim is_parted(old @beats, @beats, index)

  later = @beats.remove(index + 1)
  @beats[index].patches.extend(later.patches)
  @beats[index].hold = later.hold
  proof parting_keeps_the_patches(old @beats, @beats, index)
}

// Makes a beat of the first `count` patches of this one. The rest keep the hold.
pub fn Order.part(edit self, index: Size, count: Size) {
  require index < @beats.size and 0 < count < @beats[index].patches.size
  claim @patches == old @patches
  claim is_parted(@beats, old @beats, index) and @beats[index].patches.size == count
  claim @beats[index].hold == 0

  earlier = Beat { patches: @beats[index].patches[..count] }
  @beats[index].patches.remove_range(0, count)
  @beats.insert(index, earlier)
}

pub fn Order.hold(edit self, index: Size, hold: Hold) {
  require index < @beats.size
  claim @patches == old @patches and is_held(old @beats, @beats, index, hold)

  @beats[index].hold = hold
}

// Whether `after` is `before` with this hold on one beat.
pub spec fn is_held(before: [Beat], after: [Beat], index: Int, hold: Hold) -> Bool {
  after.size == before.size and every i, beat in after {
    beat.patches == before[i].patches
      and beat.hold == (if i == index { hold } else { before[i].hold })
  }
}

// Whether `parted` is `joined` with one beat cut in two.
pub spec fn is_parted(parted: [Beat], joined: [Beat], index: Int) -> Bool {
  0 <= index < joined.size
    and parted.size == joined.size + 1
    and parted[..index] == joined[..index]
    and parted[index].patches + parted[index + 1].patches == joined[index].patches
    and parted[index + 1].hold == joined[index].hold
    and parted[index + 2..] == joined[index + 1..]
}

// Cuts the patches into beats of these sizes, unless they don't fit.
pub fn Order.cut(edit self, sizes: [Int]) {
  spec fits = (every size in sizes { size > 0 }) and sizes.sum() == old @patches.size
  claim @patches == old @patches
  claim if fits { @beats.map(beat => beat.patches.size) == sizes } else { @beats == old @beats }

  if not sizes.all(size => 0 < size <= @patches.size) or sizes.sum() != @patches.size { return }
  var beats = List<Beat>(), start = 0
  for done, size in sizes {
    invariant start == sizes[..done].sum() and beats.map(beat => beat.patches.size) == sizes[..done]
    invariant start <= @patches.size and beats.flat_map(beat => beat.patches) == @patches[..start]

    beats.push(Beat { patches: @patches[start..start + size] })
    start += size
  }

  @beats = beats
}

// A patch's beat and hold, in the form that lasts through edits.
pub fn Order.cue(self, patch: Int) -> Cue {
  index = @beats.find_where(beat => beat.patches.has(patch)) else return Cue {}
  Cue { beat: if @beats[index].patches.size > 1 { index } else { none }, hold: @beats[index].hold }
}

// Makes the beats afresh from each patch's cue.
pub fn Order.group(edit self, cues: [Cue]) {
  require cues.size == @patches.size
  claim @patches == old @patches
  claim if cue.is_unbroken(@patches.map(patch => cues[patch])) { @has_cues(cues) }

  proof has_only_its_patches(self)
  var beats = List<Beat>()
  spec row = @patches.map(patch => cues[patch])
  for rank, patch in @patches {
    // Two patches so far share a beat just when their cues join.
    invariant if cue.is_unbroken(row) { is_grouped(beats, cues) }

    spec before = beats
    if rank > 0 and cues[@patches[rank - 1]].joins(cues[patch]) {
      beats[beats.size - 1].patches.push(patch)
    } else {
      beats.push(Beat { patches: [patch], hold: cues[patch].hold })
    }

    proof groups_one_more(before, beats, @patches, rank, cues)
  }

  @beats = beats
  proof grouped_has_cues(self, cues)
}

pub spec fn Order.are_joined(self, a: Int, b: Int) -> Bool {
  any beat in @beats { beat.patches.has(a) and beat.patches.has(b) }
}

// Whether each patch has its cue's hold, and two are in one beat just when their cues join.
pub spec fn Order.has_cues(self, cues: [Cue]) -> Bool {
  cues.size == @patches.size and every a in 0..cues.size {
    @cue(a).hold == cues[a].hold
      and every b in 0..cues.size { a == b or @are_joined(a, b) == cues[a].joins(cues[b]) }
  }
}

pub spec fn Order.is_unstaged(self) -> Bool {
  every beat in @beats { beat.patches.size == 1 and beat.hold == 0 }
}

// A beat's caps begin to open at `start`, and its last ink has run at `end`.
pub data Turn { beat: Beat, start: Int, end: Int }

// `durations` has how long each patch takes to melt, in the order that they're written. A hold
// begins once the stalks have had `bowing` to come to rest.
pub fn Order.turns(self, durations: [Size], first_start: Int, bowing: Size) -> List<Turn> {
  claim result.map(turn => turn.beat) == @beats

  // A turn lasts as long as its slowest patch.
  claim every turn in result {
    (every patch in turn.beat.patches { durations[patch] <= turn.end - turn.start })
      and any patch in turn.beat.patches { durations[patch] == turn.end - turn.start }
  }

  // No beat starts before those ahead of it can be read.
  claim every later in 0..result.size {
    every earlier in 0..later { result[earlier].end <= result[later].start }
  }

  // The turns follow one another from `first_start`, with no pause but for their holds.
  claim result.is_empty() or result[0].start == first_start
  claim every i in 1..result.size { follows(result[i - 1], result[i], bowing) }

  claim every turn in result {
    first_start <= turn.start and turn.end <= result[result.size - 1].end
  }

  var turns = List<Turn>(), start = first_start
  for beat in @beats {
    length = beat.patches.map(patch => durations[patch]).max() else panic("no beat is empty")
    turns.push(Turn { beat, start, end: start + length })
    start += length
    if beat.hold > 0 { start += bowing + 1000 * beat.hold }
  }

  turns
}

pub spec fn follows(turn: Turn, next: Turn, bowing: Int) -> Bool {
  next.start == turn.end + (if turn.beat.hold == 0 { 0 } else { bowing + 1000 * turn.beat.hold })
}
