// How one cap's ink gets to its puddle. Ink is counted in whole microlitres, so none is lost to
// rounding. A mushroom's age is the milliseconds since it began to ripen, and is negative before
// that. Everything follows from the age alone, so the melt can be scrubbed in either direction.

pub const opening_ms = 1100
pub const falling_ms = 260
pub const flowing_ms = 280
pub const drip_ms = falling_ms + flowing_ms

// A drip lets itself down on a thread, and is still the cap's while it's `falling`. Once it has
// touched the enamel it's `flowing` into the puddle. So there's never any ink between the two.
pub type Phase = dry | falling(drip: Int, ms: Int) | flowing(drip: Int, ms: Int) | spent

// The age at which a drip leaves the rim, which is also when the one before it has run out.
pub fn falls_at(drip: Int) -> Int { opening_ms + drip * drip_ms }

pub fn lands_at(drip: Int) -> Int { falls_at(drip) + falling_ms }

pub fn phase(drip_count: Size, age: Int) -> Phase {
  if age < opening_ms { return :dry }
  drip = (age - opening_ms) / drip_ms
  ms = (age - opening_ms) % drip_ms
  if drip >= drip_count { return :spent }
  if ms < falling_ms { :falling(drip, ms) } else { :flowing(drip, ms - falling_ms) }
}

// How many drips have touched the enamel.
pub fn landed(drip_count: Size, age: Int) -> Int {
  claim 0 <= result <= drip_count
  claim every drip in 0..drip_count { (drip < result) == (age >= lands_at(drip)) }

  match phase(drip_count, age) {
    :dry => 0
    :falling(drip, _) => drip
    :flowing(drip, _) => drip + 1
    :spent => drip_count
  }
}

// How long ink has been running into the puddle, in all. The puddle's shape is drawn from this.
pub fn flow_ms(drip_count: Size, age: Int) -> Int {
  claim 0 <= result <= drip_count * flowing_ms
  claim if landed(drip_count, age) == 0 { result == 0 }
  claim if age >= falls_at(drip_count) { result == drip_count * flowing_ms }

  match phase(drip_count, age) {
    :dry => 0
    :falling(drip, _) => drip * flowing_ms
    :flowing(drip, ms) => drip * flowing_ms + ms
    :spent => drip_count * flowing_ms
  }
}

// The ink that a cap still holds, where `drips` has the ink in each of its drips.
pub fn in_cap(drips: [Size], age: Int) -> Int {
  claim result >= 0
  claim if age >= falls_at(drips.size) { result == 0 }

  match phase(drips.size, age) {
    :dry => drips.sum()
    :falling(drip, _) => drips[drip..].sum()
    :flowing(drip, ms) => drips[drip..].sum() - drips[drip] * ms / flowing_ms
    :spent => 0
  }
}

pub fn in_puddle(drips: [Size], age: Int) -> Int {
  // The puddle has just what the cap has lost.
  claim result == drips.sum() - in_cap(drips, age)

  // It has nothing that didn't come in a drip that has landed.
  claim 0 <= result <= drips[..landed(drips.size, age)].sum()

  match phase(drips.size, age) {
    :dry => 0
    :falling(drip, _) => drips[..drip].sum()
    :flowing(drip, ms) => drips[..drip].sum() + drips[drip] * ms / flowing_ms
    :spent => drips.sum()
  }
}

// From one millisecond to the next, ink never runs back up to the cap, and a puddle changes only
// while a drip is touching it.
pub proof fn only_drips_feed_a_puddle(drips: [Size], age: i32) {
  claim in_puddle(drips, Int(age) + 1) >= in_puddle(drips, age)
  claim if phase(drips.size, age) is not :flowing(_, _) {
    in_puddle(drips, Int(age) + 1) == in_puddle(drips, age)
      and flow_ms(drips.size, Int(age) + 1) == flow_ms(drips.size, age)
  }
}
