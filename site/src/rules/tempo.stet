// The wall's own time is the milliseconds of a melt at pace 1, so the wall knows nothing of pace.
// This turns that into real time and back. Real time is counted in ticks, which are so short that a
// millisecond of the wall's is a whole number of them at every pace.
import ./wall { Still, Wall }

part proofs/tempo

pub const ticks_per_ms = 6

// A millisecond of melting takes this many `ticks`.
pub table Pace | label: Str | number: Str | ticks: Int {
  half         | "½"        | "0.5"       | 12
  usual        | "1"        | "1"         | 6
  brisk        | "1½"       | "1.5"       | 4
  double       | "2"        | "2"         | 3
}

pub type Tempo { pace: Pace, stills: List<Still>, duration: Int }

pub fn Tempo.new(wall: Wall, pace: Pace) -> Tempo {
  Tempo { pace, stills: wall.stills(), duration: wall.duration() }
}

// When the wall gets to this time.
pub fn Tempo.ticks_at(self, time: Int) -> Int {
  claim result == @real_time(time)

  standing = @stills.sum(still => max(0, min(time, still.end) - still.start))
  standing * ticks_per_ms + (time - standing) * @pace.ticks
}

pub fn Tempo.length(self) -> Int { @ticks_at(@duration) }

// The latest time that the wall has got to after this many ticks.
pub fn Tempo.time_at(self, ticks: Int) -> Int {
  claim 0 <= result <= max(0, @duration)
  claim result == 0 or @real_time(result) <= ticks
  claim result >= @duration or ticks < @real_time(result + 1)

  var reached = 0, beyond = @duration + 1
  while beyond - reached > 1 {
    middle = (reached + beyond) / 2
    if @ticks_at(middle) <= ticks { reached = middle } else { beyond = middle }
  }

  reached
}

pub fn to_ms(ticks: Int) -> F64 { F64(ticks) / F64(ticks_per_ms) }

// A millisecond of the opening or of a hold is a real one at every pace. Any other goes at the
// pace.
pub proof fn only_melting_is_paced(tempo: Tempo, time: i32) {
  require wall.are_apart(tempo.stills)

  spec is_still = any still in tempo.stills { still.start <= time < still.end }
  claim if tempo.ticks_at(time) returns now and tempo.ticks_at(Int(time) + 1) returns next {
    next - now == (if is_still { ticks_per_ms } else { tempo.pace.ticks })
  }
}

// A change of pace goes to the real time of the moment that's shown, and finds that moment there.
pub proof fn finds_each_moment_again(tempo: Tempo, time: i32) {
  require wall.are_apart(tempo.stills) and 0 <= time <= tempo.duration
  claim if tempo.ticks_at(time) returns ticks and tempo.time_at(ticks) returns found {
    found == time
  }

  prove every other: Int {
    if other >= time {
      tempo.real_time(other) - tempo.real_time(time) >= other - time
    } else {
      tempo.real_time(time) - tempo.real_time(other) >= time - other
    }
  } by {
    time_goes_on(tempo, min(other, time), max(other, time))
  }
}

// The rest of this file defines the words that the claims use.

spec fn standing_until(stills: [Still], time: Int) -> Int {
  stills.sum(still => max(0, min(time, still.end) - still.start))
}

spec fn Tempo.real_time(self, time: Int) -> Int {
  standing = standing_until(@stills, time)
  standing * ticks_per_ms + (time - standing) * @pace.ticks
}
