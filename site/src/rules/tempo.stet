// The wall's own time is the milliseconds of a melt at pace 1, so the wall knows nothing of pace.
// This turns that into real time and back. Real time is counted in ticks, which are so short that a
// millisecond of the wall's is a whole number of them at every pace.
import ./wall { Still, Wall }

pub const ticks_per_ms = 6

// A millisecond of melting takes this many `ticks`.
pub table Pace | label: Str | number: Str | ticks: Int {
  half         | "½"        | "0.5"       | 12
  usual        | "1"        | "1"         | 6
  brisk        | "1½"       | "1.5"       | 4
  double       | "2"        | "2"         | 3
}

pub type Tempo { pace: Pace, stills: List<Still>, duration: Int }

pub fn Tempo.new(wall: Wall, pace: Pace) -> Tempo {
  Tempo { pace, stills: wall.stills(), duration: wall.duration() }
}

// When the wall gets to this time.
pub fn Tempo.ticks_at(self, time: Int) -> Int {
  standing = @stills.sum(still => time.clamp(still.start, still.end) - still.start)
  standing * ticks_per_ms + (time - standing) * @pace.ticks
}

pub fn Tempo.length(self) -> Int { @ticks_at(@duration) }

// The latest time that the wall has got to after this many ticks.
pub fn Tempo.time_at(self, ticks: Int) -> Int {
  var reached = 0, beyond = @duration + 1
  while beyond - reached > 1 {
    middle = (reached + beyond) / 2
    if @ticks_at(middle) <= ticks { reached = middle } else { beyond = middle }
  }

  reached
}

pub fn to_ms(ticks: Int) -> F64 { F64(ticks) / F64(ticks_per_ms) }
