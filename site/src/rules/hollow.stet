// A hollow is the piece of a stroke that one mushroom fills. Its drips all land in the middle, and
// the puddle creeps out from there both ways.
import math { pi }
import ./drips
import ./geometry { Point, ratio }
import ./glyph { Glyph }
import ./outline { Outline, Rib }
import ./pen { Stroke }
import ./scatter { scatter, wobble }

// The width of a stroke, in millimetres. Any thicker, and the eye of the e would begin to close.
pub const thinnest = 8
pub const thickest = 20
pub type Thickness = Int where thinnest <= it <= thickest

const usual_length = 40.0
const length_for_each_drip = 8.0
const longest_delay_ms = 700.0
const ribs_each_way = 4

// A dot looks lighter than a line of the same width, so it's made wider.
const dot_scale = 1.3

// Its mushroom begins to ripen `delay` milliseconds after its family is due to.
pub data Hollow { stroke: Stroke, from: F64, to: F64, delay: Size }

// A letter's pieces are cut unevenly, so that a family has large and small members. An accent
// doesn't change how its letter is cut, since some cuts and delays make a cap shrink as the
// lettering is thickened: its neighbours take more of a crossing than it gains.
pub fn carve(glyph: Glyph) -> List<Hollow> { cut(glyph.strokes, glyph.base, 0.22) }

// The cuts and delays look random, but are always the same for the same `symbol`. A cut strays by
// up to `unevenness` of a hollow's length.
pub fn cut(strokes: [Stroke], symbol: Str, unevenness: F64) -> List<Hollow> {
  var hollows = List<Hollow>()
  for stroke in strokes {
    length = stroke.track.length()
    parts = (length / usual_length).round().to_int_clamped(1, 99)
    var from = 0.0
    for part in 0..parts {
      seed = symbol.bytes.sum(byte => Int(byte)) * 100 + hollows.size
      share = (F64(part + 1) + unevenness * wobble(seed, 0)) / F64(parts)
      to = if part + 1 == parts { length } else { length * share }
      delay = (scatter(seed, 1) * longest_delay_ms).to_int_clamped(0)
      hollows.push(Hollow { stroke, from, to, delay })
      from = to
    }
  }

  hollows
}

pub fn Hollow.length(self) -> F64 { @to - @from }

pub fn Hollow.drip_count(self) -> Size {
  claim never panics
  claim result > 0

  (@length() / length_for_each_drip).round().to_int_clamped(3, 6)
}

pub fn Hollow.landing(self) -> Point { @stroke.track.at((@from + @to) / 2.0) }

// How far the puddle has got when its mushroom is this old, from 0 to 1.
pub fn Hollow.fullness(self, age: Int) -> F64 {
  claim if age < drips.opening_ms + drips.falling_ms { result == 0.0 }

  // The ink is measured from this too, so no other claim would notice a letter left unfinished.
  claim if age >= drips.opening_ms + @drip_count() * drips.drip_ms { result == 1.0 }

  ratio(drips.flow_ms(@drip_count(), age), @drip_count() * drips.flowing_ms)
}

// The puddle begins as a bead, sends a narrow tongue each way, and then swells to the full width.
// Its area is always in proportion to its fullness.
pub fn Hollow.ribs(self, thickness: Thickness, fullness: F64) -> List<Rib> {
  width = F64(thickness) * (if @length() == 0.0 { dot_scale } else { 1.0 })
  full_area = width * @length() + pi * width * width / 4.0
  reach = @length() / 2.0 * (1.0 - (1.0 - fullness).pow(1.7))
  taper = min(0.65 * (1.0 - fullness), 0.03 * reach)
  radius = radius_for(full_area * fullness, reach, taper)

  List.filled_by(2 * ribs_each_way + 1, i => {
    out = ratio(i - ribs_each_way, ribs_each_way)
    distance = (@from + @to) / 2.0 + out * reach
    Rib {
      at: @stroke.track.at(distance),
      heading: @stroke.track.heading(distance),
      radius: radius * (1.0 - taper * (out * pi / 2.0).sin().powi(2)),
    }
  })
}

// The radius in the middle that gives a puddle this area. Its two ends make a circle and the rest
// is a band, so this is the root of a quadratic.
fn radius_for(area: F64, reach: F64, taper: F64) -> F64 {
  ends = pi * (1.0 - taper).powi(2)
  band = 4.0 * reach * (1.0 - taper / 2.0)
  ((band * band + 4.0 * ends * area).sqrt() - band) / (2.0 * ends)
}

pub fn Hollow.puddle(self, thickness: Thickness, fullness: F64) -> Outline {
  outline.ribbon(@ribs(thickness, fullness))
}

// The puddle that's drawn once this drip has run in.
pub fn Hollow.puddle_after(self, thickness: Thickness, drip: Int) -> Outline {
  @puddle(thickness, @fullness(drips.falls_at(drip + 1)))
}
