// The times at which a mushroom is drawn for the poster. The browser moves its shapes and their
// places in straight lines between these.
import ../rules/drips
import ../rules/wall { Mushroom, bowing_ms }
import ./pools
import ./pose
import ./scene { Layer }

pub fn for_shapes(layer: Layer, mushroom: Mushroom) -> List<Int> {
  shape_ages(layer, mushroom.drips.size).map(age => mushroom.start + age)
}

pub fn for_places(mushroom: Mushroom) -> List<Int> {
  ages = evenly(0, drips.opening_ms, 2) + flow_ages(mushroom.drips.size)
  ages.map(age => mushroom.start + age)
}

fn shape_ages(layer: Layer, drip_count: Int) -> List<Int> {
  match layer {
    :hollow_edges | :hollows => evenly(0, pools.dampening_ms, 4)
    :stalks => [0, drips.opening_ms]
      + flow_ages(drip_count)
      + evenly(drips.falls_at(drip_count), bowing_ms, 6)[1..]
    :puddles | :shine | :gloss => flow_ages(drip_count)
    :drips => thread_ages(drip_count)
    :caps => [0, drips.opening_ms, pose.curled_ms]
  }
}

// A new puddle and a vanishing cap change their widths fastest, so the first and last drips get
// more.
fn flow_ages(drip_count: Int) -> List<Int> {
  var ages = List<Int>()
  for drip in 0..drip_count {
    steps = if drip == 0 or drip == drip_count - 1 { 3 } else { 1 }
    ages.append(evenly(drips.lands_at(drip), drips.flowing_ms, steps))
  }

  ages
}

// A thread thins away to nothing where it hangs, and only then goes back to the lip.
fn thread_ages(drip_count: Int) -> List<Int> {
  var ages = List<Int>()
  for drip in 0..drip_count {
    ages.append(evenly(drips.falls_at(drip), drips.falling_ms, 2))
    ages.extend(evenly(drips.lands_at(drip), drips.flowing_ms - 1, 2)[1..])
  }

  ages + [drips.falls_at(drip_count)]
}

fn evenly(from: Int, length: Int, steps: Int) -> List<Int> {
  List.filled_by(steps + 1, step => from + length * step / steps)
}
