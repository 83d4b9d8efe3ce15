// The times at which a mushroom is drawn for the poster. The browser moves its shapes and their
// places in straight lines between these.
import ../rules/drips
import ../rules/family { Mushroom, bowing_ms }
import ./pools
import ./pose
import ./scene { Layer }

pub fn for_shapes(layer: Layer, mushroom: Mushroom) -> List<Int> {
  shape_ages(layer, mushroom.drips.size).map(age => mushroom.start + age)
}

pub fn for_places(mushroom: Mushroom) -> List<Int> {
  ages = evenly(0, drips.opening_ms, 2) + flow_ages(mushroom.drips.size)
  ages.map(age => mushroom.start + age)
}

fn shape_ages(layer: Layer, drip_count: Int) -> List<Int> {
  match layer {
    :hollow_edges | :hollows | :hollow_floors => evenly(0, pools.dampening_ms, 4)
    :stalks => [0, drips.opening_ms]
      + flow_ages(drip_count)
      + evenly(drips.falls_at(drip_count), bowing_ms, 6)[1..]
    :puddles | :shine | :gloss => flow_ages(drip_count)
    :drips => thread_ages(drip_count)
    :caps => [0, drips.opening_ms, pose.curled_ms]
  }
}

fn flow_ages(drip_count: Int) -> List<Int> {
  var ages = List<Int>()
  for drip in 0..drip_count { ages.append(while_flowing(drip, drip_count)) }
  ages
}

// A new puddle and a vanishing cap change their widths fastest, so the first and last drips get
// more. A width goes as the root of the ink, so these times give it three equal steps.
fn while_flowing(drip: Int, drip_count: Int) -> List<Int> {
  ninths: List<Int> = if drip == 0 {
    [0, 1, 4, 9]
  } else if drip == drip_count - 1 {
    [0, 5, 8, 9]
  } else {
    [0, 9]
  }

  ninths.map(it => drips.lands_at(drip) + drips.flowing_ms * it / 9)
}

// A thread thins away to nothing where it hangs, and only then goes back to the lip.
fn thread_ages(drip_count: Int) -> List<Int> {
  var ages = List<Int>()
  for drip in 0..drip_count {
    ages.append(evenly(drips.falls_at(drip), drips.falling_ms, 2))

    // The lip rises fast in the last drip, and the thread has to lengthen in step with it.
    flowing = if drip == drip_count - 1 {
      while_flowing(drip, drip_count)
    } else {
      evenly(drips.lands_at(drip), drips.flowing_ms, 2)
    }

    ages.extend(flowing[1..flowing.size - 1])
    ages.push(drips.falls_at(drip + 1) - 1)
  }

  ages + [drips.falls_at(drip_count)]
}

fn evenly(from: Int, length: Int, steps: Int) -> List<Int> {
  List.filled_by(steps + 1, step => from + length * step / steps)
}
