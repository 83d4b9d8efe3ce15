import ../rules/design { Design }
import ../rules/specimens { plain_symbols, symbols, tailed_symbols, wall_of }
import ./planimeter { area_filled, area_inside, flatten, numbers_in }
import ../rules/wall

// The gloss is black too, so it mustn't add to the ink that's seen.
test "the shine stays inside its puddle, even when it's shifted toward the light" {
  mushroom = wall.grow(Design("-")).mushrooms()[0]
  thickness: Thickness = each(8, 20)
  for time in 0..mushroom.bowed_at() by 20 {
    inner = numbers_in(shine(mushroom, thickness, time))
    if area_inside(inner) < 0.01 { continue }

    // Both paths begin at the top of the dash's left end, where it's narrowest.
    expect inner[1] - numbers_in(puddle(mushroom, thickness, time))[1] > 1.41
  }

  expect area_inside(numbers_in(shine(mushroom, thickness, mushroom.bowed_at()))) > 50.0
}

// The proofs take the grid's word for which cells a puddle covers, so this doesn't use the grid.
test "the finished ink that's drawn is what the caps held, to 1% or to 16 µL a cap" {
  set_time_limit(2m)
  thickness: Thickness = each(8, 15, 20)
  var faults = List<Text>()
  for symbol in symbols() {
    grown = wall_of(symbol, thickness)
    puddles = grown.mushrooms().map(it => flatten(puddle(it, thickness, grown.duration())))
    (drawn, held) = (4.0 * area_filled(puddles), F64(grown.measure()))

    // Rounding a path to a tenth of a millimetre matters most to a dot.
    if not drawn.is_near(held, max(0.01 * held, 16.0 * F64(puddles.size))) {
      faults.push("{symbol} has {drawn} µL for {held}")
    }
  }

  expect faults.join("; ") == ""
}

test "the thinnest full stop is drawn with the ink that its cap has lost" {
  mushroom = wall_of(".", 8).mushrooms()[0]
  drawn = 4.0 * area_inside(numbers_in(puddle(mushroom, 8, 3535)))
  expect drawn.is_near(F64(mushroom.in_puddle(3535)), 0.03 * F64(mushroom.measure()))
}

test "all through the melt, the ink that's drawn is the ledger's, to 3% of its letter" {
  set_time_limit(5m)
  thickness: Thickness = each(8..=20)
  var faults = List<Text>()
  for symbol in plain_symbols() {
    grown = wall_of(symbol, thickness)
    mushrooms = grown.mushrooms()

    // A small family strays furthest, so it's looked at most often.
    step = if mushrooms.size == 1 { 7 } else { 211 }
    for time in 2500..grown.turns[0].end by step {
      drawn = 4.0 * area_filled(mushrooms.map(it => flatten(puddle(it, thickness, time))))
      counted = F64(grown.ledger(time).in_puddles)
      if not drawn.is_near(counted, 0.03 * F64(grown.measure())) {
        faults.push("{symbol} has {drawn} µL for {counted} at {time} ms")
      }
    }
  }

  expect faults.join("; ") == ""
}

// All of the wall's puddles are measured together, so ink that two families paid for would show.
fn ink_drawn(grown: wall.Wall, time: Int) -> F64 {
  puddles = grown.families.flat_map(family => {
    family.mushrooms.map(
      it => flatten(puddle(it, grown.thickness, time)).map(p => family.origin + p)
    )
  })

  4.0 * area_filled(puddles)
}

test "the ink of an underlined word is what its caps held, however its line is broken" {
  set_time_limit(5m)
  thickness: Thickness = each(8, 15, 20)
  var faults = List<Text>()
  words: List<Text> = ["jiggy,", "¡¡qp", "(Q@ç)", "! _!", "good", "jog", "happy", "yes,"]
  for word in plain_symbols() + ["ý", "ǰ"] + words {
    grown = wall_of("_{word}", thickness)
    (drawn, held) = (ink_drawn(grown, grown.duration()), F64(grown.measure()))
    if not drawn.is_near(held, 0.01 * held) { faults.push("{word} has {drawn} µL for {held}") }
  }

  expect faults.join("; ") == ""
}

test "all through an underlined letter's melt, the ink that's drawn is the ledger's, to 3%" {
  set_time_limit(5m)
  thickness: Thickness = each(8, 15, 20)
  var faults = List<Text>()
  for symbol in tailed_symbols() + [".", "!", "I", ".p-", "yo"] {
    grown = wall_of("_{symbol}", thickness)
    for time in 2500..grown.turns[0].end by 67 {
      (drawn, counted) = (ink_drawn(grown, time), F64(grown.ledger(time).in_puddles))
      if not drawn.is_near(counted, 0.03 * F64(grown.measure())) {
        faults.push("{symbol} has {drawn} µL for {counted} at {time} ms")
      }
    }
  }

  expect faults.join("; ") == ""
}
