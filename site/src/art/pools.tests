import ../rules/design { Design }
import ../visits { area_inside, numbers_in }

// The gloss is black too, so it mustn't add to the ink that's seen.
test "the shine stays inside its puddle, even when it's shifted toward the light" {
  mushroom = wall.grow(Design("-")).mushrooms()[0]
  thickness: Thickness = each(8, 20)
  for time in 0..mushroom.bowed_at() by 20 {
    inner = numbers_in(shine(mushroom, thickness, time))
    if area_inside(inner) < 0.01 { continue }

    // Both paths begin at the top of the dash's left end, where it's narrowest.
    expect inner[1] - numbers_in(puddle(mushroom, thickness, time))[1] > 1.41
  }

  expect area_inside(numbers_in(shine(mushroom, thickness, mushroom.bowed_at()))) > 50.0
}
