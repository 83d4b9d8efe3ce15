const three: List<Size> = [100, 280, 50]

fn both(age: Int) -> (Int, Int) { (in_cap(three, age), in_puddle(three, age)) }

test "a drip is the cap's until it lands" {
  expect both(-5000) == (430, 0)
  expect phase(3, 1359) == :falling(0, 259)
  expect both(1359) == (430, 0)
  expect landed(3, 1359) == 0 and landed(3, 1360) == 1
}

test "a drip that has landed runs evenly into the puddle" {
  expect both(1500) == (380, 50)
  expect both(1640) == (330, 100)
  expect both(1910) == (320, 110)
  expect flow_ms(3, 1910) == 290
}

test "the last drip empties the cap" {
  expect both(2719) == (1, 429)
  expect both(2720) == (0, 430)
  expect phase(3, 2720) == :spent
}
