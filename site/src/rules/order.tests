test "an order must have each patch once" {
  expect checked([2, 0, 1])?.patches == [2, 0, 1]
  expect checked([0, 0]) is none and checked([1, 2]) is none and checked([-1]) is none
}

test "moving one patch keeps the others in their order" {
  var order = as_written(4)
  order.move(3, 1)
  expect order.patches == [0, 3, 1, 2]
  order.move(0, 3)
  expect order.patches == [3, 1, 2, 0]
}

fn patches_by_beat(order: Order) -> List<List<Int>> { order.beats.map(beat => beat.patches) }

test "neighbours are joined and parted, and a beat moves whole" {
  var order = as_written(5)
  for index in [1, 2, 1] { order.join(index) }
  expect patches_by_beat(order) == [[0], [1, 2, 3, 4]]
  order.part(1, 3)
  order.move(1, 0)
  expect patches_by_beat(order) == [[1, 2, 3], [0], [4]] and order.patches == [1, 2, 3, 0, 4]
}

test "each beat starts when the slowest patch of the one before it has melted" {
  var order = checked([1, 0, 2]) else panic("it's an order")
  expect order.turns([30, 500, 80], 7, 100).map(it => (it.start, it.end))
    == [(7, 507), (507, 537), (537, 617)]
  order.join(1)
  expect order.turns([30, 500, 80], 7, 100).map(it => (it.start, it.end)) == [(7, 507), (507, 587)]
}

test "a hold comes after the bows, and goes to the later beat in a join or a parting" {
  var order = as_written(3)
  order.hold(0, 2)
  order.hold(1, 10)
  expect order.turns([30, 500, 80], 7, 100).map(it => it.start) == [7, 2137, 12_737]
  order.join(0)
  expect order.beats.map(it => it.hold) == [10, 0]
  order.part(0, 1)
  expect order.beats.map(it => it.hold) == [0, 10, 0]
}
