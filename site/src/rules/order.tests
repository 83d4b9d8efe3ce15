test "an order must have each patch once" {
  expect checked([2, 0, 1])?.patches == [2, 0, 1]
  expect checked([0, 0]) is none and checked([1, 2]) is none and checked([-1]) is none
}

test "moving one patch keeps the others in their order" {
  var order = as_written(4)
  order.move(3, 1)
  expect order.patches == [0, 3, 1, 2]
  order.move(0, 3)
  expect order.patches == [3, 1, 2, 0]
}

test "each patch starts when the one before it has melted" {
  order = checked([1, 0]) else panic("it's an order")
  expect order.turns([30, 500], 7)
    == [Turn { patch: 1, start: 7, end: 507 }, Turn { patch: 0, start: 507, end: 537 }]
}
