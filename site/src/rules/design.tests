test "an order that doesn't fit the words is ignored" {
  expect Design("a b", patches: [1, 1]).order.patches == [0, 1]
  expect Design("a b", patches: [2, 1, 0]).order.patches == [0, 1]
}
