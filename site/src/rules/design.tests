test "an order outlasts a change of spelling, but not a new sentence" {
  var design = Design("not my falt", patches: [2, 1, 0])
  design.write("not my fault")
  expect design.order.patches == [2, 1, 0]
  design.write(each("oh it was", "not my fault really"))
  expect design.order.patches[..3] == [0, 1, 2]
}

test "an order that doesn't fit the words is ignored" {
  expect Design("a b", patches: [1, 1]).order.patches == [0, 1]
  expect Design("a b", patches: [2, 1, 0]).order.patches == [0, 1]
}
