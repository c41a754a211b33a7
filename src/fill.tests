test "a channel fills to its capacity, and no further" {
  var fill = Fill.new(100)
  expect fill.add(1, 60)
  expect not fill.add(2, 41)
  expect fill.add(2, 40)
  expect not fill.add(3, 1)
  expect fill.used == 100 and fill.room() == 0
}

test "removing a group frees its share once, and nobody else's" {
  var fill = Fill.new(100)
  expect fill.add(1, 60) and fill.add(2, 30)
  fill.remove(1)
  fill.remove(1)
  expect fill.used == 30 and fill.share_of(2) == 30
}

test "a sum that would overflow is refused" {
  var fill = Fill.new(Int.max_value())
  expect fill.add(1, Int.max_value())
  expect not fill.add(2, Int.max_value())
}
