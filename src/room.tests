test "loads add up in the channels that they share" {
  var loads: Loads = Map()
  add_load(edit loads, [0, 2], 3)
  add_load(edit loads, [2, 1], 4)
  expect loads == Map.of_pairs([(0, 3), (1, 4), (2, 7)])
}

test "loads that just fit take their room, and can give it back" {
  var rooms: List<Area> = [5, 4, 5]
  loads: Loads = Map.of_pairs([(0, 2), (1, 4)])
  expect take_if_fits(edit rooms, loads) and rooms == [3, 0, 5]
  give_back(edit rooms, loads)
  expect rooms == [5, 4, 5]
}

test "loads that don't fit in one channel take no room in any" {
  var rooms: List<Area> = [5, 4, 5]
  expect not take_if_fits(edit rooms, Map.of_pairs([(0, 2), (1, 5)])) and rooms == [5, 4, 5]
}

test "no room is left in a channel that's overfilled" {
  expect left_beside([5, 4, 5], Map.of_pairs([(0, 2), (1, 9)])) == [3, 0, 5]
}
