import ./samples { board_of, wires_of }

test "by limit, a leg takes the place and the direction of the first row that has its limit" {
  list = wires_of(board_of(["a0 b0 9", "b0 c0 9"]), [
    "t,a0,a0,1,g,", "u,a0,b0,1,g,", "v,b0,c0,1,g,20", "w,b0,a0,1,g,20", "x,c0,b0,1,g,20",
    "y,c0,c0,1,g,", "z,a0,c0,1,g,0",
  ])

  expect sort(list.groups[0]).group.legs.map(leg => (leg.from, leg.to))
    == [(0, 2), (1, 2), (1, 0), (0, 0), (2, 2)]
}
