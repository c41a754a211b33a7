import ./samples { board_of, earlier_of, wires_of }

// Returns the wires that stay, each written as its name and its leg's pegs.
fn kept(board: Board, rows: [Text], old_routes: [Text]) -> List<Text> {
  list = wires_of(board, rows)
  staying = plan_staying(board, list, earlier_of(old_routes))
  list.wires.filter_map(wire => {
    route = (try staying.get(wire.group)).routes[wire.leg]
    "{wire.name} {route.pegs.map(peg => board.pegs[peg].name).join(" ")}"
  })
}

// A triangle of a0, b0 and a1, with a tail from b0 to c0.
fn triangle(capacity: Int) -> Board {
  board_of(["a0 b0", "a0 a1", "a1 b0", "b0 c0"].map(ends => "{ends} {capacity}"))
}

test "a group with no standing route doesn't stay" {
  expect kept(triangle(9), ["w,a0,b0,1,", "x,a0,b0,1,", "y,a0,b0,1,"], ["w a0 a1", "x"]).is_empty()
}

test "of groups that no longer fit together, the one whose first row is first stays" {
  rows: List<Text> = ["new,b0,c0,1,g", "w,a0,b0,3,", "x,a0,b0,3,g"]
  expect kept(triangle(5), rows, ["w a0 b0", "x a0 b0"]) == ["new b0 c0", "x a0 b0"]
  expect kept(triangle(6), rows, ["w a0 b0", "x a0 b0"]) == ["new b0 c0", "w a0 b0", "x a0 b0"]
}

test "a group whose standing routes don't all fit sets none down, and leaves its room free" {
  rows: List<Text> = ["w,b0,c0,2,g", "x,a0,b0,3,g", "y,a0,b0,3,g", "z,b0,c0,5,"]
  expect kept(triangle(5), rows, ["w b0 c0", "x a0 b0", "y a0 b0", "z b0 c0"]) == ["z b0 c0"]
}

test "standing routes that form a loop aren't set down" {
  expect kept(
    triangle(9),
    ["w,a0,b0,1,g", "x,b0,a0,1,g", "y,a0,b0,1,g"],
    ["w a0 b0", "x a0 a1 b0", "y a0 b0"],
  ).is_empty()
  expect kept(triangle(9), ["w,a0,b0,1,g", "x,a0,c0,1,g"], ["w a0 b0", "x a0 a1 b0 c0"]).is_empty()
}

test "standing routes needn't touch, and may be written either way round" {
  expect kept(
    triangle(9),
    ["w,a0,a1,1,g", "x,b0,c0,1,g", "y,c0,b0,1,g"],
    ["w a1 a0", "x b0 c0", "y c0 b0"],
  ) == ["w a0 a1", "x b0 c0", "y b0 c0"]
}

test "a new wire doesn't push out a later group's old route, even if it has an old wire's ends" {
  rows: List<Text> = ["w,a0,b0,2,g", "new,a0,{each("b0", "c0")},2,g", "x,a0,b0,2,"]
  expect kept(triangle(5), rows, ["w a0 b0", "x a0 b0"]) == ["x a0 b0"]
}

test "groups get their other wires in order, and one that's taken up leaves its room to the next" {
  rows: List<Text> = ["w,a0,b0,1,g", "x,a0,b0,1,h", "new-x,a0,b0,3,h", "new-w,a0,b0,3,g"]
  expect kept(triangle(5), rows, ["w a0 b0", "x a0 b0"]) == ["w a0 b0", "new-w a0 b0"]
  expect kept(triangle(4), rows, ["w a0 b0", "x a0 b0"]) == ["x a0 b0", "new-x a0 b0"]
}

test "a route that didn't fit isn't set down when another group is taken up" {
  rows: List<Text> = ["w,a0,b0,3,g", "new,a0,b0,3,g", "x,a0,b0,3,"]
  expect kept(triangle(5), rows, ["w a0 b0", "x a0 b0"]).is_empty()
}

test "a route of one peg is enough for its group to stay" {
  expect kept(triangle(9), ["w,a1,a1,1,g", "x,a0,b0,1,g"], ["w a1"]) == ["w a1", "x a0 b0"]
}

test "a group is taken up if no channels join a new wire's ends" {
  board = board_of(["a0 b0 9", "c0 d0 9"])
  expect kept(board, ["w,a0,b0,1,g", "x,a0,d0,1,g"], ["w a0 b0"]).is_empty()
}
