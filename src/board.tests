import ./measures { complaint }
import ./samples { board_file, board_of }

test "a channel is as long as the straight line between its pegs" {
  board = board_of(["a0 d4 7", "d4 e5 0"])
  expect board.channels == [
    Channel { from: 0, to: 1, length: 5000, capacity: 7 },
    Channel { from: 1, to: 2, length: 1414, capacity: 0 },
  ]
  expect board.find_peg("e5") == 2 and board.find_peg("E5") is none
}

test "the furthest corners can be joined" {
  text = board_file(["a0 b1 1"])
    .replace(`"x":0,"y":0`, `"x":-10000000,"y":-10000000`)
    .replace(`"x":10,"y":10`, `"x":10000000,"y":10000000`)
  board = Board.parse(text)
  expect board.channels[0].length == 2_828_427_124
}

test "positions and cross-sections are refused just past their limits" {
  good = board_file(["a0 b0 5"])
  expect complaint(Board.parse, good.replace(`"x":10`, `"x":-10000000.01`)).contains("pegs[1].x")
  expect complaint(Board.parse, good.replace(`"x":10`, `"x":10000000.01`)).contains("pegs[1].x")
  expect complaint(Board.parse, good.replace(`"1":1`, `"1":1000000001`)).contains("gauges")
  expect Board.parse(good.replace(`"1":1`, `"1":1000000000`)).gauges.get("1") == 1_000_000_000
}

test "a channel has to join two places, and be the only one that does" {
  expect complaint(Board.parse, board_file(["a0 a0 1"]))
    == "the channel from a0 to a0: its ends are in the same place"
  expect complaint(Board.parse, board_file(["a0 b0 1", "b0 a0 2"]))
    == "the channel from b0 to a0: it's listed twice"
}

test "a board file with a mistake is refused" {
  good = board_file(["a0 b0 5"])
  expect complaint(Board.parse, good.replace(`"to":"b0"`, `"to":"z"`))
    == "the channel from a0 to z: there's no peg z"
  expect complaint(Board.parse, good.replace(`"name":"b0"`, `"name":"a0"`))
    == "peg a0 is listed twice"
  expect complaint(Board.parse, good.replace(`"name":"b0"`, `"name":""`)).contains("can't be blank")
  expect complaint(Board.parse, good.replace(`"x":10`, `"x":10000001`)).contains("pegs[1].x")
  expect complaint(Board.parse, good.replace(`"x":10`, `"x":10.005`)).contains("pegs[1].x")
  expect complaint(Board.parse, good.replace(`"1":1`, `"1":0`)).contains("gauges")
  expect complaint(Board.parse, good.replace(`"1":1`, `"2":1`)).contains("gauges")
  expect complaint(Board.parse, board_file(["a0 b0 {each("-1", "1.5")}"]))
    .contains("channels[0].capacity")
}
