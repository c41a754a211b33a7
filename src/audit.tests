import ./report { ChannelEntry, Routed, Unrouted, WireEntry }
import ./samples { board_of, wires_of }

// Checks a report for two wires of one group on a triangle. A wire with no pegs is unrouted.
fn check_pair(first: Str, second: Str, fills: [Int], capacity: Int = 5) {
  board = triangle(capacity)
  check(board, pair(board), report_of(board, first, second, fills))
}

fn triangle(capacity: Int) -> Board { board_of(["a0 b0 {capacity}", "a0 a1 5", "a1 b0 5"]) }

fn pair(board: Board) -> WireList { wires_of(board, ["w,a0,b0,2,g", "x,b0,a0,3,g"]) }

fn report_of(board: Board, first: Str, second: Str, fills: [Int]) -> Report {
  channels = List.filled_by(fills.size, i => {
    channel = board.channels[i]
    ChannelEntry {
      from: board.pegs[channel.from].name,
      to: board.pegs[channel.to].name,
      fill: fills[i],
      capacity: channel.capacity,
    }
  })

  Report { wires: [entry("w", first), entry("x", second)], channels }
}

fn entry(wire: Str, pegs: Str) -> WireEntry {
  if pegs.is_empty() {
    return :unrouted(Unrouted { wire, reason: :no_room, blocked_by: [] })
  }

  :routed(Routed { wire, pegs: pegs.words().map(peg => Text(peg)) })
}

test "a sound report passes" {
  check_pair("a0 b0", "b0 a0", [5, 0, 0])
  check_pair("a0 a1 b0", "b0 a1 a0", [0, 5, 5])
  check_pair("", "", [0, 0, 0])
}

test "each kind of flaw is found" {
  expect check_pair("a0 b0", "b0 a0", [5, 0]) fails :missing_entry
  expect check_pair("a0 b0", each("a0 b0", "b0 a1", "a1 a0"), [5, 0, 0]) fails :wrong_ends
  expect check_pair("a0 b0", "b0 z9 a0", [5, 0, 0]) fails :no_such_channel
  expect check_pair("a0 b0", "b0 a0", [4, 0, 0]) fails :wrong_fill
  expect check_pair("", "", [0, 0, 1]) fails :wrong_fill
  expect check_pair("a0 b0", "b0 a0", [5, 0, 0], capacity: 4) fails :overfilled
  expect check_pair("a0 b0", "", [2, 0, 0]) fails :group_partly_routed
  expect check_pair("a0 b0", "b0 a1 a0", [2, 3, 3]) fails :group_parts_and_meets
}

test "a loop is found in any group, and two groups may take different ways" {
  board = triangle(5)
  var report = report_of(board, "a0 b0", "b0 a1 a0", [2, 3, 3])
  check(board, wires_of(board, ["w,a0,b0,2,g", "x,b0,a0,3,h"]), report)

  report.wires.insert(0, entry("v", "a1"))
  expect check(
    board,
    wires_of(board, ["v,a1,a1,1,", "w,a0,b0,2,g", "x,b0,a0,3,g"]),
    report,
  ) fails :group_parts_and_meets
}

type Slip = wire_left_out | wire_added | wires_swapped | channels_swapped

test "an entry that's missing, extra or out of place is found" {
  board = triangle(5)
  var report = report_of(board, "", "", [0, 0, 0])
  match each(Slip.all) {
    :wire_left_out => report.wires.truncate(1)
    :wire_added => report.wires.push(entry("y", ""))
    :wires_swapped => report.wires.swap(0, 1)
    :channels_swapped => report.channels.swap(1, 2)
  }

  expect check(board, pair(board), report) fails :missing_entry
}

test "a channel is held to the board's capacity, and not to the one that's reported" {
  board = triangle(4)
  report = report_of(triangle(5), "a0 b0", "b0 a0", [5, 0, 0])
  expect check(board, pair(board), report) fails :overfilled
}

test "each wire is held to its own limit" {
  board = triangle(5)
  report = report_of(board, "a0 a1 b0", "b0 a1 a0", [0, 5, 5])
  check(board, wires_of(board, ["w,a0,b0,2,g,", "x,b0,a0,3,g,24.14"]), report)
  expect check(
    board,
    wires_of(board, ["w,a0,b0,2,g,", "x,b0,a0,3,g,24.13"]),
    report,
  ) fails :too_long
}
