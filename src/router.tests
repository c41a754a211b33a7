import json
import ./audit
import ./measures { least_length }
import ./report { Report }
import ./reservations { Segments, empty_segments }
import ./samples {
  GridCapacities, GridWires, board_of, earlier_of, grid_of, grid_wires_of, wires_of,
}

// Whether each channel holds no more than the board file allows.
fn is_within_capacity(board: Board) -> Bool {
  fills = reservations.fills(board)
  for number, channel in board.channels {
    if fills[number].shares.values().sum() > channel.capacity { return false }
  }

  true
}

// Whether each group holds either nothing, or channels that join the ends of all its legs.
fn has_no_half_route(board: Board, groups: [Group]) -> Bool {
  fills = reservations.fills(board)
  for number, group in groups {
    if not fills.any(fill => fill.shares.has(number)) { continue }
    for leg in group.legs {
      length = least_length(board, leg.from, leg.to, channel => {
        fills[channel].share_of(number) >= leg.area
      })

      if length is none { return false }
    }
  }

  true
}

// Routes the groups, and checks the rules after every step of every task.
fn route_watched(
  board: Board,
  list: WireList,
  max_rounds: Int = 3,
  staying: Staying = Map(),
) -> Layout {
  with Segments = empty_segments(board) {
    always(
      () => is_within_capacity(board) and has_no_half_route(board, list.groups),
      () => route_all(board, list, max_rounds, staying),
    )
  }
}

test "tasks that race for the same channels fill both ways, and no more" {
  board = board_of(["a0 b0 4", "b0 c0 4", "a0 b1 2", "b1 c0 2"])
  list = wires_of(board, ["w,a0,c0,2,", "x,c0,a0,2,", "y,a0,c0,2,", "z,c0,a0,2,"])
  simulate(only: [], () => {
    layout = route_watched(board, list)
    expect layout.routed_count(list) == 3
    expect layout.fills.map(fill => fill.used) == [4, 4, 2, 2]
  })
}

test "a group that loses its room between planning and claiming searches again" {
  board = board_of(["a0 b0 4", "a0 a1 4", "a1 b0 4"])
  list = wires_of(board, ["w,a0,b0,3,"])
  with Segments = empty_segments(board) {
    expect reservations.reserve(9, Map.of_pairs([(0, 2)]))
    Segments.room.answer_next(4)  // This is the room that the direct channel had before that.
    expect route_group(board, 0, list.groups[0]) is :fits(_)
    expect reservations.rooms(board) == [2, 1, 1]
  }
}

test "whoever gets there first, a thin wire makes way for one that has no other route" {
  board = board_of(["a0 b0 3", "b0 c0 3", "a0 b1 2", "b1 c0 2"])
  list = wires_of(board, ["thin,a0,c0,2,", "thick,a0,c0,3,"])
  simulate(only: [], () => {
    expect route_watched(board, list, 2).fills.map(fill => fill.used) == [3, 3, 2, 2]
  })
}

test "when a pair and a single wire keep ripping each other up, the pair is kept" {
  board = board_of(["a0 b0 4", "b0 c0 4"])
  list = wires_of(board, ["w,a0,c0,2,pair", "x,a0,c0,2,pair", "y,a0,c0,3,"])
  max_rounds = each(2, 3)
  simulate(only: [], () => {
    layout = route_watched(board, list, max_rounds)
    expect layout.routed_count(list) == 2 and layout.fills.map(fill => fill.used) == [4, 4]
  })
}

test "one round rips up for every blocked group, even after one that can't be helped" {
  cores.at_most(1)
  board = board_of(["a0 b0 3", "a0 a1 2", "a1 b0 2", "c0 d0 3", "c0 c1 2", "c1 d0 2"])
  list = wires_of(board, ["huge,a0,b0,9,", "w,a0,b0,2,", "x,a0,b0,3,", "y,c0,d0,2,", "z,c0,d0,3,"])
  expect route_watched(board, list, 1).routed_count(list) == 2
  expect route_watched(board, list, 2).routed_count(list) == 4
}

test "it stops early if ripping up can't help" {
  board = board_of(["a0 b0 4"])
  list = wires_of(board, ["w,a0,b0,1,", "x,a0,b0,5,"])
  expect route_watched(board, list, Int.max_value()).routed_count(list) == 1
}

test "the rounds go on for a group that was blocked although nothing is in its way" {
  cores.at_most(1)
  (board, rows) = each(
    (
      board_of(["a0 b0 5", "b0 c0 4", "b1 c1 5", "b0 b1 1", "b1 b2 1", "c0 c1 4", "a0 b1 5"]),
      ["w,b2,c1,1,", "x,b0,c1,4,g", "y,b1,c0,1,", "z,a0,c0,1,g"].map(row => Text(row)),
    ),
    (
      grid_of([0, 0, 5, 0, 4, 4, 0, 1, 4, 4, 0, 5, 0, 5]),
      ["w,b2,b1,1,", "x,a2,b1,1,g", "y,a1,c1,4,g", "z,c1,b0,1,g"].map(row => Text(row)),
    ),
  )

  list = wires_of(board, rows)
  expect route_watched(board, list, 1).routed_count(list) < 4
  expect route_watched(board, list, 2).routed_count(list) == 4
}

test "a rip-up lets in the group that it was made for, even if that has several ends" {
  cores.at_most(1)
  board = board_of([
    "a0 b0 5", "a0 a1 6", "a1 b1 2", "a1 a2 8", "b0 c0 3", "b0 b1 5", "b1 c1 8", "b1 b2 7",
    "b2 c2 4", "c0 c1 6", "c1 c2 4",
  ])

  list = wires_of(board, ["v,c0,a0,2,", "w,b0,c0,3,", "x,a1,c1,2,g", "y,c1,b1,2,g", "z,c0,a1,2,g"])
  expect route_watched(board, list, 1).attempts[2] is :blocked(_, _)
  expect route_watched(board, list, each(2, 20)).attempts[2] is :fits(_)
}

test "two wires that keep ripping each other up don't shut out a group that's listed after them" {
  cores.at_most(1)
  board = board_of(["a0 b0 3"])
  list = wires_of(board, ["v,a0,b0,3,", "w,a0,b0,3,", "x,a0,b0,1,g", "y,a0,b0,1,g", "z,a0,b0,1,g"])
  expect route_watched(board, list, 20).routed_count(list) == 3
}

test "given a round for each, every leg that would fit on the empty board has its turn there" (
  capacities: GridCapacities,
  wires: GridWires,
) {
  cores.at_most(1)
  board = grid_of(capacities)
  list = grid_wires_of(board, wires)
  with Segments = empty_segments(board) {
    _ = route_all(board, list, list.groups.size + 1)
    for number, group in list.groups {
      [leg] = group.legs else continue
      length = least_length(board, leg.from, leg.to, c => capacities[c] >= leg.area)
      if (length else 0) > 0 { expect Segments.add(group: number) returned true }
    }
  }
}

test "another round only changes the layout if it routes more wires" (
  capacities: GridCapacities,
  wires: GridWires,
) {
  cores.at_most(1)
  board = grid_of(capacities)
  list = grid_wires_of(board, wires)
  layouts = List.filled_by(5, i => route_unwatched(board, list, i + 1))
  for i in 1..layouts.size {
    expect layouts[i] == layouts[i - 1]
      or routed_wires(board, list, layouts[i]) > routed_wires(board, list, layouts[i - 1])
  }
}

fn route_unwatched(board: Board, list: WireList, max_rounds: Int) -> Layout {
  with Segments = empty_segments(board) { route_all(board, list, max_rounds) }
}

// This counts from the report, so that it doesn't share a mistake with `routed_count`.
fn routed_wires(board: Board, list: WireList, layout: Layout) -> Int {
  Report.of(board, list, layout).wires.count(entry => entry is :routed(_))
}

test "the channels hold just the routed groups, and blockers still lack room at the end" (
  capacities: GridCapacities,
  wires: GridWires,
) {
  board = grid_of(capacities)
  layout = route_watched(board, grid_wires_of(board, wires))
  for number, attempt in layout.attempts {
    match attempt {
      :fits(plan) => for channel, fill in layout.fills {
        expect fill.shares.get(number) == plan.loads.get(channel)
      }
      :blocked(_, blockers) => {
        expect not layout.fills.any(fill => fill.shares.has(number))
        expect blockers.all(blocker => blocker.needed > layout.fills[blocker.channel].room())
      }
    }
  }
}

test "what's printed passes the audit, and a leg is only given up if no way has room" (
  capacities: GridCapacities,
  wires: GridWires,
) {
  board = grid_of(capacities)
  list = grid_wires_of(board, wires)
  printed = json.decode<Report>(Report.of(board, list, route_watched(board, list)).to_json())
  audit.check(board, list, printed)

  for i, wire in list.wires {
    legs = list.groups[wire.group].legs
    if printed.wires[i] is :routed(_) or legs.size > 1 { continue }
    expect least_length(board, wire.from, wire.to, channel => {
      printed.channels[channel].fill + legs[0].area <= capacities[channel]
    }) is none
  }
}

test "tasks race for the room that's left, and rip up each other but not a group that stays" {
  board = board_of(["a0 b0 5", "a0 a1 2", "a1 b0 2", "b0 b5 2"])
  list = wires_of(board, ["thin,a0,b0,2,", "thick,a0,b0,3,", "old,a0,b5,2,"])
  staying = keeping.plan_staying(board, list, earlier_of(["old a0 b0 b5"]))
  simulate(only: [], () => {
    layout = route_watched(board, list, 2, staying)
    expect layout.fills.map(fill => fill.used) == [5, 2, 2, 2]
    expect layout.fills[0].share_of(2) == 2 and layout.fills[0].share_of(1) == 3
  })
}

test "nothing is ripped up for a group that's blocked by just those that stay" {
  board = board_of(["a0 b0 5"])
  list = wires_of(board, ["w,a0,b0,1,", "x,a0,b0,4,", "old,a0,b0,2,"])
  staying = keeping.plan_staying(board, list, earlier_of(["old a0 b0"]))
  with Segments = empty_segments(board) {
    expect route_all(board, list, Int.max_value(), staying).attempts[1] is :blocked(_, _)
    expect Segments.remove never called
  }
}

test "whoever gets there first, wires with limits end up on the short way" {
  board = board_of(["a0 b0 4", "b0 c0 4", "a0 b1 9", "b1 c0 9"])
  list = wires_of(board, ["free,a0,c0,2,,", "w,a0,c0,2,,20", "x,c0,a0,2,,28.27", "y,a0,c0,2,,19"])
  simulate(only: [], () => {
    layout = route_watched(board, list, 3)
    expect layout.fills.map(fill => fill.shares.keys().sorted()) == [[1, 2], [1, 2], [0], [0]]
    expect layout.attempts[3] == :blocked(:too_long, [])
  })
}

test "nothing is ripped up for a wire that's too long even on the empty board" {
  board = board_of(["a0 b0 2", "a0 a1 4", "a1 b0 4"])
  list = wires_of(board, ["w,a0,b0,2,,", "x,a0,b0,{each("2,,9.99", "3,,10")}"])
  with Segments = empty_segments(board) {
    expect route_all(board, list, Int.max_value()).attempts[1] is :blocked(:too_long, _)
    expect Segments.remove never called
  }
}
