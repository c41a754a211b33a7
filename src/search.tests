import ./measures { least_length, length_of }
import ./samples { GridCapacities, GridPeg, board_of, grid_of }

// In these tests, a channel is closed if its capacity is below 3.
fn is_open(board: Board, channel: Size) -> Bool { board.channels[channel].capacity >= 3 }

fn find(board: Board, from: Size, to: Size) -> Outcome {
  costs = List<u32?>.filled_by(board.channels.size, channel => {
    if is_open(board, channel) { board.channels[channel].length } else { none }
  })

  cheapest_route(board, from, to, costs)
}

test "the shortest route may not have the fewest channels" {
  board = board_of(["a0 b0 9", "b0 c0 9", "c0 d0 9", "a0 b9 9", "b9 d0 9"])
  expect find(board, 0, 3) == :found(Route { pegs: [0, 1, 2, 3], channels: [0, 1, 2] })
}

test "a route from a peg to itself has no channels" {
  expect find(board_of(["a0 b0 0"]), 1, 1) == :found(Route { pegs: [1], channels: [] })
}

test "a wall leaves out a closed channel that leads to a dead end" {
  expect find(board_of(["a0 b0 9", "b0 c0 0", "b0 b1 0"]), 0, 2) == :walled_off([1])
}

test "of two walls, the one nearest the start is named" {
  board = board_of(["a0 b0 0", "b0 c0 0"])
  expect find(board, 0, 2) == :walled_off([0]) and find(board, 2, 0) == :walled_off([1])
}

test "there's no wall between pegs that no channels join" {
  expect find(board_of(["a0 b0 0", "c0 d0 9"]), 0, 3) == :walled_off([])
}

test "it agrees with a slow search" (capacities: GridCapacities, from: GridPeg, to: GridPeg) {
  board = grid_of(capacities)
  least = least_length(board, from, to, channel => is_open(board, channel))
  match find(board, from, to) {
    :found(route) => {
      expect least == length_of(board, route.channels)
      expect route.pegs.first() == from and route.pegs.last() == to
      expect route.channels.all(channel => is_open(board, channel))
    }
    :walled_off(wall) => {
      expect not wall.any(channel => is_open(board, channel))
      expect least_length(board, from, to, channel => not wall.has(channel)) is none
      for gap in wall {
        expect least_length(board, from, to, channel => channel == gap or not wall.has(channel))
          is not none
      }
    }
  }
}
