// The shape that a group's channels make: whether they form a loop, and how many parts they're in.
// Channels hang together by the pegs that they share. A route that has no channels counts for
// nothing, so it needn't touch the others.
import graph
import ./board { Board }
import ./room { Loads }

pub fn forms_loop(board: Board, loads: Loads) -> Bool { join_pegs(board, loads) is none }

pub fn forms_one(board: Board, loads: Loads) -> Bool {
  count_parts(board, loads) is some(parts) and parts <= 1
}

// Whether the loads form no loop, and are in no more parts than the first ones.
pub fn holds_together_as_well(board: Board, loads: Loads, first: Loads) -> Bool {
  count_parts(board, loads) is some(parts)
    and count_parts(board, first) is some(first_parts)
    and parts <= first_parts
}

// Returns how many separate bundles the loaded channels form, or none if they form a loop.
fn count_parts(board: Board, loads: Loads) -> Size? {
  var pegs = try join_pegs(board, loads)
  Set.of(loads.map((channel, _) => pegs.find(board.channels[channel].from))).size
}

// Returns the sets of pegs that the loaded channels join, or none if those form a loop.
fn join_pegs(board: Board, loads: Loads) -> graph.UnionFind? {
  var pegs = graph.UnionFind.new()
  for channel, _ in loads {
    if not pegs.union(board.channels[channel].from, board.channels[channel].to) { return none }
  }

  pegs
}
