// Finds a shortest path between two pegs, or the channels that are in the way.
import graph
import ./board { Board }
import ./wires { Limit }

pub data Route { pegs: List<Size>, channels: List<Size> }

// Whether the route leads from one peg to the other, with one of the board's channels at each step.
pub spec fn Route.connects(self, board: Board, from: Int, to: Int) -> Bool {
  @pegs.size == @channels.size + 1
    and @pegs[0] == from
    and @pegs[@channels.size] == to
    and every i in 0..@channels.size { board.joins(@channels[i], @pegs[i], @pegs[i + 1]) }
}

// Whether these are the names of the route's pegs, from one end or from the other.
pub spec fn Route.runs_by(self, board: Board, names: [Text]) -> Bool {
  names.size == @pegs.size
    and ((every i, peg in @pegs { board.is_named(peg, names[i]) })
      or every i, peg in @pegs { board.is_named(peg, names[names.size - 1 - i]) })
}

pub fn Route.reversed(self) -> Route {
  Route { pegs: @pegs.reversed(), channels: @channels.reversed() }
}

pub fn Route.length(self, board: Board) -> Int {
  @channels.sum(channel => Int(board.channels[channel].length))
}

// Whether the route's channels add up to no more than the limit, if there is one.
pub spec fn Route.is_within(self, board: Board, limit: Limit?) -> Bool {
  if limit is some(longest) {
    (every channel in @channels { channel < board.channels.size })
      and @channels.sum(channel => Int(board.channels[channel].length)) <= longest
  }
}

pub fn Route.is_too_long(self, board: Board, limit: Limit?) -> Bool {
  claim result == not @is_within(board, limit)

  limit is some(longest) and @length(board) > longest
}

// A wall is a set of closed channels that every way between the pegs has to cross, with none to
// spare. It's empty if no channels join the pegs at all.
pub type Outcome = found(Route) | walled_off(List<Size>)

// `costs` has what it costs to use each channel, or none if the channel is closed.
pub fn cheapest_route(board: Board, from: Size, to: Size, costs: [u32?]) -> Outcome {
  claim if result is :found(route) { route.connects(board, from, to) }

  var search = graph.Search.new(board.pegs.size)

  // allow(slow-guard): the list has one item.
  search.start([graph.Step { to: from, cost: 0 }])
  while search.next() is some((peg, _)) and peg != to {
    invariant has_real_steps(board, search.paths)

    neighbors = board.network.successors(peg)
    for i, channel in board.network.out_edges(peg) {
      _ = search.relax(graph.Step {
        to: neighbors[i],
        cost: costs[channel] else continue,
        edge: channel,
      })
    }
  }

  if search.paths.cost(to) is none { return :walled_off(wall(board, search.paths, to)) }
  :found(trace_back(board, search.paths, from, to))
}

// Whether a search came to each peg that it has reached along one of the board's channels.
spec fn has_real_steps(board: Board, paths: graph.ShortestPaths) -> Bool {
  every peg: Size {
    if paths.last_step(peg) is some((before, channel)) { board.joins(channel, before, peg) }
  }
}

// The library doesn't claim that its own `path` is connected, so this follows the same steps.
fn trace_back(board: Board, paths: graph.ShortestPaths, from: Size, to: Size) -> Route {
  proved require has_real_steps(board, paths)
  claim result.connects(board, from, to)

  var route = Route { pegs: [to], channels: [] }, peg = to
  while peg != from {
    invariant route.connects(board, to, peg)

    (before, channel) = paths.last_step(peg) else panic("only the start has no step before it")
    peg = before
    route.pegs.push(peg)
    route.channels.push(channel)
  }

  route.pegs.reverse()
  route.channels.reverse()
  route
}

// Returns the channels that join the pegs that a search reached to the far side, where `to` is.
// That leaves out any that only lead to a dead end, since opening those wouldn't help.
fn wall(board: Board, reached: graph.ShortestPaths, to: Size) -> List<Size> {
  is_near = List.filled_by(board.pegs.size, peg => reached.cost(peg) is not none)

  // allow(slow-guard): the list has one item.
  is_far = board.network.graph.reached_along([to], (_, peg) => not is_near[peg])

  var channels = List<Size>()
  for number, channel in board.channels {
    (a, b) = (channel.from, channel.to)
    if (is_near[a] and is_far[b]) or (is_far[a] and is_near[b]) { channels.push(number) }
  }

  channels
}
