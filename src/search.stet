// Finds a shortest path between two pegs, or the channels that are in the way.
import graph
import ./board { Board }

// channels[i] joins pegs[i] to pegs[i + 1].
pub data Route { pegs: List<Size>, channels: List<Size> }

// A wall is a set of closed channels that every way between the pegs has to cross, with none to
// spare. It's empty if no channels join the pegs at all.
pub type Outcome = found(Route) | walled_off(List<Size>)

// `costs` has what it costs to use each channel, or none if the channel is closed.
pub fn cheapest_route(board: Board, from: Size, to: Size, costs: [u32?]) -> Outcome {
  var search = graph.Search.new(board.pegs.size)

  // allow(slow-guard): the list has one item.
  search.start([graph.Step { to: from, cost: 0 }])
  while search.next() is some((peg, _)) and peg != to {
    neighbors = board.network.successors(peg)
    for i, channel in board.network.out_edges(peg) {
      _ = search.relax(graph.Step {
        to: neighbors[i],
        cost: costs[channel] else continue,
        edge: channel,
      })
    }
  }

  path = search.paths.path(to) else return :walled_off(wall(board, search.paths, to))
  :found(Route {
    pegs: path.nodes.map(peg => Size(peg)),
    channels: path.edges.map(edge => Size(edge)),
  })
}

// Returns the channels that join the pegs that a search reached to the far side, where `to` is.
// That leaves out any that only lead to a dead end, since opening those wouldn't help.
fn wall(board: Board, reached: graph.ShortestPaths, to: Size) -> List<Size> {
  is_near = List.filled_by(board.pegs.size, peg => reached.cost(peg) is not none)

  // allow(slow-guard): the list has one item.
  is_far = board.network.graph.reached_along([to], (_, peg) => not is_near[peg])

  var channels = List<Size>()
  for number, channel in board.channels {
    (a, b) = (channel.from, channel.to)
    if (is_near[a] and is_far[b]) or (is_far[a] and is_near[b]) { channels.push(number) }
  }

  channels
}
