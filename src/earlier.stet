// The earlier report that a revised harness is laid out from.
import json { Json }
import ./board { Board, InvalidInput }
import ./search { Route }

// The pegs of each wire that was routed, in the report's order. They go by name, since they may not
// be on today's board.
pub data Earlier { routes: Map<Text, List<Text>> = Map() }

// These hold only what's read, so that a designer who edits a report needn't mend the rest of it.
data ReportFile is Json { wires: List<Entry> }
type Entry = routed(Routed) | unrouted(Unrouted)
data Routed { wire: Text, pegs: List<Text> }
data Unrouted { wire: Text }
Entry is Json { tag = :member("status") }

pub fn Earlier.parse(text: Str) -> Earlier {
  file = json.decode<ReportFile>(text) catch e { fail InvalidInput { message: e.text() } }
  var earlier = Earlier {}, names = Set<Text>()
  for entry in file.wires {
    name = entry.name()
    if not names.add(name) {
      fail InvalidInput { message: "wire {name}: it's listed twice" }
    }

    if entry is :routed(routed) { earlier.routes[name] = routed.pegs }
  }

  earlier
}

fn Entry.name(self) -> Str {
  match self {
    :routed(routed) => routed.wire
    :unrouted(unrouted) => unrouted.wire
  }
}

// Whether the pegs join these ends, either way round, by a path.
spec fn is_path_between(names: [Text], board: Board, from: Int, to: Int) -> Bool {
  is_path(names, board)
    and ((board.is_named(from, names[0]) and board.is_named(to, names[names.size - 1]))
      or (board.is_named(to, names[0]) and board.is_named(from, names[names.size - 1])))
}

// Whether the pegs lead along the board's channels, and none is passed twice.
spec fn is_path(names: [Text], board: Board) -> Bool {
  names.size >= 1
    and (any peg in board.pegs { peg.name == names[0] })
    and (every i in 1..names.size { board.has_channel(names[i - 1], names[i]) })
    and every j in 0..names.size {
      every i in 0..j { names[i] != names[j] }
    }
}

// Returns a wire's old route, turned to start at `from`, if it's still a path between these pegs.
// To stand, it also has to be within the wire's limit, which keeping.stet tests.
pub fn Earlier.route_between(self, board: Board, wire: Str, from: Size, to: Size) -> Route? {
  claim (result is not none)
    == (@routes.get(wire) is some(names) and is_path_between(names, board, from, to))
  claim if result is some(route) { route.connects(board, from, to) }

  // It runs by the very pegs that the report gave, one way round or the other.
  claim if result is some(route) {
    @routes.get(wire) is some(names) and route.runs_by(board, names)
  }

  route = try follow(board, try @routes.get(wire))
  ends = (route.pegs[0], route.pegs[route.pegs.size - 1])
  if ends == (from, to) { return route }
  if ends != (to, from) { return none }
  route.reversed()
}

// Returns the route that runs by these pegs, if they're a path.
fn follow(board: Board, names: [Text]) -> Route? {
  claim (result is not none) == is_path(names, board)
  claim if result is some(route) { has_followed(route, board, names) }

  start = try board.find_peg(try names.first())
  var route = Route { pegs: [start], channels: [] }, passed = Set<Size>.of([start])
  for done in 1..names.size {
    invariant has_followed(route, board, names[..done]) and is_path(names[..done], board)
    invariant every peg: Size { passed.has(peg) == route.pegs.has(peg) }

    peg = try board.find_peg(names[done])
    if not passed.add(peg) { return none }
    route.channels.push(try board.find_channel(route.pegs[done - 1], peg))
    route.pegs.push(peg)
  }

  route
}

spec fn has_followed(route: Route, board: Board, names: [Text]) -> Bool {
  route.pegs.size == names.size
    and names.size >= 1
    and route.connects(board, route.pegs[0], route.pegs[names.size - 1])
    and every i, peg in route.pegs { board.is_named(peg, names[i]) }
}
