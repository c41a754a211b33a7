// The earlier report that a revised harness is laid out from.
import json { Json }
import ./board { Board, InvalidInput }
import ./search { Route }

// The pegs of each wire that was routed, in the report's order. They go by name, since they may not
// be on today's board.
pub data Earlier { routes: Map<Text, List<Text>> = Map() }

// These hold only what's read, so that a designer who edits a report needn't mend the rest of it.
data ReportFile is Json { wires: List<Entry> }
type Entry = routed(Routed) | unrouted(Unrouted)
data Routed { wire: Text, pegs: List<Text> }
data Unrouted { wire: Text }
Entry is Json { tag = :member("status") }

pub fn Earlier.parse(text: Str) -> Earlier {
  file = json.decode<ReportFile>(text) catch e { fail InvalidInput { message: e.text() } }
  var earlier = Earlier {}, names = Set<Text>()
  for entry in file.wires {
    name = entry.name()
    if not names.add(name) {
      fail InvalidInput { message: "wire {name}: it's listed twice" }
    }

    if entry is :routed(routed) { earlier.routes[name] = routed.pegs }
  }

  earlier
}

fn Entry.name(self) -> Str {
  match self {
    :routed(routed) => routed.wire
    :unrouted(unrouted) => unrouted.wire
  }
}

// Returns a wire's old route, turned to start at `from`, if it still stands between these pegs.
pub fn Earlier.standing_route(self, board: Board, wire: Str, from: Size, to: Size) -> Route? {
  claim if result is some(route) { route.connects(board, from, to) }

  // It runs by the very pegs that the report gave, one way round or the other.
  claim if result is some(route) {
    @routes.get(wire) is some(names) and route.runs_by(board, names)
  }

  var pegs = List<Size>()
  for name in try @routes.get(wire) { pegs.push(try board.find_peg(name)) }
  if pegs.first() != from { pegs.reverse() }
  if pegs.first() != from or pegs.last() != to or Set.of(pegs).size < pegs.size { return none }

  var channels = List<Size>()
  for i in 1..pegs.size { channels.push(try board.find_channel(pegs[i - 1], pegs[i])) }
  Route { pegs, channels }
}
