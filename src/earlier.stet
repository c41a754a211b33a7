// The earlier report that a revised harness is laid out from.
import json { Json }
import ./board { InvalidInput }

// The pegs of each wire that was routed, in the report's order. They go by name, since they may not
// be on today's board.
pub data Earlier { routes: Map<Text, List<Text>> = Map() }

// These hold only what's read, so that a designer who edits a report needn't mend the rest of it.
data ReportFile is Json { wires: List<Entry> }
type Entry = routed(Routed) | unrouted(Unrouted)
data Routed { wire: Text, pegs: List<Text> }
data Unrouted { wire: Text }
Entry is Json { tag = :member("status") }

pub fn Earlier.parse(text: Str) -> Earlier {
  file = json.decode<ReportFile>(text) catch e { fail InvalidInput { message: e.text() } }
  var earlier = Earlier {}, names = Set<Text>()
  for entry in file.wires {
    name = entry.name()
    if not names.add(name) {
      fail InvalidInput { message: "wire {name}: it's listed twice" }
    }

    if entry is :routed(routed) { earlier.routes[name] = routed.pegs }
  }

  earlier
}

fn Entry.name(self) -> Str {
  match self {
    :routed(routed) => routed.wire
    :unrouted(unrouted) => unrouted.wire
  }
}
