// Reorders a group as if its rows were sorted by limit, so that the tightest sets the trunk, and
// puts a plan for that back in the group's own order.
import ./board { Board }
import ./plans { Plan }
import ./wires { Group, Leg }

// `positions` has the place that each of these legs has in the group as it's listed.
pub data Sorted { group: Group, positions: List<Size> }

// The order is least limit first, no limit last, and ties as they're listed.
pub fn sort(listed: Group) -> Sorted {
  positions = List.filled_by(listed.legs.size, position => Size(position)).sorted_by(position => {
    match listed.legs[position].tightest {
      some(wire) => (false, Int(wire.limit), Int(wire.row))
      none => (true, 0, 0)
    }
  })

  Sorted {
    group: Group { legs: positions.map(position => from_tightest_end(listed.legs[position])) },
    positions,
  }
}

// The leg as it would be if its tightest wire were listed first. Which of its equally short paths
// it takes can depend on the end that it starts from.
fn from_tightest_end(leg: Leg) -> Leg {
  is_turned = leg.tightest is some(wire) and wire.from != leg.from
  if is_turned { Leg { ..leg, from: leg.to, to: leg.from } } else { leg }
}

// Returns the same layout, with each route in the place and the direction of its leg as listed.
pub fn Sorted.restore(self, listed: Group, board: Board, plan: Plan) -> Plan {
  proved require self == sort(listed) and plan.is_whole(board, @group)
  claim result.is_whole(board, listed)

  var restored = Plan { routes: [], loads: Map(), avoided: plan.avoided }
  for done, leg in listed.legs {
    invariant restored.connects(board, listed.legs[..done])

    route = plan.routes[@positions.find(done) else panic("sorting loses no leg")]
    restored.add(if route.pegs[0] == leg.from { route } else { route.reversed() }, leg.area)
  }

  restored
}
