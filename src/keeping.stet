// Decides which groups stay on their old routes, and plans their other wires. Nothing is claimed
// here.
import ./board { Board }
import ./bundles
import ./earlier { Earlier }
import ./fill { Area }
import ./planning
import ./plans { FixedRoutes, Plan }
import ./room { Loads }
import ./search { Route }
import ./wires { Group, Wire, WireList }

// The plan of each group that stays, by the group's number.
pub type Staying = Map<Size, Plan>

// Whether each plan routes its own group whole.
pub spec fn are_sound(staying: Staying, board: Board, groups: [Group]) -> Bool {
  every number, plan in staying {
    number < groups.size and plan.is_sound(board, groups[number])
  }
}

// A group's standing routes, and the room that just those wires take.
data Standing { routes: FixedRoutes = Map(), loads: Loads = Map() }

// By each group's number, and in the list's order.
type StandingByGroup = Map<Size, Standing>

pub fn plan_staying(board: Board, list: WireList, earlier: Earlier) -> Staying {
  claim are_sound(result, board, list.groups)

  // In a group that stays, each wire whose old route stands is on that route.
  claim every wire in list.wires {
    if result.get(wire.group) is some(plan)
        and standing_route(board, list, earlier, wire) is some(route) {
      plan.routes[wire.leg] == route
    }
  }

  var waiting = find_usable(board, list, earlier)
  spec usable = waiting
  var rooms = room.of_empty_board(board), staying: Staying = Map()

  // A group that's taken up leaves its room, so those that lacked room get another turn.
  loop {
    invariant are_among(waiting, usable) and keep_their_routes(staying, usable)

    // No group gets its other wires until all are set down, or those could push out an old route.
    laid = set_down(edit waiting, edit rooms)
    prove are_among(laid, usable)
    for number, standing in laid {
      invariant keep_their_routes(staying, usable)

      room.give_back(edit rooms, standing.loads)
      plan = planning.plan_around(board, list.groups[number], rooms, standing.routes) else continue
      room.take_for(edit rooms, plan.loads)
      staying[number] = plan
    }

    if laid.all((number, _) => staying.has(number)) { return staying }
  }
}

// Counts off the room of each waiting group that fits, in order, and returns those. The rest go on
// waiting.
fn set_down(edit waiting: StandingByGroup, edit rooms: List<Area>) -> StandingByGroup {
  claim are_among(result, old waiting) and are_among(waiting, old waiting)

  var laid: StandingByGroup = Map()
  for number, standing in waiting {
    if room.take_if_fits(edit rooms, standing.loads) { laid[number] = standing }
  }

  waiting.retain((number, _) => not laid.has(number))
  laid
}

spec fn are_among(part: StandingByGroup, whole: StandingByGroup) -> Bool {
  every number, standing in part { whole.get(number) is some(own) and identical(own, standing) }
}

spec fn keep_their_routes(staying: Staying, usable: StandingByGroup) -> Bool {
  every number, plan in staying { usable.get(number) is some(own) and plan.keeps(own.routes) }
}

// Returns the standing routes of each group that can be set down, given room. That's if it has any,
// and they form no loop.
fn find_usable(board: Board, list: WireList, earlier: Earlier) -> StandingByGroup {
  claim every number, standing in result {
    list.groups.get(number) is some(group) and plans.all_connect(standing.routes, board, group.legs)
  }

  claim every wire in list.wires {
    if result.get(wire.group) is some(standing)
        and standing_route(board, list, earlier, wire) is some(route) {
      standing.routes.get(wire.leg) == route
    }
  }

  var standings = List<Standing?>.filled(list.groups.size, Standing {})
  for done, wire in list.wires {
    invariant standings.size == list.groups.size
    invariant every number, group in list.groups {
      if standings[number] is some(standing) {
        plans.all_connect(standing.routes, board, group.legs)
      }
    }

    invariant every seen in list.wires[..done] {
      if standings[seen.group] is some(standing)
          and standing_route(board, list, earlier, seen) is some(route) {
        standing.routes.get(seen.leg) == route
      }
    }

    route = standing_route(board, list, earlier, wire) else continue
    edit standing = standings[wire.group] else continue
    room.add_load(edit standing.loads, route.channels, wire.area)

    // Two ways between the same pegs are a loop, and a leg can only have one route.
    if standing.routes.get_or_insert(wire.leg, route) != route { standings[wire.group] = none }
  }

  var usable: StandingByGroup = Map()
  for number, found in standings {
    invariant every chosen, standing in usable {
      standings.get(chosen) is some(some(own)) and identical(own, standing)
    }

    if found is some(standing) and standing.is_usable(board) { usable[number] = standing }
  }

  usable
}

// Returns a wire's old route if it stands, turned the same way as its leg. It has to be within the
// wire's own limit, which may be more than the leg's.
fn standing_route(board: Board, list: WireList, earlier: Earlier, wire: Wire) -> Route? {
  claim list.groups.get(wire.group) is some(group)
    and group.legs.get(wire.leg) is some(own)
    and match earlier.route_between(board, wire.name, own.from, own.to) {
      some(old_route) if old_route.is_within(board, wire.limit) => result == old_route
      else => result is none
    }

  leg = list.groups[wire.group].legs[wire.leg]
  route = try earlier.route_between(board, wire.name, leg.from, leg.to)
  if route.is_too_long(board, wire.limit) { none } else { route }
}

fn Standing.is_usable(self, board: Board) -> Bool {
  not @routes.is_empty() and not bundles.forms_loop(board, @loads)
}
