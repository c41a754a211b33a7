// Decides which groups stay on their old routes, and plans their other wires. Nothing is claimed
// here.
import ./board { Board }
import ./bundles
import ./earlier { Earlier }
import ./fill { Area }
import ./planning
import ./plans { FixedRoutes, Plan }
import ./room { Loads }
import ./search { Route }
import ./wires { Group, Wire, WireList }

// The plan of each group that stays, by the group's number.
pub type Staying = Map<Size, Plan>

// Whether each plan routes its own group whole.
pub spec fn are_sound(staying: Staying, board: Board, groups: [Group]) -> Bool {
  every number, plan in staying {
    number < groups.size and plan.is_sound(board, groups[number])
  }
}

// A group's standing routes, and the room that just those wires take.
data Standing { routes: FixedRoutes = Map(), loads: Loads = Map() }

pub fn plan_staying(board: Board, list: WireList, earlier: Earlier) -> Staying {
  claim are_sound(result, board, list.groups)

  // In a group that stays, each wire whose old route stands is on that route.
  claim every wire in list.wires {
    if result.get(wire.group) is some(plan)
        and standing_route(board, list, earlier, wire) is some(route) {
      plan.routes[wire.leg] == route
    }
  }

  groups = find_standing(board, list, earlier)
  var waiting = Map<Size, Standing>()
  for number, found in groups {
    invariant are_among(waiting, groups)

    if found is some(standing) and standing.is_usable(board) { waiting[number] = standing }
  }

  // A group that's taken up leaves its room, so those that lacked room get another turn.
  var rooms = room.of_empty_board(board), staying: Staying = Map()
  loop {
    invariant are_among(waiting, groups) and keep_their_routes(staying, groups)

    // No group gets its other wires until all are set down, or those could push out an old route.
    laid = set_down(edit waiting, edit rooms)
    prove are_among(laid, groups)
    for number, standing in laid {
      invariant keep_their_routes(staying, groups)

      room.give_back(edit rooms, standing.loads)
      plan = planning.plan_around(board, list.groups[number], rooms, standing.routes) else continue
      room.take_for(edit rooms, plan.loads)
      staying[number] = plan
    }

    if laid.all((number, _) => staying.has(number)) { return staying }
  }
}

// Takes room for each waiting group that fits, in order, and returns those. The rest go on waiting.
fn set_down(edit waiting: Map<Size, Standing>, edit rooms: List<Area>) -> Map<Size, Standing> {
  claim are_from(result, old waiting) and are_from(waiting, old waiting)

  var laid = Map<Size, Standing>()
  for number, standing in waiting {
    if room.take_if_fits(edit rooms, standing.loads) { laid[number] = standing }
  }

  waiting.retain((number, _) => not laid.has(number))
  laid
}

spec fn are_from(part: Map<Size, Standing>, whole: Map<Size, Standing>) -> Bool {
  every number, standing in part { whole.get(number) is some(own) and identical(own, standing) }
}

spec fn keep_their_routes(staying: Staying, groups: [Standing?]) -> Bool {
  every number, plan in staying {
    groups.get(number) is some(some(own)) and plan.keeps(own.routes)
  }
}

spec fn are_among(chosen: Map<Size, Standing>, groups: [Standing?]) -> Bool {
  every number, standing in chosen {
    groups.get(number) is some(some(own)) and identical(own, standing)
  }
}

// Returns each group's standing routes, or none if two of them join the same pegs by different
// ways. That's a loop, and a leg can only have one route.
fn find_standing(board: Board, list: WireList, earlier: Earlier) -> List<Standing?> {
  claim result.size == list.groups.size
  claim every number, group in list.groups {
    if result[number] is some(standing) { plans.all_connect(standing.routes, board, group.legs) }
  }

  claim every wire in list.wires {
    if result[wire.group] is some(standing)
        and standing_route(board, list, earlier, wire) is some(route) {
      standing.routes.get(wire.leg) == route
    }
  }

  var groups = List<Standing?>.filled(list.groups.size, Standing {})
  for wire in list.wires {
    route = standing_route(board, list, earlier, wire) else continue
    edit standing = groups[wire.group] else continue
    room.add_load(edit standing.loads, route.channels, wire.area)
    if standing.routes.get_or_insert(wire.leg, route) != route { groups[wire.group] = none }
  }

  groups
}

// Returns a wire's old route if it stands, turned the same way as its leg. It has to be within the
// wire's own limit, which may be more than the leg's.
fn standing_route(board: Board, list: WireList, earlier: Earlier, wire: Wire) -> Route? {
  claim list.groups.get(wire.group) is some(group)
    and group.legs.get(wire.leg) is some(own)
    and match earlier.route_between(board, wire.name, own.from, own.to) {
      some(old_route) if old_route.is_within(board, wire.limit) => result == old_route
      else => result is none
    }

  leg = list.groups[wire.group].legs[wire.leg]
  route = try earlier.route_between(board, wire.name, leg.from, leg.to)
  if route.is_too_long(board, wire.limit) { none } else { route }
}

// Whether the routes can be set down, given room.
fn Standing.is_usable(self, board: Board) -> Bool {
  not @routes.is_empty() and not bundles.forms_loop(board, @loads)
}
