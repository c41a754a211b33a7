// Chooses a group's routes, given how much room each channel has. Nothing is claimed here.
import ./board { Board }
import ./bundles
import ./fill { Area }
import ./plans { Attempt, Blocker, FixedRoutes, Plan, all_connect }
import ./room { Loads }
import ./search { Route }
import ./wires { Group, Leg }

pub fn plan_group(board: Board, group: Group, rooms: [Area]) -> Attempt {
  claim result.is_sound(board, group)

  // A plan never asks a channel for more room than it has.
  claim if result is :fits(plan) { plan.has_room(rooms) }

  // Limits change nothing for a group whose first layout is blocked, or is within them.
  claim if group.legs.all(leg => board.are_connected(leg.from, leg.to)) {
    first_try = first_layout(board, group, rooms)
    (first_try is :fits(plan) and not plan.is_within_limits(board, group.legs))
      or identical(result, first_try)
  }

  if not group.legs.all(leg => board.are_connected(leg.from, leg.to)) {
    return :blocked(:not_connected, [])
  }

  attempt = first_layout(board, group, rooms)
  :fits(first) = attempt else return attempt
  as_listed = meet_limits(board, group, rooms, first)
  if as_listed is :blocked(_, _)
      and plan_by_limit(board, group, rooms) is some(plan)
      and can_replace(plan, first, board, group) {
    return :fits(plan)
  }

  as_listed
}

// Returns the first layout if it's within its limits. Otherwise it finds another, or is `too_long`.
fn meet_limits(board: Board, group: Group, rooms: [Area], first: Plan) -> Attempt {
  proved require first.is_whole(board, group) and first.has_room(rooms)
  claim result.is_sound(board, group)
  claim if result is :fits(plan) { plan.has_room(rooms) }

  overlong = first.find_too_long(board, group) else return :fits(first)

  // The group is laid again in the same two ways, but a leg may now leave it to be short enough.
  // The trunk stays out of the same channels, so that it doesn't move.
  if group.legs.size > 1 {
    on_trunk = fit_legs(board, group, rooms, :bundle, heeds_limits: true, avoided: first.too_tight)
    if on_trunk is :fits(plan) and can_replace(plan, first, board, group) { return on_trunk }

    direct = fit_legs(board, group, rooms, :shortest_path, heeds_limits: true)
    if direct is :fits(plan)
        and plan.find_too_long(board, group) is none
        and bundles.forms_one(board, plan.loads) {
      return direct
    }

    // The first leg that was too long may have found a way, and then it's not the one to blame.
    if on_trunk is :fits(plan) and plan.find_too_long(board, group) is some(position) {
      return :blocked(:too_long, shortest_path_blockers(plan, board, group, rooms, position))
    }
  }

  :blocked(:too_long, shortest_path_blockers(first, board, group, rooms, overlong))
}

// Plans a group as if its rows were in order of limit, so that the tightest sets the trunk.
fn plan_by_limit(board: Board, group: Group, rooms: [Area]) -> Plan? {
  claim if result is some(plan) { plan.is_sound(board, group) and plan.has_room(rooms) }

  order = group.order_by_limit()
  sorted = Group { legs: order.map(position => group.legs[position].as_limited()) }
  if sorted == group { return none }  // That has just been tried.

  :fits(first) = first_layout(board, sorted, rooms) else return none
  :fits(plan) = meet_limits(board, sorted, rooms, first) else return none

  // With every route fixed, this only puts them back in the group's own order.
  var routes: FixedRoutes = Map()
  for i, position in order {
    invariant all_connect(routes, board, group.legs)

    route = plan.routes[i]
    routes[position] = if group.legs[position].limited_by.is_turned {
      route.reversed()
    } else {
      route
    }
  }

  plan_around(board, group, rooms, routes)
}

// Plans a group as if its wires had no limits.
fn first_layout(board: Board, group: Group, rooms: [Area]) -> Attempt {
  claim if result is :fits(plan) { plan.is_whole(board, group) }
  claim if result is :fits(plan) { plan.has_room(rooms) }

  // Following the bundle can crowd wires into a branch that they'd do without. But wires that go
  // their own ways only travel together if those ways happen to form a bundle.
  attempt = fit_legs(board, group, rooms, :bundle)
  if attempt is :fits(_) or group.legs.size == 1 { return attempt }
  direct = fit_legs(board, group, rooms, :shortest_path)
  if direct is :fits(plan) and bundles.forms_one(board, plan.loads) { direct } else { attempt }
}

// Whether this layout is short enough, with no loop and in no more parts than the first one.
fn can_replace(plan: Plan, first: Plan, board: Board, group: Group) -> Bool {
  plan.find_too_long(board, group) is none
    and bundles.holds_together_as_well(board, plan.loads, first.loads)
}

// Returns the channels of a leg's shortest path over the whole board that lack room for it, beside
// the plan's other legs. There are none if that path is too long as well.
fn shortest_path_blockers(
  plan: Plan,
  board: Board,
  group: Group,
  rooms: [Area],
  position: Size,
) -> List<Blocker> {
  leg = group.legs[position]
  lengths = List<u32?>.filled_by(board.channels.size, channel => board.channels[channel].length)
  :found(shortest) = search.cheapest_route(board, leg.from, leg.to, lengths)
    else panic("the plan joins the leg's ends")
  if shortest.is_too_long(board, leg.limit) { return [] }

  used = Set.of(plan.routes[position].channels)
  shortest.channels.sorted().filter_map(channel => {
    with_leg = (plan.loads.get(channel) else 0) + if used.has(channel) { 0 } else { leg.area }
    needed = plan.too_tight.get(channel) else with_leg
    if needed > rooms[channel] { Blocker { channel, needed } } else { none }
  })
}

// Plans a group whose trunk is already laid. The fixed routes must form no loop.
pub fn plan_around(board: Board, group: Group, rooms: [Area], fixed: FixedRoutes) -> Plan? {
  proved require all_connect(fixed, board, group.legs)
  claim if result is some(plan) { plan.is_sound(board, group) and plan.keeps(fixed) }
  claim if result is some(plan) { plan.has_room(rooms) }

  :fits(first) = fit_legs(board, group, rooms, :bundle, fixed) else return none
  if first.find_too_long(board, group) is none { return first }

  :fits(plan) = fit_legs(
    board,
    group,
    rooms,
    :bundle,
    fixed,
    heeds_limits: true,
    avoided: first.too_tight,
  ) else return none
  if can_replace(plan, first, board, group) { plan } else { none }
}

// What a leg follows, once the earlier ones are laid.
type Preference = bundle | shortest_path

// What a leg pays for a channel that an earlier one uses.
fn Preference.shared_cost(self, length: u32) -> u32 {
  match self {
    :bundle => 0  // All others cost something, so it never pays to leave the bundle and rejoin it.
    :shortest_path => length - 1  // Of equally short paths, it takes the one that shares the most.
  }
}

// With `heeds_limits`, a leg that would be too long takes its own route, if that's short enough.
// The plan may then have a loop, and may still have a leg that's too long.
fn fit_legs(
  board: Board,
  group: Group,
  rooms: [Area],
  preference: Preference,
  fixed: FixedRoutes = Map(),
  heeds_limits: Bool = false,
  avoided: Loads = Map(),
) -> Attempt {
  proved require all_connect(fixed, board, group.legs)
  claim if result is :fits(plan) { plan.is_whole(board, group) }
  claim if result is :fits(plan) { plan.keeps(fixed) }
  claim if result is :fits(plan) { plan.has_room(rooms) }

  // What a channel must hold isn't known until every leg has its route. If that turns out to be too
  // much, the whole group goes around it, since taking some legs out would split the bundle.
  var too_tight = copy avoided
  loop {
    attempt = lay_legs(board, group, rooms, too_tight, preference, fixed, heeds_limits)
    :fits(plan) = attempt else return attempt
    if room.fits(rooms, plan.loads) { return attempt }

    known_count = too_tight.size
    for channel, area in plan.loads {
      if area > rooms[channel] { too_tight[channel] = area }
    }

    // Only a fixed route's channels are overfilled again after they've been found too tight.
    if too_tight.size == known_count {
      return :blocked(:no_room, too_tight.map((channel, needed) => Blocker { channel, needed }))
    }
  }
}

// Routes the legs in turn. Each follows all the fixed routes, even those of later legs.
fn lay_legs(
  board: Board,
  group: Group,
  rooms: [Area],
  too_tight: Loads,
  preference: Preference,
  fixed: FixedRoutes,
  heeds_limits: Bool,
) -> Attempt {
  proved require all_connect(fixed, board, group.legs)
  claim if result is :fits(plan) { plan.is_whole(board, group) }
  claim if result is :fits(plan) { plan.keeps(fixed) }

  fixed_channels = fixed.values().flat_map(route => route.channels)
  var plan = Plan { routes: [], loads: Map(), too_tight }
  for done, leg in group.legs {
    // The legs that are done are routed from end to end, and the loads count just those.
    invariant plan.connects(board, group.legs[..done])
    invariant plan.has_whole_loads(group.legs[..done])

    if fixed.get(done) is some(route) {
      plan.add(route, leg.area)
      continue
    }

    var costs = costs_for(board, leg.area, rooms)
    for channel, _ in too_tight { costs[channel] = none }
    for channel in fixed_channels { costs[channel] = 0 }
    for channel, area in plan.loads {
      // A leg's own route may use a channel that's too tight for the whole group.
      if too_tight.has(channel) and area + leg.area > rooms[channel] { continue }
      costs[channel] = preference.shared_cost(board.channels[channel].length)
    }

    // Sharing is only meant to break a tie, but what it saves adds up, and can hide a shorter path.
    // That stops mattering once the group has to leave its shortest paths, to go around a channel.
    may_hide_shortest = preference is :shortest_path and too_tight.is_empty() and done > 0
    var route = match search.cheapest_route(board, leg.from, leg.to, costs) {
      :found(found) if may_hide_shortest => shorten(board, leg, rooms, found)
      :found(found) => found
      :walled_off(wall) => return :blocked(:no_room, wall.map(channel => {
        Blocker { channel, needed: too_tight.get(channel) else leg.area }
      }))
    }

    if heeds_limits and route.is_too_long(board, leg.limit) {
      route = own_route(board, leg, rooms, loads_with(plan, fixed, group)) else route
    }

    plan.add(route, leg.area)
  }

  :fits(plan)
}

// Returns the loads of a plan that's being laid, together with the fixed routes that are to come.
fn loads_with(plan: Plan, fixed: FixedRoutes, group: Group) -> Loads {
  var loads = plan.loads
  for position, route in fixed {
    if position < plan.routes.size { continue }
    room.add_load(edit loads, route.channels, group.legs[position].area)
  }

  loads
}

// Returns a shortest route that has room for the leg beside its group's loads, if that's within its
// limit.
fn own_route(board: Board, leg: Leg, rooms: [Area], loads: Loads) -> Route? {
  claim if result is some(route) { route.connects(board, leg.from, leg.to) }

  left = room.left_beside(rooms, loads)
  var costs = costs_for(board, leg.area, left)
  for channel, _ in loads {
    costs[channel] = costs[channel].map(length => Preference.shortest_path.shared_cost(length))
  }

  :found(sharing) = search.cheapest_route(board, leg.from, leg.to, costs) else return none
  route = shorten(board, leg, left, sharing)
  if route.is_too_long(board, leg.limit) { none } else { route }
}

// Returns a shortest route that has room for the leg, or the given one if that's as short.
fn shorten(board: Board, leg: Leg, rooms: [Area], take route: Route) -> Route {
  proved require route.connects(board, leg.from, leg.to)
  claim result.connects(board, leg.from, leg.to)

  match search.cheapest_route(board, leg.from, leg.to, costs_for(board, leg.area, rooms)) {
    :found(shortest) if shortest.length(board) < route.length(board) => shortest
    else => route
  }
}

// A channel costs its length if it has room for `area`, and is closed otherwise.
fn costs_for(board: Board, area: Area, rooms: [Area]) -> List<u32?> {
  List<u32?>.filled_by(rooms.size, channel => {
    if area <= rooms[channel] { board.channels[channel].length } else { none }
  })
}
