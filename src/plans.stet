// What a plan for one group is, and what the claims say of it.
import ./board { Board }
import ./fill { Area }
import ./room { Loads }
import ./search { Route }
import ./wires { Group, Leg }

// There's a route for each of the group's legs, in order. `avoided` has the channels that the
// group went around since they were too tight for it, with the room that it would have needed
// there.
pub data Plan { routes: List<Route>, loads: Loads, avoided: Loads }

// Whether each leg has a route from its one end to its other.
pub spec fn Plan.connects(self, board: Board, legs: [Leg]) -> Bool {
  @routes.size == legs.size
    and every i in 0..legs.size { @routes[i].connects(board, legs[i].from, legs[i].to) }
}

// Whether each channel's load is the sum of the legs that run in it, so that to claim the loads is
// to claim every route whole.
pub spec fn Plan.has_whole_loads(self, legs: [Leg]) -> Bool {
  every channel: Size {
    (@loads.get(channel) else 0) == area_in(channel, legs, @routes)
  }
}

pub spec fn Plan.is_whole(self, board: Board, group: Group) -> Bool {
  @connects(board, group.legs) and @has_whole_loads(group.legs)
}

pub spec fn Plan.is_within_limits(self, board: Board, legs: [Leg]) -> Bool {
  @routes.size == legs.size
    and every position, leg in legs { @routes[position].is_within(board, leg.limit()) }
}

pub spec fn Plan.is_sound(self, board: Board, group: Group) -> Bool {
  @is_whole(board, group) and @is_within_limits(board, group.legs)
}

pub spec fn Plan.has_room(self, rooms: [Area]) -> Bool {
  every channel, area in @loads { channel < rooms.size and area <= rooms[channel] }
}

spec fn area_in(channel: Size, legs: [Leg], routes: [Route]) -> Int {
  if legs.is_empty() or legs.size != routes.size { return 0 }
  last = legs.size - 1
  area_in(channel, legs[..last], routes[..last])
    + legs[last].area * routes[last].channels.count_of(channel)
}

// A channel that was in a group's way, and the room that the group needed in it.
pub data Blocker { channel: Size, needed: Area }

pub type Reason = no_room | not_connected | too_long
pub type Attempt = fits(Plan) | blocked(Reason, List<Blocker>)

// Whether a plan, if there is one, routes and loads all of the group's legs, within their limits.
pub spec fn Attempt.is_sound(self, board: Board, group: Group) -> Bool {
  if self is :fits(plan) { plan.is_sound(board, group) }
}

// The routes that some of a group's legs already have and must keep, by each leg's position.
pub type FixedRoutes = Map<Size, Route>

pub spec fn all_connect(fixed: FixedRoutes, board: Board, legs: [Leg]) -> Bool {
  every position, leg in legs {
    if fixed.get(position) is some(route) { route.connects(board, leg.from, leg.to) }
  }
}

pub spec fn Plan.keeps(self, fixed: FixedRoutes) -> Bool {
  every position, route in @routes {
    if fixed.get(position) is some(own) { route == own }
  }
}

pub fn Plan.add(edit self, take route: Route, area: Area) {
  claim @routes == old @routes + [route]
  claim every channel: Size {
    (@loads.get(channel) else 0)
      == ((old @loads).get(channel) else 0) + area * route.channels.count_of(channel)
  }

  room.add_load(edit @loads, route.channels, area)
  @routes.push(route)
}

// Returns the position of the first leg whose route is longer than its limit.
pub fn Plan.find_too_long(self, board: Board, group: Group) -> Size? {
  claim if @routes.size == group.legs.size {
    (result is none) == @is_within_limits(board, group.legs)
  }

  for position, leg in group.legs {
    if @routes[position].is_too_long(board, leg.limit()) { return position }
  }

  none
}
