// Makes one try at laying a group's legs. planning.stet decides which tries to make, and whether
// their layouts are good enough.
import ./board { Board }
import ./fill { Area }
import ./plans { Attempt, Blocker, FixedRoutes, Plan }
import ./room { Loads }
import ./search { Route }
import ./wires { Group, Leg }

// A group to lay, the room that there is for it, and any routes that it has to keep.
pub data Job { board: read Board, group: read Group, rooms: [Area], fixed: FixedRoutes = Map() }

pub spec fn Job.is_valid(self) -> Bool { plans.all_connect(@fixed, @board, @group.legs) }

// Whether the plan routes and loads all of the job's legs, and keeps its fixed routes.
pub spec fn Job.is_laid_by(self, plan: Plan) -> Bool {
  plan.is_whole(@board, @group) and plan.keeps(@fixed)
}

// A leg that follows the trunk uses the group's channels wherever that saves opening new ones. Any
// other takes a shortest path. If it heeds its limit and would be too long, it takes its own route
// instead, provided that's short enough.
pub table Try                  | follows_trunk: Bool | heeds_limits: Bool {
  trunk                        | true                | false
  shortest_paths               | false               | false
  trunk_within_limits          | true                | true
  shortest_paths_within_limits | false               | true
}

// Lays the group so that it fits, staying out of the `avoided` channels from the start. Any try
// may leave a leg too long, and any but `:trunk` may make a loop.
pub fn Job.lay(self, kind: Try, avoided: Loads = Map()) -> Attempt {
  proved require @is_valid()
  claim if result is :fits(plan) { @is_laid_by(plan) and plan.has_room(@rooms) }

  // What a channel must hold isn't known until every leg has its route. If that turns out to be too
  // much, the whole group goes around it, since taking some legs out would split the bundle.
  var to_avoid = copy avoided
  loop {
    attempt = @lay_legs(kind, to_avoid)
    :fits(plan) = attempt else return attempt
    if room.fits(@rooms, plan.loads) { return attempt }

    known_count = to_avoid.size
    for channel, area in plan.loads {
      if area > @rooms[channel] { to_avoid[channel] = area }
    }

    // Only a fixed route's channels are overfilled again once they're avoided.
    if to_avoid.size == known_count {
      return :blocked(:no_room, to_avoid.map((channel, needed) => Blocker { channel, needed }))
    }
  }
}

// Routes the legs in turn. Each follows all the fixed routes, even those of later legs.
fn Job.lay_legs(self, kind: Try, avoided: Loads) -> Attempt {
  proved require @is_valid()
  claim if result is :fits(plan) { @is_laid_by(plan) }

  fixed_channels = @fixed.values().flat_map(route => route.channels)
  var plan = Plan { routes: [], loads: Map(), avoided }
  for done, leg in @group.legs {
    // The legs that are done are routed from end to end, and the loads count just those.
    invariant plan.connects(@board, @group.legs[..done])
    invariant plan.has_whole_loads(@group.legs[..done])

    if @fixed.get(done) is some(route) {
      plan.add(route, leg.area)
      continue
    }

    var costs = costs_for(@board, leg.area, @rooms)
    for channel, _ in avoided { costs[channel] = none }
    for channel in fixed_channels { costs[channel] = 0 }
    for channel, area in plan.loads {
      // A leg's own route may use a channel that the rest of the group avoids.
      if avoided.has(channel) and area + leg.area > @rooms[channel] { continue }

      // All others cost something, so it never pays to leave the trunk and rejoin it.
      costs[channel] = if kind.follows_trunk {
        0
      } else {
        shared_cost(@board.channels[channel].length)
      }
    }

    // Sharing is only meant to break a tie, but what it saves adds up, and can hide a shorter path.
    // That stops mattering once the group has to leave its shortest paths, to go around a channel.
    may_hide_shortest = not kind.follows_trunk and avoided.is_empty() and done > 0
    var route = match search.cheapest_route(@board, leg.from, leg.to, costs) {
      :found(found) if may_hide_shortest => shorten(@board, leg, @rooms, found)
      :found(found) => found
      :walled_off(wall) => return :blocked(:no_room, wall.map(channel => {
        Blocker { channel, needed: avoided.get(channel) else leg.area }
      }))
    }

    if kind.heeds_limits and route.is_too_long(@board, leg.limit()) {
      route = @own_route(leg, @loads_with_fixed(plan)) else route
    }

    plan.add(route, leg.area)
  }

  :fits(plan)
}

// Returns the loads of a plan that's being laid, together with the fixed routes that are to come.
fn Job.loads_with_fixed(self, plan: Plan) -> Loads {
  var loads = plan.loads
  for position, route in @fixed {
    if position < plan.routes.size { continue }
    room.add_load(edit loads, route.channels, @group.legs[position].area)
  }

  loads
}

// Returns a shortest route that has room for the leg beside its group's loads, if that's within its
// limit.
fn Job.own_route(self, leg: Leg, loads: Loads) -> Route? {
  claim if result is some(route) { route.connects(@board, leg.from, leg.to) }

  left = room.left_beside(@rooms, loads)
  var costs = costs_for(@board, leg.area, left)
  for channel, _ in loads {
    costs[channel] = costs[channel].map(length => shared_cost(length))
  }

  :found(sharing) = search.cheapest_route(@board, leg.from, leg.to, costs) else return none
  route = shorten(@board, leg, left, sharing)
  if route.is_too_long(@board, leg.limit()) { none } else { route }
}

// Returns a shortest route that has room for the leg, or the given one if that's as short.
fn shorten(board: Board, leg: Leg, rooms: [Area], take route: Route) -> Route {
  proved require route.connects(board, leg.from, leg.to)
  claim result.connects(board, leg.from, leg.to)

  match search.cheapest_route(board, leg.from, leg.to, costs_for(board, leg.area, rooms)) {
    :found(shortest) if shortest.length(board) < route.length(board) => shortest
    else => route
  }
}

// A channel costs its length if it has room for `area`, and is closed otherwise.
fn costs_for(board: Board, area: Area, rooms: [Area]) -> List<u32?> {
  List<u32?>.filled_by(rooms.size, channel => {
    if area <= rooms[channel] { board.channels[channel].length } else { none }
  })
}

// A channel that the group already uses costs a little less, so that of equally short paths, a leg
// takes the one that shares the most.
fn shared_cost(length: u32) -> u32 { length - 1 }
