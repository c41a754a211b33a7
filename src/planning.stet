// Chooses a group's routes, given how much room each channel has. Nothing is claimed here.
import ./board { Board }
import ./fill { Area }
import ./reservations { Loads }
import ./search { Route }
import ./wires { Group }

// There's a route for each of the group's legs, in order.
pub data Plan { routes: List<Route>, loads: Loads }

// A channel that was in a group's way, and the room that the group needed in it.
pub data Blocker { channel: Size, needed: Area }

// There are no blockers if no channels join a wire's ends.
pub type Attempt = fits(Plan) | blocked(List<Blocker>)

pub fn plan_group(board: Board, group: Group, rooms: [Area]) -> Attempt {
  // A plan never asks a channel for more room than it has.
  claim if result is :fits(plan) {
    every channel, area in plan.loads { area <= rooms[channel] }
  }

  // What a channel must hold isn't known until every leg has its route. If that turns out to be too
  // much, the whole group goes around it, since taking some legs out would split the bundle.
  var too_tight: Loads = Map()
  loop {
    attempt = lay_legs(board, group, rooms, too_tight)
    :fits(plan) = attempt else return attempt
    if plan.loads.all((channel, area) => area <= rooms[channel]) { return attempt }
    for channel, area in plan.loads {
      if area > rooms[channel] { too_tight[channel] = area }
    }
  }
}

// Routes the legs in turn. The channels of earlier legs cost a later one nothing, and all others
// cost something, so it never pays to leave the bundle and then rejoin it.
fn lay_legs(board: Board, group: Group, rooms: [Area], too_tight: Loads) -> Attempt {
  var plan = Plan { routes: [], loads: Map() }
  for leg in group.legs {
    var costs = costs_for(board, leg.area, rooms)
    for channel, _ in too_tight { costs[channel] = none }
    for channel, _ in plan.loads { costs[channel] = 0 }

    match search.cheapest_route(board, leg.from, leg.to, costs) {
      :found(route) => {
        for channel in route.channels { plan.loads.get_or_insert(channel, 0) += leg.area }
        plan.routes.push(route)
      }
      :walled_off(wall) => return :blocked(wall.map(channel => {
        Blocker { channel, needed: too_tight.get(channel) else leg.area }
      }))
    }
  }

  :fits(plan)
}

// A channel costs its length if it has room for `area`, and is closed otherwise.
fn costs_for(board: Board, area: Area, rooms: [Area]) -> List<u32?> {
  List<u32?>.filled_by(rooms.size, channel => {
    if area <= rooms[channel] { board.channels[channel].length } else { none }
  })
}
