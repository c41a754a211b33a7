// Chooses a group's routes, given how much room each channel has. Nothing is claimed here.
import ./board { Board }
import ./bundles
import ./by_limit
import ./fill { Area }
import ./laying { Job }
import ./plans { Attempt, Blocker, FixedRoutes, Plan, all_connect }
import ./room
import ./search
import ./wires { Group }

pub fn plan_group(board: Board, group: Group, rooms: [Area]) -> Attempt {
  claim result.is_sound(board, group)

  // A plan never asks a channel for more room than it has.
  claim if result is :fits(plan) { plan.has_room(rooms) }

  // Limits change nothing for a group whose first layout is blocked, or is within them.
  claim if group.legs.all(leg => board.are_connected(leg.from, leg.to)) {
    first_try = first_layout(board, group, rooms)
    (first_try is :fits(plan) and not plan.is_within_limits(board, group.legs))
      or identical(result, first_try)
  }

  if not group.legs.all(leg => board.are_connected(leg.from, leg.to)) {
    return :blocked(:not_connected, [])
  }

  attempt = first_layout(board, group, rooms)
  :fits(first) = attempt else return attempt
  as_listed = meet_limits(board, group, rooms, first)
  if as_listed is :blocked(_, _)
      and plan_by_limit(board, group, rooms) is some(plan)
      and can_replace(plan, first, board, group) {
    return :fits(plan)
  }

  as_listed
}

// Returns the first layout if it's within its limits. Otherwise it finds another, or is `too_long`.
fn meet_limits(board: Board, group: Group, rooms: [Area], first: Plan) -> Attempt {
  proved require first.is_whole(board, group) and first.has_room(rooms)
  claim result.is_sound(board, group)
  claim if result is :fits(plan) { plan.has_room(rooms) }

  overlong = first.find_too_long(board, group) else return :fits(first)

  // The group is laid again in the same two ways, but a leg may now leave it to be short enough.
  // The trunk stays out of the same channels, so that it doesn't move.
  if group.legs.size > 1 {
    job = Job { board, group, rooms }
    on_trunk = job.lay(:trunk_within_limits, first.avoided)
    if on_trunk is :fits(plan) and can_replace(plan, first, board, group) { return on_trunk }

    direct = job.lay(:shortest_paths_within_limits)
    if direct is :fits(plan)
        and plan.find_too_long(board, group) is none
        and bundles.forms_one(board, plan.loads) {
      return direct
    }

    // The first leg that was too long may have found a way, and then it's not the one to blame.
    if on_trunk is :fits(plan) and plan.find_too_long(board, group) is some(position) {
      return :blocked(:too_long, shortest_path_blockers(plan, board, group, rooms, position))
    }
  }

  :blocked(:too_long, shortest_path_blockers(first, board, group, rooms, overlong))
}

// Plans a group as if its rows were in order of limit, so that the tightest sets the trunk.
fn plan_by_limit(board: Board, group: Group, rooms: [Area]) -> Plan? {
  claim if result is some(plan) { plan.is_whole(board, group) and plan.has_room(rooms) }

  sorted = by_limit.sort(group)
  if sorted.group == group { return none }  // That has just been tried.

  :fits(first) = first_layout(board, sorted.group, rooms) else return none
  :fits(plan) = meet_limits(board, sorted.group, rooms, first) else return none
  restored = sorted.restore(group, board, plan)
  if not room.fits(rooms, restored.loads) { panic("the same routes take the same room") }
  restored
}

// Plans a group as if its wires had no limits.
fn first_layout(board: Board, group: Group, rooms: [Area]) -> Attempt {
  claim if result is :fits(plan) { plan.is_whole(board, group) }
  claim if result is :fits(plan) { plan.has_room(rooms) }

  // Following the bundle can crowd wires into a branch that they'd do without. But wires that go
  // their own ways only travel together if those ways happen to form a bundle.
  job = Job { board, group, rooms }
  attempt = job.lay(:trunk)
  if attempt is :fits(_) or group.legs.size == 1 { return attempt }
  direct = job.lay(:shortest_paths)
  if direct is :fits(plan) and bundles.forms_one(board, plan.loads) { direct } else { attempt }
}

// Whether this layout is short enough, with no loop and in no more parts than the first one.
fn can_replace(plan: Plan, first: Plan, board: Board, group: Group) -> Bool {
  plan.find_too_long(board, group) is none
    and bundles.holds_together_as_well(board, plan.loads, first.loads)
}

// Returns the channels of a leg's shortest path over the whole board that lack room for it, beside
// the plan's other legs. There are none if that path is too long as well.
fn shortest_path_blockers(
  plan: Plan,
  board: Board,
  group: Group,
  rooms: [Area],
  position: Size,
) -> List<Blocker> {
  leg = group.legs[position]
  lengths = List<u32?>.filled_by(board.channels.size, channel => board.channels[channel].length)
  :found(shortest) = search.cheapest_route(board, leg.from, leg.to, lengths)
    else panic("the plan joins the leg's ends")
  if shortest.is_too_long(board, leg.limit()) { return [] }

  used = Set.of(plan.routes[position].channels)
  shortest.channels.sorted().filter_map(channel => {
    with_leg = (plan.loads.get(channel) else 0) + if used.has(channel) { 0 } else { leg.area }
    needed = plan.avoided.get(channel) else with_leg
    if needed > rooms[channel] { Blocker { channel, needed } } else { none }
  })
}

// Plans a group whose trunk is already laid. The fixed routes must form no loop.
pub fn plan_around(board: Board, group: Group, rooms: [Area], fixed: FixedRoutes) -> Plan? {
  proved require all_connect(fixed, board, group.legs)
  claim if result is some(plan) { plan.is_sound(board, group) and plan.keeps(fixed) }
  claim if result is some(plan) { plan.has_room(rooms) }

  job = Job { board, group, rooms, fixed }
  :fits(first) = job.lay(:trunk) else return none
  if first.find_too_long(board, group) is none { return first }

  :fits(plan) = job.lay(:trunk_within_limits, first.avoided) else return none
  if can_replace(plan, first, board, group) { plan } else { none }
}
