// Chooses a group's routes, given how much room each channel has. `try_in_turn` says what's tried
// when, and laying.stet makes each try. Nothing is claimed here.
import ./board { Board }
import ./bundles
import ./by_limit
import ./fill { Area }
import ./laying { Job, Try }
import ./plans { Attempt, Blocker, FixedRoutes, Plan }
import ./room
import ./search
import ./wires { Group }

// Plans a group that has no routes yet.
pub fn plan_group(board: Board, group: Group, rooms: [Area]) -> Attempt {
  claim result.is_sound(board, group)

  // A plan never asks a channel for more room than it has.
  claim if result is :fits(plan) { plan.has_room(rooms) }

  // Limits change nothing for a group whose first layout is blocked, or is within them.
  claim if group.legs.all(leg => board.are_connected(leg.from, leg.to)) {
    first_try = first_layout(Job { board, group, rooms })
    (first_try is :fits(plan) and not plan.is_within_limits(board, group.legs))
      or identical(result, first_try)
  }

  if not group.legs.all(leg => board.are_connected(leg.from, leg.to)) {
    return :blocked(:not_connected, [])
  }

  try_in_turn(Job { board, group, rooms }, may_reorder: true)
}

// Plans a group whose trunk is already laid, by just the tries that follow a trunk. The fixed
// routes must form no loop.
pub fn plan_around(board: Board, group: Group, rooms: [Area], fixed: FixedRoutes) -> Plan? {
  proved require plans.all_connect(fixed, board, group.legs)
  claim if result is some(plan) { plan.is_sound(board, group) and plan.keeps(fixed) }
  claim if result is some(plan) { plan.has_room(rooms) }

  job = Job { board, group, rooms, fixed }
  :fits(first) = job.lay(:trunk) else return none
  if first.find_too_long(board, group) is none { return first }
  if retry_trunk(job, first) is :usable(plan) { plan } else { none }
}

// Makes the tries in order, and returns the first layout that will do.
fn try_in_turn(job: Job, may_reorder: Bool) -> Attempt {
  proved require job.fixed.is_empty()
  claim result.is_sound(job.board, job.group)
  claim if result is :fits(plan) { plan.has_room(job.rooms) }
  claim (first_layout(job) is :fits(plan) and not plan.is_within_limits(job.board, job.group.legs))
    or identical(result, first_layout(job))

  // 1. As if there were no limits: along the trunk, or if that's blocked, by shortest paths.
  attempt = first_layout(job)
  :fits(first) = attempt else return attempt
  overlong = first.find_too_long(job.board, job.group) else return attempt
  if job.group.legs.size == 1 { return give_up(job, first, overlong) }  // It can't be shorter.

  // 2. Along the trunk again, which a leg may now leave to be short enough.
  on_trunk = retry_trunk(job, first)
  if on_trunk is :usable(plan) { return :fits(plan) }

  // 3. By shortest paths, where a leg may now use a channel that the others avoid.
  if lay_one_bundle(job, :shortest_paths_within_limits) is some(plan)
      and plan.find_too_long(job.board, job.group) is none {
    return :fits(plan)
  }

  // 4. All of that once more, with the rows in order of limit, unless they already are.
  sorted = by_limit.sort(job.group)
  sorted_job = Job { board: job.board, group: sorted.group, rooms: job.rooms }
  if may_reorder
      and sorted.group != job.group
      and try_in_turn(sorted_job, may_reorder: false) is :fits(found) {
    restored = sorted.restore(job.group, job.board, found)
    if not room.fits(job.rooms, restored.loads) { panic("the same routes take the same room") }
    if judge(job, restored, first) is :usable(plan) { return :fits(plan) }
  }

  // The first leg that was too long may have found a way, and then it's not the one to blame.
  match on_trunk {
    :too_long(plan, position) => give_up(job, plan, position)
    :usable(_) | :unusable => give_up(job, first, overlong)
  }
}

// Following the trunk can crowd wires into a branch that they'd do without. If their shortest paths
// won't do either, it's the trunk's blockers that are named.
fn first_layout(job: Job) -> Attempt {
  proved require job.is_valid()
  claim if result is :fits(plan) { plan.is_whole(job.board, job.group) }
  claim if result is :fits(plan) { plan.has_room(job.rooms) }

  on_trunk = job.lay(:trunk)
  if on_trunk is :fits(_) or job.group.legs.size == 1 { return on_trunk }
  if lay_one_bundle(job, :shortest_paths) is some(plan) { :fits(plan) } else { on_trunk }
}

// Wires that go their own ways only travel together if those ways happen to form one bundle.
fn lay_one_bundle(job: Job, kind: Try) -> Plan? {
  proved require job.is_valid()

  :fits(plan) = job.lay(kind) else return none
  if bundles.forms_one(job.board, plan.loads) { plan } else { none }
}

// Whether a later layout can replace a group's first one. `too_long` has the position of the first
// leg that's still too long. One that's `unusable` was blocked, has a loop or is in more parts.
type Verdict = usable(Plan) | too_long(Plan, Size) | unusable

fn judge(job: Job, take plan: Plan, first: Plan) -> Verdict {
  if plan.find_too_long(job.board, job.group) is some(position) { return :too_long(plan, position) }
  if bundles.holds_together_as_well(job.board, plan.loads, first.loads) {
    :usable(plan)
  } else {
    :unusable
  }
}

// The trunk stays out of the same channels as in the first layout, so that it doesn't move.
fn retry_trunk(job: Job, first: Plan) -> Verdict {
  proved require job.is_valid()

  :fits(plan) = job.lay(:trunk_within_limits, first.avoided) else return :unusable
  judge(job, plan, first)
}

// Names the channels of a leg's shortest path over the whole board that lack room for it, beside
// the plan's other legs. There are none if that path is too long as well.
fn give_up(job: Job, plan: Plan, position: Size) -> Attempt {
  claim result is :blocked(:too_long, _)

  leg = job.group.legs[position]
  lengths = job.board.channels.map(channel => some(channel.length))
  :found(shortest) = search.cheapest_route(job.board, leg.from, leg.to, lengths)
    else panic("the plan joins the leg's ends")
  if shortest.is_too_long(job.board, leg.limit()) { return :blocked(:too_long, []) }

  used = Set.of(plan.routes[position].channels)
  :blocked(:too_long, shortest.channels.sorted().filter_map(channel => {
    with_leg = (plan.loads.get(channel) else 0) + if used.has(channel) { 0 } else { leg.area }
    needed = plan.avoided.get(channel) else with_leg
    if needed > job.rooms[channel] { Blocker { channel, needed } } else { none }
  }))
}
