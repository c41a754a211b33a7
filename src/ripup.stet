// Chooses which groups to rip up so that a blocked one can get through. Nothing is freed here.
import ./board { Board }
import ./fill { Area, Fill }
import ./planning
import ./plans { Attempt, Plan }
import ./room
import ./search { Route }
import ./wires { Group }

// A group that's on the board, and could be ripped up.
pub data Candidate { group: Size, plan: Plan, detour: Int }

// How far a route runs beyond the straight line between its ends.
fn detour(board: Board, route: Route) -> Int {
  route.length(board) - board.straight_length(route.pegs[0], route.pegs[route.pegs.size - 1])
}

fn longest_detour(board: Board, plan: Plan) -> Int {
  // A group's detour is that of its wire with the longest one.
  claim every route in plan.routes { detour(board, route) <= result }
  claim any route in plan.routes { detour(board, route) == result }

  plan.routes.map(route => detour(board, route)).max() else panic("a group has a wire")
}

// Returns the routed groups, with the one that has the longest detour first.
pub fn rank(board: Board, attempts: [Attempt]) -> List<Candidate> {
  claim result.size == attempts.count(attempt => attempt is :fits(_))
  claim every candidate in result {
    attempts.get(candidate.group) is some(:fits(plan))
      and identical(candidate.plan, plan)
      and candidate.detour == longest_detour(board, plan)
  }

  // Of equal detours, the group that's earlier in the list comes first.
  claim every j, later in result {
    every earlier in result[..j] {
      earlier.detour > later.detour
        or (earlier.detour == later.detour and earlier.group < later.group)
    }
  }

  var candidates = List<Candidate>()
  for group, attempt in attempts {
    invariant every candidate in candidates { candidate.group < group }
    invariant every j in 0..candidates.size {
      every i in 0..j { candidates[i].group < candidates[j].group }
    }

    :fits(plan) = attempt else continue
    candidates.push(Candidate { group, plan, detour: longest_detour(board, plan) })
  }

  candidates.sort_with((a, b) => a.detour > b.detour)
  candidates
}

// Goes down the ranking only as far as it takes to open a way for the blocked group, and returns
// the groups up to there that have to go.
pub fn choose_victims(
  board: Board,
  blocked: Group,
  fills: [Fill],
  ranked: [Candidate],
) -> List<Candidate> {
  claim every victim in result {
    any candidate in ranked { candidate.group == victim.group }
  }

  // With just these groups lifted, the planner finds a way for the blocked one.
  claim result.is_empty()
    or planning.plan_group(board, blocked, rooms_without(fills, result)) is :fits(_)

  // An empty list can end the rounds, so it has to mean that ripping up all of them wouldn't help.
  claim result.is_empty()
    == (ranked.is_empty()
      or planning.plan_group(board, blocked, rooms_without(fills, ranked)) is :blocked(_, _))

  :fits(with_all_lifted) =
    planning.plan_group(board, blocked, rooms_without(fills, ranked)) else return []

  var too_few = 0, enough = ranked.size, plan = with_all_lifted
  while enough - too_few > 1 {
    // The search never narrows down to no groups.
    invariant 0 <= too_few and min(1, ranked.size) <= enough <= ranked.size

    count = (too_few + enough) / 2
    match planning.plan_group(board, blocked, rooms_without(fills, ranked[..count])) {
      :fits(found) => {
        enough = count
        plan = found
      }
      :blocked(_, _) => too_few = count
    }
  }

  // Several legs are planned greedily, so a group may keep the planner from seeing this plan
  // without being in its way. Then all that were lifted have to go, for it to be found again.
  victims = in_the_way(plan, fills, ranked[..enough])
  are_enough = not victims.is_empty()
    and planning.plan_group(board, blocked, rooms_without(fills, victims)) is :fits(_)
  if are_enough { victims } else { copy ranked[..enough] }
}

// The room that each channel would have if these groups were lifted off the board.
fn rooms_without(fills: [Fill], lifted: [Candidate]) -> List<Area> {
  var rooms = fills.map(fill => fill.room())
  for candidate in lifted { room.give_back(edit rooms, candidate.plan.loads) }
  rooms
}

// Lays the plan, puts back each lifted group that still fits, shortest detour first, and returns
// the rest.
fn in_the_way(plan: Plan, fills: [Fill], lifted: [Candidate]) -> List<Candidate> {
  var rooms = rooms_without(fills, lifted), victims = List<Candidate>()
  room.take_for(edit rooms, plan.loads)
  for candidate in reverse lifted {
    if not room.take_if_fits(edit rooms, candidate.plan.loads) { victims.push(candidate) }
  }

  victims
}
