// Routes all the groups, on several cores at once, and rips some up for those that are blocked.
import cores
import ./board { Board }
import ./fill { Fill }
import ./keeping { Staying }
import ./planning
import ./plans { Attempt, Plan }
import ./reservations
import ./ripup
import ./wires { Group, WireList }

// How things stand between rounds, with an attempt for each group and a fill for each channel.
pub data Layout { attempts: List<Attempt>, fills: List<Fill> }

// Whether each group has an attempt, and each plan among them routes its own group whole.
pub spec fn are_sound(attempts: [Attempt], board: Board, groups: [Group]) -> Bool {
  attempts.size == groups.size
    and every i in 0..groups.size { attempts[i].is_sound(board, groups[i]) }
}

spec fn are_kept(attempts: [Attempt], staying: Staying) -> Bool {
  every number, plan in staying {
    attempts.get(number) is some(:fits(own)) and identical(own, plan)
  }
}

// Returns the first layout that routed the most wires, since a round can make things worse. The
// caller provides `Segments`, with nothing claimed yet. The staying groups have to fit together.
pub fn route_all(
  board: Board,
  list: WireList,
  max_rounds: Int,
  staying: Staying = Map(),
) -> Layout {
  require max_rounds >= 1
  proved require keeping.are_sound(staying, board, list.groups)
  claim are_sound(result.attempts, board, list.groups)

  // A group that stays claims just its own plan, is never ripped up, and ends with that plan.
  claim before reserve_staying(number, plan) {
    staying.get(number) is some(own) and identical(own, plan)
  }

  claim before reservations.release(owner, _) { not staying.has(owner) }
  claim are_kept(result.attempts, staying)

  // Each of these is replaced below.
  var attempts = List<Attempt>.filled(list.groups.size, :blocked(:no_room, []))
  for number, plan in staying {
    invariant every kept, own in staying {
      _rest.has(kept) or (attempts.get(kept) is some(:fits(laid)) and identical(laid, own))
    }

    reserve_staying(number, plan)
    attempts[number] = :fits(plan)
  }

  numbers = List
    .filled_by(list.groups.size, number => Size(number))
    .filter(number => not staying.has(number))
  for i, attempt in route_groups(board, list.groups, numbers) {
    invariant are_kept(attempts, staying)

    attempts[numbers[i]] = attempt
  }

  var layout = Layout { attempts, fills: reservations.fills(board) }
  var best = layout

  // Those that have waited longest go first, or a few could take turns and shut the others out.
  var waiting = numbers
  for _ in 1..max_rounds {
    invariant are_kept(layout.attempts, staying) and are_kept(best.attempts, staying)

    blocked = waiting.filter(number => layout.attempts[number] is :blocked(_, _))
    victims = gather_victims(board, list.groups, layout, blocked, staying)
    if victims.is_empty() { break }
    layout.reroute(board, list.groups, blocked, victims)
    waiting = blocked + victims
    if layout.routed_count(list) > best.routed_count(list) { best = layout }
  }

  best
}

fn reserve_staying(number: Size, plan: Plan) {
  claim any reservations.reserve(owner, loads) returned is_claimed {
    is_claimed and owner == number and identical(loads, plan.loads)
  }

  if not reservations.reserve(number, plan.loads) { panic("the groups that stay fit together") }
}

fn Layout.routed_count(self, list: WireList) -> Int {
  list.wires.count(wire => @attempts[wire.group] is :fits(_))
}

// Returns the groups to rip up in this round, for all the blocked ones together. Two blocked groups
// may count on the same victim's room. One of them then waits for a later round.
fn gather_victims(
  board: Board,
  groups: [Group],
  layout: Layout,
  blocked: [Size],
  staying: Staying,
) -> List<Size> {
  claim every victim in result { not staying.has(victim) }

  ranked = ripup.rank(board, layout.attempts).filter(candidate => not staying.has(candidate.group))
  choices = cores.map(blocked, number => {
    ripup.choose_victims(board, groups[number], layout.fills, ranked).map(victim => victim.group)
  })

  Set.of(choices.flatten()).keys()
}

// Everything is freed before anything is routed. So channels only get fuller after a group is
// blocked, and its blockers still lack room when the round ends.
fn Layout.reroute(edit self, board: Board, groups: [Group], blocked: [Size], victims: [Size]) {
  proved require are_sound(@attempts, board, groups)
  claim are_sound(@attempts, board, groups)
  claim every number, attempt in old @attempts {
    blocked.has(number) or victims.has(number) or identical(@attempts[number], attempt)
  }

  claim before reservations.release(owner, _) { victims.has(owner) and route_groups never called }

  // Each victim is freed from all the channels of its plan before any group is routed.
  claim before route_groups(_, _, _) {
    every victim in victims {
      (old @attempts)[victim] is :fits(plan) and any reservations.release(owner, loads) returned _ {
        owner == victim and identical(loads, plan.loads)
      }
    }
  }

  for victim in victims {
    :fits(plan) = @attempts[victim] else panic("only a routed group is ripped up")
    reservations.release(victim, plan.loads)
  }

  // The blocked groups go first, or the victims would just take their old routes back.
  for batch in [blocked, victims] {
    for i, attempt in route_groups(board, groups, batch) { @attempts[batch[i]] = attempt }
  }

  @fills = reservations.fills(board)
}

fn route_groups(board: Board, groups: [Group], numbers: [Size]) -> List<Attempt> {
  claim result.size == numbers.size
  claim every i, number in numbers {
    number < groups.size and result[i].is_sound(board, groups[number])
  }

  // A group claims under its own number, so that ripping it up frees nobody else.
  claim before route_group(_, owner, group) {
    groups.get(owner) is some(own) and identical(own, group)
  }

  cores.map(numbers, number => route_group(board, number, groups[number]))
}

// Searches with no lock held, so another task may claim the room first, and then it searches again.
// That only happens when another group has been routed, so it can't go on forever.
fn route_group(board: Board, number: Size, group: Group) -> Attempt {
  claim result.is_sound(board, group)

  // A group that's routed has claimed just its own plan, and one that's blocked has claimed
  // nothing.
  claim before reservations.reserve(_, _) { not reservations.reserve returned true }
  claim match result {
    :fits(plan) => any reservations.reserve(owner, loads) returned is_claimed {
      is_claimed and owner == number and identical(loads, plan.loads)
    }
    :blocked(_, _) => reservations.reserve never returned true
  }

  // The planner is told just the room that the channels said they have.
  claim before planning.plan_group(_, _, told) {
    any reservations.rooms(_) returned rooms { rooms == told }
  }

  loop {
    attempt = planning.plan_group(board, group, reservations.rooms(board))
    :fits(plan) = attempt else return attempt
    if reservations.reserve(number, plan.loads) { return attempt }
  }
}
