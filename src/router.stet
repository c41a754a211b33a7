// Routes all the groups, on several cores at once.
import cores
import ./board { Board }
import ./fill { Fill }
import ./planning { Attempt }
import ./reservations
import ./wires { Group }

// How things stand while no task is working, with an attempt for each group and a fill for each
// channel.
pub data Layout { attempts: List<Attempt>, fills: List<Fill> }

// The caller provides `Segments`, with nothing claimed yet.
pub fn route_all(board: Board, groups: [Group]) -> Layout {
  numbers = List.filled_by(groups.size, number => Size(number))
  attempts = cores.map(numbers, number => route_group(board, number, groups[number]))
  Layout { attempts, fills: reservations.fills(board) }
}

// Searches with no lock held, so another task may claim the room first, and then it searches again.
// That only happens when another group has been routed, so it can't go on forever.
fn route_group(board: Board, number: Size, group: Group) -> Attempt {
  loop {
    attempt = planning.plan_group(board, group, reservations.rooms(board))
    :fits(plan) = attempt else return attempt
    if reservations.reserve(number, plan.loads) { return attempt }
  }
}
