import ./measures { least_length }
import ./samples { GridCapacities, GridWires, board_of, grid_of, grid_wires_of, wires_of }

// Lays the groups one after another, and returns the attempts and the fills.
fn lay(board: Board, groups: [Group]) -> (List<Attempt>, List<Fill>) {
  var attempts = List<Attempt>(), fills = board.channels.map(channel => Fill.new(channel.capacity))
  for number, group in groups {
    attempt = planning.plan_group(board, group, fills.map(fill => fill.room()))
    if attempt is :fits(plan) {
      for channel, area in plan.loads { expect fills[channel].add(number, area) }
    }

    attempts.push(attempt)
  }

  (attempts, fills)
}

fn victims_of(board: Board, blocked: Group, fills: [Fill], ranked: [Candidate]) -> List<Size> {
  choose_victims(board, blocked, fills, ranked).map(victim => victim.group).sorted()
}

// The channel from b0 to c0 is shared by a straight wire (0), one with a short detour (1) and one
// with a long one (2). Wire 3 has the longest detour of all, but runs elsewhere.
fn victims_for(gauge: Int) -> List<Size> {
  board = board_of(["a0 b0 9", "b0 c0 6", "c0 z0 9", "c0 c1 9", "c0 b3 9", "e1 e9 9", "e9 f1 9"])
  list =
    wires_of(board, ["w,a0,z0,2,", "x,b0,c1,2,", "y,b0,b3,2,", "z,e1,f1,2,", "new,b0,c0,{gauge},"])
  (attempts, fills) = lay(board, list.groups)
  ranked = rank(board, attempts)
  expect ranked.map(candidate => candidate.group) == [3, 2, 1, 0]
  victims_of(board, list.groups[4], fills, ranked)
}

test "the longest detours in the way are ripped up, and only as many as it takes" {
  expect victims_for(2) == [2]
  expect victims_for(3) == [1, 2]
  expect victims_for(6) == [0, 1, 2]
}

// A way from a0 to c0 that's straight, and ways on from there that bend a little and a lot.
fn ranking(rows: [Text]) -> List<Size> {
  board = board_of(["a0 c0 9", "c0 d1 9", "d1 e0 9", "c0 c9 9", "c9 b0 9"])
  (attempts, _) = lay(board, wires_of(board, rows).groups)
  rank(board, attempts).map(candidate => candidate.group)
}

test "a group is ranked by its wire with the longest detour, wherever that's listed" {
  expect ranking(["bent,c0,e0,1,", "straight,a0,c0,1,g", "far,c0,b0,1,g"]) == [1, 0]
  expect ranking(["bent,c0,e0,1,", "far,c0,b0,1,g", "straight,a0,c0,1,g"]) == [1, 0]
}

test "a group's detours aren't added up" {
  expect ranking(["far,c0,b0,1,", "also-far,c0,b0,1,g", "bent,c0,e0,1,g"]) == [0, 1]
}

test "a detour is how much longer a route is than the straight line, and not its length" {
  expect ranking(["long,c0,c9,1,", "bent,c0,e0,1,"]) == [1, 0]
}

test "of equal detours, the group that's earlier in the list is ripped up" {
  board = board_of(["a0 b0 6"])
  groups = wires_of(board, ["w,a0,b0,2,", "x,b0,a0,2,", "y,a0,b0,2,", "new,a0,b0,3,"]).groups
  (attempts, fills) = lay(board, groups)
  expect victims_of(board, groups[3], fills, rank(board, attempts)) == [0, 1]
}

// The new wire needs room in two channels. Wires 0 and 1 fill the first, and wire 2, which has no
// detour, fills the second. So all three are lifted, and there's room to put one back.
test "of the groups that were lifted, the shortest detours that still fit stay" {
  board = board_of(["a0 b0 4", "b0 c0 2", "b0 b1 2", "b0 a5 2"])
  groups = wires_of(board, ["w,a0,b1,2,", "x,a0,a5,2,", "y,b0,c0,2,", "new,a0,c0,2,"]).groups
  (attempts, fills) = lay(board, groups)
  ranked = rank(board, attempts)
  expect ranked.map(candidate => candidate.group) == [1, 0, 2]
  expect victims_of(board, groups[3], fills, ranked) == [1, 2]
}

test "nothing is ripped up for a wire that wouldn't fit on the empty board" {
  expect victims_for(7).is_empty()
}

test "ripping up the victims lets a blocked leg through" (
  capacities: GridCapacities,
  wires: GridWires,
) {
  board = grid_of(capacities)
  groups = grid_wires_of(board, wires).groups
  (attempts, fills) = lay(board, groups)
  for number, group in groups {
    // Several legs are planned greedily, so for those, more room doesn't always mean a plan.
    if attempts[number] is :fits(_) or group.legs.size > 1 { continue }
    victims = victims_of(board, group, fills, rank(board, attempts))
    rooms = fills.map(fill => Area(fill.room() + victims.sum(victim => fill.share_of(victim))))
    leg = group.legs[0]
    expect (planning.plan_group(board, group, rooms) is :fits(_))
      == (least_length(board, leg.from, leg.to, c => capacities[c] >= leg.area) is not none)
  }
}

test "something is ripped up for just the groups that would fit on the empty board" (
  capacities: GridCapacities,
  wires: GridWires,
) {
  board = grid_of(capacities)
  groups = grid_wires_of(board, wires).groups
  (attempts, fills) = lay(board, groups)
  for number, group in groups {
    if attempts[number] is :fits(_) { continue }
    alone = planning.plan_group(board, group, board.channels.map(channel => channel.capacity))
    victims = victims_of(board, group, fills, rank(board, attempts))
    expect victims.is_empty() == (alone is :blocked(_, _))
  }
}
