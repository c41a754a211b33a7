import ./audit
import ./board { Millimetres }
import ./keeping_model { Laid, Revision, channels_along, names_of, paths_between }
import ./measures { route_text }
import ./report { Report }
import ./reservations { Segments }
import ./router
import ./samples { SmallGauge, SmallGroup, board_of, earlier_of, wires_of }

// Returns the wires that stay, each written as its name and its leg's pegs.
fn kept(board: Board, rows: [Text], old_routes: [Text]) -> List<Text> {
  list = wires_of(board, rows)
  staying = plan_staying(board, list, earlier_of(old_routes))
  list.wires.filter_map(wire => {
    route = (try staying.get(wire.group)).routes[wire.leg]
    "{wire.name} {route_text(board, route)}"
  })
}

// A triangle of a0, b0 and a1, with a tail from b0 to c0.
fn tadpole(capacity: Int) -> Board {
  board_of(["a0 b0", "a0 a1", "a1 b0", "b0 c0"].map(ends => "{ends} {capacity}"))
}

// ## Which old routes are set down

test "a group with no standing route doesn't stay" {
  expect kept(tadpole(9), ["w,a0,b0,1,", "x,a0,b0,1,", "y,a0,b0,1,"], ["w a0 a1", "x"]).is_empty()
}

test "of groups that no longer fit together, the one whose first row is first stays" {
  rows: List<Text> = ["new,b0,c0,1,g", "w,a0,b0,3,", "x,a0,b0,3,g"]
  expect kept(tadpole(5), rows, ["w a0 b0", "x a0 b0"]) == ["new b0 c0", "x a0 b0"]
  expect kept(tadpole(6), rows, ["w a0 b0", "x a0 b0"]) == ["new b0 c0", "w a0 b0", "x a0 b0"]
}

test "a group whose standing routes don't all fit sets none down, and leaves its room free" {
  rows: List<Text> = ["w,b0,c0,2,g", "x,a0,b0,3,g", "y,a0,b0,3,g", "z,b0,c0,5,"]
  expect kept(tadpole(5), rows, ["w b0 c0", "x a0 b0", "y a0 b0", "z b0 c0"]) == ["z b0 c0"]
}

test "standing routes that form a loop aren't set down" {
  expect kept(
    tadpole(9),
    ["w,a0,b0,1,g", "x,b0,a0,1,g", "y,a0,b0,1,g"],
    ["w a0 b0", "x a0 a1 b0", "y a0 b0"],
  ).is_empty()
  expect kept(tadpole(9), ["w,a0,b0,1,g", "x,a0,c0,1,g"], ["w a0 b0", "x a0 a1 b0 c0"]).is_empty()
}

test "standing routes needn't touch, and may be written either way round" {
  expect kept(
    tadpole(9),
    ["w,a0,a1,1,g", "x,b0,c0,1,g", "y,c0,b0,1,g"],
    ["w a1 a0", "x b0 c0", "y c0 b0"],
  ) == ["w a0 a1", "x b0 c0", "y b0 c0"]
}

test "a route of one peg is enough for its group to stay" {
  expect kept(tadpole(9), ["w,a1,a1,1,g", "x,a0,b0,1,g"], ["w a1"]) == ["w a1", "x a0 b0"]
}

test "an old route stands up to its wire's limit, and one that's longer takes no room" {
  old_routes: List<Text> = ["w a0 a1 b0", "x a0 a1"]
  expect kept(tadpole(5), ["w,a0,b0,3,,24.14", "x,a0,a1,3,,"], old_routes) == ["w a0 a1 b0"]
  expect kept(tadpole(5), ["w,a0,b0,3,,24.13", "x,a0,a1,3,,"], old_routes) == ["x a0 a1"]
}

// ## A group's other wires

test "a new wire doesn't push out a later group's old route, even if it has an old wire's ends" {
  rows: List<Text> = ["w,a0,b0,2,g", "new,a0,{each("b0", "c0")},2,g", "x,a0,b0,2,"]
  expect kept(tadpole(5), rows, ["w a0 b0", "x a0 b0"]) == ["x a0 b0"]
}

test "groups get their other wires in order, and one that's taken up leaves its room to the next" {
  rows: List<Text> = ["w,a0,b0,1,g", "x,a0,b0,1,h", "new-x,a0,b0,3,h", "new-w,a0,b0,3,g"]
  expect kept(tadpole(5), rows, ["w a0 b0", "x a0 b0"]) == ["w a0 b0", "new-w a0 b0"]
  expect kept(tadpole(4), rows, ["w a0 b0", "x a0 b0"]) == ["x a0 b0", "new-x a0 b0"]
}

test "a group is taken up if no channels join a new wire's ends" {
  board = board_of(["a0 b0 9", "c0 d0 9"])
  expect kept(board, ["w,a0,b0,1,g", "x,a0,d0,1,g"], ["w a0 b0"]).is_empty()
}

test "a wire whose old route is too long is laid as a new one, and its group stays" {
  expect kept(tadpole(9), ["w,a0,b0,1,g,10", "x,b0,c0,1,g,"], ["w a0 a1 b0", "x b0 c0"])
    == ["w a0 b0", "x b0 c0"]
}

test "a group is taken up if a standing route is too long for another wire with the same ends" {
  old_routes: List<Text> = ["w a0 a1 b0", each("x", "x a0 a1 b0", "x a0 b0")]
  expect kept(tadpole(9), ["w,a0,b0,1,g,", "x,a0,b0,1,g,10"], old_routes).is_empty()
}

// ## Later turns

test "a route that didn't fit is set down when another group is taken up" {
  rows: List<Text> = ["w,a0,b0,3,g", "new,a0,b0,3,g", "x,a0,b0,3,"]
  expect kept(tadpole(5), rows, ["w a0 b0", "x a0 b0"]) == ["x a0 b0"]
}

test "a later turn has only the room that the earlier one's new wires have left" {
  rows: List<Text> = [
    "w,a0,b0,4,g", "new-w,a0,b0,4,g", "x,a0,b0,3,", "y,a0,b0,1,h", "new-y,a0,b0,2,h",
  ]
  expect kept(tadpole(5), rows, ["w a0 b0", "x a0 b0", "y a0 b0"]) == ["y a0 b0", "new-y a0 b0"]
}

test "a later turn sets all its groups down before any gets its other wires" {
  rows: List<Text> = [
    "w,a0,b0,5,g", "new-w,a0,b0,1,g", "x,a0,b0,2,h", "new-x,a0,b0,2,h", "y,a0,b0,2,",
  ]
  expect kept(tadpole(5), rows, ["w a0 b0", "x a0 b0", "y a0 b0"]) == ["y a0 b0"]
}

test "a group that was taken up gets no further turn, even if it would now fit" {
  rows: List<Text> = ["w,a0,b0,1,g", "new-w,a0,b0,2,g", "x,a0,b0,3,h", "new-x,a0,b0,3,h"]
  expect kept(tadpole(5), rows, ["w a0 b0", "x a0 b0"]).is_empty()
}

// ## Generated revisions

type SmallPeg = Int where 0 <= it < 6
type SmallPegs = List<SmallPeg> where it.size <= 4
type Capacities = [samples.SmallCapacity; 9]

// What the old report says of a wire. `path` picks one of the ways between the wire's ends.
type OldEntry = path(u8) | first_path | scribble(SmallPegs) | absent

data RevisedWire {
  from: SmallPeg,
  to: SmallPeg,
  gauge: SmallGauge,
  group: SmallGroup,
  was: OldEntry,
}

type RevisedWires = [RevisedWire; 6]

// How much longer than its shortest path each wire may be, in steps of 30 mm.
type Slacks = [samples.SmallCapacity?; 6]
const no_limits: Slacks = [none; 6]

// No two sets of this board's channels are equally long, so a wire never has a choice of ways.
fn revision_of(capacities: Capacities, wires: [RevisedWire], slacks: Slacks) -> Revision {
  pegs: List<Text> = ["0 0 0", "1 103 7", "2 211 -13", "3 -9 89", "4 97 131", "5 229 109"]
  ends: List<Text> = ["0 1", "1 2", "3 4", "4 5", "0 3", "1 4", "2 5", "0 4", "1 5"]
  channels = List.filled_by(9, i => "{ends[i]} {9 - capacities[i]}")
  board = Board.parse(samples.placed_board_file(pegs, channels, [1, 2, 3, 4]))

  var rows = List<Text>(), earlier = Earlier {}
  for i, wire in wires {
    group = if wire.group is :alone { "" } else { wire.group.name }
    limit = slacks[i].map(slack => {
      Millimetres.units(samples.limit_of(board, wire.from, wire.to, slack * 3000)).text()
    })

    rows.push("w{i},{wire.from},{wire.to},{wire.gauge},{group},{limit else ""}")
    ways = paths_between(board, [wire.from], wire.to)
    earlier.routes["w{i}"] = match wire.was {
      :path(choice) => names_of(ways[Int(choice) % ways.size].reversed())
      :first_path => names_of(ways[0])
      :scribble(scribbled) => scribbled.map(peg => "{peg}")
      :absent => continue
    }
  }

  Revision { list: wires_of(board, rows), board, earlier }
}

// Wires that all ran from one corner, so that their old routes compete for room.
data CrowdedWire { is_far: Bool, gauge: SmallGauge, has_new_twin: Bool }

fn crowded_wires(crowd: [CrowdedWire; 4]) -> List<RevisedWire> {
  groups: [SmallGroup; 4] = [:red, :blue, :alone, :alone]
  var wires = List<RevisedWire>()
  for i, wire in crowd {
    to = if wire.is_far { 2 } else { 1 }
    wires.push(RevisedWire { from: 0, to, gauge: wire.gauge, group: groups[i], was: :first_path })
    if wire.has_new_twin and i < 2 {
      wires.push(RevisedWire { from: 0, to, gauge: 4, group: groups[i], was: :absent })
    }
  }

  wires
}

fn report_after(revision: Revision, rounds: Int) -> Report {
  layout = with Segments = reservations.empty_segments(revision.board) {
    router.route_all(
      revision.board,
      revision.list,
      rounds,
      plan_staying(revision.board, revision.list, revision.earlier),
    )
  }

  Report.of(revision.board, revision.list, layout, revision.earlier)
}

type Rounds = Int where 1 <= it <= 4

test "the groups that stay are those of a slow model, and are reported on its routes" (
  capacities: Capacities,
  wires: RevisedWires,
  crowd: [CrowdedWire; 4],
  slacks: Slacks,
  rounds: Rounds,
) {
  revision =
    revision_of(capacities, each(copy wires[..], crowded_wires(crowd)), each(no_limits, slacks))
  printed = report_after(revision, rounds)
  audit.check(revision.board, revision.list, printed)

  model = revision.staying()
  staying = plan_staying(revision.board, revision.list, revision.earlier)
  for i, wire in revision.list.wires {
    expect staying.has(wire.group) == model.has(i)
    pegs = model.get(i) else continue
    expect printed.wires[i] is :routed(routed) and routed.pegs == names_of(pegs)
  }
}

test "if nothing was revised, keeping a report moves no wire and loses none" (
  capacities: Capacities,
  wires: RevisedWires,
  slacks: Slacks,
  rounds: (Rounds, Rounds),
) {
  revision = revision_of(capacities, wires, each(no_limits, slacks))
  first = report_after(revision, rounds.0)
  second = report_after(Revision { ..revision, earlier: Earlier.parse(first.to_json()) }, rounds.1)
  for i, entry in first.wires {
    if entry is :routed(_) { expect second.wires[i] == entry }
  }

  expect second.changes is some(changes) and changes.all(entry => entry.change is :added)
}

test "a wire that's alone is routed just if a path with room is within its limit, whatever is kept" (
  capacities: Capacities,
  wires: RevisedWires,
  slacks: Slacks,
) {
  revision = revision_of(capacities, wires, slacks)
  for wire in revision.list.wires {
    limit = wire.limit.map(units => Millimetres.units(units).text()) else ""
    list = wires_of(revision.board, ["{wire.name},{wire.from},{wire.to},{wire.area},,{limit}"])
    has_way = paths_between(revision.board, [wire.from], wire.to).any(path => {
      revision.allows(wire, path)
        and channels_along(revision.board, path).all(c => wire.area <= revision.room(Map(), c))
    })

    printed = report_after(Revision { ..revision, list }, 1)
    audit.check(revision.board, list, printed)
    expect (printed.wires[0] is :routed(_)) == has_way
  }
}

test "a group stays if all its old routes stand, form no loop and fit beside those that stay" (
  capacities: Capacities,
  wires: RevisedWires,
  crowd: [CrowdedWire; 4],
  slacks: Slacks,
) {
  revision =
    revision_of(capacities, each(copy wires[..], crowded_wires(crowd)), each(no_limits, slacks))
  staying = plan_staying(revision.board, revision.list, revision.earlier)
  var laid: Laid = Map()
  for i, wire in revision.list.wires {
    if staying.get(wire.group) is some(plan) { laid[i] = plan.routes[wire.leg].pegs }
  }

  for group in 0..revision.list.groups.size {
    if staying.has(group) { continue }
    var tried = revision.unchanged(group) else continue
    for i, pegs in laid { tried[i] = pegs }
    expect not revision.overfilled(tried).is_empty()
  }
}
