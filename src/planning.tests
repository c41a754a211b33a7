import ./measures { has_loop, least_length, length_of, part_count, route_text }
import ./room { Loads }
import ./samples {
  GridCapacities, GridPeg, GridWire, GridWires, board_of, earlier_of, grid_of, grid_wires_of,
  wires_of, Slack,
}
import ./wires { Leg, Limit, WireList }

// ## Helpers

// Plans the list's first group on the empty board.
fn attempt(board: Board, rows: [Text]) -> Attempt {
  plan_group(
    board,
    wires_of(board, rows).groups[0],
    board.channels.map(channel => channel.capacity),
  )
}

fn routes(board: Board, rows: [Text]) -> List<Text> {
  :fits(plan) = attempt(board, rows) else return []
  plan.routes.map(route => route_text(board, route))
}

// Legs that are limited like this tie as they're listed.
fn limited(leg: Leg, longest: Limit?) -> Leg {
  Leg { ..leg, tightest: longest.map(limit => wires.LimitedWire { limit, row: 0, from: leg.from }) }
}

// The channels that a wire can't do without, if it's to be as short as it can.
fn shortest_path(board: Board, wire: GridWire) -> List<Size> {
  least = least_length(board, wire.from, wire.to, _ => true)
  path = List.filled_by(board.channels.size, channel => Size(channel)).filter(channel => {
    least_length(board, wire.from, wire.to, other => other != channel) != least
  })

  expect least == length_of(board, path)
  path
}

fn form_one_bundle(board: Board, channels: [Size]) -> Bool {
  part_count(board, channels) <= 1 and not has_loop(board, channels)
}

fn parts_of(board: Board, plan: Plan) -> Int {
  part_count(board, plan.routes.flat_map(route => route.channels))
}

// ## Boards

// Two long rails, joined at both ends.
fn rails(top: Int, bottom: Int) -> Board {
  board_of(["a0 f0 {top}", "a1 f1 {bottom}", "a0 a1 3", "f0 f1 3"])
}

const one_on_each_rail: List<Text> = ["w,a0,f0,2,g", "x,a1,f1,3,g"]

// A trunk that forks in two. Each branch only holds its own wire.
const fork: List<Text> = ["a1 c1 4", "c1 f0 2", "c1 f2 2"]

// A trunk from a0 to i0. By way of it, e3 is 70 mm from a0 and from i0, and straight it's 50 mm.
fn roof(trunk: Int, left: Int) -> Board {
  board_of(["a0 e0 {trunk}", "e0 i0 9", "e0 e3 9", "a0 e3 {left}", "e3 i0 9", "e3 e4 9"])
}

// Its pegs are uneven, so that there's just one shortest path between any two.
fn uneven_board() -> Board {
  board_of(
    [
      "a0 e1", "e1 k0", "b4 f3", "f3 j5", "a8 g7", "g7 l9", "a0 b4", "b4 a8", "e1 f3", "f3 g7",
      "k0 j5", "j5 l9", "a0 f3", "e1 l9",
    ].map(ends => "{ends} 0")
  )
}

// ## The first layout follows the trunk

test "one leg takes a shortest path that has room, if there's any" (
  rooms: GridCapacities,
  from: GridPeg,
  to: GridPeg,
) {
  board = grid_of(rooms)
  least = least_length(board, from, to, channel => rooms[channel] >= 3)
  group = Group { legs: [Leg { from, to, area: 3 }] }
  match plan_group(board, group, board.channels.map(channel => channel.capacity)) {
    :fits(plan) => expect least == length_of(board, plan.routes[0].channels)
    :blocked(_, _) => expect least is none
  }
}

test "a pair goes around a channel that only one of them would fit in" {
  board = board_of(["a0 b0 3", "a0 a1 4", "a1 b0 4"])
  expect routes(board, ["w,a0,b0,2,g"]) == ["a0 b0"]
  expect routes(board, ["w,a0,b0,2,g", "x,b0,a0,2,g"]) == ["a0 a1 b0"]
}

test "wires with different ends share a trunk, and a branch only needs room for its own" {
  expect routes(rails(5, 9), one_on_each_rail) == ["a0 f0", "a1 a0 f0 f1"]
}

test "a trunk that's too tight moves as a whole" {
  expect routes(rails(4, 9), one_on_each_rail) == ["a0 a1 f1 f0", "a1 f1"]
}

test "a wire stays in its bundle, however short the shortcut is" {
  text = samples.board_file(["a0 b0 1", "a0 a1 9", "a1 b1 9", "b1 b0 9", "b0 c0 9"])
  board = Board.parse(text.replace(`"x":10`, `"x":0.01`).replace(`"y":10`, `"y":0.01`))
  expect routes(board, ["w,a0,b0,2,g", "x,a0,c0,1,g"]) == ["a0 a1 b1 b0", "a0 a1 b1 b0 c0"]
}

test "a group's channels form no loop, and its blockers lack room" (
  rooms: GridCapacities,
  wires: GridWires,
) {
  board = grid_of(rooms)
  for group in grid_wires_of(board, wires).groups {
    match plan_group(board, group, board.channels.map(channel => channel.capacity)) {
      :fits(plan) => expect not has_loop(board, plan.loads.keys())
      :blocked(reason, blockers) => {
        expect reason is :no_room and blockers.size > 0
        expect blockers.all(blocker => blocker.needed > rooms[blocker.channel])
      }
    }
  }
}

// ## If the trunk is blocked, shortest paths may form one bundle

test "a channel between the ends of a fork doesn't keep a group from using the fork" {
  board = board_of(each(fork, fork + [Text("f0 f2 2")], fork + [Text("f0 f2 9")]))
  expect routes(board, ["w,a1,f0,2,g", "x,a1,f2,2,g"]) == ["a1 c1 f0", "a1 c1 f2"]
}

test "a fork's wires share their trunk, even if each has another way that's as short" {
  (upper, lower, trunk) = each((4, 1, "a0 b0 b1"), (1, 4, "a0 a1 b1"))
  board = board_of([
    "a0 b0 {upper}",
    "b0 b1 {upper}",
    "a0 a1 {lower}",
    "a1 b1 {lower}",
    "b1 e0 3",
    "b1 e2 1",
    "e0 e2 1",
  ])

  expect routes(board, ["w,a0,e0,3,g", "x,a0,e2,1,g"]) == ["{trunk} e0", "{trunk} e2"]
}

test "a wire takes its own shortest path, even if its group's is only 0.02 mm longer" {
  board = Board.parse(
    samples.placed_board_file(
      ["A 0 0", "J 100 0", "K 200 0", "B 300 0", "C 400 2.1"],
      ["A J 5", "J K 5", "K B 5", "B C 5", "A C 5"],
      [4],
    )
  )

  expect routes(board, ["w,A,B,4,g", "x,A,C,4,g"]) == ["A J K B", "A C"]
}

test "a shared peg makes one bundle, and a wire that stays at its peg needn't touch it" {
  board = board_of(fork + [Text("f0 f2 2")])
  expect routes(board, ["w,c1,f0,2,g", "x,c1,f2,2,g"]) == ["c1 f0", "c1 f2"]
  expect routes(board, ["v,a1,a1,2,g", "w,c1,f0,2,g", "x,c1,f2,2,g"]) == ["a1", "c1 f0", "c1 f2"]
}

test "a group isn't split up to make it fit" {
  // They'd share a trunk, and then part and meet again, since the shortcut only holds the thin one.
  board = board_of(["a0 b0 3", "b0 d0 1", "b0 c1 2", "c1 d0 2", "d0 e0 3", "e0 f0 1"])
  expect routes(board, ["w,a0,e0,2,g", "x,a0,f0,1,g"]).is_empty()
}

test "a group is routed if its wires' shortest paths form one bundle that has room" (
  spare: GridCapacities,
  wires: GridWires,
) {
  board = uneven_board()
  var rooms = spare.map(room => Area(room / 3)), bundle = Set<Size>(), legs = List<Leg>()
  for wire in wires {
    path = Set.of(shortest_path(board, wire))
    if not form_one_bundle(board, bundle.union(path).keys()) { continue }
    bundle.add_all(path)
    for channel in path { rooms[channel] += wire.gauge }
    legs.push(wire.leg())
  }

  expect plan_group(board, Group { legs }, rooms) is :fits(_)
  expect plan_group(board, Group { legs: legs.reversed() }, rooms) is :fits(_)

  // That holds with the tightest limits that those paths meet, on any of the wires.
  for i, edit leg in legs {
    if spare[i] % 2 == 0 {
      leg = limited(leg, samples.limit_of(board, leg.from, leg.to, 0))
    }
  }

  expect plan_group(board, Group { legs }, rooms) is :fits(_)
}

test "a group only leaves its trunk if that's blocked, for shortest paths that form one bundle" (
  spare: GridCapacities,
  wires: GridWires,
) {
  board = uneven_board()
  var rooms = spare.map(room => Area(room / 3)), loads: Loads = Map(), legs = List<Leg>()
  for wire in wires {
    for channel in shortest_path(board, wire) {
      rooms[channel] += wire.gauge
      loads.get_or_insert(channel, 0) += wire.gauge
    }

    legs.push(wire.leg())
    planned = plan_group(board, Group { legs }, rooms)
    on_trunk = Job { board, group: Group { legs }, rooms }.lay(:trunk)
    if on_trunk is :blocked(_, _) and form_one_bundle(board, loads.keys()) {
      expect planned is :fits(plan) and plan.loads == loads
    } else {
      expect planned == on_trunk
    }
  }
}

// ## no_room and not_connected

test "a group that fits in no trunk is blocked by what it needed there" {
  expect attempt(rails(4, 4), one_on_each_rail)
    == :blocked(:no_room, [Blocker { channel: 0, needed: 5 }, Blocker { channel: 1, needed: 5 }])
}

test "a branch that's blocked only needed room for its own wires" {
  board = board_of(["a0 b0 9", "b0 c0 2"])
  expect attempt(board, ["w,a0,b0,4,g", "x,a0,c0,3,g"])
    == :blocked(:no_room, [Blocker { channel: 1, needed: 3 }])
}

test "a group has no blockers just when no channels join the ends of one of its wires" (
  rooms: GridCapacities,
  wires: GridWires,
) {
  // The grid's rows, with the first two joined, and the third on its own.
  board = board_of(samples.grid_channels[..7].map(ends => "{ends} 0"))
  for group in grid_wires_of(board, wires).groups {
    planned = plan_group(board, group, rooms[..7].map(room => Area(room)))
    is_apart = group.legs.any(leg => least_length(board, leg.from, leg.to, _ => true) is none)
    expect (planned is :blocked(_, [])) == is_apart
    expect (planned is :blocked(:not_connected, _)) == is_apart
  }
}

test "if no way has room, the reason is no_room, even if the limit could never be met" {
  expect attempt(board_of(["a0 b0 1"]), ["w,a0,b0,2,,5"])
    == :blocked(:no_room, [Blocker { channel: 0, needed: 2 }])
}

// ## What a limit allows

test "a route may be exactly as long as its limit" {
  board = board_of(["a0 b0 9", "b0 b1 9"])
  expect routes(board, ["w,a0,b1,1,,20"]) == ["a0 b0 b1"]
  expect attempt(board, ["w,a0,b1,1,,19.99"]) == :blocked(:too_long, [])
}

test "a limit holds for the wires of its group that have the same ends" {
  board = board_of(["a0 b0 3", "a0 a1 9", "a1 b0 9"])
  expect attempt(board, ["w,a0,b0,2,g,", "x,b0,a0,2,g,10"])
    == :blocked(:too_long, [Blocker { channel: 0, needed: 4 }])
}

test "one leg is routed just if a path with room is within its limit, or else it says why not" (
  rooms: GridCapacities,
  wire: GridWire,
  slack: Slack,
) {
  board = uneven_board()
  path = shortest_path(board, wire)
  limit = samples.limit_of(board, wire.from, wire.to, slack)
  leg = limited(wire.leg(), limit)
  planned = plan_group(board, Group { legs: [leg] }, rooms.map(room => Area(room)))
  match least_length(board, wire.from, wire.to, channel => rooms[channel] >= wire.gauge) {
    none => expect planned is :blocked(:no_room, _)
    some(least) if least <= limit => expect planned is :fits(_)
    some(_) => {
      full = path.filter(channel => slack >= 0 and rooms[channel] < wire.gauge)
      expect planned
        == :blocked(:too_long, full.map(channel => Blocker { channel, needed: wire.gauge }))
    }
  }
}

test "a limit that the group's layout meets changes nothing, even if an earlier try passed it" {
  expect routes(roof(4, 9), ["w,a0,i0,3,g,", "x,a0,e3,2,g,50"]) == ["a0 e3 i0", "a0 e3"]
}

// ## A wire that would be too long leaves its trunk

test "only a wire that would be too long leaves its trunk" {
  expect routes(roof(9, 9), ["w,a0,i0,1,g,", "x,a0,e3,1,g,70"]) == ["a0 e0 i0", "a0 e0 e3"]
  expect routes(roof(9, 9), ["w,a0,i0,1,g,", "x,a0,e3,1,g,69.99", "y,i0,e4,1,g,"])
    == ["a0 e0 i0", "a0 e3", "i0 e0 a0 e3 e4"]
}

test "a wire that would be too long may use a channel that the rest of its group avoids" {
  board = roof(4, 9)
  expect routes(board, ["w,a0,i0,3,g,", "x,a0,e0,2,g,40"]) == ["a0 e3 i0", "a0 e0"]
  expect routes(board, ["x,a0,e0,2,g,40", "w,a0,i0,3,g,"]) == ["a0 e0", "a0 e3 i0"]
  expect attempt(board, ["w,a0,i0,3,g,80", "x,a0,e0,2,g,40"])
    == :blocked(:too_long, [Blocker { channel: 0, needed: 5 }])
}

test "later wires follow one into a channel that the rest of the group avoids, while they fit" {
  board = board_of(["a0 e0 4", "e0 i0 9", "a0 e3 9", "e3 i0 9", "e3 e1 9", "e1 e0 9", "e0 f1 9"])
  expect routes(board, ["w,a0,i0,3,g,", "x,a0,e0,2,g,40", "y,a0,f1,2,g,"])
    == ["a0 e3 i0", "a0 e0", "a0 e0 f1"]
}

test "a trunk that has moved stays there when a wire leaves it" {
  board = board_of(["a1 e1 4", "e1 i1 9", "a1 e0 9", "e0 i1 9", "a1 g4 9", "g4 i1 9"])
  expect routes(board, ["w,a1,i1,3,g,", "x,a1,g4,2,g,"]) == ["a1 e0 i1", "a1 e0 i1 g4"]
  expect routes(board, ["w,a1,i1,3,g,", "x,a1,g4,2,g,70"]) == ["a1 e0 i1", "a1 g4"]
}

test "of its equally short paths, a wire that leaves the trunk takes one that makes no loop" {
  (upper, lower, trunk) = each((9, 1, "a0 b0 b1"), (1, 9, "a0 a1 b1"))
  board = board_of([
    "a0 b0 {upper}",
    "b0 b1 {upper}",
    "a0 a1 {lower}",
    "a1 b1 {lower}",
    "b1 f1 9",
    "f1 f4 9",
    "b1 f4 9",
    "y0 z0 9",
  ])

  expect routes(board, ["w,a0,f1,2,g,", "x,a0,f4,1,g,70", "y,y0,z0,1,g,"])
    == ["{trunk} f1", "{trunk} f4", "y0 z0"]
}

test "if a wire's own path would make a loop, the others may take theirs too" {
  expect routes(roof(9, 9), ["w,a0,i0,1,g,", "x,a0,e3,1,g,", "y,a0,e4,1,g,60"])
    == ["a0 e0 i0", "a0 e3", "a0 e3 e4"]
}

// ## A group makes no loop and isn't broken up to meet a limit

test "a group makes no loop to keep within its limits" {
  expect attempt(roof(9, 9), ["w,a0,i0,1,g,99.99", "x,a0,e3,1,g,50", "y,i0,e3,1,g,50"])
    == :blocked(:too_long, [])
  expect routes(roof(9, 9), ["w,a0,i0,1,g,", "x,a0,e3,1,g,50", "y,i0,e3,1,g,50"])
    == ["a0 e3 i0", "a0 e3", "i0 e3"]
}

test "a group isn't broken up to keep within its limits, but a part may be apart already" {
  expect attempt(rails(9, 9), ["w,a0,f0,2,g,69.99", "x,a1,f1,3,g,50"]) == :blocked(:too_long, [])
  expect routes(rails(9, 9), ["w,a0,f0,2,g,", "x,a1,f1,3,g,50"]) == ["a0 a1 f1 f0", "a1 f1"]

  board = board_of(["a0 e0 9", "e0 i0 9", "e0 e3 9", "a0 e3 9", "y0 z0 9"])
  expect routes(board, ["w,a0,i0,1,g,", "x,a0,e3,1,g,50", "y,y0,z0,1,g,"])
    == ["a0 e0 i0", "a0 e3", "y0 z0"]
}

test "limits only change a layout that passes one, and then make no loop and break nothing up" (
  capacities: GridCapacities,
  wires: [GridWire; 4],
  slacks: [Slack?; 4],
) {
  board = uneven_board()
  rooms = capacities.map(capacity => Area(12 - capacity))
  var legs = List<Leg>()
  for i, wire in wires {
    limit = slacks[i].map(slack => samples.limit_of(board, wire.from, wire.to, slack))
    legs.push(limited(wire.leg(), limit))
    planned = plan_group(board, Group { legs }, rooms)
    unlimited =
      plan_group(board, Group { legs: legs.map(leg => Leg { ..leg, tightest: none }) }, rooms)
    if unlimited is :fits(first) and not meets_limits(board, first, legs) {
      expect_short_or_too_long(board, legs, rooms, first, planned)
    } else {
      expect planned == unlimited
    }
  }
}

fn meets_limits(board: Board, plan: Plan, legs: [Leg]) -> Bool {
  for i, leg in legs {
    length = length_of(board, plan.routes[i].channels)
    if length > (leg.limit() else length) { return false }
  }

  true
}

fn expect_short_or_too_long(
  board: Board,
  legs: [Leg],
  rooms: [Area],
  first: Plan,
  planned: Attempt,
) {
  match planned {
    :fits(plan) => {
      expect meets_limits(board, plan, legs) and not has_loop(board, plan.loads.keys())
      expect parts_of(board, plan) <= 1 or parts_of(board, first) > 1
    }
    :blocked(reason, blockers) => {
      expect reason is :too_long and blockers.map(blocker => blocker.channel).is_sorted()
      expect blockers.all(blocker => blocker.needed > rooms[blocker.channel])
    }
  }
}

// ## The try in order of limit

// A wire of one group. Few limits are possible, so that they often tie.
data GroupWire { from: GridPeg, to: GridPeg, gauge: samples.SmallGauge, steps: Steps? }
type Steps = Int where 1 <= it <= 5

fn GroupWire.limit(self) -> Int? { @steps.map(steps => steps * 10 + 5) }

fn rows_of(board: Board, wires: [GroupWire]) -> List<Text> {
  List.filled_by(wires.size, i => {
    (from, to) = (board.pegs[wires[i].from].name, board.pegs[wires[i].to].name)
    "w{i},{from},{to},{wires[i].gauge},g,{wires[i].limit().map(limit => "{limit}") else ""}"
  })
}

test "a group isn't too long if it's routed with its rows in order of limit, in no more parts" (
  capacities: GridCapacities,
  wires: [GroupWire; 5],
) {
  board = board_of(List.filled_by(14, i => "{samples.grid_channels[i]} {20 - 2 * capacities[i]}"))
  for count in 2..=5 {
    listed = wires[..count]
    if attempt(board, rows_of(board, listed)) is not :blocked(:too_long, _) { continue }

    unlimited = listed.map(wire => GroupWire { ..wire, steps: none })
    :fits(first) = attempt(board, rows_of(board, unlimited)) else panic("some way has room")
    by_limit = listed.sorted_by(wire => wire.limit() else Int.max_value())
    other = attempt(board, rows_of(board, by_limit))
    expect not (other is :fits(plan) and parts_of(board, plan) <= parts_of(board, first))
  }
}

// Each wire's pegs from its own first end, by its name.
fn paths_of(list: WireList, plan: Plan) -> Map<Text, List<Size>> {
  Map.of(list.wires, wire => {
    pegs = plan.routes[wire.leg].pegs
    (wire.name, if pegs[0] == wire.from { pegs } else { pegs.reversed() })
  })
}

test "a group that's too long as listed has its sorted list's very routes, or is blocked as it was" (
  capacities: GridCapacities,
  wires: [GroupWire; 4],
  twin_steps: [Steps?; 4],
) {
  board = board_of(List.filled_by(14, i => "{samples.grid_channels[i]} {20 - 2 * capacities[i]}"))
  rooms = board.channels.map(channel => channel.capacity)
  twins = List.filled_by(4, i => {
    GroupWire { from: wires[3 - i].to, to: wires[3 - i].from, gauge: 1, steps: twin_steps[i] }
  })

  all = copy wires[..] + twins
  for count in 2..=8 {
    rows = rows_of(board, all[..count])
    list = wires_of(board, rows)
    job = Job { board, group: list.groups[0], rooms }
    :fits(first) = first_layout(job) else continue
    as_listed = try_in_turn(job, may_reorder: false)
    order = List.filled_by(count, i => i).sorted_by(i => all[i].limit() else Int.max_value())
    sorted_rows = order.map(i => rows[i])
    if as_listed is :blocked(_, _)
        and attempt(board, sorted_rows) is :fits(wanted)
        and parts_of(board, wanted) <= parts_of(board, first) {
      expect attempt(board, rows) is :fits(plan)
        and paths_of(list, plan) == paths_of(wires_of(board, sorted_rows), wanted)
    } else {
      expect attempt(board, rows) == as_listed
    }
  }
}

// ## The channels that too_long names

test "a wire that's too long names its shortest path's full channels, in the board's order" {
  board = board_of(["c0 d0 1", "b0 c0 2", "a0 b0 0", "a0 a1 9", "a1 d0 9", "a0 d1 0", "d1 d0 0"])
  expect attempt(board, [each("w,a0,d0,2,,30", "w,d0,a0,2,,30")])
    == :blocked(:too_long, [Blocker { channel: 0, needed: 2 }, Blocker { channel: 2, needed: 2 }])
  expect attempt(board, ["w,a0,d0,2,,29.99"]) == :blocked(:too_long, [])
}

test "a wire that's too long because its group went around a channel names what the group needed" {
  board = board_of(["a0 b0 4", "a0 a1 9", "a1 b0 9", "b0 c0 9"])
  expect attempt(board, ["w,a0,c0,3,g,", "x,a0,b0,2,g,10"])
    == :blocked(:too_long, [Blocker { channel: 0, needed: 5 }])
}

test "the blocking channels are those of the wire that found no way" {
  board = board_of(["a0 e0 9", "e0 i0 9", "e0 e3 9", "a0 e3 9", "i0 i3 1", "i0 l2 9", "l2 i3 9"])
  expect attempt(board, ["w,a0,i0,1,g,", "x,a0,e3,1,g,50", "y,i0,i3,2,g,30"])
    == :blocked(:too_long, [Blocker { channel: 4, needed: 2 }])
}

// ## Planning around fixed routes

// Plans the list's first group around its wires' old routes, and returns each leg's pegs.
fn routes_around(board: Board, rows: [Text], old_routes: [Text]) -> List<Text> {
  list = wires_of(board, rows)
  var fixed: FixedRoutes = Map()
  for wire in list.wires {
    fixed[wire.leg] =
      earlier_of(old_routes).route_between(board, wire.name, wire.from, wire.to) else continue
  }

  rooms = board.channels.map(channel => channel.capacity)
  plan = plan_around(board, list.groups[0], rooms, fixed) else return []
  plan.routes.map(route => route_text(board, route))
}

test "a fixed route is the trunk, even for a wire that's listed before it" {
  expect routes_around(rails(9, 9), one_on_each_rail, ["x a1 f1"]) == ["a0 a1 f1 f0", "a1 f1"]
}

test "a fixed trunk that's too tight doesn't move, and no wire leaves it" {
  expect routes_around(rails(4, 9), one_on_each_rail, ["w a0 f0"]).is_empty()

  board = board_of(fork + [Text("f0 f2 2")])
  expect routes_around(board, ["w,c1,f0,2,g", "x,c1,f2,2,g"], ["w c1 f0"]).is_empty()
}

test "a wire joins fixed routes that don't touch, and makes no loop" {
  expect routes_around(rails(9, 9), one_on_each_rail + [Text("y,a0,a1,1,g")], [
    "w a0 f0", "x a1 f1",
  ]) == ["a0 f0", "a1 f1", "a0 a1"]
  expect routes_around(
    rails(9, 9),
    one_on_each_rail + ["y,a0,a1,1,g", "z,f0,f1,1,g"].map(row => Text(row)),
    ["w a0 f0", "x a1 f1"],
  ) == ["a0 f0", "a1 f1", "a0 a1", "f0 a0 a1 f1"]
}

test "new wires go around a new channel that's too tight, which may spare a fixed one too" {
  board = board_of(["a0 e0 {each(1, 9)}", "a0 a1 3", "a1 e1 9", "e0 e1 9", "e1 f1 9"])
  expect routes_around(board, ["w,a0,e0,1,g", "x,a1,e1,2,g", "y,a1,f1,2,g"], ["w a0 e0"])
    == ["a0 e0", "a1 e1", "a1 e1 f1"]
}

test "a new wire that would be too long leaves a fixed trunk, unless that makes a loop" {
  rows: List<Text> = ["x,a0,e3,1,g,50", "w,a0,i0,1,g,"]
  expect routes_around(roof(9, 9), rows, ["w a0 e0 i0"]) == ["a0 e3", "a0 e0 i0"]
  expect routes_around(roof(9, 9), rows, ["w a0 e0 e3 i0"]).is_empty()
}

test "a wire that leaves a fixed trunk leaves room for a fixed route that's later in the list" {
  board = board_of([
    "a0 b0 1", "b0 f0 9", "a0 c1 9", "c1 f0 9", "a0 a9 9", "a9 f9 9", "f9 f1 9", "f1 f0 2",
  ])

  rows: List<Text> = ["x,a0,f0,1,g,60", "v,a0,b0,1,g,", "w,a0,f1,1,g,"]
  expect routes_around(board, rows, ["v a0 b0", "w a0 a9 f9 f1"])
    == ["a0 c1 f0", "a0 b0", "a0 a9 f9 f1"]
}
