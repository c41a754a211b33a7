import ./audit
import ./board { Millimetres }
import ./measures { has_loop, length_of, part_count, route_text }
import ./report { Report }
import ./reservations { Segments }
import ./router
import ./samples { SmallGauge, SmallGroup, board_of, earlier_of, wires_of }
import ./wires { Wire }

// Returns the wires that stay, each written as its name and its leg's pegs.
fn kept(board: Board, rows: [Text], old_routes: [Text]) -> List<Text> {
  list = wires_of(board, rows)
  staying = plan_staying(board, list, earlier_of(old_routes))
  list.wires.filter_map(wire => {
    route = (try staying.get(wire.group)).routes[wire.leg]
    "{wire.name} {route_text(board, route)}"
  })
}

// A triangle of a0, b0 and a1, with a tail from b0 to c0.
fn triangle(capacity: Int) -> Board {
  board_of(["a0 b0", "a0 a1", "a1 b0", "b0 c0"].map(ends => "{ends} {capacity}"))
}

test "a group with no standing route doesn't stay" {
  expect kept(triangle(9), ["w,a0,b0,1,", "x,a0,b0,1,", "y,a0,b0,1,"], ["w a0 a1", "x"]).is_empty()
}

test "of groups that no longer fit together, the one whose first row is first stays" {
  rows: List<Text> = ["new,b0,c0,1,g", "w,a0,b0,3,", "x,a0,b0,3,g"]
  expect kept(triangle(5), rows, ["w a0 b0", "x a0 b0"]) == ["new b0 c0", "x a0 b0"]
  expect kept(triangle(6), rows, ["w a0 b0", "x a0 b0"]) == ["new b0 c0", "w a0 b0", "x a0 b0"]
}

test "a group whose standing routes don't all fit sets none down, and leaves its room free" {
  rows: List<Text> = ["w,b0,c0,2,g", "x,a0,b0,3,g", "y,a0,b0,3,g", "z,b0,c0,5,"]
  expect kept(triangle(5), rows, ["w b0 c0", "x a0 b0", "y a0 b0", "z b0 c0"]) == ["z b0 c0"]
}

test "standing routes that form a loop aren't set down" {
  expect kept(
    triangle(9),
    ["w,a0,b0,1,g", "x,b0,a0,1,g", "y,a0,b0,1,g"],
    ["w a0 b0", "x a0 a1 b0", "y a0 b0"],
  ).is_empty()
  expect kept(triangle(9), ["w,a0,b0,1,g", "x,a0,c0,1,g"], ["w a0 b0", "x a0 a1 b0 c0"]).is_empty()
}

test "standing routes needn't touch, and may be written either way round" {
  expect kept(
    triangle(9),
    ["w,a0,a1,1,g", "x,b0,c0,1,g", "y,c0,b0,1,g"],
    ["w a1 a0", "x b0 c0", "y c0 b0"],
  ) == ["w a0 a1", "x b0 c0", "y b0 c0"]
}

test "a new wire doesn't push out a later group's old route, even if it has an old wire's ends" {
  rows: List<Text> = ["w,a0,b0,2,g", "new,a0,{each("b0", "c0")},2,g", "x,a0,b0,2,"]
  expect kept(triangle(5), rows, ["w a0 b0", "x a0 b0"]) == ["x a0 b0"]
}

test "groups get their other wires in order, and one that's taken up leaves its room to the next" {
  rows: List<Text> = ["w,a0,b0,1,g", "x,a0,b0,1,h", "new-x,a0,b0,3,h", "new-w,a0,b0,3,g"]
  expect kept(triangle(5), rows, ["w a0 b0", "x a0 b0"]) == ["w a0 b0", "new-w a0 b0"]
  expect kept(triangle(4), rows, ["w a0 b0", "x a0 b0"]) == ["x a0 b0", "new-x a0 b0"]
}

test "a route that didn't fit is set down when another group is taken up" {
  rows: List<Text> = ["w,a0,b0,3,g", "new,a0,b0,3,g", "x,a0,b0,3,"]
  expect kept(triangle(5), rows, ["w a0 b0", "x a0 b0"]) == ["x a0 b0"]
}

test "a later turn has only the room that the earlier one's new wires have left" {
  rows: List<Text> = [
    "w,a0,b0,4,g", "new-w,a0,b0,4,g", "x,a0,b0,3,", "y,a0,b0,1,h", "new-y,a0,b0,2,h",
  ]
  expect kept(triangle(5), rows, ["w a0 b0", "x a0 b0", "y a0 b0"]) == ["y a0 b0", "new-y a0 b0"]
}

test "a later turn sets all its groups down before any gets its other wires" {
  rows: List<Text> = [
    "w,a0,b0,5,g", "new-w,a0,b0,1,g", "x,a0,b0,2,h", "new-x,a0,b0,2,h", "y,a0,b0,2,",
  ]
  expect kept(triangle(5), rows, ["w a0 b0", "x a0 b0", "y a0 b0"]) == ["y a0 b0"]
}

test "a group that was taken up gets no further turn, even if it would now fit" {
  rows: List<Text> = ["w,a0,b0,1,g", "new-w,a0,b0,2,g", "x,a0,b0,3,h", "new-x,a0,b0,3,h"]
  expect kept(triangle(5), rows, ["w a0 b0", "x a0 b0"]).is_empty()
}

test "a route of one peg is enough for its group to stay" {
  expect kept(triangle(9), ["w,a1,a1,1,g", "x,a0,b0,1,g"], ["w a1"]) == ["w a1", "x a0 b0"]
}

test "a group is taken up if no channels join a new wire's ends" {
  board = board_of(["a0 b0 9", "c0 d0 9"])
  expect kept(board, ["w,a0,b0,1,g", "x,a0,d0,1,g"], ["w a0 b0"]).is_empty()
}

test "an old route stands up to its wire's limit, and one that's longer takes no room" {
  old_routes: List<Text> = ["w a0 a1 b0", "x a0 a1"]
  expect kept(triangle(5), ["w,a0,b0,3,,24.14", "x,a0,a1,3,,"], old_routes) == ["w a0 a1 b0"]
  expect kept(triangle(5), ["w,a0,b0,3,,24.13", "x,a0,a1,3,,"], old_routes) == ["x a0 a1"]
}

test "a wire whose old route is too long is laid as a new one, and its group stays" {
  expect kept(triangle(9), ["w,a0,b0,1,g,10", "x,b0,c0,1,g,"], ["w a0 a1 b0", "x b0 c0"])
    == ["w a0 b0", "x b0 c0"]
}

test "a group is taken up if a standing route is too long for another wire with the same ends" {
  old_routes: List<Text> = ["w a0 a1 b0", each("x", "x a0 a1 b0", "x a0 b0")]
  expect kept(triangle(9), ["w,a0,b0,1,g,", "x,a0,b0,1,g,10"], old_routes).is_empty()
}

type SmallPeg = Int where 0 <= it < 6
type SmallPegs = List<SmallPeg> where it.size <= 4
type Capacities = [samples.SmallCapacity; 9]

// What the old report says of a wire. `path` picks one of the ways between the wire's ends.
type OldEntry = path(u8) | first_path | scribble(SmallPegs) | absent

data RevisedWire {
  from: SmallPeg,
  to: SmallPeg,
  gauge: SmallGauge,
  group: SmallGroup,
  was: OldEntry,
}

type RevisedWires = [RevisedWire; 6]

// How much longer than its shortest path each wire may be, in steps of 30 mm.
type Slacks = [samples.SmallCapacity?; 6]
const no_limits: Slacks = [none; 6]

data Revision { board: Board, list: WireList, earlier: Earlier }

// No two sets of this board's channels are equally long, so a wire never has a choice of ways.
fn revision_of(capacities: Capacities, wires: [RevisedWire], slacks: Slacks) -> Revision {
  pegs: List<Text> = ["0 0 0", "1 103 7", "2 211 -13", "3 -9 89", "4 97 131", "5 229 109"]
  ends: List<Text> = ["0 1", "1 2", "3 4", "4 5", "0 3", "1 4", "2 5", "0 4", "1 5"]
  channels = List.filled_by(9, i => "{ends[i]} {9 - capacities[i]}")
  board = Board.parse(samples.placed_board_file(pegs, channels, [1, 2, 3, 4]))

  var rows = List<Text>(), earlier = Earlier {}
  for i, wire in wires {
    group = if wire.group is :alone { "" } else { wire.group.name }
    limit = slacks[i].map(slack => {
      Millimetres.units(samples.limit_of(board, wire.from, wire.to, slack * 3000)).text()
    })

    rows.push("w{i},{wire.from},{wire.to},{wire.gauge},{group},{limit else ""}")
    ways = paths_between(board, [wire.from], wire.to)
    earlier.routes["w{i}"] = match wire.was {
      :path(choice) => names_of(ways[Int(choice) % ways.size].reversed())
      :first_path => names_of(ways[0])
      :scribble(scribbled) => scribbled.map(peg => "{peg}")
      :absent => continue
    }
  }

  Revision { list: wires_of(board, rows), board, earlier }
}

// Wires that all ran from one corner, so that their old routes compete for room.
data CrowdedWire { is_far: Bool, gauge: SmallGauge, has_new_twin: Bool }

fn crowded_wires(crowd: [CrowdedWire; 4]) -> List<RevisedWire> {
  groups: [SmallGroup; 4] = [:red, :blue, :alone, :alone]
  var wires = List<RevisedWire>()
  for i, wire in crowd {
    to = if wire.is_far { 2 } else { 1 }
    wires.push(RevisedWire { from: 0, to, gauge: wire.gauge, group: groups[i], was: :first_path })
    if wire.has_new_twin and i < 2 {
      wires.push(RevisedWire { from: 0, to, gauge: 4, group: groups[i], was: :absent })
    }
  }

  wires
}

type Pegs = List<Size>

fn names_of(pegs: Pegs) -> List<Text> { pegs.map(peg => "{peg}") }

fn channel_between(board: Board, a: Size, b: Size) -> Size? {
  board.channels.find_where(c => (c.from, c.to) == (a, b) or (c.from, c.to) == (b, a))
}

fn channels_along(board: Board, pegs: Pegs) -> List<Size> {
  List.filled_by(
    pegs.size - 1,
    i => channel_between(board, pegs[i], pegs[i + 1]) else panic("a gap"),
  )
}

// Every way that begins with these pegs, ends at `to` and passes no peg twice.
fn paths_between(board: Board, start: Pegs, to: Size) -> List<Pegs> {
  last = start[start.size - 1]
  if last == to { return [start] }

  var paths = List<Pegs>()
  for peg in 0..board.pegs.size {
    if start.has(peg) or channel_between(board, last, peg) is none { continue }
    paths.append(paths_between(board, start + [peg], to))
  }

  paths
}

// The model of the board is just the pegs of each wire that's on it, by its place in the list.
type Laid = Map<Size, Pegs>

fn Revision.room(self, laid: Laid, channel: Size) -> Int {
  @board.channels[channel].capacity
    - laid
      .map((i, pegs) => {
        if channels_along(@board, pegs).has(channel) { Int(@list.wires[i].area) } else { 0 }
      })
      .sum()
}

fn Revision.overfilled(self, laid: Laid) -> List<Size> {
  List.filled_by(9, channel => Size(channel)).filter(channel => @room(laid, channel) < 0)
}

fn Revision.bundle(self, laid: Laid, group: Size) -> List<Size> {
  laid
    .filter_map((i, pegs) => {
      if @list.wires[i].group == group { channels_along(@board, pegs) } else { none }
    })
    .flatten()
}

fn Revision.length(self, pegs: Pegs) -> Int { length_of(@board, channels_along(@board, pegs)) }

fn Revision.allows(self, wire: Wire, pegs: Pegs) -> Bool {
  @length(pegs) <= (wire.limit else return true)
}

fn Revision.is_short(self, laid: Laid) -> Bool {
  laid.all((i, pegs) => @allows(@list.wires[i], pegs))
}

fn Revision.standing_path(self, wire: Wire) -> Pegs? {
  old_pegs = try @earlier.routes.get(wire.name)
  paths_between(@board, [wire.from], wire.to).first_where(path => {
    @allows(wire, path) and (old_pegs == names_of(path) or old_pegs == names_of(path.reversed()))
  })
}

// The first step of a turn, for one group.
fn Revision.set_down(self, laid: Laid, group: Size) -> Laid? {
  var tried = laid
  for i, wire in @list.wires {
    if wire.group == group and @standing_path(wire) is some(path) { tried[i] = path }
  }

  fits = @overfilled(tried).is_empty() and not has_loop(@board, @bundle(tried, group))
  if fits and tried.size > laid.size { tried } else { none }
}

fn Revision.staying(self) -> Laid {
  var laid: Laid = Map(), have_had_turn = List<Size>()
  loop {
    var in_turn = List<Size>(), was_any_taken_up = false
    for group in 0..@list.groups.size {
      if have_had_turn.has(group) { continue }
      laid = @set_down(laid, group) else continue
      in_turn.push(group)
    }

    for group in in_turn {
      have_had_turn.push(group)
      match @within_limits(laid, group) {
        some(whole) => laid = whole
        none => {
          laid.retain((i, _) => @list.wires[i].group != group)
          was_any_taken_up = true
        }
      }
    }

    if not was_any_taken_up { return laid }
  }
}

fn Revision.within_limits(self, laid: Laid, group: Size) -> Laid? {
  (first, avoided) = try @with_other_wires(laid, group, [], may_leave: false)
  if @is_short(first) { return first }

  (second, _) = try @with_other_wires(laid, group, avoided, may_leave: true)
  bundle = @bundle(second, group)
  is_whole = not has_loop(@board, bundle)
    and part_count(@board, bundle) <= part_count(@board, @bundle(first, group))
  if is_whole and @is_short(second) { second } else { none }
}

// The wires of a wire's group that have its ends, with itself, by their places in the list.
fn Revision.twins(self, wire: Wire) -> List<Size> {
  List.filled_by(@list.wires.size, i => Size(i)).filter(i => {
    (@list.wires[i].group, @list.wires[i].leg) == (wire.group, wire.leg)
  })
}

// Puts a wire and its twins on one path.
fn Revision.lay(self, edit laid: Laid, wire: Wire, path: Pegs) {
  for i in @twins(wire) {
    laid[i] = if @list.wires[i].from == path[0] { path } else { path.reversed() }
  }
}

// Returns the board with the group whole, and the channels that it avoided.
fn Revision.with_other_wires(
  self,
  laid: Laid,
  group: Size,
  avoided: [Size],
  may_leave: Bool,
) -> (Laid, List<Size>)? {
  var tried = laid
  for i, path in laid {
    if @list.wires[i].group == group { @lay(edit tried, @list.wires[i], path) }
  }

  old_bundle = @bundle(laid, group)
  for i, wire in @list.wires {
    if wire.group != group or tried.has(i) { continue }
    bundle = @bundle(tried, group)
    area = @list.groups[group].legs[wire.leg].area
    paths = paths_between(@board, [wire.from], wire.to)
    open_paths = paths.filter(path => {
      channels_along(@board, path).all(c => {
        if avoided.has(c) {
          bundle.has(c) and area <= @room(tried, c)
        } else {
          bundle.has(c) or area <= @room(laid, c)
        }
      })
    })

    way = try open_paths.min_by(path => {
      length_of(@board, channels_along(@board, path).filter(c => not bundle.has(c)))
    })

    short_paths = paths.filter(path => @twins(wire).all(twin => @allows(@list.wires[twin], path)))
    own = short_paths.filter(path => channels_along(@board, path).all(c => area <= @room(tried, c)))
    is_leaving = may_leave and not short_paths.has(way)
    @lay(
      edit tried,
      wire,
      if is_leaving { own.min_by(path => @length(path)) else way } else { way },
    )
  }

  if @overfilled(tried).is_empty() { return (tried, copy avoided) }
  avoidable = @overfilled(tried).filter(channel => not old_bundle.has(channel))
  if avoidable.is_empty() { return none }
  @with_other_wires(laid, group, avoided + avoidable, may_leave)
}

fn Revision.run(self, rounds: Int) -> Report {
  layout = with Segments = reservations.empty_segments(@board) {
    router.route_all(@board, @list, rounds, plan_staying(@board, @list, @earlier))
  }

  Report.of(@board, @list, layout, @earlier)
}

type Rounds = Int where 1 <= it <= 4

test "the groups that stay are those of a slow model, and are reported on its routes" (
  capacities: Capacities,
  wires: RevisedWires,
  crowd: [CrowdedWire; 4],
  slacks: Slacks,
  rounds: Rounds,
) {
  revision =
    revision_of(capacities, each(copy wires[..], crowded_wires(crowd)), each(no_limits, slacks))
  printed = revision.run(rounds)
  audit.check(revision.board, revision.list, printed)

  model = revision.staying()
  staying = plan_staying(revision.board, revision.list, revision.earlier)
  for i, wire in revision.list.wires {
    expect staying.has(wire.group) == model.has(i)
    pegs = model.get(i) else continue
    expect printed.wires[i] is :routed(routed) and routed.pegs == names_of(pegs)
  }
}

test "if nothing was revised, keeping a report moves no wire and loses none" (
  capacities: Capacities,
  wires: RevisedWires,
  slacks: Slacks,
  rounds: (Rounds, Rounds),
) {
  revision = revision_of(capacities, wires, each(no_limits, slacks))
  first = revision.run(rounds.0)
  second = Revision { ..revision, earlier: Earlier.parse(first.to_json()) }.run(rounds.1)
  for i, entry in first.wires {
    if entry is :routed(_) { expect second.wires[i] == entry }
  }

  expect second.changes is some(changes) and changes.all(entry => entry.change is :added)
}

test "a wire that's alone is routed just if a path with room is within its limit, whatever is kept" (
  capacities: Capacities,
  wires: RevisedWires,
  slacks: Slacks,
) {
  revision = revision_of(capacities, wires, slacks)
  for wire in revision.list.wires {
    limit = wire.limit.map(units => Millimetres.units(units).text()) else ""
    list = wires_of(revision.board, ["{wire.name},{wire.from},{wire.to},{wire.area},,{limit}"])
    has_way = paths_between(revision.board, [wire.from], wire.to).any(path => {
      revision.allows(wire, path)
        and channels_along(revision.board, path).all(c => wire.area <= revision.room(Map(), c))
    })

    printed = Revision { ..revision, list }.run(1)
    audit.check(revision.board, list, printed)
    expect (printed.wires[0] is :routed(_)) == has_way
  }
}

// A group's old routes, if all its wires have one that stands and they form no loop.
fn Revision.unchanged(self, group: Size) -> Laid? {
  var laid: Laid = Map()
  for i, wire in @list.wires {
    if wire.group == group { laid[i] = try @standing_path(wire) }
  }

  if has_loop(@board, @bundle(laid, group)) { none } else { laid }
}

test "a group stays if all its old routes stand, form no loop and fit beside those that stay" (
  capacities: Capacities,
  wires: RevisedWires,
  crowd: [CrowdedWire; 4],
  slacks: Slacks,
) {
  revision =
    revision_of(capacities, each(copy wires[..], crowded_wires(crowd)), each(no_limits, slacks))
  staying = plan_staying(revision.board, revision.list, revision.earlier)
  var laid: Laid = Map()
  for i, wire in revision.list.wires {
    if staying.get(wire.group) is some(plan) { laid[i] = plan.routes[wire.leg].pegs }
  }

  for group in 0..revision.list.groups.size {
    if staying.has(group) { continue }
    var tried = revision.unchanged(group) else continue
    for i, pegs in laid { tried[i] = pegs }
    expect not revision.overfilled(tried).is_empty()
  }
}
