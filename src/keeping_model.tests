// A slow model of which groups stay with `--keep`, and where their other wires run. It looks at
// every path, and calls none of the code that it checks.
import ./board { Board }
import ./earlier { Earlier }
import ./measures { has_loop, length_of, part_count }
import ./wires { Wire, WireList }

// Today's board and list, and the report that's kept.
pub data Revision { board: Board, list: WireList, earlier: Earlier }

pub type Pegs = List<Size>

pub fn names_of(pegs: Pegs) -> List<Text> { pegs.map(peg => "{peg}") }

fn channel_between(board: Board, a: Size, b: Size) -> Size? {
  board.channels.find_where(c => (c.from, c.to) == (a, b) or (c.from, c.to) == (b, a))
}

pub fn channels_along(board: Board, pegs: Pegs) -> List<Size> {
  List.filled_by(
    pegs.size - 1,
    i => channel_between(board, pegs[i], pegs[i + 1]) else panic("a gap"),
  )
}

// Every way that begins with these pegs, ends at `to` and passes no peg twice.
pub fn paths_between(board: Board, start: Pegs, to: Size) -> List<Pegs> {
  last = start[start.size - 1]
  if last == to { return [start] }

  var paths = List<Pegs>()
  for peg in 0..board.pegs.size {
    if start.has(peg) or channel_between(board, last, peg) is none { continue }
    paths.append(paths_between(board, start + [peg], to))
  }

  paths
}

// The model of the board is just the pegs of each wire that's on it, by its place in the list.
pub type Laid = Map<Size, Pegs>

pub fn Revision.room(self, laid: Laid, channel: Size) -> Int {
  @board.channels[channel].capacity
    - laid
      .map((i, pegs) => {
        if channels_along(@board, pegs).has(channel) { Int(@list.wires[i].area) } else { 0 }
      })
      .sum()
}

pub fn Revision.overfilled(self, laid: Laid) -> List<Size> {
  List
    .filled_by(@board.channels.size, channel => Size(channel))
    .filter(channel => @room(laid, channel) < 0)
}

fn Revision.bundle(self, laid: Laid, group: Size) -> List<Size> {
  laid
    .filter_map((i, pegs) => {
      if @list.wires[i].group == group { channels_along(@board, pegs) } else { none }
    })
    .flatten()
}

fn Revision.length(self, pegs: Pegs) -> Int { length_of(@board, channels_along(@board, pegs)) }

pub fn Revision.allows(self, wire: Wire, pegs: Pegs) -> Bool {
  @length(pegs) <= (wire.limit else return true)
}

fn Revision.is_short(self, laid: Laid) -> Bool {
  laid.all((i, pegs) => @allows(@list.wires[i], pegs))
}

fn Revision.standing_path(self, wire: Wire) -> Pegs? {
  old_pegs = try @earlier.routes.get(wire.name)
  paths_between(@board, [wire.from], wire.to).first_where(path => {
    @allows(wire, path) and (old_pegs == names_of(path) or old_pegs == names_of(path.reversed()))
  })
}

// The first step of a turn, for one group.
fn Revision.set_down(self, laid: Laid, group: Size) -> Laid? {
  var tried = laid
  for i, wire in @list.wires {
    if wire.group == group and @standing_path(wire) is some(path) { tried[i] = path }
  }

  fits = @overfilled(tried).is_empty() and not has_loop(@board, @bundle(tried, group))
  if fits and tried.size > laid.size { tried } else { none }
}

pub fn Revision.staying(self) -> Laid {
  var laid: Laid = Map(), have_had_turn = List<Size>()
  loop {
    var in_turn = List<Size>(), was_any_taken_up = false
    for group in 0..@list.groups.size {
      if have_had_turn.has(group) { continue }
      laid = @set_down(laid, group) else continue
      in_turn.push(group)
    }

    for group in in_turn {
      have_had_turn.push(group)
      match @within_limits(laid, group) {
        some(whole) => laid = whole
        none => {
          laid.retain((i, _) => @list.wires[i].group != group)
          was_any_taken_up = true
        }
      }
    }

    if not was_any_taken_up { return laid }
  }
}

fn Revision.within_limits(self, laid: Laid, group: Size) -> Laid? {
  (first, avoided) = try @with_other_wires(laid, group, [], may_leave: false)
  if @is_short(first) { return first }

  (second, _) = try @with_other_wires(laid, group, avoided, may_leave: true)
  bundle = @bundle(second, group)
  is_whole = not has_loop(@board, bundle)
    and part_count(@board, bundle) <= part_count(@board, @bundle(first, group))
  if is_whole and @is_short(second) { second } else { none }
}

// The wires of a wire's group that have its ends, with itself, by their places in the list.
fn Revision.twins(self, wire: Wire) -> List<Size> {
  List.filled_by(@list.wires.size, i => Size(i)).filter(i => {
    (@list.wires[i].group, @list.wires[i].leg) == (wire.group, wire.leg)
  })
}

// Puts a wire and its twins on one path.
fn Revision.lay(self, edit laid: Laid, wire: Wire, path: Pegs) {
  for i in @twins(wire) {
    laid[i] = if @list.wires[i].from == path[0] { path } else { path.reversed() }
  }
}

// Returns the board with the group whole, and the channels that it avoided.
fn Revision.with_other_wires(
  self,
  laid: Laid,
  group: Size,
  avoided: [Size],
  may_leave: Bool,
) -> (Laid, List<Size>)? {
  var tried = laid
  for i, path in laid {
    if @list.wires[i].group == group { @lay(edit tried, @list.wires[i], path) }
  }

  old_bundle = @bundle(laid, group)
  for i, wire in @list.wires {
    if wire.group != group or tried.has(i) { continue }
    bundle = @bundle(tried, group)
    area = @list.groups[group].legs[wire.leg].area
    paths = paths_between(@board, [wire.from], wire.to)
    open_paths = paths.filter(path => {
      channels_along(@board, path).all(c => {
        if avoided.has(c) {
          bundle.has(c) and area <= @room(tried, c)
        } else {
          bundle.has(c) or area <= @room(laid, c)
        }
      })
    })

    way = try open_paths.min_by(path => {
      length_of(@board, channels_along(@board, path).filter(c => not bundle.has(c)))
    })

    short_paths = paths.filter(path => @twins(wire).all(twin => @allows(@list.wires[twin], path)))
    own = short_paths.filter(path => channels_along(@board, path).all(c => area <= @room(tried, c)))
    is_leaving = may_leave and not short_paths.has(way)
    @lay(
      edit tried,
      wire,
      if is_leaving { own.min_by(path => @length(path)) else way } else { way },
    )
  }

  if @overfilled(tried).is_empty() { return (tried, copy avoided) }
  avoidable = @overfilled(tried).filter(channel => not old_bundle.has(channel))
  if avoidable.is_empty() { return none }
  @with_other_wires(laid, group, avoided + avoidable, may_leave)
}

// A group's old routes, if all its wires have one that stands and they form no loop.
pub fn Revision.unchanged(self, group: Size) -> Laid? {
  var laid: Laid = Map()
  for i, wire in @list.wires {
    if wire.group == group { laid[i] = try @standing_path(wire) }
  }

  if has_loop(@board, @bundle(laid, group)) { none } else { laid }
}
