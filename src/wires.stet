// The wire list, and the groups that its wires form.
import ./board { Board, InvalidInput, WireArea }
import ./fill { Area }
import ./sheet { Row }

// The longest that a route may be, in hundredths of a millimetre.
pub type Limit = Int where 0 <= it <= 100_000_000

// `group` is a position in the list's groups, and `leg` is one in that group's legs.
pub data Wire {
  name: Text,
  from: Size,
  to: Size,
  area: WireArea,
  limit: Limit? = none,
  group: Size,
  leg: Size,
}

// All of a group's wires that join the same two pegs, either way round. They take one path, so
// it has the least of their limits. `tightest` is the first wire that has that one, and is none if
// no wire has a limit.
pub data Leg { from: Size, to: Size, area: Area, tightest: LimitedWire? = none }

// A wire's limit, its place in the list, and the end that it's listed from.
pub data LimitedWire { limit: Limit, row: Size, from: Size }

pub fn Leg.limit(self) -> Limit? { @tightest?.limit }

// Groups are what's routed and ripped up. A wire that names no group is one by itself.
pub data Group { legs: List<Leg> }

pub type WireList { pub readonly wires: List<Wire> = [], pub readonly groups: List<Group> = [] }
  // Each wire belongs to a leg that has its ends.
  claim every wire in @wires { has_leg_for(@groups, wire) }

  // A leg's limit is no more than that of any of its wires.
  claim every wire in @wires { @groups[wire.group].legs[wire.leg].is_limited_to(wire.limit) }

  // A group's wires that have the same ends share one leg.
  claim every group in @groups {
    every j, leg in group.legs {
      every i in 0..j { not group.legs[i].joins(leg.from, leg.to) }
    }
  }

  // A leg is as thick as all its wires together.
  claim every number, group in @groups {
    every position, leg in group.legs { leg.area == area_of(@wires, number, position) }
  }

pub spec fn has_leg_for(groups: [Group], wire: Wire) -> Bool {
  groups.get(wire.group) is some(group)
    and group.legs.get(wire.leg) is some(leg)
    and ((leg.from == wire.from and leg.to == wire.to)
      or (leg.from == wire.to and leg.to == wire.from))
}

spec fn Leg.is_limited_to(self, limit: Limit?) -> Bool {
  if limit is some(own) { @tightest is some(least) and least.limit <= own }
}

spec fn area_of(wires: [Wire], group: Int, leg: Int) -> Int {
  wires.sum(wire => if wire.group == group and wire.leg == leg { wire.area } else { 0 })
}

pub fn WireList.parse(text: Str, board: Board) -> WireList {
  WireList.of_rows(sheet.read_rows(text), board)
}

fn WireList.of_rows(rows: [Row], board: Board) -> WireList {
  // Each row becomes one wire, with the pegs, the gauge and the limit that it names.
  claim if succeeds { are_read_as(rows, result.wires, board) }

  // Two wires share a group exactly when their rows name the same one.
  claim if succeeds { are_grouped_as(rows, result.wires) }

  var list = WireList {}, names = Set<Text>(), group_numbers = Map<Text, Size>()
  for done, row in rows {
    invariant are_read_as(rows[..done], list.wires, board)
    invariant are_grouped_as(rows[..done], list.wires)
    invariant not group_numbers.has("")
    invariant every name: Text {
      if group_numbers.get(name) is some(number) { number < list.groups.size }
    }

    invariant every i in 0..done { rows[i].group.is_empty() or group_numbers.has(rows[i].group) }
    invariant every name: Text {
      every i in 0..done {
        if group_numbers.get(name) is some(number) {
          (number == list.wires[i].group) == (name == rows[i].group)
        }
      }
    }

    invariant every a: Text {
      every b: Text {
        if group_numbers.has(a) and group_numbers.get(a) == group_numbers.get(b) { a == b }
      }
    }

    if not names.add(row.wire) { fail invalid(row, "it's listed twice") }
    from = board.find_peg(row.from) else fail invalid(row, "the board has no peg {row.from}")
    to = board.find_peg(row.to) else fail invalid(row, "the board has no peg {row.to}")
    area = board.gauges.get(row.gauge) else fail invalid(row, "the board has no gauge {row.gauge}")
    limit = limit_of(row)

    group = group_numbers.get(row.group) else list.add_group()
    if not row.group.is_empty() { group_numbers[row.group] = group }
    list.add_wire(row.wire, from, to, area, limit, group)
  }

  list
}

spec fn are_read_as(rows: [Row], wires: [Wire], board: Board) -> Bool {
  wires.size == rows.size and every i, row in rows {
    wires[i].name == row.wire
      and board.is_named(wires[i].from, row.from)
      and board.is_named(wires[i].to, row.to)
      and board.gauges.get(row.gauge) == wires[i].area
      and (wires[i].limit is none) == row.max_length.is_empty()
      and wires[i].limit == parse_limit(row.max_length)
  }
}

spec fn are_grouped_as(rows: [Row], wires: [Wire]) -> Bool {
  wires.size == rows.size and every j in 0..rows.size {
    every i in 0..j {
      (wires[i].group == wires[j].group)
        == (rows[i].group == rows[j].group and not rows[i].group.is_empty())
    }
  }
}

fn limit_of(row: Row) -> Limit? {
  if row.max_length.is_empty() { return none }
  limit = parse_limit(row.max_length) else fail invalid(
    row,
    "max_length {row.max_length} isn't a number from 0 to 1000000 with at most two decimal places",
  )

  limit
}

// This is stricter than `Millimetres.read`, which would take a sign.
fn parse_limit(text: Str) -> Limit? {
  (whole, after_point) = text.cut('.')
  fraction = after_point else "0"
  if whole.is_empty() or not (1 <= fraction.size <= 2) { return none }
  Limit.of(try "{whole}{fraction.pad_end(2, '0')}".parse_digits(10))
}

fn invalid(row: Row, reason: LogLine) -> InvalidInput {
  InvalidInput { message: "wire {row.wire}: {reason}" }
}

fn WireList.add_group(edit self) -> Size {
  @groups.push(Group { legs: [] })
  @groups.size - 1
}

fn WireList.add_wire(
  edit self,
  name: Str,
  from: Size,
  to: Size,
  area: WireArea,
  limit: Limit?,
  group: Size,
) {
  claim @groups.size == old @groups.size
  claim @wires.last() is some(added)
    and @wires == old @wires + [Wire { name, from, to, area, limit, group, leg: added.leg }]

  limited = limit.map(own => LimitedWire { limit: own, row: @wires.size, from })
  leg = @groups[group].add(Leg { from, to, area, tightest: limited })
  @wires.push(Wire { name, from, to, area, limit, group, leg })
}

// Merges one wire's leg into the leg that has its ends, if there is one, and returns its position.
fn Group.add(edit self, single: Leg) -> Size {
  if @legs.find_where(leg => leg.joins(single.from, single.to)) is some(position) {
    edit leg = @legs[position]
    leg.area += single.area
    if single.limit() is some(own) and not (leg.limit() is some(least) and least <= own) {
      leg.tightest = single.tightest
    }

    return position
  }

  @legs.push(single)
  @legs.size - 1
}

fn Leg.joins(self, a: Size, b: Size) -> Bool { (@from, @to) == (a, b) or (@from, @to) == (b, a) }
