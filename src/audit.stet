// Checks a finished report against the board and the wire list, before anyone builds from it. It
// goes by the names in the report, and shares no code with the routing.
import graph
import ./board { Board }
import ./report { Report }
import ./wires { Wire, WireList }

pub type Flaw =
  | missing_entry
  | wrong_ends
  | no_such_channel
  | too_long
  | wrong_fill
  | overfilled
  | group_partly_routed
  | group_parts_and_meets

// Each channel's number, by the names of its pegs in either order.
type ChannelNumbers = Map<(Text, Text), Size>

// Fails with the first flaw that it finds.
pub fn check(board: Board, list: WireList, report: Report) {
  if report.wires.size != list.wires.size or report.channels.size != board.channels.size {
    fail Flaw.missing_entry
  }

  numbers = number_channels(board)
  var totals = List.filled(board.channels.size, 0)
  var bundles = List.filled(list.groups.size, Set<Size>()), is_group_routed = Map<Size, Bool>()
  for i, wire in list.wires {
    entry = report.wires[i]
    if entry.name() != wire.name { fail Flaw.missing_entry }

    is_routed = entry is :routed(_)
    if is_group_routed.get_or_insert(wire.group, is_routed) != is_routed {
      fail Flaw.group_partly_routed
    }

    :routed(routed) = entry else continue
    channels = follow(board, numbers, wire, routed.pegs)
    length = channels.sum(channel => Int(board.channels[channel].length))
    if wire.limit is some(limit) and length > limit { fail Flaw.too_long }

    for channel in channels {
      totals[channel] += wire.area
      bundles[wire.group].add(channel)
    }
  }

  for i, entry in report.channels {
    if numbers.get((entry.from, entry.to)) != i { fail Flaw.missing_entry }
    if entry.fill != totals[i] { fail Flaw.wrong_fill }
    if entry.fill > board.channels[i].capacity { fail Flaw.overfilled }
  }

  if bundles.any(bundle => has_loop(board, bundle)) { fail Flaw.group_parts_and_meets }
}

fn number_channels(board: Board) -> ChannelNumbers {
  var numbers: ChannelNumbers = Map()
  for number, channel in board.channels {
    (a, b) = (board.pegs[channel.from].name, board.pegs[channel.to].name)
    numbers[(a, b)] = number
    numbers[(b, a)] = number
  }

  numbers
}

// Returns the channels that a wire's pegs lead through.
fn follow(board: Board, numbers: ChannelNumbers, wire: Wire, pegs: [Text]) -> List<Size> {
  if pegs.first() != board.pegs[wire.from].name or pegs.last() != board.pegs[wire.to].name {
    fail Flaw.wrong_ends
  }

  List.filled_by(
    pegs.size - 1,
    i => numbers.get((pegs[i], pegs[i + 1])) else fail Flaw.no_such_channel,
  )
}

fn has_loop(board: Board, channels: Set<Size>) -> Bool {
  var joined = graph.UnionFind.new()
  for channel in channels {
    if not joined.union(board.channels[channel].from, board.channels[channel].to) { return true }
  }

  false
}
