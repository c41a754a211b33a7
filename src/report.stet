// What the tool writes: how each wire ended up, how full each channel is, and what has changed.
import json { Json }
import ./board { Board }
import ./earlier { Earlier }
import ./plans { Blocker, Reason }
import ./router { Layout }
import ./wires { Wire, WireList }

// `changes` is none if there's no earlier report.
pub data Report {
  wires: List<WireEntry>,
  channels: List<ChannelEntry>,
  changes: List<ChangeEntry>? = none,
}

pub type WireEntry = routed(Routed) | unrouted(Unrouted)
pub data Routed { wire: Text, pegs: List<Text> }
pub data Unrouted { wire: Text, reason: Reason, blocked_by: List<BlockerEntry> }
pub data BlockerEntry { from: Text, to: Text, needed: Int, room: Int }
pub data ChannelEntry { from: Text, to: Text, fill: Int, capacity: Int }
pub data ChangeEntry { wire: Text, change: Change }
pub type Change = added | moved | lost | removed

pub Report is Json
pub WireEntry is Json { tag = :member("status") }
ChannelEntry is Json
ChangeEntry is Json

pub fn Report.of(board: Board, list: WireList, layout: Layout, earlier: Earlier? = none) -> Report {
  proved require router.are_sound(layout.attempts, board, list.groups)

  // Every wire of the list is reported, once and in order, as routed or unrouted.
  claim result.wires.size == list.wires.size
  claim every i in 0..list.wires.size { result.wires[i].name() == list.wires[i].name }

  // A routed wire runs along the board's channels, from its first end peg to its second.
  claim every i, wire in list.wires {
    if result.wires[i] is :routed(routed) { runs_end_to_end(board, wire, routed.pegs) }
  }

  // It's reported by the pegs that were planned for it, and that route is within its own limit.
  claim every i, wire in list.wires {
    if result.wires[i] is :routed(routed) {
      layout.attempts[wire.group] is :fits(plan)
        and plan.routes[wire.leg].runs_by(board, routed.pegs)
        and plan.routes[wire.leg].is_within(board, wire.limit)
    }
  }

  // A group's wires that have the same ends take the same path, whichever way round they're listed.
  claim every i, a in list.wires {
    every j, b in list.wires {
      if a.group == b.group
          and result.wires[i] is :routed(first)
          and result.wires[j] is :routed(second) {
        (if (a.from, a.to) == (b.from, b.to) { first.pegs == second.pegs })
          and (if a.from != a.to and (a.from, a.to) == (b.to, b.from) {
            first.pegs == second.pegs.reversed()
          })
      }
    }
  }

  // A wire is reported as routed exactly when its whole group is.
  claim every i, wire in list.wires {
    (result.wires[i] is :routed(_)) == (layout.attempts[wire.group] is :fits(_))
  }

  // Every channel is reported in the board's order, with its own pegs, capacity and fill.
  claim result.channels.size == board.channels.size
  claim every i, channel in board.channels {
    entry = result.channels[i]
    board.is_named(channel.from, entry.from)
      and board.is_named(channel.to, entry.to)
      and entry.capacity == channel.capacity
      and entry.fill == layout.fills[i].used
  }

  // The changes are those between the earlier report and this one's wires.
  claim (result.changes is none) == (earlier is none)
  claim if earlier is some(report) and result.changes is some(changes) {
    are_exact(changes, report, result.wires)
  }

  wires = list.wires.map(wire => wire_entry(board, layout, wire))
  channels = List.filled_by(board.channels.size, channel => channel_entry(board, layout, channel))
  changes = earlier.map(report => changes_since(report, wires))
  Report { wires, channels, changes }
}

// This goes by the pegs' names, as someone would who lays the wire from the report.
spec fn runs_end_to_end(board: Board, wire: Wire, pegs: [Text]) -> Bool {
  pegs.size >= 1
    and board.is_named(wire.from, pegs[0])
    and board.is_named(wire.to, pegs[pegs.size - 1])
    and every i in 1..pegs.size { board.has_channel(pegs[i - 1], pegs[i]) }
}

pub fn WireEntry.name(self) -> Str {
  match self {
    :routed(routed) => routed.wire
    :unrouted(unrouted) => unrouted.wire
  }
}

fn wire_entry(board: Board, layout: Layout, wire: Wire) -> WireEntry {
  match layout.attempts[wire.group] {
    :fits(plan) => {
      route = plan.routes[wire.leg]
      var pegs = route.pegs.map(peg => Text(board.pegs[peg].name))
      if route.pegs[0] != wire.from { pegs.reverse() }
      :routed(Routed { wire: wire.name, pegs })
    }
    :blocked(reason, blockers) => :unrouted(Unrouted {
      wire: wire.name,
      reason,
      blocked_by: blockers.map(blocker => blocker_entry(board, layout, blocker)),
    })
  }
}

fn blocker_entry(board: Board, layout: Layout, blocker: Blocker) -> BlockerEntry {
  entry = channel_entry(board, layout, blocker.channel)
  BlockerEntry {
    from: entry.from,
    to: entry.to,
    needed: blocker.needed,
    room: entry.capacity - entry.fill,
  }
}

fn channel_entry(board: Board, layout: Layout, number: Size) -> ChannelEntry {
  channel = board.channels[number]
  ChannelEntry {
    from: board.pegs[channel.from].name,
    to: board.pegs[channel.to].name,
    fill: layout.fills[number].used,
    capacity: channel.capacity,
  }
}

// Whether every change that's listed really happened, and every one that happened is listed.
spec fn are_exact(changes: [ChangeEntry], earlier: Earlier, wires: [WireEntry]) -> Bool {
  (every line in changes {
    if line.change is :removed {
      is_removed(earlier, wires, line.wire)
    } else {
      any entry in wires {
        entry.name() == line.wire and has_happened(line.change, earlier, entry)
      }
    }
  })
    and (every entry in wires {
      every change: Change {
        if has_happened(change, earlier, entry) { lists(changes, entry.name(), change) }
      }
    })
    and every wire, _ in earlier.routes {
      if is_removed(earlier, wires, wire) { lists(changes, wire, :removed) }
    }
}

spec fn lists(changes: [ChangeEntry], wire: Str, change: Change) -> Bool {
  any line in changes { line.wire == wire and line.change == change }
}

spec fn has_happened(change: Change, earlier: Earlier, entry: WireEntry) -> Bool {
  match change {
    :added => entry is :routed(_) and not earlier.routes.has(entry.name())
    :moved => entry is :routed(now)
      and earlier.routes.get(entry.name()) is some(pegs)
      and now.pegs != pegs
      and now.pegs != pegs.reversed()
    :lost => entry is :unrouted(_) and earlier.routes.has(entry.name())
    :removed => false  // A wire that has an entry is still listed.
  }
}

spec fn is_removed(earlier: Earlier, wires: [WireEntry], wire: Str) -> Bool {
  earlier.routes.has(wire) and every entry in wires { entry.name() != wire }
}

fn changes_since(earlier: Earlier, wires: [WireEntry]) -> List<ChangeEntry> {
  claim are_exact(result, earlier, wires)

  var changes = wires.filter_map(entry => {
    ChangeEntry { wire: entry.name(), change: try change_in(earlier, entry) }
  })

  listed = Set.of(wires.map(entry => Text(entry.name())))
  for wire, _ in earlier.routes {
    if not listed.has(wire) { changes.push(ChangeEntry { wire, change: :removed }) }
  }

  changes
}

fn change_in(earlier: Earlier, entry: WireEntry) -> Change? {
  claim every change: Change { (result == change) == has_happened(change, earlier, entry) }

  old_pegs = earlier.routes.get(entry.name())
    else return if entry is :routed(_) { :added } else { none }
  :routed(now) = entry else return :lost
  if now.pegs == old_pegs or now.pegs == old_pegs.reversed() { none } else { :moved }
}

pub fn Report.unrouted_count(self) -> Int { @wires.count(entry => entry is :unrouted(_)) }

// JSON with a line for each wire, channel and change, so that people can read and search it too.
pub fn Report.to_json(self) -> Text {
  var members: List<Text> = [list_member("wires", @wires), list_member("channels", @channels)]
  if @changes is some(changes) { members.push(list_member("changes", changes)) }
  "\{{members.join(",")}}\n"
}

fn list_member<T: Json>(name: Str, entries: [T]) -> Text {
  lines = entries.map(entry => "\n  {json.encode(entry)}").join(",")
  "\"{name}\":[{lines}\n]"
}
