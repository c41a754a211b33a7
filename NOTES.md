# Notes

## Rules that must always hold
These hold with any number of tasks or rounds, and whatever the old report holds.

1. No channel ever holds more than its capacity, at any step of any task.
2. A wire is let into a channel exactly when the new sum fits.
3. A wire claims all the channels of its path or none, and nobody ever sees half a route.
4. Every wire in the list ends up routed along connected channels from one of its end pegs to the
   other, or is reported as unrouted.
5. A group's wires travel together: all are routed or none is, they never part and meet again, and
   those with the same ends take the same path.
6. The fill that's reported for a channel is the sum of the wires that are reported to run in it.
7. No wire is reported on a route that's longer than its limit.
8. A group is routed on an empty board if its wires' shortest paths have room, are within their
   limits, form no loop and hang together, even by a single peg. Of a wire's equally short paths,
   this goes by the one it tries.
9. A wire that's alone in the list is routed whenever some path with room is within its limit.
10. With `--keep`, a group stays if all its wires' old routes stand, form no loop, and fit beside
    the groups that stay. A group that stays is reported on its old routes. So if neither the board
    nor the list has changed, no routed wire moves or is lost.
11. `changes` names exactly the wires whose routes differ between the two reports.
12. Spaces and invisible characters around a heading or a group's name never change the report.

## Other rules
These are the ones that neither SPEC.md nor README.md gives.

### The input
- A board is refused if two pegs have one name, two channels join the same pegs, or a channel's ends
  are in the same place. Extra JSON fields are ignored.
- A position has at most two decimal places and is within 10 km of the origin, and a gauge's
  cross-section is from 1 to 1,000,000,000, so that lengths and sums can't overflow. A capacity may
  be 0.
- A list is refused if two wires have one name, or it names a peg or a gauge that the board doesn't
  have. It can't name one that begins or ends with a space. All names are case-sensitive.
- Two columns may have the same heading if it's an extra one. Otherwise the list is refused.
- Spaces and invisible characters outside a cell's quotes are dropped, and so are spaces of any kind
  around a limit.
- In a group's name, a tab or a line break is a space too, and two spaces in a row aren't one.
- The rule against a line break and four commas in one cell goes by all that's inside its quotes, in
  the headings too. So a CR or an LF counts even at either end, where it would have been dropped.
- A point in a limit needs a digit on both sides, so `5.` and `.5` are refused. Leading zeros are
  fine.

### Laying a group
- A group's wires are laid in the list's order. Those with the same ends are laid as one, and the
  least of their limits holds for all.
- A wire whose two ends are the same peg is routed as just that peg. It takes no room, and needn't
  touch the rest of its group.
- *Along the trunk,* each wire follows the channels that its group already uses wherever that saves
  opening new ones, so it may take more than its own shortest path. That can leave wires apart, if
  they're far from each other or the channels between them are full.
- *By shortest paths,* each wire tries just one of its equally short paths, which shares the most
  with the wires before it. The paths are used only if they form no loop, and all hang together by
  shared channels or pegs, whether those are the wires' ends or pegs that they pass.
- Either way, if the wires that share a channel don't all fit in it, the whole group avoids that
  channel.

### The order of a group's tries
A group that's routed afresh gets the first of these layouts that will do. So it's never broken into
more parts just to make it fit, or to meet a limit.

1. Its *first layout* ignores its limits. That's along the trunk, even if avoiding a channel moves
   the trunk too far away for a later wire to follow. If that's blocked, it's by shortest paths. If
   there's no first layout, the reason is `no_room` or `not_connected`, even if a limit could never
   be met.
2. If a wire is too long, the group is laid along its trunk again, avoiding the same channels. A
   wire that would be too long takes its own shortest path, in the room that the group's earlier
   wires leave. That path may use a channel that the rest of the group avoids, and later wires
   follow it. This layout must form no loop, and fall into no more parts than the first.
3. The group is laid by shortest paths, and a wire that would be too long takes its own as in 2.
4. All of that is tried once more with the rows in order of limit: least first, no limit last, and
   ties as they're listed. Wires with the same ends take the place and the direction of the first
   row that has their least limit. This layout must fall into no more parts than the very first.

If none is within the limits, the reason is `too_long`.

### The channels that are named as blocking
- With `no_room`, they're those that blocked the trunk. They form one wall between the ends of one
  of the group's wires, the one nearest that wire's start. There may be more behind it.
- With `too_long`, they come from the tries in the list's order. They're about the group's first
  wire that's still too long, and just one of its equally short paths. `needed` counts the group's
  other wires in that channel too. If every wire could be short enough, but only by a loop or by
  parting, they're about the first that was too long in the first layout.

### Ripping up
- A group's detour is that of its wire with the longest one. Of equal detours, the group that's
  earlier in the list is ripped up first.
- The longest detours are lifted until a way is found for a blocked group, and those that are in
  that way are ripped up. If the way can't be found again with just those gone, all that were lifted
  are ripped up.
- In each round, the groups that have been blocked the longest are routed first.
- Nothing is ripped up for a group that would be blocked even on the empty board, or with `--keep`,
  by just the groups that stay. The rounds end early if only such groups are left, and never
  otherwise.

### `--keep`
- The old report's names are matched exactly as they're written.
- An old route that doesn't stand is no error, even if it has no pegs or unknown ones. The wire is
  laid as a new one, but counts as routed before.
- A group's place in the list is that of its first row. Its standing routes are set down all
  together or not at all. They needn't touch each other, and a route of just one peg is enough.
- The groups that were set down get their other wires in the same order, by just the two tries along
  the trunk. The old routes are the trunk, wherever their rows are in the list, and they don't move.
- If a group's new wires overfill both an old channel and a new one, they go around the new one
  first, which may spare the old one. The group is taken up only when its old channels are the only
  ones that are too tight.
- Later groups' other wires can use the room of a group that was taken up. They come before the next
  turn, so one of them can keep out an old route that lacked room at first.
- `changes` is in the list's order, and then has the removed wires in the old report's order.
