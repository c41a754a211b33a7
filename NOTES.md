# Notes

## Open questions
None.

## Rules that must always hold
1. No channel ever holds more than its capacity, at any step of any task.
2. A wire is let into a channel exactly when the new sum fits.
3. A wire claims all the channels of its path or none, and nobody ever sees half a route.
4. Every wire in the list ends up routed along connected channels from one of its end pegs to the
   other, or is reported as unrouted.
5. A group's wires travel together: all are routed or none is, they never part and meet again, and
   those with the same ends take the same path.
6. The fill that's reported for a channel is the sum of the wires that are reported to run in it.
7. A group is routed on an empty board if its wires' shortest paths have room, are within their
   limits, form no loop and hang together, even by a single peg. Of a wire's equally short paths,
   this goes by the one it tries.
8. With `--keep`, a group that stays is reported on its old routes, with any number of tasks or
   rounds. So if neither the board nor the list has changed, no routed wire moves or is lost.
9. `changes` names exactly the wires whose routes differ between the two reports.
10. Rules 1 to 7 hold whatever the old report holds.
11. No wire is reported on a route that's longer than its limit, with any number of tasks or rounds,
    and whatever the old report holds.
12. A wire that's alone in the list is routed whenever some path with room is within its limit.
13. Spaces and invisible characters around a heading or a group's name never change the report.
14. With `--keep`, a group stays if all its wires' old routes stand, form no loop, and fit beside
    the groups that stay.

## Other rules
- The board file lists each gauge's cross-section, and the unit of cross-section is 0.01 mm².
- A channel is as long as the straight line between its pegs, rounded down to 0.01 mm, and can be
  used in either direction. The pegs don't have to lie on a regular grid.
- A board is refused if two pegs have one name, two channels join the same pegs, or a channel's ends
  are in the same place. A list is refused if two wires have one name, or it names a peg or a gauge
  that the board doesn't have.
- A position has at most two decimal places and is within 10 km of the origin, and a gauge's
  cross-section is from 1 to 1,000,000,000, so that lengths and sums can't overflow. A capacity may
  be 0.
- Names are case-sensitive. Spaces of any kind around the list's cells are dropped, so it can't
  name a peg or a gauge that begins or ends with one. Extra columns and JSON fields are ignored.
- In a group's name, a tab or a line break is a space too, and two spaces in a row aren't one.
- Two columns may have the same heading if it's an extra one. Otherwise the list is refused.
- Spaces and invisible characters outside a cell's quotes are dropped.
- The rule against a line break and four commas in one cell goes by all that's inside its quotes, in
  the headings too. So a CR or an LF counts even at either end, where it would have been dropped.
- A wire whose two ends are the same peg is routed as just that peg, and takes no room.
- A group whose wires have different ends is a branching bundle with no loop. Each wire follows the
  channels that its group already uses wherever that saves opening new ones, so it may take more
  than its own shortest path.
- A group's wires are laid in the list's order, so the first one sets the trunk. If the wires that
  share a channel don't all fit in it, the whole group avoids that channel.
- If that blocks a group, each of its wires tries its own shortest path, and again the group avoids
  any channel that's too tight. Those paths are used only if they form one bundle: they form no
  loop, and all hang together by shared channels or pegs, whether those are the wires' ends or pegs
  that they pass. A wire whose two ends are the same peg needn't touch the others. If the paths
  aren't used, the report names the channels that blocked the trunk.
- A wire tries just one of its equally short paths, which shares the most with the wires before it.
  So on a regular grid, a group can be given up although another choice of them would hold it.
- A group is never broken into parts that don't touch just to make it fit. Wires whose first layout,
  along the trunk, already leaves them apart are still routed apart. That happens if they're far
  from each other, or the channels between them are full.
- A trunk that has moved to avoid a tight channel is still the first layout, even if it ends up too
  far away for a later wire to follow.
- A group's detour is that of its wire with the longest one. Of equal detours, the group that's
  earlier in the list is ripped up first.
- In each round, the groups that have been blocked the longest are routed first.
- Nothing is ripped up for a group that would be blocked even on the empty board, or with `--keep`,
  by just the groups that stay. The rounds end early if only such groups are left, and never
  otherwise.
- The longest detours are lifted until a way is found for a blocked group, and those that are in
  that way are ripped up. If the way can't be found again with just those gone, all that were lifted
  are ripped up.
- The channels that are named as blocking are the same for a whole group. With `no_room`, they form
  one wall between the ends of one of its wires, the one nearest that wire's start. There may be
  more behind it.

## Other rules for `max_length`
- A point in a limit needs a digit on both sides, so `5.` and `.5` are refused. Leading zeros are
  fine.
- A group's wires that have the same ends take one path, so the least of their limits holds for all.
- A group is first laid as if it had no limits. If that's blocked, its reason is `no_room` or
  `not_connected`, even if a limit could never be met. If no wire is too long, that's its layout.
- Otherwise it's laid again along its trunk, avoiding the same channels, and a wire that would be
  too long takes its own shortest path, in the room that the group's earlier wires leave. That path
  may use a channel that the rest of the group avoids, and later wires follow it. This layout is
  used if it forms no loop, and falls into no more parts than the first one did.
- Failing that, all the group's wires try their own shortest paths, as when the trunk is blocked.
- If those aren't used either, or one is too long, all of that is tried once more with the rows in
  order of limit. Wires with the same ends then take the place and the direction of the first row
  that has their least limit. If that gives no layout in as few parts as the very first one, the
  reason is `too_long`, and its channels are those of the try in the list's order.
- A wire may not leave its group altogether to meet its limit.
- With `too_long`, `blocked_by` is about the group's first wire that's still too long, and just one
  of its equally short paths. `needed` counts the group's other wires in that channel too. If every
  wire could be short enough, but only by a loop or by parting, it's about the first that was too
  long in the first layout, and may be empty.
- A reason tells of the group's last try. The longer way that had room then may since have filled.

## Other rules for `--keep`
- Of the old report, only each wire's `status` and `wire` are read, and a routed one's `pegs`. It's
  refused if it isn't of that form, or names a wire twice. Its names are matched exactly as written.
- A wire's old route stands if it joins the wire's present ends, either way round, along channels
  that the board still has, passes no peg twice, and is within the wire's present limit. Any other,
  even one with no pegs or with unknown ones, is no error: the wire is laid as a new one, but counts
  as routed before.
- Groups are taken in the order of their first rows. A group's standing routes are set down if they
  form no loop and fit in the room left, at today's gauges. They needn't touch each other. Otherwise
  none is set down. A group that no turn sets down is routed afresh, as is one with no standing
  route.
- A route of just one peg stands like any other, so it's enough for its group to be set down.
- When that's done for every group, those that were set down get their other wires, in the same
  order. The old routes are the trunk, wherever their rows are in the list. The other wires follow
  it, and only one that would be too long tries its own shortest path. If they can't all fit within
  their limits with the old routes unmoved, the whole group is taken up and routed afresh, and later
  groups' other wires can use its room.
- If a group's new wires overfill both an old channel and a new one, they go around the new one
  first, which may spare the old one. The group is taken up only when its old channels are the only
  ones that are too tight.
- A later turn has the room that's left after the earlier turns' groups have got their other wires.
  So one of those new wires can keep out an old route that lacked room at first.
- The groups that are on the board after the last turn stay, and are never ripped up, not even for a
  group that was routed before.
- `changes` is in the list's order, and then has the removed wires in the old report's order.
