# Notes

## Open questions
- **What does "travel together" mean when a group's wires have different end pegs?** They can't
  share a whole path. For now they form a branching bundle: each wire follows the channels that its
  group already uses wherever that saves opening new ones, and no two part and meet again. So a wire
  may take more than its own shortest path, and one whose ends are far from the rest may share no
  channel with them.
- **May a group's wires take separate ways when no trunk holds them all?** For now they may not, so
  a group with several different ends can be given up on an empty board where each wire would fit
  in a channel of its own. Yet such wires are routed apart if the channels that would join them are
  full, so more room, or another order of the rows, can lose a group. If they may part, more groups
  would be routed, but a pair could run in different channels. If they may never part, wires that
  share no channel with their group should be given up too.
- **How does a gauge become a cross-section?** The spec doesn't say, and it depends on the
  insulation. For now the board file lists each gauge's cross-section.
- **Is a "square hundredth of a millimetre" 0.01 mm², or (0.01 mm)²?** The tool only adds and
  compares these whole numbers, so either works if gauges and capacities use the same one. The
  examples use 0.01 mm².

## Rules that must always hold
1. No channel ever holds more than its capacity, at any step of any task.
2. A wire is let into a channel exactly when the new sum fits.
3. A wire claims all the channels of its path or none, and nobody ever sees half a route.
4. Every wire in the list ends up routed along connected channels from one of its end pegs to the
   other, or is reported as unrouted.
5. A group's wires travel together: all are routed or none is, and they never part and meet again.
6. The fill that's reported for a channel is the sum of the wires that are reported to run in it.

## Other rules
- A channel is as long as the straight line between its pegs, rounded down to 0.01 mm, and can be
  used in either direction. The pegs don't have to lie on a regular grid.
- A board is refused if two pegs have one name, two channels join the same pegs, or a channel's ends
  are in the same place. A list is refused if two wires have one name, or it names a peg or a gauge
  that the board doesn't have.
- A position has at most two decimal places and is within 10 km of the origin, and a gauge's
  cross-section is from 1 to 1,000,000,000, so that lengths and sums can't overflow. A capacity may
  be 0.
- Names are case-sensitive. Spaces of any kind around the list's cells are dropped, so it can't
  name a peg or a gauge that begins or ends with one. Extra columns and JSON fields are ignored.
- A wire whose two ends are the same peg is routed as just that peg, and takes no room.
- A group's wires are laid in the list's order, so the first one sets the trunk. If the wires that
  share a channel don't all fit in it, the whole group avoids that channel.
- If that blocks a group, each of its wires tries its own shortest path. Those paths are used only
  if they form one bundle: they form no loop, and all hang together by shared channels or pegs,
  whether those are the wires' ends or pegs that they pass. A wire whose two ends are the same peg
  needn't touch the others. Otherwise the report names the channels that blocked the trunk.
- A group's detour is that of its wire with the longest one. Of equal detours, the group that's
  earlier in the list is ripped up first.
- In each round, the groups that have been blocked the longest are routed first.
- Nothing is ripped up for a group that would be blocked even on the empty board, and the rounds end
  early if only such groups are left, and never otherwise.
- The longest detours are lifted until a way is found for a blocked group, and those that are in
  that way are ripped up. If the way can't be found again with just those gone, all that were lifted
  are ripped up.
- The channels that are named as blocking are the same for a whole group. They form one wall between
  the ends of one of its wires, the one nearest that wire's start. There may be more behind it.
