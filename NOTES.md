# Notes

## Open questions
- **Should a blocked group try more than one of a wire's equally short paths?** Each wire tries just
  one, which shares the most with the wires before it. So on a regular grid, a group can be given up
  although another choice of shortest paths would hold it. Take a square with corners A, B, D and C,
  whose sides hold 500, and wires of 400 from A to B and from A to D. `A B` and `A C D` would fit,
  but the second wire tries `A B D`. Trying the others would be a further way of planning, which
  isn't wanted, so for now rule 7 goes by the path that each wire tries.
- **Does a trunk that has moved still count as the group's first layout?** A trunk moves as a whole
  to avoid a channel that's too tight, and can end up too far away for a later wire to follow. For
  now that counts as the first layout, so those wires are routed apart. If it doesn't, such a group
  should be given up.

## Rules that must always hold
1. No channel ever holds more than its capacity, at any step of any task.
2. A wire is let into a channel exactly when the new sum fits.
3. A wire claims all the channels of its path or none, and nobody ever sees half a route.
4. Every wire in the list ends up routed along connected channels from one of its end pegs to the
   other, or is reported as unrouted.
5. A group's wires travel together: all are routed or none is, they never part and meet again, and
   those with the same ends take the same path.
6. The fill that's reported for a channel is the sum of the wires that are reported to run in it.
7. A group is routed on an empty board if its wires' shortest paths have room, form no loop and hang
   together, even by a single peg.

## Other rules
- The board file lists each gauge's cross-section, and the unit of cross-section is 0.01 mm².
- A channel is as long as the straight line between its pegs, rounded down to 0.01 mm, and can be
  used in either direction. The pegs don't have to lie on a regular grid.
- A board is refused if two pegs have one name, two channels join the same pegs, or a channel's ends
  are in the same place. A list is refused if two wires have one name, or it names a peg or a gauge
  that the board doesn't have.
- A position has at most two decimal places and is within 10 km of the origin, and a gauge's
  cross-section is from 1 to 1,000,000,000, so that lengths and sums can't overflow. A capacity may
  be 0.
- Names are case-sensitive. Spaces of any kind around the list's cells are dropped, so it can't
  name a peg or a gauge that begins or ends with one. Extra columns and JSON fields are ignored.
- A wire whose two ends are the same peg is routed as just that peg, and takes no room.
- A group whose wires have different ends is a branching bundle with no loop. Each wire follows the
  channels that its group already uses wherever that saves opening new ones, so it may take more
  than its own shortest path.
- A group's wires are laid in the list's order, so the first one sets the trunk. If the wires that
  share a channel don't all fit in it, the whole group avoids that channel.
- If that blocks a group, each of its wires tries its own shortest path, and again the group avoids
  any channel that's too tight. Those paths are used only if they form one bundle: they form no
  loop, and all hang together by shared channels or pegs, whether those are the wires' ends or pegs
  that they pass. A wire whose two ends are the same peg needn't touch the others. If the paths
  aren't used, the report names the channels that blocked the trunk.
- A group is never broken into parts that don't touch just to make it fit. Wires whose first layout,
  along the trunk, already leaves them apart are still routed apart. That happens if they're far
  from each other, or the channels between them are full.
- A group's detour is that of its wire with the longest one. Of equal detours, the group that's
  earlier in the list is ripped up first.
- In each round, the groups that have been blocked the longest are routed first.
- Nothing is ripped up for a group that would be blocked even on the empty board, and the rounds end
  early if only such groups are left, and never otherwise.
- The longest detours are lifted until a way is found for a blocked group, and those that are in
  that way are ripped up. If the way can't be found again with just those gone, all that were lifted
  are ripped up.
- The channels that are named as blocking are the same for a whole group. They form one wall between
  the ends of one of its wires, the one nearest that wire's start. There may be more behind it.
