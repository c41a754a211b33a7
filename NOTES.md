# Notes

## Open questions
- **What does "travel together" mean when a group's wires have different end pegs?** They can't
  share a whole path. For now they form a branching bundle: each wire follows the channels that its
  group already uses wherever that saves opening new ones, and no two part and meet again. So a wire
  may take more than its own shortest path, and one whose ends are far from the rest may share no
  channel with them.
- **How does a gauge become a cross-section?** The spec doesn't say, and it depends on the
  insulation. For now the board file lists each gauge's cross-section.
- **Is a "square hundredth of a millimetre" 0.01 mm², or (0.01 mm)²?** The tool only adds and
  compares these whole numbers, so either works if gauges and capacities use the same one. The
  examples use 0.01 mm².

## Rules that must always hold
1. No channel ever holds more than its capacity, at any step of any task.
2. A wire is let into a channel exactly when the new sum fits.
3. A wire claims all the channels of its path or none, and nobody ever sees half a route.
4. Every wire in the list ends up routed along connected channels from one of its end pegs to the
   other, or is reported as unrouted.
5. A group's wires travel together: all are routed or none is, and they never part and meet again.
6. The fill that's reported for a channel is the sum of the wires that are reported to run in it.
