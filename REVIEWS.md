# Reviews

## 2027-01-07, at 0fa8e32
One bug was found.

### What was tried
- 30,000 small random boards and lists with limits, on one task and four, checked against all their
  paths by a separate program. Each was also kept unchanged, and kept from an edited report with no
  limits. No crash, overfill, loop, route over its limit, or wrong `changes`.
- 21,600 groups of 2 to 20 wires on roomy grids. None that fans out from one peg was given up.
- About 70 odd limits, headings and CSV layouts. Files that were cut short, doubled, linked, piped
  from the program itself or emptied by `>`, a full disk, and pegs 10 km out.
- 900 wires on 1,500 pegs, in groups of 1 to 900, took at most 9 s. 6,000 limited wires on 30,000
  pegs took 12 s for three rounds.

### Bug: a no-break space beside the heading `max_length` turns off every limit, with no warning
    printf 'wire,from,to,gauge,group,max_length\302\240\npower,A1,B1,16AWG,,100\n' > tmp/list.csv
    tmp/main example/board.json tmp/list.csv

**The right answer** is `power` unrouted as `too_long`, with exit code 1, as it is when the space is
a plain one or a tab. The only way with room is 101.6 mm. NOTES.md says that spaces of any kind around
the list's cells are dropped, and its rule 11 that no wire is reported on a route over its limit. The
heading looks just right in a spreadsheet, so the designer can't see what's wrong.

**The program** reported `power` as routed by `A1 A2 B2 B1`, said "1 routed, 0 unrouted", and exited
with 0. It does the same with the space in front, with U+2009, U+202F or U+3000, and with a line break
at the end of the quoted heading. With such a heading, `--keep` keeps a route that's too long, and a
limit of `abc` isn't refused. The same space after `group` does stop the run, with exit code 2.

### For the owner to decide
These follow NOTES.md, but could hurt a user.

1. **A heading that's nearly `max_length` also turns off every limit.** In the list above,
   `Max_Length`, `max length` and `max_length (mm)` each give the 101.6 mm route and exit code 0,
   since extra columns are ignored. Should a near miss be refused, or warned of?
2. **A limit that's easy to meet can lose a whole group on a roomy board.** Take pegs A (0, 0),
   B (100, 0) and C (0, 100), all joined, and one group with the rows A-B, A-C and B-C. Give just B-C
   a limit, of 150. All three are `too_long` with an empty `blocked_by`, which reads as if no path
   were short enough, though B-C is 141.42 mm. With `--keep`, all three are `lost`. With the rows
   reversed, all are routed. So README.md's "when that's the only way" says too much. Should the
   limited wires be laid first?
3. **`too_long` can leave out a channel that the same report shows is too full.** Take A (0, 0),
   B (100, 0), C (200, 0) and D (100, 100), where A-B holds 1, B-C holds 2, and A-D and D-C hold 9.
   List a wire of 2 from A to C with a limit of 200, and then a wire of 1 from B to C. With
   `--tasks 1`, only A-B is named, though B-C ends with room for 1. With the rows reversed, both are.
   Likewise the longer way may have filled by the end, so that raising the limit wouldn't be enough.
   Should the reason and its channels describe the finished board, and not the group's last try?

## 2027-01-07, at aabac6d
One more bug was found, a small one. The code hasn't changed since the review above, so its bug and
questions still stand. This one looked at revisions, rounds, tight boards and the other input.

### What was tried
- 12,000 random boards of up to 30 pegs and 40 wires, each then revised four times in a chain with
  `--keep`, on one task or four. The revisions changed wires, groups, gauges, limits, channels and
  the order of both files. A separate program checked fills, loops, limits, walls, `needed`,
  `changes`, and that a group whose old routes all stand and fit doesn't move. All held. Rule 7
  missed twice, both times for a group with equally short paths, which it allows.
- On those boards, more rounds never routed fewer wires. About 6,000 lists with no limits gave the
  same report as the program at 52affd8, from before there were limits.
- About 80 odd boards, lists, old reports and options: repeated keys and columns, byte-order marks,
  other encodings and line ends, stray quotes, and the largest capacities, `--tasks` and `--rounds`.
- Signals in mid-run, closed streams, and 100,000 rounds, over which memory didn't grow.
- 50 lists of 600 or 900 wires in branching groups, on roomy and on overfull grids (see 4 below).

### Bug: a zero-width space beside a group's name splits the group, with no warning
    printf 'wire,from,to,gauge,group\nhorn,A1,B1,22AWG,\ncan-high,A1,B1,22AWG,can\ncan-low,A1,B1,22AWG,can\342\200\213\n' > tmp/list.csv
    tmp/main example/board.json tmp/list.csv --tasks 1

**The right answer** is both `can` wires on `A1 A2 B2 B1`, as it is with a no-break space there.
NOTES.md says that spaces of any kind around the list's cells are dropped, and its rule 5 that a
group's wires with the same ends take the same path. Unicode doesn't class U+200B as white space, but
it comes along with text that's pasted from a web page, and nothing shows it in a spreadsheet.

**The program** put `can-high` on `A1 B1` and `can-low` on `A1 A2 B2 B1`, said "3 routed, 0
unrouted", and exited with 0. The report names no groups, so it gives no hint either. It does the
same with U+FEFF, the zero-width no-break space, and with the invisible U+2060, U+180E and U+00AD.

### For the owner to decide
These follow README.md and NOTES.md, or the rules of CSV, but could hurt a user.

1. **Other group names that look the same also split a group silently.** In the list above, so do
   `can 1` with a plain space and with a no-break one, and `Tür` with its `ü` as one character and as
   two. Should such names be one group, or be refused?
2. **Two ditto marks in a hand-written list make a wire vanish.** With an extra column `note`, take
   the rows `a,A1,A2,22AWG,,red`, `b,A1,A2,22AWG,,"` and `c,A1,B1,22AWG,,"`. The marks quote all
   that's between them, so `c` isn't in the report, which says "2 routed, 0 unrouted", with exit code
   0. The same happens in the column `group`. Should a cell that holds a line break be warned of?
3. **With `--keep`, an unchanged wire can be lost to a new one, though its route has room.** Take one
   channel that holds 3, and an old report with `a` (1, in group `g`) and `old` (2) in it. Now list
   `new` (2), `a` (now 2), `a2` (2, in `g`) and `old`. `a` is set down and shuts `old` out, and is
   then taken up, since `g` can never fit. With `--tasks 1`, `new` gets the room and `old` is `lost`.
   Should old routes get a second chance when a group is taken up?
4. **An overfull board is slow even when a group's ends aren't scattered,** which is the only case
   that README.md warns of. On a 50 by 30 grid whose channels hold 1,500, take 900 wires of 150 to
   400, in groups of six that each run between two clusters of pegs. That took 23 s, against the
   "under two seconds" for that size. 600 limited wires in fans of 20 on 6,000 pegs took a minute,
   and routed no more than two rounds did in 5 s. Nothing is printed meanwhile. Should the rounds
   end once they stop gaining?
5. **Two conflicts that have nothing to do with each other can cost wires.** Take separate channels
   A-B and C-D that hold 5 each, and wires of 1. List a group of five and then a single wire for A-B,
   and a single wire and then a group of five for C-D. With `--tasks 1`, either half alone routes 5,
   but together they route 6, not 10, even in 1,001 rounds. Should the best of each part be kept?
6. **`changes` is empty when pegs have moved.** Keep the example's report on a board with B1 and B2
   at x = 500. Every wire is now 449.2 mm longer and has to be cut again, but its pegs have the same
   names. README.md warns of this for gauges and groups, but not for positions. Should it?
