# Reviews

## 2027-01-07, at 0fa8e32
One bug was found.

### What was tried
- 30,000 small random boards and lists with limits, on one task and four, checked against all their
  paths by a separate program. Each was also kept unchanged, and kept from an edited report with no
  limits. No crash, overfill, loop, route over its limit, or wrong `changes`.
- 21,600 groups of 2 to 20 wires on roomy grids. None that fans out from one peg was given up.
- About 70 odd limits, headings and CSV layouts. Files that were cut short, doubled, linked, piped
  from the program itself or emptied by `>`, a full disk, and pegs 10 km out.
- 900 wires on 1,500 pegs, in groups of 1 to 900, took at most 9 s. 6,000 limited wires on 30,000
  pegs took 12 s for three rounds.

### Bug: a no-break space beside the heading `max_length` turns off every limit, with no warning
    printf 'wire,from,to,gauge,group,max_length\302\240\npower,A1,B1,16AWG,,100\n' > tmp/list.csv
    tmp/main example/board.json tmp/list.csv

**The right answer** is `power` unrouted as `too_long`, with exit code 1, as it is when the space is
a plain one or a tab. The only way with room is 101.6 mm. NOTES.md says that spaces of any kind around
the list's cells are dropped, and its rule 11 that no wire is reported on a route over its limit. The
heading looks just right in a spreadsheet, so the designer can't see what's wrong.

**The program** reported `power` as routed by `A1 A2 B2 B1`, said "1 routed, 0 unrouted", and exited
with 0. It does the same with the space in front, with U+2009, U+202F or U+3000, and with a line break
at the end of the quoted heading. With such a heading, `--keep` keeps a route that's too long, and a
limit of `abc` isn't refused. The same space after `group` does stop the run, with exit code 2.

### For the owner to decide
These follow NOTES.md, but could hurt a user.

1. **A heading that's nearly `max_length` also turns off every limit.** In the list above,
   `Max_Length`, `max length` and `max_length (mm)` each give the 101.6 mm route and exit code 0,
   since extra columns are ignored. Should a near miss be refused, or warned of?
2. **A limit that's easy to meet can lose a whole group on a roomy board.** Take pegs A (0, 0),
   B (100, 0) and C (0, 100), all joined, and one group with the rows A-B, A-C and B-C. Give just B-C
   a limit, of 150. All three are `too_long` with an empty `blocked_by`, which reads as if no path
   were short enough, though B-C is 141.42 mm. With `--keep`, all three are `lost`. With the rows
   reversed, all are routed. So README.md's "when that's the only way" says too much. Should the
   limited wires be laid first?
3. **`too_long` can leave out a channel that the same report shows is too full.** Take A (0, 0),
   B (100, 0), C (200, 0) and D (100, 100), where A-B holds 1, B-C holds 2, and A-D and D-C hold 9.
   List a wire of 2 from A to C with a limit of 200, and then a wire of 1 from B to C. With
   `--tasks 1`, only A-B is named, though B-C ends with room for 1. With the rows reversed, both are.
   Likewise the longer way may have filled by the end, so that raising the limit wouldn't be enough.
   Should the reason and its channels describe the finished board, and not the group's last try?
