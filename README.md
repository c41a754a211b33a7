# formboard

A cable shop builds a wiring harness on a *formboard*, a board of pegs that are joined by channels.
Each channel holds only so much wire. This program takes a board and a list of wires, and finds each
wire a route from peg to peg without overfilling any channel. It works on several cores at once, and
says which wires it had to give up on, and why.

It's proved that no channel is overfilled, that every wire is reported, and that each route joins
its wire's ends. It's only tested that routes are short, and nothing promises that every wire which
could fit is routed. [The last section](#whats-proved-checked-and-tested) has the details.

## Routing a harness
The program reads two files. **The board** is JSON, like [example/board.json](example/board.json).

```json
{
  "gauges": {"22AWG": 150, "16AWG": 400},
  "pegs": [
    {"name": "A1", "x": 0, "y": 0},
    {"name": "B1", "x": 50.8, "y": 0},
    {"name": "A2", "x": 0, "y": 25.4},
    {"name": "B2", "x": 50.8, "y": 25.4}
  ],
  "channels": [
    {"from": "A1", "to": "B1", "capacity": 300},
    {"from": "A1", "to": "A2", "capacity": 500},
    {"from": "A2", "to": "B2", "capacity": 500},
    {"from": "B1", "to": "B2", "capacity": 500}
  ]
}
```

It gives the cross-section of each gauge of wire, the pegs with their positions in millimetres, and
the channels with their capacities. Cross-sections and capacities are whole numbers, in units of
0.01 mm². A channel runs straight between its pegs, which needn't lie on a grid, and it can be used
in either direction.

**The wire list** is CSV, like [example/wires.csv](example/wires.csv).

```csv
wire,from,to,gauge,group
can-high,A1,B1,22AWG,can
can-low,A1,B1,22AWG,can
power,A1,B1,16AWG,
```

Its five columns are the name of the `wire`, the pegs that it runs `from` and `to`, its `gauge` and
its `group`. A *group* is a set of wires that have to travel together, such as a twisted pair. They
are all routed or none is, and they never part and meet again. A wire whose group is blank travels
alone. The list may also have a column [`max_length`](#limiting-a-wires-length), and any other
columns are ignored.

To build the program and route this list, run these commands in the project's folder.

    stet build
    tmp/main example/board.json example/wires.csv

It prints a report of each wire's pegs and each channel's fill. Here the pair fills the direct
channel, and `power`, which is too thick for that one anyway, goes around.

```json
{"wires":[
  {"status":"routed","wire":"can-high","pegs":["A1","B1"]},
  {"status":"routed","wire":"can-low","pegs":["A1","B1"]},
  {"status":"routed","wire":"power","pegs":["A1","A2","B2","B1"]}
],"channels":[
  {"from":"A1","to":"B1","fill":300,"capacity":300},
  {"from":"A1","to":"A2","fill":400,"capacity":500},
  {"from":"A2","to":"B2","fill":400,"capacity":500},
  {"from":"B1","to":"B2","fill":400,"capacity":500}
]}
```

A wire that was given up has `"status":"unrouted"` and a `reason`. Its `blocked_by` lists the
channels in the way, each with the room that was `needed` and the `room` that's left. Both are the
same for its whole group.

| Reason | It means that |
|-|-|
| `no_room` | the channels in the way are too full |
| `not_connected` | no channels join the ends of one of the group's wires |
| `too_long` | there was room, but not within a wire's `max_length` |

The exit code is 0 if every wire was routed, 1 if some weren't, 2 for a mistake in the input, and 3
if the report couldn't be written. If it's piped to a program that stops reading, it's 141.

There are three options.
- `--rounds N` is the most [rounds](#how-it-routes) to try, counting the first. The default is 20.
- `--tasks N` is the most groups to route at once. Tasks compete for room, so two runs may give
  different routes. With `--tasks 1`, the same files always give the same report.
- `--keep OLD.json` [keeps the routes](#revising-a-harness) of an earlier report.

## Limiting a wire's length
The column `max_length` gives the longest that a wire's route may be, in millimetres. A blank cell
means no limit. In [example/limited.csv](example/limited.csv), `power` may be 100 mm long.

```csv
wire,from,to,gauge,group,max_length
power,A1,B1,16AWG,,100
horn,A2,B2,22AWG,,50.8
lamp,A1,A2,22AWG,,
```

    tmp/main example/board.json example/limited.csv

The way around is 101.6 mm long, so the report has this line for it.

```json
{"status":"unrouted","wire":"power","reason":"too_long","blocked_by":[{"from":"A1","to":"B1","needed":400,"room":300}]}
```

A route's length is the sum of its channels' lengths, each rounded down to 0.01 mm, and exactly the
limit is fine. A wire that can't be laid within its limit is blocked like any other, and others are
ripped up for it.

With `too_long`, `blocked_by` lists, in the board's order, the channels that lacked room for the
wire on its shortest path over the whole board. That's empty if the path is itself too long. If no
way had room, the reason is `no_room`, whatever the limit.

A group never makes a loop or breaks apart to keep within a limit, so `blocked_by` can also be empty
when each wire could be short enough by itself. Giving the wire a group of its own then frees it.

## Revising a harness
`--keep OLD.json` keeps the routes of an earlier report, so that few wires have to be pulled and
laid again. [example/revised.csv](example/revised.csv) drops `power` from the first list, and adds
`horn`.

```csv
wire,from,to,gauge,group
horn,A1,B1,22AWG,
can-high,A1,B1,22AWG,can
can-low,A1,B1,22AWG,can
```

    tmp/main example/board.json example/wires.csv > tmp/old.json
    tmp/main example/board.json example/revised.csv --keep tmp/old.json

From nothing, `horn` could take the direct channel and push the pair out of it. Here it goes around,
and the report ends with what has changed.

```json
{"wires":[
  {"status":"routed","wire":"horn","pegs":["A1","A2","B2","B1"]},
  {"status":"routed","wire":"can-high","pegs":["A1","B1"]},
  {"status":"routed","wire":"can-low","pegs":["A1","B1"]}
],"channels":[
  {"from":"A1","to":"B1","fill":300,"capacity":300},
  {"from":"A1","to":"A2","fill":150,"capacity":500},
  {"from":"A2","to":"B2","fill":150,"capacity":500},
  {"from":"B1","to":"B2","fill":150,"capacity":500}
],"changes":[
  {"wire":"horn","change":"added"},
  {"wire":"power","change":"removed"}
]}
```

| Change | The wire |
|-|-|
| `added` | is routed now, and was absent or unrouted before |
| `moved` | is routed by different pegs. The same pegs in reverse are no change |
| `lost` | was routed before, and is unrouted now |
| `removed` | was routed before, and is no longer listed |

Any report can be kept in turn, but write the new one to another file, since `>` empties a file
before it's read.

Wires are matched by name, and gauges, groups, limits and capacities are today's. An old route
*stands* if it joins the wire's present ends, either way round, along the board's channels, passes
no peg twice, and is within the wire's limit. The program then takes four steps.

1. In the list's order, each group's standing routes are set down, if they form no loop and fit.
2. Those groups then get their other wires, which follow the old routes unless that's too long. If
   they don't fit within their limits, the whole group is taken up.
3. If any group was taken up, those whose standing routes lacked room get another turn at both
   steps, in the room that's left. That repeats until a turn takes no group up. A group that was
   taken up gets no further turn.
4. The groups that are now on the board *stay*, and are never ripped up. The rest are routed in the
   room that's left.

Deleting a group's wires from the old report frees it to move, and they then count as `added`. To
fix a route by hand, edit its `pegs` there. It needn't be shortest. Only each wire's `status` and
`wire` are read, and a routed one's `pegs`. An old report that isn't of that form, or names a wire
twice, is a mistake in the input.

## How it routes
Each task takes a group, finds a shortest path over the channels that have room, and claims the
whole path in one step. The group's first wire sets its *trunk*. Wires that have the same ends take
the same path, and the others branch off the trunk. If that layout doesn't fit, or a wire is too
long in it, a few others are tried, which [NOTES.md](NOTES.md#the-order-of-a-groups-tries) lists.

Routing every group once is the first *round*. If some groups are blocked, the next round rips up
the longest detours that are in their way, routes the blocked groups, and then routes the ripped-up
ones again. The report is of the round that routed the most wires.

## Where it falls short
**It can give up on wires that would fit,** since it doesn't try every layout.
- A group with several different ends can be given up although some layout would hold it. More room,
  or another order of its rows, can change that either way. If you need two wires in the same
  channels all the way, give them the same end pegs and the same group.
- A group can be `too_long` even on an empty board, although some layout meets all its limits. Its
  rows are only tried as they're listed and in order of limit, and only one of a wire's equally
  short paths is tried. The least limit isn't always the hardest to meet, either. It may help to
  list first the wire that has least to spare, or to swap a wire's ends.
- The best round is chosen for the whole board, so two unrelated conflicts can cost wires that would
  fit. One may be at its best in just the rounds where the other is at its worst.
- With `--keep`, a new wire can be given up although a run from nothing would route it.

**The report doesn't tell everything.**
- A reason tells of the group's last try, and not of the finished board. So `too_long` can leave out
  a channel that filled later, and the longer way that had room then may have filled too.
- `changes` goes only by the names of a route's pegs. It doesn't list a wire whose pegs have moved
  on the board, though its length has changed. Nor does it list one for a new gauge or group.

**An overfull board is slow.** On four cores, 900 wires on a crowded board of 1,500 pegs take under
two seconds. On an overfull board of that size, 900 wires have taken 10 to 18 seconds, even though
each group's ends were clustered. Groups whose ends are scattered all over a crowded board are slow
too, and 900 such wires on 6,000 pegs take a minute.

## Fine points of the wire list
Spaces of any kind and invisible characters (Unicode's *default ignorable* ones) are dropped around
each heading.

Groups' names are compared without invisible characters or spaces at the ends, with every kind of
space as a plain one, and with an accent the same whether it's written as one character or two. If
nothing is left, the group is blank. Case matters, and so does a letter from another alphabet that
looks the same. The names of wires, pegs and gauges only lose the spaces at their ends.

A limit is from 0 to 1000000, in digits, with at most two more after a point. Anything else but a
blank is a mistake in the input.

If there's no `max_length`, but a heading has both `max` and `len` in it, in any case, the list is
refused. **Any other heading is taken for an extra column, and its limits aren't read,** with no
warning. That goes for `limit`, `length`, `max (mm)` and `max_lnegth`, for one with an invisible
character inside `max` or `len`, and for a second column of limits beside `max_length`.

Two ditto marks (`"`) quote all that's between them, which can swallow a row. So a list is refused
if any cell holds both a line break and four or more commas, even if that's a real note. Other notes
of several lines are fine. **A wire can still vanish** if its row also lacks some cells, so that
fewer than four commas lie between the marks. And no mark ever repeats the cell above: `""` is a
blank, so it means no group or no limit, and `”` or `〃` is a group's name like any other.

## What's proved, checked and tested
A proof covers every input, and a test covers only those that were tried. Some rules are also
checked on every run, most of them by an *audit* of the report that shares no code with the routing.

### Proved
These hold for any run that doesn't crash.

**The list and the report**
- Each row of the list becomes one wire, with the pegs, the gauge and the limit that it names. Two
  wires are in one group exactly when their rows name the same one. Which spellings count as the
  same name is only tested.
- The report has one entry for each wire, in order, and a group's wires are all routed or all
  unrouted.
- A routed wire runs along the board's channels from its first end peg to its second.
- A group's wires that have the same ends take the same path, whichever way round they're listed.
- No wire is reported on a route that's longer than the limit that was read for it, with any number
  of tasks or rounds, and whatever the old report holds.
- A group is first laid without its limits. If that's within them, it's the layout that's used. If
  it's blocked, that's the reason that's given. That limits don't sway this first try is only
  tested.
- No report is written unless it has passed the audit.

**Room in the channels**
- What's claimed in a channel never adds up to more than its capacity. A channel starts out empty,
  with the capacity that the board gives it, and that never changes.
- Adding to one channel succeeds exactly when the new sum fits, and a refusal changes nothing.
  Freeing a group from a channel gives back just its own share.
- A group asks each channel for exactly the sum of its wires that run there, and for no more room
  than the channel said it had.
- A group claims all the channels of its routes, once each, or none. It's refused only if one of
  them said that it's too full. A routed group has claimed nothing else, and a blocked one nothing
  at all.
- A channel's fill changes only when a group is routed, is set down on its old routes, or is ripped
  up.

**Ripping up**
- Groups are ranked for ripping up by their longest detour, and then by their place in the list.
- The groups that are chosen to make way for a blocked one free enough room for it. Another blocked
  group may still take that room first.
- A group that's ripped up is freed from all its channels before any group is routed again.

**With `--keep`**
- An old route stands exactly when it joins the wire's present ends, either way round, along the
  board's channels, passes no peg twice, and is within the wire's limit.
- A group that stays is never ripped up, and each of its wires whose old route stands is reported on
  that route, with any number of tasks or rounds. Which groups stay is only tested.
- `changes` names exactly the wires whose routes differ between the two reports, each with the right
  kind of change.

### Where the proofs stop
- They start once the files have been read, and end before the report is turned into JSON. Finding
  the list's rows and columns, reading a limit's digits and measuring a channel are only tested. The
  audit doesn't notice a column of limits that was taken for an extra one.
- Those about claiming and freeing follow one task, and say nothing of what other tasks see or do
  meanwhile.
- Those about `--keep` cover each step. That the command passes one step's answer to the next is
  only tested.
- None says that a wire which could be routed is.

### Checked on every run
If one of these fails, the program crashes with exit code 101, and no report is written.
- Once a task has begun to add a group, every channel accepts it, so a run never goes on with half a
  route claimed.
- The groups that stay all fit on the board together.
- A layout that was found in order of limit still fits when it's put back in the list's order.
- The audit finds that each channel's fill is the sum of its wires and is within its capacity, and
  that a group's wires never part and meet again. It also follows and measures each route again.

### Only tested
- No reader sees half a route, and no other task takes a channel's room while a route is being
  claimed. Simulated runs look at every step, and match concurrent calls to a sequential order. A
  script checks that groups really race on real threads.
- Paths are shortest, the blocking channels are really in the way, and the reason for giving up is
  the right one.
- If a group's trunk doesn't fit, and its wires' shortest paths have room, it takes those just when
  they're within their limits, form no loop and hang together, even by a single peg. Where a wire
  has several equally short paths, only one of them is tried.
- A wire that's alone in the list is routed whenever some path with room is within its limit.
- A wire leaves its trunk when it would be too long, and `too_long` names the right channels.
- A group is laid in order of limit just when it should be, and then has the routes that such a
  list would give.
- Detours are measured rightly, and the right ones of the ranked groups are ripped up.
- The rounds stop at their limit, or early when they should, and the best one is reported.
- With one task and enough rounds, each group whose wires have the same ends has a turn on the
  board, if it would fit there alone. That's without `--keep`.
- The groups that stay, and their other wires' routes, are those of a slow model. If neither the
  board nor the list has changed, no routed wire moves or is lost.
- A group stays if all its wires' old routes stand, form no loop, and fit beside the groups that
  stay.
- Nothing is ripped up for a group that's blocked by just the groups that stay.
- `changes` is in the right order, and has no wire twice.
- The audit finds each kind of flaw.
- The board, the list and the old report are read rightly, the report is written as JSON, and the
  exit code is the right one.
