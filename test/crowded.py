#!/usr/bin/env python3
# Routes 900 wires over a board of 1,500 pegs that can't hold them all, on real threads, and checks
# the report with none of the program's code. $PROGRAM is the built program.
import collections
import json
import math
import os
import random
import subprocess

COLUMNS, ROWS, WIRES, CAPACITY = 50, 30, 900, 3500
GAUGES = {"22AWG": 150, "18AWG": 250, "16AWG": 400}

rng = random.Random(1)
pegs = [(x, y) for x in range(COLUMNS) for y in range(ROWS)]


def name(peg):
    return f"{peg[0]}.{peg[1]}"


def near(peg):
    return (max(peg[0] - rng.randrange(3), 0), max(peg[1] - rng.randrange(3), 0))


channels = [(name((x, y)), name(other)) for x, y in pegs for other in [(x + 1, y), (x, y + 1)]
            if other[0] < COLUMNS and other[1] < ROWS]

# Each group has one to three wires, and half of the groups fan out at one end.
wires = []
while len(wires) < WIRES:
    group, start, end = f"g{len(wires)}", rng.choice(pegs), rng.choice(pegs)
    fans_out = rng.random() < 0.5
    for _ in range(min(rng.randint(1, 3), WIRES - len(wires))):
        to = near(end) if fans_out else end
        wires.append((f"w{len(wires)}", name(start), name(to), rng.choice(list(GAUGES)), group))

limits = {}  # In millimetres, by the wire's name.

with open("board.json", "w") as file:
    json.dump({
        "gauges": GAUGES,
        "pegs": [{"name": name(peg), "x": peg[0] * 25, "y": peg[1] * 25} for peg in pegs],
        "channels": [{"from": a, "to": b, "capacity": CAPACITY} for a, b in channels],
    }, file)


def is_joined(start, end, closed):
    neighbors = collections.defaultdict(list)
    for a, b in channels:
        if frozenset((a, b)) not in closed:
            neighbors[a].append(b)
            neighbors[b].append(a)
    seen, waiting = {start}, [start]
    while waiting:
        for peg in neighbors[waiting.pop()]:
            if peg not in seen:
                seen.add(peg)
                waiting.append(peg)
    return end in seen


def route(*options):
    with open("wires.csv", "w") as file:
        file.write("wire,from,to,gauge,group,max_length\n")
        file.writelines(f"{','.join(wire)},{limits.get(wire[0], '')}\n" for wire in wires)
    run = subprocess.run([os.environ["PROGRAM"], "board.json", "wires.csv", *options],
                         capture_output=True, timeout=120, env={**os.environ, "STET_CORES": "4"})
    assert run.returncode == 1, run.stderr
    report = json.loads(run.stdout)
    fills = {frozenset((c["from"], c["to"])): c["fill"] for c in report["channels"]}
    totals = {frozenset(channel): 0 for channel in channels}

    assert [entry["wire"] for entry in report["wires"]] == [wire[0] for wire in wires]
    for entry, (wire, start, end, gauge, group) in zip(report["wires"], wires):
        if entry["status"] == "routed":
            assert (entry["pegs"][0], entry["pegs"][-1]) == (start, end), entry
            assert (len(entry["pegs"]) - 1) * 25 <= limits.get(wire, math.inf), entry
            for step in zip(entry["pegs"], entry["pegs"][1:]):
                totals[frozenset(step)] += GAUGES[gauge]
        else:
            wall = {frozenset((b["from"], b["to"])): b for b in entry["blocked_by"]}
            assert all(b["needed"] > b["room"] == CAPACITY - fills[c] for c, b in wall.items()), entry
            mates = [mate for mate in wires if mate[4] == group]
            if entry["reason"] == "too_long":
                assert any(mate[0] in limits for mate in mates), entry
            else:
                assert any(not is_joined(mate[1], mate[2], wall) for mate in mates), entry

    assert fills == totals and max(fills.values()) <= CAPACITY
    return report


def routed_count(report):
    return sum(entry["status"] == "routed" for entry in report["wires"])


assert routed_count(route()) > WIRES * 2 // 3

# With one task a run is repeatable, so the gain from ripping up can be compared exactly.
ripped_up = route("--tasks", "1", "--rounds", "5")
assert ripped_up == route("--tasks", "1", "--rounds", "5")
in_turn = route("--tasks", "1", "--rounds", "1")
assert routed_count(ripped_up) > routed_count(in_turn)

# Groups that are routed at once overtake each other, so some get other routes than they do in turn.
# If they took turns, the tests of races in src/router.tests would pass too, with no race.
for tasks in [[], ["--tasks", "2"]]:
    assert any(route(*tasks, "--rounds", "1") != in_turn for _ in range(20)), f"no race: {tasks}"


def routes_in(report):
    return {entry["wire"]: entry["pegs"] for entry in report["wires"] if "pegs" in entry}


# Routes with --keep, checks `changes` against the two reports, and returns the new one.
def revise(old_report, *options):
    with open("old.json", "w") as file:
        json.dump(old_report, file)
    report = route("--keep", "old.json", *options)
    before, now, listed = routes_in(old_report), routes_in(report), [wire[0] for wire in wires]
    changes = [(wire, "added" if wire not in before else "moved" if wire in now else "lost")
               for wire in listed if before.get(wire) != now.get(wire)]
    changes += [(wire, "removed") for wire in before if wire not in listed]
    assert [(entry["wire"], entry["change"]) for entry in report["changes"]] == changes
    return report


# No wire moves if nothing was revised, nor for new wires that are listed first.
kept = revise(ripped_up)
assert routes_in(ripped_up).items() <= routes_in(kept).items()
wires[:0] = [(f"new{i}", name(rng.choice(pegs)), name(rng.choice(pegs)), "22AWG", f"new{i}")
             for i in range(15)]
added = revise(kept, "--tasks", "3")
assert routes_in(kept).items() < routes_in(added).items()

# When some groups gain a wire and others lose one, only those that gained one may move.
grown = [(f"more{i}", start, name(rng.choice(pegs)) if i % 2 else end, "22AWG", group)
         for i, (_, start, end, _, group) in enumerate(rng.sample(wires, 40))]
wires = wires[:-30] + grown
unsettled = {wire[0] for wire in wires if wire[4] in {row[4] for row in grown}}
changes = revise(added)["changes"]
assert {entry["wire"] for entry in changes if entry["change"] in ("moved", "lost")} <= unsettled
assert {"added", "removed"} <= {entry["change"] for entry in changes}


def shortest_length(start, end):
    return 25 * sum(abs(int(a) - int(b)) for a, b in zip(start.split("."), end.split(".")))


# When half the wires get tight limits, none passes its own, on an old route or a new one.
limits = {wire: shortest_length(start, end) + rng.choice([0, 50, 100])
          for wire, start, end, _, _ in wires[::2]}
assert "moved" in {entry["change"] for entry in revise(added)["changes"]}
limited = route("--rounds", "5")
assert any(entry.get("reason") == "too_long" for entry in limited["wires"])
assert len(limits.keys() & routes_in(limited).keys()) > len(limits) // 2
assert routes_in(limited).items() <= routes_in(revise(limited)).items()
