#!/usr/bin/env python3
# Routes 900 wires over a board of 1,500 pegs that can't hold them all, on real threads, and checks
# each report with none of the program's code. $PROGRAM is the built program.
import collections
import json
import math
import os
import random
import subprocess

COLUMNS, ROWS, SPACING, WIRES, CAPACITY = 50, 30, 25, 900, 3500
GAUGES = {"22AWG": 150, "18AWG": 250, "16AWG": 400}

# The ends are pegs' names. The limit is in millimetres, or None.
Wire = collections.namedtuple("Wire", "name start end gauge group limit", defaults=[None])


# ## The board and the lists

def name(peg):
    return f"{peg[0]}.{peg[1]}"


PEGS = [(x, y) for x in range(COLUMNS) for y in range(ROWS)]
CHANNELS = [(name((x, y)), name(other)) for x, y in PEGS for other in [(x + 1, y), (x, y + 1)]
            if other[0] < COLUMNS and other[1] < ROWS]


def write_board():
    with open("board.json", "w") as file:
        json.dump({
            "gauges": GAUGES,
            "pegs": [{"name": name((x, y)), "x": x * SPACING, "y": y * SPACING} for x, y in PEGS],
            "channels": [{"from": a, "to": b, "capacity": CAPACITY} for a, b in CHANNELS],
        }, file)


def near(rng, peg):
    return (max(peg[0] - rng.randrange(3), 0), max(peg[1] - rng.randrange(3), 0))


# Each group has one to three wires, and half of the groups fan out at one end.
def first_list(rng):
    wires = []
    while len(wires) < WIRES:
        group, start, end = f"g{len(wires)}", rng.choice(PEGS), rng.choice(PEGS)
        fans_out = rng.random() < 0.5
        for _ in range(min(rng.randint(1, 3), WIRES - len(wires))):
            to = near(rng, end) if fans_out else end
            gauge = rng.choice(list(GAUGES))
            wires.append(Wire(f"w{len(wires)}", name(start), name(to), gauge, group))
    return wires


def lone_wires(rng):
    return [Wire(f"new{i}", name(rng.choice(PEGS)), name(rng.choice(PEGS)), "22AWG", f"new{i}")
            for i in range(15)]


# Returns new wires for some of the list's groups. Half of them branch off to a new end.
def group_mates(rng, wires):
    return [Wire(f"more{i}", mate.start, name(rng.choice(PEGS)) if i % 2 else mate.end, "22AWG",
                 mate.group)
            for i, mate in enumerate(rng.sample(wires, 40))]


def shortest_length(wire):
    steps = zip(wire.start.split("."), wire.end.split("."))
    return SPACING * sum(abs(int(a) - int(b)) for a, b in steps)


# Gives every other wire a tight limit.
def with_limits(rng, wires):
    return [wire if i % 2 else wire._replace(limit=shortest_length(wire) + rng.choice([0, 50, 100]))
            for i, wire in enumerate(wires)]


# ## What's checked of every report

def is_joined(start, end, closed):
    neighbors = collections.defaultdict(list)
    for a, b in CHANNELS:
        if frozenset((a, b)) not in closed:
            neighbors[a].append(b)
            neighbors[b].append(a)
    seen, waiting = {start}, [start]
    while waiting:
        for peg in neighbors[waiting.pop()]:
            if peg not in seen:
                seen.add(peg)
                waiting.append(peg)
    return end in seen


def check_route(entry, wire):
    assert (entry["pegs"][0], entry["pegs"][-1]) == (wire.start, wire.end), entry
    longest = math.inf if wire.limit is None else wire.limit
    assert (len(entry["pegs"]) - 1) * SPACING <= longest, entry


def check_reason(entry, group, fills):
    wall = {frozenset((b["from"], b["to"])): b for b in entry["blocked_by"]}
    assert all(b["needed"] > b["room"] == CAPACITY - fills[c] for c, b in wall.items()), entry
    if entry["reason"] == "too_long":
        assert any(wire.limit is not None for wire in group), entry
    else:
        assert any(not is_joined(wire.start, wire.end, wall) for wire in group), entry


def check_report(report, wires):
    fills = {frozenset((c["from"], c["to"])): c["fill"] for c in report["channels"]}
    totals = {frozenset(channel): 0 for channel in CHANNELS}

    assert [entry["wire"] for entry in report["wires"]] == [wire.name for wire in wires]
    for entry, wire in zip(report["wires"], wires):
        if entry["status"] == "routed":
            check_route(entry, wire)
            for step in zip(entry["pegs"], entry["pegs"][1:]):
                totals[frozenset(step)] += GAUGES[wire.gauge]
        else:
            check_reason(entry, [mate for mate in wires if mate.group == wire.group], fills)

    assert fills == totals and max(fills.values()) <= CAPACITY


def routes_in(report):
    return {entry["wire"]: entry["pegs"] for entry in report["wires"] if "pegs" in entry}


def routed_count(report):
    return sum(entry["status"] == "routed" for entry in report["wires"])


def check_changes(report, old_report, wires):
    before, now, listed = routes_in(old_report), routes_in(report), [wire.name for wire in wires]
    changes = [(wire, "added" if wire not in before else "moved" if wire in now else "lost")
               for wire in listed if before.get(wire) != now.get(wire)]
    changes += [(wire, "removed") for wire in before if wire not in listed]
    assert [(entry["wire"], entry["change"]) for entry in report["changes"]] == changes


# ## Running the program

# Routes a list, checks the report and returns it.
def route(wires, *options):
    with open("wires.csv", "w") as file:
        file.write("wire,from,to,gauge,group,max_length\n")
        for wire in wires:
            file.write(",".join("" if cell is None else str(cell) for cell in wire) + "\n")
    run = subprocess.run([os.environ["PROGRAM"], "board.json", "wires.csv", *options],
                         capture_output=True, timeout=120, env={**os.environ, "STET_CORES": "4"})
    assert run.returncode == 1, run.stderr
    report = json.loads(run.stdout)
    check_report(report, wires)
    return report


# The same, with --keep.
def revise(wires, old_report, *options):
    with open("old.json", "w") as file:
        json.dump(old_report, file)
    report = route(wires, "--keep", "old.json", *options)
    check_changes(report, old_report, wires)
    return report


# ## The tests

def test_most_wires_are_routed(wires):
    assert routed_count(route(wires)) > WIRES * 2 // 3


def test_one_task_repeats_itself(wires, five_rounds):
    assert route(wires, "--tasks", "1", "--rounds", "5") == five_rounds


def test_ripping_up_gains_wires(one_round, five_rounds):
    assert routed_count(five_rounds) > routed_count(one_round)


# Groups that are routed at once overtake each other, so some get other routes than they do in turn.
# If they took turns, the tests of races in src/router.tests would pass too, with no race.
def test_groups_really_race(wires, one_round):
    for tasks in [[], ["--tasks", "2"]]:
        reports = (route(wires, *tasks, "--rounds", "1") for _ in range(20))
        assert any(report != one_round for report in reports), f"no race: {tasks}"


def test_nothing_moves_if_nothing_was_revised(old_report, kept):
    assert routes_in(old_report).items() <= routes_in(kept).items()


def test_nothing_moves_for_new_wires(old_report, extended):
    assert routes_in(old_report).items() < routes_in(extended).items()


def test_only_groups_that_gained_a_wire_move(wires, old_report, grown_groups):
    changes = revise(wires, old_report)["changes"]
    may_move = {wire.name for wire in wires if wire.group in grown_groups}
    assert {entry["wire"] for entry in changes if entry["change"] in ("moved", "lost")} <= may_move
    assert {"added", "removed"} <= {entry["change"] for entry in changes}


def test_new_limits_move_old_routes(wires, old_report):
    assert "moved" in {entry["change"] for entry in revise(wires, old_report)["changes"]}


def test_most_limits_are_met_but_not_all(wires, report):
    limited = {wire.name for wire in wires if wire.limit is not None}
    assert any(entry.get("reason") == "too_long" for entry in report["wires"])
    assert len(limited & routes_in(report).keys()) > len(limited) // 2


def main():
    rng = random.Random(1)
    write_board()

    # With one task a run is repeatable, so these two can be compared exactly.
    wires = first_list(rng)
    one_round = route(wires, "--tasks", "1", "--rounds", "1")
    five_rounds = route(wires, "--tasks", "1", "--rounds", "5")
    test_most_wires_are_routed(wires)
    test_one_task_repeats_itself(wires, five_rounds)
    test_ripping_up_gains_wires(one_round, five_rounds)
    test_groups_really_race(wires, one_round)

    kept = revise(wires, five_rounds)
    test_nothing_moves_if_nothing_was_revised(five_rounds, kept)

    # The new wires are listed first, where they'd have the pick of the room.
    longer_list = lone_wires(rng) + wires
    extended = revise(longer_list, kept, "--tasks", "3")
    test_nothing_moves_for_new_wires(kept, extended)

    # Some groups gain a wire, and others lose one.
    mates = group_mates(rng, longer_list)
    regrouped_list = longer_list[:-30] + mates
    test_only_groups_that_gained_a_wire_move(regrouped_list, extended, {w.group for w in mates})

    limited_list = with_limits(rng, regrouped_list)
    limited = route(limited_list, "--rounds", "5")
    test_new_limits_move_old_routes(limited_list, extended)
    test_most_limits_are_met_but_not_all(limited_list, limited)
    test_nothing_moves_if_nothing_was_revised(limited, revise(limited_list, limited))


if __name__ == "__main__":
    main()
