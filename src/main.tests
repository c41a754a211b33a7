// These tests run the real main on a simulated machine.
import json
import sim
import tasks
import server/scenarios { CommandResult, run_command, start_command, write_file }
import ./fill { Fill }
import ./report { BlockerEntry, Unrouted, WireEntry }
import ./samples { board_file, board_of, placed_board_file, report_file, wire_file, wires_of }

// ## Running the command

// The files that the command is run on, which are called board, wires and old.
data Case { board: Text, list: Text, old_report: Text? = none }

// Puts the files on a simulated machine, where the scene can run any commands.
fn Case.set_up(self, scene: fn()) {
  scenarios.run(
    main,
    autostart: false,
    files: [("board", @board.bytes), ("wires", @list.bytes)],
    () => {
      if @old_report is some(text) { write_file("old", text) }
      scene()
    },
  )
}

// Runs the command with one task, and with `--keep` if there's an old report. It compares each
// wire's outcome, each channel's fill, the changes and the exit code.
fn Case.gives(
  self,
  outcomes: [Text],
  fills: [Int],
  changes: List<Text>? = none,
  options: Str = "",
) {
  keep = if @old_report is none { "" } else { "--keep old" }
  @set_up(() => {
    run = run_command("board wires --tasks 1 {keep} {options}")
    printed = json.decode<Report>(run.stdout)
    expect printed.wires.map(entry => outcome_of(entry)) == outcomes
    expect printed.channels.map(channel => channel.fill) == fills
    expect printed.changes.map(lines => lines.map(line => "{line.wire} {line.change.name}"))
      == changes
    expect run.exit_code == if outcomes.any(outcome => outcome.contains(":")) { 1 } else { 0 }
  })
}

fn outcome_of(entry: WireEntry) -> Text {
  match entry {
    :routed(routed) => routed.pegs.join(" ")
    :unrouted(unrouted) => {
      wall = unrouted.blocked_by.map(b => "{b.from}-{b.to} needs {b.needed} of {b.room}")
      "{unrouted.reason.name}: {wall.join(", ")}"
    }
  }
}

// `message` begins with the name of the file that has the mistake.
fn Case.is_refused(self, message: Str) {
  @set_up(() => {
    expect run_command("board wires")
      == CommandResult { exit_code: 2, stderr: "formboard: {message}\n" }
  })
}

// ## Boards

// A board whose gauges are 150 and 400.
fn placed(pegs: [Text], channels: [Text]) -> Text { placed_board_file(pegs, channels, [150, 400]) }

// The board in example/.
fn example_board() -> Text {
  placed(
    ["A1 0 0", "B1 50.8 0", "A2 0 25.4", "B2 50.8 25.4"],
    ["A1 B1 300", "A1 A2 500", "A2 B2 500", "B1 B2 500"],
  )
}

// There are three ways from A to C: straight through B, further by D, and furthest by E.
const kite_pegs: List<Text> = ["A 0 0", "B 100 0", "C 200 0", "D 110 60", "E 95 -90"]
const kite_channels: List<Text> = ["A B", "B C", "A D", "D C", "B D", "A E", "E C"]

// With fewer than seven capacities, the last channels are left out.
fn kite(capacities: [Int]) -> Text {
  placed(kite_pegs, List.filled_by(capacities.size, i => "{kite_channels[i]} {capacities[i]}"))
}

const snug: List<Int> = List.filled(7, 500)
const roomy: List<Int> = List.filled(7, 1000)

// A connector at A, and a group that goes from there to a lamp on either side.
const fan: List<Text> = ["A 0 0", "B 200 25", "C 200 -25"]
const lamps: List<Text> = ["left,A,B,400,lamps", "right,A,C,400,lamps"]

// ## The report and the exit code

test "it reports each wire's pegs from its own first end, and each channel's fill" with scenarios {
  Case {
    board: board_file(["a0 b0 5", "b0 c0 9"]),
    list: wire_file(["w,a0,c0,2,g", "x,c0,a0,3,g", "y,b0,b0,9,"]),
  }.set_up(() => {
    expect run_command("board wires") == CommandResult {
      stdout: `
        {"wires":[
          {"status":"routed","wire":"w","pegs":["a0","b0","c0"]},
          {"status":"routed","wire":"x","pegs":["c0","b0","a0"]},
          {"status":"routed","wire":"y","pegs":["b0"]}
        ],"channels":[
          {"from":"a0","to":"b0","fill":5,"capacity":5},
          {"from":"b0","to":"c0","fill":5,"capacity":9}
        ]}

        `,
      stderr: "formboard: 3 routed, 0 unrouted\n",
    }
  })
}

test "an empty board and an empty list give an empty report" with scenarios {
  Case { board: board_file([]), list: wire_file([]) }.set_up(() => {
    run = run_command("board wires")
    expect run.exit_code == 0
    expect json.decode<Report>(run.stdout) == Report { wires: [], channels: [] }
  })
}

test "it says why it gave up on a wire, and exits with 1" with scenarios {
  Case {
    board: board_file(["a0 b0 5", "c0 d0 5"]),
    list: wire_file(["w,a0,b0,6,", "x,a0,d0,1,"]),
  }.set_up(() => {
    run = run_command("board wires")
    expect run.exit_code == 1 and run.stderr == "formboard: 0 routed, 2 unrouted\n"
    expect run.stdout.contains(
      `"wire":"w","reason":"no_room","blocked_by":[{"from":"a0","to":"b0","needed":6,"room":5}]}`
    )
    expect run.stdout.contains(
      `{"status":"unrouted","wire":"x","reason":"not_connected","blocked_by":[]}`
    )
  })
}

test "a wire whose ends no channels join isn't blamed on a full channel" with scenarios {
  Case {
    board: board_file(["a0 b0 1", "c0 d0 9"]),
    list: wire_file(["w,a0,b0,2,g", "x,a0,d0,1,g"]),
  }.set_up(() => {
    expect json.decode<Report>(run_command("board wires").stdout).wires[1]
      == :unrouted(Unrouted { wire: "x", reason: :not_connected, blocked_by: [] })
  })
}

test "it names every channel of the wall, with the room that's left in each" with scenarios {
  Case {
    board: board_file(["a0 b0 4", "a0 a1 2", "a1 b0 9"]),
    list: wire_file(["w,a0,b0,3,", "x,a0,b0,5,"]),
  }.set_up(() => {
    expect json.decode<Report>(run_command("board wires").stdout).wires[1] == :unrouted(Unrouted {
      wire: "x",
      reason: :no_room,
      blocked_by: [
        BlockerEntry { from: "a0", to: "b0", needed: 5, room: 1 },
        BlockerEntry { from: "a0", to: "a1", needed: 5, room: 2 },
      ],
    })
  })
}

test "a reader that goes away ends the tool with 141" with scenarios {
  Case { board: board_file(["a0 b0 5"]), list: wire_file([]) }.set_up(() => {
    process = start_command("board wires")
    process.close_output()
    expect process.wait_for_exit(1m) == 141
  })
}

test "a layout that breaks a rule is a crash, and not a report" {
  board = board_of(["a0 b0 5"])
  list = wires_of(board, ["w,a0,b0,2,"])
  var layout = with Segments = reservations.empty_segments(board) {
    router.route_all(board, list, 1)
  }

  expect audited_report(board, list, layout).unrouted_count() == 0

  layout.fills[0] = Fill.new(5)  // The wire is routed, but its channel is empty.
  sim.allow_panics(1)
  expect tasks.isolated(() => audited_report(board, list, layout)) fails tasks.StopReport {
    reason: :panic,
    ..,
  }
}

// ## A group travels together

test "a group keeps to its trunk if that fits" with scenarios {
  Case { board: placed(fan, ["A B 800", "A C 500", "B C 1000"]), list: wire_file(lamps) }.gives(
    ["A B", "A B C"],
    [800, 0, 400],
  )
}

test "a group leaves its connector in two directions, whatever joins its far ends" with scenarios {
  channels: List<Text> = ["A B 500", "A C 500", "B C {each(0, 400, 1000)}"]
  Case { board: placed(fan, channels), list: wire_file(lamps) }.gives(["A B", "A C"], [400, 400, 0])
}

test "a group's wires may hang together by both channels and pegs" with scenarios {
  Case {
    board: placed(
      ["A 0 0", "J 100 40", "B 200 90", "C 200 30", "D 200 -30"],
      ["A J 800", "J B 400", "J C 400", "A D 400", "C D 400"],
    ),
    list: wire_file(["top,A,B,400,lamps", "middle,A,C,400,lamps", "bottom,D,A,400,lamps"]),
  }.gives(["A J B", "A J C", "D A"], [800, 400, 400, 400, 0])
}

test "a peg that a group's wires only pass ties them together" with scenarios {
  Case {
    board: placed(
      ["A 0 0", "C 0 40", "M 100 20", "B 200 40", "D 200 0"],
      ["A M 500", "M B 500", "C M 500", "M D 500", "A C 1000", "B D 1000"],
    ),
    list: wire_file(["up,A,B,400,pair", "down,C,D,400,pair"]),
  }.gives(["A M B", "C M D"], [400, 400, 400, 400, 0, 0])
}

test "a group whose shortest paths don't touch is blocked where its trunk was" with scenarios {
  Case {
    board: placed(
      ["A 0 0", "B 200 0", "C 0 25", "D 200 25"],
      ["A B 500", "C D 500", "A C 1000", "B D 1000"],
    ),
    list: wire_file(["plus,A,B,400,pair", "minus,C,D,400,pair"]),
  }.gives(List.filled(2, Text("no_room: A-B needs 800 of 500, C-D needs 800 of 500")), [0, 0, 0, 0])
}

test "a group whose shortest paths form a loop is blocked where its trunk was" with scenarios {
  Case {
    board: placed(fan, ["A B 500", "A C 500", "B C 500"]),
    list: wire_file(lamps + [Text("link,B,C,400,lamps")]),
  }.gives(List.filled(3, Text("no_room: A-B needs 800 of 500, B-C needs 800 of 500")), [0, 0, 0])
}

// ## Ripping up, and rounds

test "the first round rips nothing up, and the second does" with scenarios {
  Case {
    board: board_file(["a0 b0 3", "a0 a1 2", "a1 b0 2"]),
    list: wire_file(["thin,a0,b0,2,", "thick,a0,b0,3,"]),
  }.set_up(() => {
    expect run_command("board wires --tasks 1 --rounds 1").stderr
      == "formboard: 1 routed, 1 unrouted\n"
    run = run_command("board wires --tasks 1 --rounds 2")
    expect run.exit_code == 0 and run.stdout.contains(`"wire":"thin","pegs":["a0","a1","b0"]`)
  })
}

test "with one round, the wire that's listed first keeps the room" with scenarios {
  Case {
    board: kite([400, 400, 150, 150]),
    list: wire_file(["lamp,A,C,150,", "power,A,C,400,"]),
  }.gives(
    ["A B C", "no_room: A-B needs 400 of 250, A-D needs 400 of 150"],
    [150, 150, 0, 0],
    options: "--rounds 1",
  )
}

test "of two wires that are in the way, the one with the longer detour is ripped up"
    with scenarios {
  Case {
    board: placed(kite_pegs, ["A B 550", "B C 150", "D C 150", "B D 150", "A E 150", "E C 150"]),
    list: wire_file(["near,A,B,150,", "bent,A,D,150,", "power,A,B,400,"]),
  }.gives(["A B", "A E C D", "A B"], [550, 0, 150, 0, 150, 150], options: "--rounds 2")
}

test "a wire is ripped up for a group that leaves its connector in two directions" with scenarios {
  Case {
    board: placed(fan + [Text("D 100 100")], [
      "A B 500", "A C 500", "B C 1000", "A D 150", "D B 150",
    ]),
    list: wire_file([Text("sense,A,B,150,")] + lamps),
  }.gives(["A D B", "A B", "A C"], [400, 400, 0, 150, 150])
}

// A case that takes exactly this many rounds with one task. There are
// that many ways between two pegs, each longer and tighter than the last, and each holds one wire.
// The thickest wire comes last and only fits the first way. So each round moves one wire to the way
// that's meant for it, and only the last routes more wires than the first did.
fn cascade(rounds: Size) -> Case {
  require 2 <= rounds <= 26

  var channels = List<Text>(), rows = List<Text>()
  for way in 0..rounds {
    (peg, size) = ("{Char('a' + u8(way))}1", 99 - way)
    channels.extend(["a0 {peg} {size}", "{peg} a2 {size}"])
    rows.push("w{way},a0,a2,{size},")
  }

  Case { board: board_file(channels, max_gauge: 99), list: wire_file(rows[1..] + rows[..1]) }
}

test "it tries as many rounds as it's told to, and no more" with scenarios {
  rounds = each(3, 4, 25)
  cascade(rounds).set_up(() => {
    expect run_command("board wires --tasks 1 --rounds {rounds}").stderr
      == "formboard: {rounds} routed, 0 unrouted\n"
    expect run_command("board wires --tasks 1 --rounds {rounds - 1}").stderr
      == "formboard: {rounds - 1} routed, 1 unrouted\n"
  })
}

test "it tries 20 rounds by default" with scenarios {
  (rounds, exit_code) = each((20, 0), (21, 1))
  cascade(rounds).set_up(() => {
    expect run_command("board wires --tasks 1").exit_code == exit_code
  })
}

test "a last round that routes fewer wires isn't the one that's reported" with scenarios {
  Case {
    board: kite([400]),
    list: wire_file(["can-high,A,B,150,can", "can-low,A,B,150,can", "power,A,B,400,"]),
  }.gives(["A B", "A B", "no_room: A-B needs 400 of 100"], [300], options: "--rounds 2")
}

test "of rounds that route as many wires, the first is reported" with scenarios {
  cascade(5).set_up(() => {
    first = run_command("board wires --tasks 1 --rounds 1")
    expect first.stdout.contains(`"status":"unrouted","wire":"w0"`)
    expect run_command("board wires --tasks 1 --rounds {each(2, 3, 4)}") == first
  })
}

// ## Limits

test "a wire may be exactly as long as its limit, and a blank is no limit" with scenarios {
  Case {
    board: kite(roomy),
    list: wire_file([
      "exact,A,D,150,,125.29", "short,A,D,150,,125.28", "free,A,C,400,,", "jumper,E,E,150,,0",
      "far,C,E,150,,1000000",
    ]),
  }.gives(["A D", "too_long: ", "A B C", "E", "C E"], [400, 400, 150, 0, 0, 0, 150])
}

test "a wire that can't go around names the full channels of its shortest path" with scenarios {
  Case {
    board: kite([300, 399, 1000, 1000, 1000, 1000, 1000]),
    list: wire_file(["supply,A,C,400,,233.45", "heater,C,A,400,,233.44", "pump,A,C,400,,199.9"]),
  }.gives(
    ["A D C", "too_long: A-B needs 400 of 300, B-C needs 400 of 399", "too_long: "],
    [0, 0, 400, 400, 0, 0, 0],
  )
}

test "a wire with a limit keeps the other reasons, if no way has room" with scenarios {
  Case {
    board: placed(
      kite_pegs + [Text("F 300 0")],
      kite_channels.map(ends => "{ends} {if ends.contains("E") { 100 } else { 1000 }}"),
    ),
    list: wire_file(["horn,A,E,150,,500", "tail,A,F,150,,10"]),
  }.gives(
    ["no_room: A-E needs 150 of 100, E-C needs 150 of 100", "not_connected: "],
    [0, 0, 0, 0, 0, 0, 0],
  )
}

test "a wire is ripped up for one that would be too long" with scenarios {
  Case {
    board: kite([150, 1000, 1000, 1000, 1000, 1000, 1000]),
    list: wire_file(["lamp,A,C,150,,", "stub,A,B,150,,120"]),
  }.gives(["A D C", "A B"], [150, 0, 150, 150, 0, 0, 0])
}

test "a wire follows its trunk only as far as its limit allows" with scenarios {
  Case {
    board: kite(roomy),
    list: wire_file([
      "left-feed,A,C,400,left,", "left-sense,A,D,150,left,160.81", "right-feed,A,C,400,right,",
      "right-sense,A,D,150,right,160.82",
    ]),
  }.gives(["A B C", "A D", "A B C", "A B D"], [950, 800, 150, 0, 150, 0, 0])
}

test "a wire with a limit may use a channel that's too tight for its whole group" with scenarios {
  Case {
    board: kite([500, 1000, 1000, 1000, 1000]),
    list: wire_file(["feed,A,C,400,motor,", "sense,A,B,150,motor,100"]),
  }.gives(["A D C", "A B"], [150, 0, 400, 400, 0])
}

test "a wire doesn't leave its group altogether to meet its limit" with scenarios {
  Case {
    board: placed(
      ["A 0 0", "B 50 0", "C -50 40", "D 100 40"],
      ["A B 2000", "C D 2000", "A C 2000", "B D 2000"],
    ),
    list: wire_file(["plus,A,B,150,pair,", "minus,C,D,150,pair,160"]),
  }.gives(["too_long: ", "too_long: "], [0, 0, 0, 0])
}

test "an easy limit in a group's last row doesn't lose the group" with scenarios {
  Case {
    board: placed(["A 0 0", "B 100 0", "C 0 120"], ["A B 2000", "A C 2000", "B C 2000"]),
    list: wire_file(["ab,A,B,150,lamps,", "ac,A,C,150,lamps,300", "bc,B,C,150,lamps,160"]),
  }.gives(["A B", "A B C", "B C"], [300, 0, 300])
}

test "wires with the same ends go by the least of their limits, whichever row has it"
    with scenarios {
  Case {
    board: placed(["A 0 0", "B 100 0", "C 0 120"], ["A B 2000", "A C 2000", "B C 2000"]),
    list: wire_file([
      "ab,A,B,150,lamps,", "ac,A,C,150,lamps,300", "bc,B,C,150,lamps,", "cb,C,B,150,lamps,160",
    ]),
  }.gives(["A B", "A B C", "B C", "C B"], [300, 0, 450])
}

// ## --keep: which routes stay

test "a wire that's kept stays on a detour, from its present first end" with scenarios {
  Case {
    board: board_file(["a0 b0 5", "a0 a1 5", "a1 b0 5"]),
    list: wire_file(["w,a0,b0,2,"]),
    old_report: report_file(["w b0 a1 a0"]),
  }.set_up(() => {
    expect run_command("board wires --keep old").stdout.contains(`"pegs":["a0","a1","b0"]`)
    expect run_command("board wires").stdout.contains(`"pegs":["a0","b0"]`)
  })
}

test "a wire moves if its old route doesn't stand, or no longer fits" with scenarios {
  Case {
    board: kite([500, 500, 500, 500, 500, 1000]),
    list: wire_file([
      "power,A,C,400,", "pump,A,C,400,", "lamp,A,E,150,", "horn,D,B,150,", "bell,E,A,150,",
    ]),
    old_report: report_file([
      "pump A B C", "power A B C", "lamp A B C E", "horn D C", "bell E A B A",
    ]),
  }.gives(
    ["A B C", "A D C", "A E", "D B", "E A"],
    [400, 400, 400, 400, 150, 300],
    ["pump moved", "lamp moved", "horn moved", "bell moved"],
  )
}

test "a wire is moved or lost if its old route is longer than its present limit" with scenarios {
  Case {
    board: kite(roomy),
    list: wire_file(["horn,A,C,150,,269.15", "lamp,A,C,150,,269.14", "fan,A,C,400,,150"]),
    old_report: report_file(["horn A E C", "lamp A E C", "fan A B C"]),
  }.gives(
    ["A E C", "A B C", "too_long: "],
    [150, 150, 0, 0, 0, 150, 150],
    ["lamp moved", "fan lost"],
  )
}

test "a group that has outgrown its old route is moved or lost as a whole" with scenarios {
  Case {
    board: kite([500, 500, 800, 800, 500, 300, 300]),
    list: wire_file([
      "feed,A,C,400,motor", "return,A,C,400,motor", "s1,E,C,150,sensor", "s2,E,C,150,sensor",
      "s3,E,C,150,sensor",
    ]),
    old_report: report_file(["feed A B C", "s1 E C", "s2 E C"]),
  }.gives(
    List.filled(2, Text("A D C"))
      + List.filled(3, Text("no_room: A-E needs 450 of 300, E-C needs 450 of 300")),
    [0, 0, 800, 800, 0, 0, 0],
    ["feed moved", "return added", "s1 lost", "s2 lost"],
  )
}

test "an unchanged wire isn't lost to a new one, after a group that can never fit" with scenarios {
  Case {
    board: kite([600]),
    list: wire_file(["new,A,B,400,", "feed,A,B,400,motor", "return,A,B,400,motor", "old,A,B,400,"]),
    old_report: report_file(["feed A B", "old A B"]),
  }.gives(
    [
      "no_room: A-B needs 400 of 200",
      "no_room: A-B needs 800 of 200",
      "no_room: A-B needs 800 of 200",
      "A B",
    ],
    [400],
    ["feed lost"],
  )
}

test "a wire stays after two groups in turn have been taken up from its route" with scenarios {
  Case {
    board: kite([2000, 2000, 600, 600]),
    list: wire_file([
      "feed,A,C,400,motor", "return,A,C,400,motor", "fan,A,C,400,cooling", "pump,A,C,400,cooling",
      "power,A,C,400,",
    ]),
    old_report: report_file(["feed A D C", "fan A D C", "power A D C"]),
  }.gives(
    ["A B C", "A B C", "A B C", "A B C", "A D C"],
    [1600, 1600, 400, 400],
    ["feed moved", "return added", "fan moved", "pump added"],
  )
}

// ## --keep: new wires

test "a new wire takes the room that's left, even if it's listed first" with scenarios {
  Case {
    board: kite(snug),
    list: wire_file(["fan,A,C,400,", "power,A,C,400,", "lamp,A,C,150,", "sense,B,D,150,"]),
    old_report: report_file([
      "horn A E", "power A B C", "lamp C D A", "sense", "spare", "bell E C",
    ]),
  }.gives(
    ["A E C", "A B C", "A D C", "B D"],
    [400, 400, 150, 150, 150, 400, 400],
    ["fan added", "sense added", "horn removed", "bell removed"],
  )
}

test "a group's new wires follow its old route" with scenarios {
  Case {
    board: kite(snug),
    list: wire_file(["tap,A,B,150,can", "can-high,A,C,150,can", "can-low,C,A,150,can"]),
    old_report: report_file(["can-high A D C"]),
  }.gives(["A D B", "A D C", "C D A"], [0, 0, 450, 300, 150, 0, 0], ["tap added", "can-low added"])
}

test "a new wire that would be too long leaves its group's old route" with scenarios {
  Case {
    board: kite(roomy),
    list: wire_file(["sense,A,D,150,motor,130", "feed,A,C,400,motor,"]),
    old_report: report_file(["feed A E C"]),
  }.gives(["A D", "A E C"], [0, 0, 150, 0, 0, 400, 400], ["sense added"])
}

test "a group's new wire goes around a later group's old route" with scenarios {
  Case {
    board: kite(snug),
    list: wire_file(["feed,A,B,150,motor", "brake,B,C,150,motor", "power,B,C,400,"]),
    old_report: report_file(["feed A B", "power B C"]),
  }.gives(["A B", "B D C", "B C"], [150, 400, 0, 150, 150, 0, 0], ["brake added"])
}

test "a wire that stays isn't ripped up for a new one" with scenarios {
  Case {
    board: kite([500, 500, 500, 500, 100, 500, 500]),
    list: wire_file(["fan,A,D,400,", "power,A,C,400,"]),
    old_report: report_file(["power A D C"]),
  }.gives(
    ["no_room: A-D needs 400 of 100, D-C needs 400 of 100, B-D needs 400 of 100", "A D C"],
    [0, 0, 400, 400, 0, 0, 0],
    [],
  )
}

test "a wire that stays isn't ripped up for one that would be too long" with scenarios {
  Case {
    board: kite([200, 1000, 1000, 1000, 1000, 1000, 1000]),
    list: wire_file(["lamp,A,C,150,,", "stub,A,B,150,,120"]),
    old_report: report_file(["lamp A B C"]),
  }.gives(["A B C", "too_long: A-B needs 150 of 50"], [150, 150, 0, 0, 0, 0, 0], [])
}

// ## --keep: the changes

test "each kind of change is listed, in the list's order and then the old report's" with scenarios {
  rows: List<Text> = [
    "lost,a0,b0,9,", "same,a0,b0,1,", "new,b0,c0,1,", "moved,a0,c0,1,", "never,a0,b0,9,",
    "late,c0,c0,1,",
  ]
  old_routes: List<Text> = [
    "z a0 b0", "moved a0 c0", "never", "late", "spare", "same b0 a0", "lost a0 b0", "a z9",
  ]
  Case {
    board: board_file(["a0 b0 5", "b0 c0 5"]),
    list: wire_file(rows),
    old_report: report_file(old_routes),
  }.set_up(() => {
    run = run_command("board wires --keep old")
    expect run.exit_code == 1 and run.stderr == "formboard: 4 routed, 2 unrouted\n"
    expect run.stdout.ends_with(`
        {"from":"b0","to":"c0","fill":2,"capacity":5}
      ],"changes":[
        {"wire":"lost","change":"lost"},
        {"wire":"new","change":"added"},
        {"wire":"moved","change":"moved"},
        {"wire":"late","change":"added"},
        {"wire":"z","change":"removed"},
        {"wire":"a","change":"removed"}
      ]}

      `)

    // This report can be kept in turn, and then nothing changes.
    write_file("old", run.stdout)
    expect run_command("board wires --keep old").stdout
      == run.stdout.cut_text(`"changes"`).0 + "\"changes\":[\n]}\n"
  })
}

test "a wire that's routed afresh onto its old pegs hasn't changed" with scenarios {
  Case {
    board: kite(snug),
    list: wire_file(["can-high,A,C,150,can", "can-low,A,C,150,can"]),
    old_report: report_file(["can-high A E C", "can-low A B C"]),
  }.gives(["A B C", "A B C"], [300, 300, 0, 0, 0, 0, 0], ["can-high moved"])
}

// ## The list as people write it

test "a spreadsheet's export is read, with its quotes, notes and empty rows" with scenarios {
  Case {
    board: kite([150, 1000, 1000, 1000]),
    list: "\u{feff}\"group\",note,max_length,to,from,gauge,note,\"wire\"\r\n"
      + "\u{a0}\"can\" ,\"12\"\" tail, red\",,C,A,150,,can-high\r\n"
      + "can,,240,A,C,150,twisted, can-low\r\n"
      + ",,,,,,,\r\n"
      + ",,200,C,A,150,,horn\r\n",
  }.gives(["A D C", "C D A", "A B C"], [150, 150, 300, 300])
}

test "a limit holds although its heading has a no-break space beside it" with scenarios {
  Case {
    board: example_board(),
    list: "wire,from,to,gauge,group,max_length\u{a0}\npower,A1,B1,400,,100\n",
  }.gives(["too_long: A1-B1 needs 400 of 300"], [0, 0, 0, 0])
}

test "a heading that's nearly max_length is quoted, and the list is refused" with scenarios {
  heading = each("Max_Length", "max_length (mm)", "Maximum Length")
  Case {
    board: example_board(),
    list: "wire,from,to,gauge,group,{heading}\npower,A1,B1,400,,100\n",
  }.is_refused(
    "\"wires\": the heading \"{heading}\" has to be max_length if its column holds limits"
  )
}

test "beside max_length, a heading that's nearly the same is an extra column" with scenarios {
  Case {
    board: example_board(),
    list: "wire,from,to,gauge,group\u{200b},max_length\u{a0},Max length (in),note\n"
      + "power,A1,B1,400,,100,3.9,\"red, thick,\ncrimped, sealed\"\n"
      + "horn,A1,B1,150,,,,\"a, b, c, d, e\"\n"
      + "lamp,A1,B1,150,,,,\n",
  }.gives(["too_long: A1-B1 needs 400 of 0", "A1 B1", "A1 B1"], [300, 0, 0, 0])
}

test "a zero-width space after a group's name doesn't split a pair" with scenarios {
  Case {
    board: example_board(),
    list: wire_file(["horn,A1,B1,150,", "can-high,A1,B1,150,can", "can-low,A1,B1,150,can\u{200b}"]),
  }.gives(["A1 B1", "A1 A2 B2 B1", "A1 A2 B2 B1"], [150, 300, 300, 300])
}

test "names that look the same are one group, and one that can't be seen is none" with scenarios {
  Case {
    board: kite([150, 150, 2000, 2000]),
    list: wire_file([
      "can-high,A,C,150,can",
      "can-low,A,C,150,can \u{200b}",
      "door-up,A,C,150,T\u{fc}r 1",
      "door-down,A,C,150,Tu\u{308}r\u{a0}1",
      "horn,A,C,150,\u{2060}",
      "bell,A,C,150,\u{2060}",
    ]),
  }.gives(["A D C", "A D C", "A D C", "A D C", "A B C", "A D C"], [150, 150, 750, 750])
}

test "a list whose ditto marks would swallow a wire is refused" with scenarios {
  Case {
    board: example_board(),
    list: "wire,from,to,gauge,group,note\na,A1,A2,150,,red\nb,A1,A2,150,,\"\nc,A1,B1,150,,\"\n",
  }.is_refused(
    "\"wires\": the row that begins on line 3 has a cell with a line break and four or more "
      + "commas, so its quotes may have swallowed another row"
  )
}

// ## Mistakes in the input

test "a mistake names its file, and exits with 2" with scenarios {
  Case { board: board_file(["a0 b0 5"]), list: wire_file(["w,a0,z9,1,"]) }.set_up(() => {
    expect run_command("board wires") == CommandResult {
      exit_code: 2,
      stderr: "formboard: \"wires\": wire w: the board has no peg z9\n",
    }

    expect run_command("x wires")
      == CommandResult { exit_code: 2, stderr: "formboard: \"x\": no such file or folder\n" }
    expect run_command("wires board").exit_code == 2
    expect run_command("board wires --tasks 0").stderr.contains("--tasks")
    expect run_command("board wires --rounds 0").stderr.contains("--rounds")
  })
}

test "a board that lists a channel twice is refused" with scenarios {
  Case {
    board: placed(["A 0 0", "B 100 0"], ["A B 500", "B A 300"]),
    list: wire_file(["horn,A,B,150,"]),
  }.is_refused("\"board\": the channel from B to A: it's listed twice")
}

test "a limit that can't be read names its wire, and exits with 2" with scenarios {
  Case {
    board: board_file(["a0 b0 5"]),
    list: wire_file(["lamp,a0,b0,1,,250.5", "stub,a0,b0,1,,120.125"]),
  }.is_refused(
    "\"wires\": wire stub: max_length 120.125 isn't a number from 0 to 1000000 with at most two "
      + "decimal places"
  )
}

test "a mistake in the old report names its file, and exits with 2" with scenarios {
  Case {
    board: board_file(["a0 b0 5"]),
    list: wire_file([]),
    old_report: report_file(["w a0", "horn a0 b0", "horn"]),
  }.set_up(() => {
    expect run_command("board wires --keep old") == CommandResult {
      exit_code: 2,
      stderr: "formboard: \"old\": wire horn: it's listed twice\n",
    }

    expect run_command("board wires --keep x")
      == CommandResult { exit_code: 2, stderr: "formboard: \"x\": no such file or folder\n" }

    run = run_command("board wires --keep board")
    expect run.exit_code == 2 and run.stdout.is_empty() and run.stderr.contains("wires")
  })
}

// Changes one byte of a valid file, or cuts the file off there.
fn damaged(text: Str, position: u16, new_byte: u8?) -> Text {
  var bytes = copy text.bytes
  index = Int(position) % bytes.size
  if new_byte is some(byte) { bytes[index] = byte } else { bytes.truncate(index) }
  bytes.utf8_lossy()
}

test "damaged input is read or refused, with no panic or hang" (position: u16, new_byte: u8?) {
  (board, wires) = (board_file(["a0 b0 5", "b0 c1 7"]), wire_file(["w,a0,b0,1,g", "x,a0,c1,2,g"]))
  tasks.isolated(limits: tasks.Limits { cpu: :total(1s), memory: 1 << 28 }, () => {
    _ = Board.parse(damaged(board, position, new_byte)) catch _ {}
    _ = WireList.parse(damaged(wires, position, new_byte), Board.parse(board)) catch _ {}
    _ = keeping.plan_staying(
      Board.parse(board),
      WireList.parse(wires, Board.parse(board)),
      Earlier.parse(damaged(report_file(["w a0 b0", "x c1 b0 a0", "y"]), position, new_byte)),
    ) catch _ {}
  })
}
