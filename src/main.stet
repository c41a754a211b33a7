// Reads a board file, a wire list and any earlier report, routes the wires, and writes the report
// to standard output.
import cli
import cores
import io
import ./audit
import ./board { Board, InvalidInput }
import ./earlier { Earlier }
import ./keeping
import ./report { Report }
import ./reservations { Segments }
import ./router { Layout }
import ./wires { WireList }

// The only report that's written is one that `Report.of` made, and that has passed the audit.
claim before Report.to_json(written) {
  any Report.of(_, _, _, _) returned made { made == written }
}

claim before Report.to_json(written) { audit.check(report: written) returned _ }
claim before io.with_stdout(_) { audit.check returned _ }
claim never uses Stdout except [io.with_stdout, cli.read, cli.report]  // cli prints the help.

// A channel's fill only changes as part of a whole route, when a group that stays claims its
// plan, or another is routed or ripped up.
claim never uses Segments.add except [reservations.reserve]
claim never uses Segments.remove except [reservations.release]
claim never uses reservations.reserve except [router.reserve_staying, router.route_group]
claim never uses reservations.release except [router.Layout.reroute]

type Count = Int where it >= 1

// Routes a list of wires through a formboard's channels, and prints the result as JSON.
data Options {
  board: cli.File,     // the pegs, channels and gauges, as JSON
  wires: cli.File,     // the wire list, as CSV
  rounds: Count = 20,  // route at most N times, ripping up between them
  tasks: Count?,       // route at most N groups at once (default: one for each core)
  keep: cli.File?,     // keep the routes of this earlier report, and list what changed
}

Options is cli.Cli {
  board as "BOARD",
  wires as "WIRES",
  rounds as "--rounds N",
  tasks as "--tasks N",
  keep as "--keep OLD.json"
}

table ExitCode  | number: u8 {
  all_routed    | 0
  some_unrouted | 1
  bad_input     | 2
  output_lost   | 3
}

fn parse_file<T: Owned>(file: cli.File, parse: fn(Str) -> T fails InvalidInput) -> T {
  text = io.read_text(file.path()) catch e { fail InvalidInput { message: "{e}" } }
  parse(text) catch e { fail InvalidInput { message: "{file.path()}: {e.message}" } }
}

fn route(options: Options) -> Report {
  board = parse_file(options.board, text => Board.parse(text))
  list = parse_file(options.wires, text => WireList.parse(text, board))
  earlier = options.keep.map(file => parse_file(file, text => Earlier.parse(text)))
  staying = keeping.plan_staying(board, list, earlier else Earlier {})
  if options.tasks is some(limit) { cores.at_most(limit) }
  layout = with Segments = reservations.empty_segments(board) {
    router.route_all(board, list, options.rounds, staying)
  }

  audited_report(board, list, layout, earlier)
}

fn audited_report(
  board: Board,
  list: WireList,
  layout: Layout,
  earlier: Earlier? = none,
) -> Report {
  proved require router.are_sound(layout.attempts, board, list.groups)

  routing = Report.of(board, list, layout, earlier)
  audit.check(board, list, routing) catch flaw { panic("the routing broke a rule: {flaw}") }
  routing
}

fn finish(code: ExitCode, message: LogLine) -> u8 { io.report(code.number, "formboard: {message}") }

fn main() -> u8 {
  options = cli.read<Options>("formboard") catch e { return cli.report(e) }
  routing = route(options) catch e { return finish(:bad_input, e.message) }
  io.with_stdout(add => add(routing.to_json())) catch e {
    return finish(:output_lost, "the report is incomplete: {e}")
  }

  unrouted = routing.unrouted_count()
  finish(
    if unrouted == 0 { :all_routed } else { :some_unrouted },
    "{routing.wires.size - unrouted} routed, {unrouted} unrouted",
  )
}
