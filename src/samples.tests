// Boards, wire lists and earlier reports for the tests.
import ./board { Board }
import ./earlier { Earlier }
import ./measures { least_length }
import ./wires { Leg, Limit, WireList }

// Returns a board file. Each channel is written as in "a0 b0 10", which joins those pegs and has a
// capacity of 10. A peg's letter is its column and its digit is its row, and they're 10 mm apart.
// The gauges are the numbers from 1 to `max_gauge`, and each has that cross-section.
pub fn board_file(channels: [Text], max_gauge: Size = 9) -> Text {
  names = Set.of(channels.flat_map(channel => copy channel.words().list()[..2]))
  pegs = names.map(name => "{name} {Int(name[0] - 'a') * 10} {Int(name[1] - '0') * 10}")
  placed_board_file(pegs, channels, List.filled_by(max_gauge, i => i + 1))
}

// The same, for pegs that are each written with their position, as in "B 200 -25".
pub fn placed_board_file(pegs: [Text], channels: [Text], gauges: [Int]) -> Text {
  gauge_entries = gauges.map(area => "\"{area}\":{area}").join(",")
  peg_entries = pegs.map(peg => peg_entry(peg)).join(",")
  channel_entries = channels.map(channel => channel_entry(channel)).join(",")
  "\{\"gauges\":\{{gauge_entries}},\"pegs\":[{peg_entries}],\"channels\":[{channel_entries}]}"
}

fn peg_entry(peg: Str) -> Text {
  [name, x, y] = peg.words().list() else panic("a peg has three words")
  "\{\"name\":\"{name}\",\"x\":{x},\"y\":{y}}"
}

fn channel_entry(channel: Str) -> Text {
  [from, to, capacity] = channel.words().list() else panic("a channel has three words")
  "\{\"from\":\"{from}\",\"to\":\"{to}\",\"capacity\":{capacity}}"
}

pub fn board_of(channels: [Text]) -> Board {
  Board.parse(board_file(channels)) catch e { panic("a bad sample board: {e.message}") }
}

// Returns a wire list. Each wire is written as its row, as in "w,a0,b0,3,group". The list has
// limits if its first row has a sixth cell.
pub fn wire_file(rows: [Text]) -> Text {
  has_limits = rows.first() is some(row) and row.split(',').count() == 6
  "{if has_limits { limits_header } else { header }}{rows.join("\n")}"
}

pub fn wires_of(board: Board, rows: [Text]) -> WireList {
  WireList.parse(wire_file(rows), board) catch e { panic("a bad sample list: {e.message}") }
}

pub const header = "wire,from,to,gauge,group\n"
pub const limits_header = "wire,from,to,gauge,group,max_length\n"

// Reads a list that's written out whole, for a board with the pegs a0, b0 and c0.
pub fn parse_list(text: Str) -> WireList { WireList.parse(text, board_of(["a0 b0 9", "b0 c0 9"])) }

// Returns an earlier report. Each wire is written as its name and its pegs, as in "w a0 b0", and
// one with no pegs is unrouted.
pub fn report_file(routes: [Text]) -> Text {
  "\{\"wires\":[{routes.map(route => wire_entry(route)).join(",")}]}"
}

fn wire_entry(route: Str) -> Text {
  words = route.words().map(word => "\"{word}\"")
  if words.size == 1 { return "\{\"status\":\"unrouted\",\"wire\":{words[0]}}" }
  "\{\"status\":\"routed\",\"wire\":{words[0]},\"pegs\":[{words[1..].join(",")}]}"
}

pub fn earlier_of(routes: [Text]) -> Earlier {
  Earlier.parse(report_file(routes)) catch e { panic("a bad sample report: {e.message}") }
}

// The channels of a board with three rows of three pegs, and two diagonals.
pub const grid_channels: List<Text> = [
  "a0 b0", "b0 c0", "a1 b1", "b1 c1", "a2 b2", "b2 c2", "a0 a1", "a1 a2", "b0 b1", "b1 b2", "c0 c1",
  "c1 c2", "a0 b1", "b0 c2",
]

pub type GridPeg = Int where 0 <= it < 9
pub type SmallCapacity = Int where 0 <= it <= 9
pub type GridCapacities = [SmallCapacity; 14]

pub fn grid_of(capacities: GridCapacities) -> Board {
  board_of(List.filled_by(14, i => "{grid_channels[i]} {capacities[i]}"))
}

pub type SmallGauge = Int where 1 <= it <= 4
pub type SmallGroup = alone | red | blue
pub data GridWire { from: GridPeg, to: GridPeg, gauge: SmallGauge, group: SmallGroup }
pub type GridWires = List<GridWire> where it.size <= 8

pub fn GridWire.leg(self) -> Leg { Leg { from: @from, to: @to, area: @gauge } }

pub fn grid_wires_of(board: Board, wires: [GridWire]) -> WireList {
  wires_of(board, List.filled_by(wires.size, i => {
    wire = wires[i]
    group = if wire.group is :alone { "" } else { wire.group.name }
    "w{i},{board.pegs[wire.from].name},{board.pegs[wire.to].name},{wire.gauge},{group}"
  }))
}

// How much longer than its shortest path a wire may be, in hundredths of a millimetre.
pub type Slack = Int where -1 <= it <= 9000

// The limit that gives a wire this much slack.
pub fn limit_of(board: Board, from: Size, to: Size, slack: Int) -> Limit {
  shortest = least_length(board, from, to, _ => true) else panic("a sample board is connected")
  Limit(max(shortest + slack, 0))
}
