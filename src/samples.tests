// Boards for the tests.
import ./board { Board }

// Returns a board file. Each channel is written as in "a0 b0 10", which joins those pegs and has a
// capacity of 10. A peg's letter is its column and its digit is its row, and they're 10 mm apart.
// The gauges are "1" to "9", and each has that cross-section.
pub fn board_file(channels: [Text]) -> Text {
  var pegs = Set<Text>(), entries = List<Text>()
  for channel in channels {
    [from, to, capacity] = channel.words().list() else panic("a channel has three words")
    pegs.add(from)
    pegs.add(to)
    entries.push("\{\"from\":\"{from}\",\"to\":\"{to}\",\"capacity\":{capacity}}")
  }

  gauges = List.filled_by(9, i => "\"{i + 1}\":{i + 1}").join(",")
  peg_entries = pegs.keys().map(name => peg_entry(name)).join(",")
  "\{\"gauges\":\{{gauges}},\"pegs\":[{peg_entries}],\"channels\":[{entries.join(",")}]}"
}

fn peg_entry(name: Str) -> Text {
  "\{\"name\":\"{name}\",\"x\":{Int(name[0] - 'a') * 10},\"y\":{Int(name[1] - '0') * 10}}"
}

pub fn board_of(channels: [Text]) -> Board {
  Board.parse(board_file(channels)) catch e { panic("a bad sample board: {e.message}") }
}
