// Slow, plain ways for the tests to measure what the program did. They call none of its code, so
// that they can't share its mistakes.
import ./board { Board, InvalidInput }
import ./search { Route }

// Returns the message with which a file is refused.
pub fn complaint<T: Owned>(parse: fn(Str) -> T fails InvalidInput, text: Str) -> Text {
  _ = parse(text) catch e { return e.message.unquoted() }
  "no complaint"
}

// A route's pegs, as in "a0 b0 c0".
pub fn route_text(board: Board, route: Route) -> Text {
  route.pegs.map(peg => board.pegs[peg].name).join(" ")
}

pub fn length_of(board: Board, channels: [Size]) -> Int {
  channels.sum(channel => Int(board.channels[channel].length))
}

// The length of a shortest way between two pegs over the open channels.
pub fn least_length(board: Board, from: Size, to: Size, is_open: fn(Size) -> Bool) -> Int? {
  var lengths = Map<Size, Int>.of_pairs([(from, 0)])
  for _ in 0..board.pegs.size {
    for number, channel in board.channels {
      if not is_open(number) { continue }
      for (a, b) in [(channel.from, channel.to), (channel.to, channel.from)] {
        length = (lengths.get(a) else continue) + Int(channel.length)
        lengths[b] = min(length, lengths.get(b) else length)
      }
    }
  }

  lengths.get(to)
}

pub fn has_loop(board: Board, channels: [Size]) -> Bool {
  channels.any(cut => {
    ends = board.channels[cut]
    least_length(board, ends.from, ends.to, c => c != cut and channels.has(c)) is not none
  })
}

// How many separate bundles these channels form.
pub fn part_count(board: Board, channels: [Size]) -> Int {
  var peg_of_each_part = List<Size>()
  for channel in channels {
    peg = board.channels[channel].from
    is_joined = peg_of_each_part.any(other => {
      least_length(board, other, peg, c => channels.has(c)) is not none
    })

    if not is_joined { peg_of_each_part.push(peg) }
  }

  peg_of_each_part.size
}
