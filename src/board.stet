// The formboard, and the file that describes it. Pegs and channels are numbered in the file's
// order.
import graph
import json { Json }
import ./fill { Area }

pub type Millimetres = Decimal(2)

// 10 km either way keeps a channel's length within the u32 that a search takes as a cost.
pub type Coordinate = Millimetres where -10_000_000 <= it <= 10_000_000

// This is small enough that no list's wires can add up to more than an Int holds.
pub type WireArea = Int where 1 <= it <= 1_000_000_000

pub type Name = Text where not it.is_empty(), "can't be blank"

pub data Peg is Json { name: Name, x: Coordinate, y: Coordinate }

// A channel can be used in either direction. Like every length, its own is in hundredths of a
// millimetre.
pub data Channel { from: Size, to: Size, length: u32, capacity: Area }

pub type Board {
  pub readonly pegs: List<Peg>,
  pub readonly channels: List<Channel>,
  pub readonly network: graph.Network,  // Its nodes are the pegs, and its edges are the channels.
  pub readonly gauges: Map<Text, WireArea>,
  peg_numbers: Map<Text, Size>,
  islands: List<u32>,  // Two pegs have the same number here if channels join them.
}
  // Each edge that a search can take is the channel with its number.
  claim @network.graph.node_count == @pegs.size
  claim @network.has_only_edges(ends_of(@channels), true)

  // Each channel can be found from both of its ends.
  claim every number, channel in @channels {
    @network.has_numbered_edge(channel.from, channel.to, number)
      and @network.has_numbered_edge(channel.to, channel.from, number)
  }

  // A name stands for just one peg.
  claim are_numbered(@pegs, @peg_numbers)

spec fn are_numbered(pegs: [Peg], numbers: Map<Text, Size>) -> Bool {
  (every number, peg in pegs { numbers.get(peg.name) == number })
    and every name, number in numbers { number < pegs.size and pegs[number].name == name }
}

// A mistake in one of the input files.
pub data InvalidInput { message: LogLine }

data BoardFile is Json {
  gauges: Map<Text, WireArea>,
  pegs: List<Peg>,
  channels: List<ChannelEntry>,
}

data ChannelEntry is Json { from: Text, to: Text, capacity: Area }

pub fn Board.parse(text: Str) -> Board {
  file = json.decode<BoardFile>(text) catch e { fail InvalidInput { message: e.text() } }
  peg_numbers = number_pegs(file.pegs)
  channels = resolve_channels(file, peg_numbers)
  network = graph.Network.undirected(file.pegs.size, ends_of(channels))
    else fail InvalidInput { message: "there are more than 2^30 pegs or channels" }

  islands = network.graph.connected_components().labels
  Board { pegs: file.pegs, channels, network, gauges: file.gauges, peg_numbers, islands }
}

fn ends_of(channels: [Channel]) -> List<(Int, Int)> {
  channels.map(channel => (Int(channel.from), Int(channel.to)))
}

fn number_pegs(pegs: [Peg]) -> Map<Text, Size> {
  claim if succeeds { are_numbered(pegs, result) }

  var numbers = Map<Text, Size>()
  for number, peg in pegs {
    if numbers.has(peg.name) {
      fail InvalidInput { message: "peg {peg.name} is listed twice" }
    }

    numbers[peg.name] = number
  }

  numbers
}

fn resolve_channels(file: BoardFile, peg_numbers: Map<Text, Size>) -> List<Channel> {
  var channels = List<Channel>(), joined = Set<(Int, Int)>()
  for entry in file.channels {
    from = peg_numbers.get(entry.from) else fail entry.invalid("there's no peg {entry.from}")
    to = peg_numbers.get(entry.to) else fail entry.invalid("there's no peg {entry.to}")
    length = distance(file.pegs[from], file.pegs[to])
    if length == 0 { fail entry.invalid("its ends are in the same place") }

    // A route is written as its pegs, which couldn't say which of two such channels it takes.
    if not joined.add((min(from, to), max(from, to))) { fail entry.invalid("it's listed twice") }
    channels.push(Channel { from, to, length, capacity: entry.capacity })
  }

  channels
}

fn ChannelEntry.invalid(self, reason: LogLine) -> InvalidInput {
  InvalidInput { message: "the channel from {@from} to {@to}: {reason}" }
}

// The straight-line distance in hundredths of a millimetre, rounded down.
fn distance(a: Peg, b: Peg) -> u32 {
  across = a.x.units - b.x.units
  down = a.y.units - b.y.units
  u32((across * across + down * down).isqrt())
}

pub fn Board.find_peg(self, name: Str) -> Size? { @peg_numbers.get(name) }

pub fn Board.find_channel(self, a: Size, b: Size) -> Size? {
  claim if result is some(channel) { @joins(channel, a, b) }
  claim every channel in 0..@channels.size {
    if @joins(channel, a, b) { result is not none }
  }

  position = try @network.successors(a).find_where(peg => peg == b)
  Size(@network.out_edges(a)[position])
}

// Whether channels lead from one peg to the other, however little they hold.
pub fn Board.are_connected(self, a: Size, b: Size) -> Bool { @islands[a] == @islands[b] }

pub fn Board.straight_length(self, from: Size, to: Size) -> Int { distance(@pegs[from], @pegs[to]) }

// Whether the board has a channel with this number, and it runs between these pegs.
pub spec fn Board.joins(self, channel: Int, a: Int, b: Int) -> Bool {
  @channels.get(channel) is some(ends)
    and ((ends.from == a and ends.to == b) or (ends.from == b and ends.to == a))
}

pub spec fn Board.is_named(self, peg: Int, name: Str) -> Bool {
  @pegs.get(peg) is some(found) and found.name == name
}

pub spec fn Board.has_channel(self, a: Str, b: Str) -> Bool {
  any channel in @channels {
    (@is_named(channel.from, a) and @is_named(channel.to, b))
      or (@is_named(channel.from, b) and @is_named(channel.to, a))
  }
}
