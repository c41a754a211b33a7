// The channels' fills, which all tasks share. Each channel has its own lock, and each function here
// holds all the locks that it needs at once, so that nobody sees half a route.
import ./board { Board }
import ./fill { Area, Fill }
import ./room { Loads }

// Other modules provide this with `empty_segments`, and use it through the functions below.
pub port Segments {
  room(channel: Int) readonly -> Area
  fill(channel: Int) readonly -> Fill
  add(channel: Int, group: Int, area: Area) -> Bool
  remove(channel: Int, group: Int)
}

pub locked type Segment { contents: Fill }
  claim every method { @contents.capacity == old @contents.capacity }

// The tasks reach a fill through these, so they have to keep its promises.
pub Segment is Segments {
  fn room(self, _channel: Int) -> Area {
    claim result == @contents.capacity - @contents.used

    @contents.room()
  }

  fn fill(self, _channel: Int) -> Fill {
    claim identical(result, @contents)

    @contents
  }

  fn add(edit self, _channel: Int, group: Int, area: Area) -> Bool {
    claim result == (old @contents.used + area <= @contents.capacity)
    claim every owner: Int {
      @contents.share_of(owner)
        == (old @contents).share_of(owner) + if result and owner == group { area } else { 0 }
    }

    @contents.add(group, area)
  }

  fn remove(edit self, _channel: Int, group: Int) {
    claim every owner: Int {
      @contents.share_of(owner) == if owner == group { 0 } else { (old @contents).share_of(owner) }
    }

    @contents.remove(group)
  }
}

pub fn empty_segments(board: Board) -> List<Segment> {
  claim every number, channel in board.channels {
    number < result.size
      and result[number].contents.capacity == channel.capacity
      and result[number].contents.shares.is_empty()
  }

  // An empty list can't provide a port. No channel's number ever names this stand-in.
  if board.channels.is_empty() { return [Segment { contents: Fill.new(0) }] }
  board.channels.map(channel => Segment { contents: Fill.new(channel.capacity) })
}

// Claims all of the loads for a group. If any doesn't fit, it claims none and returns false.
pub fn reserve(group: Size, loads: Loads) -> Bool {
  // It adds each load to its channel, just once, or else it adds nothing.
  claim Segments.add.calls.size == if result { loads.size } else { 0 }
  claim if result {
    every channel, area in loads {
      Segments.add(channel: channel, group: group, area: area) returned true
    }
  }

  // It only refuses if a channel said that it has too little room.
  claim if not result {
    any channel, area in loads {
      any Segments.room(asked) returned room { asked == channel and room < area }
    }
  }

  claim Segments.remove never called

  channels = channels_of(loads)
  atomic Segments[..channels] {
    // An atomic block undoes nothing, so every channel is tested before the first is changed.
    if loads.any((channel, area) => area > Segments.room(channel)) { return false }
    for channel, area in loads {
      if not Segments.add(channel, group, area) { panic("a channel lost room while it was locked") }
    }
  }

  true
}

// Frees all that `reserve` claimed for these loads.
pub fn release(group: Size, loads: Loads) {
  claim every channel, _ in loads { Segments.remove(channel: channel, group: group) called }
  claim before Segments.remove(_, removed) { removed == group }
  claim Segments.add never called

  channels = channels_of(loads)
  atomic Segments[..channels] {
    for channel in channels { Segments.remove(channel, group) }
  }
}

// Returns every channel's spare room, all at one moment.
pub fn rooms(board: Board) -> List<Area> {
  claim result.size == board.channels.size
  claim every channel, room in result {
    any Segments.room(asked) returned answer { asked == channel and answer == room }
  }

  atomic Segments {
    List.filled_by(board.channels.size, channel => Segments.room(channel))
  }
}

// Returns every channel's fill, all at one moment.
pub fn fills(board: Board) -> List<Fill> {
  atomic Segments {
    List.filled_by(board.channels.size, channel => Segments.fill(channel))
  }
}

fn channels_of(loads: Loads) -> List<Int> { loads.map((channel, _) => Int(channel)) }
