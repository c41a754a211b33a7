// Counts room on paper, for the modules that plan. Nothing is claimed here. A list of `rooms` has
// each channel's spare room, by the channel's number.
import ./board { Board }
import ./fill { Area }

// The cross-section that a group needs in each channel that it uses.
pub type Loads = Map<Size, Area>

// Adds a wire or a leg to each channel that it runs in.
pub fn add_load(edit loads: Loads, channels: [Size], area: Area) {
  claim every channel: Size {
    (loads.get(channel) else 0)
      == ((old loads).get(channel) else 0) + area * channels.count_of(channel)
  }

  for done, step in channels {
    invariant every channel: Size {
      (loads.get(channel) else 0)
        == ((old loads).get(channel) else 0) + area * channels[..done].count_of(channel)
    }

    loads.get_or_insert(step, 0) += area
  }
}

pub fn of_empty_board(board: Board) -> List<Area> {
  board.channels.map(channel => channel.capacity)
}

pub fn fits(rooms: [Area], loads: Loads) -> Bool {
  loads.all((channel, area) => area <= rooms[channel])
}

// Takes room for all of the loads. If any doesn't fit, it takes none and returns false.
pub fn take_if_fits(edit rooms: List<Area>, loads: Loads) -> Bool {
  if not fits(rooms, loads) { return false }
  take_for(edit rooms, loads)
  true
}

// The loads have to fit.
pub fn take_for(edit rooms: List<Area>, loads: Loads) {
  for channel, area in loads { rooms[channel] -= area }
}

pub fn give_back(edit rooms: List<Area>, loads: Loads) {
  for channel, area in loads { rooms[channel] += area }
}

// The room that's left beside loads that may not fit. A channel that they overfill has none.
pub fn left_beside(rooms: [Area], loads: Loads) -> List<Area> {
  var left = copy rooms
  for channel, area in loads { left[channel] = max(left[channel] - area, 0) }
  left
}
