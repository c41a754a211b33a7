// What one channel holds. Every change to a channel's fill goes through this module.

// A cross-section, in whole units of 0.01 mm².
pub type Area = Int where it >= 0

pub type Fill {
  pub readonly capacity: Area,
  pub readonly used: Area = 0,
  pub readonly shares: Map<Int, Area> = Map(),  // What each group has claimed, by its number.
}
  // What the groups have claimed never adds up to more than the capacity.
  claim @shares.values().sum() <= @capacity
  claim @used == @shares.values().sum()

pub fn Fill.new(capacity: Area) -> Fill {
  claim result.capacity == capacity and result.used == 0 and result.shares.is_empty()

  Fill { capacity }
}

pub fn Fill.room(self) -> Area {
  claim result == @capacity - @used

  @capacity - @used
}

pub fn Fill.share_of(self, group: Int) -> Area { @shares.get(group) else 0 }

// Adds to a group's share. Returns false, and changes nothing, if there's no room.
pub fn Fill.add(edit self, group: Int, area: Area) -> Bool {
  claim result == (old @used + area <= @capacity)
  claim @capacity == old @capacity
  claim if result { @used == old @used + area } else { identical(self, old self) }
  claim if result { @share_of(group) == (old self).share_of(group) + area }
  claim every other: Int {
    if other != group { @share_of(other) == (old self).share_of(other) }
  }

  if area > @room() { return false }
  @shares[group] = @share_of(group) + area
  @used += area
  true
}

// Frees all that a group has claimed here.
pub fn Fill.remove(edit self, group: Int) {
  claim @capacity == old @capacity
  claim @used == old @used - (old self).share_of(group) and not @shares.has(group)
  claim every other: Int {
    if other != group { @share_of(other) == (old self).share_of(other) }
  }

  if @shares.swap_remove(group) is some(share) { @used -= share }
}
