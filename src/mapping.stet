// Maps a touch to its item, and an item to its thumb. The track says which item a position points
// at, and with a snap level, a touch goes back from there to the nearest stop of that level.
import ./stops { Level, Stops }
import ./track { Track }

// `stops` has those of every level, so snapping and steps both use it, each with its own level.
pub type Mapping {
  pub readonly track: Track,
  pub readonly stops: Stops,
  pub readonly snap_level: Level?,
}
  claim @track.is_complete() and @stops.item_count == @track.item_count
  // So a touch always has a stop to go back to.
  claim @stops.has(0, @snap_level)

pub fn Mapping.new(take track: Track, take stops: Stops, snap_level: Level?) -> Mapping {
  proved require track.is_complete() and stops.item_count == track.item_count
  proved require stops.has(0, snap_level)

  Mapping { track, stops, snap_level }
}

// Returns the item that a touch leads to. The last pixel doesn't snap, so that it still reaches the
// end of the list.
pub fn Mapping.item_at(self, position: Int) -> Int {
  spec unsnapped = @track.item_at(position)
  claim 0 <= result <= unsnapped
  claim if @snap_level is some(level) and position < @track.length - 1 {
    @stops.has(result, level)
      and every other in result + 1..=unsnapped { not @stops.has(other, level) }
  } else {
    result == unsnapped
  }

  item = @track.item_at(position)
  if @snap_level is some(level) and position < @track.length - 1 {
    return @stops.at_or_before(item, level) else panic("the list's first item is a stop")
  }

  item
}

pub proof fn never_runs_backward(mapping: Mapping, upper: Int, lower: Int) {
  require upper <= lower
  claim mapping.item_at(upper) <= mapping.item_at(lower)

  track.never_runs_backward(mapping.track, upper, lower)
}

// Returns the first position on the rail that leads to the item. Where there are more items than
// pixels, most have no such position, and share that of the nearest item before them that has one.
pub fn Mapping.position_of(self, item: Int) -> Int {
  proved require 0 <= item < @track.item_count
  claim 0 <= result < @track.length and @item_at(result) <= item
  claim every other in 0..result { @item_at(other) < @item_at(result) }
  claim every other in 0..@track.length {
    if @item_at(other) <= item { @item_at(other) <= @item_at(result) }
  }

  last = @first_position_past(item) - 1
  nearest = @item_at(last)
  prove every other in 0..last { @item_at(other) <= nearest } by {
    never_runs_backward(self, other, last)
  }

  @first_position_past(nearest - 1)
}

// Returns the first position that leads beyond the item, or the rail's length if none does.
// Searching `item_at` itself keeps the two mappings from rounding differently.
fn Mapping.first_position_past(self, item: Int) -> Int {
  claim 0 <= result <= @track.length
  claim every position in 0..@track.length { (@item_at(position) > item) == (position >= result) }

  var low = 0, high = @track.length
  while low < high {
    invariant low == 0 or @item_at(low - 1) <= item
    invariant high == @track.length or @item_at(high) > item

    middle = (low + high) / 2
    if @item_at(middle) > item { high = middle } else { low = middle + 1 }
  }

  prove every position in 0..low { @item_at(position) <= item } by {
    never_runs_backward(self, position, low - 1)
  }

  prove every position in low..@track.length { @item_at(position) > item } by {
    never_runs_backward(self, low, position)
  }

  low
}
