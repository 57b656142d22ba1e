type Small = Int where 0 <= it <= 12
pub data Shape { hold: Small, rest: Small, item_count: u8 }

// The last band is there because a track has to end with an item.
pub fn track_of(shapes: [Shape]) -> Track {
  var track = Track.new()
  for shape in shapes {
    track.push(max(shape.hold + shape.rest, 1), shape.hold, shape.item_count)
  }

  track.push(3, 1, 5)
  track
}

test "a band holds its first item, and then spreads its items evenly" {
  var track = Track.new()
  track.push(6, 2, 100)
  track.push(4, 0, 2)
  expect List.filled_by(10, at => track.item_at(at)) == [0, 0, 0, 25, 50, 75, 100, 100, 101, 101]
}

test "a position off either end leads to that end of the list" {
  var track = Track.new()
  track.push(4, 4, 100)
  expect track.item_at(each(Int.min_value(), -1, 3)) == 0
  expect track.item_at(each(4, Int.max_value())) == 99
}

test "the longest rail and list don't overflow" {
  var track = Track.new()
  track.push(0x7fff_ffff, 0x3fff_ffff, 1 << 56)
  expect track.item_at(0x7fff_fffd) == (1 << 56) - (1 << 26) - 2
  expect track.item_at(0x7fff_fffe) == (1 << 56) - 1

  // The same band, but no longer the last.
  var followed = Track.new()
  followed.push(0x7fff_fffe, 0x3fff_fffe, (1 << 56) - 1)
  followed.push(1, 0, 1)
  expect followed.item_at(0x7fff_fffd) == (1 << 56) - (1 << 26) - 1
}

test "items never run backward" (shapes: List<Shape>) {
  track = track_of(shapes)
  expect List.filled_by(track.length + 3, at => track.item_at(at - 1)).is_sorted()
}
