import ./stops { Stop }
import ./track { Shape, track_of }

fn without_snapping(track: Track) -> Mapping {
  Mapping.new(track, Stops.new([Stop { item: 0, level: 1 }], track.item_count), none)
}

test "an item between two pixels stays in its own band" {
  var track = Track.new()
  track.push(6, 2, 100)
  track.push(4, 0, 2)
  mapping = without_snapping(track)
  expect [0, 24, 25, 99, 100, 101].map(item => mapping.position_of(item)) == [0, 0, 3, 5, 6, 8]
}

test "an item's position is the one that a scan finds" (shapes: List<Shape>, pick: u16) {
  track = track_of(shapes)
  item = Int(pick) % track.item_count
  var best = 0
  for position in 0..track.length {
    if track.item_at(best) < track.item_at(position) <= item { best = position }
  }

  expect without_snapping(track).position_of(item) == best
}
