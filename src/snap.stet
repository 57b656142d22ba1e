// Chooses the items that a touch can snap to.
import ./layout { Mark }
import ./stops { Level, Stop, Stops }

// They're the level's stops, and the first items of the labels that are shown. A label that's
// deeper than the level still has to lead to its own section, and the pixels below it can't go
// back past that.
pub fn snap_stops(stops: [Stop], level: Level, marks: [Mark], item_count: Size) -> Stops {
  var kept = stops.filter(stop => stop.level <= level)
  for mark in marks {
    if mark.kind is :label(_) and mark.path.size > level {
      kept.push(Stop { item: mark.first_item, level })
    }
  }

  Stops.new(kept, item_count)
}
