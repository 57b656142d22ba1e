// Chooses the items that a touch can snap to.
import ./layout { Mark }
import ./stops { Level, Stop, Stops, has_stop }

// They're the level's stops, and the first items of the labels that are shown. A label that's
// deeper than the level still has to lead to its own section, and the pixels below it can't go
// back past that.
pub fn snap_stops(stops: [Stop], level: Level, marks: [Mark], item_count: Size) -> Stops {
  proved require every stop in stops { stop.item < item_count }
  proved require every mark in marks { mark.first_item < item_count }
  claim every item: Int {
    result.has(item, none) == (has_stop(stops, item, level) or has_deeper_label(marks, item, level))
  }

  var kept = stops.filter(stop => stop.level <= level)
  for done, mark in marks {
    invariant every item: Int {
      has_stop(kept, item, none)
        == (has_stop(stops, item, level) or has_deeper_label(marks[..done], item, level))
    }

    if mark.kind is :label(_) and mark.path.size > level {
      kept.push(Stop { item: mark.first_item, level })
    }
  }

  Stops.new(kept, item_count)
}

// Whether a label that's deeper than the level has this first item.
pub spec fn has_deeper_label(marks: [Mark], item: Int, level: Int) -> Bool {
  any mark in marks {
    mark.kind is :label(_) and mark.path.size > level and mark.first_item == item
  }
}
