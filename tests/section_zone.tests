// Dragging section by section, a little way off the rail.
import indexrail { Drag, FineControl, Level, Section, lay_out }
import sim
import tasks
import ./generated { Case, Coordinate, Depth }
import ./helpers { items_along, photo_rail }

fn drag_from_top(level: Level? = none) -> Drag {
  photo_rail().start_drag(0, FineControl { section_reach: 120, level })
}

test "each whole section travel takes one step, and the rest is kept" {
  var drag = drag_from_top()
  expect items_along(edit drag, [11, 12, 11, 41, 28, 24], 100) == [0, 3, 3, 50_043, 50_043, 43]
}

test "steps past the last stop of a level are spent" {
  var drag = drag_from_top(1)
  expect items_along(edit drag, [12, 1000, 992, 984], 100) == [43, 50_140, 50_140, 43]
}

test "leaving the zone clears the tally, and fine control starts from the middle of a stop" {
  var drag = drag_from_top()
  expect drag.move_to(11, 120) == 0
  expect drag.move_to(11, 121) == 0
  expect drag.move_to(22, -120) == 0
  expect drag.move_to(23, 41) == 3
  expect items_along(edit drag, [20, 31], 240) == [3, 4]
  expect drag.move_to(19, 100) == 3
}

test "back on the rail after some steps, the list waits for the finger" {
  var drag = drag_from_top()
  expect drag.move_to(36, 100) == 50_043
  expect items_along(edit drag, [50, 68], 40) == [50_043, 50_049]
}

test "a move on the rail clears the tally too" {
  var drag = drag_from_top()
  expect drag.move_to(11, 100) == 0 and drag.move_to(11, 40) == 0
  expect items_along(edit drag, [22, 23], 100) == [0, 3]
}

test "a step with no stop to go to leaves fine control where it was in its item" {
  var drag = drag_from_top()
  expect drag.move_to(60, 100) == 50_140
  expect drag.move_to(78, 240) == 50_142

  var rested = copy drag
  expect drag.move_to(102, 100) == 50_142
  for travel in 1..40 {
    expect drag.move_to(102 + travel, 240) == rested.move_to(78 + travel, 240)
  }
}

test "a reach that's no more than near makes no zone" {
  var plain = photo_rail().start_drag(55)
  var drag = photo_rail().start_drag(55, FineControl { section_reach: each(20, 40) })
  distance = each(20, 40, 41)
  expect drag.move_to(62, distance) == plain.move_to(62, distance)
}

fn is_refused(section_reach: Int, section_travel: Int, level: Int) -> Bool {
  _ = tasks.isolated(() => FineControl { section_reach, section_travel, level }) catch _ {
    return true
  }

  false
}

test "a reach that isn't less than far is refused, and so are a travel of 0 and a level of 0" {
  sim.allow_panics(4)
  expect not is_refused(239, 1, 1)
  expect is_refused(240, 1, 1)
  expect is_refused(-1, 1, 1)
  expect is_refused(239, 0, 1)
  expect is_refused(239, 1, 0)
}

test "the wildest moves in the zone stop at the last section and the first" {
  rail = try lay_out([Section("A", 1, 1 << 55), Section("B", 1, 1 << 55)], each(1, 0x7fff_ffff))
  control = FineControl { section_reach: 120, section_travel: each(1, 12, 0x7fff_ffff) }
  var drag = rail.start_drag(Int.min_value(), control)
  expect drag.move_to(Int.max_value(), 100) == 1 << 55
  expect drag.move_to(Int.min_value(), -100) == 0
}

type SectionTravel = Int where 1 <= it <= 40

// With the default near and a reach of 120, these are the edges of each kind of drag.
table Place  | distance: Int | is_in_zone: Bool {
  on_rail    | 0             | false
  near_edge  | -40           | false
  zone_start | 41            | true
  zone_left  | -100          | true
  zone_end   | 120           | true
  past_zone  | -121          | false
  finest     | 240           | false
}

test "a drag takes its steps as a plain tally does, and never moves against the finger" (
  case: Case,
  section_travel: SectionTravel,
  level: Depth?,
  start: Coordinate,
  moves: List<(i8, Place)>,
) {
  rail = case.rail() else return
  stops = case.stops(level)
  var drag = rail.start_drag(start, FineControl { section_reach: 120, section_travel, level })
  var position = Int(start), tally = 0
  for (travel, place) in moves {
    var item = drag.item()
    position += travel
    after = drag.move_to(position, place.distance)
    expect after == item or (after - item).sign() == Int(travel).sign()
    if not place.is_in_zone {
      tally = 0
      continue
    }

    tally += travel
    while tally >= section_travel {
      tally -= section_travel
      item = stops.first_where(stop => stop > item) else item
    }

    while tally <= -section_travel {
      tally += section_travel
      item = stops.last_where(stop => stop < item) else item
    }

    expect after == item
  }
}

test "outside the zone, a drag is the same as one with no zone" (
  case: Case,
  start: Coordinate,
  moves: List<(i8, Place)>,
) {
  rail = case.rail() else return
  var plain = rail.start_drag(start)
  var drag = rail.start_drag(start, FineControl { section_reach: 120 })
  var position = Int(start)
  for (travel, place) in moves.filter(move => not move.1.is_in_zone) {
    position += travel
    expect drag.move_to(position, place.distance) == plain.move_to(position, place.distance)
  }
}
