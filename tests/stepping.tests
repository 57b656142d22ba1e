// Going to the next section or the previous one.
import indexrail { Level, Rail, Section, lay_out }
import sim
import tasks
import ./generated { Case, Depth }
import ./helpers { photo_rail }

fn stops_after_first(rail: Rail, level: Level?) -> List<Int> {
  var visited = List<Int>()
  while rail.next_stop(visited.last() else 0, level) is some(stop) { visited.push(stop) }
  visited
}

test "next visits every section of its level that has items, with or without marks" {
  rail = photo_rail(each(100, 5))
  levels: List<Level?> = [none, 2, 9, Int.max_value()]
  for level in levels {
    expect stops_after_first(rail, level) == [3, 43, 50_043, 50_050, 50_140]
  }

  expect stops_after_first(rail, 1) == [43, 50_140]
}

test "from the middle of a section, previous goes to its beginning" {
  rail = photo_rail(each(100, 5))
  expect rail.previous_stop(50_045) == 50_043
  expect rail.previous_stop(50_045, 1) == 43
  expect rail.previous_stop(50_144) == 50_140
}

test "there's no stop beyond either end, or from an item that doesn't exist" {
  rail = photo_rail()
  expect rail.previous_stop(0) is none and rail.next_stop(50_144) is none

  item = each(Int.min_value(), -1, 50_145, Int.max_value())
  expect rail.next_stop(item) is none and rail.previous_stop(item) is none
}

test "a level below 1 is refused" {
  sim.allow_panics(2)
  rail = photo_rail()
  level = each(0, -1)
  expect tasks.isolated(() => rail.next_stop(3, level)) fails tasks.StopReport { .. }
  expect tasks.isolated(() => rail.previous_stop(3, level)) fails tasks.StopReport { .. }
}

test "steps reach all 180 months of 15 years" {
  year = Section.group("year", 14, List.filled(12, Section("month", 10, 1000)))
  rail = try lay_out(List.filled(15, year), 600)
  expect stops_after_first(rail, none) == List.filled_by(179, month => 1000 * (month + 1))
}

test "steps cross the largest list" {
  rail = try lay_out(
    [Section("A", 1, 1), Section("B", 1, (1 << 56) - 2), Section("C", 1, 1), Section("D", 1, 0)],
    100,
  )
  expect stops_after_first(rail, none) == [1, (1 << 56) - 1]
  expect rail.previous_stop((1 << 56) - 1) == 1
}

test "next and previous give the stops that a scan finds" (case: Case, level: Depth?) {
  rail = case.rail() else return
  stops = case.stops(level)
  for item in case.edge_items().filter(item => 0 <= item < rail.item_count()) {
    expect rail.next_stop(item, level) == stops.first_where(stop => stop > item)
    expect rail.previous_stop(item, level) == stops.last_where(stop => stop < item)
  }
}
