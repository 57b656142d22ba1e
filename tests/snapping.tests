// Snapping a touch to the beginning of its section.
import indexrail { FineControl, Level, Rail, Section, Style, lay_out }
import sim
import tasks
import ../demo/samples
import ./generated { Case, Coordinate, Depth, Distance }
import ./helpers { contacts_rail, items_along, items_at, photo_rail, picture, rail_of }

test "a touch below a letter leads to its first item" {
  expect picture(contacts_rail()) == "A@0 C@16 •@42 G@54"
  expect items_at(contacts_rail(), [15, 16, 37, 68]) == [0, 60, 60, 380]
  expect items_at(contacts_rail(none), [15, 16, 37, 68]) == [45, 60, 330, 446]
}

test "a snap level below 1 is refused" {
  sim.allow_panics(1)
  snap_level = each(0, -1)
  expect tasks.isolated(() => Style { snap_level }) fails tasks.StopReport { .. }
}

test "a touch snaps to a section that has no label" {
  expect items_at(contacts_rail(), [38, 41, 42, 48, 49, 53]) == [360, 360, 365, 365, 373, 373]
}

test "the last pixel and touches off either end don't snap" {
  expect items_at(contacts_rail(), [-1, 69, 70]) == [0, 479, 479]
  expect items_at(contacts_rail(), [Int.min_value(), Int.max_value()]) == [0, 479]
}

test "thumbs follow where the snapped touches lead" {
  rail = contacts_rail()
  expect [59, 359, 370, 478, 479].filter_map(item => rail.position_of(item)) == [0, 16, 42, 54, 69]
}

test "a touch snaps to whole years, or to whole months" {
  expect picture(photo_rail(60, 1)) == "2025@0 2026@18 Undated@42"
  expect items_at(photo_rail(60, 1), [15, 41, 58]) == [0, 43, 50_140]
  expect items_at(photo_rail(60, each(2, 9, Int.max_value())), [15, 41, 58]) == [3, 43, 50_140]
  expect items_at(photo_rail(100, 2), [66, 68, 69, 98]) == [43, 50_043, 50_050, 50_140]
}

test "a rail with no marks snaps too" {
  rail = photo_rail(5, 1)
  expect rail.marks.is_empty()
  expect items_at(rail, [0, 1, 2, 3, 4]) == [0, 43, 43, 43, 50_144]
}

test "all the room of the hidden months leads to their year" {
  months = [("Jan", 400), ("Feb", 400), ("Mar", 1), ("Apr", 1)]
  year = Section.group("2026", 14, months.map(((name, count)) => Section(name, 10, count)))
  style = Style { proportional_percent: 100, snap_level: 1 }
  rail = try lay_out([year, Section("Undated", 14, 5)], 104, style)
  expect picture(rail) == "2026@0 Undated@86"
  expect items_at(rail, [47, 48, 57, 77, 78, 85, 86]) == [0, 0, 0, 0, 0, 0, 802]
}

// It has room to label many of the months.
fn demo_rail_by_years() -> Rail {
  rail_of(samples.photos(14, 10), 600, Style { snap_level: 1 })
}

test "a rail that snaps to years shows no month, and leads to none" {
  rail = demo_rail_by_years()
  expect items_at(rail, [59, 60, 240, 241, 460, 491, 598, 599])
    == [0, 3, 14_603, 20_833, 20_833, 20_833, 85_123, 101_132]
  expect picture(rail) == "1998@0 2023@60 2024@163 2025@241 2026@492"
}

test "an item in a hidden month has its year's mark and thumb, and its month's name and stops" {
  rail = demo_rail_by_years()
  expect (try rail.sections_of(83_907)).map(section => section.name) == ["2025", "Sep"]
  expect rail.mark_of(83_907) == 3 and rail.next_stop(83_907) == 83_963
  expect [83_907, 101_131, 101_132].filter_map(item => rail.position_of(item)) == [241, 492, 599]
}

fn calendar_rail(snap_level: Level) -> Rail {
  months = [
    Section.group("Jan", 10, [Section("1", 8, 20), Section("2", 8, 30)]),
    Section.group("Feb", 10, [Section("1", 8, 10), Section("2", 8, 40)]),
  ]

  rail_of([Section.group("2026", 14, months)], 118, Style { snap_level })
}

test "a rail that snaps to months shows no day, and one that snaps to days does" {
  expect picture(calendar_rail(2)) == "2026@0 Jan@18 Feb@68"
  expect items_at(calendar_rail(2), [50, 67, 100, 117]) == [0, 0, 50, 99]
  expect picture(calendar_rail(3)) == "2026@0 Jan@18 1@32 2@48 Feb@68 1@82 2@94"
  expect items_at(calendar_rail(3), [50, 67, 100, 117]) == [20, 20, 60, 99]
}

// It has room for the year's label and one dot.
fn short_calendar_rail(snap_level: Level) -> Rail {
  months = [("Jan", 20, 30), ("Feb", 10, 40), ("Mar", 5, 15)].map(((name, first, second)) => {
    Section.group(name, 10, [Section("1", 8, first), Section("2", 8, second)])
  })

  rail_of([Section.group("2026", 14, months)], 30, Style { snap_level })
}

test "under one dot, touches and thumbs snap to months, to days or to the year" {
  for (snap_level, marks, items, thumb) in [
    (2, "2026@0 •@20", [0, 50, 50, 100, 119], 23),
    (3, "2026@0 •@20", [20, 50, 60, 105, 119], 24),
    (1, "2026@0", [0, 0, 0, 0, 119], 0),
  ] {
    rail = short_calendar_rail(snap_level)
    expect picture(rail) == marks
    expect items_at(rail, [22, 23, 27, 28, 29]) == items
    expect rail.position_of(99) == thumb
  }
}

test "a list that begins with empty sections snaps, and they still count in paths" {
  majors = [
    Section("2024", 14, 0),
    Section.group("2025", 14, [Section("Nov", 10, 0), Section("Dec", 10, 40)]),
    Section("Undated", 14, 10),
  ]

  rail = rail_of(majors, 100, Style { snap_level: 2 })
  expect picture(rail) == "2025@0 Dec@18 Undated@65"
  expect rail.marks.map(mark => mark.path) == [[1], [1, 1], [2]]
  expect items_at(rail, [64, 65, 98, 99]) == [0, 40, 40, 49]
  expect rail.mark_of(0) == 1 and rail.previous_stop(39) == 0
}

test "the longest rail and list snap" {
  sections = [Section("A", 1, 1 << 55), Section("B", 1, 1 << 55)]
  rail = try lay_out(sections, 0x7fff_ffff, Style { snap_level: 1 })
  expect items_at(rail, [1 << 29, 0x7fff_fffd, 0x7fff_fffe]) == [0, 1 << 55, (1 << 56) - 1]
}

fn snapping_rail(case: Case, snap_level: Level) -> Rail? {
  lay_out(case.sections(), case.length, Style { ..case.style(), snap_level })
}

// The same list, except that its sections at the level hold their items directly.
fn cut_at(level: Int, sections: [Section]) -> List<Section> {
  sections.map(section => if level == 1 or section.children.is_empty() {
    Section(section.name, section.label_size, section.item_count)
  } else {
    Section.group(section.name, section.label_size, cut_at(level - 1, section.children))
  })
}

// The rail of that list, with no snap level.
fn cut_rail(case: Case, level: Level) -> Rail? {
  lay_out(cut_at(level, case.sections()), case.length, case.style())
}

test "a touch goes back to the stop that a scan finds" (case: Case, level: Depth) {
  cut = cut_rail(case, level) else return
  rail = try snapping_rail(case, level)
  stops = case.stops(level)
  for position in -1..=case.length {
    item = cut.item_at(position)
    stop = try stops.last_where(each => each <= item)
    expect rail.item_at(position) == if 0 <= position < case.length - 1 { stop } else { item }
  }
}

test "a snapped touch begins a section of its level, stays in its own, and never goes backward" (
  case: Case,
  level: Depth,
) {
  plain = case.rail() else return
  rail = try snapping_rail(case, level)
  sections = case.sections_with_items().filter(section => section.path.size <= level)
  for position in 0..case.length - 1 {
    item = rail.item_at(position)
    expect item <= rail.item_at(position + 1)
    expect sections.any(section => section.first_item == item)
    for section in sections {
      (first, end) = (section.first_item, section.first_item + section.item_count)
      expect (first <= item < end) == (first <= plain.item_at(position) < end)
    }
  }
}

test "with a snap level, a label leads to its first item, and a dot into its own run" (
  case: Case,
  level: Depth,
) {
  rail = snapping_rail(case, level) else return
  for mark in rail.marks {
    reach = if mark.kind is :dot { mark.item_count } else { 1 }
    for position in mark.start..mark.end() {
      expect mark.first_item <= rail.item_at(position) < mark.first_item + reach
    }
  }
}

test "a thumb is at the first touch that gets nearest to its item" (case: Case, level: Depth) {
  rail = snapping_rail(case, level) else return
  touched = List.filled_by(case.length, position => rail.item_at(position))
  for item in case.edge_items().filter(item => 0 <= item < rail.item_count()) {
    expect rail.position_of(item) == touched.find(try touched.last_where(each => each <= item))
  }
}

test "a snap level hides the marks that are deeper, and changes no other" (
  case: Case,
  level: Depth,
) {
  plain = case.rail() else return
  rail = try snapping_rail(case, level)
  cut = try cut_rail(case, level)
  expect rail.marks == plain.marks.filter(mark => mark.path.size <= level)
  for item in case.edge_items() { expect rail.mark_of(item) == cut.mark_of(item) }
}

test "snapping changes no lookup or step" (case: Case, level: Depth, step_level: Depth?) {
  plain = case.rail() else return
  rail = try snapping_rail(case, level)
  for item in case.edge_items() {
    expect rail.sections_of(item) == plain.sections_of(item)
    expect rail.next_stop(item, step_level) == plain.next_stop(item, step_level)
    expect rail.previous_stop(item, step_level) == plain.previous_stop(item, step_level)
  }
}

test "a drag snaps when it starts, and while it's near the rail" {
  var drag = contacts_rail().start_drag(30)
  expect drag.item() == 60
  expect items_along(edit drag, [37, 43, 41], 40) == [60, 365, 360]
  expect items_along(edit drag, [68, 69, 68], -40) == [380, 479, 380]
}

test "fine control goes on from the snapped item, and back on the rail the list waits" {
  var drag = contacts_rail().start_drag(30)
  expect items_along(edit drag, [38, 46], 240) == [61, 62]
  expect items_along(edit drag, [45, 37], 0) == [62, 60]
}

test "the section zone steps from the snapped item, by its own level" {
  var drag = photo_rail(100, 1).start_drag(70, FineControl { section_reach: 120, level: 2 })
  expect drag.item() == 43
  expect items_along(edit drag, [82, 94], 100) == [50_043, 50_050]
}

test "fine control on a rail that snaps to years goes at the whole year's speed" {
  var drag = demo_rail_by_years().start_drag(460)
  expect drag.item() == 20_833
  expect drag.move_to(468, 240) == 20_834
  expect drag.move_to(469, 41) == 20_962
  expect items_along(edit drag, [480, 492], 0) == [20_962, 85_123]
}

test "the section zone stops at months that the snap level hides" {
  var drag = demo_rail_by_years().start_drag(460, FineControl { section_reach: 120 })
  expect drag.move_to(472, 100) == 20_983
}

test "a list that's too long for a constant snaps by one level, and steps by another" {
  major = Section.group("major", 14, List.filled(300, Section("minor", 10, 5)))
  rail = rail_of(List.filled(100, major), 1800, Style { snap_level: 1 })

  var by_minors = rail.start_drag(917, FineControl { section_reach: 120 })
  expect by_minors.item() == 75_000
  expect by_minors.move_to(941, 100) == 75_010 and by_minors.move_to(949, 240) == 75_011

  var by_majors = rail.start_drag(917, FineControl { section_reach: 120, level: 1 })
  expect by_majors.move_to(941, 100) == 78_000 and by_majors.move_to(949, 240) == 78_001
}

test "far from the rail, a finger still stops on every item" {
  var drag = contacts_rail().start_drag(0)
  for item in 0..480 { expect drag.move_to(8 * item, 240) == item }
}

test "near the rail, a drag goes where a snapped touch does, unless that's against the finger" (
  case: Case,
  level: Depth,
  start: Coordinate,
  moves: List<(i8, Distance)>,
) {
  rail = snapping_rail(case, level) else return
  var drag = rail.start_drag(start, FineControl { section_reach: 120 }), position = Int(start)
  expect drag.item() == rail.item_at(start)
  for (travel, distance) in moves {
    before = drag.item()
    position += travel
    after = drag.move_to(position, distance)
    expect after == before or (after - before).sign() == Int(travel).sign()
    if distance.abs() > 40 { continue }

    touched = rail.item_at(position)
    expect after == if (touched - before).sign() == Int(travel).sign() { touched } else { before }
  }
}

test "off the rail, a drag has the speeds of a list that ends at the snap level" (
  case: Case,
  level: Depth,
  moves: List<(i8, Distance)>,
) {
  other_rail = cut_rail(case, level) else return
  rail = try snapping_rail(case, level)

  // At either end, both drags start on the same item.
  var position = each(0, Int(case.length))
  var other = other_rail.start_drag(position), drag = rail.start_drag(position)
  for (travel, distance) in moves.filter(move => move.1.abs() > 40) {
    position += travel
    expect drag.move_to(position, distance) == other.move_to(position, distance)
  }
}

test "snapping changes no step in the section zone" (
  case: Case,
  level: Depth,
  step_level: Depth?,
  travels: List<i8>,
) {
  plain_rail = case.rail() else return
  rail = try snapping_rail(case, level)

  control = FineControl { section_reach: 120, level: step_level }
  var position = each(0, Int(case.length))
  var plain = plain_rail.start_drag(position, control), drag = rail.start_drag(position, control)
  for travel in travels {
    position += travel
    expect drag.move_to(position, 100) == plain.move_to(position, 100)
  }
}
