// The end of the rail: where its last scrolling stretch leads, and where the last items' thumbs go.
import indexrail { Rail, Section, Style }
import ./generated { Case }
import ./helpers { items_at, picture, rail_of }

const terminal = Style { dot_size: 1, gap: 0 }

fn three_days() -> List<Section> { ["Mon", "Tue", "Wed"].map(day => Section(day, 1, 50_000)) }

fn is_last_pixel_labeled(rail: Rail) -> Bool {
  rail.marks.any(mark => mark.kind is :label(_) and mark.end() == rail.length())
}

test "a crowded last section scrolls from its first item to its last" {
  rail = rail_of([Section("A", 10, 1000)], 100)
  expect items_at(rail, [10, 11, 55, 98, 99, 100]) == [0, 11, 505, 987, 999, 999]
  expect rail.position_of(998) == 98
  expect rail.position_of(999) == 99
}

test "a terminal's bottom row leads to the last line of a log" {
  rail = rail_of(three_days(), 24, terminal)
  expect picture(rail) == "Mon@0 Tue@8 Wed@16"
  expect items_at(rail, [15, 17, 20, 23]) == [92_857, 100_000, 124_999, 149_999]
  expect rail.position_of(149_999) == 23

  var drag = rail.start_drag(16)
  expect drag.move_to(23, 0) == 149_999
}

test "a label on the last pixel still leads to its first item, and has the last item's thumb" {
  rail = rail_of(three_days(), 3, terminal)
  expect picture(rail) == "Mon@0 Tue@1 Wed@2"
  expect items_at(rail, [2, 3]) == [100_000, 149_999]
  expect rail.position_of(149_999) == 2
}

test "a last dot scrolls through all of its room, even with an empty section after it" {
  months = List.filled(12, Section("month", 10, 100))
  rail = rail_of([Section.group("2026", 14, months), Section("2027", 14, 0)], 30)
  expect picture(rail) == "2026@0 •@20"
  expect items_at(rail, [18, 24, 29]) == [0, 654, 1199]
}

test "a sparse last section gives each item an equal part of its room" {
  rail = rail_of([Section("A", 10, 3)], 100)
  expect items_at(rail, [39, 40, 69, 70, 99]) == [0, 1, 1, 2, 2]
  expect rail.position_of(2) == 70
}

test "a stretch of one pixel leads to the last item, unless it's at position 0" {
  sections = [Section("A", 10, 1000)]
  expect rail_of(sections, 1, each(Style {}, terminal)).item_at(0) == 0
  expect items_at(rail_of(sections, 2), [0, 1]) == [0, 999]
  expect items_at(rail_of(sections, 11, Style { gap: 1 }), [9, 10]) == [0, 999]
}

test "so does a last dot of one pixel, which leaves its first item no pixel" {
  rail = rail_of(three_days(), 2, terminal)
  expect picture(rail) == "Mon@0 •@1"
  expect items_at(rail, [0, 1]) == [0, 149_999]
  expect rail.position_of(50_000) == 0
}

test "a rail of one pixel has every thumb at 0" {
  rail = rail_of([Section("A", 10, 1000)], 1, each(Style {}, terminal))
  expect rail.position_of(each(0, 1, 999)) == 0
}

test "the last pixel leads to the last item, unless a label covers it or it's the only one" (
  case: Case,
) {
  rail = case.rail() else return
  if case.length == 1 or is_last_pixel_labeled(rail) { return }
  expect rail.item_at(case.length - 1) == rail.item_count() - 1

  var drag = rail.start_drag(0)
  expect drag.move_to(case.length - 1, 40) == rail.item_count() - 1
}

test "the last item's thumb is on the rail, at the first position that gets as far as any" (
  case: Case,
) {
  rail = case.rail() else return
  items = List.filled_by(case.length, position => rail.item_at(position))
  expect rail.position_of(rail.item_count() - 1) == items.find(items[case.length - 1])
}

test "a touch past the end agrees with its thumb, apart from the two exceptions" (case: Case) {
  rail = case.rail() else return
  if case.length == 1 or is_last_pixel_labeled(rail) { return }
  item = rail.item_at(case.length)
  expect rail.position_of(item) is some(thumb) and rail.item_at(thumb) == item
}
