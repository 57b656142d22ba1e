// Examples of which marks a list gets, where they go, and what touching them leads to.
import indexrail { Percent, Section, Style, TooManyItems, lay_out }
import ../demo/samples
import ./helpers { items_at, letters, picture, rail_of }

// With this gap, a letter takes 12 pixels and a dot takes 6.
fn tight(proportional_percent: Percent) -> Style {
  Style { proportional_percent, dot_size: 4, gap: 2 }
}

test "the blend moves the labels" {
  sections = letters([10, 70, 20])
  expect picture(rail_of(sections, 600, tight(0))) == "A@0 B@200 C@400"
  expect picture(rail_of(sections, 600, tight(50))) == "A@0 B@130 C@440"
  expect picture(rail_of(sections, 600, tight(100))) == "A@0 B@60 C@480"
}

test "a section of one item can be touched beside one of a billion" {
  rail = rail_of(letters([1, 1_000_000_000, 1]), 134, tight(100))
  expect picture(rail) == "A@0 B@12 C@122"
  expect items_at(rail, [9, 12, 21, 72, 122]) == [0, 1, 1, 500_000_001, 1_000_000_001]
  expect rail.position_of(500_000_001) == 72
  expect rail.position_of(1_000_000_000) == 121
}

test "a dot is centered in its run, and a finger scrolls through the run" {
  rail = rail_of(letters([5, 4, 4, 5]), 32, tight(0))
  expect picture(rail) == "A@0 •@13 D@20"
  expect List.filled_by(9, at => rail.item_at(12 + at)) == [5, 6, 7, 8, 9, 10, 11, 12, 13]
}

test "a dot has the room of its whole run" {
  sections = [Section("A", 10, 1), Section("B", 500, 1), Section("C", 500, 1), Section("D", 10, 1)]
  expect picture(rail_of(sections, 400, tight(50))) == "A@0 •@197 D@300"
}

test "an alphabet that doesn't fit is thinned out, and its marks still stand for every item" {
  alphabet = List.filled_by(26, at => Section("{Char('A' + u8(at))}", 12, 10))
  rail = rail_of(alphabet, 200)
  expect picture(rail)
    == "A@0 •@16 D@24 •@40 G@48 •@64 J@72 •@88 M@96 N@112 •@128 S@136 •@152 V@160 •@176 Z@184"
  expect rail.marks.sum(mark => mark.item_count) == 260
}

test "an empty section has no mark" {
  expect picture(rail_of(letters([0, 3, 0, 3, 0]), 100, tight(0))) == "B@0 D@50"
}

test "a rail that's too short for any mark still scrolls" {
  rail = rail_of(letters([50, 50]), 5, tight(50))
  expect rail.marks.is_empty()
  expect List.filled_by(6, at => rail.item_at(at)) == [0, 24, 49, 74, 99, 99]
}

test "there's no rail without items or length" {
  expect lay_out([], 100) is none
  expect lay_out(letters([0, 0]), 100) is none
  expect lay_out(letters([5]), 0) is none
}

test "an item that isn't in the list has no position" {
  rail = rail_of(letters([5]), 100, tight(50))
  expect rail.position_of(each(Int.min_value(), -1, 5, Int.max_value())) is none
}

test "the largest list fits the longest rail, and one more item is refused" {
  rail = rail_of(letters([1, (1 << 56) - 2, 1]), 0x7fff_ffff, tight(each(0, 50, 100)))
  expect rail.marks.map(mark => rail.item_at(mark.start)) == [0, 1, (1 << 56) - 1]
  expect lay_out(letters([1 << 56, 1]), 100) fails TooManyItems {}
}

fn two_years() -> List<Section> {
  [Section.group("2025", 20, letters([10, 10, 10])), Section.group("2026", 20, letters([1, 68, 1]))]
}

test "as the rail shrinks, minor labels go first, then their dots, and then major labels" {
  expect picture(rail_of(two_years(), 116, tight(0)))
    == "2025@0 A@22 B@34 C@46 2026@58 A@80 B@92 C@104"
  expect picture(rail_of(two_years(), 92, tight(0)))
    == "2025@0 •@22 B@28 •@40 2026@46 •@68 B@74 •@86"
  expect picture(rail_of(two_years(), 56, tight(0))) == "2025@0 •@22 2026@28 •@50"
  expect picture(rail_of(two_years(), 44, tight(0))) == "2025@0 2026@22"
  expect picture(rail_of(two_years(), 43, tight(0))) == "2025@0 •@29"
}

test "a large month keeps its room, and its small neighbors become dots" {
  expect picture(rail_of(two_years(), 200, tight(100)))
    == "2025@0 A@22 B@34 C@47 2026@60 •@82 B@88 •@194"
}

test "a month whose share is exactly enough for its label keeps it" {
  // Jan and Apr are each due 14 of the 48 pixels below the year's label.
  year = Section.group("2026", 14, [
    Section("Jan", 10, 20),
    Section("Feb", 10, 10),
    Section("Mar", 10, 10),
    Section("Apr", 10, 20),
  ])

  rail = rail_of([year], 66)
  expect picture(rail) == "2026@0 Jan@18 •@38 Apr@52"
}

test "one pixel short of room for twelve months, each run keeps to its share and seven are left" {
  year = Section.group("year", 14, List.filled_by(12, at => Section("{at + 1}", 10, 100)))
  expect picture(rail_of([year], 186))
    == "year@0 1@18 2@32 3@46 4@60 5@74 6@88 7@102 8@116 9@130 10@144 11@158 12@172"
  expect picture(rail_of([year], 185))
    == "year@0 1@18 •@34 3@45 4@59 •@76 6@87 7@101 •@118 9@129 •@146 11@157 •@174"
}

test "where room is tight, a quiet month may be labeled while a busy one is under a dot" {
  photos = samples.photos(14, 10)
  rail = rail_of(photos, 300, Style { proportional_percent: 100 })
  expect picture(rail).contains(" 2023@18 •@36 Dec@44 2024@")
  expect rail.marks.first_where(mark => mark.start == 36)?.item_count == 13_780
  expect picture(rail_of(photos, 300)).contains(" 2023@30 •@48 Jun@56 •@71 2024@")
}

test "a hundred small sections can't squeeze one that has most of the items" {
  children = [Section("Large", 10, 1000)] + List.filled(100, Section("small", 10, 1))
  rail = rail_of([Section.group("All", 14, children)], 318, Style { proportional_percent: 100 })
  expect picture(rail) == "All@0 Large@18 small@291 •@307"
}

// The room that the busy day gets in a month of quiet ones, which have 10 items each.
fn room_of_busy_day(day: Size, item_count: Size, room: Int) -> Int {
  days = List.filled_by(31, at => Section("day", 10, if at == day { item_count } else { 10 }))
  style = Style { proportional_percent: 100 }
  rail = rail_of([Section.group("May", 14, days)], 18 + room, style)
  top = rail.position_of(10 * day) else panic("it's an item")
  bottom = rail.position_of(10 * day + item_count) else panic("it's an item")
  bottom - top
}

test "the labels of quiet days take no room from a busy one" {
  expect room_of_busy_day(15, 600, 810) == 540  // It has two thirds of the items.
  expect room_of_busy_day(29, 100, 320) == 80   // It has a quarter of them.
}

test "small sections become dots at any depth, since only the top level is major" {
  var sections = letters([1, 1, 96, 1, 1])
  depth = each(1..=8)
  for _ in 0..depth { sections = [Section.group("group", 10, sections)] }

  top = 12 * depth
  rail = rail_of(sections, top + 100, tight(100))
  expect rail.marks.size == depth + 3
  expect picture(rail).ends_with("group@{top - 12} •@{top} C@{top + 6} •@{top + 94}")
}

test "the blend moves minor labels as it does major ones" {
  year = Section.group("2026", 10, letters([10, 70, 20]))
  expect picture(rail_of([year], 612, tight(0))) == "2026@0 A@12 B@212 C@412"
  expect picture(rail_of([year], 612, tight(50))) == "2026@0 A@12 B@142 C@452"
  expect picture(rail_of([year], 612, tight(100))) == "2026@0 A@12 B@72 C@492"
}

test "a year and its first month lead to the same item, whose thumb is at the year" {
  rail = rail_of(two_years(), 116, tight(0))
  expect rail.item_at(each(58..90)) == 30
  expect rail.position_of(30) == 58
}

test "sections nest to any depth" {
  month = Section.group("May", 10, letters([0, 2, 3]))
  rail = rail_of([Section("Undated", 10, 7), Section.group("2026", 10, [month])], 96, tight(0))
  expect picture(rail) == "Undated@0 2026@48 May@60 B@72 C@84"
  expect rail.marks[4].path == [1, 0, 2] and rail.item_at(84) == 9
}

test "a group with too many items is refused" {
  expect Section.group("all", 10, letters([1 << 56, 1])) fails TooManyItems {}
  expect "{TooManyItems {}}".starts_with("the sections have more than 2^56 items")
}
