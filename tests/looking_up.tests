// Finding the mark and the sections for an item, and the section at a path.
import indexrail { Rail, Section, SectionInfo, lay_out }
import ./generated { Case }
import ./helpers { photo_rail, picture }

test "the mark to highlight is the innermost label or dot that has the item" {
  rail = photo_rail()
  expect picture(rail) == "2025@0 2026@18 Feb@36 •@70 Undated@82"
  expect [3, 43, 50_050, 50_144].map(item => rail.mark_of(item)) == [0, 2, 3, 4]
}

test "there's no mark to highlight on a rail with none, or for an item that doesn't exist" {
  expect photo_rail(5).marks.is_empty()
  expect photo_rail(5).mark_of(each(3, 43, 50_050, 50_144)) is none
  expect photo_rail().mark_of(each(Int.min_value(), -1, 50_145, Int.max_value())) is none
}

test "the mark to highlight is the one that a scan finds" (case: Case) {
  rail = case.rail() else return
  for item in case.edge_items() {
    innermost = rail.marks
      .filter(mark => mark.first_item <= item < mark.first_item + mark.item_count)
      .max_by(mark => mark.path.size)
    expect rail.mark_of(item).map(at => rail.marks[at].path) == innermost?.path
  }
}

fn names_of(rail: Rail, item: Int) -> Text? {
  rail.sections_of(item).map(sections => sections.map(section => section.name).join(" "))
}

test "an item's sections go from the major to the innermost, with or without marks" {
  rail = photo_rail(each(100, 5))
  expect rail.sections_of(50_045) == [
    SectionInfo { name: "2026", path: [1], first_item: 43, item_count: 50_097 },
    SectionInfo { name: "Mar", path: [1, 2], first_item: 50_043, item_count: 7 },
  ]

  expect names_of(rail, 42) == "2025 Dec"
  expect names_of(rail, 43) == "2026 Feb"
  expect names_of(rail, 50_144) == "Undated"
}

test "an item that doesn't exist has no sections" {
  rail = photo_rail(each(100, 5))
  expect rail.sections_of(each(Int.min_value(), -1, 50_145, Int.max_value())) is none
}

test "a path gives its section, with or without marks" {
  rail = photo_rail(each(100, 5))
  expect rail.section_at([1, 3])
    == SectionInfo { name: "Apr", path: [1, 3], first_item: 50_050, item_count: 90 }
  expect rail.section_at([1])
    == SectionInfo { name: "2026", path: [1], first_item: 43, item_count: 50_097 }
}

test "a path to no section, or to an empty one, gives none" {
  paths: List<List<Int>> = [
    [1, 0],
    [2, 0],
    [3],
    [],
    [1, 4],
    [1, 3, 0],
    [3, 0],
    [-1],
    [1, -1],
    [-1, 1],
    [Int.max_value()],
  ]
  for path in paths { expect photo_rail().section_at(path) is none }
}

test "a dot's path gives the first section of its run" {
  rail = photo_rail()
  expect rail.section_at(rail.marks[3].path)?.name == "Mar"
}

test "a group of empty sections is passed over, and still counts in paths" {
  empty = Section.group("empty", 10, [Section("none", 10, 0)])
  rail = try lay_out([empty, Section("A", 10, 1), empty, Section("B", 10, 1), empty], 100)
  expect rail.sections_of(1) == [SectionInfo { name: "B", path: [3], first_item: 1, item_count: 1 }]
  expect rail.section_at([2]) is none and rail.section_at([2, 0]) is none
}

test "an item's sections are those that a scan finds" (case: Case) {
  rail = case.rail() else return
  sections = case.sections_with_items()
  for item in case.edge_items() {
    holders = sections.filter(each => each.first_item <= item < each.first_item + each.item_count)
    expect rail.sections_of(item) == if holders.is_empty() { none } else { some(holders) }
  }
}

test "a path's section is the one that a scan finds" (case: Case) {
  rail = case.rail() else return
  sections = case.sections_with_items()
  for entry in case.outline() {
    for path in [entry.path, entry.path + [0]] {
      expect rail.section_at(path) == sections.first_where(section => section.path == path)
    }
  }
}
