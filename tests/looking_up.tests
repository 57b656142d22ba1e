// Finding the mark and the sections for an item, and the section at a path.
import ./generated { Case }
import ./photos { photo_rail }

test "the mark to highlight is the innermost label or dot that has the item" {
  rail = photo_rail()
  expect rail.marks.map(mark => (mark.kind, Int(mark.start))) == [
    (:label("2025"), 0),
    (:label("2026"), 18),
    (:label("Feb"), 36),
    (:dot, 70),
    (:label("Undated"), 82),
  ]
  expect [3, 43, 50_050, 50_144].map(item => rail.mark_of(item)) == [0, 2, 3, 4]
}

test "there's no mark to highlight on a rail with none, or for an item that doesn't exist" {
  expect photo_rail(5).marks.is_empty()
  expect photo_rail(5).mark_of(each(3, 43, 50_050, 50_144)) is none
  expect photo_rail().mark_of(each(Int.min_value(), -1, 50_145, Int.max_value())) is none
}

test "the mark to highlight is the one that a scan finds" (case: Case) {
  rail = case.rail() else return
  for item in case.edge_items() {
    innermost = rail.marks
      .filter(mark => mark.first_item <= item < mark.first_item + mark.item_count)
      .max_by(mark => mark.path.size)
    expect rail.mark_of(item).map(at => rail.marks[at].path) == innermost?.path
  }
}
