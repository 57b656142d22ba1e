// Tries the rules on generated lists, using only what a caller can see.
import indexrail { Mark, Rail, Section, lay_out }
import ./generated { Case, items_before, items_under }
import ./helpers { bottom_of }

fn parent_of(path: [Size]) -> [Size] { path[..path.size - 1] }

fn marks_under(rail: Rail, parent: [Size]) -> List<Mark> {
  rail.marks.filter(mark => parent_of(mark.path) == parent)
}

test "moving down the rail goes from the first item to the last, and never backward" (case: Case) {
  rail = case.rail() else return
  items = List.filled_by(case.length + 1, position => rail.item_at(position))
  expect items.is_sorted()
  expect items.first() == 0 and items.last() == items_under(case.outline(), []) - 1
}

test "every pixel of a label leads to the first item of its section" (case: Case) {
  rail = case.rail() else return
  outline = case.outline()
  for mark in rail.marks {
    :label(name) = mark.kind else continue
    first_item = items_before(outline, mark.path)
    expect name == mark.path.map(index => "{index}").join("/")
    expect outline.any(entry => entry.path == mark.path and entry.label_size == mark.size)
    expect mark.item_count == items_under(outline, mark.path) and mark.item_count > 0
    for position in mark.start..mark.end() { expect rail.item_at(position) == first_item }
  }
}

test "marks keep their gaps, and stay on the rail" (case: Case) {
  rail = case.rail() else return
  var clear_from = 0
  for mark in rail.marks {
    expect mark.start >= clear_from
    clear_from = mark.start + mark.size + case.gap
  }

  expect clear_from <= case.length
}

test "a minor mark is shown only with its parent's label" (case: Case) {
  rail = case.rail() else return
  for mark in rail.marks.filter(mark => mark.path.size > 1) {
    expect rail.marks.any(other => other.kind is :label(_) and other.path == parent_of(mark.path))
  }
}

test "the major marks are those of a list that has no minor sections" (case: Case) {
  rail = case.rail() else return
  majors = case.sections().map(major => Section(major.name, major.label_size, major.item_count))
  expect lay_out(majors, case.length, case.style())?.marks == marks_under(rail, [])
}

test "every major label is shown if they all fit" (case: Case, spare: u8) {
  majors = case.sections().filter(major => major.item_count > 0)
  length = majors.sum(major => major.label_size + case.gap) + spare
  rail = lay_out(case.sections(), length, case.style()) else return
  expect marks_under(rail, []).count(mark => mark.kind is :label(_)) == majors.size
}

test "the major marks stand for every item, if a dot fits on the rail" (case: Case) {
  rail = case.rail() else return
  if case.length < case.dot_size + case.gap { return }
  expect marks_under(rail, []).sum(mark => mark.item_count) == items_under(case.outline(), [])
}

test "each omitted run has one dot, which leads into that run" (case: Case) {
  rail = case.rail() else return
  outline = case.outline()
  for mark in rail.marks {
    expect mark.first_item == items_before(outline, mark.path)
    siblings = marks_under(rail, parent_of(mark.path))
    expect siblings.sum(each => each.item_count) == items_under(outline, parent_of(mark.path))
    if mark.kind is not :dot { continue }

    end_item = mark.first_item + mark.item_count
    expect mark.size == case.dot_size
    expect not siblings.any(next => next.kind is :dot and next.first_item == end_item)
    for at in mark.start..mark.end() { expect mark.first_item <= rail.item_at(at) < end_item }
  }
}

test "children go unmarked only if there's no room for a dot" (case: Case) {
  rail = case.rail() else return
  outline = case.outline()
  for mark in rail.marks {
    has_children = outline.any(entry => parent_of(entry.path) == mark.path)
    if mark.kind is :label(_) and has_children and marks_under(rail, mark.path).is_empty() {
      end = bottom_of(rail, mark.first_item + mark.item_count)
      expect end - mark.end() < case.dot_size + 2 * case.gap
    }
  }
}

test "the thumb for a touched item leads to the same item" (case: Case) {
  rail = case.rail() else return
  for position in 0..case.length {
    item = rail.item_at(position)
    expect rail.position_of(item) is some(thumb)
      and thumb <= position
      and rail.item_at(thumb) == item
  }
}

test "there's a rail whenever there are items" (case: Case) {
  expect (case.rail() is none) == (items_under(case.outline(), []) == 0)
}
