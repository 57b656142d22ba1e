fn letters(item_counts: [Size]) -> List<Section> {
  item_counts.map(count => Section("x", 10, count))
}

const equal = Style { proportional_percent: 0, dot_size: 4, gap: 2 }

test "neighbors without a label share one slot, even across an empty section" {
  plan = plan_group(letters([0, 1, 20, 0, 300, 4000, 0]), 30, equal, :major) else panic("it fits")
  expect plan.slots.map(slot => (slot.index, slot.is_labeled, slot.item_count))
    == [(1, true, 1), (2, false, 320), (5, true, 4000)]
  expect plan.lengths == [12, 6, 12]
}

test "empty sections take no room" {
  expect plan_group(letters([5, 0, 0, 5]), 100, equal, :major)?.lengths == [50, 50]
}

test "there's no plan without items, or without room for a dot" {
  expect plan_group(letters([0, 0]), 100, equal, :major) is none
  expect plan_group([], 100, equal, :major) is none
  expect plan_group(letters([5, 5]), 5, equal, :major) is none
  expect plan_group(letters([5, 5]), 6, equal, :major)?.lengths == [6]
}
