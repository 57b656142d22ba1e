fn spaced(room: Length, item_counts: [Size], proportional: Percent, minimum: Size) -> List<Int> {
  weights = blended_weights(item_counts, proportional)
  share_out(room, weights.map(weight => Demand { minimum, weight }))
}

test "spacing runs from equal to proportional" {
  expect spaced(600, [10, 20, 70], 0, 0) == [200, 200, 200]
  expect spaced(600, [10, 20, 70], 50, 0) == [130, 160, 310]
  expect spaced(600, [10, 20, 70], 100, 0) == [60, 120, 420]
}

test "a tiny section gets its minimum, and the others stay in proportion" {
  expect spaced(310, [1_000_000, 1, 2_000_000], 100, 10) == [100, 10, 200]
}

test "paying for one minimum can bring another section down to its own" {
  expect spaced(100, [78, 21, 1], 100, 20) == [60, 20, 20]
}

test "odd pixels are spread evenly" {
  expect spaced(9, [5, 5, 5, 5, 5, 5], 0, 1) == [1, 2, 1, 2, 1, 2]
}

test "lengths above their minimum are in proportion, to within a pixel" (
  wants: List<(u8, u32)>,
  spare: u16,
) {
  if wants.is_empty() { return }
  demands = wants.map(((minimum, weight)) => Demand { minimum, weight: i128(weight) + 1 })
  lengths = share_out(demands.sum(demand => demand.minimum) + spare, demands)
  for i, a in demands {
    for j, b in demands {
      if lengths[i] > a.minimum {
        expect b.weight * (lengths[i] - 1) < a.weight * (lengths[j] + 1)
      }
    }
  }
}
