test "a crowd pays for its own minimums, as far as it can" {
  // A large section has a label, and the two marks after it are a crowd.
  demands = [66, 1, 33].map(weight => Demand { minimum: 10, weight })
  expect share_out(100, demands) == [60, 10, 30]
  expect share_out_by_crowd(100, demands, [true, false, false]) == [66, 10, 24]
  expect share_out_by_crowd(40, demands, [true, false, false]) == [20, 10, 10]
}

test "a size fits in a share that's exactly enough, and not in one that's a fraction short" {
  expect Shares { room: 48, total: 24 }.is_large(14, 7)
  expect not Shares { room: 47, total: 24 }.is_large(14, 7)
}
