type Deep = Int where 1 <= it <= 12

fn stops_of(levels: [Int]) -> Stops {
  Stops.new(
    List.filled_by(levels.size, at => Stop { item: 2 * at, level: levels[at] }),
    2 * levels.size,
  )
}

test "any number of steps goes as far as that many single ones" (
  levels: List<Deep>,
  level: Deep?,
  steps: i8,
) {
  stops = stops_of(levels)
  items =
    List.filled_by(levels.size, at => 2 * at).filter(item => levels[item / 2] <= (level else 12))
  for item in 0..2 * levels.size {
    ahead = if steps > 0 {
      items.filter(stop => stop > item)
    } else {
      items.filter(stop => stop < item).reversed()
    }

    expect stops.step(item, steps, level) == ahead.first_items(Int(steps).abs()).last()
  }
}

test "the stop at or before an item is the nearest, whatever its level" (levels: List<Deep>) {
  stops = stops_of(levels)
  expect stops.at_or_before(-1, 12) is none
  for item in 0..2 * levels.size { expect stops.at_or_before(item, 12) == item - item % 2 }
}

test "at an outer level, it's the nearest that's no deeper" (levels: List<Deep>, level: Deep) {
  stops = stops_of(levels)
  for item in 0..2 * levels.size {
    nearest = levels[..item / 2 + 1].find_last_where(own => own <= level)
    expect stops.at_or_before(item, level) == nearest.map(at => 2 * at)
  }
}

test "a thousand levels take few layers to count, and few copies of each stop" {
  // There are as many stops at each level, or fewer and fewer, or more and more, or nearly all
  // majors.
  shape = each(0..4)
  var levels = List<Int>()
  for level in 1..=1000 {
    levels.grow_by(
      [3, 21 - level / 50, 1 + level / 50, if level == 1 { 10_000 } else { 1 }][shape],
      level,
    )
  }

  stops = stops_of(levels)
  layers = stops.layers()
  expect layers.sum(layer => layer.items.size) <= 14 * levels.size
  for level in 1..=1000 {
    var visited = 0, left = level
    while left > 0 {
      visited += 1
      left = layers[left - 1].outer
    }

    expect visited <= 14
  }
}

test "a long list's stops are shared, and give the same steps" {
  count = each(20_000, 20_001)
  stops = stops_of(List.filled_by(count, at => 1 + at % 2))
  expect (stops.stored is :shared(_)) == (count > 20_000)
  expect stops.step(0, 1000, none) == 2000 and stops.step(0, 1000, 1) == 4000
}

test "so are a deep list's, however few they are" {
  depth = each(20_000, 20_001)
  stops = stops_of([1, depth])
  expect (stops.stored is :shared(_)) == (depth > 20_000)
  expect stops.step(0, 1, none) == 2 and stops.step(0, 1, 1) is none
}
