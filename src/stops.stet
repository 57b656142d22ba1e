// Steps from one section's first item to another's. It knows nothing of names or marks.

// Majors are level 1, their children level 2, and so on.
pub type Level = Int where it >= 1

// A section's first item. It's a stop at that section's level, and at every deeper one.
pub data Stop { item: Size, level: Level }

// Any number of steps is taken by counting stops, and not by visiting them. A list of all the stops
// for each level would make that simple, but would repeat a million majors for each of a thousand
// levels. So each level has a layer, which leaves out the stops of level `outer` and those outside
// it.
pub type Stops { stored: Stored, item_count: Size }

type Layer { items: List<Size>, outer: Size }

// Each drag has a copy of the stops, so a long list's are shared. A short list's aren't, because a
// constant can't hold a Frozen, and a program may keep the rail of a fixed list in one.
type Stored = copied(List<Layer>) | shared(Frozen<List<Layer>>)

// Copying this many stops and levels is quick enough to do for every touch.
const most_copied = 4096

fn Stops.layers(self) -> [Layer] {
  match @stored {
    :copied(layers) => layers
    :shared(layers) => layers.value
  }
}

// Sections that begin on the same item are one stop, at the outermost of their levels.
pub fn Stops.new(take stops: List<Stop>, item_count: Size) -> Stops {
  stops.sort_by(stop => (stop.item, stop.level))
  stops.dedup_by(stop => stop.item)

  var by_level = List<List<Size>>()
  for stop in stops {
    by_level.grow_to(stop.level, [])
    by_level[stop.level - 1].push(stop.item)
  }

  var layers = List<Layer>()
  for items in take by_level { layers.push(next_layer(layers, items)) }
  stored: Stored = if stops.size + layers.size <= most_copied {
    :copied(layers)
  } else {
    :shared(Frozen.of(layers))
  }

  Stops { stored, item_count }
}

// A layer takes in those outside it until the next is more than twice its size. So a level's stops
// are in few layers, and a stop is copied into few.
fn next_layer(layers: [Layer], take items: List<Size>) -> Layer {
  var outer = layers.size
  while outer > 0 and layers[outer - 1].items.size <= 2 * items.size {
    items.extend(layers[outer - 1].items)
    outer = layers[outer - 1].outer
  }

  items.sort()
  Layer { items, outer }
}

// Returns where that many steps from an item lead, forward if it's positive and back if it's
// negative. Steps with no stop to go to are spent, and if they all are, the result is none.
pub fn Stops.step(self, item: Int, steps: i128, level: Level?) -> Int? {
  depth = min(level else @layers().size, @layers().size)
  if steps > 0 {
    behind = @count_before(item + 1, depth)
    ahead = @count_before(@item_count, depth) - behind
    if ahead > 0 { return @nth(behind + Int(min(steps, ahead)) - 1, depth) }
  } else if steps < 0 {
    behind = @count_before(item, depth)
    if behind > 0 { return @nth(Int(max(behind + steps, 0)), depth) }
  }

  none
}

// How many of a level's stops come before an item.
fn Stops.count_before(self, item: Int, level: Size) -> Int {
  var count = 0, levels_left = level
  while levels_left > 0 {
    layer = @layers()[levels_left - 1]
    count += layer.items.partition_point(stop => stop < item)
    levels_left = layer.outer
  }

  count
}

// Returns the level's stop that has `n` others before it.
fn Stops.nth(self, n: Int, level: Size) -> Int {
  var low = 0, high = Int(@item_count)
  while high - low > 1 {
    middle = (low + high) / 2
    if @count_before(middle, level) <= n { low = middle } else { high = middle }
  }

  low
}
