// Finds the items that sections begin on, for a step to go to or a touch to snap to. It knows
// nothing of names, marks or positions.

// Majors are level 1, their children level 2, and so on.
pub type Level = Int where it >= 1

// A section's first item. It's a stop at that section's level, and at every deeper one.
pub data Stop { item: Size, level: Level }

// Any number of steps is taken by counting stops, and not by visiting them. A list of all the stops
// for each level would make that simple, but would repeat a million majors for each of a thousand
// levels. So each level has a layer with just the stops that are deeper than some outer level, and
// the rest are counted from that level's layer. `all` is what the layers stand for, in proofs.
pub type Stops { stored: Stored, pub readonly item_count: Size, all: ProofOnly<List<Stop>> }
  claim are_layers_of(@layers(), @all) and are_in_order(@all) and @all.size <= 1 << 56
  claim every stop in @all { stop.item < @item_count and stop.level <= @layers().size }

// `items` is sorted. `outer` is the level to go on counting from, or 0 if there are no more.
type Layer { items: List<Size>, outer: Size }

// Each drag has a copy of the stops, so a long list's are shared. A short list's aren't, because a
// constant can't hold a Frozen, and a program may keep the rail of a fixed list in one.
type Stored = copied(List<Layer>) | shared(Frozen<List<Layer>>)

// Copying this many stops, and as many levels, is quick enough to do whenever a drag starts. Each
// section that holds items directly has one stop, so this is README.md's limit for a constant.
const most_copied = 20_000

fn Stops.layers(self) -> [Layer] {
  match @stored {
    :copied(layers) => layers
    :shared(layers) => layers.value
  }
}

// Sections that begin on the same item are one stop, at the outermost of their levels.
pub fn Stops.new(take stops: List<Stop>, item_count: Size) -> Stops {
  proved require every stop in stops { stop.item < item_count }
  claim result.item_count == item_count
  claim every item: Int {
    every level: Level? { result.has(item, level) == has_stop(old stops, item, level) }
  }

  stops.sort_by(stop => (stop.item, stop.level))
  proof dedup_keeps_outermost(stops)
  stops.dedup_by(stop => stop.item)

  var layers = List<Layer>()
  by_level = items_by_level(stops)
  for at, items in by_level {
    invariant layers.size == at and are_layers_of(layers, stops)

    layers.push(next_layer(layers, items, proof_only(stops)))
  }

  stored: Stored = if stops.size <= most_copied and layers.size <= most_copied {
    :copied(layers)
  } else {
    :shared(Frozen.of(layers))
  }

  Stops { stored, item_count, all: proof_only(stops) }
}

// Returns a list for each level, of the stops that no outer level has.
fn items_by_level(stops: [Stop]) -> List<List<Size>> {
  claim every stop in stops { stop.level <= result.size }
  claim every at, items in result { has_levels(items, stops, at, at + 1) }

  var by_level = List<List<Size>>()
  for done, stop in stops {
    invariant every each in stops[..done] { each.level <= by_level.size }
    invariant every at, items in by_level { has_levels(items, stops[..done], at, at + 1) }

    by_level.grow_to(stop.level, [])
    prove every at, items in by_level { has_levels(items, stops[..done], at, at + 1) }
    by_level[stop.level - 1].push(stop.item)
  }

  by_level
}

// A layer takes in those outside it until the next is more than twice its size. So a level's stops
// are in few layers, and a stop is copied into few.
fn next_layer(layers: [Layer], take items: List<Size>, all: ProofOnly<List<Stop>>) -> Layer {
  proved require are_layers_of(layers, all) and has_levels(items, all, layers.size, layers.size + 1)
  claim result.is_for(layers.size + 1, all)

  var outer = layers.size
  while outer > 0 and layers[outer - 1].items.size <= 2 * items.size {
    // The layers that it has taken in leave no level out, and have none twice.
    invariant 0 <= outer <= layers.size and has_levels(items, all, outer, layers.size + 1)

    items.extend(layers[outer - 1].items)
    outer = layers[outer - 1].outer
  }

  items.sort()
  Layer { items, outer }
}

// Returns where that many steps from an item lead, forward if it's positive and back if it's
// negative. Steps with no stop to go to are spent, and if they all are, the result is none.
pub fn Stops.step(self, item: Int, steps: i128, level: Level?) -> Int? {
  proved require 0 <= item < @item_count
  claim (result is not none) == @has_beyond(item, steps, level)
  claim if result is some(stop) {
    0 <= stop < @item_count and @lead_to(stop, item, steps, level)
  }

  depth = min(level else @layers().size, @layers().size)
  if steps > 0 {
    behind = @count_before(item + 1, depth)
    ahead = @count_before(@item_count, depth) - behind
    if ahead > 0 {
      stop = @nth(behind + Int(min(steps, ahead)) - 1, depth)
      proof counts_give_steps(self, item, stop, level, depth)
      return stop
    }
  } else if steps < 0 {
    behind = @count_before(item, depth)
    if behind > 0 {
      stop = @nth(Int(max(behind + steps, 0)), depth)
      proof counts_give_steps(self, item, stop, level, depth)
      return stop
    }
  }

  none
}

// Returns the level's nearest stop at or before an item, or none if there's no such stop.
pub fn Stops.at_or_before(self, item: Int, level: Level) -> Int? {
  require item < Int.max_value()
  claim never panics
  claim terminates
  claim if result is some(stop) { 0 <= stop <= item and @has(stop, level) }
  claim every other: Int {
    if other <= item and @has(other, level) { result is some(stop) and stop >= other }
  }

  // It's the latest of each layer's own nearest, or -1 until one is found.
  depth = min(level, @layers().size)
  var nearest = -1, levels_left = depth
  while levels_left > 0 {
    invariant levels_left <= depth and is_nearest(nearest, item, @all, levels_left, depth)

    layer = @layers()[levels_left - 1]
    proof layer_has_its_stops(layer, levels_left, @all)
    passed = layer.items.partition_point(stop => stop <= item)
    if passed > 0 { nearest = max(nearest, layer.items[passed - 1]) }
    levels_left = layer.outer
  }

  if nearest >= 0 { nearest } else { none }
}

// How many of a level's stops come before an item.
fn Stops.count_before(self, item: Int, level: Size) -> Int {
  proved require level <= @layers().size
  claim result == stops_before(@all, item, level)

  var count = 0, levels_left = level
  while levels_left > 0 {
    invariant levels_left <= level
      and count + stops_before(@all, item, levels_left) == stops_before(@all, item, level)

    layer = @layers()[levels_left - 1]
    proof search_counts(layer.items, item)
    count += layer.items.partition_point(stop => stop < item)
    levels_left = layer.outer
  }

  count
}

// Returns the level's stop that has `n` others before it.
fn Stops.nth(self, n: Int, level: Size) -> Int {
  proved require level <= @layers().size and 0 <= n < stops_before(@all, @item_count, level)
  claim 0 <= result < @item_count
  claim stops_before(@all, result, level) == n and stops_before(@all, result + 1, level) == n + 1

  var low = 0, high = Int(@item_count)
  while high - low > 1 {
    middle = (low + high) / 2
    if @count_before(middle, level) <= n { low = middle } else { high = middle }
  }

  proof no_item_has_two(@all, low, level)
  low
}

// The rest of this file is only used by proofs.

pub spec fn Stops.has(self, item: Int, level: Level?) -> Bool { has_stop(@all, item, level) }

pub spec fn has_stop(stops: [Stop], item: Int, level: Level?) -> Bool {
  any stop in stops { stop.item == item and is_within(stop.level, level) }
}

pub spec fn is_within(own_level: Int, level: Level?) -> Bool { own_level <= (level else own_level) }

// Whether the level has a stop past the item, in the direction of the steps.
pub spec fn Stops.has_beyond(self, item: Int, steps: Int, level: Level?) -> Bool {
  any stop in @all {
    is_within(stop.level, level)
      and ((steps > 0 and stop.item > item) or (steps < 0 and stop.item < item))
  }
}

// Whether the steps lead `from` an item `to` a stop. Each goes just one stop, and none is left over
// unless the stops have run out.
pub spec fn Stops.lead_to(self, to: Int, from: Int, steps: Int, level: Level?) -> Bool {
  taken = 1 + count_between(@all, min(from, to), max(from, to), level)
  @has(to, level)
    and (to - from).sign() == steps.sign()
    and (taken == steps.abs() or (taken < steps.abs() and not @has_beyond(to, steps, level)))
}

spec fn count_between(stops: [Stop], low: Int, high: Int, level: Level?) -> Int {
  stops.count(stop => low < stop.item < high and is_within(stop.level, level))
}

spec fn stops_before(stops: [Stop], item: Int, level: Int) -> Int {
  stops.count(stop => stop.item < item and stop.level <= level)
}

spec fn are_in_order(stops: [Stop]) -> Bool {
  every later in 0..stops.size {
    every earlier in 0..later { stops[earlier].item < stops[later].item }
  }
}

// Whether they're the items of the stops that are deeper than `outer`, and no deeper than `level`.
spec fn has_levels(items: [Size], stops: [Stop], outer: Int, level: Int) -> Bool {
  every item: Int {
    items.count(each => each < item)
      == stops_before(stops, item, level) - stops_before(stops, item, outer)
  }
}

// Whether it's the last at or before the item, of the stops that are deeper than `outer` and no
// deeper than `level`. If there's none, that's -1.
spec fn is_nearest(nearest: Int, item: Int, stops: [Stop], outer: Int, level: Int) -> Bool {
  (nearest == -1
      or (nearest <= item
        and any stop in stops { stop.item == nearest and outer < stop.level <= level }))
    and every stop in stops {
      if stop.item <= item and outer < stop.level <= level { stop.item <= nearest }
    }
}

spec fn Layer.is_for(self, level: Int, stops: [Stop]) -> Bool {
  @outer < level and @items.is_sorted() and has_levels(@items, stops, @outer, level)
}

spec fn are_layers_of(layers: [Layer], stops: [Stop]) -> Bool {
  every at, layer in layers { layer.is_for(at + 1, stops) }
}

proof fn dedup_keeps_outermost(stops: [Stop]) {
  require every j in 0..stops.size {
    every i in 0..j {
      stops[i].item < stops[j].item
        or (stops[i].item == stops[j].item and stops[i].level <= stops[j].level)
    }
  }

  spec kept = stops.deduped_by(stop => stop.item)
  claim are_in_order(kept)
  claim every stop in kept { stops.has(stop) }
  claim every stop in stops {
    any each in kept { each.item == stop.item and each.level <= stop.level }
  }

  if not stops.is_empty() { dedup_keeps_outermost(stops[..stops.size - 1]) }
}

proof fn search_counts(items: [Size], item: Int) {
  require items.is_sorted()
  claim every at in 0..=items.size {
    if (at == 0 or items[at - 1] < item) and (at == items.size or items[at] >= item) {
      items.count(each => each < item) == at
    }
  }
}

proof fn layer_has_its_stops(layer: Layer, level: Int, stops: [Stop]) {
  require layer.is_for(level, stops)
  claim every item: Int {
    (any each in layer.items { each == item })
      == any stop in stops { stop.item == item and layer.outer < stop.level <= level }
  } by {
    counts_show_item(layer.items, stops, item, layer.outer, level)
  }
}

proof fn counts_show_item(items: [Size], stops: [Stop], item: Int, outer: Int, level: Int) {
  require outer <= level
  claim (any each in items { each == item })
    == (items.count(each => each < item + 1) > items.count(each => each < item))
  claim (any stop in stops { stop.item == item and outer < stop.level <= level })
    == (stops_before(stops, item + 1, level) - stops_before(stops, item + 1, outer)
      > stops_before(stops, item, level) - stops_before(stops, item, outer))
}

proof fn no_item_has_two(stops: [Stop], item: Int, level: Int) {
  require are_in_order(stops)
  claim stops_before(stops, item + 1, level) <= stops_before(stops, item, level) + 1
}

// What counting stops says about the way from one item to another.
proof fn counts_give_steps(stops: Stops, from: Int, to: Int, level: Level?, depth: Int) {
  require every stop in stops.all { is_within(stop.level, level) == (stop.level <= depth) }

  spec (all, low, high) = (stops.all, min(from, to), max(from, to))
  claim stops_before(all, low, depth) <= stops_before(all, high, depth)
  claim stops_before(all, low + 1, depth) <= stops_before(all, high + 1, depth)
  claim if low < high {
    count_between(all, low, high, level)
      == stops_before(all, high, depth) - stops_before(all, low + 1, depth)
  }

  claim stops.has(to, level) == (stops_before(all, to + 1, depth) > stops_before(all, to, depth))
  claim stops.has_beyond(to, 1, level)
    == (stops_before(all, stops.item_count, depth) > stops_before(all, to + 1, depth))
  claim stops.has_beyond(to, -1, level) == (stops_before(all, to, depth) > 0)
}
