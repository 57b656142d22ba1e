// Divides a stretch of the rail among sections.
import ./units { Length }

pub type Percent = Int where 0 <= it <= 100

// How much of the rail something deserves, compared with its siblings.
pub type Weight = i128

// Blends equal shares with shares that are in proportion to the item counts. Both are put over a
// common denominator, so that nothing is rounded.
pub fn blended_weights(item_counts: [Size], proportional: Percent) -> List<Weight> {
  equal_part = i128(item_counts.sum()) * (100 - proportional)
  item_counts.map(count => equal_part + i128(count) * item_counts.size * proportional)
}

// A minimum is a mark and its gap, which are both Lengths. The limit on a weight lets the product
// of the two fit in an i128, and it takes 2^32 siblings to reach it.
pub data Demand { minimum: Size, weight: Weight } where minimum < 1 << 32 and 0 < weight < 1 << 95

// Returns a length for each demand. Those whose share would be too small get their minimum, and the
// others divide what's left by weight.
pub fn share_out(room: Length, demands: [Demand]) -> List<Int> {
  require not demands.is_empty(), demands.sum(demand => demand.minimum) <= room
  claim result.size == demands.size and result.sum() == room
  claim every i, demand in demands { result[i] >= demand.minimum }

  // The most cramped go first, so that every minimum is paid for before the rest is divided.
  order = most_cramped_first(demands)
  prove weight_of(demands, order) == demands.sum(demand => demand.weight)

  var lengths = demands.map(demand => Int(demand.minimum)), spare = room - lengths.sum()
  var free_room = Int(room), free_weight = demands.sum(demand => demand.weight), carry: i128 = 0
  for at, index in order[..order.size - 1] {
    invariant 0 <= carry < free_weight and spare >= 0 and free_room >= 0

    // What's still to be handed out is just what the remaining demands are due.
    invariant (spare + minimum_of(demands, order[at..])) * free_weight
      == weight_of(demands, order[at..]) * free_room + carry

    // Either only minimums have been paid so far, or every remaining share covers its minimum.
    invariant (carry == 0 and free_weight == weight_of(demands, order[at..]))
      or every later in order[at..] { is_met(demands[later], free_room, free_weight) }

    demand = demands[index]
    prove weight_of(demands, order[at..]) == demand.weight + weight_of(demands, order[at + 1..])
    prove minimum_of(demands, order[at..]) == demand.minimum + minimum_of(demands, order[at + 1..])
    prove weight_of(demands, order[at + 1..]) > 0 and minimum_of(demands, order[at + 1..]) >= 0
    if demand.weight * free_room < free_weight * demand.minimum {
      prove free_room == spare + minimum_of(demands, order[at..])
      free_room -= demand.minimum
      free_weight -= demand.weight
      continue
    }

    prove every later in order[at..] { is_met(demands[later], free_room, free_weight) } by {
      less_cramped_is_met(demand, demands[later], free_room, free_weight)
    }

    proof all_are_met(demands, order[at + 1..], free_room, free_weight)

    // Carrying the fraction spreads the odd pixels along the rail.
    due = demand.weight * free_room + carry
    carry = due % free_weight
    extra = Int(due / free_weight) - demand.minimum
    prove 0 <= extra <= spare
    lengths[index] += extra
    spare -= extra
  }

  lengths[order[order.size - 1]] += spare
  lengths
}

fn most_cramped_first(demands: [Demand]) -> List<Int> {
  claim is_permutation(result, range_list(0, demands.size))
  claim every index in result { 0 <= index < demands.size }
  claim every j in 0..result.size {
    every i in 0..j { not is_more_cramped(demands[result[j]], demands[result[i]]) }
  }

  var order = List.filled_by(demands.size, index => index)
  order.sort_with((a, b) => is_more_cramped(demands[a], demands[b]))
  order
}

fn is_more_cramped(a: Demand, b: Demand) -> Bool { b.weight * a.minimum > a.weight * b.minimum }

// The rest of this file is only used by proofs.

spec fn weight_of(demands: [Demand], indexes: [Int]) -> Int {
  indexes.sum(index => if demands.get(index) is some(demand) { demand.weight } else { 0 })
}

spec fn minimum_of(demands: [Demand], indexes: [Int]) -> Int {
  indexes.sum(index => if demands.get(index) is some(demand) { demand.minimum } else { 0 })
}

// Whether the demand's share is at least its minimum, when `room` is divided among `weight`.
spec fn is_met(demand: Demand, room: Int, weight: Int) -> Bool {
  demand.weight * room >= weight * demand.minimum
}

proof fn less_cramped_is_met(a: Demand, b: Demand, room: Int, weight: i128) {
  claim if weight > 0 and not is_more_cramped(b, a) and is_met(a, room, weight) {
    is_met(b, room, weight)
  }
}

proof fn all_are_met(demands: [Demand], indexes: [Int], room: Int, weight: i128) {
  require every index in indexes {
    demands.get(index) is some(demand) and is_met(demand, room, weight)
  }

  claim weight_of(demands, indexes) * room >= weight * minimum_of(demands, indexes)

  if not indexes.is_empty() { all_are_met(demands, indexes[1..], room, weight) }
}
