// Divides a stretch of the rail among sections.
import ./units { Length }

pub type Percent = Int where 0 <= it <= 100

// How much of the rail something deserves, compared with its siblings.
pub type Weight = i128

// Blends equal shares with shares that are in proportion to the item counts. Both are put over a
// common denominator, so that nothing is rounded.
pub fn blended_weights(item_counts: [Size], proportional: Percent) -> List<Weight> {
  equal_part = i128(item_counts.sum()) * (100 - proportional)
  item_counts.map(count => equal_part + i128(count) * item_counts.size * proportional)
}

pub data Demand { minimum: Size, weight: Weight } where weight > 0

// Returns a length for each demand. Those whose share would be too small get their minimum, and the
// others divide what's left by weight.
pub fn share_out(room: Length, demands: [Demand]) -> List<Int> {
  require not demands.is_empty(), demands.sum(demand => demand.minimum) <= room
  claim result.size == demands.size and result.sum() == room
  claim every i, demand in demands { result[i] >= demand.minimum }

  // The most cramped go first, so that every minimum is paid for before the rest is divided.
  var order = List.filled_by(demands.size, index => index)
  order.sort_with((a, b) => is_more_cramped(demands[a], demands[b]))

  var lengths = demands.map(demand => Int(demand.minimum)), spare = room - lengths.sum()
  var free_room = Int(room), free_weight = demands.sum(demand => demand.weight), carry: i128 = 0
  for index in order[..order.size - 1] {
    demand = demands[index]
    if demand.weight * free_room < free_weight * demand.minimum {
      free_room -= demand.minimum
      free_weight -= demand.weight
      continue
    }

    // Carrying the fraction spreads the odd pixels along the rail.
    due = demand.weight * free_room + carry
    carry = due % free_weight
    extra = Int(due / free_weight) - demand.minimum
    if not (0 <= extra <= spare) {
      panic("a share was worked out before every minimum was paid")
    }

    lengths[index] += extra
    spare -= extra
  }

  lengths[order[order.size - 1]] += spare
  lengths
}

fn is_more_cramped(a: Demand, b: Demand) -> Bool { b.weight * a.minimum > a.weight * b.minimum }
