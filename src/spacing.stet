// Divides a stretch of the rail among sections.
import ./units { Length }

pub type Percent = Int where 0 <= it <= 100

// How much of the rail something deserves, compared with its siblings.
pub type Weight = i128

// Blends equal shares with shares that are in proportion to the item counts. Both are put over a
// common denominator, so that nothing is rounded.
pub fn blended_weights(item_counts: [Size], proportional: Percent) -> List<Weight> {
  equal_part = i128(item_counts.sum()) * (100 - proportional)
  item_counts.map(count => equal_part + i128(count) * item_counts.size * proportional)
}

pub data Demand { minimum: Size, weight: Weight } where weight > 0

// Returns a length for each demand. Those whose share would be too small get their minimum, and the
// others divide what's left by weight.
pub fn share_out(room: Length, demands: [Demand]) -> List<Int> {
  require not demands.is_empty(), demands.sum(demand => demand.minimum) <= room
  claim result.size == demands.size and result.sum() == room
  claim every i, demand in demands { result[i] >= demand.minimum }

  var lengths = demands.map(demand => Int(demand.minimum))
  var spare = room - lengths.sum()
  var room_left = Int(room), weight_left = demands.sum(demand => demand.weight)

  // Going from the most cramped to the least, each share allows for every minimum that eats into
  // it.
  var order = List.filled_by(demands.size, index => index)
  order.sort_with((a, b) => is_more_cramped(demands[a], demands[b]))
  for index in order[..order.size - 1] {
    demand = demands[index]
    share = Int(demand.weight * room_left / weight_left)
    extra = (share - demand.minimum).clamp(0, spare)
    lengths[index] += extra
    spare -= extra
    room_left -= lengths[index]
    weight_left -= demand.weight
  }

  lengths[order[order.size - 1]] += spare
  lengths
}

fn is_more_cramped(a: Demand, b: Demand) -> Bool { b.weight * a.minimum > a.weight * b.minimum }
