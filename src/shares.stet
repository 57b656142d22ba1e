// Keeps small minor sections to their share of the rail, so that they can't squeeze a large one.
import ./runs { Candidate }
import ./spacing { Demand, Weight, share_out }
import ./units { Length }

// The room that some siblings divide, and their total weight.
pub data Shares { room: Length, total: Weight }

pub fn Shares.of(self, weight: Weight) -> Int { Int(weight * @room / @total) }

// Whether a section's own share is enough for its label. Exactly enough counts.
pub fn Shares.is_large(self, label_room: Size, weight: Weight) -> Bool {
  @total * label_room <= weight * @room
}

pub fn Shares.are_all_large(self, candidates: [Candidate]) -> Bool {
  proved require @total == candidates.sum(each => each.weight)
  claim if result { candidates.sum(each => each.label_room) <= @room } by {
    shares_fit(candidates, @room, @total)
  }

  candidates.all(each => @is_large(each.label_room, each.weight))
}

// As `share_out`, for a demand from each mark, but each crowd first gets one share, which it then
// divides. So the minimums in a crowd are paid for by the rest of that crowd, and not by everyone.
pub fn share_out_by_crowd(room: Length, demands: [Demand], is_labeled: [Bool]) -> List<Int> {
  proved require not demands.is_empty() and demands.sum(demand => demand.minimum) <= room
  proved require is_labeled.size == demands.size
  claim result.size == demands.size and result.sum() == room
  claim every i, demand in demands { result[i] >= demand.minimum }

  shares = Shares { room, total: demands.sum(demand => demand.weight) }

  // Pool i has the demands from bounds[i] up to bounds[i + 1].
  var pools = List<Demand>(), bounds: List<Int> = [0]
  for at in 0..demands.size {
    invariant are_pools_of(pools, demands, bounds) and bounds[pools.size] <= at
    invariant at < demands.size or bounds[pools.size] == at
    invariant pools.sum(pool => pool.minimum)
      == demands[..bounds[pools.size]].sum(each => each.minimum)

    next = at + 1
    if next < demands.size
        and shares.is_in_crowd(demands[at], is_labeled[at])
        and shares.is_in_crowd(demands[next], is_labeled[next]) {
      continue
    }

    members = demands[bounds[pools.size]..next]
    pools.push(Demand {
      minimum: members.sum(each => each.minimum),
      weight: members.sum(each => each.weight),
    })

    bounds.push(next)
  }

  // So share_out can't refuse them.
  prove not pools.is_empty() and pools.sum(pool => pool.minimum) <= room
  pool_rooms = share_out(room, pools)

  var lengths = List<Int>()
  for at, pool_room in pool_rooms {
    invariant lengths.size == bounds[at] and lengths.sum() == pool_rooms[..at].sum()
    invariant every i, length in lengths { length >= demands[i].minimum }

    members = demands[bounds[at]..bounds[at + 1]]
    prove not members.is_empty() and members.sum(each => each.minimum) <= pool_room  // Nor these.
    lengths.append(share_out(pool_room, members))
  }

  lengths
}

fn Shares.is_in_crowd(self, mark: Demand, is_labeled: Bool) -> Bool {
  not (is_labeled and @is_large(mark.minimum, mark.weight))
}

// The rest of this file is only used by proofs.

spec fn are_pools_of(pools: [Demand], demands: [Demand], bounds: [Int]) -> Bool {
  bounds.size == pools.size + 1 and bounds[0] == 0 and every i, pool in pools {
    0 <= bounds[i] < bounds[i + 1] <= demands.size
      and pool.minimum == demands[bounds[i]..bounds[i + 1]].sum(each => each.minimum)
  }
}

// Labels that each fit in their own share fit in the sum of those shares.
proof fn shares_fit(candidates: [Candidate], room: Int, weight: Int) {
  require room >= 0
  claim if weight > 0
      and every each in candidates { weight * each.label_room <= each.weight * room } {
    candidates.sum(each => each.label_room) * weight <= candidates.sum(each => each.weight) * room
  }

  if not candidates.is_empty() { shares_fit(candidates[..candidates.size - 1], room, weight) }
}
