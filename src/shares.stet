// Keeps small minor sections to their share of the rail, so that they can't squeeze a large one.
// Majors have no such rule, and use nothing here.
//
// A section's *share* is the part of its siblings' room that its weight would give it, and it's
// *large* if that's enough for its label. src/slots.stet plans each group of minors in two stages:
//
// 1. src/choice.stet chooses the labels. A *run* is some neighbors that have no label, and so share
//    a dot. All the siblings begin as one run, and each new label splits a run in two. A `Ledger`
//    allows a label only if the marks still fit in the share of each run that was split to reach
//    it.
// 2. `share_out_by_crowd` divides the room. A *crowd* is all the marks between one large section's
//    label and the next, which are the dots of the runs that are left and the labels of small
//    sections. Each crowd is a *pool*, and so is each large label by itself. Each pool gets one
//    share, and then its marks divide that, both by `share_out` in src/spacing.stet.
import ./runs { Candidate, Run }
import ./spacing { Demand, Weight, share_out }
import ./units { Length }

// The room that some siblings divide, and their total weight.
pub data Shares { room: Length, total: Weight }

fn Shares.of(self, weight: Weight) -> Int { Int(weight * @room / @total) }

// Whether a section's own share is enough for its label. Exactly enough counts.
fn Shares.is_large(self, label_room: Size, weight: Weight) -> Bool {
  @total * label_room <= weight * @room
}

pub fn Shares.are_all_large(self, candidates: [Candidate]) -> Bool {
  proved require @total == candidates.sum(each => each.weight)
  claim if result { candidates.sum(each => each.label_room) <= @room } by {
    shares_fit(candidates, @room, @total)
  }

  candidates.all(each => @is_large(each.label_room, each.weight))
}

// What the labels that have been chosen so far have left of the shares.
pub type Ledger {
  shares: Shares,
  dot_room: Size,
  // Whether any sibling is large. If not, no run has to be searched for one.
  has_large: Bool,
  // There's one for each run that has been split.
  accounts: List<Account>,
  // For each run, by its `from`, the account of the run that it was split from.
  parents: List<Size?>,
}

// How much of a split run's share its marks have left, and the account of the run that it came
// from.
type Account { spare_room: Int, parent: Size? }

pub fn Ledger.new(shares: Shares, candidates: [Candidate], dot_room: Size) -> Ledger {
  Ledger {
    shares,
    dot_room,
    has_large: candidates.any(each => shares.is_large(each.label_room, each.weight)),
    accounts: [],
    parents: List.filled(candidates.size + 1, none),  // An empty run may begin at the very end.
  }
}

// How much more room than its one dot a run may take up when it's split.
pub fn Ledger.allowance(self, run: Run) -> Int {
  var allowance = @spare_share(run), payer = @parents[run.from]
  while payer is some(at) {
    allowance = min(allowance, @accounts[at].spare_room)
    payer = @accounts[at].parent
  }

  allowance
}

// Opens an account for a run that a label at `index` splits, and takes the label's cost from that
// and from the account of each run that it came from.
pub fn Ledger.charge(edit self, run: Run, index: Int, cost: Int) {
  var payer: Size? = @accounts.size
  @accounts.push(Account { spare_room: @spare_share(run), parent: @parents[run.from] })
  @parents[run.from] = payer
  @parents[index + 1] = payer

  while payer is some(at) {
    @accounts[at].spare_room -= cost
    payer = @accounts[at].parent
  }
}

// What's left of a run's share after its one dot.
fn Ledger.spare_share(self, run: Run) -> Int { max(@shares.of(run.weight) - @dot_room, 0) }

// The greatest weight of a large section among a run's members, or 0 if none is large.
pub fn Ledger.heaviest_large(self, members: [Candidate]) -> Weight {
  if not @has_large { return 0 }

  var heaviest: Weight = 0
  for member in members {
    if member.weight > heaviest and @shares.is_large(member.label_room, member.weight) {
      heaviest = member.weight
    }
  }

  heaviest
}

// A small section waits for any heavier, large one in its run, whose share would pay for its label.
pub fn Ledger.has_to_wait(self, member: Candidate, heaviest_large: Weight) -> Bool {
  member.weight < heaviest_large and not @shares.is_large(member.label_room, member.weight)
}

// As `share_out`, for a demand from each mark, but each crowd first gets one share, which it then
// divides. So the minimums in a crowd are paid for by the rest of that crowd, and not by everyone.
pub fn share_out_by_crowd(room: Length, demands: [Demand], is_labeled: [Bool]) -> List<Int> {
  proved require not demands.is_empty() and demands.sum(demand => demand.minimum) <= room
  proved require is_labeled.size == demands.size
  claim result.size == demands.size and result.sum() == room
  claim every i, demand in demands { result[i] >= demand.minimum }

  shares = Shares { room, total: demands.sum(demand => demand.weight) }

  // Pool i has the demands from bounds[i] up to bounds[i + 1].
  var pools = List<Demand>(), bounds: List<Int> = [0]
  pools.reserve(demands.size)
  bounds.reserve(demands.size)
  for at in 0..demands.size {
    invariant are_pools_of(pools, demands, bounds) and bounds[pools.size] <= at
    invariant at < demands.size or bounds[pools.size] == at
    invariant pools.sum(pool => pool.minimum)
      == demands[..bounds[pools.size]].sum(each => each.minimum)

    next = at + 1
    if next < demands.size
        and shares.is_in_crowd(demands[at], is_labeled[at])
        and shares.is_in_crowd(demands[next], is_labeled[next]) {
      continue
    }

    members = demands[bounds[pools.size]..next]
    pools.push(Demand {
      minimum: members.sum(each => each.minimum),
      weight: members.sum(each => each.weight),
    })

    bounds.push(next)
  }

  // So share_out can't refuse them.
  prove not pools.is_empty() and pools.sum(pool => pool.minimum) <= room
  pool_rooms = share_out(room, pools)

  var lengths = List<Int>()
  lengths.reserve(demands.size)
  for at, pool_room in pool_rooms {
    invariant lengths.size == bounds[at] and lengths.sum() == pool_rooms[..at].sum()

    members = demands[bounds[at]..bounds[at + 1]]
    prove not members.is_empty() and members.sum(each => each.minimum) <= pool_room  // Nor these.
    lengths.append(share_out(pool_room, members))
  }

  lengths
}

fn Shares.is_in_crowd(self, mark: Demand, is_labeled: Bool) -> Bool {
  not (is_labeled and @is_large(mark.minimum, mark.weight))
}

// The rest of this file is only used by proofs.

spec fn are_pools_of(pools: [Demand], demands: [Demand], bounds: [Int]) -> Bool {
  bounds.size == pools.size + 1 and bounds[0] == 0 and every i, pool in pools {
    0 <= bounds[i] < bounds[i + 1] <= demands.size
      and pool.minimum == demands[bounds[i]..bounds[i + 1]].sum(each => each.minimum)
  }
}

// Labels that each fit in their own share fit in the sum of those shares.
proof fn shares_fit(candidates: [Candidate], room: Int, weight: Int) {
  require room >= 0
  claim if weight > 0
      and every each in candidates { weight * each.label_room <= each.weight * room } {
    candidates.sum(each => each.label_room) * weight <= candidates.sum(each => each.weight) * room
  }

  if not candidates.is_empty() { shares_fit(candidates[..candidates.size - 1], room, weight) }
}
