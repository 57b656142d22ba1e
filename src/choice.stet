// Chooses which of a group of sibling sections get a label. Each run of the others costs one dot.
import ./runs { Candidate }
import ./shares { Shares }
import ./spacing { Weight }
import ./units { Length }

// A major label may take room from anywhere on the rail. A minor one has to fit, along with the
// marks already there, in the share of the run that it splits and of each run that this came from,
// so that a crowd of small sections can't squeeze a large one. A section is large if its own share
// is enough for its label.
pub type Rank = major | minor

// Returns, for each candidate, whether it gets a label. If any does, the labels and dots fit in
// `room`.
pub fn choose_labels(
  candidates: [Candidate],
  room: Length,
  dot_room: Size,
  rank: Rank,
) -> List<Bool> {
  claim result.size == candidates.size
  claim if result.has(true) {
    room_taken(candidates, result, dot_room, result.size) <= room
  }

  claim if rank is :major and candidates.sum(each => each.label_room) <= room {
    every is_labeled in result { is_labeled }
  }

  shares = Shares { room, total: candidates.sum(each => each.weight) }
  has_large =
    rank is :minor and candidates.any(each => shares.is_large(each.label_room, each.weight))
  chooser = Chooser { candidates, room, dot_room, rank, shares, has_large }
  if chooser.all_labels_fit() { List.filled(candidates.size, true) } else { chooser.thin_out() }
}

// What stays the same while the labels of one group are chosen.
type Chooser {
  candidates: [Candidate],
  room: Length,
  dot_room: Size,
  rank: Rank,
  shares: Shares,
  // Whether any is a large minor section. If not, no run has to be searched for one.
  has_large: Bool,
}
  claim @shares.room == @room and @shares.total == @candidates.sum(each => each.weight)

// The candidates in `from..to`, none of which has a label yet. `within` is the index of the
// innermost stretch that has to pay for their labels.
type Run { from: Int, to: Int, weight: Weight, within: Size? }

fn Run.size(self) -> Int { @to - @from }

// A run of minor sections that has been split, and how much of its share its marks have left.
type Stretch { spare_room: Int, within: Size? }

type Selection { is_labeled: List<Bool>, spare_room: Int, stretches: List<Stretch> = [] }

fn Chooser.all_labels_fit(self) -> Bool {
  claim if result { @candidates.sum(each => each.label_room) <= @room }

  match @rank {
    :major => @candidates.sum(each => each.label_room) <= @room
    :minor => @shares.are_all_large(@candidates)
  }
}

fn Chooser.is_large(self, candidate: Candidate) -> Bool {
  @shares.is_large(candidate.label_room, candidate.weight)
}

// Starts with one dot for everything, and keeps splitting the heaviest run with a label.
fn Chooser.thin_out(self) -> List<Bool> {
  proved require not @candidates.is_empty()
  claim result.size == @candidates.size
  claim if result.has(true) {
    room_taken(@candidates, result, @dot_room, result.size) <= @room
  }

  var selection = Selection {
    is_labeled: List.filled(@candidates.size, false),
    spare_room: @room - @dot_room,
  }

  proof no_labels_take_one_dot(@candidates, selection.is_labeled, @dot_room, @candidates.size)
  first_run = match @rank {
    :major => @label_ends(edit selection)
    :minor => @run(0, @candidates.size, none)
  }

  // A label that's smaller than the dot it replaces frees room, which a run that was passed over
  // may be able to use.
  var runs: List<Run> = [first_run]
  loop {
    omitted_before = runs.sum(run => run.size())
    runs = @split_runs(edit selection, runs)
    if runs.sum(run => run.size()) == omitted_before { return selection.is_labeled }
  }
}

// Returns the runs that had no room for a label when their turn came.
fn Chooser.split_runs(self, edit selection: Selection, take runs: List<Run>) -> List<Run> {
  proved require @is_paid_for(selection) and are_omitted_runs(runs, selection.is_labeled)
  claim @is_paid_for(selection) and are_omitted_runs(result, selection.is_labeled)

  var waiting = Heap.of(runs, is_split_sooner), passed_over = List<Run>()
  while waiting.pop(is_split_sooner) is some(run) {
    invariant @is_paid_for(selection)

    // Each waiting run is a whole omitted run, so `cost` counts its dots rightly.
    invariant every each in waiting.items() { each.is_between_labels(selection.is_labeled) }

    // So is each run that's passed over, which may get another turn.
    invariant every each in passed_over { each.is_between_labels(selection.is_labeled) }
    invariant every at, is_labeled in selection.is_labeled {
      runs_over(waiting.items(), at) + runs_over(passed_over, at) == if is_labeled { 0 } else { 1 }
    }

    if @best_split(run, @budget(selection, run)) is some(index) {
      @label(edit selection, run, index)
      within = @charge_stretches(edit selection.stretches, run, index)
      waiting.push(@run(run.from, index, within), is_split_sooner)
      waiting.push(@run(index + 1, run.to, within), is_split_sooner)
    } else if run.size() > 0 {
      passed_over.push(run)
    }
  }

  passed_over
}

// The first and last labels show the range of the list. Returns the run that's left.
fn Chooser.label_ends(self, edit selection: Selection) -> Run {
  proved require @is_paid_for(selection) and not selection.is_labeled.has(true)
  proved require not @candidates.is_empty()
  claim @is_paid_for(selection) and result.is_between_labels(selection.is_labeled)
  claim every at, is_labeled in selection.is_labeled { is_labeled != result.holds(at) }

  var run = @run(0, @candidates.size, none)
  if @cost(run, run.from) <= selection.spare_room {
    @label(edit selection, run, run.from)
    run = @run(run.from + 1, run.to, none)
  }

  if run.size() > 0 and @cost(run, run.to - 1) <= selection.spare_room {
    @label(edit selection, run, run.to - 1)
    run = @run(run.from, run.to - 1, none)
  }

  run
}

fn Chooser.label(self, edit selection: Selection, run: Run, index: Int) {
  proved require @is_paid_for(selection) and run.is_between_labels(selection.is_labeled)
  proved require every at in run.from..run.to { not selection.is_labeled[at] }
  proved require run.holds(index) and @cost(run, index) <= selection.spare_room
  claim @is_paid_for(selection)
  claim selection.is_labeled == (old selection.is_labeled).with_item_at(index, true)

  selection.is_labeled[index] = true
  selection.spare_room -= @cost(run, index)
}

// Makes a stretch of a minor run, and takes the cost of its new label from that and from each
// stretch around it. Returns the new stretch's index.
fn Chooser.charge_stretches(self, edit stretches: List<Stretch>, run: Run, index: Int) -> Size? {
  if @rank is :major { return none }
  stretches.push(Stretch { spare_room: @spare_share(run), within: run.within })

  cost = @cost(run, index)
  var payer: Size? = stretches.size - 1
  while payer is some(at) {
    stretches[at].spare_room -= cost
    payer = stretches[at].within
  }

  stretches.size - 1
}

// Of the labels that fit, returns the one that leaves the least on either side of it, by the sum of
// the squares of those weights. That favors both large sections and central ones.
fn Chooser.best_split(self, run: Run, budget: Int) -> Int? {
  claim if result is some(index) { run.holds(index) and @cost(run, index) <= budget }

  // A small minor section waits for any heavier, large one, whose share would pay for its label.
  heaviest_large = if @has_large { @heaviest_large(run) } else { 0 }

  var best: Int? = none, best_score = F64.infinity(), above: Weight = 0
  for index in run.from..run.to {
    weight = @candidates[index].weight
    score = F64(above).powi(2) + F64(run.weight - above - weight).powi(2)
    if score < best_score
        and @cost(run, index) <= budget
        and (weight >= heaviest_large or @is_large(@candidates[index])) {
      best = index
      best_score = score
    }

    above += weight
  }

  best
}

// The greatest weight of a large section in the run, or 0 if it has none.
fn Chooser.heaviest_large(self, run: Run) -> Weight {
  var heaviest: Weight = 0
  for candidate in @candidates[run.from..run.to] {
    if candidate.weight > heaviest and @is_large(candidate) { heaviest = candidate.weight }
  }

  heaviest
}

// How much more room than its one dot a run may take up when it's split.
fn Chooser.budget(self, selection: Selection, run: Run) -> Int {
  claim result <= selection.spare_room

  if @rank is :major { return selection.spare_room }

  var budget = min(selection.spare_room, @spare_share(run)), payer = run.within
  while payer is some(at) {
    budget = min(budget, selection.stretches[at].spare_room)
    payer = selection.stretches[at].within
  }

  budget
}

// What's left of a run's share after its one dot.
fn Chooser.spare_share(self, run: Run) -> Int { max(@shares.of(run.weight) - @dot_room, 0) }

// How much more room than its one dot a run would take up with a label at `index`.
fn Chooser.cost(self, run: Run, index: Int) -> Int {
  dot_above = if index > run.from { @dot_room } else { 0 }
  dot_below = if index < run.to - 1 { @dot_room } else { 0 }
  dot_above + @candidates[index].label_room + dot_below - @dot_room
}

fn Chooser.run(self, from: Int, to: Int, within: Size?) -> Run {
  Run { from, to, weight: @candidates[from..to].sum(each => each.weight), within }
}

fn is_split_sooner(a: Run, b: Run) -> Bool {
  a.weight > b.weight or (a.weight == b.weight and a.from < b.from)
}

// The rest of this file is only used by proofs.

// The room that the marks of the first `count` candidates take: each label, and a dot at the start
// of each omitted run.
pub spec fn room_taken(
  candidates: [Candidate],
  is_labeled: [Bool],
  dot_room: Int,
  count: Int,
) -> Int {
  if not (0 < count <= candidates.size and count <= is_labeled.size) { return 0 }

  last = count - 1
  room_taken(candidates, is_labeled, dot_room, last)
    + if is_labeled[last] {
      candidates[last].label_room
    } else if last == 0 or is_labeled[last - 1] {
      dot_room
    } else {
      0
    }
}

// The spare room is what the marks really leave, and no label has overdrawn it.
spec fn Chooser.is_paid_for(self, selection: Selection) -> Bool {
  selection.is_labeled.size == @candidates.size
    and selection.spare_room
      == @room - room_taken(@candidates, selection.is_labeled, @dot_room, @candidates.size)
    and (selection.spare_room >= 0 or not selection.is_labeled.has(true))
}

spec fn Run.holds(self, index: Int) -> Bool { @from <= index < @to }

// Beyond each of its ends is a label, or an end of the group.
spec fn Run.is_between_labels(self, is_labeled: [Bool]) -> Bool {
  0 <= @from <= @to <= is_labeled.size
    and (@from == 0 or is_labeled[@from - 1])
    and (@to == is_labeled.size or is_labeled[@to])
}

spec fn runs_over(runs: [Run], index: Int) -> Int { runs.count(run => run.holds(index)) }

// Each candidate has a label or else is in exactly one of the runs.
spec fn are_omitted_runs(runs: [Run], is_labeled: [Bool]) -> Bool {
  (every run in runs { run.is_between_labels(is_labeled) }) and every at, has_label in is_labeled {
    runs_over(runs, at) == if has_label { 0 } else { 1 }
  }
}

proof fn no_labels_take_one_dot(
  candidates: [Candidate],
  is_labeled: [Bool],
  dot_room: Int,
  count: Int,
) {
  require 0 < count <= candidates.size == is_labeled.size, not is_labeled.has(true)
  claim room_taken(candidates, is_labeled, dot_room, count) == dot_room
}
