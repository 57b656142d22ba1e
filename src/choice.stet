// Chooses which of a group of sibling sections get a label. Each run of the others costs one dot.
import ./spacing { Weight }
import ./units { Length }

// `label_room` includes the gap below the label.
pub data Candidate { label_room: Size, weight: Weight }

// A major label may take room from anywhere on the rail. A minor one has to fit, along with the
// marks already there, in the share of the run that it splits and of each run that this came from,
// so that a crowd of small sections can't squeeze a large one.
pub type Rank = major | minor

// Returns, for each candidate, whether it gets a label. If any does, the labels and dots fit in
// `room`.
pub fn choose_labels(
  candidates: [Candidate],
  room: Length,
  dot_room: Size,
  rank: Rank,
) -> List<Bool> {
  claim result.size == candidates.size
  claim if rank is :major and candidates.sum(each => each.label_room) <= room {
    every is_labeled in result { is_labeled }
  }

  group = Group { candidates, room, dot_room, rank, weight: candidates.sum(each => each.weight) }
  if group.all_labels_fit() { List.filled(candidates.size, true) } else { group.thin_out() }
}

type Group { candidates: [Candidate], room: Length, dot_room: Size, rank: Rank, weight: Weight }

// The candidates in `from..to`, none of which has a label yet. `within` is the index of the
// innermost stretch that has to pay for their labels.
type Run { from: Int, to: Int, weight: Weight, within: Size? }

fn Run.size(self) -> Int { @to - @from }

// A run of minor sections that has been split, and how much of its share its marks have left.
type Stretch { spare_room: Int, within: Size? }

type Selection { is_labeled: List<Bool>, spare_room: Int, stretches: List<Stretch> = [] }

fn Group.all_labels_fit(self) -> Bool {
  match @rank {
    :major => @candidates.sum(each => each.label_room) <= @room
    :minor => @candidates.all(each => each.label_room <= @share_of(each.weight))
  }
}

// Starts with one dot for everything, and keeps splitting the heaviest run with a label.
fn Group.thin_out(self) -> List<Bool> {
  claim result.size == @candidates.size

  var selection = Selection {
    is_labeled: List.filled(@candidates.size, false),
    spare_room: @room - @dot_room,
  }

  first_run = match @rank {
    :major => @label_ends(edit selection)
    :minor => @run(0, @candidates.size, none)
  }

  // A label that's smaller than the dot it replaces frees room, which a run that was passed over
  // may be able to use.
  var runs: List<Run> = [first_run]
  loop {
    omitted_before = runs.sum(run => run.size())
    runs = @split_runs(edit selection, runs)
    if runs.sum(run => run.size()) == omitted_before { return selection.is_labeled }
  }
}

// Returns the runs that had no room for a label when their turn came.
fn Group.split_runs(self, edit selection: Selection, take runs: List<Run>) -> List<Run> {
  var waiting = Heap.of(runs, is_split_sooner), passed_over = List<Run>()
  while waiting.pop(is_split_sooner) is some(run) {
    if @best_split(run, @budget(selection, run)) is some(index) {
      @label(edit selection, run, index)
      within = @charge_stretches(edit selection.stretches, run, index)
      waiting.push(@run(run.from, index, within), is_split_sooner)
      waiting.push(@run(index + 1, run.to, within), is_split_sooner)
    } else if run.size() > 0 {
      passed_over.push(run)
    }
  }

  passed_over
}

// The first and last labels show the range of the list. Returns the run that's left.
fn Group.label_ends(self, edit selection: Selection) -> Run {
  var run = @run(0, @candidates.size, none)
  if @cost(run, run.from) <= selection.spare_room {
    @label(edit selection, run, run.from)
    run = @run(run.from + 1, run.to, none)
  }

  if run.size() > 0 and @cost(run, run.to - 1) <= selection.spare_room {
    @label(edit selection, run, run.to - 1)
    run = @run(run.from, run.to - 1, none)
  }

  run
}

fn Group.label(self, edit selection: Selection, run: Run, index: Int) {
  selection.is_labeled[index] = true
  selection.spare_room -= @cost(run, index)
}

// Makes a stretch of a minor run, and takes the cost of its new label from that and from each
// stretch around it. Returns the new stretch's index.
fn Group.charge_stretches(self, edit stretches: List<Stretch>, run: Run, index: Int) -> Size? {
  if @rank is :major { return none }
  stretches.push(Stretch { spare_room: @spare_share(run), within: run.within })

  cost = @cost(run, index)
  var payer: Size? = stretches.size - 1
  while payer is some(at) {
    stretches[at].spare_room -= cost
    payer = stretches[at].within
  }

  stretches.size - 1
}

// Of the labels that fit, returns the one that leaves the least on either side of it, by the sum of
// the squares of those weights. That favors both large sections and central ones.
fn Group.best_split(self, run: Run, budget: Int) -> Int? {
  var best: Int? = none, best_score = F64.infinity(), above: Weight = 0
  for index in run.from..run.to {
    weight = @candidates[index].weight
    score = F64(above).powi(2) + F64(run.weight - above - weight).powi(2)
    if score < best_score and @cost(run, index) <= budget {
      best = index
      best_score = score
    }

    above += weight
  }

  best
}

// How much more room than its one dot a run may take up when it's split.
fn Group.budget(self, selection: Selection, run: Run) -> Int {
  if @rank is :major { return selection.spare_room }

  var budget = min(selection.spare_room, @spare_share(run)), payer = run.within
  while payer is some(at) {
    budget = min(budget, selection.stretches[at].spare_room)
    payer = selection.stretches[at].within
  }

  budget
}

// What's left of a run's share after its one dot.
fn Group.spare_share(self, run: Run) -> Int { max(@share_of(run.weight) - @dot_room, 0) }

// How much more room than its one dot a run would take up with a label at `index`.
fn Group.cost(self, run: Run, index: Int) -> Int {
  dot_above = if index > run.from { @dot_room } else { 0 }
  dot_below = if index < run.to - 1 { @dot_room } else { 0 }
  dot_above + @candidates[index].label_room + dot_below - @dot_room
}

fn Group.share_of(self, weight: Weight) -> Int { Int(weight * @room / @weight) }

fn Group.run(self, from: Int, to: Int, within: Size?) -> Run {
  Run { from, to, weight: @candidates[from..to].sum(each => each.weight), within }
}

fn is_split_sooner(a: Run, b: Run) -> Bool {
  a.weight > b.weight or (a.weight == b.weight and a.from < b.from)
}
