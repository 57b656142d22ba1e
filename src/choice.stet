// Chooses which of a group of sibling sections get a label. Each run of the others costs one dot.
import ./runs { Candidate, Run }
import ./shares { Ledger, Shares }
import ./spacing { Weight }
import ./units { Length }

// A major label may take room from anywhere on the rail. A minor one also has to keep to a share of
// it, as src/shares.stet explains.
pub type Rank = major | minor

// Returns, for each candidate, whether it gets a label. If any does, the labels and dots fit in
// `room`.
pub fn choose_labels(
  candidates: [Candidate],
  room: Length,
  dot_room: Size,
  rank: Rank,
) -> List<Bool> {
  claim result.size == candidates.size
  claim if result.has(true) {
    room_taken(candidates, result, dot_room, result.size) <= room
  }

  claim if rank is :major and candidates.sum(each => each.label_room) <= room {
    every is_labeled in result { is_labeled }
  }

  chooser = Chooser { candidates, room, dot_room }
  match rank {
    :major => if candidates.sum(each => each.label_room) > room {
      var selection = chooser.no_labels()
      between_ends = chooser.label_ends(edit selection)
      return chooser.thin_out(selection, between_ends, none)
    }
    :minor => {
      all = chooser.run(0, candidates.size)
      shares = Shares { room, total: all.weight }
      if not shares.are_all_large(candidates) {
        return chooser.thin_out(chooser.no_labels(), all, Ledger(shares, candidates, dot_room))
      }
    }
  }

  List.filled(candidates.size, true)
}

// What stays the same while the labels of one group are chosen.
type Chooser { candidates: [Candidate], room: Length, dot_room: Size }

type Selection { is_labeled: List<Bool>, spare_room: Int }

// One dot stands for everything.
fn Chooser.no_labels(self) -> Selection {
  proved require not @candidates.is_empty()
  claim @is_paid_for(result) and not result.is_labeled.has(true)

  is_labeled = List.filled(@candidates.size, false)
  proof no_labels_take_one_dot(@candidates, is_labeled, @dot_room, @candidates.size)
  Selection { is_labeled, spare_room: @room - @dot_room }
}

// Keeps splitting the heaviest run with a label, beginning with the selection's only run. Minor
// sections have a ledger, and majors have none.
fn Chooser.thin_out(
  self,
  take selection: Selection,
  first_run: Run,
  take ledger: Ledger?,
) -> List<Bool> {
  proved require @is_paid_for(selection) and are_omitted_runs([first_run], selection.is_labeled)
  claim result.size == @candidates.size
  claim if result.has(true) {
    room_taken(@candidates, result, @dot_room, result.size) <= @room
  }

  // A label that's smaller than the dot it replaces frees room, which a run that was passed over
  // may be able to use.
  var runs: List<Run> = [first_run]
  loop {
    omitted_before = runs.sum(run => run.size())
    runs = @split_runs(edit selection, runs, edit ledger)
    if runs.sum(run => run.size()) == omitted_before { return selection.is_labeled }
  }
}

// Returns the runs that had no room for a label when their turn came.
fn Chooser.split_runs(
  self,
  edit selection: Selection,
  take runs: List<Run>,
  edit ledger: Ledger?,
) -> List<Run> {
  proved require @is_paid_for(selection) and are_omitted_runs(runs, selection.is_labeled)
  claim @is_paid_for(selection) and are_omitted_runs(result, selection.is_labeled)

  var waiting = Heap.of(runs, is_split_sooner), passed_over = List<Run>()
  while waiting.pop(is_split_sooner) is some(run) {
    // The marks so far fit in the room.
    invariant @is_paid_for(selection)

    // Each waiting run is a whole omitted run, so `cost` counts its dots rightly.
    invariant every each in waiting.items() { each.is_between_labels(selection.is_labeled) }

    // So is each run that's passed over, which may get another turn.
    invariant every each in passed_over { each.is_between_labels(selection.is_labeled) }
    invariant every at, is_labeled in selection.is_labeled {
      runs_over(waiting.items(), at) + runs_over(passed_over, at) == if is_labeled { 0 } else { 1 }
    }

    split = if edit ledger is some(minors) {
      @split_within_shares(run, selection.spare_room, edit minors)
    } else {
      @best_split(run, selection.spare_room, _ => true)
    }

    if split is some(index) {
      @label(edit selection, run, index)
      waiting.push(@run(run.from, index), is_split_sooner)
      waiting.push(@run(index + 1, run.to), is_split_sooner)
    } else if run.size() > 0 {
      passed_over.push(run)
    }
  }

  passed_over
}

// The first and last labels show the range of the list. Returns the run that's left.
fn Chooser.label_ends(self, edit selection: Selection) -> Run {
  proved require @is_paid_for(selection) and not selection.is_labeled.has(true)
  proved require not @candidates.is_empty()
  claim @is_paid_for(selection) and result.is_between_labels(selection.is_labeled)
  claim every at, is_labeled in selection.is_labeled { is_labeled != result.holds(at) }

  var run = @run(0, @candidates.size)
  if @cost(run, run.from) <= selection.spare_room {
    @label(edit selection, run, run.from)
    run = @run(run.from + 1, run.to)
  }

  if run.size() > 0 and @cost(run, run.to - 1) <= selection.spare_room {
    @label(edit selection, run, run.to - 1)
    run = @run(run.from, run.to - 1)
  }

  run
}

fn Chooser.label(self, edit selection: Selection, run: Run, index: Int) {
  proved require @is_paid_for(selection) and run.is_between_labels(selection.is_labeled)
  proved require every at in run.from..run.to { not selection.is_labeled[at] }
  proved require run.holds(index) and @cost(run, index) <= selection.spare_room
  claim @is_paid_for(selection)
  claim selection.is_labeled == (old selection.is_labeled).with_item_at(index, true)

  selection.is_labeled[index] = true
  selection.spare_room -= @cost(run, index)
}

// Returns the best of the labels that the ledger allows, and charges it to the ledger.
fn Chooser.split_within_shares(self, run: Run, spare_room: Int, edit ledger: Ledger) -> Int? {
  claim if result is some(index) { run.holds(index) and @cost(run, index) <= spare_room }

  heaviest_large = ledger.heaviest_large(@candidates[run.from..run.to])
  budget = min(spare_room, ledger.allowance(run))
  index = try @best_split(run, budget, each => not ledger.has_to_wait(each, heaviest_large))
  ledger.charge(run, index, @cost(run, index))
  index
}

// Of the allowed labels that fit, returns the one that leaves the least on either side of it, by
// the sum of the squares of those weights. That favors both heavy sections and central ones.
fn Chooser.best_split(self, run: Run, budget: Int, is_allowed: pure fn(Candidate) -> Bool) -> Int? {
  claim if result is some(index) { run.holds(index) and @cost(run, index) <= budget }

  var best: Int? = none, best_score = F64.infinity(), above: Weight = 0
  for index in run.from..run.to {
    weight = @candidates[index].weight
    score = F64(above).powi(2) + F64(run.weight - above - weight).powi(2)
    if score < best_score and @cost(run, index) <= budget and is_allowed(@candidates[index]) {
      best = index
      best_score = score
    }

    above += weight
  }

  best
}

// How much more room than its one dot a run would take up with a label at `index`.
fn Chooser.cost(self, run: Run, index: Int) -> Int {
  dot_above = if index > run.from { @dot_room } else { 0 }
  dot_below = if index < run.to - 1 { @dot_room } else { 0 }
  dot_above + @candidates[index].label_room + dot_below - @dot_room
}

fn Chooser.run(self, from: Int, to: Int) -> Run {
  Run { from, to, weight: @candidates[from..to].sum(each => each.weight) }
}

fn is_split_sooner(a: Run, b: Run) -> Bool {
  a.weight > b.weight or (a.weight == b.weight and a.from < b.from)
}

// The rest of this file is only used by proofs.

// The room that the marks of the first `count` candidates take: each label, and a dot at the start
// of each omitted run.
pub spec fn room_taken(
  candidates: [Candidate],
  is_labeled: [Bool],
  dot_room: Int,
  count: Int,
) -> Int {
  if not (0 < count <= candidates.size and count <= is_labeled.size) { return 0 }

  last = count - 1
  room_taken(candidates, is_labeled, dot_room, last)
    + if is_labeled[last] {
      candidates[last].label_room
    } else if last == 0 or is_labeled[last - 1] {
      dot_room
    } else {
      0
    }
}

// The spare room is what the marks really leave, and no label has overdrawn it.
spec fn Chooser.is_paid_for(self, selection: Selection) -> Bool {
  selection.is_labeled.size == @candidates.size
    and selection.spare_room
      == @room - room_taken(@candidates, selection.is_labeled, @dot_room, @candidates.size)
    and (selection.spare_room >= 0 or not selection.is_labeled.has(true))
}

spec fn runs_over(runs: [Run], index: Int) -> Int { runs.count(run => run.holds(index)) }

// Each candidate has a label or else is in exactly one of the runs.
spec fn are_omitted_runs(runs: [Run], is_labeled: [Bool]) -> Bool {
  (every run in runs { run.is_between_labels(is_labeled) }) and every at, has_label in is_labeled {
    runs_over(runs, at) == if has_label { 0 } else { 1 }
  }
}

proof fn no_labels_take_one_dot(
  candidates: [Candidate],
  is_labeled: [Bool],
  dot_room: Int,
  count: Int,
) {
  require 0 < count <= candidates.size == is_labeled.size, not is_labeled.has(true)
  claim room_taken(candidates, is_labeled, dot_room, count) == dot_room
}
