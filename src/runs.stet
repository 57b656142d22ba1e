// The sibling sections that labels are chosen among, and the runs of them that have no label.
import ./spacing { Weight }

// `label_room` includes the gap below the label.
pub data Candidate { label_room: Size, weight: Weight } where weight > 0

// The candidates in `from..to`, none of which has a label yet.
pub data Run { from: Int, to: Int, weight: Weight }

pub fn Run.size(self) -> Int { @to - @from }

pub spec fn Run.holds(self, index: Int) -> Bool { @from <= index < @to }

// Beyond each of its ends is a label, or an end of the group.
pub spec fn Run.is_between_labels(self, is_labeled: [Bool]) -> Bool {
  0 <= @from <= @to <= is_labeled.size
    and (@from == 0 or is_labeled[@from - 1])
    and (@to == is_labeled.size or is_labeled[@to])
}
