// The sibling sections that labels are chosen among, and the runs of them that have no label.
import ./spacing { Weight }

// `label_room` includes the gap below the label.
pub data Candidate { label_room: Size, weight: Weight } where weight > 0
