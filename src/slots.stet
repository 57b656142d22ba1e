// Plans one group of sibling sections: which marks it gets, and how much of the rail each one has.
import ./choice { Candidate, Rank, choose_labels }
import ./section { Section }
import ./spacing { Demand, Percent, Weight, blended_weights, share_out }
import ./units { Extent, Length }

pub data Style {
  // At 0, sibling sections get equal room. At 100, their room is in proportion to their items.
  proportional_percent: Percent = 50,
  dot_size: Extent = 4,
  // The least clear space below each label or dot.
  gap: Length = 4,
}

// One section that has a label, or a run of them that share a dot. `index` is that of the first
// one.
pub data Slot { index: Size, is_labeled: Bool, mark_size: Extent, item_count: Size, weight: Weight }

pub data Plan { slots: List<Slot>, lengths: List<Int> }

// Returns none if there are no items, or if not even a dot fits.
pub fn plan_group(sections: [Section], room: Length, style: Style, rank: Rank) -> Plan? {
  slots = choose_slots(sections, room, style, rank)
  demands = slots.map(slot => Demand { minimum: slot.mark_size + style.gap, weight: slot.weight })
  if demands.is_empty() or demands.sum(demand => demand.minimum) > room { return none }
  Plan { slots, lengths: share_out(room, demands) }
}

// An empty section has no first item for a touch to land on, so it gets no mark and no room.
fn choose_slots(sections: [Section], room: Length, style: Style, rank: Rank) -> List<Slot> {
  candidates = candidates_among(sections, style)
  has_label = choose_labels(candidates, room, style.dot_size + style.gap, rank)

  var slots = List<Slot>(), next_candidate = 0
  for index, section in sections {
    if section.item_count == 0 { continue }
    is_labeled = has_label[next_candidate]
    weight = candidates[next_candidate].weight
    next_candidate += 1

    if not is_labeled and edit slots.last() is some(run) and not run.is_labeled {
      run.item_count += section.item_count
      run.weight += weight
    } else {
      mark_size = if is_labeled { section.label_size } else { style.dot_size }
      slots.push(Slot { index, is_labeled, mark_size, item_count: section.item_count, weight })
    }
  }

  slots
}

// Returns a candidate for each section that isn't empty.
fn candidates_among(sections: [Section], style: Style) -> List<Candidate> {
  var item_counts = List<Size>(), label_rooms = List<Size>()
  for section in sections {
    if section.item_count == 0 { continue }
    item_counts.push(section.item_count)
    label_rooms.push(section.label_size + style.gap)
  }

  weights = blended_weights(item_counts, style.proportional_percent)
  List.filled_by(weights.size, i => Candidate { label_room: label_rooms[i], weight: weights[i] })
}
