// Plans one group of sibling sections: which marks it gets, and how much of the rail each one has.
import ./choice { Candidate, Rank, choose_labels }
import ./section { Section, items_in }
import ./spacing { Demand, Percent, Weight, blended_weights, share_out }
import ./units { Extent, Length }

pub data Style {
  // At 0, sibling sections get equal room. At 100, their room is in proportion to their items.
  proportional_percent: Percent = 50,
  dot_size: Extent = 4,
  // The least clear space below each label or dot.
  gap: Length = 4,
}

// One section that has a label, or a run of them that share a dot. `index` is that of the first
// one.
pub data Slot { index: Size, is_labeled: Bool, mark_size: Extent, item_count: Size, weight: Weight }

pub data Plan { slots: List<Slot>, lengths: List<Int> }

// Returns none if there are no items, or if there's no label and not even a dot fits.
pub fn plan_group(sections: [Section], room: Length, style: Style, rank: Rank) -> Plan? {
  claim if result is some(plan) {
    plan.fills(room, style) and covers(plan.slots, sections, style)
  }

  claim if items_in(sections) > 0 and style.dot_size + style.gap <= room { result is not none }

  slots = choose_slots(sections, room, style, rank)
  if slots.is_empty() { return none }
  if room < style.dot_size + style.gap and not slots.any(slot => slot.is_labeled) { return none }

  demands = slots.map(slot => Demand { minimum: slot.mark_size + style.gap, weight: slot.weight })
  Plan { slots, lengths: share_out(room, demands) }
}

// An empty section has no first item for a touch to land on, so it gets no mark and no room.
fn choose_slots(sections: [Section], room: Length, style: Style, rank: Rank) -> List<Slot> {
  claim covers(result, sections, style)

  candidates = candidates_among(sections, style)
  has_label = choose_labels(candidates, room, style.dot_size + style.gap, rank)

  var slots = List<Slot>(), next_candidate = 0
  for index, section in sections {
    invariant slots.sum(slot => slot.item_count) == items_in(sections[..index])
    invariant every slot in slots { slot.matches(sections, style) }
    invariant every at, slot in slots {
      slots[..at].sum(each => each.item_count) == items_in(sections[..slot.index])
    }

    if section.item_count == 0 { continue }
    is_labeled = has_label[next_candidate]
    weight = candidates[next_candidate].weight
    next_candidate += 1

    if not is_labeled and edit slots.last() is some(run) and not run.is_labeled {
      run.item_count += section.item_count
      run.weight += weight
    } else {
      mark_size = if is_labeled { section.label_size } else { style.dot_size }
      slots.push(Slot { index, is_labeled, mark_size, item_count: section.item_count, weight })
    }
  }

  slots
}

// Returns a candidate for each section that isn't empty.
fn candidates_among(sections: [Section], style: Style) -> List<Candidate> {
  var item_counts = List<Size>(), label_rooms = List<Size>()
  for section in sections {
    if section.item_count == 0 { continue }
    item_counts.push(section.item_count)
    label_rooms.push(section.label_size + style.gap)
  }

  weights = blended_weights(item_counts, style.proportional_percent)
  List.filled_by(weights.size, i => Candidate { label_room: label_rooms[i], weight: weights[i] })
}

// The slots use up the room exactly, and each has enough for its mark.
pub spec fn Plan.fills(self, room: Int, style: Style) -> Bool {
  @slots.size > 0
    and @lengths.size == @slots.size
    and @lengths.sum() == room
    and every at, slot in @slots { @lengths[at] >= slot.mark_size + style.gap }
}

// The slots hold all of the sections' items, and each begins where its first section does.
pub spec fn covers(slots: [Slot], sections: [Section], style: Style) -> Bool {
  slots.sum(slot => slot.item_count) == items_in(sections) and every at, slot in slots {
    slot.matches(sections, style)
      and slots[..at].sum(each => each.item_count) == items_in(sections[..slot.index])
  }
}

pub spec fn Slot.matches(self, sections: [Section], style: Style) -> Bool {
  section = sections.get(@index) else return false
  @item_count > 0
    and if @is_labeled {
      @mark_size == section.label_size and @item_count == section.item_count
    } else {
      @mark_size == style.dot_size
    }
}
