// Plans one group of sibling sections: which marks it gets, and how much of the rail each one has.
import ./choice { Rank, choose_labels, room_taken }
import ./runs { Candidate }
import ./section { Section, items_in }
import ./shares { share_out_by_crowd }
import ./spacing { Demand, Percent, Weight, blended_weights, share_out }
import ./stops { Level }
import ./units { Extent, Length }

pub data Style {
  // At 0, sibling sections get equal room. At 100, their room is in proportion to their items.
  proportional_percent: Percent = 50,
  dot_size: Extent = 4,
  // The least clear space below each label or dot.
  gap: Length = 4,
  // With a level, a touch goes back to the nearest of its stops, and no deeper mark is shown.
  snap_level: Level? = none,
}

// One section that has a label, or a run of them that share a dot. `index` is that of the first
// one.
pub data Slot { index: Size, is_labeled: Bool, mark_size: Extent, item_count: Size, weight: Weight }

pub data Plan { slots: List<Slot>, lengths: List<Int> }

// Returns none if there are no items, or if there's no label and not even a dot fits.
pub fn plan_group(sections: [Section], room: Length, style: Style, rank: Rank) -> Plan? {
  claim if result is some(plan) {
    plan.fills(room, style) and covers(plan.slots, sections, style)
  }

  claim if items_in(sections) > 0 and style.dot_size + style.gap <= room { result is not none }
  claim if rank is :major and items_in(sections) > 0 and room_for_labels(sections, style) <= room {
    result is some(plan) and labels_all(plan.slots, sections)
  }

  slots = choose_slots(sections, room, style, rank)
  if slots.is_empty() { return none }
  if room < style.dot_size + style.gap and not slots.any(slot => slot.is_labeled) { return none }

  demands = slots.map(slot => Demand { minimum: slot.mark_size + style.gap, weight: slot.weight })
  prove demands.sum(demand => demand.minimum) <= room  // So share_out can't refuse them.
  lengths = match rank {
    :major => share_out(room, demands)
    :minor => share_out_by_crowd(room, demands, slots.map(slot => slot.is_labeled))
  }

  Plan { slots, lengths }
}

// An empty section has no first item for a touch to land on, so it gets no mark and no room.
fn choose_slots(sections: [Section], room: Length, style: Style, rank: Rank) -> List<Slot> {
  claim covers(result, sections, style)
  claim if result.any(slot => slot.is_labeled) or style.dot_size + style.gap <= room {
    result.sum(slot => slot.mark_size + style.gap) <= room
  }

  claim if rank is :major and room_for_labels(sections, style) <= room {
    labels_all(result, sections)
  }

  candidates = candidates_among(sections, style)
  has_label = choose_labels(candidates, room, style.dot_size + style.gap, rank)

  var slots = List<Slot>(), next_candidate = 0
  for index, section in sections {
    invariant slots.sum(slot => slot.item_count) == items_in(sections[..index])
    invariant next_candidate == count_with_items(sections[..index])
    invariant slots.sum(slot => slot.mark_size + style.gap)
      == room_taken(candidates, has_label, style.dot_size + style.gap, next_candidate)
    invariant if slots.last() is some(last) {
      next_candidate > 0 and last.is_labeled == has_label[next_candidate - 1]
    } else {
      next_candidate == 0
    }

    invariant has_label.has(true)
      or (slots.size <= 1 and every slot in slots { not slot.is_labeled })

    if section.item_count == 0 { continue }
    is_labeled = has_label[next_candidate]
    weight = candidates[next_candidate].weight
    next_candidate += 1

    if not is_labeled and edit slots.last() is some(run) and not run.is_labeled {
      run.item_count += section.item_count
      run.weight += weight
    } else {
      mark_size = if is_labeled { section.label_size } else { style.dot_size }
      slots.push(Slot { index, is_labeled, mark_size, item_count: section.item_count, weight })
    }
  }

  slots
}

// Returns a candidate for each section that isn't empty.
fn candidates_among(sections: [Section], style: Style) -> List<Candidate> {
  claim result.size == count_with_items(sections)
  claim result.sum(each => each.label_room) == room_for_labels(sections, style)
  claim every index, section in sections {
    if section.item_count > 0 {
      result.get(count_with_items(sections[..index])) is some(candidate)
        and candidate.label_room == section.label_size + style.gap
    }
  }

  var item_counts = List<Size>(), label_rooms = List<Size>()
  for index, section in sections {
    invariant item_counts.size == label_rooms.size == count_with_items(sections[..index])
    invariant label_rooms.sum() == room_for_labels(sections[..index], style)
    invariant every at, earlier in sections[..index] {
      if earlier.item_count > 0 {
        label_rooms.get(count_with_items(sections[..at])) is some(room)
          and room == earlier.label_size + style.gap
      }
    }

    if section.item_count == 0 { continue }
    item_counts.push(section.item_count)
    label_rooms.push(section.label_size + style.gap)
  }

  weights = blended_weights(item_counts, style.proportional_percent)
  List.filled_by(weights.size, i => Candidate { label_room: label_rooms[i], weight: weights[i] })
}

spec fn count_with_items(sections: [Section]) -> Int { sections.count(each => each.item_count > 0) }

// The room that it takes to label every section that has items.
pub spec fn room_for_labels(sections: [Section], style: Style) -> Int {
  sections.sum(section => if section.item_count > 0 { section.label_size + style.gap } else { 0 })
}

pub spec fn labels_all(slots: [Slot], sections: [Section]) -> Bool {
  every index, section in sections {
    section.item_count == 0 or any slot in slots { slot.is_labeled and slot.index == index }
  }
}

// The slots use up the room exactly, and each has enough for its mark.
pub spec fn Plan.fills(self, room: Int, style: Style) -> Bool {
  @slots.size > 0
    and @lengths.size == @slots.size
    and @lengths.sum() == room
    and every at, slot in @slots { @lengths[at] >= slot.mark_size + style.gap }
}

// The slots hold all of the sections' items, and each begins where its first section does.
pub spec fn covers(slots: [Slot], sections: [Section], style: Style) -> Bool {
  slots.sum(slot => slot.item_count) == items_in(sections) and every at, slot in slots {
    slot.matches(sections, style)
      and slots[..at].sum(each => each.item_count) == items_in(sections[..slot.index])
  }
}

pub spec fn Slot.matches(self, sections: [Section], style: Style) -> Bool {
  section = sections.get(@index) else return false
  @item_count > 0
    and section.item_count > 0
    and if @is_labeled {
      @mark_size == section.label_size and @item_count == section.item_count
    } else {
      @mark_size == style.dot_size
    }
}
