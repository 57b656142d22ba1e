// Walks down the sections, turning each group's plan into marks and the bands that they sit in.
import ./section { Section }
import ./slots { Plan, Style, plan_group }
import ./track { Track }
import ./units { Extent, Length }

// A label has its section's name. A dot stands in for a run of sibling sections that have no label.
pub type MarkKind = label(Text) | dot

// Something to draw on the rail, from `start` up to `start + size`.
pub data Mark {
  kind: MarkKind,
  // The section's index among its siblings at each level. For a dot, that's the first of its run.
  path: List<Size>,
  start: Length,
  size: Extent,
  // The items of the section, or of the whole run.
  first_item: Size,
  item_count: Size,
}

pub fn Mark.end(self) -> Int { @start + @size }

// Each mark lies in the track's band of the same index.
pub data Layout { marks: List<Mark>, track: Track }

pub fn Layout.new(sections: [Section], item_count: Size, length: Extent, style: Style) -> Layout {
  var layout = Layout { marks: [], track: Track.new() }
  if plan_group(sections, length, style, :major) is some(plan) {
    layout.add_group(sections, [], plan, style)
  } else {
    layout.track.push(length, 0, item_count)  // A rail that's too short for a mark still scrolls.
  }

  layout
}

fn Layout.add_group(edit self, sections: [Section], parent: [Size], plan: Plan, style: Style) {
  for at, slot in plan.slots {
    path = parent + [slot.index]
    if slot.is_labeled {
      @add_section(sections[slot.index], path, plan.lengths[at], style)
    } else {
      @add_dot(slot.item_count, path, plan.lengths[at], style)
    }
  }
}

// A section's children divide the room below its label, so they can't move any label above them in
// rank.
fn Layout.add_section(edit self, section: Section, path: [Size], length: Extent, style: Style) {
  @marks.push(Mark {
    kind: :label(section.name),
    path,
    start: @track.length,
    size: section.label_size,
    first_item: @track.item_count,
    item_count: section.item_count,
  })

  label_room = section.label_size + style.gap
  if plan_group(section.children, length - label_room, style, :minor) is some(plan) {
    @track.push(label_room, section.label_size, 0)
    @add_group(section.children, path, plan, style)
  } else {
    @track.push(length, section.label_size, section.item_count)
  }
}

// A dot is centered in its band, and doesn't hold the list still as a label does.
fn Layout.add_dot(edit self, item_count: Size, path: [Size], length: Extent, style: Style) {
  @marks.push(Mark {
    kind: :dot,
    path,
    start: @track.length + (length - style.gap - style.dot_size) / 2,
    size: style.dot_size,
    first_item: @track.item_count,
    item_count,
  })

  @track.push(length, 0, item_count)
}
