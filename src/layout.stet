// Walks down the sections, turning each group's plan into marks and the bands that they sit in.
import ./outline { has_items_at }
import ./section { Section, children_at, items_before, items_in, section_at }
import ./slots { Plan, Style, covers, plan_group, room_for_labels }
import ./stops { Level, is_within }
import ./track { Band, Track }
import ./units { Extent, Length }

// A label has its section's name. A dot stands in for a run of sibling sections that have no label.
pub type MarkKind = label(Text) | dot

// Something to draw on the rail, from `start` up to `start + size`.
pub data Mark {
  kind: MarkKind,
  // The section's index among its siblings at each level. For a dot, that's the first of its run.
  path: List<Size>,
  start: Length,
  size: Extent,
  // The items of the section, or of the whole run.
  first_item: Size,
  item_count: Size,
}

pub fn Mark.end(self) -> Int { @start + @size }

// Each mark lies in the track's band of the same index.
pub data Layout { sections: [Section], style: Style, marks: List<Mark>, track: Track }

pub fn Layout.new(sections: [Section], item_count: Size, length: Extent, style: Style) -> Layout {
  proved require item_count == items_in(sections) and item_count > 0
  claim result.track.is_complete()
    and result.track.length == length
    and result.track.item_count == item_count
  claim if result.marks.is_empty() {
    every band in result.track.bands { band.hold == 0 }
  } else {
    result.is_aligned()
  }

  claim are_true_to(result.marks, sections) and go_no_deeper(result.marks, style.snap_level)
  claim if style.dot_size + style.gap <= length { stand_for(result.marks, 1, 0, item_count) }
  claim if room_for_labels(sections, style) <= length { label_every_major(result.marks, sections) }

  var layout = Layout { sections, style, marks: [], track: Track.new() }
  if plan_group(sections, length, style, :major) is some(plan) {
    layout.add_group(sections, [], plan)
  } else {
    layout.track.push(length, 0, item_count)  // A rail that's too short for a mark still scrolls.
  }

  layout
}

fn Layout.add_group(edit self, siblings: [Section], parent: [Size], plan: Plan) {
  proved require @is_aligned()
  proved require plan.fills(plan.lengths.sum(), @style) and covers(plan.slots, siblings, @style)
  proved require @has_right_marks() and (parent.is_empty() or has_label(@marks, parent))
  proved require identical(siblings, children_at(@sections, parent))
  proved require @track.item_count == items_before(@sections, parent)
  proved require is_within(parent.size + 1, @style.snap_level)
  claim @has_right_marks()
  claim @is_aligned() and @has_grown(old self, plan.lengths.sum(), items_in(siblings))
  claim stand_for(@marks, parent.size + 1, old @track.item_count, @track.item_count)
  claim every slot in plan.slots {
    if slot.is_labeled { has_label(@marks, parent + [slot.index]) }
  }

  for at, slot in plan.slots {
    invariant @is_aligned() and (at == 0 or @track.is_complete())
    invariant @has_right_marks() and @extends(old self)
    invariant @track.length == old @track.length + plan.lengths[..at].sum()
    invariant @track.item_count
      == old @track.item_count + plan.slots[..at].sum(each => each.item_count)

    path = parent + [slot.index]
    if slot.is_labeled {
      @add_section(siblings[slot.index], path, plan.lengths[at])
    } else {
      @add_dot(slot.item_count, path, plan.lengths[at])
    }
  }
}

// A section's children divide the room below its label, so they can't displace a more major one.
fn Layout.add_section(edit self, section: Section, path: [Size], length: Extent) {
  proved require @is_aligned()
    and section.item_count > 0
    and length >= section.label_size + @style.gap
  proved require @is_ready_for(path) and identical(section_at(@sections, path), some(section))
  claim @has_right_marks()
  claim @is_aligned() and @has_grown(old self, length, section.item_count)
  claim has_label(@marks, path)
    and stand_for(@marks, path.size, old @track.item_count, @track.item_count)

  @marks.push(Mark {
    kind: :label(section.name),
    path,
    start: @track.length,
    size: section.label_size,
    first_item: @track.item_count,
    item_count: section.item_count,
  })

  // A touch on a mark that's deeper than the snap level would snap away from it, so none is shown.
  is_at_snap_level = path.size == @style.snap_level
  label_room = section.label_size + @style.gap
  if not is_at_snap_level
      and plan_group(section.children, length - label_room, @style, :minor) is some(plan) {
    @track.push(label_room, section.label_size, 0)
    @add_group(section.children, path, plan)
  } else {
    @track.push(length, section.label_size, section.item_count)
  }
}

// A dot is centered in its band, and doesn't hold the list still as a label does.
fn Layout.add_dot(edit self, item_count: Size, path: [Size], length: Extent) {
  proved require @is_aligned() and item_count > 0 and length >= @style.dot_size + @style.gap
  proved require @is_ready_for(path) and has_items_at(@sections, path)
  claim @has_right_marks()
  claim @is_aligned() and @has_grown(old self, length, item_count)
  claim stand_for(@marks, path.size, old @track.item_count, @track.item_count)

  @marks.push(Mark {
    kind: :dot,
    path,
    start: @track.length + (length - @style.gap - @style.dot_size) / 2,
    size: @style.dot_size,
    first_item: @track.item_count,
    item_count,
  })

  @track.push(length, 0, item_count)
}

// The rest of this file defines the terms that the claims above use.

pub spec fn Layout.is_aligned(self) -> Bool {
  @marks.size == @track.bands.size
    and every at, mark in @marks { lies_in(mark, @track.bands[at], @style.gap) }
}

spec fn lies_in(mark: Mark, band: Band, gap: Int) -> Bool {
  band.start <= mark.start
    and mark.end() + gap <= band.end()
    and mark.first_item == band.first_item
    and mark.item_count >= band.item_count
    and match mark.kind {
      :label(_) => mark.start == band.start and mark.size == band.hold
      :dot => band.hold == 0 and mark.item_count == band.item_count and mark.item_count > 0
    }
}

spec fn Layout.has_grown(self, before: Layout, length: Int, item_count: Int) -> Bool {
  @extends(before)
    and @track.is_complete()
    and @track.length == before.track.length + length
    and @track.item_count == before.track.item_count + item_count
}

spec fn Layout.extends(self, before: Layout) -> Bool {
  identical(@sections, before.sections)
    and @style == before.style
    and @marks.size >= before.marks.size
    and every at, mark in before.marks { @marks[at] == mark }
}

// Whether the next mark can be for the section at `path`.
spec fn Layout.is_ready_for(self, path: [Size]) -> Bool {
  @has_right_marks()
    and shows_parent(@marks, path)
    and is_within(path.size, @style.snap_level)
    and @track.item_count == items_before(@sections, path)
}

spec fn Layout.has_right_marks(self) -> Bool {
  are_true_to(@marks, @sections) and go_no_deeper(@marks, @style.snap_level)
}

// No mark is deeper than the level, if there is one.
pub spec fn go_no_deeper(marks: [Mark], level: Level?) -> Bool {
  every mark in marks { is_within(mark.path.size, level) }
}

// Each mark begins where its section does in the list, and is shown along with its parent's label.
// A label also has its section's name, size and count.
pub spec fn are_true_to(marks: [Mark], sections: [Section]) -> Bool {
  every mark in marks { describes(mark, sections) and shows_parent(marks, mark.path) }
}

spec fn describes(mark: Mark, sections: [Section]) -> Bool {
  mark.first_item == items_before(sections, mark.path)
    and mark.item_count > 0
    and has_items_at(sections, mark.path)
    and if mark.kind is :label(name) {
      section_at(sections, mark.path) is some(section)
        and name == section.name
        and mark.size == section.label_size
        and mark.item_count == section.item_count
    }
}

// Each item in `from..to` belongs to a label or a dot of this level, where the majors' is 1.
pub spec fn stand_for(marks: [Mark], level: Int, from: Int, to: Int) -> Bool {
  every item in from..to {
    any mark in marks {
      mark.path.size == level and mark.first_item <= item < mark.first_item + mark.item_count
    }
  }
}

pub spec fn label_every_major(marks: [Mark], sections: [Section]) -> Bool {
  every index, section in sections { section.item_count == 0 or has_label(marks, [index]) }
}

spec fn shows_parent(marks: [Mark], path: [Size]) -> Bool {
  path.size == 1 or (path.size > 1 and has_label(marks, path[..path.size - 1]))
}

spec fn has_label(marks: [Mark], path: [Size]) -> Bool {
  any mark in marks { mark.kind is :label(_) and mark.path == path }
}
