// An index rail for a long list: the letters or dates down its edge that a finger can jump by.
//
// `lay_out` chooses the labels that fit, and returns a Rail, which has the marks to draw and maps
// between positions and items. Positions are whole numbers in any unit, which the comments call a
// pixel, and 0 is the top of the rail. Items are numbered from 0 through the whole list.

pub module

import ./src/drag
import ./src/layout { Layout, are_true_to, go_no_deeper, label_every_major, stand_for }
import ./src/mapping { Mapping }
import ./src/outline {
  Outline, are_holders, begins_section, first_item_begins_major, has_items_at, section_begins,
}
import ./src/section { count_items, items_in }
import ./src/slots { room_for_labels }
import ./src/spacing
import ./src/stops { Stops }
import ./src/units

pub type Length = units.Length
pub type Extent = units.Extent
pub type Percent = spacing.Percent
pub type Section = section.Section
pub type SectionInfo = outline.SectionInfo
pub type Level = stops.Level
pub type TooManyItems = section.TooManyItems
pub type Style = slots.Style
pub type Mark = layout.Mark
pub type MarkKind = layout.MarkKind
pub type Drag = drag.Drag
pub type FineControl = drag.FineControl

pub type Rail {
  pub readonly marks: List<Mark>,  // From top to bottom.
  mapping: Mapping,
  outline: Outline,
}
  claim @mapping.track.item_count == items_in(@sections())
  claim @marks.is_empty() or @marks.size == @mapping.track.bands.size
  claim every at, mark in @marks {
    mark.first_item == @mapping.track.bands[at].first_item
      and mark.item_count >= @mapping.track.bands[at].item_count
  }
  claim every item: Int {
    every level: Level? { @mapping.stops.has(item, level) == @is_stop(item, level) }
  }

// Returns none if there's no rail to show, because the list has no items or the length is 0.
pub fn lay_out(sections: [Section], length: Length, style: Style = Style {}) -> Rail?
    fails TooManyItems {
  claim fails == (items_in(sections) > 1 << 56)
  claim if succeeds { (result is none) == (items_in(sections) == 0 or length == 0) }
  claim if succeeds and result is some(rail) {
    rail.length() == length
      and rail.item_count() == items_in(sections)
      and rail.keeps_marks_apart(style.gap)
      and rail.leads_where_marks_say()
      and are_true_to(rail.marks, sections)
      and identical(rail.sections(), sections)
  }

  // The last pixel leads to the last item, unless a label covers it or it's the only pixel.
  claim if succeeds and result is some(rail) and length > 1 and not rail.has_label_at(length - 1) {
    rail.item_at(length - 1) == items_in(sections) - 1
  }

  claim if succeeds and result is some(rail) { rail.snaps_to(style.snap_level) }
  claim if succeeds and result is some(rail) { go_no_deeper(rail.marks, style.snap_level) }

  // A rail with no marks would keep all of those rules, so these say what has to be shown.
  claim if succeeds and result is some(rail) and style.dot_size + style.gap <= length {
    stand_for(rail.marks, 1, 0, items_in(sections))
  }

  claim if succeeds and result is some(rail) and room_for_labels(sections, style) <= length {
    label_every_major(rail.marks, sections)
  }

  item_count = count_items(sections)
  if item_count == 0 or length == 0 { return none }
  Layout { marks, track, .. } = Layout.new(sections, item_count, length, style)
  all_sections = Outline.new(sections)
  all_stops = Stops.new(all_sections.stops(), item_count)
  proof first_item_begins_major(sections)

  rail = Rail {
    marks,
    mapping: Mapping.new(track, all_stops, style.snap_level),
    outline: all_sections,
  }

  prove rail.keeps_marks_apart(style.gap)
  prove rail.snaps_to(style.snap_level)
  proof marks_are_on_stops(rail, style.snap_level)
  rail
}

pub fn Rail.length(self) -> Int { @mapping.track.length }

pub fn Rail.item_count(self) -> Int { @mapping.track.item_count }

fn Rail.has_item(self, item: Int) -> Bool { 0 <= item < @item_count() }

// Returns the item that a touch leads to. Above the rail that's the first item, and from its length
// on it's the last. So is the last pixel's, unless a label covers it or it's the only pixel.
// With a snap level, any other touch goes back to the nearest stop of that level.
pub fn Rail.item_at(self, position: Int) -> Int {
  claim 0 <= result < @item_count()
  claim if position <= 0 { result == 0 }
  claim if position >= @length() { result == @item_count() - 1 }

  @mapping.item_at(position)
}

// Returns where to draw the thumb for an item, from 0 to the rail's length less one, or none if the
// list has no such item. That's the first of those positions that leads to the item, or if none
// does, to the nearest one before it.
pub fn Rail.position_of(self, item: Int) -> Int? {
  claim (result is not none) == (0 <= item < @item_count())
  claim if result is some(thumb) { 0 <= thumb < @length() }
  claim if result is some(thumb) {
    @item_at(thumb) <= item
      and (every above in 0..thumb { @item_at(above) < @item_at(thumb) })
      and every other in 0..@length() {
        @item_at(other) <= @item_at(thumb) or @item_at(other) > item
      }
  }

  if 0 <= item < @item_count() { @mapping.position_of(item) } else { none }
}

// Returns the sections that hold an item, labeled or not, from the major to the innermost. It's
// none if the list has no such item.
pub fn Rail.sections_of(self, item: Int) -> List<SectionInfo>? {
  claim (result is not none) == (0 <= item < @item_count())
  claim if result is some(holders) { are_holders(holders, item, @sections()) }

  if @has_item(item) { @outline.sections_of(item) } else { none }
}

// Returns the section at a path such as a mark's, or none if the path is empty, or leads to no
// section or to an empty one.
pub fn Rail.section_at(self, path: [Int]) -> SectionInfo? {
  claim (result is not none) == has_items_at(@sections(), path)
  claim if result is some(found) { found.path == path and found.is_true_to(@sections()) }

  @outline.section_at(path)
}

// Returns the index in `marks` of the mark to highlight for an item, which is the innermost label
// or dot that includes it. It's none if the list has no such item, or the rail has no marks.
pub fn Rail.mark_of(self, item: Int) -> Int? {
  claim (result is not none) == (not @marks.is_empty() and 0 <= item < @item_count())
  claim if result is some(at) {
    @marks.get(at) is some(mark)
      and mark.first_item <= item < mark.first_item + mark.item_count
      and every below in @marks[at + 1..] { below.first_item > item }
  }

  if @marks.is_empty() or not @has_item(item) { return none }

  // A label comes before its children's marks, and if it has any, they include all of its items.
  @marks.partition_point(mark => mark.first_item <= item) - 1
}

// Returns the nearest stop after an item, or none if there's no such stop or item. A level's stops
// are the first items of the sections at that level or an outer one. With no level, they all count.
pub fn Rail.next_stop(self, item: Int, level: Level? = none) -> Int? {
  claim if result is some(stop) { @has_item(item) and stop > item and @is_stop(stop, level) }
  claim every other: Int {
    if @has_item(item) and other > item and @is_stop(other, level) {
      result is some(stop) and stop <= other
    }
  }

  if @has_item(item) { @mapping.stops.step(item, 1, level) } else { none }
}

// Returns the nearest stop before an item, which from the middle of a section is its beginning.
pub fn Rail.previous_stop(self, item: Int, level: Level? = none) -> Int? {
  claim if result is some(stop) { @has_item(item) and stop < item and @is_stop(stop, level) }
  claim every other: Int {
    if @has_item(item) and other < item and @is_stop(other, level) {
      result is some(stop) and stop >= other
    }
  }

  if @has_item(item) { @mapping.stops.step(item, -1, level) } else { none }
}

// Starts following a finger that has touched the rail. Pass each later touch event to `move_to`.
pub fn Rail.start_drag(self, position: Int, control: FineControl = FineControl {}) -> Drag {
  claim result.item() == @item_at(position) and drag.follows(result, @mapping, position, control)

  drag.start(@mapping, position, control)
}

// The rest of this file states the rules, and is only used by proofs.

// The sections that the rail was laid out for.
pub spec fn Rail.sections(self) -> [Section] { @outline.sections }

pub spec fn Rail.is_stop(self, item: Int, level: Level?) -> Bool {
  begins_section(@sections(), item, level)
}

// Every mark is on the rail, with at least `gap` clear below it.
pub spec fn Rail.keeps_marks_apart(self, gap: Int) -> Bool {
  every at, mark in @marks {
    mark.start + mark.size + gap <= @length()
      and every above in 0..at { @marks[above].start + @marks[above].size + gap <= mark.start }
  }
}

// All of a label leads to its first item, and all of a dot leads into its run.
pub spec fn Rail.leads_where_marks_say(self) -> Bool {
  every mark in @marks {
    every position in mark.start..mark.start + mark.size {
      match mark.kind {
        :label(_) => @item_at(position) == mark.first_item
        :dot => mark.first_item <= @item_at(position) < mark.first_item + mark.item_count
      }
    }
  }
}

pub spec fn Rail.unsnapped_item_at(self, position: Int) -> Int { @mapping.track.item_at(position) }

// With a level, a touch short of the last pixel goes back to the nearest of its stops.
// No other touch is changed.
pub spec fn Rail.snaps_to(self, snap_level: Level?) -> Bool {
  every position: Int {
    (item, unsnapped) = (@item_at(position), @unsnapped_item_at(position))
    if snap_level is some(level) and 0 <= position < @length() - 1 {
      item <= unsnapped
        and @is_stop(item, level)
        and every other in item + 1..=unsnapped { not @is_stop(other, level) }
    } else {
      item == unsnapped
    }
  }
}

pub spec fn Rail.has_label_at(self, position: Int) -> Bool {
  any mark in @marks {
    mark.kind is :label(_) and mark.start <= position < mark.start + mark.size
  }
}

// So snapping never takes a touch away from its mark.
proof fn marks_are_on_stops(rail: Rail, level: Level?) {
  require are_true_to(rail.marks, rail.sections()) and go_no_deeper(rail.marks, level)
  claim every mark in rail.marks { rail.is_stop(mark.first_item, level) }
}

pub proof fn moving_down_never_moves_backward(rail: Rail, upper: Int, lower: Int) {
  require upper <= lower
  claim rail.item_at(upper) <= rail.item_at(lower)

  mapping.never_runs_backward(rail.mapping, upper, lower)
}

// Past the end of the rail, that takes a last pixel that leads to the last item.
pub proof fn touching_the_thumb_stays_on_its_item(rail: Rail, position: Int) {
  require position < rail.length() or rail.item_at(rail.length() - 1) == rail.item_count() - 1
  claim rail.position_of(rail.item_at(position)) is some(thumb)
    and rail.item_at(thumb) == rail.item_at(position)
}

pub proof fn scrolling_forward_never_raises_the_thumb(rail: Rail, earlier: Int, later: Int) {
  require 0 <= earlier <= later < rail.item_count()
  claim rail.position_of(earlier) is some(upper)
    and rail.position_of(later) is some(lower)
    and 0 <= upper <= lower < rail.length()
}

// `lay_out` claims what these two require of the rail, for its style's snap level.
pub proof fn a_snapped_touch_begins_a_section(rail: Rail, level: Level, position: Int) {
  require rail.snaps_to(level)
  require 0 <= position < rail.length() - 1
  claim rail.is_stop(rail.item_at(position), level)
}

pub proof fn snapping_stays_in_the_section(
  rail: Rail,
  level: Level,
  position: Int,
  section: SectionInfo,
) {
  require rail.snaps_to(level)
  require section.is_true_to(rail.sections()) and section.path.size <= level
  require section.holds(rail.unsnapped_item_at(position))
  claim section.holds(rail.item_at(position))

  section_begins(rail.sections(), section.path)
}
