// The rail's own record of every section, labeled or not, and of where each begins in the list.
import ./section { Section, children_at, items_before, items_in, section_at }
import ./stops { Level, Stop, has_stop, is_within }

// A section that has items, and its place in the list.
pub data SectionInfo {
  name: Text,
  path: List<Size>,  // Its index among its siblings at each level, as in a mark.
  first_item: Size,
  item_count: Size,
}

// Each list of siblings is a group, and the majors are the first. The groups aren't nested, so that
// nothing has to recurse, however deep the sections go.
pub type Outline { groups: List<Group>, pub readonly sections: ProofOnly<List<Section>> }
  claim @groups.size > 0 and @groups[0].parent.is_empty()
  claim every group in @groups { group.mirrors(@sections) }
  claim every group in @groups {
    every index, entry in group.entries {
      if entry.children is some(at) {
        at < @groups.size and @groups[at].parent == group.parent + [index]
      }
    }
  }

// `parent` is the path of the section whose children these are.
type Group { parent: ProofOnly<List<Size>>, level: Level, entries: List<Entry> }

// `children` is the index of their group.
type Entry { name: Text, first_item: Size, item_count: Size, children: Size? }

fn Entry.end_item(self) -> Int { @first_item + @item_count }

fn Entry.info(self, take path: List<Size>) -> SectionInfo {
  SectionInfo { name: @name, path, first_item: @first_item, item_count: @item_count }
}

// The sections that a group is made from.
type Source { parent: ProofOnly<List<Size>>, siblings: [Section], level: Level, first_item: Size }

pub fn Outline.new(sections: [Section]) -> Outline {
  claim identical(result.sections, sections)

  var sources: List<Source> = [
    Source { parent: proof_only([]), siblings: sections, level: 1, first_item: 0 },
  ]
  var groups = List<Group>()
  while groups.size < sources.size {
    invariant every source in sources { source.is_from(sections) }
    invariant every at, group in groups { group.parent == sources[at].parent }
    invariant every group in groups { link_to_children(group.entries, group.parent, sources) }

    source = sources[groups.size]
    var entries = List<Entry>(), first_item = source.first_item
    entries.reserve(source.siblings.size)
    for index, section in source.siblings {
      invariant entries.size == index
        and first_item == source.first_item + items_in(source.siblings[..index])
      invariant every at, entry in entries { entry.mirrors(source.siblings, at, source.first_item) }

      var children: Size? = none
      if not section.children.is_empty() {
        children = sources.size
        sources.push(Source {
          parent: proof_only(source.parent + [index]),
          siblings: section.children,
          level: source.level + 1,
          first_item,
        })
      }

      entries.push(Entry {
        name: section.name,
        first_item,
        item_count: section.item_count,
        children,
      })

      first_item += section.item_count
    }

    groups.push(Group { parent: source.parent, level: source.level, entries })
  }

  Outline { groups, sections: proof_only(sections) }
}

// Returns none if the path is empty, or leads to no section or to an empty one.
pub fn Outline.section_at(self, path: [Int]) -> SectionInfo? {
  claim (result is not none) == has_items_at(@sections, path)
  claim if result is some(found) { found.path == path and found.is_true_to(@sections) }

  last = try path.last()
  var group: Size = 0
  for at, index in path[..path.size - 1] {
    invariant group < @groups.size and @groups[group].parent == path[..at]

    proof nothing_is_below(@sections, path[..path.size - 1], at + 1)
    group = try @groups[group].entries.get(index)?.children
  }

  entry = try @groups[group].entries.get(last)
  if entry.item_count == 0 { return none }
  entry.info(path.map(index => Size(index)))
}

// Returns the sections that hold an item, from the major to the innermost.
pub fn Outline.sections_of(self, item: Int) -> List<SectionInfo> {
  proved require 0 <= item < items_in(@sections)
  claim are_holders(result, item, @sections)

  var holders = List<SectionInfo>(), path = List<Size>(), group: Size = 0
  loop {
    invariant group < @groups.size and @groups[group].parent == path and holders.size == path.size
    invariant 0 <= item - items_before(@sections, path) < items_in(children_at(@sections, path))
    invariant every at, holder in holders { holder.path == path[..at + 1] }
    invariant every holder in holders { holder.is_true_to(@sections) and holder.holds(item) }

    entries = @groups[group].entries
    index = entries.partition_point(entry => entry.end_item() <= item)
    path.push(index)
    holders.push(entries[index].info(path))
    group = entries[index].children else return holders
  }
}

// Returns a stop for each section that has items.
pub fn Outline.stops(self) -> List<Stop> {
  claim every stop in result { stop.item < items_in(@sections) }
  claim every item: Int {
    every level: Level? {
      has_stop(result, item, level) == begins_section(@sections, item, level)
    }
  }

  var stops = List<Stop>()
  for done, group in @groups {
    invariant every each in @groups[..done] { are_listed(each.entries, each.level, stops) }

    for index, entry in group.entries {
      invariant every stop in stops { is_of_section(stop, @sections) }

      if entry.item_count > 0 {
        proof entry_is_of_section(self, done, index)
        stops.push(Stop { item: entry.first_item, level: group.level })
      }
    }
  }

  proof listed_stops_are_sections(self, stops)
  stops
}

// The rest of this file is only used by proofs.

pub spec fn has_items_at(sections: [Section], path: [Int]) -> Bool {
  section_at(sections, path) is some(section) and section.item_count > 0
}

spec data AnyPath { indexes: List<Size> }

// Whether a section that has items begins on this one, at the level or an outer one.
pub spec fn begins_section(sections: [Section], item: Int, level: Level?) -> Bool {
  any path: AnyPath {
    begins_at(sections, path.indexes, item) and is_within(path.indexes.size, level)
  }
}

spec fn begins_at(sections: [Section], path: [Size], item: Int) -> Bool {
  has_items_at(sections, path) and items_before(sections, path) == item
}

// It has the name, the first item and the count of the section at its path.
pub spec fn SectionInfo.is_true_to(self, sections: [Section]) -> Bool {
  section_at(sections, @path) is some(section)
    and @name == section.name
    and @item_count == section.item_count
    and @first_item == items_before(sections, @path)
}

pub spec fn SectionInfo.holds(self, item: Int) -> Bool {
  @first_item <= item < @first_item + @item_count
}

// They all hold the item, and go one level at a time from a major to a section with no children.
pub spec fn are_holders(holders: [SectionInfo], item: Int, sections: [Section]) -> Bool {
  holders.last() is some(innermost)
    and innermost.path.size == holders.size
    and children_at(sections, innermost.path).is_empty()
    and (every at, holder in holders { holder.path == innermost.path[..at + 1] })
    and every holder in holders { holder.is_true_to(sections) and holder.holds(item) }
}

spec fn Group.mirrors(self, sections: [Section]) -> Bool {
  siblings = children_at(sections, @parent)
  @level == @parent.size + 1 and @entries.size == siblings.size and every index, entry in @entries {
    entry.mirrors(siblings, index, items_before(sections, @parent))
  }
}

spec fn Entry.mirrors(self, siblings: [Section], index: Int, start: Int) -> Bool {
  siblings.get(index) is some(section)
    and @name == section.name
    and @item_count == section.item_count
    and @first_item == start + items_in(siblings[..index])
    and (@children is none) == section.children.is_empty()
}

spec fn Source.is_from(self, sections: [Section]) -> Bool {
  identical(@siblings, children_at(sections, @parent))
    and @level == @parent.size + 1
    and @first_item == items_before(sections, @parent)
}

spec fn link_to_children(entries: [Entry], parent: [Size], sources: [Source]) -> Bool {
  every index, entry in entries {
    if entry.children is some(at) { at < sources.size and sources[at].parent == parent + [index] }
  }
}

spec fn is_of_section(stop: Stop, sections: [Section]) -> Bool {
  stop.item < items_in(sections) and any path: AnyPath {
    begins_at(sections, path.indexes, stop.item) and path.indexes.size == stop.level
  }
}

spec fn are_listed(entries: [Entry], level: Level, stops: [Stop]) -> Bool {
  every entry in entries {
    entry.item_count == 0 or stops.has(Stop { item: entry.first_item, level })
  }
}

pub proof fn section_begins(sections: [Section], path: [Size]) {
  require has_items_at(sections, path)
  claim every level: Level? {
    if is_within(path.size, level) {
      begins_section(sections, items_before(sections, path), level)
    }
  }
}

// So a touch always has a stop to snap to.
pub proof fn first_item_begins_major(sections: [Section]) {
  require items_in(sections) > 0
  claim every level: Level? { begins_section(sections, 0, level) }

  first = sections.find_where(section => section.item_count > 0) else return
  section_begins(sections, [first])
}

// A path that has run out of sections leads to no more.
proof fn nothing_is_below(sections: [Section], path: [Int], size: Int) {
  require 0 <= size <= path.size
  claim if children_at(sections, path[..size]).is_empty() { children_at(sections, path).is_empty() }

  if size < path.size { nothing_is_below(sections, path[..path.size - 1], size) }
}

proof fn children_are_in_list(sections: [Section], path: [Size]) {
  claim children_at(sections, path).is_empty()
    or items_before(sections, path) + items_in(children_at(sections, path)) <= items_in(sections)

  if not path.is_empty() { children_are_in_list(sections, path[..path.size - 1]) }
}

proof fn entry_is_of_section(outline: Outline, at: Int, index: Size) {
  require outline.groups.get(at) is some(each)
    and each.entries.get(index) is some(its)
    and its.item_count > 0

  spec group = outline.groups[at]
  spec entry = group.entries[index]
  claim is_of_section(Stop { item: entry.first_item, level: group.level }, outline.sections)

  children_are_in_list(outline.sections, group.parent)
  path = AnyPath { indexes: group.parent + [index] }
  prove begins_at(outline.sections, path.indexes, entry.first_item)
}

proof fn children_have_group(outline: Outline, path: [Size]) {
  claim children_at(outline.sections, path).is_empty()
    or any group in outline.groups { group.parent == path }

  if not path.is_empty() { children_have_group(outline, path[..path.size - 1]) }
}

proof fn listed_stops_are_sections(outline: Outline, stops: [Stop]) {
  require every stop in stops { is_of_section(stop, outline.sections) }
  require every group in outline.groups { are_listed(group.entries, group.level, stops) }
  claim every item: Int {
    every level: Level? {
      has_stop(stops, item, level) == begins_section(outline.sections, item, level)
    }
  }

  prove every path: AnyPath {
    if has_items_at(outline.sections, path.indexes) {
      any stop in stops {
        stop.item == items_before(outline.sections, path.indexes)
          and stop.level == path.indexes.size
      }
    }
  } by {
    children_have_group(outline, path.indexes[..path.indexes.size - 1])
  }
}
