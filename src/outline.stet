// The rail's own record of every section, labeled or not, and of where each begins in the list.
import ./section { Section }
import ./stops { Level, Stop }

// A section that has items, and its place in the list.
pub data SectionInfo {
  name: Text,
  path: List<Size>,  // Its index among its siblings at each level, as in a mark.
  first_item: Size,
  item_count: Size,
}

// Each list of siblings is a group, and the majors are the first. The groups aren't nested, so that
// nothing has to recurse, however deep the sections go.
pub type Outline { groups: List<Group> }

type Group { level: Level, entries: List<Entry> }

// `children` is the index of their group.
type Entry { name: Text, first_item: Size, item_count: Size, children: Size? }

fn Entry.end_item(self) -> Int { @first_item + @item_count }

fn Entry.info(self, take path: List<Size>) -> SectionInfo {
  SectionInfo { name: @name, path, first_item: @first_item, item_count: @item_count }
}

// The sections that a group is made from.
type Source { siblings: [Section], level: Level, first_item: Size }

pub fn Outline.new(sections: [Section]) -> Outline {
  var sources: List<Source> = [Source { siblings: sections, level: 1, first_item: 0 }]
  var groups = List<Group>()
  while groups.size < sources.size {
    source = sources[groups.size]
    var entries = List<Entry>(), first_item = source.first_item
    entries.reserve(source.siblings.size)
    for section in source.siblings {
      var children: Size? = none
      if not section.children.is_empty() {
        children = sources.size
        sources.push(Source { siblings: section.children, level: source.level + 1, first_item })
      }

      entries.push(Entry {
        name: section.name,
        first_item,
        item_count: section.item_count,
        children,
      })

      first_item += section.item_count
    }

    groups.push(Group { level: source.level, entries })
  }

  Outline { groups }
}

// Returns none if the path is empty, or leads to no section or to an empty one.
pub fn Outline.section_at(self, path: [Int]) -> SectionInfo? {
  last = try path.last()
  var group: Size = 0
  for index in path[..path.size - 1] { group = try @groups[group].entries.get(index)?.children }

  entry = try @groups[group].entries.get(last)
  if entry.item_count == 0 { return none }
  entry.info(path.map(index => Size(index)))
}

// Returns the sections that hold an item, from the major to the innermost.
pub fn Outline.sections_of(self, item: Int) -> List<SectionInfo> {
  var holders = List<SectionInfo>(), path = List<Size>(), group: Size = 0
  loop {
    entries = @groups[group].entries
    index = entries.partition_point(entry => entry.end_item() <= item)
    path.push(index)
    holders.push(entries[index].info(path))
    group = entries[index].children else return holders
  }
}

// Returns a stop for each section that has items.
pub fn Outline.stops(self) -> List<Stop> {
  var stops = List<Stop>()
  for group in @groups {
    for entry in group.entries {
      if entry.item_count > 0 {
        stops.push(Stop { item: entry.first_item, level: group.level })
      }
    }
  }

  stops
}
