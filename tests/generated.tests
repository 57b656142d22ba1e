// Generated lists of up to three levels, and a plain account of where their sections begin. Like
// helpers.tests, this file has no tests of its own.
import indexrail { Percent, Rail, Section, SectionInfo, Style, lay_out }

pub type MarkSize = Int where 1 <= it <= 24
pub type Gap = Int where 0 <= it <= 6
pub type RailLength = Int where 1 <= it <= 500
pub type Magnitude = Int where 0 <= it <= 9
pub type Depth = Int where 1 <= it <= 4

// Where a finger is along a generated rail or a little off its ends, and how far to either side.
pub type Coordinate = Int where -50 <= it <= 550
pub type Distance = Int where -300 <= it <= 300

// Counts range from 0 to billions, so that siblings differ enormously.
pub data Leaf { label_size: MarkSize, count: u8, magnitude: Magnitude }

// A node with no children is just its leaf.
pub data Month { leaf: Leaf, days: List<Leaf> } where days.size <= 6
pub data Year { leaf: Leaf, months: List<Month> } where months.size <= 12

pub data Case {
  years: List<Year>,
  length: RailLength,
  percent: Percent,
  dot_size: MarkSize,
  gap: Gap,
}

fn Leaf.item_count(self) -> Int { Int(@count) * 10.pow(@magnitude) }

fn Leaf.section(self, name: Str, take children: List<Section>) -> Section {
  if children.is_empty() { return Section(name, @label_size, @item_count()) }
  Section.group(name, @label_size, children)
}

// Each section is named after its path.
pub fn Case.sections(self) -> List<Section> {
  List.filled_by(@years.size, y => {
    year = @years[y]
    months = List.filled_by(year.months.size, m => {
      month = year.months[m]
      days = List.filled_by(month.days.size, d => month.days[d].section("{y}/{m}/{d}", []))
      month.leaf.section("{y}/{m}", days)
    })

    year.leaf.section("{y}", months)
  })
}

pub fn Case.style(self) -> Style {
  Style { proportional_percent: @percent, dot_size: @dot_size, gap: @gap }
}

pub fn Case.rail(self) -> Rail? { lay_out(@sections(), @length, @style()) }

pub data Entry { path: List<Size>, label_size: Int, own_items: Int }

// Lists every section in the list's order, without asking the package anything.
pub fn Case.outline(self) -> List<Entry> {
  var entries = List<Entry>()
  for y, year in @years {
    entries.push(year.leaf.entry([y], year.months.size))
    for m, month in year.months {
      entries.push(month.leaf.entry([y, m], month.days.size))
      for d, day in month.days { entries.push(day.entry([y, m, d], 0)) }
    }
  }

  entries
}

fn Leaf.entry(self, path: [Size], child_count: Int) -> Entry {
  Entry {
    path,
    label_size: @label_size,
    own_items: if child_count == 0 { @item_count() } else { 0 },
  }
}

pub fn items_before(outline: [Entry], path: [Size]) -> Int {
  outline.sum(entry => if entry.path[..] < path { entry.own_items } else { 0 })
}

pub fn items_under(outline: [Entry], path: [Size]) -> Int {
  outline.sum(entry => if entry.path.first_items(path.size) == path { entry.own_items } else { 0 })
}

// Lists the sections that have items, each before its children.
pub fn Case.sections_with_items(self) -> List<SectionInfo> {
  outline = @outline()
  outline.filter(entry => items_under(outline, entry.path) > 0).map(entry => SectionInfo {
    name: entry.path.map(index => "{index}").join("/"),
    path: entry.path,
    first_item: items_before(outline, entry.path),
    item_count: items_under(outline, entry.path),
  })
}

// The first items of the sections at a level or an outer one, in order and with repeats.
pub fn Case.stops(self, level: Depth?) -> List<Int> {
  @sections_with_items()
    .filter(section => section.path.size <= (level else 3))
    .map(section => Int(section.first_item))
}

// The items at and beside each place where a section begins or ends. Some of them don't exist.
pub fn Case.edge_items(self) -> List<Int> {
  var items: List<Int> = [-1, 0, 1], end = 0
  for entry in @outline().filter(entry => entry.own_items > 0) {
    end += entry.own_items
    items.extend([end - 1, end, end + 1])
  }

  items
}
