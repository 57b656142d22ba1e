// Helpers that make a rail or read its answers, for all the tests in this folder. This file has no
// tests of its own. Generated inputs are in generated.tests.
import indexrail { Drag, Length, Level, Rail, Section, Style, lay_out }

pub fn rail_of(sections: [Section], length: Length, style: Style = Style {}) -> Rail {
  lay_out(sections, length, style) else panic("there are items")
}

// Sections named A, B, C and so on, with labels of 10.
pub fn letters(item_counts: [Size]) -> List<Section> {
  List.filled_by(item_counts.size, i => Section("{Char('A' + u8(i))}", 10, item_counts[i]))
}

// A few contacts, with an empty letter. Its marks are A, C, a dot for D to F, and G.
pub fn contacts_rail(snap_level: Level? = 1) -> Rail {
  counts = [("A", 60), ("B", 0), ("C", 300), ("D", 5), ("E", 8), ("F", 7), ("G", 100)]
  sections = counts.map(((name, item_count)) => Section(name, 12, item_count))
  rail_of(sections, 70, Style { snap_level })
}

// A small photo library, with an empty month, a huge one, and a major that has no months.
// At a length of 100, its marks are 2025, 2026, Feb, a dot and Undated. At 5, it has none.
pub fn photo_rail(length: Length = 100, snap_level: Level? = none) -> Rail {
  years = [
    Section.group("2025", 14, [Section("Nov", 10, 3), Section("Dec", 10, 40)]),
    Section.group("2026", 14, [
      Section("Jan", 10, 0),
      Section("Feb", 10, 50_000),
      Section("Mar", 10, 7),
      Section("Apr", 10, 90),
    ]),
    Section("Undated", 14, 5),
  ]

  rail_of(years, length, Style { snap_level })
}

// Writes out a rail's marks and where they start, as in "A@0 •@13 D@20".
pub fn picture(rail: Rail) -> Text {
  rail.marks
    .map(mark => match mark.kind {
      :label(name) => "{name}@{mark.start}"
      :dot => "•@{mark.start}"
    })
    .join(" ")
}

// Where a touch at each position leads.
pub fn items_at(rail: Rail, positions: [Int]) -> List<Int> { positions.map(at => rail.item_at(at)) }

// What a drag shows after a move to each position in turn.
pub fn items_along(edit drag: Drag, positions: [Int], distance: Int) -> List<Int> {
  positions.map(position => drag.move_to(position, distance))
}

// Where the room of the mark that begins with this item starts. That's the item's thumb, except
// that a last dot of one pixel leads past its first item.
pub fn top_of(rail: Rail, first_item: Int) -> Int {
  var position = rail.position_of(first_item) else panic("it's an item")
  while rail.item_at(position) < first_item { position += 1 }
  position
}

// Where the room of the mark that ends just before this item ends.
pub fn bottom_of(rail: Rail, end_item: Int) -> Int {
  if end_item == rail.item_count() { rail.length() } else { top_of(rail, end_item) }
}
