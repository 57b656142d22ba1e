// A small photo library, with an empty month, a huge one, and a major that has no months.
import indexrail { Length, Level, Rail, Section, Style, lay_out }

// At a length of 100, its marks are 2025, 2026, Feb, a dot and Undated. At 5, it has none.
pub fn photo_rail(length: Length = 100, snap_level: Level? = none) -> Rail {
  years = [
    Section.group("2025", 14, [Section("Nov", 10, 3), Section("Dec", 10, 40)]),
    Section.group("2026", 14, [
      Section("Jan", 10, 0),
      Section("Feb", 10, 50_000),
      Section("Mar", 10, 7),
      Section("Apr", 10, 90),
    ]),
    Section("Undated", 14, 5),
  ]

  lay_out(years, length, Style { snap_level }) else panic("there are items")
}
