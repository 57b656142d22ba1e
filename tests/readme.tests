// The defaults that README.md lists, the answers for its two lists, and what it says of them.
// test/readme.sh runs its examples.
import indexrail { FineControl, Length, Section, Style, lay_out }
import ./helpers { items_along, items_at, picture, rail_of }

const page: Str = embed "../README.md"

test "the defaults are those that the README lists" {
  expect Style {} == Style { proportional_percent: 50, dot_size: 4, gap: 4, snap_level: none }
  expect FineControl {} == FineControl {
    near: 40,
    far: 240,
    item_travel: 8,
    section_reach: 0,
    section_travel: 12,
    level: none,
  }
}

fn readme_letters() -> List<Section> {
  [Section("A", 12, 60), Section("B", 12, 5), Section("C", 12, 8), Section("D", 12, 300)]
}

test "the README's letters have a dot for B alone on a rail of 60" {
  rail = rail_of(readme_letters(), 60)
  expect picture(rail) == "A@0 •@16 C@24 D@40"
  expect rail.marks[1].first_item == 60 and rail.marks[1].item_count == 5
  expect rail.item_at(24) == 65
}

test "the README's letters have one dot for B and C on a rail of 55" {
  rail = rail_of(readme_letters(), 55)
  expect picture(rail) == "A@0 •@19 D@30"
  expect rail.marks[1].first_item == 60 and rail.marks[1].item_count == 13
}

// The letters that have no label on a rail of this length, as in "B or C".
fn unlabeled_letters(length: Length) -> Text {
  rail = rail_of(readme_letters(), length)
  readme_letters()
    .map(letter => letter.name)
    .filter(name => not rail.marks.any(mark => mark.kind == :label(name)))
    .join(" or ")
}

test "the README says which letters its first dot stands for" {
  expect page.contains("There's no room here for {unlabeled_letters(60)}, so")
}

fn readme_years() -> List<Section> {
  [
    Section.group("2025", 14, [Section("Nov", 10, 3), Section("Dec", 10, 40)]),
    Section.group("2026", 14, [
      Section("Jan", 10, 50_000),
      Section("Feb", 10, 12),
      Section("Mar", 10, 7),
      Section("Apr", 10, 90),
    ]),
  ]
}

test "the README's list is dragged on, looked up, stepped through and snapped as it says" {
  years = readme_years()
  rail = rail_of(years, 160)
  expect picture(rail) == "2025@0 •@18 Dec@26 2026@40 Jan@58 •@123 Mar@133 •@149"

  var drag = rail.start_drag(100)
  touched = drag.item()
  on_rail = drag.move_to(108, 0)
  expect on_rail - touched > 2000
  expect drag.move_to(116, 240) == on_rail + 1
  expect rail.position_of(drag.item()) == 108

  sections = try rail.sections_of(50_045)
  expect sections.reversed().map(section => section.name).join(" ") == "Feb 2026"
  expect rail.next_stop(50_045) == 50_055 and rail.previous_stop(50_045, 1) == 43

  var by_months = rail.start_drag(0, FineControl { section_reach: 120 })
  expect by_months.move_to(12, 100) == 3
  expect by_months.move_to(36, 100) == 50_043

  snapping = try lay_out(years, 160, Style { snap_level: 2 })
  expect snapping.item_at(100) == 43 and rail.item_at(100) > 43
}

test "the README's list shows only years when it snaps to them" {
  rail = try lay_out(readme_years(), 160, Style { snap_level: 1 })
  expect picture(rail) == "2025@0 2026@40"
  expect items_at(rail, [30, 150, 159]) == [0, 43, 50_151]
}

test "the README's list keeps all its marks at a snap level that's as deep as it is" {
  rail = try lay_out(readme_years(), 160, Style { snap_level: each(2, 9) })
  expect picture(rail) == "2025@0 •@18 Dec@26 2026@40 Jan@58 •@123 Mar@133 •@149"
  expect items_at(rail, [30, 150]) == [3, 50_062]
}

// The page's sentences, without their periods. Headings and code blocks are left out.
fn sentences() -> List<Str> {
  var found = List<Str>(), in_block = false
  for line in page.lines() {
    if line.starts_with("```") {
      in_block = not in_block
    } else if not in_block and not line.starts_with("#") {
      for cell in line.trim_prefix("- ").split_text(" | ") {
        for sentence in cell.trim_suffix(".").split_text(". ") { found.push(sentence) }
      }
    }
  }

  found
}

// A month may be spelled out, and an "A" that begins a sentence is only an article.
fn names_a_section(sentence: Str) -> Bool {
  dates = readme_years() + readme_years().flat_map(year => year.children)
  sentence.trim_prefix("A ").split_in(ascii_set(" ,'")).any(word => {
    readme_letters().any(letter => word == letter.name)
      or dates.any(date => word.starts_with(date.name))
  })
}

// A new sentence about one of the examples' sections has to be added here, with its names and
// numbers taken from the package.
test "all that the README says of its examples' sections is what the package gives" {
  rail = rail_of(readme_letters(), 60)
  var drag = rail.start_drag(5, FineControl { section_reach: 120 })
  stops = items_along(edit drag, [17, 29, 41], 100)
  expect stops == [1, 2, 3].filter_map(at => rail.section_at([at])?.first_item)

  snapping = rail_of(readme_years(), 160, Style { snap_level: 2 })
  month = try (try snapping.sections_of(snapping.item_at(100))).last()
  expect month.name == "Jan" and snapping.item_at(100) == month.first_item

  expect sentences().filter(names_a_section).join("\n") == """
    There's no room here for {unlabeled_letters(60)}, so a dot stands in for it
    On a rail of 55 there's no room for {unlabeled_letters(55)}, so one dot stands for both
    If you then replace the move to 55 with moves to 17, 29 and 41 at a distance of 100, they lead to {stops[0]}, {stops[1]} and {stops[2]}, the first items of B, C and D
    That snaps to months, so a touch at 100 leads to January's first item, {month.first_item}, and not to one partway through the month
    """
}

test "the README's first output is that of the letters that are tested here" {
  marks = picture(rail_of(readme_letters(), 60)).replace(" ", "\n").replace("@", " at ")
  expect page.contains("```text\n{marks}\n")
}
