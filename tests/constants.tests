// Keeping the rail of a fixed list in a constant. If one can't be kept, this file doesn't build.
import indexrail { FineControl, Level, Section, Style }
import ./helpers { contacts_rail, letters, rail_of }

const short_rail = rail_of(letters([5, 4, 4, 5]), 100, Style { gap: 2 })
const snapping_rail = contacts_rail()

test "the rail of a fixed list can be a constant" { expect short_rail.next_stop(5) == 9 }

test "a rail that snaps can be a constant" { expect snapping_rail.item_at(37) == 60 }

fn majors(count: Size) -> List<Section> { List.filled(count, Section("major", 10, 5)) }

const by_majors = Style { snap_level: 1 }
const long_rails = [rail_of(majors(5000), 600), rail_of(majors(5000), 600, by_majors)]
const longest_rails = [rail_of(majors(20_000), 600), rail_of(majors(20_000), 600, by_majors)]

test "the rail of thousands of sections can be a constant, with or without a snap level" {
  for rail in long_rails { expect rail.item_at(300) == 11_710 }
  for rail in longest_rails { expect rail.item_at(300) == 43_750 }
}

// Each of these lists has 20,000 sections that hold items directly, which is the README's limit.
type Shape = flat | nested | wrapped | with_empties | stairs

fn Shape.sections(self) -> List<Section> {
  match self {
    :flat => majors(20_000)
    :nested => List.filled(100, Section.group("group", 14, majors(200)))
    :wrapped => List.filled(20_000, Section.group("group", 14, majors(1)))
    :with_empties => List.filled_by(40_000, at => Section("major", 10, at % 2))
    :stairs => {
      var stairs = majors(20)
      for _ in 1..1000 { stairs = majors(20) + [Section.group("group", 14, stairs)] }
      stairs
    }
  }
}

const snap_levels: List<Level?> = [none, 1, 2]

const rails_at_limit = Shape.all.map(shape => {
  sections = shape.sections()
  snap_levels.map(snap_level => rail_of(sections, 600, Style { snap_level }))
})

test "at the limit, a constant of any shape answers as a rail that's laid out at run time does" {
  (shape, snap) = (each(Shape.all), each(0..snap_levels.size))
  fixed = rails_at_limit[Int(shape)][snap]
  rail = rail_of(shape.sections(), 600, Style { snap_level: snap_levels[snap] })
  expect fixed.marks == rail.marks

  control = FineControl { section_reach: 120 }
  var fixed_drag = fixed.start_drag(0, control), drag = rail.start_drag(0, control)
  for position in 0..600 by 20 {
    item = rail.item_at(position)
    expect fixed.item_at(position) == item and fixed.position_of(item) == rail.position_of(item)
    expect fixed.next_stop(item) == rail.next_stop(item)
    expect fixed.sections_of(item) == rail.sections_of(item)
    expect fixed_drag.move_to(position, 100) == drag.move_to(position, 100)
  }
}
