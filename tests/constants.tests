// Keeping the rail of a fixed list in a constant. If one can't be kept, this file doesn't build.
import indexrail { Level, Rail, Section, Style, lay_out }

fn majors(count: Size) -> List<Section> { List.filled(count, Section("major", 10, 5)) }

fn rail_of(sections: [Section], snap_level: Level?) -> Rail {
  lay_out(sections, 600, Style { snap_level }) else panic("there are items")
}

const long_rails = [rail_of(majors(5000), none), rail_of(majors(5000), 1)]
const longest_rails = [rail_of(majors(20_000), none), rail_of(majors(20_000), 1)]

test "the rail of thousands of sections can be a constant, with or without a snap level" {
  for rail in long_rails { expect rail.item_at(300) == 11_710 }
  for rail in longest_rails { expect rail.item_at(300) == 43_750 }
}
