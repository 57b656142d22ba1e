// The depth that README.md calls safe. test/deep_js.sh runs these as JavaScript too, since a page
// has much less stack.
import indexrail { FineControl, Level, Section, Style, lay_out }

const safe_depth = 1000

// One section of 5 items inside all the others, each of which also holds `beside`.
fn nested(beside: [Section]) -> List<Section> {
  var sections: List<Section> = [Section("innermost", 10, 5)]
  for _ in 1..safe_depth { sections = [Section.group("group", 10, beside + sections)] }
  sections
}

test "a thousand levels can all be shown" {
  expect lay_out(nested([]), 1_000_000)?.marks.size == 1000
}

test "every call works at that depth, with a section beside each level" {
  snap_level: Level? = each(none, safe_depth)
  style = Style { proportional_percent: 100, snap_level }
  rail = try lay_out(nested([Section("beside", 10, 1)]), 1_000_000, style)
  expect rail.marks.size == 1999 and rail.mark_of(1003) == 1998

  holders = try rail.sections_of(1003)
  expect holders.size == 1000 and rail.section_at(holders[999].path)?.name == "innermost"
  expect rail.next_stop(998) == 999 and rail.previous_stop(1003) == 999

  var drag = rail.start_drag(try rail.position_of(999), FineControl { section_reach: 120 })
  expect drag.item() == 999 and drag.move_to(0, 100) == 0 and drag.move_to(1_000_000, 240) > 0
}
