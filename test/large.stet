// Lays out lists that are far wider and deeper than any real one, and checks their rails.
import indexrail { FineControl, Length, Level, Rail, Section, Style, lay_out }

const longest_rail = 0x7fff_ffff

fn check(name: Str, sections: [Section], length: Length) {
  for proportional_percent in [0, 50, 100] {
    started = Clock.monotonic()
    rail = lay_out(sections, length, Style { proportional_percent }) else panic("there's no rail")
    took = Clock.monotonic() - started
    Console.print(
      "{name}, {length} long, {proportional_percent}%: {rail.marks.size} marks in {took}"
    )

    major_items = rail.marks.sum(mark => if mark.path.size == 1 { mark.item_count } else { 0 })
    if major_items != rail.item_count() { panic("some items have no mark") }

    var clear_from = 0
    for mark in rail.marks {
      if mark.start < clear_from or mark.end() > length { panic("a mark is out of place") }
      if mark.kind is :label(_) and rail.item_at(mark.end() - 1) != mark.first_item {
        panic("a label misses")
      }

      clear_from = mark.end()
    }

    // The default gap keeps any label off the last pixel.
    if rail.item_at(length - 1) != rail.item_count() - 1 { panic("the last pixel stops short") }

    thumb = rail.position_of(rail.item_count() - 1) else panic("the last item has no thumb")
    if thumb >= length { panic("a thumb is off the rail") }

    var drag = rail.start_drag(0)
    if drag.move_to(Int.max_value(), 240) != rail.item_count() - 1 { panic("a drag stops short") }
    if proportional_percent == 50 { check_frames(rail) }
  }

  for snap_level in [1, 500] { check_snapping(sections, length, snap_level) }
}

// Makes the calls that an app would on each frame, at items all through the list.
fn check_frames(rail: Rail) {
  frames = 1000
  levels: List<Level?> = [1, 2, 500, none]
  var drags = levels.map(level => rail.start_drag(0, FineControl { section_reach: 120, level }))
  started = Clock.monotonic()
  for frame in 0..frames {
    item = rail.item_count() / frames * frame
    holders = rail.sections_of(item) else panic("an item has no sections")
    innermost = holders[holders.size - 1]
    end = innermost.first_item + innermost.item_count
    if not (innermost.first_item <= item < end) { panic("a section doesn't hold its item") }
    if rail.section_at(innermost.path) != innermost { panic("a path leads elsewhere") }
    if (rail.next_stop(item) else rail.item_count()) != end { panic("a step misses") }

    mark = rail.marks[rail.mark_of(item) else panic("an item has no mark")]
    if not (mark.first_item <= item < mark.first_item + mark.item_count) {
      panic("a mark doesn't have its item")
    }

    // These moves pass over every stop of the level.
    level = levels[frame % levels.size]
    edit drag = drags[frame % levels.size]
    last = drag.move_to(Int.max_value(), 100)
    if rail.next_stop(last, level) is not none or drag.move_to(0, 100) != 0 {
      panic("a drag by sections stops short")
    }
  }

  Console.print("  a frame's lookups, steps and moves in {(Clock.monotonic() - started) / frames}")
}

// Touches a rail that snaps, all the way down, and finds the thumb for each touch.
fn check_snapping(sections: [Section], length: Length, snap_level: Level) {
  started = Clock.monotonic()
  rail = lay_out(sections, length, Style { snap_level }) else panic("there's no rail")
  laid_out = Clock.monotonic()

  touches = 1000
  var drag = rail.start_drag(0)
  for touch in 0..touches {
    position = (length - 1) * touch / touches
    item = rail.item_at(position)
    if item > 0 and rail.next_stop(item - 1, snap_level) != item {
      panic("a touch begins no section of its level")
    }

    if drag.move_to(position, 0) != item { panic("a drag doesn't snap as a touch does") }

    thumb = rail.position_of(item) else panic("an item has no thumb")
    if thumb > position or rail.item_at(thumb) != item { panic("a thumb leads elsewhere") }
  }

  took = (Clock.monotonic() - laid_out) / touches
  Console.print(
    "  snapping to level {snap_level}: in {laid_out - started}, and a touch and its thumb in {took}"
  )
}

// Their sizes range from one item to a billion.
fn uneven_sections(count: Size) -> List<Section> {
  List.filled_by(count, at => Section("{at}", 10 + at % 5, 1 << (at * 7 % 31)))
}

fn main() {
  wide = uneven_sections(1_000_000)
  for length in [800, 5_000_000, longest_rail] { check("a million siblings", wide, length) }

  // Minor labels are paid for by each run that was split to reach them, which takes more work.
  one_parent = [Section.group("all", 14, wide)]
  for length in [800, 5_000_000] { check("a million minor siblings", one_parent, length) }

  nested = List.filled_by(1000, at => Section.group("{at}", 14, uneven_sections(1000)))
  for length in [800, 5_000_000] { check("a thousand groups of a thousand", nested, length) }

  var deep = uneven_sections(3)
  for level in 0..1000 { deep = [Section.group("{level}", 10, deep)] }
  check("a thousand levels", deep, longest_rail)

  // Every level adds stops of its own, to those of all the levels outside it.
  var stairs = uneven_sections(1000)
  for level in 0..999 {
    stairs = uneven_sections(999) + [Section.group("{level}", 10, stairs)]
  }

  check("a thousand levels of a thousand", stairs, 800)

  // Only a few of these levels are shown, so nothing may recurse through the rest.
  var chain = uneven_sections(1)
  for level in 0..500_000 {
    chain = [Section("leaf", 10, 1), Section.group("{level}", 10, chain)]
  }

  started = Clock.monotonic()
  rail = lay_out(chain, 800) else panic("there's no rail")
  Console.print(
    "half a million levels of two: {rail.marks.size} marks in {Clock.monotonic() - started}"
  )
  for item in 0..500_000 {
    if rail.next_stop(item) != item + 1 { panic("a step misses a deep section") }
  }
}
