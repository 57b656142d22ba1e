// Lays out lists that are far wider and deeper than any real one, and checks their rails.
import indexrail { Length, Section, Style, lay_out }

const longest_rail = 0x7fff_ffff

fn check(name: Str, sections: [Section], length: Length) {
  for proportional_percent in [0, 50, 100] {
    started = Clock.monotonic()
    rail = lay_out(sections, length, Style { proportional_percent }) else panic("there's no rail")
    took = Clock.monotonic() - started
    Console.print(
      "{name}, {length} long, {proportional_percent}%: {rail.marks.size} marks in {took}"
    )

    major_items = rail.marks.sum(mark => if mark.path.size == 1 { mark.item_count } else { 0 })
    if major_items != rail.item_count() { panic("some items have no mark") }

    var clear_from = 0
    for mark in rail.marks {
      if mark.start < clear_from or mark.end() > length { panic("a mark is out of place") }
      if mark.kind is :label(_) and rail.item_at(mark.end() - 1) != mark.first_item {
        panic("a label misses")
      }

      clear_from = mark.end()
    }

    // The default gap keeps any label off the last pixel.
    if rail.item_at(length - 1) != rail.item_count() - 1 { panic("the last pixel stops short") }

    thumb = rail.position_of(rail.item_count() - 1) else panic("the last item has no thumb")
    if thumb >= length { panic("a thumb is off the rail") }

    var drag = rail.start_drag(0)
    if drag.move_to(Int.max_value(), 240) != rail.item_count() - 1 { panic("a drag stops short") }
  }
}

// Their sizes range from one item to a billion.
fn uneven_sections(count: Size) -> List<Section> {
  List.filled_by(count, at => Section("{at}", 10 + at % 5, 1 << (at * 7 % 31)))
}

fn main() {
  wide = uneven_sections(1_000_000)
  for length in [800, 5_000_000, longest_rail] { check("a million siblings", wide, length) }

  // Minor labels are paid for by each stretch around them, which takes more work.
  one_parent = [Section.group("all", 14, wide)]
  for length in [800, 5_000_000] { check("a million minor siblings", one_parent, length) }

  nested = List.filled_by(1000, at => Section.group("{at}", 14, uneven_sections(1000)))
  for length in [800, 5_000_000] { check("a thousand groups of a thousand", nested, length) }

  var deep = uneven_sections(3)
  for level in 0..1000 { deep = [Section.group("{level}", 10, deep)] }
  check("a thousand levels", deep, longest_rail)
}
