// Dragging on the rail, and under fine control away from it.
import indexrail { FineControl, Rail, Section, Style, lay_out }
import ../demo/samples
import ./generated { Case, Coordinate, Distance }
import ./helpers { rail_of, top_of }

// Its labels are at 0, 100 and 200.
fn lopsided_rail() -> Rail {
  sections = [Section("A", 10, 5), Section("B", 10, 1_000_000_000), Section("C", 10, 5)]
  rail_of(sections, 300, Style { proportional_percent: 0 })
}

test "far from the rail, 8 pixels move one item of a billion" {
  var drag = lopsided_rail().start_drag(155)
  expect drag.item() == 500_000_005
  expect drag.move_to(158, 240) == 500_000_005
  expect drag.move_to(163, 240) == 500_000_006
  expect drag.move_to(235, -1000) == 500_000_015
  expect drag.move_to(147, 240) == 500_000_004
}

test "the same move covers fewer items the farther out it's made" {
  rail = lopsided_rail()
  covered = List.filled_by(300, distance => {
    var drag = rail.start_drag(120)
    drag.move_to(136, distance) - rail.item_at(120)
  })

  expect covered.reversed().is_sorted()
  expect [40, 41, 140, 239, 240].map(at => covered[at]) == [177_777_777, 80_000_000, 9766, 2, 2]
}

test "the speed halves evenly between the caller's own near and far" {
  // B has 2^17 items a pixel. From half of that down to an item in 16 pixels is 20 halvings.
  rail = rail_of([Section("B", 10, 1024 << 17)], 1024)
  near = each(0, 10, 500)
  pixels_per_halving = each(1, 3, 50)
  control = FineControl { near, far: near + 20 * pixels_per_halving, item_travel: 16 }
  for distance in near + 1..=control.far + 5 {
    halvings = min((distance - near) / pixels_per_halving, 20)
    var drag = rail.start_drag(0, control)
    expect drag.move_to(16, distance) == 1 << (20 - halvings)
  }

  var on_rail = rail.start_drag(0, control)
  expect on_rail.move_to(16, -near) == rail.item_at(16)
}

test "a sparse section moves at half its speed on the rail, at any distance" {
  // It has an item every 16 pixels. The drag starts in the middle of the first.
  rail = rail_of([Section("A", 10, 16)], 256)
  var drag = rail.start_drag(0)
  expect drag.move_to(10 * 32, each(41, 140, 240, 1000)) == 10
}

test "sliding off a rail of crowded years halves the speed" {
  // Each year has 26 pixels: 18 for its label, and 8 for a dot that stands for its months.
  year = Section.group("year", 14, List.filled(12, Section("month", 10, 1000)))
  rail = rail_of(List.filled(25, year), 650)
  years_passed = [0, 41].map(distance => {
    var drag = rail.start_drag(0)
    drag.move_to(270, distance) / year.item_count
  })

  expect years_passed == [10, 5]
}

test "a fast scrub slows down as it enters a small section" {
  var down = lopsided_rail().start_drag(199), up = lopsided_rail().start_drag(111)
  expect down.move_to(210, 41) == 1_000_000_005
  expect up.move_to(100, 41) == 4
}

test "back on the rail, the list waits for the finger to catch up" {
  var drag = lopsided_rail().start_drag(155)
  expect drag.move_to(75, 240) == 499_999_995
  expect drag.move_to(75, 0) == 499_999_995
  expect drag.move_to(105, 0) == 499_999_995
  expect drag.move_to(205, 0) == 1_000_000_005
  expect drag.move_to(105, 0) == 5
}

test "back on the rail ahead of the list, the first move onward jumps to the finger" {
  var drag = rail_of(samples.photos(14, 10), 600).start_drag(340)
  expect drag.item() == 23_513
  expect drag.move_to(420, 240) == 23_523
  expect drag.move_to(420, 40) == 23_523
  expect drag.move_to(421, 40) == 67_549
}

test "the wildest moves on the largest rails stop at the ends of the list" {
  item_count = each(1, 1 << 56)
  rail = rail_of([Section("A", 1, item_count)], each(1, 0x7fff_ffff))
  distance = each(Int.min_value(), 0, 41, 200, Int.max_value())
  var drag = rail.start_drag(Int.min_value())
  expect drag.move_to(Int.max_value(), distance) == item_count - 1
  expect drag.move_to(Int.min_value(), distance) == 0
}

test "the list never moves against the finger" (
  case: Case,
  start: Coordinate,
  moves: List<(i8, Distance)>,
) {
  rail = case.rail() else return
  var drag = rail.start_drag(start), position = Int(start)
  for (travel, distance) in moves {
    before = drag.item()
    position += travel
    after = drag.move_to(position, distance)
    expect after == before or (after - before).sign() == Int(travel).sign()
    expect 0 <= after < rail.item_count()
  }
}

test "a finger that stays near the rail gets what a touch would" (
  case: Case,
  positions: List<Coordinate>,
) {
  rail = case.rail() else return
  var drag = rail.start_drag(0)
  for position in positions { expect drag.move_to(position, 40) == rail.item_at(position) }
}

test "a scrub doesn't depend on how many events it comes in" (
  case: Case,
  start: Coordinate,
  travel: i8,
  distance: Distance,
) {
  rail = case.rail() else return
  var at_once = rail.start_drag(start), by_pixels = rail.start_drag(start)
  for pixels in 1..=Int(travel).abs() {
    _ = by_pixels.move_to(start + pixels * Int(travel).sign(), distance)
  }

  expect at_once.move_to(start + travel, distance) == by_pixels.item()
}

test "at its finest, a scrub visits every item in turn, both ways" (
  item_counts: List<u8>,
  length: u8,
) {
  rail = lay_out(item_counts.map(count => Section("x", 10, count)), length) else return
  var drag = rail.start_drag(0, FineControl { item_travel: 1 }), position = 0
  for (direction, goal) in [(1, rail.item_count() - 1), (-1, 0)] {
    while drag.item() != goal {
      before = drag.item()
      position += direction
      expect (drag.move_to(position, 240) - before).abs() <= 1
    }
  }
}

test "just off the rail, a finger travels twice as far to reach any section" (case: Case) {
  rail = case.rail() else return

  // No speed has halved yet at a distance of 1.
  control = FineControl { near: 0, far: 0x7fff_ffff }
  (end, beyond) = each((0, -5000), (rail.length(), rail.length() + 5000))
  direction = (end - beyond).sign()

  // This runs the list right up against that end, and each move below goes back from there.
  var at_end = rail.start_drag(end, control)
  _ = at_end.move_to(beyond, 1)

  for mark in rail.marks.filter(mark => mark.first_item > 0) {
    on_rail = (top_of(rail, mark.first_item) - end).abs()

    // A pixel stops where it enters a section, so each mark on the way may take one more.
    for (travel, has_crossed) in [(2 * on_rail - 1, false), (2 * on_rail + rail.marks.size, true)] {
      var drag = copy at_end
      is_below = drag.move_to(beyond + direction * travel, 1) >= mark.first_item
      expect (is_below == (direction > 0)) == has_crossed
    }
  }
}

type Reach = Int where 1 <= it <= 400
type ItemTravel = Int where 1 <= it <= 20

data Control { near: u8, reach: Reach, item_travel: ItemTravel }

fn Control.fine(self) -> FineControl {
  FineControl { near: @near, far: @near + @reach, item_travel: @item_travel }
}

test "with any control, a move is the same on either side, and no longer farther out" (
  case: Case,
  control: Control,
  start: Coordinate,
  travel: i8,
) {
  rail = case.rail() else return
  var most = Int.max_value()
  for distance in control.fine().near + 1..=control.fine().far + 1 {
    var left = rail.start_drag(start, control.fine())
    var right = rail.start_drag(start, control.fine())
    item = right.move_to(start + travel, distance)
    expect left.move_to(start + travel, -distance) == item

    covered = (item - rail.item_at(start)).abs()
    expect covered <= most
    most = covered
  }
}

test "at the finest, each item of a crowded section takes just item_travel" (control: Control) {
  var drag = lopsided_rail().start_drag(155, control.fine())
  first = drag.item()
  for items in [1, 2, 100, -1, -100] {
    expect drag.move_to(155 + items * control.item_travel, control.fine().far) == first + items
  }
}
