// Follows a finger. On the rail, the list goes to where the finger points. Away from it, the list
// moves by how far the finger has, and the farther away, the more slowly. In between, there
// may be a zone where it goes section by section.
import ./mapping { Mapping, never_runs_backward }
import ./stops { Level }
import ./track { Band }
import ./units { Extent, Length }

// Distances are measured sideways from the rail.
pub data FineControl {
  // Up to this distance, a finger counts as on the rail.
  near: Length = 40,
  // From this distance on, control is at its finest.
  far: Length = 240,
  // At the finest, a finger has to travel at least this far for each item.
  item_travel: Extent = 8,
  // Beyond `near` and up to this distance is the section zone, where the list steps from stop to
  // stop.
  section_reach: Length = 0,
  // In that zone, a finger has to travel this far for each step.
  section_travel: Extent = 12,
  // The level whose stops those are. With none, every section counts.
  level: Level? = none,
} where near < far and section_reach < far

// How a move is followed depends on how far from the rail it ends. `scrubbing` has how far that is
// beyond `near`.
type Mode = on_rail | in_zone | scrubbing(i128)

fn FineControl.mode_at(self, distance: Int) -> Mode {
  away = i128(distance).abs()
  if away <= @near {
    :on_rail
  } else if away <= @section_reach {
    :in_zone
  } else {
    :scrubbing(away - @near)
  }
}

// A tick is a tiny part of an item, so that slow moves add up. There are enough that one item in a
// band as long as the longest rail still has a speed above 0.
const ticks_per_item: i128 = 1 << 40

// It holds a mapping, and doesn't borrow the rail's, so that it can be stored between touch events.
// That copies the track and a short list's stops. A long list's stops are shared with the rail.
pub type Drag {
  mapping: Mapping,
  control: FineControl,
  position: Int,
  // Where the list is, in ticks from its beginning.
  tick: i128,
  // The travel in the section zone that hasn't yet paid for a step. Down is positive.
  tally: Int = 0,
}
  claim 0 <= @tick < ticks_per_item * @mapping.track.item_count
  claim @tally.abs() < @control.section_travel

pub fn start(take mapping: Mapping, position: Int, control: FineControl) -> Drag {
  claim result.item() == mapping.item_at(position)

  Drag { tick: middle_tick(mapping.item_at(position)), mapping, control, position }
}

// The item that the list should show.
pub fn Drag.item(self) -> Int {
  claim 0 <= result < @mapping.track.item_count

  Int(@tick / ticks_per_item)
}

// Moves the finger to `position` along the rail, at `distance` to either side of it, and returns
// the item that the list should show.
pub fn Drag.move_to(edit self, position: Int, distance: Int) -> Int {
  spec away = distance.abs()
  spec pixels_moved = position - old @position
  spec items_moved = result - (old self).item()

  claim result == @item() and @position == position
  claim identical(@mapping, old @mapping) and @control == old @control
  claim if pixels_moved >= 0 { items_moved >= 0 }
  claim if pixels_moved <= 0 { items_moved <= 0 }

  // A finger that has stayed on the rail gets just what a touch there would.
  claim if away <= @control.near and (old self).item() == @mapping.item_at(old @position) {
    result == @mapping.item_at(position)
  }

  // In the zone, each whole section travel in the tally is a step. With none to take, or no stop to
  // go to, the list holds still.
  spec total = old @tally + pixels_moved
  claim if @control.near < away <= @control.section_reach {
    @tally == total % @control.section_travel
      and @has_stepped(old self, total / @control.section_travel)
  } else {
    @tally == 0
  }

  // Off the rail and past the zone, a drag never sticks before the end of the list, however slow it
  // is.
  claim if away > max(@control.near, @control.section_reach) {
    (pixels_moved <= 0 or @tick > old @tick or result == @mapping.track.item_count - 1)
      and (pixels_moved >= 0 or @tick < old @tick or result == 0)
  }

  // At the finest, each item that's passed over takes at least `item_travel`, so a move of one
  // pixel skips none.
  claim if away >= @control.far {
    (items_moved.abs() - 1) * @control.item_travel < pixels_moved.abs()
  }

  travel = i128(position) - @position
  match @control.mode_at(distance) {
    :on_rail => {
      @tally = 0
      @go_to_touch(position, travel)
    }
    :in_zone => @go_by_sections(travel)
    :scrubbing(beyond_near) => {
      @tally = 0
      @scrub(travel, beyond_near)
      proof slow_ticks_pass_few_items(old @tick, @tick, travel.abs(), @control)
    }
  }

  @position = position
  @item()
}

// After being off the rail, the finger may have to catch up with the list before it moves it again.
fn Drag.go_to_touch(edit self, position: Int, travel: i128) {
  target = @mapping.item_at(position)
  proof never_runs_backward(@mapping, min(@position, position), max(@position, position))
  if (target - @item()).sign() == travel.sign() { @tick = middle_tick(target) }
}

fn Drag.go_by_sections(edit self, travel: i128) {
  total = @tally + travel
  @tally = Int(total % @control.section_travel)
  if @mapping.stops.step(@item(), total / @control.section_travel, @control.level) is some(stop) {
    @tick = middle_tick(stop)
  }
}

// Each band has its own speed. A pixel that crosses into the next band stops there, or one pixel
// of a huge section could skip all of a small one.
fn Drag.scrub(edit self, travel: i128, beyond_near: i128) {
  require beyond_near > 0
  claim if travel >= 0 { @tick >= old @tick }
  claim if travel <= 0 { @tick <= old @tick }
  claim if travel != 0 and @tick == old @tick { @is_at_end(travel) }
  claim if beyond_near >= @control.far - @control.near {
    (@tick - old @tick).abs() <= travel.abs() * @control.finest_limit()
  }

  var pixels_left = travel.abs()
  while pixels_left > 0 {
    invariant pixels_left >= 0
    invariant if beyond_near >= @control.far - @control.near {
      (@tick - old @tick).abs() <= (travel.abs() - pixels_left) * @control.finest_limit()
    }

    invariant pixels_left == travel.abs() or @tick != old @tick
    invariant if travel > 0 { @tick >= old @tick } else { @tick <= old @tick }

    band = @mapping.track.whole_band_of(@item())
    exit = if travel > 0 { @tick_below(band) } else { tick_above(band) }
    if exit == @tick { return }  // That's an end of the list.

    speed = @control.speed(band, beyond_near)
    pixels_to_exit = ((exit - @tick).abs() + speed - 1) / speed
    if pixels_left < pixels_to_exit {
      @tick += travel.sign() * pixels_left * speed
      return
    }

    @tick = exit
    pixels_left -= pixels_to_exit
  }
}

fn Drag.tick_below(self, band: Band) -> i128 {
  min(ticks_per_item * band.end_item(), ticks_per_item * @mapping.track.item_count - 1)
}

fn tick_above(band: Band) -> i128 { max(ticks_per_item * band.first_item - 1, 0) }

// Starting in the middle of an item keeps a slight tremor from leaving it.
fn middle_tick(item: Int) -> i128 { ticks_per_item * item + ticks_per_item / 2 }

// Returns the ticks that one pixel moves in a band. It halves at even intervals from `near` to
// `far`, as many times as that band needs to get from its speed on the rail down to single items.
fn FineControl.speed(self, band: Band, beyond_near: i128) -> i128 {
  require band.item_count > 0, beyond_near > 0
  claim 0 < result <= ticks_per_item * band.item_count / band.length / 2
  claim if beyond_near >= @far - @near { result <= @finest_limit() }

  fastest = ticks_per_item * band.item_count / band.length / 2
  slowest = min(fastest, ticks_per_item / @item_travel)
  if beyond_near >= @far - @near { return slowest }

  var speed = fastest
  for _ in 0..Int(beyond_near * halvings_between(fastest, slowest) / (@far - @near)) {
    speed = max(speed / 2, slowest)
  }

  speed
}

fn halvings_between(fastest: i128, slowest: i128) -> Int {
  require slowest > 0

  var speed = fastest, halvings = 0
  while speed > slowest {
    speed /= 2
    halvings += 1
  }

  halvings
}

// The most ticks that one pixel may move at the finest.
spec fn FineControl.finest_limit(self) -> Int { ticks_per_item / @item_travel }

spec fn Drag.is_at_end(self, travel: Int) -> Bool {
  @tick == if travel > 0 { ticks_per_item * @mapping.track.item_count - 1 } else { 0 }
}

spec fn Drag.has_stepped(self, before: Drag, steps: Int) -> Bool {
  if @mapping.stops.has_beyond(before.item(), steps, @control.level) {
    @mapping.stops.lead_to(@item(), before.item(), steps, @control.level)
      and @tick == middle_tick(@item())
  } else {
    @tick == before.tick
  }
}

pub spec fn follows(drag: Drag, mapping: Mapping, position: Int, control: FineControl) -> Bool {
  identical(drag.mapping, mapping)
    and drag.tally == 0
    and drag.position == position
    and drag.control == control
}

proof fn slow_ticks_pass_few_items(from: i128, to: i128, pixels: i128, control: FineControl) {
  require from >= 0, to >= 0, pixels >= 0

  spec passed_over = (to / ticks_per_item - from / ticks_per_item).abs() - 1
  claim if (to - from).abs() <= pixels * control.finest_limit() {
    passed_over * control.item_travel < pixels
  }

  prove passed_over * ticks_per_item < (to - from).abs()
  prove pixels * control.finest_limit() * control.item_travel <= pixels * ticks_per_item
}
