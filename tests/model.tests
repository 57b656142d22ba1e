// Compares whole rails with a slow, plain reading of the rules in NOTES.md, one group of siblings
// at a time. It shares no code with the package.
import indexrail { Rail, Section, Style, lay_out }
import random
import ./generated { Case }
import ./helpers { rail_of, top_of }

// The siblings that have items, and the stretch of the rail that they divide.
data Group { sections: List<Section>, indexes: List<Size>, is_major: Bool, room: Int, style: Style }

// The sections in `from..to` of a group.
data Span { from: Int, to: Int }

fn Group.whole(self) -> Span { Span { from: 0, to: @sections.size } }

fn Group.items(self, span: Span) -> Int {
  @sections[span.from..span.to].sum(each => each.item_count)
}

// Its fraction of the sections and its fraction of the items, blended over a common denominator.
fn Group.weight(self, span: Span) -> i128 {
  percent = @style.proportional_percent
  i128(span.to - span.from) * @items(@whole()) * (100 - percent)
    + i128(@items(span)) * @sections.size * percent
}

fn Group.share(self, span: Span) -> Int { Int(@weight(span) * @room / @weight(@whole())) }

fn Group.is_large(self, at: Int) -> Bool {
  @sections[at].label_size + @style.gap <= @share(Span { from: at, to: at + 1 })
}

// Whether a small minor section has to wait for a heavier, large one in its run.
fn Group.has_to_wait(self, at: Int, run: Span) -> Bool {
  weight = @weight(Span { from: at, to: at + 1 })
  not @is_major
    and not @is_large(at)
    and List.filled_by(run.to - run.from, i => run.from + i).any(other => {
      @is_large(other) and @weight(Span { from: other, to: other + 1 }) > weight
    })
}

// Each label has a span of its own, and each omitted run has one.
fn spans_of(has_label: [Bool]) -> List<Span> {
  var spans = List<Span>()
  for at, is_labeled in has_label {
    if is_labeled or at == 0 or has_label[at - 1] {
      spans.push(Span { from: at, to: at + 1 })
    } else {
      spans[spans.size - 1].to += 1
    }
  }

  spans
}

fn Group.mark_room(self, has_label: [Bool], span: Span) -> Int {
  @style.gap + if has_label[span.from] { @sections[span.from].label_size } else { @style.dot_size }
}

fn Group.room_used(self, has_label: [Bool], within: Span) -> Int {
  spans_of(has_label)
    .filter(span => within.from <= span.from < within.to)
    .sum(span => @mark_room(has_label, span))
}

// Whether one more label leaves the marks within the room, and each run that was split to reach
// it within its share.
fn Group.can_add(self, has_label: [Bool], at: Int, split_runs: [Span]) -> Bool {
  with_it = List.filled_by(has_label.size, index => has_label[index] or index == at)
  @room_used(with_it, @whole()) <= @room
    and (@is_major
      or split_runs
        .filter(run => run.from <= at < run.to)
        .all(run => @room_used(with_it, run) <= max(@share(run), @style.dot_size + @style.gap)))
}

fn Group.labels(self) -> List<Bool> {
  count = @sections.size
  all = List.filled(count, true)
  all_fit = if @is_major {
    @room_used(all, @whole()) <= @room
  } else {
    spans_of(all).all(span => @mark_room(all, span) <= @share(span))
  }

  if all_fit { return all }

  var has_label = List.filled(count, false), split_runs = List<Span>()
  if @is_major {
    for end in [0, count - 1] {
      if @can_add(has_label, end, []) { has_label[end] = true }
    }
  }

  // Every run has its turn, longest first, and they go round again if any was split.
  var passed_over = List<Span>(), was_split = false
  loop {
    runs = spans_of(has_label).filter(run => not has_label[run.from] and not passed_over.has(run))
    run = runs.min_by(each => -@weight(each)) else {
      if not was_split { return has_label }
      passed_over.clear()
      was_split = false
      continue
    }

    fitting = List
      .filled_by(run.to - run.from, at => run.from + at)
      .filter(at => @can_add(has_label, at, split_runs + [run]) and not @has_to_wait(at, run))
    if fitting.min_by(at => @left_beside(run, at)) is some(best) {
      has_label[best] = true
      split_runs.push(run)
      was_split = true
    } else {
      passed_over.push(run)
    }
  }
}

fn Group.left_beside(self, run: Span, at: Int) -> F64 {
  above = F64(@weight(Span { from: run.from, to: at }))
  below = F64(@weight(Span { from: at + 1, to: run.to }))
  above * above + below * below
}

// The spans that get a share of the group's room: each major mark, each large minor label, and each
// crowd of other minor marks.
fn Group.pools(self, has_label: [Bool]) -> List<Span> {
  var pools = List<Span>(), was_alone = true
  for span in spans_of(has_label) {
    is_alone = @is_major or (has_label[span.from] and @is_large(span.from))
    if is_alone or was_alone { pools.push(span) } else { pools[pools.size - 1].to = span.to }
    was_alone = is_alone
  }

  pools
}

// Each span's exact length. Those that would be too short for their marks are held at that, and the
// rest divide what's left.
fn Group.lengths(self, has_label: [Bool], spans: [Span], all_room: Int) -> List<F64> {
  var held = List<Span>()
  loop {
    free = spans.filter(span => not held.has(span))
    room = all_room - held.sum(span => @room_used(has_label, span))
    weight = free.sum(span => @weight(span))
    too_short = free.filter(span => @weight(span) * room < weight * @room_used(has_label, span))
    if too_short.is_empty() {
      return spans.map(span => if held.has(span) {
        F64(@room_used(has_label, span))
      } else {
        F64(@weight(span)) * F64(room) / F64(weight)
      })
    }

    held.extend(too_short)
  }
}

// Checks that neighboring spans divide their room rightly. `tops` has where each span begins, by
// its first section, and where the group ends.
fn Group.check_lengths(self, has_label: [Bool], spans: [Span], tops: Map<Int, Int>) {
  room = tops[spans[spans.size - 1].to] - tops[spans[0].from]
  for at, length in @lengths(has_label, spans, room) {
    expect (F64(tops[spans[at].to] - tops[spans[at].from]) - length).abs() < 1.0
  }
}

// Checks the marks and items from `start` up to `end`, which belong to the children of `parent`.
fn check_group(
  rail: Rail,
  siblings: [Section],
  parent: [Size],
  start: Int,
  end: Int,
  style: Style,
) {
  group = Group {
    sections: siblings.filter(section => section.item_count > 0),
    indexes: List
      .filled_by(siblings.size, at => Size(at))
      .filter(at => siblings[at].item_count > 0),
    is_major: parent.is_empty(),
    room: end - start,
    style,
  }

  has_label = group.labels()
  marks = rail.marks.filter(mark => mark.path[..mark.path.size - 1] == parent)
  if group.room_used(has_label, group.whole()) > group.room {
    expect marks.is_empty()
    if group.is_major {
      check_even_scroll(rail, 0, group.items(group.whole()), start, end)
    }

    return
  }

  spans = spans_of(has_label)
  expect marks.map(mark => (mark.path[parent.size], mark.kind is :label(_), Int(mark.item_count)))
    == spans.map(span => (group.indexes[span.from], has_label[span.from], group.items(span)))

  var tops = Map.of_pairs([(0, start), (has_label.size, end)])
  for at in 1..spans.size { tops[spans[at].from] = top_of(rail, marks[at].first_item) }

  pools = group.pools(has_label)
  group.check_lengths(has_label, pools, tops)
  for pool in pools {
    group.check_lengths(has_label, spans.filter(span => pool.from <= span.from < pool.to), tops)
  }

  for at, mark in marks {
    top = tops[spans[at].from]
    bottom = tops[spans[at].to]
    if mark.kind is :dot {
      expect 0 <= (bottom - style.gap - mark.end()) - (mark.start - top) <= 1
      check_even_scroll(rail, mark.first_item, mark.item_count, top, bottom)
    } else {
      expect mark.start == top
      children = group.sections[spans[at].from].children
      if not children.is_empty() {
        check_group(rail, children, mark.path, mark.end() + style.gap, bottom, style)
      }

      if not rail.marks.any(child => child.path[..child.path.size - 1] == mark.path) {
        check_even_scroll(rail, mark.first_item, mark.item_count, mark.end(), bottom)
      }
    }
  }
}

fn check_even_scroll(rail: Rail, first_item: Int, items: Int, top: Int, bottom: Int) {
  pixels = bottom - top
  ends_on_last_item = bottom == rail.length() and items > pixels
  for k in 0..pixels {
    item = if top + k == 0 {
      0
    } else if not ends_on_last_item {
      k * items / pixels
    } else if pixels == 1 {
      items - 1
    } else {
      k * (items - 1) / (pixels - 1)
    }

    expect rail.item_at(top + k) == first_item + item
  }
}

// A longer rail has room for the second and third levels.
type Magnification = Int where 1 <= it <= 8

test "every level has the model's labels, dots and spacing" (case: Case, times: Magnification) {
  length = case.length * times
  rail = lay_out(case.sections(), length, case.style()) else return
  check_group(rail, case.sections(), [], 0, length, case.style())
}

// Generated lists seldom have long groups, or one large section in a crowd.
test "so do calendars with a few busy days" (seed: u32) {
  var rng = random.new(seed)
  var years = List<Section>()
  for _ in 0..1 + rng.below(2) {
    var months = List<Section>()
    for _ in 0..1 + rng.below(6) {
      var days = List<Section>()
      for _ in 0..1 + rng.below(31) {
        days.push(
          Section("day", 8 + rng.below(3), rng.below(if rng.below(12) == 0 { 2000 } else { 10 }))
        )
      }

      months.push(Section.group("month", 10, days))
    }

    years.push(Section.group("year", 14, months))
  }

  length = 20 + rng.below(1500)
  style = Style { proportional_percent: min(rng.below(130), 100) }
  rail = lay_out(years, length, style) else return
  check_group(rail, years, [], 0, length, style)
}

// Generated rails seldom end in a stretch of a pixel or two, or one with about an item a pixel.
test "so do the shortest rails" {
  months = List.filled(each(1, 3), Section("month", each(1, 3), each(1..=5)))
  years = List.filled(each(1..=3), Section.group("year", each(1, 2), months))
  style = Style { dot_size: 1, gap: each(0, 1) }
  for length in 1..=16 {
    rail = rail_of(years, length, style)
    check_group(rail, years, [], 0, length, style)
  }
}
