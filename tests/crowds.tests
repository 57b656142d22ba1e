// Measures the room that crowds of small minor sections get, whichever labels they're given.
import indexrail { Percent, Section, Style }
import random
import ./generated { Gap, MarkSize }
import ./helpers { bottom_of, rail_of, top_of }

// The children of one parent, and the room below its label.
data Family { children: List<Section>, room: Int, style: Style }

fn Family.items(self, from: Int, to: Int) -> Int {
  @children[from..to].sum(each => each.item_count)
}

fn Family.weight(self, from: Int, to: Int) -> Int {
  percent = @style.proportional_percent
  (to - from) * @items(0, @children.size) * (100 - percent)
    + @items(from, to) * @children.size * percent
}

// The room that the blend gives to the children in `from..to`, rounded down.
fn Family.share(self, from: Int, to: Int) -> Int {
  @room * @weight(from, to) / @weight(0, @children.size)
}

fn Family.is_large(self, at: Int) -> Bool {
  @children[at].label_size + @style.gap <= @share(at, at + 1)
}

// Whether each child in `from..to` is due less room than the children on either side of them all.
fn Family.is_smaller_than_neighbors(self, from: Int, to: Int) -> Bool {
  neighbors = [from - 1, to].filter(at => 0 <= at < @children.size)
  List
    .filled_by(to - from, at => @weight(from + at, from + at + 1))
    .all(weight => neighbors.all(at => weight < @weight(at, at + 1)))
}

// A crowd reaches from one large child, or an end, to the next.
fn Family.check_crowds(self) {
  top = 1 + @style.gap
  rail = rail_of([Section.group("parent", 1, @children)], top + @room, @style)
  labeled = rail.marks[1..].filter(mark => mark.kind is :label(_)).map(mark => mark.path[1])

  var from = 0
  for to in 0..=@children.size {
    if to < @children.size and not @is_large(to) { continue }
    if @is_smaller_than_neighbors(from, to) and labeled.any(at => from <= at < to) {
      start = max(top_of(rail, @items(0, from)), top)
      end = bottom_of(rail, @items(0, to))
      expect end - start <= max(@share(from, to) + 1, @style.dot_size + @style.gap)
    }

    from = to + 1
  }
}

test "a crowd of small sections keeps to its share, or the room of one dot" (
  seed: u32,
  percent: Percent,
  dot_size: MarkSize,
  gap: Gap,
) {
  var rng = random.new(seed)
  (smallest_label, label_spread) = each((10, 1), (1, 24))
  var children = List<Section>()
  for _ in 0..1 + rng.below(100) {
    item_count = 1 + rng.below(if rng.below(12) == 0 { 2000 } else { 10 })
    children.push(Section("child", smallest_label + rng.below(label_spread), item_count))
  }

  style = Style { proportional_percent: percent, dot_size, gap }
  Family { children, room: rng.below(1000), style }.check_crowds()
}
