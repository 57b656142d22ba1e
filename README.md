# indexrail
The letters or dates down the edge of a long list, for jumping around it. You give it nested sections with their item counts and label sizes, and the rail's length. It chooses the labels that fit, stands dots in for the rest, and maps between touches and items, even if one section has three items and the next has a billion. You do the drawing.

Add it to your project with `stet add PATH/TO/indexrail ui/indexrail`, and then:

```stet
import ui/indexrail { Section, lay_out }

fn main() {
  // A section has a name, the size of its label, and either an item count or more sections.
  years = [
    Section.group("2025", 14, [Section("Nov", 10, 3), Section("Dec", 10, 40)]),
    Section.group("2026", 14, [
      Section("Jan", 10, 50_000),
      Section("Feb", 10, 12),
      Section("Mar", 10, 7),
      Section("Apr", 10, 90),
    ]),
  ]

  rail = lay_out(years, 160) else return  // An empty list has no rail.
  for mark in rail.marks {
    match mark.kind {
      :label(name) => Console.print("{name} at {mark.start}")
      :dot => Console.print("• at {mark.start}")
    }
  }

  // When a finger lands, start a drag. Give it each move, with the distance from the rail.
  var drag = rail.start_drag(100)
  Console.print("scroll to {drag.item()}")
  Console.print("scroll to {drag.move_to(108, 0)}")    // On the rail, 8 pixels are thousands of items.
  Console.print("scroll to {drag.move_to(116, 240)}")  // Far from it, they're one.

  // When the list scrolls, move the thumb.
  if rail.position_of(drag.item()) is some(position) { Console.print("thumb at {position}") }
}
```

`stet run demo/main.stet` does the same for a larger photo library, and `stet run demo/gallery.stet` draws rails of several lengths and blends side by side.

## Calls
Positions and sizes are whole numbers, from 0 at the top of the rail. Use any unit, such as device pixels or terminal rows. The defaults suit a phone's points. Items are numbered from 0 through the whole list.

| Call | What it gives |
|-|-|
| `lay_out(sections, length, style)` | A `Rail`, or none if there are no items or the length is 0. Call it again when either changes. |
| `rail.marks` | The labels and dots from top to bottom, each with its `kind`, `start`, `size`, `first_item`, `item_count`, and the `path` of indexes to its section. |
| `rail.item_at(position)` | The item for a touch. At 0 and above the rail that's the first, and from its length on it's the last. The last pixel leads to the last item too, unless a label covers it or it's the only pixel. |
| `rail.position_of(item)` | Where to draw the thumb, from 0 to `length - 1`. That's the first of those positions that leads to the item, or else to the nearest item before it. It's none if there's no such item. |
| `rail.start_drag(position, control)` | A `Drag` to keep until the finger lifts or the rail is laid out again. |
| `drag.move_to(position, distance)` | The item to show after a move. |

`style` and `control` are optional, and so is each of their fields, as in `Style { gap: 2 }`.

| Field | Default | Meaning |
|-|-|-|
| `Style.proportional_percent` | 50 | At 0, sibling sections get equal room. At 100, room follows their item counts. |
| `Style.dot_size` | 4 | The size of a dot. |
| `Style.gap` | 4 | The least clear space below each mark, including the last. |
| `FineControl.near` | 40 | Up to this distance, a finger counts as on the rail. |
| `FineControl.far` | 240 | From this distance on, control is at its finest. It has to be more than `near`. |
| `FineControl.item_travel` | 8 | At the finest, the least that a finger travels for each item. |

Lengths and sizes go up to 2^31 - 1, and a label or a dot is at least 1. Passing a number outside its range panics. A total of more than 2^56 items fails with `TooManyItems`.

## What's proved
For every rail that `lay_out` returns:
- Moving down the rail never moves backward in the list, and every touch lands on an item that exists. Both hold for a drag too, at any distance.
- Touching any part of a label lands on exactly the first item of its section.
- Touching the last pixel leads to the last item, unless a label covers it or it's the only pixel.
- A drag that has stayed near the rail gives the same items as a touch. One that comes back from fine control may not, until the finger has caught up with the list.
- Labels and dots never overlap, keep their gaps and stay on the rail. The labels that are chosen always fit in their room, along with their dots.
- If the rail is long enough for one dot and its gap, every item belongs to a major label or dot. If it's long enough for the labels of all the major sections that have items, with their gaps, they're all shown, whatever minor ones there are.
- A minor label or dot is shown only when its parent's label is.
- Every item's thumb is on the rail, at the first position there that leads to it, or else to the nearest item before it. A later item's thumb is never higher.
- At the finest control, a move of one pixel skips no item, and a longer move takes at least `item_travel` for each item that it passes over. Off the rail, every move along it counts for at least a fraction of an item, until the list ends.

These proofs are about calls that return. They don't say which labels are shown when not all fit, or that a minor one is shown at all, or how the room is divided, or how fast a drag is, beyond that limit at the finest.

## What's only tested
- Which labels are chosen when not all fit, and which minor ones are. That includes that a minor label never costs a major one its place on such a rail, and that a crowd of small minor sections keeps to its share, or to the room of one dot.
- That the room follows the blend, that each omitted run has one dot of `dot_size` in its middle, and that the list scrolls evenly through a section, including the last one. These and the choice of labels are compared with a plain model, on generated lists of three levels and on the shortest rails.
- How fast a drag is at each distance, that it's slower off the rail than on it at every level of nesting, and that it gets slower farther out, with the default control and with others.
- The defaults, and the example above.
- That no call panics or runs forever. The largest tests have a million sections and a thousand levels of nesting. Each is laid out in under a second, though no test fails if it's slower. Layout recurses for each level that it shows, so tens of thousands of levels could overflow the stack. They also take seconds, and so do dots that are thousands of times the size of the labels.

## What's checked at run time
The ranges of the numbers that you pass, and any index or arithmetic that the compiler hasn't proved safe. A failed check panics.
