# indexrail
The letters or dates down the edge of a long list, for jumping around it. You give it nested sections with their item counts and label sizes, and the rail's length. It chooses the labels that fit, stands dots in for the rest, and maps between touches and items, even if one section has three items and the next has a billion. It also names the section under the finger, steps from section to section, and can snap a touch to the beginning of its section. You do the drawing.

Add it to your project with `stet add PATH/TO/indexrail ui/indexrail`, and then:

```stet
import ui/indexrail { FineControl, Section, Style, lay_out }

fn main() {
  // A section has a name, the size of its label, and either an item count or more sections.
  years = [
    Section.group("2025", 14, [Section("Nov", 10, 3), Section("Dec", 10, 40)]),
    Section.group("2026", 14, [
      Section("Jan", 10, 50_000),
      Section("Feb", 10, 12),
      Section("Mar", 10, 7),
      Section("Apr", 10, 90),
    ]),
  ]

  rail = lay_out(years, 160) else return  // An empty list has no rail.
  for mark in rail.marks {
    match mark.kind {
      :label(name) => Console.print("{name} at {mark.start}")
      :dot => Console.print("• at {mark.start}")
    }
  }

  // When a finger lands, start a drag. Give it each move, with the distance from the rail.
  var drag = rail.start_drag(100)
  Console.print("scroll to {drag.item()}")
  Console.print("scroll to {drag.move_to(108, 0)}")    // On the rail, 8 pixels are thousands of items.
  Console.print("scroll to {drag.move_to(116, 240)}")  // Far from it, they're one.

  // When the list scrolls, move the thumb.
  if rail.position_of(drag.item()) is some(position) { Console.print("thumb at {position}") }

  // The bubble beside the finger names the sections that hold an item, even those with no label.
  if rail.sections_of(50_045) is some(sections) {
    Console.print(sections.reversed().map(section => section.name).join(" "))  // Feb 2026
  }

  // A keyboard or a screen reader steps by months, or at level 1 by years.
  if rail.next_stop(50_045) is some(item) { Console.print("scroll to {item}") }  // Mar, at 50055
  if rail.previous_stop(50_045, 1) is some(item) { Console.print("scroll to {item}") }  // 2026, at 43

  // So can a finger, in a zone beside the rail. There, every 12 pixels are one step.
  var by_months = rail.start_drag(0, FineControl { section_reach: 120 })
  Console.print("scroll to {by_months.move_to(12, 100)}")  // Dec, at 3
  Console.print("scroll to {by_months.move_to(36, 100)}")  // Feb, at 50043

  // With a snap level, a touch goes back to the beginning of its month, or at level 1 its year.
  snapping = lay_out(years, 160, Style { snap_level: 2 }) else return
  Console.print("scroll to {snapping.item_at(100)}")  // Jan, at 43, and not partway through it
}
```

`stet run demo/main.stet` does the same for a larger photo library, and `stet run demo/gallery.stet` draws rails of several lengths and blends side by side.

## Calls
Positions and sizes are whole numbers, from 0 at the top of the rail. Use any unit, such as device pixels or terminal rows. The defaults suit a phone's points. Items are numbered from 0 through the whole list.

| Call | What it gives |
|-|-|
| `lay_out(sections, length, style)` | A `Rail`, or none if there are no items or the length is 0. Call it again when either changes. |
| `rail.marks` | The labels and dots from top to bottom, each with its `kind`, `start`, `size`, `first_item`, `item_count`, and the `path` of indexes to its section. |
| `rail.item_at(position)` | The item for a touch. At 0 and above the rail that's the first, and from its length on it's the last. The last pixel leads to the last item too, unless a label covers it or it's the only pixel. Other touches snap, if there's a snap level. |
| `rail.position_of(item)` | Where to draw the thumb, from 0 to `length - 1`. That's the first of those positions that leads to the item, or else to the nearest item before it. It's none if there's no such item. |
| `rail.sections_of(item)` | The sections that hold an item, from the major to the innermost. Each is a `SectionInfo`, with its `name`, `path`, `first_item` and `item_count`. |
| `rail.section_at(path)` | That one section, or none if the path is empty, or leads to no section or to an empty one. |
| `rail.mark_of(item)` | The index in `marks` of the mark to highlight, which is the innermost label or dot that's shown and includes the item. It's none if there are no marks. |
| `rail.next_stop(item, level)` | The nearest stop after an item, or none. |
| `rail.previous_stop(item, level)` | The nearest stop before an item, or none. From the middle of a section, that's its beginning. |
| `rail.start_drag(position, control)` | A `Drag` to keep until the finger lifts or the rail is laid out again. |
| `drag.move_to(position, distance)` | The item to show after a move. |

Asking about an item that doesn't exist gives none. Sections are named and stopped at whether or not they have a label, but never if they're empty. Majors are level 1, their children level 2, and so on. A level's stops are the first items of the sections at that level or an outer one, and with no level, every section counts.

`level`, `style` and `control` are optional, and so is each field of the last two, as in `Style { gap: 2 }`.

| Field | Default | Meaning |
|-|-|-|
| `Style.proportional_percent` | 50 | At 0, sibling sections get equal room. At 100, room follows their item counts. |
| `Style.dot_size` | 4 | The size of a dot. |
| `Style.gap` | 4 | The least clear space below each mark, including the last. |
| `Style.snap_level` | none | The level whose stops a touch snaps to, and the deepest that has marks. By default it doesn't snap. |
| `FineControl.near` | 40 | Up to this distance, a finger counts as on the rail. |
| `FineControl.far` | 240 | From this distance on, control is at its finest. It has to be more than `near`. |
| `FineControl.item_travel` | 8 | At the finest, the least that a finger travels for each item. |
| `FineControl.section_reach` | 0 | Beyond `near` and up to this distance is the section zone, so by default there's none. It has to be less than `far`. |
| `FineControl.section_travel` | 12 | In the zone, how far a finger travels for each step. |
| `FineControl.level` | none | The level of those steps. |

With a snap level, a touch goes back to the nearest stop of that level at or before the item that it would otherwise lead to, whether or not that section has a label. The last pixel and touches off either end don't snap. No label or dot deeper than the level is shown, so a rail that snaps to years shows no months, and the other marks stay where they are. Touches, thumbs and the speeds of fine control are those of a list whose sections at that level hold their items directly. A drag snaps when it starts and while it's near the rail, and farther out it goes on from the item that's showing, so it can still stop on any item. Lookups, steps and the section zone still see every level.

A move that ends in the zone adds its travel to a tally. Each whole `section_travel` comes off it and takes one step, to the next stop going down or the previous going up. The list holds still between steps, and for a step with no stop to go to. A move that ends outside the zone clears the tally.

## What may surprise you
- Coming back to the rail after fine control can jump the list. If the finger is ahead of the list by then, its first move onward goes to where it points.
- Minor labels may be left out where there's room for them, and may come and go when the rail's length changes by a pixel.
- Where room is tight, a quiet month may be labeled while a busy one is under a dot.

## Limits
Lengths and sizes go up to 2^31 - 1. A label, a dot, a travel and a level are each at least 1. Passing a number outside its range panics. A total of more than 2^56 items fails with `TooManyItems`.

A depth of 1,000 levels is safe, even if they're all shown, both in a web page and outside one. Layout recurses for each level that it shows, so more could overflow the stack.

A rail can be a `const` if at most 20,000 of its sections hold items directly, with or without a snap level. Groups and empty sections don't count, unless they make the list more than 20,000 levels deep. From 20,001 on, the build is refused with this error:

```
error: const-owns: A constant can't hold a Frozen, because that has a count that changes. Any code can already read a constant, so store the value without the `Frozen`.
```

That `Frozen` is inside the rail, where it saves a huge list from being copied for each drag, so you can't remove it. Instead, call `lay_out` when the program runs, and keep the rail in a variable or a field. The sections can still be a constant.

## What's proved
These hold for every rail that `lay_out` returns, with or without a snap level.

Marks:
- Labels and dots never overlap, keep their gaps and stay on the rail.
- A minor label or dot is shown only when its parent's label is.
- No label or dot is deeper than the snap level.
- If the rail has room for one dot and its gap, every item belongs to a major label or dot.
- If the rail has room for the label and gap of every major section that has items, all those labels are shown.

Touches and thumbs:
- Moving down the rail never moves backward in the list, and every touch lands on an item that exists.
- Touching any part of a label lands on exactly the first item of its section, and any part of a dot leads into its own run.
- Touching the last pixel leads to the last item, unless a label covers it or it's the only pixel.
- With a snap level, a touch goes back to the nearest item that begins a section of that level or an outer one. So it always lands on the first item of such a section, and snapping never takes it out of one. The last pixel and touches off either end don't snap.
- Every item's thumb is on the rail, at the first position that leads to that item. If none does, it shares the thumb of the nearest earlier item that a position leads to. A later item's thumb is never higher.

Drags:
- A drag always shows an item that exists, and never moves the list against the finger, however its distance from the rail changes.
- A drag that has stayed near the rail gives the same items as a touch. After fine control or the section zone it may not, until the finger has caught up with the list.
- From `far` outward, a move of one pixel skips no item. A longer move takes at least `item_travel` for each item between the one that it starts on and the one that it ends on.
- Under fine control, a finger that keeps going one way never gets stuck before the end of the list.
- In the section zone, the list goes exactly one stop for each whole `section_travel` in the tally, until the stops run out, and otherwise holds still. Leaving the zone clears the tally.

Lookups and steps:
- `sections_of` gives every section that holds the item, from the major to the innermost. `section_at` gives the section at a path, or none if there isn't one or it's empty. Both give the right name, first item and count.
- `next_stop` and `previous_stop` land on exactly the first item of a section of their level or an outer one, and pass over no such section that has items. They give none only if there's no such stop or item.
- If there are marks, `mark_of` gives one for every item: the lowest on the rail that includes it.

The proofs don't cover:
- Which labels are shown when not all fit, whether any minor label is shown, or how the room is divided.
- Exactly which item a touch between labels leads to, which is also the item that snapping goes back from.
- How fast fine control is, apart from that limit from `far` outward.
- That a call returns, without a panic.

## What's only tested
- Which labels are chosen when not all fit, and which minor ones are. That includes that a minor label never costs a major one its place on such a rail, and that a crowd of small minor sections keeps to its share, or to the room of one dot.
- That the room follows the blend, that each omitted run has one dot of `dot_size` in its middle, and that the list scrolls evenly through a section, including the last one. These and the choice of labels are compared with a plain model, on generated lists of three levels and on the shortest rails.
- How fast a drag is at each distance, that it's slower off the rail than on it at every level of nesting, and that it gets slower farther out, with the default control and with others.
- That the lowest mark that includes an item is the innermost, and that outside the section zone a drag is the same as one with no zone.
- That a snap level changes no mark of that level or an outer one, and that a touch stays in the section of that level that it's in with no snap level. Also that the item that a touch has before snapping, and the speeds off the rail, are those of a list that ends at that level.
- That touches, lookups, steps and moves in the zone don't go through all the sections. With a million, a frame's lookups, steps and moves take about 10 microseconds, and a snapped touch and its thumb take under 0.2 ms, though no test fails if they're slower. Each section that's named has its own path, so naming a thousand levels takes 0.3 ms, and that grows with the square of the depth. Starting a drag takes time for each mark, and a move under fine control does for each mark that it crosses. On a list that's short enough to be a constant, starting one also copies the stops, which takes a few microseconds for 20,000 majors.
- The defaults, the example above, and the limit for a constant.
- That no call panics or runs forever. The largest tests have a million sections, a thousand levels that are all shown, and half a million levels that mostly aren't. Each is laid out in under a second, though no test fails if it's slower. Dots that are thousands of times the size of the labels can take seconds.
- That 1,000 levels fit on the stack. That's tested natively and as JavaScript in Node, and not in a real browser.

## What's checked at run time
The ranges of the numbers that you pass, and any index or arithmetic that the compiler hasn't proved safe. A failed check panics.
