# indexrail
A contact list or a photo library often has a rail of letters or dates down one edge, which a finger can use to jump around the list. This Stet package works that rail out. You give it the list's sections and the rail's length, and it chooses the labels that fit and stands dots in for the rest. Then it tells you which item each touch leads to, even if one section has three items and the next has a billion. You do the drawing and the scrolling.

## A first rail
Add the package to your project with `stet add PATH/TO/indexrail ui/indexrail`. This program lays out a rail, draws its marks as lines of text, and follows a touch.

```stet
import ui/indexrail { Section, lay_out }

fn main() {
  // Each section has a name, the size of its label, and its number of items.
  letters = [Section("A", 12, 60), Section("B", 12, 5), Section("C", 12, 8), Section("D", 12, 300)]

  // The rail is 60 pixels long. A list with no items would have no rail.
  rail = lay_out(letters, 60) else return
  for mark in rail.marks {
    match mark.kind {
      :label(name) => Console.print("{name} at {mark.start}")
      :dot => Console.print("• at {mark.start}")
    }
  }

  // A finger lands 5 pixels down the rail. It slides down to 55, at a distance of 0 from the rail.
  var drag = rail.start_drag(5)
  Console.print("scroll to item {drag.item()}")
  Console.print("scroll to item {drag.move_to(55, 0)}")
}
```

It prints this:

```text
A at 0
• at 16
C at 24
D at 40
scroll to item 0
scroll to item 201
```

The labels and dots are the rail's *marks*. There's no room here for B, so a dot stands in for it. On a rail of 55 there's no room for B or C, so one dot stands for both. Touching a label always leads to the first item of its section, and the space below it scrolls through the rest.

Positions and sizes are whole numbers, counted from 0 at the top of the rail. This page calls them pixels, but you can use any unit, such as terminal rows, and the defaults suit a phone's points. Items are numbered from 0 through the whole list. Lay the rail out again whenever the sections or its length change.

In the package's own folder, `stet run demo/main.stet` does the same for a large photo library, and `stet run demo/gallery.stet` draws rails of several lengths and spacings side by side.

## Nested sections
A section holds either items or other sections, as a year holds months. The outermost sections are called *majors*, and all the others are *minors*. A section's *level* is its depth, so majors are level 1, their children are level 2, and so on. Its *path* lists its index among its siblings at each level.

A *stop* is the first item of a section. A level's stops are those of the sections at that level or an outer one, and if you give no level, every section counts. A *step* goes to the next stop or the previous one. Sections are named and stopped at whether or not they have a label, but never if they're empty.

```stet
import ui/indexrail { Section, lay_out }

fn main() {
  years = [
    Section.group("2025", 14, [Section("Nov", 10, 3), Section("Dec", 10, 40)]),
    Section.group("2026", 14, [
      Section("Jan", 10, 50_000),
      Section("Feb", 10, 12),
      Section("Mar", 10, 7),
      Section("Apr", 10, 90),
    ]),
  ]

  rail = lay_out(years, 160) else return
  item = 50_045

  // When the list scrolls, move the thumb, which shows the list's place on the rail.
  if rail.position_of(item) is some(position) { Console.print("thumb at {position}") }

  // A bubble beside the finger can name the sections that hold the item.
  if rail.sections_of(item) is some(sections) {
    Console.print(sections.reversed().map(section => section.name).join(" "))
  }

  // A keyboard or a screen reader steps by months, or at level 1 by years.
  if rail.next_stop(item) is some(stop) { Console.print("the next month begins at {stop}") }
  if rail.previous_stop(item, 1) is some(stop) { Console.print("this year begins at {stop}") }
}
```

It prints this:

```text
thumb at 124
Feb 2026
the next month begins at 50055
this year begins at 43
```

## Dragging
Pass each of a finger's moves to `drag.move_to`, with its position along the rail and its distance to either side. That distance decides what the move does.

- **Near the rail,** the list goes to where the finger points. In a crowded section, 8 pixels may pass thousands of items.
- **Farther out,** the finger has *fine control*. The list moves on from the item that's showing, and the farther out the finger is, the more slowly it goes. By default, from 240 pixels out it takes at least 8 pixels of travel to pass each item.
- **In between,** you can add a *section zone*, where the list goes section by section. With a `section_reach` of 120, every 12 pixels of travel take one step while the finger is more than 40 and at most 120 pixels from the rail.

A move that ends in the zone adds its travel to a tally. Each whole `section_travel` comes off the tally and takes one step, to the next stop going down or the previous going up. The list holds still between steps, and for a step with no stop to go to. A move that ends outside the zone clears the tally.

To try the zone in the first example, add `FineControl` to its import, as in `import ui/indexrail { FineControl, Section, lay_out }`, and change `rail.start_drag(5)` to `rail.start_drag(5, FineControl { section_reach: 120 })`. If you then replace the move to 55 with moves to 17, 29 and 41 at a distance of 100, they lead to 60, 65 and 73, the first items of B, C and D.

## Snapping
A rail can *snap* each touch to the beginning of its section. In the example of years and months, add `Style` to the import, as in `import ui/indexrail { Section, Style, lay_out }`, and change `lay_out(years, 160)` to `lay_out(years, 160, Style { snap_level: 2 })`. That snaps to months, so a touch at 100 leads to January's first item, 43, and not to one partway through the month. A snap level of 1 snaps to years.

A touch goes back to the nearest stop of the snap level at or before the item that it would otherwise lead to, whether or not that section has a label. The last pixel and touches off either end don't snap.

No label or dot deeper than the snap level is shown, so a rail that snaps to years shows no months, and the other marks stay where they are. Touches, thumbs and the speeds of fine control are those of a list whose sections at that level hold their items directly. Lookups such as `sections_of`, steps and the section zone still see every level.

A drag snaps when it starts and while it's near the rail. Farther out it goes on from the item that's showing, so it can still stop on any item.

## Calls and options
Asking about an item that doesn't exist gives none.

| Call | What it gives |
|-|-|
| `lay_out(sections, length, style)` | A `Rail`, or none if there are no items or the length is 0. Call it again when either changes. |
| `rail.marks` | The labels and dots from top to bottom, each with its `kind`, `start`, `size`, `first_item`, `item_count`, and the `path` of indexes to its section. |
| `rail.item_at(position)` | The item for a touch. At 0 and above the rail that's the first, and from its length on it's the last. The last pixel leads to the last item too, unless a label covers it or it's the only pixel. Other touches snap, if there's a snap level. |
| `rail.position_of(item)` | Where to draw the thumb, from 0 to `length - 1`. That's the first of those positions that leads to the item, or else to the nearest item before it. It's none if there's no such item. |
| `rail.sections_of(item)` | The sections that hold an item, from the major to the innermost. Each is a `SectionInfo`, with its `name`, `path`, `first_item` and `item_count`. |
| `rail.section_at(path)` | That one section, or none if the path is empty, or leads to no section or to an empty one. |
| `rail.mark_of(item)` | The index in `marks` of the mark to highlight, which is the innermost label or dot that's shown and includes the item. It's none if there are no marks. |
| `rail.next_stop(item, level)` | The nearest stop after an item, or none. |
| `rail.previous_stop(item, level)` | The nearest stop before an item, or none. From the middle of a section, that's its beginning. |
| `rail.start_drag(position, control)` | A `Drag` to keep until the finger lifts or the rail is laid out again. |
| `drag.move_to(position, distance)` | The item to show after a move. |

The arguments `level`, `style` and `control` are optional, and so is each field of the last two. To pass a `Style` or a `FineControl`, add its name to your import. For smaller gaps in the first example, write `import ui/indexrail { Section, Style, lay_out }` and `lay_out(letters, 60, Style { gap: 2 })`.

| Field | Default | Meaning |
|-|-|-|
| `Style.proportional_percent` | 50 | How the spacing is blended. At 0, sibling sections get equal room. At 100, room follows their item counts. |
| `Style.dot_size` | 4 | The size of a dot. |
| `Style.gap` | 4 | The least clear space below each mark, including the last. |
| `Style.snap_level` | none | The level whose stops a touch snaps to, and the deepest that has marks. By default it doesn't snap. |
| `FineControl.near` | 40 | Up to this distance, a finger counts as on the rail. |
| `FineControl.far` | 240 | From this distance on, control is at its finest. It has to be more than `near`. |
| `FineControl.item_travel` | 8 | At the finest, the least that a finger travels for each item. |
| `FineControl.section_reach` | 0 | Beyond `near` and up to this distance is the section zone, so there's none if this is at most `near`. It has to be less than `far`. |
| `FineControl.section_travel` | 12 | In the zone, how far a finger travels for each step. |
| `FineControl.level` | none | The level of those steps. |

## What may surprise you
- Coming back to the rail after fine control or the section zone can jump the list. If the finger is ahead of the list by then, its first move onward goes to where it points. If it's behind, the list waits for it to catch up, so it can cross a label without landing on that section.
- Minor labels may be left out where there's room for them, and may come and go when the rail's length changes by a pixel.
- Where room is tight, a quiet month may be labeled while a busy one is under a dot.

## Limits
Lengths and sizes go up to 2^31 - 1. A label, a dot, a travel and a level are each at least 1. Passing a number outside its range panics. A total of more than 2^56 items fails with `TooManyItems`.

A depth of 1,000 levels is safe, even if they're all shown, both in a web page and outside one. Layout recurses for each level that it shows, so more could overflow the stack.

A rail can be a `const` if at most 20,000 of its sections hold items directly, with or without a snap level. Groups and empty sections don't count, unless they make the list more than 20,000 levels deep. From 20,001 on, the build is refused with this error:

```
error: const-owns: A constant can't hold a Frozen, because that has a count that changes. Any code can already read a constant, so store the value without the `Frozen`.
```

That `Frozen` is inside the rail, where it saves a huge list from being copied for each drag, so you can't remove it. Instead, call `lay_out` when the program runs, and keep the rail in a variable or a field. The sections can still be a constant.

## Speed
These times were measured by hand, and no test fails if a call gets slower.

A list of a million sections is laid out in under a second, and so is one of a thousand levels that are all shown, or of half a million levels that mostly aren't. With a million sections, a frame's lookups, steps and moves take about 10 microseconds, and a snapped touch and its thumb take under 0.05 ms.

Some things take longer:
- Laying out a huge list can take seconds if its dots are thousands of times the size of its labels.
- Each section that `sections_of` names has its own path, so naming a thousand levels takes 0.3 ms, and that grows with the square of the depth.
- Starting a drag takes time for each mark, and a move under fine control does for each mark that it crosses.
- On a list that's short enough to be a constant, starting a drag also copies the stops, which takes a few microseconds for 20,000 majors.

## What's proved
The compiler has proved that these rules hold for every rail that `lay_out` returns, with or without a snap level.

### Marks
- Labels and dots never overlap, keep their gaps and stay on the rail.
- A minor label or dot is shown only when its parent's label is.
- No label or dot is deeper than the snap level.
- If the rail has room for one dot and its gap, every item belongs to a major label or dot.
- If the rail has room for the label and gap of every major section that has items, all those labels are shown.

### Touches and thumbs
- Moving down the rail never moves backward in the list, and every touch lands on an item that exists.
- Touching any part of a label lands on exactly the first item of its section, and any part of a dot leads into its own run.
- Touching the last pixel leads to the last item, unless a label covers it or it's the only pixel.
- With a snap level, a touch goes back to the nearest item that begins a section of that level or an outer one. So it always lands on the first item of such a section, and snapping never takes it out of one. The last pixel and touches off either end don't snap.
- Every item's thumb is on the rail, at the first position that leads to that item. If none does, it shares the thumb of the nearest earlier item that a position leads to. A later item's thumb is never higher.

### Drags
- A drag always shows an item that exists, and never moves the list against the finger, however its distance from the rail changes.
- A drag that has stayed near the rail gives the same items as a touch. After fine control or the section zone it may not, until the finger has caught up with the list.
- From `far` outward, a move of one pixel skips no item. A longer move takes at least `item_travel` for each item between the one that it starts on and the one that it ends on.
- Under fine control, a finger that keeps going one way never gets stuck before the end of the list.
- In the section zone, the list goes exactly one stop for each whole `section_travel` in the tally, until the stops run out, and otherwise holds still. Leaving the zone clears the tally.

### Lookups and steps
- `sections_of` gives every section that holds the item, from the major to the innermost. `section_at` gives the section at a path, or none if there isn't one or it's empty. Both give the right name, first item and count.
- `next_stop` and `previous_stop` land on exactly the first item of a section of their level or an outer one, and pass over no such section that has items. They give none only if there's no such stop or item.
- If there are marks, `mark_of` gives one for every item: the lowest on the rail that includes it.

## What's only tested
The proofs don't say which labels are shown when not all fit, whether any minor label is shown, or how the room is divided. They don't say exactly which item a touch between labels leads to, which is also the item that snapping goes back from. Nor do they say how fast fine control is, apart from its limit from `far` outward, or that a call returns without a panic. Tests check the following instead.

- The labels that are chosen match a plain, slow model of the rules in NOTES.md, on generated lists of three levels and on the shortest rails. The model also checks that the room follows the blend, that each run of omitted sections has one dot of `dot_size` in its middle, and that the list scrolls evenly through a section, including the last one.
- A minor label never costs a major one its place, even on a rail where not all the major labels fit.
- A crowd of small minor sections keeps to its share of the room, or to the room of one dot.
- A drag has the expected speed at each distance. It's slower off the rail than on it at every level of nesting, and it gets slower farther out, with the default control and with others.
- Outside the section zone, a drag is the same as one with no zone.
- The lowest mark that includes an item is the innermost.
- A snap level changes no mark of that level or an outer one, and a touch stays in the section of that level that it's in with no snap level. The item that a touch has before snapping, and the speeds off the rail, are those of a list that ends at that level.
- Touches, lookups, steps and moves in the zone don't go through all the sections.
- No call panics or runs forever, including on the three huge lists under "Speed".
- A depth of 1,000 levels fits on the stack. That's tested natively and as JavaScript in Node, and not in a real browser.
- The defaults, the examples' output and the limit for a constant are as this page gives them, and so is what it says of the examples' sections. Each option that it shows builds when it's added to an example as the page says.

## What's checked at run time
The package checks the ranges of the numbers that you pass, and any index or arithmetic that the compiler hasn't proved safe. A failed check panics.
