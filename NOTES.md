# Notes

## Open questions
- **Should an empty section have a label?** It has no first item for a touch to land on, so it gets no label, no dot and no room.
- **What if a finger comes back to the rail after fine control?** The list is then no longer level with it, so landing on the label under it could move the list backward as the finger moves down. Never moving backward wins: the list waits until the finger has caught up with it. So a finger can cross a label without landing on its section, and if the finger is ahead of the list, its first move on the rail jumps there. The alternative is to jump on return, even backward.
- **May a major label bend the spacing?** Yes: "keeps major labels first" is read to mean that a tiny year keeps its label at the cost of a huge year's room. On a full rail that leaves nothing to blend: of 50 years in 600 pixels, one with 99% of the items gets 26. The alternative is to treat them as minor labels, where a crowd of small months keeps to its share, or to the room of one dot.
- **Should the rail's last pixel lead to the last item?** It doesn't if the last section has more items than pixels. With 1000 items in 100 pixels, it leads to item 988, and the last item and its thumb are at position 100, just off the end. The alternative is to end the last section's scroll one pixel sooner.

## Rules that always hold
1. Moving down the rail never moves backward in the list, however far from the rail the finger is.
2. Touching a label lands on exactly the first item of its section.
3. Labels and dots never overlap, and never hang off the rail.
4. A minor label is shown only when its parent's label is shown too.
5. A minor label never costs a major label its place.
6. Every touch lands on an item that exists, and the two mappings agree with each other.
7. Far enough from the rail, a finger can stop on any item, however large its section is.

## Other rules
- A section holds either items or other sections. Top-level labels are major, and all the others are minor.
- Spacing is blended among siblings. A section's children divide the room below its label, in the same column.
- When not all major labels fit, the first and last are tried first. Then, at any level, the longest omitted run is split by a label, preferring large and central sections, until no more fit.
- A minor section is large if its own share is enough for its label. A small one gets no label while its run has a large one with a greater share.
- A minor label has to fit, with the marks already there, in the share of each run that was split to reach it. A crowd of small sections gets one share, and its labels and dots divide that.
- A run of omitted siblings has one dot. It goes without only if the rail, or the room below its parent's label, is too short for a dot.
- The list holds still while a finger crosses a label, and scrolls evenly through the section in the space below it.
- A parent's label and its first child's lead to the same item, whose thumb is at the parent's.
- Moving only sideways never moves the list.
- Just off the rail, a drag moves at half of the section's average speed on it. A parent's label counts as part of the first mark below it. The speed keeps halving with distance, down to single items.
