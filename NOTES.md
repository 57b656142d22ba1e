# Notes

## Open questions
- **Should an empty section have a label?** It has no first item for a touch to land on, so it gets no label, no dot and no room.
- **What if a finger comes back to the rail after fine control?** The list is then no longer level with it, so landing on the label under it could move the list backward as the finger moves down. Never moving backward wins: the list waits until the finger has caught up with it.
- **May a major label bend the spacing?** Yes: "keeps major labels first" is read to mean that a tiny year keeps its label at the cost of a huge year's room. A minor label has to be paid for by the stretch of rail that it's in.

## Rules that always hold
1. Moving down the rail never moves backward in the list, however far from the rail the finger is.
2. Touching a label lands on exactly the first item of its section.
3. Labels and dots never overlap, and never hang off the rail.
4. A minor label is shown only when its parent's label is shown too.
5. A minor label never costs a major label its place.
6. Every touch lands on an item that exists, and the two mappings agree with each other.
7. Far enough from the rail, a finger can stop on any item, however large its section is.
