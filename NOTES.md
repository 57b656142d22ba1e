# Notes

## Rules that always hold
1. Moving down the rail never moves backward in the list, however the finger's distance from the rail changes.
2. Touching any part of a label lands on exactly the first item of its section, and any part of a dot leads into its own run.
3. Labels and dots never overlap, and never hang off the rail.
4. A minor label is shown only when its parent's label is shown too, and never costs a major label its place.
5. Every touch lands on an item that exists, every item's thumb is on the rail, and the two mappings agree with each other. The last pixel leads to the last item, for a touch and for a drag that has stayed near the rail, unless a label covers it or it's the only pixel. A touch beyond it always does, so in those two cases the mappings need agree only for touches on the rail.
6. Far enough from the rail, a finger can stop on any item, however large its section is.
7. A step lands on exactly the first item of a section, and passes over no section of its level that has items, labeled or not.
8. Every section that's named for an item holds that item.
9. With a snap level, a touch on the rail, short of its last pixel, lands on the first item of a section of that level or an outer one. That's in the same section of that level as the touch would be with no snap level. Every other rule here holds with any snap level.
10. No touch, lookup or step goes through all the sections, and nor does a move of any length in the section zone. A move under fine control may visit each mark that it crosses. Starting a drag may visit every mark, and copy the stops of a list that's short enough to be a constant.
11. A rail can be a `const` up to the limit in README.md, which is at least 20,000 sections.
12. The depth that README.md calls safe is safe both in a web page and outside one, and is at least 1,000 levels.
13. What README.md says of an example is what that example gives.
14. A reader who adds an option to an example, just as README.md says to, gets a program that builds.

## Other rules
Marks:
- An empty section has no mark and no room, but still has its index in a path.
- Spacing is blended among siblings. A section's children divide the room below its label, in the same column.
- A major label may bend the spacing, even where that leaves nothing to blend. A tiny year keeps its label at the cost of a huge year's room.
- When not all major labels fit, the first and last are tried first. Then, at any level, the longest omitted run is split by a label, preferring large and central sections, until no more fit.
- A minor section is large if its own share is enough for its label, and exactly enough counts. A small one gets no label while its run has a large one with a greater share.
- A minor label has to fit, with the marks already there, in the share of each run that was split to reach it. A crowd of small sections gets one share, and its labels and dots divide that.
- A run of omitted siblings has one dot. It goes without only if it's deeper than the snap level, or if the rail, or the room below its parent's label, is too short for a dot.

Touches and lookups:
- With no snap level, the list scrolls evenly through a section in the space below its label.
- The last scrolling stretch is the pixels below the last mark if that's a label, all of its room if it's a dot, and the whole rail if there's no mark. If it has more items than pixels, it scrolls evenly from its first item to its last: counting both from 0, pixel k leads to item k × (items − 1) ÷ (pixels − 1), rounded down. If it's one pixel, that leads to the last item, unless it's position 0.
- A parent's label and its first child's lead to the same item, whose thumb is at the parent's.
- A path with a negative index leads to no section. A level deeper than the list's is the same as no level, though as a snap level it still snaps.

Drags:
- All of a move's travel counts at the distance where it ends, so moving only sideways never moves the list. Changing sides within the section zone keeps the tally.
- Just off the rail, unless that's in the section zone, a drag moves at half of the section's average speed on it. A parent's label counts as part of the first mark below it. The speed keeps halving with distance, down to single items.
- After a step, fine control starts from the middle of that item. A step with no stop to go to changes nothing, not even how far fine control has got through an item.
