# Reviews

## 2027-01-09, after snapping was added (5044063)
**No bug found.**

### What was tried
All of it was from a separate project that added the package.
- The README's example, and the demo's photos and contacts on rails from 20 to 2,000 long.
- 300,000 generated lists of up to six levels, with empty sections, ties, repeated names, and sizes and gaps up to 2^31 - 1. Snapped touches, thumbs, named sections, the mark to highlight and next stops were checked against plain scans. Snapping changed no mark, and minor sections changed no major one. Drags with odd controls, and positions at the ends of Int, never panicked or went against the finger.
- A million sections in six distributions, as majors and as minors, with three blends and three dot sizes, on rails of 600 and 20,000. Each layout took under a second.

### For the owner to decide
README.md or NOTES.md allows each of these, but a user could trip on it. The worst is first.

1. **Snapping to years mostly doesn't, on a phone's rail.** This is the open question in NOTES.md, and it's the usual case for the ticket's photo app. Lay out the demo's `photos(14, 10)` on a rail of 600 at snap level 1: 414 of the 599 pixels that snap lead to something other than the start of a year. A touch at 460 is in Sep 2025, at item 83,907. The ticket's rule gives 20,833, the start of 2025. The package gives 23,513, the start of Aug, which is neither the month nor the year that was touched. On a rail of 100, which labels no month, every one of those pixels leads to the start of a year. The comment in the README's example also promises "at level 1 its year", though on that rail a touch on Apr's dot, at 150, leads to Mar.
2. **Drifting back to the rail loses the place that fine control found.** On the same photos with no snap level, start a drag at 340 and move to 420 at distance 240, which gives item 23,523. Come in to distance 40 and move down one pixel, and the list jumps to 67,549. An earlier ticket kept this behavior.
3. **Minor labels are left out though there's room for them.** A year with a label of 14 has twelve months of 100 items, with labels of 10. A rail of 186 labels all twelve. A rail of 185 labels seven, where eleven and a dot would fit. With 31 such sections, one pixel takes the labels from 31 to 15. That follows from the rule that each run keeps to its share.
4. **A rail that's a `const` stops compiling as its list grows.** With 3,900 sections it builds. With 4,200 the error tells the caller to remove a `Frozen` that isn't in their code. Only NOTES.md gives the limit.

The two slow cases that README.md names are real, but no screen has such a rail. A million sections with labels of 2 and dots of 5,000 took 6 s, and 30,000 levels that were all shown took 7 s.

## 2027-01-09, a second look (460acbd)
**No bug found.**

### What was tried
This went where the review above didn't, from a tool and a web page that added the package.
- **In a web page.** Marks, touches, thumbs, steps and drags on 1,000 generated lists matched the same calls made outside the page, with counts in the trillions and rails up to 900 million long. So did 100,000 sections, 10,000 levels that were mostly hidden, and 2,000 that were all shown. That was in the simulated browser. There was no Chromium, so a real browser and real pointer events are still untried.
- **One argument changed**, on 20,000 generated lists with many ties. Multiplying every count by a million changed no mark, and adding empty sections at every level moved no mark and changed no touch. Tripling every size changed no choice of major marks.
- **A known answer.** With counts in proportion to wanted lengths and a blend of 100, each label of 20,000 lists was exactly where it was wanted.
- **Every item within reach.** Fine control, a pixel at a time, stopped on each of the demo's contacts and photos, in both directions, with and without snapping.
- **Awkward lists of a million sections**, as majors and as minors: labels that shrink down the list, few that fit, huge sections whose labels never fit, all the large ones at the front, mostly empty, and all tied. Each layout took at most about 0.3 s.
- **One rail on several threads.** Sixteen jobs that dragged on a rail of 50,000 sections got the same answers as they did one at a time.

### For the owner to decide
NOTES.md allows both, and both are milder than the four above, which still stand.

1. **A small month can get the label, and most of the room, while a huge one is under a dot.** Lay out the demo's `photos(14, 10)` on a rail of 300 with `proportional_percent: 100`. 2023's months have 22 pixels. Dec, with 820 of the year's 14,600 photos, gets the only label and 14 of them. The other 13,780 photos, including Jun's 9,000, share a dot's 8. At the default blend, Jun has the label.
2. **Minor labels come and go with small changes of size.** The same photos, in the default style, have 31 labels on a rail of 959 and 29 on one of 960, where May, Aug and Nov of 2024 go and Oct comes. So they'd flicker as a window is resized. Tripling every size, as for a denser screen, changed the minor marks of 1,892 of the 20,000 lists.

In the page, 3,000 levels that are all shown overflow the stack, where README.md warns only of tens of thousands. Outside it, 5,000 are fine. No real list is that deep, so it isn't counted as a bug.
