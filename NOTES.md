# Notes

## Open questions about the spec
- **How far does a wall reach?** Here a wall divides one rectangle, its *room*, in two, and only the tiles in that room have a side of it. If walls were endless lines, no layout could both keep every side and match every weight.
- **Must every map of rectangles be accepted?** Here a map has to come apart by straight cuts, as those of the usual treemap algorithms do. Splitting tiles, closing spaces and flipping never lead out of that family.
- **What is rounding?** Here coordinates are whole numbers, so that neighbors share an edge exactly. A caller who wants fractions of a pixel passes a larger frame.

## Rules that must always hold
1. The tiles cover the frame exactly, with no gap, no overlap and nothing outside.
2. Each of my items has one tile, and no other tile is left over.
3. A tile's area is its weight's share of the frame, apart from the rounding of its own edges.
4. If only weights change and I allow no flips, every tile stays on the same side of each wall.
5. A flip is made only if it improves the worst shape that it touches.
6. I never get more flips than I allowed.
7. The moves that I'm told of are the moves that happened.
