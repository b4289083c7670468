# Notes

## Open questions about the spec
None.

## Rules that must always hold
1. The tiles cover the frame exactly, with no gap, no overlap and nothing outside.
2. Each of my items has one tile, and no other tile is left over.
3. A tile's area is its weight's share of the frame, apart from the rounding of its own edges. An item that weighs 0 has an empty tile.
4. If I allow no flips, every tile that stays is on the same side of each wall, even if others come and go.
5. A flip is made only if the worst shape that it touches isn't good enough, and the flip improves it.
6. I never get more flips than I allowed, and each takes out just one wall and puts in one.
7. I'm told of every move, arrival and departure, and of none that didn't happen.
8. A map that I adopt, or save and restore, is exactly the map that I gave. Any layout that I save can be restored.
9. Whatever I pass in, a call answers or refuses. It doesn't panic or run forever.
10. If I update a first layout with the same items, frame and default options, nothing moves.
11. An item that weighs 0 changes nothing that can be seen when it's placed.

## Other rules that a user would notice
- A wall divides one rectangle, its *room*, in two, and reaches no further. Only the tiles in that room have a side of it.
- Only maps that come apart by straight cuts are accepted. Splitting tiles, closing spaces and flipping never lead out of that family.
- Coordinates and weights are whole numbers, so neighbors share an edge exactly.
- The same layout and items always give the same result, in whatever order the items are listed.
- If none of the old items stays, the newcomers get a first layout. It's the same whatever that update's options, and no flips are reported or counted for it.
- Otherwise a newcomer splits a tile that stays. It isn't handed a departed item's tile, where it could be mistaken for that item.
- Several newcomers may split the same tile.
- A newcomer that outweighs every tile splits one of the heaviest, since steadiness matters more there than shape. So if each such newcomer then shrinks, they gather in one part of the map.
- A flip touches every tile in the room of the wall that it takes out. Their shapes are judged after rounding, as the long side over the short one. An empty tile is the worst shape of all, unless it's owed less than one square unit, and then it doesn't count.
- `good_enough` is judged on those same shapes, and one that equals it is good enough. A flip for a thinner tile may still move tiles that are good enough.
- A flip has to promise a shape that's about 10% better, and more if it stretches many tiles that can be seen. So a thin tile may stay thin while there are flips to spare, as a very light one beside heavy ones must.
- Newcomers that weigh 0 are placed after the others, and before an update's flips. For that, every item that weighs 0 is taken to weigh the mean, even one that was there already. Other newcomers and flips go by the real weights.
- An empty tile keeps its place, so no flip carries a neighbor past it to the tiles beyond.
- An update may flip even if no weight has changed, since earlier updates may have run out of flips. So may the first update of an adopted or restored map, or of a first layout if `good_enough` is below the default.
- Tiles are listed with those left of or above a wall first, and moves and arrivals are in the same order.
- A frame may be empty. Then so is every tile, and an update makes no flips.
- `adopt` refuses an empty tile, since nothing says where it belongs. Leave it out, and it arrives with the next update.
- Where two walls cross in an adopted map, one goes through, and the other is two walls that slide separately. If both go right across their room, it's the shorter that goes through.
- To protect the stack, `adopt` refuses rooms that nest more than 4,096 deep, and `from_json` walls that nest more than 50,000 deep. `update` stays within that limit too. Near it, a newcomer takes a shallower tile than the one that suits it, and a flip that would pass it isn't made. That's so even if the tiles that would be too deep are newcomers that weigh 0, and there rule 8 outranks rule 11.
