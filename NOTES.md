# Notes

## Rules that must always hold
1. The tiles cover the frame exactly, with no gap, no overlap and nothing outside.
2. Each of my items has one tile, and no other tile is left over.
3. A tile's area is its weight's share of the frame, apart from the rounding of its own edges. An item that weighs 0 has an empty tile.
4. If I allow no flips, every tile that stays in its group, and every group that stays, is on the same side of each wall, even if others come and go.
5. A flip is made only if the worst shape that it touches isn't good enough, and the flip improves it.
6. I never get more flips than I allowed, and each takes out just one wall and puts in one.
7. I'm told of every move, arrival and departure, of tiles and of groups, and of none that didn't happen.
8. A map that I adopt, or save and restore, is exactly the map that I gave. Any layout that I save can be restored.
9. Whatever I pass in, a call answers or refuses. It doesn't panic or run forever. Built as Wasm or JavaScript, that holds for maps whose walls nest at most 1,500 deep, before the call and after it.
10. If I update a first layout with the same items, frame and default options, nothing moves.
11. An item that weighs 0 changes nothing that can be seen when it's placed.
12. However a layout was made, each group's tiles cover its rectangle exactly, and no other tile overlaps it.
13. Renaming moves nothing, and changes no weight.
14. An update that lists a renamed item or group by its new name treats it as one that stayed, with no arrival, departure or change of group.
15. No flip makes a tile thin for the sake of one under a twentieth of its weight, even in a first layout.

## Other rules that a user would notice
- A wall divides one rectangle, its *room*, in two, and reaches no further. Only the tiles in that room have a side of it.
- Only maps that come apart by straight cuts are accepted. Splitting tiles, closing spaces and flipping never lead out of that family.
- Coordinates and weights are whole numbers, so neighbors share an edge exactly.
- The same layout and items always give the same result, in whatever order the items are listed.
- Names are compared exactly, and the empty text is a name like any other.
- If no item or group keeps its place, the newcomers get a first layout. It's the same whatever that update's options, and no flips are reported or counted for it. An item that changes group doesn't keep its place.
- Otherwise a new item or group splits a member of its own group that stays. It isn't handed a departed item's tile, where it could be mistaken for that item.
- If none of a group's members stays, the new ones are arranged afresh in its place. Any flips there come out of the update's limit.
- Several newcomers may split the same member. They pass over a group that weighs 0, unless all the members that stay weigh 0.
- If they do all weigh 0, the newcomers that weigh something are arranged afresh as one block, which splits one member. That's the member that would leave the best shapes if every item that weighs 0 weighed the mean. A group that stays and gets such a newcomer doesn't weigh 0.
- A newcomer that outweighs every tile splits one of the heaviest, since steadiness matters more there than shape. So if each such newcomer then shrinks, they gather in one part of the map.
- A flip rearranges members of one group, or of the frame, and never takes a tile into or out of a group.
- A flip touches every tile in the room of the wall that it takes out. Their shapes are judged after rounding, as the long side over the short one. An empty tile is worse than any that can be seen, unless it's owed less than one square unit, and then it doesn't count. Of two empty tiles, the one that's thinner before rounding is worse.
- `good_enough` is judged on those same shapes, and one that equals it is good enough. A flip for a thinner tile may still move tiles that are good enough.
- A flip has to promise a shape that's about 10% better, and more if it stretches many tiles that are at least one unit thick. So a thin tile may stay thin while there are flips to spare, as a very light one beside heavy ones must.
- Newcomers that weigh 0 are placed after the others, and before an update's flips. For that, every item that weighs 0 is taken to weigh the mean, even one that was there already. That's the mean of the whole map, and not of the item's group. Flips go by the real weights, and so do other newcomers, unless all the members that stay weigh 0.
- An empty tile keeps its place, so no flip carries a neighbor past it to the tiles beyond.
- A group whose items are all newcomers that weigh 0 keeps its place, but rule 11 says that the other tiles are those that I'd get if it had gone. So in that one update a flip may carry a neighbor past it, and if nothing else stays, the other tiles are those of a first layout.
- An update may flip even if no weight has changed, since earlier updates may have run out of flips. So may the first update of an adopted or restored map, or of a first layout if `good_enough` isn't the default. Raising it can allow a flip too, since a tile that's left good enough doesn't count as made thin.
- Tiles are listed with those left of or above a wall first, and moves and arrivals are in the same order.
- A frame may be empty. Then so is every tile, and an update makes no flips.
- `adopt` refuses an empty tile, since nothing says where it belongs. Leave it out, and it arrives with the next update.
- Where two walls cross in an adopted map, one goes through, and the other is two walls that slide separately. If both go right across their room, and neither would cut a group, it's the shorter that goes through.
- If several groups of an adopted map don't fill a rectangle, the one whose path sorts first is named.
- To protect the stack, `adopt` refuses rooms that nest more than 4,096 deep, and `from_json` walls that nest more than 50,000 deep. `update` stays within that limit too. Near it, a newcomer takes a shallower member than the one that suits it, and a flip that would pass it isn't made. That's so even if the tiles that would be too deep are newcomers that weigh 0, and there rule 8 outranks rule 11. If no choice of members keeps within the limit, the items are refused. Flips aren't used to make room.
- A renaming of an id or a path that the layout doesn't have is refused as missing, even if the new name is the same, or is in use.
