# Notes

## Rules that must always hold
1. The tiles cover the frame exactly, with no gap, no overlap and nothing outside. However the layout was made, each group's tiles cover its rectangle in the same way, and no other tile overlaps it.
2. Each of my items has one tile, and no other tile is left over.
3. A tile's area is its weight's share of the frame, apart from the rounding of its own edges.
4. An item that weighs 0 has an empty tile, and changes nothing that can be seen when it's placed.
5. If I allow no flips, every tile that stays in its group, and every group that stays, is on the same side of each wall, even if others come and go.
6. A flip is made only if the worst shape that it touches isn't good enough, and the flip improves it. No flip makes a tile thin for the sake of one under a twentieth of its weight, even in a first layout.
7. I never get more flips than I allowed, and each takes out just one wall and puts in one.
8. I'm told of every move, arrival and departure, of tiles and of groups, and of none that didn't happen.
9. If I update a first layout with the same items, frame and default options, nothing moves.
10. A map that I adopt, or save and restore, is exactly the map that I gave. Any layout that I save can be restored.
11. Renaming moves nothing, and changes no weight. An update that uses the new name treats the item or group as one that stayed, with no arrival, departure or change of group.
12. Whatever I pass in, a call answers or refuses. It doesn't panic or run forever. Built as Wasm or JavaScript, that holds for maps whose walls nest at most 1,500 deep, before the call and after it.

## Other rules that a user would notice
Names, order and rounding:
- Names are compared exactly, and the empty text is a name like any other. An id may equal a group's name.
- Tiles are listed with those left of or above a wall first. Groups, moves and arrivals are in the same order, with each group before those inside it.
- A renaming of something that the layout doesn't have is refused as missing, whatever the new name, and the empty path isn't a group. A name is in use even if what has it weighs 0. Renaming something to the name that it has gives the same layout.
- A wall that falls halfway between two units is rounded up.

Newcomers:
- A newcomer isn't handed a departed item's tile, where it could be mistaken for that item. If none of a group's members stays, the new ones are arranged afresh in its place, and any flips there come out of the update's limit.
- Several newcomers may split the same member, which may be a whole group. They pass over a group that weighs 0, unless all the members that stay weigh 0.
- If they do all weigh 0, the newcomers that weigh something are arranged afresh as one block. It splits the member that would leave the best shapes if every item that weighs 0 weighed the mean, so a few of its neighbors may come back thin. A group that stays and gets such a newcomer doesn't weigh 0.
- A newcomer that outweighs every tile splits one of the heaviest, since steadiness matters more there than shape. So if each such newcomer then shrinks, they gather in one part of the map.
- Newcomers that weigh 0 are placed after the others, and before an update's flips. For that, every item that weighs 0 is taken to weigh the mean, even one that was there already. That's the mean of the whole map, and not of the item's group.
- In an empty frame, items are placed exactly as in one of 1,000 by 1,000. Every tile is empty, and an update makes no flips.

Flips:
- Shapes are judged by the real weights and after rounding. An empty tile is worse than any that can be seen, and of two empty tiles, the one that's thinner before rounding is worse.
- A flip has to promise a shape that's about 10% better, and more if it stretches many tiles that are at least one unit thick. So a thin tile may stay thin while there are flips to spare. A flip for a thin tile may move tiles that are good enough.
- No flip carries a neighbor past an empty tile. The exception is a group whose items are all newcomers that weigh 0, since by rule 4 the other tiles are those that I'd get if it had gone. In that one update a flip may pass it, and if nothing else stays, the other tiles are those of a first layout.
- An update may flip even if no weight has changed, since earlier updates may have run out of flips. So may the first update of an adopted or restored map, or of a first layout if `good_enough` isn't the default. Raising it can allow a flip too, since a tile that's left good enough doesn't count as made thin.
- Near the limit on depth, a newcomer takes a shallower member than the one that suits it, and a flip that would pass the limit isn't made. That's so even for the sake of newcomers that weigh 0, and there rule 10 outranks rule 4. Flips aren't used to make room.

Adopting and restoring:
- Until the first update, an adopted tile weighs its area.
- `adopt` refuses an empty tile, since nothing says where it belongs. Leave it out, and it arrives with the next update.
- Where two walls cross, one goes through, and the other is two walls that slide separately. If either could go through without cutting a group, the shorter does, or the vertical one if they're equally long.
- If several groups don't fill a rectangle, the error names the one whose path sorts first.
- A field of a save that the package doesn't know is ignored, and isn't saved again.
