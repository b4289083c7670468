# Reviews

## 2027-01-09, at af27085
**No bug found.** Three limits are listed below for the owner to decide.

### What I tried
All of it went through a separate program that imports the package.
- 32,000 random histories of six updates each, with groups, changes of group, ties, empty names, weights from 0 to 10^17, and empty, tiny and offset frames. First layouts were at rest. The order of the items, a save and restore, and newcomers that weigh 0 changed nothing that can be seen. A renamed group didn't move, and each layout's own tiles were adopted.
- 30,000 random maps for `adopt`, some with pinwheels or broken groups, against a slow model. It accepted the same maps, gave the same kind of error, and named the same group. The distances in the next update matched a separate calculation.
- Saves that were cut short, doubled, or had repeated keys or bad numbers. All were refused. A field that it doesn't know is ignored.
- Speed, with 100,000 items in ten spreads of weight, four groupings and four frames, and with adopted squarified maps and strips. Nothing took over 2.5 s, even with no limit on flips. Saves that are about 50,000 walls deep were updated, also with 50,000 newcomers.
- Long runs: growing and rolling logs, free space that shrinks, items that go to or from 0, and a disk whose files drift. At the end, the typical tile was within 2.1:1, leaving aside the disk's small files. Newcomers that outweigh every tile and then shrink do need flips, as NOTES.md warns: after 2,000 of them it's 1.75:1 with the default, and 38:1 with none.
- The three examples in README.md print what it shows, and the demo runs.

I didn't try a browser's smaller stack.

### For the owner to decide
None of these breaks a rule in SPEC.md, README.md or NOTES.md.

1. **One tiny or empty item can keep large tiles as slivers, however many flips are allowed.** NOTES.md says that a very light tile may stay thin, and that no flip passes an empty one, but not what that costs their neighbors. Both cases are in 1600 by 900, with the default options, and further updates change nothing, even with 1,000 flips.
   - Lay out a 4,000, b 7,000, c 4,000 and z 1. Update to a 10,000, b 50,000, c 2,000 and z 1. Then c is 1,599 by 29. Without z it's 310 by 150.
   - Lay out a 1, b 9, c 2 and z 6. Update to a 1, b 10, c 50 and z 0. Then a is 31 by 752, and b is 1,600 by 148. If z leaves instead, they're 289 by 82 and 289 by 818.

   It isn't rare. I updated 6,000 random maps of two to five items to new weights from 1,000 to 50,000. Keeping one more item that weighs 1, rather than dropping it, more than doubled the others' worst shape in 53% of them. One that weighs 0 did in 1%. Should a tile that can hardly be seen have that much say?
2. **Renaming many items takes minutes.** In a map of 100,000 files, 2,000 calls of `rename_item` took 94 s, where an update takes 0.3 s. Each call is within the ticket's limit. But ids are unique across the map, so a file's id is likely to be its path, and then renaming a folder takes a call for each file in it. Is a call that renames many at once wanted?
3. **Paths near the limit of 100 names are costly.** With 5,000 items that each have a random path of 100 names, a first layout took 2.4 s and an update 11 s, and the program peaked at 5.5 GB. With 20,000 the update took 42 s. Likelier input is fine: 200,000 files in 20,000 folders, up to 21 deep, take 1.1 s to update. Does the limit need to be usable at that size?

## 2027-01-09, at cccb6e0
**No bug found.** I looked where the review above didn't, and have four more limits for the owner to decide.

### What I tried
All but the last line went through a separate program that imports the package.
- The package against itself from before groups (018e18a), on 20,000 histories of six updates with no groups. Saves, distances, arrivals, departures, the number of flips and adopted maps were the same, and the old saves were restored.
- 90,000 histories of six updates with groups, in which up to 85% of the new weights were 0 and up to 95% of the items left at once. Listing all, some or none of the newcomers that weigh 0 changed nothing that can be seen. Nor did it when only empty groups were left to split. Repeating an update always came to rest, and an empty frame acted as 1,000 by 1,000.
- JavaScript and Wasm, by `stet test --js` and `--wasm`. On 600 histories, a checksum of the saves matched the native one. Both adopted and updated a squarified map of a million items. I didn't use a real browser.
- A save that's 49,990 walls deep, updated and renamed inside native tasks.
- Each Unicode character as an id and as a group's name, text that looks like JSON, a 20 MB id, and weights above 2^53. All came back from a 152 MB save, and the next update moved nothing.
- 60 streams of 2,000 newcomers, with twelve patterns of weight and five of grouping. Only the pattern in limit 2 left the typical tile worse than 2:1.
- Adopted squarified maps of up to a million items, and spirals, reweighed and resized.
- The benchmark, and `stet release` on a copy, which passes.

### For the owner to decide
None of these breaks a rule in SPEC.md, README.md or NOTES.md.

1. **Tiles that are squeezed well under one unit wide can stay empty, however many flips are allowed.** README.md only warns that a tile may be empty if it weighs very little, and these don't. Each case ends in 1600 by 900, with `max_flips` at a million.
   - Adopt 10,000 strips, each 1 by 900, and update them to equal weights in the new frame. Each is owed 12 by 12, but 6,528 are empty, and another update makes no flip. In a first layout none is empty, and the worst is 2.3:1. With 5,000 strips 1,200 are empty, and with 4,000 none is.
   - Lay out 5,000 equal items in 1 by 900, as in a panel that has just begun to open, and update to the full frame. Then 568 are empty. From an empty frame, or from 1 by 1, none is.

   In 160,000 by 90,000 the strips are all mended. Should README.md advise a scaled frame for large maps, or should flips be able to mend these?
2. **Newcomers that arrive while all the others weigh 0 make a map of parallel strips.** Start with no items in 1600 by 900. In each update, add an item that weighs 1,000 and set the one before it to 0, as for jobs that run in turn. Then give them all 1,000. After 365 jobs the typical tile is 225:1, and mending them takes 342 flips. If each job has its own group, the walls also nest one deeper for each job: 2,000 jobs nest 2,000 deep, against 128 without groups. With 10,000 such jobs, 8,400 tiles are empty, and no flip is made. NOTES.md warns that newcomers which shrink gather in one part of the map, but not of this. If finished jobs weigh 10 and have no groups, 2,000 of them end at 1.45:1. Is it worth handling?
3. **The stack runs out at about 2,000 walls in Wasm, and 3,000 in JavaScript.** README.md names this gap, and these are its numbers. An adopted or restored map that's 1,500 deep works in both, and 2,000 works in JavaScript. Beyond that the call panics, though `adopt` allows 4,096 and `from_json` 50,000. It needs no map from outside: the jobs with groups in limit 2 panic with 2,000 jobs in Wasm, and 3,000 in JavaScript. Do those targets need lower limits, so that the call is refused?
4. **A large adopted map in a very thin frame takes minutes to flip.** Adopt a squarified map of a million similar items in 1,000,000 by 1,000,000, and update it with the same weights and 1,000 flips. That takes 1 s in 1600 by 900, 15 s in 20,000 by 100, 52 s in 100,000 by 20, and 188 s in 1,000,000 by 2. With the default of 4 flips, each takes about 3 s or less. I don't count it as a bug, since those frames are unlikely. Do they matter?

### What the owner decided
The light item in the first review, and limits 1 to 3 of the second, went into a ticket, and README.md says what holds now. The owner accepts the other three, which are about time.
