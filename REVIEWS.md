# Reviews

## 2027-01-09, at af27085
**No bug found.** Three limits are listed below for the owner to decide.

### What I tried
All of it went through a separate program that imports the package.
- 32,000 random histories of six updates each, with groups, changes of group, ties, empty names, weights from 0 to 10^17, and empty, tiny and offset frames. First layouts were at rest. The order of the items, a save and restore, and newcomers that weigh 0 changed nothing that can be seen. A renamed group didn't move, and each layout's own tiles were adopted.
- 30,000 random maps for `adopt`, some with pinwheels or broken groups, against a slow model. It accepted the same maps, gave the same kind of error, and named the same group. The distances in the next update matched a separate calculation.
- Saves that were cut short, doubled, or had repeated keys or bad numbers. All were refused. A field that it doesn't know is ignored.
- Speed, with 100,000 items in ten spreads of weight, four groupings and four frames, and with adopted squarified maps and strips. Nothing took over 2.5 s, even with no limit on flips. Saves that are about 50,000 walls deep were updated, also with 50,000 newcomers.
- Long runs: growing and rolling logs, free space that shrinks, items that go to or from 0, and a disk whose files drift. At the end, the typical tile was within 2.1:1, leaving aside the disk's small files. Newcomers that outweigh every tile and then shrink do need flips, as NOTES.md warns: after 2,000 of them it's 1.75:1 with the default, and 38:1 with none.
- The three examples in README.md print what it shows, and the demo runs.

I didn't try a browser's smaller stack.

### For the owner to decide
None of these breaks a rule in SPEC.md, README.md or NOTES.md.

1. **One tiny or empty item can keep large tiles as slivers, however many flips are allowed.** NOTES.md says that a very light tile may stay thin, and that no flip passes an empty one, but not what that costs their neighbors. Both cases are in 1600 by 900, with the default options, and further updates change nothing, even with 1,000 flips.
   - Lay out a 4,000, b 7,000, c 4,000 and z 1. Update to a 10,000, b 50,000, c 2,000 and z 1. Then c is 1,599 by 29. Without z it's 310 by 150.
   - Lay out a 1, b 9, c 2 and z 6. Update to a 1, b 10, c 50 and z 0. Then a is 31 by 752, and b is 1,600 by 148. If z leaves instead, they're 289 by 82 and 289 by 818.

   It isn't rare. I updated 6,000 random maps of two to five items to new weights from 1,000 to 50,000. Keeping one more item that weighs 1, rather than dropping it, more than doubled the others' worst shape in 53% of them. One that weighs 0 did in 1%. Should a tile that can hardly be seen have that much say?
2. **Renaming many items takes minutes.** In a map of 100,000 files, 2,000 calls of `rename_item` took 94 s, where an update takes 0.3 s. Each call is within the ticket's limit. But ids are unique across the map, so a file's id is likely to be its path, and then renaming a folder takes a call for each file in it. Is a call that renames many at once wanted?
3. **Paths near the limit of 100 names are costly.** With 5,000 items that each have a random path of 100 names, a first layout took 2.4 s and an update 11 s, and the program peaked at 5.5 GB. With 20,000 the update took 42 s. Likelier input is fine: 200,000 files in 20,000 folders, up to 21 deep, take 1.1 s to update. Does the limit need to be usable at that size?
