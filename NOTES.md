# Notes

## Rules that must always hold
1. A dead nozzle is never told to fire.
2. No spot receives more than the total ink limit.
3. A spot that asks for nothing gets nothing, and nothing is fired beside the tile. A spot gets an ink whose tone there is 0 only as a stand-in for one that it asked for and couldn't get.
4. For each ink, the requested amount equals what is placed plus the reported signed remainder, exactly.
5. A column that's asked for more than it can lay, and still lacks more than the tolerance there after shifting and replacing, beyond chance, is listed at its own place, whatever its strength. One whose ink is all made up isn't listed.
6. A call that's refused changes nothing.
7. A column that's crowded by more than the tolerance, beyond chance, is listed.
8. The stripe of a crowded area begins and ends no more than 16 rows into ground that's far under the limit and prints in full, at any tolerance. Ground whose plan is no more than a third of the limit is far under it, however much due drops add. Only an ink that they really leave short there may be listed in it.
9. Where an overlap's nozzles are ill matched, the column lays its plan up to what the better one can lay, beyond chance, unless other inks crowd it.
10. A column that's never asked for more than it can lay is in no `nozzle` stripe.
11. No more is replaced than was left unshifted, always in the mix's proportions, and within the limit.
12. No nozzle becomes due later than its idle limit says, or is left due in a row where it could have fired. It can't where that would break rule 1, 2, 3 or 9, or where a nozzle that has been due as long has the room. The lesser of two ill matched nozzles waits rather than put its column over 6 steps behind, so with many fine drop sizes it may wait through a whole solid, though its partner has ink to spare.
13. The inks' order has no effect on a tile whose inks never compete for room.
14. Inks whose due drops don't fit together take turns, so none of them is shut out.
15. In a flat area, inks with the same heads and tone lose alike, whatever their numbers and whichever inks are bare there, as nearly as rule 16 allows. README.md gives the worst differences. Replacing is the one exception.
16. A flat color has no bands across the tile, beyond chance. With up to six inks, each ink's amount in any 24 rows running is within 4% of its average, in an area 200 columns wide. With more inks, it's at least as even as if they took turns in one fixed circle, beyond chance. Chance decides for an ink that really lays under a quarter of its widest step at a spot, on average, even if it asked for more and was crowded out. The slow drift under a very short idle limit is a known limit, which README.md gives.

## Other rules
- The requested amount is all that the artwork asks for, before the ink limit. What the limit removes is part of the remainder, and is also reported by itself.
- The limit applies to each spot's real drops, at the nozzles' measured strengths. So an area that's at the limit prints somewhat under it, unless its drops happen to add up to the limit exactly.
- Bare means a tone of 0, for each ink by itself. A spot gets none of an ink that it didn't ask for, even if it has other inks, and even if that leaves a stripe. The one exception is a stand-in.
- Dead means a strength of 0. Any other nozzle is used, so the caller should give 0 for one that's crooked or unreliable.
- A nozzle's strength scales all of its drop sizes alike.
- A spot that asks for more than the limit has all of its inks reduced in the same proportion.
- In an overlap, only one of the two heads fires at a spot. They take turns by a straight ramp that's weighted by their strengths, so a dead nozzle's partner does all the work. So does the partner of one that has no drop within the limit. A due nozzle takes its partner's turn. No column may have three nozzles.
- A column whose nozzles are well matched can lay the average of what they can, as they take turns. If one of them can't lay even its partner's second largest drop, the partner also takes every spot that's too dark for it, unless it's due. Only drops within the limit count.
- Shifted ink goes to the nearest columns first, half to each side, and only into room that's left under the limit. Ink that a nozzle can't lay takes up no room. So a dead nozzle can't be hidden in an area that's already at the limit.
- An ink's mix names other inks, each once, with a whole percentage from 1 to 1,000. Any other mix is refused as `bad_mix`, which names its owner. Two inks may name each other.
- Every ink of a row is shifted before any is replaced. Only what's then unshifted is replaced, whatever the nozzle's strength, and never what the limit removed. The lowest numbered ink goes first, in every row, so of two equal inks that are short at a spot, the lower gets its stand-ins' room first.
- The amount replaced at a spot is the most whole femtoliters for which each part fits what its column can still lay, and all parts together fit under the limit. Each part is then rounded down, and added to the plan at that spot. It's never shifted, or replaced in its turn.
- What's replaced no longer counts as unshifted. A stand-in's parts aren't requested, so its remainder may be negative.
- Replaced ink is hidden only as far as the stand-ins really lay more than their own amounts in that column. Their parts count together. A column that takes ink for several others, of any ink, divides its extra in proportion to what it took.
- Where ink was replaced, the allowance for chance grows by as much as the stand-ins are behind, up to what 12 steps of each would hide. They never hide more than was replaced, so their luck doesn't excuse ink that a neighbor failed to lay.
- A stand-in's crowding is judged against its whole plan. Its drops share the limit with every other ink's, so a mix may crowd inks that it doesn't name, which is listed as usual.
- Replacements are listed apart from the stripes, with exact rows and amounts, and are ordered and joined as stripes are.
- A nozzle is due once it has fired nothing for its ink's idle limit of rows, bare ones included, and until it fires. An idle limit of 0 means none. Nozzles begin a job with scattered counts under the limit, which differ from ink to ink.
- In a wash, a nozzle may fire early, by up to a third of a rest or 7 rows, until it's back in a scattered row of its own. A wash is a plan that's under the smallest drop, and asks for fewer than two in each rest. It doesn't while its column is owed a quarter of a drop, as in a crowded area. An early drop is treated as a due one, but gives way to any nozzle that has rested its full limit.
- A short or interrupted wash may lay over 5% more ink for being scattered. README.md says how much.
- Nothing fires early in thin lines or dots that are evenly spaced, up to 31 rows apart. So a wash that begins just where the next line would may have one more full row of drops. So may a tone that's too dark to be a wash, after a bare gap that's shorter than a rest.
- A due nozzle fires its smallest drop, or the larger one that the spot would have had anyway. It may do so wherever its ink is asked for or stands in, even if the limit rounded that ink's share down to nothing.
- If both nozzles of an overlap are due, the one with the higher count goes first, or the left head's on a tie. If that one can't fire, the other does.
- Due nozzles' smallest drops get their room under the limit before any other drops. So they may crowd another ink, which is listed as usual.
- Where due drops don't all fit, the nozzle that has been due longest goes first, whatever its ink. One that doesn't fit leaves its room to the next. In a tie, an overlap's right nozzles go last, and the rest draw lots, which differ from spot to spot and are the same in every job.
- A due nozzle's drop counts as placed, and later spots of the same column make up for it where they can. A tone that's too pale for that prints heavy, which is no stripe. Artwork with no such tone keeps its average in any pattern, to within three drops of each nozzle.
- A pale area is 8 rows of a column that are bare or too pale, or as many as the idle limit if that's fewer. If its last tone is too pale, anything over twice as dark makes up for none of it. Any other tone gives up no more than one drop of each nozzle for it.
- Grain among tones that are too pale counts as one tone, for a dozen rows or so, so its darker specks don't print in full. After fewer pale rows than make an area, what follows is spared just one drop of each nozzle.
- Elsewhere, a tone that's over twice as dark as the one before it gives up only a 32nd of its ink, unless its column leads by over a drop of each nozzle.
- The lesser of two ill matched nozzles takes a spot that's too dark for it only while that leaves its column no more than 6 steps behind. Its partner catches up in the spots that are its alone, with larger drops if need be, and at most doubles their plan.
- A `nozzle` stripe is listed for any spot that still lacks more than the tolerance after shifting and replacing. That has exact rows, and no allowance for chance. It may be just the middle of a dead patch.
- A `nozzle` stripe is also listed where a column lacks more than the tolerance by the drops that were laid, in the bands where it's asked for more than it can lay, with the same allowance for chance as crowding. Its missing amount includes what crowding took from the column's own drops, which a `crowding` stripe there may report too.
- Such a stripe's rows are known to within 16, unless the column's loss is so near the tolerance, in them or beside them, that chance decides. At a low tolerance, it may take in a lighter area that's slightly crowded.
- A `nozzle` stripe that has exact rows also takes in other rows that lack more than the tolerance and the allowance by themselves, even if its drops beat their plan in the exact ones.
- A step is the widest between two of an ink's drop sizes, counting from no drop, on any of its nozzles over the tile. Drops that are over the limit don't count.
- Apart from replacing, an ink has one allowance for chance, set by its widest step. So a nozzle of 3000 whose drops fit the limit triples it in all of that ink's columns, and a short stripe elsewhere may go unlisted. A nozzle of 1100 adds a tenth.
- A `crowding` stripe is listed where drops fall behind their plan by more than the tolerance, plus 12 steps between drop sizes for chance. Small crowded patches add up. It can be as wide as a whole area that's at the limit.
- A column has at most one stripe for each ink and cause, from its first bad row to its last. Adjacent columns with rows in common are one stripe.
- The inks' order changes from row to row. On a printer with over three inks, it also differs for each strip of 8 columns, counting from the tile's left, and repeats every 600 rows. The ink that goes last loses most to crowding. README.md says how much that can be.
- Shifting has one order for a whole row, which repeats every 24 rows. So where inks compete for room to shift into, five equal inks, or a few on a printer with over six, don't get quite equal shares of it.
- A pale column beside a crowded figure may take some of that figure's ink, and print darker than its tone.
- A pale line that's one row high prints heavy (by about half at 7% coverage), since the row that would make up for its drops is bare. Later rows of the same columns make up for it, even across a bare area. So a pattern of lines or dots begins heavy, and is right over a long tile.
- A repeating pattern can fall in step with an overlap's turns. If the nozzles are well matched and one is too weak for its tone, the column may print a few percent light, which is listed as `crowding` if it's over the tolerance.
- The same printer and artwork always give the same drops.
- A limit or a `tone_femtoliters` of 0 is refused, as a field that was forgotten.
- A printer is refused as `too_large` if there are over 100 million columns, inks, heads for an ink, or nozzles in a head, since a row's totals might not fit in 64 bits.
- Accounts are 64-bit, so a job that asks for or lays over 9,000 liters of one ink stops. Begin a job for each tile.
