# Notes

README.md explains the terms. There are no open questions about the spec.

## Rules that must always hold
1. A dead nozzle is never told to fire.
2. No spot receives more than the total ink limit.
3. A spot that asks for nothing gets nothing, and nothing is fired beside the tile. A spot gets an ink whose tone there is 0 only as a stand-in for one that it asked for and couldn't get, even if that leaves a stripe.
4. For each ink, the requested amount equals what is placed plus the reported signed remainder, exactly.
5. A call that's refused changes nothing.
6. A column that's asked for more than it can lay, and still lacks more than the tolerance there after shifting and replacing, beyond chance, is in a `nozzle` stripe at its own place, whatever its strength. One whose ink is all made up, or that's never asked for more than it can lay, is in none.
7. A column that's crowded by more than the tolerance, beyond chance, is listed.
8. The stripe of a crowded area begins and ends no more than 16 rows into a background that's far under the limit and prints in full, at any tolerance. One whose plan is no more than a third of the limit is far under it, however much due drops add. Only an ink that they really leave short there may be listed in it.
9. Where an overlap's nozzles are ill matched, the column lays its plan up to what the better one can lay, beyond chance, unless other inks crowd it.
10. No more is replaced than was left unshifted, always in the mix's proportions, and within the limit.
11. No nozzle becomes due later than its idle limit says, or is left due in a row where it could have fired. It can't where that would break rule 1, 2, 3 or 9, or where a nozzle that has been due as long has the room. So inks whose due drops don't fit together take turns, and none of them is shut out. The lesser of two ill matched nozzles waits rather than put its column over 6 steps behind.
12. The inks' order has no effect on a tile whose inks never compete for room.
13. In a flat area, inks with the same heads and tone lose alike, whatever their numbers and whichever inks are bare there, as nearly as rule 14 allows. Replacing is the one exception.
14. A flat color has no bands across the tile, beyond chance. With up to six inks, each ink's amount in any 24 rows running is within 4% of its average, in an area 200 columns wide. With more inks, it's at least as even as if they took turns in one fixed circle, beyond chance. Chance decides for an ink that really lays under a quarter of a step at a spot, on average, even if it asked for more. The slow drift under a very short idle limit is a known limit.

## Other rules

### Jobs
- The same printer and artwork always give the same drops.
- A limit or a `tone_femtoliters` of 0 is refused, as a field that was forgotten. So is a column with three nozzles.
- A printer is refused as `too_large` if there are over 100 million columns, inks, heads for an ink, or nozzles in a head, since a row's totals might not fit in 64 bits.
- What the limit removes, and what's unshifted or replaced, are all part of the remainder. What's replaced no longer counts as unshifted.

### Drops and overlaps
- An overlap's ramp is straight, and is weighted by the two strengths. So the partner of a dead nozzle does all the work, as does the partner of one that has no drop within the limit.
- If one of two well matched nozzles can't lay even its partner's second largest drop within the limit, the partner also takes every spot that's too dark for it, unless it's due.
- A repeating pattern can fall in step with an overlap's turns. If the nozzles are well matched and one is too weak for its tone, the column may print a few percent light, which is listed as `crowding` if it's over the tolerance.
- A pale line that's one row high prints heavy (by about half at 7% coverage), since the row that would make up for its drops is bare. Later rows of the same columns make up for it, even across a bare area. So a pattern of lines or dots begins heavy, and is right over a long tile.
- With over three inks, the strips of 8 columns that share an order count from the tile's left, and their orders repeat every 600 rows.

### Shifting
- Shifted ink goes to the nearest columns first, and only into room that's left under the limit. Ink that a nozzle can't lay takes up no room. So a dead nozzle can't be hidden in an area that's already at the limit.
- Shifting has one order for a whole row, which repeats every 24 rows. So where inks compete for room to shift into, five equal inks, or a few on a printer with over six, don't get quite equal shares of it.

### Replacing
- Two inks may name each other in their mixes. A `bad_mix` names the ink whose mix it is.
- Every ink of a row is shifted before any is replaced. Only what's then unshifted is replaced, whatever the nozzle's strength, and never what the limit removed. The lowest numbered ink goes first in every row, so of two equal inks that are short at a spot, the lower gets its stand-ins' room first.
- The amount replaced at a spot is the most whole femtoliters for which each part fits what its column can still lay, and all parts together fit under the limit, before they're rounded down. A part is never shifted, or replaced in its turn.
- A stand-in's crowding is judged against its whole plan. Its drops share the limit with every other ink's, so a mix may crowd inks that it doesn't name, which is listed as usual.

### Idle limits
- Bare rows count toward a nozzle's rest. The counts that a job begins with differ from ink to ink.
- A due nozzle may fire even if the limit rounded its ink's share of the spot down to nothing.
- Of nozzles that have been due equally long, an overlap's right ones go last, and the rest draw lots, which differ from spot to spot. One that can't fire, or doesn't fit, leaves its turn to the next.
- In a wash, a nozzle fires early by up to a third of a rest or 7 rows, until it's back in a scattered row of its own. It doesn't while its column is owed a quarter of a drop, as in a crowded area. An early drop is treated as a due one, but gives way to any nozzle that has rested its full limit.
- Lines or dots count as evenly spaced, and get no early drops, if they're up to 31 rows apart. So a wash that begins just where the next line would may have one more full row of drops. So may a tone that's too dark to be a wash, after a bare gap that's shorter than a rest.
- Artwork whose tones are all dark enough keeps its average to within three drops of each nozzle.
- Bare rows count toward the 8 that make a pale area, but the last tone has to be too pale for its ink to be written off. After fewer rows than that, what follows is spared just one drop of each nozzle.
- Grain counts as one tone for a dozen rows or so, so its darker specks don't print in full.
- Outside a pale area, a tone that's over twice as dark as the one before it gives up only a 32nd of its ink, unless its column leads by over a drop of each nozzle.
- The better of two ill matched nozzles makes up for its partner in the spots that are its alone, with larger drops if need be, and at most doubles their plan.

### The lists
- A column has at most one stripe for each ink and cause, from its first bad row to its last, and small crowded patches add up. Adjacent columns with rows in common are one stripe, which can be as wide as a whole area. Replacements are ordered and joined in the same way.
- Where a spot still lacks more than the tolerance after shifting and replacing, its `nozzle` stripe has exact rows, and no allowance for chance. It may be just the middle of a dead patch. It also takes in other rows that lack more than the tolerance and the allowance by themselves, even if its drops beat their plan in the exact ones.
- Any other `nozzle` stripe's rows are known to within 16, unless the column's loss is so near the tolerance, in them or beside them, that chance decides. At a low tolerance, it may take in a lighter area that's slightly crowded.
- A `nozzle` stripe's missing amount includes what crowding took from the column's own drops, which a `crowding` stripe there may report too.
- Stand-ins never hide more than was replaced, so their luck doesn't excuse ink that a neighbor failed to lay.
