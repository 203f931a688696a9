# Reviews

## 2027-01-09, after idle limits

I called the release build through its C interface, and worked out what landed from the firing buffers. I tried flat tones, lines, grain and fades at idle limits from 1 to 200, and one of 65,535. I also tried 16,000 drawn jobs with one ink, and 4,000 with two to five inks, mixes, dead nozzles, tight limits and the ends of each range. None broke SPEC.md's rules, stopped, or had a column far too light with no stripe. Asking for the stripes after every row changed nothing. The C test, the demo and README.md's example run, and the test of 8,500 columns is as fast as README.md says.

Everything is counted from 0, and amounts are in femtoliters. Unless a case says otherwise, the tile is 15 columns by 1,000 rows. There's one ink, with one head of nozzles of 1000, drops of 28, 56 and 84 picoliters, and 300 femtoliters to a step of tone. The idle limit is 20, the ink limit 200,000, the reach 1 and the tolerance 10. "Two heads" have 12 nozzles each, and overlap in columns 3 to 11. **No case below lists a stripe.**

### Bugs

1. **A line after a short pale area all but vanishes, if there was a solid earlier in the tile.**
   - Input: 200 columns. Rows 0 to 99 have tone 255, rows 600 to 604 have tone 1, and row 605 has tone 90. The rest is bare.
   - Right: row 605 gets about its 5,400,000. It's 90 times as dark as the rows before it, and README.md and NOTES.md say that an area over twice as dark makes up for none of a pale one's extra ink. It gets 5,404,000 if rows 0 to 99 are bare, and 4,452,000 with no idle limit.
   - Seen: it gets 56,000, which is 2 drops in 200 columns.
   - It needs no bare rows. With tone 255 in rows 0 to 99, tone 30 in rows 121 to 123, and tone 1 elsewhere, those three rows get 2,072,000 of their 5,400,000. They get 5,600,000 if rows 0 to 99 are bare.
2. **With fine drop sizes, an overlap's weak nozzle never fires, though its partner could easily make up for it.**
   - Input: two heads, with the first one's nozzle 7 at 300. There are 15 drop sizes: 6, 12 and so on, up to 90 picoliters. The tone is 211.
   - Right: that nozzle rests no more than 20 rows. By rule 12, it may only wait if firing would keep its column from laying its plan. It would lay 36,300 too little once in 21 rows, and its partner has 26,700 to spare in every row. At tone 210, it does rest just 20 rows, and the column prints in full.
   - Seen: it fires nothing in all 1,000 rows, and the same at tones 215 and 255. That fits the notes' "6 steps behind", but not rule 12, the ticket's "must hold", or README.md's warning, which is only for a solid that leaves the partner nothing to spare.
3. **A textured wash prints up to 23% heavy, though every tone in it is dark enough to keep its average.**
   - Input: tone 12 in rows 0, 16, 32 and so on, and tone 5 elsewhere.
   - Right: it places its 24,484,500 to within about 2%. The ticket and README.md say that a tone keeps its average if it asks for a smallest drop in every 21 rows, and both do. Each is right to within 1% by itself, and so is this tile with no idle limit, or with lines of tone 10.
   - Seen: it places 30,016,000. With the tone 12 as random specks, at one spot in 16, it's 13% heavy. With tones 16 and 60 in the lines' pattern, and an idle limit of 5, it's 12% heavy.

### For the owner to decide

These follow from the ticket, or from gaps that README.md or NOTES.md names. Each could spoil a tile or a nozzle on a printer that has passed with an empty stripe list.

- **A pale area does lighten a darker one that's up to twice as dark, or that it fades into.** The ticket says that it mustn't. In 200 columns, after 500 rows of tone 4, 10 rows of tone 8 get 79% of their ink. After 500 rows of tone 1, a fade to tone 40 over 50 rows gets 39% in rows 510 to 514, which is a light band across the tile.
- **Idle drops line up after a bare border.** In 200 columns, with 50 bare rows and then tone 1, all 200 nozzles fire in row 50. Then 192 fire together in row 176, and still do in row 932. So the scattered counts don't help a design that has a border.
- **An overlap prints a pale wash twice as dark as the rest.** With two heads at tone 1, column 7 gets 2,660,000, and column 0 gets 1,344,000.
- **A dead nozzle shows in a wash that prints heavy.** With nozzle 7 dead at tone 1, its neighbors get 1,344,000 each, as every other column does, so they lay nothing extra for it.
- **A weak nozzle can dry in a solid, and nothing says so.** With two heads, the first one's nozzle 7 at 300, 400 femtoliters to a step and tone 210, it rests for 964 rows. No call reports a nozzle that rested past its idle limit.

Four inks in every eighth row lose just what README.md says, and that is listed.

### Not a bug

Valgrind reports uninitialised values in `nozzles_Job_new`, even in README.md's example. The compiled `List.filled` in `Crowding.new` reads its item's unused bytes, only to choose between zeroing the list and copying into it.

## 2027-01-09, a second look, at inks that share a printer

I called the release build through its C interface, and looked where the review above didn't: at several inks in patterns, bare inks, what one area leaves to the next, mixes, the heads' layout and the calls themselves. Its three bugs are still there to fix, since the code hasn't changed.

These held up:

- Artwork made of exact drop sizes came back spot for spot on 5,000 drawn layouts, with margins, heads of one nozzle and heads that are all overlap.
- Flat tones kept their average across overlaps with strengths from 0 to 3000, with even and uneven drop sizes.
- On 24,000 drawn patterns over one dead or weak nozzle, some with a mix, no stripe was listed where all of its ink was shifted or replaced, at a tolerance of 5 or 10. On 12,000 printers with many faults, 12 did list one at those tolerances, and 155 at a tolerance of 0. I didn't establish whether their ink was really laid, so I don't count them.
- Eight threads gave the same buffers as one. So did jobs with refused calls between their rows. A job outlives its printer's description, and can be moved.
- Nothing leaks. Memory doesn't grow over 300 jobs or 300,000 rows, and time stays about in proportion up to 300,000 columns or 4,000 inks.

The cases have the same defaults as above, for every ink, except that **there's no idle limit unless one is given.**

### Bugs

1. **In a pattern of pale lines, an idle limit stops one ink from printing at all, and its nozzles dry.**
   - Input: four inks, each with an idle limit of 20, under an ink limit of 100,000. All have tone 20 in rows 0, 24, 48 and so on, and the rest is bare. So a spot asks for under a quarter of the limit.
   - Right: ink 3 gets at least about its 3,780,000, and its nozzles keep firing. With no idle limits, it gets 4,032,000. Only three smallest drops fit at a spot, but with lines every 25 rows the four inks share them, and no rest is over 75 rows.
   - Seen: ink 3 fires three drops in row 0, and never again. It places 84,000, and the others over 17,300,000 each. **No stripe is listed.** Over 17,000 rows it still places 84,000, and its `crowding` stripe only begins at row 432.
   - Lines every 32, 40, 48 or 64 rows do the same. So does the last of six inks, under a limit of 150,000.
   - Rule 12 allows it, and README.md warns that lines in step with the inks' order cost the last ink most. But its example asks for more than the limit. Here, the setting that should keep nozzles wet is what stops a whole bar that would otherwise print in full.
2. **In a flat area, inks don't share crowding fairly if the printer has other inks that are bare there.** So a color's hue depends on its inks' numbers, and on inks that it doesn't use.
   - Input: six inks, under an ink limit of 80,000. Inks 0, 1 and 2 have tone 88 all over, and the others are bare.
   - Right: the three lose alike, since their heads and artwork are the same. README.md says that inks share that loss in a flat area, and do so fairly. Each prints 71% if the printer has just those three, or if the artwork uses inks 0, 2 and 4.
   - Seen: they print 62%, 88% and 62%. All three are listed as `crowding`.
   - With tone 177 under 160,000, they print 84%, 97% and 84%, and not 88% each. With inks 0 to 3 at tone 80 under 100,000, they print 82%, 96%, 93% and 79%, and not 87% each.
   - It can go unlisted. With inks 0 to 2 at tone 100 under 100,000, over 1,200 rows, they print 91%, 96% and 93%, with no stripe.

### For the owner to decide

These follow from the ticket, or from rules and gaps that README.md or NOTES.md gives.

- **Inks with idle limits can shut out one that has none.** Take bug 1's tile, with lines every 25 rows, and no idle limit for ink 3. That ink prints 2% of its amount, and the others 458%, with no stripe.
- **A dead nozzle may be listed though its neighbors could hide it.** At tone 140 with nozzles 5, 7 and 8 dead, column 7 lacks half of its ink, and is listed, while column 4 has just that much room for column 5's. The mirror image, with 6, 7 and 9 dead, is hidden in full. That comes of giving half to each side.
- **A crowded figure bleeds into a pale ground, and that isn't listed.** Take two inks at tone 166, under a limit of 100,000. If they fill columns 10 to 19 of 30, on a ground of tone 5, column 9 gets 4.7 times its ink 0. If they fill rows 0 to 99 of 100 columns, and tone 2 follows, the next 20 rows get 3.1 and 3.6 times their inks. The notes only mention the columns beside it.
- **A thin line can lose a whole ink, with no stripe.** In 200 columns by 16 rows, only row 8 has ink: four inks at tone 100, under a limit of 111,000. Three print 92% of their request, and the fourth 6%.
- **One strong nozzle hides its ink's stripes elsewhere.** Over 100 rows, two inks at tone 166 in columns 5 to 14, under a limit of 100,000 and a tolerance of 0, both print 84% and are listed. If ink 0's nozzle over bare column 0 has a strength of 3000, ink 0 prints 84% and isn't listed.
- **A stand-in with an idle limit can far outweigh its part.** Ink 0 has 329 femtoliters to a step, nozzle 7 at 950, a mix of 30% of ink 1, and tone 255 in every 32nd row. Ink 1 is bare, with an idle limit of 20. It lays 868,000 in column 7, for parts of 37,280, or 56,000 with no idle limit. The replacement is listed, but its amount doesn't show that.
