# Reviews

## 2027-01-09, after idle limits

I called the release build through its C interface, and worked out what landed from the firing buffers. I tried flat tones, lines, grain and fades at idle limits from 1 to 200, and one of 65,535. I also tried 16,000 drawn jobs with one ink, and 4,000 with two to five inks, mixes, dead nozzles, tight limits and the ends of each range. None broke SPEC.md's rules, stopped, or had a column far too light with no stripe. Asking for the stripes after every row changed nothing. The C test, the demo and README.md's example run, and the test of 8,500 columns is as fast as README.md says.

Everything is counted from 0, and amounts are in femtoliters. Unless a case says otherwise, the tile is 15 columns by 1,000 rows. There's one ink, with one head of nozzles of 1000, drops of 28, 56 and 84 picoliters, and 300 femtoliters to a step of tone. The idle limit is 20, the ink limit 200,000, the reach 1 and the tolerance 10. "Two heads" have 12 nozzles each, and overlap in columns 3 to 11. **No case below lists a stripe.**

### Bugs

1. **A line after a short pale area all but vanishes, if there was a solid earlier in the tile.**
   - Input: 200 columns. Rows 0 to 99 have tone 255, rows 600 to 604 have tone 1, and row 605 has tone 90. The rest is bare.
   - Right: row 605 gets about its 5,400,000. It's 90 times as dark as the rows before it, and README.md and NOTES.md say that an area over twice as dark makes up for none of a pale one's extra ink. It gets 5,404,000 if rows 0 to 99 are bare, and 4,452,000 with no idle limit.
   - Seen: it gets 56,000, which is 2 drops in 200 columns.
   - It needs no bare rows. With tone 255 in rows 0 to 99, tone 30 in rows 121 to 123, and tone 1 elsewhere, those three rows get 2,072,000 of their 5,400,000. They get 5,600,000 if rows 0 to 99 are bare.
2. **With fine drop sizes, an overlap's weak nozzle never fires, though its partner could easily make up for it.**
   - Input: two heads, with the first one's nozzle 7 at 300. There are 15 drop sizes: 6, 12 and so on, up to 90 picoliters. The tone is 211.
   - Right: that nozzle rests no more than 20 rows. By rule 12, it may only wait if firing would keep its column from laying its plan. It would lay 36,300 too little once in 21 rows, and its partner has 26,700 to spare in every row. At tone 210, it does rest just 20 rows, and the column prints in full.
   - Seen: it fires nothing in all 1,000 rows, and the same at tones 215 and 255. That fits the notes' "6 steps behind", but not rule 12, the ticket's "must hold", or README.md's warning, which is only for a solid that leaves the partner nothing to spare.
3. **A textured wash prints up to 23% heavy, though every tone in it is dark enough to keep its average.**
   - Input: tone 12 in rows 0, 16, 32 and so on, and tone 5 elsewhere.
   - Right: it places its 24,484,500 to within about 2%. The ticket and README.md say that a tone keeps its average if it asks for a smallest drop in every 21 rows, and both do. Each is right to within 1% by itself, and so is this tile with no idle limit, or with lines of tone 10.
   - Seen: it places 30,016,000. With the tone 12 as random specks, at one spot in 16, it's 13% heavy. With tones 16 and 60 in the lines' pattern, and an idle limit of 5, it's 12% heavy.

### For the owner to decide

These follow from the ticket, or from gaps that README.md or NOTES.md names. Each could spoil a tile or a nozzle on a printer that has passed with an empty stripe list.

- **A pale area does lighten a darker one that's up to twice as dark, or that it fades into.** The ticket says that it mustn't. In 200 columns, after 500 rows of tone 4, 10 rows of tone 8 get 79% of their ink. After 500 rows of tone 1, a fade to tone 40 over 50 rows gets 39% in rows 510 to 514, which is a light band across the tile.
- **Idle drops line up after a bare border.** In 200 columns, with 50 bare rows and then tone 1, all 200 nozzles fire in row 50. Then 192 fire together in row 176, and still do in row 932. So the scattered counts don't help a design that has a border.
- **An overlap prints a pale wash twice as dark as the rest.** With two heads at tone 1, column 7 gets 2,660,000, and column 0 gets 1,344,000.
- **A dead nozzle shows in a wash that prints heavy.** With nozzle 7 dead at tone 1, its neighbors get 1,344,000 each, as every other column does, so they lay nothing extra for it.
- **A weak nozzle can dry in a solid, and nothing says so.** With two heads, the first one's nozzle 7 at 300, 400 femtoliters to a step and tone 210, it rests for 964 rows. No call reports a nozzle that rested past its idle limit.

Four inks in every eighth row lose just what README.md says, and that is listed.

### Not a bug

Valgrind reports uninitialised values in `nozzles_Job_new`, even in README.md's example. The compiled `List.filled` in `Crowding.new` reads its item's unused bytes, only to choose between zeroing the list and copying into it.
