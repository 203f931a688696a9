# Printing around blocked nozzles

An inkjet printer for ceramic tiles has a fixed line of nozzles for each ink, and the tile passes under them once. So one blocked nozzle leaves a stripe down every tile. This library hides such stripes.

Your C program gives it the tile's artwork and the measured strength of each nozzle. The library works out which size of drop each nozzle should fire at each place, so that sound nozzles make up for weak and dead ones. It never fires a dead nozzle, never puts more than a set amount of ink in one place, and leaves bare areas bare. It also tells you where all of the ink went, and lists the stripes that it couldn't hide. Driving the printer stays with your program.

Read [the main idea](#the-main-idea) and [how to prepare a tile](#prepare-a-tile) first. After those come [what's proved and what's only tested](#whats-proved-and-whats-only-tested), [the finer rules](#the-finer-rules) and [the known limits](#known-limits).

## The main idea

A tile is a grid. A **column** runs along the tile's travel, under one nozzle of each ink, and a **row** runs across it. A **spot** is where the two cross. Everything is counted from 0.

The artwork gives each spot a **tone** of each ink, from 0 to 255. A tone of 0 is **bare**. An area is **flat** if its tones are the same all over, and a **solid** is a flat area at or near the darkest tone. You say how much ink one unit of tone asks for. Amounts of ink are in femtoliters, and drop sizes are in picoliters, each of which is 1,000 femtoliters.

An ink's nozzles come in **heads**, which sit side by side. Two heads may **overlap**, so that some columns have two nozzles. A nozzle's **strength** is in thousandths of a normal nozzle's, and scales all of its drops alike. A nozzle is **dead** if its strength is 0. Any other is used, so give 0 for one that's crooked or unreliable.

The library takes each row through five stages.

1. **It limits the ink.** The **ink limit** is the most that a spot may receive, of all inks together. If a spot asks for more, all of its inks are reduced in the same proportion. What's left of each is the spot's **own amount** of that ink.
2. **It shifts ink sideways.** A nozzle can lay no more than its largest drop that fits the limit, and a dead one can lay nothing. The rest goes to neighboring columns that have room, up to a distance called the **reach**.
3. **It replaces ink, if you ask.** You can give an ink a **mix** of other inks, called its **stand-ins**. They replace what couldn't be shifted, at the same spot. What a spot should get after these three stages is its **plan**.
4. **It keeps nozzles wet, if you ask.** A nozzle that rests too long dries. You can give an ink an **idle limit**, and a nozzle that has fired nothing for that many rows is **due**. It then fires as soon as it can.
5. **It chooses the drops.** An ink has up to 15 drop sizes, so a spot seldom gets just its plan. The difference is passed on to the spots around it, and an area comes out right on average. A **step** is the widest gap between one of an ink's drop sizes and the next.

A column is listed as a **stripe** if it lacks more of its ink than a percentage that you choose, called the **tolerance**. A stripe has one of two causes. It's `nozzle` if the column was asked for more than it can lay, and nothing made up for that. It's `crowding` if the inks' plans fit under the limit, but whole drops of them didn't. Since drops only average their plan, a column may also fall 12 steps behind before it's listed. That's the **allowance for chance**.

## Prepare a tile

Begin a **job** for each tile, and add the tile's rows in order. After each row, fill a firing buffer for each head and send it to the printer. After the last row, ask what became of the ink.

This program prepares a tile of 5 columns and 3 rows in one ink, on a printer whose middle nozzle is dead. Save it as example.c.

```c
#include <stdio.h>
#include "nozzles.h"

int main(void) {
  // Describe the printer.
  uint16_t drops[] = {28, 56, 84};                     // These are picoliters.
  uint16_t strengths[] = {1000, 1000, 0, 1000, 1000};  // The middle nozzle is dead.
  nozzles_Head head = {.overlap = 0, .strengths = {.data = strengths, .size = 5}};
  nozzles_Ink ink = {
    .drop_picoliters = {.data = drops, .size = 3},
    .tone_femtoliters = 400,  // So a tone of 140 asks for 56 picoliters.
    .heads = {.data = &head, .size = 1},
  };
  nozzles_Printer printer = {
    .inks = {.data = &ink, .size = 1}, .limit_femtoliters = 100000, .reach = 1, .tolerance_percent = 15,
  };

  nozzles_JobOrBadSetup made = nozzles_Job_new(&printer, 5);
  if (made.kind != nozzles_JobOrBadSetup_ok) return 1;
  nozzles_Job *job = &made.ok;

  // Add each row, and fill the buffer of head 0 of ink 0.
  uint8_t artwork[3][5] = {{0, 140, 140, 140, 140}, {70, 70, 0, 70, 70}, {210, 210, 210, 210, 210}};
  for (int row = 0; row < 3; row++) {
    nozzles_Bytes planes[] = {{artwork[row], 5}};  // This has the row's tones for each ink.
    uint8_t buffer[3];
    if (nozzles_Job_add_row(job, (nozzles_BytesSlice){planes, 1}).kind != nozzles_NothingOrBadCall_ok) return 1;
    if (nozzles_Job_fill_buffer(job, 0, 0, (nozzles_MutableBytes){buffer, 3}).kind != nozzles_NothingOrBadCall_ok) return 1;
    printf("row %d: %02x %02x %02x\n", row, buffer[0], buffer[1], buffer[2]);
  }

  // Ask what couldn't be hidden.
  nozzles_StripeList stripes = nozzles_Job_stripes(job);
  for (size_t i = 0; i < stripes.size; i++) {
    nozzles_Stripe stripe = stripes.data[i];
    printf("column %d lacks %lld femtoliters from row %d\n", (int)stripe.first_column,
           (long long)stripe.missing, (int)stripe.first_row);
  }

  nozzles_drop_StripeList(&stripes);
  nozzles_drop_Job(job);
}
```

Build the library, and then build and run the program.

```sh
stet release nozzles.stet --lib c -o out
cc -O2 -iquote out example.c out/libnozzles.a -pthread -lm -o out/example
out/example
```

It prints this.

```text
row 0: 03 03 20
row 1: 11 01 10
row 2: 33 03 30
column 2 lacks 84000 femtoliters from row 2
```

Each hexadecimal digit of a buffer is one nozzle, from left to right, and the last one here is padding. A 0 fires nothing, and a 1 fires the smallest drop. In row 0, the dead nozzle's neighbors fire size 3 in place of size 2, which hides it. In row 2 they already need their largest drops, so the loss is listed as a stripe.

The build also writes out/nozzles.h, which describes every field. These are the other things that a caller needs to know.

- A head's buffer takes `nozzles_buffer_size(nozzles)` bytes. Your program has to delay each head for its place along the belt.
- `nozzles_Job_balances` gives each ink's **balance**. That has all that the artwork requested before the limit, what the drops placed, and the remainder, which is negative if more was placed. It also says how much the limit removed, as `over_limit`, how much found no place, as `unshifted`, how much was `replaced` by its mix, and how much `stood_in` for other inks.
- `nozzles_Job_replacements` lists the places where stand-ins were used.
- You can ask for a list at any time, and have to free it with its `nozzles_drop_` function.
- A bad printer or call is refused with a reason. `nozzles_BadSetup_message` puts a printer's into words.
- Jobs share nothing, so each tile can have its own thread.

For a larger example, build hosts/c/demo.c in the same way, and run it as `out/demo out/tile.ppm`. It prints a tile on a simulated worn printer, and draws it twice: on the left without the nozzles' measurements, and on the right with them. It lists the one stripe that remains, and a flower's stem where blue and ochre stand in for a dead brown nozzle.

## What's proved, and what's only tested

The library is written in Stet, whose compiler proves claims about the code. What's proved holds for every printer and all artwork. What's tested has only been seen to hold on the tiles that were tried. In short, the rules that protect the printer and account for the ink are proved, and the quality of the picture is only tested.

### The main promises are proved

These are about the codes in the firing buffers, with each drop counted at its nozzle's measured strength.

- A dead nozzle is never told to fire, and nor is one beside the tile.
- No spot receives more than the ink limit, from all inks and heads together.
- A spot that asks for nothing gets nothing. A spot only gets an ink whose tone there is 0 as a stand-in, for an ink that it asked for more of than its column can lay.
- For each ink, the requested amount equals what is placed plus the reported remainder, exactly.
- A printer is refused just if it has one of the faults in `BadSetup`, and the reason is true of the ink and head that it names. A row or a buffer is refused just for a wrong size or index, and then nothing changes.
- No index, conversion, division or sum in a job can fail, apart from the totals that are [checked as it runs](#a-few-things-are-checked-as-it-runs).

### The picture is only tested

A library that fired nothing but due nozzles, and listed the stripes that this left, would keep every proved rule. So it's only tested that tones come out right, that weak nozzles are evened out, and that a dead nozzle's ink is divided between its neighbors. The same goes for overlaps fading evenly, patterns with bare spots keeping their tone, flat colors being even along the tile, and equal inks losing alike to crowding.

The tests also check the balances and both lists against a plain, slow version of the plan and the drops that landed. They do that on randomly drawn printers with up to six inks, overlapping heads, uneven drops, mixes, idle limits and a reach of up to 4. test/hosts.sh runs the C programs, including the example above. All of this uses a simulated printer, and none of it a real one.

### Each stage is partly proved

Two more terms are needed here. An overlap's two nozzles are **ill matched** if one can lay less than nine tenths of what the other can. A **band** is 16 rows, which are judged together.

**Limiting.** It's proved that `over_limit` is just what the limit removed. The limit removes nothing from a spot that's within it, and elsewhere leaves each ink its proportion, to within 2 femtoliters.

**Shifting.** It's proved that `unshifted` and `replaced` together are just what shifting left out of the plan, and that they only come from spots that asked for more than their column can lay. Ink is only left out if no column within reach has room for it, once every ink of the row is shifted. A spot that's bare of that ink has no room. That shifted ink stays within the reach is only tested.

**Replacing.** It's proved that no more is replaced at a spot than shifting left there. Each stand-in's plan gains just its percentage of that, rounded down, and stays within what its column can lay. The spot's whole plan stays within the limit, and `replaced` and `stood_in` are the totals of those amounts. Every spot where ink was replaced is inside a listed replacement. It's only tested that the list has no more than that, with the right amounts and order, and that as much as fits is replaced, from the lowest numbered ink up.

**Keeping nozzles wet.** These four rules are proved.

- Every nozzle over the tile begins a job with a count of idle rows that's under its idle limit. The count starts again when the nozzle fires, and at no other time, so it's never due late.
- A nozzle that isn't due is only made to fire where the plan is under its smallest drop.
- A due nozzle fires if it's alive, its ink is asked for at the spot or stands in there, and its smallest drop fits beside the other inks' drops.
- Wherever a due nozzle could have fired if no other ink had, it does, or one that has been due at least as long does. So it waits for each other nozzle at most once.

The last two have two exceptions, both in an overlap. A nozzle's partner may fire instead if it has the higher count, or is the left one in a tie. And the lesser of two ill matched nozzles may wait at a spot that's too dark for it. It should only wait if its column would be over 6 steps behind, but that sum isn't proved, so the proof lets it wait through all of a dark area.

It's only tested that due nozzles get their room before ordinary drops do, that all of it goes out in order of waiting, and which size they fire. So is making up for their drops afterward, firing some early so that they don't line up, and how much ink that adds.

**Overlaps.** Where two ill matched nozzles can both fire, it's proved that every spot whose plan is too much for the lesser one goes to the better one, unless the lesser is due. That the column's drops then add up to its plan is only tested.

**Stripes.** These three rules are proved.

- A column is in a `crowding` stripe if, and only if, its drops fell behind their plan by more than the tolerance and the allowance, over some run of bands.
- A spot is inside a `nozzle` stripe if the ink that could be neither shifted nor replaced there is over the tolerance. A column that's never asked for more than it can lay is in none.
- Stripes lie on the rows and columns so far, in order of ink, cause and column. No column is in two of one ink and cause.

The rest of [when a nozzle is listed](#when-a-nozzle-is-listed) is only tested. That includes counting ink that was shifted or replaced and then not laid, adding what crowding takes, and leaving out a column that's within the tolerance. So are a stripe's other rows, its missing amount, and which columns are joined into one.

### A few things are checked as it runs

A failed check ends the process, unless the call is inside `nozzles_TRY`.

- Adding a row or asking for a list stops if a total of ink doesn't fit in 64 bits, which is over 9,000 liters, or at 2^56 rows. That no smaller job has such a total is only tested. Beginning a job and filling a buffer have no such check.
- A call stops if memory runs out.
- `nozzles_buffer_size` stops for a count that's negative or over 2^56, and `nozzles_BadSetup_message` for a value that isn't a `BadSetup`.

Nothing checks that your pointers and sizes are true.

## The finer rules

You don't need these to begin. NOTES.md has the finest ones of all.

### Drops and the limit

The limit applies to each spot's real drops. So an area that's at the limit prints somewhat under it, unless its drops happen to add up to the limit exactly. A drop that's over the limit is never fired, and doesn't count toward a step. An ink has one step, which is the widest on any of its nozzles over the tile, and the gap from no drop to the smallest counts too.

### Letting other inks stand in

In dark artwork or a hairline, a dead nozzle's neighbors have no room for its ink, and that's where a mix helps. If `inks` is your printer's array, these lines have 100 femtoliters of brown replaced by 50 of yellow and 30 of black.

```c
enum { BROWN, YELLOW, BLACK };  // These are their places in the array.
nozzles_StandIn mix[] = {{.ink = YELLOW, .percent = 50}, {.ink = BLACK, .percent = 30}};
inks[BROWN].mix = (nozzles_StandInList){.data = mix, .size = 2};
```

- A mix names other inks, each once, at 1 to 1,000 percent. Any other is refused as `bad_mix`. An ink whose initializer leaves `mix` out has none, so if you fill one in a field at a time, zero it first.
- A mix keeps its proportions. So the stand-in with the least room decides how much is replaced, and the rest stays unshifted. If one stand-in is dead in that column too, nothing is replaced there.
- A stand-in fires even where its own tone is 0.
- What stands in isn't part of an ink's request, so it may make the remainder negative.
- Each listed replacement has the ink that was replaced, its columns, its exact first and last rows, and the exact amount. The hue may be off there, so inspect those places on the first tile.

### Keeping nozzles wet

Set an ink's `idle_limit` to a number of rows from 1 to 65,535. With 20, a resting nozzle fires in the 21st row. An ink has no idle limit if that's 0, or if its initializer leaves it out.

- A due nozzle fires its smallest drop, or the larger one that the spot would have had anyway. Any drop starts its count again. Nozzles begin a job with scattered counts, the same way every time.
- It waits, and stays due, if it's dead, if its ink is neither asked for nor standing in at the spot, or if its drop would be over the ink limit.
- Due nozzles get their room before any other drops, which may crowd another ink. Where they don't all fit, the one that has been due longest goes first, whatever its ink, so the inks take turns.
- In an overlap, each nozzle has its own count, and a due one takes its partner's turn. If both are due, the higher count goes first, or the left head's on a tie.

These drops count as placed, and later spots of the same column make up for them where they can.

- A tone is **dark enough** if it asks for a smallest drop in every `idle_limit + 1` rows, or two in an overlap. Such a tone keeps its average, and so does any pattern of them.
- A paler tone is **too pale**. It prints heavy, so its remainder is negative, but that's no stripe.
- After 8 rows that are too pale, or `idle_limit` if that's fewer, anything over twice as dark makes up for none of their ink, whatever came earlier. The exception is **grain**, a rise and fall among tones that are all too pale, which counts as one tone. Any other tone gives up no more than one drop of each nozzle.
- A line or a speck keeps nearly all of its ink if it's over twice as dark as the tone before it, and the area around it makes up for the drops. But in a pattern that can barely keep its average, darker spots have to share in that.

A **wash** is a tone that asks for fewer than two smallest drops in every `idle_limit + 1` rows, or four in an overlap, and for less than one at a spot. Wherever one begins, its nozzles may fire early, never late, so that their drops are scattered and don't form ruled lines. That takes up to three rests, and costs each nozzle at most one drop. Evenly spaced thin lines get no early drops.

### Where heads overlap

Only one of an overlap's two nozzles fires at a spot. They take turns by a ramp, so that one head fades out as the next fades in. A column whose nozzles are well matched can lay the average of what they can.

A column with ill matched nozzles can take as much as the better one can lay, of its own ink or of ink that's shifted to it. Every spot whose plan is too much for the lesser nozzle goes to the better one. In spots that both can lay, they take turns by the ramp.

With an idle limit, a due nozzle also takes a spot that's too dark for it. If it's the lesser of two ill matched ones, its partner makes up the difference in later rows, and it waits if the column would be more than 6 steps behind. The weaker of two well matched nozzles never waits.

### When inks crowd each other

The ink that chooses its drop last loses most to crowding, so the inks' order changes from row to row. On a printer with over three inks, it also changes every 8 columns along a row, and any 24 rows of 200 columns have the same mix of orders.

So a flat color is even along the tile. With up to six inks, each ink's amount in any 24 rows running is within 4% of its average, in an area 200 columns wide. It's usually within 1%, and about the same with more inks.

Inks with the same heads and tone also lose nearly alike in a flat area, whatever their numbers and whichever others are bare there. They're usually within 1% of their own amounts of each other. Both rules have [limits](#limits-of-crowded-colors).

### When a nozzle is listed

A column is judged in the bands where its own amount is more than it can lay, whatever its strength. So a sound nozzle can be listed in a solid that's too dark for its drops.

Ink that's shifted away only counts as hidden as far as the neighbors that took it really lay more than their own amounts. The same goes for ink that's replaced, and its stand-ins in that column. Their parts count together, so with the mix above, 80 femtoliters hide 100. If a column takes ink for several others, the extra that it lays in a band is divided among them in proportion to what it took for each.

What isn't hidden is added to what crowding takes from the column's own drops. If together they're more than the tolerance of its own amount, beyond chance, a `nozzle` stripe covers the column and says what it lacks.

Stand-ins may fall behind by chance too. While they're behind, the column's allowance grows by that much, up to what 12 steps of each would hide. That's a lot for a faint mix. With just 5% black, it's 240 of black's steps.

### Where a crowding stripe begins and ends

A band is **crowded** if, over some of its rows, even the largest drops that fit fall short of the plan by more than a spot there is under the limit. A spot whose plan is no more than a third of the limit is never crowded.

A stripe runs from the first crowded band that adds to its loss to the last. So when a dark figure is on a background that's far under the limit and prints in full, its stripe goes no more than 16 rows into that background.

Other rows only lengthen the stripe if the limit refuses some of their drops, and they lose more than the tolerance and the allowance by themselves. Rows within a third of the limit have to lose that much without the darker ones beside them.

## Known limits

An empty list of stripes doesn't show that a tile is right. The list doesn't report the faults below, except where they say so. Where an example doesn't say otherwise, its drops are 28, 56 and 84 picoliters, a unit of tone is 300 femtoliters, and ink limits are in femtoliters.

### Limits of speed

A tile of 60 by 120 cm in six inks has 8,500 by 17,000 spots. It takes 15 to 27 seconds on one core, and about 30 MB. One that's too dark for every nozzle takes about 40 seconds and 45 MB.

Giving every ink a mix of two adds about 15% to the usual tile, and one where three inks are replaced at every spot takes three times as long. Giving every ink an idle limit adds about 60%, and 5 MB. It doubles the time if every ink is a pale wash all over, and nearly triples it if their due drops don't fit at any spot.

### Limits of crowded colors

- A crowded color has a fine weave of hue. With tones 230, 180 and 120 on a printer with six inks, under a limit of 130,000, an ink in a patch of 24 by 24 spots has been 7% from its average.
- The 4% rule doesn't hold for an ink that really lays under a quarter of its step at a spot, on average, since chance decides there. At an eighth of a step, with short idle limits, an ink has been 11% from its average.
- An area that isn't 200 columns wide may not have the whole mix of orders. In 100 columns, an ink has been 9% from its average with six inks, and in 300 columns, 8% with twelve.
- With an idle limit of about 4 or less, about one crowded color in 1,000 drifts over its first few hundred rows, while its due nozzles settle into their turns. An ink has been 13% from its average there.
- With 12 inks, a color is sometimes a point or so less even than if they took turns in one fixed circle, though it's within 4%.
- A crowded figure bleeds into a pale background beside it and after it, which may print several times too dark for a column or some 20 rows. Beside two inks at tone 166 under a limit of 100,000, a column of tone 5 gets over four times its ink.
- A thin line of several inks near the limit can lose nearly all of one of them. In one row of three inks at tone 100, under a limit of 83,000, one prints 3% of its request.

Equal inks don't always lose alike. These are the widest gaps that were found between them, in some 10,000 drawn colors of 200 columns by 1,200 rows. Most were under a limit that fits just one or two drops.

| The printer's inks | Widest gap, as a part of their own amounts |
|-|-|
| Up to 4 | 2% |
| 5 or 6 | 5%, or 7% with an idle limit over 3 |
| Up to 6, with an idle limit of 1 to 3 | 12% |
| 8 | 12% |
| 12 | 17% |
| 16 | 18% |

On a printer with two or three inks, the order doesn't vary along a row, so the same ink is always last in lines that repeat in step with it. Take three inks at tone 100 in every sixth row, for 600 rows. Under a limit of 75,000, two print 99% of their own amounts, and the third 26%. Under 83,000, the third prints 3%. Such a loss is listed as `crowding` if it's over the tolerance. With more inks, such lines share better, though not equally. Under 83,000, three of four inks in every 24th row print 60%, 76% and 64%.

### Limits of keeping nozzles wet

- An idle limit doesn't protect a nozzle over a bare area or beside the tile, and no call reports a nozzle that rested past it.
- The first row after a bare area may have a drop from every nozzle, since they're all due.
- A tone that's too pale lightens the first rows of one that's up to twice as dark, or that it fades into. With an idle limit of 20, 10 rows of tone 8 get 65% of their ink after 500 rows of tone 4.
- In a wash that prints heavy, an overlap is twice as dark as the rest, since both of its nozzles are kept wet.
- A dead nozzle shows in such a wash, since its neighbors lay nothing extra for it.
- A wash that's short, or cut by lines or gaps, pays for scattering each time that it begins. So it prints heavier than a long one, and may gain well over 5%. Tone 1, with tone 100 in every 18th row, lays 36% too much at an idle limit of 20.
- Inks with idle limits can shut out one that has none, where their due drops fill the limit. With four inks at tone 20 in every 25th row, under a limit of 100,000, three with an idle limit of 20 print 458% of their request, and the fourth 2%.
- A stand-in with an idle limit can lay many times its part, which its replacement's amount doesn't show. One has laid 868,000 femtoliters for parts of 37,280.

### Limits of overlaps

- If a whole head is ill matched with the next, a solid that it can't lay changes abruptly where the overlap begins, with no fade.
- The lesser of two ill matched nozzles may dry in a long solid that leaves its partner nothing to spare. One has rested for 964 rows of 1,000, with an idle limit of 20.
- With many fine drop sizes, a single spot can be over 6 steps too dark for that nozzle. It then waits through the whole solid, although its partner has ink to spare.
- A very short idle limit can leave the darkest solids a few percent light where the nozzles are well matched. That's listed as `crowding` if it's over the tolerance.

### Limits of the stripe list

- The list leaves out areas that print heavy, and short patches whose drops fall less than 12 steps behind in each column.
- One very strong nozzle widens its ink's allowance for chance in every column, which can hide a short stripe elsewhere. With a nozzle of 3000 over a bare column, 100 rows that printed 84% have gone unlisted at a tolerance of 0.
- Half of a dead nozzle's ink goes to each side, so another dead one nearby may be listed though the neighbors could have hidden both. At tone 140, nozzles 6, 7 and 9 can all be hidden, but 5, 7 and 8 can't.
- A `crowding` stripe may leave out slightly crowded rows at either end, where they lose less than the tolerance and the allowance, or only lose ink at the edge of a bare area.
- It may take in a slightly crowded background, as far as that has a crowded band, if the column has stayed over the tolerance on the way there. That happens mostly at a tolerance of 0, and only in a background that asks for over a third of the limit.
- It may take in a pale background where due nozzles' drops really leave its ink short. The other inks' stripes keep out of that background, however much of the limit those drops fill.
- Where a column's loss is so near the tolerance that chance decides, its stripe may cover just part of the dark area.
