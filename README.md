# Printing around blocked nozzles

A library for C that turns a tile's artwork into drop sizes for each nozzle of a single-pass inkjet printer. It limits the total ink, fades one head into the next where they overlap, evens out weak nozzles, shifts a dead nozzle's ink to its neighbors, replaces what they can't take with a mix of other inks, and diffuses what's left into up to 15 drop sizes. It keeps idle nozzles wet, fills packed firing buffers, accounts for all the ink, and lists the stripes that it can't hide. The printer stays with the caller.

## Build it, and try the demo

    stet release nozzles.stet --lib c -o out
    cc -O2 -iquote out hosts/c/demo.c out/libnozzles.a -pthread -lm -o out/demo
    out/demo out/tile.ppm

The demo prints a tile on a simulated worn printer, and draws it twice: on the left without the nozzles' measurements, and on the right with them. It lists the one stripe that remains, and the flower's stem, where blue and ochre stand in for a dead brown nozzle.

## Call it

Begin a job for each tile, add its rows in order, and after each row fill a buffer for each head. This program builds as the demo does, and out/nozzles.h describes each field.

```c
#include <stdio.h>
#include "nozzles.h"

int main(void) {
  uint16_t drops[] = {28, 56, 84};                     // Picoliters
  uint16_t strengths[] = {1000, 1000, 0, 1000, 1000};  // Thousandths of normal. The third is dead.
  nozzles_Head head = {.overlap = 0, .strengths = {.data = strengths, .size = 5}};
  nozzles_Ink ink = {
    .drop_picoliters = {.data = drops, .size = 3},
    .tone_femtoliters = 400,  // So a tone of 140 asks for 56 picoliters.
    .margin = 0,
    .heads = {.data = &head, .size = 1},
  };
  nozzles_Printer printer = {
    .inks = {.data = &ink, .size = 1}, .limit_femtoliters = 100000, .reach = 1, .tolerance_percent = 15,
  };

  nozzles_JobOrBadSetup made = nozzles_Job_new(&printer, 5);
  if (made.kind != nozzles_JobOrBadSetup_ok) return 1;

  uint8_t tones[] = {0, 140, 140, 140, 140}, buffer[3];
  nozzles_Bytes planes[] = {{tones, 5}};  // This row of each ink's plane
  if (nozzles_Job_add_row(&made.ok, (nozzles_BytesSlice){planes, 1}).kind != nozzles_NothingOrBadCall_ok) return 1;
  if (nozzles_Job_fill_buffer(&made.ok, 0, 0, (nozzles_MutableBytes){buffer, 3}).kind != nozzles_NothingOrBadCall_ok) return 1;

  printf("%02x %02x %02x\n", buffer[0], buffer[1], buffer[2]);  // 03 03 20
  nozzles_drop_Job(&made.ok);
}
```

- **A buffer** has four bits for each nozzle, with the left one in a byte's high bits. 0 fires nothing, and 1 fires the smallest drop. Its size is `nozzles_buffer_size(nozzles)`. Delaying each head for its place along the belt is the caller's job.
- **`nozzles_Job_balances`** gives each ink's requested amount, what was placed and the signed remainder, in femtoliters. **`nozzles_Job_stripes`** lists what couldn't be hidden, and **`nozzles_Job_replacements`** where other inks stood in. Free each list with its `nozzles_drop_` function.
- **A bad printer or call is refused** with a reason. `nozzles_BadSetup_message` puts a printer's into words.
- **Speed.** A 60 by 120 cm tile in six inks (8,500 by 17,000 spots) takes 15 to 27 seconds on one core, and about 30 MB. One that's too dark for every nozzle takes about 40 seconds and 40 MB. Giving every ink a mix of two adds about 15% to the usual tile, and one where three inks are replaced at every spot takes three times as long. Giving every ink an idle limit adds about 60%, and 5 MB. It doubles the time if every ink is a pale wash all over, and nearly triples it if their due drops don't fit at any spot. Jobs share nothing, so each tile can have its own thread.

## Let other inks stand in

In dark artwork or a hairline, a dead nozzle's neighbors have no room for its ink. Give that ink a mix, and what can't be shifted is replaced by other inks at the same spot. Here, 100 femtoliters of brown are replaced by 50 of yellow and 30 of black.

```c
enum { BROWN, YELLOW, BLACK };  // Their places in the printer's inks
nozzles_StandIn mix[] = {{.ink = YELLOW, .percent = 50}, {.ink = BLACK, .percent = 30}};
inks[BROWN].mix = (nozzles_StandInList){.data = mix, .size = 2};

// After the tile's last row:
nozzles_ReplacementList places = nozzles_Job_replacements(&job);
for (size_t i = 0; i < places.size; i++) {
  nozzles_Replacement place = places.data[i];
  printf("check the hue of ink %d in columns %d-%d, rows %d-%d\n", (int)place.ink,
         (int)place.first_column, (int)place.last_column, (int)place.first_row, (int)place.last_row);
}
nozzles_drop_ReplacementList(&places);
```

- **A mix** names other inks, each once, at 1 to 1,000 percent. Any other is refused as `bad_mix`. An ink whose initializer leaves `mix` out has none. If you fill in an ink a field at a time, zero it first.
- **It keeps its proportions,** so the stand-in with the least room decides how much is replaced, and the rest stays unshifted. If one stand-in is dead in that column too, nothing is replaced there.
- **A stand-in fires even where its own tone is 0.** A spot that asks for nothing still gets nothing.
- **Each balance** says how much of its ink was `replaced`, and how much `stood_in` for others. A stand-in's parts aren't requested, so its remainder may be negative.
- **A replacement** has the ink that was replaced, its columns, its exact first and last rows, and the exact amount. The hue may be off there, so inspect those places on the first tile.

## Keep nozzles wet

A nozzle that rests too long dries. Give an ink an `idle_limit`, from 1 to 65,535 rows, and a nozzle that has fired nothing for that many rows running is due. Here, it fires in the 21st row.

```c
inks[BROWN].idle_limit = 20;
```

- **An ink has no idle limit** if that's 0, or if its initializer leaves it out.
- **A due nozzle fires** its smallest drop, or the larger one that the spot would have had anyway. Any drop starts its count again. Nozzles begin a job with scattered counts, the same way every time.
- **It waits, and stays due,** if it's dead, if its ink is neither asked for nor standing in at the spot, or if its drop would be over the ink limit. So an idle limit doesn't protect a nozzle over a bare area or beside the tile. Due nozzles get their room before any other drops, which may crowd another ink.
- **Where due drops don't all fit,** the nozzle that has been due longest goes first, whatever its ink. So the inks take turns.
- **In an overlap,** each nozzle has its own count, and a due one takes its partner's turn. If both are due, the higher count goes first, or the left head's on a tie. [Ill matched nozzles](#where-heads-overlap) have one exception.
- **The drops count as placed,** and later spots of the same column make up for them, so a tone that's dark enough keeps its average. That's one which asks for a smallest drop in every `idle_limit + 1` rows, or two in an overlap. Any pattern of such tones keeps its average too.
- **A paler tone prints heavy,** and its remainder is negative. That's no stripe. After 8 such rows, or `idle_limit` if that's fewer, anything over twice as dark makes up for none of it, whatever came earlier. Only grain, a rise and fall among tones that are all too pale, counts as one tone. Any other tone gives up no more than one drop of each nozzle.
- **A line or a speck keeps nearly all of its ink** if it's over twice as dark as the tone before it, and the wash around it makes up for the drops. But in a pattern that can barely keep its average, darker spots have to share in that.
- **The drops are scattered wherever a pale wash begins.** Its nozzles may fire early, never late, until each is in a row of its own, which takes up to three rests and costs each nozzle at most one drop. The first row after a bare area may still have them all, as they're all due. Evenly spaced thin lines get no early drops.

## Where heads overlap

What a nozzle can lay is its largest drop that fits the limit. An overlap's two nozzles are ill matched if one can lay less than nine tenths of what the other can.

- **Well matched nozzles** take turns by a ramp, so a solid fades from one sound head into the next.
- **A column with ill matched nozzles** can take as much as the better one can lay, of its own ink or of ink that's shifted to it. Every spot whose plan is too much for the lesser nozzle goes to the better one. In spots that both can lay, they take turns by the ramp.

So if a whole head is ill matched with the next, a solid that it can't lay has a step where the overlap begins, and no fade.

With an idle limit, a due nozzle also takes a spot that's too dark for it. If it's the lesser of two ill matched ones, its partner makes up the difference in later rows, and it waits if the column would be more than 6 steps between drop sizes behind. So it may dry in a long solid that leaves its partner nothing to spare. With many fine drop sizes, a single spot can be over 6 steps too dark for it, and then it waits through the whole solid although its partner has ink to spare. The weaker of two well matched nozzles never waits, so a very short idle limit can leave the darkest solids a few percent light in an overlap. That's listed as `crowding` if it's over the tolerance.

## When inks crowd each other

Amounts that fit the limit can still round to drops that don't, and then the ink that goes last loses most. So the inks' order changes from row to row. On a printer with over three inks, it also changes every 8 columns along a row, and any 24 rows of 200 columns have the same mix of orders.

**A flat color is even along the tile.** With up to six inks, each ink's amount in any 24 rows running is within 4% of its average, in an area 200 columns wide. It's usually within 1%, and about the same with more inks. With 12 inks, a color is sometimes a point or so less even than if they took turns in one fixed circle, though within 4%. There are three limits:

- Chance decides for an ink that lays under a quarter of its widest step at a spot, on average. At an eighth of a step, with short idle limits, an ink has been 11% from its average.
- An area of another width may not have the whole mix of orders. In 100 columns, an ink has been 9% from its average with six inks, and in 300 columns, 8% with twelve.
- With an idle limit of about 4 or less, about one crowded color in 1,000 drifts over its first few hundred rows, while its due nozzles settle into their turns. An ink has been 13% from its average there.

**Equal inks lose nearly alike** in a flat area, whatever their numbers and whichever others are bare there. Inks with the same heads and tone are usually within 1% of their own amounts of each other. These are the widest gaps that were found, in some 10,000 drawn colors of 200 columns by 1,200 rows. Most were under a limit that fits just one or two drops.

| The printer's inks | Widest gap, as a part of their own amounts |
|-|-|
| Up to 4 | 2% |
| 5 or 6 | 5%, or 7% with an idle limit over 3 |
| Up to 6, with an idle limit of 1 to 3 | 12% |
| 8 | 12% |
| 12 | 17% |
| 16 | 18% |

On a printer with two or three inks, the order doesn't vary along a row. So the same ink is always last in lines that repeat in step with it. With three inks at tone 100 in every sixth row, and a limit of 75,000 femtoliters, two inks print 99% of their own amounts, and the third 26%. That's over 600 rows, with drops of 28, 56 and 84 picoliters, and 300 femtoliters to a step of tone. It can be worse: under a limit of 83,000, the third prints 3%. Such a loss is listed as `crowding` if it's over the tolerance. With more inks, such lines share better, though not equally: under that limit, three of four inks in every 24th row print 60%, 76% and 64%.

## When a nozzle is listed

A spot's own amount is what it asks for, after the ink limit and before shifting. A column is judged in the bands of rows where that's more than it can lay, whatever its strength, so a sound nozzle can be listed in a solid that's too dark for its drops. Ink that's shifted away counts as hidden only as far as the neighbors that took it really lay more than their own amounts. Ink that's replaced counts as hidden only as far as its stand-ins really lay more than their own amounts in that column. Their parts count together, so with the mix above, 80 femtoliters hide 100. What isn't hidden is added to what crowding takes from the column's own drops. Where together they're more than the tolerance of its own amount, beyond chance, a `nozzle` stripe covers the column, and says what it lacks.

Drops are counted in bands of 16 rows. If a column takes ink for several others, as a neighbor or a stand-in, what it lays above its own amounts in a band is divided among them in proportion to the ink that it took for each.

Stand-ins may fall behind by chance too. So while they're behind, the column's allowance grows by that much, up to what 12 steps of each would hide. That's a lot for a faint mix: with just 5% black, it's 240 of black's steps.

## Where a crowding stripe begins and ends

A column is listed for `crowding` if its drops fall behind their plan by more than the tolerance, plus an allowance for chance. Its stripe runs from the first crowded band that adds to that loss to the last, so it goes no more than 16 rows into a ground that's far under the limit and prints in full. A band is crowded if, over some of its rows, even the largest drops that fit fall short of the plan by more than a spot there is under the limit. A spot whose plan is no more than a third of the limit is never crowded.

Other rows lengthen the stripe only if the limit refuses some of their drops, and they lose more than the tolerance and the allowance by themselves. Rows within a third of the limit have to lose that much without the darker ones beside them. That rule has its limits:

- A stripe may leave out slightly crowded rows at either end, where they lose less than that, or lose ink only at the edge of a bare area.
- It may take in a slightly crowded ground, as far as that has a crowded band, if the column has stayed over the tolerance on the way there. That happens mostly at a tolerance of 0, and only in a ground that asks for over a third of the limit.
- It may take in a pale ground where due nozzles' drops really leave its ink short. The other inks' stripes keep out of that ground, however much of the limit those drops fill.
- Where a column's loss is so near the tolerance that chance decides, its stripe may cover just part of the dark area.

## Other limits

None of these is listed as a stripe, unless it says so.

- A tone that's too pale lightens the first rows of one that's up to twice as dark, or that it fades into.
- In a wash that prints heavy, an overlap is twice as dark as the rest, since both of its nozzles are kept wet.
- A dead nozzle shows in such a wash, since its neighbors lay nothing extra for it.
- A wash that's short, or cut by lines or gaps, pays for scattering each time that it begins, so it prints heavier than a long one, and may gain well over 5%. Tone 1, with tone 100 in every 18th row, lays 36% too much at an idle limit of 20, with drops from 28 picoliters and 300 femtoliters to a step of tone.
- No call reports a nozzle that rested past its idle limit.
- Inks with idle limits can shut out one that has none, where their due drops fill the limit.
- A stand-in with an idle limit can lay many times its part, which its replacement's amount doesn't show.
- Half of a dead nozzle's ink goes to each side, so another dead one nearby may be listed though the neighbors could have hidden both.
- A crowded figure bleeds into a pale ground beside it and after it, which may print several times too dark for a column or some 20 rows.
- A thin line of several inks near the limit can lose nearly all of one of them.
- One very strong nozzle widens its ink's allowance for chance in every column, which can hide a short stripe elsewhere.

## What's proved

These hold for every printer and artwork. Drops are the codes in the firing buffers, each counted at its nozzle's measured strength. A plan is what a spot should get, after the limit, shifting and replacing. A step is an ink's widest gap between one drop size and the next, counting from no drop, on any of its nozzles over the tile. Drops that are over the limit don't count.

**The drops**

- A dead nozzle is never told to fire, and nor is one beside the tile.
- No spot receives more than the total ink limit, from all inks and heads together.
- A spot whose tone is 0 gets a drop of that ink only as a stand-in for one that it asked for, and that was more than its column can lay. So a spot that asks for nothing gets nothing.
- Where two ill matched nozzles can both fire, every spot whose plan is too much for the lesser one goes to the better one, unless the lesser is due. That the column's drops then add up to its plan is only tested.

**Idle limits**

- Every nozzle over the tile begins a job with a count of idle rows that's under its ink's idle limit. The count starts again from 0 when the nozzle fires, and at no other time, so it's never due late.
- A nozzle that isn't due is only made to fire at a spot whose plan is under its smallest drop. That those early drops scatter a wash, and how much ink they add, are only tested.
- A due nozzle fires if it's alive, its ink is asked for at the spot or stands in there, and its smallest drop fits beside the other inks' drops. That it gets its room before their ordinary drops do is only tested, as is which size it fires.
- Wherever a due nozzle could have fired if no other ink had, it does, or one that has been due at least as long does. So it waits for each other nozzle at most once. That all of the room goes out in that order is only tested.
- In an overlap, firing has two exceptions. Its partner may fire instead if that has the higher count, or is the left one in a tie. And the lesser of two ill matched nozzles may wait at a spot that's too dark for it. It should wait only if the column would be over 6 steps behind, but the tally of how far behind it is isn't proved. So it may wait through all of a dark area, however long.

**The balances**

- For each ink, the requested amount equals what is placed plus the reported remainder, exactly.
- `over_limit` is just what the limit removed. It removes nothing from a spot that's within it, and elsewhere leaves each ink its proportion of the limit, to within 2 femtoliters.
- `unshifted` and `replaced` together are just what shifting left out of the plan. They come only from spots that asked for more than their column can lay. A column can lay its nozzle's largest drop that fits the limit. In an overlap, it's the better nozzle's if the two are ill matched, and otherwise their average.
- Ink is left out only if no column within the printer's reach has room for it, once every ink of the row is shifted. A spot whose tone of that ink is 0 has no room. That shifted ink stays within the reach is only tested.

**Replacing**

- No more is replaced at a spot than shifting left there.
- Each stand-in's plan gains just its percentage of what's replaced at that spot, rounded down. It stays within what its column can lay, and the spot's whole plan within the limit. `replaced` and `stood_in` are the totals of those amounts.
- Every spot where ink was replaced is inside a listed replacement. That the list has no more than that, and its amounts and order, are only tested. So is that as much as fits is replaced, from the lowest numbered ink up.

**The stripe list**

- A column is in a `crowding` stripe if, and only if, its drops fell behind their plan by more than the tolerance plus 12 steps, over some run of 16-row bands. Which rows the stripe has is only tested.
- A spot is inside a `nozzle` stripe if the ink that could be neither shifted nor replaced there is over the tolerance. A column that's never asked for more than it can lay is in none.
- The rest of [when a nozzle is listed](#when-a-nozzle-is-listed) is only tested: counting ink that was shifted or replaced and then not laid, adding what crowding takes, and leaving out a column that's within the tolerance.
- Stripes lie on the rows and columns so far, in order of ink, cause and column, and no column is in two of one ink and cause.

An empty list doesn't show that a tile is right. It leaves out areas that print heavy, short patches whose drops fall less than 12 steps behind in each column, and nozzles that rested past their idle limit.

**Refusals**

- A printer is refused just if it has one of the faults in `BadSetup`, and the reason that's given is true of the ink and head that it names.
- A row or a buffer is refused just for a wrong size or index, and then nothing changes.

**Stops.** Every index, conversion, division and sum in a job is proved safe, apart from the totals below.

## What's checked as it runs

A failed check ends the process, unless the call is inside `nozzles_TRY`.

- Adding a row, and listing balances, stripes or replacements, stop if a total of ink doesn't fit in 64 bits, which is over 9,000 liters, or at 2^56 rows. That no smaller job has such a total is only tested. Beginning a job and filling a buffer have no such check.
- A call stops if memory runs out.
- `nozzles_buffer_size` stops for a count that's negative or over 2^56, and `nozzles_BadSetup_message` for a value that isn't a `BadSetup`. Nothing checks that C's pointers and sizes are true.

## What's only tested

A library that fired nothing but due nozzles, and listed the stripes that this left, would keep the proved rules, so the picture's quality rests on tests: that tones come out right, weak nozzles are evened out, overlaps fade evenly, patterns with bare spots keep their tone, dead nozzles' ink is divided between their neighbors, a flat color is even along the tile, and equal inks lose alike there. So do the scattering of the counts, making up for due nozzles' drops, and that a job with no idle limits, whose inks never compete for room, prints as it did before there were any. The same goes for each stripe's missing amount, its rows apart from the above, and which columns are joined into one.

The balances and both lists are tested against a plain version of the plan and the drops that landed, on drawn printers with up to six inks, overlapping heads, uneven drops, mixes, idle limits and a reach of up to 4. All of it is tested on a simulated printer, and none on a real one. The C programs are only tested, by test/hosts.sh.
