# Printing around blocked nozzles

A library for C that turns a tile's artwork into drop sizes for each nozzle of a single-pass inkjet printer. It limits the total ink, fades one head into the next where they overlap, evens out weak nozzles, shifts a dead nozzle's ink to its neighbors, and diffuses what's left into up to 15 drop sizes. It fills packed firing buffers, accounts for all the ink, and lists the stripes that it can't hide. The printer stays with the caller.

## Build it, and try the demo

    stet release nozzles.stet --lib c -o out
    cc -O2 -iquote out hosts/c/demo.c out/libnozzles.a -pthread -lm -o out/demo
    out/demo out/tile.ppm

The demo prints a tile on a simulated worn printer, and draws it twice: on the left without the nozzles' measurements, and on the right with them. It lists the one stripe that remains.

## Call it

Begin a job for each tile, add its rows in order, and after each row fill a buffer for each head. This program builds as the demo does, and out/nozzles.h describes each field.

```c
#include <stdio.h>
#include "nozzles.h"

int main(void) {
  uint16_t drops[] = {28, 56, 84};                     // Picoliters
  uint16_t strengths[] = {1000, 1000, 0, 1000, 1000};  // Thousandths of normal. The third is dead.
  nozzles_Head head = {.overlap = 0, .strengths = {.data = strengths, .size = 5}};
  nozzles_Ink ink = {
    .drop_picoliters = {.data = drops, .size = 3},
    .tone_femtoliters = 400,  // So a tone of 140 asks for 56 picoliters.
    .margin = 0,
    .heads = {.data = &head, .size = 1},
  };
  nozzles_Printer printer = {
    .inks = {.data = &ink, .size = 1}, .limit_femtoliters = 100000, .reach = 1, .tolerance_percent = 15,
  };

  nozzles_JobOrBadSetup made = nozzles_Job_new(&printer, 5);
  if (made.kind != nozzles_JobOrBadSetup_ok) return 1;

  uint8_t tones[] = {0, 140, 140, 140, 140}, buffer[3];
  nozzles_Bytes planes[] = {{tones, 5}};  // This row of each ink's plane
  if (nozzles_Job_add_row(&made.ok, (nozzles_BytesSlice){planes, 1}).kind != nozzles_NothingOrBadCall_ok) return 1;
  if (nozzles_Job_fill_buffer(&made.ok, 0, 0, (nozzles_MutableBytes){buffer, 3}).kind != nozzles_NothingOrBadCall_ok) return 1;

  printf("%02x %02x %02x\n", buffer[0], buffer[1], buffer[2]);  // 03 03 20
  nozzles_drop_Job(&made.ok);
}
```

- **A buffer** has four bits for each nozzle, with the left one in a byte's high bits. 0 fires nothing, and 1 fires the smallest drop. Its size is `nozzles_buffer_size(nozzles)`. Delaying each head for its place along the belt is the caller's job.
- **`nozzles_Job_balances`** gives each ink's requested amount, what was placed and the signed remainder, in femtoliters. **`nozzles_Job_stripes`** lists what couldn't be hidden. Free each list with its `nozzles_drop_` function.
- **A bad printer or call is refused** with a reason. `nozzles_BadSetup_message` puts a printer's into words.
- **Speed.** A 60 by 120 cm tile in six inks (8,500 by 17,000 spots) takes 15 to 25 seconds on one core, and under 25 MB. One that's too dark for every nozzle takes about 35 seconds and 32 MB. Jobs share nothing, so each tile can have its own thread.

## Where heads overlap

What a nozzle can lay is its largest drop that fits the limit. An overlap's two nozzles are ill matched if one can lay less than nine tenths of what the other can.

- **Well matched nozzles** take turns by a ramp, so a solid fades from one sound head into the next.
- **A column with ill matched nozzles** can take as much as the better one can lay, of its own ink or of ink that's shifted to it. Every spot whose plan is too much for the lesser nozzle goes to the better one. In spots that both can lay, they take turns by the ramp.

So if a whole head is ill matched with the next, a solid that it can't lay has a step where the overlap begins, and no fade.

## When inks crowd each other

Amounts that fit the limit can still round to drops that don't, and then the ink that goes last loses most. The inks' order changes from row to row, so they share that loss in a flat area. It doesn't vary along a row, so in lines that repeat in step with it, the same ink is always last. With four inks at tone 100 in every eighth row, and a limit of 100,000 femtoliters, three inks print 99% of their own amounts, and the fourth 38%. That's over 800 rows, with drops of 28, 56 and 84 picoliters, and 300 femtoliters to a step of tone. It can be worse: under a limit of 111,000, the fourth prints 3%. Such a loss is listed as `crowding` if it's over the tolerance.

## When a nozzle is listed

A spot's own amount is what it asks for, after the ink limit and before shifting. A column is judged in the bands of rows where that's more than it can lay, whatever its strength, so a sound nozzle can be listed in a solid that's too dark for its drops. Ink that's shifted away counts as hidden only as far as the neighbors that took it really lay more than their own amounts. What isn't hidden is added to what crowding takes from the column's own drops. Where together they're more than the tolerance of its own amount, beyond chance, a `nozzle` stripe covers the column, and says what it lacks.

Drops are counted in bands of 16 rows. If several nozzles share a neighbor, what it lays above its own amounts in a band is divided among them in proportion to the ink that it took from each.

## Where a crowding stripe begins and ends

A column is listed for `crowding` if its drops fall behind their plan by more than the tolerance, plus an allowance for chance. Its stripe runs from the first crowded band that adds to that loss to the last, so it goes no more than 16 rows into a ground that's far under the limit and prints in full. A band is crowded if, over some of its rows, even the largest drops that fit fall short of the plan by more than a spot there is under the limit. A spot whose plan is no more than a third of the limit is never crowded.

Other rows lengthen the stripe only if the limit refuses some of their drops, and they lose more than the tolerance and the allowance by themselves. That rule has its limits:

- A stripe may leave out slightly crowded rows at either end, where they lose less than that, or lose ink only at the edge of a bare area.
- It may take in a slightly crowded ground, as far as that has a crowded band, if the column has stayed over the tolerance on the way there. That happens mostly at a tolerance of 0, and only in a ground that asks for over a third of the limit.
- Where a column's loss is so near the tolerance that chance decides, its stripe may cover just part of the dark area.

## What's proved

These hold for every printer and artwork. Drops are the codes in the firing buffers, each counted at its nozzle's measured strength. A plan is what a spot should get, after the limit and shifting.

**The drops**

- A dead nozzle is never told to fire, and nor is one beside the tile.
- No spot receives more than the total ink limit, from all inks and heads together.
- A spot whose tone is 0 gets no drop of that ink.
- Where two ill matched nozzles can both fire, every spot whose plan is too much for the lesser one goes to the better one. That the column's drops then add up to its plan is only tested.

**The balances**

- For each ink, the requested amount equals what is placed plus the reported remainder, exactly.
- `over_limit` is just what the limit removed. It removes nothing from a spot that's within it, and elsewhere leaves each ink its proportion of the limit, to within 2 femtoliters.
- `unshifted` is just what shifting left out of the plan. It comes only from spots that asked for more than their column can lay. That's its nozzle's largest drop that fits the limit, the better of two that are ill matched, or the average of two that are well matched. Some is left only if no column within the printer's reach has room, once every ink of the row is planned. That ink goes no farther than the printer's reach is only tested.

**The stripe list**

- A column is in a `crowding` stripe just if, over some run of 16-row bands, its drops fell behind their plan by more than the tolerance plus 12 steps. Which rows the stripe has is only tested.
- A spot that lacks more than the tolerance after shifting is inside a `nozzle` stripe. A column that's never asked for more than it can lay is in none. Listing a column for its two losses together, or for ink that was shifted and then not laid, is only tested, as is leaving out one that's within the tolerance.
- Stripes lie on the rows and columns so far, in order of ink, cause and column, and no column is in two of one ink and cause.

**Refusals**

- A printer is refused just if it has one of the faults in `BadSetup`, and the reason that's given is true of the ink and head that it names.
- A row or a buffer is refused just for a wrong size or index, and then nothing changes.

**Stops.** Every index, conversion, division and sum in a job is proved safe, apart from the totals below.

## What's checked as it runs

A failed check ends the process, unless the call is inside `nozzles_TRY`.

- Adding a row, and listing balances or stripes, stop if a total of ink doesn't fit in 64 bits, which is over 9,000 liters, or at 2^56 rows. That no smaller job has such a total is only tested. Beginning a job and filling a buffer have no such check.
- A call stops if memory runs out.
- `nozzles_buffer_size` stops for a count that's negative or over 2^56, and `nozzles_BadSetup_message` for a value that isn't a `BadSetup`. Nothing checks that C's pointers and sizes are true.

## What's only tested

A library that fired nothing, and listed the stripes that this left, would keep the proved rules, so the picture's quality rests on tests: that tones come out right, weak nozzles are evened out, overlaps fade evenly, patterns with bare spots keep their tone, dead nozzles' ink is divided between their neighbors, and inks share the limit fairly in a flat area. So do each stripe's missing amount, its rows apart from the above, and which columns are joined into one.

The balances and the stripe list are tested against a plain version of the plan and the drops that landed, on drawn printers with up to six inks, overlapping heads, uneven drops and a reach of up to 4. All of it is tested on a simulated printer, and none on a real one. The C programs are only tested, by test/hosts.sh.
