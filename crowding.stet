// Finds the rows in which a column's drops fall behind their plan. In a pale ground the tolerance
// is worth much less than a drop, so a sum of losses rises and falls there by chance. The sum says
// whether a column is listed, and the bands that show a cause for it say where.

import ./spans { Span, is_above }
import ./specs/bands { allowance_for, largest_run, last_run }
import ./tally { Tally }

data Losses {
  // This marks the crowded bands, and whatever `slight` lists.
  crowded: Tally = Tally {},
  // This covers the bands since the last crowded one, and marks a squeeze that lost ink for good.
  // Where they're all pale, it marks whatever `pale` lists.
  slight: Tally = Tally {},
  // This covers the bands since the last dark one, and marks the same squeezes. Due drops make
  // those common in a pale ground, where chance mustn't carry on what a figure has lost.
  pale: Tally = Tally {},
  // This marks all ink that's lost for good, even with no squeeze. That may be chance, so this is
  // only used for a column that `crowded` doesn't list.
  any: Tally = Tally {},
}

spec fn is_sound(tally: Tally, rows: Int, allowance: Int) -> Bool {
  tally.is_within(rows) and 0 <= tally.excess <= allowance
}

spec fn Losses.is_sound(self, rows: Int, allowance: Int) -> Bool {
  is_sound(@crowded, rows, allowance)
    and is_sound(@slight, rows, allowance)
    and is_sound(@pale, rows, allowance)
    and is_sound(@any, rows, allowance)
}

// A column has a span just if some run of its bands has had an excess over the allowance. Until
// then, an excess with no marked rows is only lag, which can't grow past the allowance.
spec fn Losses.follows(self, excesses: [Int], lag: Int, step: Int) -> Bool {
  @crowded.excess == @any.excess
    and if largest_run(excesses) > allowance_for(step) {
      @any.listed is not none
    } else {
      @any.listed is none
        and @crowded.listed is none
        and @any.excess == last_run(excesses)
        and (@any.pending is not none or @any.excess <= lag + 8 * step)
    }
}

// The crowding of one ink.
pub type Crowding {
  pub readonly step: u32,
  // Chance never gives a column a longer lag than this. Diffusion lets one lead by 8 steps at most,
  // so none can use up its allowance of 12 without losing some ink for good.
  max_lag: Int,
  // A spot with this much to spare asks for no more than a third of the limit, and isn't crowded.
  // A run of refused drops there is chance, unless it loses enough to count as slight crowding.
  ample_spare: u32,
  // These have an item for each column.
  losses: List<Losses>,
  // Its excess in each band so far.
  pub readonly excesses: ProofOnly<List<List<Int>>>,
  // Its tallies have an excess. Most haven't, and this saves reading them from memory.
  has_excess: List<Bool>,
  // The lag that its drops could still catch up, at the end of the last band.
  lags: List<Int>,
  // How far behind its plan it would be in this band, if it always chose the largest drop that fit.
  backlogs: List<u32>,
  // Somewhere in this band, no drop as large as its plan would fit. That happens now and then even
  // in a pale ground.
  pub readonly is_squeezed: List<Bool>,
  // Somewhere in this band, the spot had less than `ample_spare`.
  is_dark: List<Bool>,
  // Somewhere in this band, its backlog was more than the spot's plan left under the limit.
  is_crowded: List<Bool>,
}
  claim @has_excess.size == @width() and @lags.size == @width() and @backlogs.size == @width()
  claim @is_squeezed.size == @width() and @is_dark.size == @width() and @is_crowded.size == @width()
  claim @max_lag == 4 * @step and every lag in @lags { -8 * @step <= lag <= @max_lag }
  claim @excesses.size == @width() and every x, losses in @losses {
    losses.follows(@excesses[x], @lags[x], @step) and @has_excess[x] == (losses.any.excess > 0)
  }

pub spec fn Crowding.width(self) -> Int { @losses.size }

// All that it has noted is in the first `rows` rows.
pub spec fn Crowding.is_within(self, rows: Int) -> Bool {
  every losses in @losses { losses.is_sound(rows, allowance_for(@step)) }
}

pub spec fn Crowding.has_losses_of(self, other: Crowding) -> Bool {
  @step == other.step and @losses == other.losses and @excesses == other.excesses
}

// `step` is the most that two successive drop sizes differ by.
pub fn Crowding.new(width: Size, step: u32, limit: u32) -> Crowding {
  claim result.width() == width and result.step == step and result.is_within(0)
  claim every excesses in result.excesses { excesses.size == 0 }

  Crowding {
    step,
    max_lag: 4 * Int(step),
    ample_spare: limit - limit / 3,
    losses: List.filled(width, Losses {}),
    excesses: proof_only(range_list(0, width).map(_ => List<Int>())),
    has_excess: List.filled(width, false),
    lags: List.filled(width, 0),
    backlogs: List.filled(width, u32(0)),
    is_squeezed: List.filled(width, false),
    is_dark: List.filled(width, false),
    is_crowded: List.filled(width, false),
  }
}

pub simd fn Crowding.note_options(
  edit self,
  aims: [u32],
  is_excused: [Bool],
  largest: [u32],
  spare: [u32],
) {
  require largest.size == aims.size, spare.size == aims.size, @backlogs.size == aims.size
  require @is_squeezed.size == aims.size, @is_dark.size == aims.size
  require @is_crowded.size == aims.size, is_excused.size == aims.size
  claim @has_losses_of(old self)

  for x, aim in aims {
    need = if is_excused[x] { 0 } else { aim }

    // A backlog that saturates is over any `spare`, so the band is crowded either way.
    short = need.saturating_sub(largest[x])
    backlog = @backlogs[x].saturating_add(short).saturating_sub(largest[x].saturating_sub(need))
    @backlogs[x] = backlog
    @is_squeezed[x] = @is_squeezed[x] or short > 0
    @is_dark[x] = @is_dark[x] or spare[x] < @ample_spare
    @is_crowded[x] = @is_crowded[x] or spare[x] < min(backlog, @ample_spare)
  }
}

// Adds column x's band, given its loss, the part of that over the tolerance, and diffusion's lag.
pub fn Crowding.add(edit self, x: Size, band: Span, excess: Int, allowance: Int, lag: Int) {
  proved require x < @width() and @is_within(band.last_row + 1)
  proved require allowance == allowance_for(@step) and lag >= -8 * @step
  proved require -(1 << 40) <= excess <= band.amount <= 1 << 40
  claim @width() == (old self).width() and @step == old @step and @is_within(band.last_row + 1)
  claim @excesses == (old @excesses).with_item_at(x, (old @excesses)[x] + [excess])

  @excesses = proof_only(@excesses.with_item_at(x, @excesses[x] + [excess]))
  old_lag = replace(edit @lags[x], min(lag, @max_lag))
  if excess <= 0 and not @has_excess[x] { return }

  edit losses = @losses[x]
  lost_for_good: Span? = if band.amount > @lags[x] - old_lag { band } else { none }
  losses.any.add(band.amount, excess, allowance, lost_for_good)
  @has_excess[x] = losses.any.excess > 0
  if @is_dark[x] { losses.pale = Tally {} }
  if @is_crowded[x] {
    losses.slight = Tally {}
    losses.crowded.add(band.amount, excess, allowance, band)
  } else {
    var marked: Span? = if @is_squeezed[x] { lost_for_good } else { none }
    if not @is_dark[x] {
      losses.pale.add(band.amount, excess, allowance, marked)
      marked = losses.pale.listed.take()
    }

    losses.slight.add(band.amount, excess, allowance, marked)
    losses.crowded.add(band.amount, excess, allowance, losses.slight.listed.take())
  }
}

pub fn Crowding.begin_band(edit self) {
  claim @has_losses_of(old self)

  @backlogs.fill(0)
  @is_squeezed.fill(false)
  @is_dark.fill(false)
  @is_crowded.fill(false)
}

pub fn Crowding.spans(self) -> List<Span?> {
  claim result.size == @width()
  claim every x, span in result {
    (span is not none) == (largest_run(@excesses[x]) > allowance_for(@step))
  }

  claim every rows: Size {
    if @is_within(rows) {
      every span in result { is_above(span, rows) }
    }
  }

  @losses.map(losses => losses.crowded.listed else losses.any.listed)
}
