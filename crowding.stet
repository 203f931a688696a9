// Finds the rows in which a column's drops fall behind their plan. In a pale ground the tolerance
// is worth much less than a drop, so a sum of losses rises and falls there by chance. The sum says
// whether a column is listed, and the bands that show a cause for it say where.

import ./spans { Span, extend, is_above }
import ./specs/bands { largest_run, last_run }
import ./totals { total_of }

// Adds up a column's losses, band by band, and lists them from one marked band to another.
data Trail {
  span: Span? = none,
  // How much more it has lost than the tolerance allows.
  excess: Int = 0,
  // The marked rows that will be added to `span` if the excess passes the alarm.
  pending: Span? = none,
  // What it has lost since the last marked band, if it has had an excess ever since.
  missing_since: Int? = none,
}

data Losses {
  // This marks the crowded bands, and whatever `slight` lists.
  crowded: Trail = Trail {},
  // This covers the bands since the last crowded one, and marks a squeeze that lost ink for good.
  // Where they're all pale, it marks whatever `pale` lists.
  slight: Trail = Trail {},
  // This covers the bands since the last dark one, and marks the same squeezes. Due drops make
  // those common in a pale ground, where chance mustn't carry on what a figure has lost.
  pale: Trail = Trail {},
  // This marks all ink that's lost for good, even with no squeeze. That may be chance, so this is
  // only used for a column that `crowded` doesn't list.
  any: Trail = Trail {},
}

spec fn Trail.is_sound(self, rows: Int, alarm: Int) -> Bool {
  is_above(@span, rows) and is_above(@pending, rows) and 0 <= @excess <= alarm
}

spec fn Losses.is_sound(self, rows: Int, alarm: Int) -> Bool {
  @crowded.is_sound(rows, alarm)
    and @slight.is_sound(rows, alarm)
    and @pale.is_sound(rows, alarm)
    and @any.is_sound(rows, alarm)
}

// A column has a span just if some run of its bands has had an excess over the allowance. Until
// then, an excess with no marked rows is only lag, which can't grow past the allowance.
spec fn Losses.follows(self, excesses: [Int], lag: Int, step: Int) -> Bool {
  @crowded.excess == @any.excess
    and if largest_run(excesses) > 12 * step {
      @any.span is not none
    } else {
      @any.span is none
        and @crowded.span is none
        and @any.excess == last_run(excesses)
        and (@any.pending is not none or @any.excess <= lag + 8 * step)
    }
}

// The crowding of one ink.
pub type Crowding {
  pub readonly step: u32,
  // Chance never gives a column a longer lag than this. Diffusion lets one lead by 8 steps at most,
  // so none can fall 12 behind without losing some ink for good.
  max_lag: Int,
  // A spot with this much to spare asks for no more than a third of the limit, and isn't crowded.
  // A run of refused drops there is chance, unless it loses enough to count as slight crowding.
  ample_spare: u32,
  // These have an item for each column.
  losses: List<Losses>,
  // Its excess in each band so far.
  pub readonly excesses: ProofOnly<List<List<Int>>>,
  // Its trails have an excess. Most haven't, and this saves reading them from memory.
  has_excess: List<Bool>,
  // The lag that its drops could still catch up, at the end of the last band.
  lags: List<Int>,
  // How far behind its plan it would be in this band, if it always chose the largest drop that fit.
  arrears: List<u32>,
  // Somewhere in this band, no drop as large as its plan would fit. That happens now and then even
  // in a pale ground.
  pub readonly is_squeezed: List<Bool>,
  // Somewhere in this band, the spot had less than `ample_spare`.
  is_dark: List<Bool>,
  // Somewhere in this band, its arrears were more than the spot's plan left under the limit.
  is_crowded: List<Bool>,
}
  claim @has_excess.size == @width() and @lags.size == @width() and @arrears.size == @width()
  claim @is_squeezed.size == @width() and @is_dark.size == @width() and @is_crowded.size == @width()
  claim @max_lag == 4 * @step and every lag in @lags { -8 * @step <= lag <= @max_lag }
  claim @excesses.size == @width() and every x, losses in @losses {
    losses.follows(@excesses[x], @lags[x], @step) and @has_excess[x] == (losses.any.excess > 0)
  }

pub spec fn Crowding.width(self) -> Int { @losses.size }

// All that it has noted is in the first `rows` rows.
pub spec fn Crowding.is_within(self, rows: Int) -> Bool {
  every losses in @losses { losses.is_sound(rows, 12 * @step) }
}

pub spec fn Crowding.has_losses_of(self, other: Crowding) -> Bool {
  @step == other.step and @losses == other.losses and @excesses == other.excesses
}

// `step` is the most that two successive drop sizes differ by.
pub fn Crowding.new(width: Size, step: u32, limit: u32) -> Crowding {
  claim result.width() == width and result.step == step and result.is_within(0)
  claim every excesses in result.excesses { excesses.size == 0 }

  Crowding {
    step,
    max_lag: 4 * Int(step),
    ample_spare: limit - limit / 3,
    losses: List.filled(width, Losses {}),
    excesses: proof_only(range_list(0, width).map(_ => List<Int>())),
    has_excess: List.filled(width, false),
    lags: List.filled(width, 0),
    arrears: List.filled(width, u32(0)),
    is_squeezed: List.filled(width, false),
    is_dark: List.filled(width, false),
    is_crowded: List.filled(width, false),
  }
}

pub simd fn Crowding.note_options(edit self, needs: [u32], largest: [u32], spare: [u32]) {
  require largest.size == needs.size, spare.size == needs.size, @arrears.size == needs.size
  require @is_squeezed.size == needs.size, @is_dark.size == needs.size
  require @is_crowded.size == needs.size
  claim @has_losses_of(old self)

  for x, need in needs {
    // Arrears that saturate are over any `spare`, so the band is crowded either way.
    short = need.saturating_sub(largest[x])
    arrears = @arrears[x].saturating_add(short).saturating_sub(largest[x].saturating_sub(need))
    @arrears[x] = arrears
    @is_squeezed[x] = @is_squeezed[x] or short > 0
    @is_dark[x] = @is_dark[x] or spare[x] < @ample_spare
    @is_crowded[x] = @is_crowded[x] or spare[x] < min(arrears, @ample_spare)
  }
}

// Adds column x's band, given its loss, the part of that over the tolerance, and diffusion's lag.
pub fn Crowding.add(edit self, x: Size, band: Span, excess: Int, alarm: Int, lag: Int) {
  proved require x < @width() and @is_within(band.last_row + 1)
  proved require alarm == 12 * @step and lag >= -8 * @step
  proved require -(1 << 40) <= excess <= band.amount <= 1 << 40
  claim @width() == (old self).width() and @step == old @step and @is_within(band.last_row + 1)
  claim @excesses == (old @excesses).with_item_at(x, (old @excesses)[x] + [excess])

  @excesses = proof_only(@excesses.with_item_at(x, @excesses[x] + [excess]))
  old_lag = replace(edit @lags[x], min(lag, @max_lag))
  if excess <= 0 and not @has_excess[x] { return }

  edit losses = @losses[x]
  lost_for_good: Span? = if band.amount > @lags[x] - old_lag { band } else { none }
  losses.any.add(band.amount, excess, alarm, lost_for_good)
  @has_excess[x] = losses.any.excess > 0
  if @is_dark[x] { losses.pale = Trail {} }
  if @is_crowded[x] {
    losses.slight = Trail {}
    losses.crowded.add(band.amount, excess, alarm, band)
  } else {
    var marked: Span? = if @is_squeezed[x] { lost_for_good } else { none }
    if not @is_dark[x] {
      losses.pale.add(band.amount, excess, alarm, marked)
      marked = losses.pale.span.take()
    }

    losses.slight.add(band.amount, excess, alarm, marked)
    losses.crowded.add(band.amount, excess, alarm, losses.slight.span.take())
  }
}

pub fn Crowding.begin_band(edit self) {
  claim @has_losses_of(old self)

  @arrears.fill(0)
  @is_squeezed.fill(false)
  @is_dark.fill(false)
  @is_crowded.fill(false)
}

pub fn Crowding.spans(self) -> List<Span?> {
  claim result.size == @width()
  claim every x, span in result {
    (span is not none) == (largest_run(@excesses[x]) > 12 * @step)
  }

  claim every rows: Size {
    if @is_within(rows) {
      every span in result { is_above(span, rows) }
    }
  }

  @losses.map(losses => losses.crowded.span else losses.any.span)
}

// Adds a band's loss, and any marked rows that it brings.
fn Trail.add(edit self, lost: Int, excess: Int, alarm: Int, marked: Span?) {
  proved require 0 <= @excess <= alarm <= 1 << 40 and -(1 << 40) <= excess <= 1 << 40

  if edit @missing_since is some(missing) { missing = total_of(missing + lost) }
  if marked is some(rows) {
    extend(edit @pending, Span { ..rows, amount: @missing_since else rows.amount })
    @missing_since = 0
  }

  @excess += excess
  if @excess <= 0 {
    self = Trail { span: @span }
  } else if @excess > alarm {
    if @pending.take() is some(rows) { extend(edit @span, rows) }
    @excess = alarm
  }
}
