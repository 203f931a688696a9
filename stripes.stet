// Finds the columns of one ink that come out visibly light.

import ./crowding { Crowding }
import ./lacks { Cover, Covers, Lack, Ledger }
import ./sideways { Move, Shortfall, are_moves }
import ./stripe_rules {
  Row, ShortSpot, are_in_order, band_excesses, has_column, has_replacement, has_spot, laid_in,
  largest_run, next_band, planned_in,
}
import ./totals { total_of }

pub type Cause =
  | nozzle    // Its drops that fit the limit are too small, and nothing else made up for it.
  | crowding  // The amounts fit under the limit, but whole drops of them didn't.

// Adjacent columns that are short of one ink. The ranges include both ends, and some of the rows
// between may be sound.
pub data Stripe {
  ink: Int,
  cause: Cause,
  first_column: Int,
  last_column: Int,
  first_row: Int,
  last_row: Int,
  // The ink that it lacks, in femtoliters.
  missing: Int,
}

// Adjacent columns where some of one ink was replaced by its mix, so that the hue may be off. The
// ranges are exact and include both ends, and some of the rows between may have had none replaced.
pub data Replacement {
  ink: Int,
  first_column: Int,
  last_column: Int,
  first_row: Int,
  last_row: Int,
  // The ink that was replaced, in femtoliters.
  amount: Int,
}

// One column's loss.
pub data Gap { first_row: Size, last_row: Size, missing: Int } where first_row <= last_row

pub spec fn is_above(gap: Gap?, row: Int) -> Bool {
  if gap is some(known) { known.last_row < row }
}

spec fn has_row(gap: Gap?, row: Int) -> Bool {
  gap is some(known) and known.first_row <= row <= known.last_row
}

// Drops only average their plan, so a column's losses are added up until they're too large to be
// chance.
data Tally {
  // The loss that's beyond chance.
  gap: Gap? = none,
  // The run of rows since then in which the column has been falling behind.
  first_row: Size = 0,
  missing: Int = 0,
  // How much more it has lost than the tolerance allows.
  excess: Int = 0,
  // The part of that which was replaced, and not hidden.
  unhidden: Int = 0,
  // The column has been squeezed since it last had no excess.
  was_squeezed: Bool = false,
}

spec fn Tally.is_within(self, rows: Int) -> Bool {
  is_above(@gap, rows) and @first_row <= max(rows - 1, 0)
}

// What a column lacks by its drops, in the bands where it's asked for more than it can lay, apart
// from what's in `unshifted_gaps`.
data Unlaid {
  all: Tally = Tally {},
  // This leaves out the bands that added to `unshifted_gaps`. Drops may beat their plan there,
  // which offsets a loss elsewhere in `all`.
  elsewhere: Tally = Tally {},
}

// Drops are judged in bands of this many rows, which is much faster than judging each row.
pub const band_rows = 16

pub type Watch {
  pub readonly tolerance_percent: u8,
  // The excess that rounding to drops can't explain.
  pub readonly alarm: Int,
  pub readonly rows: Size = 0,
  // Those rows, in the bands that have ended and in the current one.
  judged: ProofOnly<List<Row>> = proof_only([]),
  band: ProofOnly<List<Row>> = proof_only([]),
  // Every shortfall so far.
  pub readonly short_spots: ProofOnly<List<ShortSpot>> = proof_only([]),
  ledger: Ledger,
  crowding: Crowding,
  unlaid: Map<Size, Unlaid> = Map(),
  // These have an item for each column. It's overasked where it's asked for more than it can lay.
  pub readonly was_overasked: ProofOnly<List<Bool>>,
  // The spots that lacked too much after shifting and replacing, which is known exactly.
  unshifted_gaps: List<Gap?>,
  // The spots where some ink was replaced.
  replaced_gaps: List<Gap?>,
  band_planned: List<Int>,
  band_placed: List<Int>,
  // What this band has added to `unshifted_gaps`.
  band_listed: List<Int>,
}
  claim @ledger.width() == @width() and @crowding.width() == @width()
  claim @was_overasked.size == @width() and @band_listed.size == @width()
  claim @band_planned.size == @width() and @band_placed.size == @width()
  claim @alarm == 12 * @step()
  claim @rows == @judged.size + @band.size and @band.size <= band_rows
  claim every x, total in @band_planned { total == planned_in(@band, x) }
  claim every x, total in @band_placed { total == laid_in(@band, x) }
  claim every x, excesses in @crowding.excesses {
    excesses == band_excesses(@judged, x, @tolerance_percent)
  }
  claim @crowding.is_within(@judged.size) and are_within(@unlaid, @was_overasked, @judged.size)
  claim @has_short_spots_in(@unshifted_gaps) and @replaced_gaps.size == @width()
  claim every spot in @short_spots {
    if spot.replaced > 0 {
      spot.shortfall.column < @width() and has_row(@replaced_gaps[spot.shortfall.column], spot.row)
    }
  }
  claim every x, gap in @unshifted_gaps { gap is none or @was_overasked[x] }
  claim every x, cut in @ledger.cut { cut == 0 or @was_overasked[x] }

pub spec fn Watch.width(self) -> Int { @unshifted_gaps.size }

pub spec fn Watch.history(self) -> List<Row> { @judged + @band }

pub spec fn Watch.step(self) -> Int { @crowding.step }

spec fn are_within(unlaid: Map<Size, Unlaid>, was_overasked: [Bool], rows: Int) -> Bool {
  every x, column in unlaid {
    x < was_overasked.size
      and was_overasked[x]
      and column.all.is_within(rows)
      and column.elsewhere.is_within(rows)
  }
}

spec fn Watch.has_short_spots_in(self, gaps: [Gap?]) -> Bool {
  every spot in @short_spots {
    if spot.is_over(@tolerance_percent) {
      spot.shortfall.column < gaps.size and has_row(gaps[spot.shortfall.column], spot.row)
    }
  }
}

// Each spot that lacked more than the tolerance after replacing is inside a `nozzle` stripe. Those
// cover no column that was never asked for more than it can lay.
pub spec fn Watch.has_nozzles_in(self, stripes: [Stripe], ink: Int) -> Bool {
  (every spot in @short_spots {
    if spot.is_over(@tolerance_percent) {
      has_spot(stripes, ink, :nozzle, spot.shortfall.column, spot.row)
    }
  })
    and every x, was_overasked in @was_overasked {
      if has_column(stripes, ink, :nozzle, x) { was_overasked }
    }
}

// Each spot where some ink was replaced is inside a replacement.
pub spec fn Watch.has_replaced_in(self, replacements: [Replacement], ink: Int) -> Bool {
  every spot in @short_spots {
    if spot.replaced > 0 {
      has_replacement(replacements, ink, spot.shortfall.column, spot.row)
    }
  }
}

// A column is in a `crowding` stripe just if, over some run of bands, its drops fell behind their
// plan by more than the tolerance and 12 steps.
pub spec fn Watch.has_crowding_in(self, stripes: [Stripe], ink: Int) -> Bool {
  every x in 0..@width() {
    has_column(stripes, ink, :crowding, x)
      == (largest_run(band_excesses(@history(), x, @tolerance_percent)) > 12 * @step())
  }
}

// Every whole band has ended, and no shortfall has been noted below the first `rows` rows.
pub spec fn Watch.is_up_to(self, rows: Int) -> Bool {
  @band.size == @rows % band_rows and @has_gaps_above(rows)
}

// The latest row has been noted, and its band hasn't ended.
pub spec fn Watch.is_in_band(self) -> Bool {
  @band.size > 0 and @judged.size % band_rows == 0 and @has_gaps_above(@rows)
}

spec fn Watch.has_gaps_above(self, row: Int) -> Bool {
  (every gap in @unshifted_gaps { is_above(gap, row) })
    and every gap in @replaced_gaps { is_above(gap, row) }
}

pub spec fn Watch.has_setup_of(self, other: Watch) -> Bool {
  @width() == other.width()
    and @step() == other.step()
    and @tolerance_percent == other.tolerance_percent
}

pub spec fn Watch.has_shifts_of(self, other: Watch) -> Bool {
  @short_spots == other.short_spots and @was_overasked == other.was_overasked
}

// These could be diffusion's lags, which never lead by more than 8 steps.
pub spec fn Watch.are_lags(self, lags: [Int]) -> Bool {
  lags.size == @width() and every lag in lags { lag >= -8 * @step() }
}

// `step` is the most that two successive drop sizes differ by.
pub fn Watch.new(width: Size, tolerance_percent: u8, step: u32, limit: u32) -> Watch {
  claim result.width() == width and result.step() == step
  claim result.short_spots.size == 0 and not result.was_overasked.has(true)
  claim result.tolerance_percent == tolerance_percent and result.rows == 0 and result.is_up_to(0)

  Watch {
    tolerance_percent,
    alarm: 12 * Int(step),
    ledger: Ledger(width, step),
    crowding: Crowding(width, step, limit),
    was_overasked: proof_only(range_list(0, width).map(_ => false)),
    unshifted_gaps: List<Gap?>.filled(width, none),
    replaced_gaps: List<Gap?>.filled(width, none),
    band_planned: List.filled(width, 0),
    band_placed: List.filled(width, 0),
    band_listed: List.filled(width, 0),
  }
}

// Begins a row. `was_overasked` counts that row as well as the earlier ones.
pub fn Watch.note_moves(edit self, moves: [Move], was_overasked: ProofOnly<List<Bool>>) {
  proved require are_moves(moves, @width(), 255) and @is_up_to(@rows + 1)
  proved require was_overasked.size == @width() and every move in moves { was_overasked[move.from] }
  proved require every x in 0..@width() {
    if @was_overasked[x] { was_overasked[x] }
  }

  claim @was_overasked == was_overasked
  claim @has_setup_of(old self) and @rows == old @rows and @is_up_to(@rows + 1)
  claim @short_spots == old @short_spots and @history() == (old self).history()

  @was_overasked = was_overasked
  @ledger.note_moves(moves)
}

// Notes what a spot couldn't shift, and how much of that was replaced.
pub fn Watch.note_shortfall(edit self, shortfall: Shortfall, replaced: u32, row: Size) {
  proved require shortfall.column < @width() and @was_overasked[shortfall.column]
  proved require row == @rows and @is_up_to(@rows + 1) and replaced <= shortfall.missing
  claim @has_setup_of(old self) and @rows == old @rows and @is_up_to(@rows + 1)
  claim @short_spots == old @short_spots + [ShortSpot { row, shortfall, replaced }]
  claim @was_overasked == old @was_overasked and @history() == (old self).history()

  @short_spots = proof_only(@short_spots + [ShortSpot { row, shortfall, replaced }])
  @ledger.note_shortfall(shortfall, replaced)
  if replaced > 0 {
    gap = Gap { first_row: row, last_row: row, missing: replaced }
    extend(edit @replaced_gaps[shortfall.column], gap)
  }

  missing = Int(shortfall.missing) - replaced
  if missing * 100 > Int(shortfall.wanted) * @tolerance_percent {
    @band_listed[shortfall.column] = total_of(@band_listed[shortfall.column] + missing)
    extend(edit @unshifted_gaps[shortfall.column], Gap { first_row: row, last_row: row, missing })
  }
}

// Notes that column x has planned this much in place of the ink `owner`.
pub fn Watch.note_part(edit self, owner: Size, x: Size, amount: u32) {
  proved require x < @width() and amount > 0 and @is_up_to(@rows + 1)
  claim @has_setup_of(old self) and @rows == old @rows and @is_up_to(@rows + 1)
  claim @has_shifts_of(old self) and @history() == (old self).history()

  @ledger.note_part(owner, x, amount)
}

// `needs` is what each spot of a row needed room for, and `largest` is the largest drop that it
// could choose. `spare` is how far its plan, for all inks, is under the limit.
pub fn Watch.note_options(edit self, needs: [u32], largest: [u32], spare: [u32]) {
  proved require needs.size == @width() and largest.size == @width() and spare.size == @width()
  proved require @is_up_to(@rows + 1)
  claim @has_setup_of(old self) and @rows == old @rows and @is_up_to(@rows + 1)
  claim @has_shifts_of(old self) and @history() == (old self).history()

  @crowding.note_options(needs, largest, spare)
}

// Adds a row's plan and drops to the current band.
pub fn Watch.note_drops(edit self, planned: [u32], volumes: [u32], row: Size) {
  proved require planned.size == @width() and volumes.size == @width()
  proved require row == @rows and row < 1 << 56 and @is_up_to(@rows + 1)
  claim @has_setup_of(old self) and @rows == old @rows + 1 and @is_in_band()
  claim @has_shifts_of(old self)
  claim @history() == (old self).history() + [Row { planned, laid: volumes }]

  @band = proof_only(@band + [Row { planned, laid: volumes }])
  add_to(edit @band_planned, planned)
  add_to(edit @band_placed, volumes)
  @rows = row + 1
}

simd fn add_to(edit totals: [Int], amounts: [u32]) {
  require totals.size == amounts.size
  proved require every total in totals { total <= 1 << 40 }
  claim every x, amount in amounts { totals[x] == (old totals)[x] + amount }

  for x, amount in amounts { totals[x] += amount }
}

// Adds what its columns have laid in the current band in place of the ink `owner`.
pub fn Watch.add_covers(self, owner: Size, edit covers: Map<Size, Cover>) {
  @ledger.add_covers(owner, @band_planned, @band_placed, @crowding.is_squeezed, edit covers)
}

// `lags` are diffusion's, after the latest row.
pub fn Watch.end_band(edit self, lags: [Int], covers: Covers) {
  proved require @is_in_band() and @are_lags(lags)
  claim @has_setup_of(old self) and @rows == old @rows and @history() == (old self).history()
  claim @judged == @history() and if @rows % band_rows == 0 { @is_up_to(@rows) }
  claim @unshifted_gaps == old @unshifted_gaps and @has_shifts_of(old self)

  last_row = @rows - 1
  first_row = last_row - last_row % band_rows
  for x, planned in @band_planned {
    invariant every i, excesses in @crowding.excesses {
      excesses
        == band_excesses(if i < x { @judged + @band } else { @judged }, i, @tolerance_percent)
    }

    proof next_band(@judged, @band, x, @tolerance_percent)
    lost = planned - @band_placed[x]
    excess = lost - planned * @tolerance_percent / 100
    band = Gap { first_row, last_row, missing: lost }
    @crowding.add(x, band, excess, @alarm, lags[x])
  }

  leeway = covers.hidden_by(covers.allowance)
  for lack in @ledger.end_band(
    edit @band_planned,
    edit @band_placed,
    @crowding.is_squeezed,
    covers,
  ) {
    invariant are_within(@unlaid, @was_overasked, @rows)

    listed = @band_listed[lack.column]
    band = Gap { first_row, last_row, missing: total_of(lack.missing - listed) }
    excess = total_of(lack.missing - i128(lack.own) * @tolerance_percent / 100)
    edit unlaid = @unlaid.get_or_insert(lack.column, Unlaid {})
    unlaid.all.add_with_mix(band, excess, @alarm, lack, leeway)
    if listed == 0 {
      unlaid.elsewhere.add_with_mix(band, excess, @alarm, lack, leeway)
    }
  }

  @crowding.begin_band()
  @band_planned.fill(0)
  @band_placed.fill(0)
  @band_listed.fill(0)
  @judged = proof_only(@judged + @band)
  @band = proof_only([])
}

// Adds a band's loss, of which `excess` is over the tolerance.
fn Tally.add(edit self, band: Gap, excess: Int, alarm: Int) {
  proved require @is_within(band.last_row + 1)
  claim @is_within(band.last_row + 1)

  if @excess == 0 { @first_row = band.first_row }
  @missing = total_of(@missing + band.missing)
  @excess = total_of(@excess + excess)
  if @excess <= 0 {
    @missing = 0
    @excess = 0
  } else if @excess > alarm {
    extend(edit @gap, Gap { first_row: @first_row, last_row: band.last_row, missing: @missing })
    @missing = 0
    @excess = alarm
  }
}

// Chance can begin a run long before a squeeze, or drag it on afterward. So the rows on either
// side are only listed with it if they lose more than the allowance by themselves.
fn Tally.add_lack(edit self, band: Gap, excess: Int, alarm: Int, is_squeezed: Bool) {
  proved require @is_within(band.last_row + 1)
  claim @is_within(band.last_row + 1)

  if is_squeezed and not @was_squeezed { @first_row = band.first_row }
  is_after_stripe = not is_squeezed and @was_squeezed and @gap is not none
  @add(band, excess, if is_after_stripe { total_of(2 * alarm) } else { alarm })
  @was_squeezed = @excess > 0 and (@was_squeezed or is_squeezed)
}

// Adds what the stand-ins didn't hide to a band's loss and excess. A faint mix's drop hides a lot
// of ink, so their chance is kept from excusing any other loss. A lucky band only makes up for what
// they've left unhidden, and only that much is added to the allowance, up to `leeway`.
fn Tally.add_with_mix(edit self, band: Gap, excess: Int, alarm: Int, lack: Lack, leeway: Int) {
  proved require @is_within(band.last_row + 1)
  claim @is_within(band.last_row + 1)

  unhidden = max(total_of(@unhidden + lack.unhidden), 0)
  lost = total_of(unhidden - @unhidden)
  @add_lack(
    Gap { ..band, missing: total_of(band.missing + lost) },
    total_of(excess + lost),
    total_of(alarm + min(unhidden, leeway)),
    lack.is_squeezed,
  )
  @unhidden = min(unhidden, @excess)
}

pub fn extend(edit gap: Gap?, more: Gap) {
  gap = if gap is some(known) {
    Gap {
      first_row: min(known.first_row, more.first_row),
      last_row: max(known.last_row, more.last_row),
      missing: total_of(known.missing + more.missing),
    }
  } else {
    more
  }
}

pub fn Watch.stripes(self, ink: Int, lags: [Int], covers: Covers) -> List<Stripe> {
  proved require @is_up_to(@rows) and @are_lags(lags)
  claim are_in_order(result, @width(), @rows) and every stripe in result { stripe.ink == ink }
  claim @has_nozzles_in(result, ink) and @has_crowding_in(result, ink)

  // The last band may be unfinished, and asking mustn't change what's listed later.
  var ended = copy self
  if @rows % band_rows != 0 { ended.end_band(lags, covers) }

  // A gap that's known exactly stays as it is, unless the drops add more than chance to it.
  var nozzle_gaps = copy @unshifted_gaps
  for x, unlaid in ended.unlaid {
    invariant nozzle_gaps.size == @width() and every gap in nozzle_gaps { is_above(gap, @rows) }
    invariant @has_short_spots_in(nozzle_gaps)
    invariant every i, gap in nozzle_gaps { gap is none or @was_overasked[i] }

    replaced = @replaced_gaps[x]?.missing else 0
    chance = total_of(@alarm + min(replaced, covers.hidden_by(covers.allowance)))
    if unlaid.all.gap is some(gap) and gap.missing > chance {
      extend(edit nozzle_gaps[x], gap)
    } else if unlaid.elsewhere.gap is some(gap) {
      extend(edit nozzle_gaps[x], gap)
    }
  }

  join_columns(nozzle_gaps, ink, :nozzle, proof_only(@rows))
    + join_columns(ended.crowding.gaps(), ink, :crowding, proof_only(@rows))
}

pub fn Watch.replacements(self, ink: Int) -> List<Replacement> {
  proved require @is_up_to(@rows)
  claim @has_replaced_in(result, ink)

  join_columns(@replaced_gaps, ink, :nozzle, proof_only(@rows)).map(joined => {
    Stripe { first_column, last_column, first_row, last_row, missing, .. } = joined
    Replacement { ink, first_column, last_column, first_row, last_row, amount: missing }
  })
}

// Makes one stripe of adjacent columns whose gaps have rows in common.
fn join_columns(gaps: [Gap?], ink: Int, cause: Cause, rows: ProofOnly<Size>) -> List<Stripe> {
  proved require every gap in gaps { is_above(gap, rows) }
  claim are_in_order(result, gaps.size, rows)
  claim every stripe in result { stripe.ink == ink and stripe.cause == cause }
  claim every x, gap in gaps { has_column(result, ink, cause, x) == (gap is not none) }
  claim every x, gap in gaps, row in 0..rows {
    if has_row(gap, row) { has_spot(result, ink, cause, x, row) }
  }

  var stripes = List<Stripe>()
  for x, found in gaps {
    Gap { first_row, last_row, missing } = found else continue
    stripe = Stripe { ink, cause, first_column: x, last_column: x, first_row, last_row, missing }
    if stripes.last() is some(left) and left.touches(stripe) {
      stripes[stripes.size - 1] = left.joined(stripe)
    } else {
      stripes.push(stripe)
    }
  }

  stripes
}

fn Stripe.touches(self, right: Stripe) -> Bool {
  proved require right.first_column >= 0

  @last_column == right.first_column - 1
    and @first_row <= right.last_row
    and right.first_row <= @last_row
}

fn Stripe.joined(self, right: Stripe) -> Stripe {
  Stripe {
    ..self,
    last_column: right.last_column,
    first_row: min(@first_row, right.first_row),
    last_row: max(@last_row, right.last_row),
    missing: total_of(@missing + right.missing),
  }
}
