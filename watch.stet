// Finds the columns of one ink that come out visibly light, and those where it was replaced.

part specs/watch

import ./crowding { Crowding }
import ./lacks { Cover, Covers, Ledger }
import ./sideways { Move, Shortfall, are_moves }
import ./spans { Span, extend, has_row, is_above }
import ./specs/bands {
  Row, allowance_for, band_excesses, laid_in, largest_run, next_band, planned_in,
}
import ./stripes {
  Replacement, Stripe, are_in_order, has_column, has_replacement, has_spot, replacements_of,
  stripes_of,
}
import ./tally { allowance_steps }
import ./totals { total_of }
import ./unlaid { Unlaid }

// Drops are judged in bands of this many rows, which is much faster than judging each row.
pub const band_rows = 16

pub type Watch {
  pub readonly tolerance_percent: u8,
  // The most excess that rounding to drops can explain.
  pub readonly allowance: Int,
  pub readonly rows: Size = 0,
  // Those rows, in the bands that have ended and in the current one.
  judged: ProofOnly<List<Row>> = proof_only([]),
  band: ProofOnly<List<Row>> = proof_only([]),
  // Every shortfall so far.
  pub readonly short_spots: ProofOnly<List<ShortSpot>> = proof_only([]),
  ledger: Ledger,
  crowding: Crowding,
  unlaid: Map<Size, Unlaid> = Map(),
  // These have an item for each column. It's overasked where it's asked for more than it can lay.
  pub readonly was_overasked: ProofOnly<List<Bool>>,
  // The spots that lacked too much after shifting and replacing, which is known exactly.
  unshifted_spans: List<Span?>,
  // The spots where some ink was replaced.
  replaced_spans: List<Span?>,
  band_planned: List<Int>,
  band_placed: List<Int>,
  // What this band has added to `unshifted_spans`.
  band_listed: List<Int>,
}
  claim @ledger.width() == @width() and @crowding.width() == @width()
  claim @was_overasked.size == @width() and @band_listed.size == @width()
  claim @band_planned.size == @width() and @band_placed.size == @width()
  claim @allowance == allowance_for(@step())
  claim @rows == @judged.size + @band.size and @band.size <= band_rows
  claim every x, total in @band_planned { total == planned_in(@band, x) }
  claim every x, total in @band_placed { total == laid_in(@band, x) }
  claim every x, excesses in @crowding.excesses {
    excesses == band_excesses(@judged, x, @tolerance_percent)
  }
  claim @crowding.is_within(@judged.size) and are_within(@unlaid, @was_overasked, @judged.size)
  claim @has_short_spots_in(@unshifted_spans) and @replaced_spans.size == @width()
  claim every spot in @short_spots {
    if spot.replaced > 0 {
      spot.shortfall.column < @width() and has_row(@replaced_spans[spot.shortfall.column], spot.row)
    }
  }
  claim every x, span in @unshifted_spans { span is none or @was_overasked[x] }
  claim every x, cut in @ledger.cut { cut == 0 or @was_overasked[x] }

pub spec fn Watch.width(self) -> Int { @unshifted_spans.size }

// `step` is the most that two successive drop sizes differ by.
pub fn Watch.new(width: Size, tolerance_percent: u8, step: u32, limit: u32) -> Watch {
  claim result.width() == width and result.step() == step
  claim result.short_spots.size == 0 and not result.was_overasked.has(true)
  claim result.tolerance_percent == tolerance_percent and result.rows == 0 and result.is_up_to(0)

  Watch {
    tolerance_percent,
    allowance: allowance_steps * Int(step),
    ledger: Ledger(width, step),
    crowding: Crowding(width, step, limit),
    was_overasked: proof_only(range_list(0, width).map(_ => false)),
    unshifted_spans: List<Span?>.filled(width, none),
    replaced_spans: List<Span?>.filled(width, none),
    band_planned: List.filled(width, 0),
    band_placed: List.filled(width, 0),
    band_listed: List.filled(width, 0),
  }
}

// Begins a row. `was_overasked` counts that row as well as the earlier ones.
pub fn Watch.note_moves(edit self, moves: [Move], was_overasked: ProofOnly<List<Bool>>) {
  proved require are_moves(moves, @width(), 255) and @is_up_to(@rows + 1)
  proved require was_overasked.size == @width() and every move in moves { was_overasked[move.from] }
  proved require every x in 0..@width() {
    if @was_overasked[x] { was_overasked[x] }
  }

  claim @was_overasked == was_overasked
  claim @has_setup_of(old self) and @rows == old @rows and @is_up_to(@rows + 1)
  claim @short_spots == old @short_spots and @history() == (old self).history()

  @was_overasked = was_overasked
  @ledger.note_moves(moves)
}

// Notes what a spot couldn't shift, and how much of that was replaced.
pub fn Watch.note_shortfall(edit self, shortfall: Shortfall, replaced: u32, row: Size) {
  proved require shortfall.column < @width() and @was_overasked[shortfall.column]
  proved require row == @rows and @is_up_to(@rows + 1) and replaced <= shortfall.missing
  claim @has_setup_of(old self) and @rows == old @rows and @is_up_to(@rows + 1)
  claim @short_spots == old @short_spots + [ShortSpot { row, shortfall, replaced }]
  claim @was_overasked == old @was_overasked and @history() == (old self).history()

  @short_spots = proof_only(@short_spots + [ShortSpot { row, shortfall, replaced }])
  @ledger.note_shortfall(shortfall, replaced)
  if replaced > 0 {
    span = Span { first_row: row, last_row: row, amount: replaced }
    extend(edit @replaced_spans[shortfall.column], span)
  }

  missing = Int(shortfall.missing) - replaced
  if missing * 100 > Int(shortfall.wanted) * @tolerance_percent {
    @band_listed[shortfall.column] = total_of(@band_listed[shortfall.column] + missing)
    extend(edit @unshifted_spans[shortfall.column], Span {
      first_row: row,
      last_row: row,
      amount: missing,
    })
  }
}

// Notes that column x has planned this much in place of the ink `owner`.
pub fn Watch.note_part(edit self, owner: Size, x: Size, amount: u32) {
  proved require x < @width() and amount > 0 and @is_up_to(@rows + 1)
  claim @has_setup_of(old self) and @rows == old @rows and @is_up_to(@rows + 1)
  claim @has_shifts_of(old self) and @history() == (old self).history()

  @ledger.note_part(owner, x, amount)
}

// `largest` is the largest drop that each spot of a row could choose, and `spare` is how far its
// plan, for all inks, is under the limit. A spot that's excused needed no room for its aim.
pub fn Watch.note_options(
  edit self,
  aims: [u32],
  is_excused: [Bool],
  largest: [u32],
  spare: [u32],
) {
  proved require aims.size == @width() and is_excused.size == @width() and largest.size == @width()
  proved require spare.size == @width() and @is_up_to(@rows + 1)
  claim @has_setup_of(old self) and @rows == old @rows and @is_up_to(@rows + 1)
  claim @has_shifts_of(old self) and @history() == (old self).history()

  @crowding.note_options(aims, is_excused, largest, spare)
}

// Adds a row's plan and drops to the current band.
pub fn Watch.note_drops(edit self, planned: [u32], volumes: [u32], row: Size) {
  proved require planned.size == @width() and volumes.size == @width()
  proved require row == @rows and row < 1 << 56 and @is_up_to(@rows + 1)
  claim @has_setup_of(old self) and @rows == old @rows + 1 and @is_in_band()
  claim @has_shifts_of(old self)
  claim @history() == (old self).history() + [Row { planned, laid: volumes }]

  @band = proof_only(@band + [Row { planned, laid: volumes }])
  add_to(edit @band_planned, planned)
  add_to(edit @band_placed, volumes)
  @rows = row + 1
}

simd fn add_to(edit totals: [Int], amounts: [u32]) {
  require totals.size == amounts.size
  proved require every total in totals { total <= 1 << 40 }
  claim every x, amount in amounts { totals[x] == (old totals)[x] + amount }

  for x, amount in amounts { totals[x] += amount }
}

// Adds what its columns have laid in the current band in place of the ink `owner`.
pub fn Watch.add_covers(self, owner: Size, edit covers: Map<Size, Cover>) {
  @ledger.add_covers(owner, @band_planned, @band_placed, @crowding.is_squeezed, edit covers)
}

// `lags` are diffusion's, after the latest row.
pub fn Watch.end_band(edit self, lags: [Int], covers: Covers) {
  proved require @is_in_band() and @are_lags(lags)
  claim @has_setup_of(old self) and @rows == old @rows and @history() == (old self).history()
  claim @judged == @history() and if @rows % band_rows == 0 { @is_up_to(@rows) }
  claim @unshifted_spans == old @unshifted_spans and @has_shifts_of(old self)

  last_row = @rows - 1
  first_row = last_row - last_row % band_rows
  for x, planned in @band_planned {
    invariant every i, excesses in @crowding.excesses {
      excesses
        == band_excesses(if i < x { @judged + @band } else { @judged }, i, @tolerance_percent)
    }

    proof next_band(@judged, @band, x, @tolerance_percent)
    lost = planned - @band_placed[x]
    excess = lost - planned * @tolerance_percent / 100
    band = Span { first_row, last_row, amount: lost }
    @crowding.add(x, band, excess, @allowance, lags[x])
  }

  mix_allowance = covers.mix_allowance()
  lacks = @ledger.end_band(edit @band_planned, edit @band_placed, @crowding.is_squeezed, covers)
  for lack in lacks {
    invariant are_within(@unlaid, @was_overasked, @rows)

    listed = @band_listed[lack.column]
    band = Span { first_row, last_row, amount: total_of(lack.missing - listed) }
    excess = total_of(lack.missing - i128(lack.own) * @tolerance_percent / 100)
    edit unlaid = @unlaid.get_or_insert(lack.column, Unlaid())
    unlaid.add(band, excess, lack, listed != 0, @allowance, mix_allowance)
  }

  @crowding.begin_band()
  @band_planned.fill(0)
  @band_placed.fill(0)
  @band_listed.fill(0)
  @judged = proof_only(@judged + @band)
  @band = proof_only([])
}

pub fn Watch.stripes(self, ink: Int, lags: [Int], covers: Covers) -> List<Stripe> {
  proved require @is_up_to(@rows) and @are_lags(lags)
  claim are_in_order(result, @width(), @rows) and every stripe in result { stripe.ink == ink }
  claim @has_nozzles_in(result, ink) and @has_crowding_in(result, ink)

  // The last band may be unfinished, and asking mustn't change what's listed later.
  var ended = copy self
  if @rows % band_rows != 0 { ended.end_band(lags, covers) }

  var nozzle_spans = copy @unshifted_spans
  for x, unlaid in ended.unlaid {
    invariant nozzle_spans.size == @width() and every span in nozzle_spans { is_above(span, @rows) }
    invariant @has_short_spots_in(nozzle_spans)
    invariant every i, span in nozzle_spans { span is none or @was_overasked[i] }

    replaced = @replaced_spans[x]?.amount else 0
    allowance = total_of(@allowance + min(replaced, covers.mix_allowance()))
    if unlaid.listed(allowance) is some(span) { extend(edit nozzle_spans[x], span) }
  }

  stripes_of(nozzle_spans, ink, :nozzle, proof_only(@rows))
    + stripes_of(ended.crowding.spans(), ink, :crowding, proof_only(@rows))
}

pub fn Watch.replacements(self, ink: Int) -> List<Replacement> {
  proved require @is_up_to(@rows)
  claim @has_replaced_in(result, ink)

  replacements_of(@replaced_spans, ink, proof_only(@rows))
}
