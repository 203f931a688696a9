// The terms in which a watch's claims are written. None of this is built into the library.

part of watch

// A spot of some row whose ink couldn't all be shifted, and how much of that was replaced.
pub spec data ShortSpot { row: Int, shortfall: Shortfall, replaced: Int }

pub spec fn ShortSpot.is_over(self, tolerance_percent: Int) -> Bool {
  100 * (@shortfall.missing - @replaced) > tolerance_percent * @shortfall.wanted
}

// `replacing` has an amount for each column.
pub spec fn spots_in(row: Int, shortfalls: [Shortfall], replacing: [u32]) -> List<ShortSpot> {
  shortfalls.map(shortfall => {
    ShortSpot { row, shortfall, replaced: replacing.get(shortfall.column) else 0 }
  })
}

pub spec fn Watch.history(self) -> List<Row> { @judged + @band }

pub spec fn Watch.step(self) -> Int { @crowding.step }

spec fn are_within(unlaid: Map<Size, Unlaid>, was_overasked: [Bool], rows: Int) -> Bool {
  every x, column in unlaid {
    x < was_overasked.size and was_overasked[x] and column.is_within(rows)
  }
}

spec fn Watch.has_short_spots_in(self, spans: [Span?]) -> Bool {
  every spot in @short_spots {
    if spot.is_over(@tolerance_percent) {
      spot.shortfall.column < spans.size and has_row(spans[spot.shortfall.column], spot.row)
    }
  }
}

// Each spot that lacked more than the tolerance after replacing is inside a `nozzle` stripe. Those
// cover no column that was never asked for more than it can lay.
pub spec fn Watch.has_nozzles_in(self, stripes: [Stripe], ink: Int) -> Bool {
  (every spot in @short_spots {
    if spot.is_over(@tolerance_percent) {
      has_spot(stripes, ink, :nozzle, spot.shortfall.column, spot.row)
    }
  })
    and every x, was_overasked in @was_overasked {
      if has_column(stripes, ink, :nozzle, x) { was_overasked }
    }
}

// Each spot where some ink was replaced is inside a replacement.
pub spec fn Watch.has_replaced_in(self, replacements: [Replacement], ink: Int) -> Bool {
  every spot in @short_spots {
    if spot.replaced > 0 {
      has_replacement(replacements, ink, spot.shortfall.column, spot.row)
    }
  }
}

// A column is in a `crowding` stripe just if, over some run of bands, its drops fell behind their
// plan by more than the tolerance and the allowance.
pub spec fn Watch.has_crowding_in(self, stripes: [Stripe], ink: Int) -> Bool {
  every x in 0..@width() {
    has_column(stripes, ink, :crowding, x)
      == (largest_run(band_excesses(@history(), x, @tolerance_percent)) > allowance_for(@step()))
  }
}

// Every whole band has ended, and no shortfall has been noted below the first `rows` rows.
pub spec fn Watch.is_up_to(self, rows: Int) -> Bool {
  @band.size == @rows % band_rows and @has_spans_above(rows)
}

// The latest row has been noted, and its band hasn't ended.
pub spec fn Watch.is_in_band(self) -> Bool {
  @band.size > 0 and @judged.size % band_rows == 0 and @has_spans_above(@rows)
}

spec fn Watch.has_spans_above(self, row: Int) -> Bool {
  (every span in @unshifted_spans { is_above(span, row) })
    and every span in @replaced_spans { is_above(span, row) }
}

pub spec fn Watch.has_setup_of(self, other: Watch) -> Bool {
  @width() == other.width()
    and @step() == other.step()
    and @tolerance_percent == other.tolerance_percent
}

pub spec fn Watch.has_shifts_of(self, other: Watch) -> Bool {
  @short_spots == other.short_spots and @was_overasked == other.was_overasked
}

// These could be diffusion's lags, which never lead by more than 8 steps.
pub spec fn Watch.are_lags(self, lags: [Int]) -> Bool {
  lags.size == @width() and every lag in lags { lag >= -8 * @step() }
}
