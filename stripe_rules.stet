// The terms in which the stripe list is proved. None of this is built into the library.

import ./sideways { Shortfall }
import ./stripes { Cause, Replacement, Stripe }

// These are on the tile, and in order of their ink, cause and columns. No two that have the same
// ink and cause share a column.
pub spec fn are_in_order(stripes: [Stripe], width: Int, rows: Int) -> Bool {
  every i, stripe in stripes {
    0 <= stripe.first_column <= stripe.last_column < width
      and 0 <= stripe.first_row <= stripe.last_row < rows
      and (i == 0 or is_before(stripes[i - 1], stripe))
  }
}

spec fn is_before(a: Stripe, b: Stripe) -> Bool {
  if a.ink != b.ink {
    a.ink < b.ink
  } else if a.cause != b.cause {
    a.cause == :nozzle
  } else {
    a.last_column < b.first_column
  }
}

pub spec fn is_over(stripe: Stripe, ink: Int, cause: Cause, x: Int) -> Bool {
  stripe.ink == ink and stripe.cause == cause and stripe.first_column <= x <= stripe.last_column
}

pub spec fn has_column(stripes: [Stripe], ink: Int, cause: Cause, x: Int) -> Bool {
  stripes.any(stripe => is_over(stripe, ink, cause, x))
}

pub spec fn has_spot(stripes: [Stripe], ink: Int, cause: Cause, x: Int, row: Int) -> Bool {
  stripes.any(
    stripe => is_over(stripe, ink, cause, x) and stripe.first_row <= row <= stripe.last_row
  )
}

pub spec fn has_replacement(replacements: [Replacement], ink: Int, x: Int, row: Int) -> Bool {
  replacements.any(each => {
    each.ink == ink
      and each.first_column <= x <= each.last_column
      and each.first_row <= row <= each.last_row
  })
}

// A spot of some row whose ink couldn't all be shifted, and how much of that was replaced.
pub spec data ShortSpot { row: Int, shortfall: Shortfall, replaced: Int }

pub spec fn ShortSpot.is_over(self, tolerance_percent: Int) -> Bool {
  100 * (@shortfall.missing - @replaced) > tolerance_percent * @shortfall.wanted
}

// `replacing` has an amount for each column.
pub spec fn spots_in(row: Int, shortfalls: [Shortfall], replacing: [u32]) -> List<ShortSpot> {
  shortfalls.map(shortfall => {
    ShortSpot { row, shortfall, replaced: replacing.get(shortfall.column) else 0 }
  })
}

// One ink's plan for a row, and what its drops laid, by column.
pub spec data Row { planned: List<u32>, laid: List<u32> }

pub spec fn planned_in(rows: [Row], x: Int) -> Int {
  claim 0 <= result <= rows.size << 32

  rows.sum(row => Int(row.planned.get(x) else 0))
}

pub spec fn laid_in(rows: [Row], x: Int) -> Int {
  claim 0 <= result <= rows.size << 32

  rows.sum(row => Int(row.laid.get(x) else 0))
}

// How much more than the tolerance column x falls behind its plan in these rows.
pub spec fn excess_in(rows: [Row], x: Int, tolerance_percent: Int) -> Int {
  planned_in(rows, x) - laid_in(rows, x) - planned_in(rows, x) * tolerance_percent / 100
}

// That excess for each band of 16 rows. The last band may be shorter.
pub spec fn band_excesses(rows: [Row], x: Int, tolerance_percent: Int) -> List<Int> {
  decreases rows.size

  if rows.size == 0 { return [] }
  start = (rows.size - 1) / 16 * 16
  band_excesses(rows[..start], x, tolerance_percent)
    + [excess_in(rows[start..], x, tolerance_percent)]
}

// The most that any run of these amounts adds up to.
pub spec fn largest_run(amounts: [Int]) -> Int {
  claim every end in 0..=amounts.size, start in 0..=end { amounts[start..end].sum() <= result }
  claim any end in 0..=amounts.size, start in 0..=end { amounts[start..end].sum() == result }

  if amounts.size == 0 { return 0 }
  max(largest_run(amounts[..amounts.size - 1]), last_run(amounts))
}

// The same, of the runs that reach the end.
pub spec fn last_run(amounts: [Int]) -> Int {
  claim every start in 0..=amounts.size { amounts[start..].sum() <= result }
  claim any start in 0..=amounts.size { amounts[start..].sum() == result }

  last = amounts.last() else return 0
  max(last_run(amounts[..amounts.size - 1]) + last, 0)
}

pub proof fn next_band(rows: [Row], band: [Row], x: Int, tolerance_percent: Int) {
  require rows.size % 16 == 0, 0 < band.size <= 16
  claim band_excesses(rows + band, x, tolerance_percent)
    == band_excesses(rows, x, tolerance_percent) + [excess_in(band, x, tolerance_percent)]
}
