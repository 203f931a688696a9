// The terms in which the stripe list is proved. None of this is built into the library.

import ./sideways { Shortfall }
import ./stripes { Cause, Stripe }

// These are on the tile, and in order of their ink, cause and columns. No two that have the same
// ink and cause share a column.
pub spec fn are_in_order(stripes: [Stripe], width: Int, rows: Int) -> Bool {
  every i, stripe in stripes {
    0 <= stripe.first_column <= stripe.last_column < width
      and 0 <= stripe.first_row <= stripe.last_row < rows
      and (i == 0 or is_before(stripes[i - 1], stripe))
  }
}

spec fn is_before(a: Stripe, b: Stripe) -> Bool {
  if a.ink != b.ink {
    a.ink < b.ink
  } else if a.cause != b.cause {
    a.cause == :nozzle
  } else {
    a.last_column < b.first_column
  }
}

pub spec fn is_over(stripe: Stripe, ink: Int, cause: Cause, x: Int) -> Bool {
  stripe.ink == ink and stripe.cause == cause and stripe.first_column <= x <= stripe.last_column
}

pub spec fn has_column(stripes: [Stripe], ink: Int, cause: Cause, x: Int) -> Bool {
  stripes.any(stripe => is_over(stripe, ink, cause, x))
}

pub spec fn has_spot(stripes: [Stripe], ink: Int, cause: Cause, x: Int, row: Int) -> Bool {
  stripes.any(
    stripe => is_over(stripe, ink, cause, x) and stripe.first_row <= row <= stripe.last_row
  )
}

// A spot of some row whose ink didn't all find a place.
pub spec data ShortSpot { row: Int, shortfall: Shortfall }

pub spec fn ShortSpot.is_over(self, tolerance_percent: Int) -> Bool {
  100 * @shortfall.missing > tolerance_percent * @shortfall.wanted
}

pub spec fn spots_in(row: Int, shortfalls: [Shortfall]) -> List<ShortSpot> {
  shortfalls.map(shortfall => ShortSpot { row, shortfall })
}
