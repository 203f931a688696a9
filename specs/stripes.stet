// The terms in which claims about the two lists are written. None of this is built into the
// library.

part of stripes

// These are on the tile, and in order of their ink, cause and columns. No two that have the same
// ink and cause share a column.
pub spec fn are_in_order(stripes: [Stripe], width: Int, rows: Int) -> Bool {
  every i, stripe in stripes {
    0 <= stripe.first_column <= stripe.last_column < width
      and 0 <= stripe.first_row <= stripe.last_row < rows
      and (i == 0 or is_before(stripes[i - 1], stripe))
  }
}

spec fn is_before(a: Stripe, b: Stripe) -> Bool {
  if a.ink != b.ink {
    a.ink < b.ink
  } else if a.cause != b.cause {
    a.cause == :nozzle
  } else {
    a.last_column < b.first_column
  }
}

pub spec fn is_over(stripe: Stripe, ink: Int, cause: Cause, x: Int) -> Bool {
  stripe.ink == ink and stripe.cause == cause and stripe.first_column <= x <= stripe.last_column
}

pub spec fn has_column(stripes: [Stripe], ink: Int, cause: Cause, x: Int) -> Bool {
  stripes.any(stripe => is_over(stripe, ink, cause, x))
}

pub spec fn has_spot(stripes: [Stripe], ink: Int, cause: Cause, x: Int, row: Int) -> Bool {
  stripes.any(
    stripe => is_over(stripe, ink, cause, x) and stripe.first_row <= row <= stripe.last_row
  )
}

pub spec fn has_replacement(replacements: [Replacement], ink: Int, x: Int, row: Int) -> Bool {
  replacements.any(each => {
    each.ink == ink
      and each.first_column <= x <= each.last_column
      and each.first_row <= row <= each.last_row
  })
}
