// The two lists that a caller is given.

part specs/stripes

import ./spans { Span, has_row, is_above, join_columns }

pub type Cause =
  | nozzle    // Its drops that fit the limit are too small, and nothing else made up for it.
  | crowding  // The amounts fit under the limit, but whole drops of them didn't.

// Adjacent columns that are short of one ink. The ranges include both ends, and some of the rows
// between may be sound.
pub data Stripe {
  ink: Int,
  cause: Cause,
  first_column: Int,
  last_column: Int,
  first_row: Int,
  last_row: Int,
  // The ink that it lacks, in femtoliters.
  missing: Int,
}

// Adjacent columns where some of one ink was replaced by its mix, so that the hue may be off. The
// ranges are exact and include both ends, and some of the rows between may have had none replaced.
pub data Replacement {
  ink: Int,
  first_column: Int,
  last_column: Int,
  first_row: Int,
  last_row: Int,
  // The ink that was replaced, in femtoliters.
  amount: Int,
}

// `spans` has what each column lacks for this cause.
pub fn stripes_of(spans: [Span?], ink: Int, cause: Cause, rows: ProofOnly<Size>) -> List<Stripe> {
  proved require every span in spans { is_above(span, rows) }
  claim are_in_order(result, spans.size, rows)
  claim every stripe in result { stripe.ink == ink and stripe.cause == cause }
  claim every x, span in spans { has_column(result, ink, cause, x) == (span is not none) }
  claim every x, span in spans, row in 0..rows {
    if has_row(span, row) { has_spot(result, ink, cause, x, row) }
  }

  join_columns(spans, rows).map(patch => Stripe {
    ink,
    cause,
    first_column: patch.first_column,
    last_column: patch.last_column,
    first_row: patch.span.first_row,
    last_row: patch.span.last_row,
    missing: patch.span.amount,
  })
}

// `spans` has what was replaced in each column.
pub fn replacements_of(spans: [Span?], ink: Int, rows: ProofOnly<Size>) -> List<Replacement> {
  proved require every span in spans { is_above(span, rows) }
  claim every x, span in spans, row in 0..rows {
    if has_row(span, row) { has_replacement(result, ink, x, row) }
  }

  join_columns(spans, rows).map(patch => Replacement {
    ink,
    first_column: patch.first_column,
    last_column: patch.last_column,
    first_row: patch.span.first_row,
    last_row: patch.span.last_row,
    amount: patch.span.amount,
  })
}
