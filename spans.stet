// Rows of a column that are to be listed, and how those of adjacent columns are joined.

import ./totals { total_of }

// An amount of ink in some rows, which include both ends. It may be lost ink, or replaced.
pub data Span { first_row: Size, last_row: Size, amount: Int } where first_row <= last_row

// The spans of adjacent columns, as one.
pub data Patch { first_column: Size, last_column: Size, span: Span }

pub spec fn is_above(span: Span?, row: Int) -> Bool {
  if span is some(known) { known.last_row < row }
}

pub spec fn has_row(span: Span?, row: Int) -> Bool {
  span is some(known) and known.first_row <= row <= known.last_row
}

pub spec fn Patch.has_column(self, x: Int) -> Bool { @first_column <= x <= @last_column }

fn Span.joined(self, other: Span) -> Span {
  Span {
    first_row: min(@first_row, other.first_row),
    last_row: max(@last_row, other.last_row),
    amount: total_of(@amount + other.amount),
  }
}

fn Span.shares_a_row(self, other: Span) -> Bool {
  @first_row <= other.last_row and other.first_row <= @last_row
}

pub fn extend(edit span: Span?, more: Span) {
  span = if span is some(known) { known.joined(more) } else { more }
}

// Makes one patch of adjacent columns whose spans have rows in common.
pub fn join_columns(spans: [Span?], rows: ProofOnly<Size>) -> List<Patch> {
  proved require every span in spans { is_above(span, rows) }
  claim every i, patch in result {
    patch.first_column <= patch.last_column < spans.size
      and patch.span.last_row < rows
      and (i == 0 or result[i - 1].last_column < patch.first_column)
  }

  claim every x, span in spans {
    result.any(patch => patch.has_column(x)) == (span is not none)
  }

  claim every x, span in spans, row in 0..rows {
    if has_row(span, row) {
      result.any(patch => patch.has_column(x) and has_row(patch.span, row))
    }
  }

  var patches = List<Patch>()
  for x, found in spans {
    span = found else continue
    if patches.last() is some(left) and left.last_column == x - 1 and left.span.shares_a_row(span) {
      patches[patches.size - 1] = Patch { ..left, last_column: x, span: left.span.joined(span) }
    } else {
      patches.push(Patch { first_column: x, last_column: x, span })
    }
  }

  patches
}
