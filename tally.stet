// Drops only average their plan, so a column's losses are added up, band by band, until they're too
// large to be chance.
//
// The sum says whether a column is listed, and the caller says where, by marking rows.
// crowding.stet marks just the bands that show a cause for the loss, since it judges every column,
// even in a pale ground. unlaid.stet marks them all, since it only has bands where a column was
// asked for too much.

import ./spans { Span, extend, is_above }
import ./totals { total_of }

// The allowance for chance is this many of an ink's widest step between drop sizes.
pub const allowance_steps = 12

pub data Tally {
  // The loss that's beyond chance, from one marked band to another.
  listed: Span? = none,
  // How much more it has lost than the tolerance allows.
  excess: Int = 0,
  // The marked rows that will be listed if the excess passes the allowance.
  pending: Span? = none,
  // What it has lost since the last marked band, if it has had an excess ever since.
  lost_since: Int? = none,
}

pub spec fn Tally.is_within(self, rows: Int) -> Bool {
  is_above(@listed, rows) and is_above(@pending, rows)
}

// Adds a band's loss, of which `excess` is over the tolerance, and any marked rows that it brings.
pub fn Tally.add(edit self, lost: Int, excess: Int, allowance: Int, marked: Span?) {
  if edit @lost_since is some(amount) { amount = total_of(amount + lost) }
  if marked is some(rows) {
    extend(edit @pending, Span { ..rows, amount: @lost_since else rows.amount })
    @lost_since = 0
  }

  @excess = total_of(@excess + excess)
  if @excess <= 0 {
    self = Tally { listed: @listed }
  } else if @excess > allowance {
    if @pending.take() is some(rows) { extend(edit @listed, rows) }
    @excess = allowance
  }
}

// Moves the pending loss into this band, so that the rows before it won't be listed.
pub fn Tally.begin_at(edit self, band: Span) {
  if edit @pending is some(rows) { rows = Span { ..band, amount: rows.amount } }
}
