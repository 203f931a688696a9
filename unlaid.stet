// Finds the rows in which a column that's asked for more than it can lay lacks ink, going by the
// drops that it, its neighbors and its stand-ins really laid.

import ./lacks { Lack }
import ./spans { Span }
import ./tally { Tally }
import ./totals { total_of }

// A tally, and what its allowance depends on.
data LackTally {
  tally: Tally = Tally {},
  // The part of its excess that was replaced, and not hidden.
  unhidden: Int = 0,
  // The column has been squeezed since it last had no excess.
  was_squeezed: Bool = false,
}

// What a column lacks, apart from the loss that's known exactly.
pub type Unlaid {
  all: LackTally = LackTally {},
  // This leaves out the bands that have an exact loss. Drops may beat their plan there, which
  // offsets a loss elsewhere in `all`.
  elsewhere: LackTally = LackTally {},
}

pub spec fn Unlaid.is_within(self, rows: Int) -> Bool {
  @all.tally.is_within(rows) and @elsewhere.tally.is_within(rows)
}

pub fn Unlaid.new() -> Unlaid { Unlaid {} }

// Adds a band's loss, of which `excess` is over the tolerance. The stand-ins' chance may add up to
// `mix_allowance` to the allowance.
pub fn Unlaid.add(
  edit self,
  band: Span,
  excess: Int,
  lack: Lack,
  has_exact_loss: Bool,
  allowance: Int,
  mix_allowance: Int,
) {
  proved require @is_within(band.last_row + 1)
  claim @is_within(band.last_row + 1)

  @all.add_with_mix(band, excess, allowance, lack, mix_allowance)
  if not has_exact_loss {
    @elsewhere.add_with_mix(band, excess, allowance, lack, mix_allowance)
  }
}

// A loss that's known exactly stays as it is, unless the drops add more than the allowance to it.
pub fn Unlaid.listed(self, allowance: Int) -> Span? {
  if @all.tally.listed is some(span) and span.amount > allowance { return span }
  @elsewhere.tally.listed
}

// Chance can begin a run long before a squeeze, or drag it on afterward. So the rows on either
// side are only listed with it if they lose more than the allowance by themselves.
fn LackTally.add(edit self, band: Span, excess: Int, allowance: Int, is_squeezed: Bool) {
  proved require @tally.is_within(band.last_row + 1)
  claim @tally.is_within(band.last_row + 1)

  if is_squeezed and not @was_squeezed { @tally.begin_at(band) }
  is_after_stripe = not is_squeezed and @was_squeezed and @tally.listed is not none
  allowed = if is_after_stripe { total_of(2 * allowance) } else { allowance }
  @tally.add(band.amount, excess, allowed, band)
  @was_squeezed = @tally.excess > 0 and (@was_squeezed or is_squeezed)
}

// Adds what the stand-ins didn't hide to a band's loss and excess. A faint mix's drop hides a lot
// of ink, so their chance is kept from excusing any other loss. A lucky band only makes up for what
// they've left unhidden, and only that much is added to the allowance, up to `mix_allowance`.
fn LackTally.add_with_mix(
  edit self,
  band: Span,
  excess: Int,
  allowance: Int,
  lack: Lack,
  mix_allowance: Int,
) {
  proved require @tally.is_within(band.last_row + 1)
  claim @tally.is_within(band.last_row + 1)

  unhidden = max(total_of(@unhidden + lack.unhidden), 0)
  lost = total_of(unhidden - @unhidden)
  @add(
    Span { ..band, amount: total_of(band.amount + lost) },
    total_of(excess + lost),
    total_of(allowance + min(unhidden, mix_allowance)),
    lack.is_squeezed,
  )
  @unhidden = min(unhidden, @tally.excess)
}
