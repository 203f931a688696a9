// Keeps a spot's inks under the total limit, without changing its color.

// The part of what a spot asks for that it may have, in units of 2^-31.
pub type Scale = u32 where it <= 1 << 31

// Returns the scale for a spot where all inks together ask for `total`. It's the largest at which
// they round down to within the limit, so an ink that's alone gets all of the limit.
pub fn scale_for(total: Int, limit: u32) -> Scale {
  if total <= limit { 1 << 31 } else { u32(((Int(limit) << 31) + ((1 << 31) - 1)) / total) }
}

// Each of a spot's inks is reduced in the same proportion.
pub fn scaled(amount: u32, scale: Scale) -> u32 { u32((u64(amount) * scale) >> 31) }

// Amounts that fit the limit can still round to drops that don't, and then the inks that go last
// get less. So the order changes with each row: every ink is last equally often, and each of any
// two goes before the other on half of the rows.
pub fn ink_for_turn(turn: Size, inks: Size, row: Size) -> Size {
  require turn < inks
  claim result < inks
  claim every ink in 0..inks { (turn_of(ink, inks, row) == turn) == (ink == result) }

  ink = row / 2 % inks + if row % 2 == 0 { turn } else { inks - 1 - turn }
  if ink < inks { ink } else { ink - inks }
}

pub spec fn turn_of(ink: Int, inks: Int, row: Int) -> Int {
  claim if 0 <= ink < inks and row >= 0 { 0 <= result < inks }

  first = if inks > 0 { row / 2 % inks } else { 0 }
  place = if ink >= first { ink - first } else { ink - first + inks }
  if row % 2 == 0 { place } else { inks - 1 - place }
}
