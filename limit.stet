// Keeps a spot's inks under the total limit, without changing its color.

// Returns an ink's part of the limit, at a spot where all inks together ask for `total`. Each ink
// is reduced in the same proportion.
pub fn limited(amount: u32, total: Int, limit: u32) -> u32 {
  if total <= limit { amount } else { u32(u64(amount) * limit / u64(total)) }
}

// Amounts that fit the limit can still round to drops that don't, and then the inks that go last
// get less. So the order changes with each row: every ink is last equally often, and each of any
// two goes before the other on half of the rows.
pub fn ink_for_turn(turn: Size, inks: Size, row: Size) -> Size {
  require turn < inks

  first = row / 2 % inks
  (first + if row % 2 == 0 { turn } else { inks - 1 - turn }) % inks
}
