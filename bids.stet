// Shares each spot's room among the due nozzles of all inks. The one that has been due longest goes
// first, so those that don't fit together take turns.

import ./options { Wake }

pub type DueRow = Int where 0 <= it <= 1 << 57

// A nozzle that would fire at a spot, if its smallest drop had room.
pub data Bid { ink: Size, column: Size, due_row: DueRow, wake: Wake }

// The lowest goes first. In a tie, an overlap's left nozzle goes before its right one.
pub fn Bid.rank(self) -> Int { 2 * @due_row + Int(@wake.is_right) }

// Puts each bid that fits in its ink's `wakes`, out of its spot's `room`. Only one of an ink's
// nozzles fires at a spot. Bids of the same rank keep their order.
pub fn grant(take bids: List<Bid>, edit wakes: [List<Wake>], edit room: [u32]) {
  bids.sort_by_int(bid => bid.rank())
  for bid in bids {
    edit wake = wakes[bid.ink][bid.column]
    if wake.drop > 0 or bid.wake.drop > room[bid.column] { continue }
    wake = bid.wake
    room[bid.column] -= bid.wake.drop
  }
}
