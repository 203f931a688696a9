// A wake is a drop that a nozzle has to fire so that it doesn't dry. Wakes get their room under the
// limit before any other drops do. The nozzles of all inks bid for that room, and the one that has
// been due longest goes first, so those that don't fit together take turns.

import ./bar { Bar, Column }

// The nozzle that has to fire at a spot, and its smallest drop, or 0 if none has to. It's either
// due, or firing early to scatter a wash.
pub data Wake { drop: u32 = 0, is_right: Bool = false }

pub spec fn Wake.is_over(self, bar: Bar, column: Column) -> Bool {
  @drop == 0 or @drop == bar.drops.picoliters[1] * column.strength(@is_right)
}

pub type DueRow = Int where 0 <= it <= 1 << 57

pub type Lot = u8 where it < 16

// A nozzle's place in the queue for a spot's room. It only gets its wake if that fits.
pub data Bid { ink: Size, column: Size, due_row: DueRow, wake: Wake, lot: Lot }

// The lowest goes first. In a tie, an overlap's left nozzle goes before its right one, and then
// their lots decide.
pub fn Bid.rank(self) -> Int { 16 * (2 * @due_row + Int(@wake.is_right)) + @lot }

// This differs from spot to spot. If a tie went the same way all along a row, an ink's nozzles
// would fall in step with each other, and print bands.
pub fn lot_of(x: Size, row: Size, ink: Size) -> Lot {
  mixed = u32.wrap(x) *% 0xC13F_A9A9 +% u32.wrap(row) *% 0x91E1_0DA5 +% u32.wrap(ink) *% 0x6A09_E667
  u8(((mixed ^ (mixed >> 15)) *% 0x85EB_CA6B) >> 28)
}

// The drop of an ink's wake at column x, or 0 if it has none.
pub spec fn wake_at(wakes: [Wake], x: Int) -> Int {
  claim result >= 0

  if 0 <= x < wakes.size { wakes[x].drop } else { 0 }
}

pub spec fn Bid.is_within(self, wakes: [List<Wake>]) -> Bool {
  @ink < wakes.size and @column < wakes[@ink].size
}

pub spec fn Bid.is_granted(self, wakes: [List<Wake>]) -> Bool {
  @is_within(wakes) and @wake.drop > 0 and wakes[@ink][@column] == @wake
}

// Each wake was bid for.
pub spec fn are_from(wakes: [List<Wake>], bids: [Bid]) -> Bool {
  every ink, row in wakes, x, wake in row {
    wake.drop == 0 or any bid in bids { bid.ink == ink and bid.column == x and bid.wake == wake }
  }
}

// It's granted, or its ink's other nozzle had the better claim, or it doesn't fit the `room` that
// the other inks have left.
pub spec fn Bid.is_served(self, bids: [Bid], wakes: [List<Wake>], room: [u32]) -> Bool {
  @is_within(wakes)
    and @column < room.size
    and (@wake.drop > room[@column] + wakes[@ink][@column].drop or any other in bids {
      other.ink == @ink
        and other.column == @column
        and other.rank() <= @rank()
        and other.is_granted(wakes)
    })
}

// It's granted, or another at its spot is that has been due as long.
pub spec fn Bid.had_its_turn(self, bids: [Bid], wakes: [List<Wake>]) -> Bool {
  any other in bids {
    other.column == @column and other.due_row <= @due_row and other.is_granted(wakes)
  }
}

// Puts each wake that fits in its ink's `wakes`, out of its spot's `room`. Only one of an ink's
// nozzles fires at a spot. Bids of the same rank keep their order.
pub fn grant(take bids: List<Bid>, edit wakes: [List<Wake>], edit room: [u32]) {
  proved require every row in wakes, wake in row { wake.drop == 0 }
  proved require every bid in bids {
    bid.is_within(wakes) and bid.column < room.size and bid.wake.drop > 0
  }

  claim every ink, row in wakes { row.size == (old wakes)[ink].size }
  claim every x, left in room { wakes.sum(row => wake_at(row, x)) + left == (old room)[x] }
  claim are_from(wakes, old bids)
  claim every bid in old bids { bid.is_served(old bids, wakes, room) }
  claim every bid in old bids {
    bid.wake.drop > (old room)[bid.column] or bid.had_its_turn(old bids, wakes)
  }

  bids.sort_by_int(bid => bid.rank())
  for index, bid in bids {
    // A spot's wakes and the room that they've left always add up.
    invariant every x, left in room { wakes.sum(row => wake_at(row, x)) + left == (old room)[x] }
    invariant are_from(wakes, bids[..index])
    invariant every x, left in room {
      left == (old room)[x]
        or any other in bids[..index] { other.column == x and other.is_granted(wakes) }
    }

    invariant every done in bids[..index] { done.is_served(bids, wakes, room) }
    invariant every done in bids[..index] {
      done.wake.drop > (old room)[done.column] or done.had_its_turn(bids, wakes)
    }

    edit wake = wakes[bid.ink][bid.column]
    if wake.drop > 0 or bid.wake.drop > room[bid.column] { continue }
    wake = bid.wake
    room[bid.column] -= bid.wake.drop
  }
}
