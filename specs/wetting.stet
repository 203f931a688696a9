// The terms in which the claims about idle limits are written. None of this is built into the
// library.

part of wetting

// It has all of the bar's columns, unless it has no idle limit.
pub spec fn Wetting.is_over(self, bar: Bar) -> Bool {
  @width() == if @idle_limit == 0 { 0 } else { bar.columns.size }
}

// This nozzle has the higher count, or is the left one in a tie.
spec fn DueRows.goes_first(self, is_right: Bool) -> Bool {
  if is_right { @right < @left } else { @left <= @right }
}

// This nozzle over column x is due and alive, its ink is asked for there or stands in, and its
// smallest drop fits the room. If it's too weak for the plan, the column can afford that.
pub spec fn Wetting.could_fire(
  self,
  bar: Bar,
  x: Int,
  is_right: Bool,
  tone: Int,
  planned: u32,
  room: Int,
  row: Int,
) -> Bool {
  require 0 <= x < min(@width(), bar.columns.size)

  column = bar.columns[x]
  @due_rows[x].of(is_right) <= row
    and (tone > 0 or planned > 0)
    and 0 < bar.drops.picoliters[1] * column.strength(is_right) <= room
    and (not column.is_too_dark_for(is_right, planned)
      or @accounts[x].arrears + planned - column.handover <= @max_arrears)
}

// This is the smallest drop of a nozzle over column x that could fire but for the room, or that
// fires early in a plan that's paler than its drop.
spec fn Wetting.may_wake(
  self,
  wake: Wake,
  bar: Bar,
  x: Int,
  tone: Int,
  planned: u32,
  row: Int,
) -> Bool {
  require 0 <= x < min(@width(), bar.columns.size)

  wake.drop > 0
    and wake.is_over(bar, bar.columns[x])
    and (tone > 0 or planned > 0)
    and @accounts[x].can_afford(bar.columns[x], planned, wake, @max_arrears)
    and (@due_rows[x].of(wake.is_right) <= row or planned < wake.drop)
}

pub spec fn Wetting.may_bid(
  self,
  bid: Bid,
  bar: Bar,
  tones: [u8],
  planned: [u32],
  row: Int,
) -> Bool {
  x = bid.column
  x < min(min(@width(), bar.columns.size), min(tones.size, planned.size))
    and bid.due_row == @due_rows[x].of(bid.wake.is_right)
    and @may_wake(bid.wake, bar, x, tones[x], planned[x], row)
}

// This nozzle has a bid if it could fire but for the room.
spec fn Wetting.has_bid(
  self,
  bids: [Bid],
  ink: Int,
  bar: Bar,
  x: Int,
  is_right: Bool,
  tone: Int,
  planned: u32,
  row: Int,
) -> Bool {
  require 0 <= x < min(@width(), bar.columns.size)

  not @could_fire(bar, x, is_right, tone, planned, u32.max_value(), row) or any bid in bids {
    bid.ink == ink and bid.column == x and bid.wake.is_right == is_right
  }
}

pub spec fn Wetting.has_bids(
  self,
  bids: [Bid],
  ink: Int,
  bar: Bar,
  tones: [u8],
  planned: [u32],
  row: Int,
) -> Bool {
  @is_over(bar)
    and tones.size == bar.columns.size
    and planned.size == tones.size
    and every x in 0..@width() {
      @has_bid(bids, ink, bar, x, false, tones[x], planned[x], row)
        and @has_bid(bids, ink, bar, x, true, tones[x], planned[x], row)
    }
}

// The wake at column x is the first of its nozzles that could fire, if either could.
pub spec fn Wetting.is_wake(
  self,
  wake: Wake,
  bar: Bar,
  x: Int,
  tone: Int,
  planned: u32,
  room: Int,
  row: Int,
) -> Bool {
  require 0 <= x < min(@width(), bar.columns.size)

  left = @could_fire(bar, x, false, tone, planned, room, row)
  right = @could_fire(bar, x, true, tone, planned, room, row)
  (wake.drop == 0 or @may_wake(wake, bar, x, tone, planned, row))
    and (not left or (wake.drop > 0 and (not wake.is_right or @due_rows[x].goes_first(true))))
    and (not right or (wake.drop > 0 and (wake.is_right or @due_rows[x].goes_first(false))))
}

pub spec fn Wetting.has_wakes(self, bar: Bar, planned: [u32], row: Int) -> Bool {
  @is_over(bar)
    and planned.size == bar.columns.size
    and @tones.size == planned.size
    and @offered.size == planned.size
    and every x, wake in @wakes {
      @is_wake(wake, bar, x, @tones[x], planned[x], @offered[x], row)
    }
}

pub spec fn Wetting.has_setup_of(self, other: Wetting) -> Bool {
  @idle_limit == other.idle_limit
    and @max_arrears == other.max_arrears
    and @width() == other.width()
}

pub spec fn Wetting.has_wakes_of(self, other: Wetting) -> Bool {
  @has_setup_of(other)
    and @wakes == other.wakes
    and @tones == other.tones
    and @offered == other.offered
}

pub spec fn Wetting.has_counts_of(self, other: Wetting) -> Bool {
  @has_setup_of(other) and @due_rows == other.due_rows and @accounts == other.accounts
}

// Each nozzle that fired in this row is next due after a rest of the idle limit. The rest are due
// when they were.
pub spec fn Wetting.has_counted(
  self,
  before: Wetting,
  bar: Bar,
  heads: [u32],
  codes: [Code],
  row: Int,
) -> Bool {
  @width() == before.width() and @is_over(bar) and every x in 0..@width() {
    column = bar.columns[x]
    next = row + @idle_limit + 1
    @due_rows[x].left
        == (if code_at(heads, codes, column.head, x) != 0 { next } else { before.due_rows[x].left })
      and @due_rows[x].right
        == (if code_at(heads, codes, column.head + 1, x) != 0 {
          next
        } else {
          before.due_rows[x].right
        })
  }
}

// If this nozzle could fire, it did, or else its partner did, and had the better claim.
pub spec fn Wetting.is_served(
  self,
  bar: Bar,
  x: Int,
  is_right: Bool,
  tone: Int,
  planned: u32,
  room: Int,
  row: Int,
  heads: [u32],
  codes: [Code],
) -> Bool {
  require 0 <= x < min(@width(), bar.columns.size)

  head = bar.columns[x].head
  not @could_fire(bar, x, is_right, tone, planned, room, row)
    or code_at(heads, codes, head + Int(is_right), x) != 0
    or (code_at(heads, codes, head + Int(not is_right), x) != 0
      and @due_rows[x].goes_first(not is_right))
}

// Every count is under the idle limit, as a job begins.
pub spec fn Wetting.is_fresh(self) -> Bool {
  every due in @due_rows { 0 < due.left <= @idle_limit and 0 < due.right <= @idle_limit }
}

spec fn Account.can_afford(self, column: Column, planned: u32, wake: Wake, most: Int) -> Bool {
  0 <= @arrears <= most
    and if wake.drop > 0 and column.is_too_dark_for(wake.is_right, planned) {
      @arrears + planned - column.handover <= most
    }
}
