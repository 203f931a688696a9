// Keeps one ink's nozzles from drying, by having each fire once it has rested for the idle limit.
//
// Those drops are made up for down their own columns, by changing the amounts that the diffusion
// aims at. If it took them as errors, they would spread from a pale area into a darker one.

part specs/wetting

import ./advance { Advance }
import ./bar { Bar, Code, Column, whole_share }
import ./packing { code_at }
import ./printer { max_count }
import ./scatter { early_row, is_hatched, most_early, phase_of }
import ./wakes { Bid, DueRow, Wake, lot_of, wake_at }

// The row in which each of a column's nozzles is due, so the earlier one has the higher count.
pub data DueRows { left: DueRow, right: DueRow }

// How far a column's aims have strayed from its plan.
data Account {
  advance: Advance,
  // What the lesser of two ill matched nozzles has failed to lay, and its partner will make up.
  arrears: Int = 0,
  // A bit for each of the last 64 rows, which is set if it was bare.
  bare_rows: u64 = u64.max_value(),
}

// With no idle limit, it has no columns to look after, and so it changes nothing.
pub type Wetting {
  pub readonly idle_limit: u16,
  // The farthest that a lesser nozzle may put its column behind. That leaves half of the
  // allowance for chance to the diffusion's own lag.
  pub readonly max_arrears: Int,
  // These have an item for each column.
  pub readonly due_rows: List<DueRows>,
  accounts: List<Account>,
  // These save reading most accounts from memory. The first has each one's `least`. One that's
  // settled needn't hear of a spot that's dark enough, and has no wake.
  leasts: List<u32>,
  is_settled: List<Bool>,
  // The current row's wake at each column.
  pub readonly wakes: List<Wake>,
  // The tones and the room that the wakes were chosen by.
  pub readonly tones: ProofOnly<List<u8>> = proof_only([]),
  pub readonly offered: ProofOnly<List<u32>> = proof_only([]),
}
  claim @width() <= max_count and @accounts.size == @width()
  claim @wakes.size == @width()
  claim @leasts.size == @width() and @is_settled.size == @width()
  claim 0 <= @max_arrears <= 1 << 35
  claim every account in @accounts { 0 <= account.arrears <= @max_arrears }

pub spec fn Wetting.width(self) -> Int { @due_rows.size }

pub fn DueRows.of(self, is_right: Bool) -> DueRow {
  if is_right { @right } else { @left }
}

// `step` is the most that two successive drop sizes differ by. `ink` only varies the counts, so
// that inks with the same limit don't fire at the same spots.
pub fn Wetting.new(bar: Bar, idle_limit: u16, step: u32, ink: Size) -> Wetting {
  claim result.idle_limit == idle_limit and result.is_over(bar) and result.is_fresh()
  claim result.max_arrears == 6 * step

  width = if idle_limit == 0 { 0 } else { bar.columns.size }
  accounts =
    List.filled_by(width, x => Account { advance: Advance(bar, bar.columns[x], idle_limit) })
  Wetting {
    idle_limit,
    max_arrears: 6 * Int(step),
    due_rows: List.filled_by(width, x => first_due_rows(idle_limit, x, ink)),
    leasts: accounts.map(account => account.advance.least),
    accounts,
    is_settled: List.filled(width, false),
    wakes: List.filled(width, Wake {}),
  }
}

fn first_due_rows(idle_limit: u16, x: Size, ink: Size) -> DueRows {
  proved require idle_limit > 0
  claim 0 < result.left <= idle_limit and 0 < result.right <= idle_limit

  DueRows {
    left: idle_limit - ((Int(phase_of(x, false, ink)) * idle_limit) >> 32),
    right: idle_limit - ((Int(phase_of(x, true, ink)) * idle_limit) >> 32),
  }
}

// Adds a bid for each nozzle that would fire in this row if it had room.
pub fn Wetting.add_bids(
  self,
  bar: Bar,
  tones: [u8],
  planned: [u32],
  owed: [Int],
  row: Size,
  ink: Size,
  edit bids: List<Bid>,
) {
  proved require @is_over(bar) and tones.size == bar.columns.size
  proved require planned.size == tones.size and owed.size == tones.size
  claim every bid in old bids { bids.has(bid) }
  claim every bid in bids {
    (old bids).has(bid) or (bid.ink == ink and @may_bid(bid, bar, tones, planned, row))
  }

  claim @has_bids(bids, ink, bar, tones, planned, row)

  horizon = row + most_early(@idle_limit)
  for x, due in @due_rows {
    invariant every bid in old bids { bids.has(bid) }
    invariant every bid in bids {
      (old bids).has(bid) or (bid.ink == ink and @may_bid(bid, bar, tones, planned, row))
    }

    invariant every done in 0..x {
      @has_bid(bids, ink, bar, done, false, tones[done], planned[done], row)
        and @has_bid(bids, ink, bar, done, true, tones[done], planned[done], row)
    }

    if tones[x] == 0 and planned[x] == 0 { continue }

    // A tone that asks for two drops in each rest gets enough of them from the diffusion.
    latest = if planned[x] < 2 * Int(@leasts[x]) { horizon } else { row }
    if due.left <= latest {
      @add_bid(bar, x, false, planned[x], owed[x], row, ink, edit bids)
    }

    if bar.columns[x].right > 0 and due.right <= latest {
      @add_bid(bar, x, true, planned[x], owed[x], row, ink, edit bids)
    }
  }
}

// Adds a bid for a nozzle that's due, or that may fire early to scatter a wash's drops.
inline fn Wetting.add_bid(
  self,
  bar: Bar,
  x: Size,
  is_right: Bool,
  planned: u32,
  owed: Int,
  row: Size,
  ink: Size,
  edit bids: List<Bid>,
) {
  proved require x < @width() <= bar.columns.size

  due_row = @due_rows[x].of(is_right)
  drop = @drop_for(bar, x, is_right, planned)

  // If the diffusion is owed ink, the spot may be crowded, and inks that fired early in their fixed
  // slots wouldn't share it fairly.
  is_ready = due_row <= row
    or (planned < drop
      and owed < drop / 4
      and early_row(due_row, phase_of(x, is_right, ink), @idle_limit) <= row
      and not is_hatched(@accounts[x].bare_rows))

  if drop > 0 and is_ready {
    wake = Wake { drop, is_right }
    bids.push(Bid { ink, column: x, due_row, wake, lot: lot_of(x, row, ink) })
  }
}

// Returns the smallest drop of a nozzle over column x, or 0 if it's dead, or would put the column
// too far behind its plan.
fn Wetting.drop_for(self, bar: Bar, x: Size, is_right: Bool, planned: u32) -> u32 {
  proved require x < @width() <= bar.columns.size

  column = bar.columns[x]
  leeway = @max_arrears - @accounts[x].arrears
  if column.is_too_dark_for(is_right, planned) and planned - column.handover > leeway { return 0 }

  u32(bar.drops.picoliters[1]) * column.strength(is_right)
}

// Returns a row with no wakes yet, for those that are granted to go in.
pub fn Wetting.blank_wakes(self) -> List<Wake> {
  claim result.size == @width() and every wake in result { wake.drop == 0 }

  List.filled(@wakes.size, Wake {})
}

// Takes the wakes that were granted for a row of tones, each of which was judged by the room that's
// `offered` at its column.
pub fn Wetting.wake(
  edit self,
  take wakes: List<Wake>,
  tones: ProofOnly<List<u8>>,
  offered: ProofOnly<List<u32>>,
) {
  proved require wakes.size == @width()
  claim @has_counts_of(old self) and @wakes == old wakes and @tones == tones and @offered == offered

  @wakes = wakes
  @tones = tones
  @offered = offered
}

// Sets the row's aims, and returns how much more they are than its plan.
pub fn Wetting.aim(
  edit self,
  bar: Bar,
  planned: [u32],
  capacities: [u32],
  edit aims: [u32],
) -> Int {
  proved require @is_over(bar) and planned.size == bar.columns.size
  proved require capacities.size == planned.size and aims.size == planned.size
  proved require every x, wake in @wakes {
    planned[x] <= capacities[x]
      and @accounts[x].can_afford(bar.columns[x], planned[x], wake, @max_arrears)
  }

  claim @has_wakes_of(old self) and @due_rows == old @due_rows
  claim result == aims.sum() - planned.sum()
  claim every x, aim in aims {
    aim >= wake_at(@wakes, x) and (planned[x] > 0 or aim == wake_at(@wakes, x))
  }

  aims.copy_from(planned)
  var added = 0
  for x, wake in @wakes {
    amount = planned[x]
    if @is_settled[x] and amount >= @leasts[x] and wake.drop == 0 { continue }

    aims[x] = @accounts[x].aim(bar.columns[x], amount, capacities[x], wake)
    @is_settled[x] = @accounts[x].is_settled()
    added += Int(aims[x]) - amount
  }

  added
}

fn Account.is_settled(self) -> Bool { @arrears == 0 and @bare_rows == 0 and @advance.is_settled() }

// `capacity` is the most that the column can lay.
fn Account.aim(edit self, column: Column, planned: u32, capacity: u32, wake: Wake) -> u32 {
  proved require planned <= capacity and @can_afford(column, planned, wake, 1 << 35)
  claim result >= wake.drop and (planned > 0 or result == wake.drop)
  claim every most: Int {
    if (old self).can_afford(column, planned, wake, most) { 0 <= @arrears <= most }
  }

  @bare_rows = (@bare_rows <<% 1) | u64(Int(planned == 0))
  @advance.move_to(planned, wake.drop.saturating_sub(planned))
  if planned == 0 or planned < wake.drop { return wake.drop }

  if wake.drop > 0 and column.is_too_dark_for(wake.is_right, planned) {
    // What it fails to lay first makes up for any advance.
    short = planned - column.handover
    @arrears += short - @advance.repay(planned, short)
    return max(column.handover, wake.drop)
  }

  // With an aim of 0, the diffusion would take the spot for bare, and abandon what it's owed.
  aim = planned - @advance.repay(planned, planned - max(wake.drop, 1))

  // The better nozzle catches up in the spots that are its alone, and at most doubles them.
  if @arrears > 0 and planned > column.handover {
    extra = min(@arrears, min(planned, capacity - planned))
    @arrears -= extra
    return u32(aim + extra)
  }

  aim
}

// Starts the count again for each nozzle that fired in this row.
pub fn Wetting.note_drops(edit self, bar: Bar, heads: [u32], codes: [Code], row: Size) {
  proved require @is_over(bar) and heads.size == bar.columns.size and codes.size == heads.size
  claim @has_wakes_of(old self) and @has_counted(old self, bar, heads, codes, row)

  next = row + @idle_limit + 1
  for x, edit due in @due_rows {
    // Whether a spot has a drop is too hard to predict for a branch.
    fired = if codes[x] == 0 { -1 } else { Int(heads[x]) }
    head = Int(bar.columns[x].head)
    due = DueRows {
      left: if fired == head { next } else { due.left },
      right: if fired == head + 1 { next } else { due.right },
    }
  }
}

// A spot that's too pale gets all of its ink from wakes, as long as those are on time. So once the
// row is placed, this excuses such a spot if its `largest` drop that fitted was less than its aim.
pub fn Wetting.excuse(
  self,
  bar: Bar,
  planned: [u32],
  aims: [u32],
  largest: [u32],
  row: Size,
  edit is_excused: [Bool],
) {
  proved require @is_over(bar) and planned.size == bar.columns.size and aims.size == planned.size
  proved require largest.size == planned.size and is_excused.size == planned.size

  is_excused[..@leasts.size].fill(false)
  for x, least in @leasts {
    if planned[x] >= least or largest[x] >= aims[x] { continue }
    (due, share) = (@due_rows[x], bar.columns[x].right_share)
    is_excused[x] = (due.left > row or share == whole_share) and (due.right > row or share == 0)
  }
}

// Returns the diffusion's lags, which are behind the aims, as lags behind the plan. None leads by
// more than `most_lead`.
pub fn Wetting.lags(self, behind_aims: [Int], most_lead: Int) -> List<Int> {
  proved require behind_aims.size >= @width() and 0 <= most_lead <= 1 << 40
  proved require every lag in behind_aims { lag >= -most_lead }
  claim result.size == behind_aims.size and every lag in result { lag >= -most_lead }

  var lags = copy behind_aims
  for x, account in @accounts { lags[x] = max(lags[x] - account.advance.amount, -most_lead) }

  lags
}
