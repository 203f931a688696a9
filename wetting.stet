// Keeps one ink's nozzles from drying, by having each fire once it has rested for the idle limit.
//
// Those drops are made up for down their own columns, by changing the amounts that the diffusion
// aims at. If it took them as errors, they would spread from a pale area into a darker one.

import ./bar { Bar, Code, Column, whole_share }
import ./options { Wake }

// The row in which each of a column's nozzles is due, so the earlier one has the higher count.
pub data DueRows { left: Int, right: Int }

// How far a column's aims have strayed from its plan.
data Account {
  // The ink that due nozzles have laid ahead of the plan, and that later spots will go without.
  advance: Int = 0,
  // What the lesser of two ill matched nozzles has failed to lay, and its partner will make up.
  arrears: Int = 0,
  // The darkest recent plan. It fades an eighth of the way toward each paler one that isn't bare.
  darkest: u32 = 0,
}

pub type Wetting {
  pub readonly idle_limit: u16,
  // The farthest that a lesser nozzle may put its column behind. That leaves half of the
  // allowance for chance to the diffusion's own lag.
  max_arrears: Int,
  // These have an item for each column.
  pub readonly due_rows: List<DueRows>,
  accounts: List<Account>,
  // The nozzle that has to fire in the current row, and the amount that its drops are chosen for.
  pub readonly wakes: List<Wake>,
  pub readonly aims: List<u32>,
}

// `step` is the most that two successive drop sizes differ by. `ink` only varies the counts, so
// that inks with the same limit don't fire at the same spots.
pub fn Wetting.new(idle_limit: u16, width: Size, step: u32, ink: Size) -> Wetting {
  Wetting {
    idle_limit,
    max_arrears: 6 * Int(step),
    due_rows: List.filled_by(width, x => first_due_rows(idle_limit, x, ink)),
    accounts: List.filled(width, Account {}),
    wakes: List.filled(width, Wake {}),
    aims: List.filled(width, u32(0)),
  }
}

// Steps of the golden ratio spread the counts evenly over any few columns. An overlap's two nozzles
// begin half of the limit apart, so that neither has to wait for the other.
fn first_due_rows(idle_limit: u16, x: Size, ink: Size) -> DueRows {
  fraction = u32.wrap(x) *% 0x9E37_79B9 +% u32.wrap(ink) *% 0x6A09_E667
  DueRows {
    left: idle_limit - ((Int(fraction) * idle_limit) >> 32),
    right: idle_limit - ((Int(fraction +% 0x8000_0000) * idle_limit) >> 32),
  }
}

// Chooses the due nozzles that fire in this row, and sets their smallest drops aside from `room`.
pub fn Wetting.wake(edit self, bar: Bar, tones: [u8], planned: [u32], edit room: [u32], row: Size) {
  for x, column in bar.columns {
    due = @due_rows[x]
    @wakes[x] = Wake {}
    if row < min(due.left, due.right) or (tones[x] == 0 and planned[x] == 0) { continue }

    leeway = @max_arrears - @accounts[x].arrears
    left = if due.left <= row {
      drop_for(bar, column, false, planned[x], room[x], leeway)
    } else {
      0
    }

    right = if due.right <= row {
      drop_for(bar, column, true, planned[x], room[x], leeway)
    } else {
      0
    }

    is_right = right > 0 and (left == 0 or due.right < due.left)
    @wakes[x] = Wake { drop: if is_right { right } else { left }, is_right }
    room[x] -= @wakes[x].drop
  }
}

// Returns the smallest drop of one of a column's nozzles, or 0 if it can't fire at this spot.
// `leeway` is how much farther the column may fall behind its plan.
fn drop_for(bar: Bar, column: Column, is_right: Bool, planned: u32, room: u32, leeway: Int) -> u32 {
  if column.is_too_dark_for(is_right, planned) and planned - column.handover > leeway { return 0 }

  drop = u32(bar.drops.picoliters[1]) * column.strength(is_right)
  if drop <= room { drop } else { 0 }
}

// Gives back the room that was set aside, once it's this ink's turn.
pub fn Wetting.release(self, edit room: [u32]) {
  for x, wake in @wakes { room[x] += wake.drop }
}

// Sets the row's aims, and returns how much more they are than its plan.
pub fn Wetting.aim(edit self, bar: Bar, planned: [u32], capacities: [u32]) -> Int {
  var added = 0
  for x, amount in planned {
    @aims[x] = @accounts[x].aim(bar, bar.columns[x], amount, capacities[x], @wakes[x])
    added += Int(@aims[x]) - amount
  }

  added
}

// `capacity` is the most that the column can lay.
fn Account.aim(
  edit self,
  bar: Bar,
  column: Column,
  planned: u32,
  capacity: u32,
  wake: Wake,
) -> u32 {
  if planned == 0 { return wake.drop }

  // A darker area doesn't pay for the pale one before it. Mere grain is seldom this much darker.
  if planned > 2 * Int(@darkest) { @advance = 0 }
  @darkest = if planned < @darkest { @darkest - (@darkest - planned) / 8 } else { planned }

  if planned < wake.drop {
    @advance = min(@advance + wake.drop - planned, most_advance(bar, column, wake))
    return wake.drop
  }

  if wake.drop > 0 and column.is_too_dark_for(wake.is_right, planned) {
    @arrears += planned - column.handover
    return max(column.handover, wake.drop)
  }

  // The better nozzle catches up in the spots that are its alone, and at most doubles them.
  if @arrears > 0 and planned > column.handover {
    extra = min(@arrears, min(planned, capacity - planned))
    @arrears -= extra
    return u32(planned + extra)
  }

  // With an aim of 0, the diffusion would take the spot for bare, and abandon what it's owed.
  repaid = min(@advance, planned - max(wake.drop, 1))
  @advance -= repaid
  u32(planned - repaid)
}

// A tone that's dark enough makes up for a drop before its nozzle is due again. So a column is only
// ahead by more than a drop of each nozzle if its tone is too pale, and that much is written off.
fn most_advance(bar: Bar, column: Column, wake: Wake) -> Int {
  is_shared = 0 < column.right_share < whole_share
  if is_shared { bar.drops.picoliters[1] * (Int(column.left) + column.right) } else { wake.drop }
}

// Starts the count again for each nozzle that fired in this row.
pub fn Wetting.note_drops(edit self, bar: Bar, heads: [u32], codes: [Code], row: Size) {
  next = row + @idle_limit + 1
  for x, column in bar.columns {
    if codes[x] == 0 { continue }
    if heads[x] == column.head { @due_rows[x].left = next } else { @due_rows[x].right = next }
  }
}

// Returns the diffusion's lags, which are behind the aims, as lags behind the plan. None leads by
// more than `most_lead`.
pub fn Wetting.lags(self, behind_aims: [Int], most_lead: Int) -> List<Int> {
  List.filled_by(behind_aims.size, x => max(behind_aims[x] - @accounts[x].advance, -most_lead))
}
