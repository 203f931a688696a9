// The ink that one column's due nozzles have laid ahead of its plan, and that later spots go
// without. It's only written off after a pale area, which is a run of rows that are bare, or too
// pale to make up for it.

import ./bar { Bar, Column, whole_share }

type Amount = Int where 0 <= it <= 1 << 35
type OneEach = Int where 0 <= it <= 1 << 33
type AreaRows = u8 where it <= most_area_rows

// A pale area has this many rows, or as many as the idle limit. Fewer may be mere specks.
const most_area_rows = 8

pub type Advance {
  pub readonly amount: Amount = 0,
  // The part of that which the current tone is spared, since it's a paler one's.
  spared: Amount = 0,
  // A smallest drop of each nozzle that can fire.
  one_each: OneEach,
  // The palest plan that asks for that much in each rest. A paler one is too pale.
  pub readonly least: u32,
  // The plan of the current tone. That ends where it's more than doubled or halved, and at every
  // spot that's too pale.
  level: u32 = 0,
  // The darkest plan that too pale a tone has lately risen to. It fades, and keeps an area's own
  // grain from being taken for a darker tone.
  grain: u32 = 0,
  // How many rows running have been bare or too pale, up to `area_rows`.
  pale_rows: AreaRows,
  area_rows: AreaRows,
}

pub fn Advance.new(bar: Bar, column: Column, idle_limit: u16) -> Advance {
  proved require idle_limit > 0

  left = if column.right_share < whole_share { Int(column.left) } else { 0 }
  right = if column.right_share > 0 { Int(column.right) } else { 0 }
  one_each = bar.drops.picoliters[1] * (left + right)
  least = u32(one_each.ceil_div(Int(idle_limit) + 1))
  area_rows = u8(min(idle_limit, most_area_rows))

  // It's bare before the tile.
  Advance { one_each, least, pale_rows: area_rows, area_rows }
}

// It has nothing to make up for, and remembers no spot that was too pale.
pub fn Advance.is_settled(self) -> Bool { @amount == 0 and @pale_rows == 0 and @grain < 16 }

// Moves on to the column's next spot, where a due nozzle lays `extra` more than is planned.
pub fn Advance.move_to(edit self, planned: u32, extra: u32) {
  follows_area = @pale_rows >= @area_rows
  is_too_pale = planned < @least
  @pale_rows = if is_too_pale { min(@pale_rows + 1, @area_rows) } else { 0 }
  @grain -= @grain / 16
  if planned == 0 { return }

  if @amount == 0 and extra == 0 and not is_too_pale {
    @level = planned
    return
  }

  if follows_area and @level < @least and planned > 2 * Int(max(@level, @grain)) {
    @amount = 0
    @spared = 0
  }

  // Tones that are dark enough never lead by more than three drops: one that they're spared, the
  // latest, and one for firing early. A pale area will never make up for more than one.
  most = if follows_area and @spared == 0 { @one_each } else { 3 * @one_each }
  if is_too_pale {
    if 0 < @level < planned { @grain = max(@grain, planned) }

    // What follows may be darker, so it's spared until it's sure to be a pale area.
    if not follows_area { @spare() } else if extra > 0 { @spared = 0 }
    @level = planned
  } else if planned > 2 * Int(@level) {
    @spare()
    @level = planned
  } else if @amount == 0 or 2 * Int(planned) < @level {
    @spared = 0
    @level = planned
  }

  @amount = min(@amount + extra, most)
}

// If it were all spared, a wash with many darker spots would never make up for it.
fn Advance.spare(edit self) { @spared = min(@amount, @one_each) }

// Returns how much of its plan a spot goes without, up to `most`.
pub fn Advance.repay(edit self, planned: u32, most: u32) -> u32 {
  claim result <= most

  if @amount == 0 { return 0 }

  // A line would vanish if it made up for a paler tone's drop at once. It gives up too little of
  // that to see, and of the rest no more than half of its plan, unless its average needs more.
  share = if @spared == 0 {
    Int(planned)
  } else {
    max(planned / 32, min(@amount - @spared, max(planned / 2, 2 * Int(@least))))
  }

  repaid = min(@amount, min(share, most))
  @amount -= repaid
  @spared = min(@spared, @amount)
  u32(repaid)
}
