// The ink that one column's wakes have laid ahead of its plan, and that later spots go without.
//
// A plan is too pale if it doesn't ask for the drops that keep the column's nozzles wet, so it can
// never make up for them. A pale area is a run of rows that are bare or too pale. There are three
// rules for who pays:
//
// - A tone pays for its own advance, so that it keeps its average.
// - A darker tone is spared a paler one's, so that a line or a speck doesn't vanish.
// - A pale area's advance is written off, so that it doesn't lighten what follows.

import ./bar { Bar, Column, whole_share }

type Amount = Int where 0 <= it <= 1 << 35
type OneEach = Int where 0 <= it <= 1 << 33
type AreaRows = u8 where it <= most_area_rows

// A pale area has this many rows, or as many as the idle limit. Fewer may be mere specks.
const most_area_rows = 8

// Grain loses one part in this many in each row, so it takes about a dozen rows to halve. Under
// this many femtoliters it can fade no further, and is as good as gone.
const grain_fade = 16

// A tone that's spared still gives up one part in this many of its plan. That's too little to see,
// and works the advance off in the end.
const spared_part = 32

// Tones that are dark enough never lead by more than this many drops of each nozzle: one that
// they're spared, the latest, and one for firing early.
const most_drops_ahead = 3

// How a spot that isn't bare compares with the ones before it in its column.
type Change =
  // It's too pale, but it's too soon to call that a pale area.
  | pale_speck
  | pale_area
  // It's dark enough, and begins a tone that's over twice as dark as the last.
  | darker
  // It's dark enough, and begins any other tone.
  | new_tone
  | same_tone

pub type Advance {
  pub readonly amount: Amount = 0,
  // The part of that which the current tone is spared, since it's a paler one's.
  spared: Amount = 0,
  // A smallest drop of each nozzle that can fire.
  one_each: OneEach,
  // The palest plan that asks for that much in each rest. A paler one is too pale.
  pub readonly least: u32,
  // The plan with which the current tone began.
  tone: u32 = 0,
  // The darkest plan that too pale a tone has lately risen to.
  grain: u32 = 0,
  // How many rows running have been bare or too pale, up to `area_rows`.
  pale_rows: AreaRows,
  area_rows: AreaRows,
}

pub fn Advance.new(bar: Bar, column: Column, idle_limit: u16) -> Advance {
  proved require idle_limit > 0

  left = if column.right_share < whole_share { Int(column.left) } else { 0 }
  right = if column.right_share > 0 { Int(column.right) } else { 0 }
  one_each = bar.drops.picoliters[1] * (left + right)
  least = u32(one_each.ceil_div(Int(idle_limit) + 1))
  area_rows = u8(min(idle_limit, most_area_rows))

  // It's bare before the tile.
  Advance { one_each, least, pale_rows: area_rows, area_rows }
}

// It has nothing to make up for, and remembers no spot that was too pale.
pub fn Advance.is_settled(self) -> Bool { @amount == 0 and @pale_rows == 0 and @grain < grain_fade }

// Moves on to the column's next spot, where a wake lays `extra` more than is planned.
pub fn Advance.move_to(edit self, planned: u32, extra: u32) {
  follows_area = @pale_rows >= @area_rows
  @count_row(planned)
  if planned == 0 { return }

  // This is a shortcut for most spots, where nothing below would change but the tone.
  if @amount == 0 and extra == 0 and planned >= @least {
    @tone = planned
    return
  }

  if follows_area and @stands_out(planned) { @write_off() }
  most = @most_ahead(follows_area)
  change = @change_at(planned, follows_area)
  match change {
    // What follows a speck may be darker, so it's spared until it's sure to be a pale area.
    :darker | :pale_speck => @spare()
    // Once the area has a wake of its own, the advance is its own too.
    :pale_area => if extra > 0 { @spared = 0 }
    :new_tone => @spared = 0
    :same_tone => {}
  }

  if change is not :same_tone { @begin_tone(planned) }
  @amount = min(@amount + extra, most)
}

fn Advance.count_row(edit self, planned: u32) {
  @pale_rows = if planned < @least { min(@pale_rows + 1, @area_rows) } else { 0 }
  @grain -= @grain / grain_fade
}

// It's over twice as dark as a tone that's too pale, and isn't just more of that tone's grain.
fn Advance.stands_out(self, planned: u32) -> Bool {
  @tone < @least and planned > 2 * Int(max(@tone, @grain))
}

fn Advance.write_off(edit self) {
  @amount = 0
  @spared = 0
}

// A pale area will never make up for its advance, so it hands on only one drop of each nozzle.
fn Advance.most_ahead(self, follows_area: Bool) -> Int {
  if follows_area and @spared == 0 { @one_each } else { most_drops_ahead * @one_each }
}

// A tone lasts until it's more than doubled or halved, or has nothing left to make up for.
fn Advance.change_at(self, planned: u32, follows_area: Bool) -> Change {
  if planned < @least {
    return if follows_area { :pale_area } else { :pale_speck }
  }

  if planned > 2 * Int(@tone) { return :darker }
  if @amount == 0 or 2 * Int(planned) < @tone { :new_tone } else { :same_tone }
}

// If it were all spared, a wash with many darker spots would never make up for it.
fn Advance.spare(edit self) { @spared = min(@amount, @one_each) }

// A rise from one tone that's too pale to another is grain.
fn Advance.begin_tone(edit self, planned: u32) {
  if 0 < @tone < planned < @least { @grain = max(@grain, planned) }
  @tone = planned
}

// Returns how much of its plan a spot goes without, up to `most`.
pub fn Advance.repay(edit self, planned: u32, most: u32) -> u32 {
  claim result <= most

  if @amount == 0 { return 0 }

  // A line would vanish if it made up for a paler tone's drop at once. For the part that it isn't
  // spared, it gives up no more than half of its plan, unless its average needs more.
  share = if @spared == 0 {
    Int(planned)
  } else {
    max(planned / spared_part, min(@amount - @spared, max(planned / 2, 2 * Int(@least))))
  }

  repaid = min(@amount, min(share, most))
  @amount -= repaid
  @spared = min(@spared, @amount)
  u32(repaid)
}
