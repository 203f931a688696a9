// A bar is the row of heads that prints one ink. This module lays it over the tile's columns, and
// decides how two heads share the columns where they overlap.

import ./printer { Ink, max_drop_sizes }

// A firing code: 0 for no drop, and then the ink's drop sizes from the smallest up.
pub type Code = u8 where it <= max_drop_sizes

// A fraction of a column's rows, in 65,536ths.
pub const whole_share = 1 << 16
pub type Share = u32 where it <= whole_share

// A head, and the column that its first nozzle is over. That's negative in the margin.
pub data PlacedHead { first_column: Int, strengths: List<u16> }

pub data Nozzle { head: Size, strength: u16 }

// The nozzles over one column. Outside an overlap, both are the same one.
pub data Column { left: Nozzle, right: Nozzle, right_share: Share }

pub type Bar {
  // Each firing code's drop, in picoliters, so it begins with 0.
  pub readonly drops: List<u16>,
  pub readonly heads: List<PlacedHead>,
  pub readonly columns: List<Column>,
}

// The ink has to have passed `Printer.check` for this width.
pub fn Bar.new(ink: Ink, width: Size) -> Bar {
  heads = place_heads(ink)
  var columns = List<Column>(), head = 0
  for x in 0..width {
    while x >= heads[head].end_column() { head += 1 }
    columns.push(column_at(heads, head, x))
  }

  var drops: List<u16> = [0]
  drops.extend(ink.drop_picoliters)
  Bar { drops, heads, columns }
}

fn place_heads(ink: Ink) -> List<PlacedHead> {
  var heads = List<PlacedHead>(), end = -Int(ink.margin)
  for head in ink.heads {
    first_column = end - head.overlap
    heads.push(PlacedHead { first_column, strengths: head.strengths })
    end = first_column + head.strengths.size
  }

  heads
}

fn PlacedHead.end_column(self) -> Int { @first_column + @strengths.size }

fn nozzle_at(heads: [PlacedHead], head: Size, x: Size) -> Nozzle {
  Nozzle { head, strength: heads[head].strengths[x - heads[head].first_column] }
}

// `head` is the first one that covers column x.
fn column_at(heads: [PlacedHead], head: Size, x: Size) -> Column {
  left = nozzle_at(heads, head, x)
  if head + 1 == heads.size or x < heads[head + 1].first_column {
    return Column { left, right: left, right_share: 0 }
  }

  // One head fades out as the other fades in. Weighting that by strength leans on the better
  // nozzle, and gives a dead one no share at all.
  right = nozzle_at(heads, head + 1, x)
  left_weight = (heads[head].end_column() - x) * left.strength
  right_weight = (x - heads[head + 1].first_column + 1) * right.strength
  Column { left, right, right_share: share_of(right_weight, left_weight + right_weight) }
}

fn share_of(part: Int, whole: Int) -> Share {
  if part == 0 { 0 } else { u32(i128(part) * whole_share / whole) }
}

// Returns the nozzle whose turn it is, given a number that's evenly spread over the rows.
pub fn Column.nozzle(self, turn: u16) -> Nozzle {
  if turn < @right_share { @right } else { @left }
}

// Returns the most that two successive drop sizes differ by, in femtoliters, for any nozzle.
pub fn Bar.widest_step(self) -> u32 {
  var step: u16 = 0, strength: u16 = 0
  for code in 1..@drops.size { step = max(step, @drops[code] - @drops[code - 1]) }
  for column in @columns {
    strength = max(strength, max(column.left.strength, column.right.strength))
  }

  u32(step) * strength
}
