// A bar is the row of heads that prints one ink. This module lays it over the tile's columns, and
// decides how two heads share the columns where they overlap.

import ./printer { Ink, max_count, max_drop_sizes }

// A firing code: 0 for no drop, and then the ink's drop sizes from the smallest up.
pub type Code = u8 where it <= max_drop_sizes

// A fraction of a column's rows, in 65,536ths.
pub const whole_share = 1 << 16
pub type Share = u32 where it <= whole_share

// A head, and the column that its first nozzle is over. That's negative in the margin.
pub data PlacedHead { first_column: FirstColumn, strengths: List<u16> }
pub type FirstColumn = Int where -(1 << 32) <= it <= max_count * max_count

// The nozzles over one column. `left` is the strength of the one in `head`, and `right` of the one
// in the next head. Outside an overlap, that has no strength and no share.
pub data Column {
  head: u32,
  left: u16,
  right: u16,
  right_share: Share = 0,
  // A spot whose plan is over `handover` goes to the nozzle with the larger drops, out of turn.
  handover: u32 = u32.max_value(),
  is_right_larger: Bool = false,
  is_ill_matched: Bool = false,
}

// Each firing code's drop from a normal nozzle. That's 0 for code 0, and for those after the last.
pub data DropTable { picoliters: [u16; 16], last_code: Code }

pub type Bar {
  pub readonly drops: DropTable,
  pub readonly heads: List<PlacedHead>,
  pub readonly columns: List<Column>,
}
  claim @drops.picoliters[0] == 0 and @drops.are_rising()
  claim every code in @drops.last_code + 1..16 { @drops.picoliters[code] == 0 }
  claim @heads.size <= max_count and @columns.size <= max_count
  claim every x, column in @columns { column.is_over(@heads, x) }

pub spec fn DropTable.are_rising(self) -> Bool {
  every code in 0..Int(@last_code) { @step_after(code) > 0 }
}

pub spec fn DropTable.step_after(self, code: Int) -> Int {
  require 0 <= code < @last_code

  @picoliters[code + 1] - @picoliters[code]
}

// The strength of a head's nozzle over column x, or 0 if it has none there.
pub spec fn strength_over(heads: [PlacedHead], head: Int, x: Int) -> Int {
  claim 0 <= result <= 65_535

  if 0 <= head < heads.size and 0 <= x - heads[head].first_column < heads[head].strengths.size {
    heads[head].strengths[x - heads[head].first_column]
  } else {
    0
  }
}

// These are all of the nozzles over column x.
pub spec fn Column.is_over(self, heads: [PlacedHead], x: Int) -> Bool {
  @head < heads.size
    and @left == strength_over(heads, @head, x)
    and @right == strength_over(heads, @head + 1, x)
    and every head in 0..heads.size {
      @head <= head <= @head + 1 or strength_over(heads, head, x) == 0
    }
}

// Each head begins no earlier than the one before it, ends no earlier, and leaves no gap. It's
// clear of all the others.
spec fn are_in_line(heads: [PlacedHead]) -> Bool {
  heads.size <= max_count and every i, head in heads {
    head.strengths.size <= max_count
      and (i == 0 or head.first_column <= heads[i - 1].end())
      and every j in 0..i {
        heads[j].first_column <= head.first_column
          and heads[j].end() <= head.end()
          and (j == i - 1 or heads[j].end() <= head.first_column)
      }
  }
}

spec fn PlacedHead.end(self) -> Int { @first_column + @strengths.size }

// These are the caller's heads, where the caller said that they are.
pub spec fn are_heads_of(heads: [PlacedHead], ink: Ink) -> Bool {
  heads.size == ink.heads.size and every i, head in heads {
    head.strengths == ink.heads[i].strengths
      and head.first_column + ink.heads[i].overlap
        == if i == 0 {
          -Int(ink.margin)
        } else {
          heads[i - 1].first_column + heads[i - 1].strengths.size
        }
  }
}

pub spec fn Bar.is_for(self, ink: Ink) -> Bool {
  are_heads_of(@heads, ink)
    and @drops.last_code == ink.drop_picoliters.size
    and every i, drop in ink.drop_picoliters { @drops.picoliters[i + 1] == drop }
}

// Two nozzles are ill matched if one can lay less than nine tenths of what the other can.
pub spec fn is_outdone(most: Int, other_most: Int) -> Bool { 10 * most < 9 * other_most }

// If it has two ill matched nozzles that can both fire, it hands over just the spots that the
// lesser can't lay. No well matched pair is marked as ill matched.
spec fn Column.hands_over(self, drops: [u16], limit: Int) -> Bool {
  left = largest_fit(drops, @left, limit)
  right = largest_fit(drops, @right, limit)
  (lesser, greater) = (min(left, right), max(left, right))
  if @is_ill_matched or (lesser > 0 and is_outdone(lesser, greater)) {
    @is_ill_matched
      and is_outdone(lesser, greater)
      and @handover == lesser
      and @is_right_larger == (right == greater)
  }
}

pub spec fn Bar.hands_over(self, drops: [u16], limit: Int) -> Bool {
  opaque

  every column in @columns { column.hands_over(drops, limit) }
}

// Each spot that's over its column's handover has the head with the larger drops.
pub spec fn Bar.has_handed_over(self, planned: [u32], heads: [u32]) -> Bool {
  opaque

  planned.size == @columns.size and heads.size == @columns.size and every x, column in @columns {
    if planned[x] > column.handover { heads[x] == column.head + Int(column.is_right_larger) }
  }
}

pub fn Bar.new(ink: Ink, width: Size, limit: u32) -> Bar {
  proved require 0 < width <= max_count and ink.can_print(width)
  claim result.is_for(ink) and result.columns.size == width
  claim result.hands_over(ink.drop_picoliters, limit)

  heads = place_heads(ink)
  var columns = List<Column>(), head = 0
  for x in 0..width {
    invariant 0 <= head < heads.size and heads[head].first_column <= x

    while x >= heads[head].end_column() { head += 1 }

    columns.push(column_at(heads, head, x, ink.drop_picoliters, limit))
  }

  var drops = DropTable { picoliters: [0; 16], last_code: u8(ink.drop_picoliters.size) }
  for index, drop in ink.drop_picoliters { drops.picoliters[index + 1] = drop }

  Bar { drops, heads, columns }
}

fn place_heads(ink: Ink) -> List<PlacedHead> {
  proved require ink.has_sound_heads(1)
  claim are_heads_of(result, ink) and are_in_line(result)
  claim result.size > 0 and result[0].first_column <= 0
  claim result[result.size - 1].end() == ink.end_of(result.size)

  var heads = List<PlacedHead>(), end = -Int(ink.margin)
  for index, head in ink.heads {
    invariant heads.size == index and end == ink.end_of(index)

    first_column = end - head.overlap
    heads.push(PlacedHead { first_column, strengths: head.strengths })
    end = first_column + head.strengths.size
  }

  heads
}

fn PlacedHead.end_column(self) -> Int { @first_column + @strengths.size }

fn strength_at(heads: [PlacedHead], head: Size, x: Size) -> u16 {
  proved require head < heads.size and heads[head].first_column <= x < heads[head].end()

  heads[head].strengths[x - heads[head].first_column]
}

// `head` is the first one that covers column x.
fn column_at(heads: [PlacedHead], head: Size, x: Size, drops: [u16], limit: u32) -> Column {
  proved require are_in_line(heads) and head < heads.size
  proved require heads[head].first_column <= x < heads[head].end()
  proved require head == 0 or heads[head - 1].end() <= x
  claim result.is_over(heads, x) and result.hands_over(drops, limit)

  left = strength_at(heads, head, x)
  if head + 1 == heads.size or x < heads[head + 1].first_column {
    return Column { head: u32(head), left, right: 0 }
  }

  right = strength_at(heads, head + 1, x)
  left_most = largest_drop(drops, left, limit)
  right_most = largest_drop(drops, right, limit)

  // One head fades out as the other fades in. Weighting that by strength leans on the better
  // nozzle. One that's dead, or has no drop that fits, gets no share at all.
  left_weight = if left_most == 0 { 0 } else { (heads[head].end_column() - x) * left }
  right_weight = if right_most == 0 { 0 } else { (x - heads[head + 1].first_column + 1) * right }

  // A spot only chooses between the two drops around its plan, so a nozzle can't always make up for
  // turns in which its partner fell short. It can if the two are well matched, and the partner
  // reaches its second largest drop.
  is_right_larger = right_most > left_most
  (lesser, greater) = (min(left_most, right_most), max(left_most, right_most))
  second = largest_drop(drops, if is_right_larger { right } else { left }, u32(max(greater - 1, 0)))
  is_ill_matched = are_ill_matched(u32(left_most), u32(right_most))
  can_make_up = lesser >= second and not is_ill_matched
  Column {
    head: u32(head),
    left,
    right,
    right_share: share_of(right_weight, left_weight + right_weight),
    handover: if can_make_up { u32.max_value() } else { u32(lesser) },
    is_right_larger,
    is_ill_matched,
  }
}

// Judges two nozzles by their largest drops that fit. If they're ill matched, the better one prints
// the darkest tones alone. Otherwise a solid fades from one into the other.
pub fn are_ill_matched(left_most: u32, right_most: u32) -> Bool {
  10 * Int(min(left_most, right_most)) < 9 * Int(max(left_most, right_most))
}

// The largest drop of this nozzle's that's within the limit, or 0.
pub spec fn largest_fit(drops: [u16], strength: Int, limit: Int) -> Int {
  claim result == 0 or (0 < result <= limit and any drop in drops { result == drop * strength })
  claim every drop in drops { drop * strength <= result or drop * strength > limit }

  last = drops.last() else return 0
  others = largest_fit(drops[..drops.size - 1], strength, limit)
  if others < last * strength <= limit { last * strength } else { others }
}

pub fn largest_drop(drops: [u16], strength: u16, limit: u32) -> Int {
  claim result == largest_fit(drops, strength, limit) and 0 <= result <= limit

  var largest = 0
  for drop in drops {
    if Int(drop) * strength <= limit { largest = max(largest, Int(drop) * strength) }
  }

  largest
}

fn share_of(part: Int, whole: Int) -> Share {
  proved require 0 <= part <= whole

  if part == 0 { 0 } else { u32(i128(part) * whole_share / whole) }
}

// Says whose turn it is, given a number that's evenly spread over the rows, and the spot's plan.
pub fn Column.is_right_turn(self, turn: u16, planned: u32) -> Bool {
  if planned > @handover { @is_right_larger } else { turn < @right_share }
}

pub fn Column.strength(self, is_right: Bool) -> u16 {
  if is_right { @right } else { @left }
}

// This nozzle is the lesser of two ill matched ones, and can't lay the spot's plan.
pub fn Column.is_too_dark_for(self, is_right: Bool, planned: u32) -> Bool {
  @is_ill_matched and is_right != @is_right_larger and planned > @handover
}

// What this nozzle's next drop after `code` adds, or 0 if that drop is over the limit.
spec fn DropTable.step_within(self, code: Int, strength: Int, limit: Int) -> Int {
  require 0 <= code < @last_code

  if @picoliters[code + 1] * strength <= limit { @step_after(code) * strength } else { 0 }
}

// Some nozzle over the tile has two successive drops within the limit that differ by this much, and
// none has two that differ by more. The smallest drop follows no drop at all.
pub spec fn Bar.has_widest_step(self, widest: Int, limit: Int) -> Bool {
  opaque

  (every code in 0..Int(@drops.last_code), head in 0..@heads.size, x in 0..@columns.size {
    @drops.step_within(code, strength_over(@heads, head, x), limit) <= widest
  })
    and (widest == 0
      or any code in 0..Int(@drops.last_code), head in 0..@heads.size, x in 0..@columns.size {
        @drops.step_within(code, strength_over(@heads, head, x), limit) == widest
      })
}

// Returns the most that two successive drops within the limit differ by, in femtoliters, for any
// nozzle.
pub fn Bar.widest_step(self, limit: u32) -> u32 {
  claim @has_widest_step(result, limit)

  var widest: u32 = 0
  for x, column in @columns {
    invariant every code in 0..Int(@drops.last_code), head in 0..@heads.size, done in 0..x {
      @drops.step_within(code, strength_over(@heads, head, done), limit) <= widest
    }

    invariant widest == 0
      or any code in 0..Int(@drops.last_code), head in 0..@heads.size, done in 0..x {
        @drops.step_within(code, strength_over(@heads, head, done), limit) == widest
      }

    widest = max(widest, @drops.widest_step(column.left, limit))
    widest = max(widest, @drops.widest_step(column.right, limit))
  }

  widest
}

fn DropTable.widest_step(self, strength: u16, limit: u32) -> u32 {
  proved require @are_rising()
  claim every code in 0..Int(@last_code) { @step_within(code, strength, limit) <= result }
  claim result == 0
    or any code in 0..Int(@last_code) { @step_within(code, strength, limit) == result }

  var widest: u32 = 0
  for code in 0..Int(@last_code) {
    larger = u32(@picoliters[code + 1]) * strength
    if larger <= limit {
      widest = max(widest, larger - u32(@picoliters[code]) * strength)
    }
  }

  widest
}
