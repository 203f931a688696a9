// The order in which the inks take their turns in a row.
//
// Amounts that fit the limit can still round to drops that don't, and then the inks that go last
// get less. So the inks sit in a circle, and each goes first in one pair of rows, whose second row
// has the order backward. After such a round, each has had every place twice.
//
// But if only some of them are at a spot, one that sits between two of those is seldom last. So
// they change seats for each round. Any fixed pattern of seats would fall in step with the drops.

import random

// The inks choose their drops for this many columns at a time.
pub const strip_width = 8

pub spec fn turn_of(ink: Int, order: [Size]) -> Int {
  order.find_where(each => each == ink) else -1
}

// Each ink has one turn.
pub spec fn is_order(order: [Size], inks: Int) -> Bool {
  order.size == inks
    and (every ink in 0..inks {
      0 <= turn_of(ink, order) < inks and order[turn_of(ink, order)] == ink
    })
    and every turn, ink in order { ink < inks and turn_of(ink, order) == turn }
}

pub fn order_for(inks: Size, row: Size) -> List<Size> {
  claim is_order(result, inks)

  if inks == 0 { return [] }

  // Up to three inks all sit side by side.
  var seats = List<Size>.filled_by(inks, ink => ink), rng = random.new(u64(row / 2 / inks))
  if inks > 3 { rng.shuffle(edit seats) }

  first = row / 2 % inks
  var order = seats[first..] + seats[..first]
  if row % 2 == 1 { order.reverse() }
  order
}
