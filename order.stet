// The orders in which the inks take their turns: one to choose drops, and one to shift ink.
//
// Amounts that fit the limit can still round to drops that don't, and then the inks that go last
// get less. So the inks sit in a circle, and each goes first in one pair of steps, whose second
// step has the order backward. After such a round, each has had every place twice.
//
// But if only some of them are at a spot, one that sits between two of those is seldom last. So
// they change seats for each round, and it takes many rounds for that to even out. If a whole row
// took one step, each round would print as a band. So each strip of a row is at a different step.

import random

// The inks choose their drops for this many columns at a time.
pub const strip_width = 8

// Each strip takes a step in each row, and is this many ahead of the strip on its left. So any 24
// rows of 200 columns have each step of the cycle once.
const lead = 24
const cycle = lead * 200 / strip_width

pub spec fn turn_of(ink: Int, order: [Size]) -> Int {
  order.find_where(each => each == ink) else -1
}

// Each ink has one turn.
pub spec fn is_order(order: [Size], inks: Int) -> Bool {
  order.size == inks
    and (every ink in 0..inks {
      0 <= turn_of(ink, order) < inks and order[turn_of(ink, order)] == ink
    })
    and every turn, ink in order { ink < inks and turn_of(ink, order) == turn }
}

// The order in which the inks choose their drops, at each step of the cycle.
pub type DropOrders { pub readonly inks: Size, steps: List<List<Size>> }
  claim @steps.size == cycle and every order in @steps { is_order(order, @inks) }

pub fn DropOrders.new(inks: Size) -> DropOrders {
  claim result.inks == inks

  DropOrders { inks, steps: List.filled_by(cycle, step => order_at(inks, step)) }
}

// The order in one strip of a row, counting from the left.
pub fn DropOrders.for_strip(self, strip: Size, row: Size) -> [Size] {
  claim is_order(result, @inks)

  @steps[(row + lead * strip) % cycle]
}

fn order_at(inks: Size, step: Size) -> List<Size> {
  claim is_order(result, inks)

  if inks == 0 { return [] }

  seats = seats_for(inks, step / 2 / inks)
  first = step / 2 % inks
  var order = seats[first..] + seats[..first]
  if step % 2 == 1 { order.reverse() }
  order
}

fn seats_for(inks: Size, round: Size) -> List<Size> {
  claim is_order(result, inks)

  // Up to three inks all sit side by side.
  var seats = List<Size>.filled_by(min(inks, 3), ink => ink), rng = random.new(u64(round))
  if inks <= 3 { return seats }

  // The next three have 3, 4 and 5 gaps to choose from, so all circles of six take turns.
  for ink in 3..inks {
    invariant is_order(seats, ink)

    seats.insert(if ink < 6 { round % ink } else { rng.below(ink) }, ink)
  }

  // Strips begin their rounds together, so this mixes the orders within one row.
  start = rng.below(inks)
  seats = seats[start..] + seats[..start]
  if rng.below(2) == 1 { seats.reverse() }
  seats
}

// Each row has the turn of each of twelve inks. They were found by a search. Any two, three or four
// of the first six have each place among themselves equally often, as do all six. Other choices of
// inks come as near to that as the search could get.
pub const shifting_turns: [[u8; 12]; 24] = [
  [8, 2, 4, 7, 0, 1, 9, 5, 3, 11, 10, 6],
  [11, 10, 4, 8, 6, 9, 7, 1, 3, 2, 0, 5],
  [2, 4, 3, 1, 8, 9, 5, 10, 6, 0, 7, 11],
  [3, 11, 7, 6, 2, 1, 8, 9, 10, 5, 4, 0],
  [3, 1, 8, 9, 11, 7, 4, 2, 5, 10, 6, 0],
  [9, 8, 0, 11, 10, 5, 1, 2, 7, 3, 4, 6],
  [10, 8, 7, 2, 0, 11, 5, 6, 1, 4, 3, 9],
  [1, 7, 10, 2, 3, 5, 11, 4, 8, 9, 0, 6],
  [6, 0, 2, 10, 5, 3, 4, 11, 9, 7, 1, 8],
  [6, 8, 4, 1, 11, 2, 0, 7, 9, 5, 10, 3],
  [3, 4, 11, 7, 10, 2, 8, 1, 0, 5, 6, 9],
  [6, 7, 3, 8, 1, 11, 10, 4, 9, 0, 5, 2],
  [2, 10, 3, 4, 8, 6, 0, 11, 1, 7, 9, 5],
  [11, 0, 8, 5, 1, 4, 2, 10, 7, 3, 6, 9],
  [5, 6, 11, 0, 3, 10, 2, 1, 4, 8, 9, 7],
  [6, 3, 0, 5, 9, 8, 11, 7, 2, 4, 1, 10],
  [7, 5, 8, 4, 9, 0, 3, 6, 10, 11, 2, 1],
  [0, 9, 7, 8, 5, 3, 6, 4, 2, 1, 11, 10],
  [6, 5, 7, 10, 4, 9, 3, 8, 0, 2, 11, 1],
  [10, 1, 4, 3, 5, 6, 8, 0, 11, 9, 7, 2],
  [1, 6, 0, 11, 2, 4, 10, 7, 5, 8, 9, 3],
  [8, 2, 11, 0, 7, 6, 9, 10, 5, 1, 3, 4],
  [9, 11, 2, 3, 6, 0, 5, 1, 4, 8, 7, 10],
  [0, 3, 8, 7, 6, 10, 1, 5, 11, 9, 2, 4],
]

// Ink is shifted from one strip to another, so that takes one order for the whole row. It repeats
// within 24 rows, since any slower change would print as bands.
pub fn shifting_order(inks: Size, row: Size) -> List<Size> {
  claim is_order(result, inks)

  if inks <= 3 { return order_at(inks, row) }

  // Inks that share a column of the table go first by turns.
  var order = List<Size>.filled_by(inks, ink => ink)
  if row % 2 == 1 { order.reverse() }
  order.sort_by_int(ink => Int(shifting_turns[row % 24][ink % 12]))
  order
}
