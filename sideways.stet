// Shifts the ink that a dead or weak nozzle can't lay to the columns beside it.

import ./bar { Bar, Column, are_ill_matched, is_outdone, largest_drop, largest_fit, whole_share }

// A spot that asked for `wanted`, of which `missing` has found no place.
pub data Shortfall { column: Size, wanted: u32, missing: u32 }

// Ink that was taken out of one column's plan, and put in another's.
pub data Move { from: Size, to: Size, amount: u32 }

pub spec fn total_missing(shortfalls: [Shortfall]) -> Int {
  shortfalls.sum(shortfall => Int(shortfall.missing))
}

pub spec fn missing_at(shortfalls: [Shortfall], x: Int) -> Int {
  shortfalls.sum(shortfall => if shortfall.column == x { Int(shortfall.missing) } else { 0 })
}

// What the moves add to column x, less what they take from it.
pub spec fn moved_to(moves: [Move], x: Int) -> Int {
  moves.sum(move => (Int(move.to == x) - Int(move.from == x)) * move.amount)
}

pub spec fn are_moves(moves: [Move], width: Int, reach: Int) -> Bool {
  every move in moves {
    move.amount > 0
      and move.from < width
      and move.to < width
      and -reach <= move.to - move.from <= reach
  }
}

// Each is of a different spot that asked for more than its column can lay, and lacks at most that.
pub spec fn are_shortfalls(shortfalls: [Shortfall], own: [u32], capacities: [u32]) -> Bool {
  own.size == capacities.size and every i, shortfall in shortfalls {
    shortfall.column < own.size
      and shortfall.wanted == own[shortfall.column] > capacities[shortfall.column]
      and shortfall.missing <= shortfall.wanted - capacities[shortfall.column]
      and every earlier in shortfalls[..i] { earlier.column < shortfall.column }
  }
}

// These have an amount for each column, which is no more than its spot is missing.
pub spec fn are_parts_of(amounts: [u32], shortfalls: [Shortfall]) -> Bool {
  (every shortfall in shortfalls {
    shortfall.column < amounts.size and amounts[shortfall.column] <= shortfall.missing
  })
    and every x, amount in amounts {
      amount == 0 or any shortfall in shortfalls { shortfall.column == x }
    }
}

// Each spot keeps all of its own amount that its column can lay, and is given no more than that
// can.
pub spec fn keeps_own(own: [u32], planned: [u32], capacities: [u32]) -> Bool {
  planned.size == own.size
    and capacities.size == own.size
    and every x, amount in planned { min(own[x], capacities[x]) <= amount <= capacities[x] }
}

// Column x is beside the tile, bare, at its capacity or at the limit.
spec fn is_full(x: Int, planned: [u32], capacities: [u32], spare: [u32]) -> Bool {
  not 0 <= x < min(planned.size, min(capacities.size, spare.size))
    or planned[x] == 0
    or planned[x] == capacities[x]
    or spare[x] == 0
}

// No column within reach of a shortfall has room for any of it.
pub spec fn are_hemmed_in(
  shortfalls: [Shortfall],
  reach: Int,
  planned: [u32],
  capacities: [u32],
  spare: [u32],
) -> Bool {
  every shortfall in shortfalls, x in 0..planned.size {
    if -reach <= x - shortfall.column <= reach { is_full(x, planned, capacities, spare) }
  }
}

// What a spot's plan gains, its spare loses. What it had over its capacity was never taken from
// that.
pub spec fn is_paid_from(
  planned: [u32],
  spare: [u32],
  old_planned: [u32],
  old_spare: [u32],
  capacities: [u32],
) -> Bool {
  planned.size == spare.size
    and capacities.size == spare.size
    and old_planned.size == spare.size
    and old_spare.size == spare.size
    and every x, amount in planned {
      amount + spare[x] == min(old_planned[x], capacities[x]) + old_spare[x]
    }
}

// No spot that was planned to be bare has gained any ink.
pub spec fn keeps_bare(before: [u32], after: [u32]) -> Bool {
  after.size == before.size and every x, amount in before { amount > 0 or after[x] == 0 }
}

spec fn fits(planned: [u32], capacities: [u32]) -> Bool {
  planned.size == capacities.size and every x, amount in planned { amount <= capacities[x] }
}

// Each is what its column can lay.
pub spec fn are_capacities(capacities: [u32], bar: Bar, limit: Int) -> Bool {
  opaque

  capacities.size == bar.columns.size and every x, column in bar.columns {
    capacities[x] == column_fit(column, bar.drops.picoliters, limit)
  }
}

// The better nozzle's largest drop that fits, if the two are ill matched. Otherwise it's the
// average of theirs, as they take their turns.
spec fn column_fit(column: Column, drops: [u16], limit: Int) -> Int {
  left = largest_fit(drops, column.left, limit)
  right = largest_fit(drops, column.right, limit)
  if is_outdone(left, right) {
    right
  } else if is_outdone(right, left) {
    left
  } else {
    (left * (whole_share - column.right_share) + right * column.right_share) / whole_share
  }
}

// Returns the most that each column can lay at a spot, on average.
pub fn capacities_of(bar: Bar, limit: u32) -> List<u32> {
  claim result.size == bar.columns.size and are_capacities(result, bar, limit)

  bar.columns.map(column => capacity_of(column, bar.drops.picoliters, limit))
}

fn capacity_of(column: Column, drops: [u16], limit: u32) -> u32 {
  claim result == column_fit(column, drops, limit)

  // No nozzle costs its column more than a tenth of what its partner could lay alone.
  claim result >= 9 * largest_fit(drops, column.left, limit) / 10
  claim result >= 9 * largest_fit(drops, column.right, limit) / 10

  left = largest_drop(drops, column.left, limit)
  right = largest_drop(drops, column.right, limit)
  if are_ill_matched(u32(left), u32(right)) { return u32(max(left, right)) }
  u32((left * (whole_share - column.right_share) + right * column.right_share) / whole_share)
}

// Cuts each planned amount down to its column's capacity, and moves what's cut to columns that are
// at most `reach` away. `spare` is how far each spot's plan, for all inks and after such cuts, is
// under the limit. Adds each move to `moves`, and returns the spots whose ink didn't all find a
// place.
pub fn shift_row(
  edit planned: [u32],
  capacities: [u32],
  edit spare: [u32],
  reach: u8,
  edit moves: List<Move>,
) -> List<Shortfall> {
  require planned.size == capacities.size
  proved require spare.size == planned.size and moves.size == 0
  claim planned.sum() + total_missing(result) == (old planned).sum()
  claim keeps_bare(old planned, planned) and keeps_own(old planned, planned, capacities)
  claim is_paid_from(planned, spare, old planned, old spare, capacities)
  claim are_shortfalls(result, old planned, capacities) and are_moves(moves, planned.size, reach)
  claim every move in moves { (old planned)[move.from] > capacities[move.from] }

  // Each spot's ink is still there, has been moved, or is missing.
  claim every x, amount in planned {
    amount + missing_at(result, x) == (old planned)[x] + moved_to(moves, x)
  }

  // Ink is only missing if no column within reach has room for it.
  claim are_hemmed_in(result, reach, planned, capacities, spare)

  var shortfalls = List<Shortfall>()
  for column, capacity in capacities {
    invariant every shortfall in shortfalls { shortfall.column < column }

    wanted = planned[column]
    if wanted > capacity {
      shortfalls.push(Shortfall { column, wanted, missing: wanted - capacity })
      planned[column] = capacity
    }
  }

  // Every spot tries its nearest neighbors before any tries farther ones.
  for distance in 1..Int(reach) + 1 {
    for index, edit shortfall in shortfalls {
      invariant planned.sum() + total_missing(shortfalls) == (old planned).sum()
      invariant are_shortfalls(shortfalls, old planned, capacities)
        and are_moves(moves, planned.size, distance)
      invariant every move in moves { (old planned)[move.from] > capacities[move.from] }
      invariant every x, amount in planned {
        amount + missing_at(shortfalls, x) == (old planned)[x] + moved_to(moves, x)
      }

      invariant every i, short in shortfalls, x in 0..planned.size {
        if -distance < x - short.column < distance
            or (i < index and short.missing > 0 and -distance <= x - short.column <= distance) {
          is_full(x, planned, capacities, spare)
        }
      }

      shift(edit shortfall, distance, edit planned, capacities, edit spare, edit moves)
    }

    shortfalls.retain(shortfall => shortfall.missing > 0)
  }

  shortfalls
}

// Gives half to each side, and what one side can't take to the other.
fn shift(
  edit shortfall: Shortfall,
  distance: Int,
  edit planned: [u32],
  capacities: [u32],
  edit spare: [u32],
  edit moves: List<Move>,
) {
  proved require 0 < distance <= 255 and fits(planned, capacities) and spare.size == planned.size
  proved require shortfall.column < planned.size and are_moves(moves, planned.size, distance)
  claim fits(planned, capacities)
    and is_paid_from(planned, spare, old planned, old spare, capacities)
  claim are_moves(moves, planned.size, distance)
  claim every move in moves { move.from == shortfall.column or (old moves).has(move) }
  claim shortfall.column == old shortfall.column and shortfall.wanted == old shortfall.wanted
  claim shortfall.missing <= old shortfall.missing
  claim every x, amount in planned {
    amount >= (old planned)[x]
      and amount - (old planned)[x]
        == moved_to(moves, x)
          - moved_to(old moves, x)
          + if x == shortfall.column { old shortfall.missing - shortfall.missing } else { 0 }
  }

  claim if shortfall.missing > 0 {
    is_full(shortfall.column - distance, planned, capacities, spare)
      and is_full(shortfall.column + distance, planned, capacities, spare)
  }

  claim planned.sum() + shortfall.missing == (old planned).sum() + old shortfall.missing
  claim keeps_bare(old planned, planned)

  from = shortfall.column
  left = from - distance
  right = from + distance
  missing = Int(shortfall.missing)
  left_room = room_at(left, planned, capacities, spare)
  right_room = room_at(right, planned, capacities, spare)
  to_left = min(left_room, max(missing / 2, missing - right_room))
  to_right = min(right_room, missing - to_left)
  if to_left > 0 {
    give(Move { from, to: left, amount: u32(to_left) }, edit planned, edit spare, edit moves)
  }

  if to_right > 0 {
    give(Move { from, to: right, amount: u32(to_right) }, edit planned, edit spare, edit moves)
  }

  shortfall.missing = u32(missing - to_left - to_right)
}

// There's no room beside the tile, or at a spot that's meant to stay bare.
fn room_at(x: Int, planned: [u32], capacities: [u32], spare: [u32]) -> Int {
  proved require capacities.size == planned.size and spare.size == planned.size

  if not 0 <= x < planned.size or planned[x] == 0 { return 0 }
  min(Int(capacities[x]) - planned[x], Int(spare[x]))
}

inline fn give(move: Move, edit planned: [u32], edit spare: [u32], edit moves: List<Move>) {
  planned[move.to] += move.amount
  spare[move.to] -= move.amount
  moves.push(move)
}
