// Shifts the ink that a dead or weak nozzle can't lay to the columns beside it.

import ./bar { Bar, Column, whole_share }

const normal_strength = 1000

// A spot that asked for `wanted`, of which `missing` has found no place.
pub data Shortfall { column: Size, wanted: u32, missing: u32 }

// Ink that was taken out of one column's plan, and put in another's.
pub data Move { from: Size, to: Size, amount: u32 }

pub spec fn total_missing(shortfalls: [Shortfall]) -> Int {
  shortfalls.sum(shortfall => Int(shortfall.missing))
}

// No spot that was planned to be bare has gained any ink.
pub spec fn keeps_bare(before: [u32], after: [u32]) -> Bool {
  after.size == before.size and every x, amount in before { amount > 0 or after[x] == 0 }
}

spec fn fits(planned: [u32], capacities: [u32]) -> Bool {
  planned.size == capacities.size and every x, amount in planned { amount <= capacities[x] }
}

// Returns the most that each column can lay at a spot, on average.
pub fn capacities_of(bar: Bar, limit: u32) -> List<u32> {
  bar.columns.map(column => capacity_of(column, bar.drops.picoliters, limit))
}

// Says which columns lay less than a normal nozzle would. Those are the dead and the weak, and any
// that's so strong that the limit rules out its larger drops.
pub fn faulty_columns(bar: Bar, limit: u32) -> List<Bool> {
  normal_capacity = largest_drop(bar.drops.picoliters, normal_strength, limit)
  bar.columns.map(column => {
    column.strength() < normal_strength
      or capacity_of(column, bar.drops.picoliters, limit) < normal_capacity
  })
}

fn capacity_of(column: Column, drops: [u16], limit: u32) -> u32 {
  left = largest_drop(drops, column.left, limit)
  right = largest_drop(drops, column.right, limit)
  u32((left * (whole_share - column.right_share) + right * column.right_share) / whole_share)
}

fn largest_drop(drops: [u16], strength: u16, limit: u32) -> Int {
  var largest = 0
  for drop in drops {
    if Int(drop) * strength <= limit { largest = max(largest, Int(drop) * strength) }
  }

  largest
}

// Cuts each planned amount down to its column's capacity, and moves what's cut to columns that are
// at most `reach` away. `spare` is how far each spot's plan, for all inks, is under the limit.
// Adds each move to `moves`, and returns the spots whose ink didn't all find a place.
pub fn shift_row(
  edit planned: [u32],
  capacities: [u32],
  edit spare: [u32],
  reach: u8,
  edit moves: List<Move>,
) -> List<Shortfall> {
  require planned.size == capacities.size
  claim planned.sum() + total_missing(result) == (old planned).sum()
  claim keeps_bare(old planned, planned)

  var shortfalls = List<Shortfall>()
  for column, capacity in capacities {
    wanted = planned[column]
    if wanted > capacity {
      shortfalls.push(Shortfall { column, wanted, missing: wanted - capacity })
      planned[column] = capacity
      spare[column] += wanted - capacity
    }
  }

  // Every spot tries its nearest neighbors before any tries farther ones.
  for distance in 1..Int(reach) + 1 {
    invariant planned.sum() + total_missing(shortfalls) == (old planned).sum()

    for edit shortfall in shortfalls {
      shift(edit shortfall, distance, edit planned, capacities, edit spare, edit moves)
    }

    shortfalls.retain(shortfall => shortfall.missing > 0)
  }

  shortfalls
}

// Gives half to each side, and what one side can't take to the other.
fn shift(
  edit shortfall: Shortfall,
  distance: Int,
  edit planned: [u32],
  capacities: [u32],
  edit spare: [u32],
  edit moves: List<Move>,
) {
  proved require distance > 0 and fits(planned, capacities)
  claim fits(planned, capacities)
  claim planned.sum() + shortfall.missing == (old planned).sum() + old shortfall.missing
  claim keeps_bare(old planned, planned)

  from = shortfall.column
  left = from - distance
  right = from + distance
  missing = Int(shortfall.missing)
  left_room = room_at(left, planned, capacities, spare)
  right_room = room_at(right, planned, capacities, spare)
  to_left = min(left_room, max(missing / 2, missing - right_room))
  to_right = min(right_room, missing - to_left)
  if to_left > 0 {
    give(Move { from, to: left, amount: u32(to_left) }, edit planned, edit spare, edit moves)
  }

  if to_right > 0 {
    give(Move { from, to: right, amount: u32(to_right) }, edit planned, edit spare, edit moves)
  }

  shortfall.missing = u32(missing - to_left - to_right)
}

// There's no room beside the tile, or at a spot that's meant to stay bare.
fn room_at(x: Int, planned: [u32], capacities: [u32], spare: [u32]) -> Int {
  if not 0 <= x < planned.size or planned[x] == 0 { return 0 }
  min(Int(capacities[x]) - planned[x], Int(spare[x]))
}

fn give(move: Move, edit planned: [u32], edit spare: [u32], edit moves: List<Move>) {
  planned[move.to] += move.amount
  spare[move.to] -= move.amount
  moves.push(move)
}
