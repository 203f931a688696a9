// Shifts the ink that a dead or weak nozzle can't lay to the columns beside it.

import ./bar { Bar, Column, whole_share }

// A spot that asked for `wanted`, of which `missing` has found no place.
pub data Shortfall { column: Size, wanted: u32, missing: u32 }

// Returns the most that each column can lay at a spot, on average.
pub fn capacities_of(bar: Bar, limit: u32) -> List<u32> {
  bar.columns.map(column => capacity_of(column, bar.drops.picoliters, limit))
}

fn capacity_of(column: Column, drops: [u16], limit: u32) -> u32 {
  left = largest_drop(drops, column.left, limit)
  right = largest_drop(drops, column.right, limit)
  u32((left * (whole_share - column.right_share) + right * column.right_share) / whole_share)
}

fn largest_drop(drops: [u16], strength: u16, limit: u32) -> Int {
  var largest = 0
  for drop in drops {
    if Int(drop) * strength <= limit { largest = max(largest, Int(drop) * strength) }
  }

  largest
}

// Cuts each planned amount down to its column's capacity, and moves what's cut to columns that are
// at most `reach` away. `spare` is how far each spot's plan, for all inks, is under the limit.
// Returns the spots whose ink didn't all find a place.
pub fn shift_row(
  edit planned: [u32],
  capacities: [u32],
  edit spare: [Int],
  reach: u8,
) -> List<Shortfall> {
  var shortfalls = List<Shortfall>()
  for column, capacity in capacities {
    wanted = planned[column]
    if wanted > capacity {
      shortfalls.push(Shortfall { column, wanted, missing: wanted - capacity })
      planned[column] = capacity
      spare[column] += wanted - capacity
    }
  }

  // Every spot tries its nearest neighbors before any tries farther ones.
  for distance in 1..=Int(reach) {
    for edit shortfall in shortfalls {
      shift(edit shortfall, distance, edit planned, capacities, edit spare)
    }

    shortfalls.retain(shortfall => shortfall.missing > 0)
  }

  shortfalls
}

// Gives half to each side, and what one side can't take to the other.
fn shift(
  edit shortfall: Shortfall,
  distance: Int,
  edit planned: [u32],
  capacities: [u32],
  edit spare: [Int],
) {
  left = shortfall.column - distance
  right = shortfall.column + distance
  missing = Int(shortfall.missing)
  left_room = room_at(left, planned, capacities, spare)
  right_room = room_at(right, planned, capacities, spare)
  to_left = min(left_room, max(missing / 2, missing - right_room))
  to_right = min(right_room, missing - to_left)
  if to_left > 0 { give(left, to_left, edit planned, edit spare) }
  if to_right > 0 { give(right, to_right, edit planned, edit spare) }
  shortfall.missing = u32(missing - to_left - to_right)
}

// There's no room beside the tile, or at a spot that's meant to stay bare.
fn room_at(x: Int, planned: [u32], capacities: [u32], spare: [Int]) -> Int {
  if not 0 <= x < planned.size or planned[x] == 0 { return 0 }
  min(Int(capacities[x]) - planned[x], spare[x])
}

fn give(x: Size, amount: Int, edit planned: [u32], edit spare: [Int]) {
  planned[x] = u32(planned[x] + amount)
  spare[x] -= amount
}
