// A plain version of the plan that the drops follow, worked out from just the printer and the
// artwork. The tests judge the balances and the stripe list by this, and by the drops that landed.
import ./order { shifting_turns }
import ./printer { Ink }
import ./scenes { Scene, any_scene, mixed_scene }
import ./stripes { Replacement }

// One ink at one spot, in femtoliters.
pub data Spot {
  requested: Int,
  // What it asks for after the ink limit.
  own: Int,
  // The part of that which its own nozzles can lay.
  kept: Int,
  // The part that neither its neighbors nor its stand-ins had room for.
  unshifted: Int,
  replaced: Int = 0,
  // What it took from others, by their columns.
  taken: Map<Int, Int> = Map(),
  // Its parts of other inks' mixes, by those inks.
  parts: Map<Int, Int> = Map(),
}

pub fn Spot.planned(self) -> Int { @kept + @taken.values().sum() + @parts.values().sum() }

// A nozzle over some column, and its share of that column's rows, in 65,536ths.
pub data Nozzle { head: Int, strength: Int, share: Int }

// Returns the one or two nozzles over column x.
pub fn nozzles_over(ink: Ink, x: Int, limit: Int) -> List<Nozzle> {
  var found = List<(Int, Int, Int)>(), last = 0, end = -Int(ink.margin)
  for index, head in ink.heads {
    start = end - head.overlap
    end = start + head.strengths.size
    if start <= x < end {
      found.push((head.strengths[x - start], x - start + 1, end - x))
      last = index
    }
  }

  [(left, _, falling), (right, rising, _)] =
    found else return [Nozzle { head: last, strength: found[0].0, share: 65_536 }]
  weights = [(left, falling), (right, rising)].map(((strength, ramp)) => {
    if ink.drop_picoliters[0] * strength <= limit { strength * ramp } else { 0 }
  })

  share = 65_536 * weights[1] / max(weights.sum(), 1)
  [
    Nozzle { head: last - 1, strength: left, share: 65_536 - share },
    Nozzle { head: last, strength: right, share },
  ]
}

// Its largest drop that fits the limit.
pub fn Nozzle.most(self, ink: Ink, limit: Int) -> Int {
  volumes = ink.drop_picoliters.map(drop => Int(drop) * @strength)
  volumes.last_where(volume => volume <= limit) else 0
}

// Returns the position of one that can lay less than nine tenths of what the other can.
pub fn ill_matched(ink: Ink, nozzles: [Nozzle], limit: Int) -> Int? {
  nozzles.find_where(nozzle => {
    nozzles.any(other => 10 * nozzle.most(ink, limit) < 9 * other.most(ink, limit))
  })
}

// What the better of two ill matched nozzles can lay, or else the average by their shares.
pub fn capacity(ink: Ink, nozzles: [Nozzle], limit: Int) -> Int {
  if ill_matched(ink, nozzles, limit) is some(lesser) {
    return nozzles[1 - lesser].most(ink, limit)
  }

  nozzles.sum(nozzle => nozzle.share * nozzle.most(ink, limit)) / 65_536
}

// Returns `spots[ink][row][x]`.
pub fn plan_of(scene: Scene) -> List<List<List<Spot>>> {
  inks = scene.printer.inks
  limit = Int(scene.printer.limit_femtoliters)
  capacities = inks.map(
    ink => List.filled_by(scene.width, x => capacity(ink, nozzles_over(ink, x, limit), limit))
  )
  var plan = List.filled(inks.size, List<List<Spot>>())
  for row in 0..scene.rows {
    var spare = List.filled(scene.width, limit)
    for ink in 0..inks.size { plan[ink].push([]) }
    for x in 0..scene.width {
      requests = List.filled_by(inks.size, ink => {
        Int(scene.tones[ink][row][x]) * inks[ink].tone_femtoliters
      })

      for ink, requested in requests {
        own = within_limit(requested, requests.sum(), limit)
        kept = min(own, capacities[ink][x])
        plan[ink][row].push(Spot { requested, own, kept, unshifted: own - kept })
        spare[x] -= kept
      }
    }

    for ink in turns_in(row, inks.size) {
      shift(edit plan[ink][row], capacities[ink], edit spare, scene.printer.reach)
    }

    for owner, ink in inks {
      if ink.mix.is_empty() { continue }
      for x in 0..scene.width {
        amount = largest_where(plan[owner][row][x].unshifted, amount => {
          amount * ink.mix.sum(part => part.percent) <= 100 * spare[x] and ink.mix.all(part => {
            100 * plan[part.ink][row][x].planned() + amount * part.percent
              <= 100 * capacities[part.ink][x]
          })
        })

        if amount == 0 { continue }
        plan[owner][row][x].unshifted -= amount
        plan[owner][row][x].replaced = amount
        for part in ink.mix {
          plan[part.ink][row][x].parts[owner] = amount * part.percent / 100
          spare[x] -= amount * part.percent / 100
        }
      }
    }
  }

  plan
}

// Up to three inks take turns to go first, and the order is reversed on every other row. More than
// that follow a table.
fn turns_in(row: Int, inks: Int) -> List<Int> {
  if inks > 3 {
    return List.filled_by(inks, ink => Int(ink)).sorted_by(ink => shifting_turns[row % 24][ink])
  }

  order = List.filled_by(inks, turn => (row / 2 + turn) % inks)
  if row % 2 == 1 { order.reversed() } else { order }
}

// Searches for the largest amount that fits, from 0 to `most`.
fn largest_where(most: Int, fits: fn(Int) -> Bool) -> Int {
  var low = 0, high = most
  while low < high {
    middle = (low + high + 1) / 2
    if fits(middle) { low = middle } else { high = middle - 1 }
  }

  low
}

// The proportion is rounded down to 31 bits.
fn within_limit(requested: Int, total: Int, limit: Int) -> Int {
  if total <= limit { requested } else { (requested * ((((limit + 1) << 31) - 1) / total)) >> 31 }
}

fn shift(edit spots: [Spot], capacities: [Int], edit spare: [Int], reach: Int) {
  for distance in 1..=reach {
    for from in 0..spots.size {
      sides = [from - distance, from + distance]
      rooms = sides.map(x => {
        if spots.get(x) is some(spot) and spot.kept > 0 {
          min(capacities[x] - spot.planned(), spare[x])
        } else {
          0
        }
      })

      moved = min(spots[from].unshifted, rooms.sum())
      to_left = (moved / 2).clamp(max(moved - rooms[1], 0), rooms[0])
      for side, amount in [to_left, moved - to_left] {
        if amount == 0 { continue }
        spots[sides[side]].taken[from] = amount
        spare[sides[side]] -= amount
        spots[from].unshifted -= amount
      }
    }
  }
}

test "the remainder's parts are what the limit removed, and what couldn't be shifted" (seed: u64) {
  scene = (if each(false, true) { mixed_scene(seed) } else { any_scene(seed) }).perhaps_idle(seed)
  plan = plan_of(scene)
  for ink, balance in scene.print().job.balances() {
    spots = plan[ink].flat_map(row => row)
    expect balance.over_limit == spots.sum(spot => spot.requested - spot.own)
    expect balance.unshifted == spots.sum(spot => spot.unshifted)
    expect balance.replaced == spots.sum(spot => spot.replaced)
    expect balance.stood_in == spots.sum(spot => spot.parts.values().sum())
  }
}

test "a spot only gets an ink that it didn't ask for in place of one that it couldn't get" (
  seed: u64,
) {
  scene = mixed_scene(seed).perhaps_idle(seed)
  plan = plan_of(scene)
  for ink, rows in scene.print().drops {
    for row, amounts in rows {
      for x, amount in amounts {
        spot = plan[ink][row][x]
        if amount == 0 or spot.requested > 0 { continue }
        expect spot.parts.keys().any(owner => plan[owner][row][x].kept < plan[owner][row][x].own)
      }
    }
  }
}

test "the list of replacements has just the columns, rows and amounts that were replaced" (
  seed: u64,
) {
  scene = mixed_scene(seed)
  var expected = List<Replacement>()
  for ink, spots in plan_of(scene) {
    for x in 0..scene.width {
      var first_row = spots.find_where(row => row[x].replaced > 0) else continue
      var last_row = spots.find_last_where(row => row[x].replaced > 0) else continue
      var first_column = x, amount = spots.sum(row => row[x].replaced)
      if expected.last() is some(left)
          and (left.ink, left.last_column) == (ink, x - 1)
          and max(left.first_row, first_row) <= min(left.last_row, last_row) {
        first_column = left.first_column
        first_row = min(left.first_row, first_row)
        last_row = max(left.last_row, last_row)
        amount += left.amount
        _ = expected.pop()
      }

      expected.push(Replacement { ink, first_column, last_column: x, first_row, last_row, amount })
    }
  }

  expect scene.print().job.replacements() == expected
}
