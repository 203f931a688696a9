// Finds the columns of one ink that come out visibly light.

import ./sideways { Shortfall }

pub type Cause =
  | nozzle    // Its drops that fit the limit are too small, and its neighbors had no room.
  | crowding  // The amounts fit under the limit, but whole drops of them didn't.

// Adjacent columns that are short of one ink. The ranges include both ends, and some of the rows
// between may be sound.
pub data Stripe {
  ink: Int,
  cause: Cause,
  first_column: Int,
  last_column: Int,
  first_row: Int,
  last_row: Int,
  // The ink that it lacks, in femtoliters.
  missing: Int,
}

// One column's loss.
data Gap { first_row: Size, last_row: Size, missing: Int }

// A run of rows in which a column's drops have been falling behind its plan.
data Slump {
  first_row: Size = 0,
  missing: Int = 0,
  // How much more it has lost than the tolerance allows.
  excess: Int = 0,
}

// Crowding is judged in bands of this many rows, which is much faster than judging each row.
const band_rows = 16

pub type Watch {
  tolerance_percent: u8,
  // The excess that rounding to drops can't explain.
  alarm: Int,
  rows: Size = 0,
  // These have an item for each column.
  nozzle_gaps: List<Gap?>,
  crowding_gaps: List<Gap?>,
  slumps: List<Slump>,
  band_planned: List<Int>,
  band_placed: List<Int>,
}

// `step` is the most that two successive drop sizes differ by.
pub fn Watch.new(width: Size, tolerance_percent: u8, step: u32) -> Watch {
  Watch {
    tolerance_percent,
    alarm: 12 * Int(step),
    nozzle_gaps: List<Gap?>.filled(width, none),
    crowding_gaps: List<Gap?>.filled(width, none),
    slumps: List.filled(width, Slump {}),
    band_planned: List.filled(width, 0),
    band_placed: List.filled(width, 0),
  }
}

pub fn Watch.note_shortfall(edit self, shortfall: Shortfall, row: Size) {
  if Int(shortfall.missing) * 100 > Int(shortfall.wanted) * @tolerance_percent {
    extend(edit @nozzle_gaps[shortfall.column], Gap {
      first_row: row,
      last_row: row,
      missing: shortfall.missing,
    })
  }
}

// Adds a row's plan and drops to the current band.
pub fn Watch.note_drops(edit self, planned: [u32], volumes: [u32], row: Size) {
  add_to(edit @band_planned, planned)
  add_to(edit @band_placed, volumes)
  @rows = row + 1
  if @rows % band_rows == 0 { @end_band() }
}

simd fn add_to(edit totals: [Int], amounts: [u32]) {
  require totals.size == amounts.size

  for x, amount in amounts { totals[x] += amount }
}

// Drops only average their plan, so a column's losses are added up until they're too large to be
// chance.
fn Watch.end_band(edit self) {
  for x, planned in @band_planned {
    edit slump = @slumps[x]
    lost = planned - @band_placed[x]
    slump.missing += lost
    slump.excess += lost - planned * @tolerance_percent / 100
    if slump.excess <= 0 {
      slump = Slump { first_row: @rows }
    } else if slump.excess > @alarm {
      gap = Gap { first_row: slump.first_row, last_row: @rows - 1, missing: slump.missing }
      extend(edit @crowding_gaps[x], gap)
      slump = Slump { first_row: @rows, missing: 0, excess: @alarm }
    }
  }

  @band_planned.fill(0)
  @band_placed.fill(0)
}

fn extend(edit gap: Gap?, later: Gap) {
  gap = if gap is some(earlier) {
    Gap { ..later, first_row: earlier.first_row, missing: earlier.missing + later.missing }
  } else {
    later
  }
}

pub fn Watch.stripes(self, ink: Int) -> List<Stripe> {
  // The last band may be unfinished, and asking mustn't change what's listed later.
  var ended = copy self
  ended.end_band()
  join_columns(@nozzle_gaps, ink, :nozzle) + join_columns(ended.crowding_gaps, ink, :crowding)
}

// Makes one stripe of adjacent columns whose gaps have rows in common.
fn join_columns(gaps: [Gap?], ink: Int, cause: Cause) -> List<Stripe> {
  var stripes = List<Stripe>()
  for x, found in gaps {
    Gap { first_row, last_row, missing } = found else continue
    stripe = Stripe { ink, cause, first_column: x, last_column: x, first_row, last_row, missing }
    if stripes.last() is some(left) and left.touches(stripe) {
      stripes[stripes.size - 1] = left.joined(stripe)
    } else {
      stripes.push(stripe)
    }
  }

  stripes
}

fn Stripe.touches(self, right: Stripe) -> Bool {
  @last_column + 1 == right.first_column
    and @first_row <= right.last_row
    and right.first_row <= @last_row
}

fn Stripe.joined(self, right: Stripe) -> Stripe {
  Stripe {
    ..self,
    last_column: right.last_column,
    first_row: min(@first_row, right.first_row),
    last_row: max(@last_row, right.last_row),
    missing: @missing + right.missing,
  }
}
