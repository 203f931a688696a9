// Turns amounts of ink into drops, by error diffusion. All amounts are in femtoliters.

import ./bar { Code }
import ./options { Options }
import ./printer { max_count }
import ./totals { total_of }

type MaxError = Int where 0 <= it <= 2 * u32.max_value()

// The diffusion of one ink down a tile.
pub type Diffusion {
  // For each column of the latest row, the head that fires, its code and the drop's volume.
  pub readonly heads: List<u32>,
  pub readonly codes: List<Code>,
  pub readonly volumes: List<u32>,
  // The ink that's owed to each column of the next row. It's negative if too much was placed.
  pub readonly owed: List<Int>,
  pub readonly placed: Int = 0,
  // What was owed and has been given up, at a bare spot or for being more than `max_error`.
  pub readonly abandoned: Int = 0,
  // How far each column has fallen behind its own plan. Diffusion alone settles into leaving some
  // columns light and their neighbors dark, which shows as streaks, so this steers it back.
  // It's kept across bare spots, to make up for what's abandoned there. It starts again from 0
  // where more than `max_error` is owed.
  pub readonly lags: List<Int>,
  // This is more than rounding errs by. Ink that can't be placed would pile up without it, and
  // then bleed into the next pale area.
  pub readonly max_error: MaxError,
}
  claim @owed.size <= max_count and @lags.size == @owed.size and @volumes.size == @owed.size
  claim @heads.size == @owed.size and @codes.size == @owed.size
  claim are_within(@owed, 1 << 34) and are_within(@lags, 4 * @max_error)

pub spec fn are_within(amounts: [Int], most: Int) -> Bool {
  every amount in amounts { -most <= amount <= most }
}

// Both drops fit, and the larger has a code.
spec fn can_fire(options: Options, room: [u32]) -> Bool {
  options.has_width(room.size) and every x, most in room {
    options.smaller[x] <= options.larger[x] <= most
      and (options.larger[x] == options.smaller[x] or options.codes[x] < 15)
  }
}

// All the ink that it has been given.
pub spec fn Diffusion.total(self) -> Int { @placed + @abandoned + @owed.sum() }

pub fn Diffusion.total_owed(self) -> Int {
  claim result == @owed.sum()

  var total = 0
  for amount in @owed { total += amount }

  total
}

// `step` is the most that two successive drop sizes differ by.
pub fn Diffusion.new(width: Size, step: u32) -> Diffusion {
  proved require width <= max_count
  claim result.total() == 0 and result.placed == 0
  claim result.owed.size == width and result.max_error == 2 * step
  claim every x in 0..width { result.codes[x] == 0 and result.volumes[x] == 0 }

  Diffusion {
    heads: List.filled(width, u32(0)),
    codes: List<Code>.filled(width, 0),
    volumes: List.filled(width, u32(0)),
    owed: List.filled(width, 0),
    lags: List.filled(width, 0),
    max_error: 2 * Int(step),
  }
}

// Chooses a row's drops from its options, to average the `planned` amounts. Each drop comes out of
// its spot's `room`.
pub fn Diffusion.place_row(
  edit self,
  options: Options,
  planned: [u32],
  edit room: [u32],
  row: Size,
) {
  proved require planned.size == @owed.size and room.size == @owed.size and can_fire(options, room)
  claim @max_error == old @max_error and @owed.size == planned.size
  claim @total() == (old self).total() + planned.sum()
  claim @placed == old @placed + @volumes.sum()
  claim @heads == options.heads
  claim every x in 0..planned.size {
    room[x] + @volumes[x] == (old room)[x]
      and if @volumes[x] == options.smaller[x] {
        @codes[x] == options.codes[x]
      } else {
        @codes[x] == options.codes[x] + 1 and @volumes[x] == options.larger[x]
      }
  }

  abandoned = if row % 2 == 0 {
    diffuse(1, options, planned, @max_error, edit @owed, edit @lags, edit @volumes)
  } else {
    diffuse(-1, options, planned, @max_error, edit @owed, edit @lags, edit @volumes)
  }

  @abandoned = total_of(@abandoned + abandoned)
  @heads.copy_from(options.heads)
  placed = fire(options.codes, options.smaller, @volumes, edit @codes, edit room)
  @placed = total_of(@placed + placed)
}

// Floyd and Steinberg's diffusion, in a direction of 1 or -1. Returns the ink that it abandoned.
inline fn diffuse(
  direction: Int,
  options: Options,
  planned: [u32],
  max_error: MaxError,
  edit owed: [Int],
  edit lags: [Int],
  edit volumes: [u32],
) -> Int {
  require owed.size == planned.size, lags.size == planned.size, volumes.size == planned.size
  require options.smaller.size == planned.size, options.larger.size == planned.size
  require options.thresholds.size == planned.size
  proved require direction == 1 or direction == -1
  proved require planned.size <= max_count
  proved require are_within(owed, 1 << 34) and are_within(lags, 4 * max_error)
  claim are_within(owed, 1 << 34) and are_within(lags, 4 * max_error)
  claim volumes.sum() + owed.sum() + result == (old owed).sum() + planned.sum()
  claim every x, volume in volumes { volume == options.smaller[x] or volume == options.larger[x] }

  width = planned.size

  // `ahead` goes to the next spot in this row, and `ahead_below` to the one under that.
  var ahead = 0, ahead_below = 0, abandoned = 0
  for step in 0..width {
    spec from = if direction > 0 { 0 } else { width - step }
    spec to = if direction > 0 { step } else { width }
    spec last = if direction > 0 { step - 1 } else { width - step }

    invariant are_within(owed, 1 << 34) and are_within(lags, 4 * max_error)
    invariant step == 0 or -(3 << 32) <= owed[last] <= 3 << 32
    invariant -(1 << 32) <= ahead <= 1 << 32 and -(1 << 29) <= ahead_below <= 1 << 29
    invariant -(step << 35) <= abandoned <= step << 35
    invariant step < width or (ahead == 0 and ahead_below == 0)
    invariant volumes[from..to].sum() + owed.sum() + ahead + ahead_below + abandoned
      == (old owed).sum() + planned[from..to].sum()
    invariant every i in from..to {
      volumes[i] == options.smaller[i] or volumes[i] == options.larger[i]
    }

    x = if direction > 0 { step } else { width - 1 - step }
    amount = planned[x]
    due = amount + owed[x] + ahead
    smaller = options.smaller[x]
    larger = options.larger[x]
    volume = if due + (lags[x] >> 3) > options.thresholds[x] { larger } else { smaller }
    volumes[x] = volume

    bound = if amount == 0 { 0 } else { max_error }
    error = min(max(due - volume, -bound), bound)
    abandoned += due - volume - error
    lag = min(max(lags[x] + amount - volume, -4 * max_error), 4 * max_error)
    lags[x] = if amount == 0 or error == due - volume { lag } else { 0 }

    // The spot below takes what the other three shares leave, so their rounding loses nothing. It
    // also takes the shares of a column that prints nothing here, which keeps an edge's ink.
    var below = ahead_below + error
    if step > 0 and planned[x - direction] > 0 {
      owed[x - direction] += (error * 3) >> 4
      below -= (error * 3) >> 4
    }

    has_ahead = step + 1 < width and planned[x + direction] > 0
    ahead = if has_ahead { (error * 7) >> 4 } else { 0 }
    ahead_below = if has_ahead { error >> 4 } else { 0 }
    owed[x] = below - ahead - ahead_below
  }

  abandoned
}

// Gives each chosen volume its code, and returns their total.
simd fn fire(
  smaller_codes: [Code],
  smaller: [u32],
  volumes: [u32],
  edit codes: [Code],
  edit room: [u32],
) -> Int {
  require smaller_codes.size == volumes.size,
    smaller.size == volumes.size,
    codes.size == volumes.size,
    room.size == volumes.size
  proved require volumes.size <= max_count and every x, volume in volumes {
    volume <= room[x] and (volume == smaller[x] or smaller_codes[x] < 15)
  }

  claim result == volumes.sum()
  claim every x, volume in volumes {
    room[x] + volume == (old room)[x] and codes[x] == smaller_codes[x] + Int(volume != smaller[x])
  }

  var total = 0
  for x, volume in volumes {
    codes[x] = if volume == smaller[x] { smaller_codes[x] } else { smaller_codes[x] + 1 }
    room[x] -= volume
    total += volume
  }

  total
}
