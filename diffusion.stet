// Turns each spot's aim into a drop, by error diffusion. All amounts are in femtoliters.

import ./bar { Code }
import ./options { Options }
import ./printer { max_count }
import ./totals { total_of }
import ./wakes { Wake, wake_at }

type MaxError = Int where 0 <= it <= 2 * u32.max_value()

// The errors that the latest spot has passed to the next one in its row, and to the one under that.
data Carry { ahead: Int = 0, ahead_below: Int = 0 }
  where -(1 << 32) <= ahead <= 1 << 32 and -(1 << 29) <= ahead_below <= 1 << 29

// The diffusion of one ink down a tile.
pub type Diffusion {
  // For each column of the latest row, the head that fires, its code and the drop's volume.
  pub readonly heads: List<u32>,
  pub readonly codes: List<Code>,
  pub readonly volumes: List<u32>,
  // The ink that's owed to each column of the next row. It's negative if too much was placed.
  pub readonly owed: List<Int>,
  pub readonly placed: Int = 0,
  // What was owed and has been given up, at a bare spot or for being more than `max_error`.
  pub readonly abandoned: Int = 0,
  // How far each column has fallen behind its own aims. Diffusion alone settles into leaving some
  // columns light and their neighbors dark, which shows as streaks, so this steers it back.
  // It's kept across bare spots, to make up for what's abandoned there. It starts again from 0
  // where more than `max_error` is owed.
  pub readonly lags: List<Int>,
  // This is more than rounding errs by. Ink that can't be placed would pile up without it, and
  // then bleed into the next pale area.
  pub readonly max_error: MaxError,
  // The volumes of the row that's being chosen. A spot that hasn't been reached has just its wake.
  pub readonly next_volumes: List<u32>,
  // The row's drops are chosen up to this column, or back to it if the row goes from right to left.
  pub readonly edge: Size = 0,
  carry: Carry = Carry {},
}
  claim @owed.size <= max_count and @lags.size == @owed.size and @volumes.size == @owed.size
  claim @heads.size == @owed.size and @codes.size == @owed.size and @next_volumes.size == @owed.size
  claim are_within(@owed, 1 << 34) and are_within(@lags, 4 * @max_error)

pub spec fn are_within(amounts: [Int], most: Int) -> Bool {
  every amount in amounts { -most <= amount <= most }
}

// The rows go from left to right and back by turns.
pub fn goes_right(row: Size) -> Bool { row % 2 == 0 }

// All the ink that it has been given, between one row and the next.
pub spec fn Diffusion.total(self) -> Int {
  @placed + @abandoned + @owed.sum() + @carry.ahead + @carry.ahead_below
}

// What that will be at the end of the row.
pub spec fn Diffusion.total_with(self, aims: [u32], row: Size) -> Int {
  if not 0 <= @edge <= min(aims.size, @next_volumes.size) { return 0 }
  if goes_right(row) {
    @total() + @next_volumes[..@edge].sum() + aims[@edge..].sum()
  } else {
    @total() + aims[..@edge].sum() + @next_volumes[@edge..].sum()
  }
}

pub spec fn Diffusion.has_reached(self, x: Int, row: Size) -> Bool {
  goes_right(row) == (x < @edge)
}

// The spot under this column can take its share of the next spot's error.
spec fn can_take_share(owed: [Int], x: Int) -> Bool {
  not 0 <= x < owed.size or -(3 << 32) <= owed[x] <= 3 << 32
}

// Each spot that it has reached has one of its options.
pub spec fn Diffusion.is_partway(self, options: Options, row: Size) -> Bool {
  options.has_width(@next_volumes.size)
    and 0 <= @edge <= @next_volumes.size
    and can_take_share(@owed, if goes_right(row) { @edge - 1 } else { @edge })
    and every x, volume in @next_volumes {
      if @has_reached(x, row) { volume == options.smaller[x] or volume == options.larger[x] }
    }
}

pub spec fn Diffusion.has_drops_of(self, other: Diffusion) -> Bool {
  @heads == other.heads
    and @codes == other.codes
    and @volumes == other.volumes
    and @placed == other.placed
    and @max_error == other.max_error
}

pub fn Diffusion.total_owed(self) -> Int {
  claim result == @total() - @placed - @abandoned

  var total = 0
  for amount in @owed { total += amount }

  total + @carry.ahead + @carry.ahead_below
}

// `step` is the most that two successive drop sizes differ by.
pub fn Diffusion.new(width: Size, step: u32) -> Diffusion {
  proved require width <= max_count
  claim result.total() == 0 and result.placed == 0
  claim result.owed.size == width and result.max_error == 2 * step
  claim every x in 0..width { result.codes[x] == 0 and result.volumes[x] == 0 }

  Diffusion {
    heads: List.filled(width, u32(0)),
    codes: List<Code>.filled(width, 0),
    volumes: List.filled(width, u32(0)),
    next_volumes: List.filled(width, u32(0)),
    owed: List.filled(width, 0),
    lags: List.filled(width, 0),
    max_error: 2 * Int(step),
  }
}

// `wakes` has one for each column, or is empty if the ink has no idle limit.
pub fn Diffusion.begin_row(edit self, wakes: [Wake], row: Size) {
  proved require wakes.size <= @next_volumes.size
  claim @has_drops_of(old self) and @total() == (old self).total()
  claim @edge == if goes_right(row) { 0 } else { @next_volumes.size }
  claim every x, drop in @next_volumes { drop == wake_at(wakes, x) }

  @next_volumes.fill(0)
  for x, wake in wakes { @next_volumes[x] = wake.drop }
  @edge = if goes_right(row) { 0 } else { @next_volumes.size }
}

// Chooses the drops from column `left` up to `right`, to average the `aims`. Each comes
// out of its spot's `room`, and takes the place of any wake there.
pub inline fn Diffusion.place_strip(
  edit self,
  options: Options,
  aims: [u32],
  edit room: [u32],
  left: Size,
  right: Size,
  row: Size,
) {
  proved require aims.size == @owed.size and room.size == @owed.size and left < right <= room.size
  proved require @is_partway(options, row) and @edge == if goes_right(row) { left } else { right }
  proved require every x in left..right {
    options.smaller[x] <= options.larger[x] <= room[x] + @next_volumes[x] <= u32.max_value()
  }

  claim @is_partway(options, row) and @edge == if goes_right(row) { right } else { left }
  claim @has_drops_of(old self) and @total_with(aims, row) == (old self).total_with(aims, row)
  claim every x, volume in @next_volumes {
    room[x] + volume == (old room)[x] + (old @next_volumes)[x]
      and (left <= x < right or volume == (old @next_volumes)[x])
  }

  abandoned = if goes_right(row) {
    diffuse(
      1,
      options,
      aims,
      @max_error,
      left,
      right,
      edit @carry,
      edit @owed,
      edit @lags,
      edit @next_volumes,
      edit room,
    )
  } else {
    diffuse(
      -1,
      options,
      aims,
      @max_error,
      left,
      right,
      edit @carry,
      edit @owed,
      edit @lags,
      edit @next_volumes,
      edit room,
    )
  }

  @abandoned = total_of(@abandoned + abandoned)
  @edge = if goes_right(row) { right } else { left }

  // Whichever way the row goes, its sums split at the strip's two edges.
  prove @next_volumes[..left] == (old @next_volumes)[..left]
    and @next_volumes[right..] == (old @next_volumes)[right..]
  prove @next_volumes[..right].sum()
    == @next_volumes[..left].sum() + @next_volumes[left..right].sum()
  prove @next_volumes[left..].sum()
    == @next_volumes[left..right].sum() + @next_volumes[right..].sum()

  // So do the sums of its aims.
  prove aims[..right].sum() == aims[..left].sum() + aims[left..right].sum()
  prove aims[left..].sum() == aims[left..right].sum() + aims[right..].sum()
}

// Floyd and Steinberg's diffusion, in a direction of 1 or -1. Returns the ink that it abandoned.
inline fn diffuse(
  direction: Int,
  options: Options,
  aims: [u32],
  max_error: MaxError,
  left: Size,
  right: Size,
  edit carry: Carry,
  edit owed: [Int],
  edit lags: [Int],
  edit next_volumes: [u32],
  edit room: [u32],
) -> Int {
  require owed.size == aims.size, lags.size == aims.size, next_volumes.size == aims.size
  require options.smaller.size == aims.size, options.larger.size == aims.size
  require options.thresholds.size == aims.size, room.size == aims.size
  require left < right <= aims.size
  proved require direction == 1 or direction == -1
  proved require aims.size <= max_count
  proved require are_within(owed, 1 << 34) and are_within(lags, 4 * max_error)
  proved require can_take_share(owed, if direction > 0 { left - 1 } else { right })
  proved require every x in left..right {
    options.smaller[x] <= options.larger[x] <= room[x] + next_volumes[x] <= u32.max_value()
  }

  claim are_within(owed, 1 << 34) and are_within(lags, 4 * max_error)
  claim can_take_share(owed, if direction > 0 { right - 1 } else { left })
  claim next_volumes[left..right].sum() + owed.sum() + carry.ahead + carry.ahead_below + result
    == (old owed).sum() + old carry.ahead + old carry.ahead_below + aims[left..right].sum()
  claim every x, volume in next_volumes {
    room[x] + volume == (old room)[x] + (old next_volumes)[x]
      and if left <= x < right {
        volume == options.smaller[x] or volume == options.larger[x]
      } else {
        volume == (old next_volumes)[x]
      }
  }

  width = aims.size
  var ahead = carry.ahead, ahead_below = carry.ahead_below, abandoned = 0
  for step in 0..right - left {
    spec from = if direction > 0 { left } else { right - step }
    spec to = if direction > 0 { left + step } else { right }

    invariant are_within(owed, 1 << 34) and are_within(lags, 4 * max_error)
    invariant can_take_share(owed, if direction > 0 { to - 1 } else { from })
    invariant -(1 << 32) <= ahead <= 1 << 32 and -(1 << 29) <= ahead_below <= 1 << 29
    invariant -(step << 35) <= abandoned <= step << 35
    invariant next_volumes[from..to].sum() + owed.sum() + ahead + ahead_below + abandoned
      == (old owed).sum() + carry.ahead + carry.ahead_below + aims[from..to].sum()
    invariant every i, volume in next_volumes {
      room[i] + volume == (old room)[i] + (old next_volumes)[i]
        and if from <= i < to {
          volume == options.smaller[i] or volume == options.larger[i]
        } else {
          volume == (old next_volumes)[i]
        }
    }

    x = if direction > 0 { left + step } else { right - 1 - step }
    aim = aims[x]
    due = aim + owed[x] + ahead
    smaller = options.smaller[x]
    larger = options.larger[x]
    volume = if due + (lags[x] >> 3) > options.thresholds[x] { larger } else { smaller }
    room[x] = room[x] + next_volumes[x] - volume
    next_volumes[x] = volume

    bound = if aim == 0 { 0 } else { max_error }
    error = min(max(due - volume, -bound), bound)
    abandoned += due - volume - error
    lag = min(max(lags[x] + aim - volume, -4 * max_error), 4 * max_error)
    lags[x] = if aim == 0 or error == due - volume { lag } else { 0 }

    // The spot below takes what the other three shares leave, so their rounding loses nothing. It
    // also takes the shares of a column that prints nothing here, which keeps an edge's ink.
    var below = ahead_below + error
    if 0 <= x - direction < width and aims[x - direction] > 0 {
      owed[x - direction] += (error * 3) >> 4
      below -= (error * 3) >> 4
    }

    has_ahead = 0 <= x + direction < width and aims[x + direction] > 0
    ahead = if has_ahead { (error * 7) >> 4 } else { 0 }
    ahead_below = if has_ahead { error >> 4 } else { 0 }
    owed[x] = below - ahead - ahead_below
  }

  carry = Carry { ahead, ahead_below }
  abandoned
}

// Makes the drops that were chosen into the latest row.
pub fn Diffusion.end_row(edit self, options: Options) {
  proved require options.has_width(@next_volumes.size)
    and every x, volume in @next_volumes { volume == options.smaller[x] or options.codes[x] < 15 }

  claim @max_error == old @max_error and @heads == options.heads and @volumes == old @next_volumes
  claim @total() == (old self).total() + @volumes.sum()
  claim @placed == old @placed + @volumes.sum()
  claim every x, code in @codes {
    code == options.codes[x] + Int(@volumes[x] != options.smaller[x])
  }

  @heads.copy_from(options.heads)
  swap(edit @volumes, edit @next_volumes)
  placed = fire(options.codes, options.smaller, @volumes, edit @codes)
  @placed = total_of(@placed + placed)
}

// Gives each chosen volume its code, and returns their total.
simd fn fire(smaller_codes: [Code], smaller: [u32], volumes: [u32], edit codes: [Code]) -> Int {
  require smaller_codes.size == volumes.size,
    smaller.size == volumes.size,
    codes.size == volumes.size
  proved require volumes.size <= max_count
    and every x, volume in volumes { volume == smaller[x] or smaller_codes[x] < 15 }

  claim result == volumes.sum()
  claim every x, volume in volumes { codes[x] == smaller_codes[x] + Int(volume != smaller[x]) }

  var total = 0
  for x, volume in volumes {
    codes[x] = if volume == smaller[x] { smaller_codes[x] } else { smaller_codes[x] + 1 }
    total += volume
  }

  total
}
