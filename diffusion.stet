// Turns amounts of ink into drops, by error diffusion. All amounts are in femtoliters.

import ./bar { Bar, Code }

// What's fired at one spot. Only one of an ink's heads fires at a spot, even in an overlap.
pub data Drop { head: Size, code: Code, volume: u32 }

// The diffusion of one ink down a tile.
pub type Diffusion {
  // The latest row's drops, one for each column.
  pub readonly drops: List<Drop>,
  // The ink that's owed to each column of the next row. It's negative if too much was placed.
  pub readonly owed: List<Int>,
  pub readonly placed: Int = 0,
  // What was owed and has been given up, at a bare spot or for being more than `max_error`.
  pub readonly abandoned: Int = 0,
  // How far each column has fallen behind its own plan. Diffusion alone settles into leaving some
  // columns light and their neighbors dark, which shows as streaks, so this steers it back.
  lags: List<Int>,
  // This is more than rounding errs by. Ink that can't be placed would pile up without it, and
  // then bleed into the next pale area.
  max_error: Int,
}

pub fn Diffusion.new(bar: Bar) -> Diffusion {
  width = bar.columns.size
  Diffusion {
    drops: List.filled(width, Drop { head: 0, code: 0, volume: 0 }),
    owed: List.filled(width, 0),
    lags: List.filled(width, 0),
    max_error: 2 * Int(bar.widest_step()),
  }
}

// Chooses a row's drops, to average the `planned` amounts. This is Floyd and Steinberg's diffusion,
// which goes right on even rows and left on odd ones. `ink` only varies the pattern, so that inks
// with the same artwork don't land on the same spots. Each drop comes out of its spot's `room`.
pub fn Diffusion.place_row(
  edit self,
  bar: Bar,
  planned: [u32],
  edit room: [u32],
  row: Size,
  ink: Size,
) {
  width = planned.size
  is_leftward = row % 2 == 1

  // `ahead` goes to the next spot in this row, and `ahead_below` to the one under that.
  var ahead = 0, ahead_below = 0
  for step in 0..width {
    x = if is_leftward { width - 1 - step } else { step }
    behind = if step == 0 { x } else if is_leftward { x + 1 } else { x - 1 }

    nozzle = bar.columns[x].nozzle(turn_at(x, row))
    due = planned[x] + @owed[x] + ahead
    target = due + @lags[x] / 8
    var code =
      choose_code(bar.drops, nozzle.strength, planned[x], target, threshold_at(x, row, ink))
    while u32(bar.drops[code]) * nozzle.strength > room[x] { code -= 1 }

    volume = u32(bar.drops[code]) * nozzle.strength
    room[x] -= volume
    @drops[x] = Drop { head: nozzle.head, code, volume }
    @placed += volume

    error = if planned[x] == 0 { 0 } else { (due - volume).clamp(-@max_error, @max_error) }
    abandoned = due - volume - error
    @abandoned += abandoned
    lag = (@lags[x] + planned[x] - volume).clamp(-4 * @max_error, 4 * @max_error)
    @lags[x] = if abandoned == 0 { lag } else { 0 }

    // The spot below takes what the other three shares leave, so their rounding loses nothing. It
    // also takes the shares of a column that prints nothing here, which keeps an edge's ink.
    has_behind = step > 0 and planned[behind] > 0
    has_ahead = step + 1 < width and planned[if is_leftward { x - 1 } else { x + 1 }] > 0
    behind_below = if has_behind { error * 3 / 16 } else { 0 }
    @owed[x] = ahead_below
    @owed[behind] += behind_below
    ahead = if has_ahead { error * 7 / 16 } else { 0 }
    ahead_below = if has_ahead { error / 16 } else { 0 }
    @owed[x] += error - behind_below - ahead - ahead_below
  }
}

// Chooses between the two drops on either side of the planned amount, since any other would be
// needlessly grainy. They're measured at the nozzle's own strength, which evens out a weak one.
fn choose_code(drops: [u16], strength: u16, planned: u32, target: Int, threshold: u16) -> Code {
  if planned == 0 or strength == 0 { return 0 }

  var code = 0
  while code + 1 < drops.size and Int(drops[code + 1]) * strength <= planned { code += 1 }
  if code + 1 == drops.size { return u8(code) }

  smaller = Int(drops[code]) * strength
  larger = Int(drops[code + 1]) * strength
  u8(if target > smaller + (((larger - smaller) * threshold) >> 16) { code + 1 } else { code })
}

// With a fixed threshold, a pale area would start late and a pale hairline would never print.
// This one is spread evenly over any small patch (it's Roberts' R2 sequence).
fn threshold_at(x: Size, row: Size, ink: Size) -> u16 {
  u16(
    (u32.wrap(x) *% 0xC13F_A9A9 +% u32.wrap(row) *% 0x91E1_0DA5 +% u32.wrap(ink) *% 0x9E37_79B9)
      >> 16
  )
}

// Takes turns between the nozzles of an overlap. Its steps, the fractions of the roots of 2 and 3,
// are unrelated to the threshold's, so neither head gets more than its share of the larger drops.
fn turn_at(x: Size, row: Size) -> u16 {
  u16((u32.wrap(x) *% 0xBB67_AE85 +% u32.wrap(row) *% 0x6A09_E667) >> 16)
}
