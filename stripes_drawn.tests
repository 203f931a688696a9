// Judges the stripe list on drawn tones and faults, by just the artwork and the drops that landed.
// Its printers are simple enough to need no plan. listing.tests draws the printers too.
import ./bench { print_tile }
import ./helpers { by_band, healthy_head, ink_with, printer_with, usual_ink, worst_run }
import ./printer { Printer }
import ./stripe_helpers { ink_of, lack_in, own_amount, tight_printer }
import ./stripes { Stripe }

type Strength = u16 where it <= 1500
type Limit = u32 where 20_000 <= it <= 200_000

// This looks only at what landed, and not at how the library finds stripes.
test "where no stripe is listed, the ink is there" (
  strengths: [Strength; 7],
  tones: [u8; 2],
  limit: Limit,
) {
  inks = [ink_of(strengths.map(strength => u16(strength))), ink_with([healthy_head(7)])]
  print = print_tile(printer_with(inks, limit), 7, 300, (ink, _, _) => tones[ink])
  asked = 400 * (Int(tones[0]) + tones[1])
  wanted = 300 * 400 * Int(tones[0]) * limit / max(asked, Int(limit))
  for x in 1..6 {
    is_listed = print.job.stripes().any(stripe => {
      stripe.ink == 0 and stripe.first_column - 1 <= x <= stripe.last_column + 1
    })

    // A neighbor that can't lay its own ink would shift some out of these three columns.
    are_neighbors_sound = [strengths[x - 1], strengths[x + 1]].all(strength => {
      [28, 56, 84].any(drop => wanted <= 300 * drop * strength <= 300 * Int(limit))
    })

    // Shifting and rounding may each lose the tolerance, and chance may lose 12 small drops.
    if not is_listed and are_neighbors_sound {
      expect print.landed[0][x - 1..x + 2].sum() >= 3 * (wanted * 85 / 100 - 12 * 42_000)
    }
  }
}

// Two inks that ask for 60 to 105 picoliters together, which is where drops crowd each other.
data DarkTones { first: u8, total: DarkTotal }
type DarkTotal = Int where 200 <= it <= 350

fn DarkTones.tones(self) -> [u8; 2] { [@first, u8((@total - @first).clamp(0, 255))] }

// The allowance for chance is 12 steps between drop sizes. Each of two neighbors may begin a run 2
// steps ahead or behind.
const allowance = 12 * 28_000
const slack = 4 * 28_000

// Nozzle stripes.

type WeakStrength = u16 where it < 1000
type Tolerance = u8 where it <= 99

// The most that column 7 lacks beyond the tolerance, in any run of whole bands.
fn worst_excess(rows: [List<Int>], own: Int, tolerance: u8) -> Int {
  var worst = 0
  for start in 0..rows.size by 16 {
    for end in start + 16..=rows.size by 16 {
      allowed = (end - start) * own * tolerance / 100
      worst = max(worst, lack_in(rows[start..end], [7], own) - allowed)
    }
  }

  worst
}

test "a dead or weak nozzle is listed with what it lacks, if that's over the tolerance" (
  weak: WeakStrength,
  dark: DarkTones,
  tolerance: Tolerance,
) {
  strength = each(0, u16(weak))
  tones = dark.tones()
  own = own_amount(tones)
  print = print_tile(tight_printer([strength], tolerance), 15, 320, (ink, _, _) => tones[ink])
  listed = print.job.stripes().filter(stripe => stripe.cause == :nozzle)
  excess = worst_excess(print.drops[0], own, tolerance)
  if own <= 84 * Int(strength) {
    // Its drops are large enough, so only crowding can leave it short.
    expect listed == []
  } else if excess > allowance + slack
      or print.job.balances()[0].unshifted * 100 > 320 * own * tolerance {
    expect listed.size == 1
  } else if excess < allowance - slack {
    expect listed == []
  }

  for Stripe { ink, first_column, last_column, first_row, last_row, missing, .. } in listed {
    expect (ink, first_column, last_column) == (0, 7, 7)
    lack = lack_in(print.drops[0][first_row..last_row + 1], [7], own)
    expect (missing - lack).abs() <= 1_000_000
    for rest in [print.drops[0][..first_row], print.drops[0][last_row + 1..]] {
      expect lack_in(rest, [7], own) <= rest.size * own * tolerance / 100 + allowance + slack
    }
  }
}

test "several dead nozzles are listed with what they lack, and no ink counts twice" (
  are_dead: [Bool; 5],
  dark: DarkTones,
) {
  tones = dark.tones()
  own = own_amount(tones)
  printer = tight_printer(are_dead.map(is_dead => if is_dead { u16(0) } else { 1000 }), 0)
  print = print_tile(printer, 15, 500, (ink, _, _) => tones[ink])
  rows = print.drops[0]
  dead = [5, 6, 7, 8, 9].filter(x => are_dead[x - 5])
  listed = print.job.stripes().filter(stripe => stripe.cause == :nozzle)
  covered = List
    .filled_by(15, x => x)
    .filter(x => listed.any(stripe => stripe.first_column <= x <= stripe.last_column))
  expect listed.all(stripe => stripe.ink == 0) and covered.all(x => dead.has(x))
  expect dead.all(x => covered.has(x) or lack_in(rows, [x], own) <= allowance + slack)

  // However a shared neighbor's ink is divided, each gets all of an unshared one's.
  most = dead.sum(x => {
    unshared = [-1, 1].filter(side => not dead.has(x + 2 * side))
    max(500 * own - unshared.sum(side => max(print.landed[0][x + side] - 500 * own, 0)), 0)
  })

  chance = dead.size * (allowance + slack)
  expect lack_in(rows, dead, own) - chance <= listed.sum(stripe => stripe.missing) <= most + chance
}

// Crowding stripes.

type PaleTone = u8 where it <= 20
type TightLimit = u32 where 50_000 <= it <= 130_000
type LowTolerance = u8 where it <= 20
type BarRows = Int where 1 <= it <= 100

// Dark bars across the middle of a tile of 640 rows. They're one patch if `gap` is 1.
data Bars { offset: BarRows, height: BarRows, gap: BarRows }

fn Bars.covers(self, row: Int) -> Bool {
  top = 100 + @offset
  top <= row < top + 300 and (row - top) % (@height + @gap - 1) < @height
}

fn Bars.is_by_a_bar(self, row: Int) -> Bool {
  List.filled_by(33, i => row - 16 + i).any(near => @covers(near))
}

// Prints in three inks, and returns the crowding stripes.
fn Bars.stripes(self, ground: [u8; 3], dark: [u8; 3], limit: u32, tolerance: u8) -> List<Stripe> {
  ink = usual_ink([healthy_head(5)])
  printer = Printer { ..printer_with([ink, ink, ink], limit), tolerance_percent: tolerance }
  print = print_tile(printer, 5, 640, (index, _, row) => {
    if @covers(row) { dark[index] } else { ground[index] }
  })

  print.job.stripes().filter(stripe => stripe.cause == :crowding)
}

// Under the lower limits only one drop fits, so even the ground's drops sometimes crowd each other.
test "a crowding stripe begins and ends at the dark artwork, whatever the ground" (
  ground: [PaleTone; 3],
  dark: [u8; 3],
  bars: Bars,
  limit: TightLimit,
  tolerance: LowTolerance,
) {
  for stripe in bars.stripes([ground[0], ground[1], ground[2]], dark, limit, tolerance) {
    expect bars.is_by_a_bar(stripe.first_row) and bars.is_by_a_bar(stripe.last_row)
  }
}

test "ground between bare lines isn't listed, even with no tolerance" {
  expect Bars { offset: 4, height: 3, gap: 5 }.stripes([0, 0, 16], [0, 0, 0], 50_000, 0) == []
}

test "a column is listed if it's crowded beyond chance, and no such loss is outside its stripe" (
  ground: PaleTone,
  dark: DarkTones,
  bars: Bars,
  tolerance: LowTolerance,
) {
  tones = List.filled_by(640, row => if bars.covers(row) { dark.tones() } else { [u8(ground); 2] })
  print = print_tile(tight_printer([], tolerance), 15, 640, (ink, _, row) => tones[row][ink])
  listed = print.job.stripes().filter(stripe => stripe.ink == 0)
  for x in 0..15 {
    excesses = by_band(640, row => {
      own_amount(tones[row]) * (100 - tolerance) / 100 - print.drops[0][row][x]
    })

    // Each row's own amount and its tolerance may both be rounded by a femtoliter.
    rounding = 2 * 640
    if listed.first_where(stripe => stripe.first_column <= x <= stripe.last_column)
        is some(stripe) {
      expect stripe.first_row % 16 == 0 and worst_run(excesses) > allowance - rounding
      expect worst_run(excesses[..stripe.first_row / 16]) <= allowance + rounding
      expect worst_run(excesses[(stripe.last_row + 1) / 16..]) <= allowance + rounding
    } else {
      expect worst_run(excesses) <= allowance + rounding
    }
  }
}
