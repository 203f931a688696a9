import random
import ./bench { print_tile }
import ./helpers { by_band, healthy_head, ink_with, printer_with, usual_ink, worst_run }
import ./printer { Head, Ink, Printer }

fn ink_of(strengths: [u16]) -> Ink { ink_with([Head { overlap: 0, strengths }]) }

fn flat_stripes(strengths: [u16], tone: u8, tolerance_percent: u8 = 10) -> List<Stripe> {
  printer = Printer { ..printer_with([ink_of(strengths)]), tolerance_percent }
  print_tile(printer, strengths.size, 10, (_, _, _) => tone).job.stripes()
}

fn nozzle_stripe(columns: (Int, Int), rows: (Int, Int), missing: Int, ink: Int = 0) -> Stripe {
  (first_column, last_column) = columns
  (first_row, last_row) = rows
  Stripe { ink, cause: :nozzle, first_column, last_column, first_row, last_row, missing }
}

test "a dead nozzle is hidden in a middle tone, and listed in a solid one" {
  expect flat_stripes([1000, 0, 1000], 140) == []
  expect flat_stripes([1000, 0, 1000], 210) == [nozzle_stripe((1, 1), (0, 9), 840_000)]
}

test "the part of a dead patch that's out of reach is one stripe" {
  expect flat_stripes([1000, 0, 0, 0, 0, 1000], 10) == [nozzle_stripe((2, 3), (0, 9), 80_000)]
}

test "a loss is listed only if it's over the tolerance" {
  expect flat_stripes([1000, 900, 1000], 210) == []
  expect flat_stripes([1000, 899, 1000], 210) == [nozzle_stripe((1, 1), (0, 9), 84_840)]
  expect flat_stripes([1000, 999, 1000], 210, 0) == [nozzle_stripe((1, 1), (0, 9), 840)]
}

test "a hairline under a dead nozzle is listed with its ink and rows" {
  printer = printer_with([ink_with([healthy_head(4)]), ink_of([1000, 0, 0, 1000])])
  print = print_tile(printer, 4, 12, (_, x, row) => {
    if (x == 1 and 2 <= row <= 4) or (x == 2 and row is 7 | 9) { 50 } else { 0 }
  })

  expect print.job.stripes()
    == [nozzle_stripe((1, 1), (2, 4), 60_000, 1), nozzle_stripe((2, 2), (7, 9), 40_000, 1)]
}

test "neighbors whose larger drops don't fit under the limit are listed" {
  // Each neighbor's plan is 60 + 40, but no two drops come to more than 84 and fit.
  printer = printer_with([ink_of([1000, 0, 1000]), ink_with([healthy_head(3)])], 100_000)
  print = print_tile(printer, 3, 400, (_, _, _) => 100)
  stripes = print.job.stripes()
  expect print.job.balances()[0].unshifted == 0
  expect_about(stripes.filter(stripe => stripe.cause == :nozzle), [
    nozzle_stripe((1, 1), (0, 399), 3 * 400 * 40_000 - print.landed[0].sum()),
  ])
  for x in [0, 2] {
    expect stripes.any(stripe => {
      stripe.cause == :crowding
        and stripe.first_column <= x <= stripe.last_column
        and stripe.last_row > 390
    })
  }
}

// Two inks of 40 picoliters fit a limit of 80, but only two drops of 28 do.
test "a crowded patch is listed with its rows and its loss, even in an unfinished band" {
  printer = printer_with([ink_with([healthy_head(5)]), ink_with([healthy_head(5)])], 80_000)
  print =
    print_tile(printer, 5, 133, (_, x, row) => if 1 <= x <= 3 and row >= 32 { 100 } else { 0 })
  expected = [0, 1].map(ink => {
    missing = 3 * 101 * 40_000 - print.landed[ink].sum()
    Stripe { ..nozzle_stripe((1, 3), (32, 132), missing, ink), cause: :crowding }
  })

  expect print.job.stripes() == expected
}

test "what can't be shifted is in the remainder, whether or not it's listed" {
  printer = printer_with([ink_of([1000, 0, 1000, 950, 1000])])
  balance = print_tile(printer, 5, 10, (_, _, _) => 210).job.balances()[0]
  expect balance.unshifted == 882_000 and balance.remainder == 882_000 and balance.over_limit == 0
}

test "rounding to drops is never taken for a stripe" {
  tone = each(u8(1), 5, 35, 69, 71, 120)
  printer = Printer {
    ..printer_with([ink_of([1000, 700, 1200, 0, 1000, 950, 1000, 1000])]),
    tolerance_percent: 0,
  }

  expect print_tile(printer, 8, 1000, (_, _, _) => tone).job.stripes() == []
}

type Strength = u16 where it <= 1500
type Limit = u32 where 20_000 <= it <= 200_000

// This looks only at what landed, and not at how the library finds stripes.
test "where no stripe is listed, the ink is there" (
  strengths: [Strength; 7],
  tones: [u8; 2],
  limit: Limit,
) {
  inks = [ink_of(strengths.map(strength => u16(strength))), ink_with([healthy_head(7)])]
  print = print_tile(printer_with(inks, limit), 7, 300, (ink, _, _) => tones[ink])
  asked = 400 * (Int(tones[0]) + tones[1])
  wanted = 300 * 400 * Int(tones[0]) * limit / max(asked, Int(limit))
  for x in 1..6 {
    is_listed = print.job.stripes().any(stripe => {
      stripe.ink == 0 and stripe.first_column - 1 <= x <= stripe.last_column + 1
    })

    // A neighbor that can't lay its own ink would shift some out of these three columns.
    are_neighbors_sound = [strengths[x - 1], strengths[x + 1]].all(strength => {
      [28, 56, 84].any(drop => wanted <= 300 * drop * strength <= 300 * Int(limit))
    })

    // Shifting and rounding may each lose the tolerance, and chance may lose 12 small drops.
    if not is_listed and are_neighbors_sound {
      expect print.landed[0][x - 1..x + 2].sum() >= 3 * (wanted * 85 / 100 - 12 * 42_000)
    }
  }
}

// Two inks of 15 columns share a limit of 100 picoliters. The first has these strengths in its
// middle, and every other nozzle is normal.
fn tight_printer(middle: [u16], tolerance_percent: u8 = 15) -> Printer {
  var strengths = List.filled(15, u16(1000))
  for index, strength in middle { strengths[7 - middle.size / 2 + index] = strength }
  inks = [usual_ink([Head { overlap: 0, strengths }]), usual_ink()]
  Printer { ..printer_with(inks, 100_000), tolerance_percent }
}

fn two_ink_stripes(printer: Printer, tones: [u8; 2], rows: Size = 500) -> List<Stripe> {
  print_tile(printer, 15, rows, (ink, _, _) => tones[ink]).job.stripes()
}

// The rows may be off by 16, and the amount by 1,000 picoliters.
fn expect_about(stripes: [Stripe], expected: [Stripe]) {
  expect stripes.size == expected.size
  for index, stripe in stripes {
    Stripe { first_row, last_row, missing, .. } = expected[index]
    expect Stripe { ..stripe, first_row, last_row, missing } == expected[index]
    expect (stripe.first_row - first_row).abs() <= 16 and (stripe.last_row - last_row).abs() <= 16
    expect (stripe.missing - missing).abs() <= 1_000_000
  }
}

test "a nozzle is listed if its neighbors took its ink, but didn't lay it" {
  expect_about(two_ink_stripes(tight_printer([0]), [188, 44]), [
    nozzle_stripe((7, 7), (0, 499), 13_500_000),
  ])
  expect_about(two_ink_stripes(tight_printer([0], 25), [128, 152]), [
    nozzle_stripe((7, 7), (0, 499), 15_600_000),
  ])
  expect_about(two_ink_stripes(tight_printer([100]), [188, 44]), [
    nozzle_stripe((7, 7), (0, 499), 9_250_000),
  ])
}

test "what's missing is the column's own amount, less what its neighbors lay above theirs" {
  print = print_tile(tight_printer([0]), 15, 500, (ink, _, _) => [u8(188), 44][ink])
  expect print.landed[0][6..9].sum() - 2 * 28_200_000 == 14_692_000
  expect print.job.stripes() == [nozzle_stripe((7, 7), (0, 499), 28_200_000 - 14_692_000)]
}

test "a dead nozzle is listed beside its crowded neighbors" {
  stripes = two_ink_stripes(tight_printer([0], 10), [120, 150])
  expect stripes
      .filter(stripe => stripe.cause == :crowding)
      .map(stripe => (stripe.ink, stripe.first_column, stripe.last_column, stripe.missing))
    == [(0, 6, 6, 5_972_000), (0, 8, 8, 5_972_000)]
  expect_about(stripes.filter(stripe => stripe.cause == :nozzle), [
    nozzle_stripe((7, 7), (0, 499), 11_900_000),
  ])
}

test "a dead nozzle is listed with the rows of the patch where it shows" {
  print = print_tile(tight_printer([0]), 15, 500, (ink, _, row) => {
    if 200 <= row < 400 { [u8(188), 44][ink] } else { 0 }
  })

  expect_about(print.job.stripes(), [nozzle_stripe((7, 7), (200, 399), 5_200_000)])
}

test "neighbors that lay all that they took leave just the unshifted ink missing" {
  expect two_ink_stripes(tight_printer([0]), [205, 0])
    == [nozzle_stripe((7, 7), (0, 499), 8_250_000)]
}

test "a nozzle isn't listed if its ink is made up to within the tolerance" {
  expect two_ink_stripes(tight_printer([300]), [188, 44]) == []
  expect two_ink_stripes(tight_printer([0], 60), [188, 44]) == []
  expect two_ink_stripes(tight_printer([0], each(15, 0)), [100, 100]) == []
}

test "chance doesn't add up to a stripe on a long tile" {
  printer = Printer { ..tight_printer(each([u16(0), 1000, 0], [0, 0, 100]), 0), reach: 2 }
  expect two_ink_stripes(printer, [each(3, 40, 75), 20], 4000) == []
}

test "chance doesn't hide a stripe on a long tile, where the neighbors lay about their own" {
  tones: [u8; 2] = [79, 210]
  print = print_tile(tight_printer([0]), 15, 8000, (ink, _, _) => tones[ink])
  expect_about(print.job.stripes().filter(stripe => stripe.cause == :nozzle), [
    nozzle_stripe((7, 7), (0, 7999), lack_in(print.drops[0], [7], own_amount(tones))),
  ])
}

fn patch_in_wash(wash: u8, tolerance_percent: u8) -> List<Stripe> {
  print = print_tile(tight_printer([0], tolerance_percent), 15, 800, (ink, _, row) => {
    if 200 <= row < 400 { [u8(188), 44][ink] } else { wash }
  })

  print.job.stripes().filter(stripe => stripe.cause == :nozzle)
}

test "chance in a wash doesn't lengthen the stripe of a dark patch" {
  expected = [nozzle_stripe((7, 7), (200, 399), 5_200_000)]
  expect_about(patch_in_wash(each(1, 4, 20, 43), each(0, 15)), expected)
  expect_about(patch_in_wash(99, 15), expected)
}

test "with no tolerance, a stripe may take in a wash that's now and then crowded too" {
  [stripe] = patch_in_wash(99, 0) else panic("one stripe should be listed")
  expect_about(
    [stripe],
    [nozzle_stripe((7, 7), (min(stripe.first_row, 200), max(stripe.last_row, 399)), 5_200_000)],
  )
}

test "short dark bars add up to a stripe, even if each could be chance" {
  print = print_tile(tight_printer([0]), 15, 512, (ink, _, row) => {
    if row % 64 < 12 { [u8(188), 44][ink] } else { 0 }
  })

  expect print.job.stripes().count(stripe => stripe.cause == :nozzle) == 1
}

test "ink that's shifted past the nearest columns has to be laid too" {
  print = print_tile(Printer { ..tight_printer([0, 0, 0], 0), reach: 4 }, 15, 500, (ink, _, _) => {
    [u8(188), 44][ink]
  })

  // Columns 2 and 12 are within reach, but take nothing.
  own = 500 * 56_400
  missing = 3 * own - [3, 4, 5, 9, 10, 11].sum(x => max(print.landed[0][x] - own, 0))
  expect_about(print.job.stripes().filter(stripe => stripe.cause == :nozzle), [
    nozzle_stripe((6, 8), (0, 499), missing),
  ])
}

test "a nozzle that's too strong for any drop to fit is listed as a dead one is" {
  listed = two_ink_stripes(tight_printer([4000]), [188, 44])
  expect_about(listed, [nozzle_stripe((7, 7), (0, 499), 13_500_000)])
}

// The first ink asks for a little more than its largest drop, which the second often crowds out.
test "normal and weak nozzles that are asked for too much are listed with all that they lack" {
  strength = each(u16(1000), 950)
  printer = printer_with([ink_of([1000, strength, 1000]), ink_with([healthy_head(3)])], 106_000)
  print = print_tile(printer, 3, 500, (ink, _, _) => [u8(215), 50][ink])
  expect_about(print.job.stripes().filter(stripe => stripe.cause == :nozzle), [
    nozzle_stripe((0, 2), (0, 499), 3 * 500 * 86_000 - print.landed[0].sum()),
  ])
}

// Under a limit of 80 picoliters, no nozzle can lay more than about 56.
fn solid_printer(strength: u16, tolerance_percent: u8) -> Printer {
  ink = usual_ink([Head { overlap: 0, strengths: List.filled(15, strength) }])
  Printer { ..printer_with([ink, ink], 80_000), tolerance_percent }
}

// The first ink asks for 9% more than it can lay, and the second crowds out another 10%.
test "a solid's two losses are added up, on either side of a normal strength" {
  printer = solid_printer(each(1000, 999, 1001), 10)
  stripes = two_ink_stripes(printer, [205, 20]).filter(stripe => stripe.cause == :nozzle)
  [stripe] = stripes else panic("one stripe should be listed")
  expect (stripe.ink, stripe.first_column, stripe.last_column) == (0, 0, 14)
  expect_rows(stripe, (0, 499))
  expect (stripe.missing - 86_190_000).abs() * 100 <= 3 * 86_190_000
}

test "a light solid's drops and balance are the same whether or not it's listed" {
  (tolerance, count) = each((u8(10), 1), (25, 0))
  print = print_tile(solid_printer(1000, tolerance), 15, 500, (ink, _, _) => [u8(205), 20][ink])
  balance = print.job.balances()[0]
  expect (balance.requested, balance.remainder) == (461_250_000, 86_190_000)
  expect print.fingerprint() == 620_002_602
  expect print.job.stripes().size == count
}

test "a solid that's too dark for its nozzles isn't listed if it's within the tolerance" {
  print = print_tile(solid_printer(1000, 10), 15, 500, (ink, _, _) => [u8(205), 0][ink])
  expect print.job.balances()[0].remainder == 15 * 500 * 5500 and print.job.stripes() == []
  expect print.fingerprint() == 237_692_630
}

test "a crowded solid that its nozzles could lay has no nozzle stripe" {
  print = print_tile(tight_printer([], 10), 15, 500, (_, _, _) => 255)
  expect_both_crowded(print.job.stripes(), (0, 14), (0, 499), 60_000_000)
  expect print.fingerprint() == 382_322_063
}

// The tests below work out what a column lacks from just the artwork and the drops that landed.

type WeakStrength = u16 where it < 1000
type Tolerance = u8 where it <= 99

// Two inks that ask for 60 to 105 picoliters together, which is where drops crowd each other.
data DarkTones { first: u8, total: DarkTotal }
type DarkTotal = Int where 200 <= it <= 350

fn DarkTones.tones(self) -> [u8; 2] { [@first, u8((@total - @first).clamp(0, 255))] }

// What a spot asks for of the first ink, after the limit.
fn own_amount(tones: [u8; 2]) -> Int {
  300 * Int(tones[0]) * 100_000 / max(300 * (Int(tones[0]) + tones[1]), 100_000)
}

// What the faulty columns lack together in these rows, after all that the columns beside them laid
// above their own amounts.
fn lack_in(rows: [List<Int>], faulty: [Int], own: Int) -> Int {
  var lack = 0
  for x in 0..15 {
    if faulty.has(x) {
      lack += rows.sum(row => own - row[x])
    } else if faulty.has(x - 1) or faulty.has(x + 1) {
      lack -= max(rows.sum(row => row[x] - own), 0)
    }
  }

  lack
}

// The most that column 7 lacks beyond the tolerance, in any run of whole bands.
fn worst_excess(rows: [List<Int>], own: Int, tolerance: u8) -> Int {
  var worst = 0
  for start in 0..rows.size by 16 {
    for end in start + 16..=rows.size by 16 {
      allowed = (end - start) * own * tolerance / 100
      worst = max(worst, lack_in(rows[start..end], [7], own) - allowed)
    }
  }

  worst
}

// The allowance for chance is 12 steps between drop sizes. Each of two neighbors may begin a run 2
// steps ahead or behind.
const allowance = 12 * 28_000
const slack = 4 * 28_000

test "a dead or weak nozzle is listed with what it lacks, if that's over the tolerance" (
  weak: WeakStrength,
  dark: DarkTones,
  tolerance: Tolerance,
) {
  strength = each(0, u16(weak))
  tones = dark.tones()
  own = own_amount(tones)
  print = print_tile(tight_printer([strength], tolerance), 15, 320, (ink, _, _) => tones[ink])
  listed = print.job.stripes().filter(stripe => stripe.cause == :nozzle)
  excess = worst_excess(print.drops[0], own, tolerance)
  if own <= 84 * Int(strength) {
    // Its drops are large enough, so only crowding can leave it short.
    expect listed == []
  } else if excess > allowance + slack
      or print.job.balances()[0].unshifted * 100 > 320 * own * tolerance {
    expect listed.size == 1
  } else if excess < allowance - slack {
    expect listed == []
  }

  for Stripe { ink, first_column, last_column, first_row, last_row, missing, .. } in listed {
    expect (ink, first_column, last_column) == (0, 7, 7)
    lack = lack_in(print.drops[0][first_row..last_row + 1], [7], own)
    expect (missing - lack).abs() <= 1_000_000
    for rest in [print.drops[0][..first_row], print.drops[0][last_row + 1..]] {
      expect lack_in(rest, [7], own) <= rest.size * own * tolerance / 100 + allowance + slack
    }
  }
}

test "several dead nozzles are listed with what they lack, and no ink counts twice" (
  are_dead: [Bool; 5],
  dark: DarkTones,
) {
  tones = dark.tones()
  own = own_amount(tones)
  printer = tight_printer(are_dead.map(is_dead => if is_dead { u16(0) } else { 1000 }), 0)
  print = print_tile(printer, 15, 500, (ink, _, _) => tones[ink])
  rows = print.drops[0]
  dead = [5, 6, 7, 8, 9].filter(x => are_dead[x - 5])
  listed = print.job.stripes().filter(stripe => stripe.cause == :nozzle)
  covered = List
    .filled_by(15, x => x)
    .filter(x => listed.any(stripe => stripe.first_column <= x <= stripe.last_column))
  expect listed.all(stripe => stripe.ink == 0) and covered.all(x => dead.has(x))
  expect dead.all(x => covered.has(x) or lack_in(rows, [x], own) <= allowance + slack)

  // However a shared neighbor's ink is divided, each gets all of an unshared one's.
  most = dead.sum(x => {
    unshared = [-1, 1].filter(side => not dead.has(x + 2 * side))
    max(500 * own - unshared.sum(side => max(print.landed[0][x + side] - 500 * own, 0)), 0)
  })

  chance = dead.size * (allowance + slack)
  expect lack_in(rows, dead, own) - chance <= listed.sum(stripe => stripe.missing) <= most + chance
}

// The tests below are of dark figures on a pale ground.

// Prints a dark figure, and returns its stripes. Both inks have the ground's tone wherever
// `is_dark(x, row)` is false.
fn figure_stripes(
  printer: Printer,
  rows: Size,
  ground: u8,
  dark: [u8; 2],
  is_dark: fn(Int, Int) -> Bool,
) -> List<Stripe> {
  width = printer.inks[0].heads[0].strengths.size
  print_tile(printer, width, rows, (ink, x, row) => if is_dark(x, row) {
    dark[ink]
  } else {
    ground
  }).job.stripes()
}

// Each ink has one crowding stripe. Its rows may be off by 16, and its amount by 3%.
fn expect_both_crowded(stripes: [Stripe], columns: (Int, Int), rows: (Int, Int), missing: Int) {
  expect stripes.size == 2
  for ink, stripe in stripes {
    expect stripe.ink == ink and stripe.cause == :crowding
    expect (stripe.first_column, stripe.last_column) == columns
    expect_rows(stripe, rows)
    expect (stripe.missing - missing).abs() * 100 <= 3 * missing
  }
}

fn expect_rows(stripe: Stripe, rows: (Int, Int)) {
  expect rows.0 - 16 <= stripe.first_row <= rows.0 + 16
  expect rows.1 - 16 <= stripe.last_row <= rows.1 + 16
}

test "a pale ground doesn't lengthen a crowded patch's stripe" {
  stripes = figure_stripes(
    tight_printer([], 10),
    800,
    each(2, 0, 20),
    [255, 255],
    (_, row) => 200 <= row < 400,
  )
  expect_both_crowded(stripes, (0, 14), (200, 399), 24_000_000)
}

test "a patch that's a little over the tolerance is listed without its ground" {
  stripes = figure_stripes(tight_printer([], 15), 800, 2, [255, 100], (_, row) => 200 <= row < 400)
  expect stripes.any(stripe => {
    stripe.ink == 1 and stripe.first_column <= 2 and stripe.last_column >= 11
  })

  expect stripes.all(stripe => {
    stripe.cause == :crowding and stripe.first_row >= 184 and stripe.last_row <= 415
  })
}

test "a long ground isn't listed with no tolerance, by itself or around a patch" {
  printer = tight_printer([], 0)
  stripes = figure_stripes(printer, 4000, 2, [255, 255], (_, row) => 2000 <= row < 2200)
  expect_both_crowded(stripes, (0, 14), (2000, 2199), 24_000_000)
  expect two_ink_stripes(printer, [2, 2], 4000) == []
}

test "a patch with ground on all sides is listed with its own columns and rows" {
  ink = usual_ink([healthy_head(200)])
  stripes = figure_stripes(printer_with([ink, ink], 100_000), 800, 2, [255, 255], (x, row) => {
    50 <= x < 100 and 200 <= row < 400
  })

  expect_both_crowded(stripes, (50, 99), (200, 399), 80_000_000)
}

test "two patches on a ground are one stripe, from the first to the last" {
  stripes = figure_stripes(tight_printer([], 10), 1200, 4, [255, 255], (_, row) => {
    200 <= row < 400 or 700 <= row < 900
  })

  expect_both_crowded(stripes, (0, 14), (200, 899), 48_000_000)
}

test "a dead nozzle's crowded neighbors are listed without their ground" {
  stripes = figure_stripes(tight_printer([0], 10), 800, 4, [120, 150], (_, row) => 200 <= row < 400)
  expect stripes.size == 3 and stripes[0] == nozzle_stripe((7, 7), (192, 399), 4_788_000)
  for (stripe, x) in [(stripes[1], 6), (stripes[2], 8)] {
    expect stripe.ink == 0 and stripe.cause == :crowding
    expect (stripe.first_column, stripe.last_column) == (x, x)
    expect_rows(stripe, (200, 399))
  }
}

test "small patches on a ground add up to a stripe, even if each could be chance" {
  printer = tight_printer([], 0)
  ground = each(u8(0), 2, 20)
  expect figure_stripes(printer, 800, ground, [255, 255], (_, row) => 200 <= row < 224) == []
  stripes = figure_stripes(
    printer,
    800,
    ground,
    [255, 255],
    (_, row) => 200 <= row < 600 and row % 100 < 24,
  )
  expect stripes.size == 2
  for stripe in stripes { expect_rows(stripe, (200, 523)) }
}

// Under a limit of 50 picoliters only one drop fits. Under 100, two of the larger ones don't.
test "a ground whose drops collide now and then doesn't lengthen a stripe" {
  (limit, ground) = each((u32(50_000), u8(2)), (50_000, 20), (100_000, 99))
  printer = Printer { ..tight_printer([], 0), limit_femtoliters: limit }
  stripes = figure_stripes(printer, 2000, ground, [255, 255], (_, row) => 1000 <= row < 1200)
  expect stripes.size == 2
  for stripe in stripes { expect_rows(stripe, (1000, 1199)) }
}

// Its bare spots gain and lose ink by chance.
test "a grainy ground doesn't lengthen a stripe" {
  var rng = random.new(u64(each(1..4)))
  grain = List.filled_by(4000, _ => List.filled_by(15, _ => u8(rng.below(60))))
  print = print_tile(tight_printer([], 0), 15, 4000, (_, x, row) => {
    if 200 <= row < 400 { 255 } else { grain[row][x] }
  })

  expect_both_crowded(print.job.stripes(), (0, 14), (200, 399), 24_000_000)
}

// The second ink's one huge drop leaves no room for the first, even where they ask for 7% of the
// limit. There the first loses about 4%.
test "slight crowding is part of a stripe if it loses too much for chance by itself" {
  fine = usual_ink()
  coarse = Ink { ..fine, drop_picoliters: [975], tone_femtoliters: 4000 }
  printer = Printer { ..printer_with([fine, coarse], 1_000_000), tolerance_percent: 0 }
  (rows, last_row) = each((800, 1199), (100, 199))
  print = print_tile(printer, 15, 1600, (ink, _, row) => {
    if 100 <= row < 200 { 255 } else if 400 <= row < 400 + rows { [u8(93), 10][ink] } else { 2 }
  })

  [stripe] = print.job.stripes().filter(stripe => stripe.ink == 0) else panic("one is expected")
  expect_rows(stripe, (100, last_row))
}

test "a dark line that's a little crowded is listed from its first row" {
  stripes = figure_stripes(tight_printer([], 0), 800, each(0, 2, 20), [100, 200], (x, row) => {
    x == 7 and 200 <= row < 600
  })

  // The first ink's loss comes and goes, but the second's lasts to the end.
  expect stripes.map(stripe => stripe.ink) == [0, 1]
  expect stripes.all(stripe => 184 <= stripe.first_row <= 216 and stripe.last_row <= 615)
  expect_rows(stripes[1], (200, 599))
}

test "what a stripe is missing includes what the ground between its patches made up" {
  tones = List.filled_by(640, row => if row >= 64 and row % 64 < 32 { u8(255) } else { 20 })
  print = print_tile(tight_printer([], 0), 15, 640, (_, _, row) => tones[row])
  expected = [0, 1].map(ink => {
    own = tones[64..608].sum(tone => own_amount([tone, tone]))
    missing = 15 * own - print.drops[ink][64..608].sum(row => row.sum())
    Stripe { ..nozzle_stripe((0, 14), (64, 607), missing, ink), cause: :crowding }
  })

  expect print.job.stripes() == expected
}

type PaleTone = u8 where it <= 20
type TightLimit = u32 where 50_000 <= it <= 130_000
type LowTolerance = u8 where it <= 20
type BarRows = Int where 1 <= it <= 100

// Dark bars across the middle of a tile of 640 rows. They're one patch if `gap` is 1.
data Bars { offset: BarRows, height: BarRows, gap: BarRows }

fn Bars.covers(self, row: Int) -> Bool {
  top = 100 + @offset
  top <= row < top + 300 and (row - top) % (@height + @gap - 1) < @height
}

fn Bars.is_by_a_bar(self, row: Int) -> Bool {
  List.filled_by(33, i => row - 16 + i).any(near => @covers(near))
}

// Prints in three inks, and returns the crowding stripes.
fn Bars.stripes(self, ground: [u8; 3], dark: [u8; 3], limit: u32, tolerance: u8) -> List<Stripe> {
  ink = usual_ink([healthy_head(5)])
  printer = Printer { ..printer_with([ink, ink, ink], limit), tolerance_percent: tolerance }
  print = print_tile(printer, 5, 640, (index, _, row) => {
    if @covers(row) { dark[index] } else { ground[index] }
  })

  print.job.stripes().filter(stripe => stripe.cause == :crowding)
}

// Under the lower limits only one drop fits, so even the ground's drops sometimes crowd each other.
test "a crowding stripe begins and ends at the dark artwork, whatever the ground" (
  ground: [PaleTone; 3],
  dark: [u8; 3],
  bars: Bars,
  limit: TightLimit,
  tolerance: LowTolerance,
) {
  for stripe in bars.stripes([ground[0], ground[1], ground[2]], dark, limit, tolerance) {
    expect bars.is_by_a_bar(stripe.first_row) and bars.is_by_a_bar(stripe.last_row)
  }
}

test "ground between bare lines isn't listed, even with no tolerance" {
  expect Bars { offset: 4, height: 3, gap: 5 }.stripes([0, 0, 16], [0, 0, 0], 50_000, 0) == []
}

test "a column is listed if it's crowded beyond chance, and no such loss is outside its stripe" (
  ground: PaleTone,
  dark: DarkTones,
  bars: Bars,
  tolerance: LowTolerance,
) {
  tones = List.filled_by(640, row => if bars.covers(row) { dark.tones() } else { [u8(ground); 2] })
  print = print_tile(tight_printer([], tolerance), 15, 640, (ink, _, row) => tones[row][ink])
  listed = print.job.stripes().filter(stripe => stripe.ink == 0)
  for x in 0..15 {
    excesses = by_band(640, row => {
      own_amount(tones[row]) * (100 - tolerance) / 100 - print.drops[0][row][x]
    })

    // Each row's own amount and its tolerance may both be rounded by a femtoliter.
    rounding = 2 * 640
    if listed.first_where(stripe => stripe.first_column <= x <= stripe.last_column)
        is some(stripe) {
      expect stripe.first_row % 16 == 0 and worst_run(excesses) > allowance - rounding
      expect worst_run(excesses[..stripe.first_row / 16]) <= allowance + rounding
      expect worst_run(excesses[(stripe.last_row + 1) / 16..]) <= allowance + rounding
    } else {
      expect worst_run(excesses) <= allowance + rounding
    }
  }
}

test "a late ink's stripe keeps out of a grainy ground too" {
  var rng = random.new(1)
  grain = List.filled_by(2000, _ => List.filled_by(15, _ => u8(rng.below(30))))
  tight = tight_printer([], 0)
  printer = Printer { ..tight, inks: List.filled(8, tight.inks[0]) }
  print = print_tile(printer, 15, 2000, (ink, x, row) => {
    if ink < 6 { 0 } else if 200 <= row < 400 { 255 } else { grain[row][x] }
  })

  stripes = print.job.stripes()
  expect stripes.map(stripe => stripe.ink) == [6, 7]
  for stripe in stripes { expect_rows(stripe, (200, 399)) }
}

test "ink is shifted as far as the reach, however far that is" {
  reach = each(5, 255)
  strengths =
    List.filled_by(2 * reach + 5, x => u16(if 1 <= x <= 2 * reach + 3 { 0 } else { 1000 }))
  printer = Printer {
    ..printer_with([Ink { ..ink_of(strengths), tone_femtoliters: 1 }]),
    reach: u8(reach),
  }

  expect print_tile(printer, strengths.size, 1, (_, _, _) => 100).job.stripes()
    == [nozzle_stripe((reach + 1, reach + 3), (0, 0), 300)]
}

test "adjacent columns are one stripe just if they have a row in common" {
  (first_row, last_row, count) = each((0, 9, 2), (0, 10, 1), (19, 30, 1), (20, 30, 2))
  gaps: List<Gap?> = [
    Gap { first_row: 10, last_row: 19, missing: 1 },
    Gap { first_row, last_row, missing: 1 },
  ]
  expect join_columns(gaps, 0, :nozzle, proof_only(31)).size == count
}

// The tests below are of one column that can't lay all of its ink. Each band has what it lacks, and
// whether it was squeezed.

// There's no tolerance, and the allowance is 120. Returns the first and last bands that are listed.
fn listed_bands(bands: [(Int, Bool)]) -> (Int, Int)? {
  var tally = Tally {}
  for index, (missing, is_squeezed) in bands {
    band = Gap { first_row: 16 * index, last_row: 16 * index + 15, missing }
    tally.add_lack(band, missing, 120, is_squeezed)
  }

  tally.gap.map(gap => (gap.first_row / 16, gap.last_row / 16))
}

test "a lack is listed from where it was last made up, or from its first squeeze" {
  expect listed_bands([(50, false), (-50, false), (100, false), (20, false)]) is none
  expect listed_bands([(50, false), (-50, false), (100, false), (21, false)]) == (2, 3)
  expect listed_bands([(50, false), (10, true), (10, false), (100, true)]) == (1, 3)
  expect listed_bands([(50, true), (-50, false), (50, false), (100, true)]) == (3, 3)
}

test "rows after a squeeze are only added to its stripe if they lose the allowance over again" {
  expect listed_bands([(121, true), (60, false), (60, false)]) == (0, 0)
  expect listed_bands([(121, true), (60, false), (61, false)]) == (0, 2)
  expect listed_bands([(100, true), (21, false)]) == (0, 1)
}

// Each band has what stand-ins left unhidden, and what else was lost. There's no tolerance, the
// allowance is 120, and they may add 1,000 to it. Returns what's listed as missing.
fn listed_with_mix(bands: [(Int, Int)]) -> Int? {
  var tally = Tally {}
  for index, (unhidden, missing) in bands {
    band = Gap { first_row: 16 * index, last_row: 16 * index + 15, missing }
    lack = Lack { column: 0, own: 5000, missing, unhidden, is_squeezed: true }
    tally.add_with_mix(band, missing, 120, lack, 1000)
  }

  tally.gap?.missing
}

test "what stand-ins leave unhidden is listed if it's over the allowance and their own" {
  expect listed_with_mix([(600, 0), (520, 0)]) is none
  expect listed_with_mix([(600, 0), (521, 0)]) == 1121
  expect listed_with_mix([(600, 0), (-300, 0), (820, 0)]) is none
}

test "the stand-ins' luck, good or bad, doesn't excuse ink that wasn't replaced" {
  luck = each(-900, 0, 900)
  expect listed_with_mix([(luck, 60), (0, 60)]) is none
  expect listed_with_mix([(luck, 60), (0, 61)]) == 121 + max(luck, 0)
  expect listed_with_mix([(900, 0), (0, -800), (0, 121)]) == 221
}

// The first ink's last nozzle is misread as 65 times too strong, so it never fires. It's over a
// bare column, far from the artwork.
fn with_misread_nozzle(middle: [u16]) -> Printer {
  var printer = tight_printer(middle)
  printer.inks[0].heads[0].strengths[14] = 65_535
  printer
}

test "a nozzle that never fires doesn't keep a dead one off the list" {
  print = print_tile(with_misread_nozzle([0]), 15, 500, (ink, x, _) => {
    if x < 12 { [u8(188), 44][ink] } else { 0 }
  })

  expect_about(print.job.stripes(), [nozzle_stripe((7, 7), (0, 499), 13_500_000)])
}

test "a nozzle that never fires doesn't make a dark area bleed into the pale one after it" {
  print = print_tile(with_misread_nozzle([]), 15, 300, (_, x, row) => {
    if x >= 12 { 0 } else if row < 200 { 255 } else { 2 }
  })

  // Those rows ask for two small drops a column.
  expect print.drops[0][200..].sum(row => row.sum()) <= 12 * 5 * 28_000
}
