// Prints tiles whose inks crowd each other, and checks the `crowding` stripes.
import random
import ./bench { print_tile }
import ./helpers { healthy_head, ink_with, printer_with, usual_ink }
import ./printer { Ink, Printer }
import ./stripe_helpers { expect_rows, nozzle_stripe, own_amount, tight_printer, two_ink_stripes }
import ./stripes { Stripe }

// Prints a dark figure, and returns its stripes. Both inks have the ground's tone wherever
// `is_dark(x, row)` is false.
fn figure_stripes(
  printer: Printer,
  rows: Size,
  ground: u8,
  dark: [u8; 2],
  is_dark: fn(Int, Int) -> Bool,
) -> List<Stripe> {
  width = printer.inks[0].heads[0].strengths.size
  print_tile(printer, width, rows, (ink, x, row) => if is_dark(x, row) {
    dark[ink]
  } else {
    ground
  }).job.stripes()
}

// Each ink has one crowding stripe. Its rows may be off by 16, and its amount by 3%.
fn expect_both_crowded(stripes: [Stripe], columns: (Int, Int), rows: (Int, Int), missing: Int) {
  expect stripes.size == 2
  for ink, stripe in stripes {
    expect stripe.ink == ink and stripe.cause == :crowding
    expect (stripe.first_column, stripe.last_column) == columns
    expect_rows(stripe, rows)
    expect (stripe.missing - missing).abs() * 100 <= 3 * missing
  }
}

// What's listed.

// Two inks of 40 picoliters fit a limit of 80, but only two drops of 28 do.
test "a crowded patch is listed with its rows and its loss, even in an unfinished band" {
  printer = printer_with([ink_with([healthy_head(5)]), ink_with([healthy_head(5)])], 80_000)
  print =
    print_tile(printer, 5, 133, (_, x, row) => if 1 <= x <= 3 and row >= 32 { 100 } else { 0 })
  expected = [0, 1].map(ink => {
    missing = 3 * 101 * 40_000 - print.landed[ink].sum()
    Stripe { ..nozzle_stripe((1, 3), (32, 132), missing, ink), cause: :crowding }
  })

  expect print.job.stripes() == expected
}

test "a crowded solid that its nozzles could lay has no nozzle stripe" {
  print = print_tile(tight_printer([], 10), 15, 500, (_, _, _) => 255)
  expect_both_crowded(print.job.stripes(), (0, 14), (0, 499), 60_000_000)
  expect print.fingerprint() == 382_322_063
}

test "two patches on a ground are one stripe, from the first to the last" {
  stripes = figure_stripes(tight_printer([], 10), 1200, 4, [255, 255], (_, row) => {
    200 <= row < 400 or 700 <= row < 900
  })

  expect_both_crowded(stripes, (0, 14), (200, 899), 48_000_000)
}

test "small patches on a ground add up to a stripe, even if each could be chance" {
  printer = tight_printer([], 0)
  ground = each(u8(0), 2, 20)
  expect figure_stripes(printer, 800, ground, [255, 255], (_, row) => 200 <= row < 224) == []
  stripes = figure_stripes(
    printer,
    800,
    ground,
    [255, 255],
    (_, row) => 200 <= row < 600 and row % 100 < 24,
  )
  expect stripes.size == 2
  for stripe in stripes { expect_rows(stripe, (200, 523)) }
}

test "what a stripe is missing includes what the ground between its patches made up" {
  tones = List.filled_by(640, row => if row >= 64 and row % 64 < 32 { u8(255) } else { 20 })
  print = print_tile(tight_printer([], 0), 15, 640, (_, _, row) => tones[row])
  expected = [0, 1].map(ink => {
    own = tones[64..608].sum(tone => own_amount([tone, tone]))
    missing = 15 * own - print.drops[ink][64..608].sum(row => row.sum())
    Stripe { ..nozzle_stripe((0, 14), (64, 607), missing, ink), cause: :crowding }
  })

  expect print.job.stripes() == expected
}

// A stripe keeps out of a pale ground.

test "a pale ground doesn't lengthen a crowded patch's stripe" {
  stripes = figure_stripes(
    tight_printer([], 10),
    800,
    each(2, 0, 20),
    [255, 255],
    (_, row) => 200 <= row < 400,
  )
  expect_both_crowded(stripes, (0, 14), (200, 399), 24_000_000)
}

test "a patch that's a little over the tolerance is listed without its ground" {
  stripes = figure_stripes(tight_printer([], 15), 800, 2, [255, 100], (_, row) => 200 <= row < 400)
  expect stripes.any(stripe => {
    stripe.ink == 1 and stripe.first_column <= 2 and stripe.last_column >= 11
  })

  expect stripes.all(stripe => {
    stripe.cause == :crowding and stripe.first_row >= 184 and stripe.last_row <= 415
  })
}

test "a long ground isn't listed with no tolerance, by itself or around a patch" {
  printer = tight_printer([], 0)
  stripes = figure_stripes(printer, 4000, 2, [255, 255], (_, row) => 2000 <= row < 2200)
  expect_both_crowded(stripes, (0, 14), (2000, 2199), 24_000_000)
  expect two_ink_stripes(printer, [2, 2], 4000) == []
}

test "a patch with ground on all sides is listed with its own columns and rows" {
  ink = usual_ink([healthy_head(200)])
  stripes = figure_stripes(printer_with([ink, ink], 100_000), 800, 2, [255, 255], (x, row) => {
    50 <= x < 100 and 200 <= row < 400
  })

  expect_both_crowded(stripes, (50, 99), (200, 399), 80_000_000)
}

test "a dead nozzle's crowded neighbors are listed without their ground" {
  stripes = figure_stripes(tight_printer([0], 10), 800, 4, [120, 150], (_, row) => 200 <= row < 400)
  expect stripes.size == 3 and stripes[0] == nozzle_stripe((7, 7), (192, 399), 4_788_000)
  for (stripe, x) in [(stripes[1], 6), (stripes[2], 8)] {
    expect stripe.ink == 0 and stripe.cause == :crowding
    expect (stripe.first_column, stripe.last_column) == (x, x)
    expect_rows(stripe, (200, 399))
  }
}

// Under a limit of 50 picoliters only one drop fits. Under 100, two of the larger ones don't.
test "a ground whose drops collide now and then doesn't lengthen a stripe" {
  (limit, ground) = each((u32(50_000), u8(2)), (50_000, 20), (100_000, 99))
  printer = Printer { ..tight_printer([], 0), limit_femtoliters: limit }
  stripes = figure_stripes(printer, 2000, ground, [255, 255], (_, row) => 1000 <= row < 1200)
  expect stripes.size == 2
  for stripe in stripes { expect_rows(stripe, (1000, 1199)) }
}

// Its bare spots gain and lose ink by chance.
test "a grainy ground doesn't lengthen a stripe" {
  var rng = random.new(u64(each(1..4)))
  grain = List.filled_by(4000, _ => List.filled_by(15, _ => u8(rng.below(60))))
  print = print_tile(tight_printer([], 0), 15, 4000, (_, x, row) => {
    if 200 <= row < 400 { 255 } else { grain[row][x] }
  })

  expect_both_crowded(print.job.stripes(), (0, 14), (200, 399), 24_000_000)
}

test "a high numbered ink's stripe keeps out of a grainy ground" {
  var rng = random.new(1)
  grain = List.filled_by(2000, _ => List.filled_by(15, _ => u8(rng.below(30))))
  tight = tight_printer([], 0)
  printer = Printer { ..tight, inks: List.filled(8, tight.inks[0]) }
  print = print_tile(printer, 15, 2000, (ink, x, row) => {
    if ink < 6 { 0 } else if 200 <= row < 400 { 255 } else { grain[row][x] }
  })

  stripes = print.job.stripes()
  expect stripes.map(stripe => stripe.ink) == [6, 7]
  for stripe in stripes { expect_rows(stripe, (200, 399)) }
}

test "a stripe keeps out of a ground that due drops fill past a third, but leave no ink short" {
  printer = Printer {
    ..printer_with([1, 1, 0].map(limit => usual_ink(idle_limit: u16(limit))), 100_000),
    tolerance_percent: 0,
  }

  print = print_tile(printer, 15, 1000, (ink, _, row) => {
    if 200 <= row < 400 { 111 } else { [u8(2), 2, 30][ink] }
  })

  stripes = print.job.stripes()
  expect stripes.any(stripe => stripe.cause == :crowding)
  expect stripes.all(stripe => stripe.first_row >= 184 and stripe.last_row <= 415)
}

// Slight crowding.

// The second ink's one huge drop leaves no room for the first, even where they ask for 7% of the
// limit. There the first loses about 4%.
test "slight crowding is part of a stripe if it loses too much for chance by itself" {
  fine = usual_ink()
  coarse = Ink { ..fine, drop_picoliters: [975], tone_femtoliters: 4000 }
  printer = Printer { ..printer_with([fine, coarse], 1_000_000), tolerance_percent: 0 }
  (rows, last_row) = each((800, 1199), (100, 199))
  print = print_tile(printer, 15, 1600, (ink, _, row) => {
    if 100 <= row < 200 { 255 } else if 400 <= row < 400 + rows { [u8(93), 10][ink] } else { 2 }
  })

  [stripe] = print.job.stripes().filter(stripe => stripe.ink == 0) else panic("one is expected")
  expect_rows(stripe, (100, last_row))
}

test "a dark line that's a little crowded is listed from its first row" {
  stripes = figure_stripes(tight_printer([], 0), 800, each(0, 2, 20), [100, 200], (x, row) => {
    x == 7 and 200 <= row < 600
  })

  // The first ink's loss comes and goes, but the second's lasts to the end.
  expect stripes.map(stripe => stripe.ink) == [0, 1]
  expect stripes.all(stripe => 184 <= stripe.first_row <= 216 and stripe.last_row <= 615)
  expect_rows(stripes[1], (200, 599))
}
