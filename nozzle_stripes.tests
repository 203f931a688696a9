// Prints tiles whose nozzles are asked for more than they can lay, and checks the `nozzle` stripes.
import ./bench { print_tile }
import ./helpers { healthy_head, ink_with, printer_with, usual_ink }
import ./printer { Head, Ink, Printer }
import ./stripe_helpers {
  expect_about, expect_rows, ink_of, lack_in, nozzle_stripe, own_amount, tight_printer,
  two_ink_stripes,
}
import ./stripes { Stripe }

// Ink that couldn't be shifted, which is known exactly.

fn flat_stripes(strengths: [u16], tone: u8, tolerance_percent: u8 = 10) -> List<Stripe> {
  printer = Printer { ..printer_with([ink_of(strengths)]), tolerance_percent }
  print_tile(printer, strengths.size, 10, (_, _, _) => tone).job.stripes()
}

test "a dead nozzle is hidden in a middle tone, and listed in a solid one" {
  expect flat_stripes([1000, 0, 1000], 140) == []
  expect flat_stripes([1000, 0, 1000], 210) == [nozzle_stripe((1, 1), (0, 9), 840_000)]
}

test "the part of a dead patch that's out of reach is one stripe" {
  expect flat_stripes([1000, 0, 0, 0, 0, 1000], 10) == [nozzle_stripe((2, 3), (0, 9), 80_000)]
}

test "a loss is listed only if it's over the tolerance" {
  expect flat_stripes([1000, 900, 1000], 210) == []
  expect flat_stripes([1000, 899, 1000], 210) == [nozzle_stripe((1, 1), (0, 9), 84_840)]
  expect flat_stripes([1000, 999, 1000], 210, 0) == [nozzle_stripe((1, 1), (0, 9), 840)]
}

test "a hairline under a dead nozzle is listed with its ink and rows" {
  printer = printer_with([ink_with([healthy_head(4)]), ink_of([1000, 0, 0, 1000])])
  print = print_tile(printer, 4, 12, (_, x, row) => {
    if (x == 1 and 2 <= row <= 4) or (x == 2 and row is 7 | 9) { 50 } else { 0 }
  })

  expect print.job.stripes()
    == [nozzle_stripe((1, 1), (2, 4), 60_000, 1), nozzle_stripe((2, 2), (7, 9), 40_000, 1)]
}

test "ink is shifted as far as the reach, however far that is" {
  reach = each(5, 255)
  strengths =
    List.filled_by(2 * reach + 5, x => u16(if 1 <= x <= 2 * reach + 3 { 0 } else { 1000 }))
  printer = Printer {
    ..printer_with([Ink { ..ink_of(strengths), tone_femtoliters: 1 }]),
    reach: u8(reach),
  }

  expect print_tile(printer, strengths.size, 1, (_, _, _) => 100).job.stripes()
    == [nozzle_stripe((reach + 1, reach + 3), (0, 0), 300)]
}

test "what can't be shifted is in the remainder, whether or not it's listed" {
  printer = printer_with([ink_of([1000, 0, 1000, 950, 1000])])
  balance = print_tile(printer, 5, 10, (_, _, _) => 210).job.balances()[0]
  expect balance.unshifted == 882_000 and balance.remainder == 882_000 and balance.over_limit == 0
}

test "neighbors that lay all that they took leave just the unshifted ink missing" {
  expect two_ink_stripes(tight_printer([0]), [205, 0])
    == [nozzle_stripe((7, 7), (0, 499), 8_250_000)]
}

// Ink that was shifted, and then not laid.

test "neighbors whose larger drops don't fit under the limit are listed" {
  // Each neighbor's plan is 60 + 40, but no two drops come to more than 84 and fit.
  printer = printer_with([ink_of([1000, 0, 1000]), ink_with([healthy_head(3)])], 100_000)
  print = print_tile(printer, 3, 400, (_, _, _) => 100)
  stripes = print.job.stripes()
  expect print.job.balances()[0].unshifted == 0
  expect_about(stripes.filter(stripe => stripe.cause == :nozzle), [
    nozzle_stripe((1, 1), (0, 399), 3 * 400 * 40_000 - print.landed[0].sum()),
  ])
  for x in [0, 2] {
    expect stripes.any(stripe => {
      stripe.cause == :crowding
        and stripe.first_column <= x <= stripe.last_column
        and stripe.last_row > 390
    })
  }
}

test "a nozzle is listed if its neighbors took its ink, but didn't lay it" {
  expect_about(two_ink_stripes(tight_printer([0]), [188, 44]), [
    nozzle_stripe((7, 7), (0, 499), 13_500_000),
  ])
  expect_about(two_ink_stripes(tight_printer([0], 25), [128, 152]), [
    nozzle_stripe((7, 7), (0, 499), 15_600_000),
  ])
  expect_about(two_ink_stripes(tight_printer([100]), [188, 44]), [
    nozzle_stripe((7, 7), (0, 499), 9_250_000),
  ])
}

test "what's missing is the column's own amount, less what its neighbors lay above theirs" {
  print = print_tile(tight_printer([0]), 15, 500, (ink, _, _) => [u8(188), 44][ink])
  expect print.landed[0][6..9].sum() - 2 * 28_200_000 == 14_692_000
  expect print.job.stripes() == [nozzle_stripe((7, 7), (0, 499), 28_200_000 - 14_692_000)]
}

test "a dead nozzle is listed beside its crowded neighbors" {
  stripes = two_ink_stripes(tight_printer([0], 10), [120, 150])
  expect stripes
      .filter(stripe => stripe.cause == :crowding)
      .map(stripe => (stripe.ink, stripe.first_column, stripe.last_column, stripe.missing))
    == [(0, 6, 6, 5_972_000), (0, 8, 8, 5_972_000)]
  expect_about(stripes.filter(stripe => stripe.cause == :nozzle), [
    nozzle_stripe((7, 7), (0, 499), 11_900_000),
  ])
}

test "a dead nozzle is listed with the rows of the patch where it shows" {
  print = print_tile(tight_printer([0]), 15, 500, (ink, _, row) => {
    if 200 <= row < 400 { [u8(188), 44][ink] } else { 0 }
  })

  expect_about(print.job.stripes(), [nozzle_stripe((7, 7), (200, 399), 5_200_000)])
}

test "a nozzle isn't listed if its ink is made up to within the tolerance" {
  expect two_ink_stripes(tight_printer([300]), [188, 44]) == []
  expect two_ink_stripes(tight_printer([0], 60), [188, 44]) == []
  expect two_ink_stripes(tight_printer([0], each(15, 0)), [100, 100]) == []
}

test "ink that's shifted past the nearest columns has to be laid too" {
  print = print_tile(Printer { ..tight_printer([0, 0, 0], 0), reach: 4 }, 15, 500, (ink, _, _) => {
    [u8(188), 44][ink]
  })

  // Columns 2 and 12 are within reach, but take nothing.
  own = 500 * 56_400
  missing = 3 * own - [3, 4, 5, 9, 10, 11].sum(x => max(print.landed[0][x] - own, 0))
  expect_about(print.job.stripes().filter(stripe => stripe.cause == :nozzle), [
    nozzle_stripe((6, 8), (0, 499), missing),
  ])
}

// Telling a loss from chance.

test "rounding to drops is never taken for a stripe" {
  tone = each(u8(1), 5, 35, 69, 71, 120)
  printer = Printer {
    ..printer_with([ink_of([1000, 700, 1200, 0, 1000, 950, 1000, 1000])]),
    tolerance_percent: 0,
  }

  expect print_tile(printer, 8, 1000, (_, _, _) => tone).job.stripes() == []
}

test "chance doesn't add up to a stripe on a long tile" {
  printer = Printer { ..tight_printer(each([u16(0), 1000, 0], [0, 0, 100]), 0), reach: 2 }
  expect two_ink_stripes(printer, [each(3, 40, 75), 20], 4000) == []
}

test "chance doesn't hide a stripe on a long tile, where the neighbors lay about their own" {
  tones: [u8; 2] = [79, 210]
  print = print_tile(tight_printer([0]), 15, 8000, (ink, _, _) => tones[ink])
  expect_about(print.job.stripes().filter(stripe => stripe.cause == :nozzle), [
    nozzle_stripe((7, 7), (0, 7999), lack_in(print.drops[0], [7], own_amount(tones))),
  ])
}

fn patch_in_wash(wash: u8, tolerance_percent: u8) -> List<Stripe> {
  print = print_tile(tight_printer([0], tolerance_percent), 15, 800, (ink, _, row) => {
    if 200 <= row < 400 { [u8(188), 44][ink] } else { wash }
  })

  print.job.stripes().filter(stripe => stripe.cause == :nozzle)
}

test "chance in a wash doesn't lengthen the stripe of a dark patch" {
  expected = [nozzle_stripe((7, 7), (200, 399), 5_200_000)]
  expect_about(patch_in_wash(each(1, 4, 20, 43), each(0, 15)), expected)
  expect_about(patch_in_wash(99, 15), expected)
}

test "with no tolerance, a stripe may take in a wash that's now and then crowded too" {
  [stripe] = patch_in_wash(99, 0) else panic("one stripe should be listed")
  expect_about(
    [stripe],
    [nozzle_stripe((7, 7), (min(stripe.first_row, 200), max(stripe.last_row, 399)), 5_200_000)],
  )
}

test "short dark bars add up to a stripe, even if each could be chance" {
  print = print_tile(tight_printer([0]), 15, 512, (ink, _, row) => {
    if row % 64 < 12 { [u8(188), 44][ink] } else { 0 }
  })

  expect print.job.stripes().count(stripe => stripe.cause == :nozzle) == 1
}

// Solids that are too dark for sound nozzles.

// The first ink asks for a little more than its largest drop, which the second often crowds out.
test "normal and weak nozzles that are asked for too much are listed with all that they lack" {
  strength = each(u16(1000), 950)
  printer = printer_with([ink_of([1000, strength, 1000]), ink_with([healthy_head(3)])], 106_000)
  print = print_tile(printer, 3, 500, (ink, _, _) => [u8(215), 50][ink])
  expect_about(print.job.stripes().filter(stripe => stripe.cause == :nozzle), [
    nozzle_stripe((0, 2), (0, 499), 3 * 500 * 86_000 - print.landed[0].sum()),
  ])
}

// Under a limit of 80 picoliters, no nozzle can lay more than about 56.
fn solid_printer(strength: u16, tolerance_percent: u8) -> Printer {
  ink = usual_ink([Head { overlap: 0, strengths: List.filled(15, strength) }])
  Printer { ..printer_with([ink, ink], 80_000), tolerance_percent }
}

// The first ink asks for 9% more than it can lay, and the second crowds out another 10%.
test "a solid's two losses are added up, on either side of a normal strength" {
  printer = solid_printer(each(1000, 999, 1001), 10)
  stripes = two_ink_stripes(printer, [205, 20]).filter(stripe => stripe.cause == :nozzle)
  [stripe] = stripes else panic("one stripe should be listed")
  expect (stripe.ink, stripe.first_column, stripe.last_column) == (0, 0, 14)
  expect_rows(stripe, (0, 499))
  expect (stripe.missing - 86_190_000).abs() * 100 <= 3 * 86_190_000
}

test "a light solid's drops and balance are the same whether or not it's listed" {
  (tolerance, count) = each((u8(10), 1), (25, 0))
  print = print_tile(solid_printer(1000, tolerance), 15, 500, (ink, _, _) => [u8(205), 20][ink])
  balance = print.job.balances()[0]
  expect (balance.requested, balance.remainder) == (461_250_000, 86_190_000)
  expect print.fingerprint() == 620_002_602
  expect print.job.stripes().size == count
}

test "a solid that's too dark for its nozzles isn't listed if it's within the tolerance" {
  print = print_tile(solid_printer(1000, 10), 15, 500, (ink, _, _) => [u8(205), 0][ink])
  expect print.job.balances()[0].remainder == 15 * 500 * 5500 and print.job.stripes() == []
  expect print.fingerprint() == 237_692_630
}

// Nozzles that are too strong to fire.

test "a nozzle that's too strong for any drop to fit is listed as a dead one is" {
  listed = two_ink_stripes(tight_printer([4000]), [188, 44])
  expect_about(listed, [nozzle_stripe((7, 7), (0, 499), 13_500_000)])
}

// The first ink's last nozzle is misread as 65 times too strong, so it never fires. It's over a
// bare column, far from the artwork.
fn with_misread_nozzle(middle: [u16]) -> Printer {
  var printer = tight_printer(middle)
  printer.inks[0].heads[0].strengths[14] = 65_535
  printer
}

test "a nozzle that never fires doesn't keep a dead one off the list" {
  print = print_tile(with_misread_nozzle([0]), 15, 500, (ink, x, _) => {
    if x < 12 { [u8(188), 44][ink] } else { 0 }
  })

  expect_about(print.job.stripes(), [nozzle_stripe((7, 7), (0, 499), 13_500_000)])
}

test "a nozzle that never fires doesn't make a dark area bleed into the pale one after it" {
  print = print_tile(with_misread_nozzle([]), 15, 300, (_, x, row) => {
    if x >= 12 { 0 } else if row < 200 { 255 } else { 2 }
  })

  // Those rows ask for two small drops a column.
  expect print.drops[0][200..].sum(row => row.sum()) <= 12 * 5 * 28_000
}
