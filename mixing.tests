import ./bench { Print, print_tile }
import ./helpers { healthy_head, ink_with, is_near, mix_of, printer_with, usual_ink }
import ./printer { Ink, Printer }
import ./stripes { Replacement, Stripe }

const brown = 0
const yellow = 1
const black = 2

// Three inks of 15 columns. Brown's nozzle 7 is dead, and this is its mix.
fn walnut(mix: [(Int, Int)] = [(yellow, 50), (black, 30)]) -> Printer {
  ink = usual_ink()
  printer_with([Ink { ..ink, mix: mix_of(mix) }, ink, ink], 200_000).with_dead(brown, 7)
}

fn Printer.with_dead(self, ink: Int, nozzle: Int) -> Printer {
  var printer = copy self
  printer.inks[ink].heads[0].strengths[nozzle] = 0
  printer
}

fn Printer.without_mixes(self) -> Printer {
  Printer { ..self, inks: @inks.map(ink => Ink { ..ink, mix: [] }) }
}

fn Printer.flat(self, tones: [u8; 3]) -> Print {
  print_tile(self, 15, 500, (ink, _, _) => tones[ink])
}

// The tile is bare but for brown in these rows of column 7.
fn Printer.line(self, tone: u8, from: Int = 0, to: Int = 500) -> Print {
  print_tile(self, 15, 500, (ink, x, row) => {
    if ink == brown and x == 7 and from <= row < to { tone } else { 0 }
  })
}

// Each of these has an amount for each ink.
fn Print.replaced(self) -> List<Int> { @job.balances().map(balance => balance.replaced) }
fn Print.unshifted(self) -> List<Int> { @job.balances().map(balance => balance.unshifted) }
fn Print.stood_in(self) -> List<Int> { @job.balances().map(balance => balance.stood_in) }

fn replacement(ink: Int, columns: (Int, Int), rows: (Int, Int), amount: Int) -> Replacement {
  ((first_column, last_column), (first_row, last_row)) = (columns, rows)
  Replacement { ink, first_column, last_column, first_row, last_row, amount }
}

// The only stripe is a `nozzle` stripe down all of column 7.
fn expect_stripe(stripes: [Stripe], ink: Int, missing: Int, percent: Int) {
  [stripe] = stripes else panic("one stripe should be listed")
  expect (stripe.ink, stripe.cause) == (ink, :nozzle)
  expect (stripe.first_column, stripe.last_column) == (7, 7)
  expect (stripe.first_row, stripe.last_row) == (0, 499)
  expect is_near(stripe.missing, missing, percent)
}

test "yellow and black stand in for the brown that a dead nozzle's neighbors can't take" {
  expect_stripe(walnut([]).flat([240, 40, 0]).job.stripes(), brown, 24_000_000, 0)

  print = walnut().flat([240, 40, 0])
  expect print.replaced() == [24_000_000, 0, 0] and print.unshifted() == [0, 0, 0]
  expect print.stood_in() == [0, 12_000_000, 7_200_000]
  expect print.job.stripes() == []
  expect print.job.replacements() == [replacement(brown, (7, 7), (0, 499), 24_000_000)]

  balance = print.job.balances()[black]
  expect balance.requested == 0 and balance.remainder == -balance.placed
  expect print.landed[black][7] == balance.placed
  expect is_near(balance.placed, 7_200_000, 3)
}

test "a faint mix's rare drops aren't taken for a stripe, even with no tolerance" {
  print = Printer { ..walnut([(black, 5)]), tolerance_percent: 0 }.flat([240, 40, 0])
  expect print.stood_in() == [0, 0, 1_200_000] and print.job.stripes() == []
}

test "nothing is replaced if the neighbors take it all" {
  print = walnut().flat([120, 40, 0])
  expect print.replaced() == [0, 0, 0] and print.job.stripes() == []
  expect print.job.replacements() == []
  expect print.drops == walnut([]).flat([120, 40, 0]).drops
}

test "a hairline under a dead nozzle is printed in the mix, and nothing falls outside it" {
  print = walnut().line(100, 100, 300)
  expect print.stood_in() == [0, 3_000_000, 1_800_000] and print.job.stripes() == []
  expect print.job.replacements() == [replacement(brown, (7, 7), (100, 299), 6_000_000)]
  for ink, rows in print.drops {
    expect rows[100..300].sum(row => row[7]) == print.landed[ink].sum()
  }
}

test "the mix keeps its proportions when one stand-in has little room" {
  print = walnut().flat([240, 240, 0])
  expect print.replaced() == [12_000_000, 0, 0] and print.unshifted() == [12_000_000, 0, 0]
  expect print.stood_in() == [0, 6_000_000, 3_600_000]
  expect_stripe(print.job.stripes(), brown, 12_000_000, 3)
}

test "chance in a faint mix changes neither the rows nor the amount of an exact stripe" {
  // Yellow has room for 480 at a spot, so half of the 48,000 that's unshifted is replaced.
  var printer = walnut([(yellow, 2), (black, 1)])
  printer.inks[yellow].tone_femtoliters = 348
  end = each(300..332)
  print = print_tile(printer, 15, end + 20, (ink, _, row) => {
    if 100 <= row < end { [u8(240), 240, 0][ink] } else { 0 }
  })

  expect print.job.stripes().map(stripe => (stripe.first_row, stripe.last_row, stripe.missing))
    == [(100, end - 1, (end - 100) * 24_000)]
}

test "nothing is replaced if one stand-in is dead too" {
  printer = walnut().with_dead(black, 7)
  (print, plain) = (printer.flat([240, 40, 0]), printer.without_mixes().flat([240, 40, 0]))
  expect print.replaced() == [0, 0, 0]
  expect print.drops == plain.drops and print.job.stripes() == plain.job.stripes()
}

fn heavy_walnut() -> Printer {
  Printer {
    ..walnut([(yellow, 150), (black, 100)]),
    limit_femtoliters: 100_000,
    tolerance_percent: 5,
  }
}

test "the parts have to fit under the limit together" {
  print = heavy_walnut().line(200)
  expect print.replaced() == [20_000_000, 0, 0] and print.unshifted() == [10_000_000, 0, 0]
  expect print.stood_in() == [0, 30_000_000, 20_000_000]
}

test "ink that's all replaced is listed if its stand-ins' drops don't fit" {
  print = heavy_walnut().line(130)
  expect print.replaced() == [19_500_000, 0, 0] and print.unshifted() == [0, 0, 0]
  stripes = print.job.stripes()
  expect_stripe(stripes.filter(stripe => stripe.ink == brown), brown, 2_700_000, 10)
  for stripe in stripes.filter(stripe => stripe.ink != brown) {
    expect (stripe.cause, stripe.first_column, stripe.last_column) == (:crowding, 7, 7)
  }
}

test "a stripe where the stand-ins are crowded keeps out of a pale line that they hide" {
  printer = Printer { ..heavy_walnut(), tolerance_percent: 0 }
  pale = each(u8(2), 9, 20)
  print = print_tile(printer, 15, 800, (ink, x, row) => {
    if ink != brown or x != 7 { 0 } else if 320 <= row < 480 { 130 } else { pale }
  })

  stripes = print.job.stripes().filter(stripe => stripe.ink == brown)
  expect stripes.map(stripe => (stripe.first_row, stripe.last_row)) == [(320, 479)]
}

test "chance in a mix doesn't add up to a stripe on a long tile" {
  printer = Printer { ..walnut([(each(yellow, black), each(1, 5, 150))]), tolerance_percent: 0 }
  gap = each(0, 23)
  print = print_tile(printer, 15, 4000, (ink, _, row) => {
    if ink == brown and row % 50 < gap { 30 } else { [u8(240), 40, 0][ink] }
  })

  expect print.job.stripes() == []
}

// Brown and yellow are both dead in column 7, and black stands in for yellow. Nothing is shifted.
fn two_dead(browns_mix: [(Int, Int)]) -> Printer {
  var printer = Printer { ..walnut(browns_mix).with_dead(yellow, 7), reach: 0 }
  printer.inks[yellow].mix = mix_of([(black, 100)])
  printer
}

test "where two inks are short, the lowest numbered is replaced first" {
  print = two_dead([(black, 100)]).flat([200, 200, 0])
  expect print.replaced() == [30_000_000, 12_000_000, 0] and print.stood_in() == [0, 0, 42_000_000]
  expect_stripe(print.job.stripes(), yellow, 18_000_000, 3)
}

test "a part isn't replaced in its turn" {
  print = two_dead([(yellow, 100)]).flat([200, 0, 0])
  expect print.replaced() == [0, 0, 0] and print.landed[black].sum() == 0
}

test "a stand-in's own ink is shifted first" {
  print = walnut([(black, 100)]).with_dead(black, 8).flat([240, 40, 160])
  expect print.replaced() == [6_000_000, 0, 0] and print.unshifted() == [18_000_000, 0, 0]
  expect_stripe(print.job.stripes(), brown, 18_000_000, 3)
}

test "a solid that's too dark for sound nozzles is replaced, but not what the limit removed" {
  ink = ink_with([healthy_head(1)])
  printer = printer_with([Ink { ..ink, mix: mix_of([(1, 50)]) }, ink], 100_000)
  print = print_tile(printer, 1, 1, (index, _, _) => if index == 0 { 255 } else { 0 })
  expect print.job.balances()[0].over_limit == 2000
  expect print.replaced() == [16_000, 0] and print.stood_in() == [0, 8000]
}

test "a part has to fit before it's rounded down" {
  // Yellow has room for 300, which is 70% of 428.6.
  var printer = Printer { ..walnut([(yellow, 70), (black, 33)]), reach: 0 }
  printer.inks[yellow].tone_femtoliters = 837
  print = print_tile(printer, 15, 1, (ink, _, _) => [u8(100), 100, 0][ink])
  expect print.replaced() == [428, 0, 0] and print.stood_in() == [0, 299, 141]
}

test "replacements are in order of ink and column, and joined where they have a row in common" {
  printer = two_dead([(black, 100)]).with_dead(brown, 8).with_dead(brown, 9)
  print = print_tile(printer, 15, 20, (ink, x, row) => {
    is_inked = match (ink, x) {
      (0, 7) => row is 3 | 9
      (0, 8) => row is 9 | 12
      (0, 9) => row == 13
      (1, 7) => row == 0
      else => false
    }

    if is_inked { 10 } else { 0 }
  })

  expect print.job.replacements() == [
    replacement(brown, (7, 8), (3, 12), 12_000),
    replacement(brown, (9, 9), (13, 13), 3000),
    replacement(yellow, (7, 7), (0, 0), 3000),
  ]
}
