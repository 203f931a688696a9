// Prints flat colors whose inks crowd each other, and checks that equal inks lose alike.
import random
import ./bands { expect_even, print_color }
import ./bench { Print, print_tile }
import ./helpers { healthy_head, printer_with, usual_ink }
import ./scenes { any_printer }

// A narrow area, over a long tile.

// Prints 4,000 rows on a printer with six equal inks.
fn print_six(width: Size, limit: u32, tone_at: fn(Int, Int) -> u8) -> Print {
  inks = List.filled(6, usual_ink([healthy_head(width)]))
  print_tile(printer_with(inks, limit), width, 4000, (ink, x, _) => tone_at(ink, x))
}

// The ink prints from `least` to `most` percent of this tone in columns 0 to 14, and is listed.
fn Print.expect_crowded(self, ink: Int, tone: Int, least: Int, most: Int) {
  asked = 15 * 4000 * 300 * tone
  expect least * asked <= 100 * @landed[ink][..15].sum() <= most * asked
  expect @job.stripes().any(stripe => stripe.ink == ink and stripe.cause == :crowding)
}

test "three equal inks lose alike, whichever of six they are" {
  used = each([0, 1, 2], [0, 1, 4])
  print = print_six(15, 80_000, (ink, _) => if used.has(ink) { 88 } else { 0 })
  for ink in used { print.expect_crowded(ink, 88, 68, 74) }
}

test "three equal inks lose alike, though the others print elsewhere in the row" {
  print = print_six(30, 80_000, (ink, x) => {
    if ink < 3 and x < 15 { 88 } else if ink >= 3 and x > 15 { 20 } else { 0 }
  })

  for ink in 0..3 { print.expect_crowded(ink, 88, 68, 74) }
}

test "four equal inks of six lose alike" {
  print = print_six(15, 100_000, (ink, _) => if ink < 4 { 80 } else { 0 })
  for ink in 0..4 { print.expect_crowded(ink, 80, 85, 90) }
}

test "equal inks lose alike under a short idle limit" {
  used = each([0, 4, 5], [1, 2, 3])
  ink = usual_ink(idle_limit: 1)
  printer = printer_with(List.filled(6, ink), 80_000)
  print = print_tile(printer, 15, 4000, (index, _, _) => if used.has(index) { 88 } else { 0 })
  for index in used { print.expect_crowded(index, 88, 68, 74) }
}

// They compete for room to shift ink into, as well as for room to fire.
//
// This is stricter than README.md. It keeps each ink within 3% of the mean, where README.md gives
// gaps of up to 12% for these printers. It passes on the draws that `stet test --thorough` makes,
// but about one other draw in 250 fails, nearly always with seven or eight inks. So if a longer run
// fails here, compare the gap with README.md's table before you take it for a bug.
test "on any printer, inks with the same heads and tone lose alike, whatever their numbers" (
  seed: u64,
) {
  var rng = random.new(seed)
  (width, rows, count) = (6, 2400, rng.between(3, 8))
  var printer = any_printer(edit rng, width), ink = copy printer.inks[0]
  ink.idle_limit = u16([0, rng.between(1, 30)][rng.below(2)])
  used = rng.sample(List.filled_by(count, index => index), rng.between(2, count))
  tone = rng.between(10, 255)
  own = tone * Int(ink.tone_femtoliters)
  printer.inks = List.filled(count, ink)
  printer.limit_femtoliters = u32(used.size * own * rng.between(100, 130) / 100)
  print =
    print_tile(printer, width, rows, (index, _, _) => if used.has(index) { u8(tone) } else { 0 })

  balances = used.map(index => print.job.balances()[index])
  for amounts in [balances.map(each => each.placed), balances.map(each => each.unshifted)] {
    mean = amounts.sum() / used.size
    expect amounts.all(amount => 100 * (amount - mean).abs() <= 3 * width * rows * own)
  }
}

// An area of 200 columns, which also has to be even along the tile.

// Each ink that isn't bare prints from `least` to `most` percent of its request.
fn Print.expect_shares(self, least: Int, most: Int) {
  for balance in @job.balances() {
    expect least * balance.requested <= 100 * balance.placed <= most * balance.requested
  }
}

test "three equal inks of five are even, and lose alike" {
  print = print_color([88, 88, 88, 0, 0], 80_000)
  expect_even(print)
  print.expect_shares(68, 74)
}

// Tries each way to give `count` of six inks this tone.
fn each_color(count: Int, tone: u8) -> List<u8> {
  colors = List.filled_by(64, bits => List.filled_by(6, ink => tone * u8((bits >> ink) & 1)))
  each(colors.filter(tones => tones.count(each => each > 0) == count))
}

test "any three equal inks of six are even, and lose alike" {
  print = print_color(each_color(3, 88), 80_000)
  expect_even(print)
  print.expect_shares(68, 74)
}

test "any four equal inks of six are even, and lose alike" {
  print = print_color(each_color(4, 80), 100_000)
  expect_even(print)
  print.expect_shares(83, 92)
}

// The exception, which README.md gives as a known limit.

// Only two small drops fit a spot, and each ink's own amount is a third of the limit.
test "in lines that are in step with the inks' order, one ink takes the loss and is listed" {
  (limit, expected) = each((75_000, [99, 99, 26]), (83_000, [100, 100, 3]))
  ink = usual_ink()
  print = print_tile(printer_with(List.filled(3, ink), u32(limit)), 15, 600, (_, _, row) => {
    if row % 6 == 0 { 100 } else { 0 }
  })

  own = 15 * 100 * limit / 3
  expect print.landed.map(columns => (100 * columns.sum() + own / 2) / own) == expected
  expect print.job.stripes().map(stripe => (stripe.ink, stripe.cause)) == [(2, :crowding)]
}
