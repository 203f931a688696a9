import random
import ./bench { Print, print_tile }
import ./helpers { average_picoliters, healthy_head, ink_with, printer_with, usual_ink }
import ./scenes { any_printer }

test "only a spot that's over the limit is scaled, and it rounds down" {
  (amount, total, expected) = each((30, 100, 30), (30, 101, 29), (30, 400, 7), (0, 0, 0))
  expect scaled(u32(amount), scale_for(total, 100)) == expected
}

// Prints a flat color, and returns each ink's average at a spot, in picoliters.
fn printed_color(tones: [u8], limit: u32) -> List<Int> {
  printer = printer_with(tones.map(_ => ink_with([healthy_head(20)])), limit)
  print = print_tile(printer, 20, 100, (ink, _, _) => tones[ink])
  print.landed.map(columns => average_picoliters(columns.sum(), 20 * 100))
}

test "a color that's under the limit is left alone" {
  expect printed_color([100, 50, 10], 200_000) == [40, 20, 4]
}

test "a color that's over the limit keeps its proportions" {
  expect printed_color([210, 140, 70], 84_000) == [42, 28, 14]
}

test "inks share the loss when their drops can't add up to the limit" {
  expect printed_color([200, 200, 200, 200], 100_000) == [21, 21, 21, 21]
}

// Prints 4,000 rows on a printer with six equal inks.
fn print_six(width: Size, limit: u32, tone_at: fn(Int, Int) -> u8) -> Print {
  inks = List.filled(6, usual_ink([healthy_head(width)]))
  print_tile(printer_with(inks, limit), width, 4000, (ink, x, _) => tone_at(ink, x))
}

// The ink prints from `least` to `most` percent of this tone in columns 0 to 14, and is listed.
fn Print.expect_crowded(self, ink: Int, tone: Int, least: Int, most: Int) {
  asked = 15 * 4000 * 300 * tone
  expect least * asked <= 100 * @landed[ink][..15].sum() <= most * asked
  expect @job.stripes().any(stripe => stripe.ink == ink and stripe.cause == :crowding)
}

test "three equal inks lose alike, whichever of six they are" {
  used = each([0, 1, 2], [0, 1, 4])
  print = print_six(15, 80_000, (ink, _) => if used.has(ink) { 88 } else { 0 })
  for ink in used { print.expect_crowded(ink, 88, 68, 74) }
}

test "three equal inks lose alike, though the others print elsewhere in the row" {
  print = print_six(30, 80_000, (ink, x) => {
    if ink < 3 and x < 15 { 88 } else if ink >= 3 and x > 15 { 20 } else { 0 }
  })

  for ink in 0..3 { print.expect_crowded(ink, 88, 68, 74) }
}

test "four equal inks of six lose alike" {
  print = print_six(15, 100_000, (ink, _) => if ink < 4 { 80 } else { 0 })
  for ink in 0..4 { print.expect_crowded(ink, 80, 85, 90) }
}

// They compete for room to shift ink into, as well as for room to fire.
test "on any printer, inks with the same heads and tone lose alike, whatever their numbers" (
  seed: u64,
) {
  var rng = random.new(seed)
  (width, rows, count) = (6, 2400, rng.between(3, 8))
  var printer = any_printer(edit rng, width), ink = copy printer.inks[0]
  ink.idle_limit = u16([0, rng.between(1, 30)][rng.below(2)])
  used = rng.sample(List.filled_by(count, index => index), rng.between(2, count))
  tone = rng.between(10, 255)
  own = tone * Int(ink.tone_femtoliters)
  printer.inks = List.filled(count, ink)
  printer.limit_femtoliters = u32(used.size * own * rng.between(100, 130) / 100)
  print =
    print_tile(printer, width, rows, (index, _, _) => if used.has(index) { u8(tone) } else { 0 })

  balances = used.map(index => print.job.balances()[index])
  for amounts in [balances.map(each => each.placed), balances.map(each => each.unshifted)] {
    mean = amounts.sum() / used.size
    expect amounts.all(amount => 100 * (amount - mean).abs() <= 3 * width * rows * own)
  }
}

test "equal inks lose alike under a short idle limit" {
  used = each([0, 4, 5], [1, 2, 3])
  ink = usual_ink(idle_limit: 1)
  printer = printer_with(List.filled(6, ink), 80_000)
  print = print_tile(printer, 15, 4000, (index, _, _) => if used.has(index) { 88 } else { 0 })
  for index in used { print.expect_crowded(index, 88, 68, 74) }
}

// Only two small drops fit a spot, and each ink's own amount is a third of the limit.
test "in lines that are in step with the inks' order, one ink takes the loss and is listed" {
  (limit, expected) = each((75_000, [99, 99, 26]), (83_000, [100, 100, 3]))
  ink = usual_ink()
  print = print_tile(printer_with(List.filled(3, ink), u32(limit)), 15, 600, (_, _, row) => {
    if row % 6 == 0 { 100 } else { 0 }
  })

  own = 15 * 100 * limit / 3
  expect print.landed.map(columns => (100 * columns.sum() + own / 2) / own) == expected
  expect print.job.stripes().map(stripe => (stripe.ink, stripe.cause)) == [(2, :crowding)]
}

test "a faint ink isn't crowded out by a heavy one" {
  expect printed_color([210, 10], 100_000)[1] == 4
}

test "what the limit removes is reported" {
  printer = printer_with([ink_with([healthy_head(2)])], 56_000)
  balance = print_tile(printer, 2, 5, (_, _, _) => 210).job.balances()[0]
  expect balance.placed == 560_000
    and balance.over_limit == 280_000
    and balance.remainder == 280_000
}

test "the limit counts a strong nozzle's drops at their real size" {
  var ink = ink_with([healthy_head(2)])
  ink.heads[0].strengths[1] = 1001
  expect print_tile(printer_with([ink], 84_000), 2, 1, (_, _, _) => 210).landed[0]
    == [84_000, 56_056]
}
