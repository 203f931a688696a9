// Prints whole tiles across an overlap whose nozzles differ.
import ./bench { Print, print_tile }
import ./helpers { healthy_head, is_near, printer_with, usual_ink }
import ./printer { Printer }
import ./stripes { Stripe }

// One ink has two heads of 20 nozzles, which overlap in columns 12 to 19. Nothing is shifted. Each
// of `worn` is a head, a nozzle and its strength.
fn two_heads(worn: [(Int, Int, Int)]) -> Printer {
  var ink = usual_ink([healthy_head(20), healthy_head(20, 8)])
  for (head, nozzle, strength) in worn { ink.heads[head].strengths[nozzle] = u16(strength) }
  Printer { ..printer_with([ink], 200_000), reach: 0 }
}

fn with_first_head(strength: Int) -> Printer {
  two_heads(List.filled_by(20, nozzle => (0, nozzle, strength)))
}

fn print_flat(printer: Printer, tone: u8 = 255) -> Print {
  print_tile(printer, 32, 600, (_, _, _) => tone)
}

fn expect_solid_in_full(printer: Printer) {
  print = print_flat(printer)
  expect print.landed[0].all(landed => is_near(landed, 600 * 76_500, 2))
  expect print.job.balances()[0].unshifted == 0 and print.job.stripes() == []
}

fn whole_length_stripe(first_column: Int, last_column: Int, missing: Int) -> Stripe {
  Stripe { ink: 0, cause: :nozzle, first_column, last_column, first_row: 0, last_row: 599, missing }
}

test "a half-blocked nozzle's partner prints a solid in full, as a dead one's does" {
  expect_solid_in_full(Printer { ..two_heads([(0, 12, each(0, 300))]), reach: 1 })
}

test "a half-blocked nozzle's column takes the ink of a dead one beside it" {
  print = print_flat(Printer { ..two_heads([(0, 11, 0), (0, 12, 300)]), reach: 1 }, 180)
  expect is_near(print.landed[0][12], 600 * 81_000, 2) and print.job.stripes() == []
}

test "the first head makes up for the second too" { expect_solid_in_full(two_heads([(1, 7, 700)])) }

test "a partner makes up for a weak nozzle in an ink with one drop size" {
  var printer = two_heads([(0, 12, 300)])
  printer.inks[0].drop_picoliters = [84]
  expect_solid_in_full(printer)
}

test "two weak nozzles lay all that the better one can, and the rest is listed" {
  print = print_flat(two_heads([(0, 12, 300), (1, 0, 500)]))
  expect print.drops[0].all(row => row[12] == 42_000)
  expect print.job.stripes() == [whole_length_stripe(12, 12, 20_700_000)]
}

test "dark lines print at their tone, even in step with a weak nozzle's turns" {
  print = print_tile(two_heads([(0, 15, 700)]), 32, 4200, (_, _, row) => {
    if row % 70 == 0 { 240 } else { 0 }
  })

  expect is_near(print.landed[0][15], 60 * 72_000, 5) and print.job.stripes() == []
}

test "a solid that's too dark for a whole head prints in full from where the overlap begins" {
  print = print_flat(with_first_head(800))
  expect print.landed[0][12..].all(landed => is_near(landed, 600 * 76_500, 2))
  expect print.job.balances()[0].unshifted == 66_960_000
  expect print.job.stripes() == [whole_length_stripe(0, 11, 66_960_000)]
}

test "ill matched heads take turns by the ramp in a tone that both can lay" {
  expect print_flat(with_first_head(800), 200).fingerprint() == 129_088_322
}

// A solid asks for 83,895 femtoliters, just under a normal nozzle's largest drop.
fn print_darkest(first_head: Int) -> Print {
  var printer = with_first_head(first_head)
  printer.inks[0].tone_femtoliters = 329
  print_flat(printer)
}

test "a solid fades into a head that can lay nine tenths as much" {
  print = print_darkest(900)
  percents = print.landed[0][12..20].map(landed => (landed / 6 + 41_947) / 83_895)
  expect percents.is_sorted() and (percents[0], percents[7]) == (91, 99)
  expect print.fingerprint() == 41_091_982
}

test "a solid doesn't fade into a head that can lay any less" {
  expect print_darkest(899).landed[0][12..].all(landed => is_near(landed, 600 * 83_895, 2))
}
