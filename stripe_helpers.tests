// The printers and checks that the tests of stripes share.
import ./bench { print_tile }
import ./helpers { ink_with, printer_with, usual_ink }
import ./printer { Head, Ink, Printer }
import ./stripes { Stripe }

pub fn ink_of(strengths: [u16]) -> Ink { ink_with([Head { overlap: 0, strengths }]) }

pub fn nozzle_stripe(columns: (Int, Int), rows: (Int, Int), missing: Int, ink: Int = 0) -> Stripe {
  (first_column, last_column) = columns
  (first_row, last_row) = rows
  Stripe { ink, cause: :nozzle, first_column, last_column, first_row, last_row, missing }
}

// Two inks of 15 columns share a limit of 100 picoliters. The first has these strengths in its
// middle, and every other nozzle is normal.
pub fn tight_printer(middle: [u16], tolerance_percent: u8 = 15) -> Printer {
  var strengths = List.filled(15, u16(1000))
  for index, strength in middle { strengths[7 - middle.size / 2 + index] = strength }
  inks = [usual_ink([Head { overlap: 0, strengths }]), usual_ink()]
  Printer { ..printer_with(inks, 100_000), tolerance_percent }
}

pub fn two_ink_stripes(printer: Printer, tones: [u8; 2], rows: Size = 500) -> List<Stripe> {
  print_tile(printer, 15, rows, (ink, _, _) => tones[ink]).job.stripes()
}

// The rows may be off by 16, and the amount by 1,000 picoliters.
pub fn expect_about(stripes: [Stripe], expected: [Stripe]) {
  expect stripes.size == expected.size
  for index, stripe in stripes {
    Stripe { first_row, last_row, missing, .. } = expected[index]
    expect Stripe { ..stripe, first_row, last_row, missing } == expected[index]
    expect (stripe.first_row - first_row).abs() <= 16 and (stripe.last_row - last_row).abs() <= 16
    expect (stripe.missing - missing).abs() <= 1_000_000
  }
}

pub fn expect_rows(stripe: Stripe, rows: (Int, Int)) {
  expect rows.0 - 16 <= stripe.first_row <= rows.0 + 16
  expect rows.1 - 16 <= stripe.last_row <= rows.1 + 16
}

// What a spot asks for of the first ink, after the limit.
pub fn own_amount(tones: [u8; 2]) -> Int {
  300 * Int(tones[0]) * 100_000 / max(300 * (Int(tones[0]) + tones[1]), 100_000)
}

// What the faulty columns lack together in these rows, after all that the columns beside them laid
// above their own amounts.
pub fn lack_in(rows: [List<Int>], faulty: [Int], own: Int) -> Int {
  var lack = 0
  for x in 0..15 {
    if faulty.has(x) {
      lack += rows.sum(row => own - row[x])
    } else if faulty.has(x - 1) or faulty.has(x + 1) {
      lack -= max(rows.sum(row => row[x] - own), 0)
    }
  }

  lack
}
