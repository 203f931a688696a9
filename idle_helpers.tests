// The tiles that the tests of idle limits print.
import ./bench { Print, print_tile }
import ./helpers { healthy_head, printer_with, usual_ink }
import ./printer { Ink }

// Prints 15 columns by 1,000 rows.
pub fn print_inks(inks: [Ink], tone_at: fn(Int, Int, Int) -> u8, limit: u32 = 200_000) -> Print {
  print_tile(printer_with(inks, limit), 15, 1000, tone_at)
}

pub fn print_tone(ink: Ink, tone: u8) -> Print { print_inks([ink], (_, _, _) => tone) }

// Prints 200 columns, where each row has one tone all across.
pub fn print_rows(idle_limit: u16, rows: Size, tone_at: fn(Int) -> u8) -> Print {
  printer = printer_with([usual_ink([healthy_head(200)], idle_limit)], 200_000)
  print_tile(printer, 200, rows, (_, _, row) => tone_at(row))
}

// Two heads of 12 nozzles overlap in columns 3 to 11.
pub fn overlapping(idle_limit: u16) -> Ink {
  usual_ink([healthy_head(12), healthy_head(12, 9)], idle_limit)
}

// The longest rest of any nozzle of an ink from `overlapping`.
pub fn longest_rest_of_both(print: Print) -> Int {
  max(print.longest_rest(0, 12), print.longest_rest(3, 15, 1))
}
