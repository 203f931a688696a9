// Small printers for the tests to start from, and the sums that many of them need.
import ./printer { Head, Ink, Printer, StandIn }

pub const no_limit = u32.max_value()

pub fn healthy_head(nozzles: Size, overlap: u32 = 0) -> Head {
  Head { overlap, strengths: List.filled(nozzles, u16(1000)) }
}

// Tones of 70, 140 and 210 ask for exactly a small, a medium and a large drop.
pub fn ink_with(heads: [Head]) -> Ink {
  Ink { drop_picoliters: [28, 56, 84], tone_femtoliters: 400, margin: 0, heads }
}

// Most tiles are printed with this. A solid tone asks for a little under its largest drop.
pub fn usual_ink(heads: [Head] = [healthy_head(15)], idle_limit: u16 = 0) -> Ink {
  Ink { ..ink_with(heads), tone_femtoliters: 300, idle_limit }
}

pub fn printer_with(inks: [Ink], limit: u32 = 1_000_000) -> Printer {
  Printer { inks, limit_femtoliters: limit, reach: 1, tolerance_percent: 10 }
}

// Each pair is an ink and its percentage.
pub fn mix_of(pairs: [(Int, Int)]) -> List<StandIn> {
  pairs.map(((ink, percent)) => StandIn { ink, percent })
}

pub fn is_near(amount: Int, expected: Int, percent: Int) -> Bool {
  100 * (amount - expected).abs() <= percent * expected
}

// Spreads femtoliters over this many spots, and rounds to the nearest picoliter.
pub fn average_picoliters(total: Int, spots: Int) -> Int { (total / spots + 500) / 1000 }

// The most that any run of them adds up to.
pub fn worst_run(amounts: [Int]) -> Int {
  var worst = 0
  for start in 0..amounts.size {
    for end in start + 1..=amounts.size { worst = max(worst, amounts[start..end].sum()) }
  }

  worst
}

// Adds up something of each row, in bands of 16.
pub fn by_band(rows: Size, of_row: fn(Int) -> Int) -> List<Int> {
  List.filled_by(rows, row => of_row(row)).chunks(16).map(band => band.sum())
}
