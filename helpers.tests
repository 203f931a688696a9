// Small printers for the tests to start from.
import ./printer { Head, Ink, Printer, StandIn }

pub const no_limit = u32.max_value()

pub fn healthy_head(nozzles: Size, overlap: u32 = 0) -> Head {
  Head { overlap, strengths: List.filled(nozzles, u16(1000)) }
}

// Tones of 70, 140 and 210 ask for exactly a small, a medium and a large drop.
pub fn ink_with(heads: [Head]) -> Ink {
  Ink { drop_picoliters: [28, 56, 84], tone_femtoliters: 400, margin: 0, heads }
}

pub fn printer_with(inks: [Ink], limit: u32 = 1_000_000) -> Printer {
  Printer { inks, limit_femtoliters: limit, reach: 1, tolerance_percent: 10 }
}

// Each pair is an ink and its percentage.
pub fn mix_of(pairs: [(Int, Int)]) -> List<StandIn> {
  pairs.map(((ink, percent)) => StandIn { ink, percent })
}
