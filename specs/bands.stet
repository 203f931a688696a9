// The terms in which claims about bands of rows are written. None of this is built into the
// library.

// One ink's plan for a row, and what its drops laid, by column.
pub spec data Row { planned: List<u32>, laid: List<u32> }

pub spec fn planned_in(rows: [Row], x: Int) -> Int {
  claim 0 <= result <= rows.size << 32

  rows.sum(row => Int(row.planned.get(x) else 0))
}

pub spec fn laid_in(rows: [Row], x: Int) -> Int {
  claim 0 <= result <= rows.size << 32

  rows.sum(row => Int(row.laid.get(x) else 0))
}

// How much excess is put down to chance, for an ink whose widest step is this.
pub spec fn allowance_for(step: Int) -> Int { 12 * step }

// How much more than the tolerance column x falls behind its plan in these rows.
pub spec fn excess_in(rows: [Row], x: Int, tolerance_percent: Int) -> Int {
  planned_in(rows, x) - laid_in(rows, x) - planned_in(rows, x) * tolerance_percent / 100
}

// That excess for each band of 16 rows. The last band may be shorter.
pub spec fn band_excesses(rows: [Row], x: Int, tolerance_percent: Int) -> List<Int> {
  decreases rows.size

  if rows.size == 0 { return [] }
  start = (rows.size - 1) / 16 * 16
  band_excesses(rows[..start], x, tolerance_percent)
    + [excess_in(rows[start..], x, tolerance_percent)]
}

// The most that any run of these amounts adds up to.
pub spec fn largest_run(amounts: [Int]) -> Int {
  claim every end in 0..=amounts.size, start in 0..=end { amounts[start..end].sum() <= result }
  claim any end in 0..=amounts.size, start in 0..=end { amounts[start..end].sum() == result }

  if amounts.size == 0 { return 0 }
  max(largest_run(amounts[..amounts.size - 1]), last_run(amounts))
}

// The same, of the runs that reach the end.
pub spec fn last_run(amounts: [Int]) -> Int {
  claim every start in 0..=amounts.size { amounts[start..].sum() <= result }
  claim any start in 0..=amounts.size { amounts[start..].sum() == result }

  last = amounts.last() else return 0
  max(last_run(amounts[..amounts.size - 1]) + last, 0)
}

pub proof fn next_band(rows: [Row], band: [Row], x: Int, tolerance_percent: Int) {
  require rows.size % 16 == 0, 0 < band.size <= 16
  claim band_excesses(rows + band, x, tolerance_percent)
    == band_excesses(rows, x, tolerance_percent) + [excess_in(band, x, tolerance_percent)]
}
