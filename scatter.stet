// Keeps the drops that wet a pale wash from lining up across it.
//
// Nozzles that leave a bare or a dark area together are all due in the same row. So each has a slot
// of its own, which comes once in every `idle_limit + 1` rows, and fires early until it's back
// there.

// A fraction, in units of 2^-32. Steps of the golden ratio spread these evenly over any few
// columns. An overlap's two nozzles are half apart, so that neither has to wait for the other.
pub fn phase_of(x: Size, is_right: Bool, ink: Size) -> u32 {
  u32.wrap(x) *% 0x9E37_79B9 +% u32.wrap(ink) *% 0x6A09_E667 +% (u32(Int(is_right)) << 31)
}

// The most rows that a nozzle fires early by. It may take three rests to reach its slot, which
// saves a short wash from drops that it never needed. Fewer than 7 would still look like a line.
pub fn most_early(idle_limit: u16) -> Int { max(Int(idle_limit) / 3 + 1, 7) }

// Returns the row in which a nozzle fires in a wash, on its way from `due_row` to its slot.
pub fn early_row(due_row: Int, phase: u32, idle_limit: u16) -> Int {
  proved require 0 <= due_row <= 1 << 57
  claim due_row - most_early(idle_limit) <= result <= due_row

  period = Int(idle_limit) + 1
  past_slot = (due_row + 1 + ((phase * period) >> 32)) % period
  if past_slot == 0 { due_row } else { due_row - 1 - (past_slot - 1) % most_early(idle_limit) }
}

// Says whether a spot is in evenly spaced thin lines or dots, which would only print heavier if
// their nozzles fired early. `bare_rows` has a bit for each of its column's last 64 rows, with the
// latest lowest.
pub fn is_hatched(bare_rows: u64) -> Bool {
  (line, earlier) = cut_run(bare_rows, false)
  (gap, before_gap) = cut_run(earlier, true)
  (last_line, before_line) = cut_run(before_gap, false)
  (last_gap, _) = cut_run(before_line, true)
  is_seen_whole = line + gap + last_line + last_gap < 64
  is_seen_whole and gap == last_gap and gap >= 3 and line < last_line <= gap
}

// Returns how many of the latest rows are bare, or aren't, and the rows before those.
fn cut_run(bare_rows: u64, is_bare: Bool) -> (Int, u64) {
  rows = (if is_bare { ~bare_rows } else { bare_rows }).trailing_zeros()
  (rows, if rows < 64 { bare_rows >> rows } else { 0 })
}
