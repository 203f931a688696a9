// A job's running totals of ink and rows are the only numbers that aren't proved to fit their
// types.

// Returns a sum of femtoliters as an Int, or stops the job. An Int holds over 9,000 liters.
pub inline fn total_of(sum: i128) -> Int {
  claim result == sum

  Int.of(sum) else too_much_ink()
}

pub fn too_much_ink() -> never {
  panic("a total is over 9,000 liters, so begin a job for each tile")
}

// A Size counts this many rows, which would take over 20 years at 100 million a second.
pub fn too_many_rows() -> never { panic("a job has 2^56 rows, so begin a job for each tile") }
