// Prints whole tiles whose inks have idle limits, and judges each nozzle's rests by the buffers.
import ./bench { Print, print_tile }
import ./helpers { healthy_head, ink_with, mix_of, printer_with }
import ./printer { Head, Ink, Printer }
import ./scenes { mixed_scene, overlap_scene }

fn idle_ink(idle_limit: u16, heads: [Head] = [healthy_head(15)]) -> Ink {
  Ink { ..ink_with(heads), tone_femtoliters: 300, idle_limit }
}

fn print_inks(inks: [Ink], tone_at: fn(Int, Int, Int) -> u8, limit: u32 = 200_000) -> Print {
  print_tile(printer_with(inks, limit), 15, 1000, tone_at)
}

fn print_flat(ink: Ink, tone: u8) -> Print { print_inks([ink], (_, _, _) => tone) }

// The rows in which a head fired at column x.
fn Print.rows_fired(self, x: Int, head: Int = 0, ink: Int = 0) -> List<Int> {
  List.filled_by(@heads[ink].size, row => row).filter(row => @heads[ink][row][x] == head)
}

// The longest rest of a head's nozzles over these columns, counting those at the tile's ends.
fn Print.longest_rest(self, from: Int = 0, to: Int = 15, head: Int = 0) -> Int {
  var longest = 0
  for x in from..to {
    rows = [-1] + @rows_fired(x, head) + [@heads[0].size]
    for i in 1..rows.size { longest = max(longest, rows[i] - rows[i - 1] - 1) }
  }

  longest
}

fn is_near(amount: Int, expected: Int, percent: Int) -> Bool {
  100 * (amount - expected).abs() <= percent * expected
}

// The hash is from before inks had idle limits.
test "with no idle limits, every buffer, balance and list is as it was" {
  var hash = 0
  for seed in 0..40 {
    scene = if seed % 4 == 0 { overlap_scene(u64(seed)) } else { mixed_scene(u64(seed)) }
    print = scene.print()
    lists = "{print.job.balances()} {print.job.stripes()} {print.job.replacements()}"
    for byte in "{print.fingerprint()} {lists}".bytes {
      hash = (hash * 65_599 + byte) % 1_000_000_007
    }
  }

  expect hash == 434_462_042
}

test "nozzles are due in scattered rows, the same way in every job" {
  printer = printer_with([idle_ink(20, [healthy_head(200)])], 200_000)
  [print, again] = [1, 2].map(_ => print_tile(printer, 200, 1000, (_, _, _) => 1)) else return
  expect print.longest_rest(0, 200) == 20 and print.job.stripes() == []
  expect print.drops[0].all(row => row.count(drop => drop > 0) <= 50)
  expect again.drops == print.drops
}

test "nozzles that fire in every row print as they do with no idle limit" {
  (print, plain) = (print_flat(idle_ink(1), 100), print_flat(idle_ink(0), 100))
  expect print.drops == plain.drops and print.job.balances() == plain.job.balances()
  expect print.job.stripes() == []
}

test "a weak nozzle's drops are placed at its strength, and another ink is left as it was" {
  var first = idle_ink(20)
  first.heads[0].strengths[7] = 500
  print = print_inks([first, idle_ink(0)], (_, _, _) => 1)
  plain = print_inks([Ink { ..first, idle_limit: 0 }, idle_ink(0)], (_, _, _) => 1)
  expect print.longest_rest() == 20 and print.job.stripes() == []
  expect print.landed[0][7] == 14_000 * print.rows_fired(7).size
  expect print.drops[1] == plain.drops[1] and print.job.balances()[1] == plain.job.balances()[1]
}

// Two heads of 12 nozzles overlap in columns 3 to 11.
fn overlapping(idle_limit: u16) -> Ink {
  idle_ink(idle_limit, [healthy_head(12), healthy_head(12, 9)])
}

fn Print.longest_rest_of_both(self) -> Int { max(@longest_rest(0, 12), @longest_rest(3, 15, 1)) }

test "in an overlap, a due nozzle takes its partner's turn" {
  print = print_flat(overlapping(4), 100)
  expect print.longest_rest_of_both() == 4 and print.job.stripes() == []
  expect print.drops[0].all(row => row.all(drop => drop > 0))
  expect print.landed[0].all(landed => is_near(landed, 30_000_000, 1))
}

// The bench checks that no spot gets two drops.
test "both nozzles of an overlap stay wet in a pale wash" {
  print = print_flat(overlapping(20), 1)
  expect print.longest_rest_of_both() <= 21 and print.job.stripes() == []
}

test "a nozzle stays due across a bare area, and fires at the first spot after it" {
  print = print_inks([idle_ink(20)], (_, _, row) => if 100 <= row < 300 { 0 } else { 1 })
  expect print.drops[0][300].all(drop => drop == 28_000)
}

test "if both are due, the higher count goes first, however high they are" {
  // Just one nozzle fires in row 0, so its partner then has the higher count.
  printer = printer_with([idle_ink(5, [healthy_head(4), healthy_head(4, 4)])])
  print = print_tile(printer, 4, 70_002, (_, _, row) => if 0 < row < 70_000 { 0 } else { 100 })
  heads = print.heads[0]
  expect heads[0].has(0) and heads[0].has(1) and heads[70_001] == heads[0]
  expect every x in 0..4 { heads[70_000][x] != heads[0][x] }
}

test "on a tie, the left head goes first" {
  // With a limit of 1, every count begins at 0.
  print = print_inks([overlapping(1)], (_, _, row) => if row == 0 { 0 } else { 1 })
  expect every x in 3..12 { print.heads[0][1][x] == 0 and print.heads[0][2][x] == 1 }
}

test "a due nozzle that's dead, or has no drop within the limit, leaves its partner to fire" {
  var ink = overlapping(4)
  ink.heads[0].strengths[7] = each(0, 8000)
  expect print_flat(ink, 100).rows_fired(7, 1).size == 1000
  expect print_flat(ink, 1).longest_rest(7, 8, 1) == 4
}

test "a due nozzle gets its room before another ink's larger drop" {
  print = print_inks([idle_ink(20), idle_ink(0)], (ink, _, _) => [u8(1), 255][ink], 100_000)
  expect print.longest_rest() == 20 and print.job.stripes() == []
}

test "due nozzles that don't all fit under the limit fire one after another" {
  print = print_inks([idle_ink(20), idle_ink(20)], (_, _, row) => u8(Int(row >= 100)), 50_000)
  expect every ink in 0..2, x in 0..15 { print.rows_fired(x, 0, ink)[0] == 100 + ink }
}

test "a due nozzle fires where it only stands in" {
  var owner = Ink { ..idle_ink(0), mix: mix_of([(0, 1)]) }
  owner.heads[0].strengths[7] = 0
  print = print_inks([idle_ink(20), owner], (ink, x, _) => if ink == 1 and x == 7 { 9 } else { 0 })
  expect print.longest_rest(7, 8) == 20
}

test "a due nozzle fires even if the limit rounds its ink's share down to nothing" {
  (faint, dark) = (Ink { ..idle_ink(20), tone_femtoliters: 1 }, idle_ink(0))
  print = print_inks([faint, dark], (ink, _, _) => [u8(1), 255][ink], 60_000)
  expect print.job.balances()[0].over_limit == 15_000 and print.longest_rest() == 20
}
