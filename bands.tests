// Prints flat colors at or near the ink limit, and judges how even they are along the tile.
import ./bench { Print, print_tile }
import ./helpers { healthy_head, ink_with, printer_with }
import ./printer { Ink }

fn print_color(tones: [u8], limit: u32, idle_limit: u16 = 0) -> Print {
  ink = Ink { ..ink_with([healthy_head(200)]), tone_femtoliters: 300, idle_limit }
  printer = printer_with(List.filled(tones.size, ink), limit)
  print_tile(printer, 200, 1200, (index, _, _) => tones[index])
}

// From row 96 on, the farthest that an ink's amount in any `run` rows is from its average, in
// thousandths of that, rounded up.
fn Print.unevenness(self, ink: Int, run: Int = 24) -> Int {
  rows = @drops[ink][96..].map(row => row.sum())
  average = rows.sum() * run / rows.size
  gaps = List.filled_by(rows.size - run + 1, top => (rows[top..top + run].sum() - average).abs())
  (1000 * (gaps.max() else 0)).ceil_div(max(average, 1))
}

fn Print.expect_even(self, run: Int = 24) {
  for ink in 0..@drops.size { expect @unevenness(ink, run) <= 40 }
}

// Each ink that isn't bare prints from `least` to `most` percent of its request.
fn Print.expect_shares(self, least: Int, most: Int) {
  for balance in @job.balances() {
    expect least * balance.requested <= 100 * balance.placed <= most * balance.requested
  }
}

test "three equal inks of six are even just under the limit" {
  print_color([100, 100, 100, 0, 0, 0], 100_000).expect_even()
}

test "a dark color is even, and the same in every job" {
  [print, again] = [1, 2].map(_ => print_color([230, 180, 120, 0, 0, 0], 130_000)) else return
  print.expect_even()
  expect again.drops == print.drops
}

test "a dark color is even on a printer with four inks" {
  print_color([230, 180, 120, each(60, 0)], 130_000).expect_even()
}

test "a color of six inks is even, with or without idle limits" {
  print_color([200, 150, 120, 100, 80, 60], 200_000, each(0, 20)).expect_even()
}

test "three equal inks of five are even, and lose alike" {
  print = print_color([88, 88, 88, 0, 0], 80_000)
  print.expect_even()
  print.expect_shares(68, 74)
}

test "three equal inks of eight are even" {
  print_color([88, 88, 88, 0, 0, 0, 0, 0], 80_000).expect_even(48)
}

// Tries each way to give `count` of six inks this tone.
fn each_color(count: Int, tone: u8) -> List<u8> {
  colors = List.filled_by(64, bits => List.filled_by(6, ink => tone * u8((bits >> ink) & 1)))
  each(colors.filter(tones => tones.count(each => each > 0) == count))
}

test "any three equal inks of six are even, and lose alike" {
  print = print_color(each_color(3, 88), 80_000)
  print.expect_even()
  print.expect_shares(68, 74)
}

test "any four equal inks of six are even, and lose alike" {
  print = print_color(each_color(4, 80), 100_000)
  print.expect_even()
  print.expect_shares(83, 92)
}
