// Prints flat colors at or near the ink limit, and judges how even they are along the tile.
import random
import ./bench { Print, print_tile }
import ./helpers { healthy_head, no_limit, printer_with, usual_ink }
import ./printer { Ink }
import ./scenes { any_printer, any_scene }

// Prints 200 columns by 1,200 rows.
pub fn print_color(tones: [u8], limit: u32, idle_limit: u16 = 0) -> Print {
  ink = usual_ink([healthy_head(200)], idle_limit)
  printer = printer_with(List.filled(tones.size, ink), limit)
  print_tile(printer, 200, 1200, (index, _, _) => tones[index])
}

// From row 96 on, the farthest that an ink's amount in any `run` rows is from its average, in
// thousandths of that, rounded up.
fn Print.unevenness(self, ink: Int, run: Int = 24) -> Int {
  rows = @drops[ink][96..].map(row => row.sum())
  average = rows.sum() * run / rows.size
  gaps = List.filled_by(rows.size - run + 1, top => (rows[top..top + run].sum() - average).abs())
  (1000 * (gaps.max() else 0)).ceil_div(max(average, 1))
}

pub fn expect_even(print: Print, run: Int = 24) {
  for ink in 0..print.drops.size { expect print.unevenness(ink, run) <= 40 }
}

test "three equal inks of six are even just under the limit" {
  expect_even(print_color([100, 100, 100, 0, 0, 0], 100_000))
}

test "a dark color is even, and the same in every job" {
  [print, again] = [1, 2].map(_ => print_color([230, 180, 120, 0, 0, 0], 130_000)) else return
  expect_even(print)
  expect again.drops == print.drops
}

test "a dark color is even on a printer with four inks" {
  expect_even(print_color([230, 180, 120, each(60, 0)], 130_000))
}

test "a color of six inks is even, with or without idle limits" {
  expect_even(print_color([200, 150, 120, 100, 80, 60], 200_000, each(0, 20)))
}

test "three equal inks of eight are even" {
  expect_even(print_color([88, 88, 88, 0, 0, 0, 0, 0], 80_000), 48)
}

// Chance decides for an ink that averages under a quarter of its widest step at a spot.
fn Print.is_pale(self, index: Int, ink: Ink) -> Bool {
  sizes = [0] + ink.drop_picoliters.map(drop => 1000 * Int(drop))
  step = List.filled_by(sizes.size - 1, code => sizes[code + 1] - sizes[code]).max() else 0
  4 * @landed[index].sum() < step * 200 * @drops[index].size
}

test "on any printer with up to six inks, a flat color is even" (seed: u64) {
  set_time_limit(120s)
  var rng = random.new(seed), printer = any_printer(edit rng, 200)
  if rng.below(2) == 0 {
    printer.inks = List.filled(rng.between(2, 6), printer.inks[0])
  }

  for edit ink in printer.inks { ink.idle_limit = u16([0, rng.between(1, 30)][rng.below(2)]) }
  tones = printer.inks.map(_ => u8([0, 1, 1][rng.below(3)] * rng.between(1, 255)))
  asked = List.filled_by(tones.size, ink => Int(tones[ink]) * printer.inks[ink].tone_femtoliters)
  printer.limit_femtoliters = u32(max(asked.sum() * rng.between(60, 130) / 100, 1))

  print = print_tile(printer, 200, 200, (ink, _, _) => tones[ink])
  for index, ink in printer.inks {
    expect print.is_pale(index, ink) or print.unevenness(index) <= 40
  }
}

test "a dark color is even on a printer with many inks" {
  tones = List.filled_by(each(7, 8, 12, 16), ink => [u8(230), 0, 180, 120, 0][ink % 5])
  expect_even(print_color(tones, u32(25_000 * tones.size)))
}

// The limit is the tightest under which no drop has to give way, so the inks' order can't matter.
test "inks that never compete for room print as they do with no limit" (seed: u64) {
  var scene = any_scene(seed).perhaps_idle(seed)
  scene.printer.limit_femtoliters = no_limit
  scene.printer.reach = 0
  free = scene.print()

  // It also has to leave every plan whole, and allow every drop size.
  var limit = 0
  for ink in scene.printer.inks {
    strongest = ink.heads.flat_map(head => head.strengths).max() else 0
    limit = max(limit, Int(ink.drop_picoliters.max() else 0) * strongest)
  }

  for row in 0..scene.rows {
    for x in 0..scene.width {
      requests = List.filled_by(scene.tones.size, ink => {
        Int(scene.tones[ink][row][x]) * scene.printer.inks[ink].tone_femtoliters
      })

      limit = max(limit, max(requests.sum(), free.drops.sum(plane => plane[row][x])))
    }
  }

  scene.printer.limit_femtoliters = u32(max(limit, 1))
  expect scene.print().drops == free.drops
}

// Each spot's spare room goes to whichever ink is shifted first.
test "a flat color is even where inks compete for room to shift into" {
  tones = List.filled_by(each(4, 6, 8), ink => if ink < 3 { u8(100) } else { 0 })
  var ink = usual_ink([healthy_head(200)])
  for x in 0..200 by 3 { ink.heads[0].strengths[x] = 0 }
  printer = printer_with(List.filled(tones.size, ink), 120_000)
  expect_even(print_tile(printer, 200, 1200, (index, _, _) => tones[index]))
}

// Only one drop fits at a spot, and every nozzle is due in the same row.
test "a flat color is even where due nozzles tie for room" {
  expect_even(print_color(each([60, 55, 29, 20, 34], [u8(24), 24, 24, 0, 24, 24]), 50_000, 1))
}
