import ./helpers { healthy_head, ink_with, mix_of, printer_with }

// Checks a printer whose first ink is sound, so that a failure has to name the second.
fn check_ink(ink: Ink, width: Int = 8) {
  printer_with([ink_with([healthy_head(100)]), ink]).check(width)
}

test "a printer needs a tile, an ink, a limit and a tone" {
  ink = ink_with([healthy_head(8)])
  expect printer_with([ink]).check(8) succeeds
  expect printer_with([ink]).check(each(0, -1, Int.min_value())) fails :no_width
  expect printer_with([]).check(8) fails :no_inks
  expect printer_with([ink], limit: 0).check(8) fails :zero_limit
  expect check_ink(Ink { ..ink, tone_femtoliters: 0 }) fails :zero_tone(1)
}

test "a tolerance can't excuse a column that has no ink" {
  printer = printer_with([ink_with([healthy_head(8)])])
  expect Printer { ..printer, tolerance_percent: 99 }.check(8) succeeds
  expect Printer { ..printer, tolerance_percent: 100 }.check(8) fails :bad_tolerance
}

test "drop sizes have to rise, and to fit a firing code" {
  ink = ink_with([healthy_head(8)])
  sixteen = List.filled_by(16, i => u16(i + 1))
  expect check_ink(Ink { ..ink, drop_picoliters: sixteen[..each(1, 15)] }) succeeds

  bad: List<List<u16>> = [[], [0], [0, 5], [5, 5], [5, 9, 7], sixteen]
  for drop_picoliters in bad {
    expect check_ink(Ink { ..ink, drop_picoliters }) fails :bad_drop_sizes(1)
  }
}

test "no column may have three nozzles" {
  expect check_ink(ink_with([healthy_head(6), healthy_head(6, 3), healthy_head(6, 3)])) succeeds
  expect check_ink(ink_with([
    healthy_head(6),
    healthy_head(6, 3),
    healthy_head(6, 4),
  ])) fails :bad_overlap(HeadId { ink: 1, head: 2 })
}

test "an overlap has to lie inside both of its heads" {
  expect check_ink(ink_with([healthy_head(9, 1)])) fails :bad_overlap(HeadId { ink: 1, head: 0 })
  expect check_ink(ink_with([healthy_head(9), healthy_head(2, 3)])) fails :bad_overlap(HeadId {
    ink: 1,
    head: 1,
  })

  expect check_ink(ink_with([healthy_head(9), healthy_head(0)])) fails :empty_head(HeadId {
    ink: 1,
    head: 1,
  })
}

test "the heads have to cover the tile, after their overlaps and margin" {
  ink = Ink { ..ink_with([healthy_head(6), healthy_head(6, 2)]), margin: 2 }
  expect check_ink(ink, 8) succeeds
  expect check_ink(ink, 9) fails :tile_not_covered(1)
  expect check_ink(ink_with([])) fails :tile_not_covered(1)
}

// Checks a printer of three inks, where the first one's mix names the other two.
fn check_second_mix(pairs: [(Int, Int)]) {
  ink = ink_with([healthy_head(8)])
  first = Ink { ..ink, mix: mix_of([(1, 50), (2, 30)]) }
  printer_with([first, Ink { ..ink, mix: mix_of(pairs) }, ink]).check(8)
}

test "a mix has to name other inks, once each, at 1 to 1,000 percent" {
  expect check_second_mix([(each(1, 3, -1), 50)]) fails :bad_mix(1)
  expect check_second_mix([(2, 50), (2, 20)]) fails :bad_mix(1)
  expect check_second_mix([(2, 50), (0, 50), (2, 50)]) fails :bad_mix(1)
  expect check_second_mix([(2, each(0, 1001, -50))]) fails :bad_mix(1)
}

test "two inks may name each other" { expect check_second_mix([(0, 1000), (2, 1)]) succeeds }
