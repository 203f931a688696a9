// Prints tiles with idle limits, and checks how later spots make up for the drops that keep nozzles
// wet.
import random
import ./bench { print_tile }
import ./channel { Balance }
import ./helpers { healthy_head, is_near, printer_with, usual_ink }
import ./idle_helpers { longest_rest_of_both, overlapping, print_inks, print_rows, print_tone }
import ./printer { Ink }

// Tones that are dark enough keep their average.

test "nozzles that fire in every row print as they do with no idle limit" {
  (print, plain) = (print_tone(usual_ink(idle_limit: 1), 100), print_tone(usual_ink(), 100))
  expect print.drops == plain.drops and print.job.balances() == plain.job.balances()
  expect print.job.stripes() == []
}

test "a tone that's dark enough keeps its average" {
  print = print_tone(usual_ink(idle_limit: 12), 10)
  expect print.longest_rest() == 12 and print.job.stripes() == []
  expect is_near(print.job.balances()[0].placed, 45_000_000, 2)
}

test "a tone that's only just dark enough is right to within a drop for each nozzle" {
  (tone, idle_limit) = each((u8(8), u16(11)), (47, 1), (16, 5), (2, 46))
  print = print_tone(usual_ink(idle_limit: idle_limit), tone)
  expect print.longest_rest() == idle_limit and print.job.stripes() == []
  expect print.job.balances()[0].remainder.abs() <= 15 * 28_000
}

test "in an overlap, a tone that's dark enough for both nozzles keeps its average" {
  print = print_tone(overlapping(12), 15)
  expect longest_rest_of_both(print) <= 13 and print.job.stripes() == []
  expect print.landed[0].all(landed => is_near(landed, 4_500_000, 2))
}

test "a grainy tone that's dark enough keeps its average" {
  var rng = random.new(1)
  grain = each(5, 9)
  tones = List.filled_by(15_000, _ => u8(rng.between(10 - grain, 10 + grain)))
  balance =
    print_inks([usual_ink(idle_limit: 12)], (_, x, row) => tones[15 * row + x]).job.balances()[0]
  expect is_near(balance.placed, balance.requested, 2)
}

test "a wash with lines in it keeps its average, if both tones are dark enough" {
  (line, wash, idle_limit) = each((u8(12), u8(5), u16(20)), (60, 16, 5))
  print = print_inks([usual_ink(idle_limit: idle_limit)], (_, _, row) => if row % 16 == 0 {
    line
  } else {
    wash
  })

  balance = print.job.balances()[0]
  expect is_near(balance.placed, balance.requested, 3)
  expect print.longest_rest() <= idle_limit and print.job.stripes() == []
}

test "a speckled wash keeps its average, if both tones are dark enough" {
  var rng = random.new(1)
  tones = List.filled_by(60_000, _ => if rng.below(16) == 0 { u8(12) } else { 5 })
  printer = printer_with([usual_ink([healthy_head(60)], idle_limit: 20)], 200_000)
  print = print_tile(printer, 60, 1000, (_, x, row) => tones[60 * row + x])
  balance = print.job.balances()[0]
  expect is_near(balance.placed, balance.requested, 3) and print.job.stripes() == []
}

test "bars that begin with every nozzle due keep their tone" {
  print = print_inks([usual_ink(idle_limit: 8)], (_, _, row) => if row % 20 < 5 { 30 } else { 0 })
  balance = print.job.balances()[0]
  expect is_near(balance.placed, balance.requested, 2) and print.job.stripes() == []
}

test "bars that each begin with a paler row keep their tone" {
  print = print_inks(
    [usual_ink(idle_limit: 20)],
    (_, _, row) => [u8(10), 90, 90, 90].get(row % 34) else 0,
  )
  balance = print.job.balances()[0]
  expect is_near(balance.placed, balance.requested, 2) and print.job.stripes() == []
}

// A tone that's too pale prints heavy.

test "a pale wash gets just the small drops that keep it wet, and its remainder is negative" {
  print = print_tone(usual_ink(idle_limit: 20), 1)
  expect print.longest_rest() == 20 and print.job.stripes() == []
  counts = List.filled_by(15, x => print.rows_fired(x).size)
  expect counts.all(count => 47 <= count <= 50)
  expect print.drops[0].all(row => row.all(drop => drop is 0 | 28_000))

  Balance { requested, placed, remainder, .. } = print.job.balances()[0]
  expect requested == 4_500_000 and placed == 28_000 * counts.sum()
  expect remainder == requested - placed and remainder < 0
}

test "a pale wash's grain doesn't make it heavier" {
  var rng = random.new(1)
  tones = List.filled_by(15_000, _ => u8(rng.between(1, 4)))
  placed = print_inks([usual_ink(idle_limit: 20)], (_, x, row) => tones[15 * row + x]).job
    .balances()[0].placed
  expect is_near(placed, print_tone(usual_ink(idle_limit: 20), 1).job.balances()[0].placed, 2)
}

test "a weak nozzle's due drops are placed at its strength, and don't affect another ink" {
  var first = usual_ink(idle_limit: 20)
  first.heads[0].strengths[7] = 500
  print = print_inks([first, usual_ink()], (_, _, _) => 1)
  plain = print_inks([Ink { ..first, idle_limit: 0 }, usual_ink()], (_, _, _) => 1)
  expect print.longest_rest() == 20 and print.job.stripes() == []
  expect print.landed[0][7] == 14_000 * print.rows_fired(7).size
  expect print.drops[1] == plain.drops[1] and print.job.balances()[1] == plain.job.balances()[1]
}

// Darker areas and lines don't pay for it.

test "a pale area that prints heavy doesn't lighten the darker one after it" {
  print = print_inks([usual_ink(idle_limit: 5)], (_, _, row) => if row < 500 { 1 } else { 40 })
  expect print.longest_rest() == 5 and print.job.stripes() == []
  expect is_near(print.landed_in(500, 1000), 90_000_000, 3)
}

test "a pale area that prints heavy doesn't lighten a short darker one, or a line" {
  (pale, idle_limit) = each((u8(1), u16(5)), (4, 20))
  (tone, rows) = each((u8(90), 1), (40, 8), (15, 20))

  // One line's drops vary by over 5% with the row that it's in.
  landed = [idle_limit, 0].map(limit => {
    [200, 201, 202, 203].sum(top => {
      print = print_rows(limit, top + rows, row => if row < top { pale } else { tone })
      print.landed_in(top, top + rows)
    })
  })

  expect 100 * landed[0] >= 95 * landed[1]
}

test "a pale area that prints heavy doesn't lighten a darker one beside it" {
  print = print_inks([usual_ink(idle_limit: 2)], (_, x, _) => if x == 7 { 40 } else { 1 })
  expect is_near(print.landed[0][7], 12_000_000, 2) and print.job.stripes() == []
}

test "a line after a few pale rows prints in full, long after a solid" {
  print = print_rows(20, 1000, row => match row {
    0..=99 => 255
    600..=604 => 1
    605 => 90
    else => 0
  })

  expect 4_000_000 <= print.landed_in(605, 606) <= 6_000_000 and print.job.stripes() == []
}

test "a line in a pale wash prints in full, soon after a solid" {
  print =
    print_rows(20, 1000, row => if row < 100 { 255 } else if row is 121..=123 { 30 } else { 1 })
  expect 4_500_000 <= print.landed_in(121, 124) <= 6_000_000 and print.job.stripes() == []
}

test "a faint line prints in full after a paler tone, though a less pale one came earlier" {
  tones = List.filled(90, u8(4)) + List.filled(30, u8(0)) + [1] + List.filled(12, u8(3))
  expect print_rows(20, 133, row => tones[row]).landed_in(121, 133) >= 200 * 12 * 900
}

test "a line doesn't make up for the drops of a wash that's dark enough" {
  print = print_rows(20, 203, row => if row < 200 { 5 } else { 30 })
  expect is_near(print.landed_in(200, 203), 5_400_000, 10)
}
