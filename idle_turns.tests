// Prints tiles with idle limits, and checks when each due nozzle fires.
import ./bench { print_tile }
import ./helpers { healthy_head, is_near, mix_of, printer_with, usual_ink }
import ./idle_helpers { longest_rest_of_both, overlapping, print_inks, print_tone }
import ./printer { Ink, Printer }

// A nozzle by itself.

test "a nozzle stays due across a bare area, and fires at the first spot after it" {
  print =
    print_inks([usual_ink(idle_limit: 20)], (_, _, row) => if 100 <= row < 300 { 0 } else { 1 })
  expect print.drops[0][300].all(drop => drop == 28_000)
}

test "a nozzle rests no longer than the longest idle limit" {
  ink = Ink {
    ..usual_ink([healthy_head(1)], idle_limit: 65_535),
    drop_picoliters: [100],
    tone_femtoliters: 1,
  }

  print = print_tile(printer_with([ink], 200_000), 1, 200_000, (_, _, _) => 1)
  expect print.longest_rest(0, 1) <= 65_535
}

test "a due nozzle fires where it only stands in" {
  var owner = Ink { ..usual_ink(), mix: mix_of([(0, 1)]) }
  owner.heads[0].strengths[7] = 0
  print = print_inks([usual_ink(idle_limit: 20), owner], (ink, x, _) => if ink == 1 and x == 7 {
    9
  } else {
    0
  })

  expect print.longest_rest(7, 8) == 20
}

test "a due nozzle fires even if the limit rounds its ink's share down to nothing" {
  (faint, dark) = (Ink { ..usual_ink(idle_limit: 20), tone_femtoliters: 1 }, usual_ink())
  print = print_inks([faint, dark], (ink, _, _) => [u8(1), 255][ink], 60_000)
  expect print.job.balances()[0].over_limit == 15_000 and print.longest_rest() == 20
}

// Inks that compete for room.

test "a due nozzle gets its room before another ink's larger drop" {
  print =
    print_inks([usual_ink(idle_limit: 20), usual_ink()], (ink, _, _) => [u8(1), 255][ink], 100_000)
  expect print.longest_rest() == 20 and print.job.stripes() == []
}

test "due nozzles that don't all fit under the limit fire one after another" {
  print = print_inks(
    [usual_ink(idle_limit: 20), usual_ink(idle_limit: 20)],
    (_, _, row) => u8(Int(row >= 100)),
    50_000,
  )
  for x in 0..15 {
    expect [0, 1].map(ink => print.rows_fired(x, 0, ink)[0]).sorted() == [100, 101]
  }
}

// At each line, every ink is due, and all but one of their drops fit.
test "inks whose due drops don't fit together take turns" {
  (inks, limit, spacing) = each((4, 100_000, 24), (6, 150_000, 24), (4, 100_000, 64))
  print = print_inks(
    List.filled(inks, usual_ink(idle_limit: 20)),
    (_, _, row) => if row % spacing == 0 { 20 } else { 0 },
    u32(limit),
  )

  expect print.job.stripes() == []
  for ink, balance in print.job.balances() {
    expect balance.placed >= balance.requested and print.longest_rest(ink: ink) <= 2 * spacing
  }
}

// The two nozzles of an overlap.

test "in an overlap, a due nozzle takes its partner's turn" {
  print = print_tone(overlapping(4), 100)
  expect longest_rest_of_both(print) == 4 and print.job.stripes() == []
  expect print.drops[0].all(row => row.all(drop => drop > 0))
  expect print.landed[0].all(landed => is_near(landed, 30_000_000, 1))
}

// The bench checks that no spot gets two drops.
test "both nozzles of an overlap stay wet in a pale wash" {
  print = print_tone(overlapping(20), 1)
  expect longest_rest_of_both(print) <= 21 and print.job.stripes() == []
}

test "if both are due, the higher count goes first, however high they are" {
  // Just one nozzle fires in row 0, so its partner then has the higher count.
  printer = printer_with([usual_ink([healthy_head(4), healthy_head(4, 4)], idle_limit: 5)])
  print = print_tile(printer, 4, 70_002, (_, _, row) => if 0 < row < 70_000 { 0 } else { 100 })
  heads = print.heads[0]
  expect heads[0].has(0) and heads[0].has(1) and heads[70_001] == heads[0]
  expect every x in 0..4 { heads[70_000][x] != heads[0][x] }
}

test "on a tie, the left head goes first" {
  // With a limit of 1, every count begins at 0.
  print = print_inks([overlapping(1)], (_, _, row) => if row == 0 { 0 } else { 1 })
  expect every x in 3..12 { print.heads[0][1][x] == 0 and print.heads[0][2][x] == 1 }
}

test "a due nozzle that's dead, or has no drop within the limit, leaves its partner to fire" {
  var ink = overlapping(4)
  ink.heads[0].strengths[7] = each(0, 8000)
  expect print_tone(ink, 100).rows_fired(7, 1).size == 1000
  expect print_tone(ink, 1).longest_rest(7, 8, 1) == 4
}

test "the weaker of two well matched nozzles always takes its turn, and what that costs is listed" {
  // A solid asks for all that the better one can lay, and at the overlap's end it has most turns.
  var ink = Ink { ..overlapping(1), tone_femtoliters: 400 }
  ink.heads[0].strengths[11] = 900
  printer = Printer { ..printer_with([ink]), reach: 0, tolerance_percent: 2 }
  print = print_tile(printer, 15, 1000, (_, _, _) => 210)
  expect print.longest_rest(11, 12) == 1 and print.landed[0][11] == 500 * (84_000 + 75_600)
  expect print.job.stripes().map(stripe => (stripe.cause, stripe.first_column)).has((:crowding, 11))
}

// An overlap whose nozzles are ill matched.

// In column 7, this head's nozzle is half blocked.
fn with_lesser(head: Int, idle_limit: u16) -> Ink {
  var ink = overlapping(idle_limit)
  ink.heads[head].strengths[7 - 3 * head] = 300
  ink
}

test "a lesser nozzle stays wet in a tone that's too dark for it, if its partner can make up" {
  // In the second, the partner needs a larger drop than the two around the plan.
  (tone, idle_limit) = each((u8(255), u16(20)), (186, 4), (100, 1))
  head = each(0, 1)
  print = print_tone(with_lesser(head, idle_limit), tone)
  expect print.longest_rest(7, 8, head) == idle_limit and print.job.stripes() == []
  expect is_near(print.landed[0][7], 300_000 * Int(tone), 1)
}

test "a pale tone keeps its average though it's too dark for a nearly blocked nozzle" {
  var ink = overlapping(4)
  ink.heads[0].strengths[7] = 20
  print = print_tone(ink, 20)
  expect print.longest_rest(7, 8) <= 5 and is_near(print.landed[0][7], 6_000_000, 2)
}

test "a lesser nozzle waits, and its column lays its plan, if its partner can't make up" {
  // It lays 51,300 too little, and its partner can lay 7,500 extra in each row.
  print = print_tone(with_lesser(0, 2), 255)
  expect print.longest_rest(7, 8) == 7 and print.job.stripes() == []
  expect is_near(print.landed[0][7], 76_500_000, 1)
}

test "a lesser nozzle that had to wait fires at the first spot that it can lay" {
  ink = Ink { ..with_lesser(0, 2), tone_femtoliters: 400 }
  print = print_inks([ink], (_, _, row) => if row < 500 { 210 } else { 60 })
  expect print.rows_fired(7).first_where(row => row > 100) == 500
  expect print.job.stripes() == []

  // The ink that the solid still lacks doesn't darken the pale area.
  expect is_near(print.drops[0][500..].sum(row => row[7]), 12_000_000, 1)
}
