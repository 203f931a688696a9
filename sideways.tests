import ./bench { print_tile }
import ./helpers { average_picoliters, healthy_head, ink_with, printer_with }
import ./printer { Head, Printer }

// Returns the new plan, and all that's missing from it.
fn shifted(wanted: [u32], capacities: [u32], reach: u8 = 1, limit: u32 = 999) -> (List<u32>, Int) {
  var planned = copy wanted, moves = List<Move>()
  var spare = List.filled_by(wanted.size, x => limit - min(wanted[x], capacities[x]))
  shortfalls = shift_row(edit planned, capacities, edit spare, reach, edit moves)
  expect spare == planned.map(amount => limit - amount)
  (planned, shortfalls.sum(shortfall => Int(shortfall.missing)))
}

test "a dead nozzle's share goes to both neighbors, and a weak one keeps what it can lay" {
  expect shifted([40, 40, 40], [90, 0, 90]) == ([60, 0, 60], 0)
  expect shifted([40, 40, 40], [90, 30, 90]) == ([45, 30, 45], 0)
}

test "one side takes what the other can't" {
  expect shifted([40, 40, 40], [45, 0, 90]) == ([45, 0, 75], 0)
  expect shifted([40, 40, 40], [90, 0, 45]) == ([75, 0, 45], 0)
  expect shifted([40, 40, 40, 40], [90, 0, 0, 90]) == ([80, 0, 0, 80], 0)
  expect shifted([40, 40], [0, 90]) == ([0, 80], 0)
}

test "nothing is shifted to a bare spot, or over the limit" {
  expect shifted([0, 40, 0], [90, 0, 90]) == ([0, 0, 0], 40)
  expect shifted([40, 40, 40], [90, 0, 90], limit: 50) == ([50, 0, 50], 20)
}

test "ink goes no farther than it has to, or than the reach" {
  wanted: List<u32> = [70, 70, 70, 70, 70]
  expect shifted(wanted, [90, 90, 0, 90, 90], reach: 0) == ([70, 70, 0, 70, 70], 70)
  expect shifted(wanted, [90, 90, 0, 90, 90], reach: 1) == ([70, 90, 0, 90, 70], 30)
  expect shifted(wanted, [90, 90, 0, 90, 90], reach: each(2, 255)) == ([85, 90, 0, 90, 85], 0)
}

test "a spot's nearest neighbor isn't filled from farther away first" {
  expect shifted([40, 40, 40, 40], [0, 40, 80, 0], reach: 2) == ([0, 40, 80, 0], 40)
  var planned: List<u32> = [40, 40, 40, 40], spare = [u32(999); 4], moves = List<Move>()
  shortfalls = shift_row(edit planned, [0, 40, 80, 0], edit spare, 2, edit moves)
  expect shortfalls.map(each => each.column) == [0]
  expect moves == [Move { from: 3, to: 2, amount: 40 }]
}

test "a column's capacity is its largest drop that fits the limit" {
  bar = Bar(ink_with([Head { overlap: 0, strengths: [1000, 0, 500, 1100, 4000] }]), 5, 90_000)
  expect capacities_of(bar, 90_000) == [84_000, 0, 42_000, 61_600, 0]
}

// The limit leaves a nozzle of 1100 only 61.6 picoliters, so it's the lesser of its pair.
test "an overlap's capacity is the better nozzle's if they're ill matched, or else their average" {
  (left, right, capacity) =
    each((300, 1000, 84_000), (1100, 850, 71_400), (1000, 899, 84_000), (1000, 900, 80_021))
  heads = [
    Head { overlap: 0, strengths: [u16(left)] },
    Head { overlap: 1, strengths: [u16(right)] },
  ]
  expect capacities_of(Bar(ink_with(heads), 1, 90_000), 90_000) == [u32(capacity)]
}

// Prints a flat 40 picoliters, and returns each column's average.
fn printed_columns(heads: [Head], width: Size) -> List<Int> {
  print = print_tile(printer_with([ink_with(heads)]), width, 400, (_, _, _) => 100)
  expect print.job.balances()[0].unshifted == 0
  print.landed[0].map(total => average_picoliters(total, 400))
}

test "the neighbors' drops make up for dead and weak nozzles" {
  head = Head { overlap: 0, strengths: [1000, 900, 0, 1100, 1000, 1000, 238, 1000] }
  expect printed_columns([head], 8) == [40, 60, 0, 60, 40, 50, 20, 50]
}

test "in an overlap, the other head stands in for a dead nozzle" {
  left = Head { overlap: 0, strengths: [1000, 0, 1000, 1000] }
  right = Head { overlap: 3, strengths: [1000, 1000, 0, 1000] }
  expect printed_columns([left, right], 5) == [40, 40, 40, 40, 40]
}

// The second ink asks for 102 picoliters and can only lay 84, which leaves room for 61 of the
// first.
test "a dead nozzle's ink can use the room that another ink's nozzles leave" {
  inks = [ink_with([Head { overlap: 0, strengths: [1000, 0, 1000] }]), ink_with([healthy_head(3)])]
  printer = Printer { ..printer_with(inks, 145_000), tolerance_percent: 20 }
  print = print_tile(printer, 3, 400, (ink, _, _) => [u8(90), 255][ink])
  expect print.job.stripes() == []
  expect print.landed[0].map(total => average_picoliters(total, 400)) == [54, 0, 54]
}
