import ./bench { print_tile }
import ./helpers { average_picoliters, healthy_head, ink_with, printer_with }

test "only a spot that's over the limit is scaled, and it rounds down" {
  (amount, total, expected) = each((30, 100, 30), (30, 101, 29), (30, 400, 7), (0, 0, 0))
  expect scaled(u32(amount), scale_for(total, 100)) == expected
}

// Prints a flat color, and returns each ink's average at a spot, in picoliters.
fn printed_color(tones: [u8], limit: u32) -> List<Int> {
  printer = printer_with(tones.map(_ => ink_with([healthy_head(20)])), limit)
  print = print_tile(printer, 20, 100, (ink, _, _) => tones[ink])
  print.landed.map(columns => average_picoliters(columns.sum(), 20 * 100))
}

test "a color that's under the limit is left alone" {
  expect printed_color([100, 50, 10], 200_000) == [40, 20, 4]
}

test "a color that's over the limit keeps its proportions" {
  expect printed_color([210, 140, 70], 84_000) == [42, 28, 14]
}

test "inks share the loss when their drops can't add up to the limit" {
  expect printed_color([200, 200, 200, 200], 100_000) == [21, 21, 21, 21]
}

test "a faint ink isn't crowded out by a heavy one" {
  expect printed_color([210, 10], 100_000)[1] == 4
}

test "what the limit removes is reported" {
  printer = printer_with([ink_with([healthy_head(2)])], 56_000)
  balance = print_tile(printer, 2, 5, (_, _, _) => 210).job.balances()[0]
  expect balance.placed == 560_000
    and balance.over_limit == 280_000
    and balance.remainder == 280_000
}

test "the limit counts a strong nozzle's drops at their real size" {
  var ink = ink_with([healthy_head(2)])
  ink.heads[0].strengths[1] = 1001
  expect print_tile(printer_with([ink], 84_000), 2, 1, (_, _, _) => 210).landed[0]
    == [84_000, 56_056]
}
