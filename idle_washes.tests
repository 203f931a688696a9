// Prints pale washes with idle limits, and checks that their drops are scattered.
import ./bench { print_tile }
import ./helpers { healthy_head, printer_with, usual_ink }
import ./idle_helpers { print_rows }

test "nozzles are due in scattered rows, the same way in every job" {
  printer = printer_with([usual_ink([healthy_head(200)], idle_limit: 20)], 200_000)
  [print, again] = [1, 2].map(_ => print_tile(printer, 200, 1000, (_, _, _) => 1)) else return
  expect print.longest_rest(0, 200) == 20 and print.job.stripes() == []
  expect print.drops[0].all(row => row.count(drop => drop > 0) <= 50)
  expect again.drops == print.drops
}

test "a pale wash has no ruled lines after a bare border or a solid" {
  (border, wash) = (each(u8(0), 150), each(u8(1), 4))
  [print, again] = [1, 2].map(_ => {
    print_rows(20, 1200, row => if row < 200 { border } else { wash })
  }) else return

  expect print.fullest_row(201) <= 50 and print.landed_in(200, 1200) <= 278_000_000
  expect every row in 200..1180, x in 0..200 {
    print.drops[0][row..row + 21].any(drops => drops[x] > 0)
  }

  expect again.drops == print.drops and print.job.stripes() == []
}

test "a wash is scattered after a few evenly spaced lines" {
  top = each(96, 97, 99)
  print = print_rows(20, 200, row => u8(Int(row is 50 | 66 | 82 or row >= top)))
  expect print.fullest_row(top + 1) <= 50
}

test "a pattern that's no wash gets no drops early" {
  (line, ground, spacing, drops) = each((u8(1), u8(0), 16, 32), (1, 0, 20, 26), (150, 1, 12, 92))
  print = print_rows(20, 1000, row => if row % spacing == 0 { line } else { ground })
  expect print.drops[0].sum(row => row.count(drop => drop > 0)) <= 200 * drops * 105 / 100
}

// README.md gives this as one of the known limits.
test "a wash that's cut by lines pays for scattering each time, and lays 36% too much" {
  print = print_rows(20, 1800, row => if row % 18 == 0 { 100 } else { 1 })
  balance = print.job.balances()[0]
  expect balance.requested == 702_000_000 and balance.placed == 954_408_000
  expect print.job.stripes() == [] and print.job.replacements() == []
}
