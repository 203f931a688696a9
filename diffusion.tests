import ./bar { Bar }
import ./bench { Print, print_tile }
import ./helpers { average_picoliters, healthy_head, ink_with, no_limit, printer_with }
import ./printer { Head }

fn diffusion_for(bar: Bar) -> Diffusion { Diffusion(bar.columns.size, bar.widest_step(no_limit)) }

fn Diffusion.place_freely(
  edit self,
  bar: Bar,
  planned: [u32],
  row: Size,
  strip_width: Size = 1000,
) {
  var room = List.filled(planned.size, u32.max_value())
  var options = Options(planned.size)
  options.find(bar, planned, planned, [], row, 0)
  @begin_row([], row)
  lefts = List.filled_by(planned.size.ceil_div(strip_width), strip => strip * strip_width)
  for left in if goes_right(row) { lefts } else { lefts.reversed() } {
    @place_strip(options, planned, edit room, left, min(left + strip_width, planned.size), row)
  }

  @end_row(options)
}

// Returns each column's average drop, in picoliters, when every row is planned the same.
fn diffused_columns(heads: [Head], planned: [u32], rows: Size = 400) -> List<Int> {
  bar = Bar(ink_with(heads), planned.size, no_limit)
  var diffusion = diffusion_for(bar), totals = List.filled(planned.size, 0)
  for row in 0..rows {
    diffusion.place_freely(bar, planned, row)
    for x, volume in diffusion.volumes { totals[x] += volume }
  }

  totals.map(total => average_picoliters(total, rows))
}

test "an amount is made of the two drops on either side of it" {
  (amount, codes) = each((u32(9000), [0, 1]), (u32(40_000), [1, 2]), (u32(56_000), [2, 2]))
  bar = Bar(ink_with([healthy_head(64)]), 64, no_limit)
  var diffusion = diffusion_for(bar)
  for row in 0..8 {
    diffusion.place_freely(bar, List.filled(64, amount), row)
    expect Int(diffusion.codes.min() else 9) == codes[0]
    expect Int(diffusion.codes.max() else 9) == codes[1]
  }
}

test "weak and strong nozzles lay as much as their neighbors" {
  picoliters = each(3, 10, 20, 28, 45)
  strengths: List<u16> = [1000, 1000, 600, 1000, 850, 700, 1000, 1300, 1000, 1000]
  planned = List.filled(10, u32(picoliters * 1000))
  for average in diffused_columns([Head { overlap: 0, strengths }], planned) {
    expect average == picoliters
  }
}

test "a pale hairline down the tile is printed at its tone" {
  expect diffused_columns([healthy_head(3)], [0, 2000, 0]) == [0, 2, 0]
}

// It comes out somewhat dark, since the row that would make up for its drops is bare.
test "a pale hairline across the tile doesn't vanish" {
  bar = Bar(ink_with([healthy_head(1000)]), 1000, no_limit)
  var diffusion = diffusion_for(bar)
  diffusion.place_freely(bar, List.filled(1000, u32(2000)), 0)
  expect 2_000_000 <= diffusion.placed <= 3_200_000
}

// Prints dots of 2 by 2 spots, 8 apart, on a bare tile with a perfect printer.
fn print_dots(tone: u8) -> Print {
  print_tile(printer_with([ink_with([healthy_head(40)])]), 40, 6000, (_, x, row) => {
    if x % 8 < 2 and row % 8 < 2 { tone } else { 0 }
  })
}

test "a pale pattern on a bare tile is printed at its tone" {
  balance = print_dots(each(5, 15)).job.balances()[0]
  expect 100 * balance.remainder.abs() <= 5 * balance.requested
}

test "a pattern on a bare tile leaves no stripe on a perfect printer" {
  expect print_dots(55).job.stripes() == []
}

test "ink that couldn't be placed doesn't bleed into the pale area after it" {
  bar = Bar(ink_with([healthy_head(16)]), 16, no_limit)
  var diffusion = diffusion_for(bar)
  for row in 0..100 {
    diffusion.place_freely(bar, List.filled(16, u32(100_000)), row)
  }

  solid = diffusion.placed
  for row in 100..200 { diffusion.place_freely(bar, List.filled(16, u32(1)), row) }
  expect diffusion.placed - solid <= 16 * 3 * 28_000  // That's three small drops a column.
}

test "what's planned is placed, owed or abandoned" (rows: List<[u32; 5]>, strengths: [u16; 5]) {
  bar = Bar(ink_with([Head { overlap: 0, strengths: copy strengths[..] }]), 5, no_limit)
  var diffusion = diffusion_for(bar), total = 0
  for row, planned in rows {
    diffusion.place_freely(bar, planned, row)
    total += planned.sum(amount => Int(amount))
  }

  expect total == diffusion.placed + diffusion.owed.sum() + diffusion.abandoned
}

test "a row has the same drops however it's cut into strips" (rows: List<[u16; 5]>) {
  (bar, strip_width) = (Bar(ink_with([healthy_head(5)]), 5, no_limit), each(1..5))
  var whole = diffusion_for(bar), cut = diffusion_for(bar)
  for row, amounts in rows {
    planned = amounts.map(amount => u32(amount))
    whole.place_freely(bar, planned, row)
    cut.place_freely(bar, planned, row, strip_width)
    expect cut == whole
  }
}
