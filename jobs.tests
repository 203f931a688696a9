// Runs whole jobs whose results are known exactly, from before the first row to the longest tile.
import ./bench { print_tile }
import ./channel { Balance }
import ./helpers { healthy_head, mix_of, no_limit, printer_with, usual_ink }
import ./nozzles { Job }
import ./printer { Ink, Printer }
import ./scenes { mixed_scene, overlap_scene }
import ./stripes { Stripe }

// Returns an ink's buffer for the latest row, if it has one head over the whole tile.
fn buffer_of(job: Job, ink: Int, width: Size = 15) -> List<u8> {
  var buffer = List.filled(width.ceil_div(2), u8(0xFF))
  job.fill_buffer(ink, 0, edit buffer)
  buffer
}

fn with_dead_nozzle() -> Ink {
  var ink = usual_ink()
  ink.heads[0].strengths[7] = 0
  ink
}

test "before any row, a job's balances are 0, its lists are empty, and its buffers fire nothing" {
  second = Ink { ..usual_ink(idle_limit: 20), mix: mix_of([(0, 50)]) }
  job = Job(printer_with([with_dead_nozzle(), second], 200_000), 15)
  nothing = Balance {
    requested: 0,
    placed: 0,
    remainder: 0,
    over_limit: 0,
    unshifted: 0,
    replaced: 0,
    stood_in: 0,
  }

  expect job.balances() == [nothing, nothing] and job.stripes() == [] and job.replacements() == []
  expect buffer_of(job, each(0, 1)) == List.filled(8, u8(0))
}

test "each of 15 drop sizes has its own code" {
  ink = Ink {
    ..usual_ink([healthy_head(16)]),
    drop_picoliters: List.filled_by(15, i => u16(6 * i + 6)),
    tone_femtoliters: 400,
  }

  tones = List.filled_by(16, x => u8(15 * x))
  var job = Job(printer_with([ink], 200_000), 16)
  for _ in 0..40 {
    job.add_row([tones[..]])
    expect buffer_of(job, 0, 16) == [0x01, 0x23, 0x45, 0x67, 0x89, 0xAB, 0xCD, 0xEF]
  }

  balance = job.balances()[0]
  expect balance.requested == 28_800_000 and balance.placed == 28_800_000
}

test "five small drops fit a limit of just their sum, and one femtoliter less leaves four" {
  inks = List.filled(5, Ink { ..usual_ink([healthy_head(13)]), tone_femtoliters: 400 })
  [full, tight] = [140_000, 139_999].map(limit => {
    print_tile(printer_with(inks, u32(limit)), 13, 40, (_, _, _) => 70)
  }) else return

  expect full.drops.all(plane => plane.all(row => row.all(drop => drop == 28_000)))
  expect full.job.balances().all(balance => balance.placed == 14_560_000)
  expect full.job.stripes() == [] and full.job.replacements() == []

  expect tight.job.balances().all(balance => balance.over_limit == 520)
  expect every row in 0..40, x in 0..13 { tight.drops.count(plane => plane[row][x] > 0) == 4 }
  expect tight.job.balances().sum(balance => balance.placed) == 58_240_000
}

// Prints a flat tone in two jobs, and only asks one of them for its lists on the way. `check` is
// given each row and the stripes after it. Returns the last stripes.
fn expect_asking_changes_nothing(
  printer: Printer,
  tone: u8,
  rows: Size,
  check: fn(Int, [Stripe]),
) -> List<Stripe> {
  tones = List.filled(15, tone)
  planes = printer.inks.map(_ => tones[..])
  var asked = Job(printer, 15), unasked = Job(printer, 15)
  for row in 0..rows {
    asked.add_row(planes)
    unasked.add_row(planes)
    check(row, asked.stripes())
    expect asked.balances().size == planes.size and asked.replacements() == []
    for ink in 0..planes.size { expect buffer_of(asked, ink) == buffer_of(unasked, ink) }
  }

  expect asked.balances() == unasked.balances() and asked.stripes() == unasked.stripes()
  expect asked.replacements() == unasked.replacements()
  asked.stripes()
}

test "a nozzle stripe grows with each row, and asking for it changes nothing" {
  printer = Printer { ..printer_with([with_dead_nozzle()], 200_000), reach: 0 }
  _ = expect_asking_changes_nothing(printer, 100, 40, (row, stripes) => {
    expect stripes == [
      Stripe {
        ink: 0,
        cause: :nozzle,
        first_column: 7,
        last_column: 7,
        first_row: 0,
        last_row: row,
        missing: 30_000 * (row + 1),
      },
    ]
  })
}

test "asking for crowding stripes partway through a band changes nothing" {
  printer = printer_with(List.filled(2, usual_ink(idle_limit: 20)), 100_000)
  stripes = expect_asking_changes_nothing(printer, 166, 200, (_, _) => {})
  expect stripes.map(stripe => (stripe.ink, stripe.cause)) == [(0, :crowding), (1, :crowding)]
  for stripe in stripes {
    expect (stripe.first_column, stripe.last_column) == (0, 14)
    expect (stripe.first_row, stripe.last_row) == (0, 199)
  }
}

// This notices any change to a drop, a balance or a list. It has no idle limits, and over two inks
// get no ink limit, so that tuning the order of many inks leaves it alone.
test "80 drawn tiles have exactly their recorded drops, balances and lists" {
  var hash = 0
  for seed in 0..80 {
    var scene = if seed % 4 == 0 { overlap_scene(u64(seed)) } else { mixed_scene(u64(seed)) }
    if scene.printer.inks.size > 2 { scene.printer.limit_femtoliters = no_limit }
    print = scene.print()
    lists = "{print.job.balances()} {print.job.stripes()} {print.job.replacements()}"
    for byte in "{print.fingerprint()} {lists}".bytes {
      hash = (hash * 65_599 + byte) % 1_000_000_007
    }
  }

  expect hash == 492_641_266
}
