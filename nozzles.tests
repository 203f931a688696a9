import ./bench { print_tile }
import ./helpers { healthy_head, ink_with, printer_with }
import ./printer { Head, Ink, Printer, StandIn }

fn Job.buffer(self, head: Int, size: Size) -> List<u8> {
  var buffer = List.filled(size, u8(0xFF))
  @fill_buffer(0, head, edit buffer)
  buffer
}

test "a buffer has two nozzles in each byte, and nothing fires beside the tile" {
  var job =
    Job(printer_with([Ink { ..ink_with([healthy_head(3), healthy_head(4)]), margin: 1 }]), 5)
  expect job.buffer(0, 2) == [0, 0]

  tones: List<u8> = [70, 210, 140, 0, 70]
  job.add_row([tones[..]])
  expect job.buffer(0, 2) == [0x01, 0x30] and job.buffer(1, 2) == [0x20, 0x10]
}

// A job has no `==`, since it keeps records for its proofs.
fn expect_same(a: Job, b: Job) {
  expect (a.width, a.limit, a.reach, a.rows) == (b.width, b.limit, b.reach, b.rows)
  expect a.totals == b.totals and a.scales == b.scales
  expect a.spare == b.spare and a.room == b.room
  expect a.balances() == b.balances() and a.stripes() == b.stripes()
  expect a.replacements() == b.replacements()
  for ink, channel in a.channels {
    expect channel.bar == b.channels[ink].bar and channel.planned == b.channels[ink].planned
    expect channel.options == b.channels[ink].options
    expect channel.diffusion == b.channels[ink].diffusion
    expect channel.wetting.due_rows == b.channels[ink].wetting.due_rows
  }
}

test "a call that's refused changes nothing" {
  ink = ink_with([healthy_head(3)])
  var job = Job(printer_with([ink, Ink { ..ink, idle_limit: each(0, 5) }]), 3)
  tones: List<u8> = [70, 70, 70]
  job.add_row([tones[..], tones[..]])
  before = job
  expect job.add_row([tones[..]]) fails :wrong_plane_count
  expect job.add_row([tones[..], tones[..2]]) fails :wrong_plane_width
  expect_same(job, before)

  var buffer: List<u8> = [7, 7, 7]
  expect job.fill_buffer(each(-1, 2), 0, edit buffer[..2]) fails :no_such_head
  expect job.fill_buffer(0, each(-1, 1), edit buffer[..2]) fails :no_such_head
  expect job.fill_buffer(0, 0, edit buffer[..each(1, 3)]) fails :wrong_buffer_size
  expect buffer == [7, 7, 7]
}

test "the remainder is positive for ink that's left out, and negative for extra" {
  // The first gets a small drop, and the second a large one.
  (tone, remainder) = each((u8(69), -400), (u8(255), 18_000))
  print = print_tile(printer_with([ink_with([healthy_head(1)])]), 1, 1, (_, _, _) => tone)
  expect print.job.balances()[0].remainder == remainder
}

test "across an overlap, one head's drops give way to the other's, and the tone stays even" {
  printer = printer_with([ink_with([healthy_head(6), healthy_head(6, 4)])])
  tones = List.filled(8, u8(35))
  var job = Job(printer, 8), right_drops = [0; 4]
  for _ in 0..400 {
    job.add_row([tones[..]])
    for x in 0..4 {
      right_drops[x] += (job.buffer(1, 3)[x / 2] >> (4 - x % 2 * 4)) & 15
    }
  }

  // Each column has 200 drops.
  for x, expected in [40, 80, 120, 160] { expect (right_drops[x] - expected).abs() <= 12 }
  for total in print_tile(printer, 8, 400, (_, _, _) => 35).landed[0] {
    expect (total - 200 * 28_000).abs() <= 3 * 28_000
  }
}

// Most strengths are ones that a real head has, and some are any number at all.
type AnyNozzle = dead | weak | healthy | measured(u16)
type AnyTone = bare | solid | between(u8)
data AnyHead { overlap: u8, nozzles: List<AnyNozzle> }
data AnyInk { steps: List<u8>, tone: u16, margin: u8, heads: List<AnyHead> }
type AnyInks = List<AnyInk> where 1 <= it.size <= 4
type AnyWidth = Int where 1 <= it <= 24

fn AnyInk.ink(self, width: Size) -> Ink {
  margin = u32(@margin % 4)
  var heads = List<Head>(), covered = 0, unshared = 0
  for head in @heads.filter(head => not head.nozzles.is_empty()) {
    strengths: List<u16> = head.nozzles.map(nozzle => match nozzle {
      :dead => u16(0)
      :weak => 400
      :healthy => 1000
      :measured(strength) => strength
    })

    overlap = min(Int(head.overlap), min(unshared, strengths.size))
    heads.push(Head { overlap: u32(overlap), strengths })
    unshared = strengths.size - overlap
    covered += unshared
  }

  if covered < width + margin { heads.push(healthy_head(width + margin - covered)) }

  var drops: List<u16> = [12]
  for index, step in @steps.first_items(14) { drops.push(drops[index] + 1 + step) }
  Ink { drop_picoliters: drops, tone_femtoliters: max(@tone, 1), margin, heads }
}

test "the rules hold for any printer and artwork" (
  inks: AnyInks,
  width: AnyWidth,
  art: List<AnyTone>,
  limit: u32,
  reach: u8,
) {
  var printer = printer_with(inks.map(ink => ink.ink(width)), each(max(limit, 1), 60_000))
  printer.reach = reach
  idle_limit = each(u16(0), 1, 3)
  for edit ink in printer.inks { ink.idle_limit = idle_limit }

  tones = art + [AnyTone.solid]
  _ = print_tile(printer, width, 6, (ink, x, row) => {
    match tones[(ink * 5 + x + row * 3) % tones.size] {
      :bare => 0
      :solid => 255
      :between(tone) => tone
    }
  })
}

test "the rules hold at the ends of every range" {
  strengths: List<u16> = [65_535, 0, 1, 65_535, 1000]
  ink = Ink {
    drop_picoliters: [1, 65_535],
    tone_femtoliters: each(1, 65_535),
    margin: 0,
    heads: [Head { overlap: 0, strengths }, Head { overlap: 3, strengths }],
    idle_limit: each(0, 1, 65_535),
  }

  // So many inks ask for more at one spot than a u32 holds.
  inks = List.filled(each(1, 300), ink)
  limit = each(1, u32.max_value())
  printer = Printer { inks, limit_femtoliters: limit, reach: 255, tolerance_percent: 0 }
  expect print_tile(printer, 7, 3, (_, _, _) => 255).job.stripes() succeeds
}

test "the rules hold at the ends of every range of a mix" {
  (count, percent) = (each(2, 300), each(1, 1000))
  inks = List.filled_by(count, owner => {
    others = List.filled_by(count - 1, i => (owner + 1 + i) % count)
    Ink {
      drop_picoliters: [1, 65_535],
      tone_femtoliters: 65_535,
      margin: 0,
      heads: [Head { overlap: 0, strengths: [if owner == 0 { 0 } else { 65_535 }, 1] }],
      mix: others.map(ink => StandIn { ink, percent }),
    }
  })

  limit = each(1, u32.max_value())
  printer = Printer { inks, limit_femtoliters: limit, reach: 0, tolerance_percent: 0 }
  print = print_tile(printer, 2, 17, (ink, _, _) => if ink == 0 { 255 } else { 0 })
  expect print.job.stripes() succeeds
  expect (print.job.balances()[0].replaced > 0) == (limit > 1)
}
