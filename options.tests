import ./bench { print_tile }
import ./helpers { average_picoliters, healthy_head, ink_with, no_limit, printer_with }
import ./printer { Head, Ink }

// The plain version of `find_drops` and `narrow`, for one spot. It returns a code and two volumes.
fn plain_options(drops: [u16], strength: u16, planned: u32, room: u32) -> (Int, Int, Int) {
  if planned == 0 or strength == 0 { return (0, 0, 0) }

  fitting = [0] + drops.map(drop => Int(drop) * strength).filter(volume => volume <= room)
  code = fitting.count(volume => volume <= planned) - 1
  (code, fitting[code], fitting.get(code + 1) else fitting[code])
}

type Strength = u16 where it <= 3
type Amount = u32 where it <= 100
type DropCount = Int where 1 <= it <= 15

fn expect_plain_options(drops: [u16], strengths: [u16], planned: [u32], room: [u32]) {
  bar = Bar(
    Ink { ..ink_with([Head { overlap: 0, strengths }]), drop_picoliters: drops },
    room.size,
    no_limit,
  )
  var options = Options(room.size)
  options.find(bar, planned, planned, [], 0, 0)
  for x, threshold in options.thresholds {
    expect options.smaller[x] <= threshold <= options.larger[x]
  }

  options.narrow(bar, planned, room, List.filled(room.size, u32(0)), 0, room.size)
  for x, strength in strengths {
    found = (Int(options.codes[x]), Int(options.smaller[x]), Int(options.larger[x]))
    expect found == plain_options(drops, strength, planned[x], room[x])
  }
}

test "the search agrees with a plain one" (
  count: DropCount,
  spots: [(Strength, Amount, Amount); 9],
) {
  expect_plain_options(
    List.filled_by(count, i => u16(2 * i + 1)),
    spots.map(spot => u16(spot.0)),
    spots.map(spot => u32(spot.1)),
    spots.map(spot => u32(spot.2)),
  )
}

test "it agrees for the largest numbers too" {
  most = u32.max_value()
  expect_plain_options(
    [1, 65_535],
    [65_535, 65_535, 65_535],
    [most, 70_000, most],
    [most, most, 70_000],
  )
}

// One ink has a tone of 55 picoliters, far under the limit. Column 6 is in the middle of an
// overlap, where the left head's nozzle has this strength. Returns what that column lays.
fn picoliters_beside(strength: u16) -> Int {
  var left = healthy_head(12)
  left.strengths[6] = strength
  printer = printer_with([ink_with([left, healthy_head(12, 8)])], 100_000)
  print = print_tile(printer, 16, 1000, (_, _, _) => 137)
  expect print.job.stripes() == []
  average_picoliters(print.landed[0][6], 1000)
}

test "in an overlap, a weak nozzle's partner lays the tones that are too dark for it" {
  expect picoliters_beside(each(100, 300, 600)) == 55
}

test "in an overlap, a nozzle with no drop that fits the limit leaves the work to its partner" {
  expect picoliters_beside(4000) == 55
}
