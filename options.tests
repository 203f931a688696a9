import ./helpers { ink_with }
import ./printer { Head, Ink }

// The plain version of `find_drops`, for one spot. It returns a code and two volumes.
fn plain_options(drops: [u16], strength: u16, planned: u32, room: u32) -> (Int, Int, Int) {
  if planned == 0 or strength == 0 { return (0, 0, 0) }

  fitting = [0] + drops.map(drop => Int(drop) * strength).filter(volume => volume <= room)
  code = fitting.count(volume => volume <= planned) - 1
  (code, fitting[code], fitting.get(code + 1) else fitting[code])
}

type Strength = u16 where it <= 3
type Amount = u32 where it <= 100
type DropCount = Int where 1 <= it <= 15

fn expect_plain_options(drops: [u16], strengths: [u16], planned: [u32], room: [u32]) {
  bar = Bar(Ink { ..ink_with([Head { overlap: 0, strengths }]), drop_picoliters: drops }, room.size)
  var options = Options(room.size)
  options.find(bar, planned, room, 0, 0)
  for x, strength in strengths {
    found = (Int(options.codes[x]), Int(options.smaller[x]), Int(options.larger[x]))
    expect found == plain_options(drops, strength, planned[x], room[x])
    expect options.smaller[x] <= options.thresholds[x] <= options.larger[x]
  }
}

test "the search agrees with a plain one" (
  count: DropCount,
  spots: [(Strength, Amount, Amount); 9],
) {
  expect_plain_options(
    List.filled_by(count, i => u16(2 * i + 1)),
    spots.map(spot => u16(spot.0)),
    spots.map(spot => u32(spot.1)),
    spots.map(spot => u32(spot.2)),
  )
}

test "it agrees for the largest numbers too" {
  most = u32.max_value()
  expect_plain_options(
    [1, 65_535],
    [65_535, 65_535, 65_535],
    [most, 70_000, most],
    [most, most, 70_000],
  )
}
