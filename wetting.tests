// Prints whole tiles whose inks have idle limits, and judges each nozzle's rests by the buffers.
import random
import ./bench { Print, print_tile }
import ./channel { Balance }
import ./helpers { healthy_head, ink_with, is_near, mix_of, printer_with, usual_ink }
import ./plan { ill_matched, nozzles_over, plan_of }
import ./printer { Head, Ink, Printer }
import ./scenes { Scene, broken_scene, contested_scene, mixed_scene, overlap_scene }

fn print_inks(inks: [Ink], tone_at: fn(Int, Int, Int) -> u8, limit: u32 = 200_000) -> Print {
  print_tile(printer_with(inks, limit), 15, 1000, tone_at)
}

fn print_flat(ink: Ink, tone: u8) -> Print { print_inks([ink], (_, _, _) => tone) }

// The rows in which a head fired at column x.
fn Print.rows_fired(self, x: Int, head: Int = 0, ink: Int = 0) -> List<Int> {
  List.filled_by(@heads[ink].size, row => row).filter(row => @heads[ink][row][x] == head)
}

// The longest rest of a head's nozzles over these columns, counting those at the tile's ends.
fn Print.longest_rest(self, from: Int = 0, to: Int = 15, head: Int = 0, ink: Int = 0) -> Int {
  var longest = 0
  for x in from..to {
    rows = [-1] + @rows_fired(x, head, ink) + [@heads[0].size]
    for i in 1..rows.size { longest = max(longest, rows[i] - rows[i - 1] - 1) }
  }

  longest
}

test "nozzles are due in scattered rows, the same way in every job" {
  printer = printer_with([usual_ink([healthy_head(200)], idle_limit: 20)], 200_000)
  [print, again] = [1, 2].map(_ => print_tile(printer, 200, 1000, (_, _, _) => 1)) else return
  expect print.longest_rest(0, 200) == 20 and print.job.stripes() == []
  expect print.drops[0].all(row => row.count(drop => drop > 0) <= 50)
  expect again.drops == print.drops
}

test "nozzles that fire in every row print as they do with no idle limit" {
  (print, plain) = (print_flat(usual_ink(idle_limit: 1), 100), print_flat(usual_ink(), 100))
  expect print.drops == plain.drops and print.job.balances() == plain.job.balances()
  expect print.job.stripes() == []
}

test "a weak nozzle's drops are placed at its strength, and another ink is left as it was" {
  var first = usual_ink(idle_limit: 20)
  first.heads[0].strengths[7] = 500
  print = print_inks([first, usual_ink()], (_, _, _) => 1)
  plain = print_inks([Ink { ..first, idle_limit: 0 }, usual_ink()], (_, _, _) => 1)
  expect print.longest_rest() == 20 and print.job.stripes() == []
  expect print.landed[0][7] == 14_000 * print.rows_fired(7).size
  expect print.drops[1] == plain.drops[1] and print.job.balances()[1] == plain.job.balances()[1]
}

// Two heads of 12 nozzles overlap in columns 3 to 11.
fn overlapping(idle_limit: u16) -> Ink {
  usual_ink([healthy_head(12), healthy_head(12, 9)], idle_limit)
}

fn Print.longest_rest_of_both(self) -> Int { max(@longest_rest(0, 12), @longest_rest(3, 15, 1)) }

test "in an overlap, a due nozzle takes its partner's turn" {
  print = print_flat(overlapping(4), 100)
  expect print.longest_rest_of_both() == 4 and print.job.stripes() == []
  expect print.drops[0].all(row => row.all(drop => drop > 0))
  expect print.landed[0].all(landed => is_near(landed, 30_000_000, 1))
}

// The bench checks that no spot gets two drops.
test "both nozzles of an overlap stay wet in a pale wash" {
  print = print_flat(overlapping(20), 1)
  expect print.longest_rest_of_both() <= 21 and print.job.stripes() == []
}

test "a nozzle stays due across a bare area, and fires at the first spot after it" {
  print =
    print_inks([usual_ink(idle_limit: 20)], (_, _, row) => if 100 <= row < 300 { 0 } else { 1 })
  expect print.drops[0][300].all(drop => drop == 28_000)
}

test "if both are due, the higher count goes first, however high they are" {
  // Just one nozzle fires in row 0, so its partner then has the higher count.
  printer = printer_with([usual_ink([healthy_head(4), healthy_head(4, 4)], idle_limit: 5)])
  print = print_tile(printer, 4, 70_002, (_, _, row) => if 0 < row < 70_000 { 0 } else { 100 })
  heads = print.heads[0]
  expect heads[0].has(0) and heads[0].has(1) and heads[70_001] == heads[0]
  expect every x in 0..4 { heads[70_000][x] != heads[0][x] }
}

test "on a tie, the left head goes first" {
  // With a limit of 1, every count begins at 0.
  print = print_inks([overlapping(1)], (_, _, row) => if row == 0 { 0 } else { 1 })
  expect every x in 3..12 { print.heads[0][1][x] == 0 and print.heads[0][2][x] == 1 }
}

test "a due nozzle that's dead, or has no drop within the limit, leaves its partner to fire" {
  var ink = overlapping(4)
  ink.heads[0].strengths[7] = each(0, 8000)
  expect print_flat(ink, 100).rows_fired(7, 1).size == 1000
  expect print_flat(ink, 1).longest_rest(7, 8, 1) == 4
}

test "a due nozzle gets its room before another ink's larger drop" {
  print =
    print_inks([usual_ink(idle_limit: 20), usual_ink()], (ink, _, _) => [u8(1), 255][ink], 100_000)
  expect print.longest_rest() == 20 and print.job.stripes() == []
}

test "due nozzles that don't all fit under the limit fire one after another" {
  print = print_inks(
    [usual_ink(idle_limit: 20), usual_ink(idle_limit: 20)],
    (_, _, row) => u8(Int(row >= 100)),
    50_000,
  )
  for x in 0..15 {
    expect [0, 1].map(ink => print.rows_fired(x, 0, ink)[0]).sorted() == [100, 101]
  }
}

// At each line, every ink is due, and all but one of their drops fit.
test "inks whose due drops don't fit together take turns" {
  (inks, limit, spacing) = each((4, 100_000, 24), (6, 150_000, 24), (4, 100_000, 64))
  print = print_inks(
    List.filled(inks, usual_ink(idle_limit: 20)),
    (_, _, row) => if row % spacing == 0 { 20 } else { 0 },
    u32(limit),
  )

  expect print.job.stripes() == []
  for ink, balance in print.job.balances() {
    expect balance.placed >= balance.requested and print.longest_rest(ink: ink) <= 2 * spacing
  }
}

test "a stripe keeps out of a ground that due drops fill past a third, but leave no ink short" {
  printer = Printer {
    ..printer_with([1, 1, 0].map(limit => usual_ink(idle_limit: u16(limit))), 100_000),
    tolerance_percent: 0,
  }

  print = print_tile(printer, 15, 1000, (ink, _, row) => {
    if 200 <= row < 400 { 111 } else { [u8(2), 2, 30][ink] }
  })

  stripes = print.job.stripes()
  expect stripes.any(stripe => stripe.cause == :crowding)
  expect stripes.all(stripe => stripe.first_row >= 184 and stripe.last_row <= 415)
}

test "a due nozzle fires where it only stands in" {
  var owner = Ink { ..usual_ink(), mix: mix_of([(0, 1)]) }
  owner.heads[0].strengths[7] = 0
  print = print_inks([usual_ink(idle_limit: 20), owner], (ink, x, _) => if ink == 1 and x == 7 {
    9
  } else {
    0
  })

  expect print.longest_rest(7, 8) == 20
}

test "a due nozzle fires even if the limit rounds its ink's share down to nothing" {
  (faint, dark) = (Ink { ..usual_ink(idle_limit: 20), tone_femtoliters: 1 }, usual_ink())
  print = print_inks([faint, dark], (ink, _, _) => [u8(1), 255][ink], 60_000)
  expect print.job.balances()[0].over_limit == 15_000 and print.longest_rest() == 20
}

test "a pale wash gets just the small drops that keep it wet, and its remainder is negative" {
  print = print_flat(usual_ink(idle_limit: 20), 1)
  expect print.longest_rest() == 20 and print.job.stripes() == []
  counts = List.filled_by(15, x => print.rows_fired(x).size)
  expect counts.all(count => 47 <= count <= 50)
  expect print.drops[0].all(row => row.all(drop => drop is 0 | 28_000))

  Balance { requested, placed, remainder, .. } = print.job.balances()[0]
  expect requested == 4_500_000 and placed == 28_000 * counts.sum()
  expect remainder == requested - placed and remainder < 0
}

test "a tone that's dark enough keeps its average" {
  print = print_flat(usual_ink(idle_limit: 12), 10)
  expect print.longest_rest() == 12 and print.job.stripes() == []
  expect is_near(print.job.balances()[0].placed, 45_000_000, 2)
}

test "a tone that's only just dark enough is right to within a drop for each nozzle" {
  (tone, idle_limit) = each((u8(8), u16(11)), (47, 1), (16, 5), (2, 46))
  print = print_flat(usual_ink(idle_limit: idle_limit), tone)
  expect print.longest_rest() == idle_limit and print.job.stripes() == []
  expect print.job.balances()[0].remainder.abs() <= 15 * 28_000
}

test "in an overlap, a tone that's dark enough for both nozzles keeps its average" {
  print = print_flat(overlapping(12), 15)
  expect print.longest_rest_of_both() <= 13 and print.job.stripes() == []
  expect print.landed[0].all(landed => is_near(landed, 4_500_000, 2))
}

test "a grainy tone that's dark enough keeps its average" {
  var rng = random.new(1)
  grain = each(5, 9)
  tones = List.filled_by(15_000, _ => u8(rng.between(10 - grain, 10 + grain)))
  balance =
    print_inks([usual_ink(idle_limit: 12)], (_, x, row) => tones[15 * row + x]).job.balances()[0]
  expect is_near(balance.placed, balance.requested, 2)
}

test "a wash with lines in it keeps its average, if both tones are dark enough" {
  (line, wash, idle_limit) = each((u8(12), u8(5), u16(20)), (60, 16, 5))
  print = print_inks([usual_ink(idle_limit: idle_limit)], (_, _, row) => if row % 16 == 0 {
    line
  } else {
    wash
  })

  balance = print.job.balances()[0]
  expect is_near(balance.placed, balance.requested, 3)
  expect print.longest_rest() <= idle_limit and print.job.stripes() == []
}

test "a speckled wash keeps its average, if both tones are dark enough" {
  var rng = random.new(1)
  tones = List.filled_by(60_000, _ => if rng.below(16) == 0 { u8(12) } else { 5 })
  printer = printer_with([usual_ink([healthy_head(60)], idle_limit: 20)], 200_000)
  print = print_tile(printer, 60, 1000, (_, x, row) => tones[60 * row + x])
  balance = print.job.balances()[0]
  expect is_near(balance.placed, balance.requested, 3) and print.job.stripes() == []
}

test "bars that begin with every nozzle due keep their tone" {
  print = print_inks([usual_ink(idle_limit: 8)], (_, _, row) => if row % 20 < 5 { 30 } else { 0 })
  balance = print.job.balances()[0]
  expect is_near(balance.placed, balance.requested, 2) and print.job.stripes() == []
}

test "bars that each begin with a paler row keep their tone" {
  print = print_inks(
    [usual_ink(idle_limit: 20)],
    (_, _, row) => [u8(10), 90, 90, 90].get(row % 34) else 0,
  )
  balance = print.job.balances()[0]
  expect is_near(balance.placed, balance.requested, 2) and print.job.stripes() == []
}

fn Print.landed_in(self, from_row: Int, to_row: Int) -> Int {
  @drops[0][from_row..to_row].sum(row => row.sum())
}

test "a pale area that prints heavy doesn't lighten the darker one after it" {
  print = print_inks([usual_ink(idle_limit: 5)], (_, _, row) => if row < 500 { 1 } else { 40 })
  expect print.longest_rest() == 5 and print.job.stripes() == []
  expect is_near(print.landed_in(500, 1000), 90_000_000, 3)
}

test "a pale area that prints heavy doesn't lighten a short darker one, or a line" {
  (pale, idle_limit) = each((u8(1), u16(5)), (4, 20))
  (tone, rows) = each((u8(90), 1), (40, 8), (15, 20))

  // One line's drops vary by over 5% with the row that it's in.
  landed = [idle_limit, 0].map(limit => {
    [200, 201, 202, 203].sum(top => {
      print = print_rows(limit, top + rows, row => if row < top { pale } else { tone })
      print.landed_in(top, top + rows)
    })
  })

  expect 100 * landed[0] >= 95 * landed[1]
}

// Prints 200 columns, where each row has one tone all across.
fn print_rows(idle_limit: u16, rows: Size, tone_at: fn(Int) -> u8) -> Print {
  printer = printer_with([usual_ink([healthy_head(200)], idle_limit)], 200_000)
  print_tile(printer, 200, rows, (_, _, row) => tone_at(row))
}

test "a line after a few pale rows prints in full, long after a solid" {
  print = print_rows(20, 1000, row => match row {
    0..=99 => 255
    600..=604 => 1
    605 => 90
    else => 0
  })

  expect 4_000_000 <= print.landed_in(605, 606) <= 6_000_000 and print.job.stripes() == []
}

test "a line in a pale wash prints in full, soon after a solid" {
  print =
    print_rows(20, 1000, row => if row < 100 { 255 } else if row is 121..=123 { 30 } else { 1 })
  expect 4_500_000 <= print.landed_in(121, 124) <= 6_000_000 and print.job.stripes() == []
}

// The most drops in any row from this one on.
fn Print.fullest_row(self, from_row: Int) -> Int {
  @drops[0][from_row..].map(row => row.count(drop => drop > 0)).max() else 0
}

test "a pale wash has no ruled lines after a bare border or a solid" {
  (border, wash) = (each(u8(0), 150), each(u8(1), 4))
  [print, again] = [1, 2].map(_ => {
    print_rows(20, 1200, row => if row < 200 { border } else { wash })
  }) else return

  expect print.fullest_row(201) <= 50 and print.landed_in(200, 1200) <= 278_000_000
  expect every row in 200..1180, x in 0..200 {
    print.drops[0][row..row + 21].any(drops => drops[x] > 0)
  }

  expect again.drops == print.drops and print.job.stripes() == []
}

// Returns an idle limit, and the palest tone that asks for a smallest drop in each of its rests.
fn any_idle_limit(edit rng: random.Rng) -> (u16, Int) {
  idle_limit = rng.between(1, [3, 20, 20, 90][rng.below(4)])
  (u16(idle_limit), 28_000.ceil_div(300 * (idle_limit + 1)))
}

// It's often just a little over `least`.
fn any_tone_from(edit rng: random.Rng, least: Int) -> u8 {
  u8(rng.between(least, [least, 2 * least, 4 * least, 255][rng.below(4)].clamp(least, 255)))
}

// Returns a tone for each row of a few bands, which may be bare, pale or dark.
fn any_bands(edit rng: random.Rng, least: Int, most_bands: Int) -> List<u8> {
  var tones = List<u8>()
  for _ in 0..rng.between(1, most_bands) {
    tone = [0, u8(rng.below(least)), any_tone_from(edit rng, least)][rng.below(3)]
    tones.grow_by(rng.between(1, [3, 60][rng.below(2)]), tone)
  }

  tones
}

test "whatever came earlier, a tone that's too pale doesn't lighten one over twice as dark" (
  seed: u64,
) {
  var rng = random.new(seed)
  (idle_limit, least) = any_idle_limit(edit rng)
  pale = rng.between(1, least - 1)
  pale_rows = rng.between(1, [5, 40][rng.below(2)])

  // Pale specks in a busy pattern are grain, and so is a rise and fall of tones that are too pale.
  var tones = any_bands(edit rng, least, if pale_rows < min(idle_limit, 8) { 1 } else { 4 })
  tones.grow_by([0, rng.between(1, 60)][rng.below(2)], 0)
  tones.grow_by(pale_rows, u8(pale))
  grain = Int(tones.filter(tone => tone < least).max() else 0)
  top = tones.size
  darker = any_tone_from(edit rng, max(2 * pale + 1, min(2 * grain + 1, least)))
  tones.grow_by(rng.between(1, 20), darker)

  [landed, plain] = [idle_limit, 0].map(limit => {
    print_rows(limit, tones.size, row => tones[row]).landed_in(top, tones.size)
  }) else return

  // With no idle limit, a short area may print heavy. It also begins with what the diffusion
  // owes the pale rows, which is worth a drop in up to one column in five.
  asked = 200 * 300 * tones[top..].sum(tone => Int(tone))
  expect landed >= min(plain, asked) * 9 / 10 - 40 * 28_000
}

test "wherever a wash begins, its drops are scattered, and that takes little ink" (seed: u64) {
  var rng = random.new(seed)
  (idle_limit, least) = any_idle_limit(edit rng)
  var tones = any_bands(edit rng, least, 2)
  tones.grow_by([0, rng.between(1, 2 * Int(idle_limit))][rng.below(2)], 0)
  (top, period) = (tones.size, Int(idle_limit) + 1)
  wash = rng.between(1, min([1, 2][rng.below(2)] * (least - 1), 90))
  rows = 25 * period
  tones.grow_by(rows, u8(wash))
  print = print_rows(idle_limit, tones.size, row => tones[row])

  // It needs the drops that its tone asks for, or that keep it wet.
  needed = 200 * max(rows * 300 * wash, 25 * 28_000)
  expect print.landed_in(top, tones.size) <= needed * 105 / 100

  // Until its columns are ahead, the diffusion's own drops come on top of a row's share.
  expect print.fullest_row(top + 1) <= needed / 28_000 / rows * 5 / 4 + 45
}

test "a wash is scattered after a few evenly spaced lines" {
  top = each(96, 97, 99)
  print = print_rows(20, 200, row => u8(Int(row is 50 | 66 | 82 or row >= top)))
  expect print.fullest_row(top + 1) <= 50
}

test "a pattern that's no wash gets no drops early" {
  (line, ground, spacing, drops) = each((u8(1), u8(0), 16, 32), (1, 0, 20, 26), (150, 1, 12, 92))
  print = print_rows(20, 1000, row => if row % spacing == 0 { line } else { ground })
  expect print.drops[0].sum(row => row.count(drop => drop > 0)) <= 200 * drops * 105 / 100
}

test "a faint line prints in full after a paler tone, though a less pale one came earlier" {
  tones = List.filled(90, u8(4)) + List.filled(30, u8(0)) + [1] + List.filled(12, u8(3))
  expect print_rows(20, 133, row => tones[row]).landed_in(121, 133) >= 200 * 12 * 900
}

test "a line doesn't make up for the drops of a wash that's dark enough" {
  print = print_rows(20, 203, row => if row < 200 { 5 } else { 30 })
  expect is_near(print.landed_in(200, 203), 5_400_000, 10)
}

test "a pale wash's grain doesn't make it heavier" {
  var rng = random.new(1)
  tones = List.filled_by(15_000, _ => u8(rng.between(1, 4)))
  placed = print_inks([usual_ink(idle_limit: 20)], (_, x, row) => tones[15 * row + x]).job
    .balances()[0].placed
  expect is_near(placed, print_flat(usual_ink(idle_limit: 20), 1).job.balances()[0].placed, 2)
}

test "a pale area that prints heavy doesn't lighten a darker one beside it" {
  print = print_inks([usual_ink(idle_limit: 2)], (_, x, _) => if x == 7 { 40 } else { 1 })
  expect is_near(print.landed[0][7], 12_000_000, 2) and print.job.stripes() == []
}

// In column 7, this head's nozzle is half blocked.
fn with_lesser(head: Int, idle_limit: u16) -> Ink {
  var ink = overlapping(idle_limit)
  ink.heads[head].strengths[7 - 3 * head] = 300
  ink
}

test "a lesser nozzle stays wet in a tone that's too dark for it, if its partner can make up" {
  // In the second, the partner needs a larger drop than the two around the plan.
  (tone, idle_limit) = each((u8(255), u16(20)), (186, 4), (100, 1))
  head = each(0, 1)
  print = print_flat(with_lesser(head, idle_limit), tone)
  expect print.longest_rest(7, 8, head) == idle_limit and print.job.stripes() == []
  expect is_near(print.landed[0][7], 300_000 * Int(tone), 1)
}

test "a pale tone keeps its average though it's too dark for a nearly blocked nozzle" {
  var ink = overlapping(4)
  ink.heads[0].strengths[7] = 20
  print = print_flat(ink, 20)
  expect print.longest_rest(7, 8) <= 5 and is_near(print.landed[0][7], 6_000_000, 2)
}

test "a lesser nozzle waits, and its column lays its plan, if its partner can't make up" {
  // It lays 51,300 too little, and its partner can lay 7,500 extra in each row.
  print = print_flat(with_lesser(0, 2), 255)
  expect print.longest_rest(7, 8) == 7 and print.job.stripes() == []
  expect is_near(print.landed[0][7], 76_500_000, 1)
}

test "a lesser nozzle that had to wait fires at the first spot that it can lay" {
  ink = Ink { ..with_lesser(0, 2), tone_femtoliters: 400 }
  print = print_inks([ink], (_, _, row) => if row < 500 { 210 } else { 60 })
  expect print.rows_fired(7).first_where(row => row > 100) == 500
  expect print.job.stripes() == []

  // The ink that the solid still lacks doesn't darken the pale area.
  expect is_near(print.drops[0][500..].sum(row => row[7]), 12_000_000, 1)
}

// What the buffers say of a nozzle's count. Until it first fires, that's only known to a range.
data Count { least: Int, most: Int }

fn expect_no_nozzle_left_due(scene: Scene) {
  (print, plan) = (scene.print(), plan_of(scene))
  limit = Int(scene.printer.limit_femtoliters)
  for index, ink in scene.printer.inks {
    if ink.idle_limit == 0 { continue }
    for x in 0..scene.width {
      nozzles = nozzles_over(ink, x, limit)
      lesser = ill_matched(ink, nozzles, limit)
      var counts = nozzles.map(_ => Count { least: 0, most: ink.idle_limit - 1 })
      for row in 0..scene.rows {
        (spot, fired) = (plan[index][row][x], print.heads[index][row][x])
        others = print.drops.sum(plane => plane[row][x]) - print.drops[index][row][x]
        for side, nozzle in nozzles {
          if counts[side].least < ink.idle_limit or fired == nozzle.head { continue }
          smallest = ink.drop_picoliters[0] * nozzle.strength
          expect nozzle.strength == 0
            or (spot.requested == 0 and spot.planned() == 0)
            or others + smallest > limit
            or (lesser == side and spot.planned() > nozzle.most(ink, limit))
            // The right head's count has to be higher, and the left one's only as high.
            or (fired is not none and counts[1 - side].most >= counts[side].least + 1 - side)
        }

        for side, edit count in counts {
          count = if fired == nozzles[side].head {
            Count { least: 0, most: 0 }
          } else {
            Count { least: count.least + 1, most: count.most + 1 }
          }
        }
      }
    }
  }
}

test "on any printer, no nozzle is left due in a row where it could have fired" (seed: u64) {
  scene = match each(0..3) {
    0 => mixed_scene(seed)
    1 => overlap_scene(seed)
    else => broken_scene(seed)
  }

  expect_no_nozzle_left_due(scene.with_idle_limits(seed))
}

// A nozzle whose ink has an idle limit. It's due from a row that's only known to a range, until it
// first fires.
data Rival {
  ink: Int,
  head: Int,
  smallest: Int,
  // A spot with a larger plan is too dark for it.
  darkest: Int,
  earliest: Int,
  latest: Int,
  // How often it has waited since it last fired, in rows where it could have fired by itself.
  waits: Int = 0,
}

fn rivals_over(x: Int, printer: Printer) -> List<Rival> {
  limit = Int(printer.limit_femtoliters)
  var rivals = List<Rival>()
  for index, ink in printer.inks {
    if ink.idle_limit == 0 { continue }
    nozzles = nozzles_over(ink, x, limit)
    for side, nozzle in nozzles {
      is_lesser = ill_matched(ink, nozzles, limit) == side
      rivals.push(Rival {
        ink: index,
        head: nozzle.head,
        smallest: ink.drop_picoliters[0] * nozzle.strength,
        darkest: if is_lesser { nozzle.most(ink, limit) } else { limit },
        earliest: 1,
        latest: ink.idle_limit,
      })
    }
  }

  rivals.filter(rival => 0 < rival.smallest <= limit)
}

test "on any printer, the nozzle that's been due longest goes first, and none is shut out" (
  seed: u64,
) {
  drawn = if each(false, true) { mixed_scene(seed) } else { contested_scene(seed) }
  scene = drawn.with_idle_limits(seed)
  (print, plan) = (scene.print(), plan_of(scene))
  for x in 0..scene.width {
    var rivals = rivals_over(x, scene.printer)
    count = rivals.size
    for row in 0..scene.rows {
      fired = rivals.filter(rival => print.heads[rival.ink][row][x] == rival.head)
      for edit rival in rivals {
        spot = plan[rival.ink][row][x]
        is_asked_for = spot.requested > 0 or spot.planned() > 0
        if print.heads[rival.ink][row][x] == rival.head {
          next = row + scene.printer.inks[rival.ink].idle_limit + 1
          rival = Rival { ..rival, earliest: next, latest: next, waits: 0 }
        } else if rival.latest <= row and is_asked_for and spot.planned() <= rival.darkest {
          ahead = fired.filter(other => other.earliest <= rival.latest)
          expect ahead.any(other => other.ink == rival.ink)
            or ahead.sum(other => other.smallest) + rival.smallest > scene.printer.limit_femtoliters

          // Each of the others may go before it once.
          rival.waits += 1
          expect rival.waits < count
        }
      }
    }
  }
}

test "the weaker of two well matched nozzles always takes its turn, and what that costs is listed" {
  // A solid asks for all that the better one can lay, and at the overlap's end it has most turns.
  var ink = Ink { ..overlapping(1), tone_femtoliters: 400 }
  ink.heads[0].strengths[11] = 900
  printer = Printer { ..printer_with([ink]), reach: 0, tolerance_percent: 2 }
  print = print_tile(printer, 15, 1000, (_, _, _) => 210)
  expect print.longest_rest(11, 12) == 1 and print.landed[0][11] == 500 * (84_000 + 75_600)
  expect print.job.stripes().map(stripe => (stripe.cause, stripe.first_column)).has((:crowding, 11))
}

test "a nozzle rests no longer than the longest idle limit" {
  ink = Ink {
    ..usual_ink([healthy_head(1)], idle_limit: 65_535),
    drop_picoliters: [100],
    tone_femtoliters: 1,
  }

  print = print_tile(printer_with([ink], 200_000), 1, 200_000, (_, _, _) => 1)
  expect print.longest_rest(0, 1) <= 65_535
}

// README.md gives this as one of the known limits.
test "a wash that's cut by lines pays for scattering each time, and lays 36% too much" {
  print = print_rows(20, 1800, row => if row % 18 == 0 { 100 } else { 1 })
  balance = print.job.balances()[0]
  expect balance.requested == 702_000_000 and balance.placed == 954_408_000
  expect print.job.stripes() == [] and print.job.replacements() == []
}
