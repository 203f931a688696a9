// Judges the stripe list on any printer and artwork, by the plain plan and the drops that landed.
import random
import ./helpers { by_band, healthy_head, mix_of, printer_with, usual_ink, worst_run }
import ./plan { Spot, ill_matched, nozzles_over, plan_of }
import ./printer { Head, Ink, Printer, StandIn }
import ./scenes {
  Scene, any_printer, any_scene, broken_scene, flat_scene, lone_ink_scene, mixed_scene,
  overlap_scene, solid_scene, speckled_scene, tight_scene,
}
import ./stripes { Cause, Stripe }

// One ink of a printed scene. The spots and drops are by row, and then column.
data Plane {
  ink: Int,
  mix: List<StandIn>,
  spots: List<List<Spot>>,
  drops: List<List<Int>>,
  stripes: List<Stripe>,
  tolerance: Int,
  // The most that two successive drops within the limit differ by, for any nozzle over the tile.
  step: Int,
}

fn planes_of(scene: Scene) -> List<Plane> {
  print = scene.print()
  plan = plan_of(scene)
  stripes = print.job.stripes()
  limit = scene.printer.limit_femtoliters
  List.filled_by(plan.size, index => {
    ink = scene.printer.inks[index]
    sizes = [0] + ink.drop_picoliters.map(drop => Int(drop))
    nozzles = List.filled_by(scene.width, x => nozzles_over(ink, x, limit)).flat_map(over => over)
    steps = nozzles.flat_map(nozzle => {
      volumes = sizes.map(size => size * nozzle.strength).filter(volume => volume <= limit)
      List.filled_by(volumes.size - 1, code => volumes[code + 1] - volumes[code])
    })

    Plane {
      ink: index,
      mix: ink.mix,
      spots: plan[index],
      drops: print.drops[index],
      stripes: stripes.filter(stripe => stripe.ink == index),
      tolerance: scene.printer.tolerance_percent,
      step: steps.max() else 0,
    }
  })
}

fn Plane.allowance(self) -> Int { 12 * @step }

fn Plane.stripe_at(self, cause: Cause, x: Int) -> Stripe? {
  @stripes.first_where(stripe => {
    stripe.cause == cause and stripe.first_column <= x <= stripe.last_column
  })
}

fn Plane.by_band(self, of_row: fn(Int) -> Int) -> List<Int> { by_band(@spots.size, of_row) }

// How much more than the tolerance column x falls behind its plan, in each band.
fn Plane.excesses(self, x: Int) -> List<Int> {
  planned = @by_band(row => @spots[row][x].planned())
  laid = @by_band(row => @drops[row][x])
  List.filled_by(laid.size, band => planned[band] - laid[band] - planned[band] * @tolerance / 100)
}

// The most that column x could be said to lack in a stripe's rows.
fn Plane.most_lost(self, x: Int, stripe: Stripe) -> Int {
  lost = @by_band(row => @spots[row][x].planned() - @drops[row][x])
  lost[stripe.first_row / 16..stripe.last_row / 16 + 1].sum(loss => max(loss, 0))
}

test "on any printer, a column is listed just if it's crowded beyond chance" (seed: u64) {
  scene = (if each(false, true) { mixed_scene(seed) } else { any_scene(seed) }).perhaps_idle(seed)
  for plane in planes_of(scene) {
    for x in 0..scene.width {
      excesses = plane.excesses(x)
      listed = plane.stripe_at(:crowding, x)
      expect (listed is not none) == (worst_run(excesses) > plane.allowance())

      // Only ink that's lost at bare spots may be outside the stripe.
      if listed is some(stripe) and plane.spots.all(row => row[x].kept > 0) {
        expect worst_run(excesses[..stripe.first_row / 16]) <= plane.allowance()
        expect worst_run(excesses[stripe.last_row / 16 + 1..]) <= plane.allowance()
      }
    }

    for stripe in plane.stripes.filter(stripe => stripe.cause == :crowding) {
      expect 0 < stripe.missing <= columns_of(stripe).sum(x => plane.most_lost(x, stripe))
    }
  }
}

// The list can be true and still name a stripe that the library made for itself.
test "on any printer, each column lays its plan if there's no other ink to crowd it" (seed: u64) {
  scene = lone_ink_scene(seed).perhaps_idle(seed)
  plane = Plane { ..planes_of(scene)[0], tolerance: 0 }
  (ink, limit) = (scene.printer.inks[0], Int(scene.printer.limit_femtoliters))
  for x in 0..scene.width {
    // Well matched nozzles differ by no more than a tenth.
    tolerance = if ink.idle_limit > 0 and plane.has_too_weak_a_match(ink, x, limit) {
      10
    } else {
      0
    }

    expect worst_run(Plane { ..plane, tolerance }.excesses(x)) <= plane.allowance()
  }
}

// A pattern can fall in step with the turns of well matched nozzles, and an idle limit evens their
// turns out. Either shows if one of them is too weak for its tone.
fn Plane.has_too_weak_a_match(self, ink: Ink, x: Int, limit: Int) -> Bool {
  nozzles = nozzles_over(ink, x, limit)
  ill_matched(ink, nozzles, limit) is none
    and nozzles.any(nozzle => @spots.any(row => row[x].planned() > nozzle.most(ink, limit)))
}

test "on any printer, bare spots leave a column neither lighter nor darker than its plan" (
  seed: u64,
) {
  scene = broken_scene(seed)
  (ink, limit) = (scene.printer.inks[0], Int(scene.printer.limit_femtoliters))
  plane = Plane { ..planes_of(scene)[0], tolerance: 0 }
  for x in 0..scene.width {
    expect plane.has_too_weak_a_match(ink, x, limit)
      or plane.excesses(x).sum().abs() <= plane.allowance()
  }
}

test "on any printer, an idle limit never leaves a column lighter than its plan" (seed: u64) {
  scene = broken_scene(seed).with_idle_limits(seed)
  (ink, limit) = (scene.printer.inks[0], Int(scene.printer.limit_femtoliters))
  plane = Plane { ..planes_of(scene)[0], tolerance: 0 }
  for x in 0..scene.width {
    expect plane.has_too_weak_a_match(ink, x, limit) or plane.excesses(x).sum() <= plane.allowance()
  }
}

test "on any printer, tones that are dark enough keep their average in any pattern" (seed: u64) {
  scene = speckled_scene(seed)
  (ink, limit) = (scene.printer.inks[0], Int(scene.printer.limit_femtoliters))
  plane = Plane { ..planes_of(scene)[0], tolerance: 0 }
  for x in 0..scene.width {
    // What its nozzles can lay may still leave a column's plan too pale.
    one_each = nozzles_over(ink, x, limit).sum(nozzle => ink.drop_picoliters[0] * nozzle.strength)
    if plane.spots.any(row => row[x].planned() * (Int(ink.idle_limit) + 1) < one_each) { continue }
    expect -plane.excesses(x).sum() <= plane.allowance()
  }
}

// Marks the lesser nozzle of each ill matched pair as dead, in a scene from `overlap_scene`.
fn without_lesser_nozzles(scene: Scene) -> Scene {
  (ink, limit) = (scene.printer.inks[0], Int(scene.printer.limit_femtoliters))
  var changed = copy scene
  for x in 0..scene.width {
    if ill_matched(ink, nozzles_over(ink, x, limit), limit) is some(head) {
      changed.printer.inks[0].heads[head].strengths[x] = 0
    }
  }

  changed
}

test "on any printer, a column with an ill matched nozzle prints as fully as if that were dead" (
  seed: u64,
) {
  scene = overlap_scene(seed).perhaps_idle(seed)
  (ink, limit) = (scene.printer.inks[0], Int(scene.printer.limit_femtoliters))
  dead = without_lesser_nozzles(scene)
  expect scene.print().job.balances()[0].unshifted == dead.print().job.balances()[0].unshifted

  plane = Plane { ..planes_of(scene)[0], spots: plan_of(dead)[0], tolerance: 0 }
  for x in 0..scene.width {
    if ill_matched(ink, nozzles_over(ink, x, limit), limit) is none { continue }
    expect worst_run(plane.excesses(x)) <= plane.allowance()
  }
}

// Dead nozzles become far too strong to fire, and inks get a drop size that no nozzle can fit.
fn with_unusable_drops(scene: Scene) -> Scene {
  limit = scene.printer.limit_femtoliters
  var changed = copy scene
  for edit ink in changed.printer.inks {
    for edit head in ink.heads {
      for edit strength in head.strengths {
        if strength == 0 and Int(ink.drop_picoliters[0]) * 65_535 > limit { strength = 65_535 }
      }
    }

    strengths = ink.heads.flat_map(head => head.strengths)
    if ink.drop_picoliters.size < 15 and strengths.all(strength => Int(strength) * 65_535 > limit) {
      ink.drop_picoliters.push(65_535)
    }
  }

  changed
}

test "on any printer, drops that can never be fired change neither the picture nor the list" (
  seed: u64,
) {
  scene = (if each(false, true) { tight_scene(seed) } else { any_scene(seed) }).perhaps_idle(seed)
  (plain, changed) = (scene.print(), with_unusable_drops(scene).print())
  expect changed.job.stripes() == plain.job.stripes()
  expect changed.drops == plain.drops
}

fn columns_of(stripe: Stripe) -> List<Int> {
  List.filled_by(stripe.last_column + 1 - stripe.first_column, i => stripe.first_column + i)
}

// Says whether a column of the ground is within a third of the limit, however its ink is
// shifted, and keeps up with its plan when the ground is printed by itself for a long way.
fn is_pale_and_full(ground: Scene, ink: Int, x: Int) -> Bool {
  rows = 8000
  tones = ground.tones.map(plane => List.filled(rows, plane[0]))
  planes = planes_of(Scene { ..ground, rows, tones })
  asked = planes.sum(plane => max(plane.spots[0][x].own, plane.spots[0][x].planned()))
  3 * asked <= ground.printer.limit_femtoliters
    and Plane { ..planes[ink], tolerance: 0 }.excesses(x).sum() <= planes[ink].allowance()
}

// Returns a pale ground, and the same with figures on it.
fn figures_on_ground(seed: u64) -> (Scene, Scene) {
  var rng = random.new(seed)
  width = rng.between(1, 12)
  printer = any_printer(edit rng, width)
  ground = flat_scene(edit rng, printer, width, 20)
  var scene = copy ground
  for _ in 0..rng.between(1, 3) { scene.add_figure(edit rng, 60, scene.rows - 60) }
  (ground, scene)
}

// Prints figures on a pale ground, and returns how many ends of stripes are far from any figure.
fn ends_in_ground(seed: u64, is_idle: Bool = false) -> Int {
  var (ground, scene) = figures_on_ground(seed)
  if is_idle {
    ground = ground.with_idle_limits(seed)
    scene = scene.with_idle_limits(seed)
  }

  stray_ends(ground, scene)
}

// Returns how many ends of the scene's stripes are far from anything that isn't its ground. None
// may be where that's pale and prints in full.
fn stray_ends(ground: Scene, scene: Scene) -> Int {
  is_dark = List.filled_by(scene.rows, row => {
    any ink, plane in ground.tones { plane[row] != scene.tones[ink][row] }
  })

  var count = 0
  for stripe in scene.print().job.stripes().filter(stripe => stripe.cause == :crowding) {
    for row in [stripe.first_row, stripe.last_row] {
      if is_dark[max(row - 16, 0)..min(row + 17, scene.rows)].has(true) { continue }
      expect not columns_of(stripe).all(x => is_pale_and_full(ground, stripe.ink, x))
      count += 1
    }
  }

  count
}

test "on any printer, a crowding stripe keeps out of a pale ground that prints in full" (
  seed: u64,
) {
  _ = ends_in_ground(seed, each(false, true))
}

test "a pale ground that really prints light may be part of a stripe" {
  seed: u64 = each(
    // Its neighbors' ink brings a column to about half of the limit.
    775_509_391_595_076_959,
    15_173_004_178_600_444_176,
    // The only nozzle is so weak that a drop which the limit refuses is over four steps.
    393_665,
    // Another ink's smallest drop takes nearly all of the limit.
    23_962,
  )

  expect ends_in_ground(seed) > 0
}

test "making up for a due nozzle's drop doesn't draw a stripe out into a pale ground" {
  expect ends_in_ground(each(18_106, 27_982, 55_275), is_idle: true) == 0
}

// Returns a ground of 800 rows, and the same with a figure in rows 200 to 599. Each ink has its
// idle limit, its tone in the ground and its tone in the figure.
fn one_figure(limit: u32, inks: [(Int, Int, Int)]) -> (Scene, Scene) {
  printer = Printer {
    ..printer_with(inks.map(ink => usual_ink(idle_limit: u16(ink.0))), limit),
    tolerance_percent: 0,
  }

  tones = inks.map(ink => List.filled(800, List.filled(15, u8(ink.1))))
  ground = Scene { printer, width: 15, rows: 800, tones }
  var scene = copy ground
  for ink, edit plane in scene.tones {
    for row in 200..600 { plane[row].fill(u8(inks[ink].2)) }
  }

  (ground, scene)
}

// Only one drop fits at a spot, and the second ink's wakes take every other row. The first ink's
// figure asks for a little more than the rest, and its drops are often refused in the ground too.
// Each case fails without the rule that pale bands have to lose the allowance by themselves, which
// is `pale` in crowding.stet.
test "a slightly crowded figure's stripe keeps out of a ground that prints in full" {
  (limit, inks, fingerprint) = each(
    (50_000, [(0, 11, 49), (1, 4, 15)], 804_056_200),
    (55_000, [(0, 13, 49), (1, 17, 41)], 545_715_356),
    (45_000, [(20, 15, 49), (1, 4, 15)], 762_960_388),
  )

  (ground, scene) = one_figure(u32(limit), inks)
  print = scene.print()
  expect stray_ends(ground, scene) == 0
  expect print.job.stripes().any(stripe => stripe.cause == :crowding)

  // Few scenes need the rule. If these drops change, check that they still fail without it.
  expect print.fingerprint() == fingerprint
}

// In the first, another ink's due drops fill half of the limit, and this ink keeps up by its own.
// That one fails without `Wetting.excuse`.
test "a ground that has a refused drop now and then is left out of a slight stripe" {
  (seed, is_idle) = each((10_545, true), (147_913, true), (147_913, false))
  expect ends_in_ground(u64(seed), is_idle) == 0
}

// Other inks' due drops take over half of the limit, and leave this ink no room.
test "a pale ground may be part of the stripe of an ink that due drops leave short there" {
  expect ends_in_ground(each(37_602, 46_056), is_idle: true) > 0
}

test "a pale ground prints in full where one nozzle of an overlap has no drop that fits" {
  expect ends_in_ground(6638) == 0
}

// Each asks for 19 to 32% of the limit, and has a drop that takes nearly all of it. Several in a
// row are sometimes refused, and later ones make up for them.
test "a pale ground whose drops are often refused doesn't lengthen a stripe" {
  seed: u64 =
    each(101_822, 108_071, 116_929, 138_320, 105_401, 140_676, 73_448, 115_752, 33_857, 560_464)
  expect ends_in_ground(seed) == 0
}

// The last two above need the rule that a spot within a third of the limit is never crowded, as
// only one scene in 80,000 does. If their drops change, check that they still fail without it.
test "the scenes that guard a pale ground still have the drops that they were picked for" {
  (seed, fingerprint) = each((u64(33_857), 931_857_680), (560_464, 264_847_274))
  expect figures_on_ground(seed).1.print().fingerprint() == fingerprint
}

test "a pale ground that prints light by less than the allowance is left out of a stripe" {
  expect ends_in_ground(each(6385, 303_103)) == 0
}

// The tests below are of `nozzle` stripes.

// Tries each kind of scene in which a column may be asked for more than it can lay.
fn lacking_scene(seed: u64) -> Scene {
  scene = match each(0..4) {
    0 => any_scene(seed)
    1 => tight_scene(seed)
    2 => mixed_scene(seed)
    else => solid_scene(seed)
  }

  scene.perhaps_idle(seed)
}

// Each share of a neighbor's ink may be rounded by a femtoliter, for 8 neighbors in 400 rows.
const rounding = 8 * 400

// The spot lacks more than the tolerance as soon as its ink has been shifted and replaced.
fn Plane.is_short(self, x: Int, row: Int) -> Bool {
  100 * @spots[row][x].unshifted > @tolerance * @spots[row][x].own
}

// What each column took from column x in each band, by that column and then the band.
fn Plane.taken_from(self, x: Int) -> List<List<Int>> {
  List.filled_by(@spots[0].size, to => @by_band(row => @spots[row][to].taken.get(x) else 0))
}

// How much more than `tolerance` column x lacks, in each band where it had to give up some ink.
// `hidden` is what each column laid for others, which is divided by what it took from each.
// Replaced ink isn't counted as lacking.
fn Plane.lacks(self, x: Int, hidden: [List<Int>], tolerance: Int) -> List<Int> {
  own = @by_band(row => @spots[row][x].own)
  kept = @by_band(row => @spots[row][x].kept)
  laid = @by_band(row => @drops[row][x])
  replaced = @by_band(row => @spots[row][x].replaced)
  var lacks = List.filled_by(own.size, band => {
    own[band] - replaced[band] - (laid[band] - hidden[x][band]) - own[band] * tolerance / 100
  })

  for to, taken in @taken_from(x) {
    from_all = @by_band(row => @spots[row][to].planned() - @spots[row][to].kept)
    for band, amount in taken {
      if amount > 0 { lacks[band] -= hidden[to][band] * amount / from_all[band] }
    }
  }

  List.filled_by(own.size, band => if kept[band] < own[band] { lacks[band] } else { 0 })
}

// What a column lays for others in each band. It has to lay its own ink first, and to catch up by
// as much as two steps if it fell behind that when it last took some.
fn Plane.hidden_by(self, x: Int) -> List<Int> {
  taken = @by_band(row => @spots[row][x].planned() - @spots[row][x].kept)
  var hidden = List.filled(taken.size, 0), behind = 0
  for band, ahead in @by_band(row => @drops[row][x] - @spots[row][x].kept) {
    if taken[band] == 0 { continue }
    hidden[band] = max(ahead - behind, 0)
    behind = (behind - ahead).clamp(0, 2 * @step)
  }

  hidden
}

// How much of this ink is hidden by that much of its stand-ins together.
fn Plane.in_own_ink(self, amount: Int) -> Int {
  if @mix.is_empty() { 0 } else { 100 * amount / @mix.sum(stand_in => stand_in.percent) }
}

// What was replaced in each band of column x, less what the stand-ins' extra hides there.
fn Plane.unhidden(self, x: Int, planes: [Plane]) -> List<Int> {
  shares = @mix.map(stand_in => {
    other = planes[stand_in.ink]
    part = other.by_band(row => other.spots[row][x].parts.get(@ink) else 0)
    from_all = other.by_band(row => other.spots[row][x].planned() - other.spots[row][x].kept)
    hidden = other.hidden_by(x)
    List.filled_by(part.size, band => hidden[band] * part[band] / max(from_all[band], 1))
  })

  replaced = @by_band(row => @spots[row][x].replaced)
  List.filled_by(replaced.size, band => {
    replaced[band] - @in_own_ink(shares.sum(share => share[band]))
  })
}

// Where ink was replaced, the allowance may grow by what 12 steps of each stand-in would hide.
fn Plane.most_allowed(self, x: Int, planes: [Plane]) -> Int {
  if @spots.all(row => row[x].replaced == 0) { return @allowance() }
  @allowance() + @in_own_ink(@mix.sum(stand_in => planes[stand_in.ink].allowance()))
}

fn added(a: [Int], b: [Int]) -> List<Int> { List.filled_by(a.size, i => a[i] + b[i]) }

test "on any printer, a nozzle is listed just if it lacks more than the tolerance" (seed: u64) {
  scene = lacking_scene(seed)
  planes = planes_of(scene)
  for plane in planes {
    hidden = List.filled_by(scene.width, x => plane.hidden_by(x))
    for x in 0..scene.width {
      listed = plane.stripe_at(:nozzle, x)
      short_rows = List.filled_by(scene.rows, row => row).filter(row => plane.is_short(x, row))
      excesses = plane.lacks(x, hidden, plane.tolerance)
      unhidden = plane.unhidden(x, planes)
      lack = worst_run(excesses)
      most_allowed = plane.most_allowed(x, planes)
      if listed is some(stripe) {
        expect plane.spots.any(row => row[x].kept < row[x].own)
        expect not short_rows.is_empty()
          or lack > plane.allowance() - rounding
          or lack + worst_run(unhidden) > most_allowed - rounding
        expect short_rows.all(row => stripe.first_row <= row <= stripe.last_row)
      } else {
        expect short_rows.is_empty() and lack <= plane.allowance() + rounding
        expect worst_run(added(excesses, unhidden)) <= most_allowed + rounding
      }
    }
  }
}

// Describes the same drops twice, first as sizes that are twice as large, and then as coming from
// nozzles that are twice as strong.
test "on any printer, the list doesn't depend on which strength is called normal" (seed: u64) {
  var larger = lacking_scene(seed)
  larger.printer.limit_femtoliters *= 2
  for edit ink in larger.printer.inks { ink.tone_femtoliters *= 2 }

  var stronger = copy larger
  for edit ink in larger.printer.inks {
    for edit drop in ink.drop_picoliters { drop *= 2 }
  }

  for edit ink in stronger.printer.inks {
    for edit head in ink.heads {
      for edit strength in head.strengths { strength *= 2 }
    }
  }

  expect stronger.print().job.stripes() == larger.print().job.stripes()
}

fn expect_nozzle_rows_and_amounts(scene: Scene) {
  planes = planes_of(scene)
  for plane in planes {
    hidden = List.filled_by(scene.width, x => plane.hidden_by(x))
    for stripe in plane.stripes.filter(stripe => stripe.cause == :nozzle) {
      (first_band, end_band) = (stripe.first_row / 16, stripe.last_row / 16 + 1)
      var least = 0, most = 0
      for x in columns_of(stripe) {
        short = plane.by_band(row => if plane.is_short(x, row) {
          plane.spots[row][x].unshifted
        } else {
          0
        })

        lacks = plane.lacks(x, hidden, 0)
        unhidden = plane.unhidden(x, planes)
        least += short.sum()
        for band in first_band..end_band {
          most += max(short[band], lacks[band] + max(unhidden[band], 0))
        }

        // Its amount may take in what chance lost just before its first row.
        allowance = plane.most_allowed(x, planes)
        most += allowance + rounding

        // Rows after a stripe are only added to it if they lose the allowance over again.
        excesses = added(plane.lacks(x, hidden, plane.tolerance), unhidden)
        expect worst_run(excesses[..first_band]) <= allowance + rounding
        expect worst_run(excesses[end_band..]) <= 2 * allowance + rounding
      }

      expect max(least, 1) <= stripe.missing <= most
    }
  }
}

test "on any printer, a nozzle stripe has the rows and the amount that it lacks" (seed: u64) {
  expect_nozzle_rows_and_amounts(lacking_scene(seed))
}

// A nozzle's drops do better than its plan in some rows, and worse in others.
test "what drops make up in one part of a stripe doesn't hide what they lose in another" {
  expect_nozzle_rows_and_amounts(
    tight_scene(each(16_746_317_430_047_145_613, 7_367_650_333_118_443_453))
  )
}

// Checks that each column in a `nozzle` stripe is short, or that it, a neighbor or a stand-in fell
// behind. Returns how many are listed for a stand-in alone. This doesn't ask whose ink a drop is.
// Each of the two nearest neighbors may begin 2 steps behind, and so may each stand-in.
fn listed_for_stand_ins(scene: Scene) -> Int {
  planes = planes_of(scene)
  var count = 0
  for plane in planes {
    for x in 0..scene.width {
      if plane.stripe_at(:nozzle, x) is none { continue }
      if any row in 0..scene.rows { plane.is_short(x, row) } { continue }
      exact = Plane { ..plane, tolerance: 0 }
      taken = plane.taken_from(x)
      columns = List.filled_by(scene.width, to => to).filter(to => to == x or taken[to].sum() > 0)
      behind = columns.sum(to => worst_run(exact.excesses(to)))
      if plane.spots.sum(row => row[x].unshifted) + behind > 8 * plane.step { continue }

      // Then it has to be a stand-in that fell behind.
      expect plane.spots.any(row => row[x].replaced > 0)
      expect plane.mix.any(stand_in => {
        other = Plane { ..planes[stand_in.ink], tolerance: 0 }
        worst_run(other.excesses(x)) > 8 * other.step
      })

      count += 1
    }
  }

  count
}

test "a nozzle isn't listed if its ink is all shifted, and it and its neighbors keep up" (
  seed: u64,
) {
  _ = listed_for_stand_ins(lacking_scene(seed))
}

// The drawn scenes hardly ever do this. All of a hairline is replaced, by parts of 58.5 and 39
// picoliters that fit the limit, though their drops often don't.
test "a nozzle whose ink is all replaced is listed because a stand-in fell behind" {
  sound = usual_ink([healthy_head(1)])
  dead = Ink {
    ..usual_ink([Head { overlap: 0, strengths: [0] }]),
    mix: mix_of([(1, 150), (2, 100)]),
  }

  printer = Printer { ..printer_with([dead, sound, sound], 100_000), tolerance_percent: 5 }
  tones = [u8(130), 0, 0].map(tone => List.filled(500, List.filled(1, tone)))
  expect listed_for_stand_ins(Scene { printer, width: 1, rows: 500, tones }) == 1
}
