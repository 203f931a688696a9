// Tests idle limits on drawn printers and artwork.
import random
import ./idle_helpers { print_rows }
import ./plan { ill_matched, nozzles_over, plan_of }
import ./printer { Printer }
import ./scenes { Scene, broken_scene, contested_scene, mixed_scene, overlap_scene }

// The first two tests follow each nozzle's rests by the buffers.

// What the buffers say of a nozzle's count. Until it first fires, that's only known to a range.
data Count { least: Int, most: Int }

fn expect_no_nozzle_left_due(scene: Scene) {
  (print, plan) = (scene.print(), plan_of(scene))
  limit = Int(scene.printer.limit_femtoliters)
  for index, ink in scene.printer.inks {
    if ink.idle_limit == 0 { continue }
    for x in 0..scene.width {
      nozzles = nozzles_over(ink, x, limit)
      lesser = ill_matched(ink, nozzles, limit)
      var counts = nozzles.map(_ => Count { least: 0, most: ink.idle_limit - 1 })
      for row in 0..scene.rows {
        (spot, fired) = (plan[index][row][x], print.heads[index][row][x])
        others = print.drops.sum(plane => plane[row][x]) - print.drops[index][row][x]
        for side, nozzle in nozzles {
          if counts[side].least < ink.idle_limit or fired == nozzle.head { continue }
          smallest = ink.drop_picoliters[0] * nozzle.strength
          expect nozzle.strength == 0
            or (spot.requested == 0 and spot.planned() == 0)
            or others + smallest > limit
            or (lesser == side and spot.planned() > nozzle.most(ink, limit))
            // The right head's count has to be higher, and the left one's only as high.
            or (fired is not none and counts[1 - side].most >= counts[side].least + 1 - side)
        }

        for side, edit count in counts {
          count = if fired == nozzles[side].head {
            Count { least: 0, most: 0 }
          } else {
            Count { least: count.least + 1, most: count.most + 1 }
          }
        }
      }
    }
  }
}

test "on any printer, no nozzle is left due in a row where it could have fired" (seed: u64) {
  scene = match each(0..3) {
    0 => mixed_scene(seed)
    1 => overlap_scene(seed)
    else => broken_scene(seed)
  }

  expect_no_nozzle_left_due(scene.with_idle_limits(seed))
}

// A nozzle whose ink has an idle limit. It's due from a row that's only known to a range, until it
// first fires.
data Rival {
  ink: Int,
  head: Int,
  smallest: Int,
  // A spot with a larger plan is too dark for it.
  darkest: Int,
  earliest: Int,
  latest: Int,
  // How often it has waited since it last fired, in rows where it could have fired by itself.
  waits: Int = 0,
}

fn rivals_over(x: Int, printer: Printer) -> List<Rival> {
  limit = Int(printer.limit_femtoliters)
  var rivals = List<Rival>()
  for index, ink in printer.inks {
    if ink.idle_limit == 0 { continue }
    nozzles = nozzles_over(ink, x, limit)
    for side, nozzle in nozzles {
      is_lesser = ill_matched(ink, nozzles, limit) == side
      rivals.push(Rival {
        ink: index,
        head: nozzle.head,
        smallest: ink.drop_picoliters[0] * nozzle.strength,
        darkest: if is_lesser { nozzle.most(ink, limit) } else { limit },
        earliest: 1,
        latest: ink.idle_limit,
      })
    }
  }

  rivals.filter(rival => 0 < rival.smallest <= limit)
}

test "on any printer, the nozzle that's been due longest goes first, and none is shut out" (
  seed: u64,
) {
  drawn = if each(false, true) { mixed_scene(seed) } else { contested_scene(seed) }
  scene = drawn.with_idle_limits(seed)
  (print, plan) = (scene.print(), plan_of(scene))
  for x in 0..scene.width {
    var rivals = rivals_over(x, scene.printer)
    count = rivals.size
    for row in 0..scene.rows {
      fired = rivals.filter(rival => print.heads[rival.ink][row][x] == rival.head)
      for edit rival in rivals {
        spot = plan[rival.ink][row][x]
        is_asked_for = spot.requested > 0 or spot.planned() > 0
        if print.heads[rival.ink][row][x] == rival.head {
          next = row + scene.printer.inks[rival.ink].idle_limit + 1
          rival = Rival { ..rival, earliest: next, latest: next, waits: 0 }
        } else if rival.latest <= row and is_asked_for and spot.planned() <= rival.darkest {
          ahead = fired.filter(other => other.earliest <= rival.latest)
          expect ahead.any(other => other.ink == rival.ink)
            or ahead.sum(other => other.smallest) + rival.smallest > scene.printer.limit_femtoliters

          // Each of the others may go before it once.
          rival.waits += 1
          expect rival.waits < count
        }
      }
    }
  }
}

// The rest print one ink, in bands that run all across the tile.

// Returns an idle limit, and the palest tone that asks for a smallest drop in each of its rests.
fn any_idle_limit(edit rng: random.Rng) -> (u16, Int) {
  idle_limit = rng.between(1, [3, 20, 20, 90][rng.below(4)])
  (u16(idle_limit), 28_000.ceil_div(300 * (idle_limit + 1)))
}

// It's often just a little over `least`.
fn any_tone_from(edit rng: random.Rng, least: Int) -> u8 {
  u8(rng.between(least, [least, 2 * least, 4 * least, 255][rng.below(4)].clamp(least, 255)))
}

// Returns a tone for each row of a few bands, which may be bare, pale or dark.
fn any_bands(edit rng: random.Rng, least: Int, most_bands: Int) -> List<u8> {
  var tones = List<u8>()
  for _ in 0..rng.between(1, most_bands) {
    tone = [0, u8(rng.below(least)), any_tone_from(edit rng, least)][rng.below(3)]
    tones.grow_by(rng.between(1, [3, 60][rng.below(2)]), tone)
  }

  tones
}

test "whatever came earlier, a tone that's too pale doesn't lighten one over twice as dark" (
  seed: u64,
) {
  var rng = random.new(seed)
  (idle_limit, least) = any_idle_limit(edit rng)
  pale = rng.between(1, least - 1)
  pale_rows = rng.between(1, [5, 40][rng.below(2)])

  // Pale specks in a busy pattern are grain, and so is a rise and fall of tones that are too pale.
  var tones = any_bands(edit rng, least, if pale_rows < min(idle_limit, 8) { 1 } else { 4 })
  tones.grow_by([0, rng.between(1, 60)][rng.below(2)], 0)
  tones.grow_by(pale_rows, u8(pale))
  grain = Int(tones.filter(tone => tone < least).max() else 0)
  top = tones.size
  darker = any_tone_from(edit rng, max(2 * pale + 1, min(2 * grain + 1, least)))
  tones.grow_by(rng.between(1, 20), darker)

  [landed, plain] = [idle_limit, 0].map(limit => {
    print_rows(limit, tones.size, row => tones[row]).landed_in(top, tones.size)
  }) else return

  // With no idle limit, a short area may print heavy. It also begins with what the diffusion
  // owes the pale rows, which is worth a drop in up to one column in five.
  asked = 200 * 300 * tones[top..].sum(tone => Int(tone))
  expect landed >= min(plain, asked) * 9 / 10 - 40 * 28_000
}

test "wherever a wash begins, its drops are scattered, and that takes little ink" (seed: u64) {
  var rng = random.new(seed)
  (idle_limit, least) = any_idle_limit(edit rng)
  var tones = any_bands(edit rng, least, 2)
  tones.grow_by([0, rng.between(1, 2 * Int(idle_limit))][rng.below(2)], 0)
  (top, period) = (tones.size, Int(idle_limit) + 1)
  wash = rng.between(1, min([1, 2][rng.below(2)] * (least - 1), 90))
  rows = 25 * period
  tones.grow_by(rows, u8(wash))
  print = print_rows(idle_limit, tones.size, row => tones[row])

  // It needs the drops that its tone asks for, or that keep it wet.
  needed = 200 * max(rows * 300 * wash, 25 * 28_000)
  expect print.landed_in(top, tones.size) <= needed * 105 / 100

  // Until its columns are ahead, the diffusion's own drops come on top of a row's share.
  expect print.fullest_row(top + 1) <= needed / 28_000 / rows * 5 / 4 + 45
}
