// Tests idle limits on drawn printers and artwork.
import random
import ./bench { Print }
import ./idle_helpers { print_rows }
import ./plan { Spot, ill_matched, nozzles_over, plan_of }
import ./printer { Printer }
import ./scenes { Scene, broken_scene, contested_scene, mixed_scene, overlap_scene }

// The first two tests follow each nozzle's rests by the buffers.

// A nozzle whose ink has an idle limit, and what the buffers say of when it's due.
data Watched {
  ink: Int,
  head: Int,
  idle_limit: Int,
  // Its smallest drop, which is 0 if it's dead.
  smallest: Int,
  // A spot with a larger plan is too dark for it.
  darkest: Int,
  // It's due from some row in this range, which is a single row once it has fired.
  earliest: Int,
  latest: Int,
  // How often it has waited since it last fired, in rows where it could have fired by itself.
  waits: Int = 0,
}

// Returns those over column x, as a job begins.
fn watched_over(x: Int, printer: Printer) -> List<Watched> {
  limit = Int(printer.limit_femtoliters)
  var watched = List<Watched>()
  for index, ink in printer.inks {
    if ink.idle_limit == 0 { continue }
    nozzles = nozzles_over(ink, x, limit)
    for side, nozzle in nozzles {
      is_lesser = ill_matched(ink, nozzles, limit) == side
      watched.push(Watched {
        ink: index,
        head: nozzle.head,
        idle_limit: ink.idle_limit,
        smallest: ink.drop_picoliters[0] * nozzle.strength,
        darkest: if is_lesser { nozzle.most(ink, limit) } else { limit },
        earliest: 1,
        latest: ink.idle_limit,
      })
    }
  }

  watched
}

fn Watched.fires(self, print: Print, x: Int, row: Int) -> Bool {
  print.heads[@ink][row][x] == @head
}

// It's sure to be due, it's alive, and the spot wants its ink and isn't too dark for it.
fn Watched.should_fire(self, spot: Spot, row: Int) -> Bool {
  is_asked_for = spot.requested > 0 or spot.planned() > 0
  @latest <= row and @smallest > 0 and is_asked_for and spot.planned() <= @darkest
}

fn Watched.note_drop(edit self, row: Int) {
  next = row + @idle_limit + 1
  self = Watched { ..self, earliest: next, latest: next, waits: 0 }
}

fn expect_no_nozzle_left_due(scene: Scene) {
  (print, plan) = (scene.print(), plan_of(scene))
  for x in 0..scene.width {
    var nozzles = watched_over(x, scene.printer)
    for row in 0..scene.rows {
      fired = nozzles.filter(nozzle => nozzle.fires(print, x, row))
      for edit nozzle in nozzles {
        if nozzle.fires(print, x, row) {
          nozzle.note_drop(row)
        } else if nozzle.should_fire(plan[nozzle.ink][row][x], row) {
          others = print.drops.sum(plane => plane[row][x]) - print.drops[nozzle.ink][row][x]

          // The right head has to have been due longer, and the left one only as long.
          is_partners_turn = fired.any(other => {
            other.ink == nozzle.ink
              and other.earliest + Int(other.head > nozzle.head) <= nozzle.latest
          })

          expect is_partners_turn or others + nozzle.smallest > scene.printer.limit_femtoliters
        }
      }
    }
  }
}

test "on any printer, no nozzle is left due in a row where it could have fired" (seed: u64) {
  scene = match each(0..3) {
    0 => mixed_scene(seed)
    1 => overlap_scene(seed)
    else => broken_scene(seed)
  }

  expect_no_nozzle_left_due(scene.with_idle_limits(seed))
}

test "on any printer, the nozzle that's been due longest goes first, and none is shut out" (
  seed: u64,
) {
  drawn = if each(false, true) { mixed_scene(seed) } else { contested_scene(seed) }
  scene = drawn.with_idle_limits(seed)
  (print, plan) = (scene.print(), plan_of(scene))
  limit = scene.printer.limit_femtoliters
  for x in 0..scene.width {
    var nozzles = watched_over(x, scene.printer).filter(nozzle => 0 < nozzle.smallest <= limit)
    count = nozzles.size
    for row in 0..scene.rows {
      fired = nozzles.filter(nozzle => nozzle.fires(print, x, row))
      for edit nozzle in nozzles {
        if nozzle.fires(print, x, row) {
          nozzle.note_drop(row)
        } else if nozzle.should_fire(plan[nozzle.ink][row][x], row) {
          ahead = fired.filter(other => other.earliest <= nozzle.latest)
          expect ahead.any(other => other.ink == nozzle.ink)
            or ahead.sum(other => other.smallest) + nozzle.smallest > limit

          // Each of the others may go before it once.
          nozzle.waits += 1
          expect nozzle.waits < count
        }
      }
    }
  }
}

// The rest print one ink, in bands that run all across the tile.

// Returns an idle limit, and the palest tone that asks for a smallest drop in each of its rests.
fn any_idle_limit(edit rng: random.Rng) -> (u16, Int) {
  idle_limit = rng.between(1, [3, 20, 20, 90][rng.below(4)])
  (u16(idle_limit), 28_000.ceil_div(300 * (idle_limit + 1)))
}

// It's often just a little over `least`.
fn any_tone_from(edit rng: random.Rng, least: Int) -> u8 {
  u8(rng.between(least, [least, 2 * least, 4 * least, 255][rng.below(4)].clamp(least, 255)))
}

// Returns a tone for each row of a few bands, which may be bare, pale or dark.
fn any_bands(edit rng: random.Rng, least: Int, most_bands: Int) -> List<u8> {
  var tones = List<u8>()
  for _ in 0..rng.between(1, most_bands) {
    tone = [0, u8(rng.below(least)), any_tone_from(edit rng, least)][rng.below(3)]
    tones.grow_by(rng.between(1, [3, 60][rng.below(2)]), tone)
  }

  tones
}

test "whatever came earlier, a tone that's too pale doesn't lighten one over twice as dark" (
  seed: u64,
) {
  var rng = random.new(seed)
  (idle_limit, least) = any_idle_limit(edit rng)
  pale = rng.between(1, least - 1)
  pale_rows = rng.between(1, [5, 40][rng.below(2)])

  // Pale specks in a busy pattern are grain, and so is a rise and fall of tones that are too pale.
  var tones = any_bands(edit rng, least, if pale_rows < min(idle_limit, 8) { 1 } else { 4 })
  tones.grow_by([0, rng.between(1, 60)][rng.below(2)], 0)
  tones.grow_by(pale_rows, u8(pale))
  grain = Int(tones.filter(tone => tone < least).max() else 0)
  top = tones.size
  darker = any_tone_from(edit rng, max(2 * pale + 1, min(2 * grain + 1, least)))
  tones.grow_by(rng.between(1, 20), darker)

  [landed, plain] = [idle_limit, 0].map(limit => {
    print_rows(limit, tones.size, row => tones[row]).landed_in(top, tones.size)
  }) else return

  // With no idle limit, a short area may print heavy. It also begins with what the diffusion
  // owes the pale rows, which is worth a drop in up to one column in five.
  asked = 200 * 300 * tones[top..].sum(tone => Int(tone))
  expect landed >= min(plain, asked) * 9 / 10 - 40 * 28_000
}

test "wherever a wash begins, its drops are scattered, and that takes little ink" (seed: u64) {
  var rng = random.new(seed)
  (idle_limit, least) = any_idle_limit(edit rng)
  var tones = any_bands(edit rng, least, 2)
  tones.grow_by([0, rng.between(1, 2 * Int(idle_limit))][rng.below(2)], 0)
  (top, period) = (tones.size, Int(idle_limit) + 1)
  wash = rng.between(1, min([1, 2][rng.below(2)] * (least - 1), 90))
  rows = 25 * period
  tones.grow_by(rows, u8(wash))
  print = print_rows(idle_limit, tones.size, row => tones[row])

  // It needs the drops that its tone asks for, or that keep it wet.
  needed = 200 * max(rows * 300 * wash, 25 * 28_000)
  expect print.landed_in(top, tones.size) <= needed * 105 / 100

  // Until its columns are ahead, the diffusion's own drops come on top of a row's share.
  expect print.fullest_row(top + 1) <= needed / 28_000 / rows * 5 / 4 + 45
}
