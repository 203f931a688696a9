// Draws printers and artwork of every kind, at the sizes where stripes show.
import random
import ./bench { Print, print_tile }
import ./plan { nozzles_over }
import ./printer { Head, Ink, Printer, StandIn }

// `tones[ink][row][x]` is the artwork.
pub data Scene { printer: Printer, width: Size, rows: Size, tones: List<List<List<u8>>> }

pub fn Scene.print(self) -> Print {
  print_tile(@printer, @width, @rows, (ink, x, row) => @tones[ink][row][x])
}

// A worn printer, and a few dark figures on a ground that's bare, pale or anything.
pub fn any_scene(seed: u64) -> Scene {
  var rng = random.new(seed)
  width = rng.between(1, 12)
  printer = any_printer(edit rng, width)
  var scene = flat_scene(edit rng, printer, width, one_of(edit rng, [0, 20, 255]))
  for _ in 0..rng.between(1, 3) { scene.add_figure(edit rng, 0, scene.rows) }
  scene
}

// The same on a middle tone that's somewhat under the limit, with more dead nozzles. That's where
// neighbors have room for ink in their plans, and then can't lay it.
pub fn tight_scene(seed: u64) -> Scene {
  var rng = random.new(seed)
  width = rng.between(3, 12)
  var printer = any_printer(edit rng, width)
  printer.inks.truncate(one_of(edit rng, [2, 2, 3, 6]))
  printer.reach = max(printer.reach, 1)
  printer.tolerance_percent /= 4
  for edit ink in printer.inks {
    for edit head in ink.heads { head.strengths[rng.below(head.strengths.size)] = 0 }
  }

  var scene = flat_scene(edit rng, printer, width, 170)
  ground = List.filled_by(printer.inks.size, ink => {
    Int(scene.tones[ink][0][0]) * printer.inks[ink].tone_femtoliters
  })

  scene.printer.limit_femtoliters = u32(max(ground.sum() * rng.between(115, 170) / 100, 1))
  if rng.below(2) == 0 { scene.add_figure(edit rng, 0, scene.rows) }
  scene
}

// The first ink's solid asks for a little more than a normal nozzle can lay, and the other inks'
// pale drops sometimes crowd it. Either loss may be within the tolerance while their sum isn't.
pub fn solid_scene(seed: u64) -> Scene {
  var rng = random.new(seed)
  width = rng.between(1, 12)
  var printer = any_printer(edit rng, width)
  largest = Int(printer.inks[0].drop_picoliters.max() else panic("an ink has drops")) * 1000
  printer.inks[0].tone_femtoliters = u16(largest * rng.between(101, 120) / 100 / 255)
  printer.limit_femtoliters = u32(largest * rng.between(105, 180) / 100)
  printer.tolerance_percent = u8(rng.between(0, 25))

  var scene = flat_scene(edit rng, printer, width, 40)
  top = one_of(edit rng, [0, scene.rows / 3])
  for row in top..scene.rows - top { scene.tones[0][row].fill(255) }
  if rng.below(2) == 0 { scene.add_figure(edit rng, 0, scene.rows) }
  scene
}

// One of the three above, where most inks have a mix. Some are bare but for where they stand in.
pub fn mixed_scene(seed: u64) -> Scene {
  var rng = random.new(~seed)
  var scene = match rng.below(3) {
    0 => any_scene(seed)
    1 => tight_scene(seed)
    else => solid_scene(seed)
  }

  inks = scene.printer.inks.size
  for owner, edit ink in scene.printer.inks {
    others = List.filled_by(inks, index => index).filter(index => index != owner)
    ink.mix = rng.sample(others, min(one_of(edit rng, [0, 1, 1, 2, 2, 5]), others.size))
      .map(other => {
        StandIn { ink: other, percent: rng.between(1, one_of(edit rng, [5, 100, 100, 200, 1000])) }
      })

    if rng.below(6) == 0 {
      for edit row in scene.tones[owner] { row.fill(0) }
    }
  }

  scene
}

// A printer has just one ink, so that no drop can crowd another. No spot is bare.
pub fn lone_ink_scene(seed: u64) -> Scene {
  var rng = random.new(seed)
  width = rng.between(1, 12)
  var printer = any_printer(edit rng, width)
  printer.inks.truncate(1)
  var scene = flat_scene(edit rng, printer, width, one_of(edit rng, [20, 255, 255]))
  if rng.below(2) == 0 { scene.add_figure(edit rng, 0, scene.rows) }
  for edit row in scene.tones[0] {
    for edit tone in row { tone = max(tone, 1) }
  }

  scene
}

// One ink prints a flat tone that's broken up by bare spots, at random or in a small pattern.
pub fn broken_scene(seed: u64) -> Scene {
  var rng = random.new(seed)
  width = rng.between(1, 12)
  var printer = any_printer(edit rng, width)
  printer.inks.truncate(1)
  rows = 2000
  tone = rng.between(1, one_of(edit rng, [20, 255]))
  pattern = List.filled_by(if rng.below(4) == 0 { rows } else { rng.between(2, 12) }, _ => {
    List.filled_by(width, _ => u8(one_of(edit rng, [0, tone, tone])))
  })

  Scene { printer, width, rows, tones: [List.filled_by(rows, row => pattern[row % pattern.size])] }
}

// One ink's two heads overlap across the whole tile, and many of their nozzles are partly blocked.
// It prints a flat tone, all over or in evenly spaced lines, and perhaps a figure.
pub fn overlap_scene(seed: u64) -> Scene {
  var rng = random.new(seed)
  width = rng.between(1, 12)
  var printer = any_printer(edit rng, width)
  printer.inks.truncate(1)
  printer.inks[0].margin = 0
  printer.inks[0].heads = [0, width].map(overlap => {
    strengths = List.filled_by(width, _ => {
      if rng.below(3) == 0 { u16(rng.between(500, 999)) } else { any_strength(edit rng) }
    })

    Head { overlap: u32(overlap), strengths }
  })

  // Lines that are 12, 29 or 70 rows apart keep meeting the same nozzle's turn.
  (rows, spacing) = (1500, one_of(edit rng, [1, 1, 2, 12, 29, 70]))
  tone = u8(rng.between(one_of(edit rng, [1, 200]), 255))
  lines = List.filled_by(rows, row => List.filled(width, if row % spacing == 0 { tone } else { 0 }))
  var scene = Scene { printer, width, rows, tones: [lines] }
  if rng.below(2) == 0 { scene.add_figure(edit rng, 0, rows) }
  scene
}

// Several inks print in evenly spaced pale lines, or all over, and their smallest drops don't all
// fit.
pub fn contested_scene(seed: u64) -> Scene {
  var rng = random.new(seed)
  width = rng.between(1, 12)
  var printer = any_printer(edit rng, width)
  smallest = printer.inks.sum(ink => 1000 * Int(ink.drop_picoliters[0]))
  printer.limit_femtoliters = u32(smallest * rng.between(30, 99) / 100)
  var scene = flat_scene(edit rng, printer, width, 20)
  spacing = one_of(edit rng, [1, rng.between(2, 30), 2 * printer.inks.size, 24])
  for edit plane in scene.tones {
    for row, edit tones in plane {
      if row % spacing != 0 { tones.fill(0) }
    }
  }

  scene
}

// One ink with an idle limit prints lines, bars or specks on a wash. Every tone is dark enough to
// keep its average in every column, and the wash is often only just so.
pub fn speckled_scene(seed: u64) -> Scene {
  var rng = random.new(seed)
  (width, rows) = (rng.between(1, 12), 2000)
  var printer = any_printer(edit rng, width)
  printer.inks.truncate(1)
  printer.inks[0].idle_limit = u16(rng.between(2, one_of(edit rng, [5, 30, 30])))
  (ink, limit) = (printer.inks[0], Int(printer.limit_femtoliters))
  strengths = List.filled_by(width, x => nozzles_over(ink, x, limit).sum(nozzle => nozzle.strength))
  one_each = ink.drop_picoliters[0] * (strengths.max() else 0)
  least = one_each.ceil_div(ink.tone_femtoliters * (Int(ink.idle_limit) + 1))
  wash = least + one_of(edit rng, [0, 0, 0, rng.between(0, least)])

  (spacing, is_random) = (rng.between(2, 60), rng.below(2) == 0)
  height = one_of(edit rng, [1, 1, rng.between(1, spacing - 1)])
  darkest = wash * one_of(edit rng, [3, 3, 10, 255])
  tones = List.filled_by(rows, row => {
    List.filled_by(width, _ => {
      is_dark = (if is_random { rng.below(spacing) } else { row % spacing }) < height
      u8(min(if is_dark { rng.between(wash, darkest) } else { wash }, 255))
    })
  })

  Scene { printer, width, rows, tones: [tones] }
}

// Gives most of its inks an idle limit, which may be as short as a row or longer than the tile.
pub fn Scene.with_idle_limits(self, seed: u64) -> Scene {
  var rng = random.new(seed ^ 0x1D1E), scene = copy self
  for edit ink in scene.printer.inks {
    if @printer.inks.size > 1 and rng.below(4) == 0 { continue }
    ink.idle_limit = u16(rng.between(1, one_of(edit rng, [2, 8, 8, 30, 30, 500])))
  }

  scene
}

// Tries it as it is, and with idle limits.
pub fn Scene.perhaps_idle(self, seed: u64) -> Scene {
  if each(false, true) { @with_idle_limits(seed) } else { self }
}

// Each ink has a flat tone of at most `darkest`. The last band of rows is usually unfinished.
pub fn flat_scene(edit rng: random.Rng, printer: Printer, width: Size, darkest: Int) -> Scene {
  rows = rng.between(200, 400)
  tones = printer.inks.map(_ => List.filled(rows, List.filled(width, u8(rng.between(0, darkest)))))
  Scene { printer, width, rows, tones }
}

// Draws a flat, fading or grainy rectangle somewhere in these rows. It may be cut into bars.
pub fn Scene.add_figure(edit self, edit rng: random.Rng, from: Size, to: Size) {
  top = rng.between(from, (from + to) / 2)
  end = rng.between((top + to) / 2, to)
  left = rng.below(@width) / 2
  right = @width - rng.below(@width) / 2
  (height, gap) = (rng.between(1, 40), one_of(edit rng, [0, 0, 3, 30]))
  (fade, grain) = (one_of(edit rng, [0, 0, 150]), one_of(edit rng, [0, 0, 60]))
  for edit plane in @tones {
    tone = rng.between(0, 255)
    for row in top..end {
      if (row - top) % (height + gap) >= height { continue }
      for x in left..right {
        lighter = fade * (row - top) / (end - top) + rng.between(0, grain)
        plane[row][x] = u8(max(tone - lighter, 0))
      }
    }
  }
}

// It has up to six inks, whose drops often crowd each other under its limit.
pub fn any_printer(edit rng: random.Rng, width: Size) -> Printer {
  inks = List.filled_by(rng.between(1, 6), _ => any_ink(edit rng, width))
  solid = inks.sum(ink => 255 * Int(ink.tone_femtoliters))
  Printer {
    inks,
    limit_femtoliters: u32(max(solid * rng.between(15, 80) / 100, 70_000)),
    reach: u8(rng.between(0, 4)),
    tolerance_percent: u8(rng.between(0, one_of(edit rng, [0, 10, 30, 99]))),
  }
}

// Its drops are unevenly spaced, and its heads overlap by any amount that's allowed.
fn any_ink(edit rng: random.Rng, width: Size) -> Ink {
  count = one_of(edit rng, [1, 2, 3, 3, 4, 7, 15])
  sizes = rng.sample(List.filled_by(90, i => u16(i + 5)), count).sorted()
  margin = rng.between(0, 3)
  var heads = List<Head>(), end = -margin, unshared = 0
  while end < width {
    strengths = List.filled_by(rng.between(1, 10), _ => any_strength(edit rng))
    overlap = rng.between(0, min(unshared, strengths.size))
    unshared = strengths.size - overlap
    end += unshared
    heads.push(Head { overlap: u32(overlap), strengths })
  }

  // A solid tone asks for about the largest drop.
  tone_femtoliters = u16(Int(sizes[count - 1]) * rng.between(3000, 4500) / 1000)
  Ink { drop_picoliters: sizes, tone_femtoliters, margin: u32(margin), heads }
}

fn any_strength(edit rng: random.Rng) -> u16 {
  u16(match rng.below(20) {
    0 | 1 => 0
    2 | 3 => rng.between(1, 999)
    4 => rng.between(1001, 2000)
    5..=9 => rng.between(900, 1100)
    else => 1000
  })
}

fn one_of(edit rng: random.Rng, choices: [Int]) -> Int { choices[rng.below(choices.size)] }
