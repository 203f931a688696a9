// Finds the two drops that each spot of a row may choose between. That doesn't depend on what the
// other spots choose, so it's done for the whole row at once, with vector instructions. They're
// narrowed later, to the room that the other inks' drops have left.

import ./bar { Bar, Code, DropTable, strength_over }
import ./wakes { Wake, wake_at }

// Each list has an item for each column. Volumes are in femtoliters, at the nozzle's own strength,
// which is what evens out a weak one.
pub data Options {
  // The nozzle whose turn it is. Only one of an ink's heads fires at a spot, even in an overlap.
  heads: List<u32>,
  strengths: List<u16>,
  // The largest drop that's within the aim, and its code. Once it's narrowed, it fits the room
  // too.
  smaller: List<u32>,
  codes: List<Code>,
  // The next drop up, or the same one if that doesn't fit the room. Any other would be grainier.
  larger: List<u32>,
  // The larger drop is chosen if more than this is due.
  thresholds: List<u32>,
}

// A spot's two drops are ones that its nozzle has. There are none if it's bare, or if its nozzle is
// dead.
pub spec fn are_options(
  drops: DropTable,
  strength: Int,
  aim: Int,
  code: Int,
  smaller: Int,
  larger: Int,
) -> Bool {
  0 <= code <= drops.last_code
    and smaller == drops.picoliters[code] * strength
    and (larger == smaller
      or (code < drops.last_code and larger == drops.picoliters[code + 1] * strength))
    and smaller <= larger
    and ((aim > 0 and strength > 0) or (code == 0 and larger == smaller))
}

// Each spot has two drops of the nozzle whose turn it is.
pub spec fn Options.are_for(self, bar: Bar, aims: [u32]) -> Bool {
  @has_width(aims.size) and every x, aim in aims {
    @strengths[x] == strength_over(bar.heads, @heads[x], x)
      and are_options(bar.drops, @strengths[x], aim, @codes[x], @smaller[x], @larger[x])
  }
}

pub spec fn Options.has_width(self, width: Int) -> Bool {
  @heads.size == width
    and @strengths.size == width
    and @smaller.size == width
    and @codes.size == width
    and @larger.size == width
    and @thresholds.size == width
}

pub fn Options.new(width: Size) -> Options {
  claim result.has_width(width)

  Options {
    heads: List.filled(width, u32(0)),
    strengths: List.filled(width, u16(0)),
    smaller: List.filled(width, u32(0)),
    codes: List<Code>.filled(width, 0),
    larger: List.filled(width, u32(0)),
    thresholds: List.filled(width, u32(0)),
  }
}

// The plan says whose turn each spot is, unless one of the `wakes` takes it. The drops are the ones
// around its aim. `ink` only varies the pattern, so that inks with the same artwork don't land on
// the same spots.
pub fn Options.find(
  edit self,
  bar: Bar,
  planned: [u32],
  aims: [u32],
  wakes: [Wake],
  row: Size,
  ink: Size,
) {
  proved require @has_width(bar.columns.size) and planned.size == bar.columns.size
  proved require aims.size == planned.size and wakes.size <= planned.size
  proved require every x, wake in wakes {
    wake.is_over(bar, bar.columns[x]) and wake.drop <= aims[x]
  }

  claim @are_for(bar, aims)
  claim every x, column in bar.columns {
    if wake_at(wakes, x) > 0 {
      @heads[x] == column.head + Int(wakes[x].is_right)
        and @codes[x] > 0
        and wakes[x].drop == bar.drops.picoliters[1] * @strengths[x]
    } else if planned[x] > column.handover {
      @heads[x] == column.head + Int(column.is_right_larger)
    }
  }

  take_turns(bar, planned, row, edit @heads, edit @strengths)
  for x, wake in wakes {
    if wake.drop == 0 { continue }
    @heads[x] = bar.columns[x].head + u32(Int(wake.is_right))
    @strengths[x] = bar.columns[x].strength(wake.is_right)
  }

  find_drops(bar.drops, @strengths, aims, edit @codes, edit @smaller, edit @larger)

  // A spot that's paler than the smallest drop would never have had a larger one.
  for x, wake in wakes {
    if planned[x] < wake.drop { @larger[x] = @smaller[x] }
  }

  set_thresholds(@smaller, @larger, row, ink, edit @thresholds)
}

// Leaves the spots from column `left` up to `right` only the drops that fit. Each may use its
// `room`, and what its own wake has taken of that, which is in `wake_drops`.
pub inline fn Options.narrow(
  edit self,
  bar: Bar,
  aims: [u32],
  room: [u32],
  wake_drops: [u32],
  left: Size,
  right: Size,
) {
  require @smaller.size == room.size,
    @larger.size == room.size,
    wake_drops.size == room.size,
    right <= room.size
  proved require @are_for(bar, aims) and aims.size == room.size
  claim @are_for(bar, aims) and @heads == old @heads and @strengths == old @strengths
  claim every x in 0..room.size {
    if left <= x < right {
      @larger[x] <= room[x] + wake_drops[x]
        and (@codes[x] > 0
          or (old @codes)[x] == 0
          or bar.drops.picoliters[1] * @strengths[x] > wake_drops[x])
    } else {
      @codes[x] == (old @codes)[x]
        and @smaller[x] == (old @smaller)[x]
        and @larger[x] == (old @larger)[x]
    }
  }

  for x in left..right {
    most = Int(room[x]) + wake_drops[x]
    var smaller = @smaller[x]
    if smaller > most {
      @codes[x] = code_within(bar.drops, @strengths[x], @codes[x], most)
      smaller = u32(bar.drops.picoliters[@codes[x]]) * @strengths[x]
      @smaller[x] = smaller
    }

    larger = @larger[x]
    @larger[x] = if larger > most { smaller } else { larger }
  }
}

// Returns the code of the largest drop that's no more than `most`, given one that's too large.
inline fn code_within(drops: DropTable, strength: u16, too_large: Code, most: Int) -> Code {
  proved require drops.picoliters[0] == 0 and 0 <= most < drops.picoliters[too_large] * strength
  claim result < too_large
  claim drops.picoliters[result] * strength <= most < drops.picoliters[result + 1] * strength

  var code = too_large - 1
  while u32(drops.picoliters[code]) * strength > most { code -= 1 }

  code
}

// The steps here, the fractions of the roots of 2 and 3, are unrelated to the thresholds' steps, so
// neither head of an overlap gets more than its share of the larger drops.
fn take_turns(bar: Bar, planned: [u32], row: Size, edit heads: [u32], edit strengths: [u16]) {
  require heads.size == bar.columns.size, strengths.size == bar.columns.size
  require planned.size == bar.columns.size
  claim every x in 0..heads.size { strengths[x] == strength_over(bar.heads, heads[x], x) }
  claim bar.has_handed_over(planned, heads)

  for x, column in bar.columns {
    turn = u16((u32.wrap(x) *% 0xBB67_AE85 +% u32.wrap(row) *% 0x6A09_E667) >> 16)
    is_right = column.is_right_turn(turn, planned[x])
    heads[x] = column.head + u32(Int(is_right))
    strengths[x] = if is_right { column.right } else { column.left }
  }
}

simd fn find_drops(
  drops: DropTable,
  strengths: [u16],
  aims: [u32],
  edit codes: [Code],
  edit smaller: [u32],
  edit larger: [u32],
) {
  require aims.size == strengths.size, codes.size == strengths.size
  require smaller.size == strengths.size, larger.size == strengths.size
  proved require drops.picoliters[0] == 0 and drops.are_rising()
  proved require drops.last_code > 0 or drops.picoliters[1] == 0
  claim every x in 0..strengths.size {
    are_options(drops, strengths[x], aims[x], codes[x], smaller[x], larger[x])
  }

  claim every x, strength in strengths {
    if 0 < drops.picoliters[1] * strength <= aims[x] { codes[x] > 0 }
  }

  // A pass for each drop size is faster than a search, which has to look a size up in every step.
  codes.fill(0)
  for code in 1..Int(drops.last_code) + 1 {
    size = u32(drops.picoliters[code])
    for x, strength in strengths {
      codes[x] = if (strength > 0) & (size * strength <= aims[x]) { u8(code) } else { codes[x] }
    }
  }

  sizes = drops.picoliters
  for x, strength in strengths {
    top = if aims[x] == 0 { 0 } else { u32(drops.last_code) }
    code = u32(codes[x])
    smaller[x] = u32(sizes[code]) * strength
    larger[x] = u32(sizes[min(code + 1, top)]) * strength
  }
}

// With a fixed threshold, a pale area would start late and a pale hairline would never print.
// These are spread evenly over any small patch, by Roberts' R2 sequence.
simd fn set_thresholds(
  smaller: [u32],
  larger: [u32],
  row: Size,
  ink: Size,
  edit thresholds: [u32],
) {
  require larger.size == smaller.size, thresholds.size == smaller.size
  proved require every x in 0..smaller.size { smaller[x] <= larger[x] }

  start = u32.wrap(row) *% 0x91E1_0DA5 +% u32.wrap(ink) *% 0x9E37_79B9
  for x in 0..smaller.size {
    fraction = (start +% u32.wrap(x) *% 0xC13F_A9A9) >> 16
    thresholds[x] = smaller[x] + u32((u64(larger[x] - smaller[x]) * fraction) >> 16)
  }
}
