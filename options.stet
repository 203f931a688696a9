// Finds the two drops that each spot of a row may choose between. That doesn't depend on what the
// other spots choose, so it's done for the whole row at once, with vector instructions.

import ./bar { Bar, Code, Column, DropTable, strength_over }

// Each list has an item for each column. Volumes are in femtoliters, at the nozzle's own strength,
// which is what evens out a weak one.
pub data Options {
  // The nozzle whose turn it is. Only one of an ink's heads fires at a spot, even in an overlap.
  heads: List<u32>,
  strengths: List<u16>,
  // The largest drop that's within both the plan and the limit, and its code.
  smaller: List<u32>,
  codes: List<Code>,
  // The next drop up, or the same one if that would be over the limit. Any other would be grainier.
  larger: List<u32>,
  // The larger drop is chosen if more than this is due.
  thresholds: List<u32>,
}

// The due nozzle that has to fire at a spot, and its smallest drop. That's 0 if none has to.
pub data Wake { drop: u32 = 0, is_right: Bool = false }

// A spot's two drops are ones that its nozzle has, and that fit. There are none if it's bare, or
// if its nozzle is dead.
pub spec fn are_options(
  drops: DropTable,
  strength: Int,
  planned: Int,
  room: Int,
  code: Int,
  smaller: Int,
  larger: Int,
) -> Bool {
  0 <= code <= drops.last_code
    and smaller == drops.picoliters[code] * strength
    and (larger == smaller
      or (code < drops.last_code and larger == drops.picoliters[code + 1] * strength))
    and smaller <= larger <= room
    and ((planned > 0 and strength > 0) or (code == 0 and larger == smaller))
}

pub spec fn Wake.is_over(self, bar: Bar, column: Column) -> Bool {
  @drop == 0 or @drop == bar.drops.picoliters[1] * column.strength(@is_right)
}

pub spec fn Options.has_width(self, width: Int) -> Bool {
  @heads.size == width
    and @strengths.size == width
    and @smaller.size == width
    and @codes.size == width
    and @larger.size == width
    and @thresholds.size == width
}

pub fn Options.new(width: Size) -> Options {
  claim result.has_width(width)

  Options {
    heads: List.filled(width, u32(0)),
    strengths: List.filled(width, u16(0)),
    smaller: List.filled(width, u32(0)),
    codes: List<Code>.filled(width, 0),
    larger: List.filled(width, u32(0)),
    thresholds: List.filled(width, u32(0)),
  }
}

// `room` is how far each spot is under the limit. `ink` only varies the pattern, so that inks with
// the same artwork don't land on the same spots.
pub fn Options.find(edit self, bar: Bar, planned: [u32], room: [u32], row: Size, ink: Size) {
  proved require @has_width(bar.columns.size)
    and planned.size == bar.columns.size
    and room.size == planned.size
  claim @has_width(bar.columns.size) and bar.has_handed_over(planned, @heads)
  claim every x in 0..planned.size {
    are_options(
      bar.drops,
      strength_over(bar.heads, @heads[x], x),
      planned[x],
      room[x],
      @codes[x],
      @smaller[x],
      @larger[x],
    )
  }

  take_turns(bar, planned, row, edit @heads, edit @strengths)
  find_drops(bar.drops, @strengths, planned, room, edit @codes, edit @smaller, edit @larger)
  set_thresholds(@smaller, @larger, row, ink, edit @thresholds)
}

// The same for an ink with an idle limit. A nozzle in `wakes` takes its partner's turn, and the
// drops are the ones around each spot's aim.
pub fn Options.find_with_wakes(
  edit self,
  bar: Bar,
  planned: [u32],
  wakes: [Wake],
  aims: [u32],
  room: [u32],
  row: Size,
  ink: Size,
) {
  proved require @has_width(bar.columns.size) and planned.size == bar.columns.size
  proved require wakes.size == planned.size and aims.size == planned.size
  proved require room.size == planned.size and every x, wake in wakes {
    wake.is_over(bar, bar.columns[x]) and wake.drop <= min(aims[x], room[x])
  }

  claim @has_width(bar.columns.size)
  claim every x in 0..planned.size {
    are_options(
      bar.drops,
      strength_over(bar.heads, @heads[x], x),
      aims[x],
      room[x],
      @codes[x],
      @smaller[x],
      @larger[x],
    )
  }

  claim every x, column in bar.columns {
    if wakes[x].drop > 0 {
      @heads[x] == column.head + Int(wakes[x].is_right) and @codes[x] > 0
    } else if planned[x] > column.handover {
      @heads[x] == column.head + Int(column.is_right_larger)
    }
  }

  take_turns(bar, planned, row, edit @heads, edit @strengths)
  for x, wake in wakes {
    if wake.drop == 0 { continue }
    @heads[x] = bar.columns[x].head + u32(Int(wake.is_right))
    @strengths[x] = bar.columns[x].strength(wake.is_right)
  }

  find_drops(bar.drops, @strengths, aims, room, edit @codes, edit @smaller, edit @larger)

  // A spot that's paler than the smallest drop would never have had a larger one.
  for x, wake in wakes {
    if planned[x] < wake.drop { @larger[x] = @smaller[x] }
  }

  set_thresholds(@smaller, @larger, row, ink, edit @thresholds)
}

// The steps here, the fractions of the roots of 2 and 3, are unrelated to the thresholds' steps, so
// neither head of an overlap gets more than its share of the larger drops.
fn take_turns(bar: Bar, planned: [u32], row: Size, edit heads: [u32], edit strengths: [u16]) {
  require heads.size == bar.columns.size, strengths.size == bar.columns.size
  require planned.size == bar.columns.size
  claim every x in 0..heads.size { strengths[x] == strength_over(bar.heads, heads[x], x) }
  claim bar.has_handed_over(planned, heads)

  for x, column in bar.columns {
    turn = u16((u32.wrap(x) *% 0xBB67_AE85 +% u32.wrap(row) *% 0x6A09_E667) >> 16)
    is_right = column.is_right_turn(turn, planned[x])
    heads[x] = column.head + u32(Int(is_right))
    strengths[x] = if is_right { column.right } else { column.left }
  }
}

simd fn find_drops(
  drops: DropTable,
  strengths: [u16],
  planned: [u32],
  room: [u32],
  edit codes: [Code],
  edit smaller: [u32],
  edit larger: [u32],
) {
  require planned.size == strengths.size, room.size == strengths.size, codes.size == strengths.size
  require smaller.size == strengths.size, larger.size == strengths.size
  proved require drops.picoliters[0] == 0 and drops.are_rising()
  proved require drops.last_code > 0 or drops.picoliters[1] == 0
  claim every x in 0..strengths.size {
    are_options(drops, strengths[x], planned[x], room[x], codes[x], smaller[x], larger[x])
  }

  claim every x, strength in strengths {
    if 0 < drops.picoliters[1] * strength <= min(planned[x], room[x]) { codes[x] > 0 }
  }

  sizes = drops.picoliters
  last = u32(drops.last_code)
  for x in 0..strengths.size {
    strength = u32(strengths[x])
    top = if planned[x] == 0 or strength == 0 { 0 } else { last }
    most = min(planned[x], room[x])

    // A binary search
    var code: u32 = 0
    code = if code + 8 <= top and u32(sizes[code + 8]) * strength <= most { code + 8 } else { code }
    code = if code + 4 <= top and u32(sizes[code + 4]) * strength <= most { code + 4 } else { code }
    code = if code + 2 <= top and u32(sizes[code + 2]) * strength <= most { code + 2 } else { code }
    code = if code + 1 <= top and u32(sizes[code + 1]) * strength <= most { code + 1 } else { code }

    volume = u32(sizes[code]) * strength
    next = u32(sizes[min(code + 1, top)]) * strength
    codes[x] = u8(code)
    smaller[x] = volume
    larger[x] = if next <= room[x] { next } else { volume }
  }
}

// With a fixed threshold, a pale area would start late and a pale hairline would never print.
// These are spread evenly over any small patch, by Roberts' R2 sequence.
simd fn set_thresholds(
  smaller: [u32],
  larger: [u32],
  row: Size,
  ink: Size,
  edit thresholds: [u32],
) {
  require larger.size == smaller.size, thresholds.size == smaller.size
  proved require every x in 0..smaller.size { smaller[x] <= larger[x] }

  start = u32.wrap(row) *% 0x91E1_0DA5 +% u32.wrap(ink) *% 0x9E37_79B9
  for x in 0..smaller.size {
    fraction = (start +% u32.wrap(x) *% 0xC13F_A9A9) >> 16
    thresholds[x] = smaller[x] + u32((u64(larger[x] - smaller[x]) * fraction) >> 16)
  }
}
