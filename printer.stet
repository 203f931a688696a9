// The caller's description of a printer, and what makes one unusable.

// A firing code has four bits, and 0 means no drop.
export const max_drop_sizes = 15

// The most columns, inks, heads for an ink or nozzles in a head. Up to this, a row's totals fit in
// 64 bits. A tile that's so wide would take over 20 GB for each ink.
export const max_count = 100_000_000

// One print head, whose nozzles are a column apart.
pub data Head {
  // How many of its first nozzles print the same columns as the last ones of the head before it.
  // This is 0 for an ink's first head.
  overlap: u32,
  // Each nozzle's measured strength, from left to right, in thousandths of a normal nozzle's.
  // A dead nozzle has 0.
  strengths: List<u16>,
}

// One of the inks that together replace another.
pub data StandIn {
  // Its index in the printer's inks.
  ink: Int,
  // How many femtoliters of it go into replacing 100 of the other, from 1 to 1,000.
  percent: Int,
}

// One ink, and the row of heads that prints it.
pub data Ink {
  // The drops that a normal nozzle fires, smallest first. Firing code 1 means the first of them.
  drop_picoliters: List<u16>,
  // A spot whose tone is t asks for t times this much ink. A picoliter is 1,000 femtoliters.
  tone_femtoliters: u16,
  // How many columns the first head starts to the left of the tile.
  margin: u32,
  // From left to right. They have to reach the tile's right edge, and may go past it.
  heads: List<Head>,
  // The other inks that replace what can't be shifted of this one. If it's empty, none do.
  mix: List<StandIn> = [],
  // A nozzle that has fired nothing for this many rows fires as soon as it can, so that it doesn't
  // dry. If it's 0, there's no limit.
  idle_limit: u16 = 0,
}

pub data Printer {
  inks: List<Ink>,
  // The most that one spot may receive, of all inks together.
  limit_femtoliters: u32,
  // How many columns to either side a nozzle's ink may be shifted. That's about as far as a drop
  // spreads in the glaze, which is usually 1 or 2. With 0, nothing is shifted.
  reach: u8,
  // A column is listed as a stripe where it lacks more than this much of its ink, from 0 to 99.
  // Where it's asked for more than it can lay, that loss and what's crowded out are added up.
  tolerance_percent: u8,
}

pub data HeadId { ink: Int, head: Int }

// Why a job can't begin. A number is the index of the ink that's at fault.
pub type BadSetup =
  | no_width
  | no_inks
  | zero_limit
  | bad_tolerance
  | zero_tone(Int)
  | bad_drop_sizes(Int)
  | empty_head(HeadId)
  | bad_overlap(HeadId)
  | tile_not_covered(Int)
  | too_large
  | bad_mix(Int)

// Says what's wrong, for the operator to read.
export fn BadSetup.message(self) -> Text {
  match self {
    :no_width => "the tile has to be at least one column wide"
    :no_inks => "the printer has no inks"
    :zero_limit => "the ink limit is 0"
    :bad_tolerance => "the tolerance has to be under 100 percent"
    :zero_tone(ink) => "ink {ink} has a tone_femtoliters of 0"
    :bad_drop_sizes(ink) => "ink {ink} needs 1 to {max_drop_sizes} rising drop sizes, above 0"
    :empty_head(id) => "head {id.head} of ink {id.ink} has no nozzles"
    :bad_overlap(id) => "head {id.head} of ink {id.ink} has too large an overlap"
    :tile_not_covered(ink) => "the heads of ink {ink} don't reach the tile's right edge"
    :too_large => "there are over {max_count} columns, inks, heads or nozzles in a head"
    :bad_mix(ink) => "the mix of ink {ink} has to name other inks, once each, at 1 to 1000 percent"
  }
}

// The column just after the last nozzle of the first `count` heads.
pub spec fn Ink.end_of(self, count: Int) -> Int {
  require 0 <= count <= @heads.size

  @heads[..count].sum(head => head.strengths.size - head.overlap) - @margin
}

pub spec fn Ink.start_of(self, head: Int) -> Int {
  require 0 <= head < @heads.size

  @end_of(head) - @heads[head].overlap
}

pub spec fn Ink.has_nozzle_over(self, head: Int, x: Int) -> Bool {
  0 <= head < @heads.size and 0 <= x - @start_of(head) < @heads[head].strengths.size
}

// The overlap lies inside this head and the one before it, and is clear of any earlier head.
pub spec fn Ink.has_sound_overlap(self, head: Int) -> Bool {
  require 0 <= head < @heads.size

  @heads[head].overlap <= @heads[head].strengths.size
    and @start_of(head) >= @end_of(max(head - 1, 0))
}

pub spec fn Ink.has_sound_drops(self) -> Bool {
  1 <= @drop_picoliters.size <= 15 and every i, drop in @drop_picoliters {
    drop > if i == 0 { 0 } else { @drop_picoliters[i - 1] }
  }
}

pub spec fn Ink.is_too_large(self) -> Bool {
  @heads.size > max_count or any head in @heads { head.strengths.size > max_count }
}

pub spec fn Ink.has_sound_heads(self, width: Int) -> Bool {
  not @is_too_large()
    and @end_of(@heads.size) >= width
    and every index, head in @heads { head.strengths.size > 0 and @has_sound_overlap(index) }
}

pub spec fn Ink.can_print(self, width: Int) -> Bool {
  @tone_femtoliters > 0 and @has_sound_drops() and @has_sound_heads(width)
}

// It names other inks than its owner, each once, and each with a percentage that's in range.
pub spec fn is_mix(mix: [StandIn], owner: Int, inks: Int) -> Bool {
  every i, stand_in in mix {
    0 <= stand_in.ink < inks
      and stand_in.ink != owner
      and 1 <= stand_in.percent <= 1000
      and every earlier in mix[..i] { earlier.ink != stand_in.ink }
  }
}

pub spec fn Printer.can_print(self, width: Int) -> Bool {
  0 < width <= max_count
    and 0 < @inks.size <= max_count
    and @limit_femtoliters > 0
    and @tolerance_percent < 100
    and every index, ink in @inks { ink.can_print(width) and is_mix(ink.mix, index, @inks.size) }
}

// The printer really has this fault, at the ink and the head that it names.
pub spec fn Printer.has_fault(self, fault: BadSetup, width: Int) -> Bool {
  match fault {
    :no_width => width <= 0
    :no_inks => @inks.size == 0
    :zero_limit => @limit_femtoliters == 0
    :bad_tolerance => @tolerance_percent >= 100
    :zero_tone(index) => @inks.get(index) is some(ink) and ink.tone_femtoliters == 0
    :bad_drop_sizes(index) => @inks.get(index) is some(ink) and not ink.has_sound_drops()
    :empty_head(id) => @inks.get(id.ink) is some(ink) and ink.is_empty_head(id.head)
    :bad_overlap(id) => @inks.get(id.ink) is some(ink) and ink.is_bad_overlap(id.head)
    :tile_not_covered(index) => @inks.get(index) is some(ink) and ink.end_of(ink.heads.size) < width
    :too_large => max(width, @inks.size) > max_count or any ink in @inks { ink.is_too_large() }
    :bad_mix(index) => @inks.get(index) is some(ink) and not is_mix(ink.mix, index, @inks.size)
  }
}

spec fn Ink.is_empty_head(self, head: Int) -> Bool {
  0 <= head < @heads.size and @heads[head].strengths.size == 0
}

spec fn Ink.is_bad_overlap(self, head: Int) -> Bool {
  0 <= head < @heads.size and not @has_sound_overlap(head)
}

// Fails unless this printer can print a tile that's `width` columns wide.
pub fn Printer.check(self, width: Int) fails BadSetup {
  claim succeeds == @can_print(width)
  claim if fails fault { @has_fault(fault, width) }

  if width < 1 { fail :no_width }
  if @inks.is_empty() { fail :no_inks }

  // C leaves a forgotten field at 0, and a limit or a tone of 0 would print blank tiles.
  if @limit_femtoliters == 0 { fail :zero_limit }

  // A tolerance of 100 would pass a column that has no ink at all.
  if @tolerance_percent >= 100 { fail :bad_tolerance }

  for index, ink in @inks {
    if ink.tone_femtoliters == 0 { fail :zero_tone(index) }
    if not are_drop_sizes(ink.drop_picoliters) { fail :bad_drop_sizes(index) }
    check_heads(ink, index, width)
    if not are_stand_ins(ink.mix, index, @inks.size) { fail :bad_mix(index) }
  }

  if max(width, @inks.size) > max_count { fail :too_large }
}

fn are_drop_sizes(drops: [u16]) -> Bool {
  1 <= drops.size <= max_drop_sizes
    and drops[0] > 0
    and every i in 1..drops.size { drops[i - 1] < drops[i] }
}

fn are_stand_ins(mix: [StandIn], owner: Int, inks: Int) -> Bool {
  claim result == is_mix(mix, owner, inks)

  var named = Set<Int>()
  for index, StandIn { ink, percent } in mix {
    invariant every other: Int {
      named.has(other) == mix[..index].any(each => each.ink == other)
    }

    if not 0 <= ink < inks or ink == owner or named.has(ink) { return false }
    if not 1 <= percent <= 1000 { return false }
    named.add(ink)
  }

  true
}

fn check_heads(ink: Ink, ink_index: Int, width: Int) fails BadSetup {
  claim succeeds == ink.has_sound_heads(width)
  claim if fails fault {
    match fault {
      :empty_head(id) => id.ink == ink_index and ink.is_empty_head(id.head)
      :bad_overlap(id) => id.ink == ink_index and ink.is_bad_overlap(id.head)
      :tile_not_covered(index) => index == ink_index and ink.end_of(ink.heads.size) < width
      :too_large => ink.is_too_large()
      else => false
    }
  }

  if ink.heads.size > max_count { fail :too_large }

  // An overlap may only use nozzles that aren't in another, so a column has at most two.
  var end = -Int(ink.margin), unshared = 0
  for index, head in ink.heads {
    invariant end == ink.end_of(index) and unshared == end - ink.end_of(max(index - 1, 0))

    id = HeadId { ink: ink_index, head: index }
    if head.strengths.size > max_count { fail :too_large }
    if head.strengths.is_empty() { fail :empty_head(id) }
    if head.overlap > min(unshared, head.strengths.size) { fail :bad_overlap(id) }

    unshared = head.strengths.size - head.overlap
    end += unshared
  }

  if end < width { fail :tile_not_covered(ink_index) }
}
