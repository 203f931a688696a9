// The caller's description of a printer, and what makes one unusable.

// A firing code has four bits, and 0 means no drop.
export const max_drop_sizes = 15

// One print head, whose nozzles are a column apart.
pub data Head {
  // How many of its first nozzles print the same columns as the last ones of the head before it.
  // This is 0 for an ink's first head.
  overlap: u32,
  // Each nozzle's measured strength, from left to right, in thousandths of a normal nozzle's.
  // A dead nozzle has 0.
  strengths: List<u16>,
}

// One ink, and the row of heads that prints it.
pub data Ink {
  // The drops that a normal nozzle fires, smallest first. Firing code 1 means the first of them.
  drop_picoliters: List<u16>,
  // A spot whose tone is t asks for t times this much ink. A picoliter is 1,000 femtoliters.
  tone_femtoliters: u16,
  // How many columns the first head starts to the left of the tile.
  margin: u32,
  // From left to right. They have to reach the tile's right edge, and may go past it.
  heads: List<Head>,
}

pub data Printer {
  inks: List<Ink>,
  // The most that one spot may receive, of all inks together.
  limit_femtoliters: u32,
  // How many columns to either side a nozzle's ink may be shifted. That's about as far as a drop
  // spreads in the glaze, which is usually 1 or 2. With 0, nothing is shifted.
  reach: u8,
  // A column is listed as a stripe where it lacks more than this much of its ink, from 0 to 99.
  tolerance_percent: u8,
}

pub data HeadId { ink: Int, head: Int }

// Why a job can't begin. A number is the index of the ink that's at fault.
pub type BadSetup =
  | no_width
  | no_inks
  | zero_limit
  | bad_tolerance
  | zero_tone(Int)
  | bad_drop_sizes(Int)
  | empty_head(HeadId)
  | bad_overlap(HeadId)
  | tile_not_covered(Int)

// Says what's wrong, for the operator to read.
export fn BadSetup.message(self) -> Text {
  match self {
    :no_width => "the tile has to be at least one column wide"
    :no_inks => "the printer has no inks"
    :zero_limit => "the ink limit is 0"
    :bad_tolerance => "the tolerance has to be under 100 percent"
    :zero_tone(ink) => "ink {ink} has a tone_femtoliters of 0"
    :bad_drop_sizes(ink) => "ink {ink} needs 1 to {max_drop_sizes} rising drop sizes, above 0"
    :empty_head(id) => "head {id.head} of ink {id.ink} has no nozzles"
    :bad_overlap(id) => "head {id.head} of ink {id.ink} has too large an overlap"
    :tile_not_covered(ink) => "the heads of ink {ink} don't reach the tile's right edge"
  }
}

// Fails unless this printer can print a tile that's `width` columns wide.
pub fn Printer.check(self, width: Int) fails BadSetup {
  if width < 1 { fail :no_width }
  if @inks.is_empty() { fail :no_inks }

  // C leaves a forgotten field at 0, and a limit or a tone of 0 would print blank tiles.
  if @limit_femtoliters == 0 { fail :zero_limit }

  // A tolerance of 100 would pass a column that has no ink at all.
  if @tolerance_percent >= 100 { fail :bad_tolerance }

  for index, ink in @inks {
    if ink.tone_femtoliters == 0 { fail :zero_tone(index) }
    if not are_drop_sizes(ink.drop_picoliters) { fail :bad_drop_sizes(index) }
    check_heads(ink, index, width)
  }
}

fn are_drop_sizes(drops: [u16]) -> Bool {
  1 <= drops.size <= max_drop_sizes
    and drops[0] > 0
    and every i in 1..drops.size { drops[i - 1] < drops[i] }
}

fn check_heads(ink: Ink, ink_index: Int, width: Int) fails BadSetup {
  // An overlap may only use nozzles that aren't in another, so a column has at most two.
  var end = -Int(ink.margin), unshared = 0
  for index, head in ink.heads {
    id = HeadId { ink: ink_index, head: index }
    if head.strengths.is_empty() { fail :empty_head(id) }
    if head.overlap > min(unshared, head.strengths.size) { fail :bad_overlap(id) }

    unshared = head.strengths.size - head.overlap
    end += unshared
  }

  if end < width { fail :tile_not_covered(ink_index) }
}
