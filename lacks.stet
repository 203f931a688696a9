// Works out what a column really lacks, from its own drops and those of the neighbors and stand-ins
// that took its ink. Drops only average their plan, so this is done for a band of rows at a time.

import ./sideways { Move, Shortfall, are_moves }
import ./totals { total_of }

// A column that was asked for more than it could lay, somewhere in a band.
pub data Lack {
  column: Size,
  // All that it asked for in the band, after the limit.
  own: Int,
  // The part of that which wasn't replaced, and which nobody laid. It's negative if chance laid too
  // much.
  missing: Int,
  // The part that was replaced, and that its stand-ins didn't hide. That may be negative too.
  unhidden: Int,
  // Some of its ink found no place, or was planned for a spot where no drop that large would fit.
  is_squeezed: Bool,
}

// What stand-ins have laid for one column of another ink in a band, beyond their own amounts.
pub data Cover {
  laid: Int = 0,
  // One of them was squeezed there.
  is_squeezed: Bool = false,
}

// What an ink's stand-ins have done for it in a band.
pub data Covers {
  // Their percentages, and their allowances for chance, each added up.
  percent: MixPercent = 100,
  allowance: Int = 0,
  columns: Map<Size, Cover> = Map(),
}

pub type MixPercent = Int where it > 0

// Returns how much of the ink is hidden by this much of its stand-ins. The parts count together.
pub fn Covers.hidden_by(self, amount: Int) -> Int { total_of(i128(amount) * 100 / @percent) }

// The most that the stand-ins' chance adds to the ink's own allowance.
pub fn Covers.mix_allowance(self) -> Int { @hidden_by(@allowance) }

// What a column has taken from its neighbors in this band, and the extra that it has laid for them.
data Help { taken: Int = 0, extra: Int = 0 }

// The shifting and replacing of one ink in the current band.
pub type Ledger {
  // A neighbor that's farther behind than this is crowded, and its later drops won't catch up.
  max_debt: Int,
  moves: List<Move> = [],
  // What it has planned in place of other inks, by their indexes and then the column.
  parts: Map<Size, Map<Size, Int>> = Map(),
  // These have an item for each column. `cut` is all that was taken out of its plan, and
  // `replaced` is part of that.
  pub readonly cut: List<Int>,
  replaced: List<Int>,
  // Some of its ink found no place. As the band ends, that includes ink that it shifted to a column
  // which was short or squeezed.
  is_short: List<Bool>,
  help: List<Help>,
  // Its total in `parts`.
  stood_in: List<Int>,
  // How far its drops are behind its own amounts, from earlier bands. It has to catch up before it
  // hides any ink, or its lucky bands would count and its unlucky ones wouldn't.
  debts: List<Int>,
}
  claim @is_short.size == @width() and @help.size == @width() and @debts.size == @width()
  claim @replaced.size == @width() and @stood_in.size == @width()
  claim every amount in @stood_in { amount >= 0 }
  claim every _, columns in @parts, x, part in columns { x < @width() and 0 < part <= @stood_in[x] }
  claim are_moves(@moves, @width(), 255) and is_help_for(@help, @moves)

pub spec fn Ledger.width(self) -> Int { @cut.size }

spec fn taken_by(moves: [Move], x: Int) -> Int {
  claim result >= 0

  moves.sum(move => if move.to == x { Int(move.amount) } else { 0 })
}

spec fn is_help_for(help: [Help], moves: [Move]) -> Bool {
  every x, each in help { each.taken == taken_by(moves, x) and each.extra >= 0 }
}

// `step` is the most that two successive drop sizes differ by.
pub fn Ledger.new(width: Size, step: u32) -> Ledger {
  claim result.width() == width and every cut in result.cut { cut == 0 }

  Ledger {
    max_debt: 2 * Int(step),
    cut: List.filled(width, 0),
    replaced: List.filled(width, 0),
    is_short: List.filled(width, false),
    help: List.filled(width, Help {}),
    stood_in: List.filled(width, 0),
    debts: List.filled(width, 0),
  }
}

pub fn Ledger.note_shortfall(edit self, shortfall: Shortfall, replaced: u32) {
  proved require shortfall.column < @width()
  claim @width() == (old self).width()
  claim every x, cut in @cut { cut == (old @cut)[x] or x == shortfall.column }

  x = shortfall.column
  @cut[x] = total_of(@cut[x] + shortfall.missing)
  @replaced[x] = total_of(@replaced[x] + replaced)
  if replaced < shortfall.missing { @is_short[x] = true }
}

pub fn Ledger.note_moves(edit self, moves: [Move]) {
  proved require are_moves(moves, @width(), 255)
  claim @width() == (old self).width()
  claim every x, cut in @cut {
    cut == (old @cut)[x] or any move in moves { move.from == x }
  }

  @moves.extend(moves)
  for index, move in moves {
    invariant is_help_for(@help, old @moves + moves[..index])

    @cut[move.from] = total_of(@cut[move.from] + move.amount)
    @help[move.to].taken = total_of(@help[move.to].taken + move.amount)
  }
}

// Notes that column x has planned this much in place of the ink `owner`.
pub fn Ledger.note_part(edit self, owner: Size, x: Size, amount: u32) {
  proved require x < @width() and amount > 0
  claim @cut == old @cut

  @stood_in[x] = total_of(@stood_in[x] + amount)
  @parts.get_or_insert(owner, Map()).get_or_insert(x, 0) += amount
}

// Adds the share of each column's extra that was laid for the ink `owner`, given each column's
// total plan and drops in a band that's about to end, and whether it was squeezed.
pub fn Ledger.add_covers(
  self,
  owner: Size,
  planned: [Int],
  placed: [Int],
  is_squeezed: [Bool],
  edit covers: Map<Size, Cover>,
) {
  proved require planned.size == @width() and placed.size == @width()
  proved require is_squeezed.size == @width()

  parts = @parts.get(owner) else return
  for x, part in parts {
    taken = total_of(@help[x].taken + @stood_in[x])
    ahead = lead_of(total_of(planned[x] - taken), placed[x], @debts[x])
    edit cover = covers.get_or_insert(x, Cover {})
    cover.laid = total_of(cover.laid + share_of(max(ahead, 0), part, taken))
    if is_squeezed[x] or @is_short[x] { cover.is_squeezed = true }
  }
}

// How far a column's drops are ahead of its own amounts, once it has paid its debt.
fn lead_of(own: Int, placed: Int, debt: Int) -> Int { total_of(placed - own - debt) }

// An extra is divided in proportion to what was taken.
fn share_of(extra: Int, part: Int, taken: Int) -> Int {
  proved require extra >= 0 and 0 <= part <= taken and taken > 0
  claim 0 <= result <= extra

  Int(i128(extra) * part / taken)
}

// Ends a band, given each column's total plan and drops, and whether it was squeezed. It takes what
// each column did for others out of those totals, and counts the drops for the columns that the ink
// came from.
pub fn Ledger.end_band(
  edit self,
  edit planned: [Int],
  edit placed: [Int],
  is_squeezed: [Bool],
  covers: Covers,
) -> List<Lack> {
  proved require planned.size == @width() and placed.size == @width()
  proved require is_squeezed.size == @width()
  claim @width() == (old self).width() and every cut in @cut { cut == 0 }
  claim every lack in result { lack.column < @width() and (old @cut)[lack.column] != 0 }

  for x, edit help in @help {
    taken = total_of(help.taken + @stood_in[x])
    if taken == 0 { continue }
    planned[x] = total_of(planned[x] - taken)
    ahead = lead_of(planned[x], placed[x], @debts[x])
    extra = max(ahead, 0)
    @debts[x] = min(total_of(extra - ahead), @max_debt)

    // This is in the other inks' covers, so it can't count here too.
    for_other_inks = share_of(extra, @stood_in[x], taken)
    placed[x] = total_of(placed[x] - for_other_inks)
    help.extra = extra - for_other_inks
  }

  divide_extras(@moves, edit @help, edit placed)
  for move in @moves {
    if is_squeezed[move.to] or @is_short[move.to] { @is_short[move.from] = true }
  }

  var lacks = List<Lack>()
  for column, edit cut in @cut {
    if cut == 0 { continue }
    own = total_of(planned[column] + cut)
    missing = total_of(own - placed[column] - @replaced[column])
    cover = covers.columns.get(column) else Cover {}
    unhidden = total_of(@replaced[column] - covers.hidden_by(cover.laid))
    had_no_room = @is_short[column] or is_squeezed[column] or cover.is_squeezed
    lacks.push(Lack { column, own, missing, unhidden, is_squeezed: had_no_room })
    cut = 0
  }

  @moves.clear()
  @parts.clear()
  @replaced.fill(0)
  @stood_in.fill(0)
  @is_short.fill(false)
  lacks
}

// Counts each neighbor's extra for the columns that it took ink from, in proportion to what it took
// from each. That uses up all of `help`, so rounding loses nothing.
fn divide_extras(moves: [Move], edit help: [Help], edit placed: [Int]) {
  proved require placed.size == help.size and are_moves(moves, help.size, 255)
  proved require is_help_for(help, moves)
  claim is_help_for(help, [])

  // No ink counts twice.
  claim placed.sum() == (old placed).sum()

  for index, move in moves {
    invariant is_help_for(help, moves[index..])

    Help { taken, extra } = help[move.to]
    share = share_of(extra, move.amount, taken)
    help[move.to] = Help { taken: taken - move.amount, extra: extra - share }
    placed[move.to] = total_of(placed[move.to] - share)
    placed[move.from] = total_of(placed[move.from] + share)
  }
}
