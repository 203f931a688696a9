// One ink's part of a job, from its tones to its drops, with an account of where the ink went.

part specs/channel, proofs/channel

import ./bar { Bar, Code, strength_over }
import ./diffusion { Diffusion, goes_right }
import ./lacks { Covers }
import ./limit { Scale, scaled }
import ./options { Options }
import ./packing { code_at }
import ./printer { Ink, Printer, max_count }
import ./sideways {
  Move, Shortfall, are_capacities, are_hemmed_in, are_parts_of, are_shortfalls, capacities_of,
  is_paid_from, keeps_bare, keeps_own, shift_row, total_missing,
}
import ./specs/bands { Row }
import ./totals { total_of }
import ./wakes { Bid, Wake, are_from, wake_at }
import ./watch { Watch, band_rows, spots_in }
import ./wetting { Wetting }

// Where one ink has gone, in femtoliters. `requested` is always `placed + remainder`.
pub data Balance {
  // All that the artwork asked for.
  requested: Int,
  // All of the drops, at their nozzles' measured strengths.
  placed: Int,
  // This is negative if more was placed than requested.
  remainder: Int,
  // The part of the remainder that was removed from spots that asked for more than the limit.
  over_limit: Int,
  // The part that was too much for its own nozzles, and that neither their neighbors nor its
  // stand-ins had room for.
  unshifted: Int,
  // The part that couldn't be shifted, and was replaced by its mix.
  replaced: Int,
  // How much of it was planned to stand in for other inks. That isn't part of `requested`, so it
  // lowers the remainder.
  stood_in: Int,
}

pub type Channel {
  pub readonly bar: Bar,
  pub readonly diffusion: Diffusion,
  pub readonly options: Options,
  pub readonly watch: Watch,
  pub readonly wetting: Wetting,
  pub readonly tone_femtoliters: u16,
  pub readonly capacities: List<u32>,
  // What each spot of the current row asks for after the limit, what it has after shifting, and
  // what it should get once it stands in for other inks.
  pub readonly own: ProofOnly<List<u32>> = proof_only([]),
  pub readonly shifted: ProofOnly<List<u32>> = proof_only([]),
  pub readonly planned: List<u32>,
  // What its drops are chosen for. That's its plan, raised to fit a wake, or lowered to make up
  // for earlier ones.
  pub readonly aims: List<u32>,
  // It had no need of a drop as large as its aim, so it isn't squeezed if none fitted.
  is_excused: List<Bool>,
  // The spots of the current row whose ink couldn't all be shifted, and how much is replaced at
  // each column.
  pub readonly shortfalls: List<Shortfall> = [],
  pub readonly replacing: List<u32>,
  pub readonly requested: Int = 0,
  pub readonly over_limit: Int = 0,
  pub readonly unshifted: Int = 0,
  pub readonly replaced: Int = 0,
  pub readonly stood_in: Int = 0,
  // How much more than its plan the diffusion has been given, to keep nozzles wet.
  pub readonly added: Int = 0,
}
  claim @diffusion.owed.size == @width()
    and @planned.size == @width()
    and @aims.size == @width()
    and @is_excused.size == @width()
    and @capacities.size == @width()
    and @replacing.size == @width()
  claim @options.has_width(@width())
  claim @watch.width() == @width() and @diffusion.max_error == 2 * @watch.step()
  claim @wetting.is_over(@bar)
  claim every x, code in @diffusion.codes {
    is_drop(@bar, @diffusion.heads[x], x, code, @diffusion.volumes[x])
  }

pub spec fn Channel.width(self) -> Int { @bar.columns.size }

pub fn Channel.new(printer: Printer, ink: Ink, index: Size, width: Size) -> Channel {
  proved require 0 < width <= max_count and ink.can_print(width)
  claim result.bar.is_for(ink)
    and result.width() == width
    and result.tone_femtoliters == ink.tone_femtoliters
  claim result.pending() == 0 and result.requested == 0 and result.diffusion.placed == 0
  claim result.over_limit == 0 and result.unshifted == 0
  claim result.replaced == 0 and result.stood_in == 0
  claim result.has_rows(0) and result.watch.tolerance_percent == printer.tolerance_percent
  claim result.bar.has_widest_step(result.watch.step(), printer.limit_femtoliters)
  claim result.watch.short_spots.size == 0 and not result.watch.was_overasked.has(true)
  claim are_capacities(result.capacities, result.bar, printer.limit_femtoliters)
  claim result.bar.hands_over(ink.drop_picoliters, printer.limit_femtoliters)
  claim result.has_idle_limit(ink.idle_limit)
  claim every x in 0..width { result.ink_at(x) == 0 } by { volumes_are_real(result) }

  bar = Bar(ink, width, printer.limit_femtoliters)
  step = bar.widest_step(printer.limit_femtoliters)
  Channel {
    diffusion: Diffusion(width, step),
    options: Options(width),
    capacities: capacities_of(bar, printer.limit_femtoliters),
    watch: Watch(width, printer.tolerance_percent, step, printer.limit_femtoliters),
    wetting: Wetting(bar, ink.idle_limit, step, index),
    bar,
    tone_femtoliters: ink.tone_femtoliters,
    planned: List.filled(width, u32(0)),
    aims: List.filled(width, u32(0)),
    is_excused: List.filled(width, false),
    replacing: List.filled(width, u32(0)),
  }
}

// Adds what each spot asks for to its total of all inks.
pub simd fn Channel.add_request(self, tones: [u8], edit totals: [Int]) {
  require totals.size == tones.size
  proved require every total in totals { total <= 1 << 62 }
  claim every x, tone in tones { totals[x] == (old totals)[x] + tone * @tone_femtoliters }

  // The claim shows that this never wraps. With a guard, it couldn't use vector instructions.
  for x, tone in tones { totals[x] = totals[x] +% Int(u32(tone) * @tone_femtoliters) }
}

// Begins a row, whose plan comes out of each spot's `spare`. What its nozzles can't lay takes no
// room, so that any ink can be shifted there, whichever goes first.
pub simd fn Channel.plan_row(edit self, tones: [u8], scales: [Scale], edit spare: [u32]) {
  require scales.size == tones.size, spare.size == tones.size, @planned.size == tones.size
  require @capacities.size == tones.size
  proved require every x, tone in tones {
    scaled(u32(tone) * @tone_femtoliters, scales[x]) <= spare[x]
  }

  claim @has_planned(tones, old self)
  claim every x, tone in tones {
    @own[x] == scaled(u32(tone) * @tone_femtoliters, scales[x])
      and spare[x] + min(@own[x], @capacities[x]) == (old spare)[x]
  }

  var requested = 0, planned = 0
  for x, tone in tones {
    invariant requested == tones[..x].sum() * @tone_femtoliters and planned == @planned[..x].sum()
    invariant 0 <= planned <= requested <= x << 24

    request = u32(tone) * @tone_femtoliters
    amount = scaled(request, scales[x])
    @planned[x] = amount
    spare[x] -= min(amount, @capacities[x])
    requested += request
    planned += amount
  }

  @own = proof_only(@planned)
  @requested = total_of(@requested + requested)
  @over_limit = total_of(@over_limit + requested - planned)
}

pub fn Channel.shift_row(edit self, edit spare: [u32], reach: u8, row: Size) {
  proved require @planned == @own and spare.size == @width()
  proved require @has_rows(row)
  claim @is_shift_of(old self) and @has_used_room(spare, reach)
  claim is_paid_from(@planned, spare, @own, old spare, @capacities)

  var moves = List<Move>()
  @shortfalls = shift_row(edit @planned, @capacities, edit spare, reach, edit moves)
  @shifted = proof_only(@planned)
  @replacing.fill(0)
  @watch.note_moves(moves, proof_only(@overasked_after(@watch.was_overasked)))
  for shortfall in @shortfalls { @unshifted = total_of(@unshifted + shortfall.missing) }
}

// How much more column x can lay than is planned for it.
pub fn Channel.room_at(self, x: Size) -> Int {
  proved require x < @width()

  Int(@capacities[x]) - @planned[x]
}

// Counts these amounts of each spot's shortfall as replaced.
pub fn Channel.replace(edit self, amounts: [u32]) {
  proved require amounts.size == @width() and are_parts_of(amounts, @shortfalls)
  proved require @is_mixed() and @is_in(@watch.rows) and every amount in @replacing { amount == 0 }
  claim @is_mixing_of(old self) and @replacing == amounts and @planned == old @planned

  total = amounts.sum(amount => Int(amount))
  @replacing.copy_from(amounts)
  @replaced = total_of(@replaced + total)
  @unshifted = total_of(@unshifted - total)
}

// Adds its part of what's replaced of the ink `owner` to each spot's plan, out of that spot's
// `spare`.
pub fn Channel.stand_in(edit self, owner: Size, amounts: [u32], percent: Int, edit spare: [u32]) {
  proved require amounts.size == @width() and spare.size == @width() and 1 <= percent <= 1000
  proved require @is_mixed() and @is_in(@watch.rows)
  proved require every x, amount in amounts {
    amount * percent <= 100 * min(@capacities[x] - @planned[x], spare[x])
  }

  claim @is_mixing_of(old self) and @replacing == old @replacing
  claim every x, amount in amounts {
    @planned[x] == (old @planned)[x] + amount * percent / 100
      and spare[x] == (old spare)[x] - amount * percent / 100
  }

  for x, amount in amounts {
    if amount * percent < 100 { continue }
    part = u32(amount * percent / 100)
    @planned[x] += part
    spare[x] -= part
    @stood_in = total_of(@stood_in + part)
    @watch.note_part(owner, x, part)
  }
}

// Adds a bid for each nozzle that would fire a wake in this row if it had room.
pub fn Channel.add_bids(self, tones: [u8], row: Size, ink: Size, edit bids: List<Bid>) {
  proved require tones.size == @width()
  claim every bid in old bids { bids.has(bid) }
  claim every bid in bids {
    (old bids).has(bid) or (bid.ink == ink and @may_bid(bid, tones, row))
  }

  claim @has_bids(bids, ink, tones, row)

  @wetting.add_bids(@bar, tones, @planned, @diffusion.owed, row, ink, edit bids)
}

// Takes the wakes that were granted. `room` is what all inks' wakes have left.
pub fn Channel.wake_row(edit self, take wakes: List<Wake>, tones: [u8], room: [u32], row: Size) {
  proved require @is_served_by(wakes, tones, room, row)
  claim @is_waking_of(old self, tones, row) and @leaves(room) and @wetting.wakes == old wakes
  claim every x in 0..room.size { @wake_at(x) == wake_at(old wakes, x) }

  spec offered = range_list(0, room.size).map(x => u32(room[x] + wake_at(wakes, x)))
  @wetting.wake(wakes, proof_only(copy tones), proof_only(offered))
}

// Finds the row's aims and options. Its drops are then chosen a strip at a time, from one side to
// the other.
pub fn Channel.begin_drops(edit self, row: Size, ink: Size) {
  proved require @can_place() and @has_wakes(row)
  claim @is_partway(row) and @has_begun(old self, row) and @width() == (old self).width()
  claim @diffusion.edge == if goes_right(row) { 0 } else { @width() }
  claim every x in 0..@width() { @next_volume_at(x) == (old self).wake_at(x) }

  @added = total_of(@added + @wetting.aim(@bar, @planned, @capacities, edit @aims))
  @options.find(@bar, @planned, @aims, @wetting.wakes, row, ink)
  @diffusion.begin_row(@wetting.wakes, row)
}

// Chooses the drops from column `left` up to `right`, out of each spot's `room`.
pub fn Channel.place_strip(edit self, edit room: [u32], left: Size, right: Size, row: Size) {
  proved require room.size == @width() and left < right <= room.size
  proved require @is_partway(row) and @diffusion.edge == if goes_right(row) { left } else { right }
  proved require every x, free in room { free + @next_volume_at(x) <= u32.max_value() }
  claim @is_partway(row) and @diffusion.edge == if goes_right(row) { right } else { left }
  claim @width() == room.size
  claim every woken: Channel {
    if (old self).has_begun(woken, row) { @has_begun(woken, row) }
  }

  claim every x, free in room {
    free + @next_volume_at(x) == (old room)[x] + (old self).next_volume_at(x)
      and free <= (old room)[x]
  }

  @options.narrow(@bar, @aims, room, @diffusion.next_volumes, left, right)
  @diffusion.place_strip(@options, @aims, edit room, left, right, row)
}

// Fires the row's drops, and tells the watch of them.
pub fn Channel.end_drops(edit self, spare: [u32], row: Size) {
  proved require spare.size == @width() and @is_in(row) and row < 1 << 56 and @can_place()
  proved require @is_partway(row) and @diffusion.edge == if goes_right(row) { @width() } else { 0 }
  claim every woken: Channel {
    if (old self).has_begun(woken, row) { @is_placing_of(woken) and @has_fired_wakes(woken, row) }
  } by {
    volumes_are_real(self)
  }

  claim every x in 0..spare.size { @ink_at(x) == (old self).next_volume_at(x) }

  for index, shortfall in @shortfalls {
    invariant @watch.short_spots
      == old @watch.short_spots + spots_in(row, @shortfalls[..index], @replacing)

    @watch.note_shortfall(shortfall, @replacing[shortfall.column], row)
  }

  @diffusion.end_row(@options)
  @wetting.note_drops(@bar, @diffusion.heads, @diffusion.codes, row)
  @wetting.excuse(@bar, @planned, @aims, @options.larger, row, edit @is_excused)
  @watch.note_options(@aims, @is_excused, @options.larger, spare)
  @watch.note_drops(@planned, @diffusion.volumes, row)
}

pub fn Channel.end_band(edit self, covers: Covers) {
  proved require @watch.is_in_band() and @watch.rows % band_rows == 0
  claim @is_ending_of(old self)

  @watch.end_band(@lags(), covers)
}

// How far each column is behind its plan. One that makes up for a wake only gives up its lead,
// which mustn't be taken for crowding.
pub fn Channel.lags(self) -> List<Int> {
  claim @watch.are_lags(result)

  @wetting.lags(@diffusion.lags, 4 * @diffusion.max_error)
}

pub fn Channel.balance(self) -> Balance {
  claim result.requested == @requested and result.placed == @diffusion.placed
  claim result.over_limit == @over_limit and result.unshifted == @unshifted
  claim result.replaced == @replaced and result.stood_in == @stood_in
  claim result.requested == result.placed + result.remainder + @pending()

  unplanned = total_of(@over_limit + @unshifted + @replaced - @stood_in - @added)
  remainder = total_of(unplanned + @diffusion.abandoned + @diffusion.total_owed())
  Balance {
    requested: @requested,
    placed: @diffusion.placed,
    remainder,
    over_limit: @over_limit,
    unshifted: @unshifted,
    replaced: @replaced,
    stood_in: @stood_in,
  }
}
