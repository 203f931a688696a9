// Turns a tile's artwork into drop sizes for each nozzle of a single-pass inkjet printer.
//
// A column is a line along the tile's travel, which one nozzle prints, and a row is a line across
// it. A spot is where the two cross.

// A failed check would end the caller's process, so each has to be proved safe.
must only panic explicitly

import ./channel { Balance, Channel, planned_before }
import ./limit { Scale, is_share }
import ./mixing { are_mixes, covers_of, have_parts, replace_inks }
import ./order { DropOrders, shifting_order }
import ./packing { buffer_size, code_in, pack }
import ./printer { BadSetup, Printer, StandIn, max_count }
import ./sideways { are_capacities }
import ./stages {
  Stages, are_asked_for, end_row, have_taken_turns, have_used_room, limit_inks, place_inks,
  request_at, request_of, row_is_printed, row_keeps_its_plan, row_keeps_wet, shift_inks, wake_inks,
}
import ./stripes { Replacement, Stripe, are_in_order }
import ./totals { too_many_rows, too_much_ink }

// Why a call on a job was refused. It has then changed nothing.
pub type BadCall =
  // A row needs one plane for each ink.
  | wrong_plane_count
  // A plane's row needs one tone for each column.
  | wrong_plane_width
  | no_such_head
  // A firing buffer has to be exactly `buffer_size` bytes.
  | wrong_buffer_size

// The preparation of one tile, a row at a time.
pub type Job {
  width: Size,
  limit: u32,
  reach: u8,
  channels: List<Channel>,
  mixes: List<List<StandIn>>,
  rows: Size = 0,
  // These are for the current row. `totals` is what each spot asks for, of all inks together.
  totals: List<Int>,
  scales: List<Scale>,
  // How far each spot's planned amounts are under the limit, and how far its drops are.
  spare: List<u32>,
  room: List<u32>,
  // What `spare` was once all inks were shifted, and before any was replaced.
  shifted_spare: ProofOnly<List<u32>> = proof_only([]),
  drop_orders: DropOrders,
}
  claim every channel in @channels { channel.width() == @width and channel.pending() == 0 }
  claim @channels.size <= max_count and every channel in @channels { channel.has_rows(@rows) }
  claim @totals.size == @width and @scales.size == @width and @drop_orders.inks == @channels.size
  claim @spare.size == @width and @room.size == @width and are_mixes(@mixes, @channels.size)
  // No spot receives more than the total ink limit.
  claim every x in 0..@width { @channels.sum(channel => channel.ink_at(x)) <= @limit }

// Begins a tile that's `width` columns wide. The job keeps its own copy of what it needs.
export fn Job.new(printer: Printer, width: Int) -> Job fails BadSetup {
  claim never panics
  claim succeeds == printer.can_print(width)
  claim if fails fault { printer.has_fault(fault, width) }
  claim if succeeds {
    result.width == width
      and result.limit == printer.limit_femtoliters
      and result.reach == printer.reach
      and result.channels.size == printer.inks.size
      and every ink, channel in result.channels {
        channel.bar.is_for(printer.inks[ink])
          and channel.tone_femtoliters == printer.inks[ink].tone_femtoliters
          and channel.requested == 0
          and channel.diffusion.placed == 0
          and channel.over_limit == 0
          and channel.unshifted == 0
          and channel.replaced == 0
          and channel.stood_in == 0
          and result.mixes[ink] == printer.inks[ink].mix
          and are_capacities(channel.capacities, channel.bar, result.limit)
          and channel.bar.hands_over(printer.inks[ink].drop_picoliters, result.limit)
          and channel.watch.tolerance_percent == printer.tolerance_percent
          and channel.bar.has_widest_step(channel.watch.step(), result.limit)
          and channel.watch.short_spots.size == 0
          and not channel.watch.was_overasked.has(true)
          and channel.watch.history().size == 0
          and channel.has_idle_limit(printer.inks[ink].idle_limit)
      }
  }

  printer.check(width)
  Job {
    width,
    limit: printer.limit_femtoliters,
    reach: printer.reach,
    channels: List.filled_by(printer.inks.size, i => Channel(printer, printer.inks[i], i, width)),
    mixes: printer.inks.map(ink => ink.mix),
    totals: List.filled(width, 0),
    scales: List<Scale>.filled(width, 0),
    spare: List.filled(width, printer.limit_femtoliters),
    room: List.filled(width, printer.limit_femtoliters),
    drop_orders: DropOrders(printer.inks.size),
  }
}

// Chooses the drops for the tile's next row. `planes` has that row of each ink's plane, with a tone
// for each column. A tone of 0 is bare.
export fn Job.add_row(edit self, planes: [[u8]]) fails BadCall {
  claim never panics except [too_much_ink, too_many_rows]
  claim succeeds
    == (planes.size == old @channels.size and every tones in planes { tones.size == old @width })
  claim if fails { identical(self, old self) }
  claim @width == old @width and @limit == old @limit and @reach == old @reach
  claim @channels.size == old @channels.size and @mixes == old @mixes
  claim if succeeds {
    every ink, tones in planes { @channels[ink].has_printed(tones, (old @channels)[ink]) }
  }

  // The limit takes nothing from a spot that's within it, and otherwise takes from each ink alike.
  claim if succeeds {
    every ink, channel in @channels, x in 0..@width {
      is_share(
        channel.own[x],
        request_of(old @channels, planes, ink, x),
        request_at(old @channels, planes, planes.size, x),
        @limit,
      )
    }
  }

  // Ink is only left unshifted, or replaced, if no column within reach has room once all inks are
  // shifted.
  claim if succeeds { have_used_room(@channels, @shifted_spare, @reach, @limit) }

  // Replacing adds just the mixes' parts to the plan, and keeps it within the limit.
  claim if succeeds {
    have_parts(@channels, @mixes, planes.size) and every x in 0..@width {
      planned_before(planes.size, @channels, x) + @spare[x] == @limit
    }
  }

  // A spot gets an ink whose tone is 0 only as a stand-in for one that it asked for and couldn't
  // get.
  claim if succeeds { are_asked_for(@channels, @mixes, planes) }

  // No nozzle is left due in a row where it could have fired.
  claim if succeeds {
    @rows == old @rows + 1
      and (every x, left in @room { @channels.sum(channel => channel.ink_at(x)) + left == @limit })
      and every ink, tones in planes {
        @channels[ink].has_kept_wet(tones, (old @channels)[ink], @room, old @rows)
      }
  }

  // Inks whose due drops don't fit together take turns.
  claim if succeeds {
    have_taken_turns(
      @channels,
      old @channels,
      planes,
      range_list(0, @width).map(_ => @limit),
      old @rows,
    )
  }

  if planes.size != @channels.size { fail :wrong_plane_count }
  if planes.any(tones => tones.size != @width) { fail :wrong_plane_width }

  next_row = Size.of(@rows + 1) else too_many_rows()
  shift_order = shifting_order(planes.size, @rows)

  // Each `spec` line keeps the channels as they are then, for the proof alone.
  limit_inks(edit @channels, planes, @limit, edit @totals, edit @scales, edit @spare)
  spec limited = @channels
  shift_inks(edit @channels, shift_order, edit @spare, @reach, @rows)
  spec shifted = @channels
  @shifted_spare = proof_only(@spare)
  replace_inks(edit @channels, @mixes, edit @spare)
  spec mixed = @channels

  @room.fill(@limit)
  spec limits = @room
  wake_inks(edit @channels, planes, edit @room, @rows, tie_order: shift_order)
  spec woken = @channels
  place_inks(edit @channels, @drop_orders, @spare, edit @room, @rows)
  spec placed = @channels
  end_row(edit @channels, @mixes, next_row)

  proof {
    stages = Stages {
      planes,
      row: @rows,
      room: @room,
      start: old @channels,
      limited,
      shifted,
      mixed,
      woken,
      placed,
      done: @channels,
    }

    prove limits == range_list(0, @width).map(_ => @limit)
    row_is_printed(stages, @mixes)
    row_keeps_its_plan(stages, @shifted_spare, @reach, @limit)
    row_keeps_wet(stages, limits)
  }

  @rows = next_row
}

// Fills one head's firing buffer for the latest row. Each byte has the codes of two nozzles, with
// the left one's in its high four bits. Code 0 fires nothing, and 1 fires the smallest drop.
export fn Job.fill_buffer(self, ink: Int, head: Int, edit buffer: [u8]) fails BadCall {
  claim never panics
  claim succeeds
    == (0 <= ink < @channels.size
      and 0 <= head < @channels[ink].bar.heads.size
      and buffer.size == (@channels[ink].bar.heads[head].strengths.size + 1) / 2)

  claim if fails { buffer == old buffer }
  claim if succeeds {
    every nozzle in 0..2 * buffer.size {
      code_in(buffer, nozzle)
        == @channels[ink].code(head, @channels[ink].bar.heads[head].first_column + nozzle)
    }
  }

  // A dead nozzle is never told to fire, and nor is one that's beside the tile or doesn't exist.
  claim if succeeds {
    every nozzle in 0..2 * buffer.size {
      code_in(buffer, nozzle) == 0 or @channels[ink].may_fire(head, nozzle, code_in(buffer, nozzle))
    }
  }

  channel = @channels.get(ink) else fail :no_such_head
  placed = channel.bar.heads.get(head) else fail :no_such_head
  if buffer.size != buffer_size(placed.strengths.size) { fail :wrong_buffer_size }

  pack(channel.diffusion.heads, channel.diffusion.codes, head, placed.first_column, edit buffer)
}

// Returns each ink's account, for the rows so far.
export fn Job.balances(self) -> List<Balance> {
  claim never panics except [too_much_ink]

  // For each ink, the requested amount equals what is placed plus the remainder, exactly.
  claim result.size == @channels.size and every ink, balance in result {
    balance.requested == balance.placed + balance.remainder
      and balance.requested == @channels[ink].requested
      and balance.placed == @channels[ink].diffusion.placed
      and balance.over_limit == @channels[ink].over_limit
      and balance.unshifted == @channels[ink].unshifted
      and balance.replaced == @channels[ink].replaced
      and balance.stood_in == @channels[ink].stood_in
  }

  @channels.map(channel => channel.balance())
}

// Lists the stripes that couldn't be hidden in the rows so far, by ink, cause and column.
export fn Job.stripes(self) -> List<Stripe> {
  claim never panics except [too_much_ink]
  claim are_in_order(result, @width, @rows)
  claim every stripe in result { 0 <= stripe.ink < @channels.size }

  // A spot that lacks more than the tolerance after replacing is listed. A column that was never
  // asked for more than it can lay is in no `nozzle` stripe.
  claim every ink, channel in @channels { channel.watch.has_nozzles_in(result, ink) }

  // A column is listed for crowding just if it falls behind by over the tolerance, beyond chance.
  claim every ink, channel in @channels { channel.watch.has_crowding_in(result, ink) }

  covers = covers_of(@channels, @mixes)
  var stripes = List<Stripe>()
  for ink, channel in @channels {
    invariant are_in_order(stripes, @width, @rows)
      and every stripe in stripes { 0 <= stripe.ink < ink }
    invariant every i in 0..ink { @channels[i].watch.has_nozzles_in(stripes, i) }

    stripes.append(channel.watch.stripes(ink, channel.lags(), covers[ink]))
  }

  stripes
}

// Lists where ink was replaced by its mix in the rows so far, by ink and column.
export fn Job.replacements(self) -> List<Replacement> {
  claim never panics except [too_much_ink]
  claim every ink, channel in @channels { channel.watch.has_replaced_in(result, ink) }

  var replacements = List<Replacement>()
  for ink, channel in @channels { replacements.append(channel.watch.replacements(ink)) }

  replacements
}
