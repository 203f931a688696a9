// Turns a tile's artwork into drop sizes for each nozzle of a single-pass inkjet printer.
//
// A column is a line along the tile's travel, which one nozzle prints, and a row is a line across
// it. A spot is where the two cross.

// A failed check would end the caller's process, so each has to be proved safe.
must only panic explicitly

part proofs/nozzles

import ./channel {
  Balance, Channel, ending_keeps_turns, ending_keeps_wet, grants_serve, planned_before, planned_by,
  plans_differ_in_one_ink, volumes_are_real, wakes_keep_wet,
}
import ./diffusion { goes_right }
import ./limit { Scale, is_scale_for, is_share, scale_for, scaled, scaling_gives_share }
import ./mixing {
  are_mixes, can_mix, covers_of, have_parts, keeps_parts, parts_have_owners, replace_inks,
  stands_in_at,
}
import ./order { Orders, is_order, row_order, strip_width, turn_of }
import ./packing { buffer_size, code_in, pack }
import ./printer { BadSetup, Printer, StandIn, max_count }
import ./sideways { are_capacities }
import ./stripes { Replacement, Stripe, are_in_order }
import ./totals { too_many_rows, too_much_ink }
import ./wakes { Bid, Wake, grant, wake_at }
import ./watch { band_rows }

// Why a call on a job was refused. It has then changed nothing.
pub type BadCall =
  // A row needs one plane for each ink.
  | wrong_plane_count
  // A plane's row needs one tone for each column.
  | wrong_plane_width
  | no_such_head
  // A firing buffer has to be exactly `buffer_size` bytes.
  | wrong_buffer_size

// The preparation of one tile, a row at a time.
pub type Job {
  width: Size,
  limit: u32,
  reach: u8,
  channels: List<Channel>,
  mixes: List<List<StandIn>>,
  rows: Size = 0,
  // These are for the current row. `totals` is what each spot asks for, of all inks together.
  totals: List<Int>,
  scales: List<Scale>,
  // How far each spot's planned amounts are under the limit, and how far its drops are.
  spare: List<u32>,
  room: List<u32>,
  // What `spare` was once all inks were shifted, and before any was replaced.
  shifted_spare: ProofOnly<List<u32>> = proof_only([]),
  orders: Orders,
}
  claim every channel in @channels { channel.width() == @width and channel.pending() == 0 }
  claim @channels.size <= max_count and every channel in @channels { channel.has_rows(@rows) }
  claim @totals.size == @width and @scales.size == @width and @orders.inks == @channels.size
  claim @spare.size == @width and @room.size == @width and are_mixes(@mixes, @channels.size)
  // No spot receives more than the total ink limit.
  claim every x in 0..@width { @channels.sum(channel => channel.ink_at(x)) <= @limit }

// What the first `inks` planes ask for at column x, together.
spec fn request_at(channels: [Channel], planes: [[u8]], inks: Int, x: Int) -> Int {
  range_list(0, inks).sum(ink => request_of(channels, planes, ink, x))
}

spec fn request_of(channels: [Channel], planes: [[u8]], ink: Int, x: Int) -> Int {
  claim 0 <= result < 1 << 24

  if 0 <= ink < min(channels.size, planes.size) and 0 <= x < planes[ink].size {
    planes[ink][x] * channels[ink].tone_femtoliters
  } else {
    0
  }
}

// `spare` is what all inks' shifted plans leave under the limit, and it has no room for a
// shortfall.
spec fn have_used_room(channels: [Channel], spare: [u32], reach: Int, limit: Int) -> Bool {
  opaque

  (every x, left in spare { shifted_before(channels.size, channels, x) + left == limit })
    and every channel in channels {
      channel.width() == spare.size and channel.has_used_room(spare, reach)
    }
}

// What's replaced at a spot was asked for there, and is more than its column can lay. A spot whose
// tone is 0 only has a drop of that ink if it stands in for one of those.
spec fn are_asked_for(channels: [Channel], mixes: [List<StandIn>], planes: [[u8]]) -> Bool {
  opaque

  planes.size == channels.size and every ink, channel in channels {
    planes[ink].size == channel.width()
      and channel.own.size == channel.width()
      and every x, tone in planes[ink] {
        (channel.replacing[x] == 0 or (tone > 0 and channel.own[x] > channel.capacities[x]))
          and (tone > 0
            or stands_in_at(ink, x, channels, mixes)
            or every head in 0..channel.bar.heads.size { channel.code(head, x) == 0 })
      }
  }
}

// Wherever a due nozzle could have fired by itself, it did, or one that had been due as long did.
// So it waits for each other nozzle at most once.
spec fn have_taken_turns(
  channels: [Channel],
  before: [Channel],
  planes: [[u8]],
  limits: [u32],
  row: Int,
) -> Bool {
  opaque

  before.size == channels.size
    and planes.size == channels.size
    and every ink, channel in channels, x, limit in limits, is_right: Bool {
      if before[ink].due_since(x, is_right, planes[ink], channel.planned, limit, row)
          is some(due_row) {
        any other, fired in channels { fired.has_fired_due_by(before[other], x, due_row) }
      }
    }
}

// Begins a tile that's `width` columns wide. The job keeps its own copy of what it needs.
export fn Job.new(printer: Printer, width: Int) -> Job fails BadSetup {
  claim never panics
  claim succeeds == printer.can_print(width)
  claim if fails fault { printer.has_fault(fault, width) }
  claim if succeeds {
    result.width == width
      and result.limit == printer.limit_femtoliters
      and result.reach == printer.reach
      and result.channels.size == printer.inks.size
      and every ink, channel in result.channels {
        channel.bar.is_for(printer.inks[ink])
          and channel.tone_femtoliters == printer.inks[ink].tone_femtoliters
          and channel.requested == 0
          and channel.diffusion.placed == 0
          and channel.over_limit == 0
          and channel.unshifted == 0
          and channel.replaced == 0
          and channel.stood_in == 0
          and result.mixes[ink] == printer.inks[ink].mix
          and are_capacities(channel.capacities, channel.bar, result.limit)
          and channel.bar.hands_over(printer.inks[ink].drop_picoliters, result.limit)
          and channel.watch.tolerance_percent == printer.tolerance_percent
          and channel.bar.has_widest_step(channel.watch.step(), result.limit)
          and channel.watch.short_spots.size == 0
          and not channel.watch.was_overasked.has(true)
          and channel.watch.history().size == 0
          and channel.has_idle_limit(printer.inks[ink].idle_limit)
      }
  }

  printer.check(width)
  Job {
    width,
    limit: printer.limit_femtoliters,
    reach: printer.reach,
    channels: List.filled_by(printer.inks.size, i => Channel(printer, printer.inks[i], i, width)),
    mixes: printer.inks.map(ink => ink.mix),
    totals: List.filled(width, 0),
    scales: List<Scale>.filled(width, 0),
    spare: List.filled(width, printer.limit_femtoliters),
    room: List.filled(width, printer.limit_femtoliters),
    orders: Orders(printer.inks.size),
  }
}

// Chooses the drops for the tile's next row. `planes` has that row of each ink's plane, with a tone
// for each column. A tone of 0 is bare.
export fn Job.add_row(edit self, planes: [[u8]]) fails BadCall {
  claim never panics except [too_much_ink, too_many_rows]
  claim succeeds
    == (planes.size == old @channels.size and every tones in planes { tones.size == old @width })
  claim if fails { identical(self, old self) }
  claim @width == old @width and @limit == old @limit and @reach == old @reach
  claim @channels.size == old @channels.size and @mixes == old @mixes
  claim if succeeds {
    every ink, tones in planes { @channels[ink].has_printed(tones, (old @channels)[ink]) }
  }

  // The limit takes nothing from a spot that's within it, and otherwise takes from each ink alike.
  claim if succeeds {
    every ink, channel in @channels, x in 0..@width {
      is_share(
        channel.own[x],
        request_of(old @channels, planes, ink, x),
        request_at(old @channels, planes, planes.size, x),
        @limit,
      )
    }
  }

  // Ink is only left unshifted, or replaced, if no column within reach has room once all inks are
  // shifted.
  claim if succeeds { have_used_room(@channels, @shifted_spare, @reach, @limit) }

  // Replacing adds just the mixes' parts to the plan, and keeps it within the limit.
  claim if succeeds {
    have_parts(@channels, @mixes, planes.size) and every x in 0..@width {
      planned_before(planes.size, @channels, x) + @spare[x] == @limit
    }
  }

  // A spot gets an ink whose tone is 0 only as a stand-in for one that it asked for and couldn't
  // get.
  claim if succeeds { are_asked_for(@channels, @mixes, planes) }

  // No nozzle is left due in a row where it could have fired.
  claim if succeeds {
    @rows == old @rows + 1
      and (every x, left in @room { @channels.sum(channel => channel.ink_at(x)) + left == @limit })
      and every ink, tones in planes {
        @channels[ink].has_kept_wet(tones, (old @channels)[ink], @room, old @rows)
      }
  }

  // Inks whose due drops don't fit together take turns.
  claim if succeeds {
    have_taken_turns(
      @channels,
      old @channels,
      planes,
      range_list(0, @width).map(_ => @limit),
      old @rows,
    )
  }

  if planes.size != @channels.size { fail :wrong_plane_count }
  if planes.any(tones => tones.size != @width) { fail :wrong_plane_width }

  next_row = Size.of(@rows + 1) else too_many_rows()
  @totals.fill(0)
  for ink, tones in planes {
    invariant every x, total in @totals {
      total == request_at(@channels, planes, ink, x) and total <= ink << 24
    }

    @channels[ink].add_request(tones, edit @totals)
  }

  for x, total in @totals { @scales[x] = scale_for(total, @limit) }

  @spare.fill(@limit)
  for ink, tones in planes {
    invariant @channels.size == planes.size
    invariant every i in 0..ink { @channels[i].has_planned(planes[i], (old @channels)[i]) }
    invariant every i in ink..planes.size { identical(@channels[i], (old @channels)[i]) }
    invariant every i in 0..ink, x in 0..@width {
      is_share(@channels[i].own[x], request_of(old @channels, planes, i, x), @totals[x], @limit)
    }

    invariant every x in 0..@width { planned_before(ink, @channels, x) + @spare[x] == @limit }
    invariant has_only_shared(old @channels, planes, ink, @limit, @scales, @spare)

    proof next_plane_has_room(old @channels, planes, ink, @limit, @scales, @spare)
    spec before = @channels
    @channels[ink].plan_row(tones, @scales, edit @spare)
    prove every x in 0..@width {
      planned_before(ink, @channels, x) == planned_before(ink, before, x)
    } by {
      plans_differ_in_one_ink(ink, before, @channels, x, ink)
    }
  }

  spec limited = @channels
  order = row_order(planes.size, @rows)
  shift_inks(edit @channels, order, edit @spare, @reach, @rows)
  spec shifted = @channels
  @shifted_spare = proof_only(@spare)
  proof can_be_mixed(old @channels, limited, shifted, planes, @width, @rows)
  replace_inks(edit @channels, @mixes, edit @spare)
  spec mixed = @channels
  proof can_be_placed(limited, shifted, mixed, @width, @rows)
  @room.fill(@limit)
  spec limits = @room
  prove limits == range_list(0, @width).map(_ => @limit)
  fire_inks(edit @channels, order, planes, @orders, @spare, edit @room, @rows)
  spec placed = @channels
  end_row(edit @channels, @mixes, next_row)
  proof stages_print(old @channels, limited, shifted, mixed, placed, @channels, planes)
  proof stays_wet(old @channels, limited, shifted, mixed, placed, @channels, planes, @room, @rows)
  proof keeps_turns(
    old @channels,
    limited,
    shifted,
    mixed,
    placed,
    @channels,
    planes,
    limits,
    @rows,
  )
  proof keeps_parts(mixed, @channels, @mixes)
  proof keeps_room_used(shifted, @channels, @shifted_spare, @reach, @limit)
  proof only_stand_ins_are_unasked(old @channels, @channels, @mixes, planes)
  prove every x in 0..@width {
    planned_before(planes.size, @channels, x) == planned_before(planes.size, mixed, x)
  } by {
    same_plans(planes.size, mixed, @channels, x)
  }

  prove every x in 0..@width {
    @channels.sum(channel => channel.ink_at(x)) == placed.sum(channel => channel.ink_at(x))
  } by {
    same_drops(placed, @channels, x)
  }

  @rows = next_row
}

// The inks take turns to shift what their nozzles can't lay, into each spot's `spare`.
fn shift_inks(edit channels: [Channel], order: [Size], edit spare: [u32], reach: u8, row: Size) {
  proved require is_order(order, channels.size)
  proved require every channel in channels {
    channel.width() == spare.size and channel.planned == channel.own and channel.has_rows(row)
  }

  claim every ink, channel in channels {
    channel.is_shift_of((old channels)[ink]) and channel.has_used_room(spare, reach)
  }

  claim every x in 0..spare.size {
    planned_before(channels.size, channels, x) + spare[x]
      == planned_before(channels.size, old channels, x) + (old spare)[x]
  }

  for turn, ink in order {
    invariant every i, channel in channels {
      if turn_of(i, order) < turn {
        channel.is_shift_of((old channels)[i]) and channel.has_used_room(spare, reach)
      } else {
        identical(channel, (old channels)[i])
      }
    }

    invariant every x in 0..spare.size {
      planned_before(channels.size, channels, x) + spare[x]
        == planned_before(channels.size, old channels, x) + (old spare)[x]
    }

    spec before = channels
    channels[ink].shift_row(edit spare, reach, row)
    prove every x in 0..spare.size {
      planned_before(channels.size, channels, x) - planned_before(channels.size, before, x)
        == planned_by(channels, ink, x) - planned_by(before, ink, x)
    } by {
      plans_differ_in_one_ink(channels.size, before, channels, x, ink)
    }
  }
}

// Due nozzles get their `room` before any drop is chosen, or an ink that's often last could dry.
fn fire_inks(
  edit channels: [Channel],
  order: [Size],
  planes: [[u8]],
  orders: Orders,
  spare: [u32],
  edit room: [u32],
  row: Size,
) {
  proved require is_order(order, channels.size) and orders.inks == channels.size
  proved require spare.size == room.size and row < 1 << 56
  proved require planes.size == channels.size and every tones in planes { tones.size == room.size }
  proved require every channel in channels {
    channel.width() == room.size and channel.is_in(row) and channel.can_place()
  }

  claim every ink, channel in channels {
    channel.is_placing_of((old channels)[ink])
      and channel.wakes_only_for(planes[ink])
      and channel.has_kept_wet(planes[ink], (old channels)[ink], room, row)
  }

  claim every x in 0..room.size {
    channels.sum(channel => channel.ink_at(x)) + room[x] == (old room)[x]
  }

  claim have_taken_turns(channels, old channels, planes, old room, row)

  wake_inks(edit channels, order, planes, edit room, row)
  spec woken = channels
  place_inks(edit channels, orders, spare, edit room, row)
  proof wakes_take_turns(old channels, woken, channels, planes, old room, row)
  prove every ink, channel in channels {
    channel.is_placing_of((old channels)[ink])
      and channel.wakes_only_for(planes[ink])
      and channel.has_kept_wet(planes[ink], (old channels)[ink], room, row)
  } by {
    wakes_keep_wet((old channels)[ink], woken[ink], channel, planes[ink], room, row)
  }
}

// Chooses all inks' wakes, out of each spot's `room`. The inks' order only settles equal lots.
fn wake_inks(edit channels: [Channel], order: [Size], planes: [[u8]], edit room: [u32], row: Size) {
  proved require is_order(order, channels.size)
  proved require planes.size == channels.size and every tones in planes { tones.size == room.size }
  proved require every channel in channels { channel.width() == room.size }
  claim every ink, channel in channels {
    channel.is_waking_of((old channels)[ink], planes[ink], row) and channel.leaves(room)
  }

  claim every x in 0..room.size {
    channels.sum(channel => channel.wake_at(x)) + room[x] == (old room)[x]
  }

  claim have_woken_in_turn(channels, old channels, planes, old room, row)

  var bids = List<Bid>()
  for turn, ink in order {
    invariant every i, channel in channels {
      if turn_of(i, order) < turn { channel.has_bids(bids, i, planes[i], row) }
    }

    invariant every bid in bids {
      bid.ink < channels.size and channels[bid.ink].may_bid(bid, planes[bid.ink], row)
    }

    channels[ink].add_bids(planes[ink], row, ink, edit bids)
  }

  spec made = bids
  var wakes = channels.map(channel => channel.wetting.blank_wakes())
  grant(bids, edit wakes, edit room)
  spec granted = wakes
  prove every ink, channel in channels {
    channel.is_served_by(granted[ink], planes[ink], room, row)
  } by {
    grants_serve(channel, ink, made, granted, planes[ink], room, row)
  }

  for ink, taken in take wakes {
    invariant every i in 0..ink {
      channels[i].is_waking_of((old channels)[i], planes[i], row)
        and channels[i].leaves(room)
        and channels[i].wetting.wakes == granted[i]
        and every x in 0..room.size { channels[i].wake_at(x) == wake_at(granted[i], x) }
    }

    invariant every i in ink..channels.size { identical(channels[i], (old channels)[i]) }

    channels[ink].wake_row(taken, planes[ink], room, row)
  }

  prove every x in 0..room.size {
    channels.sum(channel => channel.wake_at(x)) == granted.sum(each => wake_at(each, x))
  }

  proof grants_take_turns(old channels, channels, made, granted, planes, old room, row)
}

// Chooses all inks' drops out of each spot's `room`, a strip at a time.
fn place_inks(edit channels: [Channel], orders: Orders, spare: [u32], edit room: [u32], row: Size) {
  proved require orders.inks == channels.size and spare.size == room.size and row < 1 << 56
  proved require every channel in channels {
    channel.width() == room.size
      and channel.is_in(row)
      and channel.can_place()
      and channel.has_wakes(row)
      and channel.leaves(room)
  }

  claim every ink, channel in channels { channel.has_placed((old channels)[ink], room, row) }
  claim every x in 0..room.size {
    channels.sum(channel => channel.ink_at(x)) + room[x]
      == (old room)[x] + (old channels).sum(channel => channel.wake_at(x))
  }

  for ink, edit channel in channels {
    invariant every i in 0..ink {
      channels[i].is_at(if goes_right(row) { 0 } else { room.size }, (old channels)[i], room, row)
        and every x in 0..room.size {
          channels[i].next_volume_at(x) == (old channels)[i].wake_at(x)
        }
    }

    invariant every i in ink..channels.size { identical(channels[i], (old channels)[i]) }

    channel.begin_drops(row, ink)
  }

  strips = room.size.ceil_div(strip_width)
  for step in 0..strips {
    spec edge = min(strip_width * if goes_right(row) { step } else { strips - step }, room.size)

    invariant every i, channel in channels { channel.is_at(edge, (old channels)[i], room, row) }
    invariant every x in 0..room.size {
      channels.sum(channel => channel.next_volume_at(x)) + room[x]
        == (old room)[x] + (old channels).sum(channel => channel.wake_at(x))
    }

    strip = if goes_right(row) { step } else { strips - 1 - step }
    left = strip * strip_width
    right = min(left + strip_width, room.size)
    place_strip(
      edit channels,
      orders.for_strip(strip, row),
      edit room,
      left,
      right,
      row,
      proof_only(old channels),
    )
  }

  spec chosen = channels
  for ink, edit channel in channels {
    invariant every i in 0..ink {
      channels[i].has_placed((old channels)[i], room, row)
        and every x in 0..room.size { channels[i].ink_at(x) == chosen[i].next_volume_at(x) }
    }

    invariant every i in ink..channels.size { identical(channels[i], chosen[i]) }

    channel.end_drops(spare, row)
  }
}

// The inks take turns to choose their drops from column `left` up to `right`. `woken` has them as
// they were before they began the row's drops.
fn place_strip(
  edit channels: [Channel],
  order: [Size],
  edit room: [u32],
  left: Size,
  right: Size,
  row: Size,
  woken: ProofOnly<List<Channel>>,
) {
  spec from = if goes_right(row) { left } else { right }
  spec to = if goes_right(row) { right } else { left }

  proved require is_order(order, channels.size) and left < right <= room.size
  proved require woken.size == channels.size
    and every ink, channel in channels { channel.is_at(from, woken[ink], room, row) }
  claim every ink, channel in channels { channel.is_at(to, woken[ink], room, row) }
  claim every x in 0..room.size {
    channels.sum(channel => channel.next_volume_at(x)) + room[x]
      == (old channels).sum(channel => channel.next_volume_at(x)) + (old room)[x]
  }

  for turn, ink in order {
    invariant every i, channel in channels {
      channel.is_at(if turn_of(i, order) < turn { to } else { from }, woken[i], room, row)
    }

    // What the inks have taken of a spot and the room that's left there always add up.
    invariant every x in 0..room.size {
      channels.sum(channel => channel.next_volume_at(x)) + room[x]
        == (old channels).sum(channel => channel.next_volume_at(x)) + (old room)[x]
    }

    channels[ink].place_strip(edit room, left, right, row)
  }
}

// Ends the band if it's whole. An ink is judged by its stand-ins' drops too, so those are counted
// before any ink's band ends.
fn end_row(edit channels: [Channel], mixes: [List<StandIn>], rows: Size) {
  proved require are_mixes(mixes, channels.size)
  proved require every channel in channels {
    channel.watch.rows == rows and channel.watch.is_in_band()
  }

  claim every ink, channel in channels { channel.is_ending_of((old channels)[ink]) }

  if rows % band_rows != 0 { return }
  covers = covers_of(channels, mixes)
  for ink, edit channel in channels {
    invariant every i in 0..ink { channels[i].is_ending_of((old channels)[i]) }
    invariant every i in ink..channels.size { identical(channels[i], (old channels)[i]) }

    channel.end_band(covers[ink])
  }
}

// Fills one head's firing buffer for the latest row. Each byte has the codes of two nozzles, with
// the left one's in its high four bits. Code 0 fires nothing, and 1 fires the smallest drop.
export fn Job.fill_buffer(self, ink: Int, head: Int, edit buffer: [u8]) fails BadCall {
  claim never panics
  claim succeeds
    == (0 <= ink < @channels.size
      and 0 <= head < @channels[ink].bar.heads.size
      and buffer.size == (@channels[ink].bar.heads[head].strengths.size + 1) / 2)

  claim if fails { buffer == old buffer }
  claim if succeeds {
    every nozzle in 0..2 * buffer.size {
      code_in(buffer, nozzle)
        == @channels[ink].code(head, @channels[ink].bar.heads[head].first_column + nozzle)
    }
  }

  // A dead nozzle is never told to fire, and nor is one that's beside the tile or doesn't exist.
  claim if succeeds {
    every nozzle in 0..2 * buffer.size {
      code_in(buffer, nozzle) == 0 or @channels[ink].may_fire(head, nozzle, code_in(buffer, nozzle))
    }
  }

  channel = @channels.get(ink) else fail :no_such_head
  placed = channel.bar.heads.get(head) else fail :no_such_head
  if buffer.size != buffer_size(placed.strengths.size) { fail :wrong_buffer_size }

  pack(channel.diffusion.heads, channel.diffusion.codes, head, placed.first_column, edit buffer)
}

// Returns each ink's account, for the rows so far.
export fn Job.balances(self) -> List<Balance> {
  claim never panics except [too_much_ink]

  // For each ink, the requested amount equals what is placed plus the remainder, exactly.
  claim result.size == @channels.size and every ink, balance in result {
    balance.requested == balance.placed + balance.remainder
      and balance.requested == @channels[ink].requested
      and balance.placed == @channels[ink].diffusion.placed
      and balance.over_limit == @channels[ink].over_limit
      and balance.unshifted == @channels[ink].unshifted
      and balance.replaced == @channels[ink].replaced
      and balance.stood_in == @channels[ink].stood_in
  }

  @channels.map(channel => channel.balance())
}

// Lists the stripes that couldn't be hidden in the rows so far, by ink, cause and column.
export fn Job.stripes(self) -> List<Stripe> {
  claim never panics except [too_much_ink]
  claim are_in_order(result, @width, @rows)
  claim every stripe in result { 0 <= stripe.ink < @channels.size }

  // A spot that lacks more than the tolerance after replacing is listed. A column that was never
  // asked for more than it can lay is in no `nozzle` stripe.
  claim every ink, channel in @channels { channel.watch.has_nozzles_in(result, ink) }

  // A column is listed for crowding just if it falls behind by over the tolerance, beyond chance.
  claim every ink, channel in @channels { channel.watch.has_crowding_in(result, ink) }

  covers = covers_of(@channels, @mixes)
  var stripes = List<Stripe>()
  for ink, channel in @channels {
    invariant are_in_order(stripes, @width, @rows)
      and every stripe in stripes { 0 <= stripe.ink < ink }
    invariant every i in 0..ink { @channels[i].watch.has_nozzles_in(stripes, i) }

    stripes.append(channel.watch.stripes(ink, channel.lags(), covers[ink]))
  }

  stripes
}

// Lists where ink was replaced by its mix in the rows so far, by ink and column.
export fn Job.replacements(self) -> List<Replacement> {
  claim never panics except [too_much_ink]
  claim every ink, channel in @channels { channel.watch.has_replaced_in(result, ink) }

  var replacements = List<Replacement>()
  for ink, channel in @channels { replacements.append(channel.watch.replacements(ink)) }

  replacements
}
