// The stages of a row, each of which takes all of the inks one step from tones to drops.
// `Job.add_row` runs them in this order, with mixing.stet's `replace_inks` after shifting.

part specs/stages, proofs/limiting, proofs/waking, proofs/stages

import ./channel {
  Channel, ending_keeps_turns, ending_keeps_wet, grants_serve, planned_before, planned_by,
  plans_differ_in_one_ink, volumes_are_real, wakes_keep_wet,
}
import ./diffusion { goes_right }
import ./limit { Scale, is_scale_for, is_share, scale_for, scaled, scaling_gives_share }
import ./mixing { are_mixes, covers_of, have_parts, keeps_parts, parts_have_owners, stands_in_at }
import ./order { DropOrders, is_order, strip_width, turn_of }
import ./printer { StandIn, max_count }
import ./wakes { Bid, Wake, grant, wake_at }
import ./watch { band_rows }

// Plans each ink's share of the limit, and leaves the rest of each spot in `spare`. It uses
// `totals` for what each spot asks for, of all inks together, and `scales` for the part that it may
// have.
pub fn limit_inks(
  edit channels: [Channel],
  planes: [[u8]],
  limit: u32,
  edit totals: [Int],
  edit scales: [Scale],
  edit spare: [u32],
) {
  proved require totals.size == spare.size and scales.size == spare.size
  proved require planes.size == channels.size <= max_count
  proved require every ink, channel in channels {
    channel.width() == spare.size and planes[ink].size == spare.size
  }

  claim every ink, channel in channels { channel.has_planned(planes[ink], (old channels)[ink]) }
  claim every x in 0..spare.size {
    planned_before(channels.size, channels, x) + spare[x] == limit
  }

  claim every ink, channel in channels, x in 0..spare.size {
    is_share(
      channel.own[x],
      request_of(old channels, planes, ink, x),
      request_at(old channels, planes, planes.size, x),
      limit,
    )
  }

  totals.fill(0)
  for ink, tones in planes {
    invariant every x, total in totals {
      total == request_at(channels, planes, ink, x) and total <= ink << 24
    }

    channels[ink].add_request(tones, edit totals)
  }

  for x, total in totals { scales[x] = scale_for(total, limit) }

  spare.fill(limit)
  for ink, tones in planes {
    invariant every i in 0..ink { channels[i].has_planned(planes[i], (old channels)[i]) }
    invariant every i in 0..ink, x in 0..spare.size {
      is_share(channels[i].own[x], request_of(old channels, planes, i, x), totals[x], limit)
    }

    invariant every x in 0..spare.size { planned_before(ink, channels, x) + spare[x] == limit }
    invariant has_only_shared(old channels, planes, ink, limit, scales, spare)

    proof next_plane_has_room(old channels, planes, ink, limit, scales, spare)
    spec before = channels
    channels[ink].plan_row(tones, scales, edit spare)
    prove every x in 0..spare.size {
      planned_before(ink, channels, x) == planned_before(ink, before, x)
    } by {
      plans_differ_in_one_ink(ink, before, channels, x, ink)
    }
  }
}

// The inks take turns to shift what their nozzles can't lay, into each spot's `spare`.
pub fn shift_inks(
  edit channels: [Channel],
  order: [Size],
  edit spare: [u32],
  reach: u8,
  row: Size,
) {
  proved require is_order(order, channels.size)
  proved require every channel in channels {
    channel.width() == spare.size and channel.planned == channel.own and channel.has_rows(row)
  }

  claim every ink, channel in channels {
    channel.is_shift_of((old channels)[ink]) and channel.has_used_room(spare, reach)
  }

  claim every x in 0..spare.size {
    planned_before(channels.size, channels, x) + spare[x]
      == planned_before(channels.size, old channels, x) + (old spare)[x]
  }

  for turn, ink in order {
    invariant every i, channel in channels {
      if turn_of(i, order) < turn {
        channel.is_shift_of((old channels)[i]) and channel.has_used_room(spare, reach)
      } else {
        identical(channel, (old channels)[i])
      }
    }

    invariant every x in 0..spare.size {
      planned_before(channels.size, channels, x) + spare[x]
        == planned_before(channels.size, old channels, x) + (old spare)[x]
    }

    spec before = channels
    channels[ink].shift_row(edit spare, reach, row)
    prove every x in 0..spare.size {
      planned_before(channels.size, channels, x) - planned_before(channels.size, before, x)
        == planned_by(channels, ink, x) - planned_by(before, ink, x)
    } by {
      plans_differ_in_one_ink(channels.size, before, channels, x, ink)
    }
  }
}

// Chooses all inks' wakes, out of each spot's `room`. They get that before any other drop is
// chosen, or an ink that's often last could dry. `tie_order` only settles bids whose lots are
// equal.
pub fn wake_inks(
  edit channels: [Channel],
  planes: [[u8]],
  edit room: [u32],
  row: Size,
  tie_order: [Size],
) {
  proved require is_order(tie_order, channels.size)
  proved require planes.size == channels.size and every tones in planes { tones.size == room.size }
  proved require every channel in channels { channel.width() == room.size }
  claim every ink, channel in channels {
    channel.is_waking_of((old channels)[ink], planes[ink], row) and channel.leaves(room)
  }

  claim every x in 0..room.size {
    channels.sum(channel => channel.wake_at(x)) + room[x] == (old room)[x]
  }

  claim have_woken_in_turn(channels, old channels, planes, old room, row)

  var bids = List<Bid>()
  for turn, ink in tie_order {
    invariant every i, channel in channels {
      if turn_of(i, tie_order) < turn { channel.has_bids(bids, i, planes[i], row) }
    }

    invariant every bid in bids {
      bid.ink < channels.size and channels[bid.ink].may_bid(bid, planes[bid.ink], row)
    }

    channels[ink].add_bids(planes[ink], row, ink, edit bids)
  }

  spec made = bids
  var wakes = channels.map(channel => channel.wetting.blank_wakes())
  grant(bids, edit wakes, edit room)
  spec granted = wakes
  prove every ink, channel in channels {
    channel.is_served_by(granted[ink], planes[ink], room, row)
  } by {
    grants_serve(channel, ink, made, granted, planes[ink], room, row)
  }

  for ink, taken in take wakes {
    invariant every i in 0..ink {
      channels[i].is_waking_of((old channels)[i], planes[i], row)
        and channels[i].leaves(room)
        and channels[i].wetting.wakes == granted[i]
        and every x in 0..room.size { channels[i].wake_at(x) == wake_at(granted[i], x) }
    }

    invariant every i in ink..channels.size { identical(channels[i], (old channels)[i]) }

    channels[ink].wake_row(taken, planes[ink], room, row)
  }

  prove every x in 0..room.size {
    channels.sum(channel => channel.wake_at(x)) == granted.sum(each => wake_at(each, x))
  }

  proof grants_take_turns(old channels, channels, made, granted, planes, old room, row)
}

// Chooses all inks' drops out of each spot's `room`, a strip at a time.
pub fn place_inks(
  edit channels: [Channel],
  drop_orders: DropOrders,
  spare: [u32],
  edit room: [u32],
  row: Size,
) {
  proved require drop_orders.inks == channels.size and spare.size == room.size and row < 1 << 56
  proved require every channel in channels {
    channel.width() == room.size
      and channel.is_in(row)
      and channel.can_place()
      and channel.has_wakes(row)
      and channel.leaves(room)
  }

  claim every ink, channel in channels { channel.has_placed((old channels)[ink], room, row) }
  claim every x in 0..room.size {
    channels.sum(channel => channel.ink_at(x)) + room[x]
      == (old room)[x] + (old channels).sum(channel => channel.wake_at(x))
  }

  for ink, edit channel in channels {
    invariant every i in 0..ink {
      channels[i].is_at(if goes_right(row) { 0 } else { room.size }, (old channels)[i], room, row)
        and every x in 0..room.size {
          channels[i].next_volume_at(x) == (old channels)[i].wake_at(x)
        }
    }

    invariant every i in ink..channels.size { identical(channels[i], (old channels)[i]) }

    channel.begin_drops(row, ink)
  }

  strips = room.size.ceil_div(strip_width)
  for step in 0..strips {
    spec edge = min(strip_width * if goes_right(row) { step } else { strips - step }, room.size)

    invariant every i, channel in channels { channel.is_at(edge, (old channels)[i], room, row) }
    invariant every x in 0..room.size {
      channels.sum(channel => channel.next_volume_at(x)) + room[x]
        == (old room)[x] + (old channels).sum(channel => channel.wake_at(x))
    }

    strip = if goes_right(row) { step } else { strips - 1 - step }
    left = strip * strip_width
    right = min(left + strip_width, room.size)
    place_strip(
      edit channels,
      drop_orders.for_strip(strip, row),
      edit room,
      left,
      right,
      row,
      proof_only(old channels),
    )
  }

  spec chosen = channels
  for ink, edit channel in channels {
    invariant every i in 0..ink {
      channels[i].has_placed((old channels)[i], room, row)
        and every x in 0..room.size { channels[i].ink_at(x) == chosen[i].next_volume_at(x) }
    }

    invariant every i in ink..channels.size { identical(channels[i], chosen[i]) }

    channel.end_drops(spare, row)
  }
}

// The inks take turns to choose their drops from column `left` up to `right`. `woken` has them as
// they were before they began the row's drops.
fn place_strip(
  edit channels: [Channel],
  order: [Size],
  edit room: [u32],
  left: Size,
  right: Size,
  row: Size,
  woken: ProofOnly<List<Channel>>,
) {
  spec from = if goes_right(row) { left } else { right }
  spec to = if goes_right(row) { right } else { left }

  proved require is_order(order, channels.size) and left < right <= room.size
  proved require woken.size == channels.size
    and every ink, channel in channels { channel.is_at(from, woken[ink], room, row) }
  claim every ink, channel in channels { channel.is_at(to, woken[ink], room, row) }
  claim every x in 0..room.size {
    channels.sum(channel => channel.next_volume_at(x)) + room[x]
      == (old channels).sum(channel => channel.next_volume_at(x)) + (old room)[x]
  }

  for turn, ink in order {
    invariant every i, channel in channels {
      channel.is_at(if turn_of(i, order) < turn { to } else { from }, woken[i], room, row)
    }

    // What the inks have taken of a spot and the room that's left there always add up.
    invariant every x in 0..room.size {
      channels.sum(channel => channel.next_volume_at(x)) + room[x]
        == (old channels).sum(channel => channel.next_volume_at(x)) + (old room)[x]
    }

    channels[ink].place_strip(edit room, left, right, row)
  }
}

// Ends the band if it's whole. An ink is judged by its stand-ins' drops too, so those are counted
// before any ink's band ends.
pub fn end_row(edit channels: [Channel], mixes: [List<StandIn>], rows: Size) {
  proved require are_mixes(mixes, channels.size)
  proved require every channel in channels {
    channel.watch.rows == rows and channel.watch.is_in_band()
  }

  claim every ink, channel in channels { channel.is_ending_of((old channels)[ink]) }

  if rows % band_rows != 0 { return }
  covers = covers_of(channels, mixes)
  for ink, edit channel in channels {
    invariant every i in 0..ink { channels[i].is_ending_of((old channels)[i]) }
    invariant every i in ink..channels.size { identical(channels[i], (old channels)[i]) }

    channel.end_band(covers[ink])
  }
}
