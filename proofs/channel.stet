// The volumes that the diffusion counts are the ones that the firing codes really lay, and how the
// inks' plans add up at a spot.

part of channel

pub proof fn volumes_are_real(channel: Channel) {
  claim every x in 0..channel.width() { channel.ink_at(x) == channel.diffusion.volumes[x] } by {
    one_head_fires(channel, x, channel.bar.heads.size)
  }

  claim channel.ink_in_row() == channel.diffusion.volumes.sum()
}

proof fn one_head_fires(channel: Channel, x: Int, heads: Int) {
  require 0 <= x < channel.width(), heads >= 0
  claim range_list(0, heads).sum(head => channel.laid_by(head, x))
    == if channel.diffusion.heads[x] < heads { Int(channel.diffusion.volumes[x]) } else { 0 }

  if heads > 0 { one_head_fires(channel, x, heads - 1) }
}

// What the first `inks` channels plan to put on column x, as far as their nozzles can lay it.
pub spec fn planned_before(inks: Int, channels: [Channel], x: Int) -> Int {
  range_list(0, inks).sum(ink => planned_by(channels, ink, x))
}

pub spec fn planned_by(channels: [Channel], ink: Int, x: Int) -> Int {
  claim result >= 0

  if 0 <= ink < channels.size and 0 <= x < channels[ink].planned.size {
    min(channels[ink].planned[x], channels[ink].capacities[x])
  } else {
    0
  }
}

pub proof fn plans_differ_in_one_ink(
  inks: Int,
  before: [Channel],
  after: [Channel],
  x: Int,
  ink: Int,
) {
  require 0 <= ink, 0 <= inks, after.size == before.size
  require every i in 0..before.size { i == ink or identical(after[i], before[i]) }
  claim planned_before(inks, after, x) - planned_before(inks, before, x)
    == if ink < inks { planned_by(after, ink, x) - planned_by(before, ink, x) } else { 0 }

  if inks > 0 { plans_differ_in_one_ink(inks - 1, before, after, x, ink) }
}

pub proof fn wakes_keep_wet(
  mixed: Channel,
  woken: Channel,
  placed: Channel,
  tones: [u8],
  room: [u32],
  row: Int,
) {
  require tones.size == mixed.width(), room.size == mixed.width()
  require woken.is_waking_of(mixed, tones, row), placed.has_placed(woken, room, row)
  claim placed.is_placing_of(mixed) and placed.wakes_only_for(tones)
  claim placed.has_kept_wet(tones, mixed, room, row)
}

pub proof fn ending_keeps_wet(
  start: Channel,
  mixed: Channel,
  placed: Channel,
  done: Channel,
  tones: [u8],
  room: [u32],
  row: Int,
) {
  require identical(mixed.wetting, start.wetting), done.is_ending_of(placed)
  require placed.has_kept_wet(tones, mixed, room, row)
  claim done.has_kept_wet(tones, start, room, row)
}

pub proof fn grants_serve(
  channel: Channel,
  ink: Int,
  bids: [Bid],
  wakes: [List<Wake>],
  tones: [u8],
  room: [u32],
  row: Int,
) {
  require 0 <= ink < wakes.size, wakes[ink].size == channel.wetting.width()
  require tones.size == channel.width(), room.size == channel.width()
  require channel.has_bids(bids, ink, tones, row), are_from(wakes, bids)
  require every bid in bids {
    bid.is_served(bids, wakes, room) and (bid.ink != ink or channel.may_bid(bid, tones, row))
  }

  require every x, left in room { left + wake_at(wakes[ink], x) <= u32.max_value() }
  claim channel.is_served_by(wakes[ink], tones, room, row)
}

// It has `placed`'s plan and drops, and `start` has `mixed`'s due nozzles.
pub spec fn Channel.has_turns_of(self, placed: Channel, start: Channel, mixed: Channel) -> Bool {
  @planned == placed.planned
    and identical(start.wetting, mixed.wetting)
    and identical(start.bar, mixed.bar)
    and every x: Int, due_row: Int {
      if placed.has_fired_due_by(mixed, x, due_row) { @has_fired_due_by(start, x, due_row) }
    }
}

pub proof fn ending_keeps_turns(start: Channel, mixed: Channel, placed: Channel, done: Channel) {
  require identical(mixed.wetting, start.wetting),
    identical(mixed.bar, start.bar),
    done.is_ending_of(placed)
  claim done.has_turns_of(placed, start, mixed)
}
