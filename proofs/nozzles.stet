// Why a spot's plan and its drops stay under the limit, whatever order the inks take turns in.

part of nozzles

// What the inks whose turns come before `turn` have put on column x.
spec fn ink_before(turn: Int, channels: [Channel], row: Int, x: Int) -> Int {
  range_list(0, channels.size).sum(ink => ink_if_before(turn, channels, row, x, ink))
}

spec fn ink_if_before(turn: Int, channels: [Channel], row: Int, x: Int, ink: Int) -> Int {
  if 0 <= ink < channels.size and turn_of(ink, channels.size, row) < turn {
    channels[ink].ink_at(x)
  } else {
    0
  }
}

proof fn turn_adds_one_ink(
  turn: Int,
  before: [Channel],
  after: [Channel],
  row: Int,
  x: Int,
  ink: Int,
) {
  require 0 <= ink < before.size, after.size == before.size
  require every i in 0..before.size { (turn_of(i, before.size, row) == turn) == (i == ink) }
  require every i in 0..before.size { i == ink or identical(after[i], before[i]) }
  claim ink_before(turn + 1, after, row, x)
    == ink_before(turn, before, row, x) + after[ink].ink_at(x)

  sum_differs_at(
    range_list(0, before.size),
    ink,
    i => ink_if_before(turn + 1, after, row, x, i),
    i => ink_if_before(turn, before, row, x, i),
  )
}

proof fn all_inks_have_a_turn(channels: [Channel], row: Int, x: Int) {
  require row >= 0
  claim ink_before(channels.size, channels, row, x) == channels.sum(channel => channel.ink_at(x))
}

proof fn requests_add_up(channels: [Channel], planes: [[u8]], some_inks: Int, inks: Int, x: Int) {
  require 0 <= some_inks <= inks
  claim 0 <= request_at(channels, planes, some_inks, x) <= request_at(channels, planes, inks, x)
}

// A request's share fits in `spare`, and leaves enough for the inks after those that ask for
// `asked`.
spec fn has_room_for(
  request: u32,
  asked: Int,
  total: Int,
  limit: u32,
  scale: Scale,
  spare: u32,
) -> Bool {
  scaled(request, scale) <= spare
    and is_share(scaled(request, scale), request, total, limit)
    and (limit - spare + scaled(request, scale)) << 31 <= asked * scale
}

proof fn next_ink_has_room(
  request: u32,
  asked: Int,
  total: Int,
  limit: u32,
  scale: Scale,
  spare: u32,
) {
  require request < 1 << 24, 0 <= asked, asked + request <= total, is_scale_for(scale, total, limit)
  require (limit - spare) << 31 <= asked * scale
  claim has_room_for(request, asked + request, total, limit, scale, spare)

  scaling_gives_share(request, total, limit, scale)
}

// The first `inks` planes have taken no more of any spot than their scaled requests.
spec fn has_only_shared(
  channels: [Channel],
  planes: [[u8]],
  inks: Int,
  limit: u32,
  scales: [Scale],
  spare: [u32],
) -> Bool {
  scales.size == spare.size and every x, scale in scales {
    (limit - spare[x]) << 31 <= request_at(channels, planes, inks, x) * scale
  }
}

proof fn next_plane_has_room(
  channels: [Channel],
  planes: [[u8]],
  ink: Int,
  limit: u32,
  scales: [Scale],
  spare: [u32],
) {
  require 0 <= ink < planes.size, channels.size == planes.size, planes[ink].size == scales.size
  require has_only_shared(channels, planes, ink, limit, scales, spare)
  require every x, scale in scales {
    is_scale_for(scale, request_at(channels, planes, planes.size, x), limit)
  }

  claim every x, tone in planes[ink] {
    has_room_for(
      u32(tone) * channels[ink].tone_femtoliters,
      request_at(channels, planes, ink + 1, x),
      request_at(channels, planes, planes.size, x),
      limit,
      scales[x],
      spare[x],
    )
  } by {
    requests_add_up(channels, planes, ink + 1, planes.size, x)
    requests_add_up(channels, planes, 0, ink, x)
    next_ink_has_room(
      u32(tone) * channels[ink].tone_femtoliters,
      request_at(channels, planes, ink, x),
      request_at(channels, planes, planes.size, x),
      limit,
      scales[x],
      spare[x],
    )
  }
}

// What the first `inks` channels plan to put on column x, as far as their nozzles can lay it.
spec fn planned_before(inks: Int, channels: [Channel], x: Int) -> Int {
  range_list(0, inks).sum(ink => planned_by(channels, ink, x))
}

spec fn planned_by(channels: [Channel], ink: Int, x: Int) -> Int {
  claim result >= 0

  if 0 <= ink < channels.size and 0 <= x < channels[ink].planned.size {
    min(channels[ink].planned[x], channels[ink].capacities[x])
  } else {
    0
  }
}

proof fn plans_differ_in_one_ink(inks: Int, before: [Channel], after: [Channel], x: Int, ink: Int) {
  require 0 <= ink, 0 <= inks, after.size == before.size
  require every i in 0..before.size { i == ink or identical(after[i], before[i]) }
  claim planned_before(inks, after, x) - planned_before(inks, before, x)
    == if ink < inks { planned_by(after, ink, x) - planned_by(before, ink, x) } else { 0 }

  if inks > 0 { plans_differ_in_one_ink(inks - 1, before, after, x, ink) }
}
