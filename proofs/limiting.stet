// Why each ink's share of a spot fits in what the inks before it have left under the limit.

part of stages

proof fn requests_add_up(channels: [Channel], planes: [[u8]], some_inks: Int, inks: Int, x: Int) {
  require 0 <= some_inks <= inks
  claim 0 <= request_at(channels, planes, some_inks, x) <= request_at(channels, planes, inks, x)
}

// A request's share fits in `spare`, and leaves enough for the inks after those that ask for
// `asked`.
spec fn has_room_for(
  request: u32,
  asked: Int,
  total: Int,
  limit: u32,
  scale: Scale,
  spare: u32,
) -> Bool {
  scaled(request, scale) <= spare
    and is_share(scaled(request, scale), request, total, limit)
    and (limit - spare + scaled(request, scale)) << 31 <= asked * scale
}

proof fn next_ink_has_room(
  request: u32,
  asked: Int,
  total: Int,
  limit: u32,
  scale: Scale,
  spare: u32,
) {
  require request < 1 << 24, 0 <= asked, asked + request <= total, is_scale_for(scale, total, limit)
  require (limit - spare) << 31 <= asked * scale
  claim has_room_for(request, asked + request, total, limit, scale, spare)

  scaling_gives_share(request, total, limit, scale)
}

// The first `inks` planes have taken no more of any spot than their scaled requests.
spec fn has_only_shared(
  channels: [Channel],
  planes: [[u8]],
  inks: Int,
  limit: u32,
  scales: [Scale],
  spare: [u32],
) -> Bool {
  scales.size == spare.size and every x, scale in scales {
    (limit - spare[x]) << 31 <= request_at(channels, planes, inks, x) * scale
  }
}

proof fn next_plane_has_room(
  channels: [Channel],
  planes: [[u8]],
  ink: Int,
  limit: u32,
  scales: [Scale],
  spare: [u32],
) {
  require 0 <= ink < planes.size, channels.size == planes.size, planes[ink].size == scales.size
  require has_only_shared(channels, planes, ink, limit, scales, spare)
  require every x, scale in scales {
    is_scale_for(scale, request_at(channels, planes, planes.size, x), limit)
  }

  claim every x, tone in planes[ink] {
    has_room_for(
      u32(tone) * channels[ink].tone_femtoliters,
      request_at(channels, planes, ink + 1, x),
      request_at(channels, planes, planes.size, x),
      limit,
      scales[x],
      spare[x],
    )
  } by {
    requests_add_up(channels, planes, ink + 1, planes.size, x)
    next_ink_has_room(
      u32(tone) * channels[ink].tone_femtoliters,
      request_at(channels, planes, ink, x),
      request_at(channels, planes, planes.size, x),
      limit,
      scales[x],
      spare[x],
    )
  }
}
