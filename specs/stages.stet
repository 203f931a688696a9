// The terms in which claims about all of a row's inks are written. None of this is built into the
// library.

part of stages

// What the first `inks` planes ask for at column x, together.
pub spec fn request_at(channels: [Channel], planes: [[u8]], inks: Int, x: Int) -> Int {
  range_list(0, inks).sum(ink => request_of(channels, planes, ink, x))
}

pub spec fn request_of(channels: [Channel], planes: [[u8]], ink: Int, x: Int) -> Int {
  claim 0 <= result < 1 << 24

  if 0 <= ink < min(channels.size, planes.size) and 0 <= x < planes[ink].size {
    planes[ink][x] * channels[ink].tone_femtoliters
  } else {
    0
  }
}

// `spare` is what all inks' shifted plans leave under the limit, and it has no room for a
// shortfall.
pub spec fn have_used_room(channels: [Channel], spare: [u32], reach: Int, limit: Int) -> Bool {
  opaque

  (every x, left in spare { shifted_before(channels.size, channels, x) + left == limit })
    and every channel in channels {
      channel.width() == spare.size and channel.has_used_room(spare, reach)
    }
}

// What the first `inks` channels have at column x after shifting.
spec fn shifted_before(inks: Int, channels: [Channel], x: Int) -> Int {
  range_list(0, inks).sum(ink => shifted_by(channels, ink, x))
}

spec fn shifted_by(channels: [Channel], ink: Int, x: Int) -> Int {
  if 0 <= ink < channels.size and 0 <= x < channels[ink].shifted.size {
    channels[ink].shifted[x]
  } else {
    0
  }
}

// What's replaced at a spot was asked for there, and is more than its column can lay. A spot whose
// tone is 0 only has a drop of that ink if it stands in for one of those.
pub spec fn are_asked_for(channels: [Channel], mixes: [List<StandIn>], planes: [[u8]]) -> Bool {
  opaque

  planes.size == channels.size and every ink, channel in channels {
    planes[ink].size == channel.width()
      and channel.own.size == channel.width()
      and every x, tone in planes[ink] {
        (channel.replacing[x] == 0 or (tone > 0 and channel.own[x] > channel.capacities[x]))
          and (tone > 0
            or stands_in_at(ink, x, channels, mixes)
            or every head in 0..channel.bar.heads.size { channel.code(head, x) == 0 })
      }
  }
}

// Wherever a due nozzle could fire by itself, one that has been due as long is chosen to.
pub spec fn have_woken_in_turn(
  woken: [Channel],
  before: [Channel],
  planes: [[u8]],
  limits: [u32],
  row: Int,
) -> Bool {
  opaque

  planes.size == before.size and every ink, channel in before, x, limit in limits, is_right: Bool {
    if channel.due_since(x, is_right, planes[ink], channel.planned, limit, row) is some(due_row) {
      any other in woken { other.has_woken_due_by(x, due_row) }
    }
  }
}

// Wherever a due nozzle could have fired by itself, it did, or one that had been due as long did.
// So it waits for each other nozzle at most once.
pub spec fn have_taken_turns(
  channels: [Channel],
  before: [Channel],
  planes: [[u8]],
  limits: [u32],
  row: Int,
) -> Bool {
  opaque

  before.size == channels.size
    and planes.size == channels.size
    and every ink, channel in channels, x, limit in limits, is_right: Bool {
      if before[ink].due_since(x, is_right, planes[ink], channel.planned, limit, row)
          is some(due_row) {
        any other, fired in channels { fired.has_fired_due_by(before[other], x, due_row) }
      }
    }
}
