// Replaces the ink that couldn't be shifted with a mix of other inks, at the same spot.

part proofs/mixing

import ./channel { Channel, planned_before, planned_by, plans_differ_in_one_ink }
import ./lacks { Covers }
import ./printer { StandIn, is_mix }
import ./sideways { Shortfall, are_parts_of, are_shortfalls }
import ./totals { total_of }

// Each ink has one, which may be empty.
pub spec fn are_mixes(mixes: [List<StandIn>], inks: Int) -> Bool {
  mixes.size == inks and every owner, mix in mixes { is_mix(mix, owner, inks) }
}

spec fn total_percent(mix: [StandIn]) -> Int { mix.sum(stand_in => stand_in.percent) }

// This is 0 if the mix doesn't name the ink.
pub spec fn percent_of(ink: Int, mix: [StandIn]) -> Int {
  claim result == 0 or any stand_in in mix { stand_in.ink == ink }

  mix.sum(stand_in => if stand_in.ink == ink { stand_in.percent } else { 0 })
}

// This ink's part of what's replaced of the ink `owner` at spot x.
spec fn part_of(ink: Int, x: Int, owner: Int, channels: [Channel], mixes: [List<StandIn>]) -> Int {
  if 0 <= owner < min(channels.size, mixes.size) and 0 <= x < channels[owner].replacing.size {
    channels[owner].replacing[x] * percent_of(ink, mixes[owner]) / 100
  } else {
    0
  }
}

// Each spot's plan is what shifting left, and its part of each of the first `owners` inks' mixes.
pub spec fn have_parts(channels: [Channel], mixes: [List<StandIn>], owners: Int) -> Bool {
  every ink, channel in channels, x, amount in channel.planned {
    x < channel.shifted.size
      and amount == channel.shifted[x] + parts_of(ink, x, owners, channels, mixes)
  }
}

spec fn parts_of(
  ink: Int,
  x: Int,
  owners: Int,
  channels: [Channel],
  mixes: [List<StandIn>],
) -> Int {
  range_list(0, owners).sum(owner => part_of(ink, x, owner, channels, mixes))
}

// Some ink whose mix names this one is replaced at spot x.
pub spec fn stands_in_at(ink: Int, x: Int, channels: [Channel], mixes: [List<StandIn>]) -> Bool {
  any owner in 0..min(channels.size, mixes.size) {
    0 <= x < channels[owner].width()
      and channels[owner].replacing[x] > 0
      and any stand_in in mixes[owner] { stand_in.ink == ink }
  }
}

// Before they're rounded, each part of this amount fits what column x can still lay, and all of
// them together fit under the limit.
spec fn fits(amount: Int, x: Int, mix: [StandIn], channels: [Channel], spare: [u32]) -> Bool {
  0 <= x < spare.size and amount * total_percent(mix) <= 100 * spare[x] and every stand_in in mix {
    channels.get(stand_in.ink) is some(channel)
      and x < channel.width()
      and amount * stand_in.percent <= 100 * (channel.capacities[x] - channel.planned[x])
  }
}

// Each amount fits, and is all of its spot's shortfall or else the most that does.
spec fn are_most(
  amounts: [u32],
  shortfalls: [Shortfall],
  mix: [StandIn],
  channels: [Channel],
  spare: [u32],
) -> Bool {
  are_parts_of(amounts, shortfalls)
    and (every x, amount in amounts { fits(amount, x, mix, channels, spare) })
    and every shortfall in shortfalls {
      amounts[shortfall.column] == shortfall.missing
        or not fits(amounts[shortfall.column] + 1, shortfall.column, mix, channels, spare)
    }
}

pub spec fn can_mix(channels: [Channel], width: Int) -> Bool {
  every channel in channels {
    channel.width() == width
      and channel.is_mixed()
      and channel.is_in(channel.watch.rows)
      and are_shortfalls(channel.shortfalls, channel.own, channel.capacities)
  }
}

// Replaces what it can of a shifted row's shortfalls, from the lowest numbered ink up. The parts
// come out of each spot's `spare`.
pub fn replace_inks(edit channels: [Channel], mixes: [List<StandIn>], edit spare: [u32]) {
  proved require are_mixes(mixes, channels.size) and can_mix(channels, spare.size)
  proved require every channel in channels {
    channel.planned == channel.shifted and every amount in channel.replacing { amount == 0 }
  }

  claim every ink, channel in channels { channel.is_mixing_of((old channels)[ink]) }
  claim have_parts(channels, mixes, channels.size)
  claim every x in 0..spare.size {
    planned_before(channels.size, channels, x) + spare[x]
      == planned_before(channels.size, old channels, x) + (old spare)[x]
  }

  for owner, mix in mixes {
    invariant every ink, channel in channels { channel.is_mixing_of((old channels)[ink]) }
    invariant every ink in owner..channels.size, amount in channels[ink].replacing { amount == 0 }
    invariant have_parts(channels, mixes, owner)
    invariant every x in 0..spare.size {
      planned_before(channels.size, channels, x) + spare[x]
        == planned_before(channels.size, old channels, x) + (old spare)[x]
    }

    spec before = channels
    if not mix.is_empty() and not channels[owner].shortfalls.is_empty() {
      replace_ink(edit channels, owner, mix, edit spare)
    }

    proof next_owner(before, channels, mixes, owner)
  }
}

fn replace_ink(edit channels: [Channel], owner: Size, mix: [StandIn], edit spare: [u32]) {
  proved require owner < channels.size and mix.size > 0 and is_mix(mix, owner, channels.size)
  proved require can_mix(channels, spare.size)
  proved require every amount in channels[owner].replacing { amount == 0 }
  claim every ink, channel in channels {
    channel.is_mixing_of((old channels)[ink])
      and (ink == owner or channel.replacing == (old channels)[ink].replacing)
  }

  claim are_most(
    channels[owner].replacing,
    channels[owner].shortfalls,
    mix,
    old channels,
    old spare,
  )
  claim every ink, channel in channels, x, amount in channels[owner].replacing {
    channel.planned[x] == (old channels)[ink].planned[x] + amount * percent_of(ink, mix) / 100
  }

  claim every x in 0..spare.size {
    planned_before(channels.size, channels, x) + spare[x]
      == planned_before(channels.size, old channels, x) + (old spare)[x]
  }

  amounts = replaceable(channels[owner].shortfalls, mix, channels, spare)
  channels[owner].replace(amounts)

  for index, stand_in in mix {
    invariant every ink, channel in channels {
      channel.is_mixing_of((old channels)[ink])
        and channel.replacing == if ink == owner { amounts } else { (old channels)[ink].replacing }
    }

    invariant every ink, channel in channels, x, amount in amounts {
      channel.planned[x]
        == (old channels)[ink].planned[x] + amount * percent_of(ink, mix[..index]) / 100
    }

    invariant every x, amount in amounts { amount * total_percent(mix[index..]) <= 100 * spare[x] }
    invariant every x in 0..spare.size {
      planned_before(channels.size, channels, x) + spare[x]
        == planned_before(channels.size, old channels, x) + (old spare)[x]
    }

    spec before = channels
    prove percent_of(stand_in.ink, mix[..index]) == 0
    prove total_percent(mix[index + 1..]) >= 0
    prove total_percent(mix[index..]) == stand_in.percent + total_percent(mix[index + 1..])
    channels[stand_in.ink].stand_in(owner, amounts, stand_in.percent, edit spare)
    prove every x in 0..spare.size {
      planned_before(channels.size, channels, x) - planned_before(channels.size, before, x)
        == planned_by(channels, stand_in.ink, x) - planned_by(before, stand_in.ink, x)
    } by {
      plans_differ_in_one_ink(channels.size, before, channels, x, stand_in.ink)
    }
  }
}

// Returns how much can be replaced at each spot of a row.
fn replaceable(
  shortfalls: [Shortfall],
  mix: [StandIn],
  channels: [Channel],
  spare: [u32],
) -> List<u32> {
  proved require mix.size > 0 and every stand_in in mix {
    0 <= stand_in.ink < channels.size and 1 <= stand_in.percent <= 1000
  }

  proved require every channel in channels { channel.width() == spare.size and channel.is_mixed() }
  proved require every i, shortfall in shortfalls {
    shortfall.column < spare.size
      and every earlier in shortfalls[..i] { earlier.column < shortfall.column }
  }

  claim result.size == spare.size and are_most(result, shortfalls, mix, channels, spare)

  var amounts = List.filled(spare.size, u32(0))
  for shortfall in shortfalls {
    amounts[shortfall.column] = most_of(shortfall, mix, channels, spare)
  }

  amounts
}

// Returns the most of a spot's shortfall whose parts fit, before they're rounded down.
fn most_of(shortfall: Shortfall, mix: [StandIn], channels: [Channel], spare: [u32]) -> u32 {
  proved require shortfall.column < spare.size and mix.size > 0 and every stand_in in mix {
    0 <= stand_in.ink < channels.size and 1 <= stand_in.percent <= 1000
  }

  proved require every channel in channels { channel.width() == spare.size and channel.is_mixed() }
  claim result <= shortfall.missing and fits(result, shortfall.column, mix, channels, spare)
  claim result == shortfall.missing or not fits(result + 1, shortfall.column, mix, channels, spare)

  x = shortfall.column
  var most = min(Int(shortfall.missing), 100 * Int(spare[x]) / percent_in_all(mix))
  for index, StandIn { ink, percent } in mix {
    invariant 0 <= most <= shortfall.missing and most * total_percent(mix) <= 100 * spare[x]
    invariant every done in mix[..index] {
      most * done.percent
        <= 100 * (channels[done.ink].capacities[x] - channels[done.ink].planned[x])
    }

    most = min(most, 100 * channels[ink].room_at(x) / percent)
  }

  u32(most)
}

fn percent_in_all(mix: [StandIn]) -> Int {
  proved require every stand_in in mix { 1 <= stand_in.percent <= 1000 }
  claim result == total_percent(mix) and result >= mix.size

  var total = 0
  for index, stand_in in mix {
    invariant total == total_percent(mix[..index]) and index <= total <= 1000 * index

    total += stand_in.percent
  }

  total
}

// Returns what each ink's stand-ins have laid for it in the current band.
pub fn covers_of(channels: [Channel], mixes: [List<StandIn>]) -> List<Covers> {
  proved require are_mixes(mixes, channels.size)
  claim result.size == channels.size

  List.filled_by(mixes.size, owner => covers_for(owner, mixes[owner], channels))
}

fn covers_for(owner: Size, mix: [StandIn], channels: [Channel]) -> Covers {
  proved require is_mix(mix, owner, channels.size)

  if mix.is_empty() { return Covers {} }
  var covers = Covers { percent: percent_in_all(mix) }
  for stand_in in mix {
    watch = channels[stand_in.ink].watch
    covers.allowance = total_of(covers.allowance + watch.allowance)
    watch.add_covers(owner, edit covers.columns)
  }

  covers
}
