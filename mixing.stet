// Replaces the ink that couldn't be shifted with a mix of other inks, at the same spot.

import ./channel { Channel }
import ./lacks { Covers }
import ./printer { StandIn, is_mix }
import ./sideways { Shortfall }
import ./totals { total_of }

// Each ink has one, which may be empty.
pub spec fn are_mixes(mixes: [List<StandIn>], inks: Int) -> Bool {
  mixes.size == inks and every owner, mix in mixes { is_mix(mix, owner, inks) }
}

// Replaces what it can of a shifted row's shortfalls, from the lowest numbered ink up. The parts
// come out of each spot's `spare`.
pub fn replace_inks(edit channels: [Channel], mixes: [List<StandIn>], edit spare: [u32]) {
  proved require are_mixes(mixes, channels.size)

  for owner, mix in mixes {
    if mix.is_empty() or channels[owner].shortfalls.is_empty() { continue }
    amounts = replaceable(channels[owner].shortfalls, mix, channels, spare)
    channels[owner].replace(amounts)
    for stand_in in mix {
      channels[stand_in.ink].stand_in(owner, amounts, stand_in.percent, edit spare)
    }
  }
}

// Returns the most of each spot's shortfall whose parts fit, before they're rounded down.
fn replaceable(
  shortfalls: [Shortfall],
  mix: [StandIn],
  channels: [Channel],
  spare: [u32],
) -> List<u32> {
  total_percent = mix.sum(stand_in => stand_in.percent)
  var amounts = List.filled(spare.size, u32(0))
  for Shortfall { column, missing, .. } in shortfalls {
    var most = min(Int(missing), 100 * Int(spare[column]) / total_percent)
    for StandIn { ink, percent } in mix {
      most = min(most, 100 * channels[ink].room_at(column) / percent)
    }

    amounts[column] = u32(most)
  }

  amounts
}

// Returns what each ink's stand-ins have laid for it in the current band.
pub fn covers_of(channels: [Channel], mixes: [List<StandIn>]) -> List<Covers> {
  proved require are_mixes(mixes, channels.size)
  claim result.size == channels.size

  List.filled_by(mixes.size, owner => covers_for(owner, mixes[owner], channels))
}

fn covers_for(owner: Size, mix: [StandIn], channels: [Channel]) -> Covers {
  proved require is_mix(mix, owner, channels.size)

  if mix.is_empty() { return Covers {} }
  var covers = Covers { percent: mix.sum(stand_in => stand_in.percent) }
  for stand_in in mix {
    watch = channels[stand_in.ink].watch
    covers.allowance = total_of(covers.allowance + watch.alarm)
    watch.add_covers(owner, edit covers.columns)
  }

  covers
}
