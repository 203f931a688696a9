// Why each spot's plan is what shifting left, and its parts of the other inks' mixes.

part of mixing

proof fn same_parts(
  ink: Int,
  x: Int,
  owners: Int,
  before: [Channel],
  after: [Channel],
  mixes: [List<StandIn>],
) {
  require 0 <= owners <= before.size, after.size == before.size
  require every owner in 0..owners { after[owner].replacing == before[owner].replacing }
  claim parts_of(ink, x, owners, after, mixes) == parts_of(ink, x, owners, before, mixes)

  if owners > 0 { same_parts(ink, x, owners - 1, before, after, mixes) }
}

proof fn next_owner(before: [Channel], after: [Channel], mixes: [List<StandIn>], owner: Int) {
  require 0 <= owner < before.size, after.size == before.size, mixes.size == before.size
  require have_parts(before, mixes, owner)
  require every ink, channel in after {
    channel.width() == after[owner].width()
      and channel.width() == before[ink].width()
      and channel.shifted == before[ink].shifted
      and (ink == owner or channel.replacing == before[ink].replacing)
  }

  require every ink, channel in after, x, amount in after[owner].replacing {
    channel.planned[x] == before[ink].planned[x] + amount * percent_of(ink, mixes[owner]) / 100
  }

  claim have_parts(after, mixes, owner + 1)

  prove every ink, channel in after, x in 0..channel.width() {
    parts_of(ink, x, owner + 1, after, mixes)
      == parts_of(ink, x, owner, before, mixes) + part_of(ink, x, owner, after, mixes)
  } by {
    same_parts(ink, x, owner, before, after, mixes)
  }
}

pub proof fn keeps_parts(before: [Channel], after: [Channel], mixes: [List<StandIn>]) {
  require after.size == before.size, have_parts(before, mixes, before.size)
  require every ink, channel in after { channel.has_plan_of(before[ink]) }
  claim have_parts(after, mixes, after.size)

  prove every ink, channel in after, x in 0..channel.width() {
    parts_of(ink, x, after.size, after, mixes) == parts_of(ink, x, after.size, before, mixes)
  } by {
    same_parts(ink, x, after.size, before, after, mixes)
  }
}

proof fn part_has_owner(
  ink: Int,
  x: Int,
  owners: Int,
  channels: [Channel],
  mixes: [List<StandIn>],
) {
  require owners >= 0
  claim parts_of(ink, x, owners, channels, mixes) == 0 or stands_in_at(ink, x, channels, mixes)

  if owners > 0 { part_has_owner(ink, x, owners - 1, channels, mixes) }
}

pub proof fn parts_have_owners(channels: [Channel], mixes: [List<StandIn>]) {
  require have_parts(channels, mixes, channels.size)
  claim every ink, channel in channels, x, amount in channel.planned {
    amount == channel.shifted[x] or stands_in_at(ink, x, channels, mixes)
  } by {
    part_has_owner(ink, x, channels.size, channels, mixes)
  }
}
