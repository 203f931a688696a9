// Why what each stage of a row has done is still true at the row's end.

part of stages

proof fn grants_take_turns(
  before: [Channel],
  woken: [Channel],
  bids: [Bid],
  wakes: [List<Wake>],
  planes: [[u8]],
  limits: [u32],
  row: Int,
) {
  require woken.size == before.size, planes.size == before.size
  require every ink, channel in before {
    channel.has_bids(bids, ink, planes[ink], row)
      and woken[ink].is_waking_of(channel, planes[ink], row)
      and ink < wakes.size
      and woken[ink].wetting.wakes == wakes[ink]
  }

  require every bid in bids {
    bid.ink < before.size
      and bid.column < limits.size
      and before[bid.ink].may_bid(bid, planes[bid.ink], row)
      and (bid.wake.drop > limits[bid.column] or bid.had_its_turn(bids, wakes))
  }

  claim have_woken_in_turn(woken, before, planes, limits, row)

  prove every bid in bids {
    if bid.is_granted(wakes) { woken[bid.ink].has_woken_due_by(bid.column, bid.due_row) }
  }
}

proof fn wakes_take_turns(
  before: [Channel],
  woken: [Channel],
  placed: [Channel],
  planes: [[u8]],
  limits: [u32],
  row: Int,
) {
  require woken.size == before.size, placed.size == before.size, planes.size == before.size
  require have_woken_in_turn(woken, before, planes, limits, row)
  require every ink, channel in placed {
    woken[ink].is_waking_of(before[ink], planes[ink], row)
      and channel.has_plan_of(woken[ink])
      and channel.has_fired_wakes(woken[ink], row)
  }

  claim have_taken_turns(placed, before, planes, limits, row)

  prove every ink, channel in placed, x: Int, due_row: Int {
    if woken[ink].has_woken_due_by(x, due_row) { channel.has_fired_due_by(before[ink], x, due_row) }
  }
}

pub proof fn keeps_turns(
  start: [Channel],
  limited: [Channel],
  shifted: [Channel],
  mixed: [Channel],
  placed: [Channel],
  done: [Channel],
  planes: [[u8]],
  limits: [u32],
  row: Int,
) {
  require start.size == planes.size, limited.size == planes.size, shifted.size == planes.size
  require mixed.size == planes.size, placed.size == planes.size, done.size == planes.size
  require have_taken_turns(placed, mixed, planes, limits, row)
  require every ink, tones in planes {
    limited[ink].has_planned(tones, start[ink])
      and shifted[ink].is_shift_of(limited[ink])
      and mixed[ink].is_mixing_of(shifted[ink])
      and done[ink].is_ending_of(placed[ink])
  }

  claim have_taken_turns(done, start, planes, limits, row)

  prove every ink, channel in done {
    channel.has_turns_of(placed[ink], start[ink], mixed[ink])
  } by {
    ending_keeps_turns(start[ink], mixed[ink], placed[ink], channel)
  }

  same_turns(start, mixed, placed, done, planes, limits, row)
}

proof fn same_turns(
  start: [Channel],
  mixed: [Channel],
  placed: [Channel],
  done: [Channel],
  planes: [[u8]],
  limits: [u32],
  row: Int,
) {
  require start.size == done.size,
    have_taken_turns(placed, mixed, planes, limits, row),
    placed.size == done.size
  require every ink, channel in done { channel.has_turns_of(placed[ink], start[ink], mixed[ink]) }
  claim have_taken_turns(done, start, planes, limits, row)
}

proof fn shifted_was_planned(inks: Int, shifted: [Channel], done: [Channel], x: Int) {
  require 0 <= inks <= shifted.size, done.size == shifted.size
  require every ink, channel in shifted {
    channel.is_mixed() and done[ink].shifted == channel.planned
  }

  claim shifted_before(inks, done, x) == planned_before(inks, shifted, x)

  if inks > 0 { shifted_was_planned(inks - 1, shifted, done, x) }
}

pub proof fn keeps_room_used(
  shifted: [Channel],
  done: [Channel],
  spare: [u32],
  reach: Int,
  limit: Int,
) {
  require done.size == shifted.size
  require every x, left in spare { planned_before(shifted.size, shifted, x) + left == limit }
  require every ink, channel in shifted {
    channel.is_mixed()
      and channel.width() == spare.size
      and channel.has_used_room(spare, reach)
      and channel.planned == channel.shifted
      and done[ink].shifted == channel.shifted
      and done[ink].shortfalls == channel.shortfalls
      and done[ink].capacities == channel.capacities
  }

  claim have_used_room(done, spare, reach, limit)

  prove every x in 0..spare.size {
    shifted_before(done.size, done, x) == planned_before(done.size, shifted, x)
  } by {
    shifted_was_planned(done.size, shifted, done, x)
  }
}

pub proof fn same_plans(inks: Int, before: [Channel], after: [Channel], x: Int) {
  require 0 <= inks <= before.size, after.size == before.size
  require every ink, channel in after { channel.has_plan_of(before[ink]) }
  claim planned_before(inks, after, x) == planned_before(inks, before, x)

  if inks > 0 { same_plans(inks - 1, before, after, x) }
}

pub proof fn same_drops(before: [Channel], after: [Channel], x: Int) {
  require after.size == before.size
  require every ink, channel in after { channel.is_ending_of(before[ink]) }
  claim after.sum(channel => channel.ink_at(x)) == before.sum(channel => channel.ink_at(x))

  prove every ink, channel in after { channel.ink_at(x) == before[ink].ink_at(x) }
}

pub proof fn can_be_mixed(
  start: [Channel],
  limited: [Channel],
  shifted: [Channel],
  planes: [[u8]],
  width: Int,
  row: Int,
) {
  require limited.size == start.size, shifted.size == start.size, planes.size == start.size
  require every ink, channel in start {
    channel.width() == width
      and channel.has_rows(row)
      and limited[ink].has_planned(planes[ink], channel)
      and shifted[ink].is_shift_of(limited[ink])
  }

  claim can_mix(shifted, width)
}

pub proof fn can_be_placed(
  limited: [Channel],
  shifted: [Channel],
  mixed: [Channel],
  width: Int,
  row: Int,
) {
  require shifted.size == limited.size, mixed.size == limited.size
  require every ink, channel in limited {
    channel.width() == width
      and channel.watch.rows == row
      and shifted[ink].is_shift_of(channel)
      and mixed[ink].is_mixing_of(shifted[ink])
  }

  claim every channel in mixed {
    channel.width() == width and channel.is_in(row) and channel.can_place()
  }
}

// Each list has the channels after one more stage of a row.
pub proof fn stages_print(
  start: [Channel],
  limited: [Channel],
  shifted: [Channel],
  mixed: [Channel],
  placed: [Channel],
  done: [Channel],
  planes: [[u8]],
) {
  require start.size == planes.size, limited.size == planes.size, shifted.size == planes.size
  require mixed.size == planes.size, placed.size == planes.size, done.size == planes.size
  require every ink, tones in planes {
    limited[ink].has_planned(tones, start[ink])
      and shifted[ink].is_shift_of(limited[ink])
      and mixed[ink].is_mixing_of(shifted[ink])
      and placed[ink].is_placing_of(mixed[ink])
      and placed[ink].wakes_only_for(tones)
      and done[ink].is_ending_of(placed[ink])
  }

  claim every ink, tones in planes { done[ink].has_printed(tones, start[ink]) } by {
    stages_print_ink(
      start[ink],
      limited[ink],
      shifted[ink],
      mixed[ink],
      placed[ink],
      done[ink],
      tones,
    )
  }

  claim every ink, channel in done {
    channel.has_plan_of(mixed[ink]) and channel.own == limited[ink].own
  }
}

proof fn stages_print_ink(
  start: Channel,
  limited: Channel,
  shifted: Channel,
  mixed: Channel,
  placed: Channel,
  done: Channel,
  tones: [u8],
) {
  require limited.has_planned(tones, start),
    shifted.is_shift_of(limited),
    mixed.is_mixing_of(shifted)
  require placed.is_placing_of(mixed), placed.wakes_only_for(tones), done.is_ending_of(placed)
  claim done.has_printed(tones, start)

  volumes_are_real(placed)
  volumes_are_real(done)
}

pub proof fn stays_wet(
  start: [Channel],
  limited: [Channel],
  shifted: [Channel],
  mixed: [Channel],
  placed: [Channel],
  done: [Channel],
  planes: [[u8]],
  room: [u32],
  row: Int,
) {
  require start.size == planes.size, limited.size == planes.size, shifted.size == planes.size
  require mixed.size == planes.size, placed.size == planes.size, done.size == planes.size
  require every ink, tones in planes {
    limited[ink].has_planned(tones, start[ink])
      and shifted[ink].is_shift_of(limited[ink])
      and mixed[ink].is_mixing_of(shifted[ink])
      and placed[ink].has_kept_wet(tones, mixed[ink], room, row)
      and done[ink].is_ending_of(placed[ink])
  }

  claim every ink, tones in planes { done[ink].has_kept_wet(tones, start[ink], room, row) } by {
    ending_keeps_wet(start[ink], mixed[ink], placed[ink], done[ink], tones, room, row)
  }
}

pub proof fn only_stand_ins_are_unasked(
  start: [Channel],
  done: [Channel],
  mixes: [List<StandIn>],
  planes: [[u8]],
) {
  require start.size == planes.size, done.size == planes.size, have_parts(done, mixes, done.size)
  require every ink, tones in planes { done[ink].has_printed(tones, start[ink]) }
  claim are_asked_for(done, mixes, planes)

  parts_have_owners(done, mixes)
}
