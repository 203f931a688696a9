// Why what each stage of a row has done is still true at the row's end.

part of stages

// The channels as a row begins, and after each of its stages. `room` is what its drops have left.
pub spec data Stages {
  planes: List<List<u8>>,
  row: Size,
  room: List<u32>,
  start: List<Channel>,
  limited: List<Channel>,
  shifted: List<Channel>,
  mixed: List<Channel>,
  woken: List<Channel>,
  placed: List<Channel>,
  done: List<Channel>,
}
  where start.size == planes.size
    and limited.size == planes.size
    and shifted.size == planes.size
    and mixed.size == planes.size
    and woken.size == planes.size
    and placed.size == planes.size
    and done.size == planes.size
    and every ink, tones in planes {
      start[ink].width() == room.size
        and limited[ink].has_planned(tones, start[ink])
        and shifted[ink].is_shift_of(limited[ink])
        and mixed[ink].is_mixing_of(shifted[ink])
        and woken[ink].is_waking_of(mixed[ink], tones, row)
        and placed[ink].has_placed(woken[ink], room, row)
        and done[ink].is_ending_of(placed[ink])
    }

// Each ink has printed its tones, and the row's drops are the ones that were placed.
pub proof fn row_is_printed(stages: Stages, mixes: [List<StandIn>]) {
  spec (planes, done) = (stages.planes, stages.done)

  require have_parts(stages.mixed, mixes, planes.size)

  claim every ink, tones in planes { done[ink].has_printed(tones, stages.start[ink]) }
  claim have_parts(done, mixes, planes.size) and are_asked_for(done, mixes, planes)
  claim every x in 0..stages.room.size {
    done.sum(channel => channel.ink_at(x)) == stages.placed.sum(channel => channel.ink_at(x))
  } by {
    same_drops(stages.placed, done, x)
  }

  prove every ink, tones in planes {
    done[ink].has_printed(tones, stages.start[ink]) and done[ink].has_plan_of(stages.mixed[ink])
  } by {
    ink_is_printed(stages, ink)
  }

  keeps_parts(stages.mixed, done, mixes)
  parts_have_owners(done, mixes)
}

// `spare` is what shifting left under the limit.
pub proof fn row_keeps_its_plan(stages: Stages, spare: [u32], reach: Int, limit: Int) {
  spec (inks, done) = (stages.planes.size, stages.done)

  require spare.size == stages.room.size
  require every x, left in spare { planned_before(inks, stages.shifted, x) + left == limit }
  require every channel in stages.shifted { channel.has_used_room(spare, reach) }

  claim have_used_room(done, spare, reach, limit)
  claim every ink, channel in done { channel.own == stages.limited[ink].own }
  claim every x in 0..spare.size {
    planned_before(inks, done, x) == planned_before(inks, stages.mixed, x)
  } by {
    same_plans(inks, stages.mixed, done, x)
  }

  keeps_room_used(stages.shifted, done, spare, reach, limit)
}

// `limits` is the room that the wakes began with.
pub proof fn row_keeps_wet(stages: Stages, limits: [u32]) {
  spec (planes, row, done) = (stages.planes, stages.row, stages.done)

  require have_woken_in_turn(stages.woken, stages.mixed, planes, limits, row)

  claim have_taken_turns(done, stages.start, planes, limits, row)
  claim every ink, tones in planes {
    done[ink].has_kept_wet(tones, stages.start[ink], stages.room, row)
  } by {
    ink_keeps_wet(stages, ink)
  }

  prove every ink, channel in done {
    channel.has_turns_of(stages.placed[ink], stages.start[ink], stages.mixed[ink])
  } by {
    ending_keeps_turns(stages.start[ink], stages.mixed[ink], stages.placed[ink], channel)
  }

  wakes_take_turns(stages.mixed, stages.woken, stages.placed, planes, limits, row)
  same_turns(stages.start, stages.mixed, stages.placed, done, planes, limits, row)
}

proof fn ink_is_printed(stages: Stages, ink: Size) {
  require ink < stages.planes.size
  claim stages.done[ink].has_printed(stages.planes[ink], stages.start[ink])
  claim stages.done[ink].has_plan_of(stages.mixed[ink])

  (tones, placed) = (stages.planes[ink], stages.placed[ink])
  wakes_keep_wet(stages.mixed[ink], stages.woken[ink], placed, tones, stages.room, stages.row)
  volumes_are_real(placed)
  volumes_are_real(stages.done[ink])
}

proof fn ink_keeps_wet(stages: Stages, ink: Size) {
  spec (tones, room, row) = (stages.planes[ink], stages.room, stages.row)

  require ink < stages.planes.size

  claim stages.done[ink].has_kept_wet(tones, stages.start[ink], room, row)

  (mixed, placed) = (stages.mixed[ink], stages.placed[ink])
  wakes_keep_wet(mixed, stages.woken[ink], placed, tones, room, row)
  ending_keeps_wet(stages.start[ink], mixed, placed, stages.done[ink], tones, room, row)
}

proof fn shifted_was_planned(inks: Int, shifted: [Channel], done: [Channel], x: Int) {
  require 0 <= inks <= shifted.size, done.size == shifted.size
  require every ink, channel in shifted {
    channel.is_mixed() and done[ink].shifted == channel.planned
  }

  claim shifted_before(inks, done, x) == planned_before(inks, shifted, x)

  if inks > 0 { shifted_was_planned(inks - 1, shifted, done, x) }
}

proof fn keeps_room_used(
  shifted: [Channel],
  done: [Channel],
  spare: [u32],
  reach: Int,
  limit: Int,
) {
  require done.size == shifted.size
  require every x, left in spare { planned_before(shifted.size, shifted, x) + left == limit }
  require every ink, channel in shifted {
    channel.is_mixed()
      and channel.width() == spare.size
      and channel.has_used_room(spare, reach)
      and channel.planned == channel.shifted
      and done[ink].shifted == channel.shifted
      and done[ink].shortfalls == channel.shortfalls
      and done[ink].capacities == channel.capacities
  }

  claim have_used_room(done, spare, reach, limit)

  prove every x in 0..spare.size {
    shifted_before(done.size, done, x) == planned_before(done.size, shifted, x)
  } by {
    shifted_was_planned(done.size, shifted, done, x)
  }
}

proof fn same_plans(inks: Int, before: [Channel], after: [Channel], x: Int) {
  require 0 <= inks <= before.size, after.size == before.size
  require every ink, channel in after { channel.has_plan_of(before[ink]) }
  claim planned_before(inks, after, x) == planned_before(inks, before, x)

  if inks > 0 { same_plans(inks - 1, before, after, x) }
}

proof fn same_drops(before: [Channel], after: [Channel], x: Int) {
  require after.size == before.size
  require every ink, channel in after { channel.is_ending_of(before[ink]) }
  claim after.sum(channel => channel.ink_at(x)) == before.sum(channel => channel.ink_at(x))

  prove every ink, channel in after { channel.ink_at(x) == before[ink].ink_at(x) }
}
