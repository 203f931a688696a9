// Why the nozzle that has been due longest is the one that fires.

part of stages

proof fn grants_take_turns(
  before: [Channel],
  woken: [Channel],
  bids: [Bid],
  wakes: [List<Wake>],
  planes: [[u8]],
  limits: [u32],
  row: Int,
) {
  require woken.size == before.size, planes.size == before.size
  require every ink, channel in before {
    channel.has_bids(bids, ink, planes[ink], row)
      and woken[ink].is_waking_of(channel, planes[ink], row)
      and ink < wakes.size
      and woken[ink].wetting.wakes == wakes[ink]
  }

  require every bid in bids {
    bid.ink < before.size
      and bid.column < limits.size
      and before[bid.ink].may_bid(bid, planes[bid.ink], row)
      and (bid.wake.drop > limits[bid.column] or bid.had_its_turn(bids, wakes))
  }

  claim have_woken_in_turn(woken, before, planes, limits, row)

  prove every bid in bids {
    if bid.is_granted(wakes) { woken[bid.ink].has_woken_due_by(bid.column, bid.due_row) }
  }
}

proof fn wakes_take_turns(
  before: [Channel],
  woken: [Channel],
  placed: [Channel],
  planes: [[u8]],
  limits: [u32],
  row: Int,
) {
  require woken.size == before.size, placed.size == before.size, planes.size == before.size
  require have_woken_in_turn(woken, before, planes, limits, row)
  require every ink, channel in placed {
    woken[ink].is_waking_of(before[ink], planes[ink], row)
      and channel.has_plan_of(woken[ink])
      and channel.has_fired_wakes(woken[ink], row)
  }

  claim have_taken_turns(placed, before, planes, limits, row)

  prove every ink, channel in placed, x: Int, due_row: Int {
    if woken[ink].has_woken_due_by(x, due_row) { channel.has_fired_due_by(before[ink], x, due_row) }
  }
}

proof fn same_turns(
  start: [Channel],
  mixed: [Channel],
  placed: [Channel],
  done: [Channel],
  planes: [[u8]],
  limits: [u32],
  row: Int,
) {
  require start.size == done.size,
    have_taken_turns(placed, mixed, planes, limits, row),
    placed.size == done.size
  require every ink, channel in done { channel.has_turns_of(placed[ink], start[ink], mixed[ink]) }
  claim have_taken_turns(done, start, planes, limits, row)
}
