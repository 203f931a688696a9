// The terms in which a channel's claims are written. None of this is built into the library.

part of channel

// The code is one that the ink has, for a nozzle that's alive, and this is what it really lays.
spec fn is_drop(bar: Bar, head: Int, x: Int, code: Code, volume: Int) -> Bool {
  code <= bar.drops.last_code
    and (code == 0 or strength_over(bar.heads, head, x) > 0)
    and volume == bar.drops.picoliters[code] * strength_over(bar.heads, head, x)
}

// The code that a head fires at column x in the latest row.
pub spec fn Channel.code(self, head: Int, x: Int) -> Code {
  code_at(@diffusion.heads, @diffusion.codes, head, x)
}

// The nozzle is alive and over the tile, and the ink has a drop for this code.
pub spec fn Channel.may_fire(self, head: Int, nozzle: Int, code: Int) -> Bool {
  @bar.heads.get(head) is some(placed)
    and placed.strengths.get(nozzle) is some(strength)
    and strength > 0
    and 0 <= placed.first_column + nozzle < @width()
    and code <= @bar.drops.last_code
}

pub spec fn Channel.laid_by(self, head: Int, x: Int) -> Int {
  @bar.drops.picoliters[@code(head, x)] * strength_over(@bar.heads, head, x)
}

// What all of the heads' codes put on column x, at their nozzles' measured strengths.
pub spec fn Channel.ink_at(self, x: Int) -> Int {
  range_list(0, @bar.heads.size).sum(head => @laid_by(head, x))
}

pub spec fn Channel.ink_in_row(self) -> Int { range_list(0, @width()).sum(x => @ink_at(x)) }

// Ink that's requested or stands in, and isn't yet either placed or in the remainder.
pub spec fn Channel.pending(self) -> Int {
  @requested + @stood_in + @added - @over_limit - @unshifted - @replaced - @diffusion.total()
}

// The watch has been told of all of these rows, and of no more.
pub spec fn Channel.has_rows(self, rows: Int) -> Bool {
  @watch.rows == rows and @watch.is_up_to(rows)
}

// The watch has been told of the rows before this one, and perhaps of its plan.
pub spec fn Channel.is_in(self, row: Int) -> Bool {
  @watch.rows == row and @watch.is_up_to(row + 1)
}

pub spec fn Channel.has_setup_of(self, other: Channel) -> Bool {
  identical(@bar, other.bar)
    and @capacities == other.capacities
    and @tone_femtoliters == other.tone_femtoliters
    and @watch.has_setup_of(other.watch)
}

spec fn Channel.has_wetting_of(self, other: Channel) -> Bool {
  identical(@wetting, other.wetting) and @added == other.added
}

// The drop of this row's wake at column x, whether it's due or early, or 0 if there's none.
pub spec fn Channel.wake_at(self, x: Int) -> Int {
  claim result >= 0

  wake_at(@wetting.wakes, x)
}

// The room that a wake at column x was judged by.
pub spec fn Channel.offered_at(self, x: Int) -> Int {
  claim result <= u32.max_value()

  if 0 <= x < @wetting.offered.size { @wetting.offered[x] } else { u32.max_value() }
}

// Each spot that's over its column's handover has the head with the larger drops, unless a wake
// took it.
pub spec fn Channel.has_handed_over(self) -> Bool {
  every x, column in @bar.columns {
    if @planned[x] > column.handover and @wake_at(x) == 0 {
      @diffusion.heads[x] == column.head + Int(column.is_right_larger)
    }
  }
}

// No nozzle is left due that could have fired in this row, with the `room` that all other inks'
// drops left it. Only a due one has taken a spot, or an early one that's paler than its drop, and
// every count follows the firing codes.
pub spec fn Channel.has_kept_wet(
  self,
  tones: [u8],
  before: Channel,
  room: [u32],
  row: Int,
) -> Bool {
  opaque

  (was, heads, codes) = (before.wetting, @diffusion.heads, @diffusion.codes)
  @wetting.has_setup_of(was)
    and @wetting.has_counted(was, @bar, heads, codes, row)
    and tones.size == @width()
    and room.size == @width()
    and every x in 0..was.width() {
      (tone, left) = (tones[x], room[x] + @diffusion.volumes[x])
      was.is_served(@bar, x, false, tone, @planned[x], left, row, heads, codes)
        and was.is_served(@bar, x, true, tone, @planned[x], left, row, heads, codes)
        and (@wake_at(x) == 0
          or @planned[x] < @wake_at(x)
          or was.due_rows[x].of(heads[x] != @bar.columns[x].head) <= row)
    }
}

// The row in which this nozzle became due, if it could fire at column x with all of the `limit`.
pub spec fn Channel.due_since(
  self,
  x: Int,
  is_right: Bool,
  tones: [u8],
  planned: [u32],
  limit: Int,
  row: Int,
) -> Int? {
  if 0 <= x < min(@wetting.width(), min(tones.size, planned.size))
      and @wetting.could_fire(@bar, x, is_right, tones[x], planned[x], limit, row) {
    @wetting.due_rows[x].of(is_right)
  } else {
    none
  }
}

// The nozzle that's chosen to fire at column x was due by this row.
pub spec fn Channel.has_woken_due_by(self, x: Int, due_row: Int) -> Bool {
  @wake_at(x) > 0 and @wetting.due_rows[x].of(@wetting.wakes[x].is_right) <= due_row
}

// A nozzle has fired at column x that was due by this row, as its count was `before`.
pub spec fn Channel.has_fired_due_by(self, before: Channel, x: Int, due_row: Int) -> Bool {
  was = before.wetting
  0 <= x < min(@width(), was.width())
    and ((@code(@bar.columns[x].head, x) != 0 and was.due_rows[x].left <= due_row)
      or (@code(@bar.columns[x].head + 1, x) != 0 and was.due_rows[x].right <= due_row))
}

// A wake only takes a spot that asks for its ink, or where that stands in.
pub spec fn Channel.wakes_only_for(self, tones: [u8]) -> Bool {
  tones.size == @width()
    and every x, tone in tones { @wake_at(x) == 0 or tone > 0 or @planned[x] > 0 }
}

spec fn Channel.has_request_of(self, other: Channel) -> Bool {
  @has_setup_of(other)
    and @own == other.own
    and @requested == other.requested
    and @over_limit == other.over_limit
}

// The limit has taken what a row of tones asks for, beyond its own amounts.
pub spec fn Channel.has_limited(self, tones: [u8], before: Channel) -> Bool {
  @own.size == tones.size
    and @requested == before.requested + tones.sum() * @tone_femtoliters
    and @over_limit == before.over_limit + tones.sum() * @tone_femtoliters - @own.sum()
}

// What shifting has taken out of the row's plan is what its shortfalls lack, and is counted.
pub spec fn Channel.has_shifted(self, before: Channel) -> Bool {
  keeps_own(@own, @shifted, @capacities)
    and keeps_bare(@own, @shifted)
    and are_shortfalls(@shortfalls, @own, @capacities)
    and total_missing(@shortfalls) == @own.sum() - @shifted.sum()
    and @unshifted + @replaced == before.unshifted + before.replaced + total_missing(@shortfalls)
    and @watch.was_overasked == @overasked_after(before.watch.was_overasked)
}

// No more of the row is replaced than was left unshifted, and its parts of other inks' mixes fit
// what its columns can lay.
pub spec fn Channel.is_mixed(self) -> Bool {
  are_parts_of(@replacing, @shortfalls)
    and @shifted.size == @width()
    and every x, amount in @planned { @shifted[x] <= amount <= @capacities[x] }
}

// What's replaced in the row, and what stands in, are counted.
pub spec fn Channel.has_mixed(self, before: Channel) -> Bool {
  @is_mixed()
    and @replaced == before.replaced + @replacing.sum()
    and @stood_in == before.stood_in + @planned.sum() - @shifted.sum()
}

// It has the other's plan for the row, at every stage, and the same account of it.
pub spec fn Channel.has_plan_of(self, other: Channel) -> Bool {
  @has_request_of(other)
    and @shifted == other.shifted
    and @planned == other.planned
    and @shortfalls == other.shortfalls
    and @replacing == other.replacing
    and @unshifted == other.unshifted
    and @replaced == other.replaced
    and @stood_in == other.stood_in
}

// Says which columns have been asked for more than they can lay, in earlier rows or in this one.
spec fn Channel.overasked_after(self, earlier: [Bool]) -> List<Bool> {
  range_list(0, min(earlier.size, min(@own.size, @capacities.size)))
    .map(x => earlier[x] or @own[x] > @capacities[x])
}

// The row's ink is only left unshifted where `spare` leaves no room for it within reach.
pub spec fn Channel.has_used_room(self, spare: [u32], reach: Int) -> Bool {
  are_hemmed_in(@shortfalls, reach, @shifted, @capacities, spare)
}

// The watch has been given the row's shortfalls and plan, and what its firing codes really lay.
pub spec fn Channel.has_watched(self, before: Channel) -> Bool {
  @watch.history() == before.watch.history() + [Row { planned: @planned, laid: @diffusion.volumes }]
    and @watch.short_spots
      == before.watch.short_spots + spots_in(before.watch.rows, @shortfalls, @replacing)
    and every x, volume in @diffusion.volumes { volume == @ink_at(x) }
}

// This is `before` with a row of tones planned, and not yet placed.
pub spec fn Channel.has_planned(self, tones: [u8], before: Channel) -> Bool {
  @has_setup_of(before)
    and @has_limited(tones, before)
    and @planned == @own
    and identical(@watch, before.watch)
    and @has_wetting_of(before)
    and @unshifted == before.unshifted
    and @replaced == before.replaced
    and @stood_in == before.stood_in
    and @diffusion.placed == before.diffusion.placed
    and @pending() == before.pending() + @planned.sum()
    and every x, tone in tones { tone > 0 or @planned[x] == 0 }
}

// This is `before` with its planned row shifted.
pub spec fn Channel.is_shift_of(self, before: Channel) -> Bool {
  @has_request_of(before)
    and @has_shifted(before)
    and @has_mixed(before)
    and @has_wetting_of(before)
    and @planned == @shifted
    and (every amount in @replacing { amount == 0 })
    and @watch.short_spots == before.watch.short_spots
    and @is_in(before.watch.rows)
    and @watch.history() == before.watch.history()
    and identical(@diffusion, before.diffusion)
    and @pending() - @planned.sum() == before.pending() - before.planned.sum()
}

// This is `before` with some of its shifted row replaced, or with parts of other inks' mixes added.
pub spec fn Channel.is_mixing_of(self, before: Channel) -> Bool {
  @has_request_of(before)
    and @is_mixed()
    and @has_wetting_of(before)
    and @shifted == before.shifted
    and @shortfalls == before.shortfalls
    and @unshifted + @replaced == before.unshifted + before.replaced
    and @replaced - @replacing.sum() == before.replaced - before.replacing.sum()
    and @stood_in - @planned.sum() == before.stood_in - before.planned.sum()
    and @is_in(before.watch.rows)
    and @watch.has_shifts_of(before.watch)
    and @watch.history() == before.watch.history()
    and identical(@diffusion, before.diffusion)
}

// Its plan fits what its columns can lay, and the watch can be told of the row's shortfalls.
pub spec fn Channel.can_place(self) -> Bool {
  (every x, amount in @planned { amount <= @capacities[x] }) and every shortfall in @shortfalls {
    shortfall.column < @width()
      and @watch.was_overasked[shortfall.column]
      and @replacing[shortfall.column] <= shortfall.missing
  }
}

pub spec fn Channel.has_wakes(self, row: Int) -> Bool { @wetting.has_wakes(@bar, @planned, row) }

pub spec fn Channel.may_bid(self, bid: Bid, tones: [u8], row: Int) -> Bool {
  @wetting.may_bid(bid, @bar, tones, @planned, row)
}

pub spec fn Channel.has_bids(self, bids: [Bid], ink: Int, tones: [u8], row: Int) -> Bool {
  @wetting.has_bids(bids, ink, @bar, tones, @planned, row)
}

// These wakes serve its due nozzles, given the `room` that all inks' wakes have left.
pub spec fn Channel.is_served_by(self, wakes: [Wake], tones: [u8], room: [u32], row: Int) -> Bool {
  wakes.size == @wetting.width()
    and tones.size == @width()
    and room.size == @width()
    and every x, wake in wakes {
      room[x] + wake.drop <= u32.max_value()
        and @wetting.is_wake(wake, @bar, x, tones[x], @planned[x], room[x] + wake.drop, row)
    }
}

// This is `before` with its wakes chosen for a row of tones.
pub spec fn Channel.is_waking_of(self, before: Channel, tones: [u8], row: Int) -> Bool {
  @has_plan_of(before)
    and identical(@watch, before.watch)
    and identical(@diffusion, before.diffusion)
    and @added == before.added
    and @has_wakes(row)
    and @wetting.has_counts_of(before.wetting)
    and @wetting.tones == tones
}

// What it has taken of the room at column x, while its drops are being chosen.
pub spec fn Channel.next_volume_at(self, x: Int) -> Int {
  claim result >= 0

  if 0 <= x < @diffusion.next_volumes.size { @diffusion.next_volumes[x] } else { 0 }
}

// Its drops are chosen as far as its diffusion's edge. Every wake will be fired, and keeps its
// room until then.
pub spec fn Channel.is_partway(self, row: Size) -> Bool {
  opaque

  @options.are_for(@bar, @aims)
    and @diffusion.is_partway(@options, row)
    and every x, volume in @diffusion.next_volumes {
      wake = @wake_at(x)
      (@diffusion.has_reached(x, row) or volume == wake)
        and (wake == 0
          or (@options.codes[x] > 0 and wake == @bar.drops.picoliters[1] * @options.strengths[x]))
    }
}

// This is `before` with its aims set, and a nozzle chosen for each spot of the row.
pub spec fn Channel.has_begun(self, before: Channel, row: Size) -> Bool {
  opaque

  @has_plan_of(before)
    and identical(@watch, before.watch)
    and @diffusion.placed == before.diffusion.placed
    and @diffusion.total_with(@aims, row) - @added
      == before.diffusion.total() - before.added + @planned.sum()
    and (every x, column in @bar.columns {
      @wake_at(x) > 0
        or ((@planned[x] > 0 or @aims[x] == 0)
          and (@planned[x] <= column.handover
            or @options.heads[x] == column.head + Int(column.is_right_larger)))
    })
    and @wetting.has_wakes_of(before.wetting)
    and @wetting.due_rows == before.wetting.due_rows
    and every x, wake in @wetting.wakes {
      wake.drop == 0 or @options.heads[x] == @bar.columns[x].head + Int(wake.is_right)
    }
}

// This is `before` with its wakes fired, and all of its drops counted.
pub spec fn Channel.has_fired_wakes(self, before: Channel, row: Int) -> Bool {
  @wetting.has_wakes_of(before.wetting)
    and @wetting.has_counted(before.wetting, @bar, @diffusion.heads, @diffusion.codes, row)
    and every x, wake in @wetting.wakes {
      if wake.drop > 0 {
        @diffusion.codes[x] > 0 and @diffusion.heads[x] == @bar.columns[x].head + Int(wake.is_right)
      }
    }
}

// This is `before` with its planned row placed.
pub spec fn Channel.is_placing_of(self, before: Channel) -> Bool {
  @has_plan_of(before)
    and @watch.was_overasked == before.watch.was_overasked
    and @watch.rows == before.watch.rows + 1
    and @watch.is_in_band()
    and @has_watched(before)
    and @has_handed_over()
    and @diffusion.placed == before.diffusion.placed + @ink_in_row()
    and @pending() == before.pending() - @planned.sum()
    and every x, amount in @planned { amount > 0 or @wake_at(x) > 0 or @diffusion.codes[x] == 0 }
}

// Its wakes were offered all the room that the other inks have left so far.
pub spec fn Channel.leaves(self, room: [u32]) -> Bool {
  every x, left in room { left + @wake_at(x) <= @offered_at(x) }
}

// This is `before` with its drops chosen as far as `edge`, and the same is still true.
pub spec fn Channel.is_at(self, edge: Int, before: Channel, room: [u32], row: Size) -> Bool {
  @is_partway(row)
    and @has_begun(before, row)
    and @width() == room.size
    and @diffusion.edge == edge
    and every x, left in room { left + @next_volume_at(x) <= before.offered_at(x) }
}

// The same is still true once it has fired them, and placed the rest of its row.
pub spec fn Channel.has_placed(self, before: Channel, room: [u32], row: Int) -> Bool {
  @is_placing_of(before)
    and @has_fired_wakes(before, row)
    and every x, left in room { left + @ink_at(x) <= before.offered_at(x) }
}

// This is `before` with its latest row done, and with that row's band ended if it's whole.
pub spec fn Channel.is_ending_of(self, before: Channel) -> Bool {
  @has_plan_of(before)
    and @has_wetting_of(before)
    and @has_rows(before.watch.rows)
    and @watch.has_shifts_of(before.watch)
    and @watch.history() == before.watch.history()
    and identical(@diffusion, before.diffusion)
}

// This is `before` with a row of tones printed.
pub spec fn Channel.has_printed(self, tones: [u8], before: Channel) -> Bool {
  @has_setup_of(before)
    and @has_limited(tones, before)
    and @has_shifted(before)
    and @has_mixed(before)
    and @has_rows(before.watch.rows + 1)
    and @has_watched(before)
    and @has_handed_over()
    and @diffusion.placed == before.diffusion.placed + @ink_in_row()
    and @pending() == before.pending()
    and (every x, tone in tones { tone > 0 or @own[x] == 0 })
    and @wakes_only_for(tones)
    // A spot that has no plan gets no drops, unless the limit took all that it asked for from a due
    // nozzle.
    and every x, amount in @planned {
      amount > 0 or @wake_at(x) > 0 or every head in 0..@bar.heads.size { @code(head, x) == 0 }
    }
}

// It has this idle limit, or none if that's 0, and its nozzles' counts begin under it.
pub spec fn Channel.has_idle_limit(self, idle_limit: Int) -> Bool {
  @wetting.idle_limit == idle_limit
    and @wetting.is_fresh()
    and @wetting.max_arrears == 6 * @watch.step()
}
