// One ink's part of a job, from its tones to its drops, with an account of where the ink went.

import ./bar { Bar }
import ./diffusion { Diffusion }
import ./limit { limited }
import ./printer { Ink, Printer }
import ./sideways { capacities_of, shift_row }
import ./stripes { Watch }

// Where one ink has gone, in femtoliters. `requested` is always `placed + remainder`.
pub data Balance {
  // All that the artwork asked for.
  requested: Int,
  // All of the drops, at their nozzles' measured strengths.
  placed: Int,
  // This is negative if more was placed than requested.
  remainder: Int,
  // The part of the remainder that was removed from spots that asked for more than the limit.
  over_limit: Int,
  // The part that dead or weak nozzles couldn't lay, and their neighbors had no room for.
  unshifted: Int,
}

pub type Channel {
  pub readonly bar: Bar,
  pub readonly diffusion: Diffusion,
  pub readonly watch: Watch,
  tone_femtoliters: u16,
  capacities: List<u32>,
  // What each spot of the current row should get.
  planned: List<u32>,
  requested: Int = 0,
  over_limit: Int = 0,
  unshifted: Int = 0,
}

pub fn Channel.new(printer: Printer, ink: Ink, width: Size) -> Channel {
  bar = Bar(ink, width)
  Channel {
    diffusion: Diffusion(bar),
    capacities: capacities_of(bar, printer.limit_femtoliters),
    watch: Watch(width, printer.tolerance_percent, bar.widest_step()),
    bar,
    tone_femtoliters: ink.tone_femtoliters,
    planned: List.filled(width, u32(0)),
  }
}

// Begins a row, and adds what each spot asks for to its total of all inks.
pub fn Channel.request_row(edit self, tones: [u8], edit totals: [Int]) {
  for x, tone in tones {
    @planned[x] = u32(tone) * @tone_femtoliters
    @requested += @planned[x]
    totals[x] += @planned[x]
  }
}

// Reduces the spots that ask for too much, and takes this ink's plan out of their `spare`.
pub fn Channel.limit_row(edit self, totals: [Int], limit: u32, edit spare: [Int]) {
  for x, total in totals {
    amount = limited(@planned[x], total, limit)
    @over_limit += @planned[x] - amount
    @planned[x] = amount
    spare[x] -= amount
  }
}

pub fn Channel.shift_row(edit self, edit spare: [Int], reach: u8, row: Size) {
  for shortfall in shift_row(edit @planned, @capacities, edit spare, reach) {
    @unshifted += shortfall.missing
    @watch.note_shortfall(shortfall, row)
  }
}

pub fn Channel.place_row(edit self, edit room: [u32], row: Size, ink: Size) {
  @diffusion.place_row(@bar, @planned, edit room, row, ink)
  @watch.note_drops(@planned, @diffusion.drops, row)
}

pub fn Channel.balance(self) -> Balance {
  remainder = @over_limit + @unshifted + @diffusion.abandoned + @diffusion.owed.sum()
  Balance {
    requested: @requested,
    placed: @diffusion.placed,
    remainder,
    over_limit: @over_limit,
    unshifted: @unshifted,
  }
}
