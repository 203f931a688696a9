// One ink's part of a job, from its tones to its drops, with an account of where the ink went.

import ./bar { Bar }
import ./diffusion { Diffusion }
import ./limit { Scale, scaled }
import ./options { Options }
import ./printer { Ink, Printer }
import ./sideways { capacities_of, shift_row }
import ./stripes { Watch }

// Where one ink has gone, in femtoliters. `requested` is always `placed + remainder`.
pub data Balance {
  // All that the artwork asked for.
  requested: Int,
  // All of the drops, at their nozzles' measured strengths.
  placed: Int,
  // This is negative if more was placed than requested.
  remainder: Int,
  // The part of the remainder that was removed from spots that asked for more than the limit.
  over_limit: Int,
  // The part that dead or weak nozzles couldn't lay, and their neighbors had no room for.
  unshifted: Int,
}

pub type Channel {
  pub readonly bar: Bar,
  pub readonly diffusion: Diffusion,
  pub readonly watch: Watch,
  tone_femtoliters: u16,
  capacities: List<u32>,
  // What each spot of the current row should get.
  planned: List<u32>,
  requested: Int = 0,
  over_limit: Int = 0,
  unshifted: Int = 0,
}

pub fn Channel.new(printer: Printer, ink: Ink, width: Size) -> Channel {
  bar = Bar(ink, width)
  Channel {
    diffusion: Diffusion(bar),
    capacities: capacities_of(bar, printer.limit_femtoliters),
    watch: Watch(width, printer.tolerance_percent, bar.widest_step()),
    bar,
    tone_femtoliters: ink.tone_femtoliters,
    planned: List.filled(width, u32(0)),
  }
}

// Adds what each spot asks for to its total of all inks.
pub simd fn Channel.add_request(self, tones: [u8], edit totals: [Int]) {
  require totals.size == tones.size

  for x, tone in tones { totals[x] += u32(tone) * @tone_femtoliters }
}

// Begins a row, whose plan comes out of each spot's `spare`.
pub simd fn Channel.plan_row(edit self, tones: [u8], scales: [Scale], edit spare: [Int]) {
  require scales.size == tones.size, spare.size == tones.size, @planned.size == tones.size

  var requested = 0, planned = 0
  for x, tone in tones {
    request = u32(tone) * @tone_femtoliters
    amount = scaled(request, scales[x])
    @planned[x] = amount
    spare[x] -= amount
    requested += request
    planned += amount
  }

  @requested += requested
  @over_limit += requested - planned
}

pub fn Channel.shift_row(edit self, edit spare: [Int], reach: u8, row: Size) {
  for shortfall in shift_row(edit @planned, @capacities, edit spare, reach) {
    @unshifted += shortfall.missing
    @watch.note_shortfall(shortfall, row)
  }
}

pub fn Channel.place_row(edit self, edit options: Options, edit room: [u32], row: Size, ink: Size) {
  options.find(@bar, @planned, room, row, ink)
  @diffusion.place_row(options, @planned, edit room, row)
  @watch.note_drops(@planned, @diffusion.volumes, row)
}

pub fn Channel.balance(self) -> Balance {
  remainder = @over_limit + @unshifted + @diffusion.abandoned + @diffusion.owed.sum()
  Balance {
    requested: @requested,
    placed: @diffusion.placed,
    remainder,
    over_limit: @over_limit,
    unshifted: @unshifted,
  }
}
