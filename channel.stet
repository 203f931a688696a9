// One ink's part of a job, from its tones to its drops, with an account of where the ink went.

import ./bar { Bar }
import ./diffusion { Diffusion }
import ./limit { limited }
import ./printer { Ink }

// Where one ink has gone, in femtoliters. `requested` is always `placed + remainder`.
pub data Balance {
  // All that the artwork asked for.
  requested: Int,
  // All of the drops, at their nozzles' measured strengths.
  placed: Int,
  // This is negative if more was placed than requested.
  remainder: Int,
  // The part of the remainder that was removed from spots that asked for more than the limit.
  over_limit: Int,
}

pub type Channel {
  pub readonly bar: Bar,
  pub readonly diffusion: Diffusion,
  tone_femtoliters: u16,
  // What each spot of the current row should get.
  planned: List<u32>,
  requested: Int = 0,
  over_limit: Int = 0,
}

pub fn Channel.new(ink: Ink, width: Size) -> Channel {
  bar = Bar(ink, width)
  Channel {
    diffusion: Diffusion(bar),
    bar,
    tone_femtoliters: ink.tone_femtoliters,
    planned: List.filled(width, u32(0)),
  }
}

// Begins a row, and adds what each spot asks for to its total of all inks.
pub fn Channel.request_row(edit self, tones: [u8], edit totals: [Int]) {
  for x, tone in tones {
    @planned[x] = u32(tone) * @tone_femtoliters
    @requested += @planned[x]
    totals[x] += @planned[x]
  }
}

pub fn Channel.limit_row(edit self, totals: [Int], limit: u32) {
  for x, total in totals {
    amount = limited(@planned[x], total, limit)
    @over_limit += @planned[x] - amount
    @planned[x] = amount
  }
}

pub fn Channel.place_row(edit self, edit room: [u32], row: Size, ink: Size) {
  @diffusion.place_row(@bar, @planned, edit room, row, ink)
}

pub fn Channel.balance(self) -> Balance {
  remainder = @over_limit + @diffusion.abandoned + @diffusion.owed.sum()
  Balance { requested: @requested, placed: @diffusion.placed, remainder, over_limit: @over_limit }
}
