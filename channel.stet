// One ink's part of a job, from its tones to its drops, with an account of where the ink went.

import ./bar { Bar }
import ./diffusion { Diffusion }
import ./printer { Ink }

// Where one ink has gone, in femtoliters. `requested` is always `placed + remainder`.
pub data Balance {
  // All that the artwork asked for.
  requested: Int,
  // All of the drops, at their nozzles' measured strengths.
  placed: Int,
  // This is negative if more was placed than requested.
  remainder: Int,
}

pub type Channel {
  pub readonly bar: Bar,
  pub readonly diffusion: Diffusion,
  tone_femtoliters: u16,
  // What each spot of the current row should get.
  planned: List<u32>,
  requested: Int = 0,
}

pub fn Channel.new(ink: Ink, width: Size) -> Channel {
  bar = Bar(ink, width)
  Channel {
    diffusion: Diffusion(bar),
    bar,
    tone_femtoliters: ink.tone_femtoliters,
    planned: List.filled(width, u32(0)),
  }
}

pub fn Channel.plan_row(edit self, tones: [u8]) {
  for x, tone in tones {
    @planned[x] = u32(tone) * @tone_femtoliters
    @requested += @planned[x]
  }
}

pub fn Channel.place_row(edit self, row: Size, ink: Size) {
  @diffusion.place_row(@bar, @planned, row, ink)
}

pub fn Channel.balance(self) -> Balance {
  remainder = @diffusion.abandoned + @diffusion.owed.sum()
  Balance { requested: @requested, placed: @diffusion.placed, remainder }
}
