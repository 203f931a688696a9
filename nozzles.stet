// Turns a tile's artwork into drop sizes for each nozzle of a single-pass inkjet printer.
//
// A column is a line along the tile's travel, which one nozzle prints, and a row is a line across
// it. A spot is where the two cross.

import ./channel { Balance, Channel }
import ./limit { Scale, ink_for_turn, scale_for }
import ./options { Options }
import ./packing { buffer_size, pack }
import ./printer { BadSetup, Printer }
import ./stripes { Stripe }

// Why a call on a job was refused. It has then changed nothing.
pub type BadCall = wrong_plane_count | wrong_plane_width | no_such_head | wrong_buffer_size

BadCall is Shown {
  fn text(self) -> Text {
    match self {
      :wrong_plane_count => "a row needs one plane for each ink"
      :wrong_plane_width => "a plane's row needs one tone for each column"
      :no_such_head => "the printer has no such ink or head"
      :wrong_buffer_size => "a firing buffer needs one byte for each two nozzles"
    }
  }
}

// The preparation of one tile, a row at a time.
pub type Job {
  width: Size,
  limit: u32,
  reach: u8,
  channels: List<Channel>,
  rows: Size = 0,
  // These are for the current row. `totals` is what each spot asks for, of all inks together.
  totals: List<Int>,
  scales: List<Scale>,
  // How far each spot's planned amounts are under the limit, and how far its drops are.
  spare: List<u32>,
  room: List<u32>,
  options: Options,
}

// Begins a tile that's `width` columns wide. The job keeps its own copy of what it needs.
export fn Job.new(printer: Printer, width: Int) -> Job fails BadSetup {
  printer.check(width)
  Job {
    width,
    limit: printer.limit_femtoliters,
    reach: printer.reach,
    channels: printer.inks.map(ink => Channel(printer, ink, width)),
    totals: List.filled(width, 0),
    scales: List<Scale>.filled(width, 0),
    spare: List.filled(width, printer.limit_femtoliters),
    room: List.filled(width, printer.limit_femtoliters),
    options: Options(width),
  }
}

// Chooses the drops for the tile's next row. `planes` has that row of each ink's plane, with a tone
// for each column. A tone of 0 is bare.
export fn Job.add_row(edit self, planes: [[u8]]) fails BadCall {
  if planes.size != @channels.size { fail :wrong_plane_count }
  if planes.any(tones => tones.size != @width) { fail :wrong_plane_width }

  @totals.fill(0)
  for ink, tones in planes { @channels[ink].add_request(tones, edit @totals) }
  for x, total in @totals { @scales[x] = scale_for(total, @limit) }

  @spare.fill(@limit)
  for ink, tones in planes { @channels[ink].plan_row(tones, @scales, edit @spare) }

  @room.fill(@limit)
  for turn in 0..@channels.size {
    ink = ink_for_turn(turn, @channels.size, @rows)
    @channels[ink].shift_row(edit @spare, @reach, @rows)
    @channels[ink].place_row(edit @options, edit @room, @rows, ink)
  }

  @rows += 1
}

// Fills one head's firing buffer for the latest row. Each byte has the codes of two nozzles, with
// the left one's in its high four bits. Code 0 fires nothing, and 1 fires the smallest drop.
export fn Job.fill_buffer(self, ink: Int, head: Int, edit buffer: [u8]) fails BadCall {
  channel = @channels.get(ink) else fail :no_such_head
  placed = channel.bar.heads.get(head) else fail :no_such_head
  if buffer.size != buffer_size(placed.strengths.size) { fail :wrong_buffer_size }

  pack(channel.diffusion.heads, channel.diffusion.codes, head, placed.first_column, edit buffer)
}

// Returns each ink's account, for the rows so far.
export fn Job.balances(self) -> List<Balance> { @channels.map(channel => channel.balance()) }

// Lists the stripes that couldn't be hidden in the rows so far, by ink, cause and column.
export fn Job.stripes(self) -> List<Stripe> {
  var stripes = List<Stripe>()
  for ink, channel in @channels { stripes.append(channel.watch.stripes(ink)) }
  stripes
}
