// A test bench that stands in for the printer. It works out what lands on the tile from just the
// firing buffers and the printer's description, and checks the rules on that.
import ./nozzles { Job }
import ./printer { Ink, Printer }

// `landed[ink][x]` is all the ink that column x got, in femtoliters, and `drops[ink][row][x]` is
// what it got in one row. `heads[ink][row][x]` is the head that fired there.
pub data Print {
  job: Job,
  landed: List<List<Int>>,
  drops: List<List<List<Int>>>,
  heads: List<List<List<Int?>>>,
}

// A hash of every drop, for a test that has to notice if any of them changes.
pub fn Print.fingerprint(self) -> Int {
  var hash = 0
  for plane in @drops {
    for row in plane {
      for amount in row { hash = (hash * 65_599 + amount) % 1_000_000_007 }
    }
  }

  hash
}

// The rows in which a head fired at column x.
pub fn Print.rows_fired(self, x: Int, head: Int = 0, ink: Int = 0) -> List<Int> {
  List.filled_by(@heads[ink].size, row => row).filter(row => @heads[ink][row][x] == head)
}

// The longest rest of a head's nozzles over these columns, counting those at the tile's ends.
pub fn Print.longest_rest(self, from: Int = 0, to: Int = 15, head: Int = 0, ink: Int = 0) -> Int {
  var longest = 0
  for x in from..to {
    rows = [-1] + @rows_fired(x, head, ink) + [@heads[0].size]
    for i in 1..rows.size { longest = max(longest, rows[i] - rows[i - 1] - 1) }
  }

  longest
}

// All that the first ink laid in these rows.
pub fn Print.landed_in(self, from_row: Int, to_row: Int) -> Int {
  @drops[0][from_row..to_row].sum(row => row.sum())
}

// The first ink's most drops in any row from this one on.
pub fn Print.fullest_row(self, from_row: Int) -> Int {
  @drops[0][from_row..].map(row => row.count(drop => drop > 0)).max() else 0
}

// Prints a tile whose tones are given by `tone_at(ink, x, row)`.
pub fn print_tile(
  printer: Printer,
  width: Size,
  rows: Size,
  tone_at: fn(Int, Int, Int) -> u8,
) -> Print {
  inks = printer.inks.size
  var job = Job(printer, width)
  var landed = List.filled(inks, List.filled(width, 0)), requested = List.filled(inks, 0)
  var drops = List.filled(inks, List<List<Int>>()), heads = List.filled(inks, List<List<Int?>>())
  for row in 0..rows {
    planes = List.filled_by(inks, ink => List.filled_by(width, x => tone_at(ink, x, row)))
    job.add_row(planes.map(tones => tones[..]))

    var totals = List.filled(width, 0)
    for index, ink in printer.inks {
      (amounts, fired) = fire_row(job, ink, index, width)
      drops[index].push(amounts)
      heads[index].push(fired)
      for x, amount in drops[index][row] {
        if amount != 0 { expect is_asked_for(printer, planes, index, x) }
        totals[x] += amount
        landed[index][x] += amount
        requested[index] += Int(planes[index][x]) * ink.tone_femtoliters
      }
    }

    expect totals.all(total => total <= printer.limit_femtoliters)
  }

  for ink, balance in job.balances() {
    expect balance.requested == requested[ink] and balance.placed == landed[ink].sum()
    expect balance.requested == balance.placed + balance.remainder
  }

  Print { job, landed, drops, heads }
}

// Spot x asks for this ink, or for one whose mix names it.
fn is_asked_for(printer: Printer, planes: [List<u8>], ink: Int, x: Int) -> Bool {
  planes[ink][x] > 0 or any owner, tones in planes {
    tones[x] > 0 and printer.inks[owner].mix.any(stand_in => stand_in.ink == ink)
  }
}

// Returns how much of one ink the latest row's buffers put on each column, and by which head.
fn fire_row(job: Job, ink: Ink, ink_index: Int, width: Size) -> (List<Int>, List<Int?>) {
  var amounts = List.filled(width, 0), heads = List<Int?>.filled(width, none), x = -Int(ink.margin)
  for index, head in ink.heads {
    var buffer = List.filled(head.strengths.size.ceil_div(2), u8(0xFF))
    job.fill_buffer(ink_index, index, edit buffer)
    codes = buffer.flat_map(byte => [Int(byte >> 4), Int(byte & 15)])
    expect codes[head.strengths.size..].all(code => code == 0)

    x -= head.overlap
    for nozzle, strength in head.strengths {
      if codes[nozzle] != 0 {
        expect strength > 0 and 0 <= x < width and heads[x] is none
        heads[x] = index
        amounts[x] += Int(ink.drop_picoliters[codes[nozzle] - 1]) * strength
      }

      x += 1
    }
  }

  (amounts, heads)
}
