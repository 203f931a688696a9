// Packs a row's drops into a head's firing buffer.

import ./bar { Code, FirstColumn }

// Returns how many bytes a head's firing buffer takes for one row.
export fn buffer_size(nozzles: Size) -> Size { (nozzles + 1) / 2 }

// The code that a buffer has for a nozzle.
pub spec fn code_in(buffer: [u8], nozzle: Int) -> Int {
  require 0 <= nozzle < 2 * buffer.size

  if nozzle % 2 == 0 { buffer[nozzle / 2] / 16 } else { buffer[nozzle / 2] % 16 }
}

// The code that a head is to fire at column x.
pub spec fn code_at(heads: [u32], codes: [Code], head: Int, x: Int) -> Code {
  if 0 <= x < min(heads.size, codes.size) and heads[x] == head { codes[x] } else { 0 }
}

// Writes two firing codes to each byte, with the left nozzle's in the high four bits. If the head
// has an odd number of nozzles, the last four bits are 0.
pub fn pack(heads: [u32], codes: [Code], head: Size, first_column: FirstColumn, edit buffer: [u8]) {
  proved require codes.size == heads.size
  claim every nozzle in 0..2 * buffer.size {
    code_in(buffer, nozzle) == code_at(heads, codes, head, first_column + nozzle)
  }

  for at in 0..buffer.size {
    x = first_column + 2 * at
    buffer[at] = code_for(heads, codes, head, x) * 16 + code_for(heads, codes, head, x + 1)
  }
}

// A head doesn't fire beside the tile, or where it's the other head's turn.
fn code_for(heads: [u32], codes: [Code], head: Size, x: Int) -> Code {
  proved require codes.size == heads.size

  if 0 <= x < heads.size and heads[x] == head { codes[x] } else { 0 }
}
