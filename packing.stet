// Packs a row's drops into a head's firing buffer.

import ./bar { Code }

// Returns how many bytes a head's firing buffer takes for one row.
export fn buffer_size(nozzles: Size) -> Size { (nozzles + 1) / 2 }

// Writes two firing codes to each byte, with the left nozzle's in the high four bits. If the head
// has an odd number of nozzles, the last four bits are 0.
pub fn pack(heads: [u32], codes: [Code], head: Size, first_column: Int, edit buffer: [u8]) {
  for at in 0..buffer.size {
    x = first_column + 2 * at
    buffer[at] = code_for(heads, codes, head, x) * 16 + code_for(heads, codes, head, x + 1)
  }
}

// A head doesn't fire beside the tile, or where it's the other head's turn.
fn code_for(heads: [u32], codes: [Code], head: Size, x: Int) -> Code {
  if 0 <= x < heads.size and heads[x] == head { codes[x] } else { 0 }
}
