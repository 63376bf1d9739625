// The places in one grid of packets.

pub const max_side = 32

pub type Index = Int where 0 <= it < max_side
pub type Line = row(Index) | column(Index)
pub data Cell { row: Index, column: Index }

// A packet carries a piece of the file, or the XOR of all the pieces on a line.
pub type Part = piece(Cell) | parity(Line)

pub fn Cell.is_on(self, line: Line) -> Bool {
  match line {
    :row(row) => @row == row
    :column(column) => @column == column
  }
}

// A short piece counts as if it were padded with zeros.
pub fn add_to_parity(edit parity: [u8], piece: [u8]) {
  require piece.size <= parity.size
  claim every at, byte in parity { byte == (old parity)[at] ^ (piece.get(at) else 0) }

  for at, byte in piece { parity[at] ^= byte }
}
