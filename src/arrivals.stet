// Which of one grid's packets are on disk, in the compact form that's saved.
import server/store
import /share/grid { Cell, Line, Part, max_side }
import /share/manifest { GridNumber, Manifest }
import ./losses { Losses }

pub type Arrivals {
  pieces: [u32; max_side] = [0; max_side],  // a word for each row, with a bit for each column
  row_parity: u32 = 0,
  column_parity: u32 = 0,
}

pub Arrivals is store.Row

pub fn Arrivals.new() -> Arrivals { Arrivals {} }

pub fn Arrivals.has(self, part: Part) -> Bool {
  (word, bit) = match part {
    :piece(cell) => (@pieces[cell.row], cell.column)
    :parity(:row(row)) => (@row_parity, row)
    :parity(:column(column)) => (@column_parity, column)
  }

  (word & (u32(1) << bit)) != 0
}

pub fn Arrivals.add(edit self, part: Part) {
  claim every other: Part { @has(other) == (other == part or (old self).has(other)) }

  match part {
    :piece(cell) => @pieces[cell.row] |= u32(1) << cell.column
    :parity(:row(row)) => @row_parity |= u32(1) << row
    :parity(:column(column)) => @column_parity |= u32(1) << column
  }
}

pub fn Arrivals.has_all(self, other: Arrivals) -> Bool {
  claim if result {
    every part: Part { @has(part) or not other.has(part) }
  }

  (other.row_parity & ~@row_parity) == 0
    and (other.column_parity & ~@column_parity) == 0
    and every row in 0..max_side { (other.pieces[row] & ~@pieces[row]) == 0 }
}

pub fn Arrivals.piece_count(self) -> Int { @pieces.sum(word => Int(word.count_ones())) }

pub fn Arrivals.losses(self, manifest: Manifest, grid: GridNumber) -> Losses {
  claim every cell: Cell {
    result.lost.has(cell) == (manifest.has(grid, :piece(cell)) and not @has(:piece(cell)))
  }

  claim every line: Line {
    result.parity.has(line) == (manifest.has(grid, :parity(line)) and @has(:parity(line)))
  }

  Losses {
    lost: Set.of(manifest.cells(grid).filter(cell => not @has(:piece(cell)))),
    parity: manifest.lines(grid).filter(line => @has(:parity(line))),
  }
}
