// Which of one grid's packets are on disk, in the compact form that's saved.
import server/store
import /share/grid { Cell, Line, Part, max_side }
import /share/manifest { GridNumber, Manifest }
import ./losses { Choice, Losses, is_stuck }

pub type Arrivals {
  pieces: [u32; max_side] = [0; max_side],  // a word for each row, with a bit for each column
  row_parity: u32 = 0,
  column_parity: u32 = 0,
}

pub Arrivals is store.Row

pub fn Arrivals.new() -> Arrivals { Arrivals {} }

pub fn Arrivals.has(self, part: Part) -> Bool {
  (word, bit) = match part {
    :piece(cell) => (@pieces[cell.row], cell.column)
    :parity(:row(row)) => (@row_parity, row)
    :parity(:column(column)) => (@column_parity, column)
  }

  (word & (u32(1) << bit)) != 0
}

pub fn Arrivals.add(edit self, part: Part) {
  claim every other: Part { @has(other) == (other == part or (old self).has(other)) }

  match part {
    :piece(cell) => @pieces[cell.row] |= u32(1) << cell.column
    :parity(:row(row)) => @row_parity |= u32(1) << row
    :parity(:column(column)) => @column_parity |= u32(1) << column
  }
}

pub fn Arrivals.has_all(self, other: Arrivals) -> Bool {
  claim if result {
    every part: Part { @has(part) or not other.has(part) }
  }

  (other.row_parity & ~@row_parity) == 0
    and (other.column_parity & ~@column_parity) == 0
    and every row in 0..max_side { (other.pieces[row] & ~@pieces[row]) == 0 }
}

pub fn Arrivals.piece_count(self) -> Int { @pieces.sum(word => Int(word.count_ones())) }

pub fn Arrivals.losses(self, manifest: Manifest, grid: GridNumber) -> Losses {
  claim every cell: Cell {
    result.lost.has(cell) == (manifest.has(grid, :piece(cell)) and not @has(:piece(cell)))
  }

  claim every line: Line {
    result.parity.has(line) == (manifest.has(grid, :parity(line)) and @has(:parity(line)))
  }

  Losses {
    lost: Set.of(manifest.cells(grid).filter(cell => not @has(:piece(cell)))),
    parity: manifest.lines(grid).filter(line => @has(:parity(line))),
  }
}

pub spec fn Arrivals.lacks(self, manifest: Manifest, grid: GridNumber, cell: Cell) -> Bool {
  manifest.has(grid, :piece(cell)) and not @has(:piece(cell))
}

// No line whose parity is here lacks just one piece.
pub spec fn Arrivals.is_past_repair(self, manifest: Manifest, grid: GridNumber) -> Bool {
  every cell: Cell {
    every line: Line {
      if @lacks(manifest, grid, cell) and cell.is_on(line) and @has(:parity(line)) {
        any other: Cell {
          other != cell and other.is_on(line) and @lacks(manifest, grid, other)
        }
      }
    }
  }
}

pub spec fn Arrivals.should_resend(self, manifest: Manifest, grid: GridNumber, cell: Cell) -> Bool {
  @losses(manifest, grid).resend_list().has(cell)
}

// Returns the numbers of the grid's pieces to resend.
pub fn Arrivals.resend_numbers(self, manifest: Manifest, grid: GridNumber) -> List<Int> {
  claim every at in 1..result.size { result[at - 1] < result[at] }
  claim every number in result { 0 <= number < manifest.piece_count() }

  // A piece's number is there just if the piece is in this grid, and on its list.
  claim every other: GridNumber {
    every cell: Cell {
      if manifest.has(other, :piece(cell)) {
        result.has(manifest.piece_number(other, cell))
          == (other == grid and @should_resend(manifest, grid, cell))
      }
    }
  }

  cells = @losses(manifest, grid).resend_list()
  prove every other: GridNumber {
    every cell: Cell {
      every listed in cells {
        if manifest.has(other, :piece(cell))
            and manifest.piece_number(other, cell) == manifest.piece_number(grid, listed) {
          other == grid and cell == listed
        }
      }
    }
  }

  var numbers = cells.map(cell => manifest.piece_number(grid, cell))
  prove numbers.all_distinct(number => number)
  numbers.sort()
  numbers
}

// Whatever else has come too, a repaired grid that has had its listed pieces lacks nothing.
pub proof fn resending_finishes_a_grid(
  manifest: Manifest,
  grid: GridNumber,
  asked: Arrivals,
  later: Arrivals,
) {
  require every part: Part { later.has(part) or not asked.has(part) }
  require every cell in asked.losses(manifest, grid).resend_list() { later.has(:piece(cell)) }
  require later.is_past_repair(manifest, grid)
  claim every cell: Cell { not later.lacks(manifest, grid, cell) }

  losses = asked.losses(manifest, grid)
  left = Choice { cells: manifest.cells(grid).filter(cell => not later.has(:piece(cell))) }
  prove every cell: Cell { left.cells.has(cell) == later.lacks(manifest, grid, cell) }
  prove is_stuck(losses.parity, left.cells)
}
