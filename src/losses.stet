// What row and column repair can do for one grid. This module deals in positions, and not in bytes.
import /share/grid { Cell, Line }

pub data Losses {
  lost: Set<Cell>,     // the pieces that aren't here
  parity: List<Line>,  // the lines whose parity is here, with the rows before the columns
}

// The piece in `cell` is the XOR of the line's parity and its other pieces.
pub data Repair { cell: Cell, line: Line }

fn only_loss_on(lost: Set<Cell>, line: Line) -> Cell? {
  var found: Cell? = none
  for cell in lost {
    if cell.is_on(line) {
      if found is not none { return none }
      found = cell
    }
  }

  found
}

// Goes over the rows, then the columns, and then the rows again, until nothing more can be
// recovered. Returns the repairs, in the order in which they have to be made.
pub fn Losses.repair(edit self) -> List<Repair> {
  var repairs = List<Repair>()
  loop {
    earlier_repairs = repairs.size
    for line in @parity {
      if only_loss_on(@lost, line) is some(cell) {
        @lost.swap_remove(cell)
        repairs.push(Repair { cell, line })
      }
    }

    if repairs.size == earlier_repairs { return repairs }
  }
}
