// What row and column repair can do for one grid. This module deals in positions, and not in bytes.
import /share/grid { Cell, Line, max_side }

pub data Losses {
  lost: Set<Cell>,     // the pieces that aren't here
  parity: List<Line>,  // the lines whose parity is here, with the rows before the columns
}

// The piece in `cell` is the XOR of the line's parity and its other pieces.
pub data Repair { cell: Cell, line: Line }

fn only_loss_on(lost: Set<Cell>, line: Line) -> Cell? {
  var found: Cell? = none
  for cell in lost {
    if cell.is_on(line) {
      if found is not none { return none }
      found = cell
    }
  }

  found
}

// Goes over the rows, then the columns, and then the rows again, until nothing more can be
// recovered. Returns the repairs, in the order in which they have to be made.
pub fn Losses.repair(edit self) -> List<Repair> {
  var repairs = List<Repair>()
  loop {
    earlier_repairs = repairs.size
    for line in @parity {
      if only_loss_on(@lost, line) is some(cell) {
        @lost.swap_remove(cell)
        repairs.push(Repair { cell, line })
      }
    }

    if repairs.size == earlier_repairs { return repairs }
  }
}

// ## What to resend
// Think of each line as a point, and of each lost piece as a link between its row and its column.
// Repair gets stuck on a loop of links, and on a chain between two lines that have no parity. It
// undoes anything else from the loose ends inward. If the lines with no parity are taken as one
// point, such a chain is a loop too. So the list is the links that would close a loop.

// Lines are in the same group if a chain of lost pieces joins them.
type Group = Int where 0 <= it <= 2 * max_side

const without_parity: Group = 0

fn number_of(line: Line) -> Int {
  match line {
    :row(row) => row
    :column(column) => max_side + column
  }
}

// Returns as few of the lost pieces as will let repair rebuild all the others.
pub fn Losses.resend_list(self) -> List<Cell> {
  var groups: [Group; 2 * max_side] = [without_parity; 2 * max_side]
  for line in @parity { groups[number_of(line)] = number_of(line) + 1 }

  var listed = List<Cell>()
  for cell in @lost {
    row_group = groups[number_of(:row(cell.row))]
    column_group = groups[number_of(:column(cell.column))]
    if row_group == column_group {
      listed.push(cell)
    } else {
      for edit group in groups {
        if group == max(row_group, column_group) { group = min(row_group, column_group) }
      }
    }
  }

  listed
}
