// What row and column repair can do for one grid. This module deals in positions, and not in bytes.
import /share/grid { Cell, Line, max_side }

part proofs/losses

pub data Losses {
  lost: Set<Cell>,     // the pieces that aren't here
  parity: List<Line>,  // the lines whose parity is here, with the rows before the columns
}

// The piece in `cell` is the XOR of the line's parity and its other pieces.
pub data Repair { cell: Cell, line: Line }

// Parity restores one loss on its line. So the line is no help to `cell` if its parity is lost, or
// if another of its pieces is.
pub spec fn is_blocked(parity: [Line], lost: [Cell], cell: Cell, line: Line) -> Bool {
  not parity.has(line) or any other in lost { other != cell and other.is_on(line) }
}

// While these pieces are all lost, no row or column can restore any of them.
pub spec fn is_stuck(parity: [Line], lost: [Cell]) -> Bool {
  every cell in lost {
    is_blocked(parity, lost, cell, :row(cell.row))
      and is_blocked(parity, lost, cell, :column(cell.column))
  }
}

// Any choice of a grid's pieces.
pub spec data Choice { cells: List<Cell> }

fn only_loss_on(lost: Set<Cell>, line: Line) -> Cell? {
  claim if result is some(only) {
    lost.has(only) and only.is_on(line) and every cell in lost {
      if cell.is_on(line) { cell == only }
    }
  }

  claim if result is none {
    every cell in lost {
      if cell.is_on(line) {
        any other in lost { other != cell and other.is_on(line) }
      }
    }
  }

  var found: Cell? = none
  for cell in lost {
    if cell.is_on(line) {
      if found is not none { return none }
      found = cell
    }
  }

  found
}

// Goes over the rows, then the columns, and then the rows again, until nothing more can be
// recovered. Returns the repairs, in the order in which they have to be made.
pub fn Losses.repair(edit self) -> List<Repair> {
  claim terminates
  claim @parity == old @parity
  claim every cell: Cell {
    @lost.has(cell) == ((old @lost).has(cell) and not result.any(repair => repair.cell == cell))
  }

  // Each repair uses only parity that's here, and pieces that are here or were repaired earlier.
  claim every at, repair in result {
    @parity.has(repair.line)
      and repair.cell.is_on(repair.line)
      and (old @lost).has(repair.cell)
      and every cell in old @lost {
        if cell.is_on(repair.line) {
          any earlier in 0..=at { result[earlier].cell == cell }
        }
      }
  }

  // It stops only when it's stuck, and restores nothing that no order of repairs could.
  claim is_stuck(@parity, @lost.keys())
  claim every choice: Choice {
    if is_stuck(@parity, choice.cells) and every cell in choice.cells { (old @lost).has(cell) } {
      every cell in choice.cells { @lost.has(cell) }
    }
  }

  var repairs = List<Repair>()
  loop {
    decreases @lost.size

    earlier_repairs = repairs.size
    spec total = @lost.size + repairs.size
    for at, line in @parity {
      invariant repairs.size >= earlier_repairs and @lost.size + repairs.size == total
      invariant if repairs.size == earlier_repairs {
        every tried in @parity[..at] {
          every cell in @lost {
            if cell.is_on(tried) {
              any other in @lost { other != cell and other.is_on(tried) }
            }
          }
        }
      }

      if only_loss_on(@lost, line) is some(cell) {
        @lost.swap_remove(cell)
        repairs.push(Repair { cell, line })
      }
    }

    if repairs.size == earlier_repairs { return repairs }
  }
}

// ## What to resend
// Think of each line as a point, and of each lost piece as a link between its row and its column.
// Repair gets stuck on a loop of links, and on a chain between two lines that have no parity. It
// undoes anything else from the loose ends inward. If the lines with no parity are taken as one
// point, such a chain is a loop too. So the list is the links that would close a loop.

// Lines are in the same group if a chain of lost pieces joins them.
type Group = Int where 0 <= it <= 2 * max_side

const without_parity: Group = 0

fn number_of(line: Line) -> Int {
  match line {
    :row(row) => row
    :column(column) => max_side + column
  }
}

// Returns as few of the lost pieces as will let repair rebuild all the others.
pub fn Losses.resend_list(self) -> List<Cell> {
  claim never panics
  claim every cell in result { @lost.has(cell) }
  claim result.all_distinct(cell => cell)

  // Repair can't get stuck on any of the pieces that aren't listed.
  claim every choice: Choice {
    if is_stuck(@parity, choice.cells)
        and every cell in choice.cells { @lost.has(cell) and not result.has(cell) } {
      choice.cells.is_empty()
    }
  }

  // It would get stuck if any one piece were left off the list.
  claim every left_out in result {
    any choice: Choice {
      is_stuck(@parity, choice.cells)
        and choice.cells.has(left_out)
        and every cell in choice.cells {
          @lost.has(cell) and (cell == left_out or not result.has(cell))
        }
    }
  }

  var groups: [Group; 2 * max_side] = [without_parity; 2 * max_side]
  for line in @parity { groups[number_of(line)] = number_of(line) + 1 }

  var listed = List<Cell>()
  spec var links = List<Cell>()  // the pieces so far that aren't listed
  for cell in @lost {
    invariant every line: Line { groups[number_of(line)] == group_of(@parity, links, line) }
    invariant has_no_loop(@parity, links) and listed.all_distinct(other => other)
    invariant every link in links {
      @lost.has(link) and not _rest.has(link) and not listed.has(link)
    }

    invariant every other in listed {
      @lost.has(other) and not _rest.has(other) and closes_loop(@parity, links, other)
    }

    invariant every other in @lost { _rest.has(other) or listed.has(other) or links.has(other) }

    row_group = groups[number_of(:row(cell.row))]
    column_group = groups[number_of(:column(cell.column))]
    if row_group == column_group {
      listed.push(cell)
    } else {
      spec links = links + [cell]
      for edit group in groups {
        if group == max(row_group, column_group) { group = min(row_group, column_group) }
      }
    }
  }

  prove every choice: Choice {
    if is_stuck(@parity, choice.cells) and every cell in choice.cells { links.has(cell) } {
      choice.cells.is_empty()
    }
  } by {
    nothing_is_stuck(@parity, links, choice.cells, none)
  }

  prove every left_out in listed {
    any choice: Choice {
      is_stuck(@parity, choice.cells)
        and choice.cells.has(left_out)
        and every cell in choice.cells { cell == left_out or links.has(cell) }
    }
  } by {
    loop_is_stuck(@parity, links, left_out)
  }

  listed
}

// ## The list and the repair together

fn left_after_repair(take losses: Losses) -> Set<Cell> {
  _ = losses.repair()
  losses.lost
}

// Once the listed pieces have come, repair leaves nothing lost, whatever else has come too.
pub proof fn the_list_is_enough(losses: Losses, later: Losses) {
  require every cell in later.lost { losses.lost.has(cell) and not losses.resend_list().has(cell) }
  require every line in losses.parity { later.parity.has(line) }
  claim left_after_repair(later).is_empty()

  left = Choice { cells: left_after_repair(later).keys() }
  prove is_stuck(losses.parity, left.cells)
}

// If all but one of the listed pieces come, and nothing else, repair can't restore that one.
pub proof fn no_listed_piece_is_spare(losses: Losses, left_out: Cell, later: Losses) {
  require losses.resend_list().has(left_out)
  require every cell in losses.lost {
    later.lost.has(cell) == (cell == left_out or not losses.resend_list().has(cell))
  }

  require later.parity == losses.parity
  claim left_after_repair(later).has(left_out)
}
