// Each `x` is a lost packet. The last column has the rows' parity, and the last row the columns'.
fn drawn(picture: [Str]) -> Losses {
  rows = picture.size - 1
  columns = picture[rows].size
  var losses = Losses { lost: Set(), parity: [] }
  for row in 0..rows {
    if picture[row][columns] != 'x' { losses.parity.push(:row(row)) }
    for column in 0..columns {
      if picture[row][column] == 'x' { losses.lost.add(Cell { row, column }) }
    }
  }

  for column in 0..columns {
    if picture[rows][column] != 'x' { losses.parity.push(:column(column)) }
  }

  losses
}

fn left_after_repair(take losses: Losses) -> Set<Cell> {
  _ = losses.repair()
  losses.lost
}

// A model of the spec's words: parity restores one loss in its line.
fn left_in_model(losses: Losses) -> Set<Cell> {
  for line in losses.parity.reversed() {
    on_line = losses.lost.filter(cell => line == :row(cell.row) or line == :column(cell.column))
    if on_line.size == 1 {
      return left_in_model(Losses { ..losses, lost: losses.lost.difference(on_line) })
    }
  }

  losses.lost
}

// Calls `check` with each of the 32,768 ways to lose packets from three rows and three columns.
fn for_each_small_grid(check: fn(Losses)) {
  for pattern in 0..1 << 15 {
    marks = pattern.to_radix(2, 15).replace("1", "x")
    check(drawn([marks[..4], marks[4..8], marks[8..12], marks[12..]]))
  }
}

test "a staircase is repaired by rows and columns in turn" {
  var losses = drawn(["xx..", ".xx.", "..x"])
  expect losses.repair().map(repair => repair.line) == [:column(0), :row(0), :column(1), :row(1)]
  expect losses.lost.is_empty()
}

test "a whole row is repaired by the columns" {
  expect left_after_repair(drawn(["xxxx", "....", "..."])).is_empty()
}

test "the corners of a rectangle can't be repaired, and nor can a piece with no parity" {
  expect left_after_repair(drawn(["x.x.", ".x..", "x.x.", "..."])).size == 4
  expect left_after_repair(drawn(["x.x", "...", "x."])).size == 1
}

test "every small grid is repaired as far as the model goes, and only from what's there" {
  for_each_small_grid(losses => {
    var repaired = copy losses, lost = copy losses.lost
    for repair in repaired.repair() {
      expect losses.parity.has(repair.line)
      expect lost.filter(cell => cell.is_on(repair.line)).keys() == [repair.cell]
      lost.swap_remove(repair.cell)
    }

    expect repaired.lost == lost and lost == left_in_model(losses)
  })
}
