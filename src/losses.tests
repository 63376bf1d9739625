// Each `x` is a lost packet. The last column has the rows' parity, and the last row the columns'.
fn drawn(picture: [Str]) -> Losses {
  rows = picture.size - 1
  columns = picture[rows].size
  var losses = Losses { lost: Set(), parity: [] }
  for row in 0..rows {
    if picture[row][columns] != 'x' { losses.parity.push(:row(row)) }
    for column in 0..columns {
      if picture[row][column] == 'x' { losses.lost.add(Cell { row, column }) }
    }
  }

  for column in 0..columns {
    if picture[rows][column] != 'x' { losses.parity.push(:column(column)) }
  }

  losses
}

// A model of the spec's words: parity restores one loss in its line.
fn left_in_model(losses: Losses) -> Set<Cell> {
  for line in losses.parity.reversed() {
    on_line = losses.lost.filter(cell => line == :row(cell.row) or line == :column(cell.column))
    if on_line.size == 1 {
      return left_in_model(Losses { ..losses, lost: losses.lost.difference(on_line) })
    }
  }

  losses.lost
}

// Calls `check` with each of the 32,768 ways to lose packets from three rows and three columns.
fn for_each_small_grid(check: fn(Losses)) {
  for pattern in 0..1 << 15 {
    marks = pattern.to_radix(2, 15).replace("1", "x")
    check(drawn([marks[..4], marks[4..8], marks[8..12], marks[12..]]))
  }
}

test "a staircase is repaired by rows and columns in turn" {
  var losses = drawn(["xx..", ".xx.", "..x"])
  expect losses.repair().map(repair => repair.line) == [:column(0), :row(0), :column(1), :row(1)]
  expect losses.lost.is_empty()
}

test "a whole row is repaired by the columns" {
  expect left_after_repair(drawn(["xxxx", "....", "..."])).is_empty()
}

test "the corners of a rectangle can't be repaired, and nor can a piece with no parity" {
  expect left_after_repair(drawn(["x.x.", ".x..", "x.x.", "..."])).size == 4
  expect left_after_repair(drawn(["x.x", "...", "x."])).size == 1
}

test "every small grid is repaired as far as the model goes, and only from what's there" {
  for_each_small_grid(losses => {
    var repaired = copy losses, lost = copy losses.lost
    for repair in repaired.repair() {
      expect losses.parity.has(repair.line)
      expect lost.filter(cell => cell.is_on(repair.line)).keys() == [repair.cell]
      lost.swap_remove(repair.cell)
    }

    expect repaired.lost == lost and lost == left_in_model(losses)
  })
}

fn finishes_with(losses: Losses, resent: [Cell]) -> Bool {
  left_in_model(Losses { ..losses, lost: losses.lost.difference(Set.of(resent)) }).is_empty()
}

fn check_list(losses: Losses) {
  listed = losses.resend_list()
  expect finishes_with(losses, listed)
  for left_out in listed {
    expect not finishes_with(losses, listed.filter(cell => cell != left_out))
  }
}

test "one piece unlocks a rectangle" {
  expect drawn(["x.x.", "....", "x.x.", "..."]).resend_list().size == 1
}

test "a piece that only joins two rectangles isn't listed, though repair is stuck on it" {
  losses = drawn(["xx...", "xxx..", "..xx.", "..xx.", "...."])
  bridge = Cell { row: 1, column: 2 }
  expect left_after_repair(losses).has(bridge)
  expect losses.resend_list().size == 2 and not losses.resend_list().has(bridge)
}

test "in the largest grid, each line with parity spares one piece, except the last" {
  full_row = "x".repeat(max_side)
  for (parity, spared) in [("x", 0), (".", 2 * max_side - 1)] {
    picture = List.filled(max_side, full_row + parity) + [parity.repeat(max_side)]
    listed = drawn(picture.map(row => row[..])).resend_list()
    expect listed.size == max_side * max_side - spared
  }
}

test "every small grid's list finishes it, and has nothing to spare" {
  for_each_small_grid(losses => check_list(losses))
}

type Few = Int where 0 <= it < 6

test "no other choice of pieces is shorter than the list" (
  lost: [(Few, Few); 11],
  rows: [Bool; 6],
  columns: [Bool; 6],
) {
  var losses = Losses { lost: Set(), parity: [] }
  for (row, column) in lost { losses.lost.add(Cell { row, column }) }
  for row in 0..6 {
    if not rows[row] { losses.parity.push(:row(row)) }
  }

  for column in 0..6 {
    if not columns[column] { losses.parity.push(:column(column)) }
  }

  check_list(losses)

  cells = losses.lost.keys()
  list_size = losses.resend_list().size
  for choice in 0..1 << cells.size {
    if u32(choice).count_ones() == list_size - 1 {
      var resent = List<Cell>()
      for at, cell in cells {
        if ((choice >> at) & 1) == 1 { resent.push(cell) }
      }

      expect not finishes_with(losses, resent)
    }
  }
}
