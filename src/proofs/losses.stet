// Why the resend list is enough, and has nothing to spare. Each lemma is an induction on the links,
// in the order in which `resend_list` added them.
part of losses

spec fn group_of(parity: [Line], links: [Cell], line: Line) -> Int {
  claim 0 <= result <= 2 * max_side
  claim if not parity.has(line) { result == without_parity }

  last = links.last()
    else return if parity.has(line) { number_of(line) + 1 } else { without_parity }
  earlier = links[..links.size - 1]
  row_group = group_of(parity, earlier, :row(last.row))
  column_group = group_of(parity, earlier, :column(last.column))
  group = group_of(parity, earlier, line)
  if group == max(row_group, column_group) { min(row_group, column_group) } else { group }
}

spec fn closes_loop(parity: [Line], links: [Cell], cell: Cell) -> Bool {
  group_of(parity, links, :row(cell.row)) == group_of(parity, links, :column(cell.column))
}

spec fn has_no_loop(parity: [Line], links: [Cell]) -> Bool {
  last = links.last() else return true
  earlier = links[..links.size - 1]
  has_no_loop(parity, earlier) and not closes_loop(parity, earlier, last)
}

proof fn links_join_their_lines(parity: [Line], links: [Cell]) {
  claim every link in links { closes_loop(parity, links, link) }

  if links.size > 0 { links_join_their_lines(parity, links[..links.size - 1]) }
}

// The cells are stuck, if no repair may use one of the `ends`.
spec fn is_stuck_but_for(parity: [Line], cells: [Cell], first: Line?, second: Line?) -> Bool {
  every cell in cells {
    every line: Line {
      if cell.is_on(line) and line != first and line != second {
        is_blocked(parity, cells, cell, line)
      }
    }
  }
}

// ## The list is enough

// Links with no loop always have a loose end. In a group where every line has parity there are two,
// so one of them is left if any one line is `barred`.
proof fn nothing_is_stuck(parity: [Line], links: [Cell], cells: [Cell], barred: Line?) {
  require has_no_loop(parity, links)
  require every cell in cells { links.has(cell) }
  require is_stuck_but_for(parity, cells, barred, none)
  require if barred is some(line) { group_of(parity, links, line) != without_parity }
  claim cells.is_empty()

  if links.last() is some(last) {
    earlier = links[..links.size - 1]
    links_join_their_lines(parity, earlier)
    if cells.has(last) {
      // The last link joined two groups. One of them had a loose end that it can't have tied up.
      row = Line.row(last.row)
      column = Line.column(last.column)
      row_group = group_of(parity, earlier, row)
      row_is_barred = barred is some(line) and group_of(parity, earlier, line) == row_group
      end = if row_group == without_parity or row_is_barred { column } else { row }
      group = group_of(parity, earlier, end)
      side =
        cells.filter(cell => cell != last and group_of(parity, earlier, :row(cell.row)) == group)
      prove group != without_parity
      prove if barred is some(line) { group_of(parity, earlier, line) != group }
      prove every cell in cells {
        every line: Line {
          if cell != last and cell.is_on(line) {
            side.has(cell) == (group_of(parity, earlier, line) == group)
          }
        }
      }

      prove is_blocked(parity, cells, last, end)

      // That group's cells are stuck but for `end`, and there are some, which can't be.
      prove not side.is_empty()
      nothing_is_stuck(parity, earlier, side, end)
    } else {
      nothing_is_stuck(parity, earlier, cells, barred)
    }
  }
}

// ## Nothing on the list is spare

// The links that lead from one line to another in its group.
spec fn chain(parity: [Line], links: [Cell], from: Line, to: Line) -> [Cell] {
  last = links.last() else return []
  earlier = links[..links.size - 1]
  if group_of(parity, earlier, from) == group_of(parity, earlier, to) {
    return chain(parity, earlier, from, to)
  }

  row = Line.row(last.row)
  column = Line.column(last.column)
  if group_of(parity, earlier, from) == group_of(parity, earlier, row) {
    chain(parity, earlier, from, row) + [last] + chain(parity, earlier, column, to)
  } else {
    chain(parity, earlier, from, column) + [last] + chain(parity, earlier, row, to)
  }
}

spec fn reaches(parity: [Line], cells: [Cell], line: Line) -> Bool {
  not parity.has(line) or any cell in cells { cell.is_on(line) }
}

spec fn is_chain(parity: [Line], cells: [Cell], from: Line, to: Line) -> Bool {
  is_stuck_but_for(parity, cells, from, to)
    and (from == to or (reaches(parity, cells, from) and reaches(parity, cells, to)))
}

proof fn chains_join(
  parity: [Line],
  head: [Cell],
  link: Cell,
  tail: [Cell],
  from: Line,
  near: Line,
  far: Line,
  to: Line,
) {
  require is_chain(parity, head, from, near), is_chain(parity, tail, far, to)
  require not head.has(link), not tail.has(link)
  require every line: Line { link.is_on(line) == (line == near or line == far) }
  claim is_chain(parity, head + [link] + tail, from, to)
}

proof fn a_group_has_chains(parity: [Line], links: [Cell], from: Line, to: Line) {
  require has_no_loop(parity, links)
  require group_of(parity, links, from) == group_of(parity, links, to)
  claim is_chain(parity, chain(parity, links, from, to), from, to)
  claim every cell in chain(parity, links, from, to) { links.has(cell) }

  if links.last() is some(last) {
    earlier = links[..links.size - 1]
    if group_of(parity, earlier, from) == group_of(parity, earlier, to) {
      a_group_has_chains(parity, earlier, from, to)
    } else {
      row = Line.row(last.row)
      column = Line.column(last.column)
      is_row_near = group_of(parity, earlier, from) == group_of(parity, earlier, row)
      near = if is_row_near { row } else { column }
      far = if is_row_near { column } else { row }
      a_group_has_chains(parity, earlier, from, near)
      a_group_has_chains(parity, earlier, far, to)
      links_join_their_lines(parity, earlier)
      head = chain(parity, earlier, from, near)
      tail = chain(parity, earlier, far, to)
      chains_join(parity, head, last, tail, from, near, far, to)
    }
  }
}

proof fn loop_is_stuck(parity: [Line], links: [Cell], closing: Cell) {
  require has_no_loop(parity, links), closes_loop(parity, links, closing), not links.has(closing)
  claim any choice: Choice {
    is_stuck(parity, choice.cells)
      and choice.cells.has(closing)
      and every cell in choice.cells { cell == closing or links.has(cell) }
  }

  row = Line.row(closing.row)
  column = Line.column(closing.column)
  a_group_has_chains(parity, links, row, column)
  found = Choice { cells: chain(parity, links, row, column) + [closing] }
  prove found.cells.has(closing)
  prove is_stuck(parity, found.cells)
  prove every cell in found.cells { cell == closing or links.has(cell) }
}
