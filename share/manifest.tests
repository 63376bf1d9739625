test "a name can't leave its folder, hide, pass for an option or upset a terminal" {
  expect is_file_name(each("a", "gcc-13.2_x86+deb~1.tar.gz", "n".repeat(200)))
  expect not is_file_name(
    each("", "..", ".profile", "-rf", "a/b", "a\\b", "a b", "a\n", "é", "n".repeat(201))
  )
}

test "a folder's name has one slash, which counts toward its length" {
  expect is_name(each("a", "a/", "n".repeat(200), "n".repeat(199) + "/"))
  expect not is_name(
    each("/", "./", "../", "-a/", "a//", "/a", "a/b", "a/b/", "n".repeat(200) + "/")
  )
}

test "the grids hold each of a file's bytes once, and in order" {
  manifest = Manifest {
    checksum: [0; 32],
    size: each(0..40),
    piece_size: each(1, 3),
    rows: each(1..4),
    columns: each(1..4),
    name: "a",
  }

  var pieces = 0, bytes = 0
  for grid in 0..manifest.grid_count() {
    cells = manifest.cells(grid)
    expect not cells.is_empty()
    for cell in cells {
      expect manifest.piece_number(grid, cell) == pieces
      pieces += 1
      bytes += manifest.size_of(grid, :piece(cell))
    }

    used_lines = cells.flat_map(cell => [Line.row(cell.row), Line.column(cell.column)])
    expect Set.of(manifest.lines(grid)) == Set.of(used_lines)
  }

  expect pieces == manifest.piece_count() and bytes == manifest.size
}
