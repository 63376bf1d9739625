// What a sender says about a file. Every packet repeats it, so no one packet is essential.
import codec
import cursor
import sha256
import ./grid { Cell, Line, Part, max_side }

pub const max_file_size = 4 << 30
pub const max_piece_size = 8192
pub const max_grids = 16_384
pub const max_name_size = 200

pub type FileSize = Int where 0 <= it <= max_file_size
pub type PieceSize = Int where 1 <= it <= max_piece_size
pub type Side = Int where 1 <= it <= max_side
pub type GridNumber = Int where 0 <= it < max_grids

// A name comes from outside, and ends up in a path, a log and an operator's terminal.
pub type Name = Text where is_name(it)

// A folder's name has a slash after it.
pub fn is_name(name: Str) -> Bool {
  name.size <= max_name_size and is_file_name(name.trim_suffix("/"))
}

pub fn is_file_name(name: Str) -> Bool {
  1 <= name.size <= max_name_size
    and name[0] is not ('.' | '-')
    and name.bytes.all(c => c.is_letter() or c.is_digit() or c is '.' | '-' | '_' | '+' | '~')
}

pub data Manifest {
  checksum: [u8; 32],  // the SHA-256 of the whole file, or of a folder's packed form
  size: FileSize,
  piece_size: PieceSize,
  rows: Side,
  columns: Side,
  name: Name,
} where fits_in_max_grids(size, piece_size, rows, columns)

pub fn fits_in_max_grids(size: FileSize, piece_size: PieceSize, rows: Side, columns: Side) -> Bool {
  size <= max_grids * rows * columns * piece_size
}

pub spec fn Manifest.wire_bytes(self) -> List<u8> {
  @checksum[..]
    + big_endian_bytes(@size, 8)
    + big_endian_bytes(@piece_size, 2)
    + [u8(@rows), u8(@columns), u8(@name.size)]
    + @name.bytes
}

pub fn Manifest.encode(self) -> List<u8> {
  claim result == @wire_bytes()

  var bytes = copy @checksum[..]
  bytes.put_be64(u64(@size))
  bytes.put_be16(u16(@piece_size))
  bytes.extend([u8(@rows), u8(@columns), u8(@name.size)])
  bytes.extend(@name)
  bytes
}

// Returns none if a field is outside its limits.
pub fn Manifest.read(edit input: cursor.Cursor) -> Manifest? {
  claim every sent: Manifest {
    if (old input.rest).starts_with(sent.wire_bytes()) {
      succeeds and result == sent and old input.rest == sent.wire_bytes() + input.rest
    }
  }

  var checksum = [u8(0); 32]
  checksum.copy_from(input.bytes(32))
  size = try FileSize.of(input.be64())
  piece_size = try PieceSize.of(input.be16())
  rows = try Side.of(input.u8())
  columns = try Side.of(input.u8())
  name_size = input.u8()
  name = try input.bytes(name_size).utf8()
  if not is_name(name) or not fits_in_max_grids(size, piece_size, rows, columns) { return none }

  Manifest { checksum, size, piece_size, rows, columns, name }
}

// The short name that an operator knows a transfer by.
pub fn Manifest.id(self) -> Text { codec.hex(sha256.sha256(@encode())[..8]) }

pub fn Manifest.is_folder(self) -> Bool { @name.ends_with("/") }

// The name that it has on disk.
pub fn Manifest.bare_name(self) -> Str { @name.trim_suffix("/") }

// ## Layout
// Pieces are numbered from 0, and fill one grid after another, row by row. Only the last grid can
// have empty cells, and a line with no piece on it has no parity.

// An empty file has one empty piece, so that there's a packet to announce it.
pub fn Manifest.piece_count(self) -> Int { max(@size.ceil_div(@piece_size), 1) }

pub fn Manifest.grid_count(self) -> Int {
  claim 1 <= result <= max_grids
  claim every grid: GridNumber {
    every part: Part {
      if @has(grid, part) { grid < result }
    }
  }

  @piece_count().ceil_div(@rows * @columns)
}

pub fn Manifest.piece_number(self, grid: GridNumber, cell: Cell) -> Int {
  (grid * @rows + cell.row) * @columns + cell.column
}

pub fn Manifest.has(self, grid: GridNumber, part: Part) -> Bool {
  first_cell = match part {
    :piece(cell) => cell
    :parity(:row(row)) => Cell { row, column: 0 }
    :parity(:column(column)) => Cell { row: 0, column }
  }

  first_cell.row < @rows
    and first_cell.column < @columns
    and @piece_number(grid, first_cell) < @piece_count()
}

// No two pieces share a number, even in different grids.
pub proof fn numbers_differ(
  manifest: Manifest,
  a: GridNumber,
  in_a: Cell,
  b: GridNumber,
  in_b: Cell,
) {
  require manifest.has(a, :piece(in_a)), manifest.has(b, :piece(in_b))
  claim (manifest.piece_number(a, in_a) == manifest.piece_number(b, in_b))
    == (a == b and in_a == in_b)
  claim if a < b {
    manifest.piece_number(a, in_a) < manifest.piece_number(b, in_b)
  }
}

// Each of the file's bytes is in a piece of one of its grids.
pub proof fn no_byte_is_left_out(manifest: Manifest, at: Size) {
  require at < manifest.size
  claim any grid: GridNumber {
    any cell: Cell {
      grid < manifest.grid_count()
        and manifest.has(grid, :piece(cell))
        and 0
          <= at - manifest.piece_number(grid, cell) * manifest.piece_size
          < manifest.size_of(grid, :piece(cell))
    }
  }

  number = at / manifest.piece_size
  line = number / manifest.columns
  grid = GridNumber(line / manifest.rows)
  cell = Cell { row: line % manifest.rows, column: number % manifest.columns }
  prove manifest.has(grid, :piece(cell))
}

// Returns the cells that have a piece, in the file's order.
pub fn Manifest.cells(self, grid: GridNumber) -> List<Cell> {
  claim every cell: Cell { result.has(cell) == @has(grid, :piece(cell)) }
  claim result.all_distinct(cell => cell)

  var cells = List<Cell>()
  for row in 0..@rows {
    for column in 0..@columns {
      invariant every cell: Cell {
        cells.has(cell)
          == ((cell.row < row or (cell.row == row and cell.column < column))
            and @has(grid, :piece(cell)))
      }

      if @has(grid, :piece(Cell { row, column })) { cells.push(Cell { row, column }) }
    }
  }

  cells
}

pub fn Manifest.cells_on(self, grid: GridNumber, line: Line) -> List<Cell> {
  claim every cell: Cell {
    result.has(cell) == (@has(grid, :piece(cell)) and cell.is_on(line))
  }

  claim result.all_distinct(cell => cell)

  @cells(grid).filter(cell => cell.is_on(line))
}

// Returns the lines that have parity.
pub fn Manifest.lines(self, grid: GridNumber) -> List<Line> {
  claim every line: Line { result.has(line) == @has(grid, :parity(line)) }

  rows = List.filled_by(@rows, row => Line.row(row))
  columns = List.filled_by(@columns, column => Line.column(column))
  prove every line: Line {
    match line {
      :row(row) => row >= @rows or rows[row] == line
      :column(column) => column >= @columns or columns[column] == line
    }
  }

  (rows + columns).filter(line => @has(grid, :parity(line)))
}

// Only the file's last piece can be short.
pub fn Manifest.size_of(self, grid: GridNumber, part: Part) -> Int {
  match part {
    :piece(cell) => min(@piece_size, @size - @piece_number(grid, cell) * @piece_size)
    :parity(_) => @piece_size
  }
}
