// The sender's side: cutting a file into packets.
import ./grid { Cell, Line, Part, add_to_parity }
import ./manifest { GridNumber, Manifest }
import ./packet { Packet }
import ./payloads { is_payload, next_piece, xor_of }

// `bytes` is the part of `file` that the grid holds.
pub spec fn is_cut_from(manifest: Manifest, file: [u8], grid: GridNumber, bytes: [u8]) -> Bool {
  file.size == manifest.size
    and appears_at(file, bytes, grid * manifest.rows * manifest.columns * manifest.piece_size)
}

// Returns a grid's pieces and then its parity. `bytes` is the part of the file that the grid holds.
pub fn grid_packets(manifest: Manifest, grid: GridNumber, bytes: [u8]) -> List<Packet> {
  claim every packet in result { packet.manifest == manifest and packet.grid == grid }
  claim every part: Part {
    if manifest.has(grid, part) {
      any packet in result { packet.part == part }
    }
  }

  claim every file: List<u8> {
    if is_cut_from(manifest, file, grid, bytes) {
      every packet in result {
        is_payload(manifest, file, grid, packet.part, packet.payload)
      }
    }
  }

  parts = manifest.cells(grid).map(cell => Part.piece(cell))
    + manifest.lines(grid).map(line => Part.parity(line))
  parts.map(part => Packet {
    manifest,
    grid,
    part,
    payload: payload_of(manifest, grid, bytes, part),
  })
}

fn payload_of(manifest: Manifest, grid: GridNumber, bytes: [u8], part: Part) -> List<u8> {
  claim every file: List<u8> {
    if is_cut_from(manifest, file, grid, bytes) { is_payload(manifest, file, grid, part, result) }
  }

  match part {
    :piece(cell) => piece_in(manifest, grid, bytes, cell)
    :parity(line) => parity_of(manifest, grid, bytes, line)
  }
}

fn piece_in(manifest: Manifest, grid: GridNumber, bytes: [u8], cell: Cell) -> [u8] {
  claim every file: List<u8> {
    if is_cut_from(manifest, file, grid, bytes) {
      is_payload(manifest, file, grid, :piece(cell), result)
    }
  }

  start = manifest.piece_number(0, cell) * manifest.piece_size
  bytes[start..start + manifest.size_of(grid, :piece(cell))]
}

fn parity_of(manifest: Manifest, grid: GridNumber, bytes: [u8], line: Line) -> List<u8> {
  claim every file: List<u8> {
    if is_cut_from(manifest, file, grid, bytes) {
      is_payload(manifest, file, grid, :parity(line), result)
    }
  }

  cells = manifest.cells_on(grid, line)
  var parity = List.filled(manifest.piece_size, u8(0))
  for done, cell in cells {
    invariant parity.size == manifest.piece_size
    invariant every file: List<u8> {
      if is_cut_from(manifest, file, grid, bytes) {
        every at, byte in parity { byte == xor_of(manifest, file, grid, cells[..done], at) }
      }
    }

    piece = piece_in(manifest, grid, bytes, cell)
    add_to_parity(edit parity, piece)
    prove every file: List<u8> {
      if is_cut_from(manifest, file, grid, bytes) {
        every at, byte in parity { byte == xor_of(manifest, file, grid, cells[..done + 1], at) }
      }
    } by {
      next_piece(manifest, file, grid, cells, done, piece)
    }
  }

  parity
}
