// What each packet of a file should carry. The claims about the sender and about repair share this.
import ./grid { Cell, Part }
import ./manifest { GridNumber, Manifest }

part proofs/payloads

// Past the end of the file, a piece is padded with zeros.
pub spec fn byte_in(manifest: Manifest, file: [u8], grid: GridNumber, cell: Cell, at: Int) -> u8 {
  file.get(manifest.piece_number(grid, cell) * manifest.piece_size + at) else 0
}

pub spec fn xor_of(manifest: Manifest, file: [u8], grid: GridNumber, cells: [Cell], at: Int) -> u8 {
  last = cells.last() else return 0
  xor_of(manifest, file, grid, cells[..cells.size - 1], at)
    ^ byte_in(manifest, file, grid, last, at)
}

pub spec fn is_payload(
  manifest: Manifest,
  file: [u8],
  grid: GridNumber,
  part: Part,
  bytes: [u8],
) -> Bool {
  bytes.size == manifest.size_of(grid, part) and match part {
    :piece(cell) => every at, byte in bytes { byte == byte_in(manifest, file, grid, cell, at) }
    :parity(line) => every at, byte in bytes {
      byte == xor_of(manifest, file, grid, manifest.cells_on(grid, line), at)
    }
  }
}
