// The sender's side: cutting a file into packets.
import ./grid { Cell, Part, add_to_parity }
import ./manifest { GridNumber, Manifest }
import ./packet { Packet }

// Returns a grid's pieces and then its parity. `bytes` is the part of the file that the grid holds.
pub fn grid_packets(manifest: Manifest, grid: GridNumber, bytes: [u8]) -> List<Packet> {
  cells = manifest.cells(grid)
  var packets = cells.map(cell => {
    Packet { manifest, grid, part: :piece(cell), payload: piece_in(manifest, grid, bytes, cell) }
  })

  for line in manifest.lines(grid) {
    var payload = List.filled(manifest.piece_size, u8(0))
    for cell in cells {
      if cell.is_on(line) {
        add_to_parity(edit payload, piece_in(manifest, grid, bytes, cell))
      }
    }

    packets.push(Packet { manifest, grid, part: :parity(line), payload })
  }

  packets
}

fn piece_in(manifest: Manifest, grid: GridNumber, bytes: [u8], cell: Cell) -> [u8] {
  start = manifest.piece_number(0, cell) * manifest.piece_size
  bytes[start..start + manifest.size_of(grid, :piece(cell))]
}
