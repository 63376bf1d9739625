// Why XORing a line's other pieces out of its parity leaves the lost piece.
part of payloads

// Adding a piece, with its padding, takes a line's XOR one cell further.
pub proof fn next_piece(
  manifest: Manifest,
  file: [u8],
  grid: GridNumber,
  cells: [Cell],
  done: Int,
  piece: [u8],
) {
  require file.size == manifest.size, 0 <= done < cells.size
  require is_payload(manifest, file, grid, :piece(cells[done]), piece)
  claim every at in 0..manifest.piece_size {
    xor_of(manifest, file, grid, cells[..done + 1], at)
      == xor_of(manifest, file, grid, cells[..done], at) ^ (piece.get(at) else 0)
  }
}

// The parity of `cells`, once the pieces in `known` have been XORed out of it.
pub spec fn is_xor_without(
  manifest: Manifest,
  file: [u8],
  grid: GridNumber,
  cells: [Cell],
  known: [Cell],
  bytes: [u8],
) -> Bool {
  every at, byte in bytes {
    byte == xor_of(manifest, file, grid, cells, at) ^ xor_of(manifest, file, grid, known, at)
  }
}

pub proof fn one_more_cancels(
  manifest: Manifest,
  file: [u8],
  grid: GridNumber,
  cells: [Cell],
  known: [Cell],
  done: Int,
  was: [u8],
  piece: [u8],
  now: [u8],
) {
  require file.size == manifest.size, 0 <= done < known.size
  require was.size == manifest.piece_size, now.size == was.size
  require is_xor_without(manifest, file, grid, cells, known[..done], was)
  require is_payload(manifest, file, grid, :piece(known[done]), piece)
  require every at, byte in now { byte == was[at] ^ (piece.get(at) else 0) }
  claim is_xor_without(manifest, file, grid, cells, known[..done + 1], now)

  prove every at, byte in now {
    byte
      == xor_of(manifest, file, grid, cells, at)
        ^ xor_of(manifest, file, grid, known[..done + 1], at)
  } by {
    xor_regroups(
      xor_of(manifest, file, grid, cells, at),
      xor_of(manifest, file, grid, known[..done], at),
      piece.get(at) else 0,
    )
  }
}

proof fn xor_regroups(a: u8, b: u8, c: u8) { claim (a ^ b) ^ c == a ^ (b ^ c) }

// This is why parity restores one loss.
pub proof fn others_cancel(
  manifest: Manifest,
  file: [u8],
  grid: GridNumber,
  cells: [Cell],
  lost: Cell,
) {
  require cells.all_distinct(cell => cell), cells.has(lost)
  claim every at in 0..manifest.piece_size {
    xor_of(manifest, file, grid, cells, at)
        ^ xor_of(manifest, file, grid, cells.filter(cell => cell != lost), at)
      == byte_in(manifest, file, grid, lost, at)
  }

  earlier = cells[..cells.size - 1]
  last = cells[cells.size - 1]
  if last == lost {
    prove cells.filter(cell => cell != lost) == earlier
  } else {
    others_cancel(manifest, file, grid, earlier, lost)
    prove cells.filter(cell => cell != lost) == earlier.filter(cell => cell != lost) + [last]
  }
}
