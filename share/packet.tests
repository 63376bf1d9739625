// Five pieces, in grids of two rows and two columns.
const sample_manifest = Manifest {
  checksum: [7; 32],
  size: 14,
  piece_size: 3,
  rows: 2,
  columns: 2,
  name: "a.gz",
}

fn sample(grid: GridNumber, part: Part, payload: Str) -> Packet {
  Packet { manifest: sample_manifest, grid, part, payload: payload.bytes }
}

fn first_piece() -> Packet { sample(0, :piece(Cell { row: 0, column: 0 }), "abc") }

// Overwrites some of the first piece's datagram, and makes its CRC right again.
fn forged(at: Size, bytes: [u8]) -> List<u8> {
  var datagram = first_piece().encode()
  datagram.truncate(datagram.size - crc_size)
  datagram.grow_to(at + bytes.size, 0)
  datagram[at..at + bytes.size].copy_from(bytes)
  datagram.put_be32(crc.crc32(0, datagram))
  datagram
}

test "each kind of packet reads back" {
  packet = each(
    first_piece(),
    sample(1, :piece(Cell { row: 0, column: 0 }), "mn"),
    sample(0, :parity(:row(1)), "xyz"),
    sample(1, :parity(:column(0)), "mn\0"),
  )
  expect decode(packet.encode()) == packet
  expect packet.encode().size == fixed_fields_size + "a.gz".size + packet.payload.size
}

test "a packet with a flipped bit or a missing end is dropped" {
  datagram = first_piece().encode()
  for at in 0..datagram.size {
    expect decode(datagram[..at]) is none
    for bit in 0..8 {
      var damaged = copy datagram
      damaged[at] ^= u8(1) << bit
      expect decode(damaged) is none
    }
  }
}

test "a packet that breaks a limit or has no place in its file is dropped" {
  expect decode(forged(57, "xyz")) is not none

  expect decode(forged(3, "2")) is none                       // another version
  expect decode(forged(36, [255])) is none                    // a huge file
  expect decode(forged(41, [3])) is none                      // too many grids
  expect decode(forged(44, [0, 0])) is none                   // empty pieces
  expect decode(forged(each(46, 47), [each(0, 33)])) is none  // too few or too many lines
  expect decode(forged(48, [200])) is none                    // a name that runs off the end
  expect decode(forged(49, "../a")) is none                   // a name that is a path
  expect decode(forged(53, [0, 2])) is none                   // past the last grid
  expect decode(forged(53, [0, 1, 1, 255])) is none           // parity for an empty row
  expect decode(forged(53, [0, 1, 0, 0])) is none             // a last piece that's too long
  expect decode(forged(55, [0, 2])) is none                   // past the last column
  expect decode(forged(55, [255, 255])) is none               // the corner
  expect decode(forged(60, "d")) is none                      // a piece that's too long
}

test "whatever is accepted is exactly the packet that it's read as" (at: u8, bytes: [u8; 2]) {
  datagram = forged(at % 64, bytes)
  if decode(datagram) is some(packet) { expect packet.encode() == datagram }
}
