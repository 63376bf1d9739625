// The datagrams that cross the link. README.md has the format.
import crc
import cursor
import ./grid { Cell, Index, Line, Part }
import ./manifest { GridNumber, Manifest, max_name_size, max_piece_size }

const magic = "OWL1"
const crc_size = 4
const fixed_fields_size = 57

// In place of a column, this marks a row's parity, and the other way around.
const parity_mark: u8 = 255

pub const max_datagram_size = fixed_fields_size + max_name_size + max_piece_size

pub data Packet { manifest: Manifest, grid: GridNumber, part: Part, payload: List<u8> }
  where manifest.has(grid, part) and payload.size == manifest.size_of(grid, part)

spec fn Packet.fields(self) -> List<u8> {
  @manifest.wire_bytes() + big_endian_bytes(@grid, 2) + place_of(@part) + @payload
}

fn place_of(part: Part) -> [u8; 2] {
  match part {
    :piece(cell) => [u8(cell.row), u8(cell.column)]
    :parity(:row(row)) => [u8(row), parity_mark]
    :parity(:column(column)) => [parity_mark, u8(column)]
  }
}

pub fn Packet.encode(self) -> List<u8> {
  claim result.size >= crc_size and result[..result.size - crc_size] == magic.bytes + @fields()
  claim result.be32(result.size - crc_size) == crc.crc32(0, result[..result.size - crc_size])
  claim result.size <= max_datagram_size

  var bytes = concat([magic, @manifest.encode()])
  bytes.put_be16(u16(@grid))
  bytes.extend(place_of(@part))
  bytes.extend(@payload)
  bytes.put_be32(crc.crc32(0, bytes))
  bytes
}

// Returns none if the datagram is damaged or isn't a packet. Parity can make up for a packet that's
// lost, but not for one that's wrong, so damage has to be caught here.
pub fn decode(datagram: [u8]) -> Packet? {
  claim never panics

  if datagram.size < crc_size { return none }
  body = datagram[..datagram.size - crc_size]
  if datagram.be32(body.size) != crc.crc32(0, body) { return none }
  read_fields(try body.strip_prefix(magic)) catch cursor.Error(_) { none }
}

// The server reads each packet as the sender made it.
pub proof fn reads_back(packet: Packet) { claim decode(packet.encode()) == packet }

fn read_fields(fields: [u8]) -> Packet? {
  claim every sent: Packet {
    if fields == sent.fields() { succeeds and result == sent }
  }

  var input = cursor.new(fields)
  manifest = try Manifest.read(edit input)
  grid = try GridNumber.of(input.be16())
  row = input.u8()
  column = input.u8()
  part = try part_at(row, column)
  if not manifest.has(grid, part) or input.remaining() != manifest.size_of(grid, part) {
    return none
  }

  Packet { manifest, grid, part, payload: input.rest }
}

fn part_at(row: u8, column: u8) -> Part? {
  if column == parity_mark { return :parity(Line.row(try Index.of(row))) }
  if row == parity_mark { return :parity(Line.column(try Index.of(column))) }
  :piece(Cell { row: try Index.of(row), column: try Index.of(column) })
}
