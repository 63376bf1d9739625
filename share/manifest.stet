// What a sender says about a file. Every packet repeats it, so no one packet is essential.
import codec
import sha256

pub const max_file_size = 4 << 30
pub const max_piece_size = 8192
pub const max_side = 32
pub const max_grids = 16_384
pub const max_name_size = 200

pub type FileSize = Int where 0 <= it <= max_file_size
pub type PieceSize = Int where 1 <= it <= max_piece_size
pub type Side = Int where 1 <= it <= max_side

// A name comes from outside, and ends up in a path, a log and an operator's terminal.
pub type FileName = Text where is_file_name(it)

pub fn is_file_name(name: Str) -> Bool {
  1 <= name.size <= max_name_size
    and name[0] is not ('.' | '-')
    and name.bytes.all(c => c.is_letter() or c.is_digit() or c is '.' | '-' | '_' | '+' | '~')
}

pub data Manifest {
  checksum: [u8; 32],  // the SHA-256 of the whole file
  size: FileSize,
  piece_size: PieceSize,
  rows: Side,
  columns: Side,
  name: FileName,
}

pub fn Manifest.encode(self) -> List<u8> {
  var bytes = copy @checksum[..]
  bytes.put_be64(u64(@size))
  bytes.put_be16(u16(@piece_size))
  bytes.extend([u8(@rows), u8(@columns), u8(@name.size)])
  bytes.extend(@name)
  bytes
}

// The short name that an operator knows a transfer by.
pub fn Manifest.id(self) -> Text { codec.hex(sha256.sha256(@encode())[..8]) }

// An empty file has one empty piece, so that there's a packet to announce it.
pub fn Manifest.piece_count(self) -> Int { max(@size.ceil_div(@piece_size), 1) }
