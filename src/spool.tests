import system { FakeDisk }

with Fs, Disk, FileInfo, FileControl = FakeDisk.new()

type InChunk = Int where 0 <= it < chunk_size
type Chunk = empty | full | one_byte(InChunk, u8)
type Chunks = List<Chunk> where it.size <= 6

// No two places in a full chunk, or in two of them, look alike for long.
fn Chunk.bytes(self, number: Int) -> List<u8> {
  List.filled_by(chunk_size, at => match self {
    :empty => u8(0)
    :full => u8((at + number) % 251)
    :one_byte(place, byte) => if at == place { byte } else { 0 }
  })
}

fn expect_kept_by_rewrite(bytes: [u8]) {
  Fs.files["data/spool/one"] = copy bytes
  rewrite("data", "one")
  Disk.restart(0)  // The power fails.
  expect Fs.files.keys() == ["data/spool/one"]
  expect io.read(paths.spool("data", "one")) == bytes
}

test "a spool's copy has every byte in its place" (chunks: Chunks, cut_off: InChunk) {
  var bytes = List<u8>()
  for number, chunk in chunks { bytes.append(chunk.bytes(number)) }
  expect_kept_by_rewrite(bytes.first_items(max(bytes.size - cut_off, 0)))
}

test "a spool's copy keeps a lone byte at either end of a chunk, however far in it is" {
  var bytes = List.filled(40 * chunk_size + 2, u8(0))
  bytes[each(1, 39, 40) * chunk_size + each(-1, 0, 1)] = 1
  expect_kept_by_rewrite(bytes)
}
