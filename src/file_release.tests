import codec
import system { FakeDisk }

with Fs, Disk, FileInfo, FileControl = FakeDisk.new()

fn sent_bytes(size: Size) -> List<u8> { List.filled_by(size, at => u8(at % 251)) }

fn manifest_of(sent: [u8]) -> Manifest {
  checksum = sha256.sha256(sent)
  Manifest { checksum, size: sent.size, piece_size: 1000, rows: 4, columns: 4, name: "a.iso" }
}

// Releases a spool with these bytes, or a missing one.
fn verdict_on(spooled: [u8]?, manifest: Manifest) -> Verdict {
  for folder in paths.folders_to_make("data") { io.make_folders(folder) }
  if spooled is some(bytes) { Fs.files["data/spool/one"] = copy bytes }
  verdict = release_file("data", "one", manifest, :owner)
  expect io.list_names("data/staging").is_empty()
  verdict
}

test "a file of several chunks is released whole, without the parity that follows it" {
  sent = sent_bytes(each(chunk_size - 1, chunk_size, chunk_size + 1, 3 * chunk_size))
  expect verdict_on(concat([sent, "parity"]), manifest_of(sent)) == :released
  expect io.read("data/released/{codec.hex(sha256.sha256(sent))}/a.iso") == sent
}

test "one wrong byte anywhere keeps a file out" {
  sent = sent_bytes(2 * chunk_size + 1)
  var spooled = copy sent
  spooled[each(0, chunk_size - 1, chunk_size, 2 * chunk_size)] ^= 1
  expect verdict_on(spooled, manifest_of(sent)) == :rejected
  expect io.list_names("data/released").is_empty()
}

test "a spool that's short or missing is rejected" {
  sent = sent_bytes(10)
  spooled: [u8]? = if each(true, false) { sent[..9] } else { none }
  expect verdict_on(spooled, manifest_of(sent)) == :rejected
  expect io.list_names("data/released").is_empty()
}
