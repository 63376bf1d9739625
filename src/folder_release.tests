// These tests leave out the store and the network, so that they can stop a try at every step.
import codec
import file_details
import system { FakeDisk }

with Fs, Disk, FileInfo, FileControl = FakeDisk.new()

const form = "d 0 a\nx 2 a/b\nhid 0 c\nf 3 d\nbye"

fn manifest_of(bytes: [u8]) -> Manifest {
  checksum = sha256.sha256(bytes)
  Manifest { checksum, size: bytes.size, piece_size: 1000, rows: 4, columns: 4, name: "kit/" }
}

fn receive(bytes: [u8]) {
  system.private_file_modes()
  for name in ["spool", "staging", "released"] { io.make_folders("data/{name}") }
  io.save("data/spool/one", concat([bytes, "parity"]))
}

fn try_release(readers: Readers) -> Verdict? {
  release_folder("data", "one", manifest_of(form), readers) catch _ { none }
}

fn place() -> Path { paths.place("data", manifest_of(form)) }

fn is_in_place(readers: Readers) -> Bool {
  if io.list_names("data/released").is_empty() { return false }

  // If anything is there, even the checksum's folder, then all of it is.
  names = io.walk(place(), _ => true).map(entry => entry.name)
  expect names == ["a", "a/b", "c", "d"]
  expect io.read("{place()}/a/b") == "hi".bytes and io.read("{place()}/d") == "bye".bytes

  // It has its modes too, and so do the folders above it.
  (open, plain) = if readers == :group { (0o750, 0o640) } else { (0o700, 0o600) }
  for entry in io.walk("data/released", _ => true) {
    mode = if entry.name.ends_with("/d") { plain } else { open }
    expect file_details.metadata(entry.path, false)?.mode == mode
  }

  expect file_details.metadata("data/released", false)?.mode == open
  true
}

fn finishes_for_good(readers: Readers) {
  expect try_release(readers) == :released
  Disk.restart(0)
  io.remove_tree("data/staging/one")  // The sweep does this.
  expect is_in_place(readers)
}

const most_changes = 55
const most_calls = 210

test "a power cut at any step leaves the whole folder or nothing" {
  readers = each(Readers.all)
  receive(form)
  Disk.power_loss_after = each(0..=most_changes)
  verdict = try_release(readers)
  Disk.restart(each(0..10))
  expect is_in_place(readers) or verdict is none
  finishes_for_good(readers)
}

test "a failure of any call leaves the whole folder or nothing, and is never taken for a verdict" {
  readers = each(Readers.all)
  receive(form)
  Fs.failing_calls = [each(0..=most_calls)]
  verdict = try_release(readers)
  Fs.failing_calls = []
  expect verdict is none | some(:released)
  expect is_in_place(readers) or verdict is none
  expect io.list_names("data/staging").is_empty()
  finishes_for_good(readers)
}

test "the steps that those two tests try reach past the end of a release" {
  readers = each(Readers.all)
  receive(form)
  Disk.power_loss_after = most_changes
  Fs.failing_calls = [most_calls]
  expect try_release(readers) == :released
}

test "a file of several chunks is unpacked whole" {
  contents =
    List.filled_by(each(chunk_size - 1, chunk_size, 2 * chunk_size + 1), at => u8(at % 251))
  packed = concat(["f {contents.size} a\n", contents, "f 1 b\nx"])
  receive(packed)
  expect release_folder("data", "one", manifest_of(packed), :owner) == :released
  expect io.read("{paths.checksum_folder("data", manifest_of(packed))}/kit/a") == contents
}

test "a spool that's short or missing is rejected" {
  receive(form)
  if each(true, false) { io.remove("data/spool/one") } else { io.save("data/spool/one", "d 0 a\n") }
  expect try_release(:owner) == :rejected and not is_in_place(:owner)
}

test "a disk that doesn't keep a folder as it was sent releases nothing" {
  sent = "d 0 A\nf 0 A/b\nd 0 a\nx 0 a/c\n"
  receive(sent)
  if each(true, false) { Fs.ignores_case = true } else { Fs.fixed_mode = 0o700 }
  expect release_folder("data", "one", manifest_of(sent), :owner) fails e
    and "{e}".contains("didn't keep")
  expect io.list_names("data/released").is_empty() and io.list_names("data/staging").is_empty()
}

table Piece | text: Str {
  name      | "a"
  other     | "spool"
  dot       | "."
  up        | ".."
  slash     | "/"
  marker    | "/./"
  backslash | "\\"
  escape    | "\u{10fe2f}"
  high      | "\u{10feff}"
}

type Pieces = List<Piece> where it.size <= 4
type Lines = List<(Bool, Pieces)> where it.size <= 4

test "whatever its paths, a form is refused or released exactly, and nothing else changes" (
  lines: Lines,
) {
  entries = lines.map(((is_folder, pieces)) => (pieces.map(it => it.text).join(""), is_folder))
  sent = entries.sorted()
    .map(((path, is_folder)) => if is_folder { "d 0 {path}\n" } else { "f 1 {path}\nx" })
    .join("")
  receive(sent)
  before = io.walk(".", _ => true).map(entry => entry.name)
  top = "data/released/{codec.hex(sha256.sha256(sent))}"
  verdict = release_folder("data", "one", manifest_of(sent), :owner)

  var expected = copy before
  if verdict is not :refused(_) {
    expected += [top, "{top}/kit"] + entries.map(it => "{top}/kit/{system.decode_file_name(it.0)}")
  }

  expect io.walk(".", _ => true).map(entry => entry.name).sorted() == expected.sorted()
  expect io.read("data/spool/one") == concat([sent, "parity"])
}
