// A folder on disk, read as its packed form. The sender sends that, and the server checks by it.
import file_details
import io
import sha256
import system
import tasks
import ./manifest { FileSize }
import ./packing { Entry, Flaw, Kind, Outline, is_path, max_entries }

const chunk_size = 256 << 10
const owner_may_run = 0o100

// It holds no file's bytes, but reads them when they're asked for.
pub type Tree { top: io.Folder, pub readonly outline: Outline }

// The library has a spelling of its own for bytes that aren't UTF-8, and so has to escape the
// characters that it uses for them.
pub fn name_on_disk(entry: Entry) -> Text { system.decode_file_name(entry.path) }

// Lists all that's below a folder, and fails if any of it couldn't be in a packed form.
pub fn Tree.open(path: Path) -> Tree {
  top = io.Folder.open_to_read(path)
  var entries = List<Entry>(), done = 0
  list(top, "", edit entries)
  while done < entries.size {
    if entries[done].kind == :folder { list(top, name_on_disk(entries[done]), edit entries) }
    done += 1
  }

  // A walk's order won't do, since `lib-notes` comes between `lib` and what's in it.
  entries.sort_with((a, b) => a.path < b.path)
  var outline = Outline()
  for entry in take entries {
    outline.add(entry)
    if not tasks.yield_now() { fail top.error("", :canceled) }
  }

  Tree { top, outline }
}

fn list(top: io.Folder, folder: Str, edit entries: List<Entry>) {
  for name in top.list_names(folder) {
    entry = entry_at(top, if folder.is_empty() { name } else { "{folder}/{name}" })
    if entries.size == max_entries { fail Flaw.one_too_many(entry.path) }
    entries.push(entry)
    if not tasks.yield_now() { fail top.error(folder, :canceled) }
  }
}

fn entry_at(top: io.Folder, name: Str) -> Entry {
  bytes = system.raw_name_bytes(name)
  path = bytes.utf8() else fail Flaw.bad_path(name)
  if not is_path(path) { fail Flaw.bad_path(name) }

  found = file_details.metadata_in(top, name) else fail top.error(name, :missing)
  match found.kind {
    :folder => Entry { kind: :folder, size: 0, path }
    :file => {
      kind: Kind = if (found.mode & owner_may_run) != 0 { :program } else { :file }
      Entry { kind, size: FileSize.of(found.size) else fail top.error(name, :too_large), path }
    }
    :link => fail top.error(name, :link)
    else => fail top.error(name, :not_file)
  }
}

// Whether every part of the form that has been read so far agrees with `form`.
pub spec fn Tree.holds(self, form: [u8]) -> Bool {
  form.size == @outline.size
    and every Tree.read(_, from, _) returned bytes { appears_at(form, bytes, from) }
}

// Returns the form's bytes from `from` up to `to`.
pub fn Tree.read(self, from: Size, to: Size) -> List<u8> {
  require from <= to <= @outline.size

  var bytes = List<u8>()
  var number = @outline.starts.partition_point(start => start <= from) - 1
  while from + bytes.size < to {
    start = @outline.starts[number]
    @read_entry(@outline.entries[number], from + bytes.size - start, to - start, edit bytes)
    number += 1
    if not tasks.yield_now() { fail @top.error("", :canceled) }
  }

  bytes
}

// Adds what the entry has between `from` and `to`, which count from the start of its line.
fn Tree.read_entry(self, entry: Entry, from: Size, to: Size, edit bytes: List<u8>) {
  line = entry.line()
  bytes.extend(line.bytes[min(from, line.size)..min(to, line.size)])
  if entry.kind == :folder or to < line.size { return }

  // Even an empty file is opened, since it may be unreadable, or longer than its size says.
  file = @top.open(name_on_disk(entry))
  (start, end) = (max(from - line.size, 0), min(to - line.size, entry.size))
  bytes.extend(file.read_exact(start, end - start) else fail file.error(:changed))
  if file.read_exact(entry.size, 1) is not none { fail file.error(:changed) }
}

pub fn Tree.checksum(self) -> [u8; 32] {
  var hash = sha256.Sha256.new()
  for at in 0..@outline.size by chunk_size {
    hash.add(@read(at, min(at + chunk_size, @outline.size)))
  }

  hash.digest()
}

// Fails if an entry has vanished since it was listed, or a file has changed its size.
pub fn Tree.check_sizes(self) {
  for entry in @outline.entries {
    name = name_on_disk(entry)
    if entry_at(@top, name).size != entry.size { fail @top.error(name, :changed) }
  }
}
