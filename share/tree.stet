// A folder on disk, read as its packed form. The sender sends that, and the server checks by it.
import file_details
import io
import sha256
import system
import tasks
import ./manifest { FileSize }
import ./packing { Entry, Flaw, Kind, Outline, is_path, max_entries }

const chunk_size = 256 << 10
const owner_may_run = 0o100

// It holds no file's bytes, but reads them when they're asked for.
pub type Tree { top: io.Folder, pub readonly outline: Outline }

// The library has a spelling of its own for bytes that aren't UTF-8, and so has to escape the
// characters that it uses for them.
pub fn name_on_disk(entry: Entry) -> Text { system.decode_file_name(entry.path) }

// Lists all that's below a folder, and fails if any of it couldn't be in a packed form.
pub fn Tree.open(path: Path) -> Tree {
  top = io.Folder.open_to_read(path)
  var entries = List<Entry>(), done = 0
  list(top, "", edit entries)
  while done < entries.size {
    if entries[done].kind == :folder { list(top, name_on_disk(entries[done]), edit entries) }
    done += 1
  }

  // A walk's order won't do, since `lib-notes` comes between `lib` and what's in it.
  entries.sort_with((a, b) => a.path < b.path)
  var outline = Outline()
  for entry in take entries {
    outline.add(entry)
    if not tasks.yield_now() { fail top.error("", :canceled) }
  }

  Tree { top, outline }
}

fn list(top: io.Folder, folder: Str, edit entries: List<Entry>) {
  for name in top.list_names(folder) {
    entry = entry_at(top, if folder.is_empty() { name } else { "{folder}/{name}" })
    if entries.size == max_entries { fail Flaw.one_too_many(entry.path) }
    entries.push(entry)
    if not tasks.yield_now() { fail top.error(folder, :canceled) }
  }
}

fn entry_at(top: io.Folder, name: Str) -> Entry {
  bytes = system.raw_name_bytes(name)
  path = bytes.utf8() else fail Flaw.bad_path(name)
  if not is_path(path) { fail Flaw.bad_path(name) }

  found = file_details.metadata_in(top, name) else fail top.error(name, :missing)
  match found.kind {
    :folder => Entry { kind: :folder, size: 0, path }
    :file => {
      kind: Kind = if (found.mode & owner_may_run) != 0 { :program } else { :file }
      Entry { kind, size: FileSize.of(found.size) else fail top.error(name, :too_large), path }
    }
    :link => fail top.error(name, :link)
    else => fail top.error(name, :not_file)
  }
}

// Whether `form` has each entry's line, followed by bytes that every read of its file agrees with.
pub spec fn Tree.holds(self, form: [u8]) -> Bool {
  form.size == @outline.size
    and every number, entry in @outline.entries { @has_entry(form, @outline.starts[number], entry) }
}

spec fn Tree.has_entry(self, form: [u8], start: Int, entry: Entry) -> Bool {
  appears_at(form, entry.line_bytes(), start)
    and every Tree.read_file(_, of, from, _) returned bytes {
      of != entry or appears_at(form, bytes, start + entry.line_bytes().size + from)
    }
}

// Returns the form's bytes from `from` up to `to`.
pub fn Tree.read(self, from: Size, to: Size) -> List<u8> {
  require from <= to <= @outline.size
  claim never uses files except [files.read]
  claim if succeeds { result.size == to - from }
  claim every form: List<u8> {
    if succeeds and @holds(form) { appears_at(form, result, from) }
  }

  var bytes = List<u8>()
  var number = @outline.starts.partition_point(start => start <= from) - 1
  while from + bytes.size < to {
    // The next byte to read is always in entry `number`.
    invariant if from + bytes.size < to {
      0 <= number < @outline.entries.size
        and 0 <= from + bytes.size - @outline.starts[number] < @outline.entries[number].span()
    }

    (entry, start) = (@outline.entries[number], @outline.starts[number])
    bytes.extend(@read_entry(entry, start, from + bytes.size, to))
    number += 1
    if not tasks.yield_now() { fail @top.error("", :canceled) }
  }

  bytes
}

// Like `read`, but stops at the end of the entry whose line begins at `start`.
fn Tree.read_entry(self, entry: Entry, start: Size, from: Size, to: Size) -> List<u8> {
  proved require start <= from <= to and from < start + entry.span()
  claim if succeeds { from + result.size == min(to, start + entry.span()) }
  claim every form: List<u8> {
    if succeeds and @has_entry(form, start, entry) { appears_at(form, result, from) }
  }

  line = entry.line()
  body = start + line.size
  bytes = line.bytes[min(from, body) - start..min(to, body) - start]
  if entry.kind == :folder or to < body { return bytes }

  // Even an empty file is read, since it may be unreadable, or longer than its size says.
  bytes + @read_file(entry, max(from - body, 0), min(to - body, entry.size))
}

fn Tree.read_file(self, entry: Entry, from: Size, to: Size) -> List<u8> {
  proved require from <= to <= entry.size
  claim if succeeds { result.size == to - from }
  claim every contents: List<u8> {
    if succeeds and io.holds(@top.name_of(name_on_disk(entry)), contents) {
      appears_at(contents, result, from) and contents.size == entry.size
    }
  }

  file = @top.open(name_on_disk(entry))
  bytes = file.read_exact(from, to - from) else fail file.error(:changed)
  if file.size() != entry.size or file.read_exact(entry.size, 1) is not none {
    fail file.error(:changed)
  }

  bytes
}

pub fn Tree.checksum(self) -> [u8; 32] {
  claim every form: List<u8> {
    if succeeds and @holds(form) { result == sha256.sha256_of(form) }
  }

  var hash = sha256.Sha256.new(), at = 0
  while at < @outline.size {
    invariant 0 <= at <= @outline.size and every form: List<u8> {
      if @holds(form) { hash.has_input(form[..at]) }
    }

    chunk = @read(at, min(at + chunk_size, @outline.size))
    hash.add(chunk)
    at += chunk.size
  }

  hash.digest()
}

// Fails if an entry has vanished since it was listed, or a file has changed its size.
pub fn Tree.check_sizes(self) {
  for entry in @outline.entries {
    name = name_on_disk(entry)
    if entry_at(@top, name).size != entry.size { fail @top.error(name, :changed) }
  }
}
