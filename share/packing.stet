// A folder's packed form, which is what crosses the link. README.md has its rules.
import ./manifest { FileSize }

pub const max_entries = 100_000
const max_path_size = 1024
const max_part_size = 255

// No longer line is an entry's.
pub const max_line_size = "f 4294967296 \n".size + max_path_size

pub table Kind | letter: Str {
  folder       | "d"
  program      | "x"
  file         | "f"
}

// A file or folder below the top. In the form, it's a line and then `size` bytes.
pub data Entry { kind: Kind, size: FileSize, path: Text }
  where is_path(path) and (kind != :folder or size == 0)

// How a form breaks the rules. Each text is the path of the entry at fault.
pub type Flaw =
  | bad_line(at: Size)
  | bad_path(Text)
  | out_of_order(Text)
  | no_parent(Text)
  | one_too_many(Text)
  | cut_short(Text)

pub Flaw is Shown {
  fn text(self) -> LogLine {
    match self {
      :bad_line(at) => "the line at byte {at} isn't an entry's"
      :bad_path(path) => "a path isn't allowed: {path}"
      :out_of_order(path) => "an entry is repeated or out of order: {path}"
      :no_parent(path) => "an entry isn't in an earlier folder: {path}"
      :one_too_many(path) => "there are more than {max_entries} entries, from {path} on"
      :cut_short(path) => "the form ends within a file: {path}"
    }
  }
}

pub fn is_path(path: Str) -> Bool {
  path.size <= max_path_size
    and path.bytes.all(byte => byte >= 32 and byte != 127)
    and path.bytes.split('/')
      .all(part => 1 <= part.size <= max_part_size and part != "." and part != "..")
}

pub fn Entry.line(self) -> Text { "{@kind.letter} {@size} {@path}\n" }

// Reads the line that `bytes` begins with. `at` is where that is in the form.
pub fn Entry.read(bytes: [u8], at: Size) -> Entry {
  (kind, size, path) = fields_of(bytes) else fail Flaw.bad_line(at)
  if not is_path(path) { fail Flaw.bad_path(path) }
  if kind == :folder and size != 0 { fail Flaw.bad_line(at) }
  entry = Entry { kind, size, path }

  // This leaves just one way to write a size, and so just one form for each folder.
  if not bytes.starts_with(entry.line()) { fail Flaw.bad_line(at) }
  entry
}

fn fields_of(bytes: [u8]) -> (Kind, FileSize, Str)? {
  (letter, rest) = (try bytes.cut('\n').0.utf8()).cut(' ')
  (digits, path) = (try rest).cut(' ')
  kind = try Kind.all.first_where(kind => kind.letter == letter)
  (kind, try FileSize.of(try digits.to_int()), try path)
}

// All of a form but its files' bytes.
pub type Outline {
  pub readonly entries: List<Entry> = [],
  pub readonly starts: List<Size> = [],  // where each entry's line begins
  pub readonly size: Size = 0,
}

pub fn Outline.new() -> Outline { Outline {} }

// The sender and the server both build an outline by this, so they agree on what's allowed.
pub fn Outline.add(edit self, take entry: Entry) {
  if @entries.size == max_entries { fail Flaw.one_too_many(entry.path) }
  if @entries.last() is some(last) and entry.path <= last.path {
    fail Flaw.out_of_order(entry.path)
  }

  if entry.path.cut_last('/') is (parent, some(_)) and not @has_folder(parent) {
    fail Flaw.no_parent(entry.path)
  }

  @starts.push(@size)
  @size += entry.line().size + entry.size
  @entries.push(entry)
}

fn Outline.has_folder(self, path: Str) -> Bool {
  found = @entries.get(@entries.partition_point(entry => entry.path < path)) else return false
  found.path == path and found.kind == :folder
}

// Reads a form of `size` bytes. `read_part` is given where a part begins, and how long it is.
pub fn Outline.read<E>(size: Size, read_part: fn(Size, Size) -> List<u8> fails E | Flaw) -> Outline
    fails E | Flaw {
  var outline = Outline()
  while outline.size < size {
    at = outline.size
    entry = Entry.read(read_part(at, min(max_line_size, size - at)), at)
    if entry.line().size + entry.size > size - at { fail Flaw.cut_short(entry.path) }
    outline.add(entry)
  }

  outline
}
