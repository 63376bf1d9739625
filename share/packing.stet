// A folder's packed form, which is what crosses the link. README.md has its rules.
import system
import ./manifest { FileSize }

pub const max_entries = 100_000
const max_path_size = 1024
const max_part_size = 255

// No longer line is an entry's.
pub const max_line_size = "f 4294967296 \n".size + max_path_size

pub table Kind | letter: Str {
  folder       | "d"
  program      | "x"
  file         | "f"
}

// A file or folder below the top. In the form, it's a line and then `size` bytes.
pub data Entry { kind: Kind, size: FileSize, path: Text }
  where is_path(path) and (kind != :folder or size == 0)

// How a form breaks the rules. Each text is the path of the entry at fault.
pub type Flaw =
  | bad_line(at: Size)
  | bad_path(Text)
  | out_of_order(Text)
  | no_parent(Text)
  | one_too_many(Text)
  | cut_short(Text)

pub Flaw is Shown {
  fn text(self) -> LogLine {
    match self {
      :bad_line(at) => "the line at byte {at} isn't an entry's"
      :bad_path(path) => "a path isn't allowed: {path}"
      :out_of_order(path) => "an entry is repeated or out of order: {path}"
      :no_parent(path) => "an entry isn't in an earlier folder: {path}"
      :one_too_many(path) => "there are more than {max_entries} entries, from {path} on"
      :cut_short(path) => "the form ends within a file: {path}"
    }
  }
}

pub fn is_path(path: Str) -> Bool {
  path.size <= max_path_size
    and path.bytes.all(byte => byte >= 32 and byte != 127)
    and path.bytes.split('/')
      .list()
      .all(part => 1 <= part.size <= max_part_size and part != "." and part != "..")
}

// By the library's own test, an entry's path can't lead out of the folder that it's looked up in.
pub proof fn stays_inside(entry: Entry) { claim system.is_safe_relative_path(entry.path) }

pub spec fn Entry.line_bytes(self) -> List<u8> {
  @kind.letter.bytes + [' '] + decimal(@size) + [' '] + @path.bytes + ['\n']
}

// How many bytes of the form it takes.
pub spec fn Entry.span(self) -> Int { @line_bytes().size + @size }

pub fn Entry.line(self) -> Text {
  claim result.bytes == @line_bytes()

  "{@kind.letter} {@size} {@path}\n"
}

// Reads the line that `bytes` begins with. `at` is where that is in the form.
pub fn Entry.read(bytes: [u8], at: Size) -> Entry {
  claim if succeeds { bytes.starts_with(result.line_bytes()) }
  claim every sent: Entry {
    if bytes.starts_with(sent.line_bytes()) { succeeds and result == sent }
  }

  (kind, size, path) = fields_of(bytes) else fail Flaw.bad_line(at)
  if not is_path(path) { fail Flaw.bad_path(path) }
  if kind == :folder and size != 0 { fail Flaw.bad_line(at) }
  entry = Entry { kind, size, path }

  // This leaves just one way to write a size, and so just one form for each folder.
  if not bytes.starts_with(entry.line()) { fail Flaw.bad_line(at) }
  entry
}

fn fields_of(bytes: [u8]) -> (Kind, FileSize, Str)? {
  claim every sent: Entry {
    if bytes.starts_with(sent.line_bytes()) {
      result is some((kind, size, path))
        and kind == sent.kind
        and size == sent.size
        and path == sent.path
    }
  } by {
    if bytes.starts_with(sent.line_bytes()) { line_cuts_apart(bytes, sent) }
  }

  (letter, after_kind) = bytes.cut(' ')
  (digits, after_size) = (try after_kind).cut(' ')
  (path, _) = (try after_size).cut('\n')
  kind = try Kind.all.first_where(kind => kind.letter == letter)
  (kind, try FileSize.of(try digits.to_int()), try path.utf8())
}

// A path may have spaces, but it's the last field, and has no line feed.
proof fn line_cuts_apart(bytes: [u8], sent: Entry) {
  require bytes.starts_with(sent.line_bytes())
  claim bytes.cut(' ').0 == sent.kind.letter.bytes
    and bytes.cut(' ').1 is some(after_kind)
    and after_kind.cut(' ').0 == decimal(sent.size)
    and after_kind.cut(' ').1 is some(after_size)
    and after_size.cut('\n').0 == sent.path.bytes
}

// All of a form but its files' bytes.
pub type Outline {
  pub readonly entries: List<Entry> = [],
  pub readonly starts: List<Size> = [],  // where each entry's line begins
  pub readonly size: Size = 0,
}
  claim @starts.size == @entries.size and @entries.size <= max_entries

  // The entries fill the form, one after another.
  claim (@starts.first() else @size) == 0
  claim every at, entry in @entries {
    @starts[at] + entry.span() == (@starts.get(at + 1) else @size)
  }

  // No path comes twice, and each is in a folder.
  claim every later in 0..@entries.size {
    every earlier in 0..later { @entries[earlier].path < @entries[later].path }
  }

  claim every entry in @entries { has_parent_in(@entries, entry) }

spec fn has_parent_in(entries: [Entry], entry: Entry) -> Bool {
  entry.path.cut_last('/') is not (parent, some(_))
    or any other in entries { other.path == parent and other.kind == :folder }
}

pub fn Outline.new() -> Outline { Outline {} }

// The sender and the server both build an outline by this, so they agree on what's allowed.
pub fn Outline.add(edit self, take entry: Entry) {
  claim @entries == if succeeds { old @entries + [old entry] } else { old @entries }
  claim succeeds
    == (old @entries.size < max_entries
      and has_parent_in(old @entries, old entry)
      and every earlier in old @entries { earlier.path < (old entry).path })

  if @entries.size == max_entries { fail Flaw.one_too_many(entry.path) }
  if @entries.last() is some(last) and entry.path <= last.path {
    fail Flaw.out_of_order(entry.path)
  }

  if entry.path.cut_last('/') is (parent, some(_)) and not @has_folder(parent) {
    fail Flaw.no_parent(entry.path)
  }

  @starts.push(@size)
  @size += entry.line().size + entry.size
  @entries.push(entry)
}

fn Outline.has_folder(self, path: Str) -> Bool {
  claim result == any entry in @entries { entry.path == path and entry.kind == :folder }

  found = @entries.get(@entries.partition_point(entry => entry.path < path)) else return false
  found.path == path and found.kind == :folder
}

// Reads a form of `size` bytes. `read_part` is given where a part begins, and how long it is.
pub fn Outline.read<E>(size: Size, read_part: fn(Size, Size) -> List<u8> fails E | Flaw) -> Outline
    fails E | Flaw {
  claim if succeeds { result.size == size }

  var outline = Outline()
  while outline.size < size {
    at = outline.size
    entry = Entry.read(read_part(at, min(max_line_size, size - at)), at)
    if entry.line().size + entry.size > size - at { fail Flaw.cut_short(entry.path) }
    outline.add(entry)
  }

  outline
}
