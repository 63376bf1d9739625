// The file that holds a transfer's packets while it's `receiving` or `checking`. Each piece is
// where it belongs in the finished file, and all the parity comes after the last piece.
import io
import tasks
import /share/grid { Part, add_to_parity }
import /share/manifest { GridNumber, Manifest }
import /share/payloads { byte_in, is_payload, is_xor_without, one_more_cancels, others_cancel }
import ./losses { Repair }
import ./paths { draft_suffix }

const chunk_size = 64 << 10

pub type Spool { file: io.File, pub readonly manifest: Manifest }

// A new spool is sparse, so it takes up room only as packets arrive.
pub fn open(data: Path, name: Str, manifest: Manifest) -> Spool {
  claim if succeeds {
    result.manifest == manifest and io.File.write_at never failed
  }

  spool = paths.spool(data, name)
  size = full_size(manifest)
  if io.stat(spool) is some(found) and found.size > size { rewrite(data, name) }
  file = io.open_to_write(spool)
  if file.size() != size { file.resize(size) }
  Spool { file, manifest }
}

// Puts a copy in the place of a spool that `sync` has left too long. The copy is too long as well,
// so that all this is done again if the move fails.
fn rewrite(data: Path, name: Str) {
  claim before io.rename(from, to, _) { paths.spool returned from and paths.spool returned to }
  claim if succeeds { io.File.write_at never failed }

  // Only a finished copy of the spool takes its place.
  claim before io.rename(from, to, is_durable) { is_durable and copy_sparsely(to, from) returned _ }
  claim never uses files except [copy_sparsely, io.remove, io.rename]

  (spool, draft) = (paths.spool(data, name), paths.spool(data, name + draft_suffix))
  io.remove(draft)
  {
    copy_sparsely(spool, draft)
    io.rename(draft, spool)
  } catch e {
    as_cleanup(() => io.remove(draft)) catch _ {}  // If this fails too, the next try removes it.
    fail e
  }
}

// The copy starts as zeros, so it needs only the chunks that have something else.
fn copy_sparsely(from: Path, to: Path) {
  claim if succeeds { io.File.write_at never failed }
  claim never uses files except [
    files.read,
    io.create_new,
    io.File.resize,
    io.File.write_at,
    io.File.sync,
    io.File.close,
  ]

  // Before anything is written, the copy is made as long as the original.
  claim before io.File.resize(file, size) {
    file.name == to.display() and io.File.write_at never called and every contents: List<u8> {
      if io.holds(from.display(), contents) { size == contents.size }
    }
  }

  // Whatever is written is what the original has in that place.
  claim before io.File.write_at(file, at, bytes) {
    file.name == to.display() and every contents: List<u8> {
      if io.holds(from.display(), contents) { appears_at(contents, bytes, at) }
    }
  }

  // Every byte that isn't zero is written, and then synced.
  claim every contents: List<u8> {
    if succeeds and io.holds(from.display(), contents) {
      every place, byte in contents { byte == 0 or was_written(place) }
    }
  }

  claim if succeeds {
    io.File.resize returned _ and after io.File.write_at returned _ { io.File.sync returned _ }
  }

  original = io.open(from)
  size = original.size()
  copied = io.create_new(to, none)
  copied.resize(size)
  for at in 0..size by chunk_size {
    invariant every contents: List<u8> {
      if io.holds(from.display(), contents) {
        size == contents.size
          and every place in 0..min(at, size) { contents[place] == 0 or was_written(place) }
      }
    }

    chunk = original.read_exact(at, min(chunk_size, size - at)) else fail original.error(:invalid)
    if chunk.any(byte => byte != 0) { copied.write_at(at, chunk) }
    if not tasks.yield_now() { fail copied.error(:canceled) }
  }

  copied.sync()
  copied.close()
}

spec fn was_written(place: Int) -> Bool {
  any io.File.write_at(_, at, bytes) returned _ { at <= place < at + bytes.size }
}

fn full_size(manifest: Manifest) -> Int {
  parity_slot(manifest, manifest.grid_count()) * manifest.piece_size
}

// Returns where a grid's parity begins, counted in pieces.
fn parity_slot(manifest: Manifest, grid: Int) -> Int {
  manifest.piece_count() + grid * (manifest.rows + manifest.columns)
}

fn offset(manifest: Manifest, grid: GridNumber, part: Part) -> Int {
  // A piece is where it belongs in the finished file, and parity is past that file's end.
  claim match part {
    :piece(cell) => result == manifest.piece_number(grid, cell) * manifest.piece_size
    :parity(_) => result >= manifest.size
  }

  slot(manifest, grid, part) * manifest.piece_size
}

fn slot(manifest: Manifest, grid: GridNumber, part: Part) -> Int {
  match part {
    :piece(cell) => manifest.piece_number(grid, cell)
    :parity(:row(row)) => parity_slot(manifest, grid) + row
    :parity(:column(column)) => parity_slot(manifest, grid) + manifest.rows + column
  }
}

// Writing one packet never spoils another.
pub proof fn parts_never_overlap(
  manifest: Manifest,
  a: GridNumber,
  in_a: Part,
  b: GridNumber,
  in_b: Part,
) {
  require manifest.has(a, in_a), manifest.has(b, in_b), a != b or in_a != in_b
  claim offset(manifest, a, in_a) + manifest.size_of(a, in_a) <= offset(manifest, b, in_b)
    or offset(manifest, b, in_b) + manifest.size_of(b, in_b) <= offset(manifest, a, in_a)

  prove slot(manifest, a, in_a) != slot(manifest, b, in_b)
}

pub fn Spool.write(self, grid: GridNumber, part: Part, bytes: [u8]) {
  proved require @manifest.has(grid, part) and bytes.size == @manifest.size_of(grid, part)
  claim before io.File.write_at(_, at, written) {
    at == offset(@manifest, grid, part) and written == bytes
  }

  claim if succeeds {
    io.File.write_at returned _ and io.File.write_at never failed
  }

  @file.write_at(offset(@manifest, grid, part), bytes)
}

fn Spool.read(self, grid: GridNumber, part: Part) -> List<u8> {
  claim if succeeds {
    any io.File.read_exact(_, at, size) returned some(bytes) {
      at == offset(@manifest, grid, part)
        and size == @manifest.size_of(grid, part)
        and bytes == result
    }
  }

  @file.read_exact(offset(@manifest, grid, part), @manifest.size_of(grid, part))
    else fail @file.error(:invalid)  // Another program has cut the file short.
}

// Each part that has been read so far was as the sender of `file` made it.
pub spec fn reads_are_from(manifest: Manifest, file: [u8]) -> Bool {
  file.size == manifest.size
    and every Spool.read(_, grid, part) returned bytes {
      is_payload(manifest, file, grid, part, bytes)
    }
}

// Returns the lost piece.
pub fn Spool.rebuild(self, grid: GridNumber, repair: Repair) -> List<u8> {
  proved require @manifest.has(grid, :piece(repair.cell)) and repair.cell.is_on(repair.line)

  // It has the bytes that were sent, if the parity and the line's other pieces do.
  claim if succeeds { result.size == @manifest.size_of(grid, :piece(repair.cell)) }
  claim every file: List<u8> {
    if succeeds and reads_are_from(@manifest, file) {
      is_payload(@manifest, file, grid, :piece(repair.cell), result)
    }
  }

  cells = @manifest.cells_on(grid, repair.line)
  others = cells.filter(cell => cell != repair.cell)
  var bytes = @read(grid, :parity(repair.line))
  for done, cell in others {
    invariant bytes.size == @manifest.piece_size
    invariant every file: List<u8> {
      if reads_are_from(@manifest, file) {
        is_xor_without(@manifest, file, grid, cells, others[..done], bytes)
      }
    }

    piece = @read(grid, :piece(cell))
    spec was = bytes
    add_to_parity(edit bytes, piece)
    prove every file: List<u8> {
      if reads_are_from(@manifest, file) {
        is_xor_without(@manifest, file, grid, cells, others[..done + 1], bytes)
      }
    } by {
      one_more_cancels(@manifest, file, grid, cells, others, done, was, piece, bytes)
    }
  }

  prove every file: List<u8> {
    if reads_are_from(@manifest, file) {
      every at, byte in bytes { byte == byte_in(@manifest, file, grid, repair.cell, at) }
    }
  } by {
    others_cancel(@manifest, file, grid, cells, repair.cell)
  }

  bytes.truncate(@manifest.size_of(grid, :piece(repair.cell)))
  bytes
}

// If a sync fails, the disk may never save the blocks that the file had just gained, even if
// they're written again. So a spool is a byte too long until its sync succeeds. That mark outlasts
// a crash, and tells `open` to replace the file.
pub fn Spool.sync(self) {
  size = full_size(@manifest)
  @file.resize(size + 1)
  as_cleanup(() => @file.sync())  // An ordinary shutdown leaves no mark.
  @file.resize(size)
}
