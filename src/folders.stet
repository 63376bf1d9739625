// Releases a transfer that's a folder. It's unpacked in the staging folder, packed again to see
// that it has the sender's checksum, and then moved into place in one step.
import codec
import error
import io
import sha256
import tasks
import /share/manifest { Manifest }
import /share/packing { Entry, Flaw, Outline }
import /share/tree { Tree, name_on_disk }
import ./release { staged_path }
import ./spool
import ./state { Verdict }

const chunk_size = 64 << 10

// This may be called again after a crash at any point.
pub fn release(data: Path, spool_name: Str, manifest: Manifest) -> Verdict {
  staged = staged_path(data, spool_name)
  io.remove_tree(staged)

  spooled = spool.path(data, spool_name)
  if not is_whole(spooled, manifest) { return :rejected }
  form = io.open(spooled)
  outline = Outline.read(manifest.size, (at, size) => read_part(form, at, size)) catch Flaw(flaw) {
    return :refused(flaw)
  }

  // After a crash or a `forget`, it may be there already.
  if io.exists(path_in(checksum_folder(data, manifest), manifest)) {
    _ = take outline  // Its paths can take 100 MB, and so can those that are read next.
    adopt(data, manifest)
    return :released
  }

  {
    unpack(form, outline, path_in(staged, manifest))
    move_if_whole(data, staged, manifest)
  } catch e {
    as_cleanup(() => io.remove_tree(staged)) catch _ {}  // If this fails too, the next try does it.
    fail e
  }

  :released
}

fn checksum_folder(data: Path, manifest: Manifest) -> Path {
  "{data}/released/{codec.hex(manifest.checksum)}"
}

fn path_in(parent: Path, manifest: Manifest) -> Path { "{parent}/{manifest.bare_name()}" }

// Another program may have removed or shortened the spool.
fn is_whole(spooled: Path, manifest: Manifest) -> Bool {
  if io.stat(spooled) is not some(found) or found.size < manifest.size { return false }

  form = io.open(spooled)
  var hash = sha256.Sha256.new()
  for at in 0..manifest.size by chunk_size {
    hash.add(read_part(form, at, min(chunk_size, manifest.size - at)))
  }

  hash.digest() == manifest.checksum
}

// Every long loop here reads the form, so this is where other tasks get their turn.
fn read_part(form: io.File, at: Size, size: Size) -> List<u8> {
  if not tasks.yield_now() { fail form.error(:canceled) }
  form.read_exact(at, size) else fail form.error(:changed)
}

// A sender's paths go only to an `io.Folder`, which can't be led out of its folder.
fn unpack(form: io.File, take outline: Outline, to: Path) {
  top = io.Folder.open_or_create(to)
  for number, entry in outline.entries {
    if entry.kind == :folder {
      top.make_folders(name_on_disk(entry), durable: false)
    } else {
      write_file(top, entry, form, outline.starts[number] + entry.line().size)
    }

    if not tasks.yield_now() { fail top.error("", :canceled) }
  }

  top.sync_tree()
}

fn write_file(top: io.Folder, entry: Entry, form: io.File, start: Size) {
  mode = if entry.kind == :program { 0o700 } else { 0o600 }
  file = top.create_new(name_on_disk(entry), none, mode)
  for at in 0..entry.size by chunk_size {
    file.write_at_yielding(at, read_part(form, start + at, min(chunk_size, entry.size - at)))
  }

  file.close()
}

fn move_if_whole(data: Path, staged: Path, manifest: Manifest) {
  unpacked = path_in(staged, manifest)
  if not has_form(unpacked, manifest) { fail error.other("the disk didn't keep what was unpacked") }

  // `staged` becomes the checksum's folder, so that a try which ends early leaves no empty one.
  folder = checksum_folder(data, manifest)
  io.make_folders("{data}/released")
  io.rename_new(staged, folder) catch io.Error { reason: :exists, .. } {
    io.make_folders(folder)  // Whatever made it may have crashed before its name was synced.
    io.rename_new(unpacked, path_in(folder, manifest))
  }
}

// Takes what's in the folder's place for its release, or fails if that's anything else.
fn adopt(data: Path, manifest: Manifest) {
  folder = checksum_folder(data, manifest)
  place = path_in(folder, manifest)
  if not has_form(place, manifest) { fail error.other("something else is already in its place") }

  // A crash may have come between its move and the syncs.
  io.sync_tree(place)
  io.sync_parent(place)
  io.sync_parent(folder)
}

fn has_form(path: Path, manifest: Manifest) -> Bool {
  if io.stat_no_follow(path)?.kind != :folder { return false }
  tree = Tree.open(path)
  tree.outline.size == manifest.size and tree.checksum() == manifest.checksum
}
