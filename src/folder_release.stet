// Releases a transfer that's a folder. It's unpacked in the staging folder, packed again to see
// that it has the sender's checksum, and then moved into place in one step.
import error
import file_details
import io
import sha256
import tasks
import /share/manifest { Manifest }
import /share/packing { Entry, Flaw, Outline }
import /share/tree { Tree, name_on_disk }
import ./access { Readers }
import ./paths { place_in }
import ./state { Verdict }

const chunk_size = 64 << 10

// This may be called again after a crash at any point.
pub fn release_folder(
  data: Path,
  spool_name: Str,
  manifest: Manifest,
  readers: Readers,
) -> Verdict {
  // It's released just if it has been moved into place, or was found there.
  claim if succeeds {
    (result == :released)
      == (move_unpacked(manifest: manifest) returned _ or adopt(manifest: manifest) returned _)
  }

  // It's rejected just if the spool fails its check, and nothing else is done with such a spool.
  claim if succeeds {
    (result == :rejected) == (is_whole(manifest: manifest) returned false)
  }

  claim before Entry.read(_, _) { is_whole(manifest: manifest) returned true }

  // Nothing is made for a form that's refused or rejected.
  claim if succeeds and result != :released { unpack never called and move_unpacked never called }

  // It's unpacked only in its own staged folder, and synced before it's checked and moved.
  claim before unpack(_, _, to, _) { to == place_in(paths.staged(data, spool_name), manifest) }
  claim before move_unpacked(_, staged, _, _) {
    staged == paths.staged(data, spool_name) and unpack returned _
  }

  // If it's for the group, then its top and its checksum's folder are shared before the move.
  claim before io.rename_new(from, _, _) {
    readers == :owner
      or (share_folders returned _
        and share_staged(staged: paths.staged(data, spool_name)) returned _
        and (from == paths.staged(data, spool_name)
          or access.let_group_into_checksum_folder returned _))
  }

  claim unpack.calls.size <= 1 and move_unpacked.calls.size <= 1
  claim never uses files except [
    files.read,
    io.remove_tree,
    unpack,
    share_staged,
    move_unpacked,
    adopt,
  ]

  // However it ends, it moves or removes what it unpacked, which could fill the disk.
  claim after unpack returned _ { move_unpacked returned _ or io.remove_tree called }
  claim after unpack failed _ { io.remove_tree called }

  claim before io.remove_tree(path, _) { path == paths.staged(data, spool_name) }

  staged = paths.staged(data, spool_name)
  io.remove_tree(staged)

  spooled = paths.spool(data, spool_name)
  if not is_whole(spooled, manifest) { return :rejected }
  form = io.open(spooled)
  outline = Outline.read(manifest.size, (at, size) => read_part(form, at, size)) catch Flaw(flaw) {
    return :refused(flaw)
  }

  // After a crash or a `forget`, it may be there already.
  if io.exists(paths.place(data, manifest)) {
    _ = take outline  // Its paths can take 100 MB, and so can those that are read next.
    adopt(data, manifest)
    return :released
  }

  {
    unpack(form, outline, place_in(staged, manifest), readers)
    if readers == :group { share_staged(staged) }
    move_unpacked(data, staged, manifest, readers)
  } catch e {
    as_cleanup(() => io.remove_tree(staged)) catch _ {}  // If this fails too, the next try does it.
    fail e
  }

  :released
}

// Another program may have removed or shortened the spool.
fn is_whole(spooled: Path, manifest: Manifest) -> Bool {
  claim never uses files except [files.read]
  claim if succeeds and result { io.open returned _ }
  claim every contents: List<u8> {
    if succeeds and io.open returned _ and io.holds(spooled.display(), contents) {
      result
        == (contents.size >= manifest.size
          and sha256.sha256_of(contents[..manifest.size]) == manifest.checksum)
    }
  }

  if not io.exists(spooled) { return false }
  form = io.open(spooled)
  if form.size() < manifest.size { return false }

  var hash = sha256.Sha256.new(), at = 0
  while at < manifest.size {
    invariant every contents: List<u8> {
      if io.holds(spooled.display(), contents) {
        0 <= at <= manifest.size <= contents.size and hash.has_input(contents[..at])
      }
    }

    chunk = read_part(form, at, min(chunk_size, manifest.size - at))
    hash.add(chunk)
    at += chunk.size
  }

  hash.digest() == manifest.checksum
}

// It lets other tasks run first, so that a loop over a long form holds up no packet or command.
fn read_part(form: io.File, at: Size, size: Size) -> List<u8> {
  if not tasks.yield_now() { fail form.error(:canceled) }
  form.read_exact(at, size) else fail form.error(:changed)
}

// A sender's paths go only to an `io.Folder`, which can't be led out of its folder.
fn unpack(form: io.File, take outline: Outline, to: Path, readers: Readers) {
  claim never uses files except [
    files.read,
    io.Folder.open_or_create,
    io.Folder.make_folders,
    io.Folder.create_new,
    io.File.write_at_yielding,
    io.File.close,
    io.Folder.sync_tree,
    file_details.set_metadata,
  ]

  claim before io.Folder.open_or_create(path) { path == to }
  claim before io.Folder.make_folders(folder, _, _, _) { io.Folder.open_or_create returned folder }
  claim before io.Folder.create_new(folder, _, _, mode, _) {
    io.Folder.open_or_create returned folder and mode is some(0o600 | 0o700)
  }

  claim before io.File.write_at_yielding(file, _, _) { io.Folder.create_new returned file }

  // If it's for the group, so is every file.
  claim if succeeds and readers == :group {
    after io.Folder.create_new returned file { access.share_file(file: file) returned _ }
  }

  // The sync comes after everything else.
  claim before share_folders(_, _) { io.Folder.sync_tree never called }
  claim if succeeds { io.Folder.sync_tree returned _ }
  claim before write_file(_, _, _, _, _) { io.Folder.sync_tree never called }
  claim before io.Folder.make_folders(_, _, _, _) { io.Folder.sync_tree never called }

  top = io.Folder.open_or_create(to)
  for number, entry in outline.entries {
    if entry.kind == :folder {
      top.make_folders(name_on_disk(entry), durable: false)
    } else {
      write_file(top, entry, form, outline.starts[number] + entry.line().size, readers)
    }

    if not tasks.yield_now() { fail top.error("", :canceled) }
  }

  if readers == :group { share_folders(top, outline) }
  top.sync_tree()
}

// This has to wait until they're filled, since it clears any set-group-ID bit, by which a folder
// passes its group on.
fn share_folders(top: io.Folder, outline: Outline) {
  for entry in outline.entries {
    if entry.kind == :folder { access.share_folder(top.subfolder(name_on_disk(entry))) }
    if not tasks.yield_now() { fail top.error("", :canceled) }
  }

  access.share_folder(top)
}

// It may become the checksum's folder.
fn share_staged(staged: Path) {
  claim never uses files except [
    files.read,
    io.Folder.open_to_edit,
    io.Folder.sync,
    file_details.set_metadata,
  ]
  claim if succeeds { access.share_folder returned _ }

  folder = io.Folder.open_to_edit(staged)
  access.share_folder(folder)
  folder.sync()
}

fn write_file(top: io.Folder, entry: Entry, form: io.File, start: Size, readers: Readers) {
  mode = if entry.kind == :program { 0o700 } else { 0o600 }
  file = top.create_new(name_on_disk(entry), none, mode)
  for at in 0..entry.size by chunk_size {
    file.write_at_yielding(at, read_part(form, start + at, min(chunk_size, entry.size - at)))
  }

  if readers == :group { access.share_file(file, may_run: entry.kind == :program) }
  file.close()
}

// A folder's only way into the released folder (see the claims in main.stet). Its spool has passed
// the check, so a wrong checksum here is the disk's fault. That fails the try, and drops no piece.
fn move_unpacked(data: Path, staged: Path, manifest: Manifest, readers: Readers) {
  // Nothing here can change the folder between its check and its move.
  claim never uses files except [
    files.read,
    io.make_folders,
    io.rename_new,
    io.Folder.open_to_edit,
    io.Folder.sync,
    file_details.set_metadata,
  ]

  claim before access.let_group_into_checksum_folder(path, _) {
    path == paths.checksum_folder(data, manifest)
  }

  claim never uses access.set_mode except [
    access.let_group_into_released,
    access.let_group_into_checksum_folder,
  ]

  // What's moved has the sender's checksum, and ends up in that checksum's folder.
  claim before io.rename_new(from, to, is_durable) {
    is_durable
      and has_form(place_in(staged, manifest), manifest) returned true
      and ((from == staged and to == paths.checksum_folder(data, manifest))
        or (from == place_in(staged, manifest) and to == paths.place(data, manifest)))
  }

  claim succeeds == (io.rename_new returned _)

  unpacked = place_in(staged, manifest)
  if not has_form(unpacked, manifest) { fail error.other("the disk didn't keep what was unpacked") }

  // `staged` becomes the checksum's folder, so that a try which ends early leaves no empty one.
  folder = paths.checksum_folder(data, manifest)
  io.make_folders(paths.released_folder(data))
  if readers == :group {
    access.let_group_into_released(data, access.group_of(staged))
  }

  io.rename_new(staged, folder) catch io.Error { reason: :exists, .. } {
    io.make_folders(folder)  // Whatever made it may have crashed before its name was synced.
    if readers == :group {
      access.let_group_into_checksum_folder(folder, access.group_of(staged))
    }

    io.rename_new(unpacked, paths.place(data, manifest))
  }
}

// Takes what's in the folder's place for its release, or fails if that's anything else.
fn adopt(data: Path, manifest: Manifest) {
  claim never uses files except [files.read, io.sync_tree, io.sync_parent]
  claim if succeeds {
    has_form(paths.place(data, manifest), manifest) returned true
  }

  folder = paths.checksum_folder(data, manifest)
  place = paths.place(data, manifest)
  if not has_form(place, manifest) { fail error.other("something else is already in its place") }

  // A crash may have come between its move and the syncs.
  io.sync_tree(place)
  io.sync_parent(place)
  io.sync_parent(folder)
}

fn has_form(path: Path, manifest: Manifest) -> Bool {
  claim never uses files except [files.read]
  claim if succeeds and result {
    any Tree.open(opened) returned tree {
      opened == path and every form: List<u8> {
        if tree.holds(form) { sha256.sha256_of(form) == manifest.checksum }
      }
    }
  }

  if io.stat_no_follow(path)?.kind != :folder { return false }
  tree = Tree.open(path)
  tree.outline.size == manifest.size and tree.checksum() == manifest.checksum
}
