// Releases a transfer that's a file. It's copied to the staging folder, checked against the
// sender's checksum, and then moved into place in one step.
import file_details
import io
import sha256
import tasks
import /share/manifest { Manifest }
import ./access { Readers }
import ./paths
import ./state { Verdict }

const chunk_size = 64 << 10

// This may be called again after a crash at any point.
pub fn release_file(data: Path, spool_name: Str, manifest: Manifest, readers: Readers) -> Verdict {
  claim if succeeds {
    (result == :released) == (move_if_whole(manifest: manifest) returned true)
  }

  // However it ends, it moves or removes the copy that it made, which could fill the disk.
  claim after io.create_new(path, _) returned _ {
    io.rename(from: path) returned _ or io.remove(path) called
  }

  // If it's for the group, then the copy and its folder are shared before the move.
  claim before io.rename(_, _, _) {
    readers == :owner
      or (access.share_file returned _ and access.let_group_into_checksum_folder returned _)
  }

  // What's released is a new copy, since a sync of the spool may have failed at some point, and a
  // disk can then lose bytes that still read back.
  staged = paths.staged(data, spool_name)
  io.remove(staged)
  {
    copy_start(paths.spool(data, spool_name), staged, manifest.size, readers)
    if move_if_whole(data, staged, manifest, readers) { return :released }
  } catch e {
    as_cleanup(() => io.remove(staged)) catch _ {}  // If this fails too, the next try removes it.
    fail e
  }

  io.remove(staged)
  :rejected
}

// A file's only way into the released folder (see the claims in main.stet). It returns false for a
// wrong checksum, since this is the file's only check, and its pieces then have to be sent again.
fn move_if_whole(data: Path, staged: Path, manifest: Manifest, readers: Readers) -> Bool {
  // Nothing here can change the file between its check and its move. Only folders' modes are set.
  claim never uses files except [
    files.read,
    io.make_folders,
    io.rename,
    io.Folder.open_to_edit,
    io.Folder.sync,
    file_details.set_metadata,
  ]
  claim never uses access.set_mode except [
    access.let_group_into_released,
    access.let_group_into_checksum_folder,
  ]
  claim checksum_of.calls.size <= 1 and io.rename.calls.size <= 1

  // The file that's moved has the sender's checksum, over all of its bytes.
  claim before io.rename(from, _, is_durable) {
    is_durable and checksum_of(path: from) returned _ and every contents: List<u8> {
      if io.holds(from.display(), contents) { sha256.sha256_of(contents) == manifest.checksum }
    }
  }

  // A whole file is never turned away, and is in place before it's called released.
  claim if succeeds { result == (io.rename returned _) }
  claim every contents: List<u8> {
    if succeeds and io.holds(staged.display(), contents) {
      result == (sha256.sha256_of(contents) == manifest.checksum)
    }
  }

  if checksum_of(staged) != manifest.checksum { return false }
  (folder, place) = (paths.checksum_folder(data, manifest), paths.place(data, manifest))
  io.make_folders(folder)

  // The group is let in first, in case of a crash, but not for a move that's bound to fail.
  if readers == :group {
    if io.stat_no_follow(place)?.kind == :folder { fail io.error(place, :is_folder) }
    group = access.group_of(staged)
    access.let_group_into_released(data, group)
    access.let_group_into_checksum_folder(folder, group)
  }

  io.rename(staged, place)
  true
}

// If another program has removed or shortened the spool, the copy is short, and fails its check.
fn copy_start(from: Path, to: Path, size: Size, readers: Readers) {
  claim if succeeds { io.File.close returned _ }

  copied = io.create_new(to, none)
  if io.exists(from) {
    var at = 0
    io.open(from).read_with(max_bytes: size, chunk => {
      copied.write_at_yielding(at, chunk)
      at += chunk.size
      if not tasks.yield_now() { fail copied.error(:canceled) }
    })
  }

  if readers == :group { access.share_file(copied, may_run: false) }
  copied.sync()
  copied.close()
}

fn checksum_of(path: Path) -> [u8; 32] {
  claim never uses files except [files.read]
  claim every contents: List<u8> {
    if succeeds and io.holds(path.display(), contents) { result == sha256.sha256_of(contents) }
  }

  file = io.open(path)
  var hash = sha256.Sha256.new(), chunk = List.filled(chunk_size, u8(0)), at = 0
  loop {
    invariant every contents: List<u8> {
      if io.holds(path.display(), contents) {
        at <= contents.size and hash.has_input(contents[..at])
      }
    }

    size = file.read_at(at, edit chunk)
    hash.add(chunk[..size])
    at += size
    if size < chunk_size {
      prove every contents: List<u8> {
        if io.holds(path.display(), contents) { hash.digest_spec() == sha256.sha256_of(contents) }
      } by {
        hash.digest_matches_spec(contents)  // Hashing in chunks gives the same digest.
      }

      return hash.digest()
    }

    if not tasks.yield_now() { fail file.error(:canceled) }
  }
}
