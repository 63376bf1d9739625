// Checks a transfer that has all of its pieces, and moves it to where the inside can use it.
import error
import file_details
import io
import sha256
import tasks
import server/jobs { Queue }
import server/rules
import server/slots
import server/store
import /share/manifest { Manifest }
import ./access { Readers }
import ./folders
import ./paths
import ./state { database, Forgetting, Releases, Transfer, Verdict, max_unfinished }

const chunk_size = 64 << 10

// A disk that fails only delays a release.
const job_options = jobs.Options {
  waits: [1s, 5s, 30s],
  give_up: :not_ever,
  max_concurrent: 2,
  try_timeout: 1h,
  limits: tasks.Limits { cpu: :per_slice(10s) },
}

pub fn run(data: Path, readers: Readers) {
  note_earlier_failures() catch e { Log.line("couldn't note which releases have failed: {e}") }
  Releases {}.run(
    database,
    :exact,
    job => with_transfer_locked(job.value, forever, () => try_release(data, job.value, readers))
      else fail error.other("it was canceled"),
    (edit state, edit tx, id, verdict) => state.settle(edit tx, id, verdict),
    job_options,
  )
}

pub fn forget(id: Str) -> Forgetting {
  // Forgets wait for one another, so only a try can be holding the transfer's lock.
  slots.run_when_free("forget", () => 1, forever, () => {
    with_transfer_locked(id, 0s, () => {
      database.change(rules.no_caller(), (state, tx) => state.forget(edit tx, id))
    }) else :busy
  }) else :busy
}

// A try holds this lock, and so does a forget until it's saved. So a try either ends before the
// forget is answered, or finds that the transfer has gone. Returns none if it can't get the lock.
fn with_transfer_locked<R, E>(id: Str, timeout: Duration, f: fn() -> R fails E) -> R? fails E {
  slots.run_when_free("transfer {id}", () => 1, timeout, f)
}

fn try_release(data: Path, id: Str, readers: Readers) -> Verdict {
  claim before access.set_mode(_, _, _) { readers == :group }

  saved = database.state().transfers.get(id)
  if saved is not some(transfer) or transfer.phase != :checking {
    fail error.other("it has been forgotten")
  }

  Transfer { spool_name, manifest, .. } = transfer
  tasks.isolated(() => if manifest.is_folder() {
    folders.release(data, spool_name, manifest, readers)
  } else {
    release(data, spool_name, manifest, readers)
  }) catch e {
    // A try that a shutdown cuts short hasn't failed.
    if tasks.cancel_reason() is none | some(:timed_out) {
      as_cleanup(() => note_failed_try(id)) catch _ {}  // If this fails too, the next try notes it.
      Log.line("couldn't release {id} {manifest.name}: {e}")
    }

    fail error.other("{e}")
  }
}

// It's saved just once, so that retries on a full disk don't use up the store's reserve.
fn note_failed_try(id: Str) {
  if database.state().transfers.get(id)?.has_failed == false {
    database.change(rules.no_caller(), (state, tx) => state.note_failed_try(edit tx, id))
  }
}

// An older build recorded a failed try only in the queue.
fn note_earlier_failures() {
  failed = store.read_state(database.jobs(), all => all.stuck(Releases {}, max_unfinished))
  for job in failed { note_failed_try(job.value) }
}

// This may be called again after a crash at any point.
pub fn release(data: Path, spool_name: Str, manifest: Manifest, readers: Readers) -> Verdict {
  claim if succeeds {
    (result == :released) == (move_if_whole(manifest: manifest) returned true)
  }

  // However it ends, it moves or removes the copy that it made, which could fill the disk.
  claim after io.create_new(path, _) returned _ {
    io.rename(from: path) returned _ or io.remove(path) called
  }

  // If it's for the group, then the copy and its folder are shared before the move.
  claim before io.rename(_, _, _) {
    readers == :owner or (access.share_file returned _ and access.open_checksum_folder returned _)
  }

  // What's released is a new copy, since a sync of the spool may have failed at some point, and a
  // disk can then lose bytes that still read back.
  staged = paths.staged(data, spool_name)
  io.remove(staged)
  {
    copy_start(paths.spool(data, spool_name), staged, manifest.size, readers)
    if move_if_whole(data, staged, manifest, readers) { return :released }
  } catch e {
    as_cleanup(() => io.remove(staged)) catch _ {}  // If this fails too, the next try removes it.
    fail e
  }

  io.remove(staged)
  :rejected
}

// A file's only way into the released folder (see the claims in main.stet).
fn move_if_whole(data: Path, staged: Path, manifest: Manifest, readers: Readers) -> Bool {
  // Nothing here can change the file between its check and its move. Only folders' modes are set.
  claim never uses files except [
    files.read,
    io.make_folders,
    io.rename,
    io.Folder.open_to_edit,
    io.Folder.sync,
    file_details.set_metadata,
  ]
  claim never uses access.set_mode except [access.open_released, access.open_checksum_folder]
  claim checksum_of.calls.size <= 1 and io.rename.calls.size <= 1

  // The file that's moved has the sender's checksum, over all of its bytes.
  claim before io.rename(from, _, is_durable) {
    is_durable and checksum_of(path: from) returned _ and every contents: List<u8> {
      if io.holds(from.display(), contents) { sha256.sha256_of(contents) == manifest.checksum }
    }
  }

  // A whole file is never turned away, and is in place before it's called released.
  claim if succeeds { result == (io.rename returned _) }
  claim every contents: List<u8> {
    if succeeds and io.holds(staged.display(), contents) {
      result == (sha256.sha256_of(contents) == manifest.checksum)
    }
  }

  if checksum_of(staged) != manifest.checksum { return false }
  (folder, place) = (paths.checksum_folder(data, manifest), paths.place(data, manifest))
  io.make_folders(folder)

  // The group is let in first, in case of a crash, but not for a move that's bound to fail.
  if readers == :group {
    if io.stat_no_follow(place)?.kind == :folder { fail io.error(place, :is_folder) }
    group = access.group_of(staged)
    access.open_released(data, group)
    access.open_checksum_folder(folder, group)
  }

  io.rename(staged, place)
  true
}

// If another program has removed or shortened the spool, the copy is short, and fails its check.
fn copy_start(from: Path, to: Path, size: Size, readers: Readers) {
  claim if succeeds { io.File.close returned _ }

  copied = io.create_new(to, none)
  if io.exists(from) {
    var at = 0
    io.open(from).read_with(max_bytes: size, chunk => {
      copied.write_at_yielding(at, chunk)
      at += chunk.size
      if not tasks.yield_now() { fail copied.error(:canceled) }
    })
  }

  if readers == :group { access.share_file(copied, may_run: false) }
  copied.sync()
  copied.close()
}

fn checksum_of(path: Path) -> [u8; 32] {
  claim never uses files except [files.read]
  claim every contents: List<u8> {
    if succeeds and io.holds(path.display(), contents) { result == sha256.sha256_of(contents) }
  }

  file = io.open(path)
  var hash = sha256.Sha256.new(), chunk = List.filled(chunk_size, u8(0)), at = 0
  loop {
    invariant every contents: List<u8> {
      if io.holds(path.display(), contents) {
        at <= contents.size and hash.has_input(contents[..at])
      }
    }

    size = file.read_at(at, edit chunk)
    hash.add(chunk[..size])
    at += size
    if size < chunk_size {
      prove every contents: List<u8> {
        if io.holds(path.display(), contents) { hash.digest_spec() == sha256.sha256_of(contents) }
      } by {
        hash.digest_matches_spec(contents)  // Hashing in chunks gives the same digest.
      }

      return hash.digest()
    }

    if not tasks.yield_now() { fail file.error(:canceled) }
  }
}
