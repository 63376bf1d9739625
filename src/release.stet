// Checks a transfer that has all of its pieces, and moves it to where the inside can use it.
import codec
import io
import sha256
import tasks
import server/jobs { Queue }
import /share/manifest { Manifest }
import ./spool
import ./state { database, Releases, Verdict }

const chunk_size = 64 << 10

// A disk that fails only delays a release.
const job_options = jobs.Options {
  waits: [1s, 5s, 30s],
  give_up: :not_ever,
  max_concurrent: 2,
  try_timeout: 1h,
  limits: tasks.Limits { cpu: :per_slice(10s) },
}

pub fn make_folders(data: Path) {
  io.make_folders("{data}/staging")
  io.make_folders("{data}/released")
}

pub fn run(data: Path) {
  Releases {}.run(
    database,
    :exact,
    job => {
      transfer = database.state().transfers.get(job.value)
        else panic("a transfer is kept while it's being checked")
      release(data, transfer.spool_name, transfer.manifest) catch e { fail e.error() }
    },
    (edit state, edit tx, id, verdict) => state.settle(edit tx, id, verdict),
    job_options,
  )
}

// This may be called again after a crash at any point.
pub fn release(data: Path, spool_name: Str, manifest: Manifest) -> Verdict {
  claim if succeeds {
    (result == :released) == (move_if_whole(manifest: manifest) returned true)
  }

  // However it ends, it moves or removes the copy that it made, which could fill the disk.
  claim after io.create_new(path, _) returned _ {
    io.rename(from: path) returned _ or io.remove(path) called
  }

  // What's released is a new copy, since a sync of the spool may have failed at some point, and a
  // disk can then lose bytes that still read back.
  staged = staged_path(data, spool_name)
  io.remove(staged)
  {
    copy_start(spool.path(data, spool_name), staged, manifest.size)
    if move_if_whole(data, staged, manifest) { return :released }
  } catch e {
    as_cleanup(() => io.remove(staged)) catch _ {}  // If this fails too, the next try removes it.
    fail e
  }

  io.remove(staged)
  :rejected
}

fn staged_path(data: Path, spool_name: Str) -> Path { "{data}/staging/{spool_name}" }

// The only way into the released folder (see the claims in main.stet). A file's folder is named
// after its checksum, so a release never replaces different contents.
fn move_if_whole(data: Path, staged: Path, manifest: Manifest) -> Bool {
  // Nothing here can change the file between its check and its move.
  claim never uses files except [files.read, io.make_folders, io.rename]
  claim checksum_of.calls.size <= 1 and io.rename.calls.size <= 1

  // The file that's moved has the sender's checksum, over all of its bytes.
  claim before io.rename(from, _, is_durable) {
    is_durable and checksum_of(path: from) returned _ and every contents: List<u8> {
      if io.holds(from.display(), contents) { sha256.sha256_of(contents) == manifest.checksum }
    }
  }

  // A whole file is never turned away, and is in place before it's called released.
  claim if succeeds { result == (io.rename returned _) }
  claim every contents: List<u8> {
    if succeeds and io.holds(staged.display(), contents) {
      result == (sha256.sha256_of(contents) == manifest.checksum)
    }
  }

  if checksum_of(staged) != manifest.checksum { return false }
  folder: Path = "{data}/released/{codec.hex(manifest.checksum)}"
  io.make_folders(folder)
  io.rename(staged, "{folder}/{manifest.name}")
  true
}

// If another program has removed or shortened the spool, the copy is short, and fails its check.
fn copy_start(from: Path, to: Path, size: Size) {
  claim if succeeds { io.File.close returned _ }

  copied = io.create_new(to, none)
  if io.exists(from) {
    var at = 0
    io.open(from).read_with(max_bytes: size, chunk => {
      copied.write_at_yielding(at, chunk)
      at += chunk.size
      if not tasks.yield_now() { fail copied.error(:canceled) }
    })
  }

  copied.sync()
  copied.close()
}

fn checksum_of(path: Path) -> [u8; 32] {
  claim never uses files except [files.read]
  claim every contents: List<u8> {
    if succeeds and io.holds(path.display(), contents) { result == sha256.sha256_of(contents) }
  }

  file = io.open(path)
  var hash = sha256.Sha256.new(), chunk = List.filled(chunk_size, u8(0)), at = 0
  loop {
    invariant every contents: List<u8> {
      if io.holds(path.display(), contents) {
        at <= contents.size and hash.has_input(contents[..at])
      }
    }

    size = file.read_at(at, edit chunk)
    hash.add(chunk[..size])
    at += size
    if size < chunk_size {
      prove every contents: List<u8> {
        if io.holds(path.display(), contents) { hash.digest_spec() == sha256.sha256_of(contents) }
      } by {
        hash.digest_matches_spec(contents)  // Hashing in chunks gives the same digest.
      }

      return hash.digest()
    }

    if not tasks.yield_now() { fail file.error(:canceled) }
  }
}
