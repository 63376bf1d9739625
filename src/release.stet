// Checks a transfer that has all of its pieces, and moves it to where the inside can use it.
import codec
import io
import sha256
import tasks
import server/jobs { Queue }
import /share/manifest { Manifest }
import ./spool
import ./state { database, Releases, Verdict }

// A disk that fails only delays a release.
const job_options = jobs.Options {
  waits: [1s, 5s, 30s],
  give_up: :not_ever,
  max_concurrent: 2,
  try_timeout: 1h,
  limits: tasks.Limits { cpu: :per_slice(10s) },
}

pub fn make_folders(data: Path) {
  io.make_folders("{data}/staging")
  io.make_folders("{data}/released")
}

pub fn run(data: Path) {
  Releases {}.run(
    database,
    :exact,
    job => {
      transfer = database.state().transfers.get(job.value)
        else panic("a transfer is kept while it's being checked")
      release(data, transfer.spool_name, transfer.manifest) catch e { fail e.error() }
    },
    (edit state, edit tx, id, verdict) => state.settle(edit tx, id, verdict),
    job_options,
  )
}

// A file's folder is named after its checksum, so a release never replaces different contents.
// This may be called again after a crash at any point.
pub fn release(data: Path, spool_name: Str, manifest: Manifest) -> Verdict {
  // A file is moved only if its checksum, as just read from the disk, is the one that was sent.
  claim before io.rename(from, _, _) {
    last checksum_of(checked) returned checksum
      and checked == from
      and checksum == manifest.checksum
  }

  // What's released is a new copy, since a sync of the spool may have failed at some point, and a
  // disk can then lose bytes that still read back.
  staged: Path = "{data}/staging/{spool_name}"
  io.remove(staged)
  copy_start(spool.path(data, spool_name), staged, manifest.size)
  if checksum_of(staged) != manifest.checksum {
    io.remove(staged)
    return :rejected
  }

  folder: Path = "{data}/released/{codec.hex(manifest.checksum)}"
  io.make_folders(folder)
  io.rename(staged, "{folder}/{manifest.name}")
  :released
}

// If another program has removed or shortened the spool, the copy is short, and fails its check.
fn copy_start(from: Path, to: Path, size: Size) {
  copied = io.create_new(to, none)
  if io.exists(from) {
    var at = 0
    io.open(from).read_with(max_bytes: size, chunk => {
      copied.write_at_yielding(at, chunk)
      at += chunk.size
      if not tasks.yield_now() { fail copied.error(:canceled) }
    })
  }

  copied.sync()
  copied.close()
}

fn checksum_of(path: Path) -> [u8; 32] {
  file = io.open(path)
  var hash = sha256.Sha256.new()
  file.read_with(chunk => {
    hash.add(chunk)
    if not tasks.yield_now() { fail file.error(:canceled) }
  })

  hash.digest()
}
