// Checks a transfer that has all of its pieces, and moves it to where the inside can use it.
import codec
import io
import sha256
import tasks
import server/jobs { Queue }
import /share/manifest { Manifest }
import ./spool
import ./state { database, Releases, Verdict }

const chunk_size = 256 << 10

// A disk that fails only delays a release.
const job_options = jobs.Options {
  waits: [1s, 5s, 30s],
  give_up: :not_ever,
  max_concurrent: 2,
  try_timeout: 1h,
  limits: tasks.Limits { cpu: :per_slice(10s) },
}

pub fn run(data: Path) {
  Releases {}.run(
    database,
    :exact,
    job => {
      transfer = database.state().transfers.get(job.value)
        else panic("a transfer is kept while it's being checked")
      release(data, spool.path(data, transfer.spool_name), transfer.manifest) catch e {
        fail e.error()
      }
    },
    (edit state, edit tx, id, verdict) => state.settle(edit tx, id, verdict),
    job_options,
  )
}

// A file's folder is named after its checksum, so a release never replaces different contents.
// This may be called again after a crash at any point.
pub fn release(data: Path, spooled: Path, manifest: Manifest) -> Verdict {
  // A file is moved only if its checksum, as just read from the disk, is the one that was sent.
  claim before io.rename(from, _, _) {
    last checksum_of(checked) returned checksum
      and checked == from
      and checksum == manifest.checksum
  }

  folder: Path = "{data}/released/{codec.hex(manifest.checksum)}"
  destination: Path = "{folder}/{manifest.name}"
  if not io.exists(spooled) {
    // An earlier try moved the file, and was stopped before it could say so.
    is_there = io.exists(destination) and checksum_of(destination) == manifest.checksum
    if not is_there { return :rejected }
    io.sync_parent(destination)
    return :released
  }

  spool.drop_parity(spooled, manifest)
  if checksum_of(spooled) != manifest.checksum { return :rejected }
  io.make_folders(folder)
  io.rename(spooled, destination)
  :released
}

fn checksum_of(path: Path) -> [u8; 32] {
  file = io.open(path)
  var hash = sha256.Sha256.new(), chunk = List.filled(chunk_size, u8(0)), at = 0
  loop {
    size = file.read_at(at, edit chunk)
    hash.add(chunk[..size])
    if size < chunk_size { return hash.digest() }
    at += size
    if not tasks.yield_now() { fail file.error(:canceled) }
  }
}
