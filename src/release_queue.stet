// Tries to release each transfer that has all of its pieces, until that works or an operator
// forgets it.
import error
import tasks
import server/jobs { Queue }
import server/rules
import server/slots
import server/store
import ./access { Readers }
import ./file_release { release_file }
import ./folder_release { release_folder }
import ./state { database, Forgetting, Releases, Transfer, Verdict }

const max_earlier_failures = 100  // See `note_earlier_failures`.

// A disk that fails only delays a release.
const job_options = jobs.Options {
  waits: [1s, 5s, 30s],
  give_up: :not_ever,
  max_concurrent: 2,
  try_timeout: 1h,
  limits: tasks.Limits { cpu: :per_slice(10s) },
}

pub fn run(data: Path, readers: Readers) {
  note_earlier_failures() catch e { Log.line("couldn't note which releases have failed: {e}") }
  Releases {}.run(
    database,
    :exact,
    job => with_transfer_locked(job.value, forever, () => try_release(data, job.value, readers))
      else fail error.other("it was canceled"),
    (edit state, edit tx, id, verdict) => state.settle(edit tx, id, verdict),
    job_options,
  )
}

pub fn forget(id: Str) -> Forgetting {
  // Forgets wait for one another, so only a try can be holding the transfer's lock.
  slots.run_when_free("forget", () => 1, forever, () => {
    with_transfer_locked(id, 0s, () => {
      database.change(rules.no_caller(), (state, tx) => state.forget(edit tx, id))
    }) else :busy
  }) else :busy
}

// A try holds this lock, and so does a forget until it's saved. So a try either ends before the
// forget is answered, or finds that the transfer has gone. Returns none if it can't get the lock.
fn with_transfer_locked<R, E>(id: Str, timeout: Duration, f: fn() -> R fails E) -> R? fails E {
  slots.run_when_free("transfer {id}", () => 1, timeout, f)
}

fn try_release(data: Path, id: Str, readers: Readers) -> Verdict {
  claim before access.set_mode(_, _, _) { readers == :group }

  saved = database.state().transfers.get(id)
  if saved is not some(transfer) or transfer.phase != :checking {
    fail error.other("it has been forgotten")
  }

  Transfer { spool_name, manifest, .. } = transfer
  tasks.isolated(() => if manifest.is_folder() {
    release_folder(data, spool_name, manifest, readers)
  } else {
    release_file(data, spool_name, manifest, readers)
  }) catch e {
    // A try that a shutdown cuts short hasn't failed.
    if tasks.cancel_reason() is none | some(:timed_out) {
      as_cleanup(() => note_failed_try(id)) catch _ {}  // If this fails too, the next try notes it.
      Log.line("couldn't release {id} {manifest.name}: {e}")
    }

    fail error.other("{e}")
  }
}

// It's saved just once, so that retries on a full disk don't use up the store's reserve.
fn note_failed_try(id: Str) {
  if database.state().transfers.get(id)?.has_failed == false {
    database.change(rules.no_caller(), (state, tx) => state.note_failed_try(edit tx, id))
  }
}

// An older build recorded a failed try only in the queue. Every transfer that was `checking` then
// counted toward a limit of 100, so its data has no more failed jobs than that. Later ones may be
// more, but `try_release` notes those itself.
fn note_earlier_failures() {
  failed = store.read_state(database.jobs(), all => all.stuck(Releases {}, max_earlier_failures))
  for job in failed { note_failed_try(job.value) }
}
