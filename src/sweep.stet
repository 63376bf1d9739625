// Removes the spools and staged copies that no transfer needs any more. It can't tell them from
// anything else in their folders, so the first start has to find those folders empty.
import error
import io
import tasks
import ./paths { draft_suffix }
import ./state { database, State }

pub const sweep_interval = 10s

// This has to come before the store is opened, since that saves a state.
pub fn check_before_first_start(data: Path) {
  claim never uses files except [files.read]

  if has_saved_state(data) { return }
  for kind in Leftover.all {
    folder = kind.folder(data)
    if io.exists(folder) and not io.list_names(folder).is_empty() {
      fail error.other("{folder} isn't empty, and the server would clear it, so use another --data")
    }
  }
}

// Any bytes count, since the store won't open if they aren't its own.
fn has_saved_state(data: Path) -> Bool {
  paths.state_files(data).any(file => io.stat(file) is some(found) and found.size > 0)
}

// Of the spools that can't be removed, only the last is logged, while every staged copy is. Nothing
// in the program needs that difference. It's kept because operators already see those lines.
pub fn run(data: Path) {
  while tasks.sleep(sweep_interval) is :woke {
    sweep_spools(data) catch e { Log.line("couldn't remove old spools: {e}") }
    sweep_staged_copies(data) catch e { Log.line("couldn't remove old staged copies: {e}") }
  }
}

pub fn sweep_spools(data: Path) {
  claim remove_unused(data, :spool) called

  var last_failure: io.Error? = none
  remove_unused(data, :spool, e => last_failure = e)
  if last_failure is some(e) { fail e }
}

pub fn sweep_staged_copies(data: Path) {
  claim remove_unused(data, :staged_copy) called

  remove_unused(data, :staged_copy, e => Log.line("couldn't remove a staged copy: {e}"))
}

type Leftover = spool | staged_copy

fn Leftover.folder(self, data: Path) -> Path {
  match self {
    :spool => paths.spool_folder(data)
    :staged_copy => paths.staging_folder(data)
  }
}

// A transfer needs its spool's draft too.
fn Leftover.is_needed(self, name: Str, in_use: Set<Text>) -> Bool {
  match self {
    :spool => in_use.has(name.trim_suffix(draft_suffix))
    :staged_copy => in_use.has(name)
  }
}

// A spool is always a file, but a staged copy may be a whole folder.
fn Leftover.remove(self, data: Path, name: Str) {
  match self {
    :spool => io.remove(paths.spool(data, name))
    :staged_copy => io.remove_tree(paths.staged(data, name))
  }
}

// It only fails if it can't list the folder.
fn remove_unused(data: Path, kind: Leftover, on_failure: fn(io.Error)) {
  // It tries to remove each one that isn't in use, whatever became of the others.
  claim after io.list_names(_) returned names {
    after State.spool_names(_) returned in_use {
      every name in names { was_swept(data, kind, name, in_use) }
    }
  }

  // A name is saved before its file is made, so the state has to be read after the folder.
  names = io.list_names(kind.folder(data))
  in_use = database.state().spool_names()
  for at, name in names {
    invariant after State.spool_names(_) returned _ {
      every done in names[..at] { was_swept(data, kind, done, in_use) }
    }

    if not kind.is_needed(name, in_use) {
      kind.remove(data, name) catch e { on_failure(e) }
    }
  }
}

spec fn was_swept(data: Path, kind: Leftover, name: Str, in_use: Set<Text>) -> Bool {
  match kind {
    :spool =>
      in_use.has(name.trim_suffix(draft_suffix)) or io.remove(paths.spool(data, name)) called
    :staged_copy => in_use.has(name) or io.remove_tree(paths.staged(data, name)) called
  }
}
