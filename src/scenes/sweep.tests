// What the sweep removes, and the first start's check that none of that is someone else's.
import file_details
import io
import server/scenarios {
  count_files_containing, read_file, run_command, send_sigterm, server_log, start_command, wait,
  write_file,
}
import /share/scene_disk { on_disk }
import /src/sweep { sweep_interval }
import ./helpers/disk { files_in, make_folder_with, stats_at }
import ./helpers/sample { copy_txt, numbers_txt, one_grid }
import ./helpers/server {
  addresses, ask, start_and_wait, start_private, with_server, with_stopped_server,
}

with scenarios

fn own_folder() -> List<Text> { addresses + ["--data", "own"] }

// Returns what the server logged as it refused to start, having checked that it touched nothing.
fn refusal_of_own() -> Text {
  before = stats_at("own")
  server = start_command(own_folder().join(" "))
  expect server.wait_for_exit(5s) == 1 and stats_at("own") == before
  server.stderr()
}

table Belonging | path: Path              | is_in_the_way: Bool {
  notes         | "own/notes"             | false
  empty_spool   | "own/spool"             | false
  empty_staging | "own/staging"           | false
  empty_store   | "own/store"             | false
  spooled       | "own/spool/mail"        | true
  hidden        | "own/staging/.keep"     | true
  staged        | "own/staging/rel-1.2/x" | true
  staged_folder | "own/staging/empty"     | true
  spooled_link  | "own/spool/dangling"    | true
  stored        | "own/store/stock"       | false
  blank_state   | "own/store/state.0"     | false
  released      | "own/released/by-hand"  | false
  nested        | "own/old/spool/mail"    | false
}

fn Belonging.make(self) {
  match self {
    :empty_spool | :empty_staging | :empty_store | :staged_folder => make_folder_with(@path, 0o755)
    :spooled_link => on_disk(() => {
      io.make_folders("own/spool")
      file_details.make_symlink("nowhere", @path)
    })
    :blank_state => write_file(@path.display(), "")
    else => write_file(@path.display(), "mine")
  }
}

type Belongings = List<Belonging> where 1 <= it.size <= 4

// ## Sweeping

test "a sweep removes a stray spool, and keeps one that's in use" {
  file = one_grid()
  with_server(() => {
    file.resend([0, 1, 2, 3, 4, 5, 6, 7])
    write_file("data/spool/stray", "x")
    wait(sweep_interval * 2)
    expect read_file("data/spool/stray") is none
    file.resend([8])
    expect file.released() == file.contents
  })
}

test "a sweep goes on past something that it can't remove" {
  file = one_grid()
  with_server(() => {
    write_file("data/spool/.snapshot/hourly", "x")
    file.resend([0, 1, 2, 3])
    expect ask("forget {file.id()}") == "ok"
    wait(sweep_interval)
    expect count_files_containing("abcdefgh") == 0
    expect server_log(0).any(line => line.contains(".snapshot"))
  })
}

test "a sweep logs the last spool that it can't remove, and every staged copy" {
  with_server(() => {
    for name in ["a", "b"] {
      write_file("data/spool/{name}/x", "x")
      write_file("data/staging/{name}/x", "x")
      make_folder_with("data/staging/{name}", 0o500)
    }

    wait(sweep_interval)
    expect server_log(0).filter(line => line.contains("couldn't remove")) is [spool, first, second]
      and spool.starts_with(`couldn't remove old spools: "data/spool/b"`)
      and first.starts_with(`couldn't remove a staged copy: "data/staging/a`)
      and second.starts_with(`couldn't remove a staged copy: "data/staging/b`)
  })
}

test "a sweep logs a folder that it can't list, and still clears the other" {
  (gone, other, warning) = each(
    ("spool", "staging", "couldn't remove old spools: "),
    ("staging", "spool", "couldn't remove old staged copies: "),
  )
  with_server(() => {
    on_disk(() => io.remove("data/{gone}"))
    write_file("data/{other}/stray", "x")
    wait(sweep_interval)
    expect server_log(0).filter(line => line.contains("couldn't remove")) is [line]
      and line.starts_with(warning)
    expect files_in("data/{other}").is_empty()
  })
}

test "a sweep keeps the draft of a spool that's in use, but no staged copy by that name" {
  with_server(() => {
    one_grid().resend([0])
    draft = "{files_in("data/spool")[0]}.new"
    for path in [draft, draft.replace("spool", "staging")] { write_file(path, "x") }
    wait(sweep_interval)
    expect read_file(draft) == "x" and files_in("data/staging").is_empty()
  })
}

// ## The first start

test "a first start is refused if the spool or the staging folder has something in it" {
  (file, has_store, named) = each(
    ("own/staging/rel-1.2/x", false, "own/staging"),
    ("own/spool/mail", false, "own/spool"),
    ("own/spool/mail", true, "own/spool"),
  )
  with_stopped_server(() => {
    write_file(file, "mine")
    if has_store { make_folder_with("own/store", 0o755) }
    for _ in 0..2 { expect refusal_of_own().contains(named) }
  })
}

test "empty ones are no obstacle, and nor is anything else" {
  file = numbers_txt()
  with_stopped_server(() => {
    for name in ["spool", "staging"] { make_folder_with("own/{name}", 0o755) }
    write_file("own/notes", "mine")
    start_and_wait(own_folder())
    file.send_all_but([])
    wait(sweep_interval * 2)
    expect file.released("own") == file.contents
    expect read_file("own/notes") == "mine"
  })
}

test "a release replaces a file from before the first start, but only at its own place" {
  file = numbers_txt()
  with_stopped_server(() => {
    for earlier in [file, copy_txt()] { write_file(earlier.place().display(), "mine\n") }
    start_private()
    file.send_all_but([])
    expect file.released() == file.contents and copy_txt().released() == "mine\n"
  })
}

test "a data folder whose store is lost or damaged is refused, and keeps its spool" {
  file = numbers_txt()
  with_stopped_server(() => {
    start_and_wait(own_folder())
    file.resend([0])
    expect file.status().starts_with("receiving pieces=1/20")
    send_sigterm()
    on_disk(() => io.remove_tree("own/store"))
    expect refusal_of_own().contains("own/spool")

    write_file("own/store/state.0", "mine\n")
    expect run_command(own_folder().join(" ")).exit_code == 4
    expect read_file("own/store/state.0") == "mine\n" and files_in("own/spool").size == 1
  })
}

test "whatever a folder holds before its first start, it's refused untouched or loses nothing" (
  belongings: Belongings,
) {
  with_stopped_server(() => {
    for belonging in Set.of(belongings) { belonging.make() }
    if belongings.any(it => it.is_in_the_way) {
      for _ in 0..2 { expect refusal_of_own().contains("own/s") }
      return
    }

    before = stats_at("own").map(it => it.0)
    for _ in 0..2 {
      start_and_wait(own_folder())
      wait(sweep_interval * 2)
    }

    expect Set.of(stats_at("own").map(it => it.0)).has_all(Set.of(before))
    expect count_files_containing("mine")
      == Set.of(belongings).count(it => it is :notes | :stored | :released | :nested)
  })
}
