// Releasing a folder, whole or not at all.
import file_details
import io
import tasks
import server/scenarios { power_loss, start, udp_connect_to, wait }
import /share/samples { tools_checksum, tools_form }
import /share/scene_disk { on_disk }
import /src/sweep { sweep_interval }
import ./helpers/disk { has_no_leftovers, names_in, stats_at }
import ./helpers/sample { Sample, in_default_layout, laid_out, large_sample, tools }
import ./helpers/server { ask, send_datagram, with_server }

with scenarios

// It's one piece, so that a simulation's faults fall on its release.
fn small_folder(name: Str = "kit/") -> Sample {
  in_default_layout("d 0 a\nx 2 a/b\nhif 3 c\nbye", name)
}

fn Sample.is_whole_or_absent(self) -> Bool { (@released_form() else @contents) == @contents }

type Difference =
  | file_gone
  | folder_gone
  | extra_folder
  | other_bytes
  | cannot_run
  | link_within
  | bad_name
  | emptied
  | file_instead
  | link_instead

fn make_difference(top: Path, difference: Difference) {
  match difference {
    :file_gone => io.remove("{top}/.npmrc")
    :folder_gone => io.remove("{top}/empty")
    :extra_folder => io.make_folders("{top}/empty/extra")
    :other_bytes => io.save("{top}/.npmrc", "a=2\n")
    :cannot_run => file_details.chmod("{top}/bin/run", 0o600)
    :link_within => file_details.make_symlink("bin", "{top}/latest")
    :bad_name => io.save("{top}/a\nb", "")
    :emptied => for name in io.list_names(top) { io.remove_tree("{top}/{name}") }
    :file_instead => {
      io.remove_tree(top)
      io.save(top, tools_form())
    }
    :link_instead => {
      io.rename(top, "data/released/{tools_checksum}/same")
      file_details.make_symlink("same", top)
    }
  }
}

// Each form is given with a word from the reason for its refusal.
fn bad_folders() -> List<(Sample, Text)> {
  forms: List<(Text, Text)> = [
    ("f 1 ../a\nx", "isn't allowed"),
    ("f 1 /a\nx", "isn't allowed"),
    ("f 1 a/b\nx", "earlier folder"),
    ("f 0 a\nf 1 a/b\nx", "earlier folder"),
    ("f 1 a\nxf 1 a\ny", "repeated"),
    ("f 1 b\nxf 1 a\ny", "out of order"),
    ("f 1 a\nxf 2 b\ny", "ends within"),
    ("f 01 a\nx", "byte 0"),
    ("l 1 a\nx", "byte 0"),
  ]
  forms.map(((form, reason)) => (in_default_layout(form, "bad/"), reason))
}

const refused = "refused pieces=1/1 rebuilt=0 rejected=0"

// ## Good folders

test "a folder is released with just its entries" {
  folder = tools()
  with_server(() => {
    folder.send_all_but([])
    expect ask("list")
      == "8fd91ef597ecc4ec tools/ released pieces=21/21 rebuilt=0 rejected=0 size=24041"
        + " piece-size=1200 rows=16 columns=16 sha256={tools_checksum}\nok 1"
    expect folder.released_form() == folder.contents and folder.log_lines().size == 1
    wait(sweep_interval)
    expect has_no_leftovers()
  })
}

test "an empty folder is released as one" {
  folder = in_default_layout("", "none/")
  with_server(() => {
    folder.send_all_but([])
    expect ask("list").starts_with("3ac43e1a0f21f859 none/ released")
    expect folder.released_form() == ""
  })
}

test "a folder has one list, which finishes it after a restart" {
  folder = tools()
  with_server(() => {
    folder.resend([0, 1, 2, 4] + List.filled_by(12, at => 9 + at))
    expect names_in("data/released").is_empty()
    start([])
    expect ask("missing 8fd91ef597ecc4ec") == "3 5-8\nok 5"
    folder.resend([3, 5, 6, 7, 8])
    expect folder.released_form() == folder.contents
  })
}

test "a folder with the wrong checksum isn't released, and can then be sent again" {
  folder = tools()
  start = 1200 * each(10, 0)  // Without piece 0, it isn't a form at all.
  spoiled = folder.contents[..start] + "\0".repeat(1200) + folder.contents[start + 1200..]
  with_server(() => {
    Sample { ..folder, contents: spoiled }.resend(List.filled_by(21, piece => piece))
    expect folder.status() == "receiving pieces=0/21 rebuilt=0 rejected=1"
    expect names_in("data/released").is_empty() and ask("missing {folder.id()}") == "0-20\nok 21"
    folder.resend(folder.missing())
    expect folder.released_form() == folder.contents
  })
}

test "folders and a file with one checksum are released side by side, even at once" {
  (first, second, file) = (small_folder(), small_folder("twin/"), small_folder("form"))
  with_server(() => {
    simulate(only: [], () => {
      tasks.each_index(3, task => {
        udp_connect_to("sender-{task}", 7000)
        send_datagram([first, second, file][task].datagrams()[0], "sender-{task}")
      })

      wait(5s)
    })

    expect first.released_form() == first.contents and second.released_form() == first.contents
    expect file.released() == file.contents
    wait(sweep_interval)
    expect has_no_leftovers()
  })
}

// ## Something is already in its place

test "a folder that's already in its place is released without being touched" {
  folder = tools()
  with_server(() => {
    folder.release_and_forget()
    before = stats_at(folder.place())
    folder.send_all_but([])
    expect folder.status() == "released pieces=21/21 rebuilt=0 rejected=0"
    expect stats_at(folder.place()) == before
  })
}

test "a wrong checksum counts even if the folder is already in its place" {
  folder = small_folder()
  with_server(() => {
    folder.release_and_forget()
    Sample { ..folder, contents: folder.contents.replace("bye", "BYE") }.resend([0])
    expect folder.status() == "receiving pieces=0/1 rebuilt=0 rejected=1"
  })
}

test "anything else in a folder's place is left alone, and holds it up until it's moved" {
  (folder, difference) = (tools(), each(Difference.all))
  with_server(() => {
    folder.release_and_forget()
    on_disk(() => make_difference(folder.place(), difference))
    before = stats_at(folder.place())
    folder.send_all_but([])
    wait(10s)
    expect folder.status().starts_with("checking") and stats_at(folder.place()) == before
    expect folder.log_lines().count(line => line.contains("couldn't release")) == 3

    on_disk(() => io.rename(folder.place(), "data/away"))
    wait(1m)
    expect folder.status() == "released pieces=21/21 rebuilt=0 rejected=0"
    expect folder.released_form() == folder.contents and has_no_leftovers()
  })
}

test "of an empty file and an empty folder with one name, the later can only be forgotten" {
  (first, second) = each(("none", "none/"), ("none/", "none"))
  (earlier, later) = (in_default_layout("", first), in_default_layout("", second))
  with_server(() => {
    earlier.resend([0])
    before = stats_at(earlier.place())
    later.resend([0])
    wait(2s)
    expect later.status().starts_with("checking") and ask("forget {later.id()}") == "ok"
    wait(sweep_interval)
    expect stats_at(earlier.place()) == before and has_no_leftovers()
  })
}

// ## Forms that break the rules

test "a form that breaks the rules is refused for good, and logged once" {
  with_server(() => {
    for (folder, _) in bad_folders() { folder.send_all_but([]) }
    for (folder, _) in bad_folders() { expect folder.status() == refused }
    start([])
    first = copy bad_folders()[0].0
    first.send_all_but([])
    expect ask("missing da0508e79defb197") == "ok 0"
    for (folder, reason) in bad_folders() {
      expect folder.status() == refused
      expect folder.log_lines() is [line] and line.contains(reason)
    }

    expect ask("forget da0508e79defb197") == "ok" and first.status() == "unknown"
    wait(1m)
    expect names_in("data/released").is_empty() and has_no_leftovers()
  })
}

test "a refused path can't put anything of its own in the log" {
  folder = in_default_layout("f 0 a\r\u{1b}[2J\n", "bad/")
  with_server(() => {
    folder.resend([0])
    expect folder.log_lines() is [line] and line.trim_end().bytes.all(byte => byte >= 32)
  })
}

// ## Failures

test "whatever fails, a folder is whole or absent, and is then released for good" {
  folder = small_folder()
  has_neighbor = each(false, true)  // If so, the checksum's folder is there already.
  with_server(() => {
    if has_neighbor { small_folder("twin/").resend([0]) }
    simulate(() => folder.resend([0]))
    expect folder.is_whole_or_absent()

    wait(1m)
    folder.resend([0])
    expect folder.status() == "released pieces=1/1 rebuilt=0 rejected=0"
    power_loss()
    start([])
    wait(sweep_interval * 2)
    expect folder.released_form() == folder.contents and has_no_leftovers()
  })
}

test "whatever fails, a refused folder leaves nothing" {
  folder = in_default_layout("d 0 a\nf 1 a/b\nxf 1 b/../../c\ny", "bad/")
  with_server(() => {
    simulate(() => folder.resend([0]))
    wait(1m)
    folder.resend([0])
    wait(sweep_interval)
    expect folder.status() == refused
    expect names_in("data/released").is_empty() and has_no_leftovers()
  })
}

test "a folder that has no room leaves nothing, and is released later or forgotten" {
  // The store may free its reserve of 1.3 MB, and that mustn't be room enough.
  form = "f 2 a\nhif {170 * 8192} b\n" + large_sample(170).contents
  (folder, forgets) = (laid_out(form, "large/", 8192, 1, 32), each(false, true))
  with_server(() => {
    folder.send_into(:full_disk)
    expect folder.log_lines().any(line => line.contains("the disk is full"))
    expect names_in("data/released").is_empty() and names_in("data/staging").is_empty()
    if forgets { expect ask("forget {folder.id()}") == "ok" }
    folder.clear(:full_disk)
    wait(1m)
    expect folder.released_form() == if forgets { none } else { some(form) }
    expect has_no_leftovers()
  })
}
