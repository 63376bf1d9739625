// Looks at the server's simulated disk, and makes folders there.
import file_details
import io
import unix { Metadata }
import server/scenarios { main_host }
import /share/scene_disk { on_disk }

pub fn files_in(folder: Str) -> List<Text> {
  main_host().edit_disk(disk => disk.files.keys().filter(path => path.starts_with("{folder}/")))
}

pub fn names_in(folder: Path) -> List<Text> {
  main_host().run_function(() => io.list_names(folder) catch e { panic("{e}") })
}

pub fn has_no_leftovers() -> Bool {
  names_in("data/spool").is_empty() and names_in("data/staging").is_empty()
}

// Describes what's at a path and below it, so that any change there shows.
pub fn stats_at(top: Path) -> List<(Text, io.Stat)> {
  var stats = List<(Text, io.Stat)>()
  on_disk(() => {
    stat = io.stat_no_follow(top) else panic("nothing is there")
    stats.push(("", stat))
    if stat.kind == :folder {
      stats.append(io.walk(top, _ => true).map(it => (it.name, it.stat)))
    }
  })

  stats
}

pub fn make_folder_with(path: Path, mode: Int) {
  on_disk(() => {
    io.make_folders(path)
    file_details.chmod(path, mode)
  })
}

pub fn metadata_at(path: Path) -> Metadata {
  found = main_host().run_function(() => file_details.metadata(path, false) catch _ { none })
  found else panic("nothing is there")
}

pub fn mode_at(path: Path) -> Int { metadata_at(path).mode }

pub fn modes(paths: [Path]) -> Text { paths.map(path => mode_at(path).to_radix(8)).join(" ") }

pub fn top_modes() -> Text { modes(["data", "data/released"]) }

pub fn form_at(top: Path) -> Text? {
  found = try file_details.metadata(top, false)
  expect found.mode == 0o700
  var form = ""
  for entry in io.walk(top, _ => true).sorted_by(entry => entry.name) {
    mode = file_details.metadata(entry.path, false)?.mode
    match (entry.stat.kind, mode) {
      (:folder, some(0o700)) => form.add("d 0 {entry.name}\n")
      (:file, some(0o700)) =>
        form.add("x {entry.stat.size} {entry.name}\n{io.read_text(entry.path)}")
      (:file, some(0o600)) =>
        form.add("f {entry.stat.size} {entry.name}\n{io.read_text(entry.path)}")
      else => expect false
    }
  }

  form
}
