// The files and folders that the scenes send, and ways to see what became of them.
import codec
import io
import sha256
import server/scenarios { main_host, read_file, server_log, set_disk_fault, wait, write_file }
import /share/cutting
import /share/manifest { Manifest }
import /share/samples { seq, tools_form }
import /share/scene_disk { on_disk }
import ./disk { form_at, modes }
import ./server { ask, send_datagram }

// A file as its sender sees it.
pub data Sample { contents: Text, manifest: Manifest }

pub fn Sample.id(self) -> Text { @manifest.id() }

// ## Samples

pub fn laid_out(contents: Str, name: Str, piece_size: Int, rows: Int, columns: Int) -> Sample {
  checksum = sha256.sha256(contents)
  manifest = Manifest { checksum, size: contents.size, piece_size, rows, columns, name }
  Sample { contents, manifest }
}

pub fn in_default_layout(contents: Str, name: Str) -> Sample {
  laid_out(contents, name, 1200, 16, 16)
}

// Its grids have three rows and three columns of two-byte pieces.
pub fn sample(contents: Str, name: Str = "tool.tar") -> Sample { laid_out(contents, name, 2, 3, 3) }

pub fn one_grid() -> Sample { sample("abcdefghijklmnopq") }

// One row of the largest pieces, so that each has disk blocks of its own.
pub fn large_sample(pieces: Int) -> Sample {
  laid_out("ABCDEFGH".repeat(1024 * pieces), "large.iso", 8192, 1, 32)
}

pub fn numbers_txt() -> Sample { in_default_layout(seq(5000), "numbers.txt") }

pub fn copy_txt() -> Sample { in_default_layout(seq(5000), "copy.txt") }

pub fn tools() -> Sample { in_default_layout(tools_form(), "tools/") }

pub fn kit(name: Str = "kit/") -> Sample {
  in_default_layout("d 0 bin\nx 10 bin/run\n#!/bin/sh\nd 0 empty\nf 3 notes\nhi\n", name)
}

// ## Sending

// Each grid's pieces are followed by its rows' parity and its columns'. So a full grid is:
//      0  1  2 |  9
//      3  4  5 | 10
//      6  7  8 | 11
//     12 13 14
pub fn Sample.datagrams(self) -> List<List<u8>> {
  var datagrams = List<List<u8>>()
  grid_size = @manifest.rows * @manifest.columns * @manifest.piece_size
  for grid in 0..@manifest.grid_count() {
    bytes = @contents.bytes[grid * grid_size..].first_items(grid_size)
    datagrams.append(cutting.grid_packets(@manifest, grid, bytes).map(packet => packet.encode()))
  }

  datagrams
}

pub fn Sample.send_all_but(self, lost: [Int]) {
  for at, datagram in @datagrams() {
    if not lost.has(at) { send_datagram(datagram) }
  }

  wait(1s)  // A file is checked in the background.
}

// Each earlier grid has a packet of parity for each row and column.
pub fn Sample.resend(self, pieces: [Int]) {
  datagrams = @datagrams()
  Manifest { rows, columns, .. } = @manifest
  for piece in pieces {
    send_datagram(datagrams[piece + piece / (rows * columns) * (rows + columns)])
  }

  wait(1s)
}

pub fn Sample.release_and_forget(self) {
  @send_all_but([])
  expect @status().starts_with("released") and ask("forget {@id()}") == "ok"
}

pub table Obstacle | reason: Str {
  file_for_folder  | "it isn't a folder"
  folder_for_file  | "it's a folder"
  full_disk        | "the disk is full"
}

// Sends the file, and has its release meet the obstacle from the first try on.
pub fn Sample.send_into(self, obstacle: Obstacle) {
  match obstacle {
    :file_for_folder => write_file(@checksum_folder().display(), "in the way")
    :folder_for_file => write_file("{@place().display()}/x", "in the way")
    :full_disk => set_disk_fault(:stalled("data/staging"))
  }

  if obstacle == :full_disk {
    @resend(List.filled_by(@manifest.piece_count(), piece => piece))
    main_host().edit_disk(disk => disk.free_bytes = 0)
    set_disk_fault(:ok)
  } else {
    @send_all_but([])
  }

  wait(500ms)
}

pub fn Sample.clear(self, obstacle: Obstacle) {
  match obstacle {
    :file_for_folder | :folder_for_file => on_disk(() => io.remove_tree(@checksum_folder()))
    :full_disk => main_host().edit_disk(disk => disk.free_bytes = 1_000_000_000)
  }
}

// ## What the server says

// Returns the file's line in the operator's list, without what its manifest says.
pub fn Sample.status(self) -> Text {
  prefix = "{@id()} {@manifest.name} "
  listing = ask("list")
  line = listing.lines().first_where(line => line.starts_with(prefix)) else return "unknown"
  line.trim_prefix(prefix).cut_text(" size=").0
}

// Returns the numbers that the operator is told to resend.
pub fn Sample.missing(self) -> List<Int> {
  (listed, count) = ask("missing {@id()}").cut_text("ok ")
  var numbers = List<Int>()
  for word in listed.words() {
    (first, last) = word.cut('-')
    for number in number_in(first)..=number_in(last else first) { numbers.push(number) }
  }

  expect count == "{numbers.size}"
  numbers
}

fn number_in(word: Str) -> Int { word.to_int() else panic("not a number") }

// Returns the lines of the log that name the file, by both its id and its name.
pub fn Sample.log_lines(self) -> List<Text> {
  server_log(0).filter(line => line.contains(@id()) and line.contains(@manifest.name))
}

// ## What's on the disk

pub fn Sample.checksum_folder(self, data: Path = "data") -> Path {
  "{data}/released/{codec.hex(@manifest.checksum)}"
}

pub fn Sample.place(self, data: Path = "data") -> Path {
  "{@checksum_folder(data)}/{@manifest.bare_name()}"
}

pub fn Sample.released(self, data: Path = "data") -> Text? { read_file(@place(data).display()) }

// Packs the released folder, if it's there, with none of the program's code. It also checks that
// only the server's user has access.
pub fn Sample.released_form(self) -> Text? {
  main_host().run_function(() => form_at(@place()) catch e { panic("{e}") })
}

// Returns the modes of the checksum's folder, and of what was released in it.
pub fn Sample.modes(self) -> Text { modes([@checksum_folder(), @place()]) }
