import codec
import system { FakeDisk }
import ./samples { make_tools, tools_checksum, tools_form }

with Fs, Disk, FileInfo, FileControl = FakeDisk.new()

fn form_of(path: Path) -> List<u8> {
  tree = Tree.open(path)
  tree.read(0, tree.outline.size)
}

test "a folder has one form, whatever the order and the times that it was made in" {
  make_tools("tools", backward: each(false, true))
  time = system.FileTime { seconds: each(0, 1_000_000), subsecond_nanos: 0 }
  file_details.set_times("tools/.npmrc", time, time)
  expect form_of("tools") == tools_form().bytes and tools_form().size == 24_041
  expect codec.hex(Tree.open("tools").checksum()) == tools_checksum
}

test "an empty folder has an empty form" {
  io.make_folders("none")
  expect form_of("none").is_empty() and Tree.open("none").checksum() == sha256.sha256("")
}

test "any part of a form can be read by itself" {
  make_tools("tools")
  (tree, form) = (Tree.open("tools"), tools_form())
  for from in 0..160 {
    for to in [from, from + 1, from + 2, from + 13, 160, form.size] {
      expect tree.read(from, to) == form.bytes[from..to]
    }
  }
}

test "a form of several chunks is hashed whole" {
  contents = List.filled_by(2 * chunk_size + each(-12, -11, -10), at => u8(at % 251))
  Fs.files["top/a"] = contents
  expect Tree.open("top").checksum() == sha256.sha256(concat(["f {contents.size} a\n", contents]))
}

test "a file is a program just if its owner may run it" {
  (mode, letter) = each((0o700, "x"), (0o500, "x"), (0o677, "f"), (0o4644, "f"))
  Fs.files["top/a"] = []
  file_details.chmod("top/a", mode)
  expect form_of("top") == "{letter} 0 a\n".bytes
}

test "a name keeps its bytes, even if the library uses them for an escape" {
  io.make_folders("top")
  io.Folder.open_to_edit("top").save(system.decode_file_name("\u{10feff}"), "a")
  expect form_of("top") == "f 1 \u{10feff}\na".bytes
}

type Misfit = link | pipe | line_feed | not_utf8 | long_path | locked_file | locked_folder

test "an entry that can't be packed is named" {
  make_tools("tools")
  top = io.Folder.open_to_edit("tools")
  match each(Misfit.all) {
    :link => file_details.make_symlink("numbers.txt", "tools/lib/odd")
    :pipe => file_details.make_pipe("tools/lib/odd", 0o600)
    :line_feed => top.save("lib/odd\n", "")
    :not_utf8 => top.save(system.decode_file_name(concat(["lib/odd", [u8(0xff)]])), "")
    :long_path => top.make_folders("lib/odd" + "/a".repeat(509))
    :locked_file => top.save("lib/odd", "", mode: 0o200)
    :locked_folder => top.make_folders("lib/odd", mode: 0o300)
  }

  expect form_of("tools") fails e and "{e}".contains("lib/odd")
}

test "a file that vanishes or changes its size is noticed" {
  make_tools("tools")
  tree = Tree.open("tools")
  tree.check_sizes()
  contents: Str? = each(none, some(""), some("a=1"), some("a=12\n"))
  if contents is some(text) { io.save("tools/.npmrc", text) } else { io.remove("tools/.npmrc") }
  expect tree.checksum() fails e and "{e}".contains(".npmrc")
  expect tree.check_sizes() fails e and "{e}".contains(".npmrc")
}
