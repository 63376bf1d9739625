// A text and a folder that the tests of both programs use, and that folder's packed form.
import file_details
import io

pub const tools_checksum = "3f8a0e6db9a9124e5ac769d29a435a260ce702832c1423028fbeb5eabc1e9921"

// The output of `seq last`.
pub fn seq(last: Int) -> Text { List.filled_by(last, at => "{at + 1}\n").join("") }

pub fn tools_form() -> Text {
  "f 4 .npmrc\na=1\nd 0 bin\nx 10 bin/run\n#!/bin/sh\nd 0 empty\nd 0 lib\nf 0 lib-notes\n"
    + "d 0 lib/@acme\nf 3 lib/@acme/café menu.txt\nhi\nf 23893 lib/numbers.txt\n{seq(5000)}"
}

pub fn make_tools(top: Path, backward: Bool = false) {
  var files: List<(Text, Text)> = [
    (".npmrc", "a=1\n"),
    ("bin/run", "#!/bin/sh\n"),
    ("lib-notes", ""),
    ("lib/@acme/café menu.txt", "hi\n"),
    ("lib/numbers.txt", seq(5000)),
  ]
  var folders: List<Text> = ["bin", "empty", "lib/@acme"]
  if backward {
    files.reverse()
    folders.reverse()
  }

  folder = io.Folder.open_or_create(top)
  for name in folders { folder.make_folders(name) }
  for (name, contents) in files { folder.save(name, contents) }
  file_details.chmod("{top}/bin/run", 0o744)
}
