fn outline_of(form: [u8]) -> Outline {
  Outline.read(form.size, (at, size) => copy form[at..at + size])
}

test "a form's entries are found, whatever its files hold" {
  outline = outline_of("d 0 a\nx 6 a b\nf 0 z\nf 1 a/é\n\n")
  expect outline.entries == [
    Entry { kind: :folder, size: 0, path: "a" },
    Entry { kind: :program, size: 6, path: "a b" },
    Entry { kind: :file, size: 1, path: "a/é" },
  ]
  expect outline.starts == [0, 6, 20] and outline.size == 30
  expect outline_of("").entries.is_empty()
}

test "a path can't leave its folder, or upset a terminal" {
  longest = "a/".repeat(511) + "aa"
  expect is_path(each("a", ".a", "...", "-rf", " ", "a\\b", "é/\u{80}", "n".repeat(255), longest))
  expect not is_path(each("", "/", "/a", "a/", "a//b", ".", "..", "../a", "a/..", "a/./b"))
  expect not is_path(each("a\n", "\0", "\u{1f}", "\u{7f}", "é".repeat(128), longest + "a"))
}

test "a line has just one spelling" {
  line =
    each("l 1 a", "F 1 a", "ff 1 a", "f 01 a", "f +1 a", "f -0 a", "f  1 a", "f 1", "d 1 a", "")
  expect outline_of("{line}\nx") fails Flaw.bad_line(0)
}

test "a form that breaks a rule is refused, with the reason" {
  (form, flaw) = each(
    ("f 1 ../a\nx", Flaw.bad_path("../a")),
    ("f 1 /a\nx", Flaw.bad_path("/a")),
    ("f 0 a\r\n", Flaw.bad_path("a\r")),
    ("f 1 a/b\nx", Flaw.no_parent("a/b")),
    ("f 0 a\nf 1 a/b\nx", Flaw.no_parent("a/b")),
    ("d 0 a\nf 0 a/b/c\n", Flaw.no_parent("a/b/c")),
    ("f 1 a\nxf 1 a\ny", Flaw.out_of_order("a")),
    ("f 1 b\nxf 1 a\ny", Flaw.out_of_order("a")),
    ("d 0 a\nf 0 a/b\nf 0 a-b\n", Flaw.out_of_order("a-b")),
    ("f 0 é\nf 0 z\n", Flaw.out_of_order("z")),
    ("f 1 a\nxf 2 b\ny", Flaw.cut_short("b")),
    ("f 4294967296 a\n", Flaw.cut_short("a")),
    ("f 99999999999999999999 a\n", Flaw.bad_line(0)),
    ("f 0 a", Flaw.bad_line(0)),
    ("f 1 a\nxy", Flaw.bad_line(7)),
  )
  expect outline_of(form) fails e and e == flaw
}

test "a path has to be UTF-8" {
  expect outline_of(concat(["f 0 a", [u8(0xff)], "\n"])) fails Flaw.bad_line(0)
}

test "the longest line can be read" {
  entry = Entry { kind: :file, size: 4 << 30, path: "a/".repeat(511) + "aa" }
  expect entry.line().size == max_line_size and Entry.read(entry.line(), 0) == entry
}

test "a form has at most 100,000 entries" {
  form = List.filled_by(100_000, number => "f 0 {number.zero_pad(5)}\n").join("")
  expect outline_of(form).entries.size == 100_000
  expect outline_of(form + "d 0 a\n") fails Flaw.one_too_many("a")
}

table Step | text: Str {
  a        | "a"
  b        | "b"
  dash     | "a-"
  up       | ".."
}

type Steps = List<Step> where 1 <= it.size <= 3
type Lines = List<(Kind, Steps)> where it.size <= 6

test "a form is taken just if its paths rise, and each is in a folder" (lines: Lines, sorts: Bool) {
  var entries = lines.map(((kind, steps)) => (steps.map(step => step.text).join("/"), kind))
  if sorts { entries.sort_by(entry => entry.0) }

  var form = "", previous = "", folders = Set.of([""].map(top => "{top}")), is_good = true
  for (path, kind) in entries {
    form.add("{kind.letter} 0 {path}\n")
    parent = path[..path.find_last('/') else 0]
    is_good =
      is_good and path.bytes > previous.bytes and folders.has(parent) and not path.contains("..")
    previous = path
    if kind == :folder { folders.add(path) }
  }

  if is_good {
    expect outline_of(form).entries.map(entry => (entry.path, entry.kind)) == entries
  } else {
    expect outline_of(form) fails _
  }
}
