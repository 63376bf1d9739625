import file_details
import server/scenarios { main_host, run_command, start_command, udp_listen_at, wait, write_bytes }
import /share/grid { Cell, Part }
import /share/samples { make_tools, seq, tools_form }
import /share/scene_disk { on_disk }

with scenarios

const to_server = "--to 127.0.0.1:7000"
const numbers_to_server = "numbers.txt {to_server}"
const small_layout = "{to_server} --piece-size 2 --rows 2 --columns 2"

// At this pace, each piece takes 66 ms.
const slow_layout = "{to_server} --piece-size 8192 --rows 1 --columns 2 --rate 1"

// The scenario has these files, and plays the server.
fn with_disk(files: [(Str, [u8])], scenario: fn()) {
  scenarios.run(main, autostart: false, files: files, () => {
    udp_listen_at("server", 7000)
    scenario()
  })
}

fn with_files(scenario: fn()) { with_disk([("in/a.txt", "abcde"), ("a b", "x")], scenario) }

// numbers.txt has 20 pieces.
fn with_list(list: [u8], scenario: fn()) {
  numbers = seq(5000)
  with_disk([("numbers.txt", numbers.bytes), ("list", list), ("folder/list", list)], scenario)
}

fn with_tools(scenario: fn()) {
  with_disk([], () => {
    on_disk(() => make_tools("tools"))
    scenario()
  })
}

// Returns the packets that have come since it was last called.
fn packets_arrived() -> List<Packet> {
  var packets = List<Packet>()
  while packet.decode(write_bytes("server", [], 1s).bytes()) is some(got) { packets.push(got) }
  packets
}

// Like `packets_arrived`, but they all have to be a.txt's.
fn parts_arrived() -> List<(Part, List<u8>)> {
  packets_arrived().map(got => {
    expect got.manifest.name == "a.txt" and got.manifest.checksum == sha256.sha256("abcde")
    (got.part, got.payload)
  })
}

// Returns the numbers of the pieces that have come, and -1 for any parity.
fn pieces_arrived() -> List<Int> {
  packets_arrived().map(got => {
    if got.part is :piece(cell) { got.manifest.piece_number(got.grid, cell) } else { -1 }
  })
}

// ## Files

test "a file is sent as its pieces, and the parity of each row and column" {
  with_files(() => {
    expect run_command("in/a.txt {small_layout}").stdout.ends_with(" 7 packets\n")
    expect parts_arrived() == [
      (:piece(Cell { row: 0, column: 0 }), ['a', 'b']),
      (:piece(Cell { row: 0, column: 1 }), ['c', 'd']),
      (:piece(Cell { row: 1, column: 0 }), ['e']),
      (:parity(:row(0)), [0x02, 0x06]),
      (:parity(:row(1)), ['e', 0]),
      (:parity(:column(0)), [0x04, 'b']),
      (:parity(:column(1)), ['c', 'd']),
    ]
  })
}

test "a resend has only the listed pieces" {
  with_files(() => {
    expect run_command("in/a.txt {small_layout} --only 1-2").exit_code == 0
    expect parts_arrived().map(part => part.1.utf8_lossy()) == ["cd", "e"]
  })
}

test "a resend finds its pieces in later grids, from a list of several lines" {
  with_files(() => {
    layout = "{to_server} --piece-size 1 --rows 1 --columns 2"
    expect run_command("in/a.txt {layout} --only '1\n2-3\n4\n2\n'").exit_code == 0
    expect parts_arrived().map(part => part.1.utf8_lossy()) == ["b", "c", "d", "e"]
  })
}

test "nothing is sent for a missing file, a bad name or a bad list" {
  arguments = each("nothing", "'a b'", "in/a.txt --only 3")
  with_files(() => {
    expect run_command("{arguments} {small_layout}").exit_code == 1
    expect parts_arrived().is_empty()
  })
}

test "a file may have 16,384 grids, and no more" {
  zeros = List.filled(16_385, u8(0))
  layout = "{to_server} --piece-size 1 --rows 1 --columns 1"
  with_disk([("over/zeros", zeros), ("zeros", zeros[1..])], () => {
    result = run_command("over/zeros {layout}")
    expect result.exit_code == 1 and result.stderr.contains("needs larger pieces or grids")
    expect packets_arrived().is_empty()
    expect run_command("zeros {layout} --only 16383").stdout == "82804ccd09635657 1 packets\n"
    expect pieces_arrived() == [16_383]
  })
}

// ## Lists and ids

test "a list can come from a file" {
  with_list("3 3\n2-4\n", () => {
    result = run_command("{numbers_to_server} --only-from list")
    expect result.exit_code == 0 and result.stdout == "89507a20b27d04fb 3 packets\n"
    expect pieces_arrived() == [2, 3, 4]
  })
}

test "an empty list file sends nothing" {
  with_list("", () => {
    result = run_command("{numbers_to_server} --only-from list")
    expect result.exit_code == 0 and result.stdout == "89507a20b27d04fb 0 packets\n"
    expect pieces_arrived().is_empty()
  })
}

test "nothing is sent for a list file that has a bad word, or can't be read" {
  (list, path, reason) = each(
    (concat(["3\n20\n"]), "list", "from 0 to 19"),
    (concat(["3\nok 1\n"]), "list", "from 0 to 19"),
    (concat(["3\n", [u8(0xff)]]), "list", "UTF-8"),
    (concat(["3\n"]), "nothing", "nothing"),
    (concat(["3\n"]), "folder", "folder"),
  )

  with_list(list, () => {
    result = run_command("{numbers_to_server} --only-from {path}")
    expect result.exit_code == 1 and result.stderr.contains(reason)
    expect pieces_arrived().is_empty()
  })
}

type Number = Int where 0 <= it <= 20  // 20 is past the last piece
type Word = one(Number) | run(Number, Number) | stray

test "any list sends each of its pieces once, or nothing if a word is bad" (words: List<Word>) {
  var list = "", named = Set<Int>(), is_good = true
  for at, word in words {
    (text, first, last) = match word {
      :one(number) => ("{number}", Int(number), Int(number))
      :run(a, b) => ("{min(a, b)}-{max(a, b)}", Int(min(a, b)), Int(max(a, b)))
      :stray => ("ok", 20, 20)
    }

    list.add(text + [" ", "\n", "\r\n"][at % 3])
    for number in first..=last { named.add(number) }
    is_good = is_good and last < 20
  }

  option = each("--only-from list", "--only '{list}'")
  with_list(list, () => {
    expect run_command("{numbers_to_server} {option}").exit_code == if is_good { 0 } else { 1 }
    expect pieces_arrived() == if is_good { named.keys().sorted() } else { [] }
  })
}

test "nothing is sent if a list is given in both ways" {
  only = each("3", "''")
  with_list("2\n", () => {
    result = run_command("{numbers_to_server} --only-from list --only {only}")
    expect result.exit_code == 2 and result.stderr.contains("not both")
    expect pieces_arrived().is_empty()
  })
}

test "nothing is sent if an option is given twice, and it's named" {
  (option, first, second) = each(
    ("--only", " 1", " 2"),
    ("--only", " 1", " 1"),
    ("--only", "=1", " 2"),
    ("--only-from", " list", " folder/list"),
    ("--to", " 127.0.0.1:7000", " 127.0.0.1:7000"),
    ("--id", " 89507a20b27d04fb", " 89507a20b27d04fb"),
    ("--piece-size", " 600", " 1200"),
    ("--rows", " 8", " 16"),
    ("--columns", " 8", " 16"),
    ("--rate", " 1", " 100"),
  )

  with_list("2\n", () => {
    start = if option == "--to" { "numbers.txt" } else { numbers_to_server }
    result = run_command("{start} {option}{first} {option}{second}")
    expect result.exit_code == 2 and result.stderr.lines()[0].contains(option)
    expect pieces_arrived().is_empty()
  })
}

test "one --only can name several pieces" {
  with_list("", () => {
    expect run_command("{numbers_to_server} --only '1 2'").stdout == "89507a20b27d04fb 2 packets\n"
    expect pieces_arrived() == [1, 2]
  })
}

test "a file is sent as usual if it has the id that's given" {
  with_list("", () => {
    result = run_command("{numbers_to_server} --id 89507a20b27d04fb")
    expect result.exit_code == 0 and result.stdout == "89507a20b27d04fb 38 packets\n"
    expect pieces_arrived().size == 38
  })
}

test "nothing is sent of a file that has another id, and both are given" {
  only = each("", "--only 3", "--only-from list")
  with_list("", () => {
    result = run_command("{numbers_to_server} --id 0123456789abcdef {only}")
    expect result.exit_code == 1 and pieces_arrived().is_empty()
    expect result.stderr.contains("0123456789abcdef") and result.stderr.contains("89507a20b27d04fb")
  })
}

test "an id has to be 16 lowercase hex digits" {
  id = each("''", "8950", "89507A20B27D04FB", "89507a20b27d04fg", "89507a20b27d04fb0")
  with_list("", () => {
    expect run_command("{numbers_to_server} --id {id}").exit_code == 2
    expect pieces_arrived().is_empty()
  })
}

// ## Trouble midway

test "a packet is still sent when the network has refused the one before it" {
  contents = "x".repeat(2 * 8192)
  scenarios.run(main, autostart: false, files: [("a.txt", contents.bytes)], () => {
    sender = start_command("a.txt {slow_layout} --only 0-1")
    wait(30ms)  // Nothing listens yet, so piece 0 is refused.
    udp_listen_at("server", 7000)
    expect sender.wait_for_exit(5s) == 0
    expect packet.decode(write_bytes("server", [], 1s).bytes())?.part
      == Part.piece(Cell { row: 0, column: 1 })
  })
}

test "the sender goes on to the end, though the network refuses every packet" {
  scenarios.run(main, autostart: false, files: [("a.txt", "abcde")], () => {
    expect run_command("a.txt {small_layout}").stdout.ends_with(" 7 packets\n")
  })
}

test "a file that's still being written isn't sent as if it were whole" {
  contents = "x".repeat(3 * 8192)
  with_disk([("a.txt", contents.bytes)], () => {
    sender = start_command("a.txt {slow_layout}")
    wait(30ms)
    main_host().edit_disk(disk => disk.files["a.txt"].extend("the rest"))
    expect sender.wait_for_exit(5s) == 1

    // Without its last grid, the server can't release the part that was there at first.
    expect Set.of(packets_arrived().map(got => got.grid)).keys() == [0]
  })
}

// ## Folders

test "a folder is sent as its packed form, and nothing is written" {
  path = each("tools", "tools/", "./tools")
  with_tools(() => {
    changes = main_host().edit_disk(disk => disk.changes_tried)
    expect run_command("{path} {to_server}").stdout == "8fd91ef597ecc4ec 39 packets\n"
    pieces = packets_arrived().filter(it => it.part is :piece(_))
    expect pieces.all(it => it.manifest.name == "tools/")
    expect pieces.flat_map(it => it.payload) == tools_form().bytes
    expect main_host().edit_disk(disk => disk.changes_tried) == changes
  })
}

test "a folder's pieces are its form's, across many grids" {
  with_tools(() => {
    layout = "--piece-size 7 --rows 1 --columns 2"
    expect run_command("tools {to_server} {layout} --only '0-29 3434'").exit_code == 0
    form = tools_form()
    expect packets_arrived().flat_map(it => it.payload) == concat([form.bytes[..210], "00\n"])
  })
}

test "an empty folder can be sent" {
  with_tools(() => {
    on_disk(() => io.make_folders("none"))
    expect run_command("none {to_server}").stdout == "3ac43e1a0f21f859 3 packets\n"
  })
}

test "a list finishes a folder that has been made again elsewhere" {
  only = each("--only '3 5-8'", "--only-from list")
  with_tools(() => {
    wait(1h)
    on_disk(() => make_tools("again/tools", backward: true))
    on_disk(() => io.save("list", "3 5-8\n"))
    result = run_command("again/tools {to_server} {only} --id 8fd91ef597ecc4ec")
    expect result.stdout == "8fd91ef597ecc4ec 5 packets\n" and pieces_arrived() == [3, 5, 6, 7, 8]
  })
}

test "with --id, nothing is sent of a folder whose layout or contents have changed" {
  (layout, setting, id) =
    each(("--rows 8", "a=1\n", "b7a19841532a5e69"), ("", "a=2\n", "bde521e200a9fe5d"))

  with_tools(() => {
    on_disk(() => io.save("tools/.npmrc", setting))
    result = run_command("tools {to_server} --id 8fd91ef597ecc4ec {layout}")
    expect result.exit_code == 1
    expect result.stderr.contains("8fd91ef597ecc4ec") and result.stderr.contains(id)
    expect run_command("tools {to_server} --id 8fd9").exit_code == 2
    expect packets_arrived().is_empty()
  })
}

test "nothing is sent of a folder that has an entry which can't be packed" {
  name = each("latest", "pipe", "two\nlines", "locked")
  with_tools(() => {
    on_disk(() => match name {
      "latest" => file_details.make_symlink("numbers.txt", "tools/lib/latest")
      "pipe" => file_details.make_pipe("tools/lib/pipe", 0o600)
      "locked" => io.Folder.open_to_edit("tools").save("lib/locked", "", mode: 0o200)
      else => io.save("tools/lib/{name}", "")
    })

    result = run_command("tools {to_server}")
    expect result.exit_code == 1 and result.stderr.contains("lib/" + name.replace("\n", "\\x0a"))
    expect packets_arrived().is_empty()
  })
}

test "a folder's name follows the rule for files, and its slash counts" {
  (name, exit_code) = each(("n".repeat(199), 0), ("n".repeat(200), 1), (".git", 1), ("a b", 1))
  with_tools(() => {
    on_disk(() => io.rename("tools", "./{name}"))
    expect run_command("'{name}' {to_server}").exit_code == exit_code
    expect packets_arrived().is_empty() == (exit_code == 1)
  })
}

type Mishap = vanishes | shrinks | grows

// Each file has about a grid to itself, which takes a third of a second to send.
test "a file that vanishes or changes size midway stops the sender, wherever it is" {
  (name, mishap, is_late) = (each("a", "b", "c"), each(Mishap.all), each(false, true))
  contents = "x".repeat(16_000)
  files = [("top/a", contents.bytes), ("top/b", contents.bytes), ("top/c", contents.bytes)]
  with_disk(files, () => {
    sender = start_command("top {slow_layout}")
    wait(if is_late { 800ms } else { 30ms })
    on_disk(() => match mishap {
      :vanishes => io.remove("top/{name}")
      :shrinks => io.save("top/{name}", "x")
      :grows => io.save("top/{name}", contents + "x")
    })

    expect sender.wait_for_exit(5s) == 1 and sender.stderr().contains("top/{name}")
    expect packets_arrived().any(it => it.grid == 2) == is_late
  })
}
