// Rebuilding lost pieces from parity, and the list of those that have to be resent.
import codec
import server/scenarios
import /share/cutting
import /share/packet
import ./helpers/sample { laid_out, one_grid, sample }
import ./helpers/server { ask, send_datagram, with_server }

with scenarios

test "losses are rebuilt as far as the parity allows" {
  file = one_grid()
  with_server(() => {
    file.send_all_but([0, 1, 3, 4, 8])
    expect ask("list")
      == "{file.id()} tool.tar receiving pieces=5/9 rebuilt=1 rejected=0 size=17 piece-size=2"
        + " rows=3 columns=3 sha256={codec.hex(file.manifest.checksum)}\nok 1"
    expect file.released() is none
  })
}

test "pieces that were rebuilt are used to rebuild others" {
  file = one_grid()
  with_server(() => {
    file.send_all_but([0, 1, 4, 5, 8, 11])
    expect file.status() == "released pieces=9/9 rebuilt=5 rejected=0"
    expect file.released() == file.contents
  })
}

// Sizes on each side of the end of a piece, a row and a grid.
test "a file of any size is released, even without its first or last piece" {
  file = sample("abcdefghijklmnopqrstuvwxyz0123456789ABC"[..each(0, 1, 2, 6, 7, 17, 18, 19, 39)])
  last_piece =
    file.datagrams().find_last_where(datagram => packet.decode(datagram)?.part is some(:piece(_)))
  lost = each(0, last_piece else panic("every file has a piece"))
  with_server(() => {
    file.send_all_but([lost])
    pieces = file.manifest.piece_count()
    expect file.status() == "released pieces={pieces}/{pieces} rebuilt=1 rejected=0"
    expect file.released() == file.contents
  })
}

test "the operator is given one corner of a rectangle, and all of a grid that never came" {
  file = sample("abcdefghijklmnopqrstuvwxyz0123456789ABC")
  with_server(() => {
    expect ask("missing {file.id()}") == "error no-such-transfer"
    file.send_all_but([0, 1, 3, 4] + List.filled_by(15, at => 15 + at))
    expect ask("missing {file.id()}") == "4\n9-17\nok 10"
    file.resend(file.missing())
    expect file.released() == file.contents
    expect ask("missing {file.id()}") == "ok 0"
  })
}

test "a file of the most grids has a line for each that needs a piece" {
  zeros = laid_out("\0".repeat(16_384), "zeros", 1, 1, 1)
  with_server(() => {
    send_datagram(cutting.grid_packets(zeros.manifest, 16_383, [0])[0].encode())
    expect ask("missing 82804ccd09635657")
      == List.filled_by(16_383, piece => "{piece}\n").join("") + "ok 16383"
  })
}

test "whatever is lost, the file is released by the last piece on the list, and no sooner" (
  is_lost: [Bool; 26],
  held_back: Size,
) {
  file = sample("abcdefghijklmnopqrstuvwxyz0")
  var lost = List<Int>()
  for at in 0..file.datagrams().size {
    if is_lost[at] { lost.push(at) }
  }

  with_server(() => {
    file.send_all_but(lost)
    if lost.size == file.datagrams().size {
      expect file.status() == "unknown"
      return
    }

    var listed = file.missing()
    if not listed.is_empty() {
      last = listed.remove(held_back % listed.size)
      file.resend(listed)
      expect file.released() is none and file.missing().size == 1
      file.resend([last])
    }

    expect file.released() == file.contents
  })
}
