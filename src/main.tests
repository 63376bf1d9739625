// The server's settings. These tests are scenes, which run the real main on a simulated network,
// disk and clock. The other scenes are in scenes/, with a file for each subject. A helper that one
// subject needs is at the top of its file, and those that several share are in scenes/helpers/.
import server/scenarios { run_command, start_command, udp_listen_at, wait }
import ./scenes/helpers/disk { names_in }
import ./scenes/helpers/sample { numbers_txt }
import ./scenes/helpers/server { addresses, start_and_wait, with_stopped_server }

with scenarios

test "the operator's port can't be opened on every address" {
  inside = each(":8090", "0.0.0.0:8090", "[::]:8090", "[::ffff:0.0.0.0]:8090")
  with_stopped_server(() => {
    result = run_command("--outside 127.0.0.1:7000 --inside '{inside}'")
    expect result.exit_code == 2 and result.stderr.contains("has to name one address")
  })
}

test "a name for every address is refused too, even if a UDP socket has that port" {
  with_stopped_server(() => {
    udp_listen_at("another program", 8090)
    server = start_command("--outside 127.0.0.1:7000 --inside 0:8090")
    expect server.wait_for_exit(5s) == 2 and server.stderr().contains("has to name one address")
  })
}

test "the operator's port can be opened on one address, or on localhost" {
  inside = each("127.0.0.1:8090", "[::1]:8090", "localhost:8090")
  with_stopped_server(() => {
    server = start_command("--outside 127.0.0.1:7000 --inside '{inside}'")
    wait(5s)
    server.signal(:term)
    expect server.wait_for_exit(5s) == 0 and server.stdout().starts_with("listening on")
  })
}

test "an option that's given twice has its last value" {
  file = numbers_txt()
  with_stopped_server(() => {
    start_and_wait(addresses + ["--data", "a", "--data", "b"])
    file.send_all_but([])
    expect file.released("b") == file.contents and not names_in(".").has("a")
  })
}
