// These tests run the real main on a simulated network, disk and clock.
import server/scenarios { checkpoint, close, send_sigterm, write_bytes }

with scenarios

const token = "0123456789abcdef"

fn with_server(scenario: fn()) {
  scenarios.run(main, settings: ["--inside", "127.0.0.1:8090", "TOKENS=ann:{token}"], scenario)
}

// Signs in on a new connection, and returns the reply to one command.
fn ask(command: Str, connection: Str = "operator") -> Text {
  reply = write_bytes(connection, "auth {token}\n{command}\n", 5s).bytes().utf8_lossy()
  close(connection)
  reply.trim_prefix("ok\n").trim_end()
}

test "a new server has no transfers" {
  with_server(() => { expect ask("list") == "ok 0" })
}

test "a client without a token learns nothing" {
  first_line = each("list", "auth", "auth ", "auth fedcba9876543210")
  with_server(() => {
    reply = write_bytes("stranger", "{first_line}\nlist\n", 5s)
    expect reply.bytes() == "error denied\n" and reply.is_closed()
  })
}

test "a line that isn't a command closes the connection" {
  with_server(() => {
    expect ask("hello\nlist") == "error bad-command"
    expect ask("x".repeat(2000)) == "error bad-command"
  })
}

test "a shutdown doesn't wait for an idle operator" {
  with_server(() => {
    expect write_bytes("idle", "auth {token}\n", 1s).bytes() == "ok\n"
    since = checkpoint()
    send_sigterm()
    expect since.exit_codes() == [0] and checkpoint().at - since.at < 1000
  })
}
