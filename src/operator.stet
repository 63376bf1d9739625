// The inside port. An operator sends one command on each line, and the last line of each reply
// begins with `ok` or `error`.
import net
import server/auth_throttle
import server/config
import server/listener
import ./state { database, Transfer }

const max_line_size = 1024

pub const options: listener.Options = listener.Options { idle_timeout: 10m, shutdown_timeout: 4s }

type Command = list

fn parse_command(line: [u8]) -> Command? {
  match (try line.utf8()).words().list() {
    ["list"] => :list
    else => none
  }
}

pub fn handle_connection(edit connection: listener.Connection, tokens: config.Tokens) {
  if sign_in(edit connection, tokens) is none { return connection.send("error denied\n") }
  connection.send("ok\n")

  loop {
    connection.mark_idle()  // A shutdown doesn't wait for a connection that is between requests.
    line = connection.read_line(max_line_size)

    // A bad line closes the connection, since the client may be speaking some other protocol.
    command = parse_command(line) else return connection.send("error bad-command\n")
    match command {
      :list => list(edit connection)
    }
  }
}

// Returns the operator's name.
fn sign_in(edit connection: listener.Connection, tokens: config.Tokens) -> Text? {
  connection.mark_idle()
  line = connection.read_line(max_line_size)
  token = try (try line.utf8()).strip_prefix("auth ")
  match auth_throttle.verify_token_text(connection.socket, token, tokens) {
    :valid(name) => name
    :invalid | :try_later => none
  }
}

fn list(edit connection: listener.Connection) {
  lines = database.state().transfers.all().map(row => describe(row.key(), row.value()))
  connection.send("{lines.join("")}ok {lines.size}\n")
}

fn describe(id: Str, transfer: Transfer) -> Text {
  manifest = transfer.manifest
  "{id} {manifest.name} pieces={transfer.held}/{manifest.piece_count()} rebuilt={transfer.rebuilt}\n"
}

pub fn send_goodbye(socket: net.Conn, reason: listener.EndReason) {
  match reason {
    :full => _ = Net.write(socket, "error full\n")
    :too_long => _ = Net.write(socket, "error bad-command\n")
    :draining | :idle | :stopped(_) | :closed | :aborted => {}
  }
}
