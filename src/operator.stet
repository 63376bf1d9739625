// The inside port. An operator sends one command on each line, and the last line of each reply
// begins with `ok` or `error`.
import codec
import net
import tasks
import server/auth_throttle
import server/config
import server/listener
import server/rules
import /share/ranges
import ./state { database, Transfer }

const max_line_size = 1024

pub const options: listener.Options = listener.Options { idle_timeout: 10m, shutdown_timeout: 4s }

type Command = list | missing(id: Text) | forget(id: Text)

fn parse_command(line: [u8]) -> Command? {
  match (try line.utf8()).words().list() {
    ["list"] => :list
    ["missing", id] => :missing(id)
    ["forget", id] => :forget(id)
    else => none
  }
}

pub fn handle_connection(edit connection: listener.Connection, tokens: config.Tokens) {
  name = sign_in(edit connection, tokens) else return connection.send("error denied\n")
  connection.send("ok\n")

  loop {
    connection.mark_idle()  // A shutdown doesn't wait for a connection that is between requests.
    line = connection.read_line(max_line_size)

    // A bad line closes the connection, since the client may be speaking some other protocol.
    command = parse_command(line) else return connection.send("error bad-command\n")
    match command {
      :list => list(edit connection)
      :missing(id) => missing(edit connection, id)
      :forget(id) => connection.send(forget(name, id))
    }
  }
}

// Returns the operator's name.
fn sign_in(edit connection: listener.Connection, tokens: config.Tokens) -> Text? {
  connection.mark_idle()
  line = connection.read_line(max_line_size)
  token = try (try line.utf8()).strip_prefix("auth ")
  match auth_throttle.verify_token_text(connection.socket, token, tokens) {
    :valid(name) => name
    :invalid | :try_later => none
  }
}

fn list(edit connection: listener.Connection) {
  lines = database.state().transfers.all().map(row => describe(row.key(), row.value()))
  connection.send("{lines.join("")}ok {lines.size}\n")
}

fn describe(id: Str, transfer: Transfer) -> Text {
  manifest = transfer.manifest
  "{id} {manifest.name} {transfer.phase.name} pieces={transfer.held}/{manifest.piece_count()}"
    + " rebuilt={transfer.rebuilt} rejected={transfer.rejections} size={manifest.size}"
    + " piece-size={manifest.piece_size} rows={manifest.rows} columns={manifest.columns}"
    + " sha256={codec.hex(manifest.checksum)}\n"
}

// Sends a line for each grid that needs pieces. The whole reply comes from one moment's state.
fn missing(edit connection: listener.Connection, id: Str) {
  state = database.state()
  transfer = state.transfers.get(id) else return connection.send("error no-such-transfer\n")
  if transfer.phase != :receiving { return connection.send("ok 0\n") }

  var total = 0
  for grid in 0..transfer.manifest.grid_count() {
    numbers = state.arrivals(id, grid).resend_numbers(transfer.manifest, grid)
    if not numbers.is_empty() { connection.send("{ranges.format(numbers)}\n") }
    total += numbers.size
    if not tasks.yield_now() { fail listener.EndReason.aborted }
  }

  connection.send("ok {total}\n")
}

fn forget(operator: Str, id: Str) -> Str {
  outcome = database.change(rules.no_caller(), (state, _) => state.forget(id)) catch e {
    Log.line("couldn't forget {id}: {e}")
    return "error try-later\n"
  }

  match outcome {
    :unknown => "error no-such-transfer\n"
    :busy => "error try-later\n"
    :forgotten => {
      Log.line("{operator} forgot {id}")
      "ok\n"
    }
  }
}

pub fn send_goodbye(socket: net.Conn, reason: listener.EndReason) {
  match reason {
    :full => _ = Net.write(socket, "error full\n")
    :too_long => _ = Net.write(socket, "error bad-command\n")
    :draining | :idle | :stopped(_) | :closed | :aborted => {}
  }
}
