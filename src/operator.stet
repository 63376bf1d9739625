// The inside port. An operator sends one command on each line, and the last line of each reply
// begins with `ok` or `error`.
import codec
import net
import tasks
import server/auth_throttle
import server/config
import server/listener
import server/saved_state
import /share/grid { Cell }
import /share/manifest { GridNumber, Manifest }
import /share/ranges
import ./release_queue
import ./state { database, State, Transfer }

const max_line_size = 1024

pub const options: listener.Options = listener.Options { idle_timeout: 10m, shutdown_timeout: 4s }

type Command = list | missing(id: Text) | forget(id: Text)

fn parse_command(line: [u8]) -> Command? {
  match (try line.utf8()).words().list() {
    ["list"] => :list
    ["missing", id] => :missing(id)
    ["forget", id] => :forget(id)
    else => none
  }
}

pub fn handle_connection(edit connection: listener.Connection, tokens: config.Tokens) {
  // Until a client has given a valid token, it's told nothing but that, and can change nothing.
  claim before listener.Connection.send(_, reply) { reply == "error denied\n" or is_signed_in() }
  claim before forget(_, _) { is_signed_in() }
  claim never uses network except [
    listener.Connection.read_line,
    listener.Connection.send,
    auth_throttle.verify_token_text,
  ]
  claim never uses saved_state.Database.change except [forget]

  name = sign_in(edit connection, tokens) else return connection.send("error denied\n")
  connection.send("ok\n")

  loop {
    connection.mark_idle()  // A shutdown doesn't wait for a connection that is between requests.
    line = connection.read_line(max_line_size)

    // A bad line closes the connection, since the client may be speaking some other protocol.
    command = parse_command(line) else return connection.send("error bad-command\n")
    match command {
      :list => list(edit connection)
      :missing(id) => missing(edit connection, id)
      :forget(id) => connection.send(forget(name, id))
    }
  }
}

spec fn is_signed_in() -> Bool { auth_throttle.verify_token_text returned :valid(_) }

// Returns the operator's name.
fn sign_in(edit connection: listener.Connection, tokens: config.Tokens) -> Text? {
  connection.mark_idle()
  line = connection.read_line(max_line_size)
  token = try (try line.utf8()).strip_prefix("auth ")
  match auth_throttle.verify_token_text(connection.socket, token, tokens) {
    :valid(name) => name
    :invalid | :try_later => none
  }
}

fn list(edit connection: listener.Connection) {
  lines = database.state().transfers.all().map(row => describe(row.key(), row.value()))
  connection.send("{lines.join("")}ok {lines.size}\n")
}

fn describe(id: Str, transfer: Transfer) -> Text {
  manifest = transfer.manifest
  "{id} {manifest.name} {transfer.phase.name} pieces={transfer.held}/{manifest.piece_count()}"
    + " rebuilt={transfer.rebuilt} rejected={transfer.rejections} size={manifest.size}"
    + " piece-size={manifest.piece_size} rows={manifest.rows} columns={manifest.columns}"
    + " sha256={codec.hex(manifest.checksum)}\n"
}

// The whole reply comes from one moment's state.
fn missing(edit connection: listener.Connection, id: Str) {
  claim before send_list(_, saved, listed_id, manifest) {
    listed_id == id and saved.transfers.row(id)?.manifest == manifest
  }

  state = database.state()
  transfer = state.transfers.get(id) else return connection.send("error no-such-transfer\n")
  if transfer.phase != :receiving { return connection.send("ok 0\n") }
  total = send_list(edit connection, state, id, transfer.manifest)
  connection.send("ok {total}\n")
}

// Sends a line for each grid that needs pieces, and returns how many it has listed.
fn send_list(
  edit connection: listener.Connection,
  state: State,
  id: Str,
  manifest: Manifest,
) -> Int {
  // The sender can read each line, and it names only pieces that are on their grid's list.
  claim before listener.Connection.send(_, line) {
    line.ends_with("\n")
      and ranges.is_list(line, manifest.piece_count())
      and every grid: GridNumber {
        every cell: Cell {
          if manifest.has(grid, :piece(cell))
              and ranges.names(line, manifest.piece_number(grid, cell)) {
            state.arrivals(id, grid).should_resend(manifest, grid, cell)
          }
        }
      }
  }

  // Each piece that's on any grid's list is named by a line.
  claim every grid: GridNumber {
    every cell: Cell {
      if succeeds
          and manifest.has(grid, :piece(cell))
          and state.arrivals(id, grid).should_resend(manifest, grid, cell) {
        any listener.Connection.send(_, line) returned _ {
          ranges.names(line, manifest.piece_number(grid, cell))
        }
      }
    }
  }

  var total = 0
  for grid in 0..manifest.grid_count() {
    invariant every done: GridNumber {
      every cell: Cell {
        if done < grid
            and manifest.has(done, :piece(cell))
            and state.arrivals(id, done).should_resend(manifest, done, cell) {
          any listener.Connection.send(_, line) returned _ {
            ranges.names(line, manifest.piece_number(done, cell))
          }
        }
      }
    }

    numbers = state.arrivals(id, grid).resend_numbers(manifest, grid)
    if not numbers.is_empty() { connection.send(ranges.format_line(numbers)) }
    total += numbers.size
    if not tasks.yield_now() { fail listener.EndReason.aborted }
  }

  total
}

fn forget(operator: Str, id: Str) -> Str {
  outcome = release_queue.forget(id) catch e {
    Log.line("couldn't forget {id}: {e}")
    return "error try-later\n"
  }

  match outcome {
    :unknown => "error no-such-transfer\n"
    :busy => "error try-later\n"
    :forgotten => {
      Log.line("{operator} forgot {id}")
      "ok\n"
    }
  }
}

pub fn send_goodbye(socket: net.Conn, reason: listener.EndReason) {
  match reason {
    :full => _ = Net.write(socket, "error full\n")
    :too_long => _ = Net.write(socket, "error bad-command\n")
    :draining | :idle | :stopped(_) | :closed | :aborted => {}
  }
}
