// oneway --outside HOST:PORT --inside HOST:PORT [--data FOLDER] [--group-read]
//
// Receives files across a one-way link. README.md has the protocols.

import addr
import cli
import error
import file_details
import io
import net
import sockets { Datagrams }
import system
import tasks
import server/config
import server/listener
import server/saved_state
import ./access { Readers }
import ./file_release
import ./folder_release
import ./intake
import ./operator
import ./paths
import ./release_queue
import ./spool
import ./state { database }
import ./sweep

// Nothing is ever sent toward the outside sender: the program only listens and receives on UDP.
claim never uses Udp except [Udp.listen, Udp.receive]
claim never uses Datagrams except [Datagrams.set_option]

// Replies come only from the operator's port, and that's open on just one address.
claim never uses Net.listen except [listener.serve]
claim before listener.serve(host, _, _, _, _, _, _) { is_one_address(host) }

// Apart from the store, these are all the ways in which the server changes the disk.
claim never uses files except [
  files.read,
  saved_state.Database.open_in,
  saved_state.Database.attend,
  saved_state.Store,
  system.private_file_modes,
  io.make_folders,
  io.open_to_write,
  io.create_new,
  io.File.write_at,
  io.File.write_at_yielding,
  io.File.resize,
  io.File.sync,
  io.File.close,
  io.remove,
  io.rename,
  io.remove_tree,
  io.rename_new,
  io.sync_tree,
  io.sync_parent,
  io.Folder.open_or_create,
  io.Folder.make_folders,
  io.Folder.create_new,
  io.Folder.sync_tree,
  io.Folder.open_to_edit,
  io.Folder.sync,
  file_details.set_metadata,
]

// It writes, moves and removes only spools and staged copies. So a file gets into the released
// folder only by the move that checks it, and is never changed or removed there.
claim never uses io.rename except [file_release.move_if_whole, spool.rewrite]
claim never uses io.create_new except [file_release.copy_start, spool.rewrite]
claim never uses file_release.move_if_whole except [file_release.release_file]
claim before io.open_to_write(path, _, _) { paths.spool returned path }

claim before io.rename(from, to, _) {
  paths.staged returned from or (paths.spool returned from and paths.spool returned to)
}

claim before io.create_new(path, _) { paths.spool returned path or paths.staged returned path }

claim before io.remove(path, _) { paths.spool returned path or paths.staged returned path }

// Likewise, a folder gets there only by the move that checks it, and that move replaces nothing.
claim never uses io.rename_new except [folder_release.move_unpacked]
claim never uses folder_release.move_unpacked except [folder_release.release_folder]
claim never uses io.Folder.open_or_create except [folder_release.unpack]
claim never uses io.Folder.create_new except [folder_release.unpack]
claim never uses io.Folder.make_folders except [folder_release.unpack]
claim before io.remove_tree(path, _) { paths.staged returned path }

// A mode is set in just one place, and only with --group-read.
claim never uses file_details.set_metadata except [access.set_mode]
claim never uses access.set_mode except [access.add_rights, access.share_file, access.share_folder]
claim never uses access.set_mode except [access.let_group_into_data, release_queue.try_release]

claim before access.let_group_into_data(_) {
  any cli.read<Options>(_, _, _, _, _) returned options { options.group_read }
}

claim before serve(_, _, _, readers, _) {
  any cli.read<Options>(_, _, _, _, _) returned options {
    options.group_read == (readers == :group)
  }
}

data Options is cli.Cli {
  outside: net.Address,  // where the sender's packets arrive, by UDP
  inside: net.Address,   // where operators connect, by TCP
  data: cli.File?,       // the folder for everything that's saved (data by default)
  group_read: Bool,      // let the server's group read what's released
}

// The exit code is 2 for a bad setting, 3 if the data is in use, 4 if it's damaged, and 1 for any
// other failure.
fn main() {
  system.private_file_modes()
  options = cli.read<Options>("oneway")
  if not is_one_address(options.inside.host) {
    fail cli.invalid(
      "oneway",
      "--inside has to name one address, so that the outside gets no reply",
    )
  }

  tokens = config.tokens_from_env("TOKENS")
  data: Path = options.data?.path() else "data"
  readers: Readers = if options.group_read { :group } else { :owner }
  sweep.check_before_first_start(data)
  if readers == :group {
    access.check_group_of_data(data) catch e { fail shut_out("{e}") }
  }

  with saved_state.Store = database.open_in(paths.store_folder(data)) {
    for folder in paths.folders_to_make(data) { io.make_folders(folder) }
    if readers == :group {
      access.let_group_into_data(data) catch e { fail shut_out("{e}") }
    }

    socket = net.listen_udp(options.outside.host, options.outside.port)
    database.upkeep().run(() => serve(socket, options.inside, data, readers, tokens))
  }
}

fn shut_out(reason: LogLine) -> error.Error { error.other("couldn't let the group in: {reason}") }

// The only name allowed is localhost, since the system may take another, such as "0", for them all.
fn is_one_address(host: Str) -> Bool {
  address = addr.parse(host) else return host == "localhost"
  address.unmapped().scope() != :unspecified
}

fn serve(
  outside: net.Socket,
  inside: net.Address,
  data: Path,
  readers: Readers,
  tokens: config.Tokens,
) {
  has_listened = listener.serve(
    inside.host,
    inside.port,
    operator.options,
    port => Console.line("listening on {inside.line_with_port(port)}"),
    connection => operator.handle_connection(edit connection, tokens),
    operator.send_goodbye,
    background: () => {
      _ = tasks.all(
        () => receive(outside, data),
        () => release_queue.run(data, readers),
        () => sweep.run(data),
      )
    },
  )
  if not has_listened { tasks.quit(1) }
}

fn receive(outside: net.Socket, data: Path) {
  intake.run(outside, data)
  if not tasks.is_canceled() {
    tasks.quit(io.report(1, "oneway: the outside socket failed"))
  }
}
