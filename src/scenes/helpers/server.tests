// Starts the real main on a simulated network, disk and clock, and speaks to its two ports.
import io
import server/scenarios {
  becomes_true, close, kill, power_loss, send_sigterm, start, start_command, udp_connect_to, wait,
  write_bytes,
}
import /share/scene_disk { on_disk }
import /src/main

pub const token = "0123456789abcdef"

pub const addresses: List<Text> = ["--outside", "127.0.0.1:7000", "--inside", "127.0.0.1:8090"]

fn run_scene(autostart: Bool, scenario: fn()) {
  settings = addresses + ["TOKENS=ann:{token}"]
  scenarios.run(
    main.main,
    autostart: autostart,
    settings: settings.map(setting => setting[..]),
    () => {
      udp_connect_to("sender", 7000)
      scenario()
    },
  )
}

pub fn with_server(scenario: fn()) { run_scene(autostart: true, scenario) }

// The scenario starts the server itself, and begins with no data folder.
pub fn with_stopped_server(scenario: fn()) {
  run_scene(autostart: false, () => {
    on_disk(() => io.remove("data"))
    scenario()
  })
}

pub fn start_and_wait(arguments: [Text]) {
  start(arguments)
  expect becomes_true(5s, () => ask("list").contains("ok "))
}

pub fn start_private() { start_and_wait(addresses) }

pub fn start_shared() { start_and_wait(addresses + ["--group-read"]) }

// Returns what the server logged as it refused to start.
pub fn failure_to_share() -> Text {
  server = start_command("{addresses.join(" ")} --group-read")
  expect server.wait_for_exit(5s) == 1 and server.stdout().is_empty()
  server.stderr()
}

pub type Interlude = pause | long_pause | restart | crash | power_cut

pub fn pass(interlude: Interlude) {
  match interlude {
    :pause => wait(700ms)
    :long_pause => wait(20s)
    :restart => send_sigterm()
    :crash => kill()
    :power_cut => power_loss()
  }

  if interlude is :restart | :crash | :power_cut { start([]) }
}

// Every test sends through here, and so checks that nothing comes back.
pub fn send_datagram(datagram: [u8], sender: Str = "sender") {
  expect write_bytes(sender, datagram, 10ms).end is :gave_up
}

// Signs in on a new connection, and returns the reply to one command.
pub fn ask(command: Str, connection: Str = "operator") -> Text {
  reply = write_bytes(connection, "auth {token}\n{command}\n", 5s).bytes().utf8_lossy()
  close(connection)
  reply.trim_prefix("ok\n").trim_end()
}
