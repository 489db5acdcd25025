// What the scenes share. A scene runs the real main against the fake API, on a simulated disk,
// network and clock. The fake network checks the first three rules of NOTES.md at every activation.
import server/scenarios {
  CommandResult, Peers, peer_address, read_file, run_command, start_command, wait, wait_for,
  write_file,
}
import ../fake_api { FakeApi }
import ../fake_network { Network, network_of }
import ../main

with scenarios
with Peers = small_api()

pub fn small_api() -> FakeApi { FakeApi { network: network_of(["X a 1", "Y a 2", "Z b 1"]) } }

pub const command = "list.csv --log log"
pub const undo = "list.csv --log log --undo"
pub const keep = "list.csv --log log --keep-ids"
pub const untouched = "X a 1 basic, Y a 2 basic, Z b 1 basic"
pub const interrupted = "skipped: not started, since it was interrupted\n"

// ## Running the command

pub fn list_of(rows: [Str]) -> Text { "serial,old_port,new_port,profile\n{rows.join("\n")}\n" }

pub fn with_list(rows: [Str], story: fn()) {
  settings: [Str] = ["PON_API_URL={peer_address("olt")}", "PON_API_TOKEN=test-token"]
  scenarios.run(
    main.main,
    autostart: false,
    settings: settings,
    files: [("list.csv", list_of(rows))],
    story,
  )
}

// Runs a list that has just this row.
pub fn run_row(row: Str, arguments: Str) -> CommandResult {
  write_file("list.csv", list_of([row]))
  run_command(arguments)
}

// Kills a run once this many more of its operations have been carried out, before it starts
// another.
pub fn kill_after(operations: Int, arguments: Str) {
  count = Peers.ended.size + operations
  process = start_command(arguments)
  wait_for(1m, () => Peers.ended.size + Peers.pending.size == count)
  process.signal(:kill)
  _ = process.wait_for_exit(1s)
  wait_for_operations()
}

pub fn log_text() -> Text { read_file("log") else "" }

// ## Setting up the network

// Starts again with ports that are empty, and have the identifiers 1 to 128 and a capacity of 64.
pub fn use_large_ports() { Peers.network = Network { capacity: 64, last_id: 128 } }

pub fn use_large_ports_with(terminals: [Str]) {
  use_large_ports()
  for terminal in terminals { Peers.network.add(terminal) }
}

// Puts terminals on a port, and returns the rows that move them all to another.
pub fn populate(port: Str, count: Size, new_port: Str, first_id: Size = 1) -> List<Text> {
  var rows = List<Text>()
  for id in first_id..first_id + count {
    serial = "{port.upper_ascii()}{id}"
    Peers.network.add("{serial} {port} {id}")
    rows.push("{serial},{port},{new_port},gold")
  }

  rows
}

// ## Looking at the network

// Waits until every operation that's under way has taken effect.
pub fn wait_for_operations() {
  wait(1m)
  Peers.catch_up(Clock.now())
}

// A run that ends by itself has to name each terminal that it leaves out of service.
pub fn expect_outages_reported(run: CommandResult) {
  wait_for_operations()
  for serial in ["X", "Y"] {
    if Peers.network.places_of(serial).is_empty() and run.exit_code <= 3 {
      expect run.exit_code == 3
        and run.stderr.cut_text("out of service:").1?.contains(serial) == true
    }
  }
}
