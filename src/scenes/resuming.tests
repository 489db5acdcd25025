// Scenes of reruns that see to a stranded or interrupted terminal.
import server/scenarios { Peers, run_command, set_peer, start_command, wait, write_file }
import ../fake_api { Mishap, Refusal }
import ./helpers {
  command, expect_outages_reported, list_of, log_text, populate, small_api, untouched,
  use_large_ports, wait_for_operations, with_list,
}

with scenarios
with Peers = small_api()

// Returns the ports that X, Y and Z are on.
fn ports() -> Text {
  ["X", "Y", "Z"]
    .map(serial => Peers.network.places_of(serial).map(place => place.port).join("+"))
    .join(" ")
}

test "a terminal that neither port takes is stranded until a rerun can bring it up" {
  Peers.network.dark_ports = ["a", "b"]
  with_list(["X,a,b,gold"], () => {
    run = run_command(command)
    expect run.exit_code == 3 and run.stderr.ends_with("these may be out of service: X\n")
    expect log_text().contains(`"outcome":"stranded"`)
    expect run_command(command).exit_code == 3

    Peers.network.dark_ports = ["a"]
    expect run_command(command).stdout == "X a -> b completed: id 2\n"
  })
}

test "a stranded terminal goes on to its new port, though it's now listed in another case" {
  Peers.network.dark_ports = ["a", "b"]
  with_list(["x,a,b,gold"], () => {
    expect run_command(command).exit_code == 3
    Peers.network.dark_ports = ["a"]
    write_file("list.csv", list_of(["X,a,b,gold"]))
    expect run_command(command).exit_code == 0
    expect Peers.network.summary() == "X b 2 gold, Y a 2 basic, Z b 1 basic"
  })
}

test "a stranded terminal is still reported and brought back once it's no longer listed" {
  Peers.network.dark_ports = ["a", "b"]
  with_list(["X,a,b,gold"], () => {
    expect run_command(command).exit_code == 3
    write_file("list.csv", list_of([]))
    expect run_command(command).exit_code == 3

    Peers.network.dark_ports = []
    expect run_command(command).exit_code == 1
    expect Peers.network.summary() == untouched
    expect run_command(command).exit_code == 0
  })
}

test "a failed deactivation that can't be checked is stranded, until a rerun sees to it" {
  use_large_ports()
  Peers.denies_deactivations = true
  Peers.refusals = [Refusal { words: ["registrations"], status: 502, spared: 1 }]
  with_list(populate("a", 1, "b"), () => {
    run = run_command("{command} --patience 1s")
    expect run.exit_code == 3 and run.stderr.ends_with("these may be out of service: A1\n")
    expect run.stdout.starts_with("A1 a -> b stranded: ")
    expect run.stdout.contains("couldn't be checked")

    Peers.denies_deactivations = false
    Peers.refusals = []
    rerun = run_command("{command} --patience 1s")
    expect rerun.exit_code == 0 and rerun.stdout == """
      A1 a -> b rolled back: an earlier run left it on no port; back with id 1
      A1 a -> b completed: id 1

      """
  })
}

// ## Faults

test "wherever a run is killed, the next one finishes it" {
  Peers.delay = 1s
  with_list(["X,a,b,gold", "Y,a,b,gold"], () => {
    first = start_command(command)
    wait(400ms * each(0..16))
    first.signal(:kill)
    _ = first.wait_for_exit(1s)
    expect run_command(command).exit_code == 0
    wait_for_operations()
    expect ports() == "b b b"
  })
}

test "whatever fails, an outage is reported and a rerun ends it" {
  set_time_limit(120s)
  Peers.network.dark_ports = ["c"]
  with_list(["X,a,b,gold", "Y,a,c,gold"], () => {
    run = simulate(() => run_command("{command} --patience 2s --timeout 2s"))
    expect_outages_reported(run)
    expect run_command(command).exit_code == 1
    wait_for_operations()
    expect ports() == "b a b"
  })
}

test "whatever the API says of a deactivation, an outage is reported and a rerun ends it" (
  mishaps: List<Mishap>,
  is_denied: Bool,
) {
  Peers.delay = 0s
  Peers.mishaps = mishaps
  Peers.denies_deactivations = is_denied
  with_list(["X,a,b,gold"], () => {
    expect_outages_reported(run_command("{command} --patience 200ms"))
    Peers.mishaps = []
    Peers.denies_deactivations = false
    expect run_command(command).exit_code == 0
    wait_for_operations()
    expect ports() == "b a b"
  })
}

test "an API that's often wrong can't break a rule, even across reruns" {
  set_time_limit(120s)
  with_list(["X,a,b,gold", "Y,a,b,gold"], () => {
    set_peer("olt", :flaky(40))
    simulate(
      only: [],
      () => for _ in 0..3 { _ = run_command("{command} --patience 1s --timeout 1s") },
    )

    set_peer("olt", :ok)
    expect run_command(command).exit_code == 0
    wait_for_operations()
    expect ports() == "b b b"
  })
}
