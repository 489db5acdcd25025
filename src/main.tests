// Scenes of a plain run, and of what's refused before one starts. scenes/ has the rest, by subject.
import sim
import server/scenarios {
  CommandResult, Peers, read_file, run_command, set_peer, start_command, wait, wait_for, write_file,
}
import ./fake_api { Mishap, Refusal }
import ./fake_network { network_of }
import ./scenes/helpers {
  command, expect_outages_reported, interrupted, keep, list_of, log_text, populate, small_api, undo,
  untouched, use_large_ports, wait_for_operations, with_list,
}

with scenarios
with Peers = small_api()

// Runs the command with no API, and expects it not to start. `earlier` is a file of that name.
fn expect_refused(arguments: Str, list: Str, complaint: Str, earlier: Str = "") {
  scenarios.run(main, autostart: false, files: [("list.csv", list), ("earlier", earlier)], () => {
    run = run_command(arguments.trim())
    expect run.exit_code == 2 and run.stdout == "" and run.stderr.contains(complaint)
    expect read_file("log") is none
  })
}

test "moves are completed, rolled back or skipped, and each is logged" {
  Peers.network.dark_ports = ["c"]
  with_list(["X,a,b,gold", "Y,a,c,gold", "Z,b,nowhere,gold"], () => {
    expect run_command("{command} --parallel 1") == CommandResult {
      exit_code: 1,
      stdout: """
        X a -> b completed: id 2
        Y a -> c rolled back: activation failed: no light; back with id 2
        Z b -> nowhere skipped: can't read port nowhere: the API answered with status 404

        """,
      stderr: "ponmove: 1 completed, 1 rolled back, 1 skipped, 0 stranded\n",
    }

    expect Peers.network.summary() == "X b 2 gold, Y a 2 basic, Z b 1 basic"
    for ending in ["completed", "rolled_back", "skipped"] {
      expect log_text().count("\"outcome\":\"{ending}\"") == 1
    }
  })
}

test "a rerun tries only what isn't completed" {
  Peers.network.dark_ports = ["c"]
  with_list(["X,a,b,gold", "Y,a,c,gold"], () => {
    expect run_command(command).exit_code == 1
    Peers.network.dark_ports = []
    expect run_command(command).stdout
      == "X a -> b completed: in an earlier run\nY a -> c completed: id 1\n"

    (calls, log) = (Peers.call_times.size, log_text())
    expect run_command(command).exit_code == 0
    expect Peers.call_times.size == calls and log_text() == log

    // Even with the log lost, nobody is disturbed again.
    operations = Peers.ended.size
    expect run_command("list.csv --log other").exit_code == 0 and Peers.ended.size == operations
  })
}

test "moves that run at once don't overfill a port, and keep to the rate" {
  Peers.network.add("W c 1")
  with_list(["X,a,b,gold", "Y,a,b,gold", "W,c,b,gold"], () => {
    // The API times calls as they arrive, and the limiter allows 100 ms for one that's held up.
    sim.set_max_delay(10ms)
    run = simulate(only: [], () => run_command("{command} --rate 60"))
    expect run.stderr == "ponmove: 2 completed, 0 rolled back, 1 skipped, 0 stranded\n"
    expect run.stdout.contains("skipped: no room on b")
    for i in 1..Peers.call_times.size { expect Peers.call_times[i] - Peers.call_times[i - 1] >= 1s }
  })
}

test "two ports with one free place between them trade their terminals" {
  Peers.network = network_of(["U a 1", "V a 2", "W a 3", "X b 1", "Y b 2"])
  with_list(["X,b,a,gold", "Y,b,a,gold", "U,a,b,gold", "V,a,b,gold", "W,a,b,gold"], () => {
    expect simulate(only: [], () => run_command(command)).exit_code == 0
    expect ["U", "V", "W", "X", "Y"].map(serial => Peers.network.places_of(serial)[0].port)
      == ["b", "b", "b", "a", "a"]
  })
}

test "two full ports can't trade, since neither terminal would have a place to go back to" {
  Peers.network = network_of(["X a 1", "Y b 1"])
  Peers.network.capacity = 1
  with_list(["X,a,b,gold", "Y,b,a,gold"], () => {
    expect run_command(command).stdout
      == "X a -> b skipped: no room on b\nY b -> a skipped: no room on a\n"
    expect Peers.ended.is_empty()
  })
}

test "terminals that are listed in lower case can go back to a full port" {
  Peers.network.capacity = 2
  Peers.network.dark_ports = ["c"]
  with_list(["x,a,c,gold", "y,a,c,gold"], () => {
    expect run_command("{command} --parallel 1").exit_code == 1
    expect Peers.network.summary() == untouched
  })
}

test "a terminal that's listed in another case is still the one in the log" {
  with_list(["x,a,b,gold"], () => {
    expect run_command(command).exit_code == 0
    for (row, port) in [("X,b,a,gold", "a"), ("x,a,b,gold", "b")] {
      write_file("list.csv", list_of([row]))
      expect run_command(command).exit_code == 0
      expect Peers.network.places_of("X").map(place => place.port) == [port]
    }
  })
}

test "a stranded terminal goes on to its new port, though it's now listed in another case" {
  Peers.network.dark_ports = ["a", "b"]
  with_list(["x,a,b,gold"], () => {
    expect run_command(command).exit_code == 3
    Peers.network.dark_ports = ["a"]
    write_file("list.csv", list_of(["X,a,b,gold"]))
    expect run_command(command).exit_code == 0
    expect Peers.network.summary() == "X b 2 gold, Y a 2 basic, Z b 1 basic"
  })
}

test "a terminal that neither port takes is stranded until a rerun can bring it up" {
  Peers.network.dark_ports = ["a", "b"]
  with_list(["X,a,b,gold"], () => {
    run = run_command(command)
    expect run.exit_code == 3 and run.stderr.ends_with("these may be out of service: X\n")
    expect log_text().contains(`"outcome":"stranded"`)
    expect run_command(command).exit_code == 3

    Peers.network.dark_ports = ["a"]
    expect run_command(command).stdout == "X a -> b completed: id 2\n"
  })
}

test "a stranded terminal is still reported and brought back once it's no longer listed" {
  Peers.network.dark_ports = ["a", "b"]
  with_list(["X,a,b,gold"], () => {
    expect run_command(command).exit_code == 3
    write_file("list.csv", list_of([]))
    expect run_command(command).exit_code == 3

    Peers.network.dark_ports = []
    expect run_command(command).exit_code == 1
    expect Peers.network.summary() == untouched
    expect run_command(command).exit_code == 0
  })
}

test "a bad list, log or option is refused before any call" {
  with_list(["X,a,b,gold"], () => {
    write_file("twice.csv", list_of(["X,a,b,gold", "X,b,c,gold"]))
    expect run_command("twice.csv --log log").stderr
      == "ponmove: can't use the list: line 3: this terminal is already on line 2\n"
    for arguments in [
      "missing.csv --log log",
      "list.csv",
      "list.csv --log list.csv",
      "{command} --rate 0",
    ] {
      expect run_command(arguments).exit_code == 2
    }

    expect Peers.call_times.is_empty() and read_file("list.csv") == list_of(["X,a,b,gold"])
  })
}

test "a list with a line break in a cell is refused, whichever column it's in" {
  columns = "serial,old_port,new_port,profile"
  (option, list, complaint) = each(
    (
      "",
      "{columns},note\nT1,A,B,gold,Elm Street\nT2,A,B,gold,\"\nT3,A,B,gold,\"\nT4,A,B,gold,Oak Street\n",
      "line 3: a cell has a line break",
    ),
    (
      "--keep-ids",
      "{columns},note\r\nT1,A,B,gold,\"Elm Street\r\nsecond floor\"\r\n",
      "line 2: a cell has a line break",
    ),
    (
      "--undo",
      "{columns},\"site\nnotes\"\nT1,A,B,gold,Elm Street\n",
      "line 1: a cell has a line break",
    ),
    (
      "",
      "{columns},note\r\nT1,A,B,gold,\"Elm Street, the \"\"old\"\" mill\"\r\n"
        + "T2,A,B,gold,\"\"\"\"\r\n\r\nT3,A,B,gold,\"\"\"\"\r\n",
      "PON_API_URL",
    ),
  )
  expect_refused("{command} {option}", list, complaint)
}

test "a mistake in the list or an option is found before the API's address is needed" {
  (option, list, complaint) = each(
    (
      "",
      "\u{feff}Profile, Serial ,NEW_PORT,old_port,note\r\ngold, T1 ,B,A,x\r\n,,,,\r\n",
      "PON_API_URL",
    ),
    (
      "",
      "serial,old_port,new_port,profile,Note,note\nT1,A,B,gold,x,y\n",
      "two columns have the same name",
    ),
    ("", list_of(["T1,A,B,gold", "T2,A, ,gold"]), "new_port: can't be blank"),
    ("", list_of(["T1,A,A,gold", "T2,A,B,\"go\nld\""]), "line 3: a cell has a line break"),
    ("--patience 0s", list_of(["T1,A,B,gold"]), "must be more than 0s"),
  )
  expect_refused("{command} {option}", list, complaint)
}

test "--one-way takes no value, wherever it stands" {
  (arguments, rows, complaint): (Str, List<Text>, Str) = each(
    ("--one-way list.csv --log log", ["ALCL1,A,A,gold"], "same"),
    ("list.csv --log log --one-way", ["ALCL1,A,B,gold", "alcl1,A,C,gold"], "already"),
    ("list.csv --one-way", ["ALCL1,A,B,gold"], "--log"),
    ("list.csv --one-way --log log", ["ALCL1,A,B,gold"], "PON_API_URL"),
  )
  expect_refused(arguments, list_of(rows), complaint)
}

test "an undo needs a log, which is checked after the list and before the API's address" {
  (arguments, row, complaint) = each(
    (undo, "T1,A,B,gold", "no log to undo"),
    ("--undo {command} --one-way", "T1,A,B,gold", "no log to undo"),
    ("list.csv --undo --log log", "T1,A,A,gold", "same"),
    ("list.csv --log earlier --undo", "T1,A,B,gold", "PON_API_URL"),
  )
  move = `"move":{"serial":"T1","old_port":"A","new_port":"B","profile":"gold"}`
  earlier = `{"event":"started","at":"2027-01-07T14:01:32.209223Z","attempt":{`
    + move
    + `,"key":"d25acd0a","round":0,"old_id":21,"old_profile":"basic","new_id":1}}`
    + "\n"
    + `{"event":"ended","at":"2027-01-07T14:01:32.213907Z","outcome":"completed",`
    + move
    + `,"detail":"id 1"}`
    + "\n"
  expect_refused(arguments, list_of([row]), complaint, earlier)
}

test "--keep-ids takes no value, wherever it stands" {
  (arguments, row, complaint) = each(
    ("--keep-ids {command}", "T1,A,B,gold", "PON_API_URL"),
    ("{keep} --one-way", "T1,A,A,gold", "same"),
    ("{keep} --undo", "T1,A,B,gold", "no log to undo"),
    ("{keep}=21", "T1,A,B,gold", "take a value"),
  )
  expect_refused(arguments, list_of([row]), complaint)
}

test "--help lists --keep-ids" {
  with_list([], () => { expect run_command("--help").stdout.contains("--keep-ids") })
}

test "a second run with the same log is refused" {
  with_list(["X,a,b,gold"], () => {
    first = start_command(command)
    wait(500ms)
    expect run_command(command)
      == CommandResult { exit_code: 2, stderr: "ponmove: another run is using the log\n" }
    expect first.wait_for_exit(1m) == 0
  })
}

// ## A deactivation that's reported as failed

test "a failed deactivation that can't be checked is stranded, until a rerun sees to it" {
  use_large_ports()
  Peers.denies_deactivations = true
  Peers.refusals = [Refusal { words: ["registrations"], status: 502, spared: 1 }]
  with_list(populate("a", 1, "b"), () => {
    run = run_command("{command} --patience 1s")
    expect run.exit_code == 3 and run.stderr.ends_with("these may be out of service: A1\n")
    expect run.stdout.starts_with("A1 a -> b stranded: ")
    expect run.stdout.contains("couldn't be checked")

    Peers.denies_deactivations = false
    Peers.refusals = []
    rerun = run_command("{command} --patience 1s")
    expect rerun.exit_code == 0 and rerun.stdout == """
      A1 a -> b rolled back: an earlier run left it on no port; back with id 1
      A1 a -> b completed: id 1

      """
  })
}

// ## What waiting costs

test "rows to full ports aren't tried again whenever something happens elsewhere" {
  set_time_limit(120s)
  use_large_ports()
  Peers.delay = 0s
  (arguments, on_a, on_b, tally, most_calls) = each(
    (keep, 60, 60, "0 completed, 0 rolled back, 130 skipped", 650),
    (command, 64, 63, "126 completed, 0 rolled back, 10 skipped", 2000),
  )
  var rows = populate("a", on_a, "b").first_items(on_b) + populate("b", on_b, "a")
  Peers.network.capacities["x"] = 64
  for n in 0..10 {
    Peers.network.capacities["f{n}-"] = 64
    _ = populate("f{n}-", 64, "x")
    Peers.network.add("X{n} x {n + 1}")
    rows.push("X{n},x,f{n}-,gold")
  }

  with_list(rows, () => {
    expect run_command(arguments).stderr == "ponmove: {tally}, 0 stranded\n"
    expect Peers.call_times.size <= most_calls
  })
}

test "full ports are shifted along and back in seconds, whichever port's rows come first" {
  set_time_limit(120s)
  use_large_ports()
  Peers.delay = 500ms
  for n in 0..4 { Peers.network.capacities["p{n}-"] = 32 }
  var rows = List<Text>()
  for n in each([0, 1, 2], [2, 1, 0]) { rows.append(populate("p{n}-", 32, "p{n + 1}-")) }
  fast = "{each(command, keep)} --parallel 32 --rate 60000"
  with_list(rows, () => {
    before = Peers.network.summary()
    for arguments in [fast, "{fast} --undo"] {
      began = Clock.now()
      expect run_command(arguments).stderr
        == "ponmove: 96 completed, 0 rolled back, 0 skipped, 0 stranded\n"
      expect Clock.now() - began < 20s
    }

    expect Peers.network.summary() == before
  })
}

test "if a port that moves wait for can't be read, only the first of them is skipped for it" {
  Peers.network.capacities["b"] = 1
  Peers.refusals = [Refusal { words: ["name=b"], status: 404, spared: 3, times: 1 }]
  with_list(["X,a,b,gold", "Y,a,b,gold", "Z,b,c,gold"], () => {
    expect run_command("{command} --parallel 1").stdout == """
      Z b -> c completed: id 1
      X a -> b skipped: can't read port b: the API answered with status 404
      Y a -> b completed: id 1

      """
  })
}

test "Ctrl-C calls off the moves that wait for room, though their port hasn't changed" {
  Peers.network = network_of(["X a 1", "Y a 2", "Z b 1", "W c 1"])
  Peers.network.capacities = Map.of_pairs([("b", 1), ("d", 1), ("f", 0)])
  Peers.delay = 10s
  with_list(["X,a,f,gold", "Y,a,f,gold", "W,c,b,gold", "Z,b,d,gold"], () => {
    process = start_command(command)
    wait_for(2m, () => Peers.at_risk.has("W"))
    process.signal(:int)
    expect process.wait_for_exit(1m) == 1
    expect process.stdout()
      .ends_with("W c -> b completed: id 1\nX a -> f {interrupted}Y a -> f {interrupted}")
  })
}

// ## Faults. The fake network checks the first three rules of NOTES.md at every activation.

test "wherever a run is killed, the next one finishes it" {
  Peers.delay = 1s
  with_list(["X,a,b,gold", "Y,a,b,gold"], () => {
    first = start_command(command)
    wait(400ms * each(0..16))
    first.signal(:kill)
    _ = first.wait_for_exit(1s)
    expect run_command(command).exit_code == 0
    wait_for_operations()
    expect ports() == "b b b"
  })
}

// Returns the ports that X, Y and Z are on.
fn ports() -> Text {
  ["X", "Y", "Z"]
    .map(serial => Peers.network.places_of(serial).map(place => place.port).join("+"))
    .join(" ")
}

test "whatever fails, an outage is reported and a rerun ends it" {
  set_time_limit(120s)
  Peers.network.dark_ports = ["c"]
  with_list(["X,a,b,gold", "Y,a,c,gold"], () => {
    run = simulate(() => run_command("{command} --patience 2s --timeout 2s"))
    expect_outages_reported(run)
    expect run_command(command).exit_code == 1
    wait_for_operations()
    expect ports() == "b a b"
  })
}

test "whatever the API says of a deactivation, an outage is reported and a rerun ends it" (
  mishaps: List<Mishap>,
  is_denied: Bool,
) {
  Peers.delay = 0s
  Peers.mishaps = mishaps
  Peers.denies_deactivations = is_denied
  with_list(["X,a,b,gold"], () => {
    expect_outages_reported(run_command("{command} --patience 200ms"))
    Peers.mishaps = []
    Peers.denies_deactivations = false
    expect run_command(command).exit_code == 0
    wait_for_operations()
    expect ports() == "b a b"
  })
}

test "an API that's often wrong can't break a rule, even across reruns" {
  set_time_limit(120s)
  with_list(["X,a,b,gold", "Y,a,b,gold"], () => {
    set_peer("olt", :flaky(40))
    simulate(
      only: [],
      () => for _ in 0..3 { _ = run_command("{command} --patience 1s --timeout 1s") },
    )

    set_peer("olt", :ok)
    expect run_command(command).exit_code == 0
    wait_for_operations()
    expect ports() == "b b b"
  })
}
