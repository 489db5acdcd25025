// Scenes of a plain run, and of what's refused before one starts. scenes/ has the rest, by subject.
import sim
import server/scenarios {
  CommandResult, Peers, read_file, run_command, start_command, wait, write_file,
}
import ./scenes/helpers { command, keep, list_of, log_text, small_api, undo, untouched, with_list }

with scenarios
with Peers = small_api()

test "moves are completed, rolled back or skipped, and each is logged" {
  Peers.network.dark_ports = ["c"]
  with_list(["X,a,b,gold", "Y,a,c,gold", "Z,b,nowhere,gold"], () => {
    expect run_command("{command} --parallel 1") == CommandResult {
      exit_code: 1,
      stdout: """
        X a -> b completed: id 2
        Y a -> c rolled back: activation failed: no light; back with id 2
        Z b -> nowhere skipped: can't read port nowhere: the API answered with status 404

        """,
      stderr: "ponmove: 1 completed, 1 rolled back, 1 skipped, 0 stranded\n",
    }

    expect Peers.network.summary() == "X b 2 gold, Y a 2 basic, Z b 1 basic"
    for ending in ["completed", "rolled_back", "skipped"] {
      expect log_text().count("\"outcome\":\"{ending}\"") == 1
    }
  })
}

test "a rerun tries only what isn't completed" {
  Peers.network.dark_ports = ["c"]
  with_list(["X,a,b,gold", "Y,a,c,gold"], () => {
    expect run_command(command).exit_code == 1
    Peers.network.dark_ports = []
    expect run_command(command).stdout
      == "X a -> b completed: in an earlier run\nY a -> c completed: id 1\n"

    (calls, log) = (Peers.call_times.size, log_text())
    expect run_command(command).exit_code == 0
    expect Peers.call_times.size == calls and log_text() == log

    // Even with the log lost, nobody is disturbed again.
    operations = Peers.ended.size
    expect run_command("list.csv --log other").exit_code == 0 and Peers.ended.size == operations
  })
}

test "moves that run at once don't overfill a port, and keep to the rate" {
  Peers.network.add("W c 1")
  with_list(["X,a,b,gold", "Y,a,b,gold", "W,c,b,gold"], () => {
    // The API times calls as they arrive, and the limiter allows 100 ms for one that's held up.
    sim.set_max_delay(10ms)
    run = simulate(only: [], () => run_command("{command} --rate 60"))
    expect run.stderr == "ponmove: 2 completed, 0 rolled back, 1 skipped, 0 stranded\n"
    expect run.stdout.contains("skipped: no room on b")
    for i in 1..Peers.call_times.size { expect Peers.call_times[i] - Peers.call_times[i - 1] >= 1s }
  })
}

test "terminals that are listed in lower case can go back to a full port" {
  Peers.network.capacity = 2
  Peers.network.dark_ports = ["c"]
  with_list(["x,a,c,gold", "y,a,c,gold"], () => {
    expect run_command("{command} --parallel 1").exit_code == 1
    expect Peers.network.summary() == untouched
  })
}

test "a terminal that's listed in another case is still the one in the log" {
  with_list(["x,a,b,gold"], () => {
    expect run_command(command).exit_code == 0
    for (row, port) in [("X,b,a,gold", "a"), ("x,a,b,gold", "b")] {
      write_file("list.csv", list_of([row]))
      expect run_command(command).exit_code == 0
      expect Peers.network.places_of("X").map(place => place.port) == [port]
    }
  })
}

// ## What's refused

// Runs the command with no API, and expects it not to start. `earlier` is a file of that name.
fn expect_refused(arguments: Str, list: Str, complaint: Str, earlier: Str = "") {
  scenarios.run(main, autostart: false, files: [("list.csv", list), ("earlier", earlier)], () => {
    run = run_command(arguments.trim())
    expect run.exit_code == 2 and run.stdout == "" and run.stderr.contains(complaint)
    expect read_file("log") is none
  })
}

test "a bad list, log or option is refused before any call" {
  with_list(["X,a,b,gold"], () => {
    write_file("twice.csv", list_of(["X,a,b,gold", "X,b,c,gold"]))
    expect run_command("twice.csv --log log").stderr
      == "ponmove: can't use the list: line 3: this terminal is already on line 2\n"
    for arguments in [
      "missing.csv --log log",
      "list.csv",
      "list.csv --log list.csv",
      "{command} --rate 0",
    ] {
      expect run_command(arguments).exit_code == 2
    }

    expect Peers.call_times.is_empty() and read_file("list.csv") == list_of(["X,a,b,gold"])
  })
}

test "a list with a line break in a cell is refused, whichever column it's in" {
  columns = "serial,old_port,new_port,profile"
  (option, list, complaint) = each(
    (
      "",
      "{columns},note\nT1,A,B,gold,Elm Street\nT2,A,B,gold,\"\nT3,A,B,gold,\"\nT4,A,B,gold,Oak Street\n",
      "line 3: a cell has a line break",
    ),
    (
      "--keep-ids",
      "{columns},note\r\nT1,A,B,gold,\"Elm Street\r\nsecond floor\"\r\n",
      "line 2: a cell has a line break",
    ),
    (
      "--undo",
      "{columns},\"site\nnotes\"\nT1,A,B,gold,Elm Street\n",
      "line 1: a cell has a line break",
    ),
    (
      "",
      "{columns},note\r\nT1,A,B,gold,\"Elm Street, the \"\"old\"\" mill\"\r\n"
        + "T2,A,B,gold,\"\"\"\"\r\n\r\nT3,A,B,gold,\"\"\"\"\r\n",
      "PON_API_URL",
    ),
  )
  expect_refused("{command} {option}", list, complaint)
}

test "a mistake in the list or an option is found before the API's address is needed" {
  (option, list, complaint) = each(
    (
      "",
      "\u{feff}Profile, Serial ,NEW_PORT,old_port,note\r\ngold, T1 ,B,A,x\r\n,,,,\r\n",
      "PON_API_URL",
    ),
    (
      "",
      "serial,old_port,new_port,profile,Note,note\nT1,A,B,gold,x,y\n",
      "two columns have the same name",
    ),
    ("", list_of(["T1,A,B,gold", "T2,A, ,gold"]), "new_port: can't be blank"),
    ("", list_of(["T1,A,A,gold", "T2,A,B,\"go\nld\""]), "line 3: a cell has a line break"),
    ("--patience 0s", list_of(["T1,A,B,gold"]), "must be more than 0s"),
  )
  expect_refused("{command} {option}", list, complaint)
}

test "--one-way takes no value, wherever it stands" {
  (arguments, rows, complaint): (Str, List<Text>, Str) = each(
    ("--one-way list.csv --log log", ["ALCL1,A,A,gold"], "same"),
    ("list.csv --log log --one-way", ["ALCL1,A,B,gold", "alcl1,A,C,gold"], "already"),
    ("list.csv --one-way", ["ALCL1,A,B,gold"], "--log"),
    ("list.csv --one-way --log log", ["ALCL1,A,B,gold"], "PON_API_URL"),
  )
  expect_refused(arguments, list_of(rows), complaint)
}

test "an undo needs a log, which is checked after the list and before the API's address" {
  (arguments, row, complaint) = each(
    (undo, "T1,A,B,gold", "no log to undo"),
    ("--undo {command} --one-way", "T1,A,B,gold", "no log to undo"),
    ("list.csv --undo --log log", "T1,A,A,gold", "same"),
    ("list.csv --log earlier --undo", "T1,A,B,gold", "PON_API_URL"),
  )
  move = `"move":{"serial":"T1","old_port":"A","new_port":"B","profile":"gold"}`
  earlier = `{"event":"started","at":"2027-01-07T14:01:32.209223Z","attempt":{`
    + move
    + `,"key":"d25acd0a","round":0,"old_id":21,"old_profile":"basic","new_id":1}}`
    + "\n"
    + `{"event":"ended","at":"2027-01-07T14:01:32.213907Z","outcome":"completed",`
    + move
    + `,"detail":"id 1"}`
    + "\n"
  expect_refused(arguments, list_of([row]), complaint, earlier)
}

test "--keep-ids takes no value, wherever it stands" {
  (arguments, row, complaint) = each(
    ("--keep-ids {command}", "T1,A,B,gold", "PON_API_URL"),
    ("{keep} --one-way", "T1,A,A,gold", "same"),
    ("{keep} --undo", "T1,A,B,gold", "no log to undo"),
    ("{keep}=21", "T1,A,B,gold", "take a value"),
  )
  expect_refused(arguments, list_of([row]), complaint)
}

test "--help lists --keep-ids" {
  with_list([], () => { expect run_command("--help").stdout.contains("--keep-ids") })
}

test "a second run with the same log is refused" {
  with_list(["X,a,b,gold"], () => {
    first = start_command(command)
    wait(500ms)
    expect run_command(command)
      == CommandResult { exit_code: 2, stderr: "ponmove: another run is using the log\n" }
    expect first.wait_for_exit(1m) == 0
  })
}
