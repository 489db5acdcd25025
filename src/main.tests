// Scenes of a plain run, and of what's refused before one starts. scenes/ has the rest, by subject.
import sim
import server/scenarios {
  CommandResult, Peers, read_file, run_command, set_disk_fault, set_peer, start_command, wait,
  wait_for, write_file,
}
import ./fake_api { Mishap, Refusal }
import ./fake_network { network_of }
import ./scenes/helpers {
  command, expect_outages_reported, interrupted, keep, list_of, log_text, populate, small_api, undo,
  untouched, use_large_ports, wait_for_operations, with_list,
}

with scenarios
with Peers = small_api()

// Runs the command with no API, and expects it not to start. `earlier` is a file of that name.
fn expect_refused(arguments: Str, list: Str, complaint: Str, earlier: Str = "") {
  scenarios.run(main, autostart: false, files: [("list.csv", list), ("earlier", earlier)], () => {
    run = run_command(arguments.trim())
    expect run.exit_code == 2 and run.stdout == "" and run.stderr.contains(complaint)
    expect read_file("log") is none
  })
}

test "moves are completed, rolled back or skipped, and each is logged" {
  Peers.network.dark_ports = ["c"]
  with_list(["X,a,b,gold", "Y,a,c,gold", "Z,b,nowhere,gold"], () => {
    expect run_command("{command} --parallel 1") == CommandResult {
      exit_code: 1,
      stdout: """
        X a -> b completed: id 2
        Y a -> c rolled back: activation failed: no light; back with id 2
        Z b -> nowhere skipped: can't read port nowhere: the API answered with status 404

        """,
      stderr: "ponmove: 1 completed, 1 rolled back, 1 skipped, 0 stranded\n",
    }

    expect Peers.network.summary() == "X b 2 gold, Y a 2 basic, Z b 1 basic"
    for ending in ["completed", "rolled_back", "skipped"] {
      expect log_text().count("\"outcome\":\"{ending}\"") == 1
    }
  })
}

test "a rerun tries only what isn't completed" {
  Peers.network.dark_ports = ["c"]
  with_list(["X,a,b,gold", "Y,a,c,gold"], () => {
    expect run_command(command).exit_code == 1
    Peers.network.dark_ports = []
    expect run_command(command).stdout
      == "X a -> b completed: in an earlier run\nY a -> c completed: id 1\n"

    (calls, log) = (Peers.call_times.size, log_text())
    expect run_command(command).exit_code == 0
    expect Peers.call_times.size == calls and log_text() == log

    // Even with the log lost, nobody is disturbed again.
    operations = Peers.ended.size
    expect run_command("list.csv --log other").exit_code == 0 and Peers.ended.size == operations
  })
}

test "moves that run at once don't overfill a port, and keep to the rate" {
  Peers.network.add("W c 1")
  with_list(["X,a,b,gold", "Y,a,b,gold", "W,c,b,gold"], () => {
    // The API times calls as they arrive, and the limiter allows 100 ms for one that's held up.
    sim.set_max_delay(10ms)
    run = simulate(only: [], () => run_command("{command} --rate 60"))
    expect run.stderr == "ponmove: 2 completed, 0 rolled back, 1 skipped, 0 stranded\n"
    expect run.stdout.contains("skipped: no room on b")
    for i in 1..Peers.call_times.size { expect Peers.call_times[i] - Peers.call_times[i - 1] >= 1s }
  })
}

test "two ports with one free place between them trade their terminals" {
  Peers.network = network_of(["U a 1", "V a 2", "W a 3", "X b 1", "Y b 2"])
  with_list(["X,b,a,gold", "Y,b,a,gold", "U,a,b,gold", "V,a,b,gold", "W,a,b,gold"], () => {
    expect simulate(only: [], () => run_command(command)).exit_code == 0
    expect ["U", "V", "W", "X", "Y"].map(serial => Peers.network.places_of(serial)[0].port)
      == ["b", "b", "b", "a", "a"]
  })
}

test "two full ports can't trade, since neither terminal would have a place to go back to" {
  Peers.network = network_of(["X a 1", "Y b 1"])
  Peers.network.capacity = 1
  with_list(["X,a,b,gold", "Y,b,a,gold"], () => {
    expect run_command(command).stdout
      == "X a -> b skipped: no room on b\nY b -> a skipped: no room on a\n"
    expect Peers.ended.is_empty()
  })
}

test "terminals that are listed in lower case can go back to a full port" {
  Peers.network.capacity = 2
  Peers.network.dark_ports = ["c"]
  with_list(["x,a,c,gold", "y,a,c,gold"], () => {
    expect run_command("{command} --parallel 1").exit_code == 1
    expect Peers.network.summary() == untouched
  })
}

test "a terminal that's listed in another case is still the one in the log" {
  with_list(["x,a,b,gold"], () => {
    expect run_command(command).exit_code == 0
    for (row, port) in [("X,b,a,gold", "a"), ("x,a,b,gold", "b")] {
      write_file("list.csv", list_of([row]))
      expect run_command(command).exit_code == 0
      expect Peers.network.places_of("X").map(place => place.port) == [port]
    }
  })
}

test "a stranded terminal goes on to its new port, though it's now listed in another case" {
  Peers.network.dark_ports = ["a", "b"]
  with_list(["x,a,b,gold"], () => {
    expect run_command(command).exit_code == 3
    Peers.network.dark_ports = ["a"]
    write_file("list.csv", list_of(["X,a,b,gold"]))
    expect run_command(command).exit_code == 0
    expect Peers.network.summary() == "X b 2 gold, Y a 2 basic, Z b 1 basic"
  })
}

test "a terminal that neither port takes is stranded until a rerun can bring it up" {
  Peers.network.dark_ports = ["a", "b"]
  with_list(["X,a,b,gold"], () => {
    run = run_command(command)
    expect run.exit_code == 3 and run.stderr.ends_with("these may be out of service: X\n")
    expect log_text().contains(`"outcome":"stranded"`)
    expect run_command(command).exit_code == 3

    Peers.network.dark_ports = ["a"]
    expect run_command(command).stdout == "X a -> b completed: id 2\n"
  })
}

test "the run stops if the API is unavailable" {
  with_list(["X,a,b,gold", "Y,a,b,gold"], () => {
    set_peer("olt", each(:down, :stall, :status(401), :status(429), :status(503), :status(504)))
    run = run_command("{command} --parallel 1")
    expect run.exit_code == 1
    expect run.stdout.contains("Y a -> b skipped: not started, since the API is unavailable")
  })
}

test "the run stops if the token can read but not change" {
  Peers.refusals = [Refusal { words: ["PUT"], status: 403 }]
  with_list(["X,a,b,gold", "Y,a,b,gold"], () => {
    expect run_command("{command} --parallel 1").stdout.ends_with(
      "Y a -> b skipped: not started, since the API is unavailable: the API answered with status 403\n"
    )
  })
}

test "nobody else loses service once the API has stayed too busy for an activation" {
  Peers.refusals = [Refusal { words: ["PUT", "gold"], status: 429 }]
  with_list(["X,a,b,gold", "Y,a,b,gold"], () => {
    expect run_command("{command} --parallel 1").stderr
      .ends_with("0 completed, 1 rolled back, 1 skipped, 0 stranded\n")
  })
}

test "whichever call the API keeps turning away, and however it does, no other move starts" {
  words: List<Text> =
    each(["registrations"], ["ports"], ["name=a"], ["PUT", "basic"], ["PUT", "gold"])
  Peers.refusals = [Refusal { words, status: each(401, 403, 429, 502, 503, 504) }]
  with_list(["X,a,b,gold", "Y,a,b,gold"], () => {
    run = run_command("{command} --parallel 1 --patience 5s")
    expect run.stdout.contains("Y a -> b skipped: not started, since the API is unavailable")
    expect Peers.network.summary() == untouched
  })
}

test "trouble with one terminal doesn't stop the run" {
  words: List<Text> = each(["PUT", `"X"`, "basic"], ["PUT", `"X"`, "gold"])
  Peers.refusals = [Refusal { words, status: each(404, 409, 422, 500) }]
  with_list(["X,a,b,gold", "Y,a,b,gold"], () => {
    expect run_command("{command} --parallel 1 --patience 5s").exit_code == 1
    expect Peers.network.summary() == "X a 1 basic, Y b 2 gold, Z b 1 basic"
  })
}

test "the run stops once too many are stranded, but those don't hold up the next run" {
  Peers.network.dark_ports = ["a", "b"]
  with_list(["X,a,b,gold", "Z,b,c,gold"], () => {
    careful = "{command} --parallel 1 --max-stranded 1"
    expect run_command(careful).stdout
      .ends_with("Z b -> c skipped: not started, since too many terminals were stranded\n")
    rerun = run_command(careful)
    expect rerun.exit_code == 3 and rerun.stdout.ends_with("Z b -> c completed: id 1\n")
  })
}

test "rollbacks never stop a run, even if a mistyped profile causes one for every row" {
  use_large_ports()
  Peers.network.unknown_profiles = ["glod"]
  rows: List<Text> = populate("a", 12, "b").map(row => row.replace("gold", "glod"))
  with_list(rows, () => {
    before = Peers.network.summary()
    run = run_command("{command} --max-stranded 1")
    expect run.stderr == "ponmove: 0 completed, 12 rolled back, 0 skipped, 0 stranded\n"
    expect run.exit_code == 1 and Peers.network.summary() == before
  })
}

test "a signal lets the move under way finish, and starts no more" {
  Peers.delay = 10s
  with_list(["X,a,b,gold", "Y,a,b,gold"], () => {
    process = start_command("{command} --parallel 1")
    for _ in 0..2 {
      wait(2s)
      process.signal(each(:int, :term, :hup))
    }

    expect process.wait_for_exit(1m) == 1
    expect process.stdout()
      == "X a -> b completed: id 2\nY a -> b skipped: not started, since it was interrupted\n"
  })
}

test "a closed output stops the run between moves" {
  with_list(["X,a,b,gold", "Y,a,b,gold"], () => {
    process = start_command("{command} --parallel 1")
    process.close_output()
    expect process.wait_for_exit(1m) == 1
    expect Peers.network.summary() == "X b 2 gold, Y a 2 basic, Z b 1 basic"
  })
}

// Runs the command, and fills the disk while the first move's deactivation is under way.
fn run_out_of_disk() -> CommandResult {
  Peers.delay = 10s
  process = start_command("{command} --parallel 1")
  wait(5s)
  set_disk_fault(:full)
  exit_code = process.wait_for_exit(5m) else panic("the run ends")
  set_disk_fault(:ok)
  CommandResult { exit_code, stdout: process.stdout(), stderr: process.stderr() }
}

test "a log that lacks an outcome gives exit code 1, even if every move is completed" {
  with_list(["X,a,b,gold"], () => {
    run = run_out_of_disk()
    expect run.exit_code == 1 and run.stdout == "X a -> b completed: id 2\n"
    expect run.stderr.starts_with("ponmove: the log is incomplete: ")

    rerun = run_command(command)
    expect rerun.exit_code == 0
    expect rerun.stdout == "X a -> b completed: found on the new port with id 2\n"
  })
}

test "no more moves start once an outcome can't be logged" {
  with_list(["X,a,b,gold", "Y,a,b,gold"], () => {
    expect run_out_of_disk().stdout
      .ends_with("Y a -> b skipped: not started, since the log can't be written\n")
  })
}

test "a stranded terminal gives exit code 3, even if the log is incomplete" {
  Peers.network.dark_ports = ["a", "b"]
  with_list(["X,a,b,gold"], () => {
    run = run_out_of_disk()
    expect run.exit_code == 3 and run.stderr.ends_with("these may be out of service: X\n")
  })
}

test "a stranded terminal is still reported and brought back once it's no longer listed" {
  Peers.network.dark_ports = ["a", "b"]
  with_list(["X,a,b,gold"], () => {
    expect run_command(command).exit_code == 3
    write_file("list.csv", list_of([]))
    expect run_command(command).exit_code == 3

    Peers.network.dark_ports = []
    expect run_command(command).exit_code == 1
    expect Peers.network.summary() == untouched
    expect run_command(command).exit_code == 0
  })
}

test "a bad list, log or option is refused before any call" {
  with_list(["X,a,b,gold"], () => {
    write_file("twice.csv", list_of(["X,a,b,gold", "X,b,c,gold"]))
    expect run_command("twice.csv --log log").stderr
      == "ponmove: can't use the list: line 3: this terminal is already on line 2\n"
    for arguments in [
      "missing.csv --log log",
      "list.csv",
      "list.csv --log list.csv",
      "{command} --rate 0",
    ] {
      expect run_command(arguments).exit_code == 2
    }

    expect Peers.call_times.is_empty() and read_file("list.csv") == list_of(["X,a,b,gold"])
  })
}

test "a list with a line break in a cell is refused, whichever column it's in" {
  columns = "serial,old_port,new_port,profile"
  (option, list, complaint) = each(
    (
      "",
      "{columns},note\nT1,A,B,gold,Elm Street\nT2,A,B,gold,\"\nT3,A,B,gold,\"\nT4,A,B,gold,Oak Street\n",
      "line 3: a cell has a line break",
    ),
    (
      "--keep-ids",
      "{columns},note\r\nT1,A,B,gold,\"Elm Street\r\nsecond floor\"\r\n",
      "line 2: a cell has a line break",
    ),
    (
      "--undo",
      "{columns},\"site\nnotes\"\nT1,A,B,gold,Elm Street\n",
      "line 1: a cell has a line break",
    ),
    (
      "",
      "{columns},note\r\nT1,A,B,gold,\"Elm Street, the \"\"old\"\" mill\"\r\n"
        + "T2,A,B,gold,\"\"\"\"\r\n\r\nT3,A,B,gold,\"\"\"\"\r\n",
      "PON_API_URL",
    ),
  )
  expect_refused("{command} {option}", list, complaint)
}

test "a mistake in the list or an option is found before the API's address is needed" {
  (option, list, complaint) = each(
    (
      "",
      "\u{feff}Profile, Serial ,NEW_PORT,old_port,note\r\ngold, T1 ,B,A,x\r\n,,,,\r\n",
      "PON_API_URL",
    ),
    (
      "",
      "serial,old_port,new_port,profile,Note,note\nT1,A,B,gold,x,y\n",
      "two columns have the same name",
    ),
    ("", list_of(["T1,A,B,gold", "T2,A, ,gold"]), "new_port: can't be blank"),
    ("", list_of(["T1,A,A,gold", "T2,A,B,\"go\nld\""]), "line 3: a cell has a line break"),
    ("--patience 0s", list_of(["T1,A,B,gold"]), "must be more than 0s"),
  )
  expect_refused("{command} {option}", list, complaint)
}

test "--one-way takes no value, wherever it stands" {
  (arguments, rows, complaint): (Str, List<Text>, Str) = each(
    ("--one-way list.csv --log log", ["ALCL1,A,A,gold"], "same"),
    ("list.csv --log log --one-way", ["ALCL1,A,B,gold", "alcl1,A,C,gold"], "already"),
    ("list.csv --one-way", ["ALCL1,A,B,gold"], "--log"),
    ("list.csv --one-way --log log", ["ALCL1,A,B,gold"], "PON_API_URL"),
  )
  expect_refused(arguments, list_of(rows), complaint)
}

test "an undo needs a log, which is checked after the list and before the API's address" {
  (arguments, row, complaint) = each(
    (undo, "T1,A,B,gold", "no log to undo"),
    ("--undo {command} --one-way", "T1,A,B,gold", "no log to undo"),
    ("list.csv --undo --log log", "T1,A,A,gold", "same"),
    ("list.csv --log earlier --undo", "T1,A,B,gold", "PON_API_URL"),
  )
  move = `"move":{"serial":"T1","old_port":"A","new_port":"B","profile":"gold"}`
  earlier = `{"event":"started","at":"2027-01-07T14:01:32.209223Z","attempt":{`
    + move
    + `,"key":"d25acd0a","round":0,"old_id":21,"old_profile":"basic","new_id":1}}`
    + "\n"
    + `{"event":"ended","at":"2027-01-07T14:01:32.213907Z","outcome":"completed",`
    + move
    + `,"detail":"id 1"}`
    + "\n"
  expect_refused(arguments, list_of([row]), complaint, earlier)
}

test "--keep-ids takes no value, wherever it stands" {
  (arguments, row, complaint) = each(
    ("--keep-ids {command}", "T1,A,B,gold", "PON_API_URL"),
    ("{keep} --one-way", "T1,A,A,gold", "same"),
    ("{keep} --undo", "T1,A,B,gold", "no log to undo"),
    ("{keep}=21", "T1,A,B,gold", "take a value"),
  )
  expect_refused(arguments, list_of([row]), complaint)
}

test "--help lists --keep-ids" {
  with_list([], () => { expect run_command("--help").stdout.contains("--keep-ids") })
}

test "a second run with the same log is refused" {
  with_list(["X,a,b,gold"], () => {
    first = start_command(command)
    wait(500ms)
    expect run_command(command)
      == CommandResult { exit_code: 2, stderr: "ponmove: another run is using the log\n" }
    expect first.wait_for_exit(1m) == 0
  })
}

// ## The way back

test "nobody is cut off from a port that's overfull or can't be read" {
  use_large_ports()
  Peers.network.capacities["a"] = 32
  Peers.network.dark_ports = ["b"]
  (count, why) = each(
    (36, "port a is over its capacity of 32"),
    (32, "can't read port a: the API answered with status 404"),
  )
  if count == 32 {
    Peers.refusals = [Refusal { words: ["name=a"], status: 404 }]
  }

  with_list(populate("a", count, "b"), () => {
    run = run_command(command)
    expect run.exit_code == 1 and Peers.ended.is_empty() and Peers.pending.is_empty()
    expect run.stdout.count("skipped: no way back: {why}; --one-way moves it anyway\n") == count
  })
}

test "a port that's exactly full is a way back" {
  use_large_ports()
  Peers.network.capacities["a"] = 32
  Peers.network.dark_ports = ["b"]
  with_list(populate("a", 32, "b"), () => {
    before = Peers.network.summary()
    expect run_command(command).stderr
      == "ponmove: 0 completed, 32 rolled back, 0 skipped, 0 stranded\n"
    expect Peers.network.summary() == before
  })
}

test "a port that's exactly full is a way back while other moves come and go" {
  use_large_ports()
  Peers.network.capacity = 32
  rows = populate("a", 32, "b").first_items(30) + populate("b", 31, "a").first_items(30)
  with_list(rows, () => {
    expect run_command(command).stderr
      == "ponmove: 60 completed, 0 rolled back, 0 skipped, 0 stranded\n"
  })
}

test "--one-way empties an overfull port, until the rest have a way back" {
  use_large_ports()
  Peers.network.capacities["a"] = 32
  rows = populate("a", 36, "b")
  with_list(rows.first_items(4), () => {
    expect run_command("{command} --one-way").stderr
      == "ponmove: 4 completed, 0 rolled back, 0 skipped, 0 stranded\n"
    write_file("list.csv", list_of(rows))
    run = run_command(command)
    expect run.exit_code == 0 and run.stdout.count(" completed: ") == 36
  })
}

test "with --one-way a failed move is stranded, and a rerun sees to it without the option" {
  Peers.network.capacities["a"] = 1
  Peers.network.dark_ports = ["b"]
  with_list(["X,a,b,gold"], () => {
    expect run_command("{command} --one-way").stdout
      == "X a -> b stranded: activation failed: no light; rollback failed: no room on a\n"
    Peers.network.dark_ports = []
    expect run_command("{command} {each("", "--one-way")}".trim()).stdout
      == "X a -> b completed: id 2\n"
  })
}

// ## Stopping

// Starts 20 moves, has the first call with these words wait 8 s, and presses Ctrl-C a second later.
// `check` gets the result, and how long after the Ctrl-C the run ended.
fn interrupt_wait_at(words: List<Text>, check: fn(CommandResult, Duration)) {
  use_large_ports()
  Peers.refusals = [Refusal { words, status: 429, retry_after: 8, times: 1 }]
  with_list(populate("a", 20, "b"), () => {
    process = start_command("{command} --parallel 1")
    wait_for(1m, () => Peers.refusals[0].times == 0)
    wait(1s)
    process.signal(:int)
    pressed_at = Clock.now()
    exit_code = process.wait_for_exit(1m) else panic("the run ends")
    check(CommandResult { exit_code, stdout: process.stdout() }, Clock.now() - pressed_at)
  })
}

test "Ctrl-C during a wait calls off a move that has changed nothing" {
  interrupt_wait_at(each(["GET"], ["name=b"], ["name=a"], ["PUT"]), (run, took) => {
    expect run.exit_code == 1 and run.stdout.count(interrupted) == 20 and took < 2s
    expect Peers.ended.is_empty() and Peers.pending.is_empty()
  })
}

test "Ctrl-C during a wait doesn't abandon a terminal that's cut off, or cut the wait short" {
  interrupt_wait_at(["PUT", "gold"], (run, took) => {
    expect run.exit_code == 1 and run.stdout.count(interrupted) == 19 and took >= 7s
    expect run.stdout.starts_with("A1 a -> b completed: id 1\n")
  })
}

type Few = Int where 0 <= it <= 30

test "whenever a run is stopped, just those who may be cut off already are seen to" (
  calls_before_wait: Few,
  half_seconds: Few,
  mishaps: List<Mishap>,
) {
  Peers.mishaps = mishaps
  Peers.refusals = [
    Refusal { words: [], status: 429, retry_after: 600, spared: calls_before_wait, times: 1 },
  ]
  with_list(["X,a,b,gold", "Y,a,c,gold", "Z,b,c,gold"], () => {
    process = start_command("{command} --parallel 2")
    wait_for(1m, () => not Peers.call_times.is_empty())
    wait(500ms * half_seconds)
    process.signal(:int)
    wait(50ms)  // A call that has been sent arrives by now.
    (at_risk, calls) = (copy Peers.at_risk, Peers.call_times.size)
    if at_risk.is_empty() {
      expect process.wait_for_exit(1s) == 1 and Peers.call_times.size == calls
    }

    exit_code = process.wait_for_exit(1h) else panic("the run ends")
    expect Peers.at_risk == at_risk
    expect_outages_reported(CommandResult { exit_code, stderr: process.stderr() })
    expect process.stdout().lines().size == 3
    for line in process.stdout().lines() {
      is_called_off = line.ends_with(interrupted.trim())
      if at_risk.has(line.cut(' ').0) {
        expect not is_called_off
      } else {
        expect is_called_off or (line.contains("skipped: ") and line.contains("status 422"))
      }
    }
  })
}

test "whatever stops the run, a deactivation that's being turned away isn't tried again" {
  cause = each(
    "too many terminals were stranded",
    "the API is unavailable: the API answered with status 403",
    "the log can't be written",
    "the output can't be written",
  )
  Peers.delay = 10s
  Peers.refusals = [Refusal { words: ["PUT", `"Y"`], status: 429, times: 15 }]
  if cause.contains("stranded") { Peers.network.dark_ports = ["a", "b"] }
  if cause.contains("API") {
    Peers.refusals.push(Refusal { words: ["PUT", "gold"], status: 403 })
  }

  with_list(["X,a,b,gold", "Y,a,c,gold"], () => {
    process = start_command("{command} --max-stranded 1")
    wait(5s)
    if cause.contains("log") { set_disk_fault(:full) }
    if cause.contains("output") { process.close_output() }
    _ = process.wait_for_exit(5m)
    set_disk_fault(:ok, optional: true)
    expect not Peers.at_risk.has("Y") and process.stderr().contains("stopped, since {cause}")
    expect (process.stdout() + log_text()).contains("not started, since {cause}")
  })
}

test "a resumed terminal is seen to after a stop, however long the API asks it to wait" {
  Peers.network.dark_ports = ["a", "b"]
  with_list(["X,a,b,gold"], () => {
    expect run_command(command).exit_code == 3
    Peers.network.dark_ports = []
    Peers.refusals = [Refusal { words: [], status: 429, retry_after: 600, times: 1 }]
    process = start_command(command)
    wait(1s)
    process.signal(:int)
    expect process.wait_for_exit(9m) is none and process.wait_for_exit(2m) == 1
    expect process.stdout() == "X a -> b completed: id 2\n"
  })
}

test "an outage that leaves no move to call off doesn't count as a stop" {
  Peers.mishaps = [:reply_lost, :reply_lost]
  Peers.delay = 0s
  with_list(["X,a,b,gold"], () => {
    expect run_command("{command} --patience 200ms").exit_code == 0
  })
}

// ## A deactivation that's reported as failed

test "a failed deactivation that can't be checked is stranded, until a rerun sees to it" {
  use_large_ports()
  Peers.denies_deactivations = true
  Peers.refusals = [Refusal { words: ["registrations"], status: 502, spared: 1 }]
  with_list(populate("a", 1, "b"), () => {
    run = run_command("{command} --patience 1s")
    expect run.exit_code == 3 and run.stderr.ends_with("these may be out of service: A1\n")
    expect run.stdout.starts_with("A1 a -> b stranded: ")
    expect run.stdout.contains("couldn't be checked")

    Peers.denies_deactivations = false
    Peers.refusals = []
    rerun = run_command("{command} --patience 1s")
    expect rerun.exit_code == 0 and rerun.stdout == """
      A1 a -> b rolled back: an earlier run left it on no port; back with id 1
      A1 a -> b completed: id 1

      """
  })
}

// ## What waiting costs

test "rows to full ports aren't tried again whenever something happens elsewhere" {
  set_time_limit(120s)
  use_large_ports()
  Peers.delay = 0s
  (arguments, on_a, on_b, tally, most_calls) = each(
    (keep, 60, 60, "0 completed, 0 rolled back, 130 skipped", 650),
    (command, 64, 63, "126 completed, 0 rolled back, 10 skipped", 2000),
  )
  var rows = populate("a", on_a, "b").first_items(on_b) + populate("b", on_b, "a")
  Peers.network.capacities["x"] = 64
  for n in 0..10 {
    Peers.network.capacities["f{n}-"] = 64
    _ = populate("f{n}-", 64, "x")
    Peers.network.add("X{n} x {n + 1}")
    rows.push("X{n},x,f{n}-,gold")
  }

  with_list(rows, () => {
    expect run_command(arguments).stderr == "ponmove: {tally}, 0 stranded\n"
    expect Peers.call_times.size <= most_calls
  })
}

test "full ports are shifted along and back in seconds, whichever port's rows come first" {
  set_time_limit(120s)
  use_large_ports()
  Peers.delay = 500ms
  for n in 0..4 { Peers.network.capacities["p{n}-"] = 32 }
  var rows = List<Text>()
  for n in each([0, 1, 2], [2, 1, 0]) { rows.append(populate("p{n}-", 32, "p{n + 1}-")) }
  fast = "{each(command, keep)} --parallel 32 --rate 60000"
  with_list(rows, () => {
    before = Peers.network.summary()
    for arguments in [fast, "{fast} --undo"] {
      began = Clock.now()
      expect run_command(arguments).stderr
        == "ponmove: 96 completed, 0 rolled back, 0 skipped, 0 stranded\n"
      expect Clock.now() - began < 20s
    }

    expect Peers.network.summary() == before
  })
}

test "if a port that moves wait for can't be read, only the first of them is skipped for it" {
  Peers.network.capacities["b"] = 1
  Peers.refusals = [Refusal { words: ["name=b"], status: 404, spared: 3, times: 1 }]
  with_list(["X,a,b,gold", "Y,a,b,gold", "Z,b,c,gold"], () => {
    expect run_command("{command} --parallel 1").stdout == """
      Z b -> c completed: id 1
      X a -> b skipped: can't read port b: the API answered with status 404
      Y a -> b completed: id 1

      """
  })
}

test "Ctrl-C calls off the moves that wait for room, though their port hasn't changed" {
  Peers.network = network_of(["X a 1", "Y a 2", "Z b 1", "W c 1"])
  Peers.network.capacities = Map.of_pairs([("b", 1), ("d", 1), ("f", 0)])
  Peers.delay = 10s
  with_list(["X,a,f,gold", "Y,a,f,gold", "W,c,b,gold", "Z,b,d,gold"], () => {
    process = start_command(command)
    wait_for(2m, () => Peers.at_risk.has("W"))
    process.signal(:int)
    expect process.wait_for_exit(1m) == 1
    expect process.stdout()
      .ends_with("W c -> b completed: id 1\nX a -> f {interrupted}Y a -> f {interrupted}")
  })
}

// ## Faults. The fake network checks the first three rules of NOTES.md at every activation.

test "wherever a run is killed, the next one finishes it" {
  Peers.delay = 1s
  with_list(["X,a,b,gold", "Y,a,b,gold"], () => {
    first = start_command(command)
    wait(400ms * each(0..16))
    first.signal(:kill)
    _ = first.wait_for_exit(1s)
    expect run_command(command).exit_code == 0
    wait_for_operations()
    expect ports() == "b b b"
  })
}

// Returns the ports that X, Y and Z are on.
fn ports() -> Text {
  ["X", "Y", "Z"]
    .map(serial => Peers.network.places_of(serial).map(place => place.port).join("+"))
    .join(" ")
}

test "whatever fails, an outage is reported and a rerun ends it" {
  set_time_limit(120s)
  Peers.network.dark_ports = ["c"]
  with_list(["X,a,b,gold", "Y,a,c,gold"], () => {
    run = simulate(() => run_command("{command} --patience 2s --timeout 2s"))
    expect_outages_reported(run)
    expect run_command(command).exit_code == 1
    wait_for_operations()
    expect ports() == "b a b"
  })
}

test "whatever the API says of a deactivation, an outage is reported and a rerun ends it" (
  mishaps: List<Mishap>,
  is_denied: Bool,
) {
  Peers.delay = 0s
  Peers.mishaps = mishaps
  Peers.denies_deactivations = is_denied
  with_list(["X,a,b,gold"], () => {
    expect_outages_reported(run_command("{command} --patience 200ms"))
    Peers.mishaps = []
    Peers.denies_deactivations = false
    expect run_command(command).exit_code == 0
    wait_for_operations()
    expect ports() == "b a b"
  })
}

test "an API that's often wrong can't break a rule, even across reruns" {
  set_time_limit(120s)
  with_list(["X,a,b,gold", "Y,a,b,gold"], () => {
    set_peer("olt", :flaky(40))
    simulate(
      only: [],
      () => for _ in 0..3 { _ = run_command("{command} --patience 1s --timeout 1s") },
    )

    set_peer("olt", :ok)
    expect run_command(command).exit_code == 0
    wait_for_operations()
    expect ports() == "b b b"
  })
}
