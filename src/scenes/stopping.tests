// Scenes of what stops a run, and of what a stop does.
import server/scenarios {
  CommandResult, Peers, run_command, set_disk_fault, set_peer, start_command, wait, wait_for,
}
import ../fake_api { Mishap, Refusal }
import ./helpers {
  command, expect_outages_reported, interrupted, log_text, populate, small_api, untouched,
  use_large_ports, with_list,
}

with scenarios
with Peers = small_api()

// ## What stops a run

test "the run stops if the API is unavailable" {
  with_list(["X,a,b,gold", "Y,a,b,gold"], () => {
    set_peer("olt", each(:down, :stall, :status(401), :status(429), :status(503), :status(504)))
    run = run_command("{command} --parallel 1")
    expect run.exit_code == 1
    expect run.stdout.contains("Y a -> b skipped: not started, since the API is unavailable")
  })
}

test "the run stops if the token can read but not change" {
  Peers.refusals = [Refusal { words: ["PUT"], status: 403 }]
  with_list(["X,a,b,gold", "Y,a,b,gold"], () => {
    expect run_command("{command} --parallel 1").stdout.ends_with(
      "Y a -> b skipped: not started, since the API is unavailable: the API answered with status 403\n"
    )
  })
}

test "nobody else loses service once the API has stayed too busy for an activation" {
  Peers.refusals = [Refusal { words: ["PUT", "gold"], status: 429 }]
  with_list(["X,a,b,gold", "Y,a,b,gold"], () => {
    expect run_command("{command} --parallel 1").stderr
      .ends_with("0 completed, 1 rolled back, 1 skipped, 0 stranded\n")
  })
}

test "whichever call the API keeps turning away, and however it does, no other move starts" {
  words: List<Text> =
    each(["registrations"], ["ports"], ["name=a"], ["PUT", "basic"], ["PUT", "gold"])
  Peers.refusals = [Refusal { words, status: each(401, 403, 429, 502, 503, 504) }]
  with_list(["X,a,b,gold", "Y,a,b,gold"], () => {
    run = run_command("{command} --parallel 1 --patience 5s")
    expect run.stdout.contains("Y a -> b skipped: not started, since the API is unavailable")
    expect Peers.network.summary() == untouched
  })
}

test "trouble with one terminal doesn't stop the run" {
  words: List<Text> = each(["PUT", `"X"`, "basic"], ["PUT", `"X"`, "gold"])
  Peers.refusals = [Refusal { words, status: each(404, 409, 422, 500) }]
  with_list(["X,a,b,gold", "Y,a,b,gold"], () => {
    expect run_command("{command} --parallel 1 --patience 5s").exit_code == 1
    expect Peers.network.summary() == "X a 1 basic, Y b 2 gold, Z b 1 basic"
  })
}

test "the run stops once too many are stranded, but those don't hold up the next run" {
  Peers.network.dark_ports = ["a", "b"]
  with_list(["X,a,b,gold", "Z,b,c,gold"], () => {
    careful = "{command} --parallel 1 --max-stranded 1"
    expect run_command(careful).stdout
      .ends_with("Z b -> c skipped: not started, since too many terminals were stranded\n")
    rerun = run_command(careful)
    expect rerun.exit_code == 3 and rerun.stdout.ends_with("Z b -> c completed: id 1\n")
  })
}

test "rollbacks never stop a run, even if a mistyped profile causes one for every row" {
  use_large_ports()
  Peers.network.unknown_profiles = ["glod"]
  rows: List<Text> = populate("a", 12, "b").map(row => row.replace("gold", "glod"))
  with_list(rows, () => {
    before = Peers.network.summary()
    run = run_command("{command} --max-stranded 1")
    expect run.stderr == "ponmove: 0 completed, 12 rolled back, 0 skipped, 0 stranded\n"
    expect run.exit_code == 1 and Peers.network.summary() == before
  })
}

test "a signal lets the move under way finish, and starts no more" {
  Peers.delay = 10s
  with_list(["X,a,b,gold", "Y,a,b,gold"], () => {
    process = start_command("{command} --parallel 1")
    for _ in 0..2 {
      wait(2s)
      process.signal(each(:int, :term, :hup))
    }

    expect process.wait_for_exit(1m) == 1
    expect process.stdout()
      == "X a -> b completed: id 2\nY a -> b skipped: not started, since it was interrupted\n"
  })
}

test "a closed output stops the run between moves" {
  with_list(["X,a,b,gold", "Y,a,b,gold"], () => {
    process = start_command("{command} --parallel 1")
    process.close_output()
    expect process.wait_for_exit(1m) == 1
    expect Peers.network.summary() == "X b 2 gold, Y a 2 basic, Z b 1 basic"
  })
}

// Runs the command, and fills the disk while the first move's deactivation is under way.
fn run_out_of_disk() -> CommandResult {
  Peers.delay = 10s
  process = start_command("{command} --parallel 1")
  wait(5s)
  set_disk_fault(:full)
  exit_code = process.wait_for_exit(5m) else panic("the run ends")
  set_disk_fault(:ok)
  CommandResult { exit_code, stdout: process.stdout(), stderr: process.stderr() }
}

test "a log that lacks an outcome gives exit code 1, even if every move is completed" {
  with_list(["X,a,b,gold"], () => {
    run = run_out_of_disk()
    expect run.exit_code == 1 and run.stdout == "X a -> b completed: id 2\n"
    expect run.stderr.starts_with("ponmove: the log is incomplete: ")

    rerun = run_command(command)
    expect rerun.exit_code == 0
    expect rerun.stdout == "X a -> b completed: found on the new port with id 2\n"
  })
}

test "no more moves start once an outcome can't be logged" {
  with_list(["X,a,b,gold", "Y,a,b,gold"], () => {
    expect run_out_of_disk().stdout
      .ends_with("Y a -> b skipped: not started, since the log can't be written\n")
  })
}

test "a stranded terminal gives exit code 3, even if the log is incomplete" {
  Peers.network.dark_ports = ["a", "b"]
  with_list(["X,a,b,gold"], () => {
    run = run_out_of_disk()
    expect run.exit_code == 3 and run.stderr.ends_with("these may be out of service: X\n")
  })
}

// ## What a stop does

// Starts 20 moves, has the first call with these words wait 8 s, and presses Ctrl-C a second later.
// `check` gets the result, and how long after the Ctrl-C the run ended.
fn interrupt_wait_at(words: List<Text>, check: fn(CommandResult, Duration)) {
  use_large_ports()
  Peers.refusals = [Refusal { words, status: 429, retry_after: 8, times: 1 }]
  with_list(populate("a", 20, "b"), () => {
    process = start_command("{command} --parallel 1")
    wait_for(1m, () => Peers.refusals[0].times == 0)
    wait(1s)
    process.signal(:int)
    pressed_at = Clock.now()
    exit_code = process.wait_for_exit(1m) else panic("the run ends")
    check(CommandResult { exit_code, stdout: process.stdout() }, Clock.now() - pressed_at)
  })
}

test "Ctrl-C during a wait calls off a move that has changed nothing" {
  interrupt_wait_at(each(["GET"], ["name=b"], ["name=a"], ["PUT"]), (run, took) => {
    expect run.exit_code == 1 and run.stdout.count(interrupted) == 20 and took < 2s
    expect Peers.ended.is_empty() and Peers.pending.is_empty()
  })
}

test "Ctrl-C during a wait doesn't abandon a terminal that's cut off, or cut the wait short" {
  interrupt_wait_at(["PUT", "gold"], (run, took) => {
    expect run.exit_code == 1 and run.stdout.count(interrupted) == 19 and took >= 7s
    expect run.stdout.starts_with("A1 a -> b completed: id 1\n")
  })
}

type Few = Int where 0 <= it <= 30

test "whenever a run is stopped, just those who may be cut off already are seen to" (
  calls_before_wait: Few,
  half_seconds: Few,
  mishaps: List<Mishap>,
) {
  Peers.mishaps = mishaps
  Peers.refusals = [
    Refusal { words: [], status: 429, retry_after: 600, spared: calls_before_wait, times: 1 },
  ]
  with_list(["X,a,b,gold", "Y,a,c,gold", "Z,b,c,gold"], () => {
    process = start_command("{command} --parallel 2")
    wait_for(1m, () => not Peers.call_times.is_empty())
    wait(500ms * half_seconds)
    process.signal(:int)
    wait(50ms)  // A call that has been sent arrives by now.
    (at_risk, calls) = (copy Peers.at_risk, Peers.call_times.size)
    if at_risk.is_empty() {
      expect process.wait_for_exit(1s) == 1 and Peers.call_times.size == calls
    }

    exit_code = process.wait_for_exit(1h) else panic("the run ends")
    expect Peers.at_risk == at_risk
    expect_outages_reported(CommandResult { exit_code, stderr: process.stderr() })
    expect process.stdout().lines().size == 3
    for line in process.stdout().lines() {
      is_called_off = line.ends_with(interrupted.trim())
      if at_risk.has(line.cut(' ').0) {
        expect not is_called_off
      } else {
        expect is_called_off or (line.contains("skipped: ") and line.contains("status 422"))
      }
    }
  })
}

test "whatever stops the run, a deactivation that's being turned away isn't tried again" {
  cause = each(
    "too many terminals were stranded",
    "the API is unavailable: the API answered with status 403",
    "the log can't be written",
    "the output can't be written",
  )
  Peers.delay = 10s
  Peers.refusals = [Refusal { words: ["PUT", `"Y"`], status: 429, times: 15 }]
  if cause.contains("stranded") { Peers.network.dark_ports = ["a", "b"] }
  if cause.contains("API") {
    Peers.refusals.push(Refusal { words: ["PUT", "gold"], status: 403 })
  }

  with_list(["X,a,b,gold", "Y,a,c,gold"], () => {
    process = start_command("{command} --max-stranded 1")
    wait(5s)
    if cause.contains("log") { set_disk_fault(:full) }
    if cause.contains("output") { process.close_output() }
    _ = process.wait_for_exit(5m)
    set_disk_fault(:ok, optional: true)
    expect not Peers.at_risk.has("Y") and process.stderr().contains("stopped, since {cause}")
    expect (process.stdout() + log_text()).contains("not started, since {cause}")
  })
}

test "a resumed terminal is seen to after a stop, however long the API asks it to wait" {
  Peers.network.dark_ports = ["a", "b"]
  with_list(["X,a,b,gold"], () => {
    expect run_command(command).exit_code == 3
    Peers.network.dark_ports = []
    Peers.refusals = [Refusal { words: [], status: 429, retry_after: 600, times: 1 }]
    process = start_command(command)
    wait(1s)
    process.signal(:int)
    expect process.wait_for_exit(9m) is none and process.wait_for_exit(2m) == 1
    expect process.stdout() == "X a -> b completed: id 2\n"
  })
}

test "an outage that leaves no move to call off doesn't count as a stop" {
  Peers.mishaps = [:reply_lost, :reply_lost]
  Peers.delay = 0s
  with_list(["X,a,b,gold"], () => {
    expect run_command("{command} --patience 200ms").exit_code == 0
  })
}
