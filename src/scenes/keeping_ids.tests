// Scenes of runs with --keep-ids.
import server/scenarios { Peers, run_command, start_command, wait, write_file }
import ./helpers {
  command, interrupted, keep, kill_after, list_of, log_text, small_api, use_large_ports_with,
  with_list,
}

with scenarios
with Peers = small_api()

test "terminals keep their identifiers, and the same command line backs out" {
  use_large_ports_with(["T1 a 21", "T2 a 128", "T3 a 1", "Z b 5"])
  with_list(["T1,a,b,gold", "T2,a,b,gold", "T3,a,b,gold"], () => {
    before = Peers.network.summary()
    run = run_command("{keep} --parallel 1")
    expect run.exit_code == 0 and run.stdout == """
      T1 a -> b completed: id 21
      T2 a -> b completed: id 128
      T3 a -> b completed: id 1

      """
    expect Peers.network.summary() == "T1 b 21 gold, T2 b 128 gold, T3 b 1 gold, Z b 5 basic"
    expect run_command("{keep} --undo").exit_code == 0 and Peers.network.summary() == before
  })
}

test "with --undo, --keep-ids changes nothing" {
  use_large_ports_with(["T1 a 21", "T2 a 22"])
  with_list(["T1,a,b,gold", "T2,a,b,gold"], () => {
    expect run_command("{command} --parallel 1").exit_code == 0
    Peers.network.add("Z a 21")
    expect run_command("{keep} --undo --parallel 1").stdout
      == "T2 b -> a completed: id 22\nT1 b -> a completed: id 1, was 21\n"
  })
}

test "with --keep-ids, a failed move is rolled back, and one that's found done is left" {
  use_large_ports_with(["T1 a 21", "T2 a 22", "T3 b 9"])
  Peers.network.set_profile("T3", "gold")
  Peers.network.unpatched = [("T2", "b")]
  with_list(["T1,a,b,gold", "T2,a,b,gold", "T3,a,b,gold"], () => {
    run = run_command(keep)
    expect run.exit_code == 1
      and run.stdout.lines().sorted() == [
        "T1 a -> b completed: id 21",
        "T2 a -> b rolled back: activation failed: no light; back with id 22",
        "T3 a -> b completed: found on the new port with id 9",
      ]
    expect Peers.network.summary() == "T1 b 21 gold, T2 a 22 basic, T3 b 9 gold"
  })
}

test "nobody is cut off whose identifier the new port can't give, even with --one-way" {
  use_large_ports_with(["T1 a 5", "T2 a 200", "T3 a 7", "T4 c 7", "Z b 5"])
  with_list(["T1,a,b,gold", "T2,a,b,gold", "T3,a,b,gold", "T4,c,b,gold"], () => {
    run = run_command("{keep} {each("--parallel 1", "--parallel 8", "--one-way")}")
    expect run.exit_code == 1
      and run.stdout.lines().sorted() == [
        "T1 a -> b skipped: id 5 is taken on b by Z",
        "T2 a -> b skipped: id 200 is out of range on b",
        "T3 a -> b completed: id 7",
        "T4 c -> b skipped: id 7 is taken on b by T3",
      ]
    expect Peers.at_risk == Set.of(["T3"])
    expect run_command(command).exit_code == 0
  })
}

test "a move waits for an identifier that another move will give up, and holds nobody up" {
  use_large_ports_with(["T1 a 5", "T2 a 6", "T3 b 5"])
  Peers.network.capacities["b"] = each(2, 64)
  with_list(["T1,a,b,gold", "T2,a,b,gold", "T3,b,c,gold"], () => {
    before = Peers.network.summary()
    run = run_command("{keep} --parallel {each(1, 8)}")
    expect run.exit_code == 0 and run.stdout.ends_with("T1 a -> b completed: id 5\n")
    expect Peers.network.summary() == "T1 b 5 gold, T2 b 6 gold, T3 c 5 gold"
    expect run_command("{keep} --undo").exit_code == 0 and Peers.network.summary() == before
  })
}

test "an identifier that was held for a move that failed goes to the next that wants it" {
  use_large_ports_with(["T1 a 5", "T2 c 5"])
  Peers.network.unpatched = [("T1", "b")]
  with_list(["T1,a,b,gold", "T2,c,b,gold"], () => {
    expect run_command(keep).stdout == """
      T1 a -> b rolled back: activation failed: no light; back with id 5
      T2 c -> b completed: id 5

      """
  })
}

test "a move stops waiting for its identifier if the holder fails, has no room or waits for it" {
  use_large_ports_with(["T1 a 5", "T2 b 5"])
  (target, capacity, line) = each(
    ("c", 64, "T2 b -> c rolled back: activation failed: no light; back with id 5"),
    ("c", 0, "T2 b -> c skipped: no room on c"),
    ("a", 64, "T2 b -> a skipped: id 5 is taken on a by T1"),
  )
  Peers.network.capacities["c"] = capacity
  Peers.network.dark_ports = ["c"]
  with_list(["T1,a,b,gold", "T2,b,{target},gold"], () => {
    run = run_command(keep)
    expect run.exit_code == 1
    expect run.stdout.lines().sorted() == ["T1 a -> b skipped: id 5 is taken on b by T2", line]
    expect Peers.network.summary() == "T1 a 5 basic, T2 b 5 basic"
  })
}

test "Ctrl-C calls off a move that's waiting for its identifier" {
  use_large_ports_with(["T1 a 5", "T2 b 5"])
  Peers.delay = 10s
  with_list(["T1,a,b,gold", "T2,b,c,gold"], () => {
    process = start_command(keep)
    wait(5s)
    process.signal(:int)
    expect process.wait_for_exit(1m) == 1
    expect process.stdout() == "T2 b -> c completed: id 5\nT1 a -> b {interrupted}"
  })
}

test "--keep-ids covers an interrupted move, and leaves a completed one as it is" {
  use_large_ports_with(["T1 a 21", "T2 a 22"])
  Peers.delay = 5s  // The kill comes while the last operation is pending.
  (operations, detail, id) = each((3, "id 22", 22), (4, "found on the new port with id 2", 2))
  with_list(["T1,a,b,gold", "T2,a,b,gold"], () => {
    kill_after(operations, "{command} --parallel 1")
    run = run_command(keep)
    expect run.exit_code == 0
    expect run.stdout == "T2 a -> b completed: {detail}\nT1 a -> b completed: in an earlier run\n"
    expect Peers.network.summary() == "T1 b 1 gold, T2 b {id} gold"
  })
}

test "--keep-ids isn't remembered for a rerun" {
  use_large_ports_with(["T1 a 21"])
  with_list(["T1,a,b,gold"], () => {
    kill_after(1, keep)
    expect run_command(command).stdout == "T1 a -> b completed: id 1\n"
  })
}

test "a stranded terminal keeps the identifier that it had, not one that a rollback tried" {
  use_large_ports_with(["T1 a 21"])
  Peers.network.dark_ports = ["a", "b"]
  with_list(["T1,a,b,gold"], () => {
    expect run_command(command).exit_code == 3
    Peers.network.add("Z a 21")
    expect run_command(each(command, keep)).exit_code == 3 and log_text().contains(`"old_id":1,`)
    write_file("list.csv", list_of(["t1,a,c,gold"]))
    expect run_command(keep).stdout == "T1 a -> c completed: id 21\n"
  })
}

test "an interrupted move whose identifier is taken goes back, and is then tried afresh" {
  use_large_ports_with(["T1 a 21", "T2 b 21"])
  with_list(["T1,a,b,gold", "T2,b,c,gold"], () => {
    kill_after(1, "{command} --parallel 1")
    run = run_command(keep)
    expect run.exit_code == 0 and run.stdout == """
      T1 a -> b rolled back: activation failed: no room on b for id 21; back with id 21
      T2 b -> c completed: id 21
      T1 a -> b completed: id 21

      """
  })
}

test "with --keep-ids, a terminal that goes back renumbered is left until the next run" {
  use_large_ports_with(["T1 a 21"])
  with_list(["T1,a,b,gold"], () => {
    kill_after(1, keep)
    for terminal in ["Y a 21", "Z b 21"] { Peers.network.add(terminal) }
    operations = Peers.ended.size
    run = run_command(keep)
    expect run.exit_code == 1
      and run.stdout
        == "T1 a -> b rolled back: activation failed: no room on b for id 21; back with id 1\n"

    // Two operations of the killed run were canceled, and the only new one is the rollback.
    expect Peers.ended.size == operations + 3
    expect run_command(keep).stdout == "T1 a -> b completed: id 1\n"
  })
}

test "interrupted moves that were given each other's identifiers end up with their own" {
  use_large_ports_with(["T1 a 2", "T2 a 1"])
  with_list(["T1,a,b,gold", "T2,a,b,gold"], () => {
    kill_after(2, command)
    expect Peers.network.summary() == ""
    expect run_command("{keep} --parallel {each(1, 8)}").exit_code == 0
    expect Peers.network.summary() == "T1 b 2 gold, T2 b 1 gold"
  })
}

test "a terminal that can neither keep its identifier nor go back is stranded, and says so" {
  use_large_ports_with(["T1 a 21", "Z b 21"])
  Peers.network.dark_ports = ["a"]
  with_list(["T1,a,b,gold"], () => {
    kill_after(1, command)
    run = run_command(keep)
    expect run.exit_code == 3
      and run.stdout
        == "T1 a -> b stranded: activation failed: no room on b for id 21; rollback failed: no light\n"
    expect run_command(command).stdout == "T1 a -> b completed: id 1\n"
  })
}
