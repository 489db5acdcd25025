// Scenes of runs with --undo.
import server/scenarios { Peers, run_command, start_command, wait, write_file }
import ../fake_api { Refusal }
import ./helpers {
  command, interrupted, kill_after, list_of, log_text, populate, run_row, small_api, undo,
  untouched, use_large_ports, use_large_ports_with, with_list,
}

with scenarios
with Peers = small_api()

fn expect_undone(row: Str, line: Str) {
  run = run_row(row, undo)
  expect run.stdout == "{line}\n" and run.exit_code == 0
}

// Replaces the text of a line's member with an ellipsis, if it has that member.
fn masked(line: Str, member: Str) -> Text {
  opening = "\"{member}\":\""
  (before, some(rest)) = line.cut_text(opening) else return line
  "{before}{opening}…\"{rest.cut('"').1 else ""}"
}

test "an undo restores each terminal, latest first, and the moves can be made and undone again" {
  use_large_ports_with(["T1 a 21", "T2 a 22", "T3 a 23"])
  Peers.network.set_profile("T2", "business")
  with_list(["T1,a,b,gold", "T2,a,b,gold", "T3,a,b,gold"], () => {
    expect run_command("{command} --parallel 1").exit_code == 0
    run = run_command("{undo} --parallel 1")
    expect run.exit_code == 0 and run.stdout == """
      T3 b -> a completed: id 23
      T2 b -> a completed: id 22
      T1 b -> a completed: id 21

      """
    expect Peers.network.summary() == "T1 a 21 basic, T2 a 22 business, T3 a 23 basic"

    calls = Peers.call_times.size
    again = run_command("{undo} --parallel 1")
    expect again.exit_code == 0 and again.stdout.count("b -> a completed: in an earlier run\n") == 3
    expect Peers.call_times.size == calls

    expect run_command("{command} --parallel 1").exit_code == 0
    expect Peers.network.summary() == "T1 b 1 gold, T2 b 2 gold, T3 b 3 gold"
    write_file("list.csv", list_of(["{each("T2", "t2")},a,b,silver"]))
    expect run_command("{undo} --parallel 1").stdout == "T2 b -> a completed: id 22\n"
    expect Peers.network.summary() == "T1 b 1 gold, T2 a 22 business, T3 b 3 gold"
  })
}

test "an undo touches only what's as the migration left it, and spares the others' identifiers" {
  use_large_ports_with(["T1 a 1", "T2 a 22", "T3 a 23", "T4 a 24", "T5 b 9"])
  Peers.network.set_profile("T5", "gold")
  Peers.network.unpatched = [("T4", "b")]
  with_list(["T1,a,b,gold", "T2,a,b,gold", "T3,a,b,gold", "T4,a,b,gold", "T5,a,b,gold"], () => {
    expect run_command("{command} --parallel 1").stderr
      == "ponmove: 4 completed, 1 rolled back, 0 skipped, 0 stranded\n"
    Peers.network.add("Z a 22")
    Peers.network.set_profile("T3", "silver")
    Peers.at_risk = Set()
    run = run_command("{undo} --parallel {each(1, 8)}")
    expect run.exit_code == 1 and Peers.at_risk == Set.of(["T1", "T2"])
    expect run.stdout.lines().sorted() == [
      "T1 b -> a completed: id 1",
      "T2 b -> a completed: id 2, was 22",
      "T3 b -> a skipped: on the new port, but with the profile silver",
      "T4 b -> a completed: found on the old port with id 24",
      "T5 b -> a skipped: nothing to undo: the log has no such move to take back; registered on b",
    ]
  })
}

test "an identifier is spared for an undo that failed, but not for one that was skipped" {
  use_large_ports_with(["T1 a 200", "T2 a 1"])
  is_skipped = each(true, false)
  with_list(["T1,a,b,gold", "T2,a,b,gold"], () => {
    expect run_command("{command} --parallel 1").exit_code == 0
    if is_skipped { Peers.network.set_profile("T2", "silver") }
    Peers.network.unpatched = [("T2", "a")]
    expect run_command("{undo} --parallel 1").stdout
      .ends_with("T1 b -> a completed: id {if is_skipped { 1 } else { 2 }}, was 200\n")
  })
}

test "a way back that stood in for an identifier out of range stays its owner's" {
  use_large_ports_with(["T1 a 1", "T2 a 200"])
  with_list(["T1,a,b,gold", "T2,a,b,gold"], () => {
    expect run_command("{command} --parallel 1").exit_code == 0
    expect run_command("{undo} --parallel 1").stdout
      == "T2 b -> a completed: id 2, was 200\nT1 b -> a completed: id 1\n"
  })
}

test "an undo that fails is rolled back, and can be tried again" {
  use_large_ports_with(["T1 a 21"])
  with_list(["T1,a,b,gold"], () => {
    expect run_command(command).exit_code == 0
    Peers.network.dark_ports = ["a"]
    run = run_command(undo)
    expect run.exit_code == 1 and run.stdout.starts_with("T1 b -> a rolled back: ")
    expect Peers.network.summary() == "T1 b 1 gold"

    Peers.network.dark_ports = []
    expect run_command(undo).exit_code == 0 and Peers.network.summary() == "T1 a 21 basic"
  })
}

test "an undo needs a way back, unless it's --one-way" {
  with_list(["X,a,b,gold"], () => {
    expect run_command(command).exit_code == 0
    Peers.network.capacities["b"] = 1
    expect run_command(undo).stdout.starts_with("X b -> a skipped: no way back: port b is over")
    expect run_command("{undo} --one-way").exit_code == 0 and Peers.network.summary() == untouched
  })
}

// ## Undos that wait for each other

test "full ports that traded terminals get them all back, however many go at once" {
  set_time_limit(120s)
  use_large_ports()
  Peers.network.capacity = 32
  first_id = each(1, 65)
  (from_a, from_b) = (populate("a", 32, "b", first_id), populate("b", 32, "a", first_id))
  rows = ["B{first_id},b,c,gold"] + from_a.first_items(30) + from_b.last_items(30)
  parallel = each(1, 8, 64)
  with_list(rows, () => {
    before = Peers.network.summary()
    for arguments in [command, undo] {
      run = run_command("{arguments} --parallel {parallel}")
      expect run.exit_code == 0 and run.stdout.count(" completed: ") == 61
    }

    expect Peers.network.summary() == before
  })
}

test "full ports get back what they traded, though the move that made room was redone last" {
  use_large_ports_with(["U a 65", "W a 66", "X b 65", "V b 66"])
  Peers.network.capacity = 2
  with_list(["X,b,c,gold", "U,a,b,gold", "V,b,a,gold"], () => {
    before = Peers.network.summary()
    write_file("one.csv", list_of(["X,b,c,gold"]))
    for arguments in [
      command,
      "one.csv --log log --undo",
      command,
      "{undo} --parallel {each(1, 8)}",
    ] {
      expect run_command(arguments).exit_code == 0
    }

    expect Peers.network.summary() == before
  })
}

test "a port that was overfull takes back as many as it may, each with its identifier" {
  use_large_ports()
  Peers.network.capacities["a"] = 32
  with_list(populate("a", 36, "b"), () => {
    expect run_command("{command} --one-way").exit_code == 0
    run = run_command(undo)
    expect run.exit_code == 1 and run.stdout.count("skipped: no room on a\n") == 4
    expect run.stdout.count(" completed: ") == 32 and Peers.network.port("b")?.onus.size == 4
    expect Peers.network.port("a")?.onus.all(onu => onu.serial == "A{onu.id}") == true
  })
}

test "a chain of waits for identifiers doesn't cost calls for each pass over it" {
  use_large_ports()
  (from_a, from_b) = (populate("a", 10, "b"), populate("b", 10, "a"))
  var rows = List<Text>()
  for i in 0..10 { rows.extend([copy from_a[i], copy from_b[i]]) }
  with_list(rows, () => {
    before = Peers.network.summary()
    expect run_command("{command} --parallel 1").exit_code == 0
    calls = Peers.call_times.size
    expect run_command(undo).exit_code == 0 and Peers.network.summary() == before
    expect Peers.call_times.size - calls <= calls + 2 * 20
  })
}

test "of two undos that wait for each other's identifier, only one has to take another" {
  use_large_ports_with(["T1 a 5", "T2 b 6"])
  with_list(["T1,a,b,gold", "T2,b,a,gold"], () => {
    expect run_command("{command} --parallel 1").exit_code == 0
    Peers.network.set_id("T1", 6)
    Peers.network.set_id("T2", 5)
    expect run_command(undo).stdout
      == "T2 a -> b completed: id 1, was 6\nT1 b -> a completed: id 5\n"
  })
}

test "an undo waits for one that must take another identifier, but not for one with no room" {
  use_large_ports_with(["T1 c 7", "T2 b 6", "T3 a 5"])
  with_list(["T1,c,b,gold", "T2,b,a,gold", "T3,a,b,gold"], () => {
    expect run_command("{command} --parallel 1").exit_code == 0
    Peers.network.set_id("T1", 6)
    Peers.network.set_id("T2", 5)
    Peers.network.capacities["c"] = 0
    expect run_command(undo).stdout == """
      T2 a -> b completed: id 1, was 6
      T3 b -> a completed: id 5
      T1 b -> c skipped: no room on c

      """
  })
}

test "Ctrl-C calls off the undos that are waiting, and a rerun finishes them" {
  use_large_ports_with(["T1 a 1", "T2 b 1", "T3 a 2"])
  with_list(["T1,a,b,gold", "T2,b,a,gold", "T3,a,b,gold"], () => {
    before = Peers.network.summary()
    expect run_command("{command} --parallel 1").exit_code == 0
    Peers.delay = 10s
    process = start_command(undo)
    wait(5s)
    process.signal(:int)
    expect process.wait_for_exit(1m) == 1 and process.stdout().count(interrupted) == 2
    expect run_command(undo).exit_code == 0 and Peers.network.summary() == before
  })
}

// ## Logs with several runs

test "lists that share a log are undone one by one, and an undo is never itself undone" {
  with_list(["X,a,b,gold"], () => {
    write_file("onward.csv", list_of(["X,b,c,silver"]))
    write_file("swapped.csv", list_of(["X,b,a,basic"]))
    expect run_command(command).exit_code == 0
      and run_command("onward.csv --log log").exit_code == 0
    expect run_command(undo).stdout == "X b -> a skipped: registered on c\n"
    expect run_command("onward.csv --log log --undo").stdout == "X c -> b completed: id 2\n"
    expect run_command(undo).stdout == "X b -> a completed: id 1\n"
    expect run_command("onward.csv --log log --undo").stdout
      == "X c -> b skipped: nothing to undo: the log has no such move to take back; registered on a\n"
    expect run_command("swapped.csv --log log --undo").stdout
      .starts_with("X a -> b skipped: nothing to undo: ")
    expect Peers.network.summary() == untouched
  })
}

test "a move that was made twice is undone twice" {
  use_large_ports_with(["T1 a 21"])
  (out, back) = ("T1,a,b,gold", "T1,b,a,silver")
  with_list([], () => {
    for row in [out, back, out] { expect run_row(row, command).exit_code == 0 }
    expect_undone(out, "T1 b -> a completed: id 1")

    calls = Peers.call_times.size
    expect_undone(out, "T1 b -> a completed: in an earlier run")
    expect Peers.call_times.size == calls

    expect_undone(back, "T1 a -> b completed: id 1")
    expect_undone(out, "T1 b -> a completed: id 21")
    expect Peers.network.summary() == "T1 a 21 basic"
  })
}

test "a completed undo is checked again once its terminal has been moved elsewhere" {
  use_large_ports_with(["T1 a 21"])
  (to_b, to_c) = ("T1,a,b,gold", "T1,a,c,gold")
  with_list([], () => {
    expect run_row(to_b, command).exit_code == 0
    expect_undone(to_b, "T1 b -> a completed: id 21")
    expect run_row(to_c, command).exit_code == 0

    run = run_row(to_b, undo)
    expect run.exit_code == 1 and run.stdout.starts_with("T1 b -> a skipped: nothing to undo: ")
    expect Peers.network.summary() == "T1 c 1 gold"

    expect_undone(to_c, "T1 c -> a completed: id 21")
    expect_undone(to_b, "T1 b -> a completed: found on the old port with id 21")
  })
}

test "a row that had nothing to undo counts as the latest undo, once it's found done" {
  use_large_ports_with(["T1 a 21"])
  (to_b, to_c) = ("T1,a,b,gold", "T1,a,c,gold")
  with_list([], () => {
    expect run_row(to_b, command).exit_code == 0
    expect_undone(to_b, "T1 b -> a completed: id 21")
    expect_undone(to_c, "T1 c -> a completed: found on the old port with id 21")

    calls = Peers.call_times.size
    expect_undone(to_c, "T1 c -> a completed: in an earlier run")
    expect Peers.call_times.size == calls

    expect_undone(to_b, "T1 b -> a completed: found on the old port with id 21")
  })
}

test "the log of a move and its undo has exactly these lines, apart from times and keys" {
  use_large_ports_with(["T1 A 200"])
  Peers.network.capacities = Map.of_pairs([("A", 64), ("B", 64)])
  with_list(["T1,A,B,gold"], () => {
    expect run_command(command).exit_code == 0
    expect_undone("T1,A,B,gold", "T1 B -> A completed: id 1, was 200")

    out = `"move":{"serial":"T1","old_port":"A","new_port":"B","profile":"gold"}`
    back = `"move":{"serial":"T1","old_port":"B","new_port":"A","profile":"basic",`
      + `"undo":{"restore":{"id":200,"given_profile":"gold"}}}`
    started = `{"event":"started","at":"…","attempt":{`
    ended = `{"event":"ended","at":"…","outcome":"completed",`
    expect log_text().lines().map(line => masked(masked(line, "at"), "key")) == [
      started
        + out
        + `,"key":"…","round":0,"old_id":1,"old_profile":"basic","new_id":1,`
        + `"unusable_id":200}}`,
      ended + out + `,"detail":"id 1"}`,
      started + back + `,"key":"…","round":0,"old_id":1,"old_profile":"gold","new_id":1}}`,
      ended + back + `,"detail":"id 1, was 200"}`,
    ]
  })
}

// ## Interrupted moves and undos

test "with --undo, an interrupted move goes back and never onward, or is undone if it arrived" {
  use_large_ports_with(["T1 a 21"])
  (operations, lines) = each(
    (
      1,
      [
        "a -> b rolled back: an earlier run left it on no port; back with id 21",
        "b -> a completed: found on the old port with id 21",
      ],
    ),
    (2, ["a -> b completed: found on the new port with id 1", "b -> a completed: id 21"]),
  )
  with_list(["T1,a,b,gold"], () => {
    kill_after(operations, command)
    Peers.refusals = [Refusal { words: ["PUT", `"activate"`, `"b"`], status: 422, times: 1 }]
    run = run_command(undo)
    expect run.exit_code == 0 and run.stdout == "T1 {lines[0]}\nT1 {lines[1]}\n"
    expect Peers.network.summary() == "T1 a 21 basic" and Peers.refusals[0].times == 1
  })
}

test "an interrupted move isn't undone if it was someone else who then made it" {
  Peers.refusals = [Refusal { words: ["PUT"], status: 429, retry_after: 60, times: 1 }]
  with_list(["X,a,b,gold"], () => {
    process = start_command(command)
    wait(10s)
    process.signal(:kill)
    _ = process.wait_for_exit(1s)
    expect Peers.network.switch_off("X", "a") == :done
    Peers.network.add("X b 4")
    Peers.network.set_profile("X", "gold")
    for _ in 0..2 {
      expect run_command(undo).stdout.contains("X b -> a skipped: nothing to undo: ")
    }

    expect Peers.at_risk.is_empty()
  })
}

test "an interrupted undo carries on with --undo" {
  use_large_ports_with(["T1 a 21"])
  (operations, detail) = each((1, "id 21"), (2, "found on the old port with id 21"))
  with_list(["T1,a,b,gold"], () => {
    expect run_command(command).exit_code == 0
    kill_after(operations, undo)
    expect run_command(undo).stdout == "T1 b -> a completed: {detail}\n"
    expect Peers.network.summary() == "T1 a 21 basic"
  })
}

test "the move before an interrupted undo can be undone in the run that finds that undo done" {
  use_large_ports_with(["T1 a 21"])
  (out, back) = ("T1,a,b,gold", "T1,b,a,silver")
  with_list([], () => {
    for row in [out, back, out] { expect run_row(row, command).exit_code == 0 }
    expect_undone(out, "T1 b -> a completed: id 1")
    write_file("list.csv", list_of([back]))
    kill_after(2, undo)
    expect run_row(out, undo).stdout
      == "T1 a -> b completed: found on the old port with id 1\nT1 b -> a completed: id 21\n"
  })
}

test "without --undo, an interrupted undo leaves the terminal moved, and it can be undone later" {
  use_large_ports_with(["T1 a 21"])
  with_list(["T1,a,b,gold"], () => {
    expect run_command(command).exit_code == 0
    kill_after(each(1, 2), undo)
    expect run_command(command).exit_code == 0 and Peers.network.summary() == "T1 b 1 gold"
    expect run_command(undo).exit_code == 0 and Peers.network.summary() == "T1 a 21 basic"
  })
}
