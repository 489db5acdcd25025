// Scenes of the way back, and of --one-way, which waives it.
import server/scenarios { Peers, run_command, write_file }
import ../fake_api { Refusal }
import ./helpers { command, list_of, populate, small_api, use_large_ports, with_list }

with scenarios
with Peers = small_api()

test "nobody is cut off from a port that's overfull or can't be read" {
  use_large_ports()
  Peers.network.capacities["a"] = 32
  Peers.network.dark_ports = ["b"]
  (count, why) = each(
    (36, "port a is over its capacity of 32"),
    (32, "can't read port a: the API answered with status 404"),
  )
  if count == 32 {
    Peers.refusals = [Refusal { words: ["name=a"], status: 404 }]
  }

  with_list(populate("a", count, "b"), () => {
    run = run_command(command)
    expect run.exit_code == 1 and Peers.ended.is_empty() and Peers.pending.is_empty()
    expect run.stdout.count("skipped: no way back: {why}; --one-way moves it anyway\n") == count
  })
}

test "a port that's exactly full is a way back" {
  use_large_ports()
  Peers.network.capacities["a"] = 32
  Peers.network.dark_ports = ["b"]
  with_list(populate("a", 32, "b"), () => {
    before = Peers.network.summary()
    expect run_command(command).stderr
      == "ponmove: 0 completed, 32 rolled back, 0 skipped, 0 stranded\n"
    expect Peers.network.summary() == before
  })
}

test "a port that's exactly full is a way back while other moves come and go" {
  use_large_ports()
  Peers.network.capacity = 32
  rows = populate("a", 32, "b").first_items(30) + populate("b", 31, "a").first_items(30)
  with_list(rows, () => {
    expect run_command(command).stderr
      == "ponmove: 60 completed, 0 rolled back, 0 skipped, 0 stranded\n"
  })
}

test "--one-way empties an overfull port, until the rest have a way back" {
  use_large_ports()
  Peers.network.capacities["a"] = 32
  rows = populate("a", 36, "b")
  with_list(rows.first_items(4), () => {
    expect run_command("{command} --one-way").stderr
      == "ponmove: 4 completed, 0 rolled back, 0 skipped, 0 stranded\n"
    write_file("list.csv", list_of(rows))
    run = run_command(command)
    expect run.exit_code == 0 and run.stdout.count(" completed: ") == 36
  })
}

test "with --one-way a failed move is stranded, and a rerun sees to it without the option" {
  Peers.network.capacities["a"] = 1
  Peers.network.dark_ports = ["b"]
  with_list(["X,a,b,gold"], () => {
    expect run_command("{command} --one-way").stdout
      == "X a -> b stranded: activation failed: no light; rollback failed: no room on a\n"
    Peers.network.dark_ports = []
    expect run_command("{command} {each("", "--one-way")}".trim()).stdout
      == "X a -> b completed: id 2\n"
  })
}
