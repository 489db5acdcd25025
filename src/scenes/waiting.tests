// Scenes of moves that wait for room, and of what that costs.
import server/scenarios { Peers, run_command, start_command, wait_for }
import ../fake_api { Refusal }
import ../fake_network { network_of }
import ./helpers { command, interrupted, keep, populate, small_api, use_large_ports, with_list }

with scenarios
with Peers = small_api()

test "two ports with one free place between them trade their terminals" {
  Peers.network = network_of(["U a 1", "V a 2", "W a 3", "X b 1", "Y b 2"])
  with_list(["X,b,a,gold", "Y,b,a,gold", "U,a,b,gold", "V,a,b,gold", "W,a,b,gold"], () => {
    expect simulate(only: [], () => run_command(command)).exit_code == 0
    expect ["U", "V", "W", "X", "Y"].map(serial => Peers.network.places_of(serial)[0].port)
      == ["b", "b", "b", "a", "a"]
  })
}

test "two full ports can't trade, since neither terminal would have a place to go back to" {
  Peers.network = network_of(["X a 1", "Y b 1"])
  Peers.network.capacity = 1
  with_list(["X,a,b,gold", "Y,b,a,gold"], () => {
    expect run_command(command).stdout
      == "X a -> b skipped: no room on b\nY b -> a skipped: no room on a\n"
    expect Peers.ended.is_empty()
  })
}

test "rows to full ports aren't tried again whenever something happens elsewhere" {
  set_time_limit(120s)
  use_large_ports()
  Peers.delay = 0s
  (arguments, on_a, on_b, tally, most_calls) = each(
    (keep, 60, 60, "0 completed, 0 rolled back, 130 skipped", 650),
    (command, 64, 63, "126 completed, 0 rolled back, 10 skipped", 2000),
  )
  var rows = populate("a", on_a, "b").first_items(on_b) + populate("b", on_b, "a")
  Peers.network.capacities["x"] = 64
  for n in 0..10 {
    Peers.network.capacities["f{n}-"] = 64
    _ = populate("f{n}-", 64, "x")
    Peers.network.add("X{n} x {n + 1}")
    rows.push("X{n},x,f{n}-,gold")
  }

  with_list(rows, () => {
    expect run_command(arguments).stderr == "ponmove: {tally}, 0 stranded\n"
    expect Peers.call_times.size <= most_calls
  })
}

test "full ports are shifted along and back in seconds, whichever port's rows come first" {
  set_time_limit(120s)
  use_large_ports()
  Peers.delay = 500ms
  for n in 0..4 { Peers.network.capacities["p{n}-"] = 32 }
  var rows = List<Text>()
  for n in each([0, 1, 2], [2, 1, 0]) { rows.append(populate("p{n}-", 32, "p{n + 1}-")) }
  fast = "{each(command, keep)} --parallel 32 --rate 60000"
  with_list(rows, () => {
    before = Peers.network.summary()
    for arguments in [fast, "{fast} --undo"] {
      began = Clock.now()
      expect run_command(arguments).stderr
        == "ponmove: 96 completed, 0 rolled back, 0 skipped, 0 stranded\n"
      expect Clock.now() - began < 20s
    }

    expect Peers.network.summary() == before
  })
}

test "if a port that moves wait for can't be read, only the first of them is skipped for it" {
  Peers.network.capacities["b"] = 1
  Peers.refusals = [Refusal { words: ["name=b"], status: 404, spared: 3, times: 1 }]
  with_list(["X,a,b,gold", "Y,a,b,gold", "Z,b,c,gold"], () => {
    expect run_command("{command} --parallel 1").stdout == """
      Z b -> c completed: id 1
      X a -> b skipped: can't read port b: the API answered with status 404
      Y a -> b completed: id 1

      """
  })
}

test "Ctrl-C calls off the moves that wait for room, though their port hasn't changed" {
  Peers.network = network_of(["X a 1", "Y a 2", "Z b 1", "W c 1"])
  Peers.network.capacities = Map.of_pairs([("b", 1), ("d", 1), ("f", 0)])
  Peers.delay = 10s
  with_list(["X,a,f,gold", "Y,a,f,gold", "W,c,b,gold", "Z,b,d,gold"], () => {
    process = start_command(command)
    wait_for(2m, () => Peers.at_risk.has("W"))
    process.signal(:int)
    expect process.wait_for_exit(1m) == 1
    expect process.stdout()
      .ends_with("W c -> b completed: id 1\nX a -> f {interrupted}Y a -> f {interrupted}")
  })
}
