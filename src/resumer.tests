import ./journal { Ending }
import ./move_samples { GoodDisk, small_network, untouched, x_to_b, y_back }
import ./mover { carry_out }
import ./slots { Ledger }

with Olt = small_network(), Slots = Ledger.new(), Journal = GoodDisk {}

const w_to_b = Move { ..x_to_b, serial: "W" }  // W is on no port.

const w_attempt = Attempt {
  move: w_to_b,
  key: "k",
  way_back_id: 3,
  old_profile: "basic",
  new_id: 4,
}

test "a terminal on no port goes on to the port that the list now gives" {
  Olt.settle.answer_next(:ok(:done))
  w_to_c = Move { ..w_to_b, new_port: "c" }
  expect resume(w_attempt, w_to_c)
    == Resumed { move: w_to_c, outcome: Outcome { ending: :completed, detail: "id 1" } }
  expect Olt.settle.calls.map(call => call.args.operation)
    == ["k-deactivate", "k-activate-0", "k-rollback-0"]
  expect Olt.activate.calls.map(call => call.args.operation) == ["k-activate-1"]
}

test "a terminal on no port goes back if it's no longer listed from its old port" {
  Olt.settle.answer_next(:ok(:done))
  expect resume(w_attempt, each(none, Move { ..w_to_b, old_port: "c" })).outcome.ending
    == :rolled_back
  expect Olt.summary() == "W a 3 basic, {untouched}"
}

test "a terminal on no port goes back if its deactivation was never confirmed" {
  expect resume(w_attempt, w_to_b).outcome.ending == :rolled_back
  expect Olt.summary() == "W a 3 basic, {untouched}"
}

test "a terminal whose old identifier is taken goes back with another, which is logged first" {
  Olt.add("U a 3")
  expect resume(w_attempt, none).outcome.ending == :rolled_back
  expect Journal.start.calls.map(call => call.args.attempt.way_back_id) == [3, 1]
  expect Olt.activate.calls.map(call => (call.args.operation, call.args.place.id))
    == [("k-rollback-1", 1)]
}

test "a terminal on no port stays stranded while the log can't be written" {
  Journal.start.answer_next(:failed)
  expect resume(w_attempt, w_to_b)
    == Resumed { move: w_to_b, outcome: stranded(journal.write_failed) }
  expect Olt.activate never called
}

test "a round that can't be added to strands just that terminal" {
  expect resume(Attempt { ..w_attempt, round: 1 << 56 }, w_to_b).outcome.ending == :stranded
  expect Olt.activate never called
}

test "a terminal that someone has put on a port by hand is left there" {
  Olt.settle.answer_next(:ok(:done))
  (terminal, ending) = each(("W a 1", Ending.rolled_back), ("W c 1", Ending.skipped))
  Olt.add(terminal)
  expect resume(w_attempt, w_to_b).outcome.ending == ending
  expect Olt.activate never called
}

test "a terminal that was put back with another profile doesn't count as rolled back" {
  Olt.settle.answer_next(:ok(:done))
  Olt.add("W a 1")
  expect resume(Attempt { ..w_attempt, old_profile: "silver" }, w_to_b).outcome
    == skipped("back on the old port, but with the profile basic")
  expect Olt.activate never called
}

test "while an operation may still take effect, the terminal is left alone and keeps its places" {
  for _ in 0..each(0..3) { Olt.settle.answer_next(:ok(:done)) }
  Olt.settle.answer_next(:ok(:unknown("no reply")))
  hold_places(Attempt { ..w_attempt, new_id: 2 })
  expect resume(w_attempt, w_to_b).outcome.ending == :stranded
  expect Olt.activate never called
  expect carry_out(x_to_b).detail == "id 3"
}

test "of two stranded terminals that want a port's last place, one gets it" {
  Olt.add("U a 1")
  attempts = [
    w_attempt,
    Attempt { ..w_attempt, move: Move { ..w_to_b, serial: "V" }, way_back_id: 4 },
  ]
  for attempt in attempts { hold_places(attempt) }
  expect attempts.map(attempt => resume(attempt, none).outcome.ending) == [:stranded, :rolled_back]
}

test "a place that a stranded terminal gave up doesn't keep another from going back in a rerun" {
  Olt.capacity = 2
  Olt.activate.answer_next(:ok(:failed("no light")))
  Olt.activate.answer_next(:ok(:unknown("no reply")))
  expect carry_out(x_to_b).ending == :stranded
  logged = Journal.start.calls[Journal.start.calls.size - 1].args.attempt

  Olt.add("W c 1")
  expect carry_out(Move { ..w_to_b, old_port: "c" }).ending == :completed

  Olt.dark_ports = ["c"]
  with Slots = Ledger.new() {
    hold_places(logged)
    Olt.settle.answer_next(:ok(:unknown("no reply")))
    expect resume(logged, x_to_b).outcome.ending == :stranded
    expect carry_out(Move { ..x_to_b, serial: "Y", old_port: "b", new_port: "c" }).ending
      == :rolled_back
  }
}

// ## Undoing

test "a move that's found done is someone else's if it never left, or had gone back" {
  (was_deactivated, was_rolled_back, terminal, by_others) = each(
    (true, false, "W b 2", false),
    (true, true, "W b 4", true),
    (false, false, "W b 2", true),
    (false, false, "W b 4", false),
  )
  for is_done in [was_deactivated, false, was_rolled_back] {
    Olt.settle.answer_next(:ok(if is_done { :done } else { :failed("canceled") }))
  }

  Olt.add(terminal)
  Olt.set_profile("W", "gold")
  outcome = resume(w_attempt, none).outcome
  expect outcome.ending == :completed and outcome.by_others == by_others
}

const w_back = Move { ..y_back, serial: "W" }

test "an unfinished undo carries on only if it's listed, and a move never does for an undo" {
  forward = Move { ..w_back, undo: none }
  (begun, listed, place): (Move, Move?, Str) = each(
    (w_back, w_back, "W a 3 business"),
    (w_back, none, "W b 2 basic"),
    (w_back, forward, "W b 2 basic"),
    (w_back, Move { ..w_back, new_port: "c" }, "W b 2 basic"),
    (w_back, Move { ..w_back, undo: :nothing }, "W b 2 basic"),
    (forward, w_back, "W b 2 basic"),
  )
  Olt.settle.answer_next(:ok(:done))
  _ = resume(Attempt { ..w_attempt, move: begun, way_back_id: 2, new_id: none }, listed)
  expect Olt.summary() == "{place}, {untouched}"
}
