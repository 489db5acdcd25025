import tasks
import ./journal { Ending }
import ./move_samples { GoodDisk, small_network, untouched, x_to_b, y_back }
import ./olt { Place, Verdict }
import ./slots { Ledger, Onu, Port }

with Olt = small_network(), Slots = Ledger.new(), Journal = GoodDisk {}

fn port_b(ids: [OnuId]) -> Olt.read_port {
  onus = ids.map(id => Onu { serial: "other {id}", id })
  :found(Port { name: "b", capacity: 3, first_id: 1, last_id: 4, onus })
}

test "a terminal moves, and gets a free identifier and its new profile" {
  expect carry_out(x_to_b) == Outcome { ending: :completed, detail: "id 2" }
  expect Olt.summary() == "X b 2 gold, Y b 1 basic"
  expect carry_out(x_to_b).detail == "found on the new port with id 2"
  expect Olt.deactivate.calls.size == 1
}

test "a terminal that isn't on its old port is left alone" {
  expect carry_out(Move { ..x_to_b, serial: "Z" }) == skipped("not registered on any port")
  expect carry_out(Move { ..x_to_b, serial: "Y" })
    == skipped("already on the new port, but with the profile basic")
  expect carry_out(Move { ..x_to_b, old_port: "c" }) == skipped("registered on a")
  Olt.add("X c 1")
  expect carry_out(x_to_b) == skipped("registered on a and c")
  expect Olt.deactivate never called
}

test "nothing is deactivated without room, a known port and a log" {
  Olt.read_port.answer_next(port_b([1, 2, 3]))
  expect carry_out(x_to_b) fails Wait { holder: none, .. }
  expect carry_out(Move { ..x_to_b, new_port: "z" }) fails olt.Problem.unreadable(_)
  Olt.read_port.answer_next(port_b([]))
  expect carry_out(Move { ..x_to_b, new_port: "B" }) fails olt.Problem.unreadable(_)
  Journal.start.answer_next(:failed)
  expect carry_out(x_to_b) == skipped(journal.write_failed)
  expect Olt.deactivate never called
}

test "a move with no way back gives up its new place, and says why" {
  Olt.capacities["b"] = 2
  Olt.last_id = 2
  Olt.add("U a 1")
  Olt.add("W a 7")
  expect carry_out(Move { ..x_to_b, serial: "W" })
    == skipped(outcomes.no_way_back("port a has no identifier in range for it"))

  // A place that's held counts against the capacity too.
  Slots.hold("a", "in doubt", 3)
  expect carry_out(x_to_b) == skipped(outcomes.no_way_back("port a is over its capacity of 3"))
  expect Olt.deactivate never called and Journal.start never called and offered_on("b") == 2
}

test "a terminal whose identifier is out of range has another kept for it, and logged" {
  Olt.capacity = 4
  Olt.last_id = 2
  Olt.add("V a 7")
  Olt.add("W a 8")
  Olt.activate.answer_next(:ok(:unknown("no reply")))
  expect carry_out(Move { ..x_to_b, serial: "W" }).ending == :stranded
  expect Olt.deactivate.calls[0].args.place.id == 8
  expect Journal.start.calls[0].args.attempt.way_back_id == 1
  expect Journal.start.calls[0].args.attempt.unusable_id == 8
  expect carry_out(Move { ..x_to_b, serial: "V", new_port: "c" })
    == skipped(outcomes.no_way_back("port a has no identifier in range for it"))
}

test "the log has the identifier that a terminal had, even if it's shared or held for another" {
  match each(0..3) {
    0 => Olt.add("U a 2")
    1 => Slots.hold("a", "in doubt", 2)
    else => {}
  }

  expect carry_out(x_to_b, Policy { one_way: each(false, true) }).ending == :completed
  logged = Journal.start.calls[0].args.attempt
  expect (logged.unusable_id else logged.way_back_id) == 2
}

test "a refused deactivation skips the move" {
  Olt.deactivate.answer_next(:ok(each(:failed("locked"), :not_started("locked"))))
  expect carry_out(x_to_b) == skipped("deactivation failed: locked")
  expect Olt.summary() == untouched
}

test "a terminal that's gone after a refused deactivation is stranded" {
  Olt.locate.answer_next(:found(Olt.places_of("X")))
  Olt.locate.answer_next(:found([]))
  Olt.deactivate.answer_next(:ok(each(:failed("not registered"), :not_started("status 404"))))
  expect carry_out(x_to_b).ending == :stranded
  expect Olt.activate never called
}

test "a failed deactivation that can't be checked is stranded, unless no try got through" {
  (verdict, ending) = each(
    (Verdict.failed("locked"), Ending.stranded),
    (Verdict.not_started("status 409"), Ending.skipped),
  )
  Olt.locate.answer_next(:found(Olt.places_of("X")))
  Olt.locate.answer_next(each(:failed(:unavailable("502")), :failed(:unreadable("500")), :canceled))
  Olt.deactivate.answer_next(:ok(verdict))
  expect carry_out(x_to_b).ending == ending
}

test "a deactivation that's in doubt, or confirmed falsely, activates nothing" {
  Olt.deactivate.answer_next(each(:ok(:unknown("no reply")), :timed_out, :ok(:done)))
  expect carry_out(x_to_b).ending == :stranded
  expect Olt.activate never called
}

test "a failed activation restores the old identifier and profile" {
  Olt.activate.answer_next(:ok(each(:failed("no light"), :not_started("no light"))))
  expect carry_out(x_to_b) == Outcome {
    ending: :rolled_back,
    detail: "activation failed: no light; back with id 2",
    back_with: 2,
  }

  expect Olt.summary() == untouched
}

test "a failed rollback strands the terminal" {
  Olt.activate.answer_next(:ok(:failed("no light")))
  Olt.activate.answer_next(each(:ok(:failed("card removed")), :ok(:unknown("no reply"))))
  expect carry_out(x_to_b).ending == :stranded
}

test "an activation that's in doubt isn't rolled back" {
  Olt.activate.answer_next(each(:ok(:unknown("no reply")), :malformed))
  expect carry_out(x_to_b).ending == :stranded
  expect Olt.activate.calls.size == 1
}

test "an identifier that's taken during the deactivation is replaced, and logged" {
  Olt.read_port.answer_next(port_b([]))
  expect carry_out(x_to_b).detail == "id 2"
  expect Journal.start.calls.map(call => call.args.attempt.new_id) == [1, 2]
}

test "an identifier that can't be logged isn't used" {
  Olt.read_port.answer_next(port_b([]))
  Journal.start.answer_next(:saved)
  Journal.start.answer_next(:failed)
  expect carry_out(x_to_b).detail == "activation failed: {journal.write_failed}; back with id 2"
  expect Olt.summary() == untouched and Stop.reason() == journal.write_failed
}

test "a port that fills up during the deactivation sends the terminal back" {
  Olt.read_port.answer_next(port_b([1]))
  Olt.read_port.answer_next(:found(Olt.port("a") else panic("the fake has a port a")))
  Olt.read_port.answer_next(port_b([1, 3, 4]))
  expect carry_out(x_to_b).ending == :rolled_back
  expect Olt.summary() == untouched
}

// Returns the identifier that another move would get on the port now, if any.
fn offered_on(port: Str) -> OnuId? { placing.secure_place(port, "V", none) }

test "a terminal that's in doubt keeps both of its places" {
  Olt.capacity = 2
  Olt.add("U a 1")
  Olt.activate.answer_next(each(:ok(:unknown("no reply")), :timed_out))
  expect carry_out(x_to_b).ending == :stranded
  expect Olt.summary() == "U a 1 basic, Y b 1 basic"
  expect offered_on("a") is none and offered_on("b") is none
}

test "a move that has ended gives up the place that it doesn't need" {
  Olt.capacity = 2
  Olt.add("U a 1")
  (ending, freed) = each((Ending.completed, "a"), (Ending.rolled_back, "b"), (Ending.skipped, "b"))
  if ending is :rolled_back { Olt.dark_ports = ["b"] }
  if ending is :skipped { Olt.deactivate.answer_next(:ok(:failed("locked"))) }
  expect carry_out(x_to_b).ending == ending and offered_on(freed) == 2
}

// Each description of a port takes a second to arrive, unless its caller is canceled first.
type SlowReads {}

SlowReads is Olt {
  forward locate, deactivate, activate, settle

  fn read_port(self, name: Str) -> Olt.read_port {
    reply = Olt.read_port(name)
    if tasks.sleep(1s) is :woke { reply } else { :failed(:unavailable("no reply")) }
  }
}

test "a port that only looks full, from a slow reply, is read again" {
  Olt.capacity = 1
  (id, _) = tasks.all(
    () => with Olt = SlowReads {} { placing.secure_place("b", "X", none) },
    () => {
      _ = tasks.sleep(500ms)
      carry_out(Move { serial: "Y", old_port: "b", new_port: "c", profile: "gold" })
    },
  )
  expect id == 1
}

test "an old port that only looks overfull, from a slow reply, is read again" {
  Olt.capacity = 2
  Olt.add("U a 1")
  (id, _) = tasks.all(
    () => with Olt = SlowReads {} {
      placing.secure_way_back(x_to_b, 2) catch _ { 0 }
    },
    () => {
      _ = tasks.sleep(500ms)
      expect carry_out(Move { ..x_to_b, serial: "U", new_port: "c" }).ending == :completed
      carry_out(Move { ..x_to_b, serial: "Y", old_port: "b", new_port: "a" })
    },
  )
  expect id == 2 and Olt.places_of("Y")[0].port == "a"
}

test "a stop doesn't wait for a slow read, and leaves no place held" {
  Olt.capacities["b"] = 2
  (outcome, _) = tasks.all(
    () => with Olt = SlowReads {} { carry_out(x_to_b) },
    () => {
      _ = tasks.sleep(1500ms)
      Stop.now("it was interrupted")
    },
  )
  expect outcome == skipped("not started, since it was interrupted")
  expect Journal.start never called and offered_on("b") == 2
}

test "whatever calls are lost, confirmation comes first and no outage goes unreported" {
  ending = simulate(() => carry_out(x_to_b).ending catch _ { :skipped })
  expect before Olt.activate(_, serial, _) { Olt.deactivate(serial: serial) returned :ok(:done) }
  match ending {
    :completed => expect Olt.summary() == "X b 2 gold, Y b 1 basic"
    :skipped | :rolled_back => expect Olt.summary() == untouched
    :stranded => expect Olt.deactivate called
  }
}

// ## Keeping identifiers

test "an identifier is kept though it's out of range or shared on the old port" {
  Olt.read_port.answer_next(port_b([1]))
  Olt.read_port.answer_next(
    :found(
      each(
        Port { name: "a", capacity: 3, first_id: 3, last_id: 4, onus: [] },
        Port {
          name: "a",
          capacity: 3,
          first_id: 1,
          last_id: 4,
          onus: [Onu { serial: "U", id: 2 }],
        },
      )
    )
  )
  expect carry_out(x_to_b, Policy { keep_ids: true })
    == Outcome { ending: :completed, detail: "id 2" }
  expect Journal.start.calls[0].args.attempt.way_back_id != 2
}

test "an identifier that's taken during the deactivation sends its terminal back" {
  Olt.add("U b 2")
  Olt.read_port.answer_next(port_b([1]))
  expect carry_out(x_to_b, Policy { keep_ids: true }) == Outcome {
    ending: :rolled_back,
    detail: "activation failed: no room on b for id 2; back with id 2",
    back_with: 2,
  }

  expect Olt.summary() == "U b 2 basic, {untouched}" and offered_on("b") == 3
}

test "a rollback still takes another identifier if it has to" {
  Olt.dark_ports = ["b"]
  Olt.add("U a 2")
  expect carry_out(x_to_b, Policy { one_way: each(false, true), keep_ids: true }).detail
    == "activation failed: no light; back with id 1"
}

// ## Undoing

test "an undo restores the identifier and the profile, or says which identifier it couldn't" {
  (neighbor, detail) = each(("U a 1", "id 3"), ("U a 3", "id 1, was 3"))
  Olt.add(neighbor)
  expect carry_out(y_back) == Outcome { ending: :completed, detail }
  expect Olt.places_of("Y").map(place => (place.port, place.profile)) == [("a", "business")]
}

test "an undo leaves a terminal alone unless it's as its move left it" {
  (port, profile, outcome) = each(
    ("b", "silver", skipped("on the new port, but with the profile silver")),
    ("a", "basic", skipped("already on the old port, but with the profile basic")),
    ("a", "business", Outcome { ending: :completed, detail: "found on the old port with id 1" }),
    ("c", "basic", skipped("registered on c")),
  )
  Olt.locate.answer_next(:found([Place { port, id: 1, profile }]))
  expect carry_out(y_back) == outcome and Olt.deactivate never called
}

test "with nothing to undo, a terminal is only looked for" {
  nothing = Move { ..y_back, undo: :nothing }
  expect look_for(nothing) == skipped(outcomes.nothing_to_undo("registered on b"))
  expect look_for(Move { ..nothing, serial: "X" }).detail == "found on the old port with id 2"
  Olt.locate.answer_next(:failed(:unavailable("502")))
  expect look_for(nothing) == skipped(outcomes.nothing_to_undo("502")) and Stop.reason() is not none
}
