import ./slots { Ledger, Onu, Port }

// Z is on it with id 1.
const b = Port {
  name: "b",
  capacity: 3,
  first_id: 1,
  last_id: 9,
  onus: [Onu { serial: "Z", id: 1 }],
}

// Each of T0, T1 and so on is going to b, and wants the identifier at its position in `ids`.
fn admitted(ids: [OnuId], is_undo: Bool, port: Port = b, z_is_leaving: Bool = false) -> Text {
  var ready = List<Move>()
  for number, id in ids {
    move = Move { serial: "T{number}", old_port: "a", new_port: "b", profile: "gold" }
    Waits.note_wait(move, Wait { want: if is_undo { :preferred(id) } else { :required(id) } })
    ready.push(move)
  }

  z = Move { serial: "z", old_port: "b", new_port: "c", profile: "gold" }
  Waits.expect_moves(if z_is_leaving { ready + [z] } else { ready })
  admit_together(ready, Ledger.new().occupancy(port, "T0")).map(move => move.serial).join(" ")
}

test "no more moves are admitted than there are places, or identifiers" {
  is_undo = each(true, false)
  expect admitted([2, 3, 4], is_undo) == "T0 T1"
  expect admitted([2, 3, 4], is_undo, Port { ..b, capacity: each(0, 1) }) == ""
  expect admitted([2, 3, 4], is_undo: true, Port { ..b, last_id: 2 }) == "T0"
}

test "a terminal that a port has with two identifiers takes both, and one place" {
  twice = Port { ..b, onus: b.onus + [Onu { serial: "z", id: 2 }] }
  expect admitted([3, 4, 5], is_undo: true, twice) == "T0 T1"
  expect admitted([3, 4, 5], is_undo: true, Port { ..twice, last_id: 3 }) == "T0"
}

test "a move that waits for its identifier needs no place yet" {
  expect admitted([1, 2, 3, 4], each(true, false), z_is_leaving: true) == "T1 T2"
}

test "without its identifier, an undo still needs a place, and a move that keeps it doesn't" {
  expect admitted([2, 2, 3, 4], is_undo: true) == "T0"
  expect admitted([2, 2, 3, 4], is_undo: false) == "T0 T2"
  unusable: OnuId = each(1, 10)
  expect admitted([unusable, 2, 3, 4], is_undo: true) == "T0 T1"
  expect admitted([unusable, 2, 3, 4], is_undo: false) == "T0 T1 T2"
}
