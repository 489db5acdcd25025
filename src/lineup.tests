import ./moves { Restore }
import ./slots { Ledger, Onu, Port }

// Z is on it with id 1.
const b = Port {
  name: "b",
  capacity: 3,
  first_id: 1,
  last_id: 9,
  onus: [Onu { serial: "Z", id: 1 }],
}

// Each of T0, T1 and so on is going to b, and wants the identifier at its position in `ids`.
fn picks(ids: [OnuId], is_undo: Bool, port: Port = b, z_is_leaving: Bool = false) -> Text {
  var line = Line.new(), ready = List<Move>()
  for number, id in ids {
    var move = Move { serial: "T{number}", old_port: "a", new_port: "b", profile: "gold" }
    if is_undo {
      move.undo = :restore(Restore { id, given_profile: "basic" })
    } else {
      line.note_kept_id(move.serial, id)
    }

    ready.push(move)
  }

  z = Move { serial: "z", old_port: "b", new_port: "c", profile: "gold" }
  line.fill(if z_is_leaving { ready + [z] } else { ready })
  line.pick(ready, Ledger.new().occupancy(port, "T0")).map(at => ready[at].serial).join(" ")
}

test "no more are picked than there are places, or identifiers" {
  is_undo = each(true, false)
  expect picks([2, 3, 4], is_undo) == "T0 T1"
  expect picks([2, 3, 4], is_undo, Port { ..b, capacity: each(0, 1) }) == ""
  expect picks([2, 3, 4], is_undo: true, Port { ..b, last_id: 2 }) == "T0"
}

test "a terminal that a port has with two identifiers takes both, and one place" {
  twice = Port { ..b, onus: b.onus + [Onu { serial: "z", id: 2 }] }
  expect picks([3, 4, 5], is_undo: true, twice) == "T0 T1"
  expect picks([3, 4, 5], is_undo: true, Port { ..twice, last_id: 3 }) == "T0"
}

test "one that waits for its identifier needs no place yet" {
  expect picks([1, 2, 3, 4], each(true, false), z_is_leaving: true) == "T1 T2"
}

test "without its identifier, an undo still needs a place, and a move that keeps it doesn't" {
  expect picks([2, 2, 3, 4], is_undo: true) == "T0"
  expect picks([2, 2, 3, 4], is_undo: false) == "T0 T2"
  unusable: OnuId = each(1, 10)
  expect picks([unusable, 2, 3, 4], is_undo: true) == "T0 T1"
  expect picks([unusable, 2, 3, 4], is_undo: false) == "T0 T1 T2"
}
