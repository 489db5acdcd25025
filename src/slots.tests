fn port_with(capacity: Size, ids: [OnuId]) -> Port {
  onus = ids.map(id => Onu { serial: "other {id}", id })
  Port { name: "p", capacity, first_id: 1, last_id: 4, onus }
}

test "the preferred identifier is given if it's free, and otherwise the lowest" {
  var ledger = Ledger.new()
  port = port_with(8, [1])
  expect ledger.assign(port, "A", 3) == 3
  expect ledger.assign(port, "B", 3) == 2
  expect ledger.assign(port, "C", 9) == 4
  expect ledger.assign(port, "D", none) is none  // There's capacity, but no identifier.
  expect ledger.assign(port, "A", 3) == 3
}

test "an identifier that's spared is only given if it's preferred, or no other is free" {
  var ledger = Ledger.new()
  port = port_with(8, [])
  expect ledger.assign(port, "A", 9, spared: [4, 1, 2]) == 3
  expect ledger.assign(port, "B", 2, spared: [4, 1, 2]) == 2
  expect ledger.assign(port, "C", 2, spared: [4, 1, 2]) == 1
}

test "a terminal that will take no other identifier gets its own, or has nothing held" {
  var ledger = Ledger.new()
  port = port_with(3, [1])
  expect ledger.assign(port, "A", 3, or_none: true) == 3
  expect ledger.assign(port, "B", each(0, 1, 3, 5), or_none: true) is none
  expect ledger.assign(port, "C", 2, or_none: true) == 2
  expect ledger.assign(port, "D", 4, or_none: true) is none  // It's free, but the port is full.
}

test "a held place counts against the capacity until it's released" {
  var ledger = Ledger.new()
  ledger.hold("p", "A", 2)
  ledger.hold("q", "A", 3)
  expect ledger.assign(port_with(2, [1]), "B", none) is none
  ledger.release("p", "A")
  expect ledger.assign(port_with(2, [1]), "B", none) == 2
}

test "a terminal keeps its place on one port when it's given a place on another" {
  var ledger = Ledger.new()
  ledger.hold("p", "A", 2)
  expect ledger.assign(Port { ..port_with(2, []), name: "q" }, "A", none) == 1
  expect ledger.assign(port_with(2, [1]), "B", none) is none
}

test "a terminal that's both listed and held counts once" {
  var ledger = Ledger.new()
  ledger.hold("p", "other 1", 1)
  expect ledger.assign(port_with(2, [1]), "B", none) == 2
}

test "an occupancy has each terminal once, with the identifiers that are listed or held for it" {
  var ledger = Ledger.new()
  for (serial, id) in [("OTHER 1", 1), ("A", 2), ("B", 3)] { ledger.hold("p", serial, u16(id)) }
  occupancy = ledger.occupancy(port_with(3, [1]), "B")
  expect occupancy.terminal_count() == 2 and occupancy.free_places() == 1
  expect occupancy.free_id_count() == 2
  expect occupancy.holder_of(1) == "other 1" and occupancy.holder_of(2) == "A"
  expect occupancy.holder_of(3) is none
  expect occupancy.has(SerialKey("a")) and not occupancy.has(SerialKey("B"))
}

test "odd ports have no room, and the highest identifier can be given" {
  var ledger = Ledger.new()
  expect ledger.assign(port_with(0, []), "A", 1) is none
  expect ledger.assign(port_with(1, [1, 2]), "A", 3) is none
  expect ledger.assign(Port { ..port_with(8, []), first_id: 5 }, "A", 5) is none
  top = Port { ..port_with(8, [65534]), first_id: 65534, last_id: 65535 }
  expect ledger.assign(top, "A", none) == 65535
  expect ledger.assign(top, "B", none) is none
}

type Few = u16 where it <= 5
type Step = assign(terminal: Few, preferred: Few?) | release(terminal: Few)

test "a port takes terminals just until it's full, and no two share an identifier" (
  capacity: Few,
  steps: List<Step>,
) {
  var ledger = Ledger.new(), placed = Map<Few, OnuId>()
  for step in steps {
    match step {
      :assign(terminal, preferred) => {
        _ = placed.swap_remove(terminal)
        given = ledger.assign(port_with(capacity, [2]), "{terminal}", preferred)
        expect (given is not none) == (1 + placed.size < min(capacity, 4))
        id = given else continue
        expect [1, 3, 4].has(id) and not placed.values().has(id)
        placed[terminal] = id
      }
      :release(terminal) => {
        _ = placed.swap_remove(terminal)
        ledger.release("p", "{terminal}")
      }
    }
  }
}
