// Decides who gets which identifier on a port, and whether the port has room.
//
// Several moves run at once, and what the API said of a port may be out of date by the time it
// arrives. So a move holds its place on both of its ports here, and a port counts as occupied by
// everything that the API lists on it and everything that's held on it.
import json { Json }
import ./serials { SerialKey, is_same_terminal }

pub type OnuId = u16
pub data Onu { serial: Text, id: OnuId }

// A port as the API described it. Identifiers run from `first_id` to `last_id`, inclusive.
pub data Port { name: Text, capacity: Size, first_id: OnuId, last_id: OnuId, onus: List<Onu> }
pub Port is Json

pub fn Port.has_id(self, id: OnuId) -> Bool { @first_id <= id <= @last_id }

// The port as it will be once the terminal has left.
pub fn Port.vacated_by(self, serial: Str) -> Port {
  Port { ..self, onus: @onus.filter(onu => not is_same_terminal(onu.serial, serial)) }
}

// Which identifier a terminal is to get. In place of one that's only preferred, it takes another.
pub type Want = any_id | preferred(OnuId) | required(OnuId)

pub fn Want.id(self) -> OnuId? {
  match self {
    :any_id => none
    :preferred(id) | :required(id) => id
  }
}

pub data Hold { port: Text, serial: Text, id: OnuId }
pub type Ledger { holds: List<Hold> = [], releases: Map<Text, Int> = Map() }

pub shared port Slots = Ledger { assign, is_full, occupancy, hold, release, release_count }

pub fn Ledger.new() -> Ledger { Ledger {} }

spec fn is_taken(holds: [Hold], port: Port, serial: Str, id: OnuId) -> Bool {
  (any onu in port.onus { onu.id == id })
    or (any hold in holds {
      hold.port == port.name and hold.serial != serial and hold.id == id
    })
}

// Counts the terminals that the port lists, and those besides `serial` that may yet appear on it.
// The API may list a serial number in another case than ours, and that's still one terminal.
spec fn occupants(holds: [Hold], port: Port, serial: Str) -> Int {
  port.onus.size + holds.count(
    hold => hold.port == port.name
      and hold.serial != serial
      and every onu in port.onus { not onu.serial.equals_no_case_ascii(hold.serial) }
  )
}

// Every hold but the one that this terminal has on this port.
spec fn without(holds: [Hold], port: Str, serial: Str) -> [Hold] {
  holds.filter(hold => hold.port != port or hold.serial != serial)
}

// Gives a terminal an identifier and holds it, or returns none if the port has no room. The
// identifier is `preferred` if that's free, and otherwise the lowest that is. Those in `spared` are
// only given if no other is free. With `or_none`, no identifier but `preferred` will do.
pub fn Ledger.assign(
  edit self,
  port: Port,
  serial: Str,
  preferred: OnuId?,
  spared: [OnuId] = [],
  or_none: Bool = false,
) -> OnuId? {
  // The identifier is in range, and nobody else has it.
  claim if result is some(id) {
    port.first_id <= id <= port.last_id and not is_taken(old @holds, port, serial, id)
  }

  // The terminal fits beside all that's listed or held.
  claim if result is not none { occupants(old @holds, port, serial) + 1 <= port.capacity }

  claim if or_none { result is none or result == preferred }

  // It's only turned away from a port that's full or has no identifier left that will do.
  claim if result is none and occupants(old @holds, port, serial) < port.capacity {
    every id: OnuId {
      if port.first_id <= id <= port.last_id and (id == preferred or not or_none) {
        is_taken(old @holds, port, serial, id)
      }
    }
  }

  // A rollback keeps its old identifier if it can.
  claim if result is not none and preferred is some(id) and port.first_id <= id <= port.last_id {
    result == id or is_taken(old @holds, port, serial, id)
  }

  // Any other is the lowest free one that isn't spared, or failing that the lowest free one.
  claim if result is some(id) and result != preferred {
    every other: OnuId {
      if port.first_id <= other <= port.last_id and not is_taken(old @holds, port, serial, other) {
        if spared.has(id) {
          spared.has(other) and id <= other
        } else {
          spared.has(other) or id <= other
        }
      }
    }
  }

  // Later calls will see this place, everyone else's, and the terminal's own on its other port.
  claim @holds == match result {
    some(id) => without(old @holds, port.name, serial) + [Hold { port: port.name, serial, id }]
    none => old @holds
  }

  id = try @choose(port, serial, preferred, spared)
  if or_none and id != preferred { return none }

  @put(Hold { port: port.name, serial, id })
  id
}

fn Ledger.choose(self, port: Port, serial: Str, preferred: OnuId?, spared: [OnuId]) -> OnuId? {
  if @is_full(port, serial) { return none }
  held = @held_by_others(port, serial)
  if preferred is some(id) and is_free(port, held, id) { return id }

  for id in port.first_id..=port.last_id {
    if is_free(port, held, id) and not spared.has(id) { return id }
  }

  for id in port.first_id..=port.last_id {
    if is_free(port, held, id) { return id }
  }

  none
}

// Whether the port's capacity keeps the terminal out, whatever identifiers are free.
pub fn Ledger.is_full(self, port: Port, serial: Str) -> Bool {
  places_left(port, @held_by_others(port, serial)) <= 0
}

fn places_left(port: Port, held: [Hold]) -> Int {
  unlisted = held.count(hold => not port.onus.any(onu => is_same_terminal(onu.serial, hold.serial)))
  port.capacity - port.onus.size - unlisted
}

fn Ledger.held_by_others(self, port: Port, serial: Str) -> List<Hold> {
  @holds.filter(hold => hold.port == port.name and hold.serial != serial)
}

fn is_free(port: Port, held: [Hold], id: OnuId) -> Bool {
  port.first_id <= id <= port.last_id
    and port.onus.all(onu => onu.id != id)
    and held.all(hold => hold.id != id)
}

// Keeps a place that a terminal already has, so that it can go back there.
pub fn Ledger.hold(edit self, port: Str, serial: Str, id: OnuId) {
  claim @holds == without(old @holds, port, serial) + [Hold { port, serial, id }]

  @put(Hold { port, serial, id })
}

pub fn Ledger.release(edit self, port: Str, serial: Str) {
  claim @holds == without(old @holds, port, serial)

  @forget(port, serial)
  @releases.increment(port)
}

// Changes whenever a terminal leaves the port, and so tells if a description of it is out of date.
pub fn Ledger.release_count(self, port: Str) -> Int { @releases.get(port) else 0 }

fn Ledger.put(edit self, take hold: Hold) {
  @forget(hold.port, hold.serial)
  @holds.push(hold)
}

fn Ledger.forget(edit self, port: Str, serial: Str) {
  @holds.retain(hold => hold.port != port or hold.serial != serial)
}

// ## Looking at a port without taking a place

// A port with all that's listed or held there. A terminal is often both, so ask the methods.
pub type Occupancy { pub readonly port: Port, held: List<Hold> }

// This leaves out the place that's held for `serial` itself, as `assign` does.
pub fn Ledger.occupancy(self, port: Port, serial: Str) -> Occupancy {
  Occupancy { port, held: @held_by_others(port, serial) }
}

// It's negative if the port is over its capacity.
pub fn Occupancy.free_places(self) -> Int { places_left(@port, @held) }

pub fn Occupancy.free_id_count(self) -> Int {
  var taken = Set.of(@port.onus.map(onu => onu.id))
  taken.extend(@held.map(hold => hold.id))
  Int(@port.last_id) - Int(@port.first_id) + 1 - taken.count(id => @port.has_id(id))
}

pub fn Occupancy.terminal_count(self) -> Int {
  listed = @port.onus.map(onu => SerialKey(onu.serial))
  Set.of(listed + @held.map(hold => SerialKey(hold.serial))).size
}

pub fn Occupancy.has(self, terminal: SerialKey) -> Bool {
  @port.onus.any(onu => terminal.is_for(onu.serial))
    or @held.any(hold => terminal.is_for(hold.serial))
}

// Returns the serial number of a terminal that has this identifier.
pub fn Occupancy.holder_of(self, id: OnuId) -> Text? { @holder_where(id, _ => true) }

pub fn Occupancy.holder_where(self, id: OnuId, test: fn(Str) -> Bool) -> Text? {
  if @port.onus.first_where(onu => onu.id == id and test(onu.serial)) is some(listed) {
    return listed.serial
  }

  @held.first_where(hold => hold.id == id and test(hold.serial))?.serial
}
