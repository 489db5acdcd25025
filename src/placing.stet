// Reads a port, and holds a place there for a move.
import ./admission { IfInUse, Refusal }
import ./moves { Move }
import ./olt
import ./slots { Occupancy, OnuId, Port, Slots, Want }
import ./stop
import ./undo_order { UndoOrder }

// Holds a place on the new port, and returns its identifier. It fails with a Refusal if it can't.
pub fn secure_new_place(move: Move, want: Want, if_in_use: IfInUse) -> OnuId {
  wanted = want.id() else {
    // It isn't an undo and has no identifier to wait for, so only the ledger can refuse it.
    return secure_place(move.new_port, move.serial, none) else fail Refusal.no_room
  }

  read_until_decided(move.new_port, (port, is_stale) => {
    occupancy = Slots.occupancy(port, move.serial)
    places = occupancy.free_places() - UndoOrder.places_owed(move, occupancy)
    refused = admission.refusal(want, occupancy, places, if_in_use)

    // The identifier's holder may have just left. A move that waits gets another try anyway.
    will_wait = refused is some(:no_room | :id_in_use(_))
    if is_stale and not will_wait and occupancy.holder_of(wanted) is not none { return :read_again }
    if refused is some(refusal) { fail refusal }

    id = take_place(port, move.serial, wanted, or_none: want is :required(_))
    :decided(id else fail Refusal.no_room)
  })
}

pub data NoWayBack { reason: Text }

// Holds the place that a rollback would get on the old port, and returns its identifier. That's the
// terminal's present one, unless it's out of range or another terminal's too.
pub fn secure_way_back(move: Move, present_id: OnuId) -> OnuId {
  read_until_decided(move.old_port, (described, is_stale) => {
    port = described.vacated_by(move.serial)
    if take_place(port, move.serial, present_id) is some(id) { return :decided(id) }
    if is_stale { return :read_again }
    if Slots.is_full(port, move.serial) {
      fail NoWayBack { reason: "port {port.name} is over its capacity of {port.capacity}" }
    }

    fail NoWayBack { reason: "port {port.name} has no identifier in range for it" }
  })
}

// Holds a place on a port, and returns its identifier, or none if there's no room.
pub fn secure_place(
  port_name: Str,
  serial: Str,
  preferred: OnuId?,
  or_none: Bool = false,
) -> OnuId? {
  read_until_decided<OnuId?>(port_name, (port, is_stale) => {
    id = take_place(port, serial, preferred, or_none)
    if id is none and is_stale { :read_again } else { :decided(id) }
  })
}

// Describes the new port of a move that's waiting, with the places that are held there.
pub fn survey(move: Move) -> Occupancy {
  claim never uses Slots except [Slots.occupancy]

  port = stop.interruptible(() => olt.read_port(move.new_port))
  Slots.occupancy(port, move.serial)
}

fn take_place(port: Port, serial: Str, preferred: OnuId?, or_none: Bool = false) -> OnuId? {
  Slots.assign(port, serial, preferred, UndoOrder.wanted_by_others(port.name, serial), or_none)
}

type Decision<R> = decided(R) | read_again

// `decide` gets a description of the port, and whether that's stale. It is if a terminal left while
// the reply was on its way, and it may then show a place or an identifier as taken that's free.
inline fn read_until_decided<R: Owned, E>(
  port_name: Str,
  decide: fn(Port, Bool) -> Decision<R> fails E,
) -> R {
  loop {
    releases = Slots.release_count(port_name)
    port = olt.read_port(port_name)
    is_stale = Slots.release_count(port_name) != releases
    if decide(port, is_stale) is :decided(answer) { return answer }
  }
}
