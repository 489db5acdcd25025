// Decides whether a move's new port can take it now. A move asks that of itself before it cuts
// anyone off, and a round asks it of those that wait. Both go by `refusal`, so that they agree.
import ./moves { Move }
import ./serials { SerialKey }
import ./slots { Occupancy, OnuId, Want }
import ./waits { Wait, Waits }

// A move waits after the first two, and is skipped after the last.
pub type Refusal = no_room | id_in_use(holder: SerialKey) | id_unavailable(reason: Text)

// What a move does about an identifier that another move may yet give up. If it counts as taken, a
// move that requires it is skipped, and an undo takes another.
pub type IfInUse = wait | count_as_taken

// `places` is how many of the port's free places this move may choose from.
pub fn refusal(want: Want, occupancy: Occupancy, places: Int, if_in_use: IfInUse) -> Refusal? {
  if places <= 0 { return :no_room }

  id = try want.id()
  is_in_range = occupancy.port.has_id(id)
  if if_in_use is :wait and is_in_range and Waits.leaver_with(id, occupancy) is some(holder) {
    return :id_in_use(holder)
  }

  if want is not :required(_) { return none }
  if not is_in_range {
    return :id_unavailable("id {id} is out of range on {occupancy.port.name}")
  }

  other = try occupancy.holder_of(id)
  :id_unavailable("id {id} is taken on {occupancy.port.name} by {other}")
}

// Returns as many of one port's waiting moves as can be tried at once, with the same results as if
// they went one by one in this order.
pub fn admit_together(ready: [Move], occupancy: Occupancy) -> List<Move> {
  claim every move in result { ready.has(move) }

  // These are the free places, unless the API lists a terminal twice. A move too many is then
  // tried, and finds no room.
  var places = occupancy.port.capacity - occupancy.terminal_count(), ids = occupancy.free_id_count()
  var admitted = List<Move>(), asked_for = Set<OnuId>()
  for move in ready {
    want = Waits.want_of(move)
    refused = refusal(want, occupancy, places, if_in_use: :wait)
    if refused is some(:no_room) { break }
    if refused is some(:id_in_use(holder)) {
      Waits.note_wait(move, Wait { want, holder })
      continue
    }

    // Of two that want one identifier, the second is left until the first has ended.
    is_first = want.id() is not some(id) or asked_for.add(id)

    // A move that can't keep its identifier is only tried so as to be skipped.
    needs_place = want is not :required(_) or (is_first and refused is none)
    if needs_place {
      if ids <= 0 { break }
      places -= 1
      ids -= 1
    }

    if is_first { admitted.push(move) }
  }

  admitted
}
