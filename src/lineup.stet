// Decides which moves wait for room or for an identifier, and which of those can then go together.
import ./moves { Move }
import ./serials { SerialKey }
import ./slots { Occupancy, OnuId }

pub type Line {
  to_move: Set<SerialKey> = Set(),
  kept_ids: Map<SerialKey, OnuId> = Map(),
  // This says who had the identifier that a terminal wants.
  holders: Map<SerialKey, SerialKey> = Map(),
  tried: Map<Text, Set<Text>> = Map(),  // This has `onward` as it was at each port's last try.
}

pub shared port Lineup = Line {
  fill,
  leave,
  is_to_move,
  note_kept_id,
  leaver_with,
  begin_wait,
  is_waiting,
  begin_try,
  note_change,
  pick,
  end_a_wait,
}

default Lineup = Line.new()

pub fn Line.new() -> Line { Line {} }

pub fn Line.fill(edit self, to_do: [Move]) {
  moving = to_do.filter(move => move.undo is not some(:nothing))
  @to_move = Set.of(moving.map(move => move.terminal()))
}

pub fn Line.leave(edit self, move: Move) {
  terminal = move.terminal()
  _ = @to_move.swap_remove(terminal)
  _ = @holders.swap_remove(terminal)
  @note_change(move.old_port)
  @note_change(move.new_port)
}

pub fn Line.is_to_move(self, terminal: SerialKey) -> Bool { @to_move.has(terminal) }

// The list doesn't have the identifier that a move is to keep, so it's noted at the first try.
pub fn Line.note_kept_id(edit self, serial: Str, id: OnuId) { @kept_ids[SerialKey(serial)] = id }

// Returns a terminal that has this identifier, and whose move or undo hasn't ended.
pub fn Line.leaver_with(self, id: OnuId, occupancy: Occupancy) -> SerialKey? {
  SerialKey(try occupancy.holder_where(id, serial => @to_move.has(SerialKey(serial))))
}

// Returns whether there's anyone for the terminal to wait for.
pub fn Line.begin_wait(edit self, serial: Str, id: OnuId, occupancy: Occupancy) -> Bool {
  @holders[SerialKey(serial)] = @leaver_with(id, occupancy) else return false
  true
}

pub fn Line.is_waiting(self, terminal: SerialKey) -> Bool {
  @holders.get(terminal) is some(holder) and @to_move.has(holder)
}

// Returns false if the moves that wait for this port would fare as they did at their last try,
// since nothing has changed there and its undos can't have changed turns. `onward` is the port's
// `UndoOrder.ports_after`.
pub fn Line.begin_try(edit self, port: Str, onward: Set<Text>) -> Bool {
  if @tried.get(port) == onward { return false }
  @tried[port] = onward
  true
}

pub fn Line.note_change(edit self, port: Str) { _ = @tried.swap_remove(port) }

// Returns the positions of as many of these moves as can be tried at once, with the same results as
// if they went one by one in this order.
pub fn Line.pick(edit self, ready: [Move], occupancy: Occupancy) -> List<Int> {
  port = occupancy.port
  var places = port.capacity - occupancy.terminal_count(), ids = occupancy.free_id_count()
  var picked = List<Int>(), asked_for = Set<OnuId>()
  for at, move in ready {
    if places <= 0 { break }

    kept_id = @kept_ids.get(move.terminal())
    wanted = kept_id else move.wanted_id()
    if wanted is some(id) and port.has_id(id) and @begin_wait(move.serial, id, occupancy) {
      continue
    }

    // Of two that want one identifier, the second is left until the first has ended.
    is_first = wanted is not some(id) or asked_for.add(id)

    // A move that can't keep its identifier is only tried so as to be skipped.
    needs_place =
      kept_id is not some(id) or (is_first and port.has_id(id) and occupancy.holder_of(id) is none)
    if needs_place {
      if ids <= 0 { break }
      places -= 1
      ids -= 1
    }

    if is_first { picked.push(at) }
  }

  picked
}

// For when nothing can go on. Returns the terminal of a move that should give up on its
// identifier. It's at the end of a chain of waits, or in a ring of them, so that if it's an undo,
// those behind it get theirs.
pub fn Line.end_a_wait(edit self, list: [Move]) -> SerialKey? {
  first = try list.first_where(move => @is_waiting(move.terminal()))
  var terminal = first.terminal(), seen = Set<SerialKey>()
  while seen.add(terminal) {
    holder = @holders.get(terminal) else break
    if not @is_waiting(holder) { break }
    terminal = holder
  }

  _ = @holders.swap_remove(terminal)
  terminal
}
