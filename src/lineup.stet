// Decides which moves wait for room or for an identifier, and which of those can then go together.
// It also keeps the undos of a run out of each other's way.
//
// Undoing one move at a time, latest first, always finds the place that each move left. Undos that
// run at once overtake each other, so each leaves room for those ahead of it in the list, and waits
// for a terminal that has yet to give up its identifier.
//
// That order can fail if the log has other moves or undos among these. Then a port's room goes
// first to the undos that are part of a trade, since each of those leads to a place being freed
// there again.
import ./journal { Ending }
import ./moves { Move }
import ./serials { SerialKey }
import ./slots { Onu, OnuId, Port }

// A terminal that's going back to an identifier, from the port that it's on.
data Wish { terminal: SerialKey, id: OnuId, source: Text }
data Departure { terminal: SerialKey, target: Text }

pub type Line {
  wishes: Map<Text, List<Wish>> = Map(),           // Each port's are in the order of the list.
  departures: Map<Text, List<Departure>> = Map(),  // This is empty unless trades go first.
  to_move: Set<SerialKey> = Set(),
  kept_ids: Map<SerialKey, OnuId> = Map(),
  // This says who had the identifier that a terminal wants.
  holders: Map<SerialKey, SerialKey> = Map(),
  tried: Map<Text, Set<Text>> = Map(),  // This has `ports_after` as it was at each port's last try.
}

pub shared port Lineup = Line {
  fill,
  leave,
  is_to_move,
  note_kept_id,
  wanted_by_others,
  turns_on,
  places_owed,
  begin_wait,
  is_waiting,
  begin_try,
  note_change,
  pick,
  end_a_wait,
}

default Lineup = Line.new()

pub fn Line.new() -> Line { Line {} }

pub fn Line.fill(edit self, list: [Move], to_do: [Move], trades_first: Bool) {
  @wishes = Map()
  @departures = Map()
  for move in list {
    id = move.wanted_id() else continue
    terminal = move.terminal()
    @wishes.get_or_insert(move.new_port, []).push(Wish { terminal, id, source: move.old_port })
    if trades_first {
      @departures.get_or_insert(move.old_port, [])
        .push(Departure { terminal, target: move.new_port })
    }
  }

  moving = to_do.filter(move => move.undo is not some(:nothing))
  @to_move = Set.of(moving.map(move => move.terminal()))
}

pub fn Line.leave(edit self, move: Move, ending: Ending) {
  terminal = move.terminal()
  _ = @to_move.swap_remove(terminal)
  _ = @holders.swap_remove(terminal)
  @note_change(move.old_port)
  @note_change(move.new_port)

  // One that failed can be tried again, so its identifier is still left for it.
  if ending is :skipped and edit @wishes.get(move.new_port) is some(wishes) {
    wishes.retain(wish => wish.terminal != terminal)
  }
}

pub fn Line.is_to_move(self, serial: Str) -> Bool { @to_move.has(SerialKey(serial)) }

// The list doesn't have the identifier that a move is to keep, so it's noted at the first try.
pub fn Line.note_kept_id(edit self, serial: Str, id: OnuId) { @kept_ids[SerialKey(serial)] = id }

pub fn Line.wanted_by_others(self, port: Str, serial: Str) -> List<OnuId> {
  wishes = @wishes.get(port) else return []
  own = SerialKey(serial)
  wishes.filter(wish => wish.terminal != own).map(wish => wish.id)
}

// The undos that are still to go to this port, in the order in which they get its room.
fn Line.in_turn(self, port: Str) -> List<Wish> {
  wishes = @wishes.get(port) else return []
  onward = @ports_after(port)
  wishes.filter(wish => @to_move.has(wish.terminal)).sorted_by(wish => not onward.has(wish.source))
}

// The ports that a chain of undos leads to from this one.
fn Line.ports_after(self, start: Str) -> Set<Text> {
  var reached = Set<Text>(), to_visit: List<Text> = [start]
  while to_visit.pop() is some(port) {
    departures = @departures.get(port) else continue
    for Departure { terminal, target } in departures {
      if @to_move.has(terminal) and reached.add(target) { to_visit.push(target) }
    }
  }

  reached
}

// Numbers those undos.
pub fn Line.turns_on(self, port: Str) -> Map<SerialKey, Int> {
  var turns = Map<SerialKey, Int>()
  for turn, wish in @in_turn(port) { turns[wish.terminal] = turn }
  turns
}

// Counts the undos ahead of this one that need a free place on its port, where `onus` are listed or
// held. One that's waiting for an identifier will get its holder's place.
pub fn Line.places_owed(self, move: Move, onus: [Onu]) -> Int {
  wishes = @in_turn(move.new_port)
  own = move.terminal()
  ahead = wishes.find_where(wish => wish.terminal == own) else return 0
  wishes[..ahead].count(
    wish => not onus.any(onu => wish.terminal.is_for(onu.serial))
      and @holder_of(wish.id, onus) is none
  )
}

// Returns a terminal that has this identifier, and whose move or undo hasn't ended.
fn Line.holder_of(self, id: OnuId, onus: [Onu]) -> SerialKey? {
  holder = try onus.first_where(onu => onu.id == id and @to_move.has(SerialKey(onu.serial)))
  SerialKey(holder.serial)
}

// Returns whether there's anyone for the terminal to wait for.
pub fn Line.begin_wait(edit self, serial: Str, id: OnuId, onus: [Onu]) -> Bool {
  @holders[SerialKey(serial)] = @holder_of(id, onus) else return false
  true
}

pub fn Line.is_waiting(self, terminal: SerialKey) -> Bool {
  @holders.get(terminal) is some(holder) and @to_move.has(holder)
}

// Returns false if the moves that wait for this port would fare as they did at their last try,
// since nothing has changed there and its undos can't have changed turns.
pub fn Line.begin_try(edit self, port: Str) -> Bool {
  onward = @ports_after(port)
  if @tried.get(port) == onward { return false }
  @tried[port] = onward
  true
}

pub fn Line.note_change(edit self, port: Str) { _ = @tried.swap_remove(port) }

// Returns the positions of as many of these moves as can be tried at once, with the same results as
// if they went one by one in this order. `port` has all that's listed or held there.
pub fn Line.pick(edit self, ready: [Move], port: Port) -> List<Int> {
  taken = Set.of(port.onus.map(onu => onu.id))
  var places = port.capacity - Set.of(port.onus.map(onu => SerialKey(onu.serial))).size
  var ids = Int(port.last_id) - Int(port.first_id) + 1 - taken.count(id => port.has_id(id))
  var picked = List<Int>(), asked_for = Set<OnuId>()
  for at, move in ready {
    if places <= 0 { break }

    kept_id = @kept_ids.get(move.terminal())
    wanted = kept_id else move.wanted_id()
    if wanted is some(id) and port.has_id(id) and @begin_wait(move.serial, id, port.onus) {
      continue
    }

    // Of two that want one identifier, the second is left until the first has ended.
    is_first = wanted is not some(id) or asked_for.add(id)

    // A move that can't keep its identifier is only tried so as to be skipped.
    needs_place = kept_id is not some(id) or (is_first and port.has_id(id) and not taken.has(id))
    if needs_place {
      if ids <= 0 { break }
      places -= 1
      ids -= 1
    }

    if is_first { picked.push(at) }
  }

  picked
}

// For when nothing can go on. Returns the terminal of a move that should give up on its
// identifier. It's at the end of a chain of waits, or in a ring of them, so that if it's an undo,
// those behind it get theirs.
pub fn Line.end_a_wait(edit self, list: [Move]) -> SerialKey? {
  first = try list.first_where(move => @is_waiting(move.terminal()))
  var terminal = first.terminal(), seen = Set<SerialKey>()
  while seen.add(terminal) {
    holder = @holders.get(terminal) else break
    if not @is_waiting(holder) { break }
    terminal = holder
  }

  _ = @holders.swap_remove(terminal)
  terminal
}
