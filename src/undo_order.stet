// Keeps the undos of a run out of each other's way. In a run with no undos, it holds nobody back.
//
// Undoing one move at a time, latest first, always finds the place that each move left. Undos that
// run at once overtake each other, so each leaves room for those ahead of it in the list, and
// leaves the others' identifiers for them.
//
// That order can fail if the log has other moves or undos among these. Then a port's room goes
// first to the undos that are part of a trade, since each of those leads to a place being freed
// there again.
import ./journal { Ending }
import ./moves { Move }
import ./serials { SerialKey }
import ./slots { Occupancy, OnuId }
import ./waits { Waits }

// A terminal that's going back to an identifier, from the port that it's on.
data Wish { terminal: SerialKey, id: OnuId, source: Text }
data Departure { terminal: SerialKey, target: Text }

// Both are by port.
pub type Undos {
  wishes: Map<Text, List<Wish>> = Map(),           // Each port's are in the order of the list.
  departures: Map<Text, List<Departure>> = Map(),  // This is empty unless trades go first.
}

pub shared port UndoOrder = Undos {
  plan,
  note_ending,
  wanted_by_others,
  ports_after,
  turns_on,
  places_owed,
}

default UndoOrder = Undos.new()

pub fn Undos.new() -> Undos { Undos {} }

pub fn Undos.plan(edit self, list: [Move], trades_first: Bool) {
  @wishes = Map()
  @departures = Map()
  for move in list {
    id = move.wanted_id() else continue
    terminal = move.terminal()
    @wishes.get_or_insert(move.new_port, []).push(Wish { terminal, id, source: move.old_port })
    if trades_first {
      departure = Departure { terminal, target: move.new_port }
      @departures.get_or_insert(move.old_port, []).push(departure)
    }
  }
}

// An undo that failed can be tried again, so only one that's skipped gives up its identifier.
pub fn Undos.note_ending(edit self, move: Move, ending: Ending) {
  if ending is :skipped and edit @wishes.get(move.new_port) is some(wishes) {
    own = move.terminal()
    wishes.retain(wish => wish.terminal != own)
  }
}

pub fn Undos.wanted_by_others(self, port: Str, serial: Str) -> List<OnuId> {
  wishes = @wishes.get(port) else return []
  own = SerialKey(serial)
  wishes.filter(wish => wish.terminal != own).map(wish => wish.id)
}

// The ports that a chain of undos leads to from this one. Its undos' turns depend on these.
pub fn Undos.ports_after(self, start: Str) -> Set<Text> {
  var reached = Set<Text>(), to_visit: List<Text> = [start]
  while to_visit.pop() is some(port) {
    departures = @departures.get(port) else continue
    for Departure { terminal, target } in departures {
      if Waits.is_to_move(terminal) and reached.add(target) { to_visit.push(target) }
    }
  }

  reached
}

// The undos that are still to go to this port, in the order in which they get its room.
fn Undos.in_turn(self, port: Str) -> List<Wish> {
  wishes = @wishes.get(port) else return []
  onward = @ports_after(port)
  wishes
    .filter(wish => Waits.is_to_move(wish.terminal))
    .sorted_by(wish => not onward.has(wish.source))
}

// Numbers those undos.
pub fn Undos.turns_on(self, port: Str) -> Map<SerialKey, Int> {
  var turns = Map<SerialKey, Int>()
  for turn, wish in @in_turn(port) { turns[wish.terminal] = turn }
  turns
}

// Counts the undos ahead of this one that need a free place on its port. One that's waiting for an
// identifier will get its holder's place.
pub fn Undos.places_owed(self, move: Move, occupancy: Occupancy) -> Int {
  wishes = @in_turn(move.new_port)
  own = move.terminal()
  ahead = wishes.find_where(wish => wish.terminal == own) else return 0
  wishes[..ahead].count(
    wish => not occupancy.has(wish.terminal) and Waits.leaver_with(wish.id, occupancy) is none
  )
}
