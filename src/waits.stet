// Tracks which moves haven't ended, and what each of those waits for.
import ./moves { Move }
import ./serials { SerialKey }
import ./slots { Occupancy, OnuId, Want }

// A move can't go yet, and has changed nothing. It waits for `holder` to give up the identifier
// that it wants, or else for room.
pub data Wait { want: Want, holder: SerialKey? = none }

pub type WaitList {
  to_move: Set<SerialKey> = Set(),
  waits: Map<SerialKey, Wait> = Map(),
  tried: Map<Text, Set<Text>> = Map(),  // This has `onward` as it was at each port's last try.
}

pub shared port Waits = WaitList {
  expect_moves,
  note_ending,
  is_to_move,
  leaver_with,
  note_wait,
  want_of,
  waits_for_id,
  begin_try,
  note_change,
  release_one,
}

default Waits = WaitList.new()

pub fn WaitList.new() -> WaitList { WaitList {} }

pub fn WaitList.expect_moves(edit self, to_do: [Move]) {
  moving = to_do.filter(move => move.undo is not some(:nothing))
  @to_move = Set.of(moving.map(move => move.terminal()))
}

pub fn WaitList.note_ending(edit self, move: Move) {
  terminal = move.terminal()
  _ = @to_move.swap_remove(terminal)
  _ = @waits.swap_remove(terminal)
  @note_change(move.old_port)
  @note_change(move.new_port)
}

pub fn WaitList.is_to_move(self, terminal: SerialKey) -> Bool { @to_move.has(terminal) }

// Returns a terminal that has this identifier, and whose move or undo hasn't ended.
pub fn WaitList.leaver_with(self, id: OnuId, occupancy: Occupancy) -> SerialKey? {
  SerialKey(try occupancy.holder_where(id, serial => @to_move.has(SerialKey(serial))))
}

pub fn WaitList.note_wait(edit self, move: Move, wait: Wait) { @waits[move.terminal()] = wait }

// The list doesn't have the identifier that a move is to keep, so this is from its last try.
pub fn WaitList.want_of(self, move: Move) -> Want {
  @waits.get(move.terminal())?.want else panic("a move only waits once it has been tried")
}

// The terminal whose identifier this one waits for, until that one's move has ended.
fn WaitList.awaited_by(self, terminal: SerialKey) -> read SerialKey? {
  some(Wait { holder: some(holder), .. }) = @waits.get(terminal) else return none
  if @to_move.has(holder) { holder } else { none }
}

pub fn WaitList.waits_for_id(self, move: Move) -> Bool { @awaited_by(move.terminal()) is not none }

// Returns false if the moves that wait for this port would fare as they did at their last try,
// since nothing has changed there and its undos can't have changed turns. `onward` is the port's
// `UndoOrder.ports_after`.
pub fn WaitList.begin_try(edit self, port: Str, onward: Set<Text>) -> Bool {
  if @tried.get(port) == onward { return false }
  @tried[port] = onward
  true
}

pub fn WaitList.note_change(edit self, port: Str) { _ = @tried.swap_remove(port) }

// For when nothing can go on. Returns a terminal that no longer waits for its identifier. It was at
// the end of a chain of waits, or in a ring of them, so that if it's an undo, those behind it get
// theirs.
pub fn WaitList.release_one(edit self, list: [Move]) -> SerialKey? {
  first = try list.first_where(move => @waits_for_id(move))
  var terminal = first.terminal(), seen = Set<SerialKey>()
  while seen.add(terminal) {
    holder = @awaited_by(terminal) else break
    if @awaited_by(holder) is none { break }
    terminal = holder
  }

  if edit @waits.get(terminal) is some(wait) { wait.holder = none }
  terminal
}
