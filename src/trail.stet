// Keeps what the log says of the moves that were made, and turns a list into the moves that undo
// it.
import ./journal { Attempt, Outcome }
import ./moves { Move, Restore }
import ./slots { OnuId }

// What a row is known by. The serial number is in capitals.
data Route { serial: Text, old_port: Text, new_port: Text }

fn route_of(move: Move) -> Route {
  serial = move.serial.upper_ascii()
  if move.undo is none {
    Route { serial, old_port: move.old_port, new_port: move.new_port }
  } else {
    Route { serial, old_port: move.new_port, new_port: move.old_port }
  }
}

// A move that this program began, with the identifier and the profile that the terminal had.
data Begun { move: Move, key: Text, old_id: OnuId, old_profile: Text }

// `number` counts the moves that were completed before it.
data Made { begun: Begun, number: Size }

pub type Trail {
  begun: Map<Text, Begun> = Map(),  // This is by serial number, like the log's unfinished attempts.
  made: Map<Route, Made> = Map(),   // This has each route's latest move, until it's undone.
  undone: Set<Route> = Set(),
  count: Size = 0,
}
  // An undo is never itself undone.
  claim every route, made in @made {
    made.begun.move.undo is none
      and route.serial == made.begun.move.serial.upper_ascii()
      and route.old_port == made.begun.move.old_port
      and route.new_port == made.begun.move.new_port
  }

pub fn Trail.new() -> Trail { Trail {} }

pub fn Trail.note_start(edit self, attempt: Attempt) {
  // What the terminal had is taken from the attempt's first record.
  claim @begun.get(attempt.move.serial) is some(begun)
    and begun.move == attempt.move
    and begun.old_profile == attempt.old_profile
    and begun.old_id == match (old @begun).get(attempt.move.serial) {
      some(first) if first.key == attempt.key => first.old_id
      else => attempt.original_id()
    }

  claim identical(@made, old @made)

  move = attempt.move
  old_id = @original_id(attempt)
  @begun[move.serial] = Begun { move, key: attempt.key, old_id, old_profile: attempt.old_profile }
  if move.undo is none { _ = @undone.swap_remove(route_of(move)) }
}

// The identifier that the terminal had as the attempt began. A later record of the same attempt may
// have another, which a rollback tried.
pub fn Trail.original_id(self, attempt: Attempt) -> OnuId {
  claim if @begun.get(attempt.move.serial) is some(first) and first.key == attempt.key {
    result == first.old_id
  }

  match @begun.get(attempt.move.serial) {
    some(first) if first.key == attempt.key => first.old_id
    else => attempt.original_id()
  }
}

pub fn Trail.note_end(edit self, move: Move, outcome: Outcome) {
  // A move can only be undone if this program began it, and it was then completed.
  claim every route, made in @made {
    (old @made).get(route) == made
      or (outcome.ending is :completed
        and not outcome.by_others
        and made.begun.move == move
        and (old @begun).get(move.serial) == made.begun)
  }

  // It can be undone until its undo is completed, and not after.
  claim if move.undo is not none {
    if outcome.ending is :completed {
      not @made.has(route_of(move))
    } else {
      identical(@made, old @made)
    }
  }

  // Once a terminal has been moved, no earlier undo of it counts as completed.
  claim every undo: Move {
    if outcome.ending is :completed
        and undo.serial.upper_ascii() == move.serial.upper_ascii()
        and @has_completed(undo) {
      move.undo is not none and route_of(undo) == route_of(move)
    }
  }

  if outcome.ending is :stranded { return }
  attempt = @begun.swap_remove(move.serial)
  if outcome.ending is not :completed { return }

  route = route_of(move)
  if move.undo is not none {
    _ = @made.swap_remove(route)
    _ = @undone.add(route)
    return
  }

  // A move that wasn't begun was only found on its new port.
  _ = @undone.swap_remove(route)
  if attempt is some(begun) and begun.move == move and not outcome.by_others {
    @made[route] = Made { begun, number: @count }
    @count += 1
  }
}

pub fn Trail.has_completed(self, undo: Move) -> Bool { @undone.has(route_of(undo)) }

// Whether these undo every move that was ever made with this log, and so retrace its steps.
pub fn Trail.is_retraced_by(self, undos: [Move]) -> Bool {
  undos.count(undo => undo.wanted_id() is not none) == @count
}

// Returns an undo for each row. The latest move's is first, and rows with no move come last.
pub fn Trail.undos(self, rows: [Move]) -> List<Move> {
  claim result.size == rows.size and every undo in result { undo.undo is not none }

  rows.sorted_by(row => -(@made.get(route_of(row))?.number else -1)).map(row => @undo_of(row))
}

fn Trail.undo_of(self, row: Move) -> Move {
  claim result.undo is not none
    and result.old_port == row.new_port
    and result.new_port == row.old_port

  // It only restores what a move with the row's terminal and ports changed.
  claim if result.undo is some(:restore(restore)) {
    @made.get(route_of(result)) is some(Made { begun, .. })
      and (begun.move.serial, begun.move.old_port, begun.move.new_port)
        == (result.serial, row.old_port, row.new_port)
      and restore.given_profile == begun.move.profile
      and restore.id == begun.old_id
      and result.profile == begun.old_profile
  }

  back = Move { ..row, old_port: row.new_port, new_port: row.old_port, undo: :nothing }
  Made { begun, .. } = @made.get(route_of(back)) else return back
  restore = Restore { id: begun.old_id, given_profile: begun.move.profile }
  Move { ..back, serial: begun.move.serial, profile: begun.old_profile, undo: :restore(restore) }
}
