// Keeps what the log says of the moves that were made, and turns a list into the moves that undo
// it.
import ./journal { Attempt, Begun, Outcome }
import ./moves { Move, Restore }
import ./serials { SerialKey }

// What a row is known by.
data Route { terminal: SerialKey, old_port: Text, new_port: Text }

fn route_of(move: Move) -> Route {
  terminal = move.terminal()
  if move.undo is none {
    Route { terminal, old_port: move.old_port, new_port: move.new_port }
  } else {
    Route { terminal, old_port: move.new_port, new_port: move.old_port }
  }
}

// A move that this program began and completed. `number` counts those before it.
data Made { begun: Begun, number: Size }

// An undo after which no move or undo of its terminal has been completed. It's in doubt if one
// that was begun may have left the terminal somewhere else.
data Undone { route: Route, is_in_doubt: Bool = false }

pub type Trail {
  made: Map<Route, List<Made>> = Map(),  // These haven't been undone. The latest is last.
  undone: Map<SerialKey, Undone> = Map(),
  count: Size = 0,
}
  // An undo is never itself undone.
  claim every route, moves in @made {
    every made in moves {
      made.begun.attempt.move.undo is none
        and route.terminal.capitals == made.begun.attempt.move.serial.upper_ascii()
        and route.old_port == made.begun.attempt.move.old_port
        and route.new_port == made.begun.attempt.move.new_port
    }
  }

pub fn Trail.new() -> Trail { Trail {} }

pub fn Trail.note_start(edit self, move: Move) {
  claim identical(@made, old @made)

  route = route_of(move)
  if move.undo is none
      and edit @undone.get(route.terminal) is some(undone)
      and undone.route == route {
    undone.is_in_doubt = true
  }
}

// `begun` is the attempt that this outcome ends, if there's one.
pub fn Trail.note_end(edit self, move: Move, outcome: Outcome, take begun: Begun?) {
  // A move can only be undone if this program began it, and it was then completed.
  claim every route: Route {
    every made in @made_on(route) {
      (old self).made_on(route).has(made)
        or (outcome.ending is :completed
          and not outcome.by_others
          and made.begun.attempt.move == move
          and old begun == made.begun)
    }
  }

  // It can be undone until its undo is completed, and not after. Earlier moves still can.
  claim if move.undo is not none {
    if outcome.ending is :completed and move.undo is some(:restore(_)) {
      earlier = (old self).made_on(route_of(move))
      @made_on(route_of(move)) == earlier[..max(earlier.size - 1, 0)]
    } else {
      identical(@made, old @made)
    }
  }

  // Once a terminal has been moved, no earlier undo of it counts as completed.
  claim every undo: Move {
    if outcome.ending is :completed
        and undo.serial.upper_ascii() == move.serial.upper_ascii()
        and @has_completed(undo) {
      move.undo is not none and route_of(undo) == route_of(move)
    }
  }

  route = route_of(move)

  // A resumed move is skipped wherever its terminal turns up.
  if outcome.ending is :skipped
      and begun is not none
      and edit @undone.get(route.terminal) is some(undone) {
    undone.is_in_doubt = true
  }

  if outcome.ending is not :completed { return }
  if move.undo is some(undo) {
    if undo is :restore(_) and edit @made.get(route) is some(moves) { _ = moves.pop() }
    @undone[route.terminal] = Undone { route }
    return
  }

  // A move that wasn't begun was only found on its new port.
  _ = @undone.swap_remove(route.terminal)
  if take begun is some(ours) and ours.attempt.move == move and not outcome.by_others {
    @made.get_or_insert(route, []).push(Made { begun: ours, number: @count })
    @count += 1
  }
}

spec fn Trail.made_on(self, route: Route) -> List<Made> { @made.get(route) else [] }

pub fn Trail.has_completed(self, undo: Move) -> Bool {
  route = route_of(undo)
  @undone.get(route.terminal) is some(undone) and undone.route == route and not undone.is_in_doubt
}

// The move that a row stands for. Right after the row's own undo there's none, or running the same
// command again would take back an earlier move too.
fn Trail.move_for(self, route: Route) -> Made? {
  if @undone.get(route.terminal)?.route == route { return none }
  (try @made.get(route)).last()
}

// Whether these undo every move that was ever made with this log, and so retrace its steps.
pub fn Trail.is_retraced_by(self, undos: [Move]) -> Bool {
  undos.count(undo => undo.wanted_id() is not none) == @count
}

// Returns an undo for each row. The latest move's is first, and rows with no move come last.
pub fn Trail.undos(self, rows: [Move]) -> List<Move> {
  claim result.size == rows.size and every undo in result { undo.undo is not none }

  rows.sorted_by(row => -(@move_for(route_of(row))?.number else -1)).map(row => @undo_of(row))
}

fn Trail.undo_of(self, row: Move) -> Move {
  claim result.undo is not none
    and result.old_port == row.new_port
    and result.new_port == row.old_port

  // It only restores what the latest move with the row's terminal and ports changed.
  claim if result.undo is some(:restore(restore)) {
    @made_on(route_of(result)).last() is some(Made { begun, .. })
      and (begun.attempt.move.serial, begun.attempt.move.old_port, begun.attempt.move.new_port)
        == (result.serial, row.old_port, row.new_port)
      and restore.given_profile == begun.attempt.move.profile
      and restore.id == begun.original_id
      and result.profile == begun.attempt.old_profile
  }

  back = Move { ..row, old_port: row.new_port, new_port: row.old_port, undo: :nothing }
  Made { begun, .. } = @move_for(route_of(back)) else return back
  Attempt { move, old_profile, .. } = begun.attempt
  restore = Restore { id: begun.original_id, given_profile: move.profile }
  Move { ..back, serial: move.serial, profile: old_profile, undo: :restore(restore) }
}
