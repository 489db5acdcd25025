import ./journal { Ending, History }

const row = Move { serial: "X", old_port: "a", new_port: "b", profile: "gold" }
const attempt = Attempt { move: row, key: "k", way_back_id: 21, old_profile: "basic", new_id: 1 }

const back = Move {
  serial: "X",
  old_port: "b",
  new_port: "a",
  profile: "basic",
  undo: :restore(Restore { id: 21, given_profile: "gold" }),
}

fn History.end(edit self, move: Move, ending: Ending) {
  @note_end(move, Outcome { ending, detail: "" })
}

fn History.run(edit self, begun: Attempt, ending: Ending = :completed) {
  @note_start(begun)
  @end(begun.move, ending)
}

test "a row stands for a move that was begun and completed, whatever its profile or case" {
  var history = History {}
  ending = each(Ending.all)
  history.run(attempt, ending)
  history.end(row, :completed)  // A later run finds it on the new port.
  undo = history.trail.undo_of(Move { ..row, serial: "x", profile: "silver" })
  expect if ending is :completed | :stranded { undo == back } else { undo.undo == :nothing }
  expect history.trail.undo_of(Move { ..row, new_port: "c" }).undo == :nothing
}

test "the latest move comes first, and stands for its row" {
  var history = History {}
  (y, z) = (Move { ..row, serial: "Y" }, Move { ..row, serial: "Z" })
  history.run(attempt)
  history.run(Attempt { ..attempt, move: y })
  expect history.trail.undos([z, row, y]).map(undo => undo.serial) == ["Y", "X", "Z"]

  history.run(Attempt { ..attempt, key: "later", way_back_id: 5 })
  history.run(Attempt { ..attempt, key: "failed", way_back_id: 6 }, :rolled_back)
  expect history.trail.undos([z, y, row]).map(undo => undo.wanted_id()) == [5, 21, none]
}

test "the identifier is the one that the terminal had, whichever a rollback was to get" {
  var history = History {}
  history.note_start(each(attempt, Attempt { ..attempt, way_back_id: 2, unusable_id: 21 }))
  history.run(Attempt { ..attempt, way_back_id: 3 }, :stranded)
  history.run(Attempt { ..attempt, way_back_id: 3, round: 1 })
  expect history.trail.undos([row]) == [back]
}

test "an undo can be tried until it's completed, and is never itself undone" {
  var history = History {}
  history.run(attempt)
  ending = each(Ending.all)
  history.run(
    Attempt { ..attempt, move: back, key: "undo", way_back_id: 1, old_profile: "gold" },
    ending,
  )
  expect history.trail.has_completed(back) == (ending is :completed)
  expect (history.trail.undo_of(row) == back) == (ending is not :completed)
  expect history.trail.undo_of(Move { ..back, undo: none }).undo == :nothing
}

test "an undo doesn't count as completed once its move is begun again, or found done" {
  var history = History {}
  history.run(attempt)
  history.end(back, :completed)
  if each(true, false) { history.note_start(attempt) } else { history.end(row, :completed) }
  expect not history.trail.has_completed(back) and history.trail.undo_of(row).undo == :nothing
}

test "an undo is in doubt once a later move was begun and skipped, but not if it was rolled back" {
  var history = History {}
  history.run(attempt)
  history.end(back, :completed)
  elsewhere = Move { ..row, new_port: "c" }
  history.end(elsewhere, :skipped)  // This one wasn't begun.
  ending = each(Ending.skipped, :rolled_back)
  history.run(Attempt { ..attempt, move: elsewhere, key: "later" }, ending)
  expect history.trail.has_completed(back) == (ending is :rolled_back)
}

test "an earlier move with the same ports is only undone once the terminal has been moved since" {
  var history = History {}
  history.run(attempt)
  history.run(Attempt { ..attempt, key: "later", way_back_id: 5 })
  history.end(history.trail.undo_of(row), :completed)
  if each(true, false) {
    history.run(Attempt { ..attempt, key: "failed" }, :rolled_back)
  }

  expect history.trail.undo_of(row).undo == :nothing

  history.end(history.trail.undo_of(row), :completed)  // It's found on its old port.
  history.end(Move { ..row, serial: "x", old_port: "c" }, :completed)
  expect not history.trail.has_completed(back) and history.trail.undo_of(row) == back
}
