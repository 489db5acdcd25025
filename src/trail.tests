import ./journal { Ending }

const row = Move { serial: "X", old_port: "a", new_port: "b", profile: "gold" }
const attempt = Attempt { move: row, key: "k", old_id: 21, old_profile: "basic", new_id: 1 }

const back = Move {
  serial: "X",
  old_port: "b",
  new_port: "a",
  profile: "basic",
  undo: :restore(Restore { id: 21, given_profile: "gold" }),
}

fn Trail.end(edit self, move: Move, ending: Ending) {
  @note_end(move, Outcome { ending, detail: "" })
}

fn Trail.run(edit self, begun: Attempt, ending: Ending = :completed) {
  @note_start(begun)
  @end(begun.move, ending)
}

test "a row stands for a move that was begun and completed, whatever its profile or case" {
  var trail = Trail.new()
  ending = each(Ending.all)
  trail.run(attempt, ending)
  trail.end(row, :completed)  // A later run finds it on the new port.
  undo = trail.undo_of(Move { ..row, serial: "x", profile: "silver" })
  expect if ending is :completed | :stranded { undo == back } else { undo.undo == :nothing }
  expect trail.undo_of(Move { ..row, new_port: "c" }).undo == :nothing
}

test "the latest move comes first, and stands for its row" {
  var trail = Trail.new()
  (y, z) = (Move { ..row, serial: "Y" }, Move { ..row, serial: "Z" })
  trail.run(attempt)
  trail.run(Attempt { ..attempt, move: y })
  expect trail.undos([z, row, y]).map(undo => undo.serial) == ["Y", "X", "Z"]

  trail.run(Attempt { ..attempt, key: "later", old_id: 5 })
  trail.run(Attempt { ..attempt, key: "failed", old_id: 6 }, :rolled_back)
  expect trail.undos([z, y, row]).map(undo => undo.wanted_id()) == [5, 21, none]
}

test "the identifier is the one that the terminal had, whichever a rollback was to get" {
  var trail = Trail.new()
  trail.note_start(each(attempt, Attempt { ..attempt, old_id: 2, unusable_id: 21 }))
  trail.run(Attempt { ..attempt, old_id: 3 }, :stranded)
  trail.run(Attempt { ..attempt, old_id: 3, round: 1 })
  expect trail.undos([row]) == [back]
}

test "an undo can be tried until it's completed, and is never itself undone" {
  var trail = Trail.new()
  trail.run(attempt)
  ending = each(Ending.all)
  trail.run(Attempt { ..attempt, move: back, key: "undo", old_id: 1, old_profile: "gold" }, ending)
  expect trail.has_completed(back) == (ending is :completed)
  expect (trail.undo_of(row) == back) == (ending is not :completed)
  expect trail.undo_of(Move { ..back, undo: none }).undo == :nothing
}

test "an undo doesn't count as completed once its move is begun again, or found done" {
  var trail = Trail.new()
  trail.run(attempt)
  trail.end(back, :completed)
  if each(true, false) { trail.note_start(attempt) } else { trail.end(row, :completed) }
  expect not trail.has_completed(back) and trail.undo_of(row).undo == :nothing
}

test "nor once another move was begun and skipped, though it does if that was rolled back" {
  var trail = Trail.new()
  trail.run(attempt)
  trail.end(back, :completed)
  elsewhere = Move { ..row, new_port: "c" }
  trail.end(elsewhere, :skipped)  // This one wasn't begun.
  ending = each(Ending.skipped, :rolled_back)
  trail.run(Attempt { ..attempt, move: elsewhere, key: "later" }, ending)
  expect trail.has_completed(back) == (ending is :rolled_back)
}

test "an earlier move with the same ports is only undone once the terminal has been moved since" {
  var trail = Trail.new()
  trail.run(attempt)
  trail.run(Attempt { ..attempt, key: "later", old_id: 5 })
  trail.end(trail.undo_of(row), :completed)
  if each(true, false) {
    trail.run(Attempt { ..attempt, key: "failed" }, :rolled_back)
  }

  expect trail.undo_of(row).undo == :nothing

  trail.end(trail.undo_of(row), :completed)  // It's found on its old port.
  trail.end(Move { ..row, serial: "x", old_port: "c" }, :completed)
  expect not trail.has_completed(back) and trail.undo_of(row) == back
}
