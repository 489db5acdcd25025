import system { FakeDisk }
import tasks

with Fs, Disk, FileInfo, FileControl = FakeDisk.new()

const move = Move { serial: "X", old_port: "a", new_port: "b", profile: "gold" }
const attempt = Attempt { move, key: "k", way_back_id: 2, old_profile: "basic", new_id: 1 }

// Lets one run open the log and add to it.
fn add_to_log(lines: [Line]) -> List<Bool> {
  var log = open("log").0
  with Lines = mailbox.new() {
    tasks.cancel_when_with(
      edit log,
      () => tasks.map(lines, line => send(line)),
      lent => lent.serve(),
    )
  }
}

fn history() -> History { open("log").1 }

fn unfinished() -> List<Attempt> { history().unfinished.values().map(begun => begun.attempt) }

fn started(new_id: OnuId) -> Line {
  :started(Started { at: Moment.epoch(), attempt: Attempt { ..attempt, new_id } })
}

fn ended(outcome: Ending) -> Line {
  :ended(Ended { at: Moment.epoch(), outcome, move, detail: "" })
}

test "an attempt stays unfinished until it's completed, rolled back or skipped" {
  expect add_to_log([started(1)]) == [true]
  expect unfinished() == [attempt]

  ending = each(Ending.all)
  expect add_to_log([ended(ending)]) == [true]
  expect history().unfinished.has("X") == (ending is :stranded)
  expect history().completed.has("X") == (ending is :completed)
}

test "a new attempt replaces what was known of its terminal" {
  expect add_to_log([ended(:completed), started(1), started(3)]) == [true, true, true]
  expect history().completed.is_empty() and history().unfinished.get("X")?.attempt.new_id == 3
}

// The first version of this program could write such a log.
test "an attempt isn't forgotten because of a line that spells its serial number another way" {
  other = Attempt { ..attempt, move: Move { ..move, serial: "x" }, key: "other" }
  expect add_to_log([:started(Started { at: Moment.epoch(), attempt: other })]) == [true]
  expect add_to_log([started(1), ended(each(:completed, :rolled_back, :skipped))]) == [true, true]
  expect unfinished() == [other]
}

test "an attempt is read back as it was saved, whatever text the API gave" (
  saved: Attempt,
  detail: Text,
) {
  awkward = Attempt { ..saved, old_profile: "{saved.old_profile}\n\0\"" }
  stranding = Ended {
    at: Moment.epoch(),
    outcome: :stranded,
    move: saved.move,
    detail: "{detail}\n",
  }

  lines = [Line.started(Started { at: Moment.epoch(), attempt: awkward }), Line.ended(stranding)]
  expect add_to_log(lines) == [true, true]
  expect unfinished() == [awkward]
}

test "a line that was acknowledged survives a power cut" {
  expect add_to_log([started(1)]) == [true]
  Disk.restart(each(0..10))
  expect unfinished() == [attempt]
}

test "damage before the last line isn't taken for a torn end" {
  expect add_to_log([started(1), ended(:stranded)]) == [true, true]
  var damaged = io.read("log")
  damaged[each(0, 20)] = 0
  io.save("log", damaged)
  expect history() fails Damaged { line: 1 }
  expect io.read("log") == damaged
}

test "a log that's cut anywhere keeps its whole lines, and can be added to" {
  expect add_to_log([started(1)]) == [true]
  first_size = io.read("log").size
  expect add_to_log([ended(:completed)]) == [true]
  whole = io.read("log")
  padding = List.filled(each(0, 9), u8(0))
  for size in first_size..whole.size - 1 {
    io.save("log", concat([whole[..size], padding]))
    expect history().unfinished.has("X")
    expect add_to_log([ended(:completed)]) == [true]
    expect history().completed.has("X") and io.read("log").size == whole.size
  }

  io.save("log", whole[..whole.size - 1])
  expect add_to_log([ended(:completed)]) == [true]
  expect history().completed.has("X") and io.read_text("log").lines().size == 3
}

test "a damaged log, or some other file, is refused and left as it is" {
  text = each("notes", `{"a":1}`, "serial,old_port\nX,a\n", "\{\"event\":\"sta\n\n")
  io.save("log", text)
  expect history() fails Damaged { line: 1 }
  expect io.read_text("log") == text
}

test "a second run can't open the log" {
  _first = open("log")
  expect history() fails io.Error { reason: :busy, .. }
}

test "after a write has failed, nothing more is written" {
  var log = open("log").0
  Disk.sync_yielding.answer_next(:failed(:full))
  expect not log.add("first") and not log.add("second")
  expect log.failure is not none and io.read("log").is_empty()
}

test "an attempt is read with or without a place on its new port" {
  (field, new_id) = each((`1`, OnuId.of(1)), (`null`, none))
  io.save(
    "log",
    `{"event":"started","at":"2027-01-07T11:00:00Z","attempt":{"move":{"serial":"X",`
      + `"old_port":"a","new_port":"b","profile":"gold"},"key":"k","round":0,"old_id":2,`
      + `"old_profile":"basic","new_id":`
      + field
      + "}}\n",
  )
  expect unfinished() == [Attempt { ..attempt, new_id }]
}

test "some other file isn't erased because it begins with a zero" {
  io.save("log", "\0\0\0\u{1}Bud1")
  expect history() fails Damaged { line: 1 }
  expect io.read_text("log") == "\0\0\0\u{1}Bud1"
}

type Opening = Size where it < line_start.size

test "a last line is only dropped if what's left of its opening is ours" (
  zeros: List<Opening>,
  at: Opening,
  foreign: u8,
) {
  var line = copy json.encode(started(1)).bytes
  for position in zeros { line[position] = 0 }
  _ = line.pop()
  io.save("log", line)
  expect history().unfinished.is_empty() and io.read("log").is_empty()

  if foreign == 0 or foreign == line_start[at] { return }
  line[at] = foreign
  io.save("log", line)
  expect history() fails Damaged { .. }
  expect io.read("log") == line
}

test "a log from before undos were possible can be undone, and the undo is read back" {
  old_move = `{"serial":"X","old_port":"a","new_port":"b","profile":"gold"}`
  expect json.encode(move) == old_move
  io.save(
    "log",
    `{"event":"started","at":"2027-01-07T14:01:32.209223Z","attempt":{"move":`
      + old_move
      + `,"key":"k","round":0,"old_id":21,"old_profile":"","new_id":1}}`
      + "\n"
      + `{"event":"ended","at":"2027-01-07T14:01:32.213907Z","outcome":"completed","move":`
      + old_move
      + `,"detail":"id 1"}`
      + "\n",
  )
  undo = history().trail.undos([move])[0]
  expect undo.new_port == "a" and undo.wanted_id() == 21 and undo.profile == ""

  expect add_to_log([
    :ended(Ended { at: Moment.epoch(), outcome: :completed, move: undo, detail: "" }),
  ]) == [true]
  expect history().trail.has_completed(undo) and history().completed.get("X") != move
}
