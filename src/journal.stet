// The log of moves. An attempt is recorded before it changes anything, and its outcome afterward.
import io
import json { Json }
import server/mailbox
import ./moves { Move }
import ./slots { OnuId }
import ./trail { Trail }

pub table Ending | label: Str {
  completed      | "completed"
  rolled_back    | "rolled back"
  skipped        | "skipped"
  stranded       | "stranded"
}

// `by_others` is for a move that this program began, and someone else then made from its start.
// `back_with` is the identifier of a terminal that's rolled back.
pub data Outcome { ending: Ending, detail: Text, by_others: Bool = false, back_with: OnuId? = none }

// All that a later run needs to finish or undo a move that has begun. The ids of its operations
// are made from `key`. An id works only once, so each run that takes the move up adds to `round`.
pub data Attempt {
  move: Move,
  key: Text,
  round: Size = 0,
  way_back_id: OnuId,  // A rollback asks for this. It's nearly always the identifier that it had.
  old_profile: Text,
  new_id: OnuId?,              // This is none while the move has no place on its new port.
  unusable_id: OnuId? = none,  // The identifier that it had, if that couldn't be the way back.
}

pub Attempt is Json { way_back_id as "old_id" }

pub fn Attempt.deactivation(self) -> Text { "{@key}-deactivate" }
pub fn Attempt.activation(self) -> Text { "{@key}-activate-{@round}" }
pub fn Attempt.rollback(self) -> Text { "{@key}-rollback-{@round}" }

// The API answers a repeated id with the first operation's result, so one that was shared could
// confirm an activation that never happened.
pub proof fn operation_ids_differ(a: Attempt, b: Attempt) {
  require a.key == b.key

  claim a.deactivation() == b.deactivation()
  claim a.deactivation() != b.activation() and a.deactivation() != b.rollback()
  claim a.activation() != b.rollback()
  claim (a.activation() == b.activation()) == (a.round == b.round)
  claim (a.rollback() == b.rollback()) == (a.round == b.round)
}

// `saved` means that the record is on the disk.
pub port Journal {
  start(attempt: Attempt) keeps within forever -> saved | failed
  finish(move: Move, outcome: Outcome) keeps within forever -> saved | failed
}

pub const write_failed = "the log can't be written"

// ## The file, which has one JSON object on each line

type Line = started(Started) | ended(Ended)
data Started { at: Moment, attempt: Attempt }
data Ended { at: Moment, outcome: Ending, move: Move, detail: Text, by_others: Bool? = none }

Line is Json {
  tag = :member("event")
  is_saved = true
}

const line_start = `{"event":"`

// An attempt as its latest record has it. `original_id` is the identifier that the terminal had,
// which comes from the first record, since a rollback may have tried another since.
pub data Begun { attempt: Attempt, original_id: OnuId }

// What earlier runs left. A stranded terminal's attempt is still unfinished.
//
// The two maps go by the serial number as it's spelled, and not by a SerialKey. A log from before
// `respell` existed can have two spellings of one terminal, and a line with one mustn't end an
// attempt with the other, whose terminal may be out of service.
pub data History {
  unfinished: Map<Text, Begun> = Map(),
  completed: Map<Text, Move> = Map(),
  trail: Trail = Trail.new(),
}

fn History.note(edit self, line: Line) {
  // A terminal's latest attempt is remembered until it has an outcome other than stranded.
  claim every serial: Text {
    @unfinished.get(serial)?.attempt == match line {
      :started(Started { attempt, .. }) if attempt.move.serial == serial => attempt
      :ended(Ended { move, outcome, .. }) if move.serial == serial and outcome is not :stranded =>
        none
      else => (old @unfinished).get(serial)?.attempt
    }
  }

  // A move counts as completed from when a line says so until the terminal is next disturbed.
  claim every serial: Text {
    @completed.get(serial) == match line {
      :started(Started { attempt, .. }) if attempt.move.serial == serial => none
      :ended(Ended { move, outcome: :completed, .. }) if move.serial == serial => move
      else => (old @completed).get(serial)
    }
  }

  match line {
    :started(Started { attempt, .. }) => @note_start(attempt)
    :ended(Ended { move, outcome, detail, by_others, .. }) =>
      @note_end(move, Outcome { ending: outcome, detail, by_others: by_others == true })
  }
}

pub fn History.note_start(edit self, attempt: Attempt) {
  // What the terminal had is taken from the attempt's first record.
  claim @unfinished.get(attempt.move.serial) is some(begun)
    and begun.attempt == attempt
    and begun.original_id == match (old @unfinished).get(attempt.move.serial) {
      some(earlier) if earlier.attempt.key == attempt.key => earlier.original_id
      else => attempt.unusable_id else attempt.way_back_id
    }

  serial = attempt.move.serial
  original_id = match @unfinished.get(serial) {
    some(earlier) if earlier.attempt.key == attempt.key => earlier.original_id
    else => attempt.unusable_id else attempt.way_back_id
  }

  _ = @completed.swap_remove(serial)
  @unfinished[serial] = Begun { attempt, original_id }
  @trail.note_start(attempt.move)
}

pub fn History.note_end(edit self, move: Move, outcome: Outcome) {
  // The trail is told that a move was begun just if this ends an attempt of its terminal.
  claim before Trail.note_end(_, ended, how, begun) {
    ended == move and how == outcome and begun == (old @unfinished).get(move.serial)
  }

  if outcome.ending is :stranded { return }
  if outcome.ending is :completed { @completed[move.serial] = move }
  @trail.note_end(move, outcome, @unfinished.swap_remove(move.serial))
}

pub fn History.has_completed(self, move: Move) -> Bool {
  if move.undo is none { @completed.get(move.serial) == move } else { @trail.has_completed(move) }
}

// Gives each row the serial number that the log has for its terminal, if just the case differs.
// The API has taken that spelling, and with one for each terminal, a run can compare them exactly.
pub fn History.respell(self, list: [Move]) -> List<Move> {
  claim result.size == list.size
  claim every i in 0..list.size { result[i] == Move { ..list[i], serial: result[i].serial } }

  logged = @completed.values() + @unfinished.values().map(begun => begun.attempt.move)
  known = Map.of(logged, move => (move.terminal(), move))
  list.map(row => Move { ..row, serial: (known.get(row.terminal()) else row).serial })
}

pub data Damaged { line: Int }

pub Damaged is Shown {
  fn text(self) -> Text { "line {@line} isn't a record of a move" }
}

// Returns what the log says, and how many of its bytes to keep. Only the last line may be torn:
// skipping any other could forget a terminal that's out of service.
fn read(contents: [u8]) -> (History, Size) {
  claim if succeeds { result.1 <= contents.size }

  var history = History {}, kept = 0, number = 0
  while kept < contents.size {
    number += 1
    (text, rest) = contents[kept..].cut('\n')
    end = contents.size - (rest?.size else 0)
    if text.utf8() is some(utf8) and json.try_decode<Line>(utf8) is some(line) {
      history.note(line)
    } else if end == contents.size and is_torn(contents[kept..]) {
      break
    } else if not text.trim().is_empty() {
      fail Damaged { line: number }
    }

    kept = end
  }

  (history, kept)
}

// A crash can cut a line short, and a power cut can leave zeros in it. It still has to begin like
// one of ours, so that a file that's named as the log by mistake isn't erased.
fn is_torn(line: [u8]) -> Bool {
  (line.has(0) or not line.has('\n')) and every at in 0..min(line.size, line_start.size) {
    line[at] == 0 or line[at] == line_start[at]
  }
}

// The file stays locked for as long as this exists, which keeps a second run out.
pub type LogFile { file: io.Appender, pub readonly failure: Text? = none }

pub fn open(path: Path) -> (LogFile, History) {
  var file = io.open_appender(path, wait: 0s)
  contents = file.file.read_all()
  (history, kept) = read(contents)
  file.cut_to(kept)
  if kept > 0 and contents[kept - 1] != '\n' { file.add("\n") }
  file.sync()
  (LogFile { file }, history)
}

// Returns whether the line was saved. Nothing is added after a failure, which may have torn a line.
fn LogFile.add(edit self, line: Str) -> Bool {
  claim result == (@failure is none)
  claim if result {
    @file.added == old @file.added + line.bytes + ['\n'] and @file.synced_size == @file.size
  }

  claim if old @failure is not none { not result and @file.added == old @file.added }

  if @failure is not none { return false }
  {
    @file.add("{line}\n")
    @file.sync()
  } catch e {
    @failure = "{e}"
  }

  @failure is none
}

// One task owns the file and runs `serve`. The moves send it their lines through a `Sender`.
pub shared port Lines = mailbox.Mailbox<Text, Bool>

pub fn LogFile.serve(edit self) { mailbox.serve(Lines, line => @add(line)) }

pub data Sender {}

fn send(line: Line) -> Bool {
  claim if result {
    any mailbox.call<Text, Bool>(_, sent, _) returned true { sent == json.encode(line) }
  }

  mailbox.call(Lines, json.encode(line)) catch _ { false }
}

pub Sender is Journal {
  fn start(self, attempt: Attempt) -> Journal.start {
    claim if result is :saved {
      any send(line) returned true { line is :started(started) and started.attempt == attempt }
    }

    if send(:started(Started { at: Clock.now(), attempt })) { :saved } else { :failed }
  }

  fn finish(self, move: Move, outcome: Outcome) -> Journal.finish {
    claim if result is :saved {
      any send(line) returned true {
        line is :ended(logged) and logged.move == move and logged.outcome == outcome.ending
      }
    }

    by_others = if outcome.by_others { true } else { none }
    ended = Ended {
      at: Clock.now(),
      outcome: outcome.ending,
      move,
      detail: outcome.detail,
      by_others,
    }

    if send(:ended(ended)) { :saved } else { :failed }
  }
}
