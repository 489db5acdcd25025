// Works through the list, several moves at a time, and reports how each one ends.
import io
import printf
import tasks
import ./journal { Attempt, Ending, History, Journal, Outcome }
import ./mover
import ./moves { Move }
import ./olt
import ./slots { Ledger, Slots }

pub type Count = Int where it >= 1

// `endings` has the latest for each serial number.
pub data Summary { endings: Map<Text, Ending> = Map(), stop_reason: Text? = none }

type Progress { summary: Summary = Summary {} }

shared port Run = Progress { note, stop, stop_reason, snapshot }

fn Progress.note(edit self, serial: Str, ending: Ending) { @summary.endings[serial] = ending }

// Lets the moves that are under way finish, and starts no more.
fn Progress.stop(edit self, reason: Str) {
  if @summary.stop_reason is none { @summary.stop_reason = reason }
}

fn Progress.stop_reason(self) -> Text? { @summary.stop_reason }
fn Progress.snapshot(self) -> Summary { @summary }

pub fn run(list: [Move], history: History, parallel: Count) -> Summary {
  with Run = Progress {}, Slots = Ledger.new() {
    resumed = resume_all(history.unfinished.values(), list, parallel)
    var to_do = List<Move>()
    for move in list {
      if resumed.get(move.serial) is some((tried, ending)) {
        is_settled = ending is :stranded or (ending is :completed and tried == move)
        if not is_settled { to_do.push(move) }
      } else if history.completed.get(move.serial) == move {
        show(move, Outcome { ending: :completed, detail: "in an earlier run" })
      } else {
        to_do.push(move)
      }
    }

    move_all(to_do, parallel)
    Run.snapshot()
  }
}

// These terminals may be out of service, so they come first, and even if the run has been stopped.
fn resume_all(attempts: [Attempt], list: [Move], parallel: Count) -> Map<Text, (Move, Ending)> {
  for attempt in attempts { mover.hold_places(attempt) }

  Map.of_pairs(tasks.map(attempts, max_tasks: parallel, attempt => {
    listed = list.first_where(move => move.serial == attempt.move.serial)
    (tried, outcome) = mover.resume(attempt, listed)
    report(tried, outcome)
    (tried.serial, (tried, outcome.ending))
  }))
}

// A move to a full port waits, since another move may make room. It's skipped once a whole pass
// over the waiting moves has got nowhere.
fn move_all(list: [Move], parallel: Count) {
  var waiting = run_queues(list.map(move => [move]), parallel)
  while not waiting.is_empty() {
    // With one queue for each port, a port that's still full costs one try, however many wait.
    left = run_queues(waiting.group_by(move => move.new_port).values(), parallel)
    if left.size == waiting.size { break }
    waiting = left
  }

  for move in waiting { report(move, mover.skipped("no room on {move.new_port}")) }
}

// Runs each queue until one of its moves finds no room, and returns the moves that are left.
fn run_queues(queues: [List<Move>], parallel: Count) -> List<Move> {
  tasks
    .map(queues, max_tasks: parallel, queue => {
      for at, move in queue {
        outcome = try_move(move) catch mover.NoRoom(_) { return copy queue[at..] }
        report(move, outcome)
      }

      []
    })
    .flat_map(left => left)
}

fn try_move(move: Move) -> Outcome {
  if Run.stop_reason() is some(reason) { return mover.skipped("not started, since {reason}") }

  mover.carry_out(move) catch olt.Problem(problem) {
    if problem is :unavailable(reason) { Run.stop("the API is unavailable: {reason}") }
    mover.skipped(problem.reason())
  }
}

fn report(move: Move, outcome: Outcome) {
  if Journal.finish(move, outcome) is not :saved { Run.stop("the log can't be written") }
  show(move, outcome)
}

fn show(move: Move, outcome: Outcome) {
  Run.note(move.serial, outcome.ending)
  detail = printf.replace_control_chars(outcome.detail)
  line = "{move.serial} {move.old_port} -> {move.new_port} {outcome.ending.label}: {detail}\n"

  // A plain print to a closed pipe would end the program with terminals out of service.
  io.write_stdout(line) catch _ { Run.stop("the output can't be written") }
}

pub fn Summary.serials(self, ending: Ending) -> List<Text> {
  @endings.filter_map((serial, each) => if each == ending { serial } else { none })
}
