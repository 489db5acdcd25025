// Works through the list, several moves at a time, and reports how each one ends.
import io
import printf
import sockets
import tasks
import ./admission { IfInUse }
import ./journal { Begun, Ending, History, Journal, Outcome }
import ./mover
import ./moves { Move }
import ./olt
import ./outcomes { skipped }
import ./placing
import ./policy { Policy, keeps_ids }
import ./resumer { Resumed }
import ./slots { Ledger, Slots }
import ./stop { Stop }
import ./undo_order { UndoOrder, Undos }
import ./waits { Wait, WaitList, Waits }

pub type Count = Int where it >= 1

// `endings` has the latest for each serial number.
pub data Summary { endings: Map<Text, Ending> = Map(), stop_reason: Text? = none }

type Tally { max_stranded: Count, newly_stranded: Size = 0, endings: Map<Text, Ending> = Map() }

shared port Run = Tally { note, count_stranding, snapshot }

fn Tally.note(edit self, serial: Str, ending: Ending) {
  claim every other: Text {
    @endings.get(other) == if other == serial { ending } else { (old @endings).get(other) }
  }

  @endings[serial] = ending
}

// Without this, a fault that strands every terminal would take the whole list out of service.
fn Tally.count_stranding(edit self) {
  claim identical(@endings, old @endings)

  @newly_stranded += 1
  if @newly_stranded >= @max_stranded { Stop.now("too many terminals were stranded") }
}

fn Tally.snapshot(self) -> Summary {
  claim identical(result.endings, @endings)
  claim last Stop.reason returned reason and result.stop_reason == reason

  Summary { endings: @endings, stop_reason: Stop.reason() }
}

pub fn run(
  rows: [Move],
  history: History,
  policy: Policy,
  parallel: Count,
  max_stranded: Count,
) -> Summary {
  // A new move could otherwise take a place that an interrupted one has.
  claim before mover.carry_out(_, _, _) { resume_all(history.unfinished.values()) returned _ }

  // With --undo, no unfinished move is told to go onward, and nothing but undos is begun.
  claim before resumer.resume(_, listed) {
    not policy.undo or listed is none or listed?.undo is not none
  }

  claim before mover.carry_out(move, _, _) { not policy.undo or move.undo is not none }

  // Every new move goes by the run's policy. A resumed one keeps an identifier just if that says
  // so, and it's the one that its attempt began with.
  claim before mover.carry_out(_, given, _) { given == policy }
  claim before resumer.resume(attempt, _, required_id) {
    any begun in history.unfinished.values() {
      begun.attempt == attempt
        and required_id == if keeps_ids(policy) { begun.original_id } else { none }
    }
  }

  // The summary is taken last, so that no outcome is missing from it.
  claim before Tally.note(_, _, _) { Tally.snapshot never called }
  claim last Tally.snapshot returned summary and identical(result, summary)

  list = history.respell(if policy.undo { history.trail.undos(rows) } else { copy rows })
  with Run = Tally { max_stranded },
      Slots = Ledger.new(),
      Waits = WaitList.new(),
      UndoOrder = Undos.new() {
    sockets.receive_signals(
      [:int, :term, :hup],
      signals => tasks.cancel_when(
        () => {
          UndoOrder.plan(list, trades_first: false)
          resumed = resume_all(history.unfinished.values(), list, parallel, policy)
          latest = if policy.undo { undos_after(resumed, rows, history) } else { list }
          to_do = still_to_do(latest, history, resumed)

          // What's left to do is picked from the list.
          prove every move in to_do { latest.has(move) }

          // So with --undo, it's all undos.
          prove if policy.undo {
            every move in to_do { move.undo is not none }
          }

          Waits.expect_moves(to_do)
          UndoOrder.plan(latest, trades_first: not history.trail.is_retraced_by(list))
          move_all(to_do, parallel, policy)
        },
        () => while signals.next() is not none {
          Stop.now("it was interrupted")
          Log.line("ponmove: finishing the moves that are under way")
        },
      ),
    )
    Run.snapshot()
  }
}

// A resumed move that turned out to have reached its new port can now be undone too. So can the
// move before a resumed undo, unless that undo was the row's own.
fn undos_after(resumed: Map<Text, Resumed>, rows: [Move], history: History) -> List<Move> {
  claim every move in result { move.undo is not none }

  own = Set.of(history.respell(history.trail.undos(rows)))
  var after = copy history
  for _, Resumed { move, outcome, .. } in resumed {
    if not own.has(move) { after.note_end(move, outcome) }
  }

  history.respell(after.trail.undos(rows))
}

fn still_to_do(list: [Move], history: History, resumed: Map<Text, Resumed>) -> List<Move> {
  // A stranded terminal isn't tried again, since a new outcome would take its place in the log and
  // in the summary. Nor is one that has lost the identifier it was to keep, or a completed move.
  // Every other move is.
  claim result == list.filter(move => match resumed.get(move.serial) {
    some(Resumed { outcome: Outcome { ending: :stranded, .. }, .. }) => false
    some(Resumed { has_lost_id: true, .. }) => false
    some(Resumed { move: tried, outcome: Outcome { ending: :completed, .. }, .. }) => tried != move
    some(_) => true
    none if move.undo is none => history.completed.get(move.serial) != move
    none => not history.trail.has_completed(move)
  })

  claim before Run.note(serial, _) { not resumed.has(serial) }

  var to_do = List<Move>()
  for move in list {
    if resumed.get(move.serial) is some(Resumed { move: tried, outcome, has_lost_id }) {
      is_done = outcome.ending is :completed and tried == move
      is_settled = is_done or outcome.ending is :stranded or has_lost_id
      if not is_settled { to_do.push(move) }
    } else if history.has_completed(move) {
      end_move(move, Outcome { ending: :completed, detail: "in an earlier run" })
    } else {
      to_do.push(move)
    }
  }

  to_do
}

// These terminals may be out of service, so they come first, and even if the run has been stopped.
fn resume_all(
  unfinished: [Begun],
  list: [Move],
  parallel: Count,
  policy: Policy,
) -> Map<Text, Resumed> {
  // Every interrupted move's places are held before any of those moves goes on, and none after.
  claim before resumer.resume(_, _) {
    every begun in unfinished { resumer.hold_places(begun.attempt) called }
  }

  claim before resumer.hold_places(_) { resumer.resume never called }

  for begun in unfinished { resumer.hold_places(begun.attempt) }

  Map.of_pairs(tasks.map(unfinished, max_tasks: parallel, begun => {
    claim last resumer.resume(begun.attempt) returned ended
      and report(ended.move, ended.outcome) called
      and result == (begun.attempt.move.serial, ended)

    listed = list.first_where(move => move.serial == begun.attempt.move.serial)
    resumed = resumer.resume(begun.attempt, listed, policy.required_id(begun.original_id))
    report(resumed.move, resumed.outcome)
    (resumed.move.serial, resumed)
  }))
}

// A move to a full port waits, since another move may make room. Those that wait go on in rounds,
// and are skipped once there's nothing left to try.
fn move_all(list: [Move], parallel: Count, policy: Policy) {
  claim before mover.carry_out(move, given, _) { list.has(move) and given == policy }

  run_together(list, parallel, policy)
  var waiting = still_waiting(list)
  while not waiting.is_empty() {
    // Only listed moves ever wait.
    invariant every move in waiting { list.has(move) }

    queues = queues_by_port(waiting)
    is_over = not run_round(queues, parallel, policy) and not break_deadlock(list, policy)
    waiting = still_waiting(queues.flat_map(queue => queue))
    if is_over { break }
  }

  for move in waiting { report(move, skipped("no room on {move.new_port}")) }
}

fn still_waiting(moves: [Move]) -> List<Move> {
  claim every move in result { moves.has(move) }

  moves.filter(move => Waits.is_to_move(move.terminal()))
}

// Moves stay in their order, and undos are put in the order in which they get room.
fn queues_by_port(waiting: [Move]) -> List<List<Move>> {
  claim every queue in result {
    every move in queue { waiting.has(move) }
  }

  waiting.group_by(move => move.new_port).map((port, queue) => {
    turns = UndoOrder.turns_on(port)
    queue.sorted_by(move => turns.get(move.terminal()) else 0)
  })
}

// Returns false if there was nothing to try.
fn run_round(queues: [List<Move>], parallel: Count, policy: Policy) -> Bool {
  claim before mover.carry_out(move, _, _) {
    any queue in queues { queue.has(move) }
  }

  by_port = tasks.map(queues, max_tasks: parallel, queue => next_in_queue(queue))
  picked = by_port.flat_map(moves => moves)

  // Each port's moves come from its own queue.
  prove every at, moves in by_port {
    every move in moves { queues[at].has(move) }
  }

  prove every move in picked {
    any moves in by_port { moves.has(move) }
  }

  prove every move in picked {
    any queue in queues { queue.has(move) }
  }

  run_together(picked, parallel, policy)

  // With none picked, a move can still have ended because its port couldn't be read.
  not picked.is_empty() or queues.any(queue => still_waiting(queue).size < queue.size)
}

// Returns the moves in one port's queue that are to be tried in this round. That costs one read,
// however many wait, and none if nothing has changed there.
fn next_in_queue(queue: [Move]) -> List<Move> {
  claim every move in result { queue.has(move) }

  // After a stop, each is called off without a call.
  if Stop.check() is not none { return queue }

  ready = queue.filter(move => not Waits.waits_for_id(move))
  first = ready.first() else return []
  if not Waits.begin_try(first.new_port, UndoOrder.ports_after(first.new_port)) { return [] }

  // This one can't take what another should get, so its own read will do.
  if ready == queue[..1] { return ready }

  occupancy = placing.survey(first) catch problem {
    report(first, mover.give_up(problem, problem.reason()))
    return []
  }

  admission.admit_together(ready, occupancy)
}

// Just one move stops waiting for its identifier, since that may let all the others go on. Returns
// false if none could.
fn break_deadlock(list: [Move], policy: Policy) -> Bool {
  claim before mover.carry_out(move, _, _) { list.has(move) }

  while Waits.release_one(list) is some(terminal) {
    move = list.first_where(listed => terminal.is_for(listed.serial))
      else panic("only listed moves wait")
    if run_move(move, policy, if_in_use: :count_as_taken) { return true }
  }

  false
}

fn run_together(moves: [Move], parallel: Count, policy: Policy) {
  claim before mover.carry_out(move, _, _) { moves.has(move) }

  _ = tasks.map(moves, max_tasks: parallel, move => run_move(move, policy, if_in_use: :wait))
}

// Returns false if the move has to wait.
fn run_move(move: Move, policy: Policy, if_in_use: IfInUse) -> Bool {
  claim after mover.carry_out(tried, _, _) returned outcome { report(tried, outcome) called }
  claim before mover.carry_out(tried, _, _) { tried == move }

  outcome = try_move(move, policy, if_in_use) catch Wait(wait) {
    Waits.note_wait(move, wait)

    // The place that it was admitted for can go to the next in its queue.
    if wait.holder is not none { Waits.note_change(move.new_port) }
    return false
  }

  if outcome.ending is :stranded { Run.count_stranding() }
  report(move, outcome)
  true
}

fn try_move(move: Move, policy: Policy, if_in_use: IfInUse) -> Outcome {
  claim before mover.carry_out(_, _, _) { last Stop.check returned none } except [olt.Olt]

  if Stop.check() is some(cause) { return skipped(outcomes.not_started(cause)) }
  if move.undo is some(:nothing) { return mover.look_for(move) }

  mover.carry_out(move, policy, if_in_use) catch olt.Problem(problem) {
    mover.give_up(problem, problem.reason())
  }
}

fn report(move: Move, outcome: Outcome) {
  // The summary gets every outcome, and the run stops if the log doesn't.
  claim Run.note(move.serial, outcome.ending) called
  claim Journal.finish(move, outcome) returned :saved or Stop.now called

  if Journal.finish(move, outcome) is not :saved { Stop.now(journal.write_failed) }
  end_move(move, outcome)
}

// Puts the outcome in the summary, lets the moves that wait for this one go on, and prints it.
fn end_move(move: Move, outcome: Outcome) {
  Run.note(move.serial, outcome.ending)
  Waits.note_ending(move)
  UndoOrder.note_ending(move, outcome.ending)
  print_outcome(move, outcome)
}

fn print_outcome(move: Move, outcome: Outcome) {
  detail = printf.replace_control_chars(outcome.detail)
  line = "{move.serial} {move.old_port} -> {move.new_port} {outcome.ending.label}: {detail}\n"

  // A plain print to a closed pipe would end the program with terminals out of service.
  io.write_stdout(line) catch _ { Stop.now("the output can't be written") }
}

pub fn Summary.serials(self, ending: Ending) -> List<Text> {
  @endings.filter_map((serial, each) => if each == ending { serial } else { none })
}
