// Sees to a move that an earlier run left interrupted or stranded.
import ./activation
import ./journal { Attempt, Journal, Outcome }
import ./move_terms {
  can_release, did_all_it_could, ends_on, has_every_activation_failed, is_in_log, is_on_no_port,
  is_still_held, was_assigned, was_assigned_only,
}
import ./moves { Move }
import ./olt { Olt, Place }
import ./outcomes { skipped, stranded }
import ./slots { OnuId, Slots }
import ./stop { Stop }

// ## Terms for the claims, beside those in move_terms.stet

spec fn was_settled(operation: Str) -> Bool {
  Olt.settle(operation) returned :ok(:done | :failed(_))
}

// None of the attempt's operations can still take effect.
spec fn is_over(attempt: Attempt) -> Bool {
  was_settled(attempt.deactivation())
    and was_settled(attempt.activation())
    and was_settled(attempt.rollback())
}

// Such a move has one hold and not two. The list can't have one, so nor can a log that we wrote.
spec fn is_within_one_port(move: Move, listed: Move?) -> Bool {
  move.new_port == move.old_port or listed?.new_port == move.old_port
}

// The terminal was last activated with this identifier, or was found with it and left as it is.
spec fn ends_with_id(id: OnuId) -> Bool {
  (last Olt.activate(_, _, place) returned _ and place.id == id)
    or (Olt.activate never called and (last Olt.locate returned :found([found]) and found.id == id))
}

// ## Resuming

// Holds the places of a move that an earlier run left unfinished, since either may yet be filled.
pub fn hold_places(attempt: Attempt) {
  claim Slots.hold(attempt.move.old_port, attempt.move.serial, attempt.way_back_id) called
  claim if attempt.new_id is some(id) {
    Slots.hold(attempt.move.new_port, attempt.move.serial, id) called
  }

  // A place that the move gave up may be another terminal's by now.
  claim before Slots.hold(port, _, _) {
    port == attempt.move.old_port or attempt.new_id is not none
  }

  claim never uses Slots except [Slots.hold]

  Slots.hold(attempt.move.old_port, attempt.move.serial, attempt.way_back_id)
  if attempt.new_id is some(id) { Slots.hold(attempt.move.new_port, attempt.move.serial, id) }
}

// `move` is the one that was tried. `has_lost_id` is for a terminal that was to keep its
// identifier, and is back with another.
pub data Resumed { move: Move, outcome: Outcome, has_lost_id: Bool = false }

// Takes up a move that was interrupted or stranded. A terminal that's on no port goes on as the
// list now says, or back if the list no longer moves it. If there's a `required_id`, it only goes
// on with that identifier.
pub fn resume(attempt: Attempt, listed: Move?, required_id: OnuId? = none) -> Resumed {
  // It only goes anywhere but back if the old port confirms the earlier run's deactivation.
  claim before Olt.activate(_, serial, place) {
    serial == attempt.move.serial
      and (place.port == attempt.move.old_port
        or Olt.settle(attempt.deactivation()) returned :ok(:done))
  }

  claim before Olt.activate(_, serial, place) {
    is_on_no_port(serial) and was_assigned(serial, place) and is_still_held()
  }

  claim before Olt.activate(_, _, _) { is_over(attempt) }

  // A move never goes onward for a listed undo. An undo only does if it's the one that's listed.
  claim before Olt.activate(_, _, place) {
    place.port == attempt.move.old_port
      or (listed is some(wanted)
        and place.port == wanted.new_port
        and (wanted == attempt.move or (wanted.undo is none and attempt.move.undo is none)))
  }

  // If there's a `required_id`, it only goes onward with that. It may still go back with any.
  claim before Olt.activate(_, _, place) {
    required_id is none
      or place.port == attempt.move.old_port
      or was_assigned_only(required_id, place)
  }

  claim before Slots.assign(port, _, _, _, or_none) {
    not or_none or (required_id is not none and port.name == listed?.new_port)
  }

  // The earlier run's record is only replaced once its operations are over. Their ids are spent.
  claim before Olt.activate(operation, serial, place) { is_in_log(operation, serial, place) }
  claim before Journal.start(logged) {
    is_over(attempt)
      and has_every_activation_failed()
      and logged.round > attempt.round
      and logged.key == attempt.key
      and logged.old_profile == attempt.old_profile
      and logged.move.serial == attempt.move.serial
      and logged.move.old_port == attempt.move.old_port
  }

  // The earlier run's places stay held until its operations are over, and then for as long as the
  // terminal may need them.
  claim before Slots.hold(_, serial, _) {
    serial == attempt.move.serial and is_over(attempt) and Olt.activate never called
  }

  claim before Slots.assign(_, serial, _, _) {
    serial == attempt.move.serial and is_over(attempt) and has_every_activation_failed()
  }

  claim before Slots.release(port, serial) {
    serial == attempt.move.serial
      and is_over(attempt)
      and (is_within_one_port(attempt.move, listed)
        or (Slots.hold never called
          and Slots.assign never called
          and last Olt.locate returned :found(places)
          and not places.is_empty())
        or can_release(port, attempt.move.old_port))
  }

  // A port's description may be too old to show a terminal that's found there, so that's held too.
  // It's only located a second time if it was on no port.
  claim Olt.locate.calls.size > 1
    or after Olt.locate(serial) returned :found(places) {
      every place in places { Slots.hold(place.port, serial, place.id) called }
    }

  // A terminal that's on no port is brought up again or reported as stranded.
  claim match result.outcome.ending {
    :completed => ends_on(attempt.move.serial, result.move.new_port, result.move.profile)
    :rolled_back => ends_on(attempt.move.serial, attempt.move.old_port, attempt.old_profile)
    :skipped => last Olt.locate returned :found(places) and not places.is_empty()
    :stranded => Journal.start never returned :saved or did_all_it_could()
  }

  // It says so just if the terminal has gone back with another identifier than `required_id`.
  claim result.has_lost_id
    == (result.outcome.ending is :rolled_back
      and required_id is some(required)
      and not ends_with_id(required))

  // The terminal may be out of service, so a stop makes no difference.
  claim never uses Stop.check except [Olt]

  // The log forgets an attempt that isn't stranded, so none of its operations may be left open.
  claim result.outcome.ending is :stranded or is_over(attempt)
  claim result.move.serial == attempt.move.serial
    and (result.move == attempt.move or result.move == listed)

  settled = settle_operations(attempt) catch problem {
    outcome = stranded("can't tell how an earlier run left it: {problem.reason()}")
    return Resumed { move: attempt.move, outcome }
  }

  (move, outcome) = if settled.places.is_empty() {
    goes_on =
      settled.was_deactivated and listed is some(wanted) and carries_on(wanted, attempt.move)
    reconnect(attempt, onward: if goes_on { listed } else { none }, required_id)
  } else {
    (attempt.move, leave_where_found(attempt, settled))
  }

  has_lost_id = required_id is not none and outcome.back_with is some(id) and id != required_id
  Resumed { move, outcome, has_lost_id }
}

// Takes a terminal that's on no port onward, or else back. Returns the move that was tried too.
fn reconnect(attempt: Attempt, onward: Move?, required_id: OnuId?) -> (Move, Outcome) {
  move = attempt.move
  round = Size.of(attempt.round + 1) else return (move, stranded("its round in the log is wrong"))
  next = Attempt { ..attempt, move: onward else move, round, new_id: none }
  if not activation.record(next) { return (move, stranded(journal.write_failed)) }

  Slots.release(move.new_port, move.serial)
  if onward is none {
    return (move, activation.go_back(next, "an earlier run left it on no port"))
  }

  (next.move, activation.go_forward(next, required_id))
}

fn leave_where_found(attempt: Attempt, settled: Settled) -> Outcome {
  Settled { was_deactivated, was_rolled_back, places } = settled
  move = attempt.move
  Slots.release(move.new_port, move.serial)
  Slots.release(move.old_port, move.serial)
  for place in places { Slots.hold(place.port, move.serial, place.id) }

  [place] = places else return outcomes.found_elsewhere(move, places)
  if place.port == move.old_port {
    if was_deactivated or was_rolled_back { return outcomes.found_back(attempt, place) }
    return skipped("an earlier run ended before deactivating it")
  }

  // An API that has restarted may deny the deactivation, but the identifier is then the logged one.
  is_ours = not was_rolled_back and (was_deactivated or attempt.new_id == place.id)
  outcome = outcomes.found_elsewhere(move, places)
  Outcome { ..outcome, by_others: outcome.ending is :completed and not is_ours }
}

// The list may give a move another port or profile, but an undo has only one place to go.
fn carries_on(listed: Move, begun: Move) -> Bool {
  if listed.undo is not none or begun.undo is not none { return listed == begun }
  listed.serial == begun.serial and listed.old_port == begun.old_port
}

// Which of an attempt's operations the old port confirmed, and where the terminal is now.
data Settled { was_deactivated: Bool, was_rolled_back: Bool, places: List<Place> }

// Makes sure that none of an attempt's operations can still take effect.
fn settle_operations(attempt: Attempt) -> Settled {
  was_deactivated = was_done(attempt.deactivation())
  _ = was_done(attempt.activation())
  was_rolled_back = was_done(attempt.rollback())
  Settled { was_deactivated, was_rolled_back, places: olt.locate(attempt.move.serial) }
}

fn was_done(operation: Str) -> Bool {
  match olt.settle(operation) {
    :done => true
    :failed(_) => false
    :not_started(reason) | :unknown(reason) => fail olt.Problem.unreadable(reason)
  }
}
