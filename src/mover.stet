// Takes one terminal from its old port to its new one, or back again if that fails.
import uuid
import ./activation
import ./admission { IfInUse, Refusal }
import ./journal { Attempt, Journal, Outcome }
import ./moves { Move }
import ./olt { Olt, Place }
import ./outcomes { skipped, stranded }
import ./placing
import ./policy { Policy, keeps_ids }
import ./slots { OnuId, Slots, Want }
import ./stop { Stop }
import ./waits { Wait }

// ## Terms for the claims, each about the calls that one move has made so far

spec fn has_every_activation_failed() -> Bool {
  every Olt.activate(_, _, _) returned verdict { verdict is :ok(:failed(_) | :not_started(_)) }
}

// The API's latest word is that the terminal is on no port, and every activation so far has failed.
spec fn is_on_no_port(serial: Str) -> Bool {
  (last Olt.locate(asked) returned :found(places) and asked == serial and places.is_empty())
    and has_every_activation_failed()
}

// The ledger has just given the terminal this place, from the latest description of that port.
spec fn was_assigned(serial: Str, place: Place) -> Bool {
  last Slots.assign(port, holder, _, _) returned some(id)
    and id == place.id
    and holder == serial
    and port.name == place.port
    and last Olt.read_port returned :found(described)
    and described == port
}

// The ledger has just given this place when it was asked for `wanted` or none. So by its own claim,
// that's the place's identifier.
spec fn was_assigned_only(wanted: OnuId?, place: Place) -> Bool {
  last Slots.assign(_, _, preferred, _, or_none) returned some(id)
    and id == place.id
    and preferred == wanted
    and or_none
}

// The ledger has given the terminal this identifier on its old port, as it would for a rollback:
// from the API's latest description of that port, less the terminal itself. It was asked for the
// present one, which it gives unless that's out of range or another terminal's.
spec fn has_way_back(move: Move, present_id: OnuId, id: OnuId) -> Bool {
  last Slots.assign(port, holder, preferred, _) returned some(given)
    and given == id
    and preferred == present_id
    and holder == move.serial
    and port.name == move.old_port
    and last Olt.read_port returned :found(described)
    and port == slots.Port { ..described, onus: port.onus }
    and port.onus == described.onus.filter(onu => not onu.serial.equals_no_case_ascii(holder))
}

// Nothing has been released since the latest place was assigned.
spec fn is_still_held() -> Bool {
  after Slots.release(_, _) returned _ { Slots.assign called }
}

// The terminal can't appear on this port through our doing, and won't have to go back to it.
spec fn can_release(port: Str, old_port: Str) -> Bool {
  (every Olt.activate(_, _, place) returned verdict {
    place.port != port or verdict is :ok(:failed(_) | :not_started(_))
  })
    and (port != old_port
      or last Olt.activate returned :ok(:done)
      or (last Slots.assign(described, _, _, _) returned none and described.name == port))
}

// A rerun that reads this record will cancel the operation, and hold the place meanwhile.
spec fn names_activation(logged: Attempt, operation: Str, serial: Str, place: Place) -> Bool {
  logged.move.serial == serial
    and ((operation == logged.activation()
        and logged.new_id == place.id
        and place.port == logged.move.new_port
        and place.profile == logged.move.profile)
      or (operation == logged.rollback()
        and place == Place {
          port: logged.move.old_port,
          id: logged.way_back_id,
          profile: logged.old_profile,
        }))
}

// The log has acknowledged a record of this activation. A later record has it too, since one that
// wasn't acknowledged may still be on the disk.
spec fn is_in_log(operation: Str, serial: Str, place: Place) -> Bool {
  (any Journal.start(logged) returned :saved { names_activation(logged, operation, serial, place) })
    and after Journal.start(logged) returned _ {
      names_activation(logged, operation, serial, place)
        or any Journal.start(later) returned :saved {
          names_activation(later, operation, serial, place)
        }
    }
}

spec fn was_settled(operation: Str) -> Bool {
  Olt.settle(operation) returned :ok(:done | :failed(_))
}

// None of the attempt's operations can still take effect.
spec fn is_over(attempt: Attempt) -> Bool {
  was_settled(attempt.deactivation())
    and was_settled(attempt.activation())
    and was_settled(attempt.rollback())
}

// Such a move has one hold and not two. The list can't have one, so nor can a log that we wrote.
spec fn is_within_one_port(move: Move, listed: Move?) -> Bool {
  move.new_port == move.old_port or listed?.new_port == move.old_port
}

// No deactivation has taken effect, or still can.
spec fn is_undisturbed() -> Bool {
  every Olt.deactivate(_, _, _) returned verdict { verdict is :ok(:failed(_) | :not_started(_)) }
}

spec fn was_activated_on(port: Str, profile: Str) -> Bool {
  last Olt.activate(_, _, place) returned :ok(:done)
    and place.port == port
    and place.profile == profile
}

// The terminal has been activated there, or the API lists it there alone and it was left as it is.
spec fn ends_on(serial: Str, port: Str, profile: Str) -> Bool {
  was_activated_on(port, profile)
    or (Olt.deactivate never called
      and Olt.activate never called
      and (last Olt.locate(asked) returned :found([place])
        and asked == serial
        and place.port == port
        and place.profile == profile))
}

// The terminal was last activated with this identifier, or was found with it and left as it is.
spec fn ends_with_id(id: OnuId) -> Bool {
  (last Olt.activate(_, _, place) returned _ and place.id == id)
    or (Olt.activate never called and (last Olt.locate returned :found([found]) and found.id == id))
}

// Going back was tried, or could have put the terminal on two ports.
spec fn did_all_it_could() -> Bool {
  activation.bring_up(side: :old_port) called
    or any Olt.activate(_, _, _) returned verdict {
      verdict is not :ok(:done | :failed(_) | :not_started(_))
    }
}

// ## Moving

// Fails with a Wait if the move can't go yet, or with a Problem if one of its first reads fails.
// Nothing has been changed then.
pub fn carry_out(move: Move, policy: Policy = Policy {}, if_in_use: IfInUse = :wait) -> Outcome {
  // Only a confirmed deactivation on the old port lets the terminal be activated.
  claim before Olt.activate(_, serial, _) {
    serial == move.serial
      and any Olt.deactivate(_, terminal, place) returned :ok(:done) {
        terminal == serial and place.port == move.old_port
      }
  }

  claim before Olt.activate(_, serial, place) {
    is_on_no_port(serial) and was_assigned(serial, place) and is_still_held()
  }

  // What's deactivated is the terminal's only registration, as the API gave it.
  claim before Olt.deactivate(_, serial, place) {
    last Olt.locate(asked) returned :found([home]) and asked == serial and home == place
  }

  // An undo only cuts off a terminal that still has the profile which its move gave it.
  claim before Olt.deactivate(_, _, place) {
    move.undo is none
      or (move.undo is some(:restore(restore)) and place.profile == restore.given_profile)
  }

  // Nobody loses service before the log has the move, and the place that the terminal had.
  claim before Olt.deactivate(operation, serial, place) {
    last Journal.start(logged) returned :saved
      and logged.move == move
      and logged.deactivation() == operation
      and serial == move.serial
      and place.port == move.old_port
      and place.profile == logged.old_profile
      and place.id == (logged.unusable_id else logged.way_back_id)
      and (place.id == logged.way_back_id or not policy.one_way)
  }

  // Nobody loses service unless the old port would take the terminal back, at the logged place.
  claim before Olt.deactivate(_, _, place) {
    policy.one_way
      or (last Journal.start(logged) returned :saved
        and has_way_back(move, place.id, logged.way_back_id))
  }

  // It's only activated where it came from as a rollback, once going on has failed.
  claim before Olt.activate(_, _, place) {
    place.port == move.new_port
      or (place.port == move.old_port and activation.bring_up(side: :new_port) returned _)
  }

  // With --keep-ids, it's only activated on the new port with the identifier that it had, and isn't
  // cut off until that one is held for it there.
  claim before Olt.activate(_, _, place) {
    not keeps_ids(policy)
      or place.port == move.old_port
      or every Olt.deactivate(_, _, home) returned _ { was_assigned_only(home.id, place) }
  }

  claim before Olt.deactivate(_, _, home) {
    not keeps_ids(policy)
      or any Slots.assign(port, _, preferred, _, or_none) returned some(_) {
        port.name == move.new_port and preferred == home.id and or_none
      }
  }

  // Nothing else is refused a place for want of one identifier, least of all a rollback.
  claim before Slots.assign(port, _, _, _, or_none) {
    not or_none or (keeps_ids(policy) and port.name == move.new_port)
  }

  // The log always has what a rerun needs to settle each operation that may take effect.
  claim before Olt.activate(operation, serial, place) { is_in_log(operation, serial, place) }
  claim before Journal.start(logged) {
    logged.move == move
      and has_every_activation_failed()
      and every Olt.deactivate(operation, _, place) returned _ {
        logged.deactivation() == operation and logged.old_profile == place.profile
      }
  }

  // Both places are held before the terminal loses service, and for as long as it may need them.
  claim before Olt.deactivate(_, serial, place) {
    (last Journal.start(logged) returned _
        and Slots.hold(place.port, serial, logged.way_back_id) called)
      and Slots.release never called
      and any Slots.assign(port, _, _, _) returned some(_) { port.name == move.new_port }
  }

  claim before Slots.hold(_, serial, _) { serial == move.serial and Olt.deactivate never called }
  claim before Slots.assign(_, serial, _, _) {
    serial == move.serial and has_every_activation_failed()
  }

  claim before Slots.release(port, serial) {
    serial == move.serial
      and (move.old_port == move.new_port or is_undisturbed() or can_release(port, move.old_port))
  }

  // A rerun holds what the log has, so it's told if a stranded terminal gave up its new place.
  claim if succeeds {
    result.ending is not :stranded
      or Slots.release(port: move.new_port) never called
      or any Journal.start(logged) returned _ { logged.new_id is none }
  }

  // Once the terminal may be out of service, it's brought up again or reported as stranded. Each
  // outcome means what README.md says.
  claim if fails { Olt.deactivate never called }
  claim if succeeds {
    match result.ending {
      :completed => ends_on(move.serial, move.new_port, move.profile)
      :rolled_back => any Olt.deactivate(_, _, home) returned :ok(:done) {
        was_activated_on(move.old_port, home.profile)
      }
      :skipped => is_undisturbed()
      :stranded =>
        Olt.deactivate called and (Olt.deactivate never returned :ok(:done) or did_all_it_could())
    }
  }

  // The API's word that a deactivation failed isn't enough to call the move skipped.
  claim if succeeds {
    result.ending is not :skipped
      or (last Olt.deactivate returned :ok(:not_started(_)))
      or after Olt.deactivate(_, _, _) returned _ {
        last Olt.locate(asked) returned :found(places)
          and asked == move.serial
          and not places.is_empty()
      }
  }

  // A stop never interrupts a move whose terminal may be cut off. api.stet claims the same of Olt.
  claim before stop.interruptible(_) {
    every Olt.deactivate(_, _, _) returned verdict { verdict is :ok(:not_started(_)) }
  } except [Olt]

  places = stop.interruptible(() => olt.locate(move.serial))
  [home] = places else return outcomes.found_elsewhere(move, places)
  if home.port != move.old_port { return outcomes.found_elsewhere(move, places) }
  if not may_cut_off(move, home.profile) {
    return skipped("on the new port, but with the profile {home.profile}")
  }

  // The new place is secured first, so that nobody loses service for a move that can't fit.
  required_id = policy.required_id(home.id)
  want = want_for(move, required_id)
  new_id = stop.interruptible(
    () => placing.secure_new_place(move, want, if_in_use)
  ) catch Refusal(refusal) {
    match refusal {
      :no_room => fail Wait { want }
      :id_in_use(holder) => fail Wait { want, holder }
      :id_unavailable(reason) => return skipped(reason)
    }
  }

  way_back_id = if policy.one_way {
    home.id
  } else {
    stop.interruptible(() => placing.secure_way_back(move, home.id)) catch e {
      Slots.release(move.new_port, move.serial)
      return match e {
        placing.NoWayBack(lack) => skipped(outcomes.no_way_back(lack.reason))
        olt.Problem(problem) => give_up(problem, outcomes.no_way_back(problem.reason()))
      }
    }
  }

  key = "{uuid.v4(Random.bytes(16))}"
  unusable_id = if way_back_id == home.id { none } else { home.id }
  attempt = Attempt { move, key, way_back_id, old_profile: home.profile, new_id, unusable_id }
  if not activation.record(attempt) { return call_off(move, journal.write_failed) }

  Slots.hold(move.old_port, move.serial, way_back_id)
  match olt.deactivate(attempt.deactivation(), move.serial, home) {
    :done => activation.go_forward(attempt, required_id)
    :failed(reason) => {
      // An API that has restarted may call an operation failed because it had already been done.
      is_gone = olt.locate(move.serial).is_empty() catch e {
        return stranded("deactivation failed: {reason}; that couldn't be checked: {e.reason()}")
      }

      end_without_deactivation(move, reason, is_gone)
    }
    :not_started(reason) => {
      is_gone = stop.interruptible(() => olt.locate(move.serial)).is_empty() catch _ { false }
      if not is_gone and Stop.check() is some(cause) {
        return call_off(move, outcomes.not_started(cause))
      }

      end_without_deactivation(move, reason, is_gone)
    }
    :unknown(reason) => stranded("deactivation wasn't confirmed: {reason}")
  }
}

fn may_cut_off(move: Move, profile: Str) -> Bool {
  match move.undo {
    none => true
    some(:restore(restore)) => profile == restore.given_profile
    some(:nothing) => false
  }
}

// For a row that has nothing to undo. It's completed if its terminal is on the old port already.
pub fn look_for(undo: Move) -> Outcome {
  claim result.ending is :skipped
    or (result.ending is :completed
      and last Olt.locate(asked) returned :found([place])
      and asked == undo.serial
      and place.port == undo.new_port)

  places = stop.interruptible(() => olt.locate(undo.serial)) catch problem {
    return give_up(problem, outcomes.nothing_to_undo(problem.reason()))
  }

  if places is [place] and place.port == undo.new_port { return outcomes.found_done(undo, place) }
  skipped(outcomes.nothing_to_undo(outcomes.describe(places)))
}

// Ends a move because one of its first reads failed, or was interrupted by a stop.
pub fn give_up(problem: olt.Problem, detail: Str) -> Outcome {
  if Stop.check() is some(cause) { return skipped(outcomes.not_started(cause)) }
  if problem is :unavailable(reason) { Stop.for_outage(reason) }
  skipped(detail)
}

fn end_without_deactivation(move: Move, reason: Str, is_gone: Bool) -> Outcome {
  if is_gone {
    return stranded("deactivation failed, yet the terminal is gone: {reason}")
  }

  call_off(move, "deactivation failed: {reason}")
}

fn want_for(move: Move, required_id: OnuId?) -> Want {
  if required_id is some(id) { return :required(id) }
  if move.wanted_id() is some(id) { :preferred(id) } else { :any_id }
}

// Holds the places of a move that an earlier run left unfinished, since either may yet be filled.
pub fn hold_places(attempt: Attempt) {
  claim Slots.hold(attempt.move.old_port, attempt.move.serial, attempt.way_back_id) called
  claim if attempt.new_id is some(id) {
    Slots.hold(attempt.move.new_port, attempt.move.serial, id) called
  }

  // A place that the move gave up may be another terminal's by now.
  claim before Slots.hold(port, _, _) {
    port == attempt.move.old_port or attempt.new_id is not none
  }

  claim never uses Slots except [Slots.hold]

  Slots.hold(attempt.move.old_port, attempt.move.serial, attempt.way_back_id)
  if attempt.new_id is some(id) { Slots.hold(attempt.move.new_port, attempt.move.serial, id) }
}

// `move` is the one that was tried. `has_lost_id` is for a terminal that was to keep its
// identifier, and is back with another.
pub data Resumed { move: Move, outcome: Outcome, has_lost_id: Bool = false }

// Takes up a move that was interrupted or stranded. A terminal that's on no port goes on as the
// list now says, or back if the list no longer moves it. If there's a `required_id`, it only goes
// on with that identifier.
pub fn resume(attempt: Attempt, listed: Move?, required_id: OnuId? = none) -> Resumed {
  // It only goes anywhere but back if the old port confirms the earlier run's deactivation.
  claim before Olt.activate(_, serial, place) {
    serial == attempt.move.serial
      and (place.port == attempt.move.old_port
        or Olt.settle(attempt.deactivation()) returned :ok(:done))
  }

  claim before Olt.activate(_, serial, place) {
    is_on_no_port(serial) and was_assigned(serial, place) and is_still_held()
  }

  claim before Olt.activate(_, _, _) { is_over(attempt) }

  // A move never goes onward for a listed undo. An undo only does if it's the one that's listed.
  claim before Olt.activate(_, _, place) {
    place.port == attempt.move.old_port
      or (listed is some(wanted)
        and place.port == wanted.new_port
        and (wanted == attempt.move or (wanted.undo is none and attempt.move.undo is none)))
  }

  // If there's a `required_id`, it only goes onward with that. It may still go back with any.
  claim before Olt.activate(_, _, place) {
    required_id is none
      or place.port == attempt.move.old_port
      or was_assigned_only(required_id, place)
  }

  claim before Slots.assign(port, _, _, _, or_none) {
    not or_none or (required_id is not none and port.name == listed?.new_port)
  }

  // The earlier run's record is only replaced once its operations are over. Their ids are spent.
  claim before Olt.activate(operation, serial, place) { is_in_log(operation, serial, place) }
  claim before Journal.start(logged) {
    is_over(attempt)
      and has_every_activation_failed()
      and logged.round > attempt.round
      and logged.key == attempt.key
      and logged.old_profile == attempt.old_profile
      and logged.move.serial == attempt.move.serial
      and logged.move.old_port == attempt.move.old_port
  }

  // The earlier run's places stay held until its operations are over, and then for as long as the
  // terminal may need them.
  claim before Slots.hold(_, serial, _) {
    serial == attempt.move.serial and is_over(attempt) and Olt.activate never called
  }

  claim before Slots.assign(_, serial, _, _) {
    serial == attempt.move.serial and is_over(attempt) and has_every_activation_failed()
  }

  claim before Slots.release(port, serial) {
    serial == attempt.move.serial
      and is_over(attempt)
      and (is_within_one_port(attempt.move, listed)
        or (Slots.hold never called
          and Slots.assign never called
          and last Olt.locate returned :found(places)
          and not places.is_empty())
        or can_release(port, attempt.move.old_port))
  }

  // A port's description may be too old to show a terminal that's found there, so that's held too.
  // It's only located a second time if it was on no port.
  claim Olt.locate.calls.size > 1
    or after Olt.locate(serial) returned :found(places) {
      every place in places { Slots.hold(place.port, serial, place.id) called }
    }

  // A terminal that's on no port is brought up again or reported as stranded.
  claim match result.outcome.ending {
    :completed => ends_on(attempt.move.serial, result.move.new_port, result.move.profile)
    :rolled_back => ends_on(attempt.move.serial, attempt.move.old_port, attempt.old_profile)
    :skipped => last Olt.locate returned :found(places) and not places.is_empty()
    :stranded => Journal.start never returned :saved or did_all_it_could()
  }

  // It says so just if the terminal has gone back with another identifier than `required_id`.
  claim result.has_lost_id
    == (result.outcome.ending is :rolled_back
      and required_id is some(required)
      and not ends_with_id(required))

  // The terminal may be out of service, so a stop makes no difference.
  claim never uses Stop.check except [Olt]

  // The log forgets an attempt that isn't stranded, so none of its operations may be left open.
  claim result.outcome.ending is :stranded or is_over(attempt)
  claim result.move.serial == attempt.move.serial
    and (result.move == attempt.move or result.move == listed)

  settled = settle_operations(attempt) catch problem {
    outcome = stranded("can't tell how an earlier run left it: {problem.reason()}")
    return Resumed { move: attempt.move, outcome }
  }

  (move, outcome) = if settled.places.is_empty() {
    goes_on =
      settled.was_deactivated and listed is some(wanted) and carries_on(wanted, attempt.move)
    reconnect(attempt, onward: if goes_on { listed } else { none }, required_id)
  } else {
    (attempt.move, leave_where_found(attempt, settled))
  }

  has_lost_id = required_id is not none and outcome.back_with is some(id) and id != required_id
  Resumed { move, outcome, has_lost_id }
}

// Takes a terminal that's on no port onward, or else back. Returns the move that was tried too.
fn reconnect(attempt: Attempt, onward: Move?, required_id: OnuId?) -> (Move, Outcome) {
  move = attempt.move
  round = Size.of(attempt.round + 1) else return (move, stranded("its round in the log is wrong"))
  next = Attempt { ..attempt, move: onward else move, round, new_id: none }
  if not activation.record(next) { return (move, stranded(journal.write_failed)) }

  Slots.release(move.new_port, move.serial)
  if onward is none {
    return (move, activation.go_back(next, "an earlier run left it on no port"))
  }

  (next.move, activation.go_forward(next, required_id))
}

fn leave_where_found(attempt: Attempt, settled: Settled) -> Outcome {
  Settled { was_deactivated, was_rolled_back, places } = settled
  move = attempt.move
  Slots.release(move.new_port, move.serial)
  Slots.release(move.old_port, move.serial)
  for place in places { Slots.hold(place.port, move.serial, place.id) }

  [place] = places else return outcomes.found_elsewhere(move, places)
  if place.port == move.old_port {
    if was_deactivated or was_rolled_back { return outcomes.found_back(attempt, place) }
    return skipped("an earlier run ended before deactivating it")
  }

  // An API that has restarted may deny the deactivation, but the identifier is then the logged one.
  is_ours = not was_rolled_back and (was_deactivated or attempt.new_id == place.id)
  outcome = outcomes.found_elsewhere(move, places)
  Outcome { ..outcome, by_others: outcome.ending is :completed and not is_ours }
}

// The list may give a move another port or profile, but an undo has only one place to go.
fn carries_on(listed: Move, begun: Move) -> Bool {
  if listed.undo is not none or begun.undo is not none { return listed == begun }
  listed.serial == begun.serial and listed.old_port == begun.old_port
}

// Which of an attempt's operations the old port confirmed, and where the terminal is now.
data Settled { was_deactivated: Bool, was_rolled_back: Bool, places: List<Place> }

// Makes sure that none of an attempt's operations can still take effect.
fn settle_operations(attempt: Attempt) -> Settled {
  was_deactivated = was_done(attempt.deactivation())
  _ = was_done(attempt.activation())
  was_rolled_back = was_done(attempt.rollback())
  Settled { was_deactivated, was_rolled_back, places: olt.locate(attempt.move.serial) }
}

fn was_done(operation: Str) -> Bool {
  match olt.settle(operation) {
    :done => true
    :failed(_) => false
    :not_started(reason) | :unknown(reason) => fail olt.Problem.unreadable(reason)
  }
}

// Ends a move whose terminal never left its old port.
fn call_off(move: Move, reason: Str) -> Outcome {
  Slots.release(move.old_port, move.serial)
  Slots.release(move.new_port, move.serial)
  skipped(reason)
}
