// Makes a new move: takes one terminal from its old port to its new one, or back if that fails.
import uuid
import ./activation
import ./admission { IfInUse, Refusal }
import ./journal { Attempt, Journal, Outcome }
import ./move_terms {
  can_release, did_all_it_could, ends_on, has_every_activation_failed, is_in_log, is_on_no_port,
  is_still_held, was_activated_on, was_assigned, was_assigned_only,
}
import ./moves { Move }
import ./olt { Olt }
import ./outcomes { skipped, stranded }
import ./placing
import ./policy { Policy, keeps_ids }
import ./slots { OnuId, Slots, Want }
import ./stop { Stop }
import ./waits { Wait }

// ## Terms for the claims, beside those in move_terms.stet

// The ledger has given the terminal this identifier on its old port, as it would for a rollback:
// from the API's latest description of that port, less the terminal itself. It was asked for the
// present one, which it gives unless that's out of range or another terminal's.
spec fn has_way_back(move: Move, present_id: OnuId, id: OnuId) -> Bool {
  last Slots.assign(port, holder, preferred, _) returned some(given)
    and given == id
    and preferred == present_id
    and holder == move.serial
    and port.name == move.old_port
    and last Olt.read_port returned :found(described)
    and port == slots.Port { ..described, onus: port.onus }
    and port.onus == described.onus.filter(onu => not onu.serial.equals_no_case_ascii(holder))
}

// No deactivation has taken effect, or still can.
spec fn is_undisturbed() -> Bool {
  every Olt.deactivate(_, _, _) returned verdict { verdict is :ok(:failed(_) | :not_started(_)) }
}

// ## Moving

// Fails with a Wait if the move can't go yet, or with a Problem if one of its first reads fails.
// Nothing has been changed then.
pub fn carry_out(move: Move, policy: Policy = Policy {}, if_in_use: IfInUse = :wait) -> Outcome {
  // Only a confirmed deactivation on the old port lets the terminal be activated.
  claim before Olt.activate(_, serial, _) {
    serial == move.serial
      and any Olt.deactivate(_, terminal, place) returned :ok(:done) {
        terminal == serial and place.port == move.old_port
      }
  }

  claim before Olt.activate(_, serial, place) {
    is_on_no_port(serial) and was_assigned(serial, place) and is_still_held()
  }

  // What's deactivated is the terminal's only registration, as the API gave it.
  claim before Olt.deactivate(_, serial, place) {
    last Olt.locate(asked) returned :found([home]) and asked == serial and home == place
  }

  // An undo only cuts off a terminal that still has the profile which its move gave it.
  claim before Olt.deactivate(_, _, place) {
    move.undo is none
      or (move.undo is some(:restore(restore)) and place.profile == restore.given_profile)
  }

  // Nobody loses service before the log has the move, and the place that the terminal had.
  claim before Olt.deactivate(operation, serial, place) {
    last Journal.start(logged) returned :saved
      and logged.move == move
      and logged.deactivation() == operation
      and serial == move.serial
      and place.port == move.old_port
      and place.profile == logged.old_profile
      and place.id == (logged.unusable_id else logged.way_back_id)
      and (place.id == logged.way_back_id or not policy.one_way)
  }

  // Nobody loses service unless the old port would take the terminal back, at the logged place.
  claim before Olt.deactivate(_, _, place) {
    policy.one_way
      or (last Journal.start(logged) returned :saved
        and has_way_back(move, place.id, logged.way_back_id))
  }

  // It's only activated where it came from as a rollback, once going on has failed.
  claim before Olt.activate(_, _, place) {
    place.port == move.new_port
      or (place.port == move.old_port and activation.bring_up(side: :new_port) returned _)
  }

  // With --keep-ids, it's only activated on the new port with the identifier that it had, and isn't
  // cut off until that one is held for it there.
  claim before Olt.activate(_, _, place) {
    not keeps_ids(policy)
      or place.port == move.old_port
      or every Olt.deactivate(_, _, home) returned _ { was_assigned_only(home.id, place) }
  }

  claim before Olt.deactivate(_, _, home) {
    not keeps_ids(policy)
      or any Slots.assign(port, _, preferred, _, or_none) returned some(_) {
        port.name == move.new_port and preferred == home.id and or_none
      }
  }

  // Nothing else is refused a place for want of one identifier, least of all a rollback.
  claim before Slots.assign(port, _, _, _, or_none) {
    not or_none or (keeps_ids(policy) and port.name == move.new_port)
  }

  // The log always has what a rerun needs to settle each operation that may take effect.
  claim before Olt.activate(operation, serial, place) { is_in_log(operation, serial, place) }
  claim before Journal.start(logged) {
    logged.move == move
      and has_every_activation_failed()
      and every Olt.deactivate(operation, _, place) returned _ {
        logged.deactivation() == operation and logged.old_profile == place.profile
      }
  }

  // Both places are held before the terminal loses service, and for as long as it may need them.
  claim before Olt.deactivate(_, serial, place) {
    (last Journal.start(logged) returned _
        and Slots.hold(place.port, serial, logged.way_back_id) called)
      and Slots.release never called
      and any Slots.assign(port, _, _, _) returned some(_) { port.name == move.new_port }
  }

  claim before Slots.hold(_, serial, _) { serial == move.serial and Olt.deactivate never called }
  claim before Slots.assign(_, serial, _, _) {
    serial == move.serial and has_every_activation_failed()
  }

  claim before Slots.release(port, serial) {
    serial == move.serial
      and (move.old_port == move.new_port or is_undisturbed() or can_release(port, move.old_port))
  }

  // A rerun holds what the log has, so it's told if a stranded terminal gave up its new place.
  claim if succeeds {
    result.ending is not :stranded
      or Slots.release(port: move.new_port) never called
      or any Journal.start(logged) returned _ { logged.new_id is none }
  }

  // Once the terminal may be out of service, it's brought up again or reported as stranded. Each
  // outcome means what README.md says.
  claim if fails { Olt.deactivate never called }
  claim if succeeds {
    match result.ending {
      :completed => ends_on(move.serial, move.new_port, move.profile)
      :rolled_back => any Olt.deactivate(_, _, home) returned :ok(:done) {
        was_activated_on(move.old_port, home.profile)
      }
      :skipped => is_undisturbed()
      :stranded =>
        Olt.deactivate called and (Olt.deactivate never returned :ok(:done) or did_all_it_could())
    }
  }

  // The API's word that a deactivation failed isn't enough to call the move skipped.
  claim if succeeds {
    result.ending is not :skipped
      or (last Olt.deactivate returned :ok(:not_started(_)))
      or after Olt.deactivate(_, _, _) returned _ {
        last Olt.locate(asked) returned :found(places)
          and asked == move.serial
          and not places.is_empty()
      }
  }

  // A stop never interrupts a move whose terminal may be cut off. api.stet claims the same of Olt.
  claim before stop.interruptible(_) {
    every Olt.deactivate(_, _, _) returned verdict { verdict is :ok(:not_started(_)) }
  } except [Olt]

  places = stop.interruptible(() => olt.locate(move.serial))
  [home] = places else return outcomes.found_elsewhere(move, places)
  if home.port != move.old_port { return outcomes.found_elsewhere(move, places) }
  if not may_cut_off(move, home.profile) {
    return skipped("on the new port, but with the profile {home.profile}")
  }

  // The new place is secured first, so that nobody loses service for a move that can't fit.
  required_id = policy.required_id(home.id)
  want = want_for(move, required_id)
  new_id = stop.interruptible(
    () => placing.secure_new_place(move, want, if_in_use)
  ) catch Refusal(refusal) {
    match refusal {
      :no_room => fail Wait { want }
      :id_in_use(holder) => fail Wait { want, holder }
      :id_unavailable(reason) => return skipped(reason)
    }
  }

  way_back_id = if policy.one_way {
    home.id
  } else {
    stop.interruptible(() => placing.secure_way_back(move, home.id)) catch e {
      Slots.release(move.new_port, move.serial)
      return match e {
        placing.NoWayBack(lack) => skipped(outcomes.no_way_back(lack.reason))
        olt.Problem(problem) => give_up(problem, outcomes.no_way_back(problem.reason()))
      }
    }
  }

  key = "{uuid.v4(Random.bytes(16))}"
  unusable_id = if way_back_id == home.id { none } else { home.id }
  attempt = Attempt { move, key, way_back_id, old_profile: home.profile, new_id, unusable_id }
  if not activation.record(attempt) { return call_off(move, journal.write_failed) }

  Slots.hold(move.old_port, move.serial, way_back_id)
  match olt.deactivate(attempt.deactivation(), move.serial, home) {
    :done => activation.go_forward(attempt, required_id)
    :failed(reason) => {
      // An API that has restarted may call an operation failed because it had already been done.
      is_gone = olt.locate(move.serial).is_empty() catch e {
        return stranded("deactivation failed: {reason}; that couldn't be checked: {e.reason()}")
      }

      end_without_deactivation(move, reason, is_gone)
    }
    :not_started(reason) => {
      is_gone = stop.interruptible(() => olt.locate(move.serial)).is_empty() catch _ { false }
      if not is_gone and Stop.check() is some(cause) {
        return call_off(move, outcomes.not_started(cause))
      }

      end_without_deactivation(move, reason, is_gone)
    }
    :unknown(reason) => stranded("deactivation wasn't confirmed: {reason}")
  }
}

fn may_cut_off(move: Move, profile: Str) -> Bool {
  match move.undo {
    none => true
    some(:restore(restore)) => profile == restore.given_profile
    some(:nothing) => false
  }
}

// For a row that has nothing to undo. It's completed if its terminal is on the old port already.
pub fn look_for(undo: Move) -> Outcome {
  claim result.ending is :skipped
    or (result.ending is :completed
      and last Olt.locate(asked) returned :found([place])
      and asked == undo.serial
      and place.port == undo.new_port)

  places = stop.interruptible(() => olt.locate(undo.serial)) catch problem {
    return give_up(problem, outcomes.nothing_to_undo(problem.reason()))
  }

  if places is [place] and place.port == undo.new_port { return outcomes.found_done(undo, place) }
  skipped(outcomes.nothing_to_undo(outcomes.describe(places)))
}

// Ends a move because one of its first reads failed, or was interrupted by a stop.
pub fn give_up(problem: olt.Problem, detail: Str) -> Outcome {
  if Stop.check() is some(cause) { return skipped(outcomes.not_started(cause)) }
  if problem is :unavailable(reason) { Stop.for_outage(reason) }
  skipped(detail)
}

fn end_without_deactivation(move: Move, reason: Str, is_gone: Bool) -> Outcome {
  if is_gone {
    return stranded("deactivation failed, yet the terminal is gone: {reason}")
  }

  call_off(move, "deactivation failed: {reason}")
}

fn want_for(move: Move, required_id: OnuId?) -> Want {
  if required_id is some(id) { return :required(id) }
  if move.wanted_id() is some(id) { :preferred(id) } else { :any_id }
}

// Ends a move whose terminal never left its old port.
fn call_off(move: Move, reason: Str) -> Outcome {
  Slots.release(move.old_port, move.serial)
  Slots.release(move.new_port, move.serial)
  skipped(reason)
}
