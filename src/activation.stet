// Brings up a terminal that's cut off: on its new port, or else back on its old one. The claims of
// mover.carry_out and resumer.resume cover this, and main.stet lets nothing else reach it.
import ./journal { Attempt, Journal, Outcome }
import ./moves { Side }
import ./olt { Olt, Place, Verdict }
import ./outcomes { stranded }
import ./placing
import ./slots { OnuId, Slots }
import ./stop { Stop }

pub fn go_forward(take attempt: Attempt, required_id: OnuId?) -> Outcome {
  match bring_up(edit attempt, :new_port, required_id) {
    :done => {
      Slots.release(attempt.move.old_port, attempt.move.serial)
      id = attempt.new_id else panic("an activation's identifier is logged before it's sent")
      outcomes.completed(attempt.move, id)
    }
    :failed(reason) | :not_started(reason) => {
      // A rerun mustn't hold the place once another move may have it. If the log fails, no more
      // moves start, and the terminal goes back all the same.
      attempt.new_id = none
      _ = record(attempt)
      Slots.release(attempt.move.new_port, attempt.move.serial)
      go_back(attempt, "activation failed: {reason}")
    }
    // The activation may still happen, so a rollback could put the terminal on both ports.
    :unknown(reason) => stranded("activation wasn't confirmed: {reason}")
  }
}

pub fn go_back(take attempt: Attempt, cause: Str) -> Outcome {
  match bring_up(edit attempt, :old_port) {
    :done => outcomes.rolled_back("{cause}; back", attempt.way_back_id)
    :failed(reason) | :not_started(reason) => stranded("{cause}; rollback failed: {reason}")
    :unknown(reason) => stranded("{cause}; rollback wasn't confirmed: {reason}")
  }
}

// Returns whether the log took the attempt. If it didn't, the run stops.
pub fn record(attempt: Attempt) -> Bool {
  if Journal.start(attempt) is :saved { return true }
  Stop.now(journal.write_failed)
  false
}

data Plan { port: Text, id: OnuId?, profile: Text }

fn plan_for(attempt: Attempt, side: Side) -> Plan {
  move = attempt.move
  match side {
    :old_port => Plan { port: move.old_port, id: attempt.way_back_id, profile: attempt.old_profile }
    :new_port => Plan { port: move.new_port, id: attempt.new_id, profile: move.profile }
  }
}

// Activates the terminal on one side of its move. The network is read again first, since others
// may have changed it while the deactivation went on. If there's a `required_id`, no other will do.
fn bring_up(edit attempt: Attempt, side: Side, required_id: OnuId? = none) -> Verdict {
  // It only gives up without asking if a read fails, the terminal is on a port, there's no room, or
  // the log fails.
  claim Olt.activate called
    or olt.locate failed _
    or olt.read_port failed _
    or (last Olt.locate returned :found(places) and not places.is_empty())
    or last Slots.assign returned none
    or (last Journal.start returned answer and answer is not :saved)

  claim if result is :done and side is :new_port { attempt.new_id is not none }

  serial = attempt.move.serial
  places = olt.locate(serial) catch e { return :failed(e.reason()) }
  if not places.is_empty() {
    return :failed("the terminal is {outcomes.describe(places)}")
  }

  planned = plan_for(attempt, side)
  preferred = required_id else planned.id else attempt.move.wanted_id()
  assigned = placing.secure_place(
    planned.port,
    serial,
    preferred,
    or_none: required_id is not none,
  ) catch e {
    return :failed(e.reason())
  }

  id = assigned else {
    // Otherwise two terminals that want a port's last place would keep each other out.
    Slots.release(planned.port, serial)
    if required_id is some(required) {
      return :failed("no room on {planned.port} for id {required}")
    }

    return :failed("no room on {planned.port}")
  }

  if id != planned.id {
    changed = match side {
      :old_port => Attempt { ..attempt, way_back_id: id }
      :new_port => Attempt { ..attempt, new_id: id }
    }

    if not record(changed) { return :failed(journal.write_failed) }
    attempt = changed
  }

  operation = if side is :old_port { attempt.rollback() } else { attempt.activation() }
  olt.activate(operation, serial, Place { port: planned.port, id, profile: planned.profile })
}
