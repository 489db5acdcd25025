// Stops a run. Nobody new is cut off after that, but whoever may be cut off already is seen to.
import tasks
import ./olt { Olt }

const changed = tasks.Notify.new()

pub type Switch { cause: Text? = none, outage: Text? = none }
  // A run that has been stopped stays stopped, for its first reason.
  claim every method { old @cause is none or @cause == old @cause }

pub shared port Stop = Switch { now, for_outage, note_outage, check, reason }
default Stop = Switch.new()

pub fn Switch.new() -> Switch { Switch {} }

pub fn Switch.now(edit self, reason: Str) {
  claim @cause is not none

  if @cause is none { @cause = reason }
  changed.wake_all()
}

pub fn Switch.for_outage(edit self, problem: Str) {
  claim @cause is not none

  @now("the API is unavailable: {problem}")
}

// An operation couldn't be started because the whole API is unavailable. Its move may still end
// well, so the run only counts as stopped if there's another move to call off.
pub fn Switch.note_outage(edit self, problem: Str) {
  @outage = problem
  changed.wake_all()
}

// For a move that has changed nothing yet. Returns why it mustn't go on, if it mustn't.
pub fn Switch.check(edit self) -> Text? {
  claim result == @cause and (result is none) == (old @cause is none and old @outage is none)

  if @cause is none and @outage is some(problem) { @for_outage(problem) }
  @cause
}

pub fn Switch.reason(self) -> Text? {
  claim result == @cause

  @cause
}

// Does part of a move that has changed nothing yet. Its waits are canceled once the run is stopped.
pub fn interruptible<R: Owned, E>(work: fn() -> R fails E) -> R fails E {
  // Only a read is ever abandoned after it was sent.
  claim never uses Olt except [Olt.locate, Olt.read_port]
  claim never uses network except [Olt.locate, Olt.read_port]

  tasks.cancel_when(work, () => { _ = changed.wait_until(test: () => Stop.check() is not none) })
}
