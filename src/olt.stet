// What a migration needs from the access network.
import json { Json }
import ./slots { OnuId, Port }

// Where a terminal is registered, and with which service profile.
pub data Place { port: Text, id: OnuId, profile: Text }
pub Place is Json

// How an operation ended. One that `failed` changed nothing and never will, by the API's word. One
// that's `not_started` needs no such trust, since no try of it got through. One that's `unknown`
// may have taken effect, or may yet.
pub type Verdict = done | failed(Text) | not_started(Text) | unknown(Text)

// `unavailable` is about the whole API, and `unreadable` only about what was asked for.
pub type Problem = unavailable(Text) | unreadable(Text)

pub fn Problem.reason(self) -> Text {
  match self {
    :unavailable(reason) | :unreadable(reason) => reason
  }
}

// The provider does the waiting and retrying, and decides when to give up. Once the run is stopped,
// it gives up at once on a deactivation of which no try has got through.
pub port Olt {
  locate(serial: Str) within forever -> found(List<Place>) | failed(Problem)
  read_port(name: Str) within forever -> found(Port) | failed(Problem)
  deactivate(operation: Str, serial: Str, place: Place) within forever -> Verdict
  activate(operation: Str, serial: Str, place: Place) within forever -> Verdict

  // Cancels an operation unless it has ended, even one that hasn't arrived yet.
  settle(operation: Str) within forever -> Verdict
}

const no_answer = "the call was interrupted"

pub fn locate(serial: Str) -> List<Place> {
  match take Olt.locate(serial) {
    :found(places) => places
    :failed(problem) => fail problem
    :timed_out | :canceled | :malformed => fail Problem.unavailable(no_answer)
  }
}

pub fn read_port(name: Str) -> Port {
  port = match take Olt.read_port(name) {
    :found(found) => found
    :failed(:unreadable(reason)) => fail Problem.unreadable("can't read port {name}: {reason}")
    :failed(problem) => fail problem
    :timed_out | :canceled | :malformed => fail Problem.unavailable(no_answer)
  }

  // Places are held by a port's name, so two spellings of one port could get the same identifier.
  if port.name != name {
    fail Problem.unreadable("the API spells port {name} as {port.name}")
  }

  port
}

pub fn deactivate(operation: Str, serial: Str, place: Place) -> Verdict {
  :ok(verdict) = Olt.deactivate(operation, serial, place) else return :unknown(no_answer)
  verdict
}

pub fn activate(operation: Str, serial: Str, place: Place) -> Verdict {
  :ok(verdict) = Olt.activate(operation, serial, place) else return :unknown(no_answer)
  verdict
}

pub fn settle(operation: Str) -> Verdict {
  :ok(verdict) = Olt.settle(operation) else return :unknown(no_answer)
  verdict
}
