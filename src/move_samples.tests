// What the tests of single moves share, whether those are new or resumed.
import ./fake_network { Network, network_of }
import ./journal { Attempt, Journal, Outcome }
import ./moves { Move }

pub fn small_network() -> Network { network_of(["X a 2", "Y b 1"]) }

pub const x_to_b = Move { serial: "X", old_port: "a", new_port: "b", profile: "gold" }

pub const untouched = "X a 2 basic, Y b 1 basic"

// This takes Y back from b, where a move gave it basic, to id 3 on a.
pub const y_back = Move {
  serial: "Y",
  old_port: "b",
  new_port: "a",
  profile: "business",
  undo: :restore(moves.Restore { id: 3, given_profile: "basic" }),
}

pub shared data GoodDisk {}

pub GoodDisk is Journal {
  fn start(self, _attempt: Attempt) -> Journal.start { :saved }
  fn finish(self, _move: Move, _outcome: Outcome) -> Journal.finish { :saved }
}
