// The log of moves. An attempt is recorded before it changes anything, and its outcome afterward.
import ./moves { Move }
import ./slots { OnuId }

pub table Ending | label: Str {
  completed      | "completed"
  rolled_back    | "rolled back"
  skipped        | "skipped"
  stranded       | "stranded"
}

pub data Outcome { ending: Ending, detail: Text }

// All that a later run needs to finish or undo a move that has begun. The ids of its operations
// are made from `key`.
pub data Attempt { move: Move, key: Text, old_id: OnuId, old_profile: Text, new_id: OnuId }

pub fn Attempt.deactivation(self) -> Text { "{@key}-deactivate" }
pub fn Attempt.activation(self) -> Text { "{@key}-activate" }
pub fn Attempt.rollback(self) -> Text { "{@key}-rollback" }

// Each operation returns whether the record is safely on the disk.
pub port Journal {
  start(attempt: Attempt) keeps -> Bool
}
