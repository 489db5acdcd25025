// Words the outcomes of moves. Nothing here has an effect.
import ./journal { Attempt, Outcome }
import ./moves { Move, Side }
import ./olt { Place }
import ./slots { OnuId }

// The terminal was activated on the move's new port with this identifier.
pub fn completed(move: Move, id: OnuId) -> Outcome {
  wanted = move.wanted_id() else id
  detail = if id == wanted { "id {id}" } else { "id {id}, was {wanted}" }
  Outcome { ending: :completed, detail }
}

pub fn rolled_back(how: Str, id: OnuId) -> Outcome {
  Outcome { ending: :rolled_back, detail: "{how} with id {id}", back_with: id }
}

pub fn skipped(reason: Str) -> Outcome { Outcome { ending: :skipped, detail: reason } }

pub fn stranded(reason: Str) -> Outcome { Outcome { ending: :stranded, detail: reason } }

// ## Why a move is skipped

pub fn not_started(cause: Str) -> Text { "not started, since {cause}" }

pub fn no_way_back(reason: Str) -> Text { "no way back: {reason}; --one-way moves it anyway" }

pub fn nothing_to_undo(reason: Str) -> Text {
  "nothing to undo: the log has no such move to take back; {reason}"
}

// ## A terminal that's left where it was found

// Describes a terminal that isn't where the move starts.
pub fn found_elsewhere(move: Move, places: [Place]) -> Outcome {
  [place] = places else return skipped(describe(places))
  if place.port != move.new_port { return skipped(describe(places)) }
  if place.profile != move.profile {
    return skipped(
      "already on the {name_of(:new_port, move)} port, but with the profile {place.profile}"
    )
  }

  found_done(move, place)
}

pub fn found_done(move: Move, place: Place) -> Outcome {
  Outcome {
    ending: :completed,
    detail: "found on the {name_of(:new_port, move)} port with id {place.id}",
  }
}

// Describes a terminal that had left its old port, and is there again.
pub fn found_back(attempt: Attempt, place: Place) -> Outcome {
  port = name_of(:old_port, attempt.move)
  if place.profile != attempt.old_profile {
    return skipped("back on the {port} port, but with the profile {place.profile}")
  }

  rolled_back("found back on the {port} port", place.id)
}

pub fn describe(places: [Place]) -> Text {
  if places.is_empty() { return "not registered on any port" }
  "registered on {places.map(place => place.port).join(" and ")}"
}

// A port is called old or new as the list has it, which for an undo is the other way round.
fn name_of(side: Side, move: Move) -> Str {
  if (side is :old_port) == (move.undo is none) { "old" } else { "new" }
}
