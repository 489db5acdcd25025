// Keeps the undos of a run out of each other's way. It's empty in a run without --undo.
import ./journal { Ending }
import ./moves { Move }
import ./slots { OnuId }

// A terminal that's going back to an identifier. Serial numbers are kept in capitals.
data Wish { serial: Text, id: OnuId }

// Each port's are in the order of the list.
pub type Line { wishes: Map<Text, List<Wish>> = Map() }

pub shared port Lineup = Line { fill, leave, wanted_by_others }
default Lineup = Line.new()

pub fn Line.new() -> Line { Line {} }

pub fn Line.fill(edit self, list: [Move]) {
  @wishes = Map()
  for move in list {
    id = move.wanted_id() else continue
    @wishes.get_or_insert(move.new_port, []).push(Wish { serial: move.serial.upper_ascii(), id })
  }
}

// One that failed can be tried again, so its identifier is still left for it.
pub fn Line.leave(edit self, move: Move, ending: Ending) {
  serial = move.serial.upper_ascii()
  if ending is :skipped and edit @wishes.get(move.new_port) is some(wishes) {
    wishes.retain(wish => wish.serial != serial)
  }
}

pub fn Line.wanted_by_others(self, port: Str, serial: Str) -> List<OnuId> {
  wishes = @wishes.get(port) else return []
  wishes.filter(wish => not wish.serial.equals_no_case_ascii(serial)).map(wish => wish.id)
}
