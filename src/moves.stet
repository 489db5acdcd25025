// The migration list: a CSV file with a row for each terminal.
import csv
import json { Json }
import printf
import ./serials { SerialKey }
import ./slots { OnuId }

// A serial number, or the name of a port or a service profile.
pub type Name = Text where is_name(it), "can't be blank or have control characters"

fn is_name(text: Str) -> Bool {
  not text.is_empty() and printf.replace_control_chars(text) == text
}

data Row { serial: Name, old_port: Name, new_port: Name, profile: Name }
Row is csv.Csv

// An undo is a move too, with its row's ports swapped. Its profile is the one that the API gave
// before the migration, which needn't be a Name.
pub data Move { serial: Name, old_port: Name, new_port: Name, profile: Text, undo: Undo? = none }
pub Move is Json

// It's `nothing` if the log has no move to undo, and then the terminal is only looked for.
pub type Undo = restore(Restore) | nothing
pub data Restore { id: OnuId, given_profile: Text }

// One of a move's two ports.
pub type Side = old_port | new_port

pub fn Move.terminal(self) -> SerialKey { SerialKey(@serial) }

// The identifier that an undo takes its terminal back to.
pub fn Move.wanted_id(self) -> OnuId? {
  some(:restore(restore)) = @undo else return none
  restore.id
}

pub type Mistake =
  | line_break(line: Int)
  | missing_column(Text)
  | same_port(line: Int)
  | repeated_serial(line: Int, first_line: Int)

pub Mistake is Shown {
  fn text(self) -> Text {
    match self {
      :line_break(line) => "line {line}: a cell has a line break in it, perhaps from a stray quote"
      :missing_column(name) => "the first line doesn't name the column {name}"
      :same_port(line) => "line {line}: the old port and the new port are the same"
      :repeated_serial(line, first) => "line {line}: this terminal is already on line {first}"
    }
  }
}

// Returns the line on which the first such cell begins. Stray quotes can make one out of several
// rows, and that can't be told from a note of several lines.
fn find_line_break(text: Str) -> Int? {
  var rows = csv.reader(text, ',')

  // Invalid CSV is left to `parse`, which may have an earlier mistake to report.
  while (rows.next() catch _ { false }) {
    if rows.row.any(cell => cell.has('\n') or cell.has('\r')) { return rows.line }
  }

  none
}

// One mistake refuses the whole list, so that it's found before any subscriber is disturbed.
pub fn parse(text: Str) -> List<Move> {
  // A place is held by its port and its terminal, so these keep one hold from replacing another.
  claim if succeeds {
    every move in result { move.old_port != move.new_port }
  }

  claim if succeeds {
    every i in 0..result.size {
      every j in 0..i { result[i].serial != result[j].serial }
    }
  }

  if find_line_break(text) is some(line) { fail Mistake.line_break(line) }

  var rows = csv.named_reader(text, ','), moves = List<Move>(), lines = Map<SerialKey, Int>()
  rows.rename_columns(name => name.trim().lower_ascii())
  for column in csv.column_names<Row>() {
    if not rows.names.has(column) { fail Mistake.missing_column(column) }
  }

  while rows.next() {
    invariant every move in moves { lines.has(move.terminal()) }

    if rows.row.all(cell => cell.is_blank()) { continue }
    row = rows.decode<Row>(csv.RecordOptions { trim_cells: true })
    move = Move {
      serial: row.serial,
      old_port: row.old_port,
      new_port: row.new_port,
      profile: row.profile,
    }

    if move.old_port == move.new_port { fail Mistake.same_port(rows.line) }

    terminal = move.terminal()
    if lines.get(terminal) is some(first) { fail Mistake.repeated_serial(rows.line, first) }
    lines[terminal] = rows.line
    moves.push(move)
  }

  moves
}
