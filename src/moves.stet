// The migration list: a CSV file with a row for each terminal.
import csv
import json { Json }
import printf

// A serial number, or the name of a port or a service profile.
pub type Name = Text where is_name(it), "can't be blank or have control characters"

fn is_name(text: Str) -> Bool {
  not text.is_empty() and printf.replace_control_chars(text) == text
}

pub data Move { serial: Name, old_port: Name, new_port: Name, profile: Name }
Move is csv.Csv
pub Move is Json

pub type Mistake =
  | missing_column(Text)
  | same_port(line: Int)
  | repeated_serial(line: Int, first_line: Int)

pub Mistake is Shown {
  fn text(self) -> Text {
    match self {
      :missing_column(name) => "the first line doesn't name the column {name}"
      :same_port(line) => "line {line}: the old port and the new port are the same"
      :repeated_serial(line, first) => "line {line}: this terminal is already on line {first}"
    }
  }
}

// One mistake refuses the whole list, so that it's found before any subscriber is disturbed.
pub fn parse(text: Str) -> List<Move> {
  // A place is held by its port and its terminal, so these keep one hold from replacing another.
  claim if succeeds {
    every move in result { move.old_port != move.new_port }
  }

  claim if succeeds {
    every i in 0..result.size {
      every j in 0..i { result[i].serial != result[j].serial }
    }
  }

  var rows = csv.named_reader(text, ','), moves = List<Move>(), lines = Map<Text, Int>()
  rows.rename_columns(name => name.trim().lower_ascii())
  for column in csv.column_names<Move>() {
    if not rows.names.has(column) { fail Mistake.missing_column(column) }
  }

  while rows.next() {
    invariant every move in moves { lines.has(move.serial.upper_ascii()) }

    if rows.row.all(cell => cell.is_blank()) { continue }
    move = rows.decode<Move>(csv.RecordOptions { trim_cells: true })
    if move.old_port == move.new_port { fail Mistake.same_port(rows.line) }

    serial = move.serial.upper_ascii()
    if lines.get(serial) is some(first) { fail Mistake.repeated_serial(rows.line, first) }
    lines[serial] = rows.line
    moves.push(move)
  }

  moves
}
