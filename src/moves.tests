const header = "serial,old_port,new_port,profile\n"

fn refusal(text: Str) -> Text {
  _ = parse(text) catch e { return "{e}" }
  "accepted"
}

test "a list is read as a spreadsheet saves it" {
  text = "Profile, Serial ,old_port,new_port,note\r\n\"gold, tv\", ALCL01 ,1/1,1/2,x\r\n,,,,\r\n"
  expect parse(text)
    == [Move { serial: "ALCL01", old_port: "1/1", new_port: "1/2", profile: "gold, tv" }]
  expect parse(header).is_empty()
}

test "a terminal can't be listed twice, in either case" {
  expect refusal(header + "ALCL0A,a,b,p\nX,a,b,p\nalcl0a,b,c,p\n")
    == "line 4: this terminal is already on line 2"
}

test "a move needs two different ports" {
  expect refusal(header + "X,a,a,p\n") == "line 2: the old port and the new port are the same"
}

test "a missing, blank or unprintable cell refuses the list" {
  expect refusal(header + "X,a,b,\n").contains("profile")
  expect refusal(header + "\"X\tY\",a,b,p\n").contains("control characters")
  expect refusal(header + "X,a,b\n").contains("line 2")
}

test "a file without the header isn't taken for an empty list" {
  expect refusal("serial,old_port,new_port\n") == "the first line doesn't name the column profile"
  expect refusal(each("", "X,a,b,p\n", "serial;note\n\"X\";\"\"\n"))
    == "the first line doesn't name the column serial"
}

test "a line break is refused at the line where its cell begins, whatever else is wrong there" {
  row = each("\"X\nY\",a,b,p", "X,a,b,\"p\r\"", ",,,\"\n\"", "X,a,\"\nY,a,b,\"")
  expect refusal("\n{header}W,a,b,p\r\n\r\n{row}\n").starts_with("line 5: a cell has a line break")
  expect refusal("\n\n\"serial\n\"\n").starts_with("line 3: a cell has a line break")
}

// What someone may type in a column that's ignored. The first three are sound.
table Note      | text: Str {
  empty         | ""
  quoted        | `"Elm Street, the ""old"" mill"`
  escaped_ditto | `""""`
  ditto         | `"`
  opens         | `"Elm`
  closes        | `Street"`
  with_lf       | "\"Elm\nStreet\""
  with_cr       | "\"Elm\rStreet\""
}

fn Note.is_sound(self) -> Bool { self is :empty | :quoted | :escaped_ditto }

type NotedRows = List<(Note, Note)> where it.size <= 4

test "a list is only accepted if each of its lines is a move, whatever its notes are" (
  heading: Note,
  rows: NotedRows,
  has_crlf: Bool,
) {
  var lines: List<Text> = ["remark,serial,old_port,new_port,profile,{heading.text}"]
  for number, (first, last) in rows { lines.push("{first.text},T{number},a,b,p,{last.text}") }
  text = lines.join(if has_crlf { "\r\n" } else { "\n" })
  is_sound =
    heading.is_sound() and rows.all(((first, last)) => first.is_sound() and last.is_sound())
  moves = parse(text) catch _ {
    expect not is_sound
    return
  }

  expect moves.size == text.replace("\r\n", "\n").replace("\r", "\n").lines().size - 1
  for number, move in moves { expect move.serial == "T{number}" }
}
