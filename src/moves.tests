const header = "serial,old_port,new_port,profile\n"

fn refusal(text: Str) -> Text {
  _ = parse(text) catch e { return "{e}" }
  "accepted"
}

test "a list is read as a spreadsheet saves it" {
  text = "Profile, Serial ,old_port,new_port,note\r\n\"gold, tv\", ALCL01 ,1/1,1/2,x\r\n,,,,\r\n"
  expect parse(text)
    == [Move { serial: "ALCL01", old_port: "1/1", new_port: "1/2", profile: "gold, tv" }]
  expect parse(header).is_empty()
}

test "a terminal can't be listed twice, in either case" {
  expect refusal(header + "ALCL0A,a,b,p\nX,a,b,p\nalcl0a,b,c,p\n")
    == "line 4: this terminal is already on line 2"
}

test "a move needs two different ports" {
  expect refusal(header + "X,a,a,p\n") == "line 2: the old port and the new port are the same"
}

test "a missing, blank or unprintable cell refuses the list" {
  expect refusal(header + "X,a,b,\n").contains("profile")
  expect refusal(header + "\"X\nY\",a,b,p\n").contains("control characters")
  expect refusal(header + "X,a,b\n").contains("line 2")
}

test "a file without the header isn't taken for an empty list" {
  expect refusal("serial,old_port,new_port\n") == "the first line doesn't name the column profile"
  expect refusal(each("", "X,a,b,p\n")) == "the first line doesn't name the column serial"
}
