test "serial numbers are one terminal just if they differ only in case, by key or not" {
  (other, is_same) = each(("ALCL0A", true), ("alcl0a", true), ("ALCL0B", false), ("ALCL0", false))
  expect is_same_terminal("Alcl0a", other) == is_same
  expect (SerialKey("Alcl0a") == SerialKey(other)) == is_same
  expect SerialKey("Alcl0a").is_for(other) == is_same
}
