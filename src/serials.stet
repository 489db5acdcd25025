// Decides whether two serial numbers are one terminal. They are if they differ only in case, since
// the list, the log and the API may each spell one their own way.

// Stands for a terminal in a Map or a Set, however its serial number is spelled.
pub type SerialKey { pub readonly capitals: Text }

pub fn SerialKey.new(serial: Str) -> SerialKey { SerialKey { capitals: serial.upper_ascii() } }

// These two are quicker than making keys to compare.
pub fn SerialKey.is_for(self, serial: Str) -> Bool { is_same_terminal(@capitals, serial) }
pub fn is_same_terminal(a: Str, b: Str) -> Bool { a.equals_no_case_ascii(b) }
