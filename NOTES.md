# Notes

## Open questions
- **Which management API?** SPEC.md names none, so this program defines a small one. A vendor's
  system needs a gateway that offers it, or a new src/api.stet.
- **May a rollback overfill a port?** If the old port is already over its capacity, a failed move
  can't both go back and keep to the capacity. The capacity wins, and the terminal is reported as
  stranded.

## Rules that must always hold
1. A terminal is never activated on its new port before the old port has confirmed its deactivation,
   and is never active on two ports.
2. An identifier that we assign is unique within its port, and lies in the port's range.
3. We never fill a port beyond its split capacity.
4. A move that fails after deactivation ends with the terminal back on its old port, or reported as
   stranded. No subscriber is left without service in silence.
5. Running the same command again is safe, even after a crash: a finished move isn't repeated, and
   an interrupted one isn't forgotten.
6. We stay under the API's rate limit, and wait when it asks us to.

## Other rules that a user would notice
- One bad row refuses the whole list. So does a serial number that's listed twice, ignoring case.
  Other columns are ignored, and the moves may end in any order.
- Serial numbers that differ only in case are one terminal. It's sent and printed as the log has it,
  if its move there is unfinished or completed, and otherwise as it's listed.
- Ports are sent as they're written. A move to a port that the API spells differently is skipped.
- A terminal gets the lowest free identifier on its new port. A rollback keeps the old identifier
  if that's still free.
- A move to a full port waits for other moves to make room. Two full ports can't trade terminals,
  since neither would have a place to go back to.
- A terminal that's already on its new port with the listed profile counts as completed. One with
  another profile, or on some other port, or on none or several, is skipped.
- An operation that outlasts `--patience` is canceled. If the API won't say how it ended, the
  terminal is stranded and not rolled back, since that could put it on two ports.
- A move whose deactivation failed is skipped, unless the API then lists the terminal on no port,
  which strands it. If that can't be read, the failure is believed.
- No more moves start once `--max-stranded` terminals are newly stranded, the API is unreachable,
  stays overloaded or rejects the token, or the log or the output can't be written. The rest are
  skipped. A second Ctrl-C doesn't end the run any sooner.
- The API counts as unavailable if a new move's first reads, or the start of any operation, are given
  up on after no reply, a 401, 403, 429, 502, 503 or 504. Any other error only affects its own move.
- A rerun takes up every unfinished or stranded move in the log, even one that's no longer listed.
  A terminal on no port goes to the port that the list now gives, or else back. So to retire a
  stranded terminal for good, delete its lines from the log. One that was put on a port by hand is
  accepted there. On its old port it counts as rolled back, unless its profile has changed, and then
  it's skipped.
- A resumed move that ends up rolled back or skipped is tried afresh in the same run, if it's listed.
- A move that the log has as completed isn't checked again. If its row has changed, it's a new move.
- Only one run can use a log at a time. A torn last line is dropped, and any other damage refuses
  the log.
