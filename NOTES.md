# Notes
README.md explains the terms. An undo is a move from the new port to the old one, so the rules for a
move hold of it too.

## Rules that must always hold
1. A terminal is never activated on its new port before the old port has confirmed its deactivation,
   and is never active on two ports.
2. An identifier that we assign is unique within its port, and lies in the port's range.
3. We never fill a port beyond its split capacity, even for a rollback with `--one-way`.
4. A move that fails after deactivation ends with the terminal back on its old port, or reported as
   stranded. One that this program may have left out of service is never reported as skipped.
5. Running the same command again is safe, even after a crash: a finished move isn't repeated, and
   an interrupted one isn't forgotten.
6. We stay under the API's rate limit, and wait when it asks us to.
7. Nobody is cut off for a move that has no way back, unless `--one-way` was given.
8. Once a run is stopped, no new deactivation begins, and everyone who may be cut off already is
   still seen to.
9. If nobody else has changed the network, every operation works and no part of the list was undone
   on its own, undoing a whole list gives each terminal the port, identifier and profile that it
   had, wherever the port's limits allow.
10. An undo cuts off only a terminal that this program moved, and that still has the port and profile
    which the move gave it.
11. A run with `--undo` activates a terminal on its new port only to roll back an undo.
12. In a run with `--keep-ids` and without `--undo`, a move only activates a terminal on its new port
    with the identifier that it had on its old one.
13. An undo never says `in an earlier run` of a terminal that the log has moved since.
14. Every row of an accepted list is on a line of its own, and gets an outcome.

## Other rules that a user would notice

### The list and the log
- One bad row refuses the whole list. So does a serial number that's listed twice, ignoring case.
  Other columns are ignored, but no two may have one name. A CR alone in a cell is a line break too.
- Serial numbers that differ only in case are one terminal. It's sent and printed as the log has it,
  if its move there is unfinished or completed, and otherwise as it's listed.
- Ports are sent as they're written. A move to a port that the API spells differently is skipped.
- A move that the log has as completed isn't checked again. If its row has changed, it's a new move.
- Only one run can use a log at a time. A torn last line is dropped, and any other damage refuses
  the log.
- A log from before `--undo` existed lacks an identifier that was out of range or shared, unless the
  move was `--one-way`. An undo, or a resumed move with `--keep-ids`, then asks for the one that was
  kept as the way back. A move that such a log has as begun and completed always counts as ours.

### Making a move
- A terminal that's already on its new port with the listed profile counts as completed. One with
  another profile, or on some other port, or on none or several, is skipped.
- Room on the new port is looked at first, then an identifier that's to be kept, and then the way
  back. `--one-way` waives only the last, and the old port then isn't read until a rollback needs it.
- Places that are held for other moves count against a way back, as they would against the rollback.
  A terminal whose identifier is out of range, or shared, needs a free one, which is kept for it.
- A rollback or an undo gets the terminal's old identifier if it can. Otherwise it gets the lowest
  free one that no other listed undo is going back to, or else the lowest free one. An undo that was
  skipped isn't going back, but one that was rolled back or stranded still is.
- An operation that outlasts `--patience` is canceled. If the API won't say how it ended, the
  terminal is stranded and not rolled back, since that could put it on two ports.
- A move whose deactivation failed is skipped, unless the API then lists the terminal on no port,
  which strands it. If that can't be read, it's stranded too, unless every try was turned away.
- A move whose activation failed gives up its place on the new port, even if it's then stranded.

### Waiting
- Moves are tried in the order of the list, and may end in any order. So one may take the last free
  place that two full ports needed to trade. They can't trade without one, since neither terminal
  would have a place to go back to.
- An undo, or a move with `--keep-ids`, waits while its identifier is listed or held for a terminal
  whose own move hasn't ended. It doesn't hold up other moves to that port. If two want the same
  identifier, the first to ask gets it.
- A port that moves wait for is only read again once a listed move to or from it has ended, or its
  undos may have changed turns. If it can't be read, the first move that wasn't waiting for an
  identifier is skipped with that error.
- A port's scarce places and identifiers go to the first listed moves that can use them.
- An undo leaves room on its port for the undos of later moves, and waits if it can't. So full ports
  get back what they traded, and if a port can't take everyone, the latest moves are undone. If the
  log has moves or undos besides those that are being taken back, that order may not work. A port's
  room then goes first to the undos that are part of a trade, and then to the latest.
- When nothing else can go on, one undo takes another identifier: the one that the latest waiting
  undo is waiting on, if that waits too, and so on to the end of the chain.

### Stopping
- A run stops at a signal, once `--max-stranded` terminals are newly stranded, if the API is
  unavailable, or if the log or the output can't be written. A second Ctrl-C doesn't end it sooner.
- The API is unavailable if it's unreachable, stays overloaded or rejects the token. That is, we gave
  up on a new move's first reads, or on starting an operation, after no reply or a 401, 403, 429,
  502, 503 or 504. Any other error, even a 500 for every call, only affects its own move.
- A move whose own read finds the API unavailable is skipped with that error, after `no way back:`
  if it was reading the old port. The others are `not started`.
- A stop abandons a called-off move's read without hearing the reply. A deactivation counts as sent
  once we begin to connect for it, and its reply is awaited. If that turns it away, it's called off.

### Resuming
- A rerun takes up every unfinished or stranded move in the log, even one that's no longer listed.
  So to retire a stranded terminal for good, delete its lines from the log.
- A terminal on no port goes to the port that the list now gives, or else back. With `--undo`, an
  unfinished move always goes back. An unfinished undo carries on only if it's listed with `--undo`.
  Otherwise it's rolled back to the port that it left, and can still be undone later.
- A terminal that was put on a port by hand is accepted there. On its old port it counts as rolled
  back, unless its profile has changed, and then it's skipped. One whose rollback the API confirms
  counts as having been cut off, even if the deactivation is denied.
- An unfinished move that has reached its new port is completed, and can be undone in the same run,
  unless someone else moved it. That's so if its rollback was confirmed, or if its deactivation
  wasn't and its identifier isn't the one that we chose. One that we cut off, and that was then put
  on its new port by hand, counts as ours.
- With `--keep-ids`, the identifier that's kept is the one that the terminal had as its move began,
  even if that was out of range or shared there, or a rollback has tried another since. A resumed
  move doesn't wait for it, since its terminal is out of service. If it's taken, or still held for
  another unfinished move, the terminal goes back.
- A resumed move that ends up rolled back or skipped is tried afresh in the same run, if it's listed.
  It isn't if it was to keep its identifier and is back with another, whether this run gave it that
  or it's found so.

### Undoing
- A row stands for the latest move with its serial number and ports that this program made and
  completed, and that hasn't been undone. One that was only found on its new port wasn't made. The
  row's profile is ignored, and an undo is never itself undone.
- A terminal that's on its old port already is completed, unless there was such a move and its
  profile isn't the old one. A skip begins `nothing to undo:` if there's no move left to undo, even
  if the terminal couldn't be looked up. Rows with nothing to undo come last, as listed.
- A row whose undo was completed stands for no move until the log has a later completed move or undo
  of its terminal, even one that was only found done. Meanwhile it's looked up as a row with nothing
  to undo, and doesn't say `in an earlier run`, if its move has been begun again, or if any move or
  undo of that terminal was begun and then skipped.
