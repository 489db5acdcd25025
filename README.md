# ponmove
Moves ONUs between OLT ports through a slow, rate-limited management API ([API.md](API.md)). For
each terminal it secures a place on the new port and a way back to the old one, deactivates the old
registration, waits for the confirmation, and activates the terminal on the new port. If that fails,
it puts the terminal back.

## Running it
`stet build` makes `tmp/main`. List the moves in a CSV file, here moves.csv:

    serial,old_port,new_port,profile
    ALCL00000000,1/1/0,1/2/0,gold
    ALCL00000001,1/1/0,1/2/1,gold

Each row has to be on one line. A list with a line break inside a cell is refused, in any column,
since ditto marks (`"`) in two rows look just the same, and would hide the second.

The API's address has to be https, unless it's on this machine.

    export PON_API_URL=http://127.0.0.1:8080 PON_API_TOKEN=your-token
    tmp/main moves.csv --log moves.log

It prints a line as each move ends, and adds the same to the log, as a line of JSON.

    ALCL00000000 1/1/0 -> 1/2/0 completed: id 2
    ALCL00000001 1/1/0 -> 1/2/1 rolled back: activation failed: no light; back with id 2

| Outcome | The terminal | Exit code |
|-|-|-|
| completed | is on its new port | 0, if all are |
| rolled back | is on its old port again, with its old profile | 1 |
| skipped | was left where it was found | 1 |
| stranded | may be out of service, and is named again at the end | 3, if any is |

It exits with 1 too if it was stopped early or its log is incomplete, and with 2 if it can't start.

**A move with no way back is skipped,** with a detail that begins `no way back:`. That's when its old
port can't be read, is over its capacity, or has no identifier in range for the terminal. To empty
such a port, give `--one-way`. The move is then made anyway, and may be stranded if it fails.

**To carry on, run the same command with the same log,** even after a crash. It first sees to any
terminal that was interrupted or stranded, then tries the moves that aren't completed.

**Ctrl-C cuts nobody else off,** and nor does any other stop. A move whose deactivation hasn't been
sent, or has only been turned away, is skipped at once, with `not started, since` and the reason.
One whose deactivation may have been carried out is seen through, and so is a resumed one, however
long the API asks them to wait.

`--rate` sets the calls a minute (300), and `--parallel` the moves at once (8). `--help` has the rest.

A move to a full port waits for the others to make room. Once the moves under way have ended, all
that can then go do so together. A port isn't read again just to see if another client has made
room, so rerun for that.

## Keeping identifiers
A terminal normally gets the lowest free identifier on its new port. With `--keep-ids`, it gets the
one that it had on its old port, and never another.

    tmp/main moves.csv --log moves.log --keep-ids

    ALCL00000000 1/1/0 -> 1/2/0 completed: id 21
    ALCL00000001 1/1/0 -> 1/2/1 skipped: id 22 is taken on 1/2/1 by HWTC00000007

**If the new port can't give that identifier, the move is skipped,** and the terminal stays in
service. If another listed move may yet free it, the move waits for that first. Two terminals with
one identifier can't trade ports, since each needs its way back. To move the skipped ones with new
identifiers, run the command again without the option.

The option belongs to the run, so give it again to carry on. It also covers a move that an earlier
run left interrupted or stranded, with or without it. A terminal that's cut off already and can't
have its identifier is rolled back, or stranded if that fails too. A rerun without `--keep-ids` can
bring such a terminal up, with another identifier.

**A rollback may still take another identifier.** The terminal then ends rolled back, and isn't tried
again in that run. A later run moves it with the identifier that it has then.

The option doesn't renumber a terminal that's on its new port already. With `--undo` it changes
nothing.

## Undoing it
Add `--undo`, with the same list and log. A shorter list undoes only its own rows.

    tmp/main moves.csv --log moves.log --undo

Each terminal goes back to its old port, with the identifier and profile that the log says it had.
The latest move is tried first. If the identifier stays taken, or is out of range, it gets another.

    ALCL00000002 1/2/0 -> 1/1/0 completed: id 2, was 22
    ALCL00000000 1/2/0 -> 1/1/0 completed: id 1
    ALCL00000001 1/2/1 -> 1/1/0 completed: found on the old port with id 3

An undo is a move from the new port to the old one, so the outcomes, options and stops above apply
with the ports swapped. One that fails is rolled back to the new port, and can be tried again. A
terminal that this program didn't move, or whose port or profile has changed since, is left alone.
Without `--undo`, the same command makes the undone moves again.

Lists that share a log can be undone one by one, latest first. Running an undo again says `in an
earlier run`, until the log has a later completed move or undo of that terminal. The row then stands
for the latest move with its ports that hasn't been undone, or has nothing to undo.

**An exact restore is only promised if no part of the list was undone on its own.** A shorter list
isn't refused a place or an identifier that the rest would need. So a later undo may give a terminal
another identifier, or skip rows with `no room`, and leave them in service where they are. Freeing a
place lets the skipped rows go, when you run the undo again.

## What's proved
The proofs take the API and the disk at their word, and rely on the claims of Stet's libraries.

**Of each move or undo, whether it's new or resumed**
- A terminal is activated on its new port only after its deactivation was confirmed. It's activated
  on either port only if the API last listed it on none, and no earlier activation of that move can
  still take effect.
- It's only activated with an identifier that was assigned from a description of that port. That
  identifier is in the port's range, isn't listed there and isn't held for another move, and the
  terminal fits the capacity beside all that's listed or held.
- A terminal that's cut off is only refused a place if the port has none left, or can't give an
  identifier that it has to keep. That a move isn't skipped without need is only tested.
- Both of its places are held before it's deactivated. An interrupted move's are held before any
  move goes on, except a new place that the log says it gave up.
- No move gives up another terminal's place, or one where its own activation has happened or still
  may. Once the terminal may be off its old port, that place is kept until it's on a port again, or
  the old port turns out to have no room. This supposes that the move's two ports differ, which is
  proved of every list that's accepted, as is that no serial number is repeated exactly.
- Unless the command line has `--one-way`, a terminal is only deactivated once its old port has been
  read, and a place there has been assigned to it as for a rollback. That doesn't guarantee the
  rollback: the port may yet fail, or be filled by another client.
- Before a terminal is deactivated, the log has the identifier and the profile that it had. That
  identifier is held as its way back, wherever it's in range and not listed or held for another.
  That a rollback then asks for it is only tested.
- A terminal whose deactivation was confirmed, or is in doubt, ends up activated on one of its two
  ports, or with the outcome stranded. A resumed one may also be found on a port already. After a
  confirmed deactivation, a new move is only stranded if going back was tried, or an activation is
  in doubt.
- Completed means that it was activated or found on the move's new port, with the move's profile.
  Rolled back means the same of its old port and its old profile. A row with nothing to undo is only
  completed if its terminal was found on the row's old port alone, with any profile.
- Skipped means that no try of its deactivation got through, or that the API has since listed the
  terminal on a port. A deactivation that the API calls failed isn't believed without that.
- No deactivation or activation is sent before the log has acknowledged its operation id, port,
  identifier and profile. A rerun settles all three of a record's operations before it replaces that
  record or gives any outcome but stranded. The ids of a move's steps and rounds all differ.

**Of `--keep-ids`**
- If the command line has it and not `--undo`, a new move only activates a terminal on its new port
  with the identifier that it was deactivated with. It isn't deactivated until that one is held for
  it there.
- In such a run, a resumed move only activates a terminal on its new port with the identifier that
  was read from the log for it. That this is the one it had as its move began is only tested.
- A resumed terminal that's rolled back is marked just if it's back with another identifier than
  that one, and a marked one isn't among the moves that are left to do. Handing the mark from the
  one step to the other is only tested.
- A rollback may take any free identifier. So may an undo, and any move without the option.

**Of an undo**
- A row only undoes a move in the log with that terminal and those ports. That move was begun and
  then completed, isn't an undo, isn't marked as someone else's, and hasn't been undone already.
  That the terminal then gets its old identifier back is only tested.
- Once a terminal's move or undo is noted as completed, no earlier undo of it counts as completed.
  That the row then stands for an earlier move is only tested.
- An undo only deactivates a terminal that the API lists on its move's new port alone, with the
  profile that the move gave it.
- A run with `--undo` begins nothing but undos, and takes no unfinished move onward. A new undo only
  activates a terminal on the port that it left after the other was tried and didn't take it.
- In place of an identifier that's taken, a terminal gets the lowest free one that isn't being saved
  for another, or else the lowest free one. Which ones are saved is only tested.

**Of the API's replies**
- An operation is confirmed only by a 2xx reply that says `done`. It has failed only if a 2xx reply
  says so, and counts as turned away only if every try showed that it wasn't carried out. Every try
  has the same id and order.
- Registrations and ports come only from the body of a 2xx reply, so an error is never taken for
  "on no port".
- Every call first waits for its own turn from the rate limiter, and the limiter is told of each
  wait that it hears a 429 or a 503 ask for.

**Of a stop**
- A run that's stopped stays stopped. After that, a deactivation is only sent if an earlier try of
  it may have been carried out.
- A stop doesn't cut short such a deactivation, an activation or a resumed move. The only calls that
  it abandons are reads, for a move that has changed nothing.

**Of the log and the exit code**
- Adding a line to the log succeeds only if it was written and synced. As lines are read, an attempt
  is remembered until a newer one replaces it, or it has an outcome other than stranded.
- A rerun leaves out just the moves that are completed, are still stranded, or have just lost the
  identifier that they were to keep. It takes the log's word for one that was completed in an
  earlier run.
- The outcome of each move that may have disturbed a terminal is noted in the summary. If the log
  doesn't take it, the run is stopped.
- The exit code of a run is 3 just when the summary has a stranded terminal. It's 0 just when all
  in it are completed, the run wasn't stopped and the log didn't fail.

No index, conversion or arithmetic in this program's own code can panic, short of a counter
overflowing.

## What's only tested
- That the rules for each move add up, so that moves that run at once, from slow replies and across
  crashes, never share an identifier or overfill a port, and a failed one finds room to go back.
- That every listed move gets an outcome, that a move with nothing in its way is completed, and that
  a resumed one goes where the list now says.
- That undoing a whole list gives each terminal its port, identifier and profile back, at any
  `--parallel` and across crashes. So are the order of undos, their waits, and telling that an
  interrupted move was made by someone else.
- That with `--keep-ids` a move waits for an identifier that another will free, and is only skipped
  for it if it stays taken or is out of range.
- That waiting moves go together, up to `--parallel`, that a scarce place or identifier goes to the
  first that can use it, and that parts of a list which share no port cost the sum of their calls.
- That each row of an accepted list is on a line of its own.
- That Ctrl-C, `--max-stranded`, an unavailable API or a closed output stops the run, and that the
  moves which it calls off end at once, with that reason.
- That the list and the log take serial numbers that differ only in case for one terminal.
- The names in the API's addresses and JSON, retrying, reading `Retry-After`, and the spacing of
  calls that `--rate` gives. Moves get different operation ids by a random key.
- Reading the list, handing lines to the task that writes the log, parsing the log and its torn
  end, passing what it says on to the run, printing the outcomes, and rerunning after a kill, a
  power cut or a full disk.

The tests use fakes of the API, and two move 600 terminals with the built program. It hasn't been
tried on a real OLT. Another client that changes a port between our last read and our activation can
only be stopped by the API, so don't run two migrations with different logs on the same ports.
