# ponmove
ponmove moves fiber subscribers from one port of an access network to another. Network engineers use
it when a port fills up or a card is retired. It reads a list of moves, makes them through the
network's slow, rate-limited management API ([API.md](API.md)), and keeps a log, so that a migration
can be carried on after a crash, or undone.

- A **terminal** (an ONU) is the device at a subscriber's premises. It's known by its serial number,
  and has a service **profile**, such as `gold`.
- A **port** is a socket on the provider's equipment (the OLT). Many terminals share its fiber, up
  to the port's capacity.
- An **identifier** is the number that a terminal has on its port. It has to be in the port's range,
  and no other terminal there may have it.
- A **way back** is a place and an identifier that are kept for a terminal on its old port, in case
  its move fails.

For each terminal, ponmove first secures a place on the new port and a way back. It then deactivates
the terminal, which cuts the subscriber off, waits for the old port to confirm that, and activates it
on the new port. If the activation fails, it rolls the move back, by activating the terminal on its
old port again.

## Running a migration
This example needs Stet and Python 3, and runs in one shell, from the project's top folder. First
build the program, and start a fake API that has a few terminals.

```sh
stet build
python3 test/demo_olt.py 8080 &
export PON_API_URL=http://127.0.0.1:8080 PON_API_TOKEN=any-token
```

For a real network, set those two variables to its address and your token. The address has to be
https, unless it's on this machine.

List the moves in a CSV file, and run them with a new log.

```sh
cat > tmp/demo.csv <<END
serial,old_port,new_port,profile
ALCL00000001,1/1/0,1/2/0,gold
ALCL00000002,1/1/0,1/2/1,gold
ALCL00000003,1/1/0,1/2/0,gold
END
rm -f tmp/demo.log
tmp/main tmp/demo.csv --log tmp/demo.log --parallel 1
```

It prints a line as each move ends, and adds the same to the log, as a line of JSON. Each terminal
gets the lowest free identifier on its new port. Here, the third one's fiber isn't connected there.

```text
ALCL00000001 1/1/0 -> 1/2/0 completed: id 1
ALCL00000002 1/1/0 -> 1/2/1 completed: id 1
ALCL00000003 1/1/0 -> 1/2/0 rolled back: activation failed: no light; back with id 23
ponmove: 2 completed, 1 rolled back, 0 skipped, 0 stranded
```

| Outcome | The terminal | Exit code |
|-|-|-|
| completed | is on its new port | 0, if all are |
| rolled back | is on its old port again, with its old profile | 1 |
| skipped | was left where it was found | 1 |
| stranded | may be out of service, and is named again at the end | 3, if any is |

It exits with 1 too if it was stopped early or its log is incomplete, and with 2 if it can't start.

`--parallel` sets how many moves are made at once (8), and `--rate` how many calls a minute (300).
`--help` has the other options, and [NOTES.md](NOTES.md) the finer rules.

**To carry on, run the same command with the same log,** even after a crash. It first sees to any
terminal that was interrupted or stranded, and then tries the moves that aren't completed.

**Ctrl-C cuts nobody else off,** and nor does any other stop. A move whose deactivation hasn't been
sent, or has only been turned away, is skipped at once, with `not started, since` and the reason.
One whose deactivation may have been carried out is seen through, and so is a resumed one, however
long the API asks them to wait.

**A move with no way back is skipped,** with a detail that begins `no way back:`. That's when its old
port can't be read, is over its capacity, or has no identifier in range for the terminal. To empty
such a port, give `--one-way`. The move is then made anyway, and may be stranded if it fails.

**A move to a full port waits** for the others to make room. Once the moves under way have ended, all
that can then go do so together. A port isn't read again just to see if another client has made
room, so rerun for that.

**Each row has to be on one line.** A list with a line break inside a cell is refused, in any column,
since ditto marks (`"`) in two rows look just the same, and would hide the second.

## Undoing a migration
Add `--undo`, with the same list and log. A shorter list undoes only its own rows.

```sh
tmp/main tmp/demo.csv --log tmp/demo.log --parallel 1 --undo
```

Each terminal goes back to its old port, with the identifier and profile that the log says it had.
The latest move is tried first. If the identifier stays taken, or is out of range, the terminal gets
another, and its line ends as in `id 2, was 22`.

```text
ALCL00000002 1/2/1 -> 1/1/0 completed: id 22
ALCL00000001 1/2/0 -> 1/1/0 completed: id 21
ALCL00000003 1/2/0 -> 1/1/0 completed: found on the old port with id 23
ponmove: 3 completed, 0 rolled back, 0 skipped, 0 stranded
```

An undo is a move from the new port to the old one, so the outcomes, options and stops above apply
with the ports swapped. One that fails is rolled back to the new port, and can be tried again. A
terminal that this program didn't move, or whose port or profile has changed since, is left alone.
Without `--undo`, the same command makes the undone moves again.

Lists that share a log can be undone one by one, latest first. Running an undo again says `in an
earlier run`, until the log has a later completed move or undo of that terminal.

**An exact restore is only promised if no part of the list was undone on its own.** A shorter list
isn't refused a place or an identifier that the rest would need. So a later undo may give a terminal
another identifier, or skip rows with `no room`, and leave them in service where they are. Freeing a
place lets the skipped rows go, when you run the undo again.

## Keeping identifiers
With `--keep-ids`, a terminal gets the identifier that it had on its old port, and never another.
This is the example's last run, so the second line stops the fake API.

```sh
tmp/main tmp/demo.csv --log tmp/demo.log --parallel 1 --keep-ids
kill $!
```

```text
ALCL00000001 1/1/0 -> 1/2/0 completed: id 21
ALCL00000002 1/1/0 -> 1/2/1 skipped: id 22 is taken on 1/2/1 by HWTC00000007
ALCL00000003 1/1/0 -> 1/2/0 rolled back: activation failed: no light; back with id 23
ponmove: 1 completed, 1 rolled back, 1 skipped, 0 stranded
```

**If the new port can't give that identifier, the move is skipped,** and the terminal stays in
service. If another listed move may yet free it, the move waits for that first. Two terminals with
one identifier can't trade ports, since each needs its way back. To move the skipped ones with new
identifiers, run the command again without the option.

The option belongs to the run, so give it again to carry on. It also covers a move that an earlier
run left interrupted or stranded, with or without it. A terminal that's cut off already and can't
have its identifier is rolled back, or stranded if that fails too. A rerun without `--keep-ids` can
bring such a terminal up, with another identifier.

**A rollback may still take another identifier.** The terminal then ends rolled back, and isn't tried
again in that run. A later run moves it with the identifier that it has then.

The option doesn't renumber a terminal that's on its new port already. With `--undo` it changes
nothing.

## Limits
- Rollbacks never stop a run, so a mistyped profile interrupts every listed subscriber.
- `--max-stranded` doesn't count the moves that are under way, so more than that may be stranded.
- Once `--rate` is the limit, a higher `--parallel` lengthens each outage and saves no time.
- `--patience` leaves out the time that a call waits for its turn under `--rate`, so a step can take
  much longer than it says.
- One terminal's failed undo can cost another its identifier for good, if the first has the one that
  the second is going back to.
- One port whose reads get a 504 stops each run, until its rows are taken out of the list. A wrong
  address that answers 200 doesn't stop a run, and each row is then retried for all of `--patience`.
- Only the API can stop another client that changes a port between our last read and our activation.
  So don't run two migrations with different logs on the same ports.

## What's proved
The proofs take the API and the disk at their word, and rely on the claims of Stet's libraries.
What they say of a move holds of each move or undo, taken by itself.

- A terminal is activated on its new port only after its deactivation was confirmed, and on either
  port only if the API last listed it on none.
- It's activated with an identifier that's free and in range, and within the port's capacity, going by
  what the API said of the port and the places that are held for other moves.
- It isn't deactivated until a place is held on its new port and, without `--one-way`, a way back.
  That doesn't guarantee that a rollback will work.
- A terminal that may have been cut off is activated on one of its two ports, or reported as
  stranded, unless a rerun finds it on a port already.
- No deactivation or activation is sent before the log has it. A rerun settles an interrupted move's
  operations before it gives that move any outcome but stranded.
- With `--keep-ids` and without `--undo`, a new move only activates a terminal on its new port with
  the identifier that it had. A resumed move only does so with the one that was read from the log.
- An undo only deactivates a terminal that still has the port and profile which its move gave it.
  A run with `--undo` begins nothing but undos.
- Only a 2xx reply that says `done` confirms an operation. Every call waits for its turn from the
  rate limiter, which is told of each wait that it hears the API ask for.
- After a stop, a deactivation is only sent if an earlier try of it may have been carried out. A stop
  doesn't cut short such a deactivation, an activation or a resumed move.
- The exit code is 3 just when the run's summary has a stranded terminal. It's 0 just when all in the
  summary are completed, the run wasn't stopped and the log didn't fail.
- No index, conversion or arithmetic in this program's own code can panic, short of a counter
  overflowing.

## What's only tested
The tests use fakes of the API, and two of them move 600 terminals with the built program. It hasn't
been tried on a real OLT.

- Moves that run at once, from slow replies and across crashes, never share an identifier or overfill
  a port, and a failed one finds room to go back, with its old identifier if that's free.
- Every listed move gets an outcome, none is skipped without need, and a resumed one goes where the
  list now says.
- Waiting moves go together, in the right order, and without needless calls.
- Undoing a whole list gives each terminal its port, identifier and profile back. An undo picks the
  right move from the log, tells when someone else made it, and leaves others their identifiers.
- With `--keep-ids`, a move waits for an identifier that another will free. A resumed move keeps the
  one that it began with, and isn't tried again in a run that has rolled it back with another.
- Ctrl-C, `--max-stranded`, an unavailable API or a closed output stops the run, and the moves that
  it calls off end at once.
- Calls have the right addresses and JSON, are retried, and keep to `--rate` and `Retry-After`.
  Different moves get different operation ids, by a random key.
- The list is read correctly, with each row on its own line, and serial numbers that differ only in
  case are one terminal.
- Outcomes reach the output and the log, and the log is read back correctly, even after a kill, a
  power cut or a full disk.
