# ponmove
Moves ONUs between OLT ports through a slow, rate-limited management API ([API.md](API.md)). For
each terminal it secures a place on the new port, deactivates the old registration, waits for the
confirmation, and activates the terminal on the new port. If that fails, it puts the terminal back.

## Running it
`stet build` makes `tmp/main`. List the moves in a CSV file, here moves.csv:

    serial,old_port,new_port,profile
    ALCL00000000,1/1/0,1/2/0,gold
    ALCL00000001,1/1/0,1/2/1,gold

The API's address has to be https, unless it's on this machine.

    export PON_API_URL=http://127.0.0.1:8080 PON_API_TOKEN=your-token
    tmp/main moves.csv --log moves.log

It prints a line as each move ends, and adds the same to the log, as a line of JSON.

    ALCL00000000 1/1/0 -> 1/2/0 completed: id 2
    ALCL00000001 1/1/0 -> 1/2/1 rolled back: activation failed: no light; back with id 2

| Outcome | The terminal | Exit code |
|-|-|-|
| completed | is on its new port | 0, if all are |
| rolled back | is on its old port again, with its old profile | 1 |
| skipped | was left where it was found | 1 |
| stranded | may be out of service, and is named again at the end | 3, if any is |

It exits with 1 too if it was stopped early or its log is incomplete, and with 2 if it can't start.

**To carry on, run the same command with the same log,** even after a crash. It first sees to any
terminal that was interrupted or stranded, then tries the moves that aren't completed. Ctrl-C lets
the moves under way finish, and starts no more.

`--rate` sets the calls a minute (300), and `--parallel` the moves at once (8). `--help` has the rest.

## What's proved
These take the API at its word. They're about each move, whether it's new or resumed.
- A terminal is activated on its new port only after its deactivation was confirmed. It's activated
  on either port only if the API last listed it on none, and no earlier activation of that move can
  still take effect.
- It's only activated with an identifier that was assigned from a description of that port. That
  identifier is in the port's range, isn't listed there and isn't held for another move, and the
  terminal fits the capacity beside all that's listed or held. It's refused a place only if there's
  none.
- A terminal whose deactivation was confirmed, or is in doubt, ends up activated on one of its two
  ports, or with the outcome stranded. A resumed one may also be found on a port already.
- No terminal is deactivated before the log has acknowledged its move.

## What's only tested
- That each move holds its places for long enough, so that moves that run at once, or an
  interrupted one, can't share an identifier or overfill a port.
- Reading the API's replies, retrying, the rate limit and `Retry-After`.
- Reading the list, writing and reading the log, printing the outcomes, and rerunning after a kill,
  a power cut or a full disk.

The tests use fakes of the API, and one moves 600 terminals. It hasn't been tried on a real OLT.
Another client that changes a port between our last read and our activation can only be stopped by
the API, so don't run two migrations with different logs on the same ports.
