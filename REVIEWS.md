# Reviews

## 2027-01-07, at 4576300
All of this was tried with the built program, against a fake of API.md.

- 2,500 random networks of two to five small ports, with and without `--keep-ids`, and then undone.
  They had kills, Ctrl-C, slow and lost replies, failed operations, and shared or out-of-range
  identifiers. No activation broke a port's limits, and no outage went unreported. Where the
  identifiers were sound, `--keep-ids` kept them, and so did an undo if no operation failed.
- Lists with a BOM, CRLF, stray quotes, ragged rows, a second header and odd names. Replies with
  huge or odd extra fields. Each form of `Retry-After`, and a throttle of one call a second.
- A log that's cut at each byte, reached by a link, used by two runs, or replaced, emptied or deleted
  during a run. A closed or blocked output, a hangup, `nohup`, and the largest values of options.

### Bug: with `--keep-ids`, a few rows to full ports make a run many times as long
**Input.** Ports have a capacity of 64 and the identifiers 1 to 128. A and B each hold 60 terminals,
with the identifiers 1 to 60. The list moves all of A's to B and all of B's to A. Ten more rows each
move a terminal from X to a different full port, F0 to F9. Run it with `--keep-ids` and a new log.

**Right answer.** All 130 rows are skipped, in about the time that the two parts take alone. They
share no port, and nothing is moved, so no full port can have gained room. At the default rate, the
120 rows alone take 480 calls and 106 s, and the ten alone take 40 calls and 9 s.

**What it did.** The outcomes are right, but it takes 2,920 calls. At the default rate it was still
going when I ended it after 560 s. Each full port, and the terminal that waits for it, is read again
for every row that's skipped with `id N is taken`. So the calls grow with the product of the two:

| Rows that trade | Rows to full ports | Calls | The least time at the default rate |
|-|-|-|-|
| 600 | 0 | 2,400 | 8 minutes |
| 600 | 10 | 14,440 | 48 minutes |
| 1,200 | 20 | 52,880 | nearly 3 hours |

It needs no trade. Let A's 30 terminals go to B, whose 30 have the same identifiers and go to a full
port C. Two such sets of ports took 604 calls, ten took 7,820, and twenty took 27,640.

### For the owner to decide
Each of these follows NOTES.md or README.md, and could still hurt.

1. **`--keep-ids` can end with another identifier and exit code 0.** T1 has id 21 on A, and a run is
   killed once it's cut off. Z has 21 on B, and another client takes 21 on A. A rerun with
   `--keep-ids` prints `rolled back: … back with id 1`, and then `completed: id 1`. It needs no other
   client if T1's identifier was out of range on both ports. Should a terminal that a rollback has
   renumbered be tried afresh in that run, and count as a success?
2. **One passing failure in an undo costs another terminal its identifier for good.** T1 (id 1) moves
   from A to B, and T2 then moves from C to A and gets id 1. In the undo, T2's deactivation fails once,
   so T1 gets `completed: id 2, was 1`. A second undo takes T2 back, leaves T1 with id 2 though 1 is
   free, and exits with 0. `--keep-ids` doesn't prevent it.
3. **Rollbacks never stop a run.** With the profile mistyped in all 60 rows, all 60 subscribers were
   cut off and put back.
4. **`--max-stranded` doesn't count the moves under way.** With every activation failing and its
   default of 3, a run stranded 10 of 60, and all 60 with `--parallel 64`.
5. **The open question in NOTES.md is as it says.** T1 is cut off, its identifier is taken on B, and A
   has been removed. `--keep-ids` leaves it stranded, and a rerun without the option brings it up.
6. **Ditto marks in a column of notes hide a row.** If two rows in succession end in `,"`, the second
   is part of a quoted cell, as CSV has it. Its terminal isn't moved or named, and the exit code is 0.
