# Reviews

## 2027-01-07, at 4576300
All of this was tried with the built program, against a fake of API.md.

- 2,500 random networks of two to five small ports, with and without `--keep-ids`, and then undone.
  They had kills, Ctrl-C, slow and lost replies, failed operations, and shared or out-of-range
  identifiers. No activation broke a port's limits, and no outage went unreported. Where the
  identifiers were sound, `--keep-ids` kept them, and so did an undo if no operation failed.
- Lists with a BOM, CRLF, stray quotes, ragged rows, a second header and odd names. Replies with
  huge or odd extra fields. Each form of `Retry-After`, and a throttle of one call a second.
- A log that's cut at each byte, reached by a link, used by two runs, or replaced, emptied or deleted
  during a run. A closed or blocked output, a hangup, `nohup`, and the largest values of options.

### Bug: with `--keep-ids`, a few rows to full ports make a run many times as long
**Input.** Ports have a capacity of 64 and the identifiers 1 to 128. A and B each hold 60 terminals,
with the identifiers 1 to 60. The list moves all of A's to B and all of B's to A. Ten more rows each
move a terminal from X to a different full port, F0 to F9. Run it with `--keep-ids` and a new log.

**Right answer.** All 130 rows are skipped, in about the time that the two parts take alone. They
share no port, and nothing is moved, so no full port can have gained room. At the default rate, the
120 rows alone take 480 calls and 106 s, and the ten alone take 40 calls and 9 s.

**What it did.** The outcomes are right, but it takes 2,920 calls. At the default rate it was still
going when I ended it after 560 s. Each full port, and the terminal that waits for it, is read again
for every row that's skipped with `id N is taken`. So the calls grow with the product of the two:

| Rows that trade | Rows to full ports | Calls | The least time at the default rate |
|-|-|-|-|
| 600 | 0 | 2,400 | 8 minutes |
| 600 | 10 | 14,440 | 48 minutes |
| 1,200 | 20 | 52,880 | nearly 3 hours |

It needs no trade. Let A's 30 terminals go to B, whose 30 have the same identifiers and go to a full
port C. Two such sets of ports took 604 calls, ten took 7,820, and twenty took 27,640.

### For the owner to decide
Each of these follows NOTES.md or README.md, and could still hurt.

1. **`--keep-ids` can end with another identifier and exit code 0.** T1 has id 21 on A, and a run is
   killed once it's cut off. Z has 21 on B, and another client takes 21 on A. A rerun with
   `--keep-ids` prints `rolled back: … back with id 1`, and then `completed: id 1`. It needs no other
   client if T1's identifier was out of range on both ports. Should a terminal that a rollback has
   renumbered be tried afresh in that run, and count as a success?
2. **One passing failure in an undo costs another terminal its identifier for good.** T1 (id 1) moves
   from A to B, and T2 then moves from C to A and gets id 1. In the undo, T2's deactivation fails once,
   so T1 gets `completed: id 2, was 1`. A second undo takes T2 back, leaves T1 with id 2 though 1 is
   free, and exits with 0. `--keep-ids` doesn't prevent it.
3. **Rollbacks never stop a run.** With the profile mistyped in all 60 rows, all 60 subscribers were
   cut off and put back.
4. **`--max-stranded` doesn't count the moves under way.** With every activation failing and its
   default of 3, a run stranded 10 of 60, and all 60 with `--parallel 64`.
5. **The open question in NOTES.md is as it says.** T1 is cut off, its identifier is taken on B, and A
   has been removed. `--keep-ids` leaves it stranded, and a rerun without the option brings it up.
6. **Ditto marks in a column of notes hide a row.** If two rows in succession end in `,"`, the second
   is part of a quoted cell, as CSV has it. Its terminal isn't moved or named, and the exit code is 0.

## 2027-01-07, at ff12dfc
A second look, at what the review above left out. It used the built program and a new fake of API.md.

- 2,170 random histories of up to five lists that share a log, on two to six nearly full ports, with
  undos between them, latest first. Every undo was exact, no activation broke a port's limits, and a
  rerun never made a move that had been skipped. These had no faults or kills.
- Whole cards: regrouping 630 terminals among ten nearly full ports, shifting 640 along a row of full
  ones, and moving 6,000 with `--parallel 6000`. Each was then undone.
- HTTPS with and without a trusted certificate, an address with a path, and replies that are chunked,
  ended by a close, or 45 s late. Too few file descriptors, and a limit on the log's size.
- The list from a pipe, the list or a device as the log, the output sent into the log, and Ctrl-C
  with both outputs closed.

### Bug: once moves have had to wait, `--parallel` is ignored, and a run can take 50 times as long
**Input.** P0 to P9 are full, with 64 terminals each, and P10 is empty. The list moves each port's
terminals to the next port, with P0's rows first. The API answers at once, and an operation takes
half a second. Run it with `--parallel 64 --rate 60000` and a new log, without `--keep-ids`.

**Right answer.** All 640 are completed in well under a minute, as they are in 17 s if P9's rows come
first and P0's last. README.md says that `--parallel` sets the moves at once, and as soon as a port
is empty, all 64 that wait for it have room. NOTES.md does say that moves which have waited go one
at a time for each port, but only under `--keep-ids`.

**What it did.** The outcomes are right, but it took 879 s. After P9's 64, the other 576 were moved
one at a time in the whole run, at under 10 calls a second of the 1,000 allowed. It happens with the
default options too. And it happens to `--undo`, where the order isn't the user's to choose.

| Ports and options | An operation takes | Last port's rows first | First port's rows first |
|-|-|-|-|
| Ten of 64, as above | 0.5 s | 17 s, and 782 s to undo that | 879 s |
| Three of 16, with the default options | 10 s | 194 s, and 195 s to undo that | 954 s |

The bug in the review above is still there, and has a milder form without `--keep-ids`. A full port
and one with a single free place trade 63 terminals each in 1,620 calls. Ten unrelated rows to full
ports make that 4,140.

### For the owner to decide
Each of these looks deliberate, and could still hurt.

1. **An undo can say `completed` and exit with 0, though the log has the terminal elsewhere.** With
   one log, run out.csv (T1 from A to B), back.csv (B to A) and out.csv again. Then undo the three,
   latest first. The last undo makes no call and prints `T1 B -> A completed: in an earlier run`. T1
   is still on B, where the undo before had put it. NOTES.md says that a completed undo isn't checked
   again, but rule 10 promises the restore. Should any later move of that terminal end the exemption?
2. **A higher `--parallel` can lengthen each outage and save no time.** At the default rate, with
   operations of 0.1 s, 64 moves took 127 s with `--parallel 8` and with 64. Each subscriber was out
   of service for 7 s with 8, and for 56 s with 64. README.md doesn't warn of it.
3. **`--patience` leaves out the time spent waiting for a turn,** which neither NOTES.md nor `--help`
   says. With `--parallel 64` and the default rate, 64 activations that stayed pending were canceled
   after about 100 s with `--patience 10s`. With the default of 2 minutes it was nearly 7, and the
   subscribers were out for over 8. With `--parallel 8` it was close to the 2 minutes.
4. **One dead port can block a whole list, on every rerun.** Reads of the first rows' old port got
   a 504, and all else worked. That counts as an unavailable API, so all 180 rows were skipped, though
   120 didn't involve that port. A rerun did the same. `--one-way` got past it, but waives the way
   back for every row.
5. **A wrong address that answers 200 doesn't stop a run.** If every reply is a sign-in message, each
   row is retried for the whole of `--patience`. 24 rows took 384 s to be skipped, so 600 would take
   over two and a half hours.
