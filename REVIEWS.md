# Reviews

## 2027-01-07, at 4e75502
I found three bugs, and no wrong verdict, wrong bound or lost trace. Each was seen on the built
server, with `STET_MEMORY=1G`, on four cores that it shared with Postgres 15.

### What I tried
- 6,400 drawn CSV and VCD traces, over every handshake, polarity, ready and reset, against a model of
  my own. I then tried to move each to the other rule on overlap. Half were analyzed by the build from
  before moves, and migrated. Every verdict, pair and bound agreed, and no move that was let through
  was wrong.
- About 24,000 uploads, moves and deletions from eight callers on two copies, with three `kill -9`s.
- Strangers, repeated keys, odd bodies and file names, byte-order marks, line endings, quotes, files
  that were cut or doubled, `$dumpoff`, and cycles up to 2^63 - 1.
- Files of 32 MiB in many shapes, a full account of 50,000 accepted traces, and 600 traces with the
  most pairs.

### Bugs
For 1 and 2, the interface is `{"name": "b", "allows_overlap": false, "handshake": "pipelined"}`, and
each file is README.md's two rows that make the most pairs: `cycle,req,ack` `0,1,1` `3000000,0,0`.

**1. An interface often can't be deleted while its large traces are being analyzed.**
- Input: upload 40 of those files in one form, wait about 7 s, and send `DELETE /interfaces/:id`.
- Right: 204, after no more than the saves that were under way, which take about 10 s. README.md says
  that the route deletes an interface and its traces, and it's the one request that calls off a
  mistaken upload before it fills the disk.
- Seen: 503, "it can't be done now", after 30 s. Nothing was deleted, and more traces were analyzed and
  saved meanwhile. With two copies, 9 of 11 tries failed, and three interfaces each failed three times
  running. With one copy, 1 of 3 failed. Once all 40 had been analyzed, the deletion took 4 s.

**2. An interface with several hundred large traces can't be deleted, even on an idle server.**
- Input: upload 600 of those files in one form, wait until none is pending, which took 21 minutes
  with two copies, and send `DELETE /interfaces/:id`.
- Right: 204, and the interface and its traces are gone. It's within every limit, the owner has settled
  that pairs are unlimited, and README.md's own example is an upload of 1,000 such files.
- Seen: 503, "it can't be done now", after 30 s, in each of three tries, and all 600 traces were still
  there. Deleting a single trace works, but nothing tells the caller to do that.

**3. A crafted dump stays pending for good, and makes other accounts' uploads fail.** No simulator
would write it, but any engineer can upload it.
- Input: a `pipelined` interface whose clock, request, acknowledge, reset and two readies are named `a`,
  `b.a`, `c.b.a`, `d.c.b.a`, `e.d.c.b.a` and `f.e.d.c.b.a`. The file is `$scope m f.e.d.c.b $end`, then
  the line `$var a 1 ! a $end` 1,864,000 times, then `$enddefinitions $end`. That's under 32 MiB.
- Right: `unreadable`, since two names find the same variable (NOTES.md). With three such names, it gets
  that in 2 s. Rule 6 says that every acknowledged upload is analyzed, and README.md that 1 GiB is enough.
- Seen: 202, and still pending after eight tries, each of which ran out of memory. While three such
  traces were being retried, 11 of another account's 15 uploads of 32 MiB, sent one at a time, got 500
  or 503. Without them, all 15 got 202.

### For the owner to decide
README.md or NOTES.md names or implies each of these. I tried them, and they could hurt a user.
- **The moves that are needed most are refused,** though the ticket has no such refusal. A two-phase
  trace, `0,1,0` `2,1,1` `3,0,1` `9,0,0`, that's sent to a `rising` interface is accepted with a maximum
  of 2, and not 6. Moving it to the right one gets 409. So does a trace that was rejected for overlap,
  on its way to an interface that allows it, and a CSV trace where only the clock's name differs. One
  that's unreadable for its signals' names moves, but stays unreadable. The files are gone in each case.
- **One account's large traces hold up everyone's small ones.** While 40 with the most pairs were being
  analyzed, only 35 of another account's 200 two-row traces got a verdict in 150 s. Alone, 1,000 take 2 s.
- **A request that hangs doesn't move the maximum.** `0,1,0` `2,0,1` `3,1,0` `1000,1,0` has a maximum of
  2, though a request waited 997 cycles. Only `unanswered_count` hints at it, and bounds.csv lacks that.
- **A trace that's cut mid-transfer can lower the minimum,** with no warning. `100,1,0` `101,0,1` has a
  latency of 1, whenever its request really began.
- **A dump that shows nothing is accepted,** with no pairs, as when its clock never rises or both signals
  are always x. So a wrong clock can pass unnoticed.
- **An `idempotency-key` that's reused with other files gets `already_done`,** and they aren't saved. A
  script that takes that for success leaves their latencies out of the bounds.
- **A token for account 1 is a second admin's token,** which NOTES.md says outlasts a change to
  ADMIN_TOKEN. Any staff account can issue one.
- **1 GiB only does for a few of the largest requests at once.** Of 12 uploads of 32 MiB, 4 got 500. Of 8
  downloads of the most pairs, 3 got 503 or 507.

## 2027-01-07, again, at fddd3ee
The code is the same as above, so those bugs are still open, and I looked elsewhere. I found four more.
Three are wrong latencies from damaged or unusual files. I saw no lost trace, and no wrong answer for
an ordinary file. The set-up was the same as above. The gate then found a fifth, which can turn it red
on any commit.

### What I tried
- Dumps in about 45 styles, some after Icarus, Verilator, VCS, GHDL and nvc, and files with damage in
  the middle. All were written by hand, since there was no simulator.
- 14,090 traces, uploaded with keys and retries and then moved, on two copies, through cut connections,
  database outages of over 20 s, a frozen copy and restarts. Each was saved once, with the right verdict.
- A slow link to the database, an upgrade from the first release with 3,800 traces pending, and a
  restore from `pg_dump` with 2,193 pending.
- Nested, encoded, chunked and cut forms, formulas in file names, paging through moves and deletions,
  and racing for the quota of interfaces.
- Stalled uploads, slow readers, a download through a deletion, a new token and a stop, and the largest
  uploads and downloads, one at a time, while the most pairs were being analyzed.

### Bugs
For 1, 3 and 4, the interface is `{"name": "b", "allows_overlap": false}`. This dump rightly has one
pair, with a latency of 3:

    $var wire 1 ! clk $end $var wire 1 q req $end $var wire 1 a ack $end $enddefinitions $end
    #0 0! 1q 0a #1 1! #2 0! #3 1! #4 0! #5 1! #6 0! 1a #7 1!

**1. A dump that's damaged in the middle is often accepted, with latencies that never happened.**
- Input: that dump with the 12 bytes ` #3 1! #4 0!` overwritten by NULs, as a crash or a network file
  system can leave a block. Or with `#3 1!#4` for `#3 1! #4`, or with a stray word, as in `#3 running 1!`.
- Right: `unreadable`, at line 2. None is valid VCD, since each changes a variable that was never
  declared. NOTES.md refuses a dump from which cycles could be missing, and the same NULs at the end of
  a dump do make it unreadable.
- Seen: `accepted`, with a latency of 1 for the NULs, and 2 for the other two. I also zeroed one 4 KiB
  block at a time in a 115 KB dump whose latencies are all 290. Of the 27 files, 10 were accepted, each
  with a wrong latency, and the interface's bounds became 179 and 585. One more was rejected.

**2. One account's deletion can stall another account's small reads for 30 s.** This is a further harm
from the last review's bug 1, and uses its interface and files.
- Input: with two copies, upload the 40 files, wait 7 s, and send `DELETE /interfaces/:id`. Then send 20
  two-row uploads to that interface at once, through the same copy, as a regression that's still running
  would. Meanwhile, have another account ask that copy for the bounds of an interface with one trace.
- Right: that account's bounds in milliseconds, as at other times. It shares no row with the first.
- Seen: 200 after 29.5 s, in both of two tries. With one copy and 16 files, the deletion worked, and the
  other account waited 3 to 4 s.

**3. A dump whose codes aren't UTF-8 has its signals mixed up.** The standard only allows ASCII, but a
home-made writer that counts up from `!` writes such codes once it has enough signals.
- Input: the dump above, with the single byte 0xA1 for the code `q`, and 0xA2 for `a`.
- Right: a latency of 3, which it gets if the two are written in UTF-8, or else `unreadable`.
- Seen: `accepted`, with a latency of 0, from cycle 3 to cycle 3.

**4. `$dumpoff` and `$dumpon` at the time of a clock edge can add a cycle to a latency.** It needs the
request's change before them and the clock's after, so it should be rare.
- Input: the first line above, and then
  `#0 0! 0q 0a #1 1q $dumpoff x! xq xa $end $dumpon 0! 1q 0a $end 1! #2 0! #3 1! #4 0! 1a #5 1!`.
- Right: a latency of 1, from cycle 1 to 2, which it gets without those two commands, since README.md
  samples signals just before the edge. Or `unreadable`, by NOTES.md's rule on `$dumpoff`.
- Seen: `accepted`, with a latency of 2, from cycle 0 to 2.

**5. Large uploads fail when the machine is slow for a few seconds, and so can the gate.**
- Input: `large_uploads_at_once` in test/largest.py, which sends 12 uploads of 32 MiB at once. It ran
  without `STET_MEMORY`. To force the 503, send the server SIGSTOP 0.8 s in, and SIGCONT 3.5 s later.
- Right: 202 for each, as that test asks. They're within every limit that README.md gives.
- Seen: in one run of the gate, on code that had passed it before, an upload got 503, "the transaction
  was idle for too long between statements", and another "went over its CPU limit of 2000 ms". With the
  pause, 28 of 36 uploads got that 503, and with one of 2 s, none did. Just those that got 202 were
  saved. I couldn't bring on either failure by load alone, with 24 busy loops or 15 GiB of memory taken.

### For the owner to decide
- **Damage that begins and ends in a CSV file's ignored column hides the rows between.** Under the
  header `cycle,req,ack,data`, the rows `0,1,0,aa` `2,0,1,bb` `3,1,0,cc` `8,0,1,dd` have latencies of 2
  and 5. With NULs from the second `a` to the first `c`, they're accepted with one of 8. Two stray quotes
  in such a column hide rows too. README.md does say that other columns are ignored.
- **A file that's sent with no name is dropped, and the upload still gets 202** if another has one, as
  with `curl -F trace=@a.csv -F 'trace=<b.csv'`. NOTES.md says so, but its latencies miss the bounds.
- **Ignored parts count toward the 1,000 files.** A form with 1,000 files and one text field gets 413.
- **Some one-bit signals aren't found by their plain names.** `req [0:0]` is found as `req`, but
  `req[0:0]` isn't, and `req [1] [0]` isn't found as `req[1][0]`. The trace is unreadable, and says why.
- **A CSV file whose first column is `$time` is read as VCD,** as README.md says. Its problem is then
  "the file ends too soon", at its last line, which doesn't lead to the cause.
