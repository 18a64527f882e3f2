# Notes
These rules are in the words of an engineer who uses the service. Read README.md first, since what it
says of handshakes, files, moves and deletions isn't repeated here.

## Rules that must always hold
1. An interface's bounds and counts are those of the traces that it has now, even after a move. Every
   latency in its accepted traces lies within the bounds, each bound is one of those latencies, and a
   rejected trace never affects them.
2. In every handshake, each acknowledge is paired with the earliest request that's neither answered
   nor cancelled, and no pair reaches into or across a reset.
3. Every request in an accepted trace is counted exactly once: paired, cancelled or unanswered.
4. My trace is rejected if an acknowledge answers no request, if requests overlap where my interface
   forbids it, or if a `valid_ready` request is withdrawn, and I'm told the first cycle where that
   happens. No other trace is rejected.
5. The same levels in the same cycles get the same verdict and pairs, whether my CSV file lists every
   cycle, or skips rows, other than its last, that repeat the levels before.
6. A file with a zeroed block never affects my bounds.
7. Once my upload is acknowledged, each of its traces that I don't delete gets a verdict and is counted
   once, even if the server crashes. 1 GiB of memory is enough for that.
8. A trace's verdict agrees with the latencies that I can download, and never changes once it's given.
9. A trace is in exactly one interface at any moment, even if moves race with each other or the
   server crashes.
10. A deletion happens whole or not at all. One that gets 204 is for good, even through a crash. One
    that fails removes nothing, unless it gets a 503 that says "it may have been done", as it does when
    the database's answer to its commit is lost.
11. No other engineer sees or changes my interfaces and traces.

## Other rules

### Pairing
- An acknowledge can answer a request from its own cycle, with a latency of 0, if no earlier request
  is outstanding.
- A request doesn't overlap one that's acknowledged in the same cycle, so back-to-back transfers are
  accepted where overlap is forbidden.
- A request that's unanswered when its trace ends is only counted. The trace is accepted, and the
  request has no latency and doesn't move the bounds, however long it waited.
- Under `two_phase`, a bus starts in the first cycle in which both signals are known, and again in the
  first such after each reset. A signal that's active alone there has changed. Going into reset isn't
  a change.
- Under `valid_ready`, a valid that's still active in the cycle after a transfer makes a new request.
- A cycle is in reset when my interface's reset is high, or low with `reset_active_low`. It's still
  counted, but the request and the acknowledge count as inactive in it. So an acknowledge there
  answers nothing and rejects nothing, and a signal that's active just after a reset has become so.
- A request that a reset cancels has no latency, and overlaps no later request. Pairs from before the
  reset still count, and a break from before it still rejects the trace.
- If several pairs achieve a bound, the earliest one in the earliest trace is named.

### Unreadable files
- A file that can't be read is `unreadable`, even if its pairing broke before the bad line.
- If a file has a NUL byte and another problem, the one on the earlier line is named, or the NUL if
  they're on the same line.
- A trace with too many requests or acknowledges is unreadable at the first row at or after the cycle
  that passes the limit. Cancelled requests count, and so does all that follows a break in the pairing.
  If that row is malformed too, the problem says so instead.
- A CSV file is unreadable if its interface has a request, an acknowledge, a ready or a reset that's
  named `cycle`. A ready has to be 0 or 1 even where its signal is inactive.
- A `problem` that would have over 200 bytes loses its middle.

### Dumps
- A dump is unreadable if two of the signals' names find the same variable, as `req` and `tb.req` can.
  Two variables that are one net are read.
- A scope with no name adds nothing to a signal's path.
- From the first cycle in which the request or the acknowledge is active, a dump is unreadable if
  either is sampled as x or z, since that could hide a transfer. That holds in every handshake, so
  `valid_ready`'s ready alone is enough. Before that cycle, each may be unknown until it's first known,
  and counts as inactive. The problem names the first cycle that breaks either rule, and the request if
  both are unknown there. Their samples in reset play no part in either rule.
- For those two rules, a signal that has a ready is known to be inactive if it's inactive or its ready
  is low. Otherwise it's unknown if either is, and the problem names the request or the acknowledge.
- An unknown reset counts as active until it's first sampled as known. After that, it makes the dump
  unreadable, and is named before the other two.
- A dump is also unreadable if its clock becomes unknown, as at `$dumpoff`, and later rises again,
  since cycles could be missing. A rise that's written before `$dumpoff`, at the same time, counts.
- A clock only rises by going from low to high between two times. So one that only goes from unknown
  to high, or glitches within one time, never rises.

### Uploads
- An upload's files are all saved, or none is. After a 503 that says "it may have been done", it
  could be either.
- A file that's uploaded twice is two traces, unless both requests have the same `idempotency-key`. An
  upload that reuses a key gets 409, `already_done`, and saves nothing, even if its files differ.
- A part of an upload that has no file name isn't a trace, and is ignored.
- A file is deleted once it has been analyzed, and only its verdict and its pairs are kept.
- An analysis that fails through a fault of the service's is retried without end, and its trace stays
  pending until it succeeds.

### Interfaces and moves
- An interface can't be changed, because its traces were judged by what it says. Its signals
  need different names.
- An overlap only stops a move, with `other_overlap_rule`, if it came before any other break.
- For a trace that was analyzed before there were moves, where overlap is allowed, that's told from
  its pairs. So unless its handshake is `valid_ready`, it counts as overlapping if it's rejected, or has
  a request that's unanswered or cancelled.
- If a move races the deletion of the interface that the trace is leaving, it either comes first, and the
  trace is kept, or gets 404.

### Accounts
- Staff manage accounts, and have no route to other people's traces, though they can issue a token
  for any account. One for account 1 works beside ADMIN_TOKEN, and outlasts a change to that.
- Ids are counted across all accounts, so the gaps in mine show how many interfaces and traces the
  others have added in all.
- A request that would pass a quota gets 409, with the code `quota`.
- An upload also gets that if over 50,000 of the account's analyses would be waiting. Those of a
  deleted trace or interface count until their turn comes, so this passes by itself.
