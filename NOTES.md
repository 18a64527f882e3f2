# Notes

## Open questions about the spec
- If the database's answer to a commit never arrives, the server can't tell whether a deletion or an
  upload was saved. It then answers 503, "it may have been done, so check before you try again". That
  isn't counted as a failure under rule 15, and it's still done whole or not at all. Is that enough?
- Should a deleted interface's waiting analyses stop counting at once? Its traces do, but the limit on
  waiting analyses, below, is what keeps uploads and deletions from filling the queue, so it's kept.

## Rules that must always hold
1. Every latency in every accepted trace lies within the bounds that I'm given.
2. Each bound is the latency of some pair in an accepted trace, so it can't be made tighter.
3. In every handshake, each acknowledge is paired with the earliest request that's neither answered
   nor cancelled, and no pair reaches into or across a reset.
4. My trace is rejected if an acknowledge answers no request, if requests overlap where my interface
   forbids it, or if a `valid_ready` request is withdrawn, and I'm told the first cycle where that
   happens. No other trace is rejected.
5. A rejected trace never affects the bounds.
6. Once my upload is acknowledged, it's analyzed and counted once, even if the server crashes.
7. No other engineer sees or changes my interfaces and traces.
8. A trace's verdict agrees with the latencies that I can download, and never changes once it's given.
9. Every request in an accepted trace is counted exactly once: paired, cancelled or unanswered.
10. The same levels in the same cycles get the same verdict and pairs, whether my CSV file lists every
    cycle, or skips rows, other than its last, that repeat the levels before.
11. An interface that gives no handshake, no polarity for its request or acknowledge and no ready
    gets the verdicts that it got before there were any, unless the file is damaged or is a dump
    whose clock never rises.
12. A trace is in exactly one interface at any moment, even if moves race with each other or the
    server crashes.
13. After a move, each interface's bounds and counts are those of the traces that it now has.
14. A file with a zeroed block never affects my bounds.
15. A deletion that gets 204 is for good, even through a crash, and one that fails removes nothing.
16. With 1 GiB of memory, every trace that I upload and don't delete gets a verdict.

## Other rules
- The request or the acknowledge is active when it's high, or low with its `_active_low` flag. One
  that has a ready is only active while that's high too, whatever the flag says. Both count as
  inactive before a trace begins.
- Under `rising`, a signal makes a request or an acknowledge when it becomes active, so one that's
  held makes one. Under `pipelined`, it makes one in every cycle in which it's active.
- Under `two_phase`, it makes one whenever it changes, except by going into reset. In the first cycle
  in which both signals are known, and the first such after each reset, both being active is an idle
  bus, and makes nothing. One that's active alone there has changed.
- Under `valid_ready`, an acknowledge is a cycle in which both signals are active. A request is a
  cycle in which the request signal is, unless it was active and unacknowledged in the cycle before.
  If it goes inactive while it waits, outside reset, that's a `withdrawn_request`.
- A cycle is in reset when my interface's reset is high, or low with `reset_active_low`. It's still
  counted, but the request and the acknowledge count as inactive in it. So an acknowledge there
  answers nothing and rejects nothing, and a signal that's active just after a reset has become so.
- A cycle in reset cancels every outstanding request. A cancelled request has no latency, overlaps no
  later request, and isn't unanswered. Earlier pairs still count, and an earlier break still rejects
  the trace.
- An acknowledge can answer a request from its own cycle, with a latency of 0, if no earlier request
  is outstanding.
- A request doesn't overlap one that's acknowledged in the same cycle, so back-to-back transfers are
  accepted where overlap is forbidden.
- A request that's unanswered when its trace ends is only counted. The trace is accepted, and the
  request has no latency and doesn't move the bounds, however long it waited.
- An interface can't be changed, because its traces were judged by what it says. Its signals
  need different names.
- A pending trace can be moved to any of my interfaces, and is judged by the one that it's in when it
  gets its verdict. An unreadable one can be too, and stays unreadable even if that one could read it.
- An accepted or rejected trace can only be moved to an interface that differs in nothing but `name`
  and `allows_overlap`, or the move gets 409, `other_signals`. If `allows_overlap` differs, its requests
  mustn't have overlapped before any other break, or it gets 409, `other_overlap_rule`.
- If a move races the deletion of the interface that the trace is leaving, it either comes first, and the
  trace is kept, or gets 404.
- For a trace that was analyzed before there were moves, where overlap is allowed, that's told from
  its pairs. So unless its handshake is `valid_ready`, it counts as overlapping if it's rejected, or has
  a request that's unanswered or cancelled.
- A file that can't be read is `unreadable`, even if its pairing broke before the bad line.
- If a file has a NUL byte and another problem, the one on the earlier line is named, or the NUL if
  they're on the same line.
- Requests, acknowledges and rejections can fall in the cycles that a CSV file skips. Its trace ends
  with its last row's cycle.
- A trace with over 3,000,000 requests, or over 3,000,000 acknowledges, is unreadable at the first row
  at or after the cycle that passes the limit. Cancelled requests count, and so does all that follows
  a break in the pairing. If that row is malformed too, the problem says so instead.
- A CSV file is unreadable if its interface has a request, an acknowledge, a ready or a reset that's
  named `cycle`. A ready has to be 0 or 1 even where its signal is inactive.
- A VCD is unreadable if two of the signals' names find the same variable, as `req` and `tb.req` can.
  Two variables that are one net are read.
- From the first cycle in which the request or the acknowledge is active, a VCD is unreadable if
  either is sampled as x or z, since that could hide a transfer. That holds in every handshake, so
  `valid_ready`'s ready alone is enough. Before that cycle, each may be unknown until it's first known,
  and counts as inactive. The problem names the first cycle that breaks either rule, and the request if
  both are unknown there. Their samples in reset play no part in either rule.
- For those two rules, a signal that has a ready is known to be inactive if it's inactive or its ready
  is low. Otherwise it's unknown if either is, and the problem names the request or the acknowledge.
- In a VCD, an unknown reset counts as active until it's first sampled as known. After that, it makes
  the dump unreadable, and is named before the other two.
- A VCD is also unreadable if its clock becomes unknown, as at `$dumpoff`, and later rises again,
  since cycles could be missing. A rise that's written before `$dumpoff`, at the same time, counts.
- A clock only rises by going from low to high between two times. So one that only goes from unknown
  to high, or glitches within one time, never rises.
- In a VCD, a scope with no name adds nothing to a signal's path.
- An unreadable trace's `problem` has at most 200 bytes, and a longer one loses its middle.
- If several pairs achieve a bound, the earliest one in the earliest trace is named.
- An upload's files are all saved, or none is. A file that's uploaded twice is two traces, unless
  both requests have the same `idempotency-key`.
- An upload that reuses an `idempotency-key` isn't compared with the first. It gets 409,
  `already_done`, and saves nothing, even if its files differ.
- A part of an upload that has no file name isn't a trace, and is ignored.
- A file is deleted once it has been analyzed, and only its verdict and its pairs are kept.
- An analysis that fails through a fault of the service's is retried without end, and its trace stays
  pending until it succeeds.
- Staff manage accounts, and have no route to other people's traces, though they can issue a token
  for any account. One for account 1 works beside ADMIN_TOKEN, and outlasts a change to that.
- Ids are counted across all accounts, so the gaps in mine show how many interfaces and traces the
  others have added in all.
- An account's pairs and disk space aren't limited. Only its interfaces and traces are counted.
- A request that would pass a quota gets 409, with the code `quota`.
- An upload also gets that if over 50,000 of the account's analyses would be waiting. A deleted
  trace's analysis counts until its turn comes, so this passes by itself.
