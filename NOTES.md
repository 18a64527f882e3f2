# Notes

## Open questions about the spec
None.

## Rules that must always hold
1. Every latency in every accepted trace lies within the bounds that I'm given.
2. Each bound is the latency of some pair in an accepted trace, so it can't be made tighter.
3. Each acknowledge is paired with the earliest request that's neither answered nor cancelled, and no
   pair reaches into or across a reset.
4. My trace is rejected if an acknowledge answers no request, or if requests overlap where my
   interface forbids it, and I'm told the first cycle where that happens. No other trace is rejected.
5. A rejected trace never affects the bounds.
6. Once my upload is acknowledged, it's analyzed and counted once, even if the server crashes.
7. No other engineer sees or changes my interfaces and traces.
8. A trace's verdict agrees with the latencies that I can download, and never changes once it's given.
9. Every request in an accepted trace is counted exactly once: paired, cancelled or unanswered.

## Other rules
- An edge is a rising one: the signal is high in a cycle, and was low in the cycle before. So a
  signal that's held high is one edge. Signals count as low before a trace begins.
- A cycle is in reset when my interface's reset is high, or low with `reset_active_low`. It's still
  counted, but the request and the acknowledge count as low in it. So an acknowledge there answers
  nothing and rejects nothing, and a signal that's high just after a reset has an edge there.
- A cycle in reset cancels every outstanding request. A cancelled request has no latency, overlaps no
  later request, and isn't unanswered. Earlier pairs still count, and an earlier break still rejects
  the trace.
- An acknowledge can answer a request from its own cycle, with a latency of 0, if no earlier request
  is outstanding.
- A request doesn't overlap one that's acknowledged in the same cycle, so back-to-back transfers are
  accepted where overlap is forbidden.
- A request that's unanswered when its trace ends is only counted. The trace is accepted, and the
  request has no latency and doesn't move the bounds, however long it waited.
- An interface can't be changed, because its traces were judged by what it says. Its signals
  need different names.
- A file that can't be read is `unreadable`, even if its pairing broke before the bad line.
- A CSV file is unreadable if its interface has a request, an acknowledge or a reset that's named
  `cycle`.
- A VCD is unreadable if two of the signals' names find the same variable, as `req` and `tb.req` can.
  Two variables that are one net are read.
- From the first cycle in which the request or the acknowledge is high, a VCD is unreadable if either
  is sampled as x or z, since that could hide an edge. Before that cycle, each may be unknown until
  it's first known, and counts as low. The problem names the first cycle that breaks either rule, and
  the request if both are unknown there. Their samples in reset play no part in either rule.
- In a VCD, an unknown reset counts as active until it's first sampled as known. After that, it makes
  the dump unreadable, and is named before the other two.
- A VCD is also unreadable if its clock becomes unknown, as at `$dumpoff`, and later rises again,
  since cycles could be missing. A rise that's written before `$dumpoff`, at the same time, counts.
- In a VCD, a scope with no name adds nothing to a signal's path.
- An unreadable trace's `problem` has at most 200 bytes, and a longer one loses its middle.
- If several pairs achieve a bound, the earliest one in the earliest trace is named.
- An upload's files are all saved, or none is. A file that's uploaded twice is two traces, unless
  both requests have the same `idempotency-key`.
- An upload that reuses an `idempotency-key` isn't compared with the first. It gets 409,
  `already_done`, and saves nothing, even if its files differ.
- A part of an upload that has no file name isn't a trace, and is ignored.
- A file is deleted once it has been analyzed, and only its verdict and its pairs are kept.
- An analysis that fails through a fault of the service's is retried without end, and its trace stays
  pending until it succeeds.
- Staff manage accounts, and have no route to other people's traces, though they can issue a token
  for any account. One for account 1 works beside ADMIN_TOKEN, and outlasts a change to that.
- Ids are counted across all accounts, so the gaps in mine show how many interfaces and traces the
  others have added in all.
- An account's disk space isn't limited. Only its interfaces and traces are counted.
- A request that would pass a quota gets 409, with the code `quota`.
- An upload also gets that if over 50,000 of the account's analyses would be waiting. A deleted
  trace's analysis counts until its turn comes, so this passes by itself.
