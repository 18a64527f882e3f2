# Notes

## Open questions about the spec
- **What about a request that's still unanswered when its trace ends?** The spec doesn't list it as
  a reason to reject, so the trace is accepted. The request has no latency and doesn't move the
  bounds, though it may have waited longer than the maximum. So the number of such requests is
  reported beside the bounds.
- **Can an acknowledge answer a request from the same cycle?** Here it can, with a latency of 0, if
  no earlier request is outstanding.
- **Does a request overlap one that's acknowledged in the same cycle?** Here it doesn't, so
  back-to-back transfers are accepted where overlap is forbidden.
- **What's an edge?** Here it's a rising one: the signal is high in a cycle, and was low in the cycle
  before. A signal that's held high is one edge. Signals count as low before the trace begins, so a
  trace that's cut from the middle of a transfer can show too short a latency, or be rejected.
- **Is it private how many traces other engineers have?** Here it isn't. Ids are counted across all
  accounts, so the gaps in mine show how many interfaces and traces the others have added in all.

## Rules that must always hold
1. Every latency in every accepted trace lies within the bounds that I'm given.
2. Each bound is the latency of some pair in an accepted trace, so it can't be made tighter.
3. Each acknowledge is paired with the earliest request that's still unmatched.
4. My trace is rejected if an acknowledge answers no request, or if requests overlap where my
   interface forbids it, and I'm told the first cycle where that happens. No other trace is rejected.
5. A rejected trace never affects the bounds.
6. Once my upload is acknowledged, it's analyzed and counted once, even if the server crashes.
7. No other engineer sees or changes my interfaces and traces.
8. A trace's verdict agrees with the latencies that I can download, and never changes once it's given.

## Other rules
- An interface can't be changed, because its traces were judged by what it says. Its three signals
  need different names.
- A file that can't be read is `unreadable`, even if its pairing broke before the bad line.
- A CSV file is unreadable if its interface has a request or an acknowledge that's named `cycle`.
- In a VCD, a request or an acknowledge that's x or z counts as low until it's first sampled as low
  or high. After that, an unknown sample makes the file unreadable, since it could hide an edge.
- A VCD is also unreadable if its clock becomes unknown, as at `$dumpoff`, and later rises again,
  since cycles could be missing.
- No reset signal is read, so a request that's outstanding at a reset stays outstanding.
- If several pairs achieve a bound, the earliest one in the earliest trace is named.
- An upload's files are all saved, or none is. A file that's uploaded twice is two traces, unless
  both requests have the same `idempotency-key` and body. The second then gets 409, `already_done`.
- A file is deleted once it has been analyzed, and only its verdict and its pairs are kept.
- An analysis that fails through a fault of the service's is retried without end, and its trace stays
  pending until it succeeds.
- Staff manage accounts, and have no route to other people's traces, though they can issue a token
  for any account.
- A request that would pass a quota gets 409, with the code `quota`.
