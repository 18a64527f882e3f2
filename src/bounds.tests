import ./diagrams { drawn }

fn judged(id: Int, request: Str, acknowledge: Str) -> Judged {
  outcome = pairing.pair_edges(drawn(request, acknowledge), allows_overlap: false)
  Judged { id, verdict: verdicts.judge(outcome) }
}

test "the bounds span the accepted traces, and name the first to achieve each" {
  traces = [
    judged(1, "#_#_______", "#_______#_"),
    judged(2, "#_#_______", "#______#_#"),  // This is rejected at its last cycle.
    judged(3, "_#_#______", "_#_______#"),
  ]

  expect tightest(traces) == Bounds {
    minimum: Bound { trace_id: 1, pair: Pair(0, 0) },
    maximum: Bound { trace_id: 1, pair: Pair(2, 8) },
  }

  expect tightest([traces[1], judged(4, "#_#___", "_#___#"), judged(5, "#____", "____#")])
    == Bounds {
      minimum: Bound { trace_id: 4, pair: Pair(0, 1) },
      maximum: Bound { trace_id: 5, pair: Pair(0, 4) },
    }
}

test "a tie goes to the lowest id, in whichever order the traces are listed" {
  traces = each([7, 8, 9], [9, 7, 8], [9, 8, 7]).map(id => judged(id, "#_#___", "_#___#"))
  expect tightest(traces) == Bounds {
    minimum: Bound { trace_id: 7, pair: Pair(0, 1) },
    maximum: Bound { trace_id: 7, pair: Pair(2, 5) },
  }
}

test "there are no bounds until an accepted trace has a pair" {
  traces = [Judged { id: 1, verdict: :pending }, judged(2, "#_", "__"), judged(3, "#__", "#_#")]
  expect tightest(traces[..each(0..4)]) == Bounds { minimum: none, maximum: none }
}
