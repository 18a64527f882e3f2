import ./diagrams { drawn }

test "a summary has the earliest of the fastest pairs, and of the slowest" {
  diagram = drawn("#___#_#___#_#", "___#_#___#_#_")

  verdict = judge(pairing.pair_edges(diagram, allows_overlap: false))
  expect verdict == :accepted(Summary {
    pair_count: 4,
    unanswered_count: 1,
    fastest: Pair(4, 5),
    slowest: Pair(0, 3),
  })

  expect json.decode<Verdict>(json.encode(verdict)) == verdict
}

test "a rejected trace's verdict has nothing of its earlier pairs" {
  verdict = judge(pairing.pair_edges(drawn("#___", "_#_#"), allows_overlap: true))
  expect json.encode(verdict) == `{"status":"rejected","reason":"unexpected_acknowledge","cycle":3}`
}
