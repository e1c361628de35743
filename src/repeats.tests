import ./cluster { at }

test "each node's latest 1,000 receipts are kept" {
  var state = State {}
  digests = List.filled_by(1_002, i => digest_of("{i}", "body"))
  keep(edit state, "b", digests[0], Receipt { at: at(0), answer: "" })
  for i, digest in digests {
    keep(edit state, "a", digest, Receipt { at: at(i + 1), answer: "" })
  }

  for i, digest in digests { expect state.receipts.has(("a", digest)) == (i >= 2) }
  expect state.receipts.has(("b", digests[0]))
}
