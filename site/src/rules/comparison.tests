const oak = Row("Oak", "-ACGT--NAA")
const elm = Row("Elm", "CAGG-T-CAA")

test "swaps and gaps are counted, and unknown letters are skipped" {
  whole = compare(oak, elm, Span { start: 0, end: 10 })
  expect whole == Comparison { matching: 4, swapped: 1, gapped: 2, skipped: 3 }
  expect whole.identity() == 57.1
  expect compare(oak, elm, Span { start: 6, end: 8 }).identity() is none
}

test "rows that differ are never 100% alike" {
  expect Comparison { matching: 9999, swapped: 1 }.identity() == 99.9
}

test "the next difference may lie either way, or nowhere" {
  expect next_difference(oak, elm, 2, :forward) == 4
  expect next_difference(oak, elm, 9, :back) == 5
  expect next_difference(oak, elm, 5, :forward) is none
  expect next_difference(oak, elm, 2, :back) is none
}
