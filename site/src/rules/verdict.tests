import ./helpers { aligned }

// The first row is marked, and the verdict is on the second, in all but the first column.
fn verdict_for(rows: Str) -> Text {
  alignment = aligned(rows)
  stances = group.stances(alignment, [:marked, :aside])
  of_row(alignment.rows[1], stances, Span { start: 1, end: alignment.width }).label()
}

test "differences are counted as for an outside row, however little of it was read" {
  expect verdict_for("AAAAA CC-AT") == "3 differences"
  expect verdict_for("AAAAA ANC--") == "1 difference"
}

test "padding and unknown letters aren't read, but a gap is" {
  expect verdict_for("AAAAA CNR?-") == "not read here"
  expect verdict_for("AAAAA CAAA-") == "partly read here"
  expect verdict_for("AA-AA CN-NN") == "partly read here"
  expect verdict_for("AA-AA CA-AA") == "can't be told from yours"
}

test "a letter that faces an unknown one of hers is no difference" {
  expect verdict_for("AANA AACA") == "can't be told from yours"
}
