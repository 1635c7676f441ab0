test "positions count letters, known or not, and skip dashes" {
  row = Row("Oak", "--AN--G-")
  positions = List.filled_by(8, column => row.position_at(column) else 0)
  expect positions == [0, 0, 1, 2, 0, 0, 3, 0]
  expect row.letter_count() == 3
  expect row.positions_in(Span { start: 3, end: 8 }).label() == "2–3"
}

test "a position leads back to its column" {
  row = Row("Oak", "--AN--G-")
  expect row.column_of(1) == 2 and row.column_of(3) == 6
  expect row.column_of(0) is none and row.column_of(4) is none
}

test "only the dashes between letters are gaps" {
  expect Row("Oak", "-A-N-").cells == [:unread, :a, :gap, :unknown, :unread]
  expect Row("Oak", "--").cells == [:unread, :unread]
}
