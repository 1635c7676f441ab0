// Which cells are picked out in color.
import ./cell { Cell }
import ./group { Stance }
import ./row { Row }
import ./span { Span }
import ./tally { Tally }

// What may stand in a column without being picked out.
pub type Expected = nothing | anything | only(Cell)

// Where bases tie, no row has the consensus.
pub fn by_consensus(votes: Tally) -> Expected {
  // A row is picked out only if another is known to have something else.
  claim every here: Cell {
    if votes.votes(here) > 0 and stands_out(here, result) {
      any other: Cell { here.differs_from(other) and votes.votes(other) > 0 }
    }
  }

  symbol = votes.consensus()
  if symbol == row.dash { return :only(:gap) }
  base = cell.of_letter(symbol)
  if base.is_known() { :only(base) } else { :nothing }
}

pub fn by_group(stance: Stance) -> Expected {
  claim every here: Cell { stands_out(here, result) == stance.sets_apart(here) }

  if stance is :shared(common) { :only(common) } else { :anything }
}

pub fn stands_out(here: Cell, expected: Expected) -> Bool {
  claim if here is :unknown | :unread { not result }

  match expected {
    :nothing => here.is_known()
    :anything => false
    :only(usual) => here.differs_from(usual)
  }
}

// The column to draw where several share a pixel. One that stands out wins, so that zooming out
// never hides a difference.
pub fn column_to_draw(sequence: Row, expected: [Expected], columns: Span) -> Size {
  for column in columns.start..columns.end {
    if stands_out(sequence.cells[column], expected[column]) { return column }
  }

  columns.start
}

test "a difference wins the pixel that it shares" {
  expected = List.filled(4, Expected.only(:a))
  expect column_to_draw(Row("Oak", "ANCA"), expected, Span { start: 0, end: 4 }) == 2
}

expect by_consensus(Tally { a: 2, c: 1 }) == :only(:a)
expect by_consensus(Tally { a: 1, gaps: 2 }) == :only(:gap)
expect by_consensus(Tally { a: 2, c: 2 }) == :nothing
