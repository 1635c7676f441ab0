// How the page describes a cell, a column or some rows.
import ./cell { Cell }
import ./row { Row }
import ./span { Span }
import ./tally { Tally }

// A dash has no position of its own, so it's placed by the letters round it.
pub fn dash(sequence: Row, column: Size) -> Text {
  before = sequence.positions_in(Span { start: 0, end: column }).size()
  if sequence.cells[column] == :gap { return "gap after {before.with_commas()}" }
  if before == 0 { "before its start" } else { "past its end" }
}

pub fn of_cell(sequence: Row, column: Size) -> Text {
  position = sequence.position_at(column) else return dash(sequence, column)
  doubt = if sequence.cells[column] == :unknown { " (unknown)" } else { "" }
  "{Char(sequence.symbols[column])}{doubt} at position {position.with_commas()}"
}

pub fn of_votes(votes: Tally, row_count: Size) -> Text {
  present = Cell.all.filter(cell => votes.votes(cell) > 0).sorted_by(cell => -votes.votes(cell))
  var parts = present.map(cell => {
    if cell == :gap {
      votes.gaps.with_noun("gap", "gaps")
    } else {
      "{votes.votes(cell)} {Char(cell.symbol())}"
    }
  })

  if votes.known() < row_count { parts.push("{row_count - votes.known()} unknown") }
  parts.join(", ")
}

pub fn of_names(names: [Text]) -> Text {
  if names.size > 2 { "{names[0]} and {names.size - 1} others" } else { names.join(" and ") }
}

expect List.filled_by(5, column => of_cell(Row("Oak", "-A-R-"), column)) == [
  "before its start",
  "A at position 1",
  "gap after 1",
  "R (unknown) at position 2",
  "past its end",
]

expect of_votes(Tally { a: 1, t: 3, gaps: 2 }, 7) == "3 T, 2 gaps, 1 A, 1 unknown"
