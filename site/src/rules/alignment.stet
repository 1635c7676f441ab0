// Rows that share their columns.
import ./row { Row }
import ./span { Span }

pub type Alignment { pub readonly rows: List<Row>, pub readonly width: Size }
  claim @rows.size >= 2 and @width >= 1
  claim every row in @rows { row.symbols.size == @width }

pub fn Alignment.new(take rows: List<Row>, width: Size) -> Alignment {
  require rows.size >= 2 and width >= 1
  require rows.all(row => row.symbols.size == width)

  Alignment { rows, width }
}

pub fn Alignment.all_columns(self) -> Span { Span { start: 0, end: @width } }

pub fn Alignment.summary(self) -> Text {
  "{@rows.size.with_noun("sequence", "sequences")} · {@width.with_noun("column", "columns")}"
}
