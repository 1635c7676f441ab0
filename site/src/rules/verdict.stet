// What can be said of a row that's set aside, in a window's columns.
import ./counting
import ./group { Stance }
import ./row { Row }
import ./span { Span }

pub type Verdict = differs(count: Size) | not_read | partly_read | alike

pub spec fn is_verdict_on(
  verdict: Verdict,
  aside_row: Row,
  stances: [Stance],
  columns: Span,
) -> Bool {
  require columns.end <= stances.size == aside_row.cells.size

  apart = counting.count_set_apart(aside_row, stances, columns)
  is_any_read = any column in columns.start..columns.end {
    aside_row.cells[column] is not :unknown | :unread
  }

  is_any_unread = any column in columns.start..columns.end {
    aside_row.cells[column] is :unknown | :unread
  }

  match verdict {
    :differs(count) => count == apart > 0
    :not_read => apart == 0 and not is_any_read
    :partly_read => apart == 0 and is_any_read and is_any_unread
    :alike => apart == 0 and is_any_read and not is_any_unread
  }
}

pub fn of_row(aside_row: Row, stances: [Stance], columns: Span) -> Verdict {
  require columns.end <= stances.size == aside_row.cells.size
  claim is_verdict_on(result, aside_row, stances, columns)

  count = counting.differences(aside_row, stances, columns)
  if count > 0 { return :differs(count) }
  cells = aside_row.cells[columns.start..columns.end]
  if not cells.any(cell => cell.is_known()) { return :not_read }
  if cells.all(cell => cell.is_known()) { :alike } else { :partly_read }
}

pub fn Verdict.label(self) -> Text {
  match self {
    :differs(count) => count.with_noun("difference", "differences")
    :not_read => "not read here"
    :partly_read => "partly read here"
    :alike => "can't be told from yours"
  }
}
