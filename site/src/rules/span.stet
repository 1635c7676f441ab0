// A run of columns. In the code, columns count from 0 and `end` is the first one past the run.
// People see them counted from 1, with both ends included.
pub data Span { start: Size, end: Size } where start <= end

pub fn of_one(column: Size) -> Span { Span { start: column, end: column + 1 } }

pub fn Span.size(self) -> Size { @end - @start }

pub fn Span.overlaps(self, other: Span) -> Bool { @start < other.end and other.start < @end }

pub fn Span.label(self) -> Text {
  spec last = decimal_with_commas(@end)
  claim result == if @size() == 1 { last } else { decimal_with_commas(@start + 1) + "–" + last }

  first = (@start + 1).with_commas()
  if @size() == 1 { first } else { "{first}–{@end.with_commas()}" }
}

pub fn Span.as_columns(self) -> Text {
  if @size() == 1 { "Column {@label()}" } else { "Columns {@label()}" }
}

expect Span { start: 0, end: 1200 }.label() == "1–1,200"
expect Span { start: 4, end: 5 }.label() == "5"
