// The differences between two rows.
import ./cell { Cell }
import ./row { Row }
import ./span { Span }

// A column is skipped if either row is unknown there, or if both have a gap.
type Outcome = matching | swapped | gapped | skipped

fn outcome(one: Cell, other: Cell) -> Outcome {
  claim (result is :swapped | :gapped) == one.differs_from(other)
  claim if one.differs_from(other) { (result == :gapped) == (one == :gap or other == :gap) }
  claim (result == :matching) == (one == other and one is :a | :c | :g | :t)

  has_gap = one == :gap or other == :gap
  if one.differs_from(other) {
    return if has_gap { :gapped } else { :swapped }
  }

  if one.is_known() and other.is_known() and not has_gap { :matching } else { :skipped }
}

pub data Comparison { matching: Size = 0, swapped: Size = 0, gapped: Size = 0, skipped: Size = 0 }

pub fn Comparison.differences(self) -> Int { @swapped + @gapped }

pub fn Comparison.compared(self) -> Int { @matching + @differences() }

spec fn count_of(kind: Outcome, one: Row, other: Row, columns: Span) -> Int {
  require columns.end <= one.cells.size == other.cells.size

  range_list(columns.start, columns.end)
    .count(column => outcome(one.cells[column], other.cells[column]) == kind)
}

pub fn compare(one: Row, other: Row, columns: Span) -> Comparison {
  require columns.end <= one.cells.size == other.cells.size
  claim result.differences() == range_list(columns.start, columns.end)
    .count(column => one.cells[column].differs_from(other.cells[column]))
  claim result.gapped == count_of(:gapped, one, other, columns)
  claim result.matching == count_of(:matching, one, other, columns)
  claim result.compared() + result.skipped == columns.size()
  claim result.differences() <= row.count_surely_unequal(one, other, columns)

  var comparison = Comparison {}
  for column in columns.start..columns.end {
    match outcome(one.cells[column], other.cells[column]) {
      :matching => comparison.matching += 1
      :swapped => comparison.swapped += 1
      :gapped => comparison.gapped += 1
      :skipped => comparison.skipped += 1
    }
  }

  comparison
}

// The percentage of the compared columns that match. It's rounded down to a tenth, so that rows
// which differ never read as 100% alike.
pub fn Comparison.identity(self) -> F64? {
  if @compared() == 0 { return none }
  F64(@matching * 1000 / @compared()) / 10.0
}

pub type Direction = back | forward

spec fn is_past(column: Int, from: Int, direction: Direction) -> Bool {
  match direction {
    :back => column < from
    :forward => column > from
  }
}

// The nearest column past `from` in which the rows differ.
pub fn next_difference(one: Row, other: Row, from: Size, direction: Direction) -> Size? {
  require from < one.cells.size == other.cells.size
  claim if result is some(stop) {
    stop < one.cells.size
      and is_past(stop, from, direction)
      and one.cells[stop].differs_from(other.cells[stop])
  }

  // No difference is stepped over, or left out of reach.
  claim every column in 0..one.cells.size {
    if is_past(column, from, direction) and one.cells[column].differs_from(other.cells[column]) {
      result is some(stop) and not is_past(stop, column, direction)
    }
  }

  // The harm would be to stop at an unknown letter, or in padding.
  claim if result is some(stop) { row.are_surely_unequal(one, other, stop) }

  step = if direction == :forward { 1 } else { -1 }
  var column: Int = from + step
  while 0 <= column < one.cells.size {
    if one.cells[column].differs_from(other.cells[column]) { return column }
    column += step
  }

  none
}
