// What the marked rows have in common in one column.
import ./alignment { Alignment }
import ./cell { Cell }

pub type Stance =
  | split         // Two of the marked rows differ.
  | unsure        // None differ, but some are unknown, so the column can't set them all apart.
  | shared(Cell)  // They're all known to have this.

// No two marked rows differ in this column.
pub spec fn agrees(alignment: Alignment, marked: [Bool], column: Int) -> Bool {
  every i, one in alignment.rows {
    every j, other in alignment.rows {
      if marked[i] and marked[j] { not one.cells[column].differs_from(other.cells[column]) }
    }
  }
}

// This cell differs from every marked row's in this column.
pub spec fn is_apart(alignment: Alignment, marked: [Bool], column: Int, outside: Cell) -> Bool {
  require marked.size == alignment.rows.size and 0 <= column < alignment.width

  every i, member in alignment.rows {
    if marked[i] { outside.differs_from(member.cells[column]) }
  }
}

pub fn Stance.sets_apart(self, outside: Cell) -> Bool {
  self is :shared(common) and outside.differs_from(common)
}

// The stance says just what the rows do.
pub spec fn describes(stance: Stance, alignment: Alignment, marked: [Bool], column: Int) -> Bool {
  (stance != :split) == agrees(alignment, marked, column)
    and (stance == :split or every outside: Cell {
      stance.sets_apart(outside)
        == (marked.has(true) and is_apart(alignment, marked, column, outside))
    })
}

fn stance_in(alignment: Alignment, marked: [Bool], column: Size) -> Stance {
  require marked.size == alignment.rows.size and column < alignment.width
  claim describes(result, alignment, marked, column)

  var common = Cell.unknown, is_sure = true
  for index, row in alignment.rows {
    invariant every i in 0..index {
      seen = alignment.rows[i].cells[column]
      if marked[i] and seen.is_known() { seen == common }
    }

    invariant is_sure == every i in 0..index {
      if marked[i] { alignment.rows[i].cells[column].is_known() }
    }

    invariant if common.is_known() {
      any i in 0..index { marked[i] and alignment.rows[i].cells[column] == common }
    }

    if not marked[index] { continue }
    here = row.cells[column]
    if here.differs_from(common) { return :split }
    if here.is_known() { common = here } else { is_sure = false }
  }

  if is_sure and common.is_known() { :shared(common) } else { :unsure }
}

pub fn stances(alignment: Alignment, marked: [Bool]) -> List<Stance> {
  require marked.size == alignment.rows.size
  claim result.size == alignment.width
  claim every column, stance in result { describes(stance, alignment, marked, column) }

  List.filled_by(alignment.width, column => stance_in(alignment, marked, column))
}

// This cell is one that a marked row really has there, and it hides nothing that another knows.
pub spec fn speaks_for(shown: Cell, alignment: Alignment, marked: [Bool], column: Int) -> Bool {
  require marked.size == alignment.rows.size and 0 <= column < alignment.width

  (not marked.has(true)
      or any i, member in alignment.rows { marked[i] and member.cells[column] == shown })
    and every i, member in alignment.rows {
      own = member.cells[column]
      if marked[i] and own != :unread {
        shown != :unread
          and if own.is_known() and agrees(alignment, marked, column) { shown == own }
      }
    }
}

// One known letter speaks for any unknown ones.
pub fn cell_in(alignment: Alignment, marked: [Bool], column: Size) -> Cell {
  require marked.size == alignment.rows.size and column < alignment.width
  claim speaks_for(result, alignment, marked, column)

  var shown = Cell.unread
  for index, row in alignment.rows {
    invariant shown == :unread
      or any i in 0..index { marked[i] and alignment.rows[i].cells[column] == shown }

    if not marked[index] { continue }
    here = row.cells[column]
    if here.is_known() { return here }
    if here == :unknown { shown = here }
  }

  shown
}
