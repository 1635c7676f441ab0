// What the marked rows have in common in one column.
import ./alignment { Alignment }
import ./cell { Cell }
import ./role { Role }
import ./span { Span }

pub type Stance =
  | split         // Two of the marked rows differ.
  | unsure        // None differ, but some are unknown, so the column can't set them all apart.
  | shared(Cell)  // They're all known to have this.

// No two marked rows differ in this column.
pub spec fn agrees(alignment: Alignment, roles: [Role], column: Int) -> Bool {
  every i, one in alignment.rows {
    every j, other in alignment.rows {
      if roles[i] == :marked and roles[j] == :marked {
        not one.cells[column].differs_from(other.cells[column])
      }
    }
  }
}

// This cell differs from every marked row's in this column.
pub spec fn is_apart(alignment: Alignment, roles: [Role], column: Int, outside: Cell) -> Bool {
  require roles.size == alignment.rows.size and 0 <= column < alignment.width

  every i, member in alignment.rows {
    if roles[i] == :marked { outside.differs_from(member.cells[column]) }
  }
}

pub fn Stance.sets_apart(self, outside: Cell) -> Bool {
  self is :shared(common) and outside.differs_from(common)
}

// The stance says just what the rows do.
pub spec fn describes(stance: Stance, alignment: Alignment, roles: [Role], column: Int) -> Bool {
  (stance != :split) == agrees(alignment, roles, column)
    and (if stance is :shared(common) { common.is_known() })
    and (stance == :split or every outside: Cell {
      stance.sets_apart(outside)
        == (roles.has(:marked) and is_apart(alignment, roles, column, outside))
    })
}

fn stance_in(alignment: Alignment, roles: [Role], column: Size) -> Stance {
  require roles.size == alignment.rows.size and column < alignment.width
  claim describes(result, alignment, roles, column)

  var common = Cell.unknown, is_sure = true
  for index, row in alignment.rows {
    invariant every i in 0..index {
      seen = alignment.rows[i].cells[column]
      if roles[i] == :marked and seen.is_known() { seen == common }
    }

    invariant is_sure == every i in 0..index {
      if roles[i] == :marked { alignment.rows[i].cells[column].is_known() }
    }

    invariant if common.is_known() {
      any i in 0..index {
        roles[i] == :marked and alignment.rows[i].cells[column] == common
      }
    }

    if roles[index] != :marked { continue }
    here = row.cells[column]
    if here.differs_from(common) { return :split }
    if here.is_known() { common = here } else { is_sure = false }
  }

  if is_sure and common.is_known() { :shared(common) } else { :unsure }
}

pub fn stances(alignment: Alignment, roles: [Role]) -> List<Stance> {
  require roles.size == alignment.rows.size
  claim result.size == alignment.width
  claim every column, stance in result { describes(stance, alignment, roles, column) }

  List.filled_by(alignment.width, column => stance_in(alignment, roles, column))
}

// The longest stretch from this column in which no two marked rows differ.
pub fn agreeing_from(stances: [Stance], start: Size, longest: Size) -> Span {
  require start <= stances.size
  claim result.start == start and result.end <= stances.size and result.size() <= longest
  claim every column in start..result.end { stances[column] != :split }
  claim result.end == stances.size or result.size() == longest or stances[result.end] == :split

  var end = start
  while end < stances.size and end - start < longest and stances[end] != :split { end += 1 }
  Span { start, end }
}

// This cell is one that a marked row really has there, and it hides nothing that another knows.
pub spec fn speaks_for(shown: Cell, alignment: Alignment, roles: [Role], column: Int) -> Bool {
  require roles.size == alignment.rows.size and 0 <= column < alignment.width

  (not roles.has(:marked)
      or any i, member in alignment.rows { roles[i] == :marked and member.cells[column] == shown })
    and every i, member in alignment.rows {
      own = member.cells[column]
      if roles[i] == :marked and own != :unread {
        shown != :unread and if own.is_known() and agrees(alignment, roles, column) { shown == own }
      }
    }
}

// One known letter speaks for any unknown ones.
pub fn cell_in(alignment: Alignment, roles: [Role], column: Size) -> Cell {
  require roles.size == alignment.rows.size and column < alignment.width
  claim speaks_for(result, alignment, roles, column)

  var shown = Cell.unread
  for index, row in alignment.rows {
    invariant shown == :unread or any i in 0..index {
      roles[i] == :marked and alignment.rows[i].cells[column] == shown
    }

    if roles[index] != :marked { continue }
    here = row.cells[column]
    if here.is_known() { return here }
    if here == :unknown { shown = here }
  }

  shown
}
