// The letters on a window's card, and how much each does to set the marked rows apart.
import ./alignment { Alignment }
import ./cell { Cell }
import ./group { Stance }
import ./role { Role }
import ./span { Span }

// How many of the outside rows one column sets apart.
pub type Weight = no_rows | some_rows | all_rows

pub data Letter { cell: Cell, weight: Weight }

spec fn is_weight_of(
  weight: Weight,
  stance: Stance,
  alignment: Alignment,
  roles: [Role],
  column: Int,
) -> Bool {
  require roles.size == alignment.rows.size and 0 <= column < alignment.width

  has_any = any i, row in alignment.rows {
    roles[i] == :outside and stance.sets_apart(row.cells[column])
  }

  has_all = every i, row in alignment.rows {
    roles[i] != :outside or stance.sets_apart(row.cells[column])
  }

  match weight {
    :no_rows => not has_any
    :some_rows => has_any and not has_all
    :all_rows => has_any and has_all
  }
}

// What the group has in each column of a window.
pub fn letters(
  alignment: Alignment,
  roles: [Role],
  stances: [Stance],
  columns: Span,
) -> List<Letter> {
  require roles.size == alignment.rows.size and columns.end <= stances.size == alignment.width
  claim result.size == columns.size()
  claim every offset, letter in result {
    group.speaks_for(letter.cell, alignment, roles, columns.start + offset)
  }

  // A letter is picked out only where its column sets rows apart, and in full if that's all of
  // them.
  claim every offset, letter in result {
    column = columns.start + offset
    is_weight_of(letter.weight, stances[column], alignment, roles, column)
  }

  outsiders = role.rows_with(roles, :outside)
  List.filled_by(columns.size(), offset => {
    column = columns.start + offset
    apart =
      outsiders.count(index => stances[column].sets_apart(alignment.rows[index].cells[column]))
    Letter { cell: group.cell_in(alignment, roles, column), weight: weigh(apart, outsiders.size) }
  })
}

fn weigh(apart: Size, outsiders: Size) -> Weight {
  if apart == 0 { :no_rows } else if apart < outsiders { :some_rows } else { :all_rows }
}
