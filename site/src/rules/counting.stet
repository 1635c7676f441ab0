// Counts a row's differences from the group, going by the group's stance in each column.
import ./alignment { Alignment }
import ./group { Stance }
import ./role { Role }
import ./row { Row }
import ./span { Span }
import ./windows { columns_apart }

pub spec fn count_set_apart(outside: Row, stances: [Stance], columns: Span) -> Int {
  require columns.end <= stances.size == outside.cells.size

  range_list(columns.start, columns.end)
    .count(column => stances[column].sets_apart(outside.cells[column]))
}

// In how many of these columns the row differs from the whole group.
pub fn differences(row: Row, stances: [Stance], columns: Span) -> Size {
  require columns.end <= stances.size == row.cells.size
  claim result == count_set_apart(row, stances, columns)
  claim (result > 0)
    == any column in columns.start..columns.end { stances[column].sets_apart(row.cells[column]) }

  var count: Size = 0
  for column in columns.start..columns.end {
    if stances[column].sets_apart(row.cells[column]) { count += 1 }
  }

  count
}

// The names of the outside rows that have just this many differences in these columns.
pub fn outsiders_at(
  count: Size,
  alignment: Alignment,
  roles: [Role],
  stances: [Stance],
  columns: Span,
) -> List<Text> {
  require roles.size == alignment.rows.size and columns.end <= stances.size == alignment.width
  claim result
    == range_list(0, roles.size)
      .filter(index => roles[index] == :outside)
      .filter(index => count_set_apart(alignment.rows[index], stances, columns) == count)
      .map(index => alignment.rows[index].name)

  role.rows_with(roles, :outside)
    .filter(index => differences(alignment.rows[index], stances, columns) == count)
    .map(index => alignment.rows[index].name)
}

// Where the group agrees, counting by its stances gives the count that the rows themselves do.
pub proof fn stances_count_truly(
  alignment: Alignment,
  roles: [Role],
  stances: [Stance],
  columns: Span,
) {
  require roles.size == alignment.rows.size and columns.end <= stances.size == alignment.width
  require every column in columns.start..columns.end {
    stances[column] != :split and group.describes(stances[column], alignment, roles, column)
  }

  claim if roles.has(:marked) {
    every row in alignment.rows {
      count_set_apart(row, stances, columns) == columns_apart(alignment, roles, row, columns)
    }
  }
}

pub proof fn counting_finds_any(alignment: Alignment, roles: [Role], row: Row, columns: Span) {
  require roles.size == alignment.rows.size and columns.end <= alignment.width == row.cells.size
  decreases columns.size()
  claim (columns_apart(alignment, roles, row, columns) > 0)
    == any column in columns.start..columns.end {
      group.is_apart(alignment, roles, column, row.cells[column])
    }

  if columns.start < columns.end {
    counting_finds_any(alignment, roles, row, Span { start: columns.start, end: columns.end - 1 })
  }
}
