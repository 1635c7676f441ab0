// What makes a window: the marked rows match each other there, and differ from all the rest.
// search.stet finds such windows, and sliding.stet moves one.
import ./alignment { Alignment }
import ./group
import ./role { Role }
import ./row { Row }
import ./span { Span }

// `margin` is how many differences the nearest outside row has there.
pub data Find { columns: Span, margin: Size }

// This is the brief's rule, in terms of the rows alone.
pub spec fn distinguishes(alignment: Alignment, roles: [Role], columns: Span) -> Bool {
  require roles.size == alignment.rows.size
  claim if result { tells_each_pair_apart(alignment, roles, columns) }

  columns.end <= alignment.width
    and roles.has(:marked)
    and roles.has(:outside)
    and (every column in columns.start..columns.end { group.agrees(alignment, roles, column) })
    and every index, row in alignment.rows {
      roles[index] != :outside or any column in columns.start..columns.end {
        group.is_apart(alignment, roles, column, row.cells[column])
      }
    }
}

// This is the least that the rule has to mean, going by the pasted symbols alone.
pub spec fn tells_each_pair_apart(alignment: Alignment, roles: [Role], columns: Span) -> Bool {
  require roles.size == alignment.rows.size and columns.end <= alignment.width

  every i, hers in alignment.rows {
    every j, other in alignment.rows {
      if roles[i] == :marked and roles[j] == :outside {
        any column in columns.start..columns.end { row.are_surely_unequal(hers, other, column) }
      }
    }
  }
}

// In how many of these columns the row differs from every marked row.
pub spec fn columns_apart(alignment: Alignment, roles: [Role], outside: Row, columns: Span) -> Int {
  require roles.size == alignment.rows.size
  require columns.end <= alignment.width == outside.cells.size
  claim every index, hers in alignment.rows {
    if roles[index] == :marked { result <= row.count_surely_unequal(hers, outside, columns) }
  }

  range_list(columns.start, columns.end)
    .count(column => group.is_apart(alignment, roles, column, outside.cells[column]))
}

// Every outside row has at least that many differences, and one has just that many.
pub spec fn has_true_margin(alignment: Alignment, roles: [Role], found: Find) -> Bool {
  require roles.size == alignment.rows.size and found.columns.end <= alignment.width

  (every index, row in alignment.rows {
    roles[index] != :outside or found.margin <= columns_apart(alignment, roles, row, found.columns)
  })
    and any index, row in alignment.rows {
      roles[index] == :outside
        and found.margin == columns_apart(alignment, roles, row, found.columns)
    }
}
