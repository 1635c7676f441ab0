// All that the search needs to know of an alignment. A row that's set aside has no part in it.
import ./alignment { Alignment }
import ./counting
import ./group { Stance }
import ./role { Role }
import ./row { Row }
import ./span { Span }
import ./windows { Find, columns_apart, distinguishes, has_true_margin }

// Each outside row has a running total of its differences, so a stretch of any length is counted in
// one step.
pub type Contrast { pub readonly stances: List<Stance>, pub readonly totals: List<List<Size>> }
  claim every total in @totals {
    total.size == @stances.size + 1 and every end in 0..total.size {
      every start in 0..end { total[start] <= total[end] }
    }
  }

pub spec fn outside_rows(roles: [Role]) -> [Int] {
  range_list(0, roles.size).filter(index => roles[index] == :outside)
}

spec fn is_total_of(total: [Size], outside: Row, stances: [Stance]) -> Bool {
  total.size == stances.size + 1 == outside.cells.size + 1 and every end in 0..total.size {
    total[end]
      == range_list(0, end).count(column => stances[column].sets_apart(outside.cells[column]))
  }
}

pub spec fn Contrast.is_of(self, alignment: Alignment, roles: [Role]) -> Bool {
  roles.size == alignment.rows.size
    and @stances.size == alignment.width
    and (every column, stance in @stances { group.describes(stance, alignment, roles, column) })
    and @totals.size == outside_rows(roles).size
    and every place, index in outside_rows(roles) {
      is_total_of(@totals[place], alignment.rows[index], @stances)
    }
}

pub fn Contrast.new(alignment: Alignment, roles: [Role]) -> Contrast {
  require roles.size == alignment.rows.size
  claim result.is_of(alignment, roles)

  stances = group.stances(alignment, roles)
  totals =
    role.rows_with(roles, :outside).map(index => running_total(alignment.rows[index], stances))
  Contrast { stances, totals }
}

fn running_total(outside: Row, stances: [Stance]) -> List<Size> {
  require stances.size == outside.cells.size
  claim is_total_of(result, outside, stances)
  claim every end in 0..result.size {
    every start in 0..end { result[start] <= result[end] }
  }

  var total = List.filled(stances.size + 1, Size(0))
  for column, stance in stances {
    total[column + 1] =
      total[column] + (if stance.sets_apart(outside.cells[column]) { 1 } else { 0 })
  }

  total
}

// The differences that one outside row has. `place` counts among those rows alone.
pub fn Contrast.count(self, place: Size, columns: Span) -> Size {
  require place < @totals.size and columns.end <= @stances.size

  @totals[place][columns.end] - @totals[place][columns.start]
}

// The differences that the nearest outside row has, or 0 if there's no outside row.
pub fn Contrast.margin_in(self, columns: Span) -> Size {
  require columns.end <= @stances.size
  claim every place in 0..@totals.size { result <= @count(place, columns) }
  claim if @totals.is_empty() {
    result == 0
  } else {
    any place in 0..@totals.size { result == @count(place, columns) }
  }

  var margin: Size = 0
  for place in 0..@totals.size {
    count = @count(place, columns)
    if count == 0 { return 0 }
    if margin == 0 or count < margin { margin = count }
  }

  margin
}

pub proof fn counts_truly(contrast: Contrast, alignment: Alignment, roles: [Role], columns: Span) {
  require contrast.is_of(alignment, roles) and columns.end <= alignment.width
  claim every place, index in outside_rows(roles) {
    contrast.count(place, columns)
      == counting.count_set_apart(alignment.rows[index], contrast.stances, columns)
  }
}

pub proof fn margin_is_true(
  contrast: Contrast,
  alignment: Alignment,
  roles: [Role],
  columns: Span,
) {
  require contrast.is_of(alignment, roles) and columns.end <= alignment.width

  spec margin = contrast.margin_in(columns)
  claim every index, row in alignment.rows {
    roles[index] != :outside or margin <= counting.count_set_apart(row, contrast.stances, columns)
  }

  claim if roles.has(:outside) {
    any index, row in alignment.rows {
      roles[index] == :outside
        and margin == counting.count_set_apart(row, contrast.stances, columns)
    }
  } else {
    margin == 0
  }

  counts_truly(contrast, alignment, roles, columns)
}

// The marked rows agree in these columns, and every outside row differs somewhere in them.
pub spec fn works(contrast: Contrast, longest: Int, columns: Span) -> Bool {
  columns.size() <= longest
    and columns.end <= contrast.stances.size
    and (every column in columns.start..columns.end { contrast.stances[column] != :split })
    and contrast.margin_in(columns) > 0
}

// Going by the running totals gives the windows and counts that the rule in windows.stet does.
pub spec fn means_the_same(
  contrast: Contrast,
  alignment: Alignment,
  roles: [Role],
  longest: Int,
  columns: Span,
) -> Bool {
  require roles.size == alignment.rows.size

  works(contrast, longest, columns)
      == (columns.size() <= longest and distinguishes(alignment, roles, columns))
    and if works(contrast, longest, columns) {
      has_true_margin(alignment, roles, Find { columns, margin: contrast.margin_in(columns) })
    }
}

pub proof fn contrast_tells_truly(
  given: Contrast,
  alignment: Alignment,
  roles: [Role],
  longest: Int,
  columns: Span,
) {
  require given.is_of(alignment, roles) and roles.has(:marked)
  claim means_the_same(given, alignment, roles, longest, columns)

  if columns.end <= alignment.width
      and every column in columns.start..columns.end { given.stances[column] != :split } {
    margin_is_true(given, alignment, roles, columns)
    counting.stances_count_truly(alignment, roles, given.stances, columns)
    prove every row in alignment.rows {
      (columns_apart(alignment, roles, row, columns) > 0)
        == any column in columns.start..columns.end {
          group.is_apart(alignment, roles, column, row.cells[column])
        }
    } by {
      counting.counting_finds_any(alignment, roles, row, columns)
    }
  }
}
