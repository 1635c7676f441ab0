// When there's no window, finds the few outside rows that are in the way of one.
import ./alignment { Alignment }
import ./contrast { Contrast, outside_rows }
import ./counting
import ./group
import ./role { Role }
import ./search
import ./span { Span }
import ./windows { Find }

const most_listed = 5

// `first` is the window that would come first, if these rows were set aside.
pub data NearMiss { rows: List<Int>, first: Find }

spec fn with_aside(roles: [Role], rows: [Int]) -> [Role] {
  range_list(0, roles.size).map(index => if rows.has(index) { Role.aside } else { roles[index] })
}

// With these rows set aside, these columns would do for a window.
spec fn frees(
  alignment: Alignment,
  roles: [Role],
  longest: Int,
  rows: [Int],
  columns: Span,
) -> Bool {
  require roles.size == alignment.rows.size

  columns.size() <= longest and windows.distinguishes(alignment, with_aside(roles, rows), columns)
}

spec fn are_among(rows: [Int], others: [Int]) -> Bool {
  every index in rows { others.has(index) }
}

spec fn are_in_order(rows: [Int]) -> Bool {
  every later in 0..rows.size {
    every earlier in 0..later { rows[earlier] < rows[later] }
  }
}

spec fn are_few_of(rows: [Int], outside: [Int]) -> Bool {
  are_among(rows, outside) and rows.size * 2 <= outside.size
}

// The near misses to list, best first. There are none if there's a window already.
pub fn find(alignment: Alignment, roles: [Role], longest: Size) -> List<NearMiss> {
  require roles.size == alignment.rows.size
  spec outside = outside_rows(roles)
  claim result.size <= 5 and every miss in result {
    miss.rows.size > 0 and are_in_order(miss.rows) and are_few_of(miss.rows, outside)
  }

  // Taking one makes the window that it showed the first.
  claim every miss in result {
    search.find(alignment, with_aside(roles, miss.rows), longest).first() == miss.first
  }

  // It sets no row aside needlessly.
  claim every miss in result {
    every fewer: List<Int>, columns: Span {
      if fewer.size < miss.rows.size and are_among(fewer, miss.rows) {
        not frees(alignment, roles, longest, fewer, columns)
      }
    }
  }

  // If there's no window, any set that would give one holds a listed one, or else there are five
  // that are no larger.
  spec has_window = any columns: Span { frees(alignment, roles, longest, [], columns) }
  claim every rows: List<Int>, columns: Span {
    if not has_window
        and are_few_of(rows, outside)
        and frees(alignment, roles, longest, rows, columns) {
      (any miss in result { are_among(miss.rows, rows) })
        or (result.size == 5 and every miss in result { miss.rows.size <= rows.size })
    }
  }

  claim every later in 0..result.size {
    every earlier in 0..later {
      result[earlier].rows.size <= result[later].rows.size
        and result[earlier].rows != result[later].rows
    }
  }

  if not roles.has(:marked) { return [] }
  all = blockages(alignment, roles, longest)
  if all.any(blockage => blockage.rows.is_empty()) { return [] }
  chosen = leanest(all)
  misses = chosen.map(blockage => without(blockage.rows, alignment, roles, longest))

  // Any set that frees a stretch holds a blockage, so what's true of those is true of every set.
  prove every place, miss in misses {
    every fewer: List<Int>, columns: Span {
      if fewer.size < miss.rows.size and are_among(fewer, miss.rows) {
        not frees(alignment, roles, longest, fewer, columns)
      }
    }
  } by {
    prove are_few_of(fewer, outside)
    prove every one in all {
      if are_among(one.rows, fewer) { are_among(one.rows, chosen[place].rows) }
    }
  }

  prove every rows: List<Int>, columns: Span {
    if are_few_of(rows, outside) and frees(alignment, roles, longest, rows, columns) {
      (any miss in misses { are_among(miss.rows, rows) })
        or (misses.size == 5 and every miss in misses { miss.rows.size <= rows.size })
    }
  } by {
    prove any one in all { are_among(one.rows, rows) and one.rows.size <= rows.size }
    prove (any best in chosen { are_among(best.rows, rows) })
      or (chosen.size == 5 and every best in chosen { best.rows.size <= rows.size })
  }

  misses
}

fn without(rows: [Int], alignment: Alignment, roles: [Role], longest: Size) -> NearMiss {
  require roles.size == alignment.rows.size
  proved require any columns: Span { frees(alignment, roles, longest, rows, columns) }
  claim result.rows == rows
  claim search.find(alignment, with_aside(roles, rows), longest).first() == result.first

  after = role.setting_aside(roles, rows)
  found = search.find(alignment, after, longest)

  // So there's always a first window to show.
  prove found.size > 0
  NearMiss { rows, first: found[0] }
}

// The outside rows that have no difference in some stretch, and the fewest that the others have.
data Blockage { rows: List<Int>, columns: Span, margin: Size }

fn Blockage.rank(self) -> (Size, Int, [Int]) { (@rows.size, -@margin, @rows) }

// What blocks the longest stretch from each column, if that's at most half of the outside rows.
fn blockages(alignment: Alignment, roles: [Role], longest: Size) -> List<Blockage> {
  require roles.size == alignment.rows.size
  proved require roles.has(:marked)
  claim every one in result {
    are_in_order(one.rows)
      and are_few_of(one.rows, outside_rows(roles))
      and frees(alignment, roles, longest, one.rows, one.columns)
  }

  claim every rows: List<Int>, columns: Span {
    if are_few_of(rows, outside_rows(roles)) and frees(alignment, roles, longest, rows, columns) {
      any one in result { are_among(one.rows, rows) and one.rows.size <= rows.size }
    }
  }

  contrast = Contrast(alignment, roles)
  outside = role.rows_with(roles, :outside)
  var found = List<Blockage>()
  for start in 0..alignment.width {
    invariant every rows: List<Int>, columns: Span {
      if columns.start < start
          and are_few_of(rows, outside)
          and frees(alignment, roles, longest, rows, columns) {
        any one in found { are_among(one.rows, rows) and one.rows.size <= rows.size }
      }
    }

    blockage = blockage_in(group.agreeing_from(contrast.stances, start, longest), contrast, outside)
    proof blockage_is_least(blockage, contrast, alignment, roles, longest)
    if blockage.margin > 0 and blockage.rows.size * 2 <= outside.size { found.push(blockage) }
  }

  found
}

spec fn Blockage.is_true(self, contrast: Contrast, outside: [Int]) -> Bool {
  outside.size == contrast.totals.size
    and @columns.end <= contrast.stances.size
    and are_in_order(@rows)
    and are_among(@rows, outside)
    and (every place, index in outside {
      @rows.has(index) == (contrast.count(place, @columns) == 0)
    })
    and (@margin > 0) == any index in outside { not @rows.has(index) }
}

fn blockage_in(columns: Span, contrast: Contrast, outside: [Int]) -> Blockage {
  proved require outside.size == contrast.totals.size and columns.end <= contrast.stances.size
  proved require are_in_order(outside)
  claim result.columns == columns and result.is_true(contrast, outside)

  var rows = List<Int>(), margin: Size = 0
  for place, index in outside {
    invariant are_in_order(rows) and are_among(rows, outside[..place])

    count = contrast.count(place, columns)
    if count == 0 { rows.push(index) } else if margin == 0 or count < margin { margin = count }
  }

  Blockage { rows, columns, margin }
}

// Fewer rows rank first, so a set with a needless row is dropped before its turn comes.
fn leanest(all: [Blockage]) -> List<Blockage> {
  claim result.size <= 5 and every best in result { all.has(best) }
  claim every best in result {
    every one in all {
      not (one.rows.size < best.rows.size and are_among(one.rows, best.rows))
    }
  }

  claim every one in all {
    (any best in result { are_among(best.rows, one.rows) })
      or (result.size == 5 and every best in result { best.rows.size <= one.rows.size })
  }

  claim every later in 0..result.size {
    every earlier in 0..later {
      result[earlier].rows.size <= result[later].rows.size
        and result[earlier].rows != result[later].rows
    }
  }

  var left = all.list(), chosen = List<Blockage>()
  while chosen.size < most_listed {
    invariant every one in all {
      left.has(one) or any best in chosen { are_among(best.rows, one.rows) }
    }

    invariant every one in left {
      every best in chosen {
        best.rows.size <= one.rows.size and not are_among(best.rows, one.rows)
      }
    }

    best = copy (left.min_by(one => one.rank()) else break)
    left.retain(one => not best.rows.all(index => one.rows.has(index)))
    chosen.push(best)
  }

  chosen
}

// A shorter stretch from the same column has the same rows in its way, and perhaps more.
proof fn blockage_is_least(
  blockage: Blockage,
  contrast: Contrast,
  alignment: Alignment,
  roles: [Role],
  longest: Int,
) {
  spec outside = outside_rows(roles)
  spec whole = blockage.columns

  require contrast.is_of(alignment, roles)
    and roles.has(:marked)
    and blockage.is_true(contrast, outside_rows(roles))
  require whole.size() <= longest and is_agreed(contrast, whole)
  require whole.end == alignment.width
    or whole.size() == longest
    or contrast.stances[whole.end] == :split

  claim if blockage.margin > 0 { frees(alignment, roles, longest, blockage.rows, whole) }
  claim every rows: List<Int>, columns: Span {
    if columns.start == whole.start
        and are_among(rows, outside)
        and frees(alignment, roles, longest, rows, columns) {
      blockage.margin > 0 and are_among(blockage.rows, rows) and blockage.rows.size <= rows.size
    }
  } by {
    freeing_goes_by_counts(contrast, alignment, roles, longest, rows, columns)

    pigeonhole(blockage.rows, index => index, rows)
  }

  freeing_goes_by_counts(contrast, alignment, roles, longest, blockage.rows, whole)
}

spec fn is_agreed(contrast: Contrast, columns: Span) -> Bool {
  columns.end <= contrast.stances.size
    and every column in columns.start..columns.end { contrast.stances[column] != :split }
}

proof fn freeing_goes_by_counts(
  given: Contrast,
  alignment: Alignment,
  roles: [Role],
  longest: Int,
  rows: [Int],
  columns: Span,
) {
  spec outside = outside_rows(roles)

  require given.is_of(alignment, roles) and roles.has(:marked) and are_among(rows, outside)

  claim frees(alignment, roles, longest, rows, columns)
    == (columns.size() <= longest
      and is_agreed(given, columns)
      and (any index in outside { not rows.has(index) })
      and every place, index in outside { rows.has(index) or given.count(place, columns) > 0 })

  after = with_aside(roles, rows)
  prove every index, it in roles { (after[index] == :marked) == (it == :marked) }
  if is_agreed(given, columns) {
    prove every place, index in outside {
      (given.count(place, columns) > 0) == any column in columns.start..columns.end {
        group.is_apart(alignment, after, column, alignment.rows[index].cells[column])
      }
    } by {
      counting.stances_count_truly(alignment, after, given.stances, columns)
      counting.counting_finds_any(alignment, after, alignment.rows[index], columns)
    }
  }
}
