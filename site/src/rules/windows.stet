// Finds short windows in which the marked rows match each other and differ from all the rest.
import ./alignment { Alignment }
import ./contrast { Contrast }
import ./counting
import ./group
import ./layout { Layout, are_separate, without_overlaps }
import ./role { Role }
import ./row { Row }
import ./span { Span }

// `margin` is how many differences the nearest outside row has there.
pub data Find { columns: Span, margin: Size }

spec fn tells_each_pair_apart(alignment: Alignment, roles: [Role], columns: Span) -> Bool {
  require roles.size == alignment.rows.size and columns.end <= alignment.width

  every i, hers in alignment.rows {
    every j, other in alignment.rows {
      if roles[i] == :marked and roles[j] == :outside {
        any column in columns.start..columns.end { row.are_surely_unequal(hers, other, column) }
      }
    }
  }
}

// This is the brief's rule, in terms of the rows alone.
pub spec fn distinguishes(alignment: Alignment, roles: [Role], columns: Span) -> Bool {
  require roles.size == alignment.rows.size
  claim if result { tells_each_pair_apart(alignment, roles, columns) }

  columns.end <= alignment.width
    and roles.has(:marked)
    and roles.has(:outside)
    and (every column in columns.start..columns.end { group.agrees(alignment, roles, column) })
    and every index, row in alignment.rows {
      roles[index] != :outside or any column in columns.start..columns.end {
        group.is_apart(alignment, roles, column, row.cells[column])
      }
    }
}

// In how many of these columns the row differs from every marked row.
pub spec fn columns_apart(alignment: Alignment, roles: [Role], outside: Row, columns: Span) -> Int {
  require roles.size == alignment.rows.size
  require columns.end <= alignment.width == outside.cells.size
  claim every index, hers in alignment.rows {
    if roles[index] == :marked { result <= row.count_surely_unequal(hers, outside, columns) }
  }

  range_list(columns.start, columns.end)
    .count(column => group.is_apart(alignment, roles, column, outside.cells[column]))
}

// Every outside row has at least that many differences, and one has just that many.
pub spec fn has_true_margin(alignment: Alignment, roles: [Role], found: Find) -> Bool {
  require roles.size == alignment.rows.size and found.columns.end <= alignment.width

  (every index, row in alignment.rows {
    roles[index] != :outside or found.margin <= columns_apart(alignment, roles, row, found.columns)
  })
    and any index, row in alignment.rows {
      roles[index] == :outside
        and found.margin == columns_apart(alignment, roles, row, found.columns)
    }
}

spec fn could_offer(alignment: Alignment, roles: [Role], longest: Int, found: Find) -> Bool {
  require roles.size == alignment.rows.size

  found.columns.size() <= longest
    and distinguishes(alignment, roles, found.columns)
    and has_true_margin(alignment, roles, found)
}

spec fn is_ranked(found: [Find]) -> Bool {
  every later in 0..found.size {
    every earlier in 0..later { found[earlier].margin >= found[later].margin }
  }
}

// The windows to offer, best first.
pub fn find(alignment: Alignment, roles: [Role], longest: Size) -> List<Find> {
  require roles.size == alignment.rows.size
  claim every found in result {
    distinguishes(alignment, roles, found.columns) and found.columns.size() <= longest
  }

  claim every found in result { has_true_margin(alignment, roles, found) }

  claim is_ranked(result) and are_separate(result)

  // No window that short has more differences than the first.
  claim every rival: Find {
    if could_offer(alignment, roles, longest, rival) {
      result.first() is some(best) and rival.margin <= best.margin
    }
  }

  // When the page says that there are none, there are none.
  claim every columns: Span {
    if columns.size() <= longest and distinguishes(alignment, roles, columns) { result.size > 0 }
  }

  // Every stretch that would do has a window on it.
  claim every columns: Span {
    if columns.size() <= longest and distinguishes(alignment, roles, columns) {
      any found in result {
        found.columns.start < columns.end and columns.start < found.columns.end
      }
    }
  }

  // The harm would be to take another plant for hers: some pair of rows whose pasted symbols are
  // the same there, or unequal only where one is unknown or padding.
  claim every found in result { tells_each_pair_apart(alignment, roles, found.columns) }

  // Another would be to trust a window for a count that unknown letters or padding had raised.
  claim every found in result {
    every i, hers in alignment.rows {
      every j, other in alignment.rows {
        if roles[i] == :marked and roles[j] == :outside {
          found.margin <= row.count_surely_unequal(hers, other, found.columns)
        }
      }
    }
  }

  if not roles.has(:marked) { return [] }
  contrast = Contrast(alignment, roles)
  prove every columns: Span { means_the_same(contrast, alignment, roles, longest, columns) } by {
    contrast_tells_truly(contrast, alignment, roles, longest, columns)
  }

  choose(contrast, longest)
}

// The marked rows agree in these columns, and every outside row differs somewhere in them.
spec fn works(contrast: Contrast, longest: Int, columns: Span) -> Bool {
  columns.size() <= longest
    and columns.end <= contrast.stances.size
    and (every column in columns.start..columns.end { contrast.stances[column] != :split })
    and contrast.margin_in(columns) > 0
}

spec fn is_sound(contrast: Contrast, longest: Int, found: Find) -> Bool {
  works(contrast, longest, found.columns) and found.margin == contrast.margin_in(found.columns)
}

spec fn means_the_same(
  contrast: Contrast,
  alignment: Alignment,
  roles: [Role],
  longest: Int,
  columns: Span,
) -> Bool {
  require roles.size == alignment.rows.size

  works(contrast, longest, columns)
      == (columns.size() <= longest and distinguishes(alignment, roles, columns))
    and if works(contrast, longest, columns) {
      has_true_margin(alignment, roles, Find { columns, margin: contrast.margin_in(columns) })
    }
}

proof fn contrast_tells_truly(
  given: Contrast,
  alignment: Alignment,
  roles: [Role],
  longest: Int,
  columns: Span,
) {
  require given.is_of(alignment, roles) and roles.has(:marked)
  claim means_the_same(given, alignment, roles, longest, columns)

  if columns.end <= alignment.width
      and every column in columns.start..columns.end { given.stances[column] != :split } {
    contrast.margin_is_true(given, alignment, roles, columns)
    counting.stances_count_truly(alignment, roles, given.stances, columns)
    prove every row in alignment.rows {
      (columns_apart(alignment, roles, row, columns) > 0)
        == any column in columns.start..columns.end {
          group.is_apart(alignment, roles, column, row.cells[column])
        }
    } by {
      counting.counting_finds_any(alignment, roles, row, columns)
    }
  }
}

fn choose(contrast: Contrast, longest: Size) -> List<Find> {
  claim every found in result { is_sound(contrast, longest, found) }
  claim is_ranked(result) and are_separate(result)
  claim every rival: Span {
    if works(contrast, longest, rival) {
      result.first() is some(best) and contrast.margin_in(rival) <= best.margin
    }
  }

  claim every columns: Span {
    if works(contrast, longest, columns) {
      any found in result {
        found.columns.start < columns.end and columns.start < found.columns.end
      }
    }
  }

  ranked = best_first(candidates(contrast, longest))
  var layout = without_overlaps(ranked, contrast.stances.size)
  fill_in(edit layout, contrast, longest)
  by_margin(layout.found)
}

// The best window from each column that has one.
fn candidates(contrast: Contrast, longest: Size) -> List<Find> {
  claim every found in result { is_sound(contrast, longest, found) }
  claim every rival: Span {
    if works(contrast, longest, rival) {
      any one in result { contrast.margin_in(rival) <= one.margin }
    }
  }

  var found = List<Find>()
  for start in 0..contrast.stances.size {
    invariant every rival: Span {
      if rival.start < start and works(contrast, longest, rival) {
        any one in found { contrast.margin_in(rival) <= one.margin }
      }
    }

    if best_from(start, contrast, longest) is some(best) { found.push(best) }
  }

  found
}

// The longest window from this column, if it distinguishes. A shorter one can't do better.
fn best_from(start: Size, contrast: Contrast, longest: Size) -> Find? {
  proved require start < contrast.stances.size
  claim if result is some(best) {
    best.columns.start == start < best.columns.end and is_sound(contrast, longest, best)
  }

  claim every rival: Span {
    if rival.start == start and works(contrast, longest, rival) {
      result is some(best) and contrast.margin_in(rival) <= best.margin
    }
  }

  columns = group.agreeing_from(contrast.stances, start, longest)
  margin = contrast.margin_in(columns)
  if margin > 0 { Find { columns, margin } } else { none }
}

// Where there's no room for a full-length window, there may be for a shorter one.
fn fill_in(edit layout: Layout, contrast: Contrast, longest: Size) {
  require layout.is_taken.size == contrast.stances.size
  claim every one in old layout.found { layout.found.has(one) }
  claim every one in layout.found {
    (old layout.found).has(one) or is_sound(contrast, longest, one)
  }

  claim every columns: Span {
    if works(contrast, longest, columns) { layout.reaches(columns) }
  }

  for start in 0..contrast.stances.size {
    invariant every earlier: Span {
      if earlier.start < start and works(contrast, longest, earlier) { layout.reaches(earlier) }
    }

    room = layout.room_from(start, longest)
    if best_from(start, contrast, room) is some(best) { layout.add(best) }
  }
}

fn best_first(found: [Find]) -> List<Find> {
  claim result.size == found.size and every one in result { found.has(one) }
  claim is_ranked(result)
  claim every one in found { one.margin <= result[0].margin }

  var order = List.filled_by(found.size, index => index)
  slacks = order.map(index => slack(found, index))
  order.sort_by(index => (-found[index].margin, -found[index].columns.size(), -slacks[index]))
  order.map(index => found[index])
}

// How far a window could slide both ways and be as good. Among equals, the one with the most slack
// has its differences in the middle.
fn slack(found: [Find], index: Int) -> Int {
  here = found[index]
  var steps = 0
  while steps < here.columns.size() {
    for offset in [-steps - 1, steps + 1] {
      other = found.get(index + offset) else return steps
      if other.margin < here.margin or other.columns.start != here.columns.start + offset {
        return steps
      }
    }

    steps += 1
  }

  steps
}

// Those that tie keep their order.
fn by_margin(found: [Find]) -> List<Find> {
  claim is_ranked(result) and is_permutation(result, found)
  claim if are_separate(found) { are_separate(result) }

  found.sorted_by(one => -one.margin)
}
