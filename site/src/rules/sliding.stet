// Moves a window one column at a time, for as long as it still distinguishes.
import ./alignment { Alignment }
import ./counting
import ./group { Stance }
import ./role { Role }
import ./row
import ./span { Span }
import ./windows { Find }

pub type Side = left | right

// What one press would do.
pub type Step =
  | moves(to: Find)
  | at_end                    // The alignment goes no further.
  | splits                    // Two of the marked rows would differ.
  | loses(names: List<Text>)  // These outside rows would have no difference left.

// These are what `group.stances` gives.
spec fn are_true(stances: [Stance], alignment: Alignment, roles: [Role]) -> Bool {
  roles.size == alignment.rows.size
    and stances.size == alignment.width
    and roles.has(:marked)
    and every column, stance in stances { group.describes(stance, alignment, roles, column) }
}

spec fn is_beside(columns: Span, from: Span, side: Side) -> Bool {
  columns.size() == from.size()
    and columns.start == if side == :left { from.start - 1 } else { from.start + 1 }
}

// The caller has already worked out the marked rows' stances.
pub fn step(
  alignment: Alignment,
  roles: [Role],
  stances: [Stance],
  from: Span,
  side: Side,
) -> Step {
  require roles.size == alignment.rows.size and from.end <= stances.size == alignment.width
  require roles.has(:outside)
  spec is_told_truly = are_true(stances, alignment, roles)
  claim (result == :at_end)
    == if side == :left { from.start == 0 } else { from.end == alignment.width }
  claim if result is :moves(to) {
    is_beside(to.columns, from, side) and to.columns.end <= alignment.width
  }

  // It moves just when the columns beside it distinguish too, and its count is then exact.
  claim every columns: Span {
    if is_told_truly and is_beside(columns, from, side) {
      (result is :moves(_)) == windows.distinguishes(alignment, roles, columns)
    }
  }

  claim if is_told_truly and result is :moves(to) { windows.has_true_margin(alignment, roles, to) }

  // The harm would be to slide to a primer that takes another plant for hers, or whose count rests
  // on unknown letters or padding.
  claim if is_told_truly and result is :moves(to) {
    every i, hers in alignment.rows {
      every j, other in alignment.rows {
        if roles[i] == :marked and roles[j] == :outside {
          1 <= to.margin <= row.count_surely_unequal(hers, other, to.columns)
        }
      }
    }
  }

  columns = beside(from, side, alignment.width) else return :at_end
  if stances[columns.start..columns.end].has(:split) { return :splits }
  margin = margin_in(alignment, roles, stances, columns)
  if margin == 0 {
    return :loses(counting.outsiders_at(0, alignment, roles, stances, columns))
  }

  prove if is_told_truly {
    windows.has_true_margin(alignment, roles, Find { columns, margin })
  } by {
    counting.stances_count_truly(alignment, roles, stances, columns)
  }

  :moves(Find { columns, margin })
}

// Sliding one way and then back gives just the window that she had.
pub proof fn slides_back(
  alignment: Alignment,
  roles: [Role],
  stances: [Stance],
  had: Find,
  side: Side,
  back: Side,
) {
  require are_true(stances, alignment, roles) and back != side
  require windows.distinguishes(alignment, roles, had.columns)
  require windows.has_true_margin(alignment, roles, had)
  claim if step(alignment, roles, stances, had.columns, side) is :moves(to) {
    step(alignment, roles, stances, to.columns, back) == :moves(had)
  }
}

fn beside(columns: Span, side: Side, width: Size) -> Span? {
  Span { start, end } = columns
  match side {
    :left if start > 0 => Span { start: start - 1, end: end - 1 }
    :right if end < width => Span { start: start + 1, end: end + 1 }
    else => none
  }
}

// The search's windows, with the one in this place replaced by where it has slid to.
pub fn in_place(found: [Find], place: Size, slid: Find) -> List<Find> {
  require place < found.size
  claim result.size == found.size and result[place] == slid
  claim every index, other in found { index == place or result[index] == other }

  List.filled_by(found.size, index => if index == place { slid } else { found[index] })
}

// The search's running totals span the whole alignment, which is too much to build for each press.
fn margin_in(alignment: Alignment, roles: [Role], stances: [Stance], columns: Span) -> Size {
  require roles.size == alignment.rows.size and columns.end <= stances.size == alignment.width
  require roles.has(:outside)
  claim every index, other in alignment.rows {
    roles[index] != :outside or result <= counting.count_set_apart(other, stances, columns)
  }

  claim any index, other in alignment.rows {
    roles[index] == :outside and result == counting.count_set_apart(other, stances, columns)
  }

  counts = role.rows_with(roles, :outside)
    .map(index => counting.differences(alignment.rows[index], stances, columns))
  counts.min() else panic("there's an outside row")
}
