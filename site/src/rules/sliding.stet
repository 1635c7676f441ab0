// Moves a window one column at a time, for as long as it still distinguishes.
import ./alignment { Alignment }
import ./group { Stance }
import ./report
import ./role { Role }
import ./span { Span }
import ./windows { Find }

pub type Side = left | right

// What one press would do.
pub type Step =
  | moves(to: Find)
  | at_end                    // The alignment goes no further.
  | splits                    // Two of the marked rows would differ.
  | loses(names: List<Text>)  // These outside rows would have no difference left.

// `stances` are those of the marked rows, which the caller has already worked out.
pub fn step(
  alignment: Alignment,
  roles: [Role],
  stances: [Stance],
  from: Span,
  side: Side,
) -> Step {
  require roles.size == alignment.rows.size and from.end <= stances.size == alignment.width
  require roles.has(:outside)

  columns = beside(from, side, alignment.width) else return :at_end
  if stances[columns.start..columns.end].has(:split) { return :splits }
  margin = margin_in(alignment, roles, stances, columns)
  if margin == 0 {
    return :loses(report.outsiders_at(0, alignment, roles, stances, columns))
  }

  :moves(Find { columns, margin })
}

fn beside(columns: Span, side: Side, width: Size) -> Span? {
  Span { start, end } = columns
  match side {
    :left if start > 0 => Span { start: start - 1, end: end - 1 }
    :right if end < width => Span { start: start + 1, end: end + 1 }
    else => none
  }
}

// The search's windows, with the one in this place replaced by where it has slid to.
pub fn in_place(found: [Find], place: Size, slid: Find) -> List<Find> {
  require place < found.size

  List.filled_by(found.size, index => if index == place { slid } else { found[index] })
}

// The search's running totals span the whole alignment, which is too much to build for each press.
fn margin_in(alignment: Alignment, roles: [Role], stances: [Stance], columns: Span) -> Size {
  require roles.size == alignment.rows.size and columns.end <= stances.size == alignment.width
  require roles.has(:outside)

  counts = role.rows_with(roles, :outside)
    .map(index => windows.differences(alignment.rows[index], stances, columns))
  counts.min() else panic("there's an outside row")
}
