// The two cursors, each on one cell of the alignment.
import ../rules/span { Span }
import ./camera
import ./study

pub table Which | label: Str {
  a             | "A"
  b             | "B"
}

pub data Spot { row: Size, column: Size }

var spots = first_spots()

// This is the one that a click or an arrow key moves.
pub var active = Which.a

// This includes both cursors' own columns.
pub live between = Span {
  start: min(spot(:a).column, spot(:b).column),
  end: max(spot(:a).column, spot(:b).column) + 1,
}

pub fn spot(which: Which) -> Spot { @spots[Int(which)] }

// They start near the two ends, with A on a marked row and B outside the group.
fn first_spots() -> List<Spot> {
  width = study.alignment.width
  hers = study.roles.find(:marked) else 0
  other = if hers == 0 { max(study.roles.find_where(it => it != :marked) else 1, 1) } else { 0 }
  [Spot { row: hers, column: width / 15 }, Spot { row: other, column: width - 1 - width / 15 }]
}

pub fn start_over() { (@spots, @active) = (first_spots(), :a) }

pub fn activate(which: Which) { @active = which }

// Shift reaches the other cursor.
pub fn in_hand(has_shift: Bool) -> Which {
  if has_shift == (@active == :a) { :b } else { :a }
}

pub fn place(which: Which, row: Size, column: Size) { @spots[Int(which)] = Spot { row, column } }

pub fn go_to_column(which: Which, column: Size) {
  @spots[Int(which)].column = column
  camera.bring_into_view(column)
}

pub fn step(which: Which, down: Int, right: Int) {
  from = spot(which)
  @spots[Int(which)].row = (from.row + down).clamp(0, study.alignment.rows.size - 1)
  go_to_column(which, (from.column + right).clamp(0, study.alignment.width - 1))
}
