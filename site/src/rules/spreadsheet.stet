// The windows as CSV, for a lab report.
import csv
import ./alignment { Alignment }
import ./group
import ./report
import ./windows { Find }

const header: List<Text> = [
  "Window", "First column", "Last column", "Fewest differences", "Letters", "Row", "First position",
  "Last position",
]

// A window has a line for each marked row, since each has its own positions.
pub fn of_windows(alignment: Alignment, marked: [Bool], found: [Find]) -> Text {
  stances = group.stances(alignment, marked)
  var writer = csv.Writer.for_people(',')
  writer.write_row(header)
  for index, find in found {
    columns = find.columns
    dna = report.spelled(report.letters(alignment, marked, stances, columns).map(it => it.cell))
    for member in report.rows_where(marked, true) {
      row = alignment.rows[member]
      own = row.positions_in(columns)
      for number in [index + 1, columns.start + 1, columns.end, find.margin] {
        writer.write_cell("{number}")
      }

      writer.write_cell(dna)
      writer.write_cell(row.name)
      for position in [own.start + 1, own.end] {
        writer.write_cell(if own.size() > 0 { "{position}" } else { "" })
      }

      writer.end_row()
    }
  }

  writer.take_text()
}
