// How far every other row is from cursor A's.
import fields
import extra/data_table
import ../rules/comparison
import ../state/cursors
import ../state/study

data Distance { row: Size, name: Text, differences: Int?, identity: F64? }
Distance is fields.Fields

// A row with nothing to compare gets blanks, so that it isn't listed as the nearest.
fn distances_from(origin: Size) -> List<Distance> {
  alignment = study.alignment
  var distances = List<Distance>()
  for row, other in alignment.rows {
    if row == origin { continue }
    counts = comparison.compare(alignment.rows[origin], other, alignment.all_columns())
    differences = if counts.compared() > 0 { some(counts.differences()) } else { none }
    distances.push(Distance { row, name: other.name, differences, identity: counts.identity() })
  }

  distances
}

pub view Distances() {
  live origin = cursors.spot(:a).row
  live distances = distances_from(@origin)
  live columns = [
    data_table.column("name", "Row", width: 140),
    data_table.column("differences", "Differ", width: 80),
    data_table.column("identity", "Alike", width: 80),
  ]
  live table = data_table.table(
    @distances,
    distance => "{distance.row}",
    @columns,
    default_sort: "-identity",
    is_paged: false,
  )

  <p>
    "Each row against "
    <strong>{study.alignment.rows[@origin].name}</strong>
    ", where cursor A is. Choose one to put B on it."
  </p>
  <data_table.Table table={@table} label="Distances" cards={false} class="distances">
    view cell(distance, field) {
      match field {
        "name" => <RowButton row={distance.row} name={distance.name}/>
        "differences" => if distance.differences is some(count) {
          "{count.with_commas()}"
        } else {
          "–"
        }
        else => if distance.identity is some(percent) { "{percent.to_fixed(1)}%" } else { "–" }
      }
    }
  </data_table.Table>
}

view RowButton(row: Size, name: Str) {
  <button
    class="plain"
    title={name}
    class.marked={study.is_marked(row)}
    aria-current={cursors.spot(:b).row == row}
    on.click={cursors.place(:b, row, cursors.spot(:b).column)}
  >
    {name}
  </button>
}
