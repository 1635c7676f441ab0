// The line under the alignment, which says what's being pointed at and what the colors mean.
import ../rules/wording
import ../state/hover
import ../state/study

pub view StatusLine() {
  <div class="status-line">
    <p class="pointed">{pointed()}</p>
    <Legend/>
  </div>
}

fn pointed() -> Text {
  column = hover.column else return "Drag to pan. Double-click, or scroll over the strip, to zoom."
  place = "Column {(column + 1).with_commas()}"
  if hover.row is some(index) {
    row = study.alignment.rows[index]
    return "{place} · {wording.of_cell(row, column)} · {row.name}"
  }

  votes = study.tallies[column]
  "{place} · consensus {Char(votes.consensus())} · {wording.of_votes(votes, study.roles.size)}"
}

table Swatch | label: Str    | color: Literal {
  a          | "A"           | "cell-a"
  c          | "C"           | "cell-c"
  g          | "G"           | "cell-g"
  t          | "T"           | "cell-t"
  gap        | "gap"         | "cell-gap"
  unknown    | "unknown"     | "cell-unknown"
  agreeing   | "rows agree"  | "share-agreeing"
  differing  | "rows differ" | "share-differing"
}

view Legend() {
  <ul class="legend" aria-label="Colors">
    for swatch in Swatch.all { <li class={swatch.color}>{swatch.label}</li> }
  </ul>
}
