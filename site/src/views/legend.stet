// What the colors mean.

table Swatch | label: Str    | color: Literal {
  a          | "A"           | "cell-a"
  c          | "C"           | "cell-c"
  g          | "G"           | "cell-g"
  t          | "T"           | "cell-t"
  gap        | "gap"         | "cell-gap"
  unknown    | "unknown"     | "cell-unknown"
  agreeing   | "rows agree"  | "share-agreeing"
  differing  | "rows differ" | "share-differing"
}

pub view Legend() {
  <ul class="legend" aria-label="Colors">
    for swatch in Swatch.all { <li class={swatch.color}>{swatch.label}</li> }
  </ul>
}
