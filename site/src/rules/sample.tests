import ./reading
import ./windows

test "every species in the sample has a window to find" {
  alignment = reading.parse(fasta())
  expect alignment.summary() == "36 sequences · 720 columns"
  for clade in clades {
    for name in clade {
      marked = alignment.rows.map(row => row.name.starts_with(name))
      expect windows.find(alignment, marked, 20).size > 0
    }
  }
}
