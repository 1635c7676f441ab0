import ./reading
import ./search

test "every species in the sample has a window to find" {
  alignment = reading.parse(fasta())
  expect alignment.summary() == "36 sequences · 720 columns"
  for clade in clades {
    for name in clade {
      roles =
        alignment.rows.map(row => if row.name.starts_with(name) { Role.marked } else { :outside })
      expect search.find(alignment, roles, 20).size > 0
    }
  }
}
