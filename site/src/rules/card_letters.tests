import ./excerpt { spelled }
import ./helpers { aligned }

test "a window's letters say how many rows each sets apart" {
  (alignment, roles) =
    (aligned("NA-NG CA-NG TCTAG TATAG"), [Role.marked, :marked, :outside, :outside])
  found = letters(alignment, roles, group.stances(alignment, roles), alignment.all_columns())
  expect found.map(letter => letter.weight) == [:no_rows, :some_rows, :all_rows, :no_rows, :no_rows]
  expect spelled(found.map(letter => letter.cell)) == "CANG"
}
